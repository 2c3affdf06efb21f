import server/scenarios
import ./scenes { execute, new_account, new_track, admin, put_table, with_railway, with_server }

with scenarios

test "only a controller adds a track" {
  with_server(() => {
    for other in [new_account("cy", "crew"), new_account("eve", "engineer"), admin()] {
      expect new_track(other, "Main").status() == 403
    }

    cal = new_account("cal", "controller")
    _ = put_table(cal)
    expect new_track(cal, "Main").body
      == `{"id":1,"name":"Main","from_m":0,"to_m":20000,"line_speed":160,"sign_spacing_m":200}`
  })
}

test "a track needs a length, a speed and a name of its own" {
  with_server(() => {
    cal = new_account("cal", "controller")
    _ = put_table(cal)
    expect new_track(cal, "Main", to_m: 0).status() == 400
    expect new_track(cal, "Main", speed: 0).status() == 400
    expect new_track(cal, "Main").status() == 201
    expect new_track(cal, "Main").text_at("code") == "name_taken"
  })
}

test "any account reads the tracks" {
  with_railway((_, eve) => {
    expect eve.get("/tracks").text_at("items.0.name") == "Main"
    expect eve.get("/tracks/1").int_at("line_speed") == 160
    expect eve.get("/tracks/2").status() == 404
  })
}

test "the database refuses to change a track's ends or its speed" {
  with_railway((_, _) => {
    expect execute("update track set from_m = 1") fails _
    expect execute("update track set to_m = 19999") fails _
    expect execute("update track set line_speed = 159") fails _
  })
}
