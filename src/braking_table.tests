import tasks
import server/scenarios
import ./scenes { new_account, new_track, put_table, with_railway, with_server }

with scenarios

test "only a controller replaces the table, and any account reads it" {
  with_railway((cal, eve) => {
    expect put_table(eve, [(160, 0, 1)]).status() == 403
    expect put_table(cal, [(200, 0, 2500), (80, 40, 300)]).status() == 200
    expect eve.get("/braking-table").json_at("rows.0")
      == `{"from_speed":80,"to_speed":40,"distance_m":300}`
    expect eve.get("/braking-table").int_at("rows.size") == 2
  })
}

test "a table with a slip in it is refused" {
  with_railway((cal, _) => {
    before = cal.get("/braking-table").body
    expect put_table(cal, [(160, 0, 2000), (160, 0, 2000)]).text_at("code") == "repeated_row"
    expect put_table(cal, [(160, 0, 200), (80, 0, 500)]).text_at("code") == "inconsistent_rows"
    expect put_table(cal, [(160, 0, 200), (160, 40, 1800)]).text_at("code") == "inconsistent_rows"
    for row in [(60, 60, 100), (60, 40, 0), (60, -1, 100)] {
      expect put_table(cal, [(160, 0, 2000), row]).status() == 400
    }

    expect cal.get("/braking-table").body == before
  })
}

test "the table always has a stop from each track's line speed" {
  with_server(() => {
    cal = new_account("cal", "controller")
    expect new_track(cal, "Main").status() == 409
    expect put_table(cal, [(160, 0, 2000)]).status() == 200
    expect new_track(cal, "Main", speed: 161).status() == 409
    expect new_track(cal, "Main").status() == 201
    expect put_table(cal, []).status() == 409
    expect put_table(cal, [(160, 20, 1900), (159, 0, 2000)]).status() == 409
    expect cal.get("/braking-table").int_at("rows.0.distance_m") == 2000
  })
}

test "when a fast track races a table that can't stop its trains, only one is saved" {
  with_railway((cal, _) => {
    _ = put_table(cal, [(200, 0, 3000)])
    statuses = simulate(
      only: [],
      () => tasks.all(
        () => new_track(cal, "Fast", speed: 200).status(),
        () => put_table(cal, [(160, 0, 2000)]).status(),
      ),
    )
    expect statuses == (201, 409) or statuses == (409, 200)
  })
}
