import json
import server/scenarios { TestClient, move_clock }
import ./scenes { Terms, impose, new_track, put_table, send_proposal, with_railway }

with scenarios

// Returns a profile as "post:speed" for the start of each stretch.
fn profile(
  client: TestClient,
  at: Str = "",
  direction: Str = "increasing",
  track: Int = 1,
) -> Text {
  reply = client.get("/tracks/{track}/profile?direction={direction}&at={at}")
  json.decode<Profile>(reply.body).stretches.map(part => "{part.from_m}:{part.speed}").join(" ")
}

test "only an approved restriction counts, on its own track and in its own direction" {
  with_railway((cal, eve) => {
    _ = new_track(cal, "Loop")
    _ = send_proposal(eve, Terms { speed: 20 })
    expect profile(eve) == "0:160"
    _ = impose(cal, eve)
    expect profile(eve) == "0:160 5000:60 6000:160"
    expect profile(eve, direction: "decreasing") == "0:160" and profile(eve, track: 2) == "0:160"
    expect eve.get("/tracks/1/profile").status() == 400
    expect eve.get("/tracks/1/profile?direction=increasing&at=soon").status() == 400
  })
}

test "restrictions overlap in distance and in dates" {
  with_railway((cal, eve) => {
    _ = impose(cal, eve, Terms {
      starts_at: "2027-03-02T00:00:00Z",
      ends_at: "2027-03-04T00:00:00Z",
    })

    _ = impose(cal, eve, Terms {
      from_m: 5500,
      to_m: 7000,
      speed: 40,
      starts_at: "2027-03-03T00:00:00Z",
    })

    expect profile(eve, "2027-03-01T23:59:59.999Z") == "0:160"
    expect profile(eve, "2027-03-02T00:00:00Z") == "0:160 5000:60 6000:160"
    expect profile(eve, "2027-03-03T23:59:59.999Z") == "0:160 5000:60 5500:40 7000:160"
    expect profile(eve, "2027-03-04T00:00:00Z") == "0:160 5500:40 7000:160"
    expect profile(eve, "9999-12-31T23:59:59Z") == "0:160 5500:40 7000:160"
  })
}

test "lifting a restriction leaves those that it overlaps, and even its twin" {
  with_railway((cal, eve) => {
    _ = impose(cal, eve, Terms { from_m: 4000, to_m: 8000, speed: 100 })
    (first, twin) = (impose(cal, eve), impose(cal, eve))
    _ = cal.post("/restrictions/{first}/lift", "")
    expect profile(eve) == "0:160 4000:100 5000:60 6000:100 8000:160"
    _ = cal.post("/restrictions/{twin}/lift", "")
    expect profile(eve) == "0:160 4000:100 8000:160"
  })
}

test "approving and lifting don't rewrite the past" {
  with_railway((cal, eve) => {
    id = impose(cal, eve)
    move_clock(2h)
    lifted = cal.post("/restrictions/{id}/lift", "")
    expect profile(eve, "2027-03-01T08:00:00Z") == "0:160"
    expect profile(eve, lifted.text_at("approved_at")) == "0:160 5000:60 6000:160"
    expect profile(eve, "2027-03-01T10:00:00Z") == "0:160 5000:60 6000:160"
    expect profile(eve, lifted.text_at("closed_at")) == "0:160"
  })
}

test "the signs follow the restrictions in both directions, and the latest braking table" {
  with_railway((cal, eve) => {
    _ = impose(cal, eve, Terms { direction: "decreasing", speed: 100 })
    _ = impose(cal, eve, Terms { ends_at: "2027-03-02T00:00:00Z" })
    up = `{"direction":"increasing","at_m":3300,"drop_m":5000,"speed":60}`
    down = `{"direction":"decreasing","at_m":7200,"drop_m":6000,"speed":100}`
    expect eve.get("/tracks/1/signs").json_at("signs") == "[{up},{down}]"
    expect eve.get("/tracks/1/signs?at=2027-03-02T00:00:00Z").json_at("signs") == "[{down}]"

    _ = put_table(cal, [(200, 0, 3000)])
    expect eve.get("/tracks/1/signs").int_at("signs.0.at_m") == 2000
  })
}

test "warnings are flagged by their track's own spacing and ends" {
  with_railway((cal, eve) => {
    _ = cal.post(
      "/tracks",
      `{"name":"Loop","from_m":3400,"to_m":9000,"line_speed":160,"sign_spacing_m":150}`,
    )
    for track in [1, 2] {
      for terms in [Terms { to_m: 5050 }, Terms { from_m: 5150 }] {
        _ = cal.post("/restrictions/{send_proposal(eve, terms, track).int_at("id")}/approve", "")
      }
    }

    (main, other) = (eve.get("/tracks/1/signs"), eve.get("/tracks/2/signs"))
    expect main.json_at("flags.crowded") == main.json_at("signs") and main.int_at("signs.size") == 2
    expect main.int_at("flags.off_track.size") == 0 and other.int_at("flags.crowded.size") == 0
    expect other.json_at("flags.off_track") == "[{other.json_at("signs.0")}]"
  })
}
