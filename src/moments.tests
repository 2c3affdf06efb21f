import json
import server/scenarios { TestClient, move_clock }
import server/test_db
import ./scenes { Terms, execute, impose, new_track, put_table, send_proposal, with_railway }

with scenarios

// Returns a profile as "post:speed" for the start of each stretch.
fn profile(
  client: TestClient,
  at: Str = "",
  direction: Str = "increasing",
  track: Int = 1,
) -> Text {
  reply = client.get("/tracks/{track}/profile?direction={direction}&at={at}")
  json.decode<Profile>(reply.body).stretches.map(part => "{part.from_m}:{part.speed}").join(" ")
}

test "only an approved restriction counts, on its own track and in its own direction" {
  with_railway((cal, eve) => {
    _ = new_track(cal, "Loop")
    _ = send_proposal(eve, Terms { speed: 20 })
    expect profile(eve) == "0:160"
    _ = impose(cal, eve)
    expect profile(eve) == "0:160 5000:60 6000:160"
    expect profile(eve, direction: "decreasing") == "0:160" and profile(eve, track: 2) == "0:160"
    expect eve.get("/tracks/1/profile").status() == 400
    expect eve.get("/tracks/1/profile?direction=increasing&at=soon").status() == 400
  })
}

test "restrictions overlap in distance and in dates" {
  with_railway((cal, eve) => {
    _ = impose(cal, eve, Terms {
      starts_at: "2027-03-02T00:00:00Z",
      ends_at: "2027-03-04T00:00:00Z",
    })

    _ = impose(cal, eve, Terms {
      from_m: 5500,
      to_m: 7000,
      speed: 40,
      starts_at: "2027-03-03T00:00:00Z",
    })

    expect profile(eve, "2027-03-01T23:59:59.999Z") == "0:160"
    expect profile(eve, "2027-03-02T00:00:00Z") == "0:160 5000:60 6000:160"
    expect profile(eve, "2027-03-03T23:59:59.999Z") == "0:160 5000:60 5500:40 7000:160"
    expect profile(eve, "2027-03-04T00:00:00Z") == "0:160 5500:40 7000:160"
    expect profile(eve, "9999-12-31T23:59:59Z") == "0:160 5500:40 7000:160"
  })
}

test "lifting a restriction leaves those that it overlaps, and even its twin" {
  with_railway((cal, eve) => {
    _ = impose(cal, eve, Terms { from_m: 4000, to_m: 8000, speed: 100 })
    (first, twin) = (impose(cal, eve), impose(cal, eve))
    _ = cal.post("/restrictions/{first}/lift", "")
    expect profile(eve) == "0:160 4000:100 5000:60 6000:100 8000:160"
    _ = cal.post("/restrictions/{twin}/lift", "")
    expect profile(eve) == "0:160 4000:100 8000:160"
  })
}

test "approving and lifting don't rewrite the past" {
  with_railway((cal, eve) => {
    id = impose(cal, eve)
    move_clock(2h)
    lifted = cal.post("/restrictions/{id}/lift", "")
    expect profile(eve, "2027-03-01T08:00:00Z") == "0:160"
    expect profile(eve, lifted.text_at("approved_at")) == "0:160 5000:60 6000:160"
    expect profile(eve, "2027-03-01T10:00:00Z") == "0:160 5000:60 6000:160"
    expect profile(eve, lifted.text_at("closed_at")) == "0:160"
  })
}

test "the signs follow the restrictions in both directions, and the latest braking table" {
  with_railway((cal, eve) => {
    _ = impose(cal, eve, Terms { direction: "decreasing", speed: 100 })
    _ = impose(cal, eve, Terms { ends_at: "2027-03-02T00:00:00Z" })
    up = `{"direction":"increasing","at_m":3300,"drop_m":5000,"speed":60}`
    down = `{"direction":"decreasing","at_m":7200,"drop_m":6000,"speed":100}`
    expect eve.get("/tracks/1/signs").json_at("signs") == "[{up},{down}]"
    expect eve.get("/tracks/1/signs?at=2027-03-02T00:00:00Z").json_at("signs") == "[{down}]"

    _ = put_table(cal, [(200, 0, 3000)])
    expect eve.get("/tracks/1/signs").int_at("signs.0.at_m") == 2000
  })
}

test "warnings are flagged by their track's own spacing and ends" {
  with_railway((cal, eve) => {
    _ = cal.post(
      "/tracks",
      `{"name":"Loop","from_m":3400,"to_m":9000,"line_speed":160,"sign_spacing_m":150}`,
    )
    for track in [1, 2] {
      for terms in [Terms { to_m: 5050 }, Terms { from_m: 5150 }] {
        _ = cal.post("/restrictions/{send_proposal(eve, terms, track).int_at("id")}/approve", "")
      }
    }

    (main, other) = (eve.get("/tracks/1/signs"), eve.get("/tracks/2/signs"))
    expect main.json_at("flags.crowded") == main.json_at("signs") and main.int_at("signs.size") == 2
    expect main.int_at("flags.off_track.size") == 0 and other.int_at("flags.crowded.size") == 0
    expect other.json_at("flags.off_track") == "[{other.json_at("signs.0")}]"
  })
}

// Gives tracks 1 and 2 a restriction for each way that a start, an end, an approval and a closing
// can fall on three milliseconds, or not come at all. Its post's digits say which.
fn store_every_history() {
  execute("""
    insert into restriction
      (track_id, direction, from_m, to_m, speed, starts_at, ends_at, job, proposed_by)
    select track, 'increasing', starts * 1000 + ends * 100 + approval * 10 + closing, 9999, 40,
      'epoch'::timestamptz + starts * interval '1 ms',
      'epoch'::timestamptz + nullif(ends, 4) * interval '1 ms', 'Job', 3
    from generate_series(1, 2) track, generate_series(0, 3) starts, generate_series(1, 4) ends,
      generate_series(1, 4) approval, generate_series(1, 4) closing
    where starts < ends
    """)
  execute("""
    update restriction set status = 'approved', approved_by = 2,
      approved_at = 'epoch'::timestamptz + from_m / 10 % 10 * interval '1 ms'
    where from_m / 10 % 10 < 4
    """)
  execute("""
    update restriction set status = case status when 'approved' then 'lifted' else 'rejected' end,
      closed_by = 2, closed_at = 'epoch'::timestamptz + from_m % 10 * interval '1 ms'
    where from_m % 10 < 4
    """)
}

test "the rows that are loaded for a span are those that the proof supposes, to the millisecond" {
  with_railway((cal, _) => {
    _ = new_track(cal, "Loop")
    store_every_history()
    with db.Pool = db.new_pool(), db.Db = test_db.of_scene() {
      stored = db.all<Restriction>("select * from {access.restrictions()} order by id")
      expect stored.size == 320
      for id in [1, 2] {
        for from in 0..=4 {
          for to in from..=4 {
            (first, last) = (Moment.from_ms(from), Moment.from_ms(to))
            loaded =
              db.snapshot(tx => restrictions_during(edit tx, tracks.find(edit tx, id), first, last))
            expect loaded
              == stored.filter(one => one.track_id == id and one.is_loaded_for(first, last))
          }
        }
      }
    }
  })
}
