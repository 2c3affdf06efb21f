import tasks
import server/scenarios
import ./scenes { Terms, execute, new_account, new_track, send_proposal, with_railway }

with scenarios

test "an engineer proposes a restriction, and any account reads it" {
  with_railway((cal, eve) => {
    cy = new_account("cy", "crew")
    expect send_proposal(cal).status() == 403 and send_proposal(cy).status() == 403
    proposed = send_proposal(eve, Terms { ends_at: "2027-03-05T13:00:00+01:00" })
    expect proposed.status() == 201 and proposed.text_at("status") == "proposed"
    expect proposed.text_at("ends_at") == "2027-03-05T12:00:00.000Z"
    expect cy.get("/restrictions/1").body == proposed.body
    expect cy.get("/restrictions/2").status() == 404
  })
}

test "a track's restrictions are listed by status and direction" {
  with_railway((cal, eve) => {
    _ = new_track(cal, "Loop")
    _ = send_proposal(eve)
    _ = send_proposal(eve, Terms { direction: "decreasing" })
    _ = send_proposal(eve, track: 2)
    expect cal.get("/tracks/1/restrictions?status=proposed").int_at("items.size") == 2
    expect cal.get("/tracks/1/restrictions?status=approved").int_at("items.size") == 0
    expect cal.get("/tracks/1/restrictions?direction=decreasing").int_at("items.0.id") == 2
    expect cal.get("/tracks/3/restrictions").status() == 404
  })
}

test "a proposal that could never apply is refused" {
  with_railway((_, eve) => {
    for (terms, code) in [
      (Terms { to_m: 20_001 }, "off_track"),
      (Terms { speed: 160 }, "not_slower"),
      (Terms { starts_at: "2027-04-01T00:00:00Z", ends_at: "2027-04-01T00:00:00Z" }, "no_duration"),
      (Terms { ends_at: "2027-03-01T08:00:00Z" }, "already_over"),
    ] {
      refusal = send_proposal(eve, terms)
      expect refusal.status() == 400 and refusal.text_at("code") == code
    }

    for terms in [Terms { to_m: 5000 }, Terms { speed: 0 }, Terms { direction: "up" }] {
      expect send_proposal(eve, terms).status() == 400
    }

    expect send_proposal(eve, track: 2).status() == 404
    expect send_proposal(eve, Terms { from_m: 0, to_m: 20_000, speed: 159 }).status() == 201
  })
}

test "a proposal has to fit its own track, to the meter" {
  with_railway((cal, eve) => {
    _ = cal.post("/tracks", `{"name":"Loop","from_m":100,"to_m":200,"line_speed":80}`)
    for (from_m, to_m, speed) in [(99, 200, 79), (100, 201, 79), (100, 200, 80)] {
      expect send_proposal(eve, Terms { from_m, to_m, speed }, track: 2).status() == 400
    }

    expect send_proposal(eve, Terms { from_m: 100, to_m: 200, speed: 79 }, track: 2).status() == 201
  })
}

test "the earliest and the latest times are kept" {
  with_railway((_, eve) => {
    (first, last) = ("0001-01-01T00:00:00.000Z", "9999-12-31T23:59:59.999Z")
    proposed = send_proposal(eve, Terms { starts_at: first, ends_at: last })
    expect proposed.text_at("starts_at") == first and proposed.text_at("ends_at") == last
  })
}

test "a time that its offset puts outside the years 0001 to 9999 is refused" {
  with_railway((_, eve) => {
    expect send_proposal(eve, Terms { ends_at: "9999-12-31T23:59:59-05:00" }).status() == 400
    expect send_proposal(eve, Terms { starts_at: "0001-01-01T00:00:00+01:00" }).status() == 400
    expect eve.get("/tracks/1/restrictions").int_at("items.size") == 0
    expect eve.get("/tracks/1/signs?at=9999-12-31T23:59:59-12:00").status() == 400
    expect send_proposal(eve, Terms { ends_at: "9999-12-31T23:59:59Z" }).status() == 201
  })
}

test "a restriction that's already stored keeps times outside those years" {
  with_railway((cal, eve) => {
    execute("""
      insert into restriction
        (track_id, direction, from_m, to_m, speed, starts_at, ends_at, job, proposed_by)
      values
        (1, 'increasing', 1, 2, 40, '0001-12-31 23:00Z BC', '10000-01-01 04:59:59Z', 'Job', 3),
        (1, 'increasing', 1, 2, 40, '10000-01-01 04:59:59Z', null, 'Job', 3)
      """)
    for id in [1, 2] {
      for verb in ["approve", "lift"] {
        expect cal.post("/restrictions/{id}/{verb}", "").status() == 200
      }
    }

    kept = eve.get("/restrictions/1")
    expect kept.text_at("starts_at") == "0000-12-31T23:00:00.000Z"
    expect kept.text_at("ends_at") == "+010000-01-01T04:59:59.000Z"
  })
}

test "when two proposals race for a track's last place, only one gets it" {
  with_railway((_, eve) => {
    execute("""
      insert into restriction (track_id, direction, from_m, to_m, speed, starts_at, job, proposed_by)
      select 1, 'increasing', n, n + 1, 40, now(), 'Job', 3 from generate_series(1, 1999) n
      """)
    expect tasks.map_index(2, _ => send_proposal(eve).status()).sorted() == [201, 409]
  })
}

test "a retry doesn't propose twice, even if a reply is lost" {
  with_railway((_, eve) => {
    retrying = eve.with_header("idempotency-key", "k")
    _ = simulate(only: [:lost_reply], () => send_proposal(retrying))
    expect send_proposal(retrying).status() == 201
    expect eve.get("/tracks/1/restrictions").int_at("items.size") == 1
  })
}
