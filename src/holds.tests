// Unless a scene starts on the 7th, it's noon on the 1st, so tonight's day runs from 06:00 on the
// 2nd.
import server/scenarios { Reply, TestClient, day, move_clock }
import ./scenes {
  Terms, at, decide, get_signs, holds_in, hours, impose, issue_night, new_track, preview_night,
  send_proposal, send_repeat, shift, unwarned_at, warnings_in, with_railway_at_noon,
  with_railway_on_the_7th, work_in,
}

with scenarios

test "holds keep the old signs' order, may have passed, and never go past the morning" {
  with_railway_at_noon((cal, eve) => {
    _ = impose(cal, eve, Terms {
      ..shift(1000, 2000, 60, at(1, "12:00"), at(2, "07:00")),
      direction: "decreasing",
    })

    _ = impose(cal, eve, shift(9000, 9500, 60, at(1, "12:00"), at(3, "06:00")))
    lifted = impose(cal, eve, shift(5000, 6000, 60, at(1, "12:00")))
    cancelled = impose(cal, eve, shift(15_000, 16_000, 60, at(2, "22:00")))
    _ = issue_night(cal)
    move_clock(24h)
    when = json.decode<Moment>(cal.post("/restrictions/{lifted}/lift", "").json_at("closed_at"))
    _ = cal.post("/restrictions/{cancelled}/lift", "")
    move_clock(1h)

    list = issue_night(cal, "2027-03-02")
    expect work_in(list) == "-3300>5000:60, -7300>9000:60, -13300>15000:60, -3700>2000:60"
    expect holds_in(list) == [
      "3300>5000:60 until {when}",
      "7300>9000:60 until {at(3, "06:00")}",
      "3700>2000:60 until {at(2, "07:00")}",
    ]
    expect holds_in(issue_night(cal, "2027-03-02")) == holds_in(list)
  })
}

fn held_signs(reply: Reply) -> Text { holds_in(reply).map(hold => copy hold.cut(' ').0).join(" ") }

test "a list's own holds come first, and then each earlier list's removals and changes" {
  with_railway_at_noon((cal, eve) => {
    [_, _, _, second, third] = [
      shift(9000, 9500, 60, at(1, "12:00")),
      shift(9000, 9500, 20, at(1, "12:00"), at(2, "23:00")),
      shift(13_000, 13_500, 60, at(1, "12:00"), at(2, "23:00")),
      shift(5000, 5500, 60, at(1, "12:00")),
      shift(17_000, 17_500, 60, at(1, "12:00")),
    ].map(terms => impose(cal, eve, terms)) else panic("there are five")
    _ = issue_night(cal)
    move_clock(24h)
    expect held_signs(issue_night(cal, "2027-03-02")) == "7200>9000:20 11300>13000:60"
    _ = cal.post("/restrictions/{second}/lift", "")
    expect held_signs(issue_night(cal, "2027-03-02")) == "3300>5000:60 11300>13000:60 7200>9000:20"
    _ = cal.post("/restrictions/{third}/lift", "")
    expect held_signs(issue_night(cal, "2027-03-02"))
      == "15300>17000:60 11300>13000:60 7200>9000:20 3300>5000:60"
  })
}

test "each of a drop's old signs has its own hold, and one that came down twice has just one" {
  with_railway_at_noon((cal, eve) => {
    _ = impose(cal, eve, shift(5000, 6000, 20, at(2, "20:00"), at(2, "23:00")))
    _ = impose(cal, eve, shift(5000, 6000, 60, at(2, "14:00"), at(2, "16:00")))
    tomorrow = impose(cal, eve, shift(5000, 6000, 60, at(3, "08:00")))
    _ = issue_night(cal)
    move_clock(24h)
    (slower, faster) =
      ("3200>5000:20 until {at(2, "23:00")}", "3300>5000:60 until {at(2, "23:00")}")
    expect holds_in(issue_night(cal, "2027-03-02")) == [slower]
    _ = cal.post("/restrictions/{tomorrow}/lift", "")
    expect holds_in(issue_night(cal, "2027-03-02")) == [faster, slower]

    again = impose(cal, eve, shift(5000, 6000, 20, at(3, "08:00")))
    expect holds_in(issue_night(cal, "2027-03-02")).is_empty()
    _ = cal.post("/restrictions/{again}/lift", "")
    for _ in 0..2 {
      expect holds_in(issue_night(cal, "2027-03-02")) == [slower, faster]
    }
  })
}

test "a list doesn't renew the holds of another night or another track" {
  with_railway_at_noon((cal, eve) => {
    cancelled = impose(cal, eve, shift(5000, 6000, 60, at(2, "08:00")))
    _ = issue_night(cal)
    _ = cal.post("/restrictions/{cancelled}/lift", "")
    expect work_in(issue_night(cal)) == "-3300>5000:60"

    _ = new_track(cal, "Loop")
    on_loop = send_proposal(eve, shift(5000, 6000, 60, at(1, "12:00"), at(2, "05:00")), track: 2)
      .int_at("id")
    expect cal.post("/restrictions/{on_loop}/approve", "").status() == 200
    expect holds_in(preview_night(eve, "2027-03-01", track: 2)).is_empty()

    _ = impose(cal, eve, shift(5000, 6000, 60, at(2, "08:00"), at(2, "23:00")))
    move_clock(24h)
    expect holds_in(issue_night(cal, "2027-03-02")).is_empty()
  })
}

test "a sign is held for a warning that it's too weak to serve, and its caution may have begun" {
  with_railway_at_noon((cal, eve) => {
    _ = impose(cal, eve, shift(5000, 6000, 60, at(2, "08:00"), at(2, "10:00")))
    _ = issue_night(cal)
    _ = impose(cal, eve, shift(5000, 6000, 20, at(2, "09:00"), at(2, "23:00")))
    move_clock(24h)
    expect holds_in(preview_night(eve, "2027-03-02")) == ["3300>5000:60 until {at(2, "23:00")}"]
    expect preview_night(eve, "2027-03-02").text_at("plan.holds.0.caution_from") == at(2, "09:00")
  })
}

test "a sign that's too fast is held, unless its replacement is as slow and as far out" {
  with_railway_at_noon((cal, eve) => {
    _ = impose(cal, eve, shift(5000, 6000, 60, at(2, "08:00"), at(2, "16:00")))
    _ = issue_night(cal)
    _ = impose(cal, eve, shift(5000, 6000, 10, at(3, "00:00"), at(3, "05:00")))
    expect warnings_in(get_signs(eve, at(3, "00:00")), "signs") == "3000>5000:10"
    move_clock(24h)
    removing = preview_night(eve, "2027-03-02")
    expect warnings_in(removing, "plan.changes.remove") == "3300>5000:60"
    expect holds_in(removing) == ["3300>5000:60 until {at(3, "05:00")}"]
    expect removing.text_at("plan.holds.0.caution_from") == at(3, "00:00")

    _ = impose(cal, eve, shift(5000, 6000, 20, at(3, "08:00")))
    changing = preview_night(eve, "2027-03-02")
    expect work_in(changing) == "3300>5000:60 to 3200>5000:20"
    expect warnings_in(changing, "plan.signs") == "3200>5000:20"
    expect holds_in(changing).is_empty()
  })
}

test "a sign that faces the decreasing direction is held, with no caution, while it's still enough" {
  with_railway_on_the_7th((cal, eve) => {
    for terms in [
      shift(5000, 6000, 60, at(8, "08:00"), at(8, "16:00")),
      shift(5000, 6000, 20, at(9, "00:00"), at(9, "05:00")),
      shift(5000, 6000, 100, at(9, "08:00")),
    ] {
      _ = impose(cal, eve, Terms { ..terms, direction: "decreasing" })
    }

    expect work_in(issue_night(cal, "2027-03-07")) == "+7800>6000:20"
    next = preview_night(eve, "2027-03-08")
    expect work_in(next) == "7800>6000:20 to 7000>6000:100"
    expect holds_in(next) == ["7800>6000:20 until {at(9, "05:00")}"]
    expect not next.contains("caution_from")
  })
}

test "a held sign can crowd a new one with no flag" {
  with_railway_on_the_7th((cal, eve) => {
    _ = impose(cal, eve, shift(5000, 6000, 60, at(8, "22:00"), at(9, "05:00")))
    _ = impose(cal, eve, shift(5050, 6000, 60, at(9, "08:00"), at(9, "12:00")))
    next = preview_night(eve, "2027-03-08")
    expect work_in(next) == "+3350>5050:60, -3300>5000:60"
    expect holds_in(next) == ["3300>5000:60 until {at(9, "05:00")}"]
    expect warnings_in(next, "plan.flags.crowded") == ""
  })
}

// ## Overruns

// It's noon on the 8th. Restriction 1 is that night's shift, and list 2 has told the crew to remove
// its sign.
fn with_removal_issued(scene: fn(TestClient)) {
  with_railway_on_the_7th((cal, eve) => {
    _ = impose(cal, eve, Terms { starts_at: at(8, "22:00"), ends_at: at(9, "05:00") })
    _ = issue_night(cal, "2027-03-07")
    move_clock(day)
    first = issue_night(cal, "2027-03-08")
    expect warnings_in(first, "plan.changes.remove") == "3300>5000:60"
    expect holds_in(first) == ["3300>5000:60 until {at(9, "05:00")}"]
    scene(cal)
    expect cal.get("/tracks/1/lists/2").body == first.body
  })
}

test "issuing a night again holds a sign through an overrun, until that's lifted" {
  with_removal_issued(cal => {
    expect send_repeat(cal, 1, [hours(9, "05:00", "05:45")]).status() == 201
    for reply in [preview_night(cal, "2027-03-08"), issue_night(cal, "2027-03-08")] {
      expect work_in(reply) == ""
      expect holds_in(reply) == ["3300>5000:60 until {at(9, "05:45")}"]
    }

    _ = decide(cal, 2, "lift")
    expect holds_in(issue_night(cal, "2027-03-08")) == ["3300>5000:60 until {at(9, "05:00")}"]
  })
}

test "an overrun past the morning has its sign installed again" {
  with_removal_issued(cal => {
    expect send_repeat(cal, 1, [hours(9, "05:00", "07:00")]).status() == 201
    second = issue_night(cal, "2027-03-08")
    expect warnings_in(second, "plan.changes.install") == "3300>5000:60"
      and holds_in(second).is_empty()
  })
}

test "an inner restriction that outlasts the outer one keeps its sign, with a caution" {
  with_railway_on_the_7th((cal, eve) => {
    night_job = Terms { starts_at: at(8, "22:00"), ends_at: at(9, "05:00") }
    _ = impose(cal, eve, Terms { ..night_job, from_m: 3000, to_m: 7000 })
    inner = impose(cal, eve, Terms { ..night_job, to_m: 5500, speed: 20 })
    _ = issue_night(cal, "2027-03-07")
    move_clock(day)
    first = issue_night(cal, "2027-03-08")
    expect warnings_in(first, "plan.changes.remove") == "1300>3000:60 4500>5000:20"
    expect holds_in(first)
      == ["1300>3000:60 until {at(9, "05:00")}", "4500>5000:20 until {at(9, "05:00")}"]
    expect not first.contains("caution_from")

    expect send_repeat(cal, inner, [hours(9, "04:55", "05:45")]).status() == 201
    for reply in [
      preview_night(cal, "2027-03-08"),
      issue_night(cal, "2027-03-08"),
      cal.get("/tracks/1/lists/3"),
    ] {
      expect holds_in(reply)
        == ["1300>3000:60 until {at(9, "05:00")}", "4500>5000:20 until {at(9, "05:45")}"]
      expect not reply.json_at("plan.holds.0").contains("caution_from")
      expect reply.text_at("plan.holds.1.caution_from") == at(9, "05:00")
    }

    expect unwarned_at(eve, at(9, "05:10")) == "3200>5000:20"
    expect cal.get("/tracks/1/lists/2").body == first.body
  })
}
