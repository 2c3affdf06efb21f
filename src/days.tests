// In these scenes it's noon on the 1st, so tonight's day runs from 06:00 on the 2nd.
import json
import server/scenarios { Reply, TestClient, move_clock, start }
import ./reasons { Reason }
import ./scenes {
  Terms, at, get_signs, holds_in, impose, issue_night, preview_night, shift, unwarned_at,
  unwarned_on_approving, warnings_in, with_railway_at_noon, work_in,
}

with scenarios

// Returns the day of the month and the time, as "02T06:00:00".
fn brief(when: Moment) -> Text { "{when}"[8..19] }

// Returns each sign's reasons, as "id from..until" for each restriction.
fn reasons(reply: Reply) -> List<Text> {
  all = json.decode<List<Reason>>(reply.json_at("plan.reasons"))
  expect json.encode(all.map(reason => reason.sign)) == reply.json_at("plan.signs")
  all.map(
    reason => reason.restrictions
      .map(one => "{one.id} {brief(one.from)}..{brief(one.until)}")
      .join(", ")
  )
}

test "a night shift has its sign from the morning before it" {
  with_railway_at_noon((cal, eve) => {
    cables = Terms { ..shift(5000, 6000, 60, at(2, "22:00"), at(3, "05:00")), job: "Cables" }
    expect unwarned_on_approving(cal, eve, cables) == ""
    tonight = issue_night(cal)
    expect warnings_in(tonight, "plan.changes.install") == "3300>5000:60"
    expect tonight.json_at("plan.reasons")
      == [
        `[{"sign":{"direction":"increasing","at_m":3300,"drop_m":5000,"speed":60},"restrictions":[`,
        `{"id":1,"job":"Cables","speed":60,`,
        `"from":"2027-03-02T22:00:00.000Z","until":"2027-03-03T05:00:00.000Z"}]}]`,
      ].join("")
    expect warnings_in(get_signs(eve, at(2, "21:00")), "signs") == ""
    expect warnings_in(get_signs(eve, at(2, "22:00")), "signs") == "3300>5000:60"
    expect unwarned_at(eve, at(2, "22:00")) == ""
    next = preview_night(eve, "2027-03-02")
    expect warnings_in(next, "plan.changes.remove") == "3300>5000:60"
    expect holds_in(tonight).is_empty()
      and holds_in(next) == ["3300>5000:60 until {at(3, "05:00")}"]
  })
}

test "a day has its own morning and its last second, but not the next morning" {
  with_railway_at_noon((cal, eve) => {
    _ = impose(cal, eve, shift(3000, 4000, 60, at(1, "12:00"), at(2, "06:00")))
    _ = impose(cal, eve, shift(8000, 9000, 60, at(3, "06:00")))
    _ = impose(cal, eve, shift(13_000, 14_000, 60, "2027-03-03T05:59:59Z"))
    _ = cal.post(
      "/restrictions/{impose(cal, eve, shift(17_000, 18_000, 60, at(2, "08:00")))}/lift",
      "",
    )
    tonight = issue_night(cal)
    expect warnings_in(tonight, "plan.signs") == "11300>13000:60"
    expect reasons(tonight) == ["3 03T05:59:59..03T06:00:00"]
  })
}

test "a sign stands far enough out for when an outer restriction has ended" {
  with_railway_at_noon((cal, eve) => {
    _ = impose(cal, eve, shift(3000, 7000, 60, at(1, "12:00"), at(2, "12:00")))
    _ = impose(cal, eve, shift(5000, 5500, 20, at(1, "12:00")))
    expect warnings_in(get_signs(eve, at(2, "06:00")), "signs") == "1300>3000:60 4500>5000:20"
    expect warnings_in(issue_night(cal), "plan.signs") == "1300>3000:60 3200>5000:20"
    next = preview_night(eve, "2027-03-02")
    expect work_in(next) == "-1300>3000:60"
    expect holds_in(next) == ["1300>3000:60 until {at(2, "12:00")}"]
  })
}

test "a sign takes its speed from one moment and its post from another" {
  with_railway_at_noon((cal, eve) => {
    _ = impose(cal, eve, shift(3000, 7000, 60, at(2, "08:00"), at(2, "12:00")))
    _ = impose(cal, eve, shift(5000, 5500, 20, at(2, "08:00"), at(2, "12:00")))
    _ = impose(cal, eve, shift(5000, 6000, 100, at(2, "14:00"), at(2, "16:00")))
    tonight = issue_night(cal)
    expect warnings_in(tonight, "plan.signs") == "1300>3000:60 4000>5000:20"
    expect reasons(tonight)
      == ["1 02T08:00:00..02T12:00:00", "2 02T08:00:00..02T12:00:00, 3 02T14:00:00..02T16:00:00"]
  })
}

test "a restriction that's hidden all day makes no drop" {
  with_railway_at_noon((cal, eve) => {
    _ = impose(cal, eve, shift(3000, 7000, 20, at(1, "12:00")))
    for (from_m, to_m, speed) in [(5000, 6000, 60), (3000, 4000, 60), (3000, 3500, 20)] {
      _ = impose(cal, eve, shift(from_m, to_m, speed, at(2, "08:00"), at(2, "16:00")))
    }

    tonight = issue_night(cal)
    expect warnings_in(tonight, "plan.signs") == "1200>3000:20"
    expect reasons(tonight) == ["1 02T06:00:00..03T06:00:00, 4 02T08:00:00..02T16:00:00"]
  })
}

test "a slower night shift has a sign changed back the night after" {
  with_railway_at_noon((cal, eve) => {
    _ = impose(cal, eve, shift(5000, 6000, 60, at(1, "12:00")))
    _ = impose(cal, eve, shift(5000, 5500, 20, at(2, "22:00"), at(3, "05:00")))
    tonight = issue_night(cal)
    expect warnings_in(tonight, "plan.changes.install") == "3200>5000:20"
    expect reasons(tonight) == ["1 02T06:00:00..03T06:00:00, 2 02T22:00:00..03T05:00:00"]
    next = preview_night(eve, "2027-03-02")
    expect work_in(next) == "3200>5000:20 to 3300>5000:60"
    expect warnings_in(next, "plan.signs") == "3300>5000:60"
    expect holds_in(next) == ["3200>5000:20 until {at(3, "05:00")}"]
  })
}

test "a slower day shift has a sign changed the night before" {
  with_railway_at_noon((cal, eve) => {
    _ = impose(cal, eve, shift(5000, 6000, 60, at(1, "12:00")))
    _ = impose(cal, eve, shift(5000, 5500, 20, at(3, "08:00"), at(3, "16:00")))
    expect warnings_in(issue_night(cal), "plan.signs") == "3300>5000:60"
    next = preview_night(eve, "2027-03-02")
    expect work_in(next) == "3300>5000:60 to 3200>5000:20"
    expect warnings_in(next, "plan.signs") == "3200>5000:20" and holds_in(next).is_empty()
  })
}

test "signs that are needed at different hours still crowd each other" {
  with_railway_at_noon((cal, eve) => {
    for terms in [
      shift(14_000, 15_000, 100, at(2, "08:00"), at(2, "10:00")),
      shift(13_000, 14_900, 100, at(2, "14:00"), at(2, "16:00")),
    ] {
      _ = impose(cal, eve, Terms { ..terms, direction: "decreasing" })
    }

    tonight = issue_night(cal)
    expect warnings_in(tonight, "plan.signs") == "15900>14900:100 16000>15000:100"
    expect tonight.json_at("plan.flags.crowded") == tonight.json_at("plan.signs")
    for clock in ["08:00", "14:00"] {
      reply = get_signs(eve, at(2, clock))
      expect reply.int_at("signs.size") == 1
      expect reply.json_at("flags") == `{"crowded":[],"off_track":[],"out_of_order":[]}`
    }
  })
}

test "a shift that's approved late is unwarned until the night is issued again" {
  with_railway_at_noon((cal, eve) => {
    expect work_in(issue_night(cal)) == ""
    expect unwarned_on_approving(cal, eve, shift(5000, 6000, 60, at(2, "08:00"), at(2, "16:00")))
      == "3300>5000:60"
    expect warnings_in(issue_night(cal), "plan.changes.install") == "3300>5000:60"
    expect unwarned_at(eve, at(2, "08:00")) == ""
    expect unwarned_on_approving(cal, eve, shift(5000, 6000, 60, at(2, "18:00"), at(2, "20:00")))
      == ""
    third = issue_night(cal)
    expect work_in(third) == ""
    expect reasons(third) == ["1 02T08:00:00..02T16:00:00, 2 02T18:00:00..02T20:00:00"]
    expect reasons(eve.get("/tracks/1/lists/2")) == ["1 02T08:00:00..02T16:00:00"]
  })
}

test "a day is as long as the clocks make it" {
  with_railway_at_noon((cal, eve) => {
    start(["TIME_ZONE=Europe/London"])
    _ = impose(cal, eve, shift(5000, 6000, 60, "2027-03-28T05:00:00Z", "2027-03-28T05:30:00Z"))
    _ = impose(cal, eve, shift(9000, 9500, 60, "2027-10-31T05:30:00Z", "2027-10-31T06:00:00Z"))
    for (night, signs) in [
      ("03-26", ""),
      ("03-27", "3300>5000:60"),
      ("10-29", "7300>9000:60"),
      ("10-30", ""),
    ] {
      expect warnings_in(preview_night(eve, "2027-{night}"), "plan.signs") == signs
    }
  })
}
