// In these scenes it's noon on the 1st, so tonight's day runs from 06:00 on the 2nd.
import random
import server/scenarios { Reply, TestClient, move_clock, start }
import ./model
import ./scenes {
  Terms, at, get_signs, holds_in, impose, issue_night, new_track, preview_night, send_proposal,
  shift, unwarned_at, unwarned_on_approving, warnings_in, with_railway_at_noon,
  with_railway_on_the_7th, work_in,
}

with scenarios

// Returns the day of the month and the time, as "02T06:00:00".
fn brief(when: Moment) -> Text { "{when}"[8..19] }

// Returns each sign's reasons, as "id from..until" for each restriction.
fn reasons(reply: Reply) -> List<Text> {
  all = json.decode<List<Reason>>(reply.json_at("plan.reasons"))
  expect json.encode(all.map(reason => reason.sign)) == reply.json_at("plan.signs")
  all.map(
    reason => reason.restrictions
      .map(one => "{one.id} {brief(one.from)}..{brief(one.until)}")
      .join(", ")
  )
}

test "a night shift has its sign from the morning before it" {
  with_railway_at_noon((cal, eve) => {
    cables = Terms { ..shift(5000, 6000, 60, at(2, "22:00"), at(3, "05:00")), job: "Cables" }
    expect unwarned_on_approving(cal, eve, cables) == ""
    tonight = issue_night(cal)
    expect warnings_in(tonight, "plan.changes.install") == "3300>5000:60"
    expect tonight.json_at("plan.reasons")
      == [
        `[{"sign":{"direction":"increasing","at_m":3300,"drop_m":5000,"speed":60},"restrictions":[`,
        `{"id":1,"job":"Cables","speed":60,`,
        `"from":"2027-03-02T22:00:00.000Z","until":"2027-03-03T05:00:00.000Z"}]}]`,
      ].join("")
    expect warnings_in(get_signs(eve, at(2, "21:00")), "signs") == ""
    expect warnings_in(get_signs(eve, at(2, "22:00")), "signs") == "3300>5000:60"
    expect unwarned_at(eve, at(2, "22:00")) == ""
    next = preview_night(eve, "2027-03-02")
    expect warnings_in(next, "plan.changes.remove") == "3300>5000:60"
    expect holds_in(tonight).is_empty()
      and holds_in(next) == ["3300>5000:60 until {at(3, "05:00")}"]
  })
}

test "a day has its own morning and its last second, but not the next morning" {
  with_railway_at_noon((cal, eve) => {
    _ = impose(cal, eve, shift(3000, 4000, 60, at(1, "12:00"), at(2, "06:00")))
    _ = impose(cal, eve, shift(8000, 9000, 60, at(3, "06:00")))
    _ = impose(cal, eve, shift(13_000, 14_000, 60, "2027-03-03T05:59:59Z"))
    _ = cal.post(
      "/restrictions/{impose(cal, eve, shift(17_000, 18_000, 60, at(2, "08:00")))}/lift",
      "",
    )
    tonight = issue_night(cal)
    expect warnings_in(tonight, "plan.signs") == "11300>13000:60"
    expect reasons(tonight) == ["3 03T05:59:59..03T06:00:00"]
  })
}

test "a sign stands far enough out for when an outer restriction has ended" {
  with_railway_at_noon((cal, eve) => {
    _ = impose(cal, eve, shift(3000, 7000, 60, at(1, "12:00"), at(2, "12:00")))
    _ = impose(cal, eve, shift(5000, 5500, 20, at(1, "12:00")))
    expect warnings_in(get_signs(eve, at(2, "06:00")), "signs") == "1300>3000:60 4500>5000:20"
    expect warnings_in(issue_night(cal), "plan.signs") == "1300>3000:60 3200>5000:20"
    next = preview_night(eve, "2027-03-02")
    expect work_in(next) == "-1300>3000:60"
    expect holds_in(next) == ["1300>3000:60 until {at(2, "12:00")}"]
  })
}

test "a sign takes its speed from one moment and its post from another" {
  with_railway_at_noon((cal, eve) => {
    _ = impose(cal, eve, shift(3000, 7000, 60, at(2, "08:00"), at(2, "12:00")))
    _ = impose(cal, eve, shift(5000, 5500, 20, at(2, "08:00"), at(2, "12:00")))
    _ = impose(cal, eve, shift(5000, 6000, 100, at(2, "14:00"), at(2, "16:00")))
    tonight = issue_night(cal)
    expect warnings_in(tonight, "plan.signs") == "1300>3000:60 4000>5000:20"
    expect reasons(tonight)
      == ["1 02T08:00:00..02T12:00:00", "2 02T08:00:00..02T12:00:00, 3 02T14:00:00..02T16:00:00"]
  })
}

test "a restriction that's hidden all day makes no drop" {
  with_railway_at_noon((cal, eve) => {
    _ = impose(cal, eve, shift(3000, 7000, 20, at(1, "12:00")))
    for (from_m, to_m, speed) in [(5000, 6000, 60), (3000, 4000, 60), (3000, 3500, 20)] {
      _ = impose(cal, eve, shift(from_m, to_m, speed, at(2, "08:00"), at(2, "16:00")))
    }

    tonight = issue_night(cal)
    expect warnings_in(tonight, "plan.signs") == "1200>3000:20"
    expect reasons(tonight) == ["1 02T06:00:00..03T06:00:00, 4 02T08:00:00..02T16:00:00"]
  })
}

test "a slower night shift has a sign changed back the night after" {
  with_railway_at_noon((cal, eve) => {
    _ = impose(cal, eve, shift(5000, 6000, 60, at(1, "12:00")))
    _ = impose(cal, eve, shift(5000, 5500, 20, at(2, "22:00"), at(3, "05:00")))
    tonight = issue_night(cal)
    expect warnings_in(tonight, "plan.changes.install") == "3200>5000:20"
    expect reasons(tonight) == ["1 02T06:00:00..03T06:00:00, 2 02T22:00:00..03T05:00:00"]
    next = preview_night(eve, "2027-03-02")
    expect work_in(next) == "3200>5000:20 to 3300>5000:60"
    expect warnings_in(next, "plan.signs") == "3300>5000:60"
    expect holds_in(next) == ["3200>5000:20 until {at(3, "05:00")}"]
  })
}

test "a slower day shift has a sign changed the night before" {
  with_railway_at_noon((cal, eve) => {
    _ = impose(cal, eve, shift(5000, 6000, 60, at(1, "12:00")))
    _ = impose(cal, eve, shift(5000, 5500, 20, at(3, "08:00"), at(3, "16:00")))
    expect warnings_in(issue_night(cal), "plan.signs") == "3300>5000:60"
    next = preview_night(eve, "2027-03-02")
    expect work_in(next) == "3300>5000:60 to 3200>5000:20"
    expect warnings_in(next, "plan.signs") == "3200>5000:20" and holds_in(next).is_empty()
  })
}

test "signs that are needed at different hours still crowd each other" {
  with_railway_at_noon((cal, eve) => {
    for terms in [
      shift(14_000, 15_000, 100, at(2, "08:00"), at(2, "10:00")),
      shift(13_000, 14_900, 100, at(2, "14:00"), at(2, "16:00")),
    ] {
      _ = impose(cal, eve, Terms { ..terms, direction: "decreasing" })
    }

    tonight = issue_night(cal)
    expect warnings_in(tonight, "plan.signs") == "15900>14900:100 16000>15000:100"
    expect tonight.json_at("plan.flags.crowded") == tonight.json_at("plan.signs")
    for clock in ["08:00", "14:00"] {
      reply = get_signs(eve, at(2, clock))
      expect reply.int_at("signs.size") == 1
      expect reply.json_at("flags") == `{"crowded":[],"off_track":[],"out_of_order":[]}`
    }
  })
}

test "a shift that's approved late is unwarned until the night is issued again" {
  with_railway_at_noon((cal, eve) => {
    expect work_in(issue_night(cal)) == ""
    expect unwarned_on_approving(cal, eve, shift(5000, 6000, 60, at(2, "08:00"), at(2, "16:00")))
      == "3300>5000:60"
    expect warnings_in(issue_night(cal), "plan.changes.install") == "3300>5000:60"
    expect unwarned_at(eve, at(2, "08:00")) == ""
    expect unwarned_on_approving(cal, eve, shift(5000, 6000, 60, at(2, "18:00"), at(2, "20:00")))
      == ""
    third = issue_night(cal)
    expect work_in(third) == ""
    expect reasons(third) == ["1 02T08:00:00..02T16:00:00, 2 02T18:00:00..02T20:00:00"]
    expect reasons(eve.get("/tracks/1/lists/2")) == ["1 02T08:00:00..02T16:00:00"]
  })
}

test "holds keep the old signs' order, may have passed, and never go past the morning" {
  with_railway_at_noon((cal, eve) => {
    _ = impose(cal, eve, Terms {
      ..shift(1000, 2000, 60, at(1, "12:00"), at(2, "07:00")),
      direction: "decreasing",
    })

    _ = impose(cal, eve, shift(9000, 9500, 60, at(1, "12:00"), at(3, "06:00")))
    lifted = impose(cal, eve, shift(5000, 6000, 60, at(1, "12:00")))
    cancelled = impose(cal, eve, shift(15_000, 16_000, 60, at(2, "22:00")))
    _ = issue_night(cal)
    move_clock(24h)
    when = json.decode<Moment>(cal.post("/restrictions/{lifted}/lift", "").json_at("closed_at"))
    _ = cal.post("/restrictions/{cancelled}/lift", "")
    move_clock(1h)

    list = issue_night(cal, "2027-03-02")
    expect work_in(list) == "-3300>5000:60, -7300>9000:60, -13300>15000:60, -3700>2000:60"
    expect holds_in(list) == [
      "3300>5000:60 until {when}",
      "7300>9000:60 until {at(3, "06:00")}",
      "3700>2000:60 until {at(2, "07:00")}",
    ]
    expect holds_in(issue_night(cal, "2027-03-02")) == holds_in(list)
  })
}

fn held_signs(reply: Reply) -> Text { holds_in(reply).map(hold => copy hold.cut(' ').0).join(" ") }

test "a list's own holds come first, and then each earlier list's removals and changes" {
  with_railway_at_noon((cal, eve) => {
    [_, _, _, second, third] = [
      shift(9000, 9500, 60, at(1, "12:00")),
      shift(9000, 9500, 20, at(1, "12:00"), at(2, "23:00")),
      shift(13_000, 13_500, 60, at(1, "12:00"), at(2, "23:00")),
      shift(5000, 5500, 60, at(1, "12:00")),
      shift(17_000, 17_500, 60, at(1, "12:00")),
    ].map(terms => impose(cal, eve, terms)) else panic("there are five")
    _ = issue_night(cal)
    move_clock(24h)
    expect held_signs(issue_night(cal, "2027-03-02")) == "7200>9000:20 11300>13000:60"
    _ = cal.post("/restrictions/{second}/lift", "")
    expect held_signs(issue_night(cal, "2027-03-02")) == "3300>5000:60 11300>13000:60 7200>9000:20"
    _ = cal.post("/restrictions/{third}/lift", "")
    expect held_signs(issue_night(cal, "2027-03-02"))
      == "15300>17000:60 11300>13000:60 7200>9000:20 3300>5000:60"
  })
}

test "each of a drop's old signs has its own hold, and one that came down twice has just one" {
  with_railway_at_noon((cal, eve) => {
    _ = impose(cal, eve, shift(5000, 6000, 20, at(2, "20:00"), at(2, "23:00")))
    _ = impose(cal, eve, shift(5000, 6000, 60, at(2, "14:00"), at(2, "16:00")))
    tomorrow = impose(cal, eve, shift(5000, 6000, 60, at(3, "08:00")))
    _ = issue_night(cal)
    move_clock(24h)
    (slower, faster) =
      ("3200>5000:20 until {at(2, "23:00")}", "3300>5000:60 until {at(2, "23:00")}")
    expect holds_in(issue_night(cal, "2027-03-02")) == [slower]
    _ = cal.post("/restrictions/{tomorrow}/lift", "")
    expect holds_in(issue_night(cal, "2027-03-02")) == [faster, slower]

    again = impose(cal, eve, shift(5000, 6000, 20, at(3, "08:00")))
    expect holds_in(issue_night(cal, "2027-03-02")).is_empty()
    _ = cal.post("/restrictions/{again}/lift", "")
    for _ in 0..2 {
      expect holds_in(issue_night(cal, "2027-03-02")) == [slower, faster]
    }
  })
}

test "a list doesn't renew the holds of another night or another track" {
  with_railway_at_noon((cal, eve) => {
    cancelled = impose(cal, eve, shift(5000, 6000, 60, at(2, "08:00")))
    _ = issue_night(cal)
    _ = cal.post("/restrictions/{cancelled}/lift", "")
    expect work_in(issue_night(cal)) == "-3300>5000:60"

    _ = new_track(cal, "Loop")
    on_loop = send_proposal(eve, shift(5000, 6000, 60, at(1, "12:00"), at(2, "05:00")), track: 2)
      .int_at("id")
    expect cal.post("/restrictions/{on_loop}/approve", "").status() == 200
    expect holds_in(preview_night(eve, "2027-03-01", track: 2)).is_empty()

    _ = impose(cal, eve, shift(5000, 6000, 60, at(2, "08:00"), at(2, "23:00")))
    move_clock(24h)
    expect holds_in(issue_night(cal, "2027-03-02")).is_empty()
  })
}

test "a sign is held for a warning that it's too weak to serve, and its caution may have begun" {
  with_railway_at_noon((cal, eve) => {
    _ = impose(cal, eve, shift(5000, 6000, 60, at(2, "08:00"), at(2, "10:00")))
    _ = issue_night(cal)
    _ = impose(cal, eve, shift(5000, 6000, 20, at(2, "09:00"), at(2, "23:00")))
    move_clock(24h)
    expect holds_in(preview_night(eve, "2027-03-02")) == ["3300>5000:60 until {at(2, "23:00")}"]
    expect preview_night(eve, "2027-03-02").text_at("plan.holds.0.caution_from") == at(2, "09:00")
  })
}

test "a sign that's too fast is held, unless its replacement is as slow and as far out" {
  with_railway_at_noon((cal, eve) => {
    _ = impose(cal, eve, shift(5000, 6000, 60, at(2, "08:00"), at(2, "16:00")))
    _ = issue_night(cal)
    _ = impose(cal, eve, shift(5000, 6000, 10, at(3, "00:00"), at(3, "05:00")))
    expect warnings_in(get_signs(eve, at(3, "00:00")), "signs") == "3000>5000:10"
    move_clock(24h)
    removing = preview_night(eve, "2027-03-02")
    expect warnings_in(removing, "plan.changes.remove") == "3300>5000:60"
    expect holds_in(removing) == ["3300>5000:60 until {at(3, "05:00")}"]
    expect removing.text_at("plan.holds.0.caution_from") == at(3, "00:00")

    _ = impose(cal, eve, shift(5000, 6000, 20, at(3, "08:00")))
    changing = preview_night(eve, "2027-03-02")
    expect work_in(changing) == "3300>5000:60 to 3200>5000:20"
    expect warnings_in(changing, "plan.signs") == "3200>5000:20"
    expect holds_in(changing).is_empty()
  })
}

test "a sign that faces the decreasing direction is held, with no caution, while it's still enough" {
  with_railway_on_the_7th((cal, eve) => {
    for terms in [
      shift(5000, 6000, 60, at(8, "08:00"), at(8, "16:00")),
      shift(5000, 6000, 20, at(9, "00:00"), at(9, "05:00")),
      shift(5000, 6000, 100, at(9, "08:00")),
    ] {
      _ = impose(cal, eve, Terms { ..terms, direction: "decreasing" })
    }

    expect work_in(issue_night(cal, "2027-03-07")) == "+7800>6000:20"
    next = preview_night(eve, "2027-03-08")
    expect work_in(next) == "7800>6000:20 to 7000>6000:100"
    expect holds_in(next) == ["7800>6000:20 until {at(9, "05:00")}"]
    expect not next.contains("caution_from")
  })
}

test "a held sign can crowd a new one with no flag" {
  with_railway_on_the_7th((cal, eve) => {
    _ = impose(cal, eve, shift(5000, 6000, 60, at(8, "22:00"), at(9, "05:00")))
    _ = impose(cal, eve, shift(5050, 6000, 60, at(9, "08:00"), at(9, "12:00")))
    next = preview_night(eve, "2027-03-08")
    expect work_in(next) == "+3350>5050:60, -3300>5000:60"
    expect holds_in(next) == ["3300>5000:60 until {at(9, "05:00")}"]
    expect warnings_in(next, "plan.flags.crowded") == ""
  })
}

test "a day is as long as the clocks make it" {
  with_railway_at_noon((cal, eve) => {
    start(["TIME_ZONE=Europe/London"])
    _ = impose(cal, eve, shift(5000, 6000, 60, "2027-03-28T05:00:00Z", "2027-03-28T05:30:00Z"))
    _ = impose(cal, eve, shift(9000, 9500, 60, "2027-10-31T05:30:00Z", "2027-10-31T06:00:00Z"))
    for (night, signs) in [
      ("03-26", ""),
      ("03-27", "3300>5000:60"),
      ("10-29", "7300>9000:60"),
      ("10-30", ""),
    ] {
      expect warnings_in(preview_night(eve, "2027-{night}"), "plan.signs") == signs
    }
  })
}

// ## Drawn days
// These skip the server, so they can try far more days than src/model_runs.tests does. Posts and
// hours are drawn from so few that restrictions often touch or tie, at the mornings too.

type Small = Int where 0 <= it <= 5

data Drawn {
  is_increasing: Bool,
  start: Small,
  length: Small,
  speed: Small,
  begins: Small,
  lasts: Small,
  lifted: Small?,
}

type Several = List<Drawn> where it.size <= 12

const first_morning = Moment.from_seconds(6 * 3600)
const steps: model.Table = [(8, 0, 21), (8, 4, 9), (6, 0, 12), (6, 4, 3), (4, 0, 6), (4, 2, 2)]

fn line_of(drawn: [Drawn]) -> model.Line {
  jobs = List.filled_by(drawn.size, id => {
    one = drawn[id]
    starts = first_morning + 12h * (one.begins - 1)
    model.Job {
      id,
      direction: if one.is_increasing { "increasing" } else { "decreasing" },
      from_m: one.start * 3,
      to_m: (one.start + one.length + 1) * 3,
      speed: one.speed + 1,
      starts,
      ends: starts + 6h * (one.lasts + 1),
      name: "Job {id}",
      approved: first_morning + 6h * (id % 3 - 1),
      lifted: one.lifted.map(turn => first_morning + 6h * (turn + 1)),
    }
  })

  model.Line { id: 1, from_m: 0, to_m: 33, speed: 8, spacing: 4, jobs }
}

fn needs_of(line: model.Line, from: Moment) -> Needs {
  restrictions = line.jobs.map(job => Restriction {
    id: Id(job.id),
    track_id: 1,
    direction: if job.direction == "increasing" { :increasing } else { :decreasing },
    from_m: job.from_m,
    to_m: job.to_m,
    speed: job.speed,
    starts_at: job.starts,
    ends_at: job.ends,
    job: job.name,
    status: if job.lifted is none { :approved } else { :lifted },
    proposed_by: 3,
    approved_by: 2,
    approved_at: job.approved,
    closed_by: job.lifted.map(_ => 2),
    closed_at: job.lifted,
  })

  table =
    steps.map(((from_speed, to_speed, distance_m)) => Braking { from_speed, to_speed, distance_m })
  track = Stretch { from_m: line.from_m, to_m: line.to_m, speed: line.speed }
  Needs(Day { line: track, restrictions, table, from, until: from + 24h })
}

fn as_kept(all: List<Hold>) -> List<model.Kept> {
  json.decode<List<model.Kept>>(json.encode(all)).sorted_by(hold => hold.sign)
}

fn compare_days(drawn: [Drawn]) {
  (line, morning) = (line_of(drawn), first_morning + 24h)
  (before, after) = (needs_of(line, first_morning), needs_of(line, morning))
  (previous, signs) = (before.signs(), after.signs())
  expected = line.night(steps, morning, line.signs_for_day(steps, first_morning))
  expect json.decode<List<model.Sign>>(json.encode(signs)).sorted() == expected.signs
  expect json.decode<List<model.Explained>>(json.encode(after.reasons(signs))).sorted()
    == expected.reasons
  expect as_kept(before.holds(previous, [], signs)) == expected.holds

  // Signs that were listed before half of the day's jobs were approved are often too weak for it.
  early = line_of(drawn[..drawn.size / 2])
  expect as_kept(before.holds(needs_of(early, first_morning).signs(), [], signs))
    == line.night(steps, morning, early.signs_for_day(steps, first_morning)).holds

  // Increasing comes first, and each direction is in order of its drops' posts.
  expect signs.map(sign => (sign.direction == :decreasing, sign.drop_m)).is_sorted()
}

test "any day's signs, reasons and holds are the model's" (drawn: Several) { compare_days(drawn) }

test "so are those of crowded days" {
  var rng = random.new(each(0..300))
  compare_days(List.filled_by(12, _ => {
    [start, length, speed, begins, lasts, when] =
      List.filled_by(6, _ => rng.below(6)) else panic("there are six")
    lifted: Small? = if rng.chance(0.2) { when } else { none }
    Drawn { is_increasing: rng.chance(0.5), start, length, speed, begins, lasts, lifted }
  }))
}
