// In these scenes it's noon on the 1st, so tonight's day runs from 06:00 on the 2nd.
import random
import server/scenarios { Reply, TestClient, move_clock, start }
import ./model
import ./scenes { Terms, impose, new_track, send_proposal, warnings_in, with_railway_at_noon }

with scenarios

// Returns a time on the 2nd, or on another day of that month.
fn at(hour: Int, day: Int = 2) -> Text { "2027-03-0{day}T{hour.zero_pad(2)}:00:00.000Z" }

fn shift(from_m: Int, to_m: Int, speed: Int, starts_at: Text, ends_at: Text? = none) -> Terms {
  Terms { from_m, to_m, speed, starts_at, ends_at }
}

const now: Text = "2027-03-01T12:00:00.000Z"

fn issue(controller: TestClient) -> Reply {
  controller.post("/tracks/1/nights/2027-03-01/issue", "")
}

fn issue_next(controller: TestClient) -> Reply {
  controller.post("/tracks/1/nights/2027-03-02/issue", "")
}

fn next_night(client: TestClient) -> Reply { client.get("/tracks/1/nights/2027-03-02") }
fn moment(client: TestClient, when: Str) -> Reply { client.get("/tracks/1/signs?at={when}") }

fn unwarned_on_approving(controller: TestClient, engineer: TestClient, terms: Terms) -> Text {
  id = send_proposal(engineer, terms).int_at("id")
  warnings_in(controller.post("/restrictions/{id}/approve", ""), "unwarned")
}

// Returns the day of the month and the time, as "02T06:00:00".
fn brief(when: Moment) -> Text { "{when}"[8..19] }

// Returns each sign's reasons, as "id from..until" for each restriction.
fn reasons(reply: Reply) -> List<Text> {
  all = json.decode<List<Reason>>(reply.json_at("plan.reasons"))
  expect json.encode(all.map(reason => reason.sign)) == reply.json_at("plan.signs")
  all.map(
    reason => reason.restrictions
      .map(one => "{one.id} {brief(one.from)}..{brief(one.until)}")
      .join(", ")
  )
}

// Returns each hold as "sign's post:speed until".
fn holds(reply: Reply) -> List<Text> {
  json.decode<List<Hold>>(reply.json_at("plan.holds"))
    .map(hold => "{hold.sign.at_m}:{hold.sign.speed} {brief(hold.until)}")
}

// Returns how many signs a plan installs, changes and removes.
fn work(reply: Reply) -> List<Int> {
  ["install", "change", "remove"].map(kind => reply.int_at("plan.changes.{kind}.size"))
}

test "a night shift has its sign from the morning before it" {
  with_railway_at_noon((cal, eve) => {
    cables = Terms { ..shift(5000, 6000, 60, at(22), at(5, day: 3)), job: "Cables" }
    expect unwarned_on_approving(cal, eve, cables) == ""
    tonight = issue(cal)
    expect warnings_in(tonight, "plan.changes.install") == "3300>5000:60"
    expect tonight.json_at("plan.reasons")
      == [
        `[{"sign":{"direction":"increasing","at_m":3300,"drop_m":5000,"speed":60},"restrictions":[`,
        `{"id":1,"job":"Cables","speed":60,`,
        `"from":"2027-03-02T22:00:00.000Z","until":"2027-03-03T05:00:00.000Z"}]}]`,
      ].join("")
    expect warnings_in(moment(eve, at(21)), "signs") == ""
    expect warnings_in(moment(eve, at(22)), "signs") == "3300>5000:60"
    expect warnings_in(moment(eve, at(22)), "unwarned") == ""
    next = next_night(eve)
    expect warnings_in(next, "plan.changes.remove") == "3300>5000:60"
    expect holds(tonight).is_empty() and holds(next) == ["3300:60 03T05:00:00"]
  })
}

test "a day has its own morning and its last second, but not the next morning" {
  with_railway_at_noon((cal, eve) => {
    _ = impose(cal, eve, shift(3000, 4000, 60, now, at(6)))
    _ = impose(cal, eve, shift(8000, 9000, 60, at(6, day: 3)))
    _ = impose(cal, eve, shift(13_000, 14_000, 60, "2027-03-03T05:59:59Z"))
    _ = cal.post("/restrictions/{impose(cal, eve, shift(17_000, 18_000, 60, at(8)))}/lift", "")
    tonight = issue(cal)
    expect warnings_in(tonight, "plan.signs") == "11300>13000:60"
    expect reasons(tonight) == ["3 03T05:59:59..03T06:00:00"]
  })
}

test "a sign stands far enough out for when an outer restriction has ended" {
  with_railway_at_noon((cal, eve) => {
    _ = impose(cal, eve, shift(3000, 7000, 60, now, at(12)))
    _ = impose(cal, eve, shift(5000, 5500, 20, now))
    expect warnings_in(moment(eve, at(6)), "signs") == "1300>3000:60 4500>5000:20"
    expect warnings_in(issue(cal), "plan.signs") == "1300>3000:60 3200>5000:20"
    next = next_night(eve)
    expect work(next) == [0, 0, 1] and warnings_in(next, "plan.changes.remove") == "1300>3000:60"
    expect holds(next) == ["1300:60 02T12:00:00"]
  })
}

test "a sign takes its speed from one moment and its post from another" {
  with_railway_at_noon((cal, eve) => {
    _ = impose(cal, eve, shift(3000, 7000, 60, at(8), at(12)))
    _ = impose(cal, eve, shift(5000, 5500, 20, at(8), at(12)))
    _ = impose(cal, eve, shift(5000, 6000, 100, at(14), at(16)))
    tonight = issue(cal)
    expect warnings_in(tonight, "plan.signs") == "1300>3000:60 4000>5000:20"
    expect reasons(tonight)
      == ["1 02T08:00:00..02T12:00:00", "2 02T08:00:00..02T12:00:00, 3 02T14:00:00..02T16:00:00"]
  })
}

test "a restriction that's hidden all day makes no drop" {
  with_railway_at_noon((cal, eve) => {
    _ = impose(cal, eve, shift(3000, 7000, 20, now))
    for (from_m, to_m, speed) in [(5000, 6000, 60), (3000, 4000, 60), (3000, 3500, 20)] {
      _ = impose(cal, eve, shift(from_m, to_m, speed, at(8), at(16)))
    }

    tonight = issue(cal)
    expect warnings_in(tonight, "plan.signs") == "1200>3000:20"
    expect reasons(tonight) == ["1 02T06:00:00..03T06:00:00, 4 02T08:00:00..02T16:00:00"]
  })
}

test "a slower night shift has a sign changed back the night after" {
  with_railway_at_noon((cal, eve) => {
    _ = impose(cal, eve, shift(5000, 6000, 60, now))
    _ = impose(cal, eve, shift(5000, 5500, 20, at(22), at(5, day: 3)))
    tonight = issue(cal)
    expect warnings_in(tonight, "plan.changes.install") == "3200>5000:20"
    expect reasons(tonight) == ["1 02T06:00:00..03T06:00:00, 2 02T22:00:00..03T05:00:00"]
    next = next_night(eve)
    expect work(next) == [0, 1, 0] and next.int_at("plan.changes.change.0.from.at_m") == 3200
    expect warnings_in(next, "plan.signs") == "3300>5000:60"
    expect holds(next) == ["3200:20 03T05:00:00"]
  })
}

test "a slower day shift has a sign changed the night before" {
  with_railway_at_noon((cal, eve) => {
    _ = impose(cal, eve, shift(5000, 6000, 60, now))
    _ = impose(cal, eve, shift(5000, 5500, 20, at(8, day: 3), at(16, day: 3)))
    expect warnings_in(issue(cal), "plan.signs") == "3300>5000:60"
    next = next_night(eve)
    expect work(next) == [0, 1, 0] and next.int_at("plan.changes.change.0.from.at_m") == 3300
    expect warnings_in(next, "plan.signs") == "3200>5000:20" and holds(next).is_empty()
  })
}

test "signs that are needed at different hours still crowd each other" {
  with_railway_at_noon((cal, eve) => {
    for terms in [
      shift(14_000, 15_000, 100, at(8), at(10)),
      shift(13_000, 14_900, 100, at(14), at(16)),
    ] {
      _ = impose(cal, eve, Terms { ..terms, direction: "decreasing" })
    }

    tonight = issue(cal)
    expect warnings_in(tonight, "plan.signs") == "15900>14900:100 16000>15000:100"
    expect tonight.json_at("plan.flags.crowded") == tonight.json_at("plan.signs")
    for hour in [8, 14] {
      reply = moment(eve, at(hour))
      expect reply.int_at("signs.size") == 1
      expect reply.json_at("flags") == `{"crowded":[],"off_track":[],"out_of_order":[]}`
    }
  })
}

test "a shift that's approved late is unwarned until the night is issued again" {
  with_railway_at_noon((cal, eve) => {
    expect work(issue(cal)) == [0, 0, 0]
    expect unwarned_on_approving(cal, eve, shift(5000, 6000, 60, at(8), at(16))) == "3300>5000:60"
    expect warnings_in(issue(cal), "plan.changes.install") == "3300>5000:60"
    expect warnings_in(moment(eve, at(8)), "unwarned") == ""
    expect unwarned_on_approving(cal, eve, shift(5000, 6000, 60, at(18), at(20))) == ""
    third = issue(cal)
    expect work(third) == [0, 0, 0]
    expect reasons(third) == ["1 02T08:00:00..02T16:00:00, 2 02T18:00:00..02T20:00:00"]
    expect reasons(eve.get("/tracks/1/lists/2")) == ["1 02T08:00:00..02T16:00:00"]
  })
}

test "holds keep the old signs' order, may have passed, and never go past the morning" {
  with_railway_at_noon((cal, eve) => {
    _ = impose(cal, eve, Terms { ..shift(1000, 2000, 60, now, at(7)), direction: "decreasing" })
    _ = impose(cal, eve, shift(9000, 9500, 60, now, at(6, day: 3)))
    lifted = impose(cal, eve, shift(5000, 6000, 60, now))
    cancelled = impose(cal, eve, shift(15_000, 16_000, 60, at(22)))
    _ = issue(cal)
    move_clock(24h)
    when = json.decode<Moment>(cal.post("/restrictions/{lifted}/lift", "").json_at("closed_at"))
    _ = cal.post("/restrictions/{cancelled}/lift", "")
    move_clock(1h)

    list = issue_next(cal)
    expect work(list) == [0, 0, 4]
    expect holds(list) == ["3300:60 {brief(when)}", "7300:60 03T06:00:00", "3700:60 02T07:00:00"]
    expect holds(issue_next(cal)) == holds(list)
  })
}

fn held_signs(reply: Reply) -> Text { holds(reply).map(hold => copy hold.cut(' ').0).join(" ") }

test "a list's own holds come first, and then each earlier list's removals and changes" {
  with_railway_at_noon((cal, eve) => {
    [_, _, _, second, third] = [
      shift(9000, 9500, 60, now),
      shift(9000, 9500, 20, now, at(23)),
      shift(13_000, 13_500, 60, now, at(23)),
      shift(5000, 5500, 60, now),
      shift(17_000, 17_500, 60, now),
    ].map(terms => impose(cal, eve, terms)) else panic("there are five")
    _ = issue(cal)
    move_clock(24h)
    expect held_signs(issue_next(cal)) == "7200:20 11300:60"
    _ = cal.post("/restrictions/{second}/lift", "")
    expect held_signs(issue_next(cal)) == "3300:60 11300:60 7200:20"
    _ = cal.post("/restrictions/{third}/lift", "")
    expect held_signs(issue_next(cal)) == "15300:60 11300:60 7200:20 3300:60"
  })
}

test "each of a drop's old signs has its own hold, and one that came down twice has just one" {
  with_railway_at_noon((cal, eve) => {
    _ = impose(cal, eve, shift(5000, 6000, 20, at(20), at(23)))
    _ = impose(cal, eve, shift(5000, 6000, 60, at(14), at(16)))
    tomorrow = impose(cal, eve, shift(5000, 6000, 60, at(8, day: 3)))
    _ = issue(cal)
    move_clock(24h)
    (slower, faster) = ("3200:20 02T23:00:00", "3300:60 02T23:00:00")
    expect holds(issue_next(cal)) == [slower]
    _ = cal.post("/restrictions/{tomorrow}/lift", "")
    expect holds(issue_next(cal)) == [faster, slower]

    again = impose(cal, eve, shift(5000, 6000, 20, at(8, day: 3)))
    expect holds(issue_next(cal)).is_empty()
    _ = cal.post("/restrictions/{again}/lift", "")
    for _ in 0..2 { expect holds(issue_next(cal)) == [slower, faster] }
  })
}

test "a list doesn't renew the holds of another night or another track" {
  with_railway_at_noon((cal, eve) => {
    cancelled = impose(cal, eve, shift(5000, 6000, 60, at(8)))
    _ = issue(cal)
    _ = cal.post("/restrictions/{cancelled}/lift", "")
    expect work(issue(cal)) == [0, 0, 1]

    _ = new_track(cal, "Loop")
    on_loop = send_proposal(eve, shift(5000, 6000, 60, now, at(5)), track: 2).int_at("id")
    expect cal.post("/restrictions/{on_loop}/approve", "").status() == 200
    expect holds(eve.get("/tracks/2/nights/2027-03-01")).is_empty()

    _ = impose(cal, eve, shift(5000, 6000, 60, at(8), at(23)))
    move_clock(24h)
    expect holds(issue_next(cal)).is_empty()
  })
}

test "a sign is held for a warning that it's too weak to serve, and its caution may have begun" {
  with_railway_at_noon((cal, eve) => {
    _ = impose(cal, eve, shift(5000, 6000, 60, at(8), at(10)))
    _ = issue(cal)
    _ = impose(cal, eve, shift(5000, 6000, 20, at(9), at(23)))
    move_clock(24h)
    expect holds(next_night(eve)) == ["3300:60 02T23:00:00"]
    expect next_night(eve).text_at("plan.holds.0.caution_from") == at(9)
  })
}

test "a sign that's too fast is held, unless its replacement is as slow and as far out" {
  with_railway_at_noon((cal, eve) => {
    _ = impose(cal, eve, shift(5000, 6000, 60, at(8), at(16)))
    _ = issue(cal)
    _ = impose(cal, eve, shift(5000, 6000, 10, at(0, day: 3), at(5, day: 3)))
    expect warnings_in(moment(eve, at(0, day: 3)), "signs") == "3000>5000:10"
    move_clock(24h)
    removing = next_night(eve)
    expect warnings_in(removing, "plan.changes.remove") == "3300>5000:60"
    expect holds(removing) == ["3300:60 03T05:00:00"]
    expect removing.text_at("plan.holds.0.caution_from") == at(0, day: 3)

    _ = impose(cal, eve, shift(5000, 6000, 20, at(8, day: 3)))
    changing = next_night(eve)
    expect work(changing) == [0, 1, 0] and warnings_in(changing, "plan.signs") == "3200>5000:20"
    expect holds(changing).is_empty()
  })
}

test "a day is as long as the clocks make it" {
  with_railway_at_noon((cal, eve) => {
    start(["TIME_ZONE=Europe/London"])
    _ = impose(cal, eve, shift(5000, 6000, 60, "2027-03-28T05:00:00Z", "2027-03-28T05:30:00Z"))
    _ = impose(cal, eve, shift(9000, 9500, 60, "2027-10-31T05:30:00Z", "2027-10-31T06:00:00Z"))
    for (night, signs) in [
      ("03-26", ""),
      ("03-27", "3300>5000:60"),
      ("10-29", "7300>9000:60"),
      ("10-30", ""),
    ] {
      expect warnings_in(eve.get("/tracks/1/nights/2027-{night}"), "plan.signs") == signs
    }
  })
}

// ## Drawn days
// These skip the server, so they can try far more days than the scenes in main.tests. Posts and
// hours are drawn from so few that restrictions often touch or tie, at the mornings too.

type Small = Int where 0 <= it <= 5

data Drawn {
  is_increasing: Bool,
  start: Small,
  length: Small,
  speed: Small,
  begins: Small,
  lasts: Small,
  lifted: Small?,
}

type Several = List<Drawn> where it.size <= 12

const first_morning = Moment.from_seconds(6 * 3600)
const steps: model.Table = [(8, 0, 21), (8, 4, 9), (6, 0, 12), (6, 4, 3), (4, 0, 6), (4, 2, 2)]

fn line_of(drawn: [Drawn]) -> model.Line {
  jobs = List.filled_by(drawn.size, id => {
    one = drawn[id]
    starts = first_morning + 12h * (one.begins - 1)
    model.Job {
      id,
      direction: if one.is_increasing { "increasing" } else { "decreasing" },
      from_m: one.start * 3,
      to_m: (one.start + one.length + 1) * 3,
      speed: one.speed + 1,
      starts,
      ends: starts + 6h * (one.lasts + 1),
      name: "Job {id}",
      approved: first_morning + 6h * (id % 3 - 1),
      lifted: one.lifted.map(turn => first_morning + 6h * (turn + 1)),
    }
  })

  model.Line { id: 1, from_m: 0, to_m: 33, speed: 8, spacing: 4, jobs }
}

fn needs_of(line: model.Line, from: Moment) -> Needs {
  restrictions = line.jobs.map(job => Restriction {
    id: Id(job.id),
    track_id: 1,
    direction: if job.direction == "increasing" { :increasing } else { :decreasing },
    from_m: job.from_m,
    to_m: job.to_m,
    speed: job.speed,
    starts_at: job.starts,
    ends_at: job.ends,
    job: job.name,
    status: if job.lifted is none { :approved } else { :lifted },
    proposed_by: 3,
    approved_by: 2,
    approved_at: job.approved,
    closed_by: job.lifted.map(_ => 2),
    closed_at: job.lifted,
  })

  table =
    steps.map(((from_speed, to_speed, distance_m)) => Braking { from_speed, to_speed, distance_m })
  track = Stretch { from_m: line.from_m, to_m: line.to_m, speed: line.speed }
  Needs(Day { line: track, restrictions, table, from, until: from + 24h })
}

fn as_kept(all: List<Hold>) -> List<model.Kept> {
  json.decode<List<model.Kept>>(json.encode(all)).sorted_by(hold => hold.sign)
}

fn compare_days(drawn: [Drawn]) {
  (line, morning) = (line_of(drawn), first_morning + 24h)
  (before, after) = (needs_of(line, first_morning), needs_of(line, morning))
  (previous, signs) = (before.signs(), after.signs())
  expected = line.night(steps, morning, line.signs_for_day(steps, first_morning))
  expect json.decode<List<model.Sign>>(json.encode(signs)).sorted() == expected.signs
  expect json.decode<List<model.Explained>>(json.encode(after.reasons(signs))).sorted()
    == expected.reasons
  expect as_kept(before.holds(previous, [], signs)) == expected.holds

  // Signs that were listed before half of the day's jobs were approved are often too weak for it.
  early = line_of(drawn[..drawn.size / 2])
  expect as_kept(before.holds(needs_of(early, first_morning).signs(), [], signs))
    == line.night(steps, morning, early.signs_for_day(steps, first_morning)).holds

  // Increasing comes first, and each direction is in order of its drops' posts.
  expect signs.map(sign => (sign.direction == :decreasing, sign.drop_m)).is_sorted()
}

test "any day's signs, reasons and holds are the model's" (drawn: Several) { compare_days(drawn) }

test "so are those of crowded days" {
  var rng = random.new(each(0..300))
  compare_days(List.filled_by(12, _ => {
    [start, length, speed, begins, lasts, when] =
      List.filled_by(6, _ => rng.below(6)) else panic("there are six")
    lifted: Small? = if rng.chance(0.2) { when } else { none }
    Drawn { is_increasing: rng.chance(0.5), start, length, speed, begins, lasts, lifted }
  }))
}
