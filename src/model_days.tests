// Compares the signs, reasons and holds of drawn days with those of the model in src/model.tests.
// This skips the server, so it can try far more days than src/model_runs.tests does. Posts and
// hours are drawn from so few that restrictions often touch or tie, at the mornings too.
import json
import random
import server/row_ids { Id }
import ./braking_table { Braking }
import ./days { Day, Needs }
import ./holds { Hold, holds_for }
import ./model
import ./reasons { reasons_for }
import ./restriction { Restriction }
import ./speeds { Stretch }

type Small = Int where 0 <= it <= 5

data Drawn {
  is_increasing: Bool,
  start: Small,
  length: Small,
  speed: Small,
  begins: Small,
  lasts: Small,
  lifted: Small?,
}

type Several = List<Drawn> where it.size <= 12

const first_morning = Moment.from_seconds(6 * 3600)
const steps: model.Table = [(8, 0, 21), (8, 4, 9), (6, 0, 12), (6, 4, 3), (4, 0, 6), (4, 2, 2)]

fn line_of(drawn: [Drawn]) -> model.Line {
  jobs = List.filled_by(drawn.size, id => {
    one = drawn[id]
    starts = first_morning + 12h * (one.begins - 1)
    model.Job {
      id,
      direction: if one.is_increasing { "increasing" } else { "decreasing" },
      from_m: one.start * 3,
      to_m: (one.start + one.length + 1) * 3,
      speed: one.speed + 1,
      starts,
      ends: starts + 6h * (one.lasts + 1),
      name: "Job {id}",
      approved: first_morning + 6h * (id % 3 - 1),
      lifted: one.lifted.map(turn => first_morning + 6h * (turn + 1)),
    }
  })

  model.Line { id: 1, from_m: 0, to_m: 33, speed: 8, spacing: 4, jobs }
}

fn needs_of(line: model.Line, from: Moment) -> Needs {
  restrictions = line.jobs.map(job => Restriction {
    id: Id(job.id),
    track_id: 1,
    direction: if job.direction == "increasing" { :increasing } else { :decreasing },
    from_m: job.from_m,
    to_m: job.to_m,
    speed: job.speed,
    starts_at: job.starts,
    ends_at: job.ends,
    job: job.name,
    status: if job.lifted is none { :approved } else { :lifted },
    proposed_by: 3,
    approved_by: 2,
    approved_at: job.approved,
    closed_by: job.lifted.map(_ => 2),
    closed_at: job.lifted,
  })

  table =
    steps.map(((from_speed, to_speed, distance_m)) => Braking { from_speed, to_speed, distance_m })
  track = Stretch { from_m: line.from_m, to_m: line.to_m, speed: line.speed }
  Needs(Day { line: track, restrictions, table, from, until: from + 24h })
}

fn as_kept(all: List<Hold>) -> List<model.Kept> {
  json.decode<List<model.Kept>>(json.encode(all)).sorted_by(hold => hold.sign)
}

fn compare_days(drawn: [Drawn]) {
  (line, morning) = (line_of(drawn), first_morning + 24h)
  (before, after) = (needs_of(line, first_morning), needs_of(line, morning))
  (previous, signs) = (before.signs(), after.signs())
  expected = line.night(steps, morning, line.signs_for_day(steps, first_morning))
  expect json.decode<List<model.Sign>>(json.encode(signs)).sorted() == expected.signs
  expect json.decode<List<model.Explained>>(json.encode(reasons_for(after, signs))).sorted()
    == expected.reasons
  expect as_kept(holds_for(before, previous, [], signs)) == expected.holds

  // Signs that were listed before half of the day's jobs were approved are often too weak for it.
  early = line_of(drawn[..drawn.size / 2])
  expect as_kept(holds_for(before, needs_of(early, first_morning).signs(), [], signs))
    == line.night(steps, morning, early.signs_for_day(steps, first_morning)).holds

  // Increasing comes first, and each direction is in order of its drops' posts.
  expect signs.map(sign => (sign.direction == :decreasing, sign.drop_m)).is_sorted()
}

test "any day's signs, reasons and holds are the model's" (drawn: Several) { compare_days(drawn) }

test "so are those of crowded days" {
  var rng = random.new(each(0..300))
  compare_days(List.filled_by(12, _ => {
    [start, length, speed, begins, lasts, when] =
      List.filled_by(6, _ => rng.below(6)) else panic("there are six")
    lifted: Small? = if rng.chance(0.2) { when } else { none }
    Drawn { is_increasing: rng.chance(0.5), start, length, speed, begins, lasts, lifted }
  }))
}
