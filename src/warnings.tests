import server/row_ids { Id }
import ./scenes { sign_text }
import ./signs { unserved }

const main_line = Stretch { from_m: 0, to_m: 20_000, speed: 160 }

const usual_table = [
  Braking { from_speed: 160, to_speed: 100, distance_m: 1200 },
  Braking { from_speed: 160, to_speed: 60, distance_m: 1700 },
  Braking { from_speed: 160, to_speed: 0, distance_m: 2000 },
  Braking { from_speed: 100, to_speed: 60, distance_m: 500 },
  Braking { from_speed: 100, to_speed: 0, distance_m: 800 },
]

fn in_force(
  direction: Direction,
  from_m: units.Post,
  to_m: units.Post,
  speed: Speed,
) -> Restriction {
  Restriction {
    id: Id(1),
    track_id: 1,
    direction,
    from_m,
    to_m,
    speed,
    starts_at: Moment.epoch(),
    ends_at: none,
    job: "Job",
    status: :approved,
    proposed_by: 3,
    approved_by: 2,
    approved_at: Moment.epoch(),
    closed_by: none,
    closed_at: none,
  }
}

fn placed(limits: [(units.Post, units.Post, Speed)], direction: Direction = :increasing) -> Text {
  all = limits.map(((from_m, to_m, speed)) => in_force(direction, from_m, to_m, speed))
  warnings_at(
    main_line,
    all,
    DistanceLookup(usual_table, 160, all.map(one => one.speed)),
    direction,
    Moment.epoch(),
  )
    .map(sign_text)
    .join(" ")
}

expect placed([]) == ""

test "a warning stands ahead of the end that trains reach first" {
  expect placed([(5000, 6000, 60)]) == "3300>5000:60"
  expect placed([(5000, 6000, 60)], :decreasing) == "7700>6000:60"
}

test "a rise in speed and a hidden restriction get no warning" {
  expect placed([(5000, 6000, 60), (5500, 9000, 100)]) == "3300>5000:60"
}

test "a speed between two rows takes the longer distance" {
  expect placed([(5000, 6000, 99)]) == "3300>5000:99"
  expect placed([(5000, 6000, 59)]) == "3000>5000:59"
}

test "a drop soon after another is warned of from the speed before both" {
  expect placed([(5000, 9000, 100), (5500, 6000, 60)]) == "3800>5000:100 5000>5500:60"
  expect placed([(5000, 9000, 100), (5499, 6000, 60)]) == "3800>5000:100 3799>5499:60"
}

test "a drop near an end of the track keeps its whole distance" {
  expect placed([(0, 20_000, 60)]) == "-1700>0:60"
  expect placed([(0, 20_000, 60)], :decreasing) == "21700>20000:60"
}

test "two drops at one post, in opposite directions, each have a warning" {
  all = [in_force(:decreasing, 4000, 5000, 100), in_force(:increasing, 5000, 6000, 60)]
  expect signs_at(main_line, all, usual_table, Moment.epoch()) == [
    Warning { direction: :increasing, at_m: 3300, drop_m: 5000, speed: 60 },
    Warning { direction: :decreasing, at_m: 6200, drop_m: 5000, speed: 100 },
  ]
}

type Small = Int where 1 <= it <= 9
type Drawn = List<(Small, Small, Small)>

fn restrictions_of(drawn: Drawn, direction: Direction) -> List<Restriction> {
  drawn.map(
    ((start, length, speed)) => in_force(direction, start * 4, start * 4 + length * 2, speed)
  )
}

// Here a train takes 3 m to lose each km/h, and the table is exact.
fn warnings_for(drawn: Drawn, direction: Direction) -> List<Warning> {
  var table = List<Braking>()
  for from_speed in 1..=10 {
    for to_speed in 0..from_speed {
      table.push(Braking { from_speed, to_speed, distance_m: 3 * (from_speed - to_speed) })
    }
  }

  line = Stretch { from_m: 0, to_m: 60, speed: 10 }
  warnings_at(
    line,
    restrictions_of(drawn, direction),
    DistanceLookup(table, 10, drawn.map(one => one.2)),
    direction,
    Moment.epoch(),
  )
}

// The driver goes as fast as the limits allow, and only brakes for drops whose warnings they've
// passed. The test fails if they break a limit.
fn drive(drawn: Drawn, direction: Direction, signs: [Warning]) {
  var limit = List.filled(60, 10)
  for one in restrictions_of(drawn, direction) {
    for meter in one.from_m..one.to_m { limit[meter] = min(limit[meter], one.speed) }
  }

  way = if direction == :increasing { 1 } else { -1 }
  var thirds = 30  // The train's speed as it passes each post, in thirds of a km/h.
  for step in -70..70 {
    post = 30 + step * way
    allowed = 3 * (limit.get(min(post, post + way)) else 10)
    expect thirds <= allowed

    var wanted = allowed
    for sign in signs {
      if sign.at_m * way <= post * way < sign.drop_m * way {
        wanted = min(wanted, 3 * sign.speed + (sign.drop_m - post) * way - 1)
      }
    }

    thirds = max(wanted, thirds - 1)
  }
}

test "a driver who goes by the warnings alone never breaks a limit" (
  drawn: Drawn,
  direction: Direction,
) {
  drive(drawn, direction, warnings_for(drawn, direction))
}

test "a driver who has old signs, and is cautioned for what's unwarned, never breaks a limit" (
  lifted: Drawn,
  kept: Drawn,
  approved: Drawn,
  direction: Direction,
) {
  standing = warnings_for(lifted + kept, direction)
  cautions = unserved(warnings_for(kept + approved, direction), standing)
  drive(kept + approved, direction, standing + cautions)
}
