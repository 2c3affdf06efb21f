// Places a warning ahead of every drop in speed.
import json { Json }
import ./braking { Braking }
import ./changes { Signs }
import ./restriction { Restriction, lowest }
import ./speeds { Stretch }
import ./units { Direction, Distance, Speed, longest_distance, top_speed }

// A sign at `at_m`, which tells trains running in `direction` to be down to `speed` by `drop_m`.
pub data Warning is Json { direction: Direction, at_m: Int, drop_m: Int, speed: Speed }

// What one direction of a track allows at one moment. Past the track's ends, that's its line speed.
spec data Road { line_speed: Int, all: [Restriction], direction: Direction, at: Moment }

spec fn Road.limit(self, meter: Int) -> Int { lowest(@line_speed, @all, @direction, @at, meter) }

// The limits on the meter that a train enters at a post, and on the one that it leaves.
spec fn Road.limit_after(self, post: Int) -> Int {
  @limit(if @direction == :increasing { post } else { post - 1 })
}

spec fn Road.limit_before(self, post: Int) -> Int {
  @limit(if @direction == :increasing { post - 1 } else { post })
}

spec fn Road.drops_at(self, post: Int) -> Bool { @limit_after(post) < @limit_before(post) }

// Whether a meter is among the last `distance` that a train runs before it reaches a post.
spec fn is_on_approach(direction: Direction, post: Int, distance: Int, meter: Int) -> Bool {
  if direction == :increasing {
    post - distance <= meter < post
  } else {
    post <= meter < post + distance
  }
}

// Whether a row slows a train enough for the drop at a post, however fast the train is allowed to
// go anywhere in that row's distance.
spec fn Road.can_brake_by(self, row: Braking, post: Int) -> Bool {
  row.to_speed <= @limit_after(post)
    and every meter in post - row.distance_m..post + row.distance_m {
      if is_on_approach(@direction, post, row.distance_m, meter) { @limit(meter) <= row.from_speed }
    }
}

pub spec fn Warning.lead(self) -> Int {
  if @direction == :increasing { @drop_m - @at_m } else { @at_m - @drop_m }
}

// A warning shows a real drop's speed, from the shortest distance in the table that's enough.
spec fn Road.calls_for(self, warning: Warning, table: [Braking]) -> Bool {
  warning.direction == @direction
    and @drops_at(warning.drop_m)
    and warning.speed == @limit_after(warning.drop_m)
    and (any row in table {
      row.distance_m == warning.lead() and @can_brake_by(row, warning.drop_m)
    })
    and (every row in table {
      if @can_brake_by(row, warning.drop_m) { warning.lead() <= row.distance_m }
    })
}

spec fn Road.is_drawn_by(self, profile: [Stretch], from_m: Int, to_m: Int) -> Bool {
  (every meter in from_m..to_m {
    any stretch in profile { stretch.covers(meter) }
  })
    and every stretch in profile {
      every meter in stretch.from_m..stretch.to_m { stretch.speed == @limit(meter) }
    }
}

// In both directions, each drop on the track has a warning, and each warning is called for.
pub spec fn are_required(
  signs: [Warning],
  line: Stretch,
  all: [Restriction],
  table: [Braking],
  at: Moment,
) -> Bool {
  every direction: Direction {
    road = Road { line_speed: line.speed, all, direction, at }
    (every post in line.from_m..=line.to_m {
      if road.drops_at(post) {
        any sign in signs { sign.direction == direction and sign.drop_m == post }
      }
    })
      and every sign in signs {
        if sign.direction == direction { road.calls_for(sign, table) }
      }
  }
}

// Returns the warnings that a track needs at a moment, in both directions.
pub fn signs_at(line: Stretch, all: [Restriction], table: [Braking], at: Moment) -> Signs {
  claim are_required(result, line, all, table, at)

  signs =
    warnings_at(line, all, table, :increasing, at) + warnings_at(line, all, table, :decreasing, at)

  // No drop has two, so the test that makes these into `Signs` can't fail.
  prove every i in 0..signs.size {
    every j in 0..i {
      signs[i].direction != signs[j].direction or signs[i].drop_m != signs[j].drop_m
    }
  }

  signs
}

// Returns one direction's warnings, in order of their drops' posts.
fn warnings_at(
  line: Stretch,
  all: [Restriction],
  table: [Braking],
  direction: Direction,
  at: Moment,
) -> List<Warning> {
  require table.any(row => row.to_speed == 0 and row.from_speed >= line.speed)

  spec road = Road { line_speed: line.speed, all, direction, at }
  claim every post in line.from_m..=line.to_m {
    if road.drops_at(post) {
      any warning in result { warning.drop_m == post }
    }
  }

  claim every warning in result { road.calls_for(warning, table) }
  claim every i in 0..result.size {
    every j in 0..i { result[j].drop_m < result[i].drop_m }
  }

  // A train may have to start braking before it's on the track.
  approaches = Stretch {
    ..line,
    from_m: line.from_m - longest_distance,
    to_m: line.to_m + longest_distance,
  }

  profile = restriction.profile_at(approaches, all, direction, at)

  var found = List<Warning>()
  for i in 1..profile.size {
    invariant every post in line.from_m..=line.to_m {
      if post < profile[i - 1].to_m and road.drops_at(post) {
        any warning in found { warning.drop_m == post }
      }
    }

    invariant every warning in found {
      road.calls_for(warning, table) and warning.drop_m < profile[i - 1].to_m
    }

    drop_m = profile[i].from_m
    (before, after) = match direction {
      :increasing => (profile[i - 1].speed, profile[i].speed)
      :decreasing => (profile[i].speed, profile[i - 1].speed)
    }

    prove road.limit_before(drop_m) == before and road.limit_after(drop_m) == after
    if after >= before or not (line.from_m <= drop_m <= line.to_m) { continue }

    room = room_by_speed(profile, direction, drop_m)
    prove every row in table {
      road.can_brake_by(row, drop_m)
        == (row.to_speed <= after and row.distance_m <= room[row.from_speed])
    } by {
      room_is_enough(road, profile, drop_m, row, room[row.from_speed])
    }

    enough = table.filter(row => row.to_speed <= after and row.distance_m <= room[row.from_speed])
    at_m = match direction {
      :increasing => drop_m - shortest_distance(enough)
      :decreasing => drop_m + shortest_distance(enough)
    }

    warning = Warning { direction, at_m, drop_m, speed: after }
    prove road.calls_for(warning, table)
    found.push(warning)
  }

  found
}

fn shortest_distance(rows: [Braking]) -> Distance {
  // No drop is too hard to place, since the table has a stop from line speed.
  proved require not rows.is_empty()

  shortest = rows.min_by(row => row.distance_m) else never
  shortest.distance_m
}

// How far a train runs from the end of a stretch to a post, or none if it's past the post by then.
fn run_to(post: Int, stretch: Stretch, direction: Direction) -> Int? {
  match direction {
    :increasing if stretch.from_m < post => post - stretch.to_m
    :decreasing if stretch.to_m > post => stretch.from_m - post
    else => none
  }
}

// Whether `room` is the run to the post from the nearest stretch whose speed is over `speed`, and
// at most `up_to`. Any run past the longest braking distance is as good as that distance.
spec fn is_room(
  room: Int,
  profile: [Stretch],
  direction: Direction,
  post: Int,
  speed: Int,
  up_to: Int,
) -> Bool {
  room <= longest_distance
    and (every stretch in profile {
      if speed < stretch.speed <= up_to and run_to(post, stretch, direction) is some(run) {
        room <= run
      }
    })
    and (room == longest_distance or any stretch in profile {
      speed < stretch.speed <= up_to and run_to(post, stretch, direction) == room
    })
}

// For each speed, returns how far back from the post the limit stays at that speed or below. The
// limit just before a drop isn't enough to go by: if two drops are close, a train is still at the
// first one's speed when it has to start braking for the second.
fn room_by_speed(profile: [Stretch], direction: Direction, post: Int) -> List<Int> {
  claim result.size == top_speed + 1
  claim every speed in 0..=top_speed {
    is_room(result[speed], profile, direction, post, speed, top_speed)
  }

  // First find the nearest stretch that's exactly 1 km/h faster than each speed.
  var room = List.filled(top_speed + 1, longest_distance)
  for done, stretch in profile {
    invariant every speed in 0..=top_speed {
      is_room(room[speed], profile[..done], direction, post, speed, speed + 1)
    }

    run = run_to(post, stretch, direction) else continue
    room[stretch.speed - 1] = min(room[stretch.speed - 1], run)
  }

  // Then let each speed take in all of the faster ones.
  for next in reverse 0..top_speed { room[next] = min(room[next], room[next + 1]) }

  room
}

proof fn room_is_enough(road: Road, profile: [Stretch], post: Int, row: Braking, room: Int) {
  require road.is_drawn_by(profile, post - longest_distance, post + longest_distance)
  require is_room(room, profile, road.direction, post, row.from_speed, top_speed)
  claim road.can_brake_by(row, post)
    == (row.to_speed <= road.limit_after(post) and row.distance_m <= room)
}
