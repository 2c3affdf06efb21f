// Places a warning ahead of every drop in speed.
import ./braking_table { Braking }
import ./distance_lookup { DistanceLookup }
import ./restriction { Restriction, lowest }
import ./signs { Signs, Warning }
import ./speeds { Stretch }
import ./units { Direction, Distance, Speed, longest_distance }

// What one direction of a track allows at one moment. Past the track's ends, that's its line speed.
spec data Road { line_speed: Int, all: [Restriction], direction: Direction, at: Moment }

spec fn Road.limit(self, meter: Int) -> Int { lowest(@line_speed, @all, @direction, @at, meter) }

// The limits on the meter that a train enters at a post, and on the one that it leaves.
spec fn Road.limit_after(self, post: Int) -> Int {
  @limit(if @direction == :increasing { post } else { post - 1 })
}

spec fn Road.limit_before(self, post: Int) -> Int {
  @limit(if @direction == :increasing { post - 1 } else { post })
}

spec fn Road.drops_at(self, post: Int) -> Bool { @limit_after(post) < @limit_before(post) }

// Whether a meter is among the last `distance` that a train runs before it reaches a post.
spec fn is_on_approach(direction: Direction, post: Int, distance: Int, meter: Int) -> Bool {
  if direction == :increasing {
    post - distance <= meter < post
  } else {
    post <= meter < post + distance
  }
}

// Whether a row slows a train enough for the drop at a post, however fast the train is allowed to
// go anywhere in that row's distance.
spec fn Road.can_brake_by(self, row: Braking, post: Int) -> Bool {
  row.to_speed <= @limit_after(post)
    and every meter in post - row.distance_m..post + row.distance_m {
      if is_on_approach(@direction, post, row.distance_m, meter) { @limit(meter) <= row.from_speed }
    }
}

// It's the shortest distance in the table that's enough for the drop at a post.
spec fn Road.is_lead(self, lead: Int, post: Int, table: [Braking]) -> Bool {
  (any row in table { row.distance_m == lead and @can_brake_by(row, post) })
    and every row in table {
      if @can_brake_by(row, post) { lead <= row.distance_m }
    }
}

// A warning shows a real drop's speed, from the shortest distance in the table that's enough.
spec fn Road.calls_for(self, warning: Warning, table: [Braking]) -> Bool {
  warning.direction == @direction
    and @drops_at(warning.drop_m)
    and warning.speed == @limit_after(warning.drop_m)
    and @is_lead(warning.lead(), warning.drop_m, table)
}

spec fn Road.is_drawn_by(self, profile: [Stretch]) -> Bool {
  speeds.is_chain(profile) and every stretch in profile {
    every meter in stretch.from_m..stretch.to_m { stretch.speed == @limit(meter) }
  }
}

// Whether a moment needs this very warning, for a drop on the track.
pub spec fn is_needed(
  warning: Warning,
  line: Stretch,
  all: [Restriction],
  table: [Braking],
  at: Moment,
) -> Bool {
  road = Road { line_speed: line.speed, all, direction: warning.direction, at }
  line.from_m <= warning.drop_m <= line.to_m and road.calls_for(warning, table)
}

// In both directions, each drop on the track has a warning, and each warning is needed.
pub spec fn are_required(
  signs: [Warning],
  line: Stretch,
  all: [Restriction],
  table: [Braking],
  at: Moment,
) -> Bool {
  every direction: Direction {
    road = Road { line_speed: line.speed, all, direction, at }
    (every post in line.from_m..=line.to_m {
      if road.drops_at(post) {
        any sign in signs { sign.direction == direction and sign.drop_m == post }
      }
    })
      and every sign in signs {
        if sign.direction == direction { is_needed(sign, line, all, table, at) }
      }
  }
}

// Returns the warnings that a track needs at a moment, in both directions.
pub fn signs_at(line: Stretch, all: [Restriction], table: [Braking], at: Moment) -> Signs {
  claim are_required(result, line, all, table, at)

  arranged = DistanceLookup(table, line.speed, all.map(one => one.speed))
  signs = warnings_at(line, all, arranged, :increasing, at)
    + warnings_at(line, all, arranged, :decreasing, at)

  // No drop has two, so the test that makes these into `Signs` can't fail.
  prove every i in 0..signs.size {
    every j in 0..i {
      signs[i].direction != signs[j].direction or signs[i].drop_m != signs[j].drop_m
    }
  }

  signs
}

// Returns one direction's warnings, in order of their drops' posts.
pub fn warnings_at(
  line: Stretch,
  all: [Restriction],
  table: DistanceLookup,
  direction: Direction,
  at: Moment,
) -> List<Warning> {
  require table.line_speed == line.speed

  spec road = Road { line_speed: line.speed, all, direction, at }
  claim every post in line.from_m..=line.to_m {
    if road.drops_at(post) {
      any warning in result { warning.drop_m == post }
    }
  }

  claim every warning: Warning {
    result.has(warning)
      == (warning.direction == direction and is_needed(warning, line, all, table.rows, at))
  }

  claim every warning in result { road.calls_for(warning, table.rows) }
  claim every i in 0..result.size {
    every j in 0..i { result[j].drop_m < result[i].drop_m }
  }

  // A train may have to start braking before it's on the track.
  approaches = Stretch {
    ..line,
    from_m: line.from_m - longest_distance,
    to_m: line.to_m + longest_distance,
  }

  profile = restriction.profile_at(approaches, all, direction, at)

  var found = List<Warning>()
  for i in 1..profile.size {
    invariant every post in line.from_m..=line.to_m {
      if post < profile[i - 1].to_m and road.drops_at(post) {
        any warning in found { warning.drop_m == post }
      }
    }

    invariant every warning in found {
      road.calls_for(warning, table.rows)
        and warning.drop_m < profile[i - 1].to_m
        and line.from_m <= warning.drop_m <= line.to_m
    }

    drop_m = profile[i].from_m
    (before, after) = match direction {
      :increasing => (i - 1, i)
      :decreasing => (i, i - 1)
    }

    speed = profile[after].speed
    if speed >= profile[before].speed or not (line.from_m <= drop_m <= line.to_m) { continue }

    lead = lead_for(profile, table, direction, before, speed, proof_only(road), proof_only(drop_m))
    at_m = match direction {
      :increasing => drop_m - lead
      :decreasing => drop_m + lead
    }

    warning = Warning { direction, at_m, drop_m, speed }
    found.push(warning)
  }

  found
}

// Returns how far ahead a train has to be warned, to leave the stretch at `before` at a speed. That
// stretch's limit isn't enough to go by: if two drops are close, a train is still at the first
// one's speed when it has to start braking for the second. So this goes back until it has room to
// brake.
fn lead_for(
  profile: [Stretch],
  table: DistanceLookup,
  direction: Direction,
  before: Size,
  speed: Speed,
  road: ProofOnly<Road>,
  post: ProofOnly<Int>,
) -> Distance {
  proved require road.is_drawn_by(profile)
    and road.direction == direction
    and road.line_speed == table.line_speed
  proved require before < profile.size and road.limit_after(post) == speed
  proved require post
    == if direction == :increasing { profile[before].to_m } else { profile[before].from_m }
  claim road.is_lead(result, post, table.rows)

  from_line_speed = table.distance(table.line_speed, speed)
  prove profile[before].speed == road.limit_before(post)
  var back = before, run = profile[before].to_m - profile[before].from_m
  var fastest = profile[before].speed, lead = table.distance(fastest, speed)
  while run < lead and lead < from_line_speed {
    invariant 0 <= back < profile.size and run > 0
    invariant run
      == if direction == :increasing {
        post - profile[back].from_m
      } else {
        profile[back].to_m - post
      }

    invariant distance_lookup.is_shortest(lead, table.rows, fastest, speed)
    invariant every meter in post - run..post + run {
      if is_on_approach(direction, post, run, meter) { road.limit(meter) <= fastest }
    }

    back += if direction == :increasing { -1 } else { 1 }
    stretch = profile[back]
    prove stretch.speed
      == road.limit(if direction == :increasing { post - run - 1 } else { post + run })
    run += stretch.to_m - stretch.from_m
    if stretch.speed > fastest {
      fastest = stretch.speed
      lead = table.distance(fastest, speed)
    }
  }

  lead
}

// What a moment needs depends only on which restrictions are in force.
pub proof fn needs_are_alike(
  warning: Warning,
  line: Stretch,
  all: [Restriction],
  table: [Braking],
  at: Moment,
  other: Moment,
) {
  require every one in all { one.is_in_force(at) == one.is_in_force(other) }
  claim is_needed(warning, line, all, table, at) == is_needed(warning, line, all, table, other)

  prove every meter in warning.drop_m - longest_distance..=warning.drop_m + longest_distance {
    lowest(line.speed, all, warning.direction, at, meter)
      == lowest(line.speed, all, warning.direction, other, meter)
  }
}
