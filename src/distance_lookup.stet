// Arranges the braking table so that a distance is looked up, and not searched for.
import ./braking_table { Braking }
import ./units { Distance, Speed, longest_distance, top_speed }

pub spec fn slows(row: Braking, from: Int, to: Int) -> Bool {
  from <= row.from_speed and row.to_speed <= to
}

// The distance is the shortest of the rows that slow a train from one speed to another.
pub spec fn is_shortest(distance: Int, rows: [Braking], from: Int, to: Int) -> Bool {
  (any row in rows { slows(row, from, to) and row.distance_m == distance }) and every row in rows {
    if slows(row, from, to) { distance <= row.distance_m }
  }
}

pub type DistanceLookup {
  pub readonly rows: List<Braking>,
  pub readonly line_speed: Speed,
  distances: List<List<Distance>>,  // By the speed to slow to, and then the speed to slow from.
}
  claim every to, by_from in @distances {
    by_from.is_empty() or are_shortest(by_from, @rows, @line_speed, to)
  }

spec fn are_shortest(by_from: [Distance], rows: [Braking], line_speed: Int, to: Int) -> Bool {
  by_from.size == line_speed + 1
    and every from, distance in by_from { is_shortest(distance, rows, from, to) }
}

// To save work, it only has the distances to the speeds in `wanted`.
pub fn DistanceLookup.new(rows: [Braking], line_speed: Speed, wanted: [Speed]) -> DistanceLookup {
  // So no drop is too hard to place.
  require rows.any(row => row.to_speed == 0 and row.from_speed >= line_speed)
  claim result.rows == rows and result.line_speed == line_speed

  var distances = List.filled(top_speed + 1, List<Distance>())
  for to in wanted {
    if distances[to].is_empty() { distances[to] = distances_to(to, rows, line_speed) }
  }

  DistanceLookup { rows, line_speed, distances }
}

pub fn DistanceLookup.distance(self, from: Speed, to: Speed) -> Distance {
  claim is_shortest(result, @rows, from, to)

  @distances[to][from]
}

// It's the least distance of the rows that slow to `to` from a speed between `low` and `high`, or
// the longest there can be if none does. A row from above the line speed counts as one from that
// speed.
spec fn is_least(
  distance: Int,
  rows: [Braking],
  line_speed: Int,
  low: Int,
  high: Int,
  to: Int,
) -> Bool {
  (every row in rows {
    if low <= min(row.from_speed, line_speed) <= high and row.to_speed <= to {
      distance <= row.distance_m
    }
  })
    and (distance == longest_distance
      or any row in rows { slows(row, low, to) and row.distance_m == distance })
}

fn distances_to(to: Int, rows: [Braking], line_speed: Speed) -> List<Distance> {
  proved require any row in rows { slows(row, line_speed, to) }
  claim are_shortest(result, rows, line_speed, to)

  // First give each speed the rows that start from it.
  var by_from: List<Distance> = List.filled(line_speed + 1, longest_distance)
  for row in rows {
    from = min(row.from_speed, line_speed)
    if row.to_speed <= to { by_from[from] = min(by_from[from], row.distance_m) }
  }

  // Then let each take in those of all the faster ones.
  for next in reverse 0..line_speed {
    invariant every from, distance in by_from {
      is_least(distance, rows, line_speed, from, if from < next { from } else { line_speed }, to)
    }

    by_from[next] = min(by_from[next], by_from[next + 1])
  }

  by_from
}
