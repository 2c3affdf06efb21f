// Combines limits that overlap into one speed profile.
import json { Json }
import ./units { Speed }

// A speed that applies from one post up to a later one.
pub data Stretch is Json { from_m: Int, to_m: Int, speed: Speed } where from_m < to_m

pub spec fn Stretch.covers(self, meter: Int) -> Bool { @from_m <= meter < @to_m }

// The speed that governs a meter: the lowest of the line's speed and the limits that cover it.
pub spec fn governing(line_speed: Int, limits: [Stretch], meter: Int) -> Int {
  claim result <= line_speed
  claim every limit in limits {
    if limit.covers(meter) { result <= limit.speed }
  }

  claim result == line_speed
    or any limit in limits { limit.covers(meter) and result == limit.speed }

  last = limits.last() else return line_speed
  others = governing(line_speed, limits[..limits.size - 1], meter)
  if last.covers(meter) { min(others, last.speed) } else { others }
}

// Each stretch starts where the one before it ends, and has another speed.
pub spec fn is_chain(stretches: [Stretch]) -> Bool {
  every i in 1..stretches.size {
    stretches[i - 1].to_m == stretches[i].from_m and stretches[i - 1].speed != stretches[i].speed
  }
}

// Cuts the line into stretches of one speed each, in order. The limits may be in any order.
pub fn profile(line: Stretch, limits: [Stretch]) -> List<Stretch> {
  claim result.size > 0 and is_chain(result)
  claim result[0].from_m == line.from_m and result[result.size - 1].to_m == line.to_m
  claim every meter in line.from_m..line.to_m {
    any stretch in result { stretch.covers(meter) }
  }

  claim every stretch in result {
    every meter in stretch.from_m..stretch.to_m {
      stretch.speed == governing(line.speed, limits, meter)
    }
  }

  var done = List<Stretch>(), current = first_piece(line, limits)
  while current.to_m < line.to_m {
    next = first_piece(Stretch { ..line, from_m: current.to_m }, limits)
    if next.speed == current.speed {
      current.to_m = next.to_m
    } else {
      done.push(current)
      current = next
    }
  }

  done.push(current)
  done
}

// Returns the start of the line, up to the first post at which a limit starts or ends.
fn first_piece(line: Stretch, limits: [Stretch]) -> Stretch {
  claim result.from_m == line.from_m and result.to_m <= line.to_m
  claim every meter in result.from_m..result.to_m {
    result.speed == governing(line.speed, limits, meter)
  }

  var piece = line
  for limit in limits {
    if limit.from_m > line.from_m {
      piece.to_m = min(piece.to_m, limit.from_m)
    } else if limit.to_m > line.from_m {
      piece.to_m = min(piece.to_m, limit.to_m)
      piece.speed = min(piece.speed, limit.speed)
    }
  }

  piece
}
