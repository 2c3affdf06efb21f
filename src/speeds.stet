// Combines limits that overlap into one speed profile.
import json { Json }
import ./units { Speed }

// A speed that applies from one post up to a later one.
pub data Stretch is Json { from_m: Int, to_m: Int, speed: Speed } where from_m < to_m

pub spec fn Stretch.covers(self, meter: Int) -> Bool { @from_m <= meter < @to_m }

// The speed that governs a meter: the lowest of the line's speed and the limits that cover it.
pub spec fn governing(line_speed: Int, limits: [Stretch], meter: Int) -> Int {
  claim result <= line_speed
  claim every limit in limits {
    if limit.covers(meter) { result <= limit.speed }
  }

  claim result == line_speed
    or any limit in limits { limit.covers(meter) and result == limit.speed }

  last = limits.last() else return line_speed
  others = governing(line_speed, limits[..limits.size - 1], meter)
  if last.covers(meter) { min(others, last.speed) } else { others }
}

// Each stretch starts where the one before it ends, and has another speed.
pub spec fn is_chain(stretches: [Stretch]) -> Bool {
  every i in 1..stretches.size {
    stretches[i - 1].to_m == stretches[i].from_m and stretches[i - 1].speed != stretches[i].speed
  }
}

// Cuts the line into stretches of one speed each, in order. The limits may be in any order.
pub fn profile(line: Stretch, limits: [Stretch]) -> List<Stretch> {
  claim result.size > 0 and is_chain(result)
  claim result[0].from_m == line.from_m and result[result.size - 1].to_m == line.to_m
  claim every meter in line.from_m..line.to_m {
    any stretch in result { stretch.covers(meter) }
  }

  claim every stretch in result {
    every meter in stretch.from_m..stretch.to_m {
      stretch.speed == governing(line.speed, limits, meter)
    }
  }

  var sweep = Sweep(limits, line.from_m)
  var done = List<Stretch>(), current = sweep.first_piece(line)
  while current.to_m < line.to_m {
    next = sweep.first_piece(Stretch { ..line, from_m: current.to_m })
    if next.speed == current.speed {
      current.to_m = next.to_m
    } else {
      done.push(current)
      current = next
    }
  }

  done.push(current)
  done
}

fn is_slower(limit: Stretch, other: Stretch) -> Bool { limit.speed < other.speed }

// Goes up the line and meets each limit once, since a night's plan needs thousands of profiles.
type Sweep {
  limits: List<Stretch>,  // In order of their starts.
  post: Int,              // How far it has come.
  met: Size,              // How many of the limits it has met.
  begun: Heap<Stretch>,   // Those limits, less some that have ended.
}
  claim @met <= @limits.size and @limits.sorted((a, b) => a.from_m < b.from_m)
  claim is_heap(@begun.items(), is_slower)
  claim every limit in @begun.items() { limit.from_m <= @post and @limits.has(limit) }
  claim every limit in @limits[..@met] { limit.to_m <= @post or @begun.items().has(limit) }

fn Sweep.new(limits: [Stretch], post: Int) -> Sweep {
  claim result.post == post
  claim every limit: Stretch { result.limits.has(limit) == limits.has(limit) }

  var sorted = copy limits
  sorted.sort_by_int(limit => limit.from_m)
  Sweep { limits: sorted, post, met: 0, begun: Heap() }
}

// Returns the start of the line, up to the first post at which a limit starts or the slowest ends.
fn Sweep.first_piece(edit self, line: Stretch) -> Stretch {
  require @post <= line.from_m
  claim @limits == old @limits and @post == line.from_m
  claim result.from_m == line.from_m and result.to_m <= line.to_m
  claim every meter in result.from_m..result.to_m {
    result.speed == governing(line.speed, @limits, meter)
  }

  @post = line.from_m
  while @met < @limits.size and @limits[@met].from_m <= @post {
    @begun.push(@limits[@met], is_slower)
    @met += 1
  }

  while @begun.peek() is some(slowest) and slowest.to_m <= @post { @begun.pop(is_slower) }

  proof heap_root_is_minimum(@begun.items(), is_slower)
  var piece = line
  if @limits.get(@met) is some(coming) { piece.to_m = min(piece.to_m, coming.from_m) }
  if @begun.peek() is some(slowest) {
    piece.to_m = min(piece.to_m, slowest.to_m)
    piece.speed = min(piece.speed, slowest.speed)
  }

  piece
}
