// What a sign is, which drop it warns of, and when it serves a warning that's needed.
//
// The spec functions here say for claims what the others work out. Neither kind calls the other, so
// that one slip can't change both.
import json { Json }
import ./units { Direction, Speed }

// A sign at `at_m`, which tells trains running in `direction` to be down to `speed` by `drop_m`.
pub data Warning is Json { direction: Direction, at_m: Int, drop_m: Int, speed: Speed }

// A drop in speed is known by its post and its direction. A sign is known by its drop, since two
// signs can stand at one post.
//
// The post comes first because it settles most comparisons, and a full track's plan makes millions.
pub type Drop = (Int, Direction)

pub spec fn drop_of(sign: Warning) -> Drop { (sign.drop_m, sign.direction) }

pub fn Warning.drop(self) -> Drop { (@drop_m, @direction) }

pub fn is_same_drop(sign: Warning, other: Warning) -> Bool { sign.drop() == other.drop() }

// No drop has two signs.
pub type Signs = List<Warning>
  where every i in 0..it.size {
    every j in 0..i { not is_same_drop(it[i], it[j]) }
  }

// How far ahead of its drop it stands.
pub spec fn Warning.lead(self) -> Int {
  if @direction == :increasing { @drop_m - @at_m } else { @at_m - @drop_m }
}

spec fn is_enough(sign: Warning, needed: Warning) -> Bool {
  drop_of(sign) == drop_of(needed) and sign.speed <= needed.speed and sign.lead() >= needed.lead()
}

pub spec fn is_served(needed: Warning, standing: [Warning]) -> Bool {
  any sign in standing { is_enough(sign, needed) }
}

// A slower or an earlier sign for the same drop still has a train braking in time.
pub fn serves(sign: Warning, needed: Warning) -> Bool {
  claim result == is_enough(sign, needed)

  is_same_drop(sign, needed) and sign.speed <= needed.speed and match needed.direction {
    :increasing => sign.at_m <= needed.at_m
    :decreasing => sign.at_m >= needed.at_m
  }
}

// Each warning that's needed is either served or named, and never both. They keep their order.
pub spec fn are_unserved(named: [Warning], needed: [Warning], standing: [Warning]) -> Bool {
  named == needed.filter(warning => not is_served(warning, standing))
}

// Returns the needed warnings for which no standing sign will do.
pub fn unserved(needed: [Warning], standing: [Warning]) -> List<Warning> {
  claim are_unserved(result, needed, standing)

  by_drop = standing.group_by(sign => sign.drop())
  prove every _, there in by_drop {
    every sign in there { standing.has(sign) }
  }

  needed.filter(warning => {
    there = by_drop.get(warning.drop()) else return true
    not there.any(sign => serves(sign, warning))
  })
}
