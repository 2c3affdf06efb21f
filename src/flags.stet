// Picks out the warnings that a controller should look at. None is ever moved or left out to make
// room, since that would take braking distance from a train.
import json { Json }
import ./signs { Warning }
import ./speeds { Stretch }
import ./units { Direction, Distance }

pub data Flags is Json {
  crowded: List<Warning>,
  off_track: List<Warning>,  // These have to stand on whatever track leads to this one.

  // This is only none in a list that was issued before there was such a flag.
  out_of_order: List<Warning>? = none,
}

// Whether a train running in a direction reaches one post strictly before another.
spec fn comes_before(direction: Direction, post: Int, other: Int) -> Bool {
  if direction == :increasing { post < other } else { post > other }
}

// A train passes this sign strictly before the other, but reaches its drop after the other's.
spec fn jumps_ahead_of(sign: Warning, other: Warning) -> Bool {
  sign.direction == other.direction
    and comes_before(sign.direction, sign.at_m, other.at_m)
    and comes_before(sign.direction, other.drop_m, sign.drop_m)
}

spec fn is_in_crossed_pair(sign: Warning, signs: [Warning]) -> Bool {
  any other in signs { jumps_ahead_of(sign, other) or jumps_ahead_of(other, sign) }
}

// Exactly the signs that are too near another, past an end or out of order are flagged for it.
pub spec fn Flags.are_for(self, signs: [Warning], line: Stretch, spacing_m: Int) -> Bool {
  (every sign: Warning {
    @crowded.has(sign)
      == (signs.has(sign) and any other in signs {
        other != sign
          and other.direction == sign.direction
          and -spacing_m < other.at_m - sign.at_m < spacing_m
      })
  })
    and (every sign: Warning {
      @off_track.has(sign)
        == (signs.has(sign) and (sign.at_m < line.from_m or sign.at_m > line.to_m))
    })
    and @out_of_order is some(flagged)
    and flagged == signs.filter(sign => is_in_crossed_pair(sign, signs))
}

pub fn flag(signs: [Warning], line: Stretch, spacing_m: Distance) -> Flags {
  claim result.are_for(signs, line, spacing_m)

  Flags {
    crowded: signs.filter(sign => signs.any(other => crowds(sign, other, spacing_m))),
    off_track: signs.filter(sign => not (line.from_m <= sign.at_m <= line.to_m)),
    out_of_order: signs.filter(sign => signs.any(other => crosses(sign, other))),
  }
}

// A driver only reads the signs that face their own direction.
fn crowds(sign: Warning, other: Warning, spacing_m: Distance) -> Bool {
  (sign.at_m - other.at_m).abs() < spacing_m and sign.direction == other.direction and sign != other
}

// Whether two signs stand in one order and their drops in the other. That's the same test for
// either direction.
fn crosses(sign: Warning, other: Warning) -> Bool {
  sign.direction == other.direction
    and ((sign.at_m < other.at_m and sign.drop_m > other.drop_m)
      or (sign.at_m > other.at_m and sign.drop_m < other.drop_m))
}
