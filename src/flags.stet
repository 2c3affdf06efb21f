// Picks out the warnings that a controller should look at. None is ever moved or left out to make
// room, since that would take braking distance from a train.
import json { Json }
import ./speeds { Stretch }
import ./units { Distance }
import ./warnings { Warning }

pub data Flags is Json {
  crowded: List<Warning>,
  off_track: List<Warning>,  // These have to stand on whatever track leads to this one.
}

// Exactly the signs that are too near another, or past an end, are flagged for it.
pub spec fn Flags.are_for(self, signs: [Warning], line: Stretch, spacing_m: Int) -> Bool {
  (every sign: Warning {
    @crowded.has(sign)
      == (signs.has(sign) and any other in signs {
        other != sign
          and other.direction == sign.direction
          and -spacing_m < other.at_m - sign.at_m < spacing_m
      })
  })
    and every sign: Warning {
      @off_track.has(sign)
        == (signs.has(sign) and (sign.at_m < line.from_m or sign.at_m > line.to_m))
    }
}

pub fn flag(signs: [Warning], line: Stretch, spacing_m: Distance) -> Flags {
  claim result.are_for(signs, line, spacing_m)

  Flags {
    crowded: signs.filter(sign => signs.any(other => crowds(sign, other, spacing_m))),
    off_track: signs.filter(sign => not (line.from_m <= sign.at_m <= line.to_m)),
  }
}

// A driver only reads the signs that face their own direction.
fn crowds(sign: Warning, other: Warning, spacing_m: Distance) -> Bool {
  (sign.at_m - other.at_m).abs() < spacing_m and sign.direction == other.direction and sign != other
}
