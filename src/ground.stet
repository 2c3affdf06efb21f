// The signs that stand on a track at a moment, and the warnings that they leave a driver without.
// Crews only work at night, so these can differ from the signs that the moment needs.
import json { AsText }
import settings
import sql { Row }
import time { Date }
import server/db { Tx }
import ./access
import ./calendar { Calendar }
import ./database
import ./tracks { Track }
import ./warnings { Warning }

pub spec fn is_served(needed: Warning, standing: [Warning]) -> Bool {
  any sign in standing {
    sign.direction == needed.direction
      and sign.drop_m == needed.drop_m
      and sign.speed <= needed.speed
      and sign.lead() >= needed.lead()
  }
}

// Each warning that's needed is either served or named, and never both. They keep their order.
pub spec fn are_unserved(named: [Warning], needed: [Warning], standing: [Warning]) -> Bool {
  named == needed.filter(warning => not is_served(warning, standing))
}

// Returns the needed warnings for which no standing sign will do.
pub fn unserved(needed: [Warning], standing: [Warning]) -> List<Warning> {
  claim are_unserved(result, needed, standing)

  needed.filter(warning => not standing.any(sign => serves(sign, warning)))
}

// A slower or an earlier sign for the same drop still has a train braking in time.
pub fn serves(sign: Warning, needed: Warning) -> Bool {
  sign.drop_m == needed.drop_m
    and sign.direction == needed.direction
    and sign.speed <= needed.speed
    and match needed.direction {
      :increasing => sign.at_m <= needed.at_m
      :decreasing => sign.at_m >= needed.at_m
    }
}

data Listed is Row { night: Date, signs: AsText<List<Warning>> }

// Returns what the track's last list for this night or an earlier one leaves standing. Days are
// compared by number, since the night may be in the year 0, which Postgres doesn't have.
fn last_list_by(edit tx: Tx, track: Track, night: Date) -> Listed? {
  tx.one<Listed>("""
    select night, plan -> 'signs' as signs from {access.lists()}
    where track_id = {track.id} and night - date '1970-01-01' <= {night.day_number()}
    order by number desc limit 1
    """)
}

// What's named goes by the latest morning at or before the moment, and the list that was loaded for
// it.
pub spec fn are_unwarned(named: [Warning], needed: [Warning], track: Track, at: Moment) -> Bool {
  any Calendar.last_night(_, moment) returned found {
    moment == at and match found {
      some((night, morning)) => are_unwarned_after(named, needed, track, night, morning)
      none => named == needed
    }
  }
}

spec fn are_unwarned_after(
  named: [Warning],
  needed: [Warning],
  track: Track,
  night: Date,
  morning: Moment,
) -> Bool {
  any last_list_by(_, of_track, by_night) returned last {
    of_track == track and by_night == night and any database.now(_) returned now {
      if now < morning and not (last is some(its_own) and its_own.night == night) {
        named.is_empty()
      } else if last is some(list) {
        are_unserved(named, needed, list.signs.value)
      } else {
        named == needed
      }
    }
  }
}

// Returns those of a moment's warnings that no sign on the ground serves.
pub fn unwarned(edit tx: Tx, needed: [Warning], track: Track, at: Moment) -> List<Warning> {
  claim if succeeds { are_unwarned(result, needed, track, at) }

  (night, morning) = settings.Given<Calendar>.get().last_night(at) else return needed
  last = last_list_by(edit tx, track, night)

  // A preview's signs serve every moment of its day (`days.no_moment_is_unwarned`), so there's no
  // need to work them out.
  if database.now(edit tx) < morning and last?.night != night { return [] }

  list = last else return needed
  unserved(needed, list.signs.value)
}
