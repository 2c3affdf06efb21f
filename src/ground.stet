// The signs that stand on a track at a moment, and the warnings that they leave a driver without.
// Crews only work at night, so these can differ from the signs that the moment needs.
//
// A warning is *unserved* by some signs if none of them serves it. It's *unwarned* if it's unserved
// by the last morning's signs, or by those that a crew may have left since (src/freed.stet).
import settings
import time { Date }
import server/db { Tx }
import ./calendar { Calendar }
import ./database
import ./freed { PendingList }
import ./lists
import ./signs { Warning, is_served, unserved }
import ./tracks { Track }

// A warning is named exactly when the signs that stood at the end of the last night don't serve it,
// or a crew may have left it unserved since. They keep their order.
spec fn are_unwarned_given(
  named: [Warning],
  needed: [Warning],
  stood: [Warning],
  pending: [PendingList],
  ended: Date,
  at: Moment,
) -> Bool {
  opaque
  named == needed.filter(
    warning => not is_served(warning, stood)
      or freed.may_be_left_unserved(warning, pending, ended, at)
  )
}

fn unwarned_given(
  needed: [Warning],
  stood: [Warning],
  pending: [PendingList],
  ended: Date,
  at: Moment,
) -> List<Warning> {
  claim are_unwarned_given(result, needed, stood, pending, ended, at)

  unserved_at_morning = Set.of(unserved(needed, stood))
  unserved_since = freed.left_unserved(needed, pending, ended, at)
  prove every warning in needed {
    unserved_at_morning.has(warning) != is_served(warning, stood)
  }

  needed.filter(warning => unserved_at_morning.has(warning) or unserved_since.has(warning))
}

// What's named goes by the latest morning at or before the moment, the list that was loaded for it,
// and the pending lists.
pub spec fn are_unwarned(
  named: [Warning],
  needed: [Warning],
  track: Track,
  pending: [PendingList],
  at: Moment,
) -> Bool {
  any Calendar.last_night(_, moment) returned found {
    moment == at and match found {
      some((night, morning)) =>
        are_unwarned_after(named, needed, track, pending, at, night, morning)
      none => named == needed
    }
  }
}

spec fn are_unwarned_after(
  named: [Warning],
  needed: [Warning],
  track: Track,
  pending: [PendingList],
  at: Moment,
  night: Date,
  morning: Moment,
) -> Bool {
  any database.now(_) returned now {
    if now < morning and has_no_list(track, night) {
      are_unwarned_given(named, needed, needed, pending, night, at)
    } else {
      any lists.last_list_by(_, of_track, by_night) returned last {
        of_track == track and by_night == night and match last {
          some(list) => are_unwarned_given(named, needed, list.signs.value, pending, night, at)
          none => named == needed
        }
      }
    }
  }
}

spec fn has_no_list(track: Track, night: Date) -> Bool {
  any lists.has_list(_, of_track, of_night) returned found {
    of_track == track and of_night == night and not found
  }
}

// Returns those of a moment's warnings that no sign on the ground is sure to serve. `pending` has
// the lists that were loaded for that track and moment.
pub fn unwarned(
  edit tx: Tx,
  needed: [Warning],
  track: Track,
  pending: [PendingList],
  at: Moment,
) -> List<Warning> {
  claim if succeeds { are_unwarned(result, needed, track, pending, at) }

  (night, morning) = settings.Given<Calendar>.get().last_night(at) else return needed

  // A preview's signs serve every moment of its day (`days.no_moment_is_unwarned`), so the moment's
  // own warnings can stand in for them.
  if database.now(edit tx) < morning and not lists.has_list(edit tx, track, night) {
    return unwarned_given(needed, needed, pending, night, at)
  }

  list = lists.last_list_by(edit tx, track, night) else return needed
  unwarned_given(needed, list.signs.value, pending, night, at)
}
