// The signs that stand on a track at a moment, and the warnings that they leave a driver without.
// Crews only work at night, so these can differ from the signs that the moment needs.
//
// A warning is *unserved* by some signs if none of them serves it. It's *unwarned* if it's unserved
// by the last morning's signs, or by those that a crew may have left since (src/freed.stet).
import settings
import time { Date }
import server/db { Tx }
import ./calendar { Calendar }
import ./database
import ./freed { PendingList }
import ./lists
import ./loading
import ./signs { Signs, Warning, is_served, unserved }
import ./tracks { Track }

// The warnings that a track needs at a moment, and those of them that are unwarned.
pub data Survey { needed: Signs, unwarned: List<Warning> }

// It goes by the restrictions and the lists that were loaded for that track and moment.
pub spec fn Survey.is_of(self, track: Track, at: Moment) -> Bool {
  any lists.pending(_, of_track, moments) returned pending {
    of_track == track and moments.has(at) and @goes_by(track, pending, at)
  }
}

spec fn Survey.goes_by(self, track: Track, pending: [PendingList], at: Moment) -> Bool {
  loading.are_signs_of(@needed, track, at) and are_unwarned(@unwarned, @needed, track, pending, at)
}

pub fn survey(edit tx: Tx, track: Track, at: Moment) -> Survey {
  claim if succeeds { result.is_of(track, at) }

  pending = lists.pending(edit tx, track, [at])
  survey_with(edit tx, track, pending, at)
}

// It's what `survey_with` gave, so that function's claim holds of it.
spec fn Survey.was_made_with(self, track: Track, pending: [PendingList], at: Moment) -> Bool {
  any survey_with(_, of_track, by_lists, when) returned made {
    of_track == track and by_lists == pending and when == at and made == self
  }
}

// This says what `is_of` does, in a form that a proof can carry through a loop.
pub spec fn Survey.was_made_for(self, track: Track, at: Moment) -> Bool {
  any lists.pending(_, of_track, moments) returned pending {
    of_track == track and moments.has(at) and @was_made_with(track, pending, at)
  }
}

// A full track's lists are large, so this reads them once for all of the moments.
pub fn survey_each(edit tx: Tx, track: Track, moments: [Moment]) -> Map<Moment, Survey> {
  claim if succeeds {
    every at, found in result { found.was_made_for(track, at) }
  }

  pending = lists.pending(edit tx, track, moments)
  var surveys = Map<Moment, Survey>()
  for at in moments { surveys[at] = survey_with(edit tx, track, pending, at) }

  surveys
}

fn survey_with(edit tx: Tx, track: Track, pending: [PendingList], at: Moment) -> Survey {
  claim if succeeds { result.goes_by(track, pending, at) }

  needed = loading.required_signs(edit tx, track, at)
  Survey { unwarned: unwarned(edit tx, needed, track, pending, at), needed }
}

// A warning is named exactly when the signs that stood at the end of the last night don't serve it,
// or a crew may have left it unserved since. They keep their order.
spec fn are_unwarned_given(
  named: [Warning],
  needed: [Warning],
  stood: [Warning],
  pending: [PendingList],
  ended: Date,
  at: Moment,
) -> Bool {
  opaque
  named == needed.filter(
    warning => not is_served(warning, stood)
      or freed.may_be_left_unserved(warning, pending, ended, at)
  )
}

fn unwarned_given(
  needed: [Warning],
  stood: [Warning],
  pending: [PendingList],
  ended: Date,
  at: Moment,
) -> List<Warning> {
  claim are_unwarned_given(result, needed, stood, pending, ended, at)

  unserved_at_morning = Set.of(unserved(needed, stood))
  unserved_since = freed.left_unserved(needed, pending, ended, at)
  prove every warning in needed {
    unserved_at_morning.has(warning) != is_served(warning, stood)
  }

  needed.filter(warning => unserved_at_morning.has(warning) or unserved_since.has(warning))
}

// What's named goes by the latest morning at or before the moment, the list that was loaded for it,
// and the pending lists.
spec fn are_unwarned(
  named: [Warning],
  needed: [Warning],
  track: Track,
  pending: [PendingList],
  at: Moment,
) -> Bool {
  any Calendar.last_night(_, moment) returned found {
    moment == at and match found {
      some((night, morning)) =>
        are_unwarned_after(named, needed, track, pending, at, night, morning)
      none => named == needed
    }
  }
}

spec fn are_unwarned_after(
  named: [Warning],
  needed: [Warning],
  track: Track,
  pending: [PendingList],
  at: Moment,
  night: Date,
  morning: Moment,
) -> Bool {
  any database.now(_) returned now {
    if now < morning and has_no_list(track, night) {
      are_unwarned_given(named, needed, needed, pending, night, at)
    } else {
      any lists.last_list_by(_, of_track, by_night) returned last {
        of_track == track and by_night == night and match last {
          some(list) => are_unwarned_given(named, needed, list.signs.value, pending, night, at)
          none => named == needed
        }
      }
    }
  }
}

spec fn has_no_list(track: Track, night: Date) -> Bool {
  any lists.has_list(_, of_track, of_night) returned found {
    of_track == track and of_night == night and not found
  }
}

// Returns those of a moment's warnings that no sign on the ground is sure to serve. `pending` has
// the lists that were loaded for that track and moment.
fn unwarned(
  edit tx: Tx,
  needed: [Warning],
  track: Track,
  pending: [PendingList],
  at: Moment,
) -> List<Warning> {
  claim if succeeds { are_unwarned(result, needed, track, pending, at) }

  (night, morning) = settings.Given<Calendar>.get().last_night(at) else return needed

  // A preview's signs serve every moment of its day (`days.no_moment_is_unwarned`), so the moment's
  // own warnings can stand in for them.
  if database.now(edit tx) < morning and not lists.has_list(edit tx, track, night) {
    return unwarned_given(needed, needed, pending, night, at)
  }

  list = lists.last_list_by(edit tx, track, night) else return needed
  unwarned_given(needed, list.signs.value, pending, night, at)
}
