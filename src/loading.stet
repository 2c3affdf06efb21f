// Loads a track's restrictions and the braking table, for one moment or for whole days, and hands
// them to the calculations.
import error
import settings
import time { Date }
import server/db { Tx }
import ./access
import ./braking_table
import ./calendar { Calendar }
import ./database
import ./days { Day, Needs }
import ./restriction { Restriction }
import ./signs { Signs, Warning }
import ./tracks { Track }
import ./warnings

// Returns the track's restrictions that have been approved and have started by `last`, and haven't
// ended or been lifted by `first`. Keep it in step with `Restriction.is_loaded_for`.
//
// It mustn't return more than that. Speeds and signs go on to ask `is_in_force`, but nothing else
// keeps proposals and canceled restrictions out of `starting_that_day` and `ending_that_day`.
pub fn restrictions_during(
  edit tx: Tx,
  track: Track,
  first: Moment,
  last: Moment,
) -> List<Restriction> {
  tx.all<Restriction>("""
    select * from {access.restrictions()}
    where track_id = {track.id} and over_at > {first} and approved_at <= {last} and starts_at <= {last}
    order by id
    """)
}

// These are the signs that the track needs at a moment, going by the braking table that was loaded,
// and the restrictions that were loaded for that track and that moment.
pub spec fn are_signs_of(signs: [Warning], track: Track, at: Moment) -> Bool {
  any restrictions_during(_, of_track, first, last) returned all {
    of_track == track and first <= at <= last and any braking_table.load(_) returned table {
      warnings.are_required(signs, track.line(), all, table, at)
    }
  }
}

// Returns the warnings that a track needs at a moment, in both directions.
pub fn required_signs(edit tx: Tx, track: Track, at: Moment) -> Signs {
  claim if succeeds { are_signs_of(result, track, at) }

  (restrictions, table) = (restrictions_during(edit tx, track, at, at), braking_table.load(edit tx))
  warnings.signs_at(track.line(), restrictions, table, at)
}

// The day has the braking table that was loaded, and the restrictions that were loaded for that
// track and all of its moments.
spec fn is_day_of(day: Day, track: Track, from: Moment, until: Moment) -> Bool {
  (day.line == track.line() and day.from == from and day.until == until)
    and (any braking_table.load(_) returned table { table == day.table })
    and any restrictions_during(_, of_track, first, last) returned all {
      of_track == track and first <= day.from and day.until <= last and all == day.restrictions
    }
}

// Returns the warnings that a track needs from one moment until just before another.
fn needs_during(edit tx: Tx, track: Track, from: Moment, until: Moment) -> Needs {
  claim if succeeds { is_day_of(result.day, track, from, until) }

  (restrictions, table) =
    (restrictions_during(edit tx, track, from, until), braking_table.load(edit tx))
  database.allow_long_pauses(edit tx)  // Restrictions that are heaped together can take seconds.
  Needs(Day { line: track.line(), restrictions, table, from, until })
}

// What a track needs in the day that ends at a night's morning, and in the day that begins then.
pub data DaysAround { ending: Needs, coming: Needs }

pub spec fn DaysAround.are_of(self, track: Track, night: Date) -> Bool {
  any Calendar.mornings_around(_, of_night) returned found {
    of_night == night
      and found is some(mornings)
      and is_day_of(@ending.day, track, mornings.previous, mornings.own)
      and is_day_of(@coming.day, track, mornings.own, mornings.next)
  }
}

pub fn days_around(edit tx: Tx, track: Track, night: Date) -> DaysAround {
  claim if succeeds { result.are_of(track, night) }

  mornings = settings.Given<Calendar>.get().mornings_around(night)
    else fail error.bad_request("that night is too far ahead")
  DaysAround {
    ending: needs_during(edit tx, track, mornings.previous, mornings.own),
    coming: needs_during(edit tx, track, mornings.own, mornings.next),
  }
}
