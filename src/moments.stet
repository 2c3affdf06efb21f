// The routes that show a track as it is at one moment, past or future.
import json { Json }
import server/db { Tx }
import server/http { SignedIn }
import ./access
import ./braking_table
import ./database
import ./days { Day, Needs }
import ./flags { Flags }
import ./freed
import ./ground
import ./restriction { Restriction }
import ./routes
import ./signs { Signs, Warning }
import ./speeds { Stretch }
import ./tracks { Track }
import ./units { Direction, GivenTime }
import ./warnings

pub fn add_routes(edit router: http.Router<Text>) {
  routes.query(edit router, "GET /tracks/:id/profile", show_profile)
  routes.query(edit router, "GET /tracks/:id/signs", show_signs)
}

// Returns the track's restrictions that may be in force at some time from `first` to `last`. This
// only saves work, since `is_in_force` decides. Keep it in step with `Restriction.is_loaded_for`.
pub fn restrictions_during(
  edit tx: Tx,
  track: Track,
  first: Moment,
  last: Moment,
) -> List<Restriction> {
  tx.all<Restriction>("""
    select * from {access.restrictions()}
    where track_id = {track.id} and over_at > {first} and approved_at <= {last} and starts_at <= {last}
    order by id
    """)
}

// These are the signs that the track needs at a moment, going by the braking table that was loaded,
// and the restrictions that were loaded for that track and that moment.
pub spec fn are_signs_of(signs: [Warning], track: Track, at: Moment) -> Bool {
  any restrictions_during(_, of_track, first, last) returned all {
    of_track == track and first <= at <= last and any braking_table.load(_) returned table {
      warnings.are_required(signs, track.line(), all, table, at)
    }
  }
}

spec fn is_profile_of(profile: Profile, track: Track) -> Bool {
  any restrictions_during(_, of_track, first, last) returned all {
    of_track == track
      and first <= profile.at <= last
      and restriction.is_profile(
        profile.stretches,
        track.line(),
        all,
        profile.direction,
        profile.at,
      )
  }
}

spec fn is_moment_asked(at: Moment, asked: Moment?) -> Bool {
  asked == at or (asked is none and any database.now(_) returned now { now == at })
}

data Asked is http.Query { direction: Direction, at: GivenTime? = none }
data Profile is Json { direction: Direction, at: Moment, stretches: List<Stretch> }

fn show_profile(_: SignedIn<Text>, edit tx: Tx, id: Int, asked: Asked) -> Profile {
  claim if succeeds {
    result.direction == asked.direction and is_moment_asked(result.at, asked.at)
  }

  claim if succeeds {
    any tracks.find(_, sought) returned track { sought == id and is_profile_of(result, track) }
  }

  track = tracks.find(edit tx, id)
  at = asked.at else database.now(edit tx)
  restrictions = restrictions_during(edit tx, track, at, at)
  stretches = restriction.profile_at(track.line(), restrictions, asked.direction, at)
  Profile { direction: asked.direction, at, stretches }
}

data When is http.Query { at: GivenTime? = none }
data SignsAt is Json { at: Moment, signs: List<Warning>, flags: Flags, unwarned: List<Warning> }

fn show_signs(_: SignedIn<Text>, edit tx: Tx, id: Int, when: When) -> SignsAt {
  claim if succeeds { is_moment_asked(result.at, when.at) }
  claim if succeeds {
    any tracks.find(_, sought) returned track {
      sought == id
        and are_signs_of(result.signs, track, result.at)
        and result.flags.are_for(result.signs, track.line(), track.sign_spacing_m)
        and any freed.open_lists(_, _, _) returned open {
          freed.were_loaded(open, id, result.at)
            and ground.are_unwarned(result.unwarned, result.signs, track, open, result.at)
        }
    }
  }

  track = tracks.find(edit tx, id)
  at = when.at else database.now(edit tx)
  signs = required_signs(edit tx, track, at)
  open = freed.open_lists(edit tx, id, [at])
  unwarned = ground.unwarned(edit tx, signs, track, open, at)
  SignsAt { at, signs, flags: flags.flag(signs, track.line(), track.sign_spacing_m), unwarned }
}

// Returns the warnings that a track needs at a moment, in both directions.
pub fn required_signs(edit tx: Tx, track: Track, at: Moment) -> Signs {
  claim if succeeds { are_signs_of(result, track, at) }

  (restrictions, table) = (restrictions_during(edit tx, track, at, at), braking_table.load(edit tx))
  warnings.signs_at(track.line(), restrictions, table, at)
}

// The day has the braking table that was loaded, and the restrictions that were loaded for that
// track and all of its moments.
pub spec fn is_day_of(day: Day, track: Track) -> Bool {
  day.line == track.line()
    and (any braking_table.load(_) returned table { table == day.table })
    and any restrictions_during(_, of_track, first, last) returned all {
      of_track == track and first <= day.from and day.until <= last and all == day.restrictions
    }
}

// Returns the warnings that a track needs from one moment until just before another.
pub fn needs_during(edit tx: Tx, track: Track, from: Moment, until: Moment) -> Needs {
  claim if succeeds {
    is_day_of(result.day, track) and result.day.from == from and result.day.until == until
  }

  (restrictions, table) =
    (restrictions_during(edit tx, track, from, until), braking_table.load(edit tx))
  database.allow_long_pauses(edit tx)  // Restrictions that are heaped together can take seconds.
  Needs(Day { line: track.line(), restrictions, table, from, until })
}
