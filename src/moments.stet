// The routes that show a track as it is at one moment, past or future.
import json { Json }
import server/db { Tx }
import server/http { SignedIn }
import ./database
import ./flags { Flags }
import ./ground { Survey }
import ./loading
import ./restriction
import ./routes
import ./signs { Warning }
import ./speeds { Stretch }
import ./tracks { Track }
import ./units { Direction, GivenTime }

pub fn add_routes(edit router: http.Router<Text>) {
  routes.query(edit router, "GET /tracks/:id/profile", show_profile)
  routes.query(edit router, "GET /tracks/:id/signs", show_signs)
}

spec fn is_profile_of(profile: Profile, track: Track) -> Bool {
  any loading.restrictions_during(_, of_track, first, last) returned all {
    of_track == track
      and first <= profile.at <= last
      and restriction.is_profile(
        profile.stretches,
        track.line(),
        all,
        profile.direction,
        profile.at,
      )
  }
}

spec fn is_moment_asked(at: Moment, asked: Moment?) -> Bool {
  asked == at or (asked is none and any database.now(_) returned now { now == at })
}

data Asked is http.Query { direction: Direction, at: GivenTime? = none }
data Profile is Json { direction: Direction, at: Moment, stretches: List<Stretch> }

fn show_profile(_: SignedIn<Text>, edit tx: Tx, id: Int, asked: Asked) -> Profile {
  claim if succeeds {
    result.direction == asked.direction and is_moment_asked(result.at, asked.at)
  }

  claim if succeeds {
    any tracks.find(_, sought) returned track { sought == id and is_profile_of(result, track) }
  }

  track = tracks.find(edit tx, id)
  at = asked.at else database.now(edit tx)
  restrictions = loading.restrictions_during(edit tx, track, at, at)
  stretches = restriction.profile_at(track.line(), restrictions, asked.direction, at)
  Profile { direction: asked.direction, at, stretches }
}

data When is http.Query { at: GivenTime? = none }
data SignsAt is Json { at: Moment, signs: List<Warning>, flags: Flags, unwarned: List<Warning> }

fn show_signs(_: SignedIn<Text>, edit tx: Tx, id: Int, when: When) -> SignsAt {
  claim if succeeds { is_moment_asked(result.at, when.at) }
  claim if succeeds {
    any tracks.find(_, sought) returned track {
      sought == id
        and result.flags.are_for(result.signs, track.line(), track.sign_spacing_m)
        and any ground.survey(_, _, _) returned found {
          found.is_of(track, result.at)
            and result.signs == found.needed
            and result.unwarned == found.unwarned
        }
    }
  }

  track = tracks.find(edit tx, id)
  at = when.at else database.now(edit tx)
  Survey { needed, unwarned } = ground.survey(edit tx, track, at)
  flagged = flags.flag(needed, track.line(), track.sign_spacing_m)
  SignsAt { at, signs: needed, flags: flagged, unwarned }
}
