// The routes that show a track as it is at one moment, past or future.
import json { Json }
import server/db { Tx }
import server/http { SignedIn }
import server/verbs { Verbs }
import ./access
import ./braking
import ./changes { Signs }
import ./database
import ./flags { Flags }
import ./restriction { Restriction }
import ./speeds { Stretch }
import ./tracks { Track }
import ./units { Direction }
import ./warnings { Warning }

pub fn add_routes(edit router: http.Router<Text>) {
  router.query("GET /tracks/:id/profile", show_profile)
  router.query("GET /tracks/:id/signs", show_signs)
}

// Returns the track's restrictions that may be in force at some time from `first` to `last`. This
// only saves work, since `is_in_force` decides.
pub fn restrictions_during(
  edit tx: Tx,
  track: Track,
  first: Moment,
  last: Moment,
) -> List<Restriction> {
  tx.all<Restriction>("""
    select * from {access.restrictions()}
    where track_id = {track.id} and over_at > {first} and approved_at <= {last} and starts_at <= {last}
    order by id
    """)
}

data Asked is http.Query { direction: Direction, at: Moment? = none }
data Profile is Json { direction: Direction, at: Moment, stretches: List<Stretch> }

fn show_profile(_: SignedIn<Text>, edit tx: Tx, id: Int, asked: Asked) -> Profile {
  track = tracks.find(edit tx, id)
  at = asked.at else database.now(edit tx)
  restrictions = restrictions_during(edit tx, track, at, at)
  stretches = restriction.profile_at(track.line(), restrictions, asked.direction, at)
  Profile { direction: asked.direction, at, stretches }
}

data When is http.Query { at: Moment? = none }
data SignsAt is Json { at: Moment, signs: List<Warning>, flags: Flags }

fn show_signs(_: SignedIn<Text>, edit tx: Tx, id: Int, when: When) -> SignsAt {
  track = tracks.find(edit tx, id)
  at = when.at else database.now(edit tx)
  signs = required_signs(edit tx, track, at)
  SignsAt { at, signs, flags: flags.flag(signs, track.line(), track.sign_spacing_m) }
}

// Returns the warnings that a track needs at a moment, in both directions.
pub fn required_signs(edit tx: Tx, track: Track, at: Moment) -> Signs {
  (restrictions, table) = (restrictions_during(edit tx, track, at, at), braking.load(edit tx))
  warnings.signs_at(track.line(), restrictions, table, at)
}
