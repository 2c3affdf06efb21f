// The routes that show one direction of a track as it is at one moment, past or future.
import json { Json }
import server/db { Tx }
import server/http { SignedIn }
import server/verbs { Verbs }
import ./access
import ./database
import ./restriction { Restriction }
import ./speeds { Stretch }
import ./tracks { Track }
import ./units { Direction }

pub fn add_routes(edit router: http.Router<Text>) {
  router.query("GET /tracks/:id/profile", show_profile)
}

// Returns the track's restrictions that may be in force at some time from `first` to `last`. This
// only saves work, since `is_in_force` decides.
pub fn restrictions_during(
  edit tx: Tx,
  track: Track,
  first: Moment,
  last: Moment,
) -> List<Restriction> {
  tx.all<Restriction>("""
    select * from {access.restrictions()}
    where track_id = {track.id} and over_at > {first} and approved_at <= {last} and starts_at <= {last}
    order by id
    """)
}

data Asked is http.Query { direction: Direction, at: Moment? = none }
data Profile is Json { direction: Direction, at: Moment, stretches: List<Stretch> }

fn show_profile(_: SignedIn<Text>, edit tx: Tx, id: Int, asked: Asked) -> Profile {
  track = tracks.find(edit tx, id)
  at = asked.at else database.now(edit tx)
  restrictions = restrictions_during(edit tx, track, at, at)
  stretches = restriction.profile_at(track.line(), restrictions, asked.direction, at)
  Profile { direction: asked.direction, at, stretches }
}
