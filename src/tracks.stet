// The tracks that restrictions apply to. A controller adds them, and they never change.
import error
import json { Json }
import sql { Row }
import server/db { Page, Tx }
import server/http { Created, SignedIn }
import server/owned
import server/row_ids { Id }
import ./access { Controller, Tracks }
import ./speeds { Stretch }
import ./units { Distance, Post, Speed }
import ./routes

pub fn add_routes(edit router: http.Router<Text>) {
  routes.change(edit router, "POST /tracks", add_track)
  routes.read(edit router, "GET /tracks", list_tracks)
  routes.query(edit router, "GET /tracks/:id", show_track)
}

pub data Track is Json, Row {
  id: Id<Tracks>,
  name: Text,
  from_m: Post,
  to_m: Post,
  line_speed: Speed,
  sign_spacing_m: Distance,  // Warnings that are closer together than this crowd each other.
} where from_m < to_m

pub fn Track.line(self) -> Stretch {
  // The routes' claims call this too, so they wouldn't notice a slip in it.
  claim result.from_m == @from_m and result.to_m == @to_m and result.speed == @line_speed

  Stretch { from_m: @from_m, to_m: @to_m, speed: @line_speed }
}

pub fn find(edit tx: Tx, id: Int) -> Track { error.found(tx.find<Track>(access.tracks(), id)) }

type Name = Text where 1 <= it.char_count() <= 100

data NewTrack is Json {
  name: Name,
  from_m: Post,
  to_m: Post,
  line_speed: Speed,
  sign_spacing_m: Distance = 200,
} where from_m < to_m, "from_m must be less than to_m"

fn add_track(controller: Controller, edit tx: Tx, new: NewTrack) -> Created<Track> {
  added = tx.execute_one<Track>("""
    insert into {access.tracks_to_change(controller)} (name, from_m, to_m, line_speed, sign_spacing_m)
    values ({new.name}, {new.from_m}, {new.to_m}, {new.line_speed}, {new.sign_spacing_m})
    on conflict (name) do nothing returning *
    """)
  Created(added else fail error.conflict("a track already has that name", code: "name_taken"))
}

fn list_tracks(_: SignedIn<Text>, paging: owned.Wanted<100>) -> Page<Track> {
  db.page<Track>(access.tracks(), "id", paging.page())
}

fn show_track(_: SignedIn<Text>, edit tx: Tx, id: Int) -> Track { find(edit tx, id) }
