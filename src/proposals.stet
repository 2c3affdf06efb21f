// Engineers propose restrictions, and any account can read them.
import error
import json { Json }
import server/db { Db, Page, Tx }
import server/http { Created, SignedIn }
import server/owned
import server/row
import ./access { Engineer }
import ./database
import ./restriction { Restriction, Status }
import ./tracks
import ./units { Direction, GivenTime, Post, Speed }
import ./routes

pub fn add_routes(edit router: http.Router<Text>) {
  routes.change(edit router, "POST /tracks/:id/restrictions", propose)
  routes.query(edit router, "GET /tracks/:id/restrictions", list_restrictions)
  routes.read(edit router, "GET /restrictions/:id", show_restriction)
}

// How many restrictions a track may have that aren't yet over. This bounds the work of a profile.
const max_open_per_track = 2000

type Job = Text where 1 <= it.char_count() <= 500

data Proposal is Json {
  direction: Direction,
  from_m: Post,
  to_m: Post,
  speed: Speed,
  starts_at: GivenTime,
  ends_at: GivenTime? = none,
  job: Job,
} where from_m < to_m, "from_m must be less than to_m, in either direction"

fn propose(engineer: Engineer, edit tx: Tx, id: Int, new: Proposal) -> Created<Restriction> {
  // A drop that's off its track would get no warning.
  claim before Tx.execute_one {
    any tracks.find(_, sought) returned track {
      sought == id
        and track.from_m <= new.from_m
        and new.to_m <= track.to_m
        and new.speed < track.line_speed
    }
  }

  claim never uses Db.write except [Tx.execute_one]

  track = tracks.find(edit tx, id)
  now = database.now(edit tx)
  error.check(
    track.from_m <= new.from_m and new.to_m <= track.to_m,
    "it must lie on the track",
    code: "off_track",
  )
  error.check(
    new.speed < track.line_speed,
    "speed must be below the line speed",
    code: "not_slower",
  )
  check_times(new.starts_at, new.ends_at, now)
  check_room(edit tx, id, now, adding: 1)

  Created(row.required(tx.execute_one<Restriction>("""
    insert into {access.own_proposals(engineer)}
      (track_id, direction, from_m, to_m, speed, starts_at, ends_at, job, proposed_by)
    values ({id}, {new.direction}, {new.from_m}, {new.to_m}, {new.speed}, {new.starts_at},
      {new.ends_at}, {new.job}, {engineer.id})
    returning *
    """)))
}

pub fn check_times(starts_at: Moment, ends_at: Moment?, now: Moment) {
  if ends_at is some(end) {
    error.check(starts_at < end, "ends_at must be after starts_at", code: "no_duration")
    error.check(now < end, "ends_at has already passed", code: "already_over")
  }
}

pub fn check_room(edit tx: Tx, track_id: Int, now: Moment, adding: Size) {
  open = row.required(
    tx.one<Int>(
      "select count(*) from {access.restrictions()} where track_id = {track_id} and over_at > {now}"
    )
  )
  if open > max_open_per_track - adding {
    fail error.conflict("the track has too many open restrictions", code: "track_full")
  }
}

data Filter is http.Query { status: Status? = none, direction: Direction? = none }

fn list_restrictions(
  _: SignedIn<Text>,
  edit tx: Tx,
  id: Int,
  filter: Filter,
  paging: owned.Wanted<100>,
) -> Page<Restriction> {
  track = tracks.find(edit tx, id)
  var rows = access.restrictions().where("track_id = {track.id}")
  if filter.status is some(status) { rows = rows.where("status = {status}") }
  if filter.direction is some(direction) { rows = rows.where("direction = {direction}") }
  tx.page<Restriction>(rows, "id", paging.page())
}

fn show_restriction(_: SignedIn<Text>, id: Int) -> Restriction {
  error.found(db.find<Restriction>(access.restrictions(), id))
}
