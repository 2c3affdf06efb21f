// Each night's list of signs to install, change or remove.
//
// A list starts from the signs that the last issued list left standing, and not from those that
// yesterday should have had. So a missed night, a late approval or a new braking table is made up
// for by the next list.
import error
import json { AsText, Json }
import settings
import sql { Row }
import time { Date }
import server/db { Page, Tx }
import server/http { Created, SignedIn }
import server/owned
import server/verbs { Verbs }
import ./access { Controller }
import ./calendar { Calendar }
import ./changes { Changes, Signs }
import ./database
import ./flags { Flags }
import ./moments
import ./tracks { Track }

pub fn add_routes(edit router: http.Router<Text>) {
  router.query("GET /tracks/:id/nights/:night", preview)
  router.change("POST /tracks/:id/nights/:night/issue", issue)
  router.query("GET /tracks/:id/lists", list_issued)
  router.query("GET /tracks/:id/lists/:number", show_issued)
}

data Plan is Json {
  morning: Moment,
  changes: Changes,
  signs: Signs,  // What stands once the changes are made.
  flags: Flags,

  // The ids of restrictions that start or end after this morning and before the next. The signs
  // won't show that until the night after.
  starting_that_day: List<Int>,
  ending_that_day: List<Int>,
}

// A track's lists are numbered from 1, and each starts from the one before it.
data Issued is Json, Row {
  track_id: Int,
  number: Int,
  night: Date,
  issued_by: Int,
  issued_at: Moment,
  plan: AsText<Plan>,
}

data Preview is Json { track_id: Int, night: Date, plan: Plan }

// For tonight, this is what `issue` would give. For a later night, it supposes that the night
// before will have been issued.
fn preview(_: SignedIn<Text>, edit tx: Tx, id: Int, night: Date) -> Preview {
  track = tracks.find(edit tx, id)
  coming = tonight(database.now(edit tx))
  if night.is_before(coming) {
    fail error.conflict("that night is over, so see its issued lists", code: "night_over")
  }

  previous: Signs = if night == coming {
    last_issued(edit tx, track).1
  } else {
    moments.required_signs(edit tx, track, morning_after(night, later: -1))
  }

  Preview { track_id: id, night, plan: plan_night(edit tx, track, night, previous) }
}

// A night may be issued again, as after a late approval. The new list only has what's still to do.
fn issue(controller: Controller, edit tx: Tx, id: Int, night: Date) -> Created<Issued> {
  track = tracks.find(edit tx, id)
  now = database.now(edit tx)
  if night != tonight(now) {
    fail error.conflict("only the night that ends next can be issued", code: "not_tonight")
  }

  (last_number, standing) = last_issued(edit tx, track)
  issued = Issued {
    track_id: id,
    number: last_number + 1,
    night,
    issued_by: controller.id,
    issued_at: now,
    plan: AsText(plan_night(edit tx, track, night, standing)),
  }

  tx.insert(access.lists_to_issue(controller), issued)
  Created(issued)
}

data Heading is Json, Row { number: Int, night: Date, issued_by: Int, issued_at: Moment }
data Filter is http.Query { night: Date? = none }

fn list_issued(
  _: SignedIn<Text>,
  edit tx: Tx,
  id: Int,
  filter: Filter,
  paging: owned.Wanted<100>,
) -> Page<Heading> {
  track = tracks.find(edit tx, id)
  var rows: sql.Rows<Heading> = """
    select number, night, issued_by, issued_at from {access.lists()} where track_id = {track.id}
    """
  if filter.night is some(night) { rows = rows.where("night = {night}") }
  tx.page<Heading>(rows, "number desc", paging.page())
}

fn show_issued(_: SignedIn<Text>, edit tx: Tx, id: Int, number: Int) -> Issued {
  error.found(
    tx.one<Issued>("select * from {access.lists()} where track_id = {id} and number = {number}")
  )
}

// Returns the number of the track's last list and the signs that it leaves. A track starts bare.
fn last_issued(edit tx: Tx, track: Track) -> (Int, Signs) {
  last = tx.one<Issued>(
    "select * from {access.lists()} where track_id = {track.id} order by number desc limit 1"
  ) else return (0, [])
  (last.number, last.plan.value.signs)
}

fn plan_night(edit tx: Tx, track: Track, night: Date, previous: Signs) -> Plan {
  (morning, next_morning) = (morning_after(night), morning_after(night, later: 1))
  signs: Signs = moments.required_signs(edit tx, track, morning)
  that_day = moments.restrictions_during(edit tx, track, morning, next_morning)
  Plan {
    morning,
    changes: changes.between(previous, signs),
    signs,
    flags: flags.flag(signs, track.line(), track.sign_spacing_m),
    starting_that_day: that_day
      .filter(one => morning < one.starts_at < next_morning)
      .map(one => one.id.value),
    ending_that_day: that_day
      .filter(one => one.ends_at is some(end) and end < next_morning)
      .map(one => one.id.value),
  }
}

fn tonight(now: Moment) -> Date { settings.Given<Calendar>.get().tonight(now) }

fn morning_after(night: Date, later: Int = 0) -> Moment {
  settings.Given<Calendar>.get().morning_after(night, later)
    else fail error.bad_request("that night is too far ahead")
}
