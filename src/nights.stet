// Each night's list of signs to install, change or remove.
//
// A list starts from the signs that the last issued list left standing, and not from those that
// yesterday should have had. So a missed night, a late approval or a new braking table is made up
// for by the next list.
import error
import json { AsText, Json }
import settings
import sql { Row }
import time { Date }
import server/db { Db, Page, Tx }
import server/http { Created, SignedIn }
import server/owned
import ./access { Controller, Lists }
import ./calendar { Calendar }
import ./changes { Changes }
import ./database
import ./days { Day, Needs }
import ./flags { Flags }
import ./holds { Hold, are_holds, holds_for }
import ./loading
import ./reasons { Reason, are_reasons, reasons_for }
import ./routes { NoBody }
import ./signs { Signs, Warning }
import ./tracks { Track }

pub fn add_routes(edit router: http.Router<Text>) {
  routes.query(edit router, "GET /tracks/:id/nights/:night", preview)
  routes.change(edit router, "POST /tracks/:id/nights/:night/issue", issue)
  routes.query(edit router, "GET /tracks/:id/lists", list_issued)
  routes.query(edit router, "GET /tracks/:id/lists/:number", show_issued)
}

data Plan is Json {
  morning: Moment,
  changes: Changes,
  signs: Signs,  // What stands once the changes are made.
  flags: Flags,

  // The ids of restrictions that start or end in the day. A start at a morning is in the day that
  // it opens, and an end in the day that it closes.
  starting_that_day: List<Int>,
  ending_that_day: List<Int>,

  // These are only none in a list that was issued before there were such things.
  reasons: List<Reason>? = none,
  holds: List<Hold>? = none,
}

// A plan's signs are those that its day requires, its changes lead to them from the previous signs,
// and its flags and reasons are theirs. Its holds go by the day before.
spec fn Plan.fits(
  self,
  track: Track,
  previous: [Warning],
  earlier: [Changes],
  day_before: Day,
  day: Day,
) -> Bool {
  opaque
  @morning == day.from
    and day.requires(@signs)
    and day.has_starts_and_ends(@starting_that_day, @ending_that_day)
    and @changes.are_between(previous, @signs)
    and @flags.are_for(@signs, track.line(), track.sign_spacing_m)
    and (@reasons is some(reasons) and are_reasons(day, @signs, reasons))
    and (@holds is some(holds) and are_holds(day_before, holds, previous, earlier, @signs))
}

// It goes by the two days on either side of its night's end, as they were loaded for the track.
spec fn Plan.is_for(
  self,
  track: Track,
  night: Date,
  previous: [Warning],
  earlier: [Changes],
) -> Bool {
  any loading.days_around(_, _, _) returned days {
    days.are_of(track, night) and @fits(track, previous, earlier, days.ending.day, days.coming.day)
  }
}

// It also renews the holds of the lists that were loaded for its track and night.
spec fn Plan.follows(self, track: Track, night: Date, previous: [Warning]) -> Bool {
  any work_issued(_, of_track, of_night) returned earlier {
    of_track == track and of_night == night and @is_for(track, night, previous, earlier)
  }
}

spec fn is_tonight(night: Date) -> Bool {
  any database.now(_) returned now {
    any Calendar.tonight(_, at) returned coming { at == now and coming == night }
  }
}

// A track's lists are numbered from 1, and each starts from the one before it.
data Issued is Json, Row {
  track_id: Int,
  number: Int,
  night: Date,
  issued_by: Int,
  issued_at: Moment,
  plan: AsText<Plan>,
}

// The list is the next one of the track that was asked for, and starts from that track's last.
spec fn Issued.follows_last_list(self) -> Bool {
  any tracks.find(_, sought) returned track {
    sought == @track_id and any last_issued(_, of_track) returned latest {
      of_track == track and @number == latest.0 + 1 and @plan.value.follows(track, @night, latest.1)
    }
  }
}

data Preview is Json { track_id: Int, night: Date, plan: Plan }

spec fn Plan.is_tonights(self, track: Track, night: Date) -> Bool {
  is_tonight(night) and any last_issued(_, of_track) returned latest {
    of_track == track and @follows(track, night, latest.1)
  }
}

spec fn Plan.is_later(self, track: Track, night: Date) -> Bool {
  (any Calendar.tonight(_, _) returned coming { coming != night })
    and any loading.days_around(_, _, _) returned days {
      days.are_of(track, night) and any plan_night(_, previous, _, _, _) returned _ {
        days.ending.day.requires(previous) and @is_for(track, night, previous, [])
      }
    }
}

// For tonight, this is what `issue` would give. For a later night, it supposes that the night
// before will have been issued.
fn preview(_: SignedIn<Text>, edit tx: Tx, id: Int, night: Date) -> Preview {
  claim if succeeds {
    any tracks.find(_, sought) returned track {
      sought == id and (result.plan.is_tonights(track, night) or result.plan.is_later(track, night))
    }
  }

  track = tracks.find(edit tx, id)
  coming = tonight(database.now(edit tx))
  if night.is_before(coming) {
    fail error.conflict("that night is over, so see its issued lists", code: "night_over")
  }

  days = loading.days_around(edit tx, track, night)
  previous: Signs = if night == coming {
    last_issued(edit tx, track).1
  } else {
    days.ending.signs()
  }

  earlier: List<Changes> = if night == coming { work_issued(edit tx, track, night) } else { [] }
  plan = plan_night(track, previous, earlier, days.ending, days.coming)
  Preview { track_id: id, night, plan }
}

// A night may be issued again, as after a late approval. The new list only has what's still to do.
fn issue(controller: Controller, edit tx: Tx, id: Int, night: Date, _: NoBody) -> Created<Issued> {
  claim before Tx.insert<Lists, sql.Everyone, Issued>(_, _, list) {
    list.track_id == id and list.night == night and is_tonight(night) and list.follows_last_list()
  }

  // The crew is given the list that's kept, and nothing else is written.
  claim if succeeds {
    any Tx.insert<Lists, sql.Everyone, Issued>(_, _, list) returned _ { list == result.value }
  }

  claim Tx.insert.calls.size <= 1
  claim never uses Db.write except [Tx.insert]

  track = tracks.find(edit tx, id)
  now = database.now(edit tx)
  if night != tonight(now) {
    fail error.conflict("only the night that ends next can be issued", code: "not_tonight")
  }

  (last_number, standing) = last_issued(edit tx, track)
  earlier = work_issued(edit tx, track, night)
  days = loading.days_around(edit tx, track, night)
  plan = plan_night(track, standing, earlier, days.ending, days.coming)
  issued = Issued {
    track_id: id,
    number: last_number + 1,
    night,
    issued_by: controller.id,
    issued_at: now,
    plan: AsText(plan),
  }

  tx.insert(access.lists_to_issue(controller), issued)
  Created(issued)
}

data Heading is Json, Row { number: Int, night: Date, issued_by: Int, issued_at: Moment }
data Filter is http.Query { night: Date? = none }

fn list_issued(
  _: SignedIn<Text>,
  edit tx: Tx,
  id: Int,
  filter: Filter,
  paging: owned.Wanted<100>,
) -> Page<Heading> {
  track = tracks.find(edit tx, id)
  var rows: sql.Rows<Heading> = """
    select number, night, issued_by, issued_at from {access.lists()} where track_id = {track.id}
    """
  if filter.night is some(night) { rows = rows.where("night = {night}") }
  tx.page<Heading>(rows, "number desc", paging.page())
}

fn show_issued(_: SignedIn<Text>, edit tx: Tx, id: Int, number: Int) -> Issued {
  error.found(
    tx.one<Issued>("select * from {access.lists()} where track_id = {id} and number = {number}")
  )
}

// Returns the number of the track's last list and the signs that it leaves. A track starts bare.
fn last_issued(edit tx: Tx, track: Track) -> (Int, Signs) {
  claim if succeeds {
    any Tx.one<Issued> returned row {
      match row {
        some(list) => result.0 == list.number and result.1 == list.plan.value.signs
        none => result.0 == 0 and result.1.is_empty()
      }
    }
  }

  last = tx.one<Issued>(
    "select * from {access.lists()} where track_id = {track.id} order by number desc limit 1"
  ) else return (0, [])
  (last.number, last.plan.value.signs)
}

// Returns the changes of the lists that the track already has for a night, oldest first.
fn work_issued(edit tx: Tx, track: Track, night: Date) -> List<Changes> {
  lists = tx.all<AsText<Changes>>("""
    select plan -> 'changes' from {access.lists()}
    where track_id = {track.id} and night = {night} order by number
    """)
  lists.map(list => list.value)
}

fn plan_night(
  track: Track,
  previous: Signs,
  earlier: [Changes],
  day_before: Needs,
  needs: Needs,
) -> Plan {
  claim result.fits(track, previous, earlier, day_before.day, needs.day)

  (morning, next_morning, that_day) = (needs.day.from, needs.day.until, needs.day.restrictions)
  signs = needs.signs()
  Plan {
    morning,
    changes: changes.between(previous, signs),
    signs,
    flags: flags.flag(signs, track.line(), track.sign_spacing_m),
    starting_that_day: that_day
      .filter(one => morning <= one.starts_at < next_morning)
      .map(one => one.id.value),
    ending_that_day: that_day
      .filter(one => one.ends_at is some(end) and morning < end <= next_morning)
      .map(one => one.id.value),
    reasons: reasons_for(needs, signs),
    holds: holds_for(day_before, previous, earlier, signs),
  }
}

fn tonight(now: Moment) -> Date { settings.Given<Calendar>.get().tonight(now) }
