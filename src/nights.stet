// The routes that preview and issue a night's list of signs to install, change or remove.
//
// A list starts from the signs that the last issued list left standing, and not from those that
// yesterday should have had. So a missed night, a late approval or a new braking table is made up
// for by the next list.
import error
import json { AsText, Json }
import settings
import sql
import time { Date }
import server/db { Db, Tx }
import server/http { Created, SignedIn }
import ./access { Controller, Lists }
import ./calendar { Calendar }
import ./changes { Changes }
import ./database
import ./lists { Issued }
import ./loading
import ./plans { Plan, plan_night }
import ./routes { NoBody }
import ./signs { Warning }
import ./tracks { Track }

pub fn add_routes(edit router: http.Router<Text>) {
  routes.query(edit router, "GET /tracks/:id/nights/:night", preview)
  routes.change(edit router, "POST /tracks/:id/nights/:night/issue", issue)
}

fn tonight(now: Moment) -> Date { settings.Given<Calendar>.get().tonight(now) }

spec fn is_tonight(night: Date) -> Bool {
  any database.now(_) returned now {
    any Calendar.tonight(_, at) returned coming { at == now and coming == night }
  }
}

spec fn is_later(night: Date) -> Bool {
  any Calendar.tonight(_, _) returned coming { coming != night }
}

// The plan goes by the two days around its night's morning, as they were loaded for the track.
spec fn is_plan_for(
  plan: Plan,
  track: Track,
  night: Date,
  previous: [Warning],
  earlier: [Changes],
) -> Bool {
  any loading.days_around(_, _, _) returned days {
    days.are_of(track, night)
      and plan.fits(track, previous, earlier, days.ending.day, days.coming.day)
  }
}

// It also renews the holds of the lists that were loaded for its track and night.
spec fn follows(plan: Plan, track: Track, night: Date, previous: [Warning]) -> Bool {
  any lists.work_issued(_, of_track, of_night) returned earlier {
    of_track == track and of_night == night and is_plan_for(plan, track, night, previous, earlier)
  }
}

// It comes just after the track's last list, and starts from that one's signs.
spec fn is_next_list(number: Int, plan: Plan, track: Track, night: Date) -> Bool {
  any lists.last_issued(_, of_track) returned last {
    of_track == track and number == last.number + 1 and follows(plan, track, night, last.signs)
  }
}

data NextList { number: Int, plan: Plan }

fn plan_tonight(edit tx: Tx, track: Track, night: Date) -> NextList {
  claim if succeeds { is_next_list(result.number, result.plan, track, night) }

  last = lists.last_issued(edit tx, track)
  earlier = lists.work_issued(edit tx, track, night)
  days = loading.days_around(edit tx, track, night)
  NextList {
    number: last.number + 1,
    plan: plan_night(track, last.signs, earlier, days.ending, days.coming),
  }
}

// It starts from the signs that the whole day before its morning requires.
spec fn is_later_plan(plan: Plan, track: Track, night: Date) -> Bool {
  any loading.days_around(_, _, _) returned days {
    days.are_of(track, night) and any plan_night(_, previous, _, _, _) returned _ {
      days.ending.day.requires(previous) and is_plan_for(plan, track, night, previous, [])
    }
  }
}

// This supposes that the night before will have been issued.
fn plan_later_night(edit tx: Tx, track: Track, night: Date) -> Plan {
  claim if succeeds { is_later_plan(result, track, night) }

  days = loading.days_around(edit tx, track, night)
  plan_night(track, days.ending.signs(), [], days.ending, days.coming)
}

data Preview is Json { track_id: Int, night: Date, plan: Plan }

// For tonight, it's what `issue` would give.
spec fn is_preview(plan: Plan, track: Track, night: Date) -> Bool {
  (is_tonight(night) and any lists.last_issued(_, of_track) returned last {
    of_track == track and follows(plan, track, night, last.signs)
  }) or (is_later(night) and is_later_plan(plan, track, night))
}

fn preview(_: SignedIn<Text>, edit tx: Tx, id: Int, night: Date) -> Preview {
  claim if succeeds {
    any tracks.find(_, sought) returned track {
      sought == id and is_preview(result.plan, track, night)
    }
  }

  track = tracks.find(edit tx, id)
  coming = tonight(database.now(edit tx))
  if night.is_before(coming) {
    fail error.conflict("that night is over, so see its issued lists", code: "night_over")
  }

  plan = if night == coming {
    plan_tonight(edit tx, track, night).plan
  } else {
    plan_later_night(edit tx, track, night)
  }

  Preview { track_id: id, night, plan }
}

// A night may be issued again, as after a late approval. The new list only has what's still to do.
fn issue(controller: Controller, edit tx: Tx, id: Int, night: Date, _: NoBody) -> Created<Issued> {
  claim before Tx.insert<Lists, sql.Everyone, Issued>(_, _, list) {
    (list.track_id == id and list.night == night and is_tonight(night))
      and any tracks.find(_, sought) returned track {
        sought == id and is_next_list(list.number, list.plan.value, track, night)
      }
  }

  // The crew is given the list that's kept, and nothing else is written.
  claim if succeeds {
    any Tx.insert<Lists, sql.Everyone, Issued>(_, _, list) returned _ { list == result.value }
  }

  claim Tx.insert.calls.size <= 1
  claim never uses Db.write except [Tx.insert]

  track = tracks.find(edit tx, id)
  now = database.now(edit tx)
  if night != tonight(now) {
    fail error.conflict("only the night that ends next can be issued", code: "not_tonight")
  }

  NextList { number, plan } = plan_tonight(edit tx, track, night)
  issued = Issued {
    track_id: id,
    number,
    night,
    issued_by: controller.id,
    issued_at: now,
    plan: AsText(plan),
  }

  tx.insert(access.lists_to_issue(controller), issued)
  Created(issued)
}
