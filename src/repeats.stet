// A restriction's engineer, or any controller, repeats it for more shifts. Each copy is a row of
// its own, and nothing ties it to the original afterward.
import error
import format { Flat }
import json { Json }
import server/db { Db, Tx }
import server/http { Created }
import server/row
import ./access { EngineerOrController }
import ./database
import ./decisions { Decided }
import ./ground
import ./proposals
import ./restriction { Restriction }
import ./routes
import ./tracks
import ./units { GivenTime }

pub fn add_routes(edit router: http.Router<Text>) {
  routes.change(edit router, "POST /restrictions/:id/repeat", repeat)
}

data Shift is Json { starts_at: GivenTime, ends_at: GivenTime? = none }
type Shifts = List<Shift> where 1 <= it.size <= 31, "must have 1 to 31 shifts"
data Repeat is Json { shifts: Shifts }

data Copies is Json { restrictions: List<Decided> }

spec fn may_repeat(caller: EngineerOrController, original: Restriction) -> Bool {
  original.status is :proposed | :approved and match caller {
    :engineer(engineer) => engineer.id == original.proposed_by
    :controller(_) => true
  }
}

fn repeat(
  caller: EngineerOrController,
  edit tx: Tx,
  id: Int,
  body: http.Later<Repeat>,
) -> Created<Copies> {
  // Nothing is stored until the caller, the original, every shift and the room for them all pass.
  claim before add_copy(_, by, source, _, when) {
    may_repeat(by, source) and any http.Later<Repeat>.read(_) returned sent {
      (every one in sent.shifts {
        one.ends_at is not some(end) or (one.starts_at < end and when < end)
      })
        and any proposals.check_room(_, track_id, _, adding) returned _ {
          track_id == source.track_id and adding == sent.shifts.size
        }
    }
  }

  claim before add_copy(_, by, _, _, when) {
    by == caller and any database.now(_) returned now { now == when }
  }

  claim never uses Db.write except [add_copy]

  // What's unwarned is only looked up once the last copy is stored.
  claim before add_copy { describe never called }

  // It's looked up on the original's track.
  claim before describe(_, of_track, _) {
    any proposals.check_room(_, track_id, _, _) returned _ { track_id == of_track }
  }

  original = error.found(tx.find<Restriction>(access.restrictions(), id))
  if caller is :engineer(engineer) and engineer.id != original.proposed_by {
    fail error.forbidden("only its engineer or a controller may repeat a restriction")
  }

  shifts = body.read().shifts
  if original.status is not :proposed | :approved {
    fail error.conflict("the restriction is {original.status}", code: "wrong_status")
  }

  now = database.now(edit tx)
  for shift in shifts { proposals.check_times(shift.starts_at, shift.ends_at, now) }
  proposals.check_room(edit tx, original.track_id, now, adding: shifts.size)

  copies = shifts.map(shift => add_copy(edit tx, caller, original, shift, now))
  Created(Copies { restrictions: describe(edit tx, original.track_id, copies) })
}

fn add_copy(
  edit tx: Tx,
  caller: EngineerOrController,
  original: Restriction,
  shift: Shift,
  now: Moment,
) -> Restriction {
  claim Tx.execute_one.calls.size <= 1
  claim never uses Db.write except [Tx.execute_one]

  rows = match caller {
    :engineer(engineer) => access.own_proposals(engineer)
    :controller(controller) => access.restrictions_to_decide(controller)
  }

  new = copy_of(original, shift, caller, now)
  row.required(tx.execute_one<Restriction>("""
    insert into {rows} (track_id, direction, from_m, to_m, speed, starts_at, ends_at, job, status,
      proposed_by, approved_by, approved_at)
    values ({new.track_id}, {new.direction}, {new.from_m}, {new.to_m}, {new.speed}, {new.starts_at},
      {new.ends_at}, {new.job}, {new.status}, {new.proposed_by}, {new.approved_by}, {new.approved_at})
    returning *
    """))
}

// Returns a copy as it's to be stored, apart from the id that the database gives it.
fn copy_of(
  original: Restriction,
  shift: Shift,
  caller: EngineerOrController,
  now: Moment,
) -> Restriction {
  claim result.starts_at == shift.starts_at and result.ends_at == shift.ends_at
  claim original == Restriction {
    ..result,
    starts_at: original.starts_at,
    ends_at: original.ends_at,
    status: original.status,
    approved_by: original.approved_by,
    approved_at: original.approved_at,
  }

  claim if original.status == :approved and caller is :controller(controller) {
    result.status == :approved and result.approved_by == controller.id and result.approved_at == now
  } else {
    result.status == :proposed
  }

  // No engineer slows a train, nor does work that was never agreed, and no past moment changes.
  claim every at: Moment {
    if result.is_in_force(at) {
      caller is :controller(_) and original.status == :approved and now <= at
    }
  }

  moved = Restriction { ..original, starts_at: shift.starts_at, ends_at: shift.ends_at }

  // Only a controller puts a restriction in force, so an engineer's copies always wait for one.
  if original.status == :approved and caller is :controller(controller) {
    Restriction { ..moved, approved_by: controller.id, approved_at: now }
  } else {
    Restriction { ..moved, status: :proposed, approved_by: none, approved_at: none }
  }
}

// An approved copy names what's unwarned at the moment that its approval would look at.
spec fn describes(reply: Decided, added: Restriction, track_id: Int) -> Bool {
  reply.restriction.value == added and match added.approved_at {
    some(when) => names_unwarned(reply, track_id, max(added.starts_at, when))
    none => reply.unwarned is none
  }
}

spec fn names_unwarned(reply: Decided, track_id: Int, at: Moment) -> Bool {
  any tracks.find(_, sought) returned track {
    sought == track_id and any ground.survey_each(_, _, _) returned surveys {
      surveys.get(at) is some(found)
        and found.was_made_for(track, at)
        and reply.unwarned == found.unwarned
    }
  }
}

// Call this once all of the copies are stored, so that they all count.
fn describe(edit tx: Tx, track_id: Int, copies: [Restriction]) -> List<Decided> {
  claim if succeeds {
    result.size == copies.size
      and every i, reply in result { describes(reply, copies[i], track_id) }
  }

  starts = copies.filter_map(added => added.in_force_from())
  if starts.is_empty() {
    return copies.map(added => Decided { restriction: Flat(added), unwarned: none })
  }

  track = tracks.find(edit tx, track_id)
  surveys = ground.survey_each(edit tx, track, starts)
  copies.map(added => Decided {
    restriction: Flat(added),
    unwarned: added.in_force_from().map(at => surveys[at].unwarned),
  })
}
