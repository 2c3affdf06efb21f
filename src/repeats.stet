// A restriction's engineer, or any controller, repeats it for more shifts. Each copy is a row of
// its own, and nothing ties it to the original afterward.
import error
import format { Flat }
import json { Json }
import server/db { Tx }
import server/http { Created }
import server/row
import server/verbs { Verbs }
import ./access { EngineerOrController }
import ./database
import ./decisions
import ./proposals
import ./restriction { Restriction }
import ./units { GivenTime }
import ./warnings { Warning }

pub fn add_routes(edit router: http.Router<Text>) {
  router.change("POST /restrictions/:id/repeat", repeat)
}

data Shift is Json { starts_at: GivenTime, ends_at: GivenTime? = none }
type Shifts = List<Shift> where 1 <= it.size <= 31, "must have 1 to 31 shifts"
data Repeat is Json { shifts: Shifts }

// A copy that's only proposed has no `unwarned`.
data Copied is Json { restriction: Flat<Restriction>, unwarned: List<Warning>? }
data Copies is Json { restrictions: List<Copied> }

fn repeat(
  caller: EngineerOrController,
  edit tx: Tx,
  id: Int,
  body: http.Later<Repeat>,
) -> Created<Copies> {
  original = error.found(tx.find<Restriction>(access.restrictions(), id))
  if caller is :engineer(engineer) and engineer.id != original.proposed_by {
    fail error.forbidden("only its engineer or a controller may repeat a restriction")
  }

  shifts = body.read().shifts
  if original.status is not :proposed | :approved {
    fail error.conflict("the restriction is {original.status}", code: "wrong_status")
  }

  now = database.now(edit tx)
  for shift in shifts { proposals.check_times(shift.starts_at, shift.ends_at, now) }
  proposals.check_room(edit tx, original.track_id, now, adding: shifts.size)

  copies = shifts.map(shift => add_copy(edit tx, caller, original, shift, now))
  Created(Copies { restrictions: copies.map(added => describe(edit tx, added)) })
}

fn add_copy(
  edit tx: Tx,
  caller: EngineerOrController,
  original: Restriction,
  shift: Shift,
  now: Moment,
) -> Restriction {
  rows = match caller {
    :engineer(engineer) => access.own_proposals(engineer)
    :controller(controller) => access.restrictions_to_decide(controller)
  }

  new = copy_of(original, shift, caller, now)
  row.required(tx.execute_one<Restriction>("""
    insert into {rows} (track_id, direction, from_m, to_m, speed, starts_at, ends_at, job, status,
      proposed_by, approved_by, approved_at)
    values ({new.track_id}, {new.direction}, {new.from_m}, {new.to_m}, {new.speed}, {new.starts_at},
      {new.ends_at}, {new.job}, {new.status}, {new.proposed_by}, {new.approved_by}, {new.approved_at})
    returning *
    """))
}

// Returns a copy as it's to be stored, apart from the id that the database gives it.
fn copy_of(
  original: Restriction,
  shift: Shift,
  caller: EngineerOrController,
  now: Moment,
) -> Restriction {
  moved = Restriction { ..original, starts_at: shift.starts_at, ends_at: shift.ends_at }

  // Only a controller puts a restriction in force, so an engineer's copies always wait for one.
  if original.status == :approved and caller is :controller(controller) {
    Restriction { ..moved, approved_by: controller.id, approved_at: now }
  } else {
    Restriction { ..moved, status: :proposed, approved_by: none, approved_at: none }
  }
}

// Call this once all of the copies are stored, so that they all count.
fn describe(edit tx: Tx, added: Restriction) -> Copied {
  approval = added.approved_at else return Copied { restriction: Flat(added), unwarned: none }
  decided = decisions.with_unwarned(edit tx, added, max(added.starts_at, approval))
  Copied { restriction: decided.restriction, unwarned: decided.unwarned }
}
