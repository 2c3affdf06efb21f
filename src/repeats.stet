// A restriction's engineer, or any controller, repeats it for more shifts. Each copy is a row of
// its own, and nothing ties it to the original afterward.
import error
import json { Json }
import server/db { Tx }
import server/http { Created }
import server/row
import server/verbs { Verbs }
import ./access { EngineerOrController }
import ./database
import ./proposals
import ./restriction { Restriction }
import ./units { GivenTime }

pub fn add_routes(edit router: http.Router<Text>) {
  router.change("POST /restrictions/:id/repeat", repeat)
}

data Shift is Json { starts_at: GivenTime, ends_at: GivenTime? = none }
type Shifts = List<Shift> where 1 <= it.size <= 31, "must have 1 to 31 shifts"
data Repeat is Json { shifts: Shifts }

data Copies is Json { restrictions: List<Restriction> }

fn repeat(
  caller: EngineerOrController,
  edit tx: Tx,
  id: Int,
  body: http.Later<Repeat>,
) -> Created<Copies> {
  original = error.found(tx.find<Restriction>(access.restrictions(), id))
  if caller is :engineer(engineer) and engineer.id != original.proposed_by {
    fail error.forbidden("only its engineer or a controller may repeat a restriction")
  }

  shifts = body.read().shifts
  if original.status is not :proposed {
    fail error.conflict("the restriction is {original.status}", code: "wrong_status")
  }

  now = database.now(edit tx)
  for shift in shifts { proposals.check_times(shift.starts_at, shift.ends_at, now) }
  proposals.check_room(edit tx, original.track_id, now, adding: shifts.size)

  Created(Copies { restrictions: shifts.map(shift => add_copy(edit tx, caller, original, shift)) })
}

fn add_copy(
  edit tx: Tx,
  caller: EngineerOrController,
  original: Restriction,
  shift: Shift,
) -> Restriction {
  rows = match caller {
    :engineer(engineer) => access.own_proposals(engineer)
    :controller(controller) => access.restrictions_to_decide(controller)
  }

  row.required(tx.execute_one<Restriction>("""
    insert into {rows}
      (track_id, direction, from_m, to_m, speed, job, proposed_by, starts_at, ends_at)
    values ({original.track_id}, {original.direction}, {original.from_m}, {original.to_m},
      {original.speed}, {original.job}, {original.proposed_by}, {shift.starts_at}, {shift.ends_at})
    returning *
    """))
}
