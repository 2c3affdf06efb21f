// A controller approves or rejects a proposal, unless its engineer withdraws it first. Once it's
// approved, only a controller's lifting ends it early.
import error
import server/db { Tx }
import server/http
import server/row
import server/verbs { Verbs }
import ./access { Controller, Engineer }
import ./database
import ./restriction { Restriction, Status }

pub fn add_routes(edit router: http.Router<Text>) {
  router.change("POST /restrictions/:id/approve", approve)
  router.change("POST /restrictions/:id/reject", reject)
  router.change("POST /restrictions/:id/withdraw", withdraw)
  router.change("POST /restrictions/:id/lift", lift)
}

fn approve(controller: Controller, edit tx: Tx, id: Int) -> Restriction {
  now = database.now(edit tx)
  refuse_if_ended(find_with_status(edit tx, id, :proposed), now)
  row.required(tx.execute_one<Restriction>("""
    update {access.restrictions_to_decide(controller)}
    set status = 'approved', approved_by = {controller.id}, approved_at = {now}
    where id = {id} returning *
    """))
}

fn reject(controller: Controller, edit tx: Tx, id: Int) -> Restriction {
  now = database.now(edit tx)
  _ = find_with_status(edit tx, id, :proposed)
  row.required(tx.execute_one<Restriction>("""
    update {access.restrictions_to_decide(controller)}
    set status = 'rejected', closed_by = {controller.id}, closed_at = {now}
    where id = {id} returning *
    """))
}

fn withdraw(engineer: Engineer, edit tx: Tx, id: Int) -> Restriction {
  now = database.now(edit tx)
  if find_with_status(edit tx, id, :proposed).proposed_by != engineer.id {
    fail error.forbidden("only its engineer may withdraw a proposal")
  }

  row.required(tx.execute_one<Restriction>("""
    update {access.own_proposals(engineer)}
    set status = 'withdrawn', closed_by = {engineer.id}, closed_at = {now}
    where id = {id} returning *
    """))
}

// This only marks the one restriction. No profile is stored, so there's none to repair.
fn lift(controller: Controller, edit tx: Tx, id: Int) -> Restriction {
  now = database.now(edit tx)
  refuse_if_ended(find_with_status(edit tx, id, :approved), now)
  row.required(tx.execute_one<Restriction>("""
    update {access.restrictions_to_decide(controller)}
    set status = 'lifted', closed_by = {controller.id}, closed_at = {now}
    where id = {id} returning *
    """))
}

fn find_with_status(edit tx: Tx, id: Int, needed: Status) -> Restriction {
  found = error.found(tx.find<Restriction>(access.restrictions(), id))
  if found.status != needed {
    fail error.conflict("the restriction is {found.status}", code: "wrong_status")
  }

  found
}

fn refuse_if_ended(found: Restriction, now: Moment) {
  if found.ends_at is some(end) and end <= now {
    fail error.conflict("the restriction's dates have passed", code: "already_over")
  }
}
