// A controller approves or rejects a proposal, unless its engineer withdraws it first. Once it's
// approved, only a controller's lifting ends it early.
//
// Each decision is saved as one row's record, since a proof can't see which rows an `update`
// reaches.
import error
import format { Flat }
import json { Json }
import sql { Everyone }
import server/db { Db, Tx }
import server/http
import ./access { Controller, Engineer, Restrictions }
import ./database
import ./ground
import ./loading
import ./restriction { Restriction, Status }
import ./routes { NoBody }
import ./signs { Warning }
import ./tracks

pub fn add_routes(edit router: http.Router<Text>) {
  routes.change(edit router, "POST /restrictions/:id/approve", approve)
  routes.change(edit router, "POST /restrictions/:id/reject", reject)
  routes.change(edit router, "POST /restrictions/:id/withdraw", withdraw)
  routes.change(edit router, "POST /restrictions/:id/lift", lift)
}

// The restriction's own fields, and beside them what's unwarned on its track at one moment. That's
// only left out for a copy that's still a proposal.
pub data Decided is Json { restriction: Flat<Restriction>, unwarned: List<Warning>? }

// It names what the signs route would, for its restriction's track and this moment.
spec fn Decided.is_as_of(self, at: Moment) -> Bool {
  any tracks.find(_, sought) returned track {
    sought == @restriction.value.track_id and any ground.survey(_, _, _) returned found {
      found.is_of(track, at) and @unwarned == found.unwarned
    }
  }
}

// Call this once the decision is saved, so that it counts.
fn with_unwarned(edit tx: Tx, restriction: Restriction, at: Moment) -> Decided {
  claim if succeeds {
    result.restriction.value == restriction and result.is_as_of(at)
  }

  track = tracks.find(edit tx, restriction.track_id)
  Decided { restriction: Flat(restriction), unwarned: ground.survey(edit tx, track, at).unwarned }
}

fn approve(controller: Controller, edit tx: Tx, id: Int, _: NoBody) -> Decided {
  claim before Tx.save<Restrictions, Everyone, Restriction>(_, _, was, saved) {
    was.id.value == id and was.status == :proposed and saved.approved_by == controller.id
  }

  claim Tx.save.calls.size <= 1
  claim never uses Db.write except [Tx.save]

  // What's unwarned is looked up after the save, for when the restriction comes into force.
  claim before loading.restrictions_during { Tx.save returned _ }
  claim if succeeds {
    any Tx.save<Restrictions, Everyone, Restriction>(_, _, _, saved) returned _ {
      saved == result.restriction.value
        and saved.approved_at is some(approval)
        and result.is_as_of(max(saved.starts_at, approval))
    }
  }

  now = database.now(edit tx)
  found = find_with_status(edit tx, id, :proposed)
  refuse_if_ended(found, now)
  approved = Restriction {
    ..found,
    status: :approved,
    approved_by: controller.id,
    approved_at: now,
  }

  tx.save(access.restrictions_to_decide(controller), found, approved)
  with_unwarned(edit tx, approved, approved.in_force_from() else never)
}

fn reject(controller: Controller, edit tx: Tx, id: Int, _: NoBody) -> Restriction {
  claim before Tx.save<Restrictions, Everyone, Restriction>(_, _, was, saved) {
    was.id.value == id
      and was.status == :proposed
      and saved.approved_at == was.approved_at
      and saved.closed_by == controller.id
  }

  claim Tx.save.calls.size <= 1
  claim never uses Db.write except [Tx.save]

  now = database.now(edit tx)
  found = find_with_status(edit tx, id, :proposed)
  rejected = Restriction { ..found, status: :rejected, closed_by: controller.id, closed_at: now }
  tx.save(access.restrictions_to_decide(controller), found, rejected)
  rejected
}

fn withdraw(engineer: Engineer, edit tx: Tx, id: Int, _: NoBody) -> Restriction {
  claim before Tx.save<Restrictions, Everyone, Restriction>(_, _, was, saved) {
    was.id.value == id
      and was.status == :proposed
      and saved.approved_at == was.approved_at
      and saved.closed_by == engineer.id
  }

  claim Tx.save.calls.size <= 1
  claim never uses Db.write except [Tx.save]

  now = database.now(edit tx)
  found = find_with_status(edit tx, id, :proposed)
  if found.proposed_by != engineer.id {
    fail error.forbidden("only its engineer may withdraw a proposal")
  }

  withdrawn = Restriction { ..found, status: :withdrawn, closed_by: engineer.id, closed_at: now }
  tx.save(access.own_proposals(engineer), found, withdrawn)
  withdrawn
}

// This only marks the one restriction. No profile is stored, so there's none to repair.
fn lift(controller: Controller, edit tx: Tx, id: Int, _: NoBody) -> Decided {
  // Its one write is the edit that `lifting_spares_the_others` is about.
  claim before Tx.save<Restrictions, Everyone, Restriction>(_, _, was, saved) {
    was.id.value == id
      and was.status == :approved
      and any database.now(_) returned now { saved == was.lifted(controller.id, now) }
  }

  claim Tx.save.calls.size <= 1
  claim never uses Db.write except [Tx.save]

  // What's unwarned is looked up after the save, for the moment of the lifting.
  claim before loading.restrictions_during { Tx.save returned _ }
  claim if succeeds {
    any Tx.save<Restrictions, Everyone, Restriction>(_, _, _, saved) returned _ {
      saved == result.restriction.value and saved.closed_at is some(when) and result.is_as_of(when)
    }
  }

  now = database.now(edit tx)
  found = find_with_status(edit tx, id, :approved)
  refuse_if_ended(found, now)
  lifted = found.lifted(controller.id, now)
  tx.save(access.restrictions_to_decide(controller), found, lifted)
  with_unwarned(edit tx, lifted, now)
}

fn find_with_status(edit tx: Tx, id: Int, needed: Status) -> Restriction {
  found = error.found(tx.find<Restriction>(access.restrictions(), id))
  if found.id.value != id {
    panic("the database gave another row than the one asked for")
  }

  if found.status != needed {
    fail error.conflict("the restriction is {found.status}", code: "wrong_status")
  }

  found
}

fn refuse_if_ended(found: Restriction, now: Moment) {
  if found.ends_at is some(end) and end <= now {
    fail error.conflict("the restriction's dates have passed", code: "already_over")
  }
}
