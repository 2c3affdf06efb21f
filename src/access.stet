// Who is calling, and which rows they may reach. A statement takes each table from one of these
// functions, and one that allows a write takes the caller who may make it.

import error
import json { Json }
import keys
import sql { Row }
import server/auth
import server/http { SignedIn, Staff }
import server/row_ids { Id }
import server/tables
import server/verbs

// ## Callers
// Every account may read all but the accounts. The roles don't include one another, so nobody
// approves their own proposal, and an admin only manages accounts.

// The library knows a role by its number, and its `Staff` are the last of these.
pub type Role = crew | engineer | controller | admin
pub Role is Json
pub Role is Row

// The first migration adds this account, which is an admin.
const admin_id: Str = "1"

data TokenOwner is Row { id: Int, role: Role }

// The admin's token is a setting. Every other is stored, as its hash.
pub fn sign_in(request: http.SignInRequest, admin_token: keys.Key) -> auth.SignIn<Text> {
  proof = auth.verify_key("ADMIN_TOKEN", request.bearer(), admin_token) catch e {
    return auth.key_unavailable(e)
  }

  if proof is not none {
    return auth.by_proof_lookup(proof, _ => :found(copy admin_id, Int(Role.admin)))
  }

  auth.by_hash(request.bearer(), hash => {
    owner = Accounts.whole().find_by_token<TokenOwner>("token_hash", hash) else return :unknown
    :found("{owner.id}", Int(owner.role))
  })
}

pub check Engineer { pub readonly id: Int }

pub Engineer is verbs.Caller<Text> {
  checks = ["engineer"]
  fn admit(take by: SignedIn<Text>, _given: (), edit _tx: verbs.NoDatabase) -> Engineer {
    claim if succeeds { by.role == Int(Role.engineer) }

    Engineer { id: id_if_role(by, :engineer) }
  }
}

pub check Controller { pub readonly id: Int }

pub Controller is verbs.Caller<Text> {
  checks = ["controller"]
  fn admit(take by: SignedIn<Text>, _given: (), edit _tx: verbs.NoDatabase) -> Controller {
    claim if succeeds { by.role == Int(Role.controller) }

    Controller { id: id_if_role(by, :controller) }
  }
}

pub type EngineerOrController = engineer(Engineer) | controller(Controller)

pub EngineerOrController is verbs.Caller<Text> {
  checks = ["engineer or controller"]
  fn admit(take by: SignedIn<Text>, _given: (), edit tx: verbs.NoDatabase) -> EngineerOrController {
    claim if succeeds {
      by.role == Int(if result is :engineer(_) { Role.engineer } else { Role.controller })
    }

    if by.role == Int(Role.engineer) { return :engineer(Engineer.admit(by, (), edit tx)) }
    :controller(Controller.admit(by, (), edit tx))
  }
}

fn id_if_role(caller: SignedIn<Text>, role: Role) -> Int {
  if caller.role != Int(role) { fail error.forbidden("your role may not do that") }
  caller.id.to_int() else panic("sign_in only gives ids that are numbers")
}

// ## Tables

pub type Accounts {}

Accounts is tables.OfMember {
  name = "account"
  member_column = "id"
}

pub fn accounts_for_staff(staff: Staff<Text>) -> sql.Writable<Accounts, sql.Everyone> {
  Accounts.whole().for_staff(staff)
}

pub type Tracks {}
Tracks is tables.Shared { name = "track" }

pub Tracks is row_ids.Table {
  Key = Int
  fn column() -> row_ids.Column { Tracks.whole().ids_in("id") }
}

pub fn tracks() -> sql.Rows<Tracks> { Tracks.rows().read_only() }
pub fn tracks_to_change(_: Controller) -> sql.Writable<Tracks, sql.Everyone> { Tracks.rows() }

pub type Restrictions {}

Restrictions is tables.Shared { name = "restriction" }

pub Restrictions is row_ids.Table {
  Key = Int
  fn column() -> row_ids.Column { Restrictions.whole().ids_in("id") }
}

pub fn restrictions() -> sql.Rows<Restrictions> { Restrictions.rows().read_only() }

// An engineer can only write their own restrictions, and can't leave one approved.
pub fn own_proposals(engineer: Engineer) -> sql.Writable<Restrictions, sql.Everyone> {
  Restrictions.rows().restrict_to("proposed_by = {engineer.id} and approved_at is null")
}

pub fn restrictions_to_decide(_: Controller) -> sql.Writable<Restrictions, sql.Everyone> {
  Restrictions.rows()
}

pub type BrakingRows {}
BrakingRows is tables.Shared { name = "braking" }

pub fn braking() -> sql.Rows<BrakingRows> { BrakingRows.rows().read_only() }

pub fn braking_to_change(_: Controller) -> sql.Writable<BrakingRows, sql.Everyone> {
  BrakingRows.rows()
}

pub type Lists {}
Lists is tables.Shared { name = "sign_list" }

pub fn lists() -> sql.Rows<Lists> { Lists.rows().read_only() }
pub fn lists_to_issue(_: Controller) -> sql.Writable<Lists, sql.Everyone> { Lists.rows() }
