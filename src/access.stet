// Who is calling, and which tables they may reach.

import error
import json { Json }
import keys
import sql { Row }
import server/auth
import server/http { SignedIn, Staff }
import server/tables
import server/verbs

// ## Callers

// In order of rank, since the library knows a role by its number.
pub type Role = member | chair | clerk
pub Role is Json
pub Role is Row

pub type Clerk = Staff<Text>

pub check ChairOrClerk {}

pub ChairOrClerk is verbs.Caller<Text> {
  checks = ["chair or clerk"]
  role = Int(Role.chair)

  fn admit(take _by: SignedIn<Text>, _given: (), edit _tx: verbs.NoDatabase) -> ChairOrClerk {
    ChairOrClerk {}
  }
}

// Someone who may submit proposals. The chair is a member of the council, and a clerk isn't.
pub check Mover { pub readonly id: Int }

pub Mover is verbs.Caller<Text> {
  checks = ["not a clerk"]

  fn admit(take by: SignedIn<Text>, _given: (), edit _tx: verbs.NoDatabase) -> Mover {
    if by.role == Int(Role.clerk) {
      fail error.forbidden("only the council's members submit proposals")
    }

    Mover { id: account_id(by) }
  }
}

pub fn check_may_withdraw(caller: SignedIn<Text>, mover: Int) {
  if account_id(caller) != mover and caller.role != Int(Role.clerk) {
    fail error.forbidden("only its mover or a clerk may withdraw a proposal")
  }
}

pub fn account_id(caller: SignedIn<Text>) -> Int {
  caller.id.to_int() else panic("sign_in gives an account's id")
}

// The first migration adds this account, which is a clerk's.
const admin_id: Str = "1"

data TokenOwner is Row { id: Int, role: Role }

// The admin's token is a setting. Every other is stored, as its hash.
pub fn sign_in(request: http.SignInRequest, admin_token: keys.Key) -> auth.SignIn<Text> {
  proof = auth.verify_key("ADMIN_TOKEN", request.bearer(), admin_token) catch e {
    return auth.key_unavailable(e)
  }

  if proof is not none {
    return auth.by_proof_lookup(proof, _ => :found(copy admin_id, Int(Role.clerk)))
  }

  auth.by_hash(request.bearer(), hash => {
    owner = Accounts.whole().find_by_token<TokenOwner>("token_hash", hash) else return :unknown
    :found("{owner.id}", Int(owner.role))
  })
}

// ## Tables
// The service is for one council, so no row has an owner.

pub type Accounts {}

Accounts is tables.Shared {
  name = "account"
  fixed = ["name", "role"]
}

pub fn accounts(_: Clerk) -> sql.Writable<Accounts, sql.Everyone> { Accounts.rows() }

pub data AccountName is Row { id: Int, name: Text }

pub fn account_names() -> sql.Rows<AccountName> { "select id, name from {Accounts.rows()}" }

pub type Meetings {}
Meetings is tables.Shared { name = "meeting" }

pub fn meetings() -> sql.Writable<Meetings, sql.Everyone> { Meetings.rows() }

pub type Proposals {}
Proposals is tables.Shared { name = "proposal" }

pub fn proposals() -> sql.Writable<Proposals, sql.Everyone> { Proposals.rows() }

pub type Changes {}
Changes is tables.Shared { name = "clause_change" }

pub fn changes() -> sql.Writable<Changes, sql.Everyone> { Changes.rows() }

pub type Minutes {}
Minutes is tables.Shared { name = "minute" }

pub fn minutes() -> sql.Writable<Minutes, sql.Everyone> { Minutes.rows() }

pub type Fates {}
Fates is tables.Shared { name = "fate" }

pub fn fates() -> sql.Writable<Fates, sql.Everyone> { Fates.rows() }
