// Who is calling, and which tables they may reach.

import error
import json { Json }
import keys
import sql { Row }
import server/auth
import server/db { Tx }
import server/http { SignedIn, Staff }
import server/tables
import server/verbs

// ## Callers

// In order of rank, since the library knows a role by its number.
pub type Role = member | chair | clerk
pub Role is Json
pub Role is Row

// Who signed in. There's no hash if they used ADMIN_TOKEN.
pub type Bearer { pub readonly account: Int, token_hash: [u8; 32]? }

// Fails if the caller's token has been revoked or replaced since they signed in. Otherwise it locks
// their account, so that a revocation waits for this transaction to end.
pub fn hold_token(edit tx: Tx, bearer: Bearer) {
  hash = bearer.token_hash else return
  held = tx.one<Int>("""
    select id from {Accounts.rows()} where id = {bearer.account} and token_hash = {hash}
    for no key update
    """)
  if held is none {
    fail error.new(401, "the token has been revoked or replaced")
  }
}

pub type Clerk = Staff<Bearer>

pub fn bearer_of(clerk: Clerk) -> Bearer { http.caller_of_staff(clerk).id }

pub check ChairOrClerk { pub readonly bearer: Bearer }

pub ChairOrClerk is verbs.Caller<Bearer> {
  checks = ["chair or clerk"]
  role = Int(Role.chair)

  fn admit(take by: SignedIn<Bearer>, _given: (), edit _tx: verbs.NoDatabase) -> ChairOrClerk {
    ChairOrClerk { bearer: by.id }
  }
}

// Someone who may submit proposals. The chair is a member of the council, and a clerk isn't.
pub check Mover { pub readonly bearer: Bearer }

pub Mover is verbs.Caller<Bearer> {
  checks = ["not a clerk"]

  fn admit(take by: SignedIn<Bearer>, _given: (), edit _tx: verbs.NoDatabase) -> Mover {
    if by.role == Int(Role.clerk) {
      fail error.forbidden("only the council's members submit proposals")
    }

    Mover { bearer: by.id }
  }
}

pub fn check_may_withdraw(caller: SignedIn<Bearer>, mover: Int) {
  if caller.id.account != mover and caller.role != Int(Role.clerk) {
    fail error.forbidden("only its mover or a clerk may withdraw a proposal")
  }
}

// The first migration adds this account, which is a clerk's. Its only token is ADMIN_TOKEN.
pub const admin_id = 1

data TokenOwner is Row { id: Int, role: Role }

// The admin's token is a setting. Every other is stored, as its hash.
pub fn sign_in(request: http.SignInRequest, admin_token: keys.Key) -> auth.SignIn<Bearer> {
  proof = auth.verify_key("ADMIN_TOKEN", request.bearer(), admin_token) catch e {
    return auth.key_unavailable(e)
  }

  if proof is not none {
    admin = Bearer { account: admin_id, token_hash: none }
    return auth.by_proof_lookup_with_id(proof, _ => :found(admin, Int(Role.clerk)), id_of)
  }

  auth.by_hash_with_id(request.bearer(), find_bearer, id_of)
}

fn find_bearer(hash: [u8; 32]) -> auth.LookupResult<Bearer> {
  owner = Accounts.whole().find_by_token<TokenOwner>("token_hash", hash) else return :unknown
  :found(Bearer { account: owner.id, token_hash: hash }, Int(owner.role))
}

fn id_of(bearer: Bearer) -> Text { "{bearer.account}" }

// ## Tables
// The service is for one council, so no row has an owner.

pub type Accounts {}

Accounts is tables.Shared {
  name = "account"
  fixed = ["name", "role"]
}

pub fn accounts(_: Clerk) -> sql.Writable<Accounts, sql.Everyone> { Accounts.rows() }

pub data AccountName is Row { id: Int, name: Text }

pub fn account_names() -> sql.Rows<AccountName> { "select id, name from {Accounts.rows()}" }

pub type Meetings {}
Meetings is tables.Shared { name = "meeting" }

pub fn meetings() -> sql.Writable<Meetings, sql.Everyone> { Meetings.rows() }

pub type Proposals {}
Proposals is tables.Shared { name = "proposal" }

pub fn proposals() -> sql.Writable<Proposals, sql.Everyone> { Proposals.rows() }

pub type Changes {}
Changes is tables.Shared { name = "clause_change" }

pub fn changes() -> sql.Writable<Changes, sql.Everyone> { Changes.rows() }

pub type Minutes {}
Minutes is tables.Shared { name = "minute" }

pub fn minutes() -> sql.Writable<Minutes, sql.Everyone> { Minutes.rows() }

pub type Fates {}
Fates is tables.Shared { name = "fate" }

pub fn fates() -> sql.Writable<Fates, sql.Everyone> { Fates.rows() }

pub type Annulments {}
Annulments is tables.Shared { name = "annulment" }

pub fn annulments() -> sql.Writable<Annulments, sql.Everyone> { Annulments.rows() }

// This table was named before an annulled vote could use up a putting too.
pub type UsedPuttings {}
UsedPuttings is tables.Shared { name = "taken_back" }

pub fn used_puttings() -> sql.Writable<UsedPuttings, sql.Everyone> { UsedPuttings.rows() }
