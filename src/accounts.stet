// Clerks add accounts, and hand out their tokens.
import error
import json { Json }
import sql { Row }
import server/auth
import server/db { Page, Tx }
import server/http { Created }
import server/owned
import server/row
import server/verbs { Verbs }
import ./access { Bearer, Clerk, Role }

pub fn add_routes(edit router: http.Router<Bearer>) {
  router.read("GET /accounts", list_accounts)
  router.change("POST /accounts", add_account)
  router.change("DELETE /accounts/:id/token", revoke_token)

  // A token is never stored, so a retry can't be sent the same one. It gets a new one.
  router.change("POST /accounts/:id/token", replace_token, key: :ignored)
}

data Account is Json, Row { id: Int, name: Text, role: Role }

fn list_accounts(clerk: Clerk, paging: owned.Wanted<100>) -> Page<Account> {
  db.page<Account>(access.accounts(clerk), "id", paging.page())
}

type Name = Text where not it.is_blank() and it.char_count() <= 100, "must have 1 to 100 characters"

data NewAccount is Json { name: Name, role: Role }
data Added is Json, Row { id: Int }

fn add_account(clerk: Clerk, edit tx: Tx, new: NewAccount) -> Created<Added> {
  access.hold_token(edit tx, access.bearer_of(clerk))
  Created(
    row.required(
      tx.execute_one<Added>(
        "insert into {access.accounts(clerk)} (name, role) values ({new.name}, {new.role}) returning id"
      )
    )
  )
}

// The account's last token stops working.
fn replace_token(clerk: Clerk, edit tx: Tx, id: Int) -> http.Response {
  access.hold_token(edit tx, access.bearer_of(clerk))
  check_token_is_stored(id)
  token = auth.new_token()
  tx.must_change("update {access.accounts(clerk)} set token_hash = {token.hash} where id = {id}")
  http.json_with_token(201, "token", token)
}

// The account stays, since the record names whoever moved each proposal.
fn revoke_token(clerk: Clerk, edit tx: Tx, id: Int) {
  access.hold_token(edit tx, access.bearer_of(clerk))
  check_token_is_stored(id)
  tx.must_change("update {access.accounts(clerk)} set token_hash = null where id = {id}")
}

fn check_token_is_stored(id: Int) {
  if id == access.admin_id {
    fail error.conflict(
      "this account's token is ADMIN_TOKEN, so change that setting and restart the server",
      code: "token_is_a_setting",
    )
  }
}
