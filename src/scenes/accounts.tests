// Accounts and their tokens.
import sql
import tasks
import server/db
import server/scenarios { Reply }
import server/test_db
import ../access { Role }
import ../main { with_server }
import ./helpers { add_account, clerk, park, put, record, start_meeting, statuses, with_token }

with main

// Locks the rows that `lock` selects for a second, as a slow request would. Meanwhile it sends two
// requests, one just after the other, and returns their replies.
fn while_locked(lock: sql.Statement<Int>, send: fn(Int) -> Reply) -> List<Reply> {
  replies = tasks.map_index(3, at => {
    if at < 2 {
      _ = tasks.sleep(100ms * (at + 1))
      return some(send(at))
    }

    with db.Pool = db.new_pool(), db.Db = test_db.of_scene() {
      db.transaction_no_retry(tx => {
        _ = tx.all<Int>(lock)
        _ = tasks.sleep(1s)
      })
    }

    none
  })

  replies.filter_map(reply => copy reply)
}

test "only a clerk hands out tokens, and a replaced or revoked one stops working" {
  with_server(() => {
    (deputy, chair) = (add_account("Di", "clerk"), add_account("Cy", "chair"))
    expect deputy.get("/accounts").text_at("items.2.role") == "chair"
    expect chair.get("/accounts").status() == 403
    expect chair.post("/accounts/2/token", "").status() == 403
    expect chair.delete("/accounts/2/token").status() == 403
    expect chair.post("/accounts", `{"name":"Ed","role":"clerk"}`).status() == 403

    renewed = with_token("Di", clerk().post("/accounts/2/token", "").text_at("token"))
    expect deputy.get("/accounts").status() == 401 and renewed.get("/accounts").status() == 200
    expect clerk().delete("/accounts/2/token").status() == 204
    expect renewed.get("/accounts").status() == 401
  })
}

test "an account's token stops working exactly if revoking or replacing it is reported as done" {
  with_server(() => {
    holders = [clerk()] + Role.all.map(role => add_account("A {role.name}", role.name))
    at = each(0..holders.size)
    path = "/accounts/{at + 1}/token"
    reply = if each(true, false) { clerk().delete(path) } else { clerk().post(path, "") }
    for other, holder in holders {
      is_refused = holder.get("/meetings/1/order").status() == 401
      expect is_refused == (other == at and reply.status() < 300)
    }
  })
}

test "a clerk is told that ADMIN_TOKEN can't be revoked or replaced by a request" {
  with_server(() => {
    deputy = add_account("Di", "clerk")
    for reply in [deputy.delete("/accounts/1/token"), deputy.post("/accounts/1/token", "")] {
      expect reply.status() == 409 and reply.text_at("code") == "token_is_a_setting"
    }
  })
}

test "a revocation that reuses its key revokes nothing" {
  with_server(() => {
    ann = add_account("Ann")
    keyed = clerk().with_header("idempotency-key", "revoke 2")
    expect keyed.delete("/accounts/2/token").status() == 204
    renewed = with_token("Ann", clerk().post("/accounts/2/token", "").text_at("token"))
    expect keyed.delete("/accounts/2/token").status() == 204

    _ = clerk().post("/meetings", `{"title":"March"}`)
    expect ann.get("/meetings/1/order").status() == 401
    expect renewed.get("/meetings/1/order").status() == 200
  })
}

// ## Revoking a token while it's in use

test "a clerk can't outrun a revocation by asking for a new token" {
  with_server(() => {
    deputy = add_account("Di", "clerk")
    replies = while_locked("select id from account where id = 2 for update", at => {
      if at == 0 {
        clerk().delete("/accounts/2/token")
      } else {
        deputy.post("/accounts/2/token", "")
      }
    })

    expect replies.map(reply => reply.status()) == [204, 401]
  })
}

test "no result is recorded with a token once its revocation has been answered" {
  with_server(() => {
    deputy = add_account("Di", "clerk")
    _ = start_meeting([park])
    _ = put(clerk(), 1)
    replies = while_locked("select id from meeting for update", at => {
      if at == 0 { return record(deputy, 1, "carried") }
      expect clerk().delete("/accounts/2/token").status() == 204
      clerk().get("/meetings/1/proposals")
    })

    expect replies[1].text_at("proposals.0.status") == statuses()
  })
}
