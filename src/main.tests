// These tests run the real server beside an empty database, on a simulated network and clock.
import json
import keys { FakeKeys }
import tasks
import server/db { Schema }
import server/scenarios {
  Reply, TestClient, anonymous, as_user, becomes_true, day, kill, start, wait,
}
import server/test_db

with scenarios

const admin_token: Str = "the admin's token for tests"

// The test database accepts any client, so its password is empty.
with Keys, KeyChecks =
  FakeKeys.with_keys([("DATABASE_URL", "".bytes), ("ADMIN_TOKEN", admin_token.bytes)])

fn with_server(scene: fn()) { test_db.run(main, database.Migrations.steps, scene) }

fn with_token(name: Str, token: Str) -> TestClient {
  as_user(name).with_header("authorization", "Bearer {token}")
}

fn clerk() -> TestClient { with_token("admin", admin_token) }

fn add_account(name: Str, role: Str = "member") -> TestClient {
  body = json.object().text("name", name).text("role", role).finish()
  id = clerk().post("/accounts", body).int_at("id")
  with_token(name, clerk().post("/accounts/{id}/token", "").text_at("token"))
}

test "only a clerk hands out tokens, and a replaced or revoked one stops working" {
  with_server(() => {
    (deputy, chair) = (add_account("Di", "clerk"), add_account("Cy", "chair"))
    expect deputy.get("/accounts").text_at("items.2.role") == "chair"
    expect chair.get("/accounts").status() == 403
    expect chair.post("/accounts/2/token", "").status() == 403
    expect chair.delete("/accounts/2/token").status() == 403
    expect chair.post("/accounts", `{"name":"Ed","role":"clerk"}`).status() == 403

    renewed = with_token("Di", clerk().post("/accounts/2/token", "").text_at("token"))
    expect deputy.get("/accounts").status() == 401 and renewed.get("/accounts").status() == 200
    expect clerk().delete("/accounts/2/token").status() == 204
    expect renewed.get("/accounts").status() == 401
  })
}

test "only a clerk adds a meeting" {
  with_server(() => {
    expect anonymous().post("/meetings", `{"title":"March"}`).status() == 401
    expect add_account("Cy", "chair").post("/meetings", `{"title":"March"}`).status() == 403
    expect clerk().post("/meetings", `{"title":"March"}`).int_at("id") == 1
    expect clerk().post("/meetings", `{"title":" "}`).status() == 400
  })
}

test "anyone can list the meetings, newest first, with the rule that each follows" {
  with_server(() => {
    _ = clerk().post("/meetings", `{"title":"March"}`)
    _ = clerk().post("/meetings", `{"title":"April","amendment_order":"by_clause"}`)
    expect clerk().post("/meetings", `{"title":"May","amendment_order":"by_lot"}`).status() == 400
    expect anonymous().get("/meetings").json_at("items.0")
      == `{"id":2,"title":"April","amendment_order":"by_clause"}`
    expect anonymous().get("/meetings").text_at("items.1.amendment_order") == "as_submitted"
  })
}
