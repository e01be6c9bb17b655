// What the scenes in this folder share. A scene runs the real server, by `with_server` in
// ../main.tests, and calls it as its clients would.
import json
import sql
import server/db
import server/scenarios { Reply, TestClient, anonymous, as_user }
import server/test_db
import ../main { admin_token }

// ## Callers

pub fn with_token(name: Str, token: Str) -> TestClient {
  as_user(name).with_header("authorization", "Bearer {token}")
}

pub fn clerk() -> TestClient { with_token("admin", admin_token) }

pub fn add_account(name: Str, role: Str = "member") -> TestClient {
  body = json.object().text("name", name).text("role", role).finish()
  id = clerk().post("/accounts", body).int_at("id")
  with_token(name, clerk().post("/accounts/{id}/token", "").text_at("token"))
}

// ## Reading a reply

// Its status and its code, such as "409 settled".
pub fn refusal(reply: Reply) -> Text { "{reply.status()} {reply.text_at("code")}" }

// The path of each item of a list in the reply, such as "fell.0" and "fell.1".
pub fn items_of(reply: Reply, list: Str) -> List<Text> {
  List.filled_by(reply.int_at("{list}.size"), at => "{list}.{at}")
}

// That field of each item.
pub fn ints_of(reply: Reply, list: Str, field: Str) -> List<Int> {
  items_of(reply, list).map(item => reply.int_at("{item}.{field}"))
}

pub fn texts_of(reply: Reply, list: Str, field: Str) -> List<Text> {
  items_of(reply, list).map(item => reply.text_at("{item}.{field}"))
}

pub fn fallen(step: Reply) -> List<Int> { ints_of(step, "fell", "proposal") }

pub fn is_built_on(reply: Reply, later: Int) -> Bool {
  refusal(reply) == "409 built_on" and reply.text_at("error").starts_with("step {later} ")
}

// ## Paths and proposals

pub const motions: Str = "/meetings/1/motions"
pub const question: Str = "/meetings/1/question"
pub const steps: Str = "/meetings/1/steps"

pub const public_paths: List<Text> = [
  "/meetings/1",
  "/meetings/1/motions/1",
  "/meetings/1/motions/2",
  "/meetings/1/motions/3",
  "/meetings/1/motions/4",
]

pub const park: Str =
  `{"title":"The park","clauses":["Build a park.","Open it at dawn.","Allow dogs."]}`

pub const budget: Str =
  `{"title":"The park","clauses":["Build a park.","Spend 100.","Open in May."]}`

pub const insult: Str = `{"title":"Insult","clauses":["Rude words."]}`

pub const add_trees: Str = `{"action":"add","clause":"2A","text":"Plant trees."}`
pub const remove_dogs: Str = `{"action":"remove","clause":"3"}`

pub fn replacing(clause: Str, text: Str) -> Text {
  json.object().text("action", "replace").text("clause", clause).text("text", text).finish()
}

// ## Acting in meeting 1

// Starts meeting 1, and returns the member who has submitted these motions to it.
pub fn start_meeting(submitted: [Str], rule: Str = "as_submitted") -> TestClient {
  body = json.object().text("title", "March").text("amendment_order", rule).finish()
  expect clerk().post("/meetings", body).int_at("id") == 1
  ann = add_account("Ann")
  for at, motion in submitted { expect ann.post(motions, motion).int_at("number") == at + 1 }
  ann
}

// Submits a motion with one clause.
pub fn move(member: TestClient, clause: Str, depends_on: [Int] = []) -> Reply {
  body =
    json.object().text("title", "A motion").put("clauses", [clause]).put("depends_on", depends_on)
  member.post(motions, body.finish())
}

// `changes` are JSON objects, with commas between them.
pub fn amend(
  member: TestClient,
  number: Int,
  changes: Str,
  depends_on: [Int] = [],
  conflicts_with: [Int] = [],
  title: Str = "An amendment",
) -> Reply {
  var fields = "\"title\":{json.quote(title)},\"changes\":[{changes}]"
  if not depends_on.is_empty() { fields += ",\"depends_on\":{json.encode(depends_on)}" }
  if not conflicts_with.is_empty() {
    fields += ",\"conflicts_with\":{json.encode(conflicts_with)}"
  }

  member.post("/meetings/1/proposals/{number}/amendments", "\{" + fields + "}")
}

pub fn withdraw(client: TestClient, number: Int) -> Reply {
  client.post("/meetings/1/proposals/{number}/withdrawal", "")
}

// Changes the order of amendments.
pub fn choose(client: TestClient, rule: Str) -> Reply {
  client.put("/meetings/1/rules", json.object().text("amendment_order", rule).finish())
}

pub fn put(client: TestClient, number: Int) -> Reply {
  client.put(question, json.object().int("proposal", number).finish())
}

// `more` is more of the body, such as a tally.
pub fn record(client: TestClient, number: Int, result: Str, more: Str = "") -> Reply {
  client.post("/meetings/1/votes", `{"proposal":` + "{number},\"result\":\"{result}\"{more}" + "}")
}

pub fn record_for(putting: Int, number: Int, result: Str) -> Reply {
  record(clerk(), number, result, ",\"putting\":{putting}")
}

// The clerk puts the question for the first time, and records its result.
pub fn vote(number: Int, result: Str) -> Reply {
  expect put(clerk(), number).status() == 200
  step = record(clerk(), number, result)
  expect step.status() == 201
  step
}

pub fn vote_again(number: Int, result: Str) {
  expect put(clerk(), number).int_at("putting") == 2
  expect record_for(2, number, result).status() == 201
}

pub fn annul(step: Int, client: TestClient = clerk(), reason: Str = "Misheard.") -> Reply {
  client.post("{steps}/{step}/annulment", json.object().text("reason", reason).finish())
}

// Both paths lead to the same mark, but the one for motions takes no amendment.
pub type MarkPath = proposals | motions

pub fn mark(number: Int, path: MarkPath = :proposals, client: TestClient = clerk()) -> Reply {
  client.put("/meetings/1/{path.name}/{number}/withholding", "")
}

pub fn clear_mark(number: Int, path: MarkPath = :proposals, client: TestClient = clerk()) -> Reply {
  client.delete("/meetings/1/{path.name}/{number}/withholding")
}

// ## Looking at meeting 1

// Of each proposal in turn, such as "open carried fell".
pub fn statuses() -> Text {
  texts_of(clerk().get("/meetings/1/proposals"), "proposals", "status").join(" ")
}

pub fn order() -> List<Int> { ints_of(clerk().get("/meetings/1/order"), "votes", "number") }

// The clauses of motion 1, as the public reads them.
pub fn final_words() -> List<Text> {
  texts_of(anonymous().get("{motions}/1"), "final_text", "text")
}

// The numbers of the steps that the public is shown with it.
pub fn history(motion: Int) -> List<Int> {
  ints_of(anonymous().get("{motions}/{motion}"), "history", "step")
}

pub fn reopened_motions() -> Text { anonymous().get("/meetings/1").json_at("reopened") }

pub fn withheld_motions() -> Text { anonymous().get("/meetings/1").json_at("withheld") }

// ## Going past the server

// Returns whether a statement that's sent past the server is saved.
pub fn tamper(statement: sql.Statement) -> Bool {
  with db.Pool = db.new_pool(), db.Db = test_db.of_scene() {
    _ = db.execute(statement) catch _ { return false }
  }

  true
}
