// These tests run the real server beside an empty database, on a simulated network and clock.
import json
import random { Rng }
import sql
import tasks
import server/access_test { Customer }
import server/db { Schema }
import server/scenarios { Reply, TestClient, anonymous, as_user, kill, start }
import server/test_db
import server/two_worlds
import ./agenda { Proposal, Status }
import ./clauses
import ./model { Desk, clauses_in_order }
import ./voting_order { AmendmentOrder }
import ./scenes/helpers {
  add_account, add_trees, amend, annul, budget, clear_mark, clerk, fallen, history, insult,
  items_of, mark, motions, move, order, park, public_paths, put, question, record_for, refusal,
  remove_dogs, reopened_motions, replacing, start_meeting, statuses, steps, texts_of, vote,
  withdraw, withheld_motions,
}

with main

pub fn with_server(scene: fn()) { test_db.run(main, database.Migrations.steps, scene) }

// Some of the migrations, by their names in database.stet, and how many come before each. That
// can't change, since migrations are only added at the end.
pub table Migration         | place: Size {
  admin_has_no_stored_token | 17
  create_taken_back         | 18
  add_spared                | 19
  add_marked                | 28
  mark_amendments           | 29
}

// The server starts on what was `stored` by the last build that didn't have that migration.
pub fn with_older_database(stored: [Sql], before: Migration, scene: fn()) {
  test_db.run(main, database.Migrations.steps[..before.place], inserts: stored, scene)
}

// ## Withholding a motion

fn bodies(client: TestClient, paths: [Text]) -> List<Text> {
  paths.map(path => copy client.get(path).body)
}

test "a withheld motion leaves the public record, and only its number is shown" {
  with_server(() => {
    _ = withdraw(start_meeting([insult, park]), 1)
    _ = vote(2, "carried")
    other = anonymous().get("{motions}/2")
    expect anonymous().get("{motions}/1").contains("Rude words.") and other.status() == 200
    expect withheld_motions() == "[]"

    for _ in 0..2 { expect mark(1, :motions).status() == 204 }
    expect anonymous().get("{motions}/1").status() == 404 and withheld_motions() == "[1]"
    expect anonymous().get("/meetings/1").json_at("motions")
      == `[{"number":2,"title":"The park","status":"carried"}]`
    expect anonymous().get("{motions}/2").body == other.body
  })
}

const account_paths: List<Text> = [
  "/meetings/1/proposals",
  "/meetings/1/proposals/1",
  "/meetings/1/proposals/2",
  "/meetings/1/proposals/3",
  "/meetings/1/steps",
  "/meetings/1/order",
  "/meetings/1/question",
]

test "a mark changes nothing for members, and clearing it shows the motion just as it was" {
  with_server(() => {
    ann = start_meeting([insult, park])
    _ = amend(ann, 1, replacing("1", "Ruder words."))
    expect fallen(withdraw(ann, 1)) == [3]
    (for_members, for_all) = (bodies(ann, account_paths), bodies(anonymous(), public_paths))
    expect mark(1, :motions).status() == 204 and bodies(ann, account_paths) == for_members
    expect withheld_motions() == "[1]"

    for _ in 0..2 { expect clear_mark(1, :motions).status() == 204 }
    expect bodies(anonymous(), public_paths) == for_all
      and bodies(ann, account_paths) == for_members
  })
}

test "only a motion that's withdrawn or has fallen can be marked" {
  with_server(() => {
    ann = start_meeting([insult, park])
    expect refusal(mark(1, :motions)) == "409 cannot_withhold"
      and clear_mark(1, :motions).status() == 204
    _ = amend(ann, 1, replacing("1", "Ruder words."))
    expect withdraw(ann, 3).status() == 201
    for number in [0, 3, 9] {
      expect mark(number, :motions).status() == 404 and clear_mark(number, :motions).status() == 404
    }

    _ = move(ann, "More rude words.", depends_on: [1])
    expect fallen(vote(1, "rejected")) == [4]
    _ = vote(2, "carried")
    for number in [1, 2] {
      expect refusal(mark(number, :motions)) == "409 cannot_withhold"
        and clear_mark(number, :motions).status() == 204
    }

    expect mark(4, :motions).status() == 204 and withheld_motions() == "[4]"
  })
}

test "only a clerk marks or clears, even while a question is put, and the mark is saved" {
  with_server(() => {
    (ann, chair) = (start_meeting([insult, park]), add_account("Cy", "chair"))
    _ = withdraw(ann, 1)
    asked = put(chair, 2)
    for client in [ann, chair] { expect mark(1, :motions, client).status() == 403 }
    expect mark(1, :motions, anonymous()).status() == 401
    for reply in [mark(1, :motions), clear_mark(1, :motions), mark(1, :motions)] {
      expect reply.status() == 204
    }

    expect ann.get(question).body == asked.body and record_for(1, 2, "carried").status() == 201

    kill()
    start([])
    for client in [ann, chair] { expect clear_mark(1, :motions, client).status() == 403 }
    expect clear_mark(1, :motions, anonymous()).status() == 401 and withheld_motions() == "[1]"
  })
}

test "a marked motion that's reopened is withheld if it's withdrawn again, but not if it's rejected" {
  with_server(() => {
    ann = start_meeting([insult, park])
    _ = withdraw(ann, 1)
    expect mark(1, :motions).status() == 204 and annul(1).status() == 201
    expect reopened_motions() == "[1]" and withheld_motions() == "[]" and order() == [1, 2]
    expect refusal(mark(1, :motions)) == "409 cannot_withhold"

    expect withdraw(ann, 1).int_at("step") == 2
    expect withheld_motions() == "[1]" and reopened_motions() == "[]"
    expect anonymous().get("{motions}/1").status() == 404

    expect annul(2).status() == 201 and vote(1, "rejected").int_at("step") == 3
    expect withheld_motions() == "[]" and history(1) == [1, 2, 3]
    expect anonymous().get("{motions}/1").json_at("history") == ann.get(steps).json_at("steps")
  })
}

test "another motion's history keeps a step that a withheld motion began, without its titles" {
  with_server(() => {
    ann = start_meeting([insult, park])
    _ = amend(ann, 1, replacing("1", "Ruder words."))
    _ = amend(ann, 3, replacing("1", "The rudest words."))
    _ = move(ann, "Buy soap.", depends_on: [4])
    expect fallen(withdraw(ann, 1)) == [3, 4, 5]
    (whole, for_members) = (anonymous().get("{motions}/5"), bodies(ann, account_paths))
    expect whole.contains("Insult") and whole.contains("An amendment")

    expect mark(1, :motions).status() == 204 and bodies(ann, account_paths) == for_members
    expect anonymous().get("{motions}/5").body
      == whole.body.replace(`"title":"Insult",`, "").replace(`"title":"An amendment",`, "")
    expect clear_mark(1, :motions).status() == 204
      and anonymous().get("{motions}/5").body == whole.body
  })
}

test "a withheld motion's title leaves the steps that it fell in, even one that's annulled" {
  with_server(() => {
    ann = start_meeting([park])
    _ = ann.post(motions, `{"title":"Insult","clauses":["Rude words."],"depends_on":[1]}`)
    expect fallen(vote(1, "rejected")) == [2] and annul(1).status() == 201
    expect fallen(withdraw(ann, 1)) == [2]
    whole = anonymous().get("{motions}/1")
    expect whole.body.count("Insult") == 2 and mark(2, :motions).status() == 204

    // An account makes no difference to a public reply.
    for client in [anonymous(), ann, clerk()] {
      expect client.get("{motions}/1").body
        == whole.body.replace(`"title":"Insult",`, "").replace(`"reason":"Misheard.",`, "")
      expect client.get("{motions}/2").status() == 404
    }

    // The reply to a change is for the council, and has each title.
    expect annul(2).text_at("fell.0.title") == "Insult"
    expect withdraw(ann, 1).text_at("fell.0.title") == "Insult" and withheld_motions() == "[2]"
  })
}

// Motion 3 depends on an amendment (2) to motion 1, which is withheld, and which a reason quotes.
fn withhold_with_dependent(ann: TestClient, motion: Str, amendment: Str) -> Reply {
  _ = ann.post(motions, motion)
  _ = ann.post("/meetings/1/proposals/1/amendments", amendment)
  _ = move(ann, "Buy soap.", depends_on: [2])
  expect fallen(withdraw(ann, 1)) == [2, 3] and annul(1, reason: motion).status() == 201
  expect fallen(vote(2, "rejected")) == [3] and withdraw(ann, 1).status() == 201
  mark(1, :motions)
}

test "the public can't tell what a withheld motion or its amendment says" {
  set_time_limit(120s)
  two_worlds.run(with_server, worlds => {
    ann = start_meeting([])
    worse = `{"title":"Worse","changes":[` + replacing("1", "Ruder words.") + "]}"
    _ = worlds.secretly_either(
      owner: ann,
      outsiders: [anonymous()],
      () => withhold_with_dependent(ann, insult, worse),
      () => withhold_with_dependent(ann, park, `{"title":"Trees","changes":[` + add_trees + "]}"),
    )
    expect history(3) == [1, 2]
    worlds.also_get(public_paths)
  })
}

test "when clerks mark and clear different motions at once, none of that is lost" {
  with_server(() => {
    (ann, deputy) = (start_meeting([insult, park]), add_account("Di", "clerk"))
    _ = move(ann, "More rude words.")
    for number in [1, 2, 3] { _ = withdraw(ann, number) }
    _ = mark(2, :motions)
    codes = simulate(only: [], () => tasks.map_index(3, at => match at {
      0 => mark(3, :motions).status()
      1 => mark(1, :motions, deputy).status()
      else => clear_mark(2, :motions, deputy).status()
    }))

    expect codes == [204, 204, 204] and withheld_motions() == "[1,3]"
  })
}

test "a mark that races an annulment is either refused, or outlasts it" {
  with_server(() => {
    (ann, deputy) = (start_meeting([insult, park]), add_account("Di", "clerk"))
    _ = withdraw(ann, 1)
    codes = simulate(only: [], () => tasks.map_index(2, at => {
      if at == 0 { mark(1, :motions).status() } else { annul(1, deputy).status() }
    }))

    expect codes[1] == 201 and withheld_motions() == "[]" and withdraw(ann, 1).status() == 201
    expect (codes[0], withheld_motions()) is (204, "[1]") | (409, "[]")
  })
}

test "whatever fails, a mark that's answered is saved, and its retry withholds the motion" {
  set_time_limit(120s)
  with_server(() => {
    _ = withdraw(start_meeting([insult, park]), 1)
    keyed = clerk().with_header("idempotency-key", "mark 1")
    reply = simulate(() => mark(1, :motions, keyed))
    if reply.end is :status(204) { expect withheld_motions() == "[1]" }
    expect mark(1, :motions, keyed).status() == 204 and withheld_motions() == "[1]"

    // A late repeat doesn't undo what a clerk has done since.
    _ = clear_mark(1, :motions)
    expect mark(1, :motions, keyed).status() == 204 and withheld_motions() == "[]"
  })
}

// ## Withholding an amendment

test "a withheld amendment and its own keep their entries in the public record, but not their words" {
  with_server(() => {
    ann = start_meeting([budget])
    (rude, ruder) = (replacing("1", "Rude words."), replacing("1", "Ruder words."))
    expect amend(ann, 1, rude, title: "Insult").status() == 201
    expect amend(ann, 2, ruder, title: "Worse").status() == 201
    _ = amend(ann, 1, replacing("2", "Spend 80."))
    expect fallen(withdraw(ann, 2)) == [3] and refusal(mark(4)) == "409 cannot_withhold"
    _ = vote(4, "rejected")
    expect refusal(mark(4)) == "409 cannot_withhold"
    _ = vote(1, "carried")
    (whole, for_members) = (anonymous().get("{motions}/1"), bodies(ann, account_paths))
    expect whole.int_at("proposals.size") == 4 and history(1) == [1, 2, 3]
    expect mark(9).status() == 404 and clear_mark(9).status() == 404
    expect mark(2, :motions).status() == 404 and mark(2, client: ann).status() == 403
    expect mark(2).status() == 204
    expect clear_mark(2, :motions).status() == 404 and clear_mark(2, client: ann).status() == 403

    var shown = copy whole.body
    for title in ["Insult", "Worse"] { shown = shown.replace("\"title\":\"{title}\",", "") }
    for change in [rude, ruder] { shown = shown.replace("\"changes\":[{change}],", "") }
    expect not shown.contains("Rude") and shown.contains("It amends proposal 2")
    for _ in 0..2 {
      expect anonymous().get("{motions}/1").body == shown and withheld_motions() == "[]"
      expect bodies(ann, account_paths) == for_members
      kill()
      start([])
    }

    expect clear_mark(2).status() == 204
    expect anonymous().get("{motions}/1").body == whole.body
  })
}

test "an amendment is withheld even while its motion is open, and only motions are listed" {
  with_server(() => {
    ann = start_meeting([budget, insult])
    expect amend(ann, 2, replacing("1", "Ruder words."), depends_on: [1], title: "Address").status()
      == 201
    expect fallen(vote(1, "rejected")) == [3] and anonymous().get("{motions}/1").contains("Address")
    expect mark(3).status() == 204 and history(1) == [1]
    expect not anonymous().get("{motions}/1").contains("Address")

    expect withdraw(ann, 2).int_at("step") == 2 and mark(2).status() == 204
    expect withheld_motions() == "[2]" and annul(2).status() == 201
    expect reopened_motions() == "[2]" and withheld_motions() == "[]" and history(1) == [1]
    expect not anonymous().get("{motions}/1").contains("Address")
  })
}

// ## What has ever been carried

test "a motion that has ever been carried stays public, whatever mark it has" {
  with_server(() => {
    ann = start_meeting([budget])
    expect withdraw(ann, 1).status() == 201 and mark(1).status() == 204
    expect annul(1, reason: "Not withdrawn.").status() == 201
    expect vote(1, "carried").int_at("step") == 2
    expect annul(2).status() == 201 and withdraw(ann, 1).int_at("step") == 3
    expect withheld_motions() == "[]" and history(1) == [1, 2, 3]
    shown = anonymous().get("{motions}/1")
    expect shown.text_at("history.0.annulled.reason") == "Not withdrawn."
    expect shown.text_at("history.1.annulled.reason") == "Misheard."
    for reply in [mark(1, :motions), mark(1)] { expect refusal(reply) == "409 cannot_withhold" }
    expect clear_mark(1).status() == 204
  })
}

test "a motion's annulled vote is out of its history while a rival is open, but still bars a mark" {
  with_server(() => {
    ann = start_meeting([budget])
    _ = ann.post(motions, `{"title":"A pool","clauses":["Build a pool."],"conflicts_with":[1]}`)
    expect fallen(vote(1, "carried")) == [2]
    expect annul(1).status() == 201 and withdraw(ann, 1).int_at("step") == 2
    expect history(1) == [2] and refusal(mark(1)) == "409 cannot_withhold"
    expect withdraw(ann, 2).status() == 201 and history(1) == [1, 2]
  })
}

test "a refused mark says whether the proposal isn't dropped, or was once carried" {
  with_server(() => {
    ann = start_meeting([budget])
    _ = move(ann, "Buy buses.")
    _ = amend(ann, 1, replacing("2", "Spend 80."))
    _ = vote(3, "carried")
    expect annul(1).status() == 201 and fallen(withdraw(ann, 1)) == [3]
    expect mark(2).text_at("error") == "motion 2 is neither withdrawn nor fallen"
    expect mark(3).text_at("error") == "amendment 3 was once carried"
  })
}

test "a motion that has only been rejected can be withheld, and both paths share its mark" {
  with_server(() => {
    ann = start_meeting([budget])
    _ = vote(1, "rejected")
    expect annul(1).status() == 201 and withdraw(ann, 1).status() == 201
    whole = anonymous().get("{motions}/1")
    expect mark(1).status() == 204 and withheld_motions() == "[1]"
    expect clear_mark(1, :motions).status() == 204 and withheld_motions() == "[]"
    expect whole.status() == 200 and anonymous().get("{motions}/1").body == whole.body
  })
}

test "an amendment that has ever been carried is only hidden with a proposal above it" {
  with_server(() => {
    ann = start_meeting([budget])
    _ = amend(ann, 1, replacing("1", "Build a pool."))
    expect amend(ann, 2, replacing("1", "Build a lido."), title: "Lido").status() == 201
    _ = vote(3, "carried")
    expect annul(1).status() == 201 and fallen(withdraw(ann, 2)) == [3]
    _ = vote(1, "carried")
    expect refusal(mark(3)) == "409 cannot_withhold"
    expect anonymous().get("{motions}/1").contains("Lido") and mark(2).status() == 204
    expect history(1) == [1, 2, 3] and not anonymous().get("{motions}/1").contains("Lido")
  })
}

// ## An annulment's reason

test "an annulment's reason leaves the public record while its step's proposal is withheld" {
  with_server(() => {
    ann = start_meeting([insult])
    _ = move(ann, "Buy soap.", depends_on: [1])
    reason = "Insult was not withdrawn."
    expect fallen(withdraw(ann, 1)) == [2] and annul(1, reason: reason).status() == 201
    expect withdraw(ann, 1).int_at("step") == 2
    whole = anonymous().get("{motions}/2")
    expect whole.text_at("history.0.annulled.reason") == reason and mark(1).status() == 204

    shown = anonymous().get("{motions}/2")
    expect history(2) == [1, 2] and not shown.contains("Insult")
    at = whole.json_at("history.0.annulled.at")
    expect shown.json_at("history.0.annulled") == `{"recorded_by":"admin","at":` + at + "}"
    expect ann.get(steps).text_at("steps.0.annulled.reason") == reason
    expect clear_mark(1).status() == 204
    expect anonymous().get("{motions}/2").body == whole.body
  })
}

test "a reason also leaves for what fell in its step, or is under a withheld proposal, but no other" {
  with_server(() => {
    ann = start_meeting([budget])
    for clause in ["1", "2"] { _ = amend(ann, 1, replacing(clause, "Other words.")) }
    _ = amend(ann, 3, replacing("2", "Rude words."), depends_on: [2])
    _ = amend(ann, 1, replacing("3", "Open in June."))
    expect fallen(withdraw(ann, 2)) == [4] and annul(1, reason: "The first.").status() == 201
    expect withdraw(ann, 5).status() == 201 and annul(2, reason: "The second.").status() == 201
    expect fallen(withdraw(ann, 1)) == [2, 3, 4, 5] and mark(each(3, 4)).status() == 204
    shown = anonymous().get("{motions}/1")
    expect history(1) == [1, 2, 3]
    expect not shown.contains("The first.") and shown.contains("The second.")
  })
}

// ## Random meetings, beside the model

fn send(member: TestClient, proposal: Proposal) -> Reply {
  body = json.object()
    .text("title", proposal.title)
    .put("depends_on", proposal.depends_on)
    .put("conflicts_with", proposal.conflicts_with)
  changes = clauses.written(proposal.changes)
  parent = proposal.parent() else return member.post(
    motions,
    body.put("clauses", changes.filter_map(it => copy it.text)).finish(),
  )

  member.post("/meetings/1/proposals/{parent}/amendments", body.put("changes", changes).finish())
}

fn submit_one(edit rng: Rng, edit desk: Desk, rule: AmendmentOrder, member: TestClient) {
  proposal = desk.random_proposal(edit rng)
  (objections, reply) = (desk.objections(proposal, rule), send(member, proposal))
  if objections.is_empty() {
    desk.submit(proposal)
    expect reply.int_at("number") == desk.papers.size
  } else {
    expect objections.has(reply.text_at("code"))
  }
}

fn expect_text(reply: Reply, field: Str, text: Map<Text, Text>) {
  shown =
    items_of(reply, field).map(it => (reply.text_at("{it}.number"), reply.text_at("{it}.text")))
  expect shown == clauses_in_order.filter_map(clause => (copy clause, copy try text.get(clause)))
}

fn fallen_since(before: Desk, after: Desk) -> List<Int> {
  before.open_papers().filter(number => after.papers[number].status == :fell)
}

fn vote_on(edit desk: Desk, number: Int, carries: Bool) {
  var if_carried = copy desk, if_rejected = copy desk
  if_carried.carry(number)
  if_rejected.defeat(number, :rejected)
  asked = put(clerk(), number)
  expect_text(asked, "text", desk.text(number))
  expect texts_of(asked, "changes", "clause") == desk.altered_by(number)
  expect asked.json_at("falls_if_carried") == json.encode(fallen_since(desk, if_carried))
  expect asked.json_at("falls_if_rejected") == json.encode(fallen_since(desk, if_rejected))

  step = record_for(desk.putting(number), number, if carries { "carried" } else { "rejected" })
  after = if carries { if_carried } else { if_rejected }
  expect fallen(step) == fallen_since(desk, after)
  desk = after
}

fn annul_one(edit desk: Desk, step: Int) {
  (before, reply) = (clerk().get(steps), annul(step))
  if desk.objection_to_annulling(step) is some((code, words)) {
    expect refusal(reply) == "409 {code}" and reply.text_at("error").starts_with(words)
    expect clerk().get(steps).body == before.body
    return
  }

  // The list of steps gains the annulment, and nothing else in it changes.
  was = before.json_at("steps.{step - 1}")
  expect reply.body.replace(",\"annulled\":{reply.json_at("annulled")}", "") == was
  expect clerk().get(steps).body == before.body.replace(was, reply.body)
  expect desk.annul(step)
  expect_public_record(desk)
}

fn expect_public_record(desk: Desk) {
  all_motions = desk.papers.keys().filter(number => desk.papers[number].parent is none)
  (open, annulled) = (desk.open_papers(), desk.steps.filter(it => it.is_annulled))
  expect reopened_motions() == json.encode(
    all_motions.filter(it => open.has(it) and annulled.any(step => step.results.has(it)))
  )
  expect withheld_motions() == json.encode(desk.withheld().filter(it => all_motions.has(it)))
  for motion in all_motions.filter(it => not open.has(it)) {
    if desk.withheld().has(motion) {
      expect anonymous().get("{motions}/{motion}").status() == 404
    } else {
      expect history(motion) == desk.history(motion)
      expect_what_is_hidden(desk, anonymous().get("{motions}/{motion}"))
    }
  }
}

fn expect_what_is_hidden(desk: Desk, shown: Reply) {
  for path in items_of(shown, "proposals") {
    entry = json.parse(shown.json_at(path))
    is_hidden = desk.is_kept_from_public(entry.at("number").int())
    expect (entry.at("title").opt_text() is none) == is_hidden
    expect shown.json_at(path).contains(`"changes"`) != is_hidden
  }

  for step in items_of(shown, "history") {
    written = desk.steps[shown.int_at("{step}.step") - 1]
    expect shown.json_at(step).contains("Misheard.")
      == (written.is_annulled and not written.results.any((it, _) => desk.is_kept_from_public(it)))
    for path in [copy step] + items_of(shown, "{step}.fell") {
      entry = json.parse(shown.json_at(path))
      expect (entry.at("title").opt_text() is none)
        == desk.is_kept_from_public(entry.at("proposal").int())
    }
  }
}

fn set_mark(edit desk: Desk, number: Int, is_marked: Bool) {
  reply = if is_marked { mark(number) } else { clear_mark(number) }
  expect reply.status() == desk.set_mark(number, is_marked)
}

// Runs a random meeting to its end. On the way, the clerk tries up to `annulments` annulments, and
// with `marks` also sets or clears a mark at each turn.
fn run_beside_the_model(rule: AmendmentOrder, seed: Int, annulments: Int = 0, marks: Bool = false) {
  ann = start_meeting([], rule.name)
  var rng = random.new(u64(seed)), desk = Desk {}
  for _ in 0..40 { submit_one(edit rng, edit desk, rule, ann) }
  var submissions_left = 10, annulments_left = annulments
  while desk.order(rule).first() is some(next) {
    expect order() == desk.order(rule)
    if marks {
      set_mark(edit desk, desk.random_to_mark(edit rng), rng.below(4) > 0)
    }

    if annulments_left > 0 and desk.steps.size > 0 and rng.below(3) == 0 {
      annulments_left -= 1
      annul_one(edit desk, rng.below(desk.steps.size) + 1)
    } else if submissions_left > 0 and rng.below(2) == 0 {
      submissions_left -= 1
      submit_one(edit rng, edit desk, rule, ann)
    } else if rng.below(12) == 0 and rng.choice(desk.open_papers()) is some(number) {
      expect withdraw(ann, number).status() == 201
      desk.defeat(number, :withdrawn)
    } else {
      vote_on(edit desk, next, carries: rng.below(4) > 0)
    }
  }

  expect_same_results(desk)
  mark_afterwards(edit rng, edit desk)
}

fn expect_same_results(desk: Desk) {
  expect statuses() == desk.papers.values().map(paper => paper.status.name).join(" ")
  expect_public_record(desk)
  for number, paper in desk.papers {
    if paper.parent is none and paper.status == :carried {
      expect_text(anonymous().get("{motions}/{number}"), "final_text", desk.text(number))
    }
  }
}

fn mark_afterwards(edit rng: Rng, edit desk: Desk) {
  // Few falls cross from one motion to another, so each motion is marked in turn.
  for motion in desk.papers.keys().filter(number => desk.papers[number].parent is none) {
    set_mark(edit desk, motion, true)
    expect_public_record(desk)
    set_mark(edit desk, motion, false)
  }

  for number in desk.papers.keys() { set_mark(edit desk, number, rng.below(2) == 0) }
  expect_public_record(desk)
}

// Each request loads the meeting afresh, so these also test the statements that save and load it.
// A seed only picks the random choices, and no two runs share one.
test "the server agrees with the model" {
  set_time_limit(120s)
  rule = each(AmendmentOrder.all)
  seed = 3 * Int(rule) + each(0..3)
  with_server(() => run_beside_the_model(rule, seed))
}

test "the server agrees with the model when steps are annulled" {
  set_time_limit(120s)
  rule = each(AmendmentOrder.all)
  with_server(() => run_beside_the_model(rule, seed: 12 + Int(rule), annulments: 12))
}

test "the server agrees with the model when steps are annulled and proposals are marked" {
  set_time_limit(120s)
  rule = each(AmendmentOrder.all)
  with_server(() => run_beside_the_model(rule, seed: 16 + Int(rule), annulments: 12, marks: true))
}

// ## Every route

fn set_up_member(name: Str) -> Customer {
  (member, chair) = (add_account(name), add_account("{name}'s chair", "chair"))
  meeting = "/meetings/{clerk().post("/meetings", `{"title":"March"}`).int_at("id")}"
  for _ in 0..3 { _ = member.post("{meeting}/motions", park) }
  _ = member.post(
    "{meeting}/proposals/2/amendments",
    `{"title":"No dogs","changes":[` + remove_dogs + "]}",
  )
  _ = clerk().put("{meeting}/rules", `{"amendment_order":"by_clause"}`)
  _ = chair.put("{meeting}/question", `{"proposal":1}`)
  _ = clerk().post("{meeting}/votes", `{"proposal":1,"result":"carried"}`)
  _ = anonymous().get("{meeting}/motions/1")
  _ = member.post("{meeting}/proposals/3/withdrawal", "")
  _ = clerk().post("{meeting}/steps/2/annulment", `{"reason":"Misheard."}`)
  _ = member.post("{meeting}/proposals/3/withdrawal", "")
  _ = clerk().put("{meeting}/motions/3/withholding", "")
  _ = member.post("{meeting}/proposals/4/withdrawal", "")
  _ = clerk().put("{meeting}/proposals/4/withholding", "")
  Customer {
    people: [chair, member],
    staff: [clerk()],
    staff_only: [
      "/accounts/*", "POST /meetings", "/meetings/:id/rules", "/meetings/:id/votes",
      "/meetings/:id/steps/:step/annulment", "/meetings/:id/motions/:number/withholding",
      "/meetings/:id/proposals/:number/withholding",
    ],
    refused: [(member, "PUT DELETE /meetings/*")],
  }
}

// This finds each route by itself, including any that's added later. The council shares its data,
// so it tests roles and forged tokens.
test "each route keeps to its roles" {
  set_time_limit(5m)
  access_test.run(with_server, set_up_member, [
    :shared("/*"),
    :shared_reply("GET /meetings/:id/motions/:number"),  // The public history names each mover.
  ])
}
