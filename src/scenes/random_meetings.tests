// Random meetings, which are run through the server and beside the model.
import json
import random { Rng }
import server/scenarios { Reply, TestClient, anonymous }
import ../agenda { Proposal }
import ../clauses
import ../main { with_server }
import ../model { Desk, clauses_in_order }
import ../voting_order { AmendmentOrder }
import ./helpers {
  annul, clear_mark, clerk, fallen, history, items_of, mark, motions, order, put, record_for,
  refusal, reopened_motions, start_meeting, statuses, steps, texts_of, withdraw, withheld_motions,
}

with main

fn send(member: TestClient, proposal: Proposal) -> Reply {
  body = json.object()
    .text("title", proposal.title)
    .put("depends_on", proposal.depends_on)
    .put("conflicts_with", proposal.conflicts_with)
  changes = clauses.written(proposal.changes)
  parent = proposal.parent() else return member.post(
    motions,
    body.put("clauses", changes.filter_map(it => copy it.text)).finish(),
  )

  member.post("/meetings/1/proposals/{parent}/amendments", body.put("changes", changes).finish())
}

fn submit_one(edit rng: Rng, edit desk: Desk, rule: AmendmentOrder, member: TestClient) {
  proposal = desk.random_proposal(edit rng)
  (objections, reply) = (desk.objections(proposal, rule), send(member, proposal))
  if objections.is_empty() {
    desk.submit(proposal)
    expect reply.int_at("number") == desk.papers.size
  } else {
    expect objections.has(reply.text_at("code"))
  }
}

fn expect_text(reply: Reply, field: Str, text: Map<Text, Text>) {
  shown =
    items_of(reply, field).map(it => (reply.text_at("{it}.number"), reply.text_at("{it}.text")))
  expect shown == clauses_in_order.filter_map(clause => (copy clause, copy try text.get(clause)))
}

fn fallen_since(before: Desk, after: Desk) -> List<Int> {
  before.open_papers().filter(number => after.papers[number].status == :fell)
}

fn vote_on(edit desk: Desk, number: Int, carries: Bool) {
  var if_carried = copy desk, if_rejected = copy desk
  if_carried.carry(number)
  if_rejected.defeat(number, :rejected)
  asked = put(clerk(), number)
  expect_text(asked, "text", desk.text(number))
  expect texts_of(asked, "changes", "clause") == desk.altered_by(number)
  expect asked.json_at("falls_if_carried") == json.encode(fallen_since(desk, if_carried))
  expect asked.json_at("falls_if_rejected") == json.encode(fallen_since(desk, if_rejected))

  step = record_for(desk.putting(number), number, if carries { "carried" } else { "rejected" })
  after = if carries { if_carried } else { if_rejected }
  expect fallen(step) == fallen_since(desk, after)
  desk = after
}

fn annul_one(edit desk: Desk, step: Int) {
  (before, reply) = (clerk().get(steps), annul(step))
  if desk.objection_to_annulling(step) is some((code, words)) {
    expect refusal(reply) == "409 {code}" and reply.text_at("error").starts_with(words)
    expect clerk().get(steps).body == before.body
    return
  }

  // The list of steps gains the annulment, and nothing else in it changes.
  was = before.json_at("steps.{step - 1}")
  expect reply.body.replace(",\"annulled\":{reply.json_at("annulled")}", "") == was
  expect clerk().get(steps).body == before.body.replace(was, reply.body)
  expect desk.annul(step)
  expect_public_record(desk)
}

fn expect_public_record(desk: Desk) {
  all_motions = desk.papers.keys().filter(number => desk.papers[number].parent is none)
  (open, annulled) = (desk.open_papers(), desk.steps.filter(it => it.is_annulled))
  expect reopened_motions() == json.encode(
    all_motions.filter(it => open.has(it) and annulled.any(step => step.results.has(it)))
  )
  expect withheld_motions() == json.encode(desk.withheld().filter(it => all_motions.has(it)))
  for motion in all_motions.filter(it => not open.has(it)) {
    if desk.withheld().has(motion) {
      expect anonymous().get("{motions}/{motion}").status() == 404
    } else {
      expect history(motion) == desk.history(motion)
      expect_what_is_hidden(desk, anonymous().get("{motions}/{motion}"))
    }
  }
}

fn expect_what_is_hidden(desk: Desk, shown: Reply) {
  for path in items_of(shown, "proposals") {
    entry = json.parse(shown.json_at(path))
    is_hidden = desk.is_kept_from_public(entry.at("number").int())
    expect (entry.at("title").opt_text() is none) == is_hidden
    expect shown.json_at(path).contains(`"changes"`) != is_hidden
  }

  for step in items_of(shown, "history") {
    written = desk.steps[shown.int_at("{step}.step") - 1]
    expect shown.json_at(step).contains("Misheard.")
      == (written.is_annulled and not written.results.any((it, _) => desk.is_kept_from_public(it)))
    for path in [copy step] + items_of(shown, "{step}.fell") {
      entry = json.parse(shown.json_at(path))
      expect (entry.at("title").opt_text() is none)
        == desk.is_kept_from_public(entry.at("proposal").int())
    }
  }
}

fn set_mark(edit desk: Desk, number: Int, is_marked: Bool) {
  reply = if is_marked { mark(number) } else { clear_mark(number) }
  expect reply.status() == desk.set_mark(number, is_marked)
}

// Runs a random meeting to its end. On the way, the clerk tries up to `annulments` annulments, and
// with `marks` also sets or clears a mark at each turn.
fn run_beside_the_model(rule: AmendmentOrder, seed: Int, annulments: Int = 0, marks: Bool = false) {
  ann = start_meeting([], rule.name)
  var rng = random.new(u64(seed)), desk = Desk {}
  for _ in 0..40 { submit_one(edit rng, edit desk, rule, ann) }
  var submissions_left = 10, annulments_left = annulments
  while desk.order(rule).first() is some(next) {
    expect order() == desk.order(rule)
    if marks {
      set_mark(edit desk, desk.random_to_mark(edit rng), rng.below(4) > 0)
    }

    if annulments_left > 0 and desk.steps.size > 0 and rng.below(3) == 0 {
      annulments_left -= 1
      annul_one(edit desk, rng.below(desk.steps.size) + 1)
    } else if submissions_left > 0 and rng.below(2) == 0 {
      submissions_left -= 1
      submit_one(edit rng, edit desk, rule, ann)
    } else if rng.below(12) == 0 and rng.choice(desk.open_papers()) is some(number) {
      expect withdraw(ann, number).status() == 201
      desk.defeat(number, :withdrawn)
    } else {
      vote_on(edit desk, next, carries: rng.below(4) > 0)
    }
  }

  expect_same_results(desk)
  mark_afterwards(edit rng, edit desk)
}

fn expect_same_results(desk: Desk) {
  expect statuses() == desk.papers.values().map(paper => paper.status.name).join(" ")
  expect_public_record(desk)
  for number, paper in desk.papers {
    if paper.parent is none and paper.status == :carried {
      expect_text(anonymous().get("{motions}/{number}"), "final_text", desk.text(number))
    }
  }
}

fn mark_afterwards(edit rng: Rng, edit desk: Desk) {
  // Few falls cross from one motion to another, so each motion is marked in turn.
  for motion in desk.papers.keys().filter(number => desk.papers[number].parent is none) {
    set_mark(edit desk, motion, true)
    expect_public_record(desk)
    set_mark(edit desk, motion, false)
  }

  for number in desk.papers.keys() { set_mark(edit desk, number, rng.below(2) == 0) }
  expect_public_record(desk)
}

// Each request loads the meeting afresh, so these also test the statements that save and load it.
// A seed only picks the random choices, and no two runs share one.
test "the server agrees with the model" {
  set_time_limit(120s)
  rule = each(AmendmentOrder.all)
  seed = 3 * Int(rule) + each(0..3)
  with_server(() => run_beside_the_model(rule, seed))
}

test "the server agrees with the model when steps are annulled" {
  set_time_limit(120s)
  rule = each(AmendmentOrder.all)
  with_server(() => run_beside_the_model(rule, seed: 12 + Int(rule), annulments: 12))
}

test "the server agrees with the model when steps are annulled and proposals are marked" {
  set_time_limit(120s)
  rule = each(AmendmentOrder.all)
  with_server(() => run_beside_the_model(rule, seed: 16 + Int(rule), annulments: 12, marks: true))
}
