import random { Rng }
import ./drafts { agenda_of, draft }
import ./model { Desk }
import ./wording { Clause }

fn a_minute() -> Minute { Minute { recorded_by: 1, at: Moment.epoch() } }

test "a saved question has to be open, and ready for its vote" {
  var papers = agenda_of([draft([]), draft([1]), draft([1]), draft([], depends_on: [1])])
  papers.vote(2, true)
  number = each(1..6)
  restored = Proceedings.restore(:as_submitted, papers, [a_minute()], number, Map())
  expect (restored is not none) == (number == 3)
}

test "a saved meeting is refused if it lacks a minute, or if its votes wait in a circle" {
  var papers = agenda_of([draft([]), draft([], depends_on: [1]), draft([1], depends_on: [2])])
  expect Proceedings.restore(:as_submitted, papers, [], none, Map()) is none
  papers.withdraw(3)
  expect Proceedings.restore(:as_submitted, papers, [], none, Map()) is none
  expect Proceedings.restore(:as_submitted, papers, [a_minute()], none, Map()) is not none
}

test "a saved meeting is refused if one of its steps settled nothing" {
  fates: List<Fate?> = [Fate { step: 2, outcome: :carried }, none]
  papers = Agenda.restore([draft([]), draft([])], fates, 2) else panic("step 1 may be annulled")
  expect Proceedings.restore(:as_submitted, papers, [a_minute(), a_minute()], none, Map()) is none
}

// ## Whole meetings, run at random beside the model

fn by_number(text: [Clause]) -> Map<Text, Text> {
  Map.of(text, clause => ("{clause.number}", copy clause.text))
}

// Returns the refusal's code, if there was one.
fn submit_one(edit rng: Rng, edit meeting: Proceedings, edit desk: Desk) -> Text? {
  proposal = desk.random_proposal(edit rng)
  objections = desk.objections(proposal, meeting.rule)
  listed = meeting.remaining_votes()
  meeting.submit(proposal) catch refusal {
    expect objections.has(refusal.code)
    return some(copy refusal.code)
  }

  // Whatever the model says, a new proposal never changes the order of those already listed.
  expect meeting.remaining_votes().filter(number => listed.has(number)) == listed
  expect objections.keys() == []
  desk.submit(proposal)
  none
}

// Whatever the model says, a conflict that nobody declared is over a clause that the vote altered.
fn expect_fair_falls(papers: Agenda, before: Map<Text, Text>, after: Map<Text, Text>) {
  for number in papers.settled_in(papers.steps) {
    :conflicts(conflict) = (papers.cause(number) else continue).link else continue
    (own, rival) = (papers.proposal(conflict.own), papers.proposal(conflict.rival))
    expect own.conflicts_with.has(conflict.rival)
      or rival.conflicts_with.has(conflict.own)
      or own.changes.any((clause, _) => before.get(clause) != after.get(clause))
  }
}

fn vote_on_next(edit rng: Rng, edit meeting: Proceedings, edit desk: Desk, number: Number) {
  meeting.put_question(number)
  expect by_number(wording.text_with(meeting.agenda, number)) == desk.text(number)

  // The clauses that it was written against are still there, and the ones that it adds still
  // aren't.
  before = by_number(wording.text_without(meeting.agenda, number))
  expect meeting.agenda.proposal(number).changes
    .all((clause, change) => before.has(clause) != (change is :add(_)))

  carries = rng.below(4) > 0
  after = by_number(wording.text_with(meeting.agenda, number))
  meeting.record_vote(number, 1, carries, a_minute())
  expect_fair_falls(meeting.agenda, before, after)
  if carries { desk.carry(number) } else { desk.defeat(number, :rejected) }
}

fn expect_agreement(papers: Agenda, desk: Desk) {
  expect Agenda.restore(papers.proposals, papers.fates, papers.steps) == papers
  expect papers.numbers().map(number => papers.status(number))
    == desk.papers.values().map(paper => paper.status)
}

// Returns the codes of the refusals that it met.
fn run_meeting(seed: u64, rule: AmendmentOrder) -> Set<Text> {
  var rng = random.new(seed), desk = Desk {}, codes = Set<Text>()
  var meeting =
    Proceedings.restore(rule, Agenda.new(), [], none, Map()) else panic("it has no proposals")
  for turn in 0..200 {
    if turn == 15 and rng.choice(AmendmentOrder.all) is some(other) { meeting.choose_rule(other) }
    order = meeting.remaining_votes()
    expect order.sorted().map(number => Int(number)) == desk.open_papers()
    expect order.map(number => Int(number)) == desk.order(meeting.rule)

    // Proposals come first, then they're mixed with votes, and then the room only votes.
    if turn < 25 or (turn < 60 and rng.below(2) == 0) {
      if submit_one(edit rng, edit meeting, edit desk) is some(code) { codes.add(code) }
    } else if rng.below(12) == 0 and rng.choice(order) is some(number) {
      meeting.withdraw(number, a_minute())
      desk.defeat(number, :withdrawn)
    } else if order.first() is some(number) {
      vote_on_next(edit rng, edit meeting, edit desk, number)
    } else if turn >= 60 {
      break
    }

    expect_agreement(meeting.agenda, desk)
  }

  papers = meeting.agenda
  for number in papers.numbers().filter(number => papers.motion_of(number) == number) {
    expected = if desk.papers[number].status == :carried { desk.text(number) } else { Map() }
    expect not papers.is_open(number) and by_number(wording.final_text(papers, number)) == expected
  }

  codes
}

test "a meeting agrees with the model, and can always go on to its end" (
  seed: u64,
  rule: AmendmentOrder,
) {
  _ = run_meeting(seed, rule)
}

test "the random meetings meet each kind of refusal" {
  var codes = Set<Text>()
  for seed in 0..100 { codes.add_all(run_meeting(u64(seed), :as_submitted)) }
  expect codes.keys().sorted() == [
    "circular_dependency",
    "clause_exists",
    "clause_missing",
    "clause_taken",
    "conflicts_with_parent",
    "dependency_lost",
    "dependency_too_late",
    "depends_on_rival",
    "rival_carried",
    "settled",
    "unknown_proposal",
  ]
}

// An earlier build accepted any dependency that made no circle.
test "a stored meeting opens and is ordered as the model says, however late its dependencies are" (
  seed: u64,
  rule: AmendmentOrder,
) {
  var rng = random.new(seed), desk = Desk {}, papers = Agenda.new()
  for _ in 0..25 {
    proposal = desk.random_proposal(edit rng)
    if desk.objections(proposal, rule).has("unknown_proposal") { continue }
    var with_it = copy papers, trial = copy desk
    _ = with_it.add(proposal)
    trial.submit(proposal)
    restored = Proceedings.restore(rule, with_it, [], none, Map())
    expect (restored is none) == trial.gets_stuck()
    meeting = restored else continue
    expect meeting.remaining_votes().map(number => Int(number)) == trial.order(rule)
    papers = with_it
    desk = trial
  }
}
