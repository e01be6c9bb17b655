import random { Rng }
import ./agenda { Cause, Conflict, Status }
import ./drafts { agenda_of, draft, plain_state }
import ./model { Desk }
import ./wording { Clause }

fn a_minute() -> Minute { Minute { recorded_by: 1, at: Moment.epoch() } }

test "a saved question has to be open, and ready for its vote" {
  var agenda = agenda_of([draft([]), draft([1]), draft([1]), draft([], depends_on: [1])])
  agenda.vote(2, true)
  number = each(1..6)
  restored = Proceedings.restore(plain_state(question: number), agenda, [a_minute()], Map())
  expect (restored is not none) == (number == 3)
}

test "a saved meeting is refused if it lacks a minute, or if its votes wait in a circle" {
  var agenda = agenda_of([draft([]), draft([], depends_on: [1]), draft([1], depends_on: [2])])
  expect Proceedings.restore(plain_state(), agenda, [], Map()) is none
  agenda.withdraw(3)
  expect Proceedings.restore(plain_state(), agenda, [], Map()) is none
  expect Proceedings.restore(plain_state(), agenda, [a_minute()], Map()) is not none
}

test "a saved meeting is refused if a step that isn't annulled settled nothing" {
  fates: List<Fate?> = [Fate { step: 2, outcome: :carried }, none]
  agenda = Agenda.restore([draft([]), draft([])], fates, 2) else panic("step 1 may be annulled")
  expect Proceedings.restore(plain_state(), agenda, [a_minute(), a_minute()], Map()) is none
}

// ## Annulling a step

fn an_annulment() -> Annulment {
  Annulment { reason: "Misheard.", recorded_by: 1, at: Moment.epoch() }
}

fn proceedings_of(proposals: [Proposal]) -> Proceedings {
  Proceedings.restore(plain_state(), agenda_of(proposals), [], Map())
    else panic("nothing is settled")
}

// Returns the refusal's code, if there was one.
fn Proceedings.try_annul(edit self, step: Int) -> Text? {
  before = copy self
  @annul(step, an_annulment()) catch refusal {
    expect self == before
    return some(copy refusal.code)
  }

  none
}

test "an annulled step is kept, and only a vote uses up a putting and fixes the rule" {
  var proceedings = proceedings_of([draft([]), draft([], depends_on: [1])])
  is_a_vote = each(true, false)
  if is_a_vote {
    proceedings.put_question(1)
    proceedings.record_vote(1, 1, false, a_minute())
  } else {
    proceedings.withdraw(1, a_minute())
  }

  fates = copy proceedings.agenda.fates
  expect proceedings.try_annul(1) is none and proceedings.remaining_votes() == [1, 2]
  expect proceedings.annulled[1].fates.values().map(fate => some(copy fate)) == fates
  expect (proceedings.putting(1), proceedings.putting(2)) == (if is_a_vote { 2 } else { 1 }, 1)
  if is_a_vote {
    expect proceedings.choose_rule(:by_clause) fails error.Error { status: 409, .. }
  } else {
    proceedings.choose_rule(:by_clause)
  }
}

test "a meeting holds 100 annulments, and each other refusal is given ahead of that" {
  var proceedings =
    proceedings_of([draft([]), draft([1]), draft([1]), draft([1, 3], depends_on: [2])])
  for step in 1..=100 {
    proceedings.withdraw(1, a_minute())
    expect proceedings.try_annul(step) is none
  }

  proceedings.withdraw(4, a_minute())
  expect proceedings.try_annul(101) == "meeting_full"
  proceedings.choose_rule(:latest_first)
  proceedings.submit(draft([1, 2], depends_on: [3]))
  expect proceedings.try_annul(101) == "circular_dependency"
  proceedings.withdraw(3, a_minute())
  expect proceedings.try_annul(101) == "built_on"
    and proceedings.try_annul(100) == "already_annulled"
  proceedings.put_question(2)
  expect proceedings.try_annul(each(100, 101)) == "vote_in_progress"
  expect proceedings.annul(each(0, 103), an_annulment()) fails error.Error { status: 404, .. }
}

test "a saved meeting is refused if an annulled step stands too, or names what it didn't settle" {
  var proceedings = proceedings_of([draft([]), draft([1]), draft([1], conflicts_with: [2])])
  proceedings.put_question(2)
  proceedings.record_vote(2, 1, true, a_minute())
  var agenda = copy proceedings.agenda
  proceedings.annul(1, an_annulment())
  var annulled = copy proceedings.annulled
  fault = each(0..6)
  if fault > 0 { agenda = proceedings.agenda }
  match fault {
    1 => annulled[2] = proceedings.annulled[1]
    2 => _ = annulled[1].fates.swap_remove(2)
    3 => annulled[1].fates[4] = proceedings.annulled[1].fates[2]
    4 => annulled[1].fates[3].outcome =
      :fell(Cause { because: 2, link: :conflicts(Conflict { own: 3, rival: 1 }) })
    else => {}
  }

  restored = Proceedings.restore(plain_state(), agenda, proceedings.minutes, annulled)
  expect (restored is not none) == (fault == 5)
}

// ## Withholding a motion

// Returns the status that a clerk would be answered with.
fn Proceedings.try_set_mark(edit self, number: Number, is_marked: Bool) -> Int {
  {
    if is_marked { @mark(number) } else { @clear_mark(number) }
  } catch refusal {
    return refusal.status
  }

  204
}

fn Proceedings.withheld(self) -> List<Int> {
  @agenda.numbers().filter(number => @is_withheld(number)).map(number => Int(number))
}

test "a mark outlasts an annulment, and only counts while its motion is withdrawn or fallen" {
  var proceedings = proceedings_of([draft([]), draft([], depends_on: [1])])
  proceedings.withdraw(1, a_minute())
  for number in [1, 2] { proceedings.mark(number) }
  expect proceedings.withheld() == [1, 2]
  expect proceedings.try_annul(1) is none and proceedings.withheld() == []
  expect proceedings.try_set_mark(1, true) == 409

  clears = each(true, false)
  if clears { proceedings.clear_mark(2) }
  proceedings.put_question(1)
  proceedings.record_vote(1, 1, false, a_minute())
  expect proceedings.withheld() == if clears { [] } else { [2] }
  expect proceedings.try_set_mark(1, true) == 409 and proceedings.marked.has(1)
}

// ## Jumping the queue

// How each proposal would end, in a room that carries all that's put to it.
fn if_all_is_carried(take proceedings: Proceedings) -> List<Status> {
  while proceedings.next_vote() is some(number) {
    proceedings.put_question(number)
    proceedings.record_vote(number, 1, true, a_minute())
  }

  proceedings.agenda.numbers().map(number => proceedings.agenda.status(number))
}

// Each amendment here has words of its own, so none restores a clause and lets a rival off.
test "under as_submitted, no new amendment costs an earlier one its vote" (seed: u64) {
  var rng = random.new(seed)
  var proceedings = proceedings_of([draft([], "+1=a +2=b +3=c +4=d +5=e +6=f")])
  for turn in 0..15 {
    count = proceedings.agenda.proposals.size
    changes = List.filled_by(rng.below(2) + 1, _ => "{rng.below(6) + 1}=by{turn}").join(" ")
    excludes: List<Number> = if rng.below(4) == 0 { [rng.below(count) + 1] } else { [] }
    proposal = draft(proceedings.agenda.levels(rng.below(count) + 1), changes, [], excludes)
    before = if_all_is_carried(proceedings)
    proceedings.submit(proposal) catch _ { continue }
    expect if_all_is_carried(proceedings)[..count] == before
  }
}

// ## Whole meetings, run at random beside the model

fn by_number(text: [Clause]) -> Map<Text, Text> {
  Map.of(text, clause => ("{clause.number}", copy clause.text))
}

// Returns the refusal's code, if there was one.
fn submit_one(edit rng: Rng, edit proceedings: Proceedings, edit desk: Desk) -> Text? {
  proposal = desk.random_proposal(edit rng)
  objections = desk.objections(proposal, proceedings.rule)
  listed = proceedings.remaining_votes()
  proceedings.submit(proposal) catch refusal {
    expect objections.has(refusal.code)
    if refusal.code == "jumps_queue" {
      expect "{refusal}".contains("proposal {desk.named_in_refusal(proposal, proceedings.rule)},")
    }

    return some(copy refusal.code)
  }

  // Whatever the model says, a new proposal never changes the order of those already listed.
  expect proceedings.remaining_votes().filter(number => listed.has(number)) == listed
  expect objections.keys() == []
  desk.submit(proposal)
  none
}

// Whatever the model says, a conflict that nobody declared is over a clause that the vote altered.
fn expect_fair_falls(agenda: Agenda, before: Map<Text, Text>, after: Map<Text, Text>) {
  for number in agenda.settled_in(agenda.steps) {
    :fell(cause) = (agenda.fate(number) else continue).outcome else continue
    :conflicts(conflict) = cause.link else continue
    (own, rival) = (agenda.proposal(conflict.own), agenda.proposal(conflict.rival))
    expect own.conflicts_with.has(conflict.rival)
      or rival.conflicts_with.has(conflict.own)
      or own.changes.any((clause, _) => before.get(clause) != after.get(clause))
  }
}

fn vote_on_next(edit rng: Rng, edit proceedings: Proceedings, edit desk: Desk, number: Number) {
  proceedings.put_question(number)
  expect by_number(wording.text_with(proceedings.agenda, number)) == desk.text(number)

  // The clauses that it was written against are still there, and the ones that it adds still
  // aren't.
  before = by_number(wording.text_without(proceedings.agenda, number))
  expect proceedings.agenda.proposal(number).changes
    .all((clause, change) => before.has(clause) != (change is :add(_)))

  carries = rng.below(4) > 0
  after = by_number(wording.text_with(proceedings.agenda, number))
  proceedings.record_vote(number, desk.putting(number), carries, a_minute())
  expect_fair_falls(proceedings.agenda, before, after)
  if carries { desk.carry(number) } else { desk.defeat(number, :rejected) }
}

// Returns the refusal's code, if there was one.
fn annul_one(edit rng: Rng, edit proceedings: Proceedings, edit desk: Desk) -> Text? {
  step = rng.below(desk.steps.size) + 1
  (objection, before) = (desk.objection_to_annulling(step), copy proceedings)
  proceedings.annul(step, an_annulment()) catch refusal {
    expect objection is some((code, words)) and refusal.code == code and "{refusal}".contains(words)
    expect proceedings == before
    return some(copy refusal.code)
  }

  // Whatever the model says, just that step's proposals are open again.
  expect proceedings.agenda.fates
    == before.agenda.fates.map(fate => if fate?.step == step { none } else { copy fate })
  expect objection is none and desk.annul(step)
  none
}

fn mark_one(edit rng: Rng, edit proceedings: Proceedings, edit desk: Desk) {
  (number, is_marked) = (desk.random_to_mark(edit rng), rng.below(4) > 0)
  expect proceedings.withheld() == desk.withheld()
  expect proceedings.try_set_mark(number, is_marked) == desk.set_mark(number, is_marked)
  expect proceedings.withheld() == desk.withheld()
}

// Each step still reads as the model wrote it down at the time.
fn expect_whole_record(proceedings: Proceedings, desk: Desk) {
  expect proceedings.agenda.steps == desk.steps.size
  for at, step in desk.steps {
    results = proceedings.settled_in(at + 1)
      .map(number => (Int(number), proceedings.outcome_in(at + 1, number).status()))
    expect Map.of_pairs(results) == step.results
    expect proceedings.annulled.has(at + 1) == step.is_annulled
  }
}

fn expect_agreement(agenda: Agenda, desk: Desk) {
  expect Agenda.restore(agenda.proposals, agenda.fates, agenda.steps) == agenda
  expect agenda.numbers().map(number => agenda.status(number))
    == desk.papers.values().map(paper => paper.status)
}

// Returns the codes of the refusals that it met.
fn run_meeting(seed: u64, rule: AmendmentOrder, annuls: Bool = false) -> Set<Text> {
  var rng = random.new(seed), desk = Desk {}, codes = Set<Text>()
  var marking_rng = random.new(~seed)
  var proceedings = Proceedings.restore(plain_state(rule), agenda_of([]), [], Map())
    else panic("it has no proposals")
  for turn in 0..200 {
    if turn == 15 and rng.choice(AmendmentOrder.all) is some(other) {
      proceedings.choose_rule(other)
    }

    order = proceedings.remaining_votes()
    expect order.sorted().map(number => Int(number)) == desk.open_papers()
    expect order.map(number => Int(number)) == desk.order(proceedings.rule)

    // Proposals come first, then they're mixed with votes, and then the room only votes.
    if annuls and turn < 100 and desk.steps.size > 0 and rng.below(3) == 0 {
      if annul_one(edit rng, edit proceedings, edit desk) is some(code) {
        codes.add("annul {code}")
      }
    } else if turn < 25 or (turn < 60 and rng.below(2) == 0) {
      if submit_one(edit rng, edit proceedings, edit desk) is some(code) { codes.add(code) }
    } else if rng.below(if annuls { 4 } else { 12 }) == 0 and rng.choice(order) is some(number) {
      proceedings.withdraw(number, a_minute())
      desk.defeat(number, :withdrawn)
    } else if order.first() is some(number) {
      vote_on_next(edit rng, edit proceedings, edit desk, number)
    } else if turn >= if annuls { 100 } else { 60 } {
      break
    }

    mark_one(edit marking_rng, edit proceedings, edit desk)
    expect_agreement(proceedings.agenda, desk)
  }

  expect_whole_record(proceedings, desk)
  agenda = proceedings.agenda
  for number in agenda.numbers().filter(number => agenda.motion_of(number) == number) {
    expected = if desk.papers[number].status == :carried { desk.text(number) } else { Map() }
    expect not agenda.is_open(number) and by_number(wording.final_text(agenda, number)) == expected
  }

  codes
}

test "a meeting agrees with the model, and can always go on to its end" (
  seed: u64,
  rule: AmendmentOrder,
) {
  _ = run_meeting(seed, rule)
}

test "the random meetings meet each kind of refusal" {
  var codes = Set<Text>()
  for seed in 0..100 { codes.add_all(run_meeting(u64(seed), :as_submitted)) }
  expect codes.keys().sorted() == [
    "circular_dependency",
    "clause_exists",
    "clause_missing",
    "clause_taken",
    "conflicts_with_parent",
    "dependency_lost",
    "dependency_too_late",
    "depends_on_rival",
    "jumps_queue",
    "rival_carried",
    "settled",
    "unknown_proposal",
  ]
}

test "a meeting agrees with the model, and can go on to its end, however its steps are annulled" (
  seed: u64,
  rule: AmendmentOrder,
) {
  _ = run_meeting(seed, rule, annuls: true)
}

test "the random meetings have annulments that are refused" {
  codes = run_meeting(0, :as_submitted, annuls: true)
  expect codes.has("annul already_annulled") and codes.has("annul built_on")
}

// Those meetings almost never reach a circle. Here 5 is withdrawn, and the rule is turned around so
// that two later amendments can depend the other way.
test "an annulment is refused for a circle exactly if the model gets stuck" {
  pairs: List<(Number, Number)> = [(2, 3), (2, 4), (3, 4)]
  var rng = random.new(0), desk = Desk {}
  var proceedings = proceedings_of([draft([]), draft([1]), draft([1]), draft([1])])
  first = pairs[each(0..3)]
  proceedings.submit(draft([1, first.1], depends_on: [first.0]))
  proceedings.withdraw(5, a_minute())
  proceedings.choose_rule(:latest_first)
  later = [pairs[each(0..3)], pairs[each(0..3)]]
  for (parent, needed) in later { proceedings.submit(draft([1, parent], depends_on: [needed])) }

  for proposal in proceedings.agenda.proposals { desk.submit(proposal) }
  desk.defeat(5, :withdrawn)
  is_circle = later.has(first) or (first == (2, 4) and later.has((2, 3)) and later.has((3, 4)))
  expect (annul_one(edit rng, edit proceedings, edit desk) == "circular_dependency") == is_circle
  expect proceedings.remaining_votes().map(number => Int(number)) == desk.order(proceedings.rule)
}

// An earlier build accepted any dependency that made no circle.
test "a stored meeting opens and is ordered as the model says, however late its dependencies are" (
  seed: u64,
  rule: AmendmentOrder,
) {
  var rng = random.new(seed), desk = Desk {}, agenda = agenda_of([])
  for _ in 0..25 {
    proposal = desk.random_proposal(edit rng)
    if desk.objections(proposal, rule).has("unknown_proposal") { continue }
    var with_it = copy agenda, trial = copy desk
    _ = with_it.add(proposal)
    trial.submit(proposal)
    restored = Proceedings.restore(plain_state(rule), with_it, [], Map())
    expect (restored is none) == trial.gets_stuck()
    proceedings = restored else continue
    expect proceedings.remaining_votes().map(number => Int(number)) == trial.order(rule)
    agenda = with_it
    desk = trial
  }
}
