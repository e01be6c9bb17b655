import random { Rng }
import ./drafts { agenda_of, draft }
import ./model { Desk, clauses_in_order }
import ./voting_order { AmendmentOrder }
import ./wording { Clause }

fn park() -> Agenda {
  agenda_of([
    draft([], "+1=park +2=dawn +3=dogs"),
    draft([1], "-2 +4=trees"),
    draft([1], "1=pool"),
    draft([], "+1=bus", depends_on: [1]),
  ])
}

fn accepts(proposal: Proposal) -> Bool { submit(park(), proposal).proposal(5) == proposal }

test "a change has to fit the text that its parent would leave" {
  expect submit(park(), draft([1], "+2=noon")) fails Flaw.clause_exists("2")
  expect submit(park(), draft([1], "4=oaks")) fails Flaw.clause_missing("4")
  expect submit(park(), draft([1, 2], "-2")) fails Flaw.clause_missing("2")
  expect accepts(draft([1, 2], "+2=noon 4=oaks -3"))
}

test "a new clause's number is only shared on purpose" {
  expect submit(park(), draft([1], "+4=benches")) fails Flaw.clause_taken("4", 2)
  expect accepts(draft([1], "+4A=benches"))
  expect accepts(draft([1], "+4=benches", conflicts_with: [2]))
  expect accepts(draft([4], "+4=benches"))

  var meeting = park()
  meeting.vote(2, false)
  expect submit(meeting, draft([1], "+4=benches")).is_open(5)
}

test "links have to name earlier proposals" {
  expect submit(park(), draft([1], "-3", depends_on: [5])) fails Flaw.unknown_proposal(5)
  expect submit(park(), draft([1], "-3", conflicts_with: [9])) fails Flaw.unknown_proposal(9)
}

test "links that contradict each other are refused" {
  expect submit(park(), draft([1, 2], "-3", conflicts_with: [1])) fails Flaw.conflicts_with_parent(
    1
  )
  expect submit(park(), draft([1], "-3", [3], conflicts_with: [3])) fails Flaw.depends_on_rival(3)
  expect submit(park(), draft([1], "1=zoo", depends_on: [3])) fails Flaw.depends_on_rival(3)
  expect submit(park(), draft([1], "-3", depends_on: [4])) fails Flaw.circular_dependency(4)
  expect accepts(draft([1, 2], "-3", depends_on: [3]))
}

// ## Whole meetings, against the model

fn random_links(edit rng: Rng, count: Size) -> List<Number> {
  if count == 0 or rng.below(3) > 0 { return [] }
  List.filled_by(rng.below(2) + 1, _ => rng.below(count) + 1)
}

fn random_proposal(edit rng: Rng, meeting: Agenda) -> Proposal {
  count = meeting.proposals.size
  (needs, excludes) = (random_links(edit rng, count), random_links(edit rng, count))
  open = meeting.numbers().filter(number => meeting.is_open(number))
  if open.is_empty() or rng.below(8) == 0 {
    return draft([], "+1=a +2=b +3=c +4=d", needs, excludes)
  }

  changes = List.filled_by(rng.below(2) + 1, _ => {
    clause = clauses_in_order[rng.below(clauses_in_order.size)]
    ["+{clause}=by{count}", "{clause}=by{count}", "{clause}=by{count}", "-{clause}"][rng.below(4)]
  })

  draft(meeting.levels(open[rng.below(open.size)]), changes.join(" "), needs, excludes)
}

fn by_number(text: [Clause]) -> Map<Text, Text> {
  Map.of(text, clause => ("{clause.number}", copy clause.text))
}

fn vote_on_next(edit rng: Rng, edit meeting: Agenda, edit desk: Desk, number: Number) {
  expect by_number(wording.text_with(meeting, number)) == desk.text(number)

  // The clauses that it was written against are still there, and the ones that it adds still
  // aren't.
  before = by_number(wording.text_without(meeting, number))
  expect meeting.proposal(number).changes
    .all((clause, change) => before.has(clause) != (change is :add(_)))

  carries = rng.below(4) > 0
  meeting.vote(number, carries)
  if carries { desk.carry(number) } else { desk.defeat(number, :rejected) }
}

fn expect_agreement(meeting: Agenda, desk: Desk) {
  expect Agenda.restore(meeting.proposals, meeting.fates, meeting.steps) == meeting
  for number in meeting.numbers() { expect meeting.status(number) == desk.papers[number].status }
}

test "a meeting agrees with the model, and can always go on to its end" (
  seed: u64,
  rule: AmendmentOrder,
) {
  var rng = random.new(seed), meeting = Agenda.new(), desk = Desk {}
  for turn in 0..200 {
    order = voting_order.remaining(meeting, rule)
    expect order.sorted() == meeting.numbers().filter(number => meeting.is_open(number))
    expect order.map(number => Int(number)) == desk.order(rule)

    // Proposals come first, then they're mixed with votes, and then the room only votes.
    if turn < 25 or (turn < 60 and rng.below(2) == 0) {
      proposal = random_proposal(edit rng, meeting)
      meeting = submit(meeting, proposal) catch _ { continue }
      desk.submit(proposal)
      desk.clear_out()
    } else if rng.below(12) == 0 and rng.choice(order) is some(number) {
      meeting.withdraw(number)
      desk.defeat(number, :withdrawn)
    } else if order.first() is some(number) {
      vote_on_next(edit rng, edit meeting, edit desk, number)
    } else if turn >= 60 {
      break
    }

    expect_agreement(meeting, desk)
  }

  for number in meeting.numbers().filter(number => meeting.motion_of(number) == number) {
    expected = if desk.papers[number].status == :carried { desk.text(number) } else { Map() }
    expect not meeting.is_open(number)
      and by_number(wording.final_text(meeting, number)) == expected
  }
}
