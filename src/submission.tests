import ./drafts { agenda_of, draft }

fn park() -> Agenda {
  agenda_of([
    draft([], "+1=park +2=dawn +3=dogs"),
    draft([1], "-2 +4=trees"),
    draft([1], "1=pool"),
    draft([], "+1=bus", depends_on: [1]),
  ])
}

fn accepts(proposal: Proposal) -> Bool {
  submit(park(), :as_submitted, proposal).proposal(5) == proposal
}

test "a change has to fit the text that its parent would leave" {
  expect submit(park(), :as_submitted, draft([1], "+2=noon")) fails Flaw.clause_exists("2")
  expect submit(park(), :as_submitted, draft([1], "4=oaks")) fails Flaw.clause_missing("4")
  expect submit(park(), :as_submitted, draft([1, 2], "-2")) fails Flaw.clause_missing("2")
  expect accepts(draft([1, 2], "+2=noon 4=oaks -3"))
}

test "a new clause's number is only shared on purpose" {
  expect submit(park(), :as_submitted, draft([1], "+4=benches")) fails Flaw.clause_taken("4", 2)
  expect accepts(draft([1], "+4A=benches"))
  expect accepts(draft([1], "+4=benches", conflicts_with: [2]))
  expect accepts(draft([4], "+4=benches"))

  var agenda = park()
  agenda.vote(2, false)
  expect submit(agenda, :as_submitted, draft([1], "+4=benches")).is_open(5)
}

test "a number is free again once the amendment that added it is lost with its parent" {
  var agenda = submit(park(), :as_submitted, draft([1, 3], "+5=slides"))
  agenda.vote(5, true)
  expect submit(agenda, :as_submitted, draft([1], "+5=swings")) fails Flaw.clause_taken("5", 5)
  agenda.vote(3, false)
  expect submit(agenda, :as_submitted, draft([1], "+5=swings")).is_open(6)
}

test "links have to name earlier proposals" {
  expect submit(park(), :as_submitted, draft([1], "-3", depends_on: [
    5,
  ])) fails Flaw.unknown_proposal(5)
  expect submit(park(), :as_submitted, draft([1], "-3", conflicts_with: [
    9,
  ])) fails Flaw.unknown_proposal(9)
}

test "links that contradict each other are refused" {
  expect submit(park(), :as_submitted, draft([1, 2], "-3", conflicts_with: [
    1,
  ])) fails Flaw.conflicts_with_parent(1)
  expect submit(park(), :as_submitted, draft([1], "-3", [3], conflicts_with: [
    3,
  ])) fails Flaw.depends_on_rival(3)
  expect submit(park(), :as_submitted, draft([1], "1=zoo", depends_on: [
    3,
  ])) fails Flaw.depends_on_rival(3)
  expect submit(park(), :as_submitted, draft([1], "-3", depends_on: [
    4,
  ])) fails Flaw.circular_dependency(4)
}

test "an amendment's dependency has to be met before the vote on what it amends" {
  (to_first, to_second) =
    (draft([1, 2], "-3", depends_on: [3]), draft([1, 3], "-3", depends_on: [2]))
  expect submit(park(), :as_submitted, to_first) fails Flaw.dependency_too_late(3)
  expect submit(park(), :latest_first, to_first).is_open(5)
  expect submit(park(), :as_submitted, to_second).is_open(5)
  expect submit(park(), :latest_first, to_second) fails Flaw.dependency_too_late(2)

  two_motions = agenda_of([draft([], "+1=park"), draft([], "+1=bus")])
  rule = each(AmendmentOrder.all)
  expect submit(two_motions, rule, draft([1], "-1", [2])) fails Flaw.dependency_too_late(2)
  expect submit(two_motions, rule, draft([2], "-1", [1, 2])).is_open(3)
}
