import ./drafts { agenda_of, draft }

fn four_amendments() -> Agenda {
  agenda_of([
    draft([], "+1=park +2=dawn +3=dogs +10=fees"),
    draft([1], "10=free"),
    draft([1], "3=cats +2A=trees"),
    draft([1], "-3"),
    draft([1], "2=noon 10=cheap"),
    draft([], "+1=bus"),
  ])
}

test "the council's rule orders the amendments, and the motions stay as submitted" {
  expect remaining(four_amendments(), :as_submitted) == [2, 3, 4, 5, 1, 6]
  expect remaining(four_amendments(), :latest_first) == [5, 4, 3, 2, 1, 6]
  expect remaining(four_amendments(), :by_clause) == [5, 3, 4, 2, 1, 6]
  expect remaining(four_amendments(), :furthest_first) == [4, 3, 5, 2, 1, 6]
}

test "an amendment's own amendments come just before it, and what's settled is left out" {
  var agenda = four_amendments()
  for text in ["elms", "oaks"] { _ = agenda.add(draft([1, 3], "2A={text}")) }
  agenda.withdraw(4)
  expect remaining(agenda, :as_submitted) == [2, 7, 8, 3, 5, 1, 6]
  expect remaining(agenda, :latest_first) == [5, 8, 7, 3, 2, 1, 6]
  expect remaining(agenda_of([]), each(AmendmentOrder.all)).is_empty()
}

test "a dependent waits for its dependency's own turn" {
  var agenda = four_amendments()
  _ = agenda.add(draft([1], "1=pool", depends_on: [2]))
  expect remaining(agenda, :latest_first) == [5, 4, 3, 2, 7, 1, 6]
}

test "a stored amendment that depends on a later motion holds back only its own motion" {
  agenda = agenda_of([
    draft([], "+1=park"),
    draft([], "+1=bus"),
    draft([2], "1=tram"),
    draft([1], "1=depot", depends_on: [3]),
    draft([1], "1=pool"),
    draft([], "+1=fees"),
  ])
  expect remaining(agenda, :as_submitted) == [5, 3, 2, 4, 1, 6]
}

test "a dependency is circular only if it waits for the new proposal's parent" {
  agenda = agenda_of([
    draft([], "+1=park"),
    draft([], "+1=bus", depends_on: [1]),
    draft([], "+1=fees", depends_on: [2]),
    draft([], "+1=pool"),
    draft([1], "1=zoo"),
  ])
  expect circular_dependency(agenda, draft([1], depends_on: [4, 3])) == 3
  expect circular_dependency(agenda, draft([1, 5], depends_on: [2])) == 2
  expect circular_dependency(agenda, draft([1], depends_on: [1, 4, 5])) is none
  expect circular_dependency(agenda, draft([], depends_on: [3])) is none
}
