import ./drafts { draft }

// A motion (1), an amendment to it (2), and an amendment to that (3).
fn three_levels() -> Agenda {
  var agenda = Agenda {}
  _ = agenda.add(draft([]))
  _ = agenda.add(draft([1]))
  _ = agenda.add(draft([1, 2]))
  agenda
}

test "nothing is voted on while an amendment to it is open" {
  var agenda = three_levels()
  expect agenda.vote(1, true) fails Refusal.not_ready(1)
  expect agenda.vote(2, false) fails Refusal.not_ready(2)
  for number in reverse 1..=3 { agenda.vote(number, true) }
  expect agenda.fate(1) == Fate { step: 3, outcome: :carried }
}

test "what's settled can't be voted on, withdrawn or amended" {
  var agenda = three_levels()
  agenda.vote(3, each(true, false))
  expect agenda.vote(3, true) fails Refusal.settled(3)
  expect agenda.withdraw(3) fails Refusal.settled(3)
  expect agenda.add(draft([1, 2, 3])) fails Refusal.settled(3)
}

test "a withdrawal takes the open amendments with it, level by level" {
  var agenda = three_levels()
  agenda.withdraw(1)
  expect agenda.fate(3) == Fate { step: 1, outcome: :fell(Cause { because: 2, link: :amends }) }
  expect agenda.chain(3) == [3, 2, 1]
}

test "an amendment that was already carried keeps its result" {
  var agenda = three_levels()
  agenda.vote(3, true)
  agenda.withdraw(2)
  expect agenda.fate(3) == Fate { step: 1, outcome: :carried }
  expect agenda.is_open(1)
}
