import ./drafts { agenda_of, draft }

// Why it fell, if it did.
fn Agenda.cause(self, number: Number) -> Cause? {
  :fell(cause) = (try @fate(number)).outcome else return none
  cause
}

// A motion (1), an amendment to it (2), and an amendment to that (3).
fn three_levels() -> Agenda { agenda_of([draft([]), draft([1]), draft([1, 2])]) }

test "nothing is voted on while an amendment to it is open" {
  var agenda = three_levels()
  expect agenda.vote(1, true) fails Refusal.not_ready(1)
  expect agenda.vote(2, false) fails Refusal.not_ready(2)
  for number in reverse 1..=3 { agenda.vote(number, true) }
  expect agenda.fate(1) == Fate { step: 3, outcome: :carried }
}

test "what's settled can't be voted on, withdrawn or amended" {
  var agenda = three_levels()
  agenda.vote(3, each(true, false))
  expect agenda.vote(3, true) fails Refusal.settled(3)
  expect agenda.withdraw(3) fails Refusal.settled(3)
  expect agenda.add(draft([1, 2, 3])) fails Refusal.settled(3)
}

test "a withdrawal takes the open amendments with it, level by level" {
  var agenda = three_levels()
  agenda.withdraw(1)
  expect agenda.fate(3) == Fate { step: 1, outcome: :fell(Cause { because: 2, link: :amends }) }
  expect agenda.chain(3) == [3, 2, 1]
}

test "an amendment that was already carried keeps its result" {
  var agenda = three_levels()
  agenda.vote(3, true)
  agenda.withdraw(2)
  expect agenda.fate(3) == Fate { step: 1, outcome: :carried }
  expect agenda.is_open(1)
}

// The three levels, and then an amendment (4) that depends on 3, an amendment to that (5), and a
// motion (6) that depends on 5.
fn with_dependents() -> Agenda {
  agenda_of(
    three_levels().proposals
      + [draft([1], depends_on: [3]), draft([1, 4]), draft([], depends_on: [5])]
  )
}

test "a defeat is followed through dependencies and amendments, into other motions" {
  var agenda = with_dependents()
  if each(true, false) { agenda.withdraw(3) } else { agenda.vote(3, false) }
  expect agenda.cause(4) == Cause { because: 3, link: :depends_on(3) }
  expect agenda.chain(6) == [6, 5, 4, 3]
  expect agenda.is_open(1) and agenda.is_open(2)
}

test "a dependency that was carried is still lost if the proposal above it is rejected" {
  var agenda = with_dependents()
  agenda.vote(3, true)
  agenda.vote(2, false)
  expect agenda.cause(4) == Cause { because: 2, link: :depends_on(3) }
}

test "a vote waits until what it depends on is part of the text that it amends" {
  var agenda = with_dependents()
  agenda.vote(5, true)
  expect agenda.vote(4, true) fails Refusal.not_ready(4)
  agenda.vote(3, true)
  expect agenda.vote(4, true) fails Refusal.not_ready(4)
  agenda.vote(2, true)
  agenda.vote(4, true)
  expect agenda.vote(6, true) fails Refusal.not_ready(6)
  agenda.vote(1, true)
  agenda.vote(6, true)
}

test "a new proposal can't depend on one that's lost" {
  var agenda = three_levels()
  agenda.vote(3, true)
  agenda.withdraw(2)
  expect agenda.add(draft([1], depends_on: [3])) fails Refusal.would_fall(Cause {
    because: 2,
    link: :depends_on(3),
  })
}

fn lost_to(because: Number, own: Number, rival: Number, clause: ClauseNumber? = none) -> Cause {
  Cause { because, link: :conflicts(Conflict { own, rival, clause }) }
}

test "a conflict works both ways, and only when one side is carried" {
  (first, second) = each((1, 2), (2, 1))
  var agenda = agenda_of([draft([]), draft([], conflicts_with: [1])])
  carries = each(true, false)
  agenda.vote(first, carries)
  expect agenda.cause(second) == if carries { some(lost_to(first, second, first)) } else { none }
}

test "amendments to the same clause are rivals, but not across motions" {
  var agenda = agenda_of([
    draft([], "+1=park +2=dawn"),
    draft([1], "2=noon"),
    draft([1], "-2"),
    draft([1], "1=pool"),
    draft([], "+1=bus +2=tram"),
    draft([5], "2=train"),
  ])
  agenda.vote(2, true)
  expect agenda.cause(3) == lost_to(2, own: 3, rival: 2, clause: "2")
  expect agenda.is_open(1) and agenda.is_open(4) and agenda.is_open(6)
  expect agenda.add(draft([1], "2=dusk")) fails Refusal.outvoted(2)
  expect agenda.add(draft([1, 4], "2=dusk")) fails Refusal.outvoted(2)
  expect agenda.add(draft([5], conflicts_with: [2])) == 7
}

// Amendments 2 and 3 have nothing in common, but the amendments to them, 4 and 5, are rivals.
fn with_rival_cousins() -> Agenda {
  agenda_of([
    draft([], "+1=park +2=dawn +3=dogs"),
    draft([1], "1=pool"),
    draft([1], "2=noon"),
    draft([1, 2], "3=cats"),
    draft([1, 3], "-3"),
  ])
}

test "a carried rival brings nothing down until the proposal above it is carried too" {
  var agenda = with_rival_cousins()
  agenda.vote(4, true)
  expect agenda.is_open(5)
  carries = each(true, false)
  agenda.vote(2, carries)
  expect agenda.cause(5)
    == if carries { some(lost_to(2, own: 5, rival: 4, clause: "3")) } else { none }
  expect agenda.is_open(3)
}

test "a proposal falls if an amendment that was carried into it loses a conflict" {
  var agenda = with_rival_cousins()
  for number in [5, 4, 2] { agenda.vote(number, true) }
  expect agenda.cause(3) == lost_to(2, own: 5, rival: 4, clause: "3")
  expect agenda.chain(3) == [3, 2]
}

fn at_step(step: Int, outcome: Outcome = :carried) -> Fate? { Fate { step, outcome } }

test "a saved agenda that breaks a rule is refused" {
  amended = [draft([]), draft([1])]
  dependent = [draft([]), draft([], depends_on: [1])]
  rivals = [draft([]), draft([], conflicts_with: [1])]
  expect Agenda.restore(amended, [at_step(2), at_step(1)], 2) is not none

  expect Agenda.restore([draft([1])], [none], 0) is none
  expect Agenda.restore(amended, [at_step(1), none], 1) is none
  expect Agenda.restore(amended, [at_step(1), at_step(2)], 2) is none
  expect Agenda.restore(amended, [none, at_step(1, :fell(Cause { because: 1, link: :amends }))], 1)
    is none
  expect Agenda.restore(dependent, [at_step(1, :rejected), none], 1) is none
  expect Agenda.restore(dependent, [none, at_step(1)], 1) is none
  expect Agenda.restore(rivals, [at_step(1), at_step(2)], 2) is none
  expect Agenda.restore(rivals, [at_step(1), none], 1) is none
}

test "a saved agenda is refused unless each step that stands is one vote or withdrawal" {
  motions = [draft([]), draft([])]
  expect Agenda.restore(motions, [at_step(2), at_step(1, :withdrawn)], 2) is not none
  expect Agenda.restore(motions, [at_step(1), at_step(1)], 1) is none
  expect Agenda.restore(motions, [at_step(0), none], 0) is none
}

// ## Reopening a step

test "reopening a step opens all that it settled, leaves the rest, and uses up its number" {
  var agenda = agenda_of(with_dependents().proposals + [draft([])])
  agenda.withdraw(3)
  agenda.vote(7, true)
  agenda.reopen(1)
  expect agenda.fates == [none, none, none, none, none, none, at_step(2)]
  agenda.vote(3, true)
  expect agenda.fate(3) == at_step(3)
}

test "a step rests on another if it settled a proposal above one that would be reopened" {
  var agenda = three_levels()
  agenda.vote(3, each(true, false))
  match each(0..3) {
    0 => agenda.vote(2, each(true, false))
    1 => agenda.withdraw(2)
    else => agenda.withdraw(1)
  }

  expect agenda.reopen(1) fails Refusal.built_on(2)
  for step in [2, 1] { agenda.reopen(step) }
  expect agenda.fates == three_levels().fates
}

test "each step that defeated a reopened proposal's dependency rests on it, and the latest is named" {
  var agenda = with_dependents()
  agenda.withdraw(4)
  agenda.vote(3, false)
  agenda.withdraw(2)
  for later in [3, 2] {
    expect agenda.reopen(1) fails Refusal.built_on(later)
    agenda.reopen(later)
  }

  agenda.reopen(1)
}

test "a carried rival only rests on a step once it's in the text that the reopened proposal amends" {
  var agenda = with_rival_cousins()
  agenda.withdraw(5)
  agenda.vote(4, true)
  if each(true, false) {
    agenda.vote(2, true)
    expect agenda.reopen(1) fails Refusal.built_on(3)
  } else {
    agenda.reopen(1)
  }
}

test "a reopened proposal would lose by an amendment that was carried into it" {
  var agenda = with_rival_cousins()
  agenda.vote(5, true)
  agenda.vote(3, false)
  for number in [4, 2] { agenda.vote(number, true) }
  expect agenda.reopen(2) fails Refusal.built_on(4)
}

test "a reopened amendment counts as changing a clause that a vote on its parent spared" {
  var agenda = agenda_of([draft([], "+1=park"), draft([1], "1=park"), draft([1, 2], "1=pool")])
  agenda.vote(3, false)
  agenda.vote(2, true)
  agenda.vote(agenda.add(draft([1], "1=lido")), true)
  expect agenda.reopen(1) fails Refusal.built_on(3)
}

test "a vote rests on the step that met its own dependency, but a vote on its amendment doesn't" {
  var agenda = agenda_of([draft([]), draft([], depends_on: [1]), draft([2])])
  for number in [1, 3] { agenda.vote(number, true) }
  match each(0..3) {
    0 => {}
    1 => agenda.withdraw(2)
    else => {
      agenda.vote(2, each(true, false))
      expect agenda.reopen(1) fails Refusal.built_on(3)
      agenda.reopen(3)
    }
  }

  agenda.reopen(1)
  expect agenda.is_open(1) and agenda.fate(3) == at_step(2)
}
