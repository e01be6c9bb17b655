import ./drafts { draft, plain_state }

fn empty_proceedings() -> Proceedings {
  restore(plain_state(), Rows {}) else panic("it has no rows")
}

// It has each kind of result, and each kind of fall.
fn full_proceedings() -> Proceedings {
  var proceedings = empty_proceedings()
  for proposal in [
    draft([], "+1=park +2=dawn"),
    draft([1], "2=noon +2A=trees"),
    draft([1], "-2"),
    draft([1, 3], "1=pool"),
    draft([], "+1=bus", depends_on: [3]),
    draft([], "+1=tram", conflicts_with: [5]),
  ] {
    proceedings.submit(proposal)
  }

  minute = Minute { recorded_by: 7, at: Moment.epoch() }
  proceedings.put_question(2)
  proceedings.record_vote(2, 1, true, Minute {
    ..minute,
    tally: Tally { in_favor: 5, against: 3, abstained: 1 },
  })

  proceedings.withdraw(6, minute)
  proceedings.put_question(1)
  proceedings.record_vote(1, 1, false, minute)
  proceedings
}

test "a meeting is restored from its rows, whichever way its changes and results are listed" {
  var saved = added(1, empty_proceedings(), full_proceedings())
  if each(true, false) {
    saved.changes.reverse()
    saved.fates.reverse()
  }

  expect restore(plain_state(), saved) == full_proceedings()
  expect added(1, full_proceedings(), full_proceedings()) == Rows {}
}

test "an annulment only adds its own row, and a proposal that's settled again is restored" {
  var proceedings = full_proceedings(), saved = added(1, empty_proceedings(), full_proceedings())
  annulment = Annulment { reason: "Misheard.", recorded_by: 8, at: Moment.epoch() }
  for step in [3, 1] { proceedings.annul(step, annulment) }
  annulling = added(1, full_proceedings(), proceedings)
  expect annulling == Rows { annulments: annulling.annulments } and annulling.annulments.size == 2

  before = copy proceedings
  proceedings.withdraw(1, Minute { recorded_by: 7, at: Moment.epoch() })
  later = added(1, before, proceedings)
  saved.annulments = annulling.annulments + later.annulments
  saved.minutes += later.minutes
  saved.fates += later.fates
  if each(true, false) { saved.fates.reverse() }
  state = WorkingState { ..plain_state(), used_puttings: proceedings.used_puttings }
  expect restore(state, saved) == proceedings
}

test "a gap in the proposals or the minutes is refused" {
  var saved = added(1, empty_proceedings(), full_proceedings())
  if each(true, false) { saved.proposals[5].number = 7 } else { saved.minutes[2].step = 4 }
  expect restore(plain_state(), saved) is none
}
