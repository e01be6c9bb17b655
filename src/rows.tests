import ./drafts { draft, plain_state }

fn empty_meeting() -> Proceedings { restore(plain_state(), Rows {}) else panic("it has no rows") }

// It has each kind of result, and each kind of fall.
fn full_meeting() -> Proceedings {
  var meeting = empty_meeting()
  for proposal in [
    draft([], "+1=park +2=dawn"),
    draft([1], "2=noon +2A=trees"),
    draft([1], "-2"),
    draft([1, 3], "1=pool"),
    draft([], "+1=bus", depends_on: [3]),
    draft([], "+1=tram", conflicts_with: [5]),
  ] {
    meeting.submit(proposal)
  }

  minute = Minute { recorded_by: 7, at: Moment.epoch() }
  meeting.put_question(2)
  meeting.record_vote(2, 1, true, Minute {
    ..minute,
    tally: Tally { in_favor: 5, against: 3, abstained: 1 },
  })

  meeting.withdraw(6, minute)
  meeting.put_question(1)
  meeting.record_vote(1, 1, false, minute)
  meeting
}

test "a meeting is restored from its rows, whichever way its changes and results are listed" {
  var saved = added(1, empty_meeting(), full_meeting())
  if each(true, false) {
    saved.changes.reverse()
    saved.fates.reverse()
  }

  expect restore(plain_state(), saved) == full_meeting()
  expect added(1, full_meeting(), full_meeting()) == Rows {}
}

test "an annulment only adds its own row, and a proposal that's settled again is restored" {
  var meeting = full_meeting(), saved = added(1, empty_meeting(), full_meeting())
  annulment = Annulment { reason: "Misheard.", recorded_by: 8, at: Moment.epoch() }
  for step in [3, 1] { meeting.annul(step, annulment) }
  annulling = added(1, full_meeting(), meeting)
  expect annulling == Rows { annulments: annulling.annulments } and annulling.annulments.size == 2

  before = copy meeting
  meeting.withdraw(1, Minute { recorded_by: 7, at: Moment.epoch() })
  later = added(1, before, meeting)
  saved.annulments = annulling.annulments + later.annulments
  saved.minutes += later.minutes
  saved.fates += later.fates
  if each(true, false) { saved.fates.reverse() }
  state = WorkingState { ..plain_state(), used_puttings: meeting.used_puttings }
  expect restore(state, saved) == meeting
}

test "a gap in the proposals or the minutes is refused" {
  var saved = added(1, empty_meeting(), full_meeting())
  if each(true, false) { saved.proposals[5].number = 7 } else { saved.minutes[2].step = 4 }
  expect restore(plain_state(), saved) is none
}
