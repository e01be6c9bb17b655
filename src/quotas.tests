import ./drafts { agenda_of, draft }

fn by(mover: Int, changes: Str = "") -> Proposal { Proposal { ..draft([], changes), mover } }

test "a member who has used their share doesn't keep the others out" {
  var agenda = agenda_of(List.filled(249, by(1)))
  check(agenda, by(1))
  _ = agenda.add(by(1))
  expect check(agenda, by(1)) fails error.Error { code: "over_quota", .. }
  check(agenda, by(2))
}

test "long texts use up a member's share, and then the meeting" {
  long = List.filled_by(20, at => "+{at + 1}={"x".repeat(20_000)}").join(" ")
  agenda = agenda_of([1, 2, 3, 4].map(mover => by(mover, long)))
  expect check(agenda, by(1, long)) fails error.Error { code: "over_quota", .. }
  expect check(agenda, by(5, long)) fails error.Error { code: "meeting_full", .. }
  check(agenda, by(1, "+1=short"))
}
