import ./drafts { agenda_of, draft }

fn shown(text: [Clause]) -> Text {
  text.map(clause => "{clause.number}={clause.text}/{clause.source}").join(" ")
}

fn park() -> Agenda {
  agenda_of([
    draft([], "+1=park +2=dawn +3=dogs"),
    draft([1], "2=noon +2A=trees"),
    draft([1, 2], "2A=oaks -3"),
  ])
}

test "the final text has a change only if it was carried at every level" {
  (lowest, middle, top) = (each(true, false), each(true, false), each(true, false))
  var agenda = park()
  agenda.vote(3, lowest)
  agenda.vote(2, middle)
  expect final_text(agenda, 1).is_empty()
  agenda.vote(1, top)
  expect shown(final_text(agenda, 1)) == match (top, middle, lowest) {
    (false, _, _) => ""
    (true, false, _) => "1=park/1 2=dawn/1 3=dogs/1"
    (true, true, false) => "1=park/1 2=noon/2 2A=trees/2 3=dogs/1"
    (true, true, true) => "1=park/1 2=noon/2 2A=oaks/3"
  }
}

test "a proposal is read against the proposals above it, and with its own carried amendments" {
  var agenda = park()
  expect shown(text_without(agenda, 3)) == "1=park/1 2=noon/2 2A=trees/2 3=dogs/1"
  expect shown(text_with(agenda, 3)) == "1=park/1 2=noon/2 2A=oaks/3"

  agenda.vote(3, true)
  expect shown(text_without(agenda, 2)) == "1=park/1 2=dawn/1 3=dogs/1"
  expect shown(text_with(agenda, 2)) == "1=park/1 2=noon/2 2A=oaks/3"
  expect text_without(agenda, 1).is_empty()
}

test "an amendment to an amendment can bring a clause back, or take a new one out" {
  var agenda =
    agenda_of([draft([], "+1=park +2=dawn"), draft([1], "-2 +3=dogs"), draft([1, 2], "+2=dusk -3")])
  for number in reverse 1..=3 { agenda.vote(number, true) }
  expect shown(final_text(agenda, 1)) == "1=park/1 2=dusk/3"
}

test "one motion's clauses stay out of another's text" {
  var agenda = agenda_of([draft([], "+1=park +2=dawn"), draft([], "+1=pool")])
  for number in 1..=2 { agenda.vote(number, true) }
  expect shown(final_text(agenda, 1)) == "1=park/1 2=dawn/1"
  expect shown(final_text(agenda, 2)) == "1=pool/2"
}

test "an unaltered clause keeps its source, and doesn't undo a change that's carried after it" {
  var agenda = agenda_of([
    draft([], "+1=park +2=dawn"),
    draft([1], "2=noon"),
    draft([1], "1=pool"),
    draft([1, 3], "2=dawn"),
  ])
  agenda.vote(4, true)
  expect shown(text_with(agenda, 3)) == "1=pool/3 2=dawn/1"
  for number in [2, 3, 1] { agenda.vote(number, true) }
  expect shown(final_text(agenda, 1)) == "1=pool/3 2=noon/2"
}
