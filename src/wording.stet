// What a motion says, given the results so far.
import ./agenda { Agenda, Number }
import ./clauses { ClauseNumber }

// `source` is the proposal that gave the clause these words.
pub data Clause { number: ClauseNumber, text: Text, source: Number }

// Returns the text that the council adopted, which is empty unless the motion was carried.
pub fn final_text(agenda: Agenda, motion: Number) -> List<Clause> { text(agenda, motion, []) }

// Returns the text that a proposal changes, as the proposals above it have it now.
pub fn text_without(agenda: Agenda, number: Number) -> List<Clause> {
  text(agenda, agenda.motion_of(number), agenda.proposal(number).ancestors)
}

// Returns that same text with the proposal's changes, as they've been amended so far.
pub fn text_with(agenda: Agenda, number: Number) -> List<Clause> {
  text(agenda, agenda.motion_of(number), agenda.levels(number))
}

// Returns the motion's text as it would be if the proposals in `assumed` were carried too.
fn text(agenda: Agenda, motion: Number, assumed: [Number]) -> List<Clause> {
  var found = List<Clause>()
  for number, source in last_changes(agenda, motion, assumed) {
    if agenda.proposal(source).changes[number].wording() is some(text) {
      found.push(Clause { number, text, source })
    }
  }

  found.sorted_by(clause => clauses.position(clause.number))
}

// Returns the proposal that has the last word on each clause. An amendment has a higher number than
// what it amends, so it comes later.
fn last_changes(agenda: Agenda, motion: Number, assumed: [Number]) -> Map<ClauseNumber, Number> {
  var sources = Map<ClauseNumber, Number>()
  for at, proposal in agenda.proposals {
    number = at + 1
    if agenda.motion_of(number) == motion and agenda.would_take_effect(number, assumed) {
      for clause, _ in proposal.changes { sources[clause] = number }
    }
  }

  sources
}
