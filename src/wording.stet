// What a motion says, given the results so far.
part wording/proofs

import json { Json }
import ./agenda { Agenda, Number, kept_apart, secured }
import ./clauses { Change, ClauseNumber }

// `source` is the proposal that gave the clause these words.
pub data Clause { number: ClauseNumber, text: Text, source: Number }
pub Clause is Json

// Returns the text that the council adopted, which is empty unless the motion was carried.
pub fn final_text(agenda: Agenda, motion: Number) -> List<Clause> {
  // Each clause has the words of a change that took effect, and that no later one replaced.
  claim every clause in result { is_adopted(agenda, motion, clause) }

  // Each change that took effect is there, unless an amendment to that very proposal changed the
  // clause again, and took effect too.
  claim every at, proposal in agenda.proposals {
    every number, change in proposal.changes {
      if counts(agenda, motion, [], at + 1) {
        shows(result, at + 1, number, change) or is_amended(agenda, motion, at + 1, number)
      }
    }
  }

  sources = last_changes(agenda, motion, [])
  proof only_amendments_override(agenda, motion, sources)
  clauses_from(agenda, sources)
}

// Returns the text that a proposal changes, as the proposals above it have it now.
pub fn text_without(agenda: Agenda, number: Number) -> List<Clause> {
  clauses_from(
    agenda,
    last_changes(agenda, agenda.motion_of(number), agenda.proposal(number).ancestors),
  )
}

// Returns that same text with the proposal's changes, as they've been amended so far.
pub fn text_with(agenda: Agenda, number: Number) -> List<Clause> {
  clauses_from(agenda, last_changes(agenda, agenda.motion_of(number), agenda.levels(number)))
}

// For each clause, the proposal that has the last word on it.
type Sources = Map<ClauseNumber, Number>

// Counts the proposals in `assumed` as carried too. An amendment has a higher number than what it
// amends, so it overrides that.
fn last_changes(agenda: Agenda, motion: Number, assumed: [Number]) -> Sources {
  claim are_last_changes(agenda, motion, assumed, agenda.proposals.size, result)

  var sources: Sources = Map()
  for at, proposal in agenda.proposals {
    invariant are_last_changes(agenda, motion, assumed, at, sources)

    number = at + 1
    if agenda.motion_of(number) == motion and agenda.would_take_effect(number, assumed) {
      spec before = sources
      for clause, _ in proposal.changes {
        invariant every key: ClauseNumber {
          sources.get(key)
            == if proposal.changes.has(key) and not _rest.has(key) {
              some(number)
            } else {
              before.get(key)
            }
        }

        sources[clause] = number
      }
    }
  }

  sources
}

fn clauses_from(agenda: Agenda, sources: Sources) -> List<Clause> {
  claim every clause in result {
    sources.get(clause.number) == clause.source and has_its_words(agenda, clause)
  }

  claim every number, source in sources {
    change_by(agenda, source, number) is some(:remove)
      or any clause in result { clause.number == number }
  }

  var found = List<Clause>()
  for number, source in sources {
    invariant every clause in found {
      sources.get(clause.number) == clause.source and has_its_words(agenda, clause)
    }

    invariant every done, by in sources {
      _rest.has(done)
        or change_by(agenda, by, done) is some(:remove)
        or any clause in found { clause.number == done }
    }

    if agenda.proposal(source).changes[number].wording() is some(text) {
      found.push(Clause { number, text, source })
    }
  }

  found.sorted_by(clause => clauses.position(clause.number))
}
