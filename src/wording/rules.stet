// What the claims about a motion's text mean. Each supposes that the proposals in `assumed` are
// carried too, so with none of those, it's about the final text.
part of wording

// For each clause, the text has the last change that counts, and it has nothing else.
pub spec fn is_text(agenda: Agenda, motion: Int, assumed: [Number], text: [Clause]) -> Bool {
  is_in_order(text)
    and (every clause in text {
      has_its_words(agenda, clause)
        and is_last(agenda, motion, assumed, clause.source, clause.number)
    })
    and every at, proposal in agenda.proposals {
      every number, change in proposal.changes {
        if is_last(agenda, motion, assumed, at + 1, number) { shows(text, at + 1, number, change) }
      }
    }
}

// Each change that counts is there, unless an amendment to that very proposal changed the clause
// again, and counts too.
spec fn loses_no_change(agenda: Agenda, motion: Int, assumed: [Number], text: [Clause]) -> Bool {
  every at, proposal in agenda.proposals {
    every number, change in proposal.changes {
      if counts(agenda, motion, assumed, at + 1) {
        shows(text, at + 1, number, change) or is_amended(agenda, motion, assumed, at + 1, number)
      }
    }
  }
}

// The order is strict, so no clause is listed twice.
spec fn is_in_order(text: [Clause]) -> Bool {
  every later in 0..text.size {
    every earlier in 0..later {
      clauses.position(text[earlier].number) < clauses.position(text[later].number)
    }
  }
}

pub spec fn motion_over(agenda: Agenda, number: Int) -> Int {
  levels_above(agenda.proposals, number).first() else number
}

// It belongs to the motion, and was carried at every level that isn't assumed.
spec fn counts(agenda: Agenda, motion: Int, assumed: [Number], number: Int) -> Bool {
  1 <= number <= agenda.proposals.size
    and motion_over(agenda, number) == motion
    and secured(agenda.proposals, agenda.fates, number, assumed)
}

// It counts, and no later proposal that counts changes the clause.
spec fn is_last(
  agenda: Agenda,
  motion: Int,
  assumed: [Number],
  number: Int,
  clause: ClauseNumber,
) -> Bool {
  counts(agenda, motion, assumed, number) and every at, other in agenda.proposals {
    if other.changes.has(clause) and counts(agenda, motion, assumed, at + 1) { at + 1 <= number }
  }
}

spec fn change_by(agenda: Agenda, number: Int, clause: ClauseNumber) -> Change? {
  if 1 <= number <= agenda.proposals.size {
    agenda.proposals[number - 1].changes.get(clause)
  } else {
    none
  }
}

spec fn has_its_words(agenda: Agenda, clause: Clause) -> Bool {
  change_by(agenda, clause.source, clause.number) is some(:add(words) | :replace(words))
    and words == clause.text
}

spec fn shows(text: [Clause], source: Int, number: ClauseNumber, change: Change) -> Bool {
  if change is :remove {
    return every clause in text { clause.number != number }
  }

  any clause in text { clause.number == number and clause.source == source }
}

spec fn is_amended(
  agenda: Agenda,
  motion: Int,
  assumed: [Number],
  number: Int,
  clause: ClauseNumber,
) -> Bool {
  any at, other in agenda.proposals {
    other.ancestors.has(number)
      and other.changes.has(clause)
      and counts(agenda, motion, assumed, at + 1)
  }
}
