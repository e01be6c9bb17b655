// What the claims about a motion's text mean. Each supposes that the proposals in `assumed` are
// carried too, so with none of those, it's about the final text.
part of wording

// For each clause, the text has the last change that counts, and it has nothing else.
pub spec fn is_text(agenda: Agenda, motion: Int, assumed: [Number], text: [Clause]) -> Bool {
  is_in_order(text)
    and (every clause in text {
      has_its_words(agenda, clause)
        and is_last(agenda, motion, assumed, clause.source, clause.number)
    })
    and every at, proposal in agenda.proposals {
      every number, change in proposal.changes {
        if is_last(agenda, motion, assumed, at + 1, number) { shows(text, at + 1, number, change) }
      }
    }
}

// Each change that counts is there, unless an amendment to that very proposal changed the clause
// again, and counts too.
spec fn loses_no_change(agenda: Agenda, motion: Int, assumed: [Number], text: [Clause]) -> Bool {
  every at, proposal in agenda.proposals {
    every number, change in proposal.changes {
      if change_counts(agenda, motion, assumed, at + 1, number) {
        shows(text, at + 1, number, change) or is_amended(agenda, motion, assumed, at + 1, number)
      }
    }
  }
}

// The order is strict, so no clause is listed twice.
spec fn is_in_order(text: [Clause]) -> Bool {
  every later in 0..text.size {
    every earlier in 0..later {
      clauses.position(text[earlier].number) < clauses.position(text[later].number)
    }
  }
}

pub spec fn motion_over(agenda: Agenda, number: Int) -> Int {
  levels_above(agenda.proposals, number).first() else number
}

// It belongs to the motion, and was carried at every level that isn't assumed.
spec fn counts(agenda: Agenda, motion: Int, assumed: [Number], number: Int) -> Bool {
  1 <= number <= agenda.proposals.size
    and motion_over(agenda, number) == motion
    and secured(agenda.proposals, agenda.fates, number, assumed)
}

// It counts, and so does its change to this clause.
spec fn change_counts(
  agenda: Agenda,
  motion: Int,
  assumed: [Number],
  number: Int,
  clause: ClauseNumber,
) -> Bool {
  counts(agenda, motion, assumed, number)
    and changes(agenda.proposals, agenda.fates, number, clause)
}

// Its change to the clause counts, and no later one does.
spec fn is_last(
  agenda: Agenda,
  motion: Int,
  assumed: [Number],
  number: Int,
  clause: ClauseNumber,
) -> Bool {
  change_counts(agenda, motion, assumed, number, clause)
    and every other in 1..agenda.proposals.size + 1 {
      if change_counts(agenda, motion, assumed, other, clause) { other <= number }
    }
}

spec fn change_by(agenda: Agenda, number: Int, clause: ClauseNumber) -> Change? {
  if 1 <= number <= agenda.proposals.size {
    agenda.proposals[number - 1].changes.get(clause)
  } else {
    none
  }
}

spec fn has_its_words(agenda: Agenda, clause: Clause) -> Bool {
  change_by(agenda, clause.source, clause.number) is some(:add(words) | :replace(words))
    and words == clause.text
}

spec fn shows(text: [Clause], source: Int, number: ClauseNumber, change: Change) -> Bool {
  if change is :remove {
    return every clause in text { clause.number != number }
  }

  any clause in text { clause.number == number and clause.source == source }
}

spec fn is_amended(
  agenda: Agenda,
  motion: Int,
  assumed: [Number],
  number: Int,
  clause: ClauseNumber,
) -> Bool {
  any at, other in agenda.proposals {
    other.ancestors.has(number) and change_counts(agenda, motion, assumed, at + 1, clause)
  }
}

// ## What a vote would alter

// What the clause says, or none if the text doesn't have it.
pub spec fn words_of(
  agenda: Agenda,
  motion: Int,
  assumed: [Number],
  clause: ClauseNumber,
) -> Text? {
  last = try range_list(1, agenda.proposals.size + 1)
    .last_where(it => change_counts(agenda, motion, assumed, it, clause))
  words_by(agenda, last, clause)
}

spec fn words_by(agenda: Agenda, number: Int, clause: ClauseNumber) -> Text? {
  if change_by(agenda, number, clause) is some(:add(words) | :replace(words)) {
    words
  } else {
    none
  }
}

// `words` are what the text has for the clause, which is none if it's left out.
pub spec fn reads(text: [Clause], number: ClauseNumber, words: Text?) -> Bool {
  if words is none {
    return every clause in text { clause.number != number }
  }

  any clause in text { clause.number == number and words == clause.text }
}

// Carrying the proposal would give the clause other words, or add it, or remove it.
pub spec fn alters(agenda: Agenda, number: Number, clause: ClauseNumber) -> Bool {
  (motion, above) = (motion_over(agenda, number), levels_above(agenda.proposals, number))
  words_of(agenda, motion, above + [number], clause) != words_of(agenda, motion, above, clause)
}

// The proposal, or an amendment that was carried into it, counts as changing the clause.
pub spec fn brings_a_change(agenda: Agenda, number: Number, clause: ClauseNumber) -> Bool {
  (motion, above) = (motion_over(agenda, number), levels_above(agenda.proposals, number))
  any part in 1..agenda.proposals.size + 1 {
    within(agenda.proposals, part, number)
      and change_counts(agenda, motion, above + [number], part, clause)
  }
}

// `text` has each clause of `other`. Its source may only differ if the proposal doesn't alter it.
pub spec fn has_the_clauses(
  agenda: Agenda,
  number: Number,
  text: [Clause],
  other: [Clause],
) -> Bool {
  every it in other {
    text.has(it) or (not alters(agenda, number, it.number) and reads(text, it.number, it.text))
  }
}
