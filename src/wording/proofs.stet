// What the claims about a motion's text mean, and their lemmas.
part of wording

// It belongs to the motion, and was carried at every level that isn't assumed.
spec fn counts(agenda: Agenda, motion: Number, assumed: [Number], number: Int) -> Bool {
  1 <= number <= agenda.proposals.size
    and (agenda.proposals[number - 1].ancestors.first() else number) == motion
    and secured(agenda.proposals, agenda.fates, number, assumed)
}

spec fn change_by(agenda: Agenda, number: Int, clause: ClauseNumber) -> Change? {
  if 1 <= number <= agenda.proposals.size {
    agenda.proposals[number - 1].changes.get(clause)
  } else {
    none
  }
}

spec fn has_its_words(agenda: Agenda, clause: Clause) -> Bool {
  change_by(agenda, clause.source, clause.number) is some(:add(words) | :replace(words))
    and words == clause.text
}

spec fn is_adopted(agenda: Agenda, motion: Number, clause: Clause) -> Bool {
  counts(agenda, motion, [], clause.source)
    and has_its_words(agenda, clause)
    and every at, other in agenda.proposals {
      if other.changes.has(clause.number) and counts(agenda, motion, [], at + 1) {
        at + 1 <= clause.source
      }
    }
}

spec fn shows(text: [Clause], source: Int, number: ClauseNumber, change: Change) -> Bool {
  if change is :remove {
    return every clause in text { clause.number != number }
  }

  any clause in text { clause.number == number and clause.source == source }
}

spec fn is_amended(agenda: Agenda, motion: Number, number: Int, clause: ClauseNumber) -> Bool {
  any at, other in agenda.proposals {
    other.ancestors.has(number) and other.changes.has(clause) and counts(agenda, motion, [], at + 1)
  }
}

// Among the first `count` proposals, `sources` has the last that counts and changes each clause.
spec fn are_last_changes(
  agenda: Agenda,
  motion: Number,
  assumed: [Number],
  count: Int,
  sources: Sources,
) -> Bool {
  (every clause, source in sources {
    source <= count
      and counts(agenda, motion, assumed, source)
      and agenda.proposals[source - 1].changes.has(clause)
  })
    and every at, proposal in agenda.proposals {
      every clause, _ in proposal.changes {
        if at < count and counts(agenda, motion, assumed, at + 1) {
          sources.get(clause) is some(source) and at + 1 <= source
        }
      }
    }
}

proof fn only_amendments_override(agenda: Agenda, motion: Number, sources: Sources) {
  require are_last_changes(agenda, motion, [], agenda.proposals.size, sources)
  claim every at, proposal in agenda.proposals {
    every number, _ in proposal.changes {
      if counts(agenda, motion, [], at + 1) {
        sources.get(number) == at + 1 or is_amended(agenda, motion, at + 1, number)
      }
    }
  } by {
    later_change_amends(agenda, motion, at + 1, sources[number], number)
  }
}

// If it didn't amend the earlier one, they'd be rivals, and couldn't both have taken effect.
proof fn later_change_amends(
  agenda: Agenda,
  motion: Number,
  earlier: Number,
  later: Number,
  clause: ClauseNumber,
) {
  require earlier <= later, counts(agenda, motion, [], earlier), counts(agenda, motion, [], later)
  require agenda.proposals[earlier - 1].changes.has(clause),
    agenda.proposals[later - 1].changes.has(clause)
  claim earlier == later or is_amended(agenda, motion, earlier, clause)
}
