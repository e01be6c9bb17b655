// Lemmas for the claims about a motion's text.
part of wording

// Among the first `count` proposals, `sources` has the last that counts and changes each clause.
spec fn are_last_changes(
  agenda: Agenda,
  motion: Number,
  assumed: [Number],
  count: Int,
  sources: Sources,
) -> Bool {
  (every clause, source in sources {
    source <= count
      and counts(agenda, motion, assumed, source)
      and agenda.proposals[source - 1].changes.has(clause)
  })
    and every at, proposal in agenda.proposals {
      every clause, _ in proposal.changes {
        if at < count and counts(agenda, motion, assumed, at + 1) {
          sources.get(clause) is some(source) and at + 1 <= source
        }
      }
    }
}

proof fn only_amendments_override(
  agenda: Agenda,
  motion: Number,
  assumed: [Number],
  sources: Sources,
) {
  require are_last_changes(agenda, motion, assumed, agenda.proposals.size, sources)
  claim every at, proposal in agenda.proposals {
    every number, _ in proposal.changes {
      if agenda.is_open_branch(assumed) and counts(agenda, motion, assumed, at + 1) {
        sources.get(number) == at + 1 or is_amended(agenda, motion, assumed, at + 1, number)
      }
    }
  } by {
    later_change_amends(agenda, motion, assumed, at + 1, sources[number], number)
  }
}

// If it didn't amend the earlier one, they'd be rivals, and couldn't both count.
proof fn later_change_amends(
  agenda: Agenda,
  motion: Number,
  assumed: [Number],
  earlier: Number,
  later: Number,
  clause: ClauseNumber,
) {
  require agenda.is_open_branch(assumed), earlier <= later
  require counts(agenda, motion, assumed, earlier), counts(agenda, motion, assumed, later)
  require agenda.proposals[earlier - 1].changes.has(clause),
    agenda.proposals[later - 1].changes.has(clause)
  claim earlier == later or is_amended(agenda, motion, assumed, earlier, clause)

  rivals_never_share_a_text(agenda, assumed, earlier, later)
}
