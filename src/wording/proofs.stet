// Lemmas for the claims about a motion's text.
part of wording

// Among the first `count` proposals, `sources` has the last that counts and changes each clause.
spec fn are_last_changes(
  agenda: Agenda,
  motion: Number,
  assumed: [Number],
  count: Int,
  sources: Sources,
) -> Bool {
  (every clause, source in sources {
    source <= count
      and counts(agenda, motion, assumed, source)
      and agenda.proposals[source - 1].changes.has(clause)
  })
    and every at, proposal in agenda.proposals {
      every clause, _ in proposal.changes {
        if at < count and counts(agenda, motion, assumed, at + 1) {
          sources.get(clause) is some(source) and at + 1 <= source
        }
      }
    }
}

proof fn only_amendments_override(
  agenda: Agenda,
  motion: Number,
  assumed: [Number],
  sources: Sources,
) {
  require are_last_changes(agenda, motion, assumed, agenda.proposals.size, sources)
  claim every at, proposal in agenda.proposals {
    every number, _ in proposal.changes {
      if agenda.is_open_branch(assumed) and counts(agenda, motion, assumed, at + 1) {
        sources.get(number) == at + 1 or is_amended(agenda, motion, assumed, at + 1, number)
      }
    }
  } by {
    later_change_amends(agenda, motion, assumed, at + 1, sources[number], number)
  }
}

// If it didn't amend the earlier one, they'd be rivals, and couldn't both count.
proof fn later_change_amends(
  agenda: Agenda,
  motion: Number,
  assumed: [Number],
  earlier: Number,
  later: Number,
  clause: ClauseNumber,
) {
  require agenda.is_open_branch(assumed), earlier <= later
  require counts(agenda, motion, assumed, earlier), counts(agenda, motion, assumed, later)
  require agenda.proposals[earlier - 1].changes.has(clause),
    agenda.proposals[later - 1].changes.has(clause)
  claim earlier == later or is_amended(agenda, motion, assumed, earlier, clause)

  rivals_never_share_a_text(agenda, assumed, earlier, later)
}

// ## From one text to the next

// The words of a text are fixed by which proposals count.
pub proof fn texts_agree(
  motion: Int,
  a: Agenda,
  assumed_in_a: [Number],
  text_of_a: [Clause],
  b: Agenda,
  assumed_in_b: [Number],
  text_of_b: [Clause],
) {
  require is_text(a, motion, assumed_in_a, text_of_a), is_text(b, motion, assumed_in_b, text_of_b)
  require count_the_same(motion, a, assumed_in_a, b, assumed_in_b)
  require count_the_same(motion, b, assumed_in_b, a, assumed_in_a)
  claim text_of_a == text_of_b

  has_each_clause(motion, a, assumed_in_a, text_of_a, b, assumed_in_b, text_of_b)

  // The same holds the other way round, and both are in order.
  has_each_clause(motion, b, assumed_in_b, text_of_b, a, assumed_in_a, text_of_a)
  same_members_sorted(
    text_of_a,
    text_of_b,
    (x, y) => clauses.position(x.number) < clauses.position(y.number),
  )
}

// Whatever counts in `a` counts in `b`, and makes the same changes there.
spec fn count_the_same(
  motion: Int,
  a: Agenda,
  assumed_in_a: [Number],
  b: Agenda,
  assumed_in_b: [Number],
) -> Bool {
  every at, proposal in a.proposals {
    if counts(a, motion, assumed_in_a, at + 1) {
      counts(b, motion, assumed_in_b, at + 1) and b.proposals[at] == proposal
    }
  }
}

proof fn has_each_clause(
  motion: Int,
  a: Agenda,
  assumed_in_a: [Number],
  text_of_a: [Clause],
  b: Agenda,
  assumed_in_b: [Number],
  text_of_b: [Clause],
) {
  require is_text(a, motion, assumed_in_a, text_of_a), is_text(b, motion, assumed_in_b, text_of_b)
  require count_the_same(motion, a, assumed_in_a, b, assumed_in_b)
  require count_the_same(motion, b, assumed_in_b, a, assumed_in_a)
  claim every clause in text_of_a { text_of_b.has(clause) } by { prove has_its_words(b, clause) }
}
