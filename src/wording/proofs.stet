// Lemmas for the claims about a motion's text.
part of wording

// Among the first `count` proposals, `sources` has the last that counts and changes each clause.
spec fn are_last_changes(
  agenda: Agenda,
  motion: Int,
  assumed: [Number],
  count: Int,
  sources: Sources,
) -> Bool {
  (every clause, source in sources {
    source <= count and change_counts(agenda, motion, assumed, source, clause)
  })
    and every at, proposal in agenda.proposals {
      every clause, _ in proposal.changes {
        if at < count and change_counts(agenda, motion, assumed, at + 1, clause) {
          sources.get(clause) is some(source) and at + 1 <= source
        }
      }
    }
}

proof fn only_amendments_override(
  agenda: Agenda,
  motion: Number,
  assumed: [Number],
  sources: Sources,
) {
  require are_last_changes(agenda, motion, assumed, agenda.proposals.size, sources)
  claim every at, proposal in agenda.proposals {
    every number, _ in proposal.changes {
      if agenda.is_open_branch(assumed) and change_counts(agenda, motion, assumed, at + 1, number) {
        sources.get(number) == at + 1 or is_amended(agenda, motion, assumed, at + 1, number)
      }
    }
  } by {
    later_change_amends(agenda, motion, assumed, at + 1, sources[number], number)
  }
}

// If it didn't amend the earlier one, they'd be rivals, and couldn't both count.
proof fn later_change_amends(
  agenda: Agenda,
  motion: Number,
  assumed: [Number],
  earlier: Number,
  later: Number,
  clause: ClauseNumber,
) {
  require agenda.is_open_branch(assumed), earlier <= later
  require change_counts(agenda, motion, assumed, earlier, clause),
    change_counts(agenda, motion, assumed, later, clause)
  claim earlier == later or is_amended(agenda, motion, assumed, earlier, clause)

  rivals_never_share_a_text(agenda, assumed, earlier, later)
}

// ## What a vote would alter

proof fn last_change_gives_the_words(
  agenda: Agenda,
  motion: Int,
  assumed: [Number],
  clause: ClauseNumber,
) {
  claim every source in 1..agenda.proposals.size + 1 {
    if is_last(agenda, motion, assumed, source, clause) {
      words_of(agenda, motion, assumed, clause) == words_by(agenda, source, clause)
    }
  }

  claim (any source in 1..agenda.proposals.size + 1 {
    is_last(agenda, motion, assumed, source, clause)
  })
    or (words_of(agenda, motion, assumed, clause) is none
      and every other in 1..agenda.proposals.size + 1 {
        not change_counts(agenda, motion, assumed, other, clause)
      })

  numbers = range_list(1, agenda.proposals.size + 1)
  prove every other in 1..agenda.proposals.size + 1 { numbers[other - 1] == other }
  if numbers.last_where(it => change_counts(agenda, motion, assumed, it, clause)) is some(last) {
    prove is_last(agenda, motion, assumed, last, clause)
  }
}

proof fn sources_give_the_words(
  agenda: Agenda,
  motion: Number,
  assumed: [Number],
  sources: Sources,
) {
  require are_last_changes(agenda, motion, assumed, agenda.proposals.size, sources)
  claim every clause: ClauseNumber {
    words_of(agenda, motion, assumed, clause)
      == if sources.get(clause) is some(source) { words_by(agenda, source, clause) } else { none }
  } by {
    last_change_gives_the_words(agenda, motion, assumed, clause)
  }
}

pub proof fn text_has_the_words(
  agenda: Agenda,
  motion: Int,
  assumed: [Number],
  text: [Clause],
  clause: ClauseNumber,
) {
  require is_text(agenda, motion, assumed, text)
  claim reads(text, clause, words_of(agenda, motion, assumed, clause))
  claim every it in text {
    if it.number == clause { words_of(agenda, motion, assumed, clause) == it.text }
  }

  last_change_gives_the_words(agenda, motion, assumed, clause)
}

// A later change from outside an open proposal would be a rival that had beaten it.
proof fn its_changes_come_last(agenda: Agenda, number: Number, levels: [Number], sources: Sources) {
  require agenda.has(number), agenda.is_open(number)

  spec motion = motion_over(agenda, number)

  require levels == levels_above(agenda.proposals, number) + [number]

  require are_last_changes(agenda, motion, levels, agenda.proposals.size, sources)

  claim every clause: ClauseNumber {
    brings_a_change(agenda, number, clause)
      == (sources.get(clause) is some(source) and within(agenda.proposals, source, number))
  } by {
    prove every part in 1..agenda.proposals.size + 1 {
      if within(agenda.proposals, part, number)
          and change_counts(agenda, motion, levels, part, clause) {
        sources.get(clause) is some(source) and within(agenda.proposals, source, number)
      }
    } by {
      prove agenda.is_open_branch(levels)
      prove agenda.proposals[part - 1].changes.has(clause)
      prove sources.has(clause) and part <= sources[clause]
      prove change_counts(agenda, motion, levels, sources[clause], clause)
      rivals_never_share_a_text(agenda, levels, part, sources[clause])
      prove both_change_a_clause(agenda.proposals, agenda.fates, part, sources[clause])
      prove within(agenda.proposals, sources[clause], part)
    }
  }
}

// ## From one text to the next

// The words of a text are fixed by which proposals count.
pub proof fn texts_agree(
  motion: Int,
  a: Agenda,
  assumed_in_a: [Number],
  text_of_a: [Clause],
  b: Agenda,
  assumed_in_b: [Number],
  text_of_b: [Clause],
) {
  require is_text(a, motion, assumed_in_a, text_of_a), is_text(b, motion, assumed_in_b, text_of_b)
  require count_the_same(motion, a, assumed_in_a, b, assumed_in_b)
  require count_the_same(motion, b, assumed_in_b, a, assumed_in_a)
  claim text_of_a == text_of_b

  has_each_clause(motion, a, assumed_in_a, text_of_a, b, assumed_in_b, text_of_b)

  // The same holds the other way round, and both are in order.
  has_each_clause(motion, b, assumed_in_b, text_of_b, a, assumed_in_a, text_of_a)
  same_members_sorted(
    text_of_a,
    text_of_b,
    (x, y) => clauses.position(x.number) < clauses.position(y.number),
  )
}

// Whatever counts in `a` counts in `b`, and makes the same changes there.
spec fn count_the_same(
  motion: Int,
  a: Agenda,
  assumed_in_a: [Number],
  b: Agenda,
  assumed_in_b: [Number],
) -> Bool {
  every at, proposal in a.proposals {
    every clause, _ in proposal.changes {
      if change_counts(a, motion, assumed_in_a, at + 1, clause) {
        change_counts(b, motion, assumed_in_b, at + 1, clause) and b.proposals[at] == proposal
      }
    }
  }
}

proof fn has_each_clause(
  motion: Int,
  a: Agenda,
  assumed_in_a: [Number],
  text_of_a: [Clause],
  b: Agenda,
  assumed_in_b: [Number],
  text_of_b: [Clause],
) {
  require is_text(a, motion, assumed_in_a, text_of_a), is_text(b, motion, assumed_in_b, text_of_b)
  require count_the_same(motion, a, assumed_in_a, b, assumed_in_b)
  require count_the_same(motion, b, assumed_in_b, a, assumed_in_a)
  claim every clause in text_of_a { text_of_b.has(clause) } by { prove has_its_words(b, clause) }
}

spec fn carries_amendment(before: Agenda, after: Agenda, number: Number) -> Bool {
  is_vote_on(before, after, number)
    and was_carried(after.fates, number)
    and levels_above(before.proposals, number).size > 0
}

pub proof fn sparing_keeps_the_words(
  before: Agenda,
  after: Agenda,
  number: Number,
  put: [Clause],
  left: [Clause],
) {
  spec motion = motion_over(before, number)
  spec above = levels_above(before.proposals, number)

  require carries_amendment(before, after, number)
  require is_text(before, motion, above + [number], put), is_text(after, motion, above, left)

  claim has_the_clauses(before, number, left, put) and has_the_clauses(before, number, put, left)

  prove every it in put {
    left.has(it) or (not alters(before, number, it.number) and reads(left, it.number, it.text))
  } by {
    clause_keeps_its_words(before, after, number, it.number)
    text_has_the_words(before, motion, above + [number], put, it.number)
    text_has_the_words(after, motion, above, left, it.number)
    if not spares(after.fates, number, it.number) {
      prove is_last(after, motion, above, it.source, it.number)
    }
  }

  prove every it in left {
    put.has(it) or (not alters(before, number, it.number) and reads(put, it.number, it.text))
  } by {
    clause_keeps_its_words(before, after, number, it.number)
    text_has_the_words(before, motion, above + [number], put, it.number)
    text_has_the_words(after, motion, above, left, it.number)
    if not spares(after.fates, number, it.number) {
      prove is_last(before, motion, above + [number], it.source, it.number)
    }
  }
}

// A spared clause has the changes that it had without the amendment, and any other has those that
// it had with it.
proof fn clause_keeps_its_words(
  before: Agenda,
  after: Agenda,
  number: Number,
  clause: ClauseNumber,
) {
  spec motion = motion_over(before, number)
  spec above = levels_above(before.proposals, number)
  spec as_if = if spares(after.fates, number, clause) { above } else { above + [number] }

  require carries_amendment(before, after, number)

  claim every other in 1..before.proposals.size + 1 {
    change_counts(after, motion, above, other, clause)
      == change_counts(before, motion, as_if, other, clause)
  }

  claim words_of(after, motion, above, clause) == words_of(before, motion, above + [number], clause)

  prove not above.has(number)
  prove every other in 1..before.proposals.size + 1 {
    change_counts(after, motion, above, other, clause)
      == change_counts(before, motion, as_if, other, clause)
  } by {
    cases within(before.proposals, other, number)
  }

  prove every other in 1..before.proposals.size + 1 {
    is_last(after, motion, above, other, clause) == is_last(before, motion, as_if, other, clause)
  }

  last_change_gives_the_words(after, motion, above, clause)
  last_change_gives_the_words(before, motion, as_if, clause)
}
