// Testing a saved agenda against the two rules about rivals, which are the costly ones.
part of agenda

fn are_conflicts_settled(proposals: [Proposal], fates: [Fate?]) -> Bool {
  proved require fates.size == proposals.size
    and every at, proposal in proposals { follows(proposals, at, proposal) }
  claim result == (losers_have_fallen(proposals, fates) and rivals_are_kept_apart(proposals, fates))

  winners = Winners.of(proposals, fates)
  have_losers_fallen(proposals, fates, winners) and are_rivals_kept_apart(proposals, fates, winners)
}

fn have_losers_fallen(proposals: [Proposal], fates: [Fate?], winners: Winners) -> Bool {
  proved require winners.are_those_of(proposals, fates)
  claim result == losers_have_fallen(proposals, fates)

  every number in 1..fates.size + 1 {
    fates[number - 1] is not none or is_unbeaten(proposals, fates, winners, number)
  }
}

fn is_unbeaten(proposals: [Proposal], fates: [Fate?], winners: Winners, number: Number) -> Bool {
  proved require winners.are_those_of(proposals, fates)
  claim result == unbeaten(proposals, fates, number)

  for own in number..fates.size + 1 {
    if is_part_of(proposals, fates, own, number)
        and has_lost(proposals, fates, winners, number, own) {
      return false
    }
  }

  true
}

fn has_lost(
  proposals: [Proposal],
  fates: [Fate?],
  winners: Winners,
  number: Number,
  own: Number,
) -> Bool {
  proved require winners.are_those_of(proposals, fates)
  claim result == any rival in 1..fates.size + 1 { beaten(proposals, fates, number, own, rival) }

  may_be_rival = winners.possible_rivals(proposals, fates, own)
  any rival in 1..fates.size + 1 {
    may_be_rival[rival - 1] and is_beaten(proposals, fates, winners.changing, number, own, rival)
  }
}

fn are_rivals_kept_apart(proposals: [Proposal], fates: [Fate?], winners: Winners) -> Bool {
  proved require winners.are_those_of(proposals, fates)
  claim result == rivals_are_kept_apart(proposals, fates)

  every a in 1..fates.size + 1 {
    not is_carried(fates[a - 1]) or not meets_earlier_rival(proposals, fates, winners, a)
  }
}

fn meets_earlier_rival(proposals: [Proposal], fates: [Fate?], winners: Winners, a: Number) -> Bool {
  proved require winners.are_those_of(proposals, fates)
  claim result == any b in 1..a { not kept_apart(proposals, fates, a, b) }

  may_be_rival = winners.possible_rivals(proposals, fates, a)
  any b in 1..a {
    may_be_rival[b - 1]
      and is_secured(proposals, fates, a, proposals[b - 1].ancestors)
      and is_secured(proposals, fates, b, proposals[a - 1].ancestors)
      and are_rivals(proposals, winners.changing, a, b)
  }
}

// An index of the carried proposals, so that loading doesn't have to compare every pair.
type Winners {
  by_clause: Map<ClauseNumber, List<Number>>,  // the amendments that change each clause
  with_conflicts: List<Number>,                // those that list a conflict
  changing: Changing,
}

spec fn Winners.are_those_of(self, proposals: [Proposal], fates: [Fate?]) -> Bool {
  fates.size == proposals.size
    and (every at, proposal in proposals { follows(proposals, at, proposal) })
    and @changing.is_that_of(proposals, fates)
    and (every number in @with_conflicts { number <= proposals.size })
    and (every at, proposal in proposals {
      if was_carried(fates, at + 1) and proposal.conflicts_with.size > 0 {
        @with_conflicts.has(at + 1)
      }
    })
    and indexes_clauses(@by_clause, proposals, fates, proposals.size)
}

// It has the carried amendments among the first `count` proposals.
spec fn indexes_clauses(
  index: Map<ClauseNumber, List<Number>>,
  proposals: [Proposal],
  fates: [Fate?],
  count: Int,
) -> Bool {
  (every _, numbers in index {
    every number in numbers { number <= proposals.size }
  })
    and every at, proposal in proposals {
      every clause, _ in proposal.changes {
        if at < count
            and was_carried(fates, at + 1)
            and proposal.ancestors.size > 0
            and changes(proposals, fates, at + 1, clause) {
          index.get(clause) is some(numbers) and numbers.has(at + 1)
        }
      }
    }
}

fn Winners.of(proposals: [Proposal], fates: [Fate?]) -> Winners {
  proved require fates.size == proposals.size
    and every at, proposal in proposals { follows(proposals, at, proposal) }
  claim result.are_those_of(proposals, fates)

  changing = Changing.of(proposals, fates)
  var by_clause = Map<ClauseNumber, List<Number>>()
  for at, proposal in proposals {
    if not is_carried(fates[at]) or proposal.ancestors.is_empty() { continue }
    for clause, _ in proposal.changes {
      invariant indexes_clauses(by_clause, proposals, fates, at)
      invariant every done, _ in proposal.changes {
        _rest.has(done)
          or not changes(proposals, fates, at + 1, done)
          or (by_clause.get(done) is some(numbers) and numbers.has(at + 1))
      }

      if changing.has(at + 1, clause) { by_clause.get_or_insert(clause, []).push(at + 1) }
    }
  }

  with_conflicts =
    carried(fates).filter(number => not proposals[number - 1].conflicts_with.is_empty())
  Winners { by_clause, with_conflicts, changing }
}

// Has a flag for each proposal. It's set for each of this one's rivals that was carried, and
// perhaps for some others.
fn Winners.possible_rivals(
  self,
  proposals: [Proposal],
  fates: [Fate?],
  number: Number,
) -> List<Bool> {
  proved require @are_those_of(proposals, fates)
  claim result.size == fates.size and every other in 1..fates.size + 1 {
    if was_carried(fates, other) and rivals(proposals, fates, number, other) { result[other - 1] }
  }

  proposal = proposals[number - 1]
  var flags = List.filled(fates.size, false)
  set_flags(edit flags, proposal.conflicts_with)
  set_flags(
    edit flags,
    @with_conflicts.filter(other => proposals[other - 1].conflicts_with.has(number)),
  )
  spec listed = flags
  for clause, _ in proposal.changes {
    invariant flags.size == fates.size and every at, was in listed { flags[at] or not was }
    invariant every done, numbers in @by_clause {
      _rest.has(done)
        or not proposal.changes.has(done)
        or every other in numbers { flags[other - 1] }
    }

    if @by_clause.get(clause) is some(numbers) { set_flags(edit flags, numbers) }
  }

  prove every other in 1..fates.size + 1 {
    if was_carried(fates, other)
        and proposals[other - 1].ancestors.size > 0
        and both_change_a_clause(proposals, fates, number, other) {
      flags[other - 1]
    }
  }

  flags
}

fn set_flags(edit flags: List<Bool>, numbers: [Number]) {
  claim flags.size == (old flags).size
    and every at, was in old flags { flags[at] == (was or numbers.has(at + 1)) }

  for number in numbers { flags[number - 1] = true }
}
