// Lemmas for the order's claims.
part of voting_order

spec fn lists_the_open(agenda: Agenda, votes: [Number]) -> Bool {
  votes.all_distinct(number => number)
    and every number: Number { votes.has(number) == is_open(agenda, number) }
}

// It has the first `count` proposals' links, turned around.
spec fn is_inverse(found: [Set<Number>], links: [Set<Number>], count: Int) -> Bool {
  found.size == links.size and every at, sources in found {
    every other: Number {
      sources.has(other) == (other <= count and links[other - 1].has(at + 1))
    }
  }
}

spec fn Waits.are_left_after(self, agenda: Agenda, taken: [Number]) -> Bool {
  @amendments.size == agenda.proposals.size
    and @dependencies.size == agenda.proposals.size
    and @holds_up.size == agenda.proposals.size
    and (every at, proposal in agenda.proposals {
      every vote: Number {
        if is_open(agenda, vote) and needs(agenda, proposal, vote) {
          @holds_up[vote - 1].has(at + 1)
        }
      }
    })
    and every at, proposal in agenda.proposals {
      every other: Number {
        is_left = is_open(agenda, other) and not taken.has(other)
        @amendments[at].has(other)
            == (is_left and levels_above(agenda.proposals, other).has(at + 1))
          and @dependencies[at].has(other) == (is_left and needs(agenda, proposal, other))
      }
    }
}

proof fn rule_is_a_total_order(agenda: Agenda, ranks: [Rank], a: Number, b: Number, c: Number) {
  require ranks.size == agenda.proposals.size, a <= ranks.size, b <= ranks.size, c <= ranks.size
  claim a == b or goes_before(agenda, ranks, a, b) != goes_before(agenda, ranks, b, a)
  claim if goes_before(agenda, ranks, a, b) and goes_before(agenda, ranks, b, c) {
    goes_before(agenda, ranks, a, c)
  }
}

spec fn precedes(votes: [Number], a: Number, b: Number) -> Bool {
  votes.find(a) is some(first) and votes.find(b) is some(second) and first < second
}

// Each vote in `order` precedes all the others that were left then, apart from those that waited.
spec fn takes_the_first(agenda: Agenda, votes: [Number], order: [Number]) -> Bool {
  every at, chosen in order {
    every other in votes {
      order[..at + 1].has(other)
        or precedes(votes, chosen, other)
        or is_waiting(agenda, other, order[..at])
    }
  }
}

// Each that's left out waits for another that's left out.
proof fn only_a_circle_is_left_out(agenda: Agenda, votes: [Number], order: [Number]) {
  require lists_the_open(agenda, votes), can_go_first(agenda, order)
  require every number in votes { order.has(number) or is_waiting(agenda, number, order) }
  claim if has_no_circle(agenda) { is_voting_order(agenda, order) }

  stuck = votes.filter(number => not order.has(number))
  prove stuck.size == 0 or is_circle(agenda, stuck)
}

proof fn order_rules_out_circles(agenda: Agenda, order: [Number]) {
  require is_voting_order(agenda, order)
  claim has_no_circle(agenda)

  prove every stuck: List<Number> { not is_circle(agenda, stuck) } by {
    if is_circle(agenda, stuck) { listed_are_not_stuck(agenda, order, stuck) }
  }
}

// The first of them to be listed would wait for one that's listed earlier still.
proof fn listed_are_not_stuck(agenda: Agenda, order: [Number], stuck: [Number]) {
  require can_go_first(agenda, order), is_circle(agenda, stuck)
  claim every number in order { not stuck.has(number) }

  if order.find_where(number => stuck.has(number)) is some(first) {
    prove any other in stuck { waits_for(agenda, order[first], other) }
  }
}

// A vote or a withdrawal only takes waits away.
pub proof fn settling_makes_no_circle(before: Agenda, after: Agenda) {
  require has_no_circle(before), identical(after.proposals, before.proposals)
  require every at, fate in after.fates { fate is not none or before.fates[at] is none }
  claim has_no_circle(after)
}

// Equal proposals may list their changes in different orders, as they do once they're loaded.
pub proof fn loading_makes_no_circle(saved: Agenda, loaded: Agenda) {
  require has_no_circle(saved), loaded == saved
  claim has_no_circle(loaded)

  prove every number in 1..saved.proposals.size + 1 {
    every other in 1..saved.proposals.size + 1 {
      needs(loaded, loaded.proposals[number - 1], other)
        == needs(saved, saved.proposals[number - 1], other)
    }
  }

  prove every number in 1..saved.proposals.size + 1 {
    every other in 1..saved.proposals.size + 1 {
      waits_for(loaded, number, other) == waits_for(saved, number, other)
    }
  }
}

// ## A new proposal

// `votes` has each open proposal that keeps a dependency out of the text that `dependent` amends.
spec fn has_votes_for(agenda: Agenda, dependent: Proposal, votes: [Number]) -> Bool {
  every other in 1..agenda.proposals.size + 1 {
    if is_open(agenda, other) and needs(agenda, dependent, other) { votes.has(other) }
  }
}

// If it amends an open proposal, its dependencies can all be voted on before that is.
pub spec fn is_in_time(agenda: Agenda, proposal: Proposal) -> Bool {
  parent = proposal.ancestors.last() else return true
  not is_open(agenda, parent) or proposal.depends_on.size == 0 or any earlier: List<Number> {
    can_go_first(agenda, earlier)
      and not earlier.has(parent)
      and has_votes_for(agenda, proposal, earlier)
  }
}

// Only what it amends waits for the new proposal, and the other waits are as they were.
proof fn waits_after_addition(before: Agenda, proposal: Proposal, after: Agenda) {
  require is_addition(before, proposal, after)

  spec new = after.proposals.size
  claim every number in 1..new + 1 {
    waits_for(after, number, new) == proposal.ancestors.has(number)
  }

  claim not proposal.ancestors.has(new)
  claim every number in 1..new {
    every other in 1..new {
      waits_for(after, number, other) == waits_for(before, number, other)
    }
  }
}

// Apart from its own dependencies, a new amendment only waits for what its parent does.
proof fn waits_of_amendment(before: Agenda, amendment: Proposal, after: Agenda, parent: Number) {
  require is_addition(before, amendment, after), amendment.ancestors.last() == parent

  spec new = after.proposals.size
  claim every other in 1..new + 1 {
    if waits_for(after, new, other) {
      other < new and (needs(before, amendment, other) or waits_for(before, parent, other))
    }
  }
}

pub proof fn addition_makes_no_circle(before: Agenda, proposal: Proposal, after: Agenda) {
  require is_addition(before, proposal, after)
  claim if has_no_circle(before) and is_in_time(before, proposal) { has_no_circle(after) }

  if has_no_circle(before) and is_in_time(before, proposal) {
    if proposal.ancestors.last() is some(parent) {
      if proposal.depends_on.size == 0 { amendment_makes_no_circle(before, proposal, after, []) }

      // Otherwise the votes that its dependencies need can all be taken before its parent's.
      prove every earlier: List<Number> {
        if can_go_first(before, earlier)
            and not earlier.has(parent)
            and has_votes_for(before, proposal, earlier) {
          has_no_circle(after)
        }
      } by {
        // So the same lemma applies, with those votes first.
        amendment_makes_no_circle(before, proposal, after, earlier)
      }
    } else {
      motion_makes_no_circle(before, proposal, after)
    }
  }
}

proof fn motion_makes_no_circle(before: Agenda, motion: Proposal, after: Agenda) {
  require has_no_circle(before), is_addition(before, motion, after), motion.ancestors.is_empty()
  claim has_no_circle(after)

  waits_after_addition(before, motion, after)
  prove every stuck: List<Number> { not is_circle(after, stuck) } by {
    if is_circle(after, stuck) {
      others = stuck.filter(number => number != after.proposals.size)
      prove any other in stuck { waits_for(after, stuck[0], other) and others.has(other) }
      prove is_circle(before, others)
    }
  }
}

// All that it waits for can be voted on before its parent, so it can be too.
proof fn amendment_makes_no_circle(
  before: Agenda,
  amendment: Proposal,
  after: Agenda,
  order: [Number],
) {
  require has_no_circle(before), is_addition(before, amendment, after), can_go_first(before, order)
  require amendment.ancestors.last() is some(parent) and not order.has(parent)
  require has_votes_for(before, amendment, order)
  claim has_no_circle(after)

  waits_after_addition(before, amendment, after)
  new = after.proposals.size
  prove every above in amendment.ancestors { not order.has(above) }
  prove can_go_first(after, order)
  parent = amendment.ancestors[amendment.ancestors.size - 1]
  prove every other in 1..new + 1 {
    if is_open(after, other) and waits_for(after, new, other) {
      order.has(other) or (other < new and waits_for(before, parent, other))
    }
  }

  prove every stuck: List<Number> { not is_circle(after, stuck) } by {
    if is_circle(after, stuck) {
      listed_are_not_stuck(after, order, stuck)
      parent_is_stuck_too(before, amendment, after, parent, stuck)
    }
  }
}

// If a new amendment is only stuck behind what its parent waits for, there was a circle without it.
proof fn parent_is_stuck_too(
  before: Agenda,
  amendment: Proposal,
  after: Agenda,
  parent: Number,
  stuck: [Number],
) {
  require is_addition(before, amendment, after),
    amendment.ancestors.last() == parent,
    is_circle(after, stuck)

  spec new = after.proposals.size

  require every other in stuck {
    if waits_for(after, new, other) { other < new and waits_for(before, parent, other) }
  }

  claim not has_no_circle(before)

  waits_after_addition(before, amendment, after)
  prove is_open(before, parent)
  prove every above in amendment.ancestors { above == parent or waits_for(before, above, parent) }
  if stuck.has(new) {
    others = stuck.filter(number => number != new) + [parent]
    prove others.has(parent) and every number in stuck { number == new or others.has(number) }
    prove any other in others { waits_for(before, parent, other) }
    prove every number in stuck {
      number == new or any other in others { waits_for(before, number, other) }
    } by {
      if number != new and not waits_for(after, number, new) {
        prove any other in stuck { other != new and waits_for(before, number, other) }
      }
    }

    prove is_circle(before, others)
  } else {
    prove is_circle(before, stuck)
  }
}
