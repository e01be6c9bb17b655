// What the claims about the order of votes mean. These call none of the code that they judge.
part of voting_order

pub spec fn is_open(agenda: Agenda, number: Int) -> Bool {
  1 <= number <= agenda.fates.size and agenda.fates[number - 1] is none
}

// A proposal waits for its amendments at any depth, and for what it or a proposal above it depends
// on.
spec fn waits_for(agenda: Agenda, number: Int, other: Int) -> Bool {
  1 <= number <= agenda.proposals.size
    and (levels_above(agenda.proposals, other).has(number)
      or needs(agenda, agenda.proposals[number - 1], other)
      or any above in agenda.proposals[number - 1].ancestors {
        needs(agenda, agenda.proposals[above - 1], other)
      })
}

// It waits for an open proposal that isn't among those `taken`.
spec fn is_waiting(agenda: Agenda, number: Int, taken: [Number]) -> Bool {
  any other in 1..agenda.proposals.size + 1 {
    is_open(agenda, other) and waits_for(agenda, number, other) and not taken.has(other)
  }
}

spec fn needs(agenda: Agenda, dependent: Proposal, other: Int) -> Bool {
  any needed in dependent.depends_on { holds_back(agenda, dependent, needed, other) }
}

// `other` has to be carried before `needed` is part of the text that `dependent` amends.
spec fn holds_back(agenda: Agenda, dependent: Proposal, needed: Int, other: Int) -> Bool {
  within(agenda.proposals, needed, other) and not dependent.ancestors.has(other)
}

// Each of these waits for another of them, so none could ever be put to a vote.
spec fn is_circle(agenda: Agenda, stuck: [Number]) -> Bool {
  stuck.size > 0 and every number in stuck {
    is_open(agenda, number) and any other in stuck { waits_for(agenda, number, other) }
  }
}

pub spec fn has_no_circle(agenda: Agenda) -> Bool {
  every stuck: List<Number> { not is_circle(agenda, stuck) }
}

// It lists each open proposal once, after every open one that it waits for.
pub spec fn is_voting_order(agenda: Agenda, order: [Number]) -> Bool {
  can_go_first(agenda, order) and every number in 1..agenda.proposals.size + 1 {
    if is_open(agenda, number) { order.has(number) }
  }
}

spec fn can_go_first(agenda: Agenda, order: [Number]) -> Bool {
  order.all_distinct(number => number) and every at, number in order {
    is_open(agenda, number) and every other in 1..agenda.proposals.size + 1 {
      if is_open(agenda, other) and waits_for(agenda, number, other) { order[..at].has(other) }
    }
  }
}

// The proposal is at the end, open and just as it was given, and nothing else has changed.
pub spec fn is_addition(before: Agenda, proposal: Proposal, after: Agenda) -> Bool {
  identical(after.proposals, before.proposals + [proposal]) and after.fates == before.fates + [none]
}

// A vote only goes ahead of one that the council's rule puts first if that one is waiting.
spec fn takes_turns(agenda: Agenda, ranks: [Rank], order: [Number]) -> Bool {
  every later in 0..order.size {
    every at in 0..later {
      goes_before(agenda, ranks, order[at], order[later])
        or is_waiting(agenda, order[later], order[..at])
    }
  }
}

spec fn goes_before(agenda: Agenda, ranks: [Rank], a: Number, b: Number) -> Bool {
  place(agenda, ranks, a) < place(agenda, ranks, b)
}

spec fn place(agenda: Agenda, ranks: [Rank], number: Number) -> [Rank] {
  (levels_above(agenda.proposals, number) + [number]).map(level => ranks[level - 1])
    + [Rank { is_last: true, number }]
}

// In this order, the proposal's dependencies are all met before the vote on what it amends.
spec fn is_met_before_parent(agenda: Agenda, proposal: Proposal, order: [Number]) -> Bool {
  every at, number in order {
    if proposal.ancestors.last() == number { has_votes_for(agenda, proposal, order[..at]) }
  }
}

// `order` is `listed`, with `new` put in somewhere.
pub spec fn is_insertion(listed: [Number], new: Int, order: [Number]) -> Bool {
  order.find(new) is some(at) and order[..at] + order[at + 1..] == listed
}
