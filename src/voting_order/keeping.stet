// Proves that a new proposal leaves the other votes in their order. Nothing calls this code.
part of voting_order

// If none of its dependencies is late, the new proposal is just slipped in among the listed votes.
pub proof fn addition_keeps_the_order(
  before: Agenda,
  rule: AmendmentOrder,
  proposal: Proposal,
  after: Agenda,
) {
  require has_no_circle(before), is_addition(before, proposal, after)
  claim if late_dependency(before, rule, proposal) returns late
      and late is none
      and remaining(before, rule) returns listed
      and remaining(after, rule) returns order {
    is_insertion(listed, after.proposals.size, order)
  } by {
    addition_makes_no_circle(before, proposal, after)
    (earlier, later) = (ranks_of(before, rule), ranks_of(after, rule))
    ranks_are_kept(before, earlier, proposal, after, later)
    orders_agree(
      Turns { agenda: before, ranks: earlier, order: remaining(before, rule) },
      proposal,
      Turns { agenda: after, ranks: later, order: remaining(after, rule) },
    )
  }
}

spec data Turns { agenda: Agenda, ranks: List<Rank>, order: List<Number> }

spec fn Turns.are_taken(self) -> Bool {
  @ranks.size == @agenda.proposals.size
    and is_voting_order(@agenda, @order)
    and takes_turns(@agenda, @ranks, @order)
}

// The rule puts the other proposals in the same order, and the new one before its parent.
spec fn keeps_the_ranks(
  before: Agenda,
  earlier: [Rank],
  proposal: Proposal,
  after: Agenda,
  later: [Rank],
) -> Bool {
  (every a in 1..before.proposals.size + 1 {
    every b in 1..before.proposals.size + 1 {
      goes_before(after, later, a, b) == goes_before(before, earlier, a, b)
    }
  })
    and if proposal.ancestors.last() is some(parent) {
      goes_before(after, later, after.proposals.size, parent)
    }
}

proof fn ranks_are_kept(
  before: Agenda,
  earlier: [Rank],
  proposal: Proposal,
  after: Agenda,
  later: [Rank],
) {
  require is_addition(before, proposal, after),
    earlier.size == before.proposals.size,
    later.size == after.proposals.size
  require every at, it in earlier { later[at] == it }
  require not later[later.size - 1].is_last
  claim keeps_the_ranks(before, earlier, proposal, after, later)

  prove every a in 1..before.proposals.size + 1 {
    place(after, later, a) == place(before, earlier, a)
  }
}

spec fn is_timely_addition(before: Turns, proposal: Proposal, after: Turns) -> Bool {
  before.are_taken()
    and after.are_taken()
    and is_addition(before.agenda, proposal, after.agenda)
    and keeps_the_ranks(before.agenda, before.ranks, proposal, after.agenda, after.ranks)
    and is_met_before_parent(before.agenda, proposal, before.order)
}

proof fn orders_agree(before: Turns, proposal: Proposal, after: Turns) {
  require is_timely_addition(before, proposal, after)
  claim is_insertion(before.order, after.agenda.proposals.size, after.order)

  new = after.agenda.proposals.size
  if after.order.find(new) is some(place_of_new) {
    others = after.order[..place_of_new] + after.order[place_of_new + 1..]

    // There's no first place at which they differ.
    count = min(others.size, before.order.size)
    places = range_list(0, count)
    if places.find_where(at => others[at] != before.order[at]) is some(at) {
      prove every i in 0..at { others[i] == before.order[i] }
      shifted = if at < place_of_new { at } else { at + 1 }
      next_votes_agree(before, proposal, after, at, shifted)
    }

    prove every at in 0..count { others[at] == before.order[at] }
    if others.size > count { prove before.order.has(others[count]) }
    if before.order.size > count { prove others.has(before.order[count]) }
  }
}

// Once the same votes have been taken, apart from the new proposal's, the next is the same.
proof fn next_votes_agree(before: Turns, proposal: Proposal, after: Turns, at: Int, shifted: Int) {
  spec new = after.agenda.proposals.size

  require is_timely_addition(before, proposal, after)
  require 0 <= at < before.order.size, 0 <= shifted < after.order.size, after.order[shifted] != new
  require every it in before.order[..at] { after.order[..shifted].has(it) }
  require every it in after.order[..shifted] { it == new or before.order[..at].has(it) }

  claim before.order[at] == after.order[shifted]

  (was, now) = (before.order[at], after.order[shifted])
  (taken, taken_now) = (before.order[..at], after.order[..shifted])
  waits_after_addition(before.agenda, proposal, after.agenda)
  if was != now {
    // `now` wasn't waiting before either, so the rule puts `was` first.
    prove not is_waiting(after.agenda, now, taken_now)
    prove is_open(before.agenda, now) and not taken.has(now)
    prove not is_waiting(before.agenda, now, taken)
    rule_chose(before, at, now)
    prove goes_before(after.agenda, after.ranks, was, now)

    // So `was` has to be waiting, and that can only be as the new proposal's parent.
    prove is_open(after.agenda, was) and was != new and not taken_now.has(was)
    rule_chose(after, shifted, was)
    rule_is_a_total_order(after.agenda, after.ranks, was, now, was)
    prove is_waiting(after.agenda, was, taken_now)
    prove not is_waiting(before.agenda, was, taken)
    prove proposal.ancestors.has(was) and not taken_now.has(new)
    parent = proposal.ancestors[proposal.ancestors.size - 1]
    prove is_open(before.agenda, parent) and not taken_now.has(parent)
    prove was == parent or waits_for(before.agenda, was, parent)
    prove was == parent

    // But then the new proposal isn't waiting, and the rule puts it before both.
    prove has_votes_for(before.agenda, proposal, taken)
    waits_of_amendment(before.agenda, proposal, after.agenda, parent)
    prove not is_waiting(after.agenda, new, taken_now)
    rule_chose(after, shifted, new)
    rule_is_a_total_order(after.agenda, after.ranks, now, new, was)
  }
}

proof fn rule_chose(turns: Turns, at: Int, other: Number) {
  require turns.are_taken(), 0 <= at < turns.order.size
  require is_open(turns.agenda, other), other != turns.order[at], not turns.order[..at].has(other)
  claim goes_before(turns.agenda, turns.ranks, turns.order[at], other)
    or is_waiting(turns.agenda, other, turns.order[..at])
}
