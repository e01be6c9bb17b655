// What a walk keeps true, and the lemmas for the order's claims.
part of voting_order

spec fn Walk.is_sound(self) -> Bool {
  (every number: Number { @listed.has(number) == @order.has(number) })
    and @path.all_distinct(number => number)
    and (every number in @path { is_open(@agenda, number) and not @listed.has(number) })
    and if @found_circle { not has_no_circle(@agenda) } else { can_go_first(@agenda, @order) }
}

spec fn Walk.goes_on_from(self, before: Walk) -> Bool {
  identical(@agenda, before.agenda)
    and @path == before.path
    and (@found_circle or not before.found_circle)
    and every number in before.listed { @listed.has(number) }
}

// Each proposal on the path waits for another on it, or for `next`.
spec fn leads_to(agenda: Agenda, path: [Number], next: Number) -> Bool {
  every number in path {
    waits_for(agenda, number, next) or any other in path { waits_for(agenda, number, other) }
  }
}

// Whatever the proposal waits for is one of `votes`, or amends one.
spec fn covers_all_waits(agenda: Agenda, number: Number, votes: [Number]) -> Bool {
  every other in 1..agenda.proposals.size + 1 {
    if is_open(agenda, other) and waits_for(agenda, number, other) {
      any vote in votes { within(agenda.proposals, other, vote) }
    }
  }
}

proof fn can_come_next(agenda: Agenda, order: [Number], number: Number, votes: [Number]) {
  require can_go_first(agenda, order), is_open(agenda, number), not order.has(number)
  require covers_all_waits(agenda, number, votes), every vote in votes { order.has(vote) }
  claim can_go_first(agenda, order + [number])
}

// An open proposal's motion is open too, and waits for it.
proof fn motions_bring_everything(agenda: Agenda, order: [Number]) {
  require can_go_first(agenda, order)
  require every at, proposal in agenda.proposals {
    if is_open(agenda, at + 1) and proposal.ancestors.is_empty() { order.has(at + 1) }
  }

  claim is_voting_order(agenda, order)
}

proof fn order_rules_out_circles(agenda: Agenda, order: [Number]) {
  require is_voting_order(agenda, order)
  claim has_no_circle(agenda)

  prove every stuck: List<Number> { not is_circle(agenda, stuck) } by {
    if is_circle(agenda, stuck) { listed_are_not_stuck(agenda, order, stuck) }
  }
}

// The first of them to be listed would wait for one that's listed earlier still.
proof fn listed_are_not_stuck(agenda: Agenda, order: [Number], stuck: [Number]) {
  require can_go_first(agenda, order), is_circle(agenda, stuck)
  claim every number in order { not stuck.has(number) }

  if order.find_where(number => stuck.has(number)) is some(first) {
    prove any other in stuck { waits_for(agenda, order[first], other) }
  }
}

// A vote or a withdrawal only takes waits away.
pub proof fn settling_makes_no_circle(before: Agenda, after: Agenda) {
  require has_no_circle(before), identical(after.proposals, before.proposals)
  require every at, fate in after.fates { fate is not none or before.fates[at] is none }
  claim has_no_circle(after)
}

// ## A new proposal

// `order` has each open proposal that keeps one of `needs` out of the text that `dependent` amends.
spec fn has_votes_for(
  agenda: Agenda,
  dependent: Proposal,
  needs: [Number],
  order: [Number],
) -> Bool {
  every needed in needs {
    every other in 1..agenda.proposals.size + 1 {
      if is_open(agenda, other) and holds_back(agenda, dependent, needed, other) {
        order.has(other)
      }
    }
  }
}

// Only what it amends waits for the new proposal, and the other waits are as they were.
proof fn waits_after_addition(before: Agenda, proposal: Proposal, after: Agenda) {
  require is_addition(before, proposal, after)

  spec new = after.proposals.size
  claim every number in 1..new + 1 {
    waits_for(after, number, new) == proposal.ancestors.has(number)
  }

  claim not proposal.ancestors.has(new)
  claim every number in 1..new {
    every other in 1..new {
      waits_for(after, number, other) == waits_for(before, number, other)
    }
  }
}

proof fn motion_makes_no_circle(before: Agenda, motion: Proposal, after: Agenda) {
  require has_no_circle(before), is_addition(before, motion, after), motion.ancestors.is_empty()
  claim has_no_circle(after)

  waits_after_addition(before, motion, after)
  prove every stuck: List<Number> { not is_circle(after, stuck) } by {
    if is_circle(after, stuck) {
      others = stuck.filter(number => number != after.proposals.size)
      prove any other in stuck { waits_for(after, stuck[0], other) and others.has(other) }
      prove is_circle(before, others)
    }
  }
}

// All that it waits for can be voted on before its parent, so it can be too.
proof fn amendment_makes_no_circle(
  before: Agenda,
  amendment: Proposal,
  after: Agenda,
  order: [Number],
) {
  require has_no_circle(before), is_addition(before, amendment, after), can_go_first(before, order)
  require amendment.ancestors.last() is some(parent) and not order.has(parent)
  require has_votes_for(before, amendment, amendment.depends_on, order)
  claim has_no_circle(after)

  waits_after_addition(before, amendment, after)
  new = after.proposals.size
  prove every above in amendment.ancestors { not order.has(above) }
  prove can_go_first(after, order)
  prove every other in 1..new + 1 {
    if is_open(after, other) and waits_for(after, new, other) { order.has(other) }
  }

  prove every stuck: List<Number> { not is_circle(after, stuck) } by {
    if is_circle(after, stuck) {
      listed_are_not_stuck(after, order, stuck)
      prove not stuck.has(new)
      prove is_circle(before, stuck)
    }
  }
}
