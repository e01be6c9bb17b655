// What a new proposal has to meet before it joins the agenda.
import ./agenda { Agenda, Changing, Number, Proposal, levels_above, rivals }
import ./clauses { ClauseNumber }
import ./voting_order { AmendmentOrder, has_no_circle, is_addition, is_insertion }
import ./wording

pub type Flaw =
  | unknown_proposal(Number)
  | clause_exists(ClauseNumber)
  | clause_missing(ClauseNumber)
  | clause_taken(ClauseNumber, Number)  // That proposal adds a clause with the same number.
  | conflicts_with_parent(Number)
  | depends_on_rival(Number)
  | circular_dependency(Number)
  | dependency_too_late(Number)
  | jumps_queue(Number)  // That amendment would lose its turn.

// Returns the agenda with the proposal at its end.
pub fn submit(take agenda: Agenda, rule: AmendmentOrder, take proposal: Proposal) -> Agenda {
  claim if succeeds and has_no_circle(old agenda) { has_no_circle(result) }
  claim if succeeds { is_addition(old agenda, old proposal, result) }
  claim if succeeds
      and has_no_circle(old agenda)
      and voting_order.remaining(old agenda, rule) returns listed
      and voting_order.remaining(result, rule) returns order {
    is_insertion(listed, result.proposals.size, order)
  }

  claim if succeeds and voting_order.remaining(result, rule) returns order {
    keeps_to_the_queue(result, result.proposals.size, order)
  }

  for linked in proposal.depends_on + proposal.conflicts_with {
    if not agenda.has(linked) { fail Flaw.unknown_proposal(linked) }
  }

  circular = voting_order.circular_dependency(agenda, proposal)
  late = voting_order.late_dependency(agenda, rule, proposal)
  spec before = agenda
  number = agenda.add(proposal)
  proof voting_order.addition_makes_no_circle(before, old proposal, agenda)
  changing = agenda.changing()
  check_changes(agenda, changing, number)
  check_conflicts(agenda, changing, number)
  if circular is some(needed) { fail Flaw.circular_dependency(needed) }
  if late is some(needed) { fail Flaw.dependency_too_late(needed) }
  if overtaken(agenda, changing, rule, number) is some(other) { fail Flaw.jumps_queue(other) }
  proof if has_no_circle(before) {
    voting_order.addition_keeps_the_order(before, rule, old proposal, agenda)
  }

  agenda
}

// Changes that fit now will fit at the vote, since whatever else changes those clauses is a rival.
fn check_changes(agenda: Agenda, changing: Changing, number: Number) {
  present = Set.of(wording.text_without(agenda, number).map(clause => copy clause.number))
  for clause, change in agenda.proposal(number).changes {
    if change is :add(_) {
      if present.has(clause) { fail Flaw.clause_exists(clause) }
      if also_added_by(agenda, changing, number, clause) is some(other) {
        fail Flaw.clause_taken(clause, other)
      }
    } else if not present.has(clause) {
      fail Flaw.clause_missing(clause)
    }
  }
}

// Two members who each add "clause 4" seldom mean them as alternatives, yet the first to be carried
// would bring down the other. So the second has to choose another number, or declare the conflict.
fn also_added_by(
  agenda: Agenda,
  changing: Changing,
  number: Number,
  clause: ClauseNumber,
) -> Number? {
  proposal = agenda.proposal(number)
  for other in 1..number {
    if agenda.motion_of(other) == agenda.motion_of(number)
        and agenda.proposal(other).changes.get(clause) is some(:add(_))
        and changing.has(other, clause)
        and not agenda.is_lost(other)
        and not proposal.ancestors.has(other)
        and not proposal.conflicts_with.has(other) {
      return other
    }
  }

  none
}

fn check_conflicts(agenda: Agenda, changing: Changing, number: Number) {
  proved require changing.is_that_of(agenda.proposals, agenda.fates)

  proposal = agenda.proposal(number)
  if proposal.conflicts_with.first_where(other => proposal.ancestors.has(other)) is some(above) {
    fail Flaw.conflicts_with_parent(above)
  }

  // Such a proposal would fall whichever way its dependency went.
  for needed in proposal.depends_on {
    for level in agenda.levels(needed) {
      if agenda.levels(number).any(own => agenda.are_rivals(changing, own, level)) {
        fail Flaw.depends_on_rival(needed)
      }
    }
  }
}

// ## Jumping the queue

// Returns the first amendment that this one would get ahead of, by being carried with its parent.
fn overtaken(agenda: Agenda, changing: Changing, rule: AmendmentOrder, new: Number) -> Number? {
  proved require changing.is_that_of(agenda.proposals, agenda.fates)
  claim if voting_order.remaining(agenda, rule) returns order {
    (result is none) == keeps_to_the_queue(agenda, new, order)
  }

  above = agenda.proposal(new).ancestors
  [motion, .., parent] = above else return none
  order = voting_order.remaining(agenda, rule)
  at = order.find(parent) else panic("an open proposal is in the order")
  order[at + 1..].first_where(other => {
    agenda.proposal(other).ancestors.first() == motion
      and agenda.are_rivals(changing, new, other)
      and not above.any(level => agenda.are_rivals(changing, level, other))
  })
}

// If it's an amendment to an amendment, it brings no new rival for any amendment to its motion
// that's listed after its parent.
pub spec fn keeps_to_the_queue(agenda: Agenda, new: Int, order: [Number]) -> Bool {
  above = levels_above(agenda.proposals, new)
  every at, parent in order {
    if above.size >= 2 and above.last() == parent {
      every other in order[at + 1..] { not is_new_rival(agenda, new, other) }
    }
  }
}

// They amend the same motion and are rivals, though nothing above `new` is the other's rival.
spec fn is_new_rival(agenda: Agenda, new: Int, other: Int) -> Bool {
  above = levels_above(agenda.proposals, new)
  levels_above(agenda.proposals, other).first() == above.first()
    and rivals(agenda.proposals, agenda.fates, new, other)
    and every level in above { not rivals(agenda.proposals, agenda.fates, level, other) }
}
