// What Agenda's claims mean. These call none of the code that they judge.
part of agenda

// ## Terms

pub spec fn is_ascending(numbers: [Number]) -> Bool { numbers.strictly_sorted((a, b) => a < b) }

pub spec fn fate_of(fates: [Fate?], number: Int) -> Fate? {
  if 1 <= number <= fates.size { fates[number - 1] } else { none }
}

pub spec fn was_carried(fates: [Fate?], number: Int) -> Bool {
  fate_of(fates, number) is some(fate) and fate.outcome is :carried
}

pub spec fn was_defeated(fates: [Fate?], number: Int) -> Bool {
  fate_of(fates, number) is some(fate) and fate.outcome is not :carried
}

pub spec fn fell_because(fates: [Fate?], number: Int, because: Int) -> Bool {
  fate_of(fates, number) is some(fate) and fate.outcome is :fell(cause) and cause.because == because
}

pub spec fn levels_above(proposals: [Proposal], number: Int) -> [Number] {
  if 1 <= number <= proposals.size { proposals[number - 1].ancestors } else { [] }
}

pub spec fn within(proposals: [Proposal], inner: Int, outer: Int) -> Bool {
  inner == outer or levels_above(proposals, inner).has(outer)
}

// It was carried at every level, leaving aside the levels in `assumed`.
pub spec fn secured(proposals: [Proposal], fates: [Fate?], number: Int, assumed: [Number]) -> Bool {
  (was_carried(fates, number) or assumed.has(number))
    and every above in levels_above(proposals, number) {
      was_carried(fates, above) or assumed.has(above)
    }
}

pub spec fn lost(proposals: [Proposal], fates: [Fate?], number: Int) -> Bool {
  was_defeated(fates, number)
    or any above in levels_above(proposals, number) { was_defeated(fates, above) }
}

spec fn part_of(proposals: [Proposal], fates: [Fate?], inner: Int, outer: Int) -> Bool {
  inner == outer
    or (was_carried(fates, inner)
      and levels_above(proposals, inner).has(outer)
      and every above in levels_above(proposals, inner) {
        above <= outer or was_carried(fates, above)
      })
}

pub spec fn share_a_clause(a: Proposal, b: Proposal) -> Bool {
  a.ancestors.size > 0
    and b.ancestors.size > 0
    and a.ancestors[0] == b.ancestors[0]
    and any clause, _ in a.changes { b.changes.has(clause) }
}

spec fn declared(proposals: [Proposal], a: Int, b: Int) -> Bool {
  1 <= a <= proposals.size
    and 1 <= b <= proposals.size
    and (proposals[a - 1].conflicts_with.has(b) or proposals[b - 1].conflicts_with.has(a))
}

spec fn submitted_as_rivals(proposals: [Proposal], a: Int, b: Int) -> Bool {
  1 <= a <= proposals.size
    and 1 <= b <= proposals.size
    and not within(proposals, a, b)
    and not within(proposals, b, a)
    and (declared(proposals, a, b) or share_a_clause(proposals[a - 1], proposals[b - 1]))
}

pub spec fn spares(fates: [Fate?], number: Int, clause: ClauseNumber) -> Bool {
  fate_of(fates, number) is some(fate) and fate.spared.has(clause)
}

// It names the clause, and no vote on it, or on a proposal above it, has spared that.
pub spec fn changes(
  proposals: [Proposal],
  fates: [Fate?],
  number: Int,
  clause: ClauseNumber,
) -> Bool {
  1 <= number <= proposals.size
    and proposals[number - 1].changes.has(clause)
    and not spares(fates, number, clause)
    and every above in proposals[number - 1].ancestors { not spares(fates, above, clause) }
}

pub spec fn both_change_a_clause(proposals: [Proposal], fates: [Fate?], a: Int, b: Int) -> Bool {
  1 <= a <= proposals.size and any clause, _ in proposals[a - 1].changes {
    changes(proposals, fates, a, clause) and changes(proposals, fates, b, clause)
  }
}

pub spec fn rivals(proposals: [Proposal], fates: [Fate?], a: Int, b: Int) -> Bool {
  submitted_as_rivals(proposals, a, b)
    and (declared(proposals, a, b) or both_change_a_clause(proposals, fates, a, b))
}

// `rival` is in the text that the proposal amends, and `own` is part of the proposal.
spec fn faces(proposals: [Proposal], fates: [Fate?], number: Int, own: Int, rival: Int) -> Bool {
  secured(proposals, fates, rival, levels_above(proposals, number))
    and part_of(proposals, fates, own, number)
}

spec fn beaten(proposals: [Proposal], fates: [Fate?], number: Int, own: Int, rival: Int) -> Bool {
  faces(proposals, fates, number, own, rival) and rivals(proposals, fates, own, rival)
}

// It was declared, or else both sides count as changing its clause.
spec fn is_live(proposals: [Proposal], fates: [Fate?], conflict: Conflict) -> Bool {
  clause = conflict.clause else return declared(proposals, conflict.own, conflict.rival)
  not declared(proposals, conflict.own, conflict.rival)
    and changes(proposals, fates, conflict.own, clause)
    and changes(proposals, fates, conflict.rival, clause)
}

// ## Rules

spec fn well_formed(proposals: [Proposal], fates: [Fate?], steps: Int) -> Bool {
  fates.size == proposals.size
    and (every at, proposal in proposals { follows(proposals, at, proposal) })
    and every fate in fates {
      if fate is some(it) { 1 <= it.step <= steps }
    }
}

// It only names the first `count` proposals, and its ancestors are a path down from a motion.
spec fn follows(proposals: [Proposal], count: Int, proposal: Proposal) -> Bool {
  (every needed in proposal.depends_on { needed <= count })
    and (every other in proposal.conflicts_with { other <= count })
    and every depth, above in proposal.ancestors {
      above <= count and levels_above(proposals, above) == proposal.ancestors[..depth]
    }
}

// The step in which it was voted on or withdrawn.
spec fn decided_in(fate: Fate?) -> Int? {
  if fate is some(it) and it.outcome is not :fell(_) { it.step } else { none }
}

// Something is settled by it.
pub spec fn stands(fates: [Fate?], step: Int) -> Bool {
  any fate in fates { fate?.step == step }
}

spec fn each_step_decides_one(fates: [Fate?], steps: Int) -> Bool {
  every step in 1..steps + 1 {
    if stands(fates, step) { fates.count(fate => decided_in(fate) == step) == 1 }
  }
}

spec fn amendments_go_first(proposals: [Proposal], fates: [Fate?]) -> Bool {
  every at, proposal in proposals {
    every above in proposal.ancestors {
      settled_first(fate_of(fates, at + 1), fate_of(fates, above))
    }
  }
}

// A vote comes strictly after its amendments are settled. What's withdrawn or falls takes its open
// amendments with it, in the same step.
spec fn settled_first(amendment: Fate?, amended: Fate?) -> Bool {
  later = amended else return true
  first = amendment else return false
  if later.outcome is :carried | :rejected {
    first.step < later.step
  } else {
    first.step <= later.step
  }
}

spec fn falls_are_justified(proposals: [Proposal], fates: [Fate?]) -> Bool {
  every at, fate in fates {
    if fate is some(it) and it.outcome is :fell(cause) {
      justified(proposals, fates, at + 1, it.step, cause)
    }
  }
}

spec fn justified(
  proposals: [Proposal],
  fates: [Fate?],
  number: Int,
  step: Int,
  cause: Cause,
) -> Bool {
  earlier = fate_of(fates, cause.because) else return false
  1 <= number <= proposals.size and earlier.step == step and match cause.link {
    :amends => levels_above(proposals, number).has(cause.because)
      and earlier.outcome is :withdrawn | :fell(_)
    :depends_on(needed) => proposals[number - 1].depends_on.has(needed)
      and within(proposals, needed, cause.because)
      and earlier.outcome is not :carried
    // A fall stands even if a later vote spares its clause, or if an older build recorded it.
    :conflicts(conflict) => faces(proposals, fates, number, conflict.own, conflict.rival)
      and submitted_as_rivals(proposals, conflict.own, conflict.rival)
      and within(proposals, conflict.rival, cause.because)
      and earlier.outcome is :carried
  }
}

spec fn open_proposals_have_purpose(proposals: [Proposal], fates: [Fate?]) -> Bool {
  every at, proposal in proposals {
    every needed in proposal.depends_on {
      fate_of(fates, at + 1) is not none or not lost(proposals, fates, needed)
    }
  }
}

spec fn losers_have_fallen(proposals: [Proposal], fates: [Fate?]) -> Bool {
  every number in 1..proposals.size + 1 {
    if fate_of(fates, number) is none { unbeaten(proposals, fates, number) }
  }
}

spec fn unbeaten(proposals: [Proposal], fates: [Fate?], number: Int) -> Bool {
  every own in number..proposals.size + 1 {
    every rival in 1..proposals.size + 1 { not beaten(proposals, fates, number, own, rival) }
  }
}

spec fn dependencies_are_met(proposals: [Proposal], fates: [Fate?]) -> Bool {
  every at, proposal in proposals {
    every needed in proposal.depends_on {
      if was_carried(fates, at + 1) { secured(proposals, fates, needed, proposal.ancestors) }
    }
  }
}

spec fn rivals_are_kept_apart(proposals: [Proposal], fates: [Fate?]) -> Bool {
  every a in 1..proposals.size + 1 {
    every b in 1..proposals.size + 1 { kept_apart(proposals, fates, a, b) }
  }
}

spec fn kept_apart(proposals: [Proposal], fates: [Fate?], a: Int, b: Int) -> Bool {
  not (rivals(proposals, fates, a, b)
    and secured(proposals, fates, a, levels_above(proposals, b))
    and secured(proposals, fates, b, levels_above(proposals, a)))
}

// Its amendments are settled, and what it depends on is secured.
pub spec fn ready(proposals: [Proposal], fates: [Fate?], number: Int) -> Bool {
  1 <= number <= proposals.size
    and (every at, other in proposals {
      if other.ancestors.has(number) { fate_of(fates, at + 1) is not none }
    })
    and (every needed in proposals[number - 1].depends_on {
      secured(proposals, fates, needed, levels_above(proposals, number))
    })
}

// Apart from `decided`, a proposal either stays as it was or falls in this step.
spec fn only_others_fall(before: [Fate?], after: [Fate?], decided: Int, step: Int) -> Bool {
  after.size == before.size and every at, fate in after {
    at + 1 == decided
      or fate == before[at]
      or (fate is some(it) and it.step == step and it.outcome is :fell(_) and it.spared.size == 0)
  }
}

pub spec fn is_vote(fate: Fate?) -> Bool { fate is some(it) and it.outcome is :carried | :rejected }

pub spec fn is_vote_on(before: Agenda, after: Agenda, number: Number) -> Bool {
  identical(after.proposals, before.proposals)
    and after.steps == before.steps + 1
    and fate_of(before.fates, number) is none
    and is_vote(fate_of(after.fates, number))
    and spares_the_unaltered(before, after.fates, number)
    and every other in 1..after.proposals.size + 1 {
      other == number
        or (was_carried(after.fates, other) == was_carried(before.fates, other)
          and every clause: ClauseNumber {
            spares(after.fates, other, clause) == spares(before.fates, other, clause)
          })
    }
}

// A carried amendment spares the clauses that it, or something carried into it, would change to the
// words that they have already. No other vote spares anything.
spec fn spares_the_unaltered(before: Agenda, fates: [Fate?], voted: Number) -> Bool {
  every clause: ClauseNumber {
    spares(fates, voted, clause)
      == (was_carried(fates, voted)
        and levels_above(before.proposals, voted).size > 0
        and wording.brings_a_change(before, voted, clause)
        and not wording.alters(before, voted, clause))
  }
}

// Each conflict that's lost by this vote was declared, or is over a clause that the loser changes
// and whose words the vote alters.
spec fn falls_are_over_altered_clauses(before: Agenda, fates: [Fate?], voted: Number) -> Bool {
  every number in 1..fates.size + 1 {
    if fate_of(before.fates, number) is none and lost_in(fates, number) is some(conflict) {
      if conflict.clause is some(clause) {
        changes(before.proposals, before.fates, conflict.own, clause)
          and wording.alters(before, voted, clause)
      } else {
        declared(before.proposals, conflict.own, conflict.rival)
      }
    }
  }
}

// The conflict by which it fell, if it did.
spec fn lost_in(fates: [Fate?], number: Int) -> Conflict? {
  :fell(cause) = (try fate_of(fates, number)).outcome else return none
  :conflicts(conflict) = cause.link else return none
  conflict
}

// ## Reopening a step

// What the step settled is open, and nothing else has changed.
pub spec fn is_reopening(before: Agenda, after: Agenda, step: Int) -> Bool {
  identical(after.proposals, before.proposals)
    and after.steps == before.steps
    and after.fates == without_step(before.fates, step)
}

spec fn without_step(fates: [Fate?], step: Int) -> [Fate?] {
  fates.map(fate => if fate?.step == step { none } else { fate })
}

pub spec fn is_built_on(agenda: Agenda, step: Int) -> Bool {
  any later in 1..agenda.steps + 1 { rests_on(agenda, later, step) }
}

spec fn rests_on(agenda: Agenda, later: Int, step: Int) -> Bool {
  later != step
    and any at, fate in agenda.fates { fate?.step == later and is_in_the_way(agenda, at + 1, step) }
}

// Its result can't stand if the step is reopened.
spec fn is_in_the_way(agenda: Agenda, other: Number, step: Int) -> Bool {
  opaque
  is_over(agenda, other, step)
    or (was_defeated(agenda.fates, other) and has_a_dependency_of(agenda, other, step))
    or has_a_winner_over(agenda, other, step)
    or is_vote_that_needs(agenda, other, step)
}

// It is, or is above, a proposal that the step settled.
spec fn is_over(agenda: Agenda, other: Number, step: Int) -> Bool {
  any at, fate in agenda.fates {
    fate?.step == step and within(agenda.proposals, at + 1, other)
  }
}

// It is, or is above, something that one of those depends on.
spec fn has_a_dependency_of(agenda: Agenda, other: Number, step: Int) -> Bool {
  any needed: Number {
    within(agenda.proposals, needed, other) and is_needed_by(agenda, needed, step)
  }
}

spec fn is_needed_by(agenda: Agenda, needed: Number, step: Int) -> Bool {
  any at, fate in agenda.fates {
    fate?.step == step and agenda.proposals[at].depends_on.has(needed)
  }
}

// It is, or is above, a rival that one of those would lose to.
spec fn has_a_winner_over(agenda: Agenda, other: Number, step: Int) -> Bool {
  any rival: Number {
    within(agenda.proposals, rival, other) and beats_one_of(agenda, rival, step)
  }
}

spec fn beats_one_of(agenda: Agenda, rival: Number, step: Int) -> Bool {
  opaque
  any at, fate in agenda.fates {
    fate?.step == step and loses_to(agenda.proposals, opened_up(agenda, step), at + 1, rival)
  }
}

spec fn loses_to(proposals: [Proposal], fates: [Fate?], number: Int, rival: Int) -> Bool {
  opaque
  any own in number..proposals.size + 1 { beaten(proposals, fates, number, own, rival) }
}

// The fates as they'd be if what the step settled were open, along with all that's above that.
spec fn opened_up(agenda: Agenda, step: Int) -> [Fate?] {
  range_list(1, agenda.proposals.size + 1).map(other => {
    if is_over(agenda, other, step) { none } else { fate_of(agenda.fates, other) }
  })
}

// It was voted on, and one of its own dependencies is only met while the step stands.
spec fn is_vote_that_needs(agenda: Agenda, number: Int, step: Int) -> Bool {
  (proposals, above) = (agenda.proposals, levels_above(agenda.proposals, number))
  is_vote(fate_of(agenda.fates, number)) and any needed in proposals[number - 1].depends_on {
    secured(proposals, agenda.fates, needed, above)
      and not secured(proposals, without_step(agenda.fates, step), needed, above)
  }
}
