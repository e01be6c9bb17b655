// Lemmas for Agenda's claims.
part of agenda

// If the vote on `voted` brought a's side into the same text as b, then b had already beaten it.
proof fn was_beaten(
  proposals: [Proposal],
  before: [Fate?],
  after: [Fate?],
  steps: Int,
  voted: Number,
  a: Int,
  b: Int,
) {
  require well_formed(proposals, before, steps), only_carries(before, after, voted)
  require rivals(proposals, after, a, b),
    within(proposals, a, voted),
    not within(proposals, b, voted)
  require secured(proposals, after, a, levels_above(proposals, b))
  require secured(proposals, after, b, levels_above(proposals, a))
  claim voted <= a and was_carried(before, b) and beaten(proposals, before, voted, a, b)
}

spec fn only_carries(before: [Fate?], after: [Fate?], voted: Int) -> Bool {
  after.size == before.size and every number in 1..after.size + 1 {
    (number == voted or was_carried(after, number) == was_carried(before, number))
      and every clause: ClauseNumber {
        spares(after, number, clause) or not spares(before, number, clause)
      }
  }
}

proof fn pair_stays_apart(
  proposals: [Proposal],
  before: [Fate?],
  after: [Fate?],
  steps: Int,
  voted: Number,
  a: Int,
  b: Int,
) {
  require well_formed(proposals, before, steps), only_carries(before, after, voted)
  require not was_carried(after, voted) or unbeaten(proposals, before, voted)
  require kept_apart(proposals, before, a, b)
  claim kept_apart(proposals, after, a, b)

  if not kept_apart(proposals, after, a, b) {
    // The vote was on a level of just one of the two, and the argument is the same for either.
    if within(proposals, a, voted) and not within(proposals, b, voted) {
      was_beaten(proposals, before, after, steps, voted, a, b)
    } else if within(proposals, b, voted) and not within(proposals, a, voted) {
      was_beaten(proposals, before, after, steps, voted, b, a)
    }
  }
}

proof fn rivals_stay_apart(
  proposals: [Proposal],
  before: [Fate?],
  after: [Fate?],
  steps: Int,
  voted: Number,
) {
  require well_formed(proposals, before, steps), only_carries(before, after, voted)
  require not was_carried(after, voted) or unbeaten(proposals, before, voted)
  require rivals_are_kept_apart(proposals, before)
  claim rivals_are_kept_apart(proposals, after)

  prove every a in 1..proposals.size + 1 {
    every b in 1..proposals.size + 1 { kept_apart(proposals, after, a, b) }
  } by {
    pair_stays_apart(proposals, before, after, steps, voted, a, b)
  }
}

spec fn not_beaten_by(
  proposals: [Proposal],
  fates: [Fate?],
  number: Int,
  winners: [Number],
) -> Bool {
  every own in number..proposals.size + 1 {
    every rival in winners { not beaten(proposals, fates, number, own, rival) }
  }
}

// A step only has to look at the rivals that its vote carried. Any other had either beaten the
// proposal already, or had beaten the amendment that was voted on.
proof fn no_loser_is_left(
  proposals: [Proposal],
  before: [Fate?],
  after: [Fate?],
  steps: Int,
  voted: Number,
  winners: [Number],
) {
  require well_formed(proposals, before, steps), only_carries(before, after, voted)
  require losers_have_fallen(proposals, before), voted <= proposals.size, before[voted - 1] is none
  require every rival in 1..proposals.size + 1 {
    if was_carried(after, voted) and was_carried(after, rival) and within(proposals, rival, voted) {
      winners.has(rival)
    }
  }

  require every at, fate in after {
    if fate is none {
      before[at] is none and not_beaten_by(proposals, after, at + 1, winners)
    }
  }

  claim losers_have_fallen(proposals, after)

  prove every number in 1..proposals.size + 1 {
    every own in number..proposals.size + 1 {
      every rival in 1..proposals.size + 1 {
        if after[number - 1] is none { not beaten(proposals, after, number, own, rival) }
      }
    }
  } by {
    if beaten(proposals, after, number, own, rival) {
      was_beaten_before(proposals, before, after, steps, voted, number, own, rival)
    }
  }
}

proof fn was_beaten_before(
  proposals: [Proposal],
  before: [Fate?],
  after: [Fate?],
  steps: Int,
  voted: Number,
  number: Int,
  own: Int,
  rival: Int,
) {
  require well_formed(proposals, before, steps), only_carries(before, after, voted)
  require not was_carried(before, voted), beaten(proposals, after, number, own, rival)
  claim was_carried(after, rival)
  claim (was_carried(after, voted) and within(proposals, rival, voted))
    or beaten(proposals, before, number, own, rival)
    or (voted <= own and beaten(proposals, before, voted, own, rival))
}

spec fn keeps_every_rule(proposals: [Proposal], fates: [Fate?], steps: Int) -> Bool {
  well_formed(proposals, fates, steps)
    and each_step_decides_one(fates, steps)
    and amendments_go_first(proposals, fates)
    and falls_are_justified(proposals, fates)
    and open_proposals_have_purpose(proposals, fates)
    and losers_have_fallen(proposals, fates)
    and dependencies_are_met(proposals, fates)
    and rivals_are_kept_apart(proposals, fates)
}

// Equal proposals may list their changes in different orders, as they do once they're loaded.
proof fn order_of_changes_is_ignored(saved: Agenda, proposals: [Proposal]) {
  require saved.proposals == proposals
  claim keeps_every_rule(proposals, saved.fates, saved.steps)

  prove every at, proposal in proposals {
    proposal.ancestors == saved.proposals[at].ancestors
      and proposal.depends_on == saved.proposals[at].depends_on
      and proposal.conflicts_with == saved.proposals[at].conflicts_with
  }

  prove every a in 1..proposals.size + 1 {
    every b in 1..proposals.size + 1 {
      submitted_as_rivals(proposals, a, b) == submitted_as_rivals(saved.proposals, a, b)
        and rivals(proposals, saved.fates, a, b) == rivals(saved.proposals, saved.fates, a, b)
    }
  }

  prove well_formed(proposals, saved.fates, saved.steps)
  prove amendments_go_first(proposals, saved.fates)
  prove falls_are_justified(proposals, saved.fates)
  prove open_proposals_have_purpose(proposals, saved.fates)
  prove losers_have_fallen(proposals, saved.fates)
  prove dependencies_are_met(proposals, saved.fates)
}

// ## Falls over a clause

// Each conflict that has been lost since `before` is with a part of the proposal that was carried.
spec fn conflicts_are_live(
  proposals: [Proposal],
  before: [Fate?],
  after: [Fate?],
  voted: Int,
) -> Bool {
  every number in 1..after.size + 1 {
    if fate_of(before, number) is none and lost_in(after, number) is some(conflict) {
      fell_because(after, number, voted) and is_live(proposals, after, conflict)
    }
  }
}

// The winner still counts as changing the clause, so the vote didn't spare it.
proof fn live_conflicts_are_over_altered_clauses(before: Agenda, after: Agenda, voted: Number) {
  require before.can_be_voted_on(voted), identical(after.proposals, before.proposals)
  require only_carries(before.fates, after.fates, voted),
    spares_the_unaltered(before, after.fates, voted)
  require conflicts_are_live(after.proposals, before.fates, after.fates, voted)
  claim falls_are_over_altered_clauses(before, after.fates, voted)

  proposals = before.proposals
  prove every number in 1..after.fates.size + 1 {
    if fate_of(before.fates, number) is none
        and lost_in(after.fates, number) is some(conflict)
        and conflict.clause is some(clause) {
      changes(proposals, before.fates, conflict.own, clause)
        and wording.alters(before, voted, clause)
    }
  } by {
    if lost_in(after.fates, number) is some(conflict) and conflict.clause is some(clause) {
      prove was_carried(after.fates, voted) and within(proposals, conflict.rival, voted)
      prove faces(proposals, after.fates, number, conflict.own, conflict.rival)
      prove not within(proposals, number, voted)
      prove not within(proposals, conflict.own, voted)
      prove share_a_clause(proposals[conflict.own - 1], proposals[conflict.rival - 1])
      prove levels_above(proposals, voted).size > 0
      prove secured(
        proposals,
        before.fates,
        conflict.rival,
        levels_above(proposals, voted) + [voted],
      )
      prove changes(proposals, before.fates, conflict.rival, clause)
      prove wording.motion_over(before, conflict.rival) == wording.motion_over(before, voted)
      prove wording.brings_a_change(before, voted, clause)
      prove not spares(after.fates, voted, clause)
    }
  }
}

// A fall carries nothing and spares nothing, so the reasons for the others still hold.
proof fn fall_keeps_the_reasons(
  proposals: [Proposal],
  first: [Fate?],
  before: [Fate?],
  after: [Fate?],
  voted: Number,
  number: Number,
  step: Int,
  cause: Cause,
) {
  require after.size == before.size, number <= before.size, before[number - 1] is none
  require after[number - 1] is some(it)
    and it.step == step
    and it.outcome == :fell(cause)
    and it.spared.size == 0
  require every at, fate in after { at == number - 1 or fate == before[at] }
  require falls_are_justified(proposals, before), justified(proposals, before, number, step, cause)
  require conflicts_are_live(proposals, first, before, voted)
  require if cause.link is :conflicts(conflict) {
    cause.because == voted and is_live(proposals, before, conflict)
  }

  claim falls_are_justified(proposals, after) and conflicts_are_live(proposals, first, after, voted)

  prove every other: Int { was_carried(after, other) == was_carried(before, other) }

  prove every conflict: Conflict {
    is_live(proposals, after, conflict) == is_live(proposals, before, conflict)
  }
}

// A new proposal hasn't been carried, so it's neither a winner nor part of another proposal.
proof fn addition_beats_nothing(before: Agenda, proposals: [Proposal], fates: [Fate?]) {
  require fates == before.fates + [none], proposals.size == fates.size
  require every at, proposal in before.proposals { identical(proposals[at], proposal) }
  claim every number in 1..fates.size {
    if fates[number - 1] is none { unbeaten(proposals, fates, number) }
  }

  prove every other: Int {
    identical(fate_of(fates, other), fate_of(before.fates, other))
  }

  prove every a in 1..fates.size {
    every clause: ClauseNumber {
      changes(proposals, fates, a, clause) == changes(before.proposals, before.fates, a, clause)
    }
  }

  prove every a in 1..fates.size {
    every b in 1..fates.size {
      rivals(proposals, fates, a, b) == rivals(before.proposals, before.fates, a, b)
    }
  }
}

// ## Reopening a step

// The refusal is enough. No amendment is left open under a settled proposal, nothing that's carried
// lacks a dependency, and nothing is reopened that should fall.
pub proof fn reopening_does_no_harm(agenda: Agenda, step: Int, after: [Fate?]) {
  require not is_built_on(agenda, step), identical(after, without_step(agenda.fates, step))
  claim amendments_go_first(agenda.proposals, after)
  claim dependencies_are_met(agenda.proposals, after)
  claim open_proposals_have_purpose(agenda.proposals, after)
  claim losers_have_fallen(agenda.proposals, after)

  proposals = agenda.proposals
  prove every other in 1..proposals.size + 1 {
    after[other - 1] is none or not is_in_the_way(agenda, other, step)
  } by {
    if after[other - 1] is some(it) { prove not rests_on(agenda, it.step, step) }
  }

  prove every other in 1..proposals.size + 1 {
    after[other - 1] is none or not is_over(agenda, other, step)
  }

  prove identical(opened_up(agenda, step), after)
  prove every other in 1..proposals.size + 1 {
    after[other - 1] is none or not is_vote_that_needs(agenda, other, step)
  }

  prove every at, proposal in proposals {
    every needed in proposal.depends_on {
      after[at] is not none or not lost(proposals, after, needed)
    }
  } by {
    if agenda.fates[at]?.step == step {
      prove is_needed_by(agenda, needed, step)
      prove every other in 1..proposals.size + 1 {
        if within(proposals, needed, other) { not was_defeated(after, other) }
      }
    }
  }

  prove every number in 1..proposals.size + 1 {
    every own in number..proposals.size + 1 {
      every rival in 1..proposals.size + 1 {
        if after[number - 1] is none { not beaten(proposals, after, number, own, rival) }
      }
    }
  } by {
    if beaten(proposals, after, number, own, rival) {
      prove was_carried(after, rival)
      if agenda.fates[number - 1] is none {
        was_beaten_before_reopening(agenda, step, after, number, own, rival)
      } else {
        prove loses_to(proposals, after, number, rival)
        prove beats_one_of(agenda, rival, step)
        prove is_in_the_way(agenda, rival, step)
      }
    }
  }
}

// Each level of either side is carried, or else is above the open proposal, and so was open too.
proof fn was_beaten_before_reopening(
  agenda: Agenda,
  step: Int,
  after: [Fate?],
  number: Number,
  own: Number,
  rival: Number,
) {
  require identical(after, without_step(agenda.fates, step)), fate_of(agenda.fates, number) is none
  require number <= agenda.proposals.size, beaten(agenda.proposals, after, number, own, rival)
  claim beaten(agenda.proposals, agenda.fates, number, own, rival)

  proposals = agenda.proposals
  prove every above in levels_above(proposals, number) { fate_of(agenda.fates, above) is none }
  prove every level: Number {
    if within(proposals, own, level) or within(proposals, rival, level) {
      identical(fate_of(after, level), fate_of(agenda.fates, level))
    }
  }

  prove faces(proposals, agenda.fates, number, own, rival)
}
