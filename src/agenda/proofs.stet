// Lemmas for Agenda's claims.
part of agenda

// If the vote on `voted` brought a's side into the same text as b, then b had already beaten it.
proof fn was_beaten(
  proposals: [Proposal],
  before: [Fate?],
  after: [Fate?],
  steps: Int,
  voted: Number,
  a: Int,
  b: Int,
) {
  require well_formed(proposals, before, steps), only_carries(before, after, voted)
  require rivals(proposals, a, b), within(proposals, a, voted), not within(proposals, b, voted)
  require secured(proposals, after, a, levels_above(proposals, b))
  require secured(proposals, after, b, levels_above(proposals, a))
  claim voted <= a and was_carried(before, b) and beaten(proposals, before, voted, a, b)
}

spec fn only_carries(before: [Fate?], after: [Fate?], voted: Int) -> Bool {
  after.size == before.size and every number in 1..after.size + 1 {
    if number != voted { was_carried(after, number) == was_carried(before, number) }
  }
}

proof fn pair_stays_apart(
  proposals: [Proposal],
  before: [Fate?],
  after: [Fate?],
  steps: Int,
  voted: Number,
  a: Int,
  b: Int,
) {
  require well_formed(proposals, before, steps), only_carries(before, after, voted)
  require not was_carried(after, voted) or unbeaten(proposals, before, voted)
  require kept_apart(proposals, before, a, b)
  claim kept_apart(proposals, after, a, b)

  if not kept_apart(proposals, after, a, b) {
    // The vote was on a level of just one of the two, and the argument is the same for either.
    if within(proposals, a, voted) and not within(proposals, b, voted) {
      was_beaten(proposals, before, after, steps, voted, a, b)
    } else if within(proposals, b, voted) and not within(proposals, a, voted) {
      was_beaten(proposals, before, after, steps, voted, b, a)
    }
  }
}

proof fn rivals_stay_apart(
  proposals: [Proposal],
  before: [Fate?],
  after: [Fate?],
  steps: Int,
  voted: Number,
) {
  require well_formed(proposals, before, steps), only_carries(before, after, voted)
  require not was_carried(after, voted) or unbeaten(proposals, before, voted)
  require rivals_are_kept_apart(proposals, before)
  claim rivals_are_kept_apart(proposals, after)

  prove every a in 1..proposals.size + 1 {
    every b in 1..proposals.size + 1 { kept_apart(proposals, after, a, b) }
  } by {
    pair_stays_apart(proposals, before, after, steps, voted, a, b)
  }
}

spec fn not_beaten_by(
  proposals: [Proposal],
  fates: [Fate?],
  number: Int,
  winners: [Number],
) -> Bool {
  every own in number..proposals.size + 1 {
    every rival in winners { not beaten(proposals, fates, number, own, rival) }
  }
}

// A step only has to look at the rivals that its vote carried. Any other had either beaten the
// proposal already, or had beaten the amendment that was voted on.
proof fn no_loser_is_left(
  proposals: [Proposal],
  before: [Fate?],
  after: [Fate?],
  steps: Int,
  voted: Number,
  winners: [Number],
) {
  require well_formed(proposals, before, steps), only_carries(before, after, voted)
  require losers_have_fallen(proposals, before), voted <= proposals.size, before[voted - 1] is none
  require every rival in 1..proposals.size + 1 {
    if was_carried(after, voted) and was_carried(after, rival) and within(proposals, rival, voted) {
      winners.has(rival)
    }
  }

  require every at, fate in after {
    if fate is none {
      before[at] is none and not_beaten_by(proposals, after, at + 1, winners)
    }
  }

  claim losers_have_fallen(proposals, after)

  prove every number in 1..proposals.size + 1 {
    every own in number..proposals.size + 1 {
      every rival in 1..proposals.size + 1 {
        if after[number - 1] is none { not beaten(proposals, after, number, own, rival) }
      }
    }
  } by {
    if beaten(proposals, after, number, own, rival) {
      was_beaten_before(proposals, before, after, steps, voted, number, own, rival)
    }
  }
}

proof fn was_beaten_before(
  proposals: [Proposal],
  before: [Fate?],
  after: [Fate?],
  steps: Int,
  voted: Number,
  number: Int,
  own: Int,
  rival: Int,
) {
  require well_formed(proposals, before, steps), only_carries(before, after, voted)
  require not was_carried(before, voted), beaten(proposals, after, number, own, rival)
  claim was_carried(after, rival)
  claim (was_carried(after, voted) and within(proposals, rival, voted))
    or beaten(proposals, before, number, own, rival)
    or (voted <= own and beaten(proposals, before, voted, own, rival))
}

spec fn keeps_every_rule(proposals: [Proposal], fates: [Fate?], steps: Int) -> Bool {
  well_formed(proposals, fates, steps)
    and each_step_decides_one(fates, steps)
    and amendments_go_first(proposals, fates)
    and falls_are_justified(proposals, fates)
    and open_proposals_have_purpose(proposals, fates)
    and losers_have_fallen(proposals, fates)
    and dependencies_are_met(proposals, fates)
    and rivals_are_kept_apart(proposals, fates)
}

// Equal proposals may list their changes in different orders, as they do once they're loaded.
proof fn order_of_changes_is_ignored(saved: Agenda, proposals: [Proposal]) {
  require saved.proposals == proposals
  claim keeps_every_rule(proposals, saved.fates, saved.steps)

  prove every at, proposal in proposals {
    proposal.ancestors == saved.proposals[at].ancestors
      and proposal.depends_on == saved.proposals[at].depends_on
      and proposal.conflicts_with == saved.proposals[at].conflicts_with
  }

  prove every a in 1..proposals.size + 1 {
    every b in 1..proposals.size + 1 { rivals(proposals, a, b) == rivals(saved.proposals, a, b) }
  }

  prove well_formed(proposals, saved.fates, saved.steps)
  prove amendments_go_first(proposals, saved.fates)
  prove falls_are_justified(proposals, saved.fates)
  prove open_proposals_have_purpose(proposals, saved.fates)
  prove losers_have_fallen(proposals, saved.fates)
  prove dependencies_are_met(proposals, saved.fates)
}
