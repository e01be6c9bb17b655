// Lemmas for Agenda's claims.
part of agenda

// Of two levels above the same proposal, the earlier is above the later.
proof fn levels_are_a_path(
  proposals: [Proposal],
  fates: [Fate?],
  steps: Int,
  number: Int,
  level: Number,
) {
  require well_formed(proposals, fates, steps), levels_above(proposals, number).has(level)
  claim level < number
  claim every above in levels_above(proposals, level) { levels_above(proposals, number).has(above) }
  claim every above in levels_above(proposals, number) {
    if above < level { levels_above(proposals, level).has(above) }
  }
}

// If the vote on `voted` brought a's side into the same text as b, then b had already beaten it.
proof fn was_beaten(
  proposals: [Proposal],
  before: [Fate?],
  after: [Fate?],
  steps: Int,
  voted: Number,
  a: Int,
  b: Int,
) {
  require well_formed(proposals, before, steps), only_carries(before, after, voted)
  require rivals(proposals, a, b), within(proposals, a, voted), not within(proposals, b, voted)
  require secured(proposals, after, a, levels_above(proposals, b))
  require secured(proposals, after, b, levels_above(proposals, a))
  claim voted <= a and was_carried(before, b) and beaten(proposals, before, voted, a, b)

  if a != voted { levels_are_a_path(proposals, before, steps, a, voted) }
  prove every above in levels_above(proposals, b) {
    if levels_above(proposals, a).has(above) { above < voted }
  } by {
    levels_are_a_path(proposals, before, steps, a, above)
    levels_are_a_path(proposals, before, steps, b, above)
  }

  prove part_of(proposals, before, a, voted)
}

spec fn only_carries(before: [Fate?], after: [Fate?], voted: Int) -> Bool {
  after.size == before.size and every number in 1..after.size + 1 {
    if number != voted { was_carried(after, number) == was_carried(before, number) }
  }
}

proof fn pair_stays_apart(
  proposals: [Proposal],
  before: [Fate?],
  after: [Fate?],
  steps: Int,
  voted: Number,
  a: Int,
  b: Int,
) {
  require well_formed(proposals, before, steps), only_carries(before, after, voted)
  require not was_carried(after, voted) or ready(proposals, before, voted)
  require kept_apart(proposals, before, a, b)
  claim kept_apart(proposals, after, a, b)

  if not kept_apart(proposals, after, a, b) {
    prove rivals(proposals, b, a)
    if within(proposals, a, voted) and not within(proposals, b, voted) {
      was_beaten(proposals, before, after, steps, voted, a, b)
    } else if within(proposals, b, voted) and not within(proposals, a, voted) {
      was_beaten(proposals, before, after, steps, voted, b, a)
    }
  }
}

proof fn rivals_stay_apart(
  proposals: [Proposal],
  before: [Fate?],
  after: [Fate?],
  steps: Int,
  voted: Number,
) {
  require well_formed(proposals, before, steps), only_carries(before, after, voted)
  require not was_carried(after, voted) or ready(proposals, before, voted)
  require rivals_are_kept_apart(proposals, before)
  claim rivals_are_kept_apart(proposals, after)

  prove every a in 1..proposals.size + 1 {
    every b in 1..proposals.size + 1 { kept_apart(proposals, after, a, b) }
  } by {
    pair_stays_apart(proposals, before, after, steps, voted, a, b)
  }
}
