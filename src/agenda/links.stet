// How proposals bear on each other. These take an agenda's lists, since they're used partway
// through a step, when its rules don't yet hold.
part of agenda

fn is_carried(fate: Fate?) -> Bool { fate is some(it) and it.outcome is :carried }

fn is_defeated(fate: Fate?) -> Bool { fate is some(it) and it.outcome is not :carried }

fn can_follow(proposals: [Proposal], count: Size, proposal: Proposal) -> Bool {
  claim result == follows(proposals, count, proposal)

  proposal.depends_on.all(needed => needed <= count)
    and proposal.conflicts_with.all(other => other <= count)
    and every depth, above in proposal.ancestors {
      above <= count and proposals[above - 1].ancestors == proposal.ancestors[..depth]
    }
}

// Whether `inner` is `outer`, or amends it at any depth.
pub fn is_within(proposals: [Proposal], inner: Number, outer: Number) -> Bool {
  inner == outer or proposals[inner - 1].ancestors.has(outer)
}

fn is_secured(proposals: [Proposal], fates: [Fate?], number: Number, assumed: [Number]) -> Bool {
  claim result == secured(proposals, fates, number, assumed)

  (is_carried(fates[number - 1]) or assumed.has(number))
    and proposals[number - 1].ancestors.all(
      above => is_carried(fates[above - 1]) or assumed.has(above)
    )
}

// Whether `inner` is `outer`, or was carried into it at every level between them.
fn is_part_of(proposals: [Proposal], fates: [Fate?], inner: Number, outer: Number) -> Bool {
  claim result == part_of(proposals, fates, inner, outer)

  inner == outer
    or (is_carried(fates[inner - 1])
      and proposals[inner - 1].ancestors.has(outer)
      and proposals[inner - 1].ancestors.all(
        above => above <= outer or is_carried(fates[above - 1])
      ))
}

// Returns the proposal whose defeat keeps this one from ever taking effect: itself, or one above
// it.
fn lost_by(proposals: [Proposal], fates: [Fate?], number: Number) -> Number? {
  claim (result is not none) == lost(proposals, fates, number)
  claim if result is some(by) { within(proposals, number, by) and was_defeated(fates, by) }

  if is_defeated(fates[number - 1]) { return number }
  proposals[number - 1].ancestors.last_where(above => is_defeated(fates[above - 1]))
}

fn has_dependencies(proposals: [Proposal], fates: [Fate?], number: Number) -> Bool {
  proposal = proposals[number - 1]
  proposal.depends_on.all(needed => is_secured(proposals, fates, needed, proposal.ancestors))
}

fn is_declared(proposals: [Proposal], a: Number, b: Number) -> Bool {
  proposals[a - 1].conflicts_with.has(b) or proposals[b - 1].conflicts_with.has(a)
}

// Two proposals could be rivals if either says so, or if they name the same clause of the same
// motion. A proposal is never a rival of what it amends.
fn could_be_rivals(proposals: [Proposal], a: Number, b: Number) -> Bool {
  claim result == submitted_as_rivals(proposals, a, b)

  if is_within(proposals, a, b) or is_within(proposals, b, a) { return false }
  is_declared(proposals, a, b)
    or (proposals[a - 1].ancestors.first() is some(motion)
      and proposals[b - 1].ancestors.first() == motion
      and proposals[a - 1].changes.any((clause, _) => proposals[b - 1].changes.has(clause)))
}

// They are, unless a vote has spared each clause that they share.
fn are_rivals(proposals: [Proposal], changing: Changing, a: Number, b: Number) -> Bool {
  claim every fates: List<Fate?> {
    if changing.is_that_of(proposals, fates) { result == rivals(proposals, fates, a, b) }
  }

  could_be_rivals(proposals, a, b) and (is_declared(proposals, a, b) or changing.overlaps(a, b))
}

// A rival only wins once it's in the text that the proposal amends. Until then, it may yet be lost
// with a proposal above it.
fn is_beaten(
  proposals: [Proposal],
  fates: [Fate?],
  changing: Changing,
  number: Number,
  own: Number,
  rival: Number,
) -> Bool {
  proved require changing.is_that_of(proposals, fates)
  claim result == beaten(proposals, fates, number, own, rival)

  is_secured(proposals, fates, rival, proposals[number - 1].ancestors)
    and is_part_of(proposals, fates, own, number)
    and are_rivals(proposals, changing, own, rival)
}

// ## Finding why a proposal falls

fn carried(fates: [Fate?]) -> List<Number> {
  claim every number in 1..fates.size + 1 {
    if was_carried(fates, number) { result.has(number) }
  }

  var numbers = List<Number>()
  for at, fate in fates {
    if is_carried(fate) { numbers.push(at + 1) }
  }

  numbers
}

fn lost_parent(fates: [Fate?], proposal: Proposal) -> Cause? {
  above = try proposal.ancestors.last_where(above => fates[above - 1] is not none)
  Cause { because: above, link: :amends }
}

fn lost_dependency(proposals: [Proposal], fates: [Fate?], proposal: Proposal) -> Cause? {
  claim if result is none {
    every needed in proposal.depends_on { not lost(proposals, fates, needed) }
  }

  claim if result is some(cause) {
    cause.link is :depends_on(needed)
      and proposal.depends_on.has(needed)
      and within(proposals, needed, cause.because)
      and was_defeated(fates, cause.because)
  }

  for needed in proposal.depends_on {
    if lost_by(proposals, fates, needed) is some(because) {
      return Cause { because, link: :depends_on(needed) }
    }
  }

  none
}

// Returns a conflict that this proposal has lost to one of `winners`.
fn lost_conflict(
  proposals: [Proposal],
  fates: [Fate?],
  changing: Changing,
  number: Number,
  winners: [Number],
) -> Conflict? {
  proved require changing.is_that_of(proposals, fates)
  claim if result is some(conflict) {
    winners.has(conflict.rival)
      and beaten(proposals, fates, number, conflict.own, conflict.rival)
      and is_live(proposals, fates, conflict)
  }

  claim if result is none {
    every own in number..fates.size + 1 {
      every rival in winners { not beaten(proposals, fates, number, own, rival) }
    }
  }

  for own in number..fates.size + 1 {
    if not is_part_of(proposals, fates, own, number) { continue }
    for rival in winners {
      if not is_beaten(proposals, fates, changing, number, own, rival) { continue }
      if is_declared(proposals, own, rival) { return Conflict { own, rival } }
      return Conflict { own, rival, clause: changing.first_contested(own, rival) }
    }
  }

  none
}
