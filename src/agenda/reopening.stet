// Reopening what one step settled, so long as no other step rests on it.
part of agenda

// The step keeps its number, so the next one gets a new one.
pub fn Agenda.reopen(edit self, step: Int) {
  claim succeeds == not is_built_on(old self, step)
  claim if succeeds { is_reopening(old self, self, step) }
  claim if fails { identical(self, old self) }

  if @latest_resting_on(step) is some(later) { fail Refusal.built_on(later) }

  // What's left is tested against the rules, as a saved agenda is.
  self = Agenda.restore(@proposals, cleared(@fates, Set.of(@settled_in(step))), @steps)
    else panic("no other step rests on this one")
}

fn Agenda.latest_resting_on(self, step: Int) -> Int? {
  claim (result is not none) == is_built_on(self, step)
  claim if result is some(latest) {
    rests_on(self, latest, step) and every later in 1..@steps + 1 {
      if rests_on(self, later, step) { later <= latest }
    }
  }

  steps = @in_the_way(step).filter_map(other => @fate(other)?.step).filter(later => later != step)
  prove every later: Int { steps.has(later) == rests_on(self, later, step) }
  steps.max()
}

// Returns the proposals whose results, if they have any, can't stand once the step is reopened.
fn Agenda.in_the_way(self, step: Int) -> List<Number> {
  claim every other: Number {
    result.has(other) == (other <= @proposals.size and is_in_the_way(self, other, step))
  }

  rivals = @winners_over(step)
  winners = @with_all_above(rivals)
  prove every other: Number {
    if winners.has(other) { has_a_winner_over(self, other, step) }
  }

  prove every other: Number {
    if has_a_winner_over(self, other, step) { winners.has(other) }
  }

  needed = @with_all_above(@dependencies_of(step))
  prove every other: Number { needed.has(other) == has_a_dependency_of(self, other, step) }
  above = @with_all_above(@settled_in(step))
  prove every other: Number { above.has(other) == is_over(self, other, step) }
  dependents = @votes_that_need(step)
  @numbers().filter(other => {
    above.has(other)
      or (needed.has(other) and is_defeated(@fate(other)))
      or winners.has(other)
      or dependents.has(other)
  })
}

// Returns what the proposals that a step settled depend on.
fn Agenda.dependencies_of(self, step: Int) -> List<Number> {
  claim every needed: Number { result.has(needed) == is_needed_by(self, needed, step) }

  var found = List<Number>()
  for at, proposal in @proposals {
    if @fates[at]?.step == step { found.extend(proposal.depends_on) }
  }

  found
}

fn Agenda.with_all_above(self, numbers: [Number]) -> Set<Number> {
  claim every other: Number {
    result.has(other) == any number in numbers { within(@proposals, number, other) }
  }

  Set.of(numbers.flat_map(number => @levels(number)))
}

// Returns the fates as they'd be if these proposals were open.
fn cleared(fates: [Fate?], numbers: Set<Number>) -> List<Fate?> {
  claim result.size == fates.size and every at, fate in result {
    fate == if numbers.has(at + 1) { none } else { fates[at] }
  }

  List.filled_by(fates.size, at => if numbers.has(at + 1) { none } else { copy fates[at] })
}

// Returns each rival that one of those proposals would lose to, if it were open.
fn Agenda.winners_over(self, step: Int) -> List<Number> {
  claim every rival: Number { result.has(rival) == beats_one_of(self, rival, step) }

  // A vote on a proposal above one of them mustn't hide a rival, by having spared its clause.
  reopened = @settled_in(step)
  above = @with_all_above(reopened)
  fates = cleared(@fates, above)
  prove every other: Number { above.has(other) == is_over(self, other, step) }
  prove identical(fates, opened_up(self, step))

  (changing, candidates) = (Changing.of(@proposals, fates), carried(fates))
  var winners = List<Number>()
  for at, number in reopened {
    invariant every rival: Number {
      winners.has(rival) == any done in reopened[..at] { loses_to(@proposals, fates, done, rival) }
    }

    found = beating(@proposals, fates, changing, number, candidates)
    prove every rival: Number {
      found.has(rival) == loses_to(@proposals, fates, number, rival)
    }

    winners.append(found)
  }

  winners
}

// Returns those of `winners` that the proposal would lose to.
fn beating(
  proposals: [Proposal],
  fates: [Fate?],
  changing: Changing,
  number: Number,
  winners: [Number],
) -> List<Number> {
  proved require fates.size == proposals.size and changing.is_that_of(proposals, fates)
  claim every rival: Number {
    result.has(rival) == (winners.has(rival) and loses_to(proposals, fates, number, rival))
  }

  var parts = List<Number>()
  for own in number..fates.size + 1 {
    invariant every it: Number {
      parts.has(it) == (number <= it < own and part_of(proposals, fates, it, number))
    }

    if is_part_of(proposals, fates, own, number) { parts.push(own) }
  }

  winners.filter(
    rival => parts.any(own => is_beaten(proposals, fates, changing, number, own, rival))
  )
}

// Returns each proposal that was voted on, and whose own dependencies would no longer all be met.
fn Agenda.votes_that_need(self, step: Int) -> Set<Number> {
  claim every number: Number { result.has(number) == is_vote_that_needs(self, number, step) }

  after = cleared(@fates, Set.of(@settled_in(step)))
  prove identical(after, without_step(@fates, step))
  var found = Set<Number>()
  for at, proposal in @proposals {
    invariant every number: Number {
      found.has(number) == (number <= at and is_vote_that_needs(self, number, step))
    }

    if @status(at + 1) is not :carried | :rejected { continue }
    loses_one = proposal.depends_on.any(needed => {
      is_secured(@proposals, @fates, needed, proposal.ancestors)
        and not is_secured(@proposals, after, needed, proposal.ancestors)
    })

    if loses_one { found.add(at + 1) }
  }

  found
}
