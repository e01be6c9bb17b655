// Reopening what one step settled, so long as no other step rests on it.
part of agenda

// The step keeps its number, so the next one gets a new one.
pub fn Agenda.reopen(edit self, step: Int) {
  claim succeeds == not is_built_on(old self, step)
  claim if succeeds { is_reopening(old self, self, step) }
  claim if fails { identical(self, old self) }

  if @latest_resting_on(step) is some(later) { fail Refusal.built_on(later) }
  self = Agenda.restore(@proposals, cleared(@fates, Set.of(@settled_in(step))), @steps)
    else panic("no other step rests on this one")
}

fn Agenda.latest_resting_on(self, step: Int) -> Int? {
  claim (result is not none) == is_built_on(self, step)
  claim if result is some(latest) {
    rests_on(self, latest, step) and every later in 1..@steps + 1 {
      if rests_on(self, later, step) { later <= latest }
    }
  }

  reopened = @settled_in(step)
  above = @with_all_above(reopened)
  needed = @with_all_above(reopened.flat_map(number => copy @proposal(number).depends_on))

  // A vote on a proposal above a reopened one mustn't hide a rival, by having spared its clause.
  winners = @with_all_above(winners_over(@proposals, cleared(@fates, above), reopened))
  after = cleared(@fates, Set.of(reopened))
  in_the_way = @numbers().filter(other => {
    above.has(other)
      or (needed.has(other) and is_defeated(after[other - 1]))
      or winners.has(other)
      or loses_dependency(@proposals, @fates, after, other)
  })

  in_the_way.filter_map(other => after[other - 1]?.step).max()
}

fn Agenda.with_all_above(self, numbers: [Number]) -> Set<Number> {
  Set.of(numbers.flat_map(number => @levels(number)))
}

// Returns the fates as they'd be if these proposals were open.
fn cleared(fates: [Fate?], numbers: Set<Number>) -> List<Fate?> {
  List.filled_by(fates.size, at => if numbers.has(at + 1) { none } else { copy fates[at] })
}

// Returns each rival that one of these proposals would lose to.
fn winners_over(proposals: [Proposal], fates: [Fate?], numbers: [Number]) -> List<Number> {
  var winners = Set<Number>()
  candidates = carried(fates)
  for number in numbers {
    for own in number..fates.size + 1 {
      if not is_part_of(proposals, fates, own, number) { continue }
      winners.extend(candidates.filter(rival => is_beaten(proposals, fates, number, own, rival)))
    }
  }

  winners.keys()
}

// Whether it was voted on, and one of its own dependencies would no longer be met.
fn loses_dependency(
  proposals: [Proposal],
  before: [Fate?],
  after: [Fate?],
  number: Number,
) -> Bool {
  proposal = proposals[number - 1]
  before[number - 1]?.outcome is some(:carried | :rejected) and proposal.depends_on.any(needed => {
    is_secured(proposals, before, needed, proposal.ancestors)
      and not is_secured(proposals, after, needed, proposal.ancestors)
  })
}
