// Which clauses each proposal counts as changing. A search for rivals compares about a million
// pairs, so it works this out once, and never looks through what the votes above each pair spared.
part of agenda

// It has an entry for every proposal.
pub type Changing { clauses: List<Set<ClauseNumber>> }

pub spec fn Changing.is_that_of(self, proposals: [Proposal], fates: [Fate?]) -> Bool {
  @clauses.size == proposals.size and every at, found in @clauses {
    every clause: ClauseNumber {
      found.has(clause) == changes(proposals, fates, at + 1, clause)
    }
  }
}

fn Changing.of(proposals: [Proposal], fates: [Fate?]) -> Changing {
  require fates.size == proposals.size,
    every proposal in proposals { proposal.ancestors.all(above => above <= fates.size) }
  claim result.is_that_of(proposals, fates)

  spared = fates.map(spared_by)
  Changing {
    clauses: List.filled_by(proposals.size, at => unspared(proposals[at], at + 1, spared)),
  }
}

fn spared_by(fate: Fate?) -> Set<ClauseNumber> {
  claim every clause: ClauseNumber {
    result.has(clause) == (fate is some(it) and it.spared.has(clause))
  }

  if fate is some(it) { Set.of(it.spared) } else { Set() }
}

fn unspared(proposal: Proposal, number: Number, spared: [Set<ClauseNumber>]) -> Set<ClauseNumber> {
  require number <= spared.size, every above in proposal.ancestors { above <= spared.size }
  claim every clause: ClauseNumber {
    result.has(clause)
      == (proposal.changes.has(clause)
        and not spared[number - 1].has(clause)
        and every above in proposal.ancestors { not spared[above - 1].has(clause) })
  }

  Set.of(proposal.changes.keys().filter(clause => {
    not spared[number - 1].has(clause)
      and not proposal.ancestors.any(above => spared[above - 1].has(clause))
  }))
}

// Whether the proposal names the clause, and no vote on it, or on one above it, has spared that.
pub fn Changing.has(self, number: Number, clause: ClauseNumber) -> Bool {
  @clauses[number - 1].has(clause)
}

fn Changing.overlaps(self, a: Number, b: Number) -> Bool {
  @clauses[a - 1].has_any(@clauses[b - 1])
}

// Returns the first clause that both count as changing.
fn Changing.first_contested(self, a: Number, b: Number) -> ClauseNumber? {
  claim (result is not none) == any clause in @clauses[a - 1] { @has(b, clause) }
  claim if result is some(clause) { @has(a, clause) and @has(b, clause) }

  contested = @clauses[a - 1].keys().filter(clause => @has(b, clause))
  copy try contested.min_by(clause => clauses.position(clause))
}
