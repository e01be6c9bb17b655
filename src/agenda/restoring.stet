// Bringing back a saved agenda. Another program may have written to the database, so each rule is
// tested here, and the proofs take it from there.
part of agenda

// Returns none if what was saved breaks a rule.
pub fn Agenda.restore(
  take proposals: List<Proposal>,
  take fates: List<Fate?>,
  steps: Size,
) -> Agenda? {
  claim if result is some(it) {
    identical(it.proposals, proposals) and it.fates == fates and it.steps == steps
  }

  // The tests ask no more than the rules do, so they never lock a meeting that was run by them.
  claim every saved: Agenda {
    if saved.proposals == proposals and saved.fates == fates and saved.steps == steps {
      result is not none
    }
  }

  prove every saved: Agenda {
    if saved.proposals == proposals { keeps_every_rule(proposals, saved.fates, saved.steps) }
  } by {
    order_of_changes_is_ignored(saved, proposals)
  }

  is_sound = is_well_formed(proposals, fates, steps)
    and has_one_decision_a_step(fates, steps)
    and (every at in 0..fates.size { fits_its_links(proposals, fates, at + 1) })
    and (every at in 0..fates.size { is_justified(proposals, fates, at + 1) })
    and are_conflicts_settled(proposals, fates)
  if is_sound { Agenda { proposals, fates, steps } } else { none }
}

fn is_well_formed(proposals: [Proposal], fates: [Fate?], steps: Size) -> Bool {
  claim result == well_formed(proposals, fates, steps)

  fates.size == proposals.size
    and (every at, proposal in proposals { can_follow(proposals, at, proposal) })
    and fates.all(fate => fate is none or (fate is some(it) and 1 <= it.step <= steps))
}

fn has_one_decision_a_step(fates: [Fate?], steps: Size) -> Bool {
  claim result == each_step_decides_one(fates, steps)

  var counts = List.filled(steps, 0)
  for at, fate in fates {
    invariant counts.size == steps and every step in 1..steps + 1 {
      counts[step - 1] == fates[..at].count(done => decided_in(done) == step)
    }

    if fate is some(it) and it.outcome is not :fell(_) { counts[it.step - 1] += 1 }
  }

  fates.all(fate => fate is none or (fate is some(it) and counts[it.step - 1] == 1))
}

fn fits_its_links(proposals: [Proposal], fates: [Fate?], number: Number) -> Bool {
  (proposal, fate) = (proposals[number - 1], fates[number - 1])
  proposal.ancestors.all(above => is_settled_first(fate, fates[above - 1]))
    and (fate is not none or lost_dependency(proposals, fates, proposal) is none)
    and (not is_carried(fate) or has_dependencies(proposals, fates, number))
}

fn is_settled_first(amendment: Fate?, amended: Fate?) -> Bool {
  later = amended else return true
  first = amendment else return false
  first.step < later.step or (first.step == later.step and later.outcome is :withdrawn | :fell(_))
}

fn is_justified(proposals: [Proposal], fates: [Fate?], number: Number) -> Bool {
  fate = fates[number - 1] else return true
  :fell(cause) = fate.outcome else return true
  if cause.because > fates.size { return false }
  earlier = fates[cause.because - 1] else return false
  earlier.step == fate.step and match cause.link {
    :amends => proposals[number - 1].ancestors.has(cause.because)
      and earlier.outcome is :withdrawn | :fell(_)
    :depends_on(needed) => proposals[number - 1].depends_on.has(needed)
      and is_within(proposals, needed, cause.because)
      and earlier.outcome is not :carried
    :conflicts(conflict) => conflict.own <= fates.size
      and conflict.rival <= fates.size
      and is_secured(proposals, fates, conflict.rival, proposals[number - 1].ancestors)
      and is_part_of(proposals, fates, conflict.own, number)
      and could_be_rivals(proposals, conflict.own, conflict.rival)
      and is_within(proposals, conflict.rival, cause.because)
      and earlier.outcome is :carried
  }
}
