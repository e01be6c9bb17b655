// What's kept of the steps that a clerk has annulled. Nothing here uses a port.
import ./agenda { Agenda, Fate, Number, Proposal, fate_of, is_vote, is_within, stands, within }

pub data Annulment { reason: Text, recorded_by: Int, at: Moment }

// `fates` are those that the step had given, which no longer count.
pub data AnnulledStep { annulment: Annulment, fates: Map<Number, Fate> }

// By the number of each step.
pub type Annulled = Map<Int, AnnulledStep>

// Each step either stands or is annulled, and no other number is annulled.
pub spec fn complete_the_record(annulled: Annulled, agenda: Agenda) -> Bool {
  (every step in 1..agenda.steps + 1 { annulled.has(step) != stands(agenda.fates, step) })
    and every step, it in annulled {
      1 <= step <= agenda.steps and is_whole(agenda.proposals, step, it.fates)
    }
}

// A fall's reason only names proposals that were settled in its step, or that amend those.
spec fn is_whole(proposals: [Proposal], step: Int, fates: Map<Number, Fate>) -> Bool {
  every number, fate in fates {
    number <= proposals.size
      and fate.step == step
      and if fate.outcome is :fell(cause) {
        fates.has(cause.because)
          and if cause.link is :conflicts(conflict) {
            within(proposals, conflict.own, number)
              and within(proposals, conflict.rival, cause.because)
          }
      }
  }
}

pub spec fn have_a_vote(annulled: Annulled) -> Bool {
  any _, it in annulled {
    any _, fate in it.fates { is_vote(fate) }
  }
}

pub proof fn step_is_whole(agenda: Agenda, step: Int, fates: Map<Number, Fate>) {
  require every number: Number {
    fate = fate_of(agenda.fates, number)
    fates.get(number) == if fate?.step == step { fate } else { none }
  }

  claim is_whole(agenda.proposals, step, fates)
}

// Equal steps may list their fates in different orders, as they do once they're loaded.
pub proof fn loading_keeps_the_record(
  saved: Annulled,
  loaded: Annulled,
  before: Agenda,
  after: Agenda,
) {
  require complete_the_record(saved, before), loaded == saved, after == before
  claim complete_the_record(loaded, after)

  prove every at, proposal in after.proposals {
    proposal.ancestors == before.proposals[at].ancestors
  }

  prove every step, it in loaded { is_whole(after.proposals, step, it.fates) } by {
    prove saved.has(step) and is_whole(before.proposals, step, saved[step].fates)
    prove every number: Number { it.fates.get(number) == saved[step].fates.get(number) }
  }
}

// Tests what was saved, since another program may have written to the database.
pub fn are_sound(annulled: Annulled, agenda: Agenda) -> Bool {
  claim result == complete_the_record(annulled, agenda)

  standing = Set.of(agenda.fates.filter_map(fate => fate?.step))
  (every step in 1..agenda.steps + 1 { annulled.has(step) != standing.has(step) })
    and annulled.all((step, it) => 1 <= step <= agenda.steps and it.is_sound(agenda, step))
}

fn AnnulledStep.is_sound(self, agenda: Agenda, step: Int) -> Bool {
  claim result == is_whole(agenda.proposals, step, @fates)

  @fates.all((number, fate) => {
    if not agenda.has(number) or fate.step != step { return false }
    :fell(cause) = fate.outcome else return true
    if not @fates.has(cause.because) { return false }
    :conflicts(conflict) = cause.link else return true
    agenda.has(conflict.own)
      and agenda.has(conflict.rival)
      and is_within(agenda.proposals, conflict.own, number)
      and is_within(agenda.proposals, conflict.rival, cause.because)
  })
}

// Returns the proposal that was voted on, unless the step was a withdrawal.
pub fn AnnulledStep.voted_on(self) -> Number? {
  claim if result is some(number) { is_vote(@fates.get(number)) }
  claim if result is none {
    every _, fate in @fates { not is_vote(fate) }
  }

  @fates.keys().first_where(number => @fates[number].outcome is :carried | :rejected)
}
