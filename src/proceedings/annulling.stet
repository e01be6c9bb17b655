// Annulling a step, which reopens what it settled and keeps it in the record.
part of proceedings

pub fn Proceedings.annul(edit self, step: Int, take annulment: Annulment) {
  claim if fails { identical(self, old self) }
  claim if succeeds {
    is_reopening(old @agenda, @agenda, step) and @annulled.get(step)?.annulment == old annulment
  }

  // It's only refused for one of these reasons, and always is for any of them.
  claim succeeds
    == (1 <= step <= old @agenda.steps
      and old @question is none
      and not (old @annulled).has(step)
      and not is_built_on(old @agenda, step)
      and reopens_no_circle(old @agenda, step)
      and (old @annulled).size < 100)

  claim if succeeds {
    every number: Number {
      was = fate_of(old @agenda.fates, number)
      putting_of(self, number)
        == putting_of(old self, number) + if is_vote(was) and was?.step == step { 1 } else { 0 }
    }
  }

  if not (1 <= step <= @agenda.steps) { fail error.not_found() }
  @check_not_frozen()
  if @annulled.has(step) {
    fail error.conflict("step {step} has already been annulled", code: "already_annulled")
  }

  // It's tried on a copy, so that a refusal leaves the agenda as it was.
  var reopened = copy @agenda
  reopened.reopen(step) catch refusal { fail refusals.of_agenda(refusal) }
  if voting_order.has_circle(reopened) {
    fail error.conflict("votes would wait for each other in a circle", code: "circular_dependency")
  }

  if @annulled.size >= quotas.max_annulments {
    fail error.conflict("a meeting holds {quotas.max_annulments} annulments", code: "meeting_full")
  }

  kept = AnnulledStep { annulment, fates: @agenda.fates_of_step(step) }
  proof annulments.step_is_whole(@agenda, step, kept.fates)
  voted = kept.voted_on()
  prove every number: Number {
    (voted == number)
      == (is_vote(fate_of(@agenda.fates, number)) and fate_of(@agenda.fates, number)?.step == step)
  } by {
    if voted is some(it) and is_vote(fate_of(@agenda.fates, number)) {
      agenda.step_has_one_vote(@agenda, it, number)
    }
  }

  if voted is some(number) { @used_puttings.get_or_insert(number, 0) += 1 }
  @annulled[step] = kept
  @agenda = reopened
}
