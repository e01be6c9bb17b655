// Bringing back saved proceedings. Another program may have written to the database, so their rules
// are tested here.
part of proceedings

// What's saved in place, and so has no history. The rest is the record, which is only added to.
pub data WorkingState {
  rule: AmendmentOrder,
  question: Number?,
  used_puttings: UsedPuttings,
  marked: Marked,
}

// Returns none if what was saved breaks a rule.
pub fn Proceedings.restore(
  take state: WorkingState,
  take agenda: Agenda,
  take minutes: List<Minute>,
  take annulled: Annulled,
) -> Proceedings? {
  claim (result is not none) == keeps_its_rules(agenda, minutes, state.question, annulled)
  claim if result is some(it) {
    it.rule == state.rule
      and identical(it.agenda, agenda)
      and it.minutes == minutes
      and it.question == state.question
      and identical(it.used_puttings, state.used_puttings)
      and identical(it.annulled, annulled)
      and identical(it.marked, state.marked)
  }

  WorkingState { rule, question, used_puttings, marked } = take state
  if minutes.size != agenda.steps or voting_order.has_circle(agenda) { return none }
  if not annulments.are_sound(annulled, agenda) { return none }
  if question is some(put)
      and not (agenda.has(put) and agenda.is_open(put) and agenda.is_ready_for_vote(put)) {
    return none
  }

  Proceedings { rule, agenda, minutes, question, used_puttings, annulled, marked }
}
