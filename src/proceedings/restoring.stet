// Bringing back saved proceedings. Another program may have written to the database, so their rules
// are tested here.
part of proceedings

// Returns none if what was saved breaks a rule.
pub fn Proceedings.restore(
  rule: AmendmentOrder,
  take agenda: Agenda,
  take minutes: List<Minute>,
  question: Number?,
  take used_puttings: UsedPuttings,
  take annulled: Annulled = Map(),
  take marked: Marked = Set(),
) -> Proceedings? {
  claim (result is not none) == keeps_its_rules(agenda, minutes, question, annulled)
  claim if result is some(it) {
    it.rule == rule
      and identical(it.agenda, agenda)
      and it.minutes == minutes
      and it.question == question
      and identical(it.used_puttings, used_puttings)
      and identical(it.annulled, annulled)
      and identical(it.marked, marked)
  }

  if minutes.size != agenda.steps or voting_order.has_circle(agenda) { return none }
  if not annulments.are_sound(annulled, agenda) { return none }
  if question is some(put)
      and not (agenda.has(put) and agenda.is_open(put) and agenda.is_ready_for_vote(put)) {
    return none
  }

  Proceedings { rule, agenda, minutes, question, used_puttings, annulled, marked }
}
