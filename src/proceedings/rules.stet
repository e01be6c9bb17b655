// What the claims about a meeting's proceedings mean. These call none of the code that they judge.
part of proceedings

// ## Terms

// What a step did to a proposal, whether or not it has been annulled since.
pub spec fn recorded(proceedings: Proceedings, step: Int, number: Number) -> Fate? {
  if proceedings.annulled.get(step) is some(it) { return it.fates.get(number) }
  fate = fate_of(proceedings.agenda.fates, number)
  if fate?.step == step { fate } else { none }
}

pub spec fn putting_of(proceedings: Proceedings, number: Number) -> Int {
  if proceedings.used_puttings.get(number) is some(times) { times + 1 } else { 1 }
}

spec fn reopens_no_circle(agenda: Agenda, step: Int) -> Bool {
  every after: Agenda {
    if is_reopening(agenda, after, step) { has_no_circle(after) }
  }
}

// ## Which proposals are withheld or hidden

spec fn is_motion(agenda: Agenda, number: Number) -> Bool {
  number <= agenda.proposals.size and agenda.proposals[number - 1].ancestors.is_empty()
}

// A vote carried it, whether or not that has been annulled since.
pub spec fn was_ever_carried(proceedings: Proceedings, number: Number) -> Bool {
  any step in 1..proceedings.agenda.steps + 1 {
    recorded(proceedings, step, number)?.outcome == :carried
  }
}

spec fn can_be_withheld(proceedings: Proceedings, number: Number) -> Bool {
  fate_of(proceedings.agenda.fates, number) is some(fate)
    and fate.outcome is :withdrawn | :fell(_)
    and not was_ever_carried(proceedings, number)
}

pub spec fn is_withheld_proposal(proceedings: Proceedings, number: Number) -> Bool {
  proceedings.marked.has(number) and can_be_withheld(proceedings, number)
}

pub spec fn is_withheld_motion(proceedings: Proceedings, number: Number) -> Bool {
  is_motion(proceedings.agenda, number) and is_withheld_proposal(proceedings, number)
}

// It's withheld, or amends a withheld proposal at any depth.
pub spec fn is_hidden(proceedings: Proceedings, number: Number) -> Bool {
  is_withheld_proposal(proceedings, number)
    or any above in levels_above(proceedings.agenda.proposals, number) {
      is_withheld_proposal(proceedings, above)
    }
}

// ## What always holds

// Each step has its minute, and either stands or is annulled. No votes wait for each other in a
// circle, and a question that's put is open and ready for its vote.
pub spec fn keeps_its_rules(
  agenda: Agenda,
  minutes: [Minute],
  question: Number?,
  annulled: Annulled,
) -> Bool {
  minutes.size == agenda.steps
    and annulments.complete_the_record(annulled, agenda)
    and has_no_circle(agenda)
    and (question is none or (question is some(put) and agenda.can_be_voted_on(put)))
}

// ## What every change keeps to

// The record was only added to. Each earlier step reads as it did, each new result is in a new
// step, and a result only stops counting if its step is annulled.
pub spec fn adds_to(before: Proceedings, after: Proceedings) -> Bool {
  before.agenda.proposals.size <= after.agenda.proposals.size
    and before.minutes.is_prefix_of(after.minutes)
    and (every at, proposal in before.agenda.proposals {
      identical(after.agenda.proposals[at], proposal)
    })
    and (every step, it in before.annulled { after.annulled.get(step)?.annulment == it.annulment })
    and (every step, _ in after.annulled { step <= before.agenda.steps })
    and (every step in 1..before.agenda.steps + 1 {
      every number: Number {
        recorded(after, step, number) == recorded(before, step, number)
      }
    })
    and every number in 1..after.agenda.proposals.size + 1 {
      (was, now) = (fate_of(before.agenda.fates, number), fate_of(after.agenda.fates, number))
      now == was
        or (was is none and now is some(fate) and fate.step > before.agenda.steps)
        or (now is none and was is some(fate) and after.annulled.has(fate.step))
    }
}

// No step is annulled while a question is put, or while a step that stands rests on it.
pub spec fn annuls_nothing_in_use(before: Proceedings, after: Proceedings) -> Bool {
  every step, _ in after.annulled {
    before.annulled.has(step) or (before.question is none and not is_built_on(before.agenda, step))
  }
}

// While a question is put, the only change to the agenda is the vote on that question.
pub spec fn keeps_the_freeze(before: Proceedings, after: Proceedings) -> Bool {
  put = before.question else return true
  identical(after.agenda, before.agenda)
    or (after.question is none and is_vote_on(before.agenda, after.agenda, put))
}

// Nothing is carried or rejected unless it was put.
pub spec fn votes_were_put(before: Proceedings, after: Proceedings) -> Bool {
  every at, fate in after.agenda.fates {
    if is_vote(fate) {
      before.question == at + 1 or before.agenda.fates.get(at) == some(fate)
    }
  }
}

// The council's rule stays as it is while a question is put, and after the first vote, even if
// that's annulled.
pub spec fn keeps_the_chosen_rule(before: Proceedings, after: Proceedings) -> Bool {
  after.rule == before.rule
    or (before.question is none
      and not annulments.have_a_vote(before.annulled)
      and every fate in before.agenda.fates { not is_vote(fate) })
}

// A proposal's count never goes down, and a question that's dropped without a vote uses up its
// putting, as does a vote that's annulled. With the freeze, that leaves one wording for each.
pub spec fn never_reuses_a_putting(before: Proceedings, after: Proceedings) -> Bool {
  (every number: Number { putting_of(before, number) <= putting_of(after, number) })
    and (every number: Number {
      if is_vote(fate_of(before.agenda.fates, number))
          and fate_of(after.agenda.fates, number) is none {
        putting_of(before, number) < putting_of(after, number)
      }
    })
    and if before.question is some(put)
        and after.question != put
        and fate_of(after.agenda.fates, put) is none {
          putting_of(before, put) < putting_of(after, put)
        }
}

// Only a dropped proposal that was never carried gains a mark, and whatever changes the marks
// changes nothing else. So a mark outlasts an annulment.
pub spec fn keeps_marks_apart(before: Proceedings, after: Proceedings) -> Bool {
  (every number in after.marked { before.marked.has(number) or can_be_withheld(before, number) })
    and (identical(after.marked, before.marked) or same_but_for_marks(before, after))
}

spec fn same_but_for_marks(before: Proceedings, after: Proceedings) -> Bool {
  identical(after, Proceedings { ..before, marked: after.marked })
}
