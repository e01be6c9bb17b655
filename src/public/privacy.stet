// Proves that what the public is shown doesn't depend on any open proposal, or on what a withheld
// proposal or its amendments say. Nothing calls this code.
part of public

// The two may have different open proposals, and more or fewer, and a different question. They may
// also differ in any annulled step that names an open proposal, if the same motions are reopened.
// They withhold the same proposals, whose titles and words may differ, as may their amendments'.
// So may the reason for annulling a step that had settled one of those.
spec fn settled_alike(a: Meeting, b: Meeting) -> Bool {
  a.title == b.title
    and a.proceedings.rule == b.proceedings.rule
    and (every step: Int {
      is_public_step(a.proceedings, step) == is_public_step(b.proceedings, step)
        and if is_public_step(a.proceedings, step) { minuted_alike(a, b, step) }
    })
    and (every number: Number {
      is_reopened_motion(a.proceedings, number) == is_reopened_motion(b.proceedings, number)
    })
    and have_same_record(a.proceedings, b.proceedings)
    and every at, proposal in a.proceedings.agenda.proposals {
      a.proceedings.agenda.fates[at] is none
        or a.names.get(proposal.mover) == b.names.get(proposal.mover)
    }
}

spec fn minuted_alike(a: Meeting, b: Meeting, step: Int) -> Bool {
  minute = a.proceedings.minutes.get(step - 1) else return false
  annulment = a.proceedings.annulled.get(step)?.annulment
  b.proceedings.minutes.get(step - 1) == minute
    and annulled_alike(a.proceedings, b.proceedings, step)
    and a.names.get(minute.recorded_by) == b.names.get(minute.recorded_by)
    and (if annulment is some(it) { a.names.get(it.recorded_by) == b.names.get(it.recorded_by) })
    and have_same_step(a.proceedings, b.proceedings, step)
}

spec fn annulled_alike(a: Proceedings, b: Proceedings, step: Int) -> Bool {
  (ours, theirs) = (a.annulled.get(step)?.annulment, b.annulled.get(step)?.annulment)
  ours?.recorded_by == theirs?.recorded_by
    and ours?.at == theirs?.at
    and (ours?.reason == theirs?.reason or views.names_the_hidden(a, step))
}

spec fn have_same_step(a: Proceedings, b: Proceedings, step: Int) -> Bool {
  every number: Number { recorded(a, step, number) == recorded(b, step, number) }
}

spec fn have_same_record(a: Proceedings, b: Proceedings) -> Bool {
  every number: Number {
    fate_of(a.agenda.fates, number) == fate_of(b.agenda.fates, number)
      and is_withheld_proposal(a, number) == is_withheld_proposal(b, number)
      and if fate_of(a.agenda.fates, number) is not none {
        (ours, theirs) = (a.agenda.proposals[number - 1], b.agenda.proposals[number - 1])
        same_but_for_words(ours, theirs) and (is_hidden(a, number) or identical(ours, theirs))
      }
  }
}

// They name the same clauses, since a fall's reason may give the number of one.
spec fn same_but_for_words(a: Proposal, b: Proposal) -> Bool {
  identical(a, Proposal { ..b, title: a.title, changes: a.changes })
    and a.changes.keys() == b.changes.keys()
}

pub proof fn meeting_hides_what_is_private(a: Meeting, b: Meeting, id: Int) {
  require settled_alike(a, b)
  claim if meeting_view(a, id) returns first and meeting_view(b, id) returns second {
    first == second
  } by {
    same_members_sorted(published(a.proceedings), published(b.proceedings), (x, y) => x < y)
    same_members_sorted(reopened(a.proceedings), reopened(b.proceedings), (x, y) => x < y)
    same_members_sorted(withheld(a.proceedings), withheld(b.proceedings), (x, y) => x < y)
  }
}

pub proof fn motion_hides_what_is_private(a: Meeting, b: Meeting, number: Number) {
  require settled_alike(a, b)
  claim if motion_view(a, number) returns first and motion_view(b, number) returns second {
    first == second
  } by {
    (ours, theirs) = (a.proceedings.agenda, b.proceedings.agenda)
    if is_public_motion(a.proceedings, number) {
      audience = Audience.public_of(a.proceedings)
      audiences_agree(a.proceedings, b.proceedings)
      families_agree(a.proceedings, b.proceedings, number)
      effects_agree(a.proceedings, b.proceedings, family_of(ours, number))
      lists_of_steps_agree(a, b, family_of(ours, number))
      prove every other in family_of(ours, number) {
        if views.proposal(a, other, audience) returns x
            and views.proposal(b, other, audience) returns y {
          x == y
        }
      }

      wording.texts_agree(
        number,
        ours,
        [],
        wording.final_text(ours, number),
        theirs,
        [],
        wording.final_text(theirs, number),
      )
      prove every step in steps_of(a.proceedings, family_of(ours, number)) {
        if views.step(a, step, audience) returns x and views.step(b, step, audience) returns y {
          x == y
        }
      } by {
        steps_agree(a, b, step, audience)
      }

      if motion_view(a, number) is some(p) and motion_view(b, number) is some(q) {
        prove p.title == q.title and p.status == q.status and p.final_text == q.final_text
        prove p.took_effect == q.took_effect
        prove p.proposals == q.proposals
        prove p.history == q.history
      }
    }
  }
}

proof fn audiences_agree(a: Proceedings, b: Proceedings) {
  require have_same_record(a, b)
  claim if Audience.public_of(a) returns first and Audience.public_of(b) returns second {
    identical(first, second)
  } by {
    prove every number: Number { is_hidden(a, number) == is_hidden(b, number) }
    same_members_sorted(a.hidden(), b.hidden(), (x, y) => x < y)
  }
}

proof fn families_agree(a: Proceedings, b: Proceedings, motion: Number) {
  require have_same_record(a, b), is_public_motion(a, motion)
  claim if family_of(a.agenda, motion) returns first
      and family_of(b.agenda, motion) returns second {
    first == second and every number in first { fate_of(a.agenda.fates, number) is not none }
  } by {
    same_members_sorted(family_of(a.agenda, motion), family_of(b.agenda, motion), (x, y) => x < y)
  }
}

proof fn steps_agree(a: Meeting, b: Meeting, step: Int, audience: Audience) {
  require settled_alike(a, b), is_public_step(a.proceedings, step)
  require views.is_public_audience(audience, a.proceedings)
  claim if views.step(a, step, audience) returns first
      and views.step(b, step, audience) returns second {
    first == second
  } by {
    (ours, theirs) = (a.proceedings, b.proceedings)
    same_members_sorted(ours.settled_in(step), theirs.settled_in(step), (x, y) => x < y)
    lists_of_falls_agree(ours, theirs, step, ours.settled_in(step), audience)
    annulments_agree(a, b, step, audience)
  }
}

proof fn annulments_agree(a: Meeting, b: Meeting, step: Int, audience: Audience) {
  require minuted_alike(a, b, step), views.is_public_audience(audience, a.proceedings)
  claim if views.annulment(a, step, audience) returns first
      and views.annulment(b, step, audience) returns second {
    first == second
  } by {
    if a.proceedings.annulled.get(step) is some(ours)
        and b.proceedings.annulled.get(step) is some(theirs) {
      prove every number: Number {
        ours.fates.get(number) == recorded(a.proceedings, step, number)
      }

      prove every number: Number { ours.fates.has(number) == theirs.fates.has(number) }
    }
  }
}

// Each proposal that a fall's reason mentions is settled.
proof fn falls_agree(
  a: Proceedings,
  b: Proceedings,
  step: Int,
  number: Number,
  audience: Audience,
) {
  require have_same_record(a, b), have_same_step(a, b, step), is_public_step(a, step)
  require views.is_public_audience(audience, a)
  claim if views.fall(a, step, number, audience) returns first
      and views.fall(b, step, number, audience) returns second {
    first == second
  } by {
    if recorded(a, step, number) is some(fate) and fate.outcome is :fell(cause) {
      prove fate_of(a.agenda.fates, number) is not none
      prove recorded(a, step, cause.because) is not none
      prove fate_of(a.agenda.fates, cause.because) is not none
      prove a.outcome_in(step, number) == b.outcome_in(step, number)
      prove a.outcome_in(step, cause.because) == b.outcome_in(step, cause.because)
      prove views.title(a, number, audience) == views.title(b, number, audience)
      if cause.link is :conflicts(conflict) {
        prove within(a.agenda.proposals, conflict.own, number)
        prove within(a.agenda.proposals, conflict.rival, cause.because)
        prove fate_of(a.agenda.fates, conflict.own) is not none
        prove fate_of(a.agenda.fates, conflict.rival) is not none
        clashes_agree(a.agenda, b.agenda, number, conflict)
      }
    }
  }
}

proof fn clashes_agree(a: Agenda, b: Agenda, number: Number, conflict: Conflict) {
  require a.has(conflict.own), a.has(conflict.rival), b.has(conflict.own), b.has(conflict.rival)
  require same_but_for_words(a.proposal(conflict.own), b.proposal(conflict.own))
  require same_but_for_words(a.proposal(conflict.rival), b.proposal(conflict.rival))
  claim if views.clash(a, number, conflict) returns first
      and views.clash(b, number, conflict) returns second {
    first == second
  } by {
    filter_same(
      a.proposal(conflict.own).changes.keys(),
      clause => a.proposal(conflict.rival).changes.has(clause),
      clause => b.proposal(conflict.rival).changes.has(clause),
    )
  }
}

spec fn are_settled(agenda: Agenda, numbers: [Number]) -> Bool {
  every number in numbers { fate_of(agenda.fates, number) is not none }
}

proof fn lists_of_falls_agree(
  a: Proceedings,
  b: Proceedings,
  step: Int,
  numbers: [Number],
  audience: Audience,
) {
  require have_same_record(a, b), have_same_step(a, b, step), is_public_step(a, step)
  require views.is_public_audience(audience, a)
  claim if views.falls(a, step, numbers, audience) returns first
      and views.falls(b, step, numbers, audience) returns second {
    first == second
  } by {
    prove every number in numbers {
      identical(views.fall(a, step, number, audience), views.fall(b, step, number, audience))
    } by {
      falls_agree(a, b, step, number, audience)
    }

    filter_map_same(
      numbers,
      number => views.fall(a, step, number, audience),
      number => views.fall(b, step, number, audience),
    )
  }
}

proof fn lists_of_steps_agree(a: Meeting, b: Meeting, numbers: [Number]) {
  require settled_alike(a, b)
  claim if steps_of(a.proceedings, numbers) returns first
      and steps_of(b.proceedings, numbers) returns second {
    first == second
  } by {
    (ours, theirs) = (steps_of(a.proceedings, numbers), steps_of(b.proceedings, numbers))

    // Each has the other's steps, and both are in order.
    prove every step in ours { theirs.has(step) }
    prove every step in theirs { ours.has(step) }
    same_members_sorted(ours, theirs, (x, y) => x < y)
  }
}

proof fn effects_agree(a: Proceedings, b: Proceedings, numbers: [Number]) {
  require have_same_record(a, b), are_settled(a.agenda, numbers)
  claim if in_effect(a.agenda, numbers) returns first
      and in_effect(b.agenda, numbers) returns second {
    first == second
  } by {
    filter_same(
      numbers,
      number => a.agenda.took_effect(number),
      number => b.agenda.took_effect(number),
    )
  }
}

proof fn filter_map_same<T: Exact, U: Exact>(items: [T], f: fn(T) -> U?, g: fn(T) -> U?) {
  require every item in items { identical(f(item), g(item)) }
  claim identical(items.filter_map(f), items.filter_map(g))
}
