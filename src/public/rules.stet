// What the public may see, in the terms that this module's claims use. These call none of the code
// that they judge. Which proposals are withheld or hidden is in proceedings/rules.stet.
part of public

// ## Motions

spec fn is_settled_motion(agenda: Agenda, number: Number) -> Bool {
  fate_of(agenda.fates, number) is not none and agenda.proposals[number - 1].ancestors.is_empty()
}

// It's listed with its meeting, and its record can be read.
spec fn is_public_motion(proceedings: Proceedings, number: Number) -> Bool {
  is_settled_motion(proceedings.agenda, number) and not is_withheld_motion(proceedings, number)
}

// It's open, but an annulled step had settled it. Only its number is shown.
spec fn is_reopened_motion(proceedings: Proceedings, number: Number) -> Bool {
  number <= proceedings.agenda.proposals.size
    and proceedings.agenda.proposals[number - 1].ancestors.is_empty()
    and fate_of(proceedings.agenda.fates, number) is none
    and any _, it in proceedings.annulled { it.fates.has(number) }
}

// ## Steps

// All that it settled is settled now, as it is if the step stands.
spec fn is_public_step(proceedings: Proceedings, step: Int) -> Bool {
  1 <= step <= proceedings.agenda.steps and every number: Number {
    recorded(proceedings, step, number) is none
      or fate_of(proceedings.agenda.fates, number) is not none
  }
}

// A motion's history has each public step that settled one of its proposals.
spec fn is_in_history(proceedings: Proceedings, step: Int, numbers: [Number]) -> Bool {
  is_public_step(proceedings, step)
    and any number in numbers { recorded(proceedings, step, number) is not none }
}
