// What anyone may read: each motion once it's settled, with its final text and its history, unless
// a clerk has withheld it. public/rules.stet says exactly what that is.
part public/privacy
part public/rules

import error
import json { Json }
import server/db { Tx }
import server/http { Anyone }
import server/verbs { Verbs }
import ./access { Bearer }
import ./agenda {
  Agenda, Conflict, Number, Proposal, Status, fate_of, is_ascending, was_carried, within,
}
import ./proceedings {
  Proceedings, is_hidden, is_withheld_motion, is_withheld_proposal, recorded, was_ever_carried,
}
import ./storage { Meeting }
import ./views { Audience, Heading, ProposalView, StepView }
import ./voting_order { AmendmentOrder }
import ./wording { Clause }

pub fn add_routes(edit router: http.Router<Bearer>) {
  router.query("GET /meetings/:id", show_meeting)
  router.query("GET /meetings/:id/motions/:number", show_motion)
}

// A settled motion has no open amendments, so all of them can be listed.
fn is_published(proceedings: Proceedings, number: Number) -> Bool {
  proceedings.agenda.has_motion(number)
    and not proceedings.agenda.is_open(number)
    and not proceedings.is_withheld(number)
}

fn published(proceedings: Proceedings) -> List<Number> {
  claim is_ascending(result)
  claim every number: Number { result.has(number) == is_public_motion(proceedings, number) }

  proceedings.agenda.numbers().filter(number => is_published(proceedings, number))
}

fn withheld(proceedings: Proceedings) -> List<Number> {
  claim is_ascending(result)
  claim every number: Number {
    result.has(number) == is_withheld_motion(proceedings, number)
  }

  proceedings.agenda.numbers()
    .filter(number => proceedings.agenda.has_motion(number) and proceedings.is_withheld(number))
}

// The open motions that an annulled step had settled.
fn reopened(proceedings: Proceedings) -> List<Number> {
  claim is_ascending(result)
  claim every number: Number {
    result.has(number) == is_reopened_motion(proceedings, number)
  }

  proceedings.agenda.numbers().filter(number => {
    proceedings.agenda.motion_of(number) == number
      and proceedings.agenda.is_open(number)
      and proceedings.annulled.any((_, it) => it.fates.has(number))
  })
}

data MeetingView is Json {
  id: Int,
  title: Text,
  amendment_order: AmendmentOrder,
  motions: List<Heading>,
  reopened: List<Number>,
  withheld: List<Number>,
}

fn show_meeting(_: Anyone, edit tx: Tx, id: Int) -> MeetingView {
  meeting_view(storage.load(edit tx, id), id)
}

fn meeting_view(meeting: Meeting, id: Int) -> MeetingView {
  claim is_ascending(result.withheld)
  claim every number: Number {
    result.withheld.has(number) == is_withheld_motion(meeting.proceedings, number)
  }

  claim every number: Number {
    result.motions.any(it => it.number == number) == is_public_motion(meeting.proceedings, number)
  }

  // No mark hides a motion that the council has ever carried.
  claim every number: Number {
    if is_settled_motion(meeting.proceedings.agenda, number)
        and was_ever_carried(meeting.proceedings, number) {
      result.motions.any(it => it.number == number) and not result.withheld.has(number)
    }
  }

  MeetingView {
    id,
    title: meeting.title,
    amendment_order: meeting.proceedings.rule,
    motions: published(meeting.proceedings).map(number => views.heading(meeting, number)),
    reopened: reopened(meeting.proceedings),
    withheld: withheld(meeting.proceedings),
  }
}

// `history` has the steps that settled one of `proposals`. Each step is whole, even if it began in
// another motion, so that every fall can be traced. It only lacks what's withheld.
data MotionView is Json {
  number: Number,
  title: Text,
  status: Status,
  final_text: List<Clause>?,  // only if it was carried
  proposals: List<ProposalView>,
  took_effect: List<Number>,
  history: List<StepView>,
}

fn show_motion(_: Anyone, edit tx: Tx, id: Int, number: Number) -> MotionView {
  error.found(motion_view(storage.load(edit tx, id), number))
}

// The motion and its amendments.
fn family_of(agenda: Agenda, motion: Number) -> List<Number> {
  claim is_ascending(result)
  claim every number: Number {
    result.has(number)
      == (number <= agenda.proposals.size and wording.motion_over(agenda, number) == motion)
  }

  agenda.numbers().filter(other => agenda.motion_of(other) == motion)
}

fn in_effect(agenda: Agenda, numbers: [Number]) -> List<Number> {
  claim result == numbers.filter(number => agenda.took_effect(number))

  numbers.filter(number => agenda.would_take_effect(number))
}

// The steps that settled them, in order. An annulled one is left out while it names an open
// proposal.
fn steps_of(proceedings: Proceedings, numbers: [Number]) -> List<Int> {
  claim result.strictly_sorted((a, b) => a < b)
  claim every step: Int {
    result.has(step) == is_in_history(proceedings, step, numbers)
  }

  var steps = Set.of(numbers.filter_map(number => proceedings.agenda.fate(number)?.step))
  spec standing = steps
  for step, annulled in proceedings.annulled {
    invariant every it: Int {
      steps.has(it)
        == (standing.has(it)
          or (proceedings.annulled.has(it)
            and not _rest.has(it)
            and is_in_history(proceedings, it, numbers)))
    }

    is_theirs = numbers.any(number => annulled.fates.has(number))
    is_settled = proceedings.settled_in(step).all(number => not proceedings.agenda.is_open(number))
    prove is_settled == is_public_step(proceedings, step)
    if is_theirs and is_settled { steps.add(step) }
  }

  steps.keys().sorted()
}

fn motion_view(meeting: Meeting, number: Number) -> MotionView? {
  spec agenda = meeting.proceedings.agenda
  claim (result is not none) == is_public_motion(meeting.proceedings, number)
  claim if is_settled_motion(agenda, number) and was_ever_carried(meeting.proceedings, number) {
    result is not none
  }

  claim if result is some(view) and wording.final_text(agenda, number) returns text {
    view.final_text == if was_carried(agenda.fates, number) { some(text) } else { none }
  }

  // It lists the motion and each of its amendments, and leaves out only what's hidden.
  claim if result is some(view) {
    (every other: Number {
      view.proposals.any(it => it.number == other)
        == (other <= agenda.proposals.size and wording.motion_over(agenda, other) == number)
    })
      and every it in view.proposals {
        (it.title is none) == is_hidden(meeting.proceedings, it.number)
          and (it.changes is none) == is_hidden(meeting.proceedings, it.number)
      }
  }

  proceedings = meeting.proceedings
  if not is_published(proceedings, number) { return none }

  family = family_of(proceedings.agenda, number)
  audience = Audience.public_of(proceedings)
  MotionView {
    number,
    title: proceedings.agenda.proposal(number).title,
    status: proceedings.agenda.status(number),
    final_text: if proceedings.agenda.status(number) == :carried {
      wording.final_text(proceedings.agenda, number)
    } else {
      none
    },
    proposals: family.map(other => views.proposal(meeting, other, audience)),
    took_effect: in_effect(proceedings.agenda, family),
    history: steps_of(proceedings, family).map(step => views.step(meeting, step, audience)),
  }
}
