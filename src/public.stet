// What anyone may read: each motion once it's settled, with its final text and its history.
import error
import json { Json }
import server/db { Tx }
import server/http { Anyone }
import server/verbs { Verbs }
import ./agenda { Agenda, Number, Status }
import ./storage
import ./views { Heading, ProposalView, StepView }
import ./voting_order { AmendmentOrder }
import ./wording { Clause }

pub fn add_routes(edit router: http.Router<Text>) {
  router.query("GET /meetings/:id", show_meeting)
  router.query("GET /meetings/:id/motions/:number", show_motion)
}

// A settled motion has no open amendments, so all of its history can be shown.
fn is_published(agenda: Agenda, number: Number) -> Bool {
  agenda.has(number) and agenda.motion_of(number) == number and not agenda.is_open(number)
}

data MeetingView is Json {
  id: Int,
  title: Text,
  amendment_order: AmendmentOrder,
  motions: List<Heading>,
}

fn show_meeting(_: Anyone, edit tx: Tx, id: Int) -> MeetingView {
  meeting = storage.load(edit tx, id)
  papers = meeting.proceedings.agenda
  published = papers.numbers().filter(number => is_published(papers, number))
  MeetingView {
    id,
    title: meeting.title,
    amendment_order: meeting.proceedings.rule,
    motions: published.map(number => views.heading(meeting, number)),
  }
}

// `history` has every step that settled one of `proposals`. Each step is whole, even if it began in
// another motion, so that every fall can be traced.
data MotionView is Json {
  number: Number,
  title: Text,
  status: Status,
  final_text: List<Clause>?,  // only if it was carried
  proposals: List<ProposalView>,
  took_effect: List<Number>,
  history: List<StepView>,
}

fn show_motion(_: Anyone, edit tx: Tx, id: Int, number: Number) -> MotionView {
  meeting = storage.load(edit tx, id)
  papers = meeting.proceedings.agenda
  if not is_published(papers, number) { fail error.not_found() }

  family = papers.numbers().filter(other => papers.motion_of(other) == number)
  steps = Set.of(family.filter_map(other => papers.fate(other)?.step)).keys().sorted()
  MotionView {
    number,
    title: papers.proposal(number).title,
    status: papers.status(number),
    final_text: if papers.status(number) == :carried {
      wording.final_text(papers, number)
    } else {
      none
    },
    proposals: family.map(other => views.proposal(meeting, other)),
    took_effect: family.filter(other => papers.would_take_effect(other)),
    history: steps.map(step => views.step(meeting, step)),
  }
}
