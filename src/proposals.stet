// The routes by which members submit proposals, and read them.
import error
import json { Json }
import server/db { Tx }
import server/http { Created, SignedIn }
import server/verbs { Verbs }
import ./access { Bearer, Mover }
import ./agenda { Number, Proposal }
import ./clauses { Wording, WrittenChange }
import ./meetings { Title }
import ./quotas
import ./storage
import ./views { Fall, ProposalView, StepView }
import ./wording { Clause }

pub fn add_routes(edit router: http.Router<Bearer>) {
  router.with(http.Options { max_body: quotas.max_body }, group => {
    group.change("POST /meetings/:id/motions", submit_motion)
    group.change("POST /meetings/:id/proposals/:number/amendments", submit_amendment)
  })

  router.query("GET /meetings/:id/proposals", list_proposals)
  router.query("GET /meetings/:id/proposals/:number", show_proposal)
}

type Links = List<Number> where it.size <= 100, "must have at most 100 proposals"
type Clauses = List<Wording> where 1 <= it.size <= 500, "must have 1 to 500 clauses"

data NewMotion is Json {
  title: Title,
  clauses: Clauses,
  depends_on: Links = [],
  conflicts_with: Links = [],
}

data Submitted is Json { number: Int }

fn submit_motion(mover: Mover, edit tx: Tx, id: Int, new: NewMotion) -> Created<Submitted> {
  saved = storage.change(edit tx, mover.bearer, id, proceedings => {
    proceedings.submit(Proposal {
      title: new.title,
      mover: mover.bearer.account,
      ancestors: [],
      changes: clauses.numbered(new.clauses),
      depends_on: new.depends_on,
      conflicts_with: new.conflicts_with,
    })
  })

  submitted(saved)
}

type Changes = List<WrittenChange> where 1 <= it.size <= 500, "must have 1 to 500 changes"

data NewAmendment is Json {
  title: Title,
  changes: Changes,
  depends_on: Links = [],
  conflicts_with: Links = [],
}

fn submit_amendment(
  mover: Mover,
  edit tx: Tx,
  id: Int,
  number: Number,
  new: NewAmendment,
) -> Created<Submitted> {
  changes = Map.of(new.changes, written => (copy written.clause, written.change()))
  if changes.size < new.changes.size { fail error.bad_request("it changes the same clause twice") }

  saved = storage.change(edit tx, mover.bearer, id, proceedings => {
    if not proceedings.agenda.has(number) { fail error.not_found() }
    proceedings.submit(Proposal {
      title: new.title,
      mover: mover.bearer.account,
      ancestors: proceedings.agenda.levels(number),
      changes,
      depends_on: new.depends_on,
      conflicts_with: new.conflicts_with,
    })
  })

  submitted(saved)
}

fn submitted(saved: storage.Meeting) -> Created<Submitted> {
  Created(Submitted { number: saved.proceedings.agenda.proposals.size })
}

data Listed is Json { proposals: List<ProposalView> }

fn list_proposals(_: SignedIn<Bearer>, edit tx: Tx, id: Int) -> Listed {
  meeting = storage.load(edit tx, id)
  Listed {
    proposals: meeting.proceedings.agenda.numbers()
      .map(number => views.proposal(meeting, number, :council)),
  }
}

data Detail is Json {
  proposal: ProposalView,
  text: List<Clause>?,  // While it's open, this is the text that an amendment to it has to fit.
  chain: List<Fall>,    // If it fell, this leads from it back to the proposal that `step` decided.
  step: StepView?,
}

fn show_proposal(_: SignedIn<Bearer>, edit tx: Tx, id: Int, number: Number) -> Detail {
  meeting = storage.load(edit tx, id)
  agenda = meeting.proceedings.agenda
  if not agenda.has(number) { fail error.not_found() }
  settled_in = agenda.fate(number)?.step
  Detail {
    proposal: views.proposal(meeting, number, :council),
    text: if agenda.is_open(number) { wording.text_with(agenda, number) } else { none },
    chain: if settled_in is some(step) {
      views.falls(meeting.proceedings, step, agenda.chain(number), :council)
    } else {
      []
    },
    step: settled_in.map(step => views.step(meeting, step, :council)),
  }
}
