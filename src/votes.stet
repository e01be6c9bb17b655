// The routes that settle proposals, and that list and annul those steps.
import error
import json { Json }
import server/db { Tx }
import server/http { Created, SignedIn }
import server/verbs { Verbs }
import ./access { Bearer, Clerk }
import ./agenda { Number }
import ./annulments { Annulment }
import ./proceedings { Minute, Tally }
import ./storage { Meeting }
import ./views { StepView }

pub fn add_routes(edit router: http.Router<Bearer>) {
  router.change("POST /meetings/:id/votes", record_vote)
  router.change("POST /meetings/:id/proposals/:number/withdrawal", withdraw)
  router.query("GET /meetings/:id/steps", list_steps)
  router.change("POST /meetings/:id/steps/:step/annulment", annul)
}

type VoteResult = carried | rejected

data NewVote is Json {
  proposal: Number,
  putting: Int = 1,
  result: VoteResult,
  tally: Tally? = none,
}

// The clerk gives the result, since a tie or a special majority can leave a tally open to either.
fn record_vote(clerk: Clerk, edit tx: Tx, id: Int, vote: NewVote) -> Created<StepView> {
  carries = vote.result == :carried
  if carries and vote.tally is some(tally) and tally.in_favor < tally.against {
    fail error.bad_request("it can't be carried with more votes against it than in favor")
  }

  bearer = access.bearer_of(clerk)
  minute = Minute { recorded_by: bearer.account, at: Clock.now(), tally: vote.tally }
  last_step(storage.change(edit tx, bearer, id, proceedings => {
    proceedings.record_vote(vote.proposal, vote.putting, carries, minute)
  }))
}

fn withdraw(caller: SignedIn<Bearer>, edit tx: Tx, id: Int, number: Number) -> Created<StepView> {
  minute = Minute { recorded_by: caller.id.account, at: Clock.now() }
  last_step(storage.change(edit tx, caller.id, id, proceedings => {
    if not proceedings.agenda.has(number) { fail error.not_found() }
    access.check_may_withdraw(caller, proceedings.agenda.proposal(number).mover)
    proceedings.withdraw(number, minute)
  }))
}

fn last_step(meeting: Meeting) -> Created<StepView> {
  Created(views.step(meeting, meeting.proceedings.agenda.steps, :council))
}

data Listed is Json { steps: List<StepView> }

fn list_steps(_: SignedIn<Bearer>, edit tx: Tx, id: Int) -> Listed {
  meeting = storage.load(edit tx, id)
  Listed {
    steps: List.filled_by(
      meeting.proceedings.agenda.steps,
      at => views.step(meeting, at + 1, :council),
    ),
  }
}

// The database would refuse a NUL too, but only after the refusals that should come later.
type Reason = Text
  where not it.is_blank() and it.char_count() <= 500 and not it.has(0),
    "must have 1 to 500 characters, with no NUL"

data NewAnnulment is Json { reason: Reason }

fn annul(clerk: Clerk, edit tx: Tx, id: Int, step: Int, new: NewAnnulment) -> Created<StepView> {
  bearer = access.bearer_of(clerk)
  annulment = Annulment { reason: new.reason, recorded_by: bearer.account, at: Clock.now() }
  saved = storage.change(edit tx, bearer, id, proceedings => proceedings.annul(step, annulment))
  Created(views.step(saved, step, :council))
}
