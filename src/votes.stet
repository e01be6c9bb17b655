// The routes that settle proposals, and that list those steps.
import error
import json { Json }
import server/db { Tx }
import server/http { Created, SignedIn }
import server/verbs { Verbs }
import ./access { Bearer, Clerk }
import ./agenda { Number }
import ./proceedings { Minute, Tally }
import ./storage { Meeting }
import ./views { StepView }

pub fn add_routes(edit router: http.Router<Bearer>) {
  router.change("POST /meetings/:id/votes", record_vote)
  router.change("POST /meetings/:id/proposals/:number/withdrawal", withdraw)
  router.query("GET /meetings/:id/steps", list_steps)
}

type VoteResult = carried | rejected

data NewVote is Json {
  proposal: Number,
  putting: Int = 1,
  result: VoteResult,
  tally: Tally? = none,
}

// The clerk gives the result, since a tie or a special majority can leave a tally open to either.
fn record_vote(clerk: Clerk, edit tx: Tx, id: Int, vote: NewVote) -> Created<StepView> {
  carries = vote.result == :carried
  if carries and vote.tally is some(tally) and tally.in_favor < tally.against {
    fail error.bad_request("it can't be carried with more votes against it than in favor")
  }

  bearer = access.bearer_of(clerk)
  minute = Minute { recorded_by: bearer.account, at: Clock.now(), tally: vote.tally }
  last_step(storage.change(edit tx, bearer, id, proceedings => {
    proceedings.record_vote(vote.proposal, vote.putting, carries, minute)
  }))
}

fn withdraw(caller: SignedIn<Bearer>, edit tx: Tx, id: Int, number: Number) -> Created<StepView> {
  minute = Minute { recorded_by: caller.id.account, at: Clock.now() }
  last_step(storage.change(edit tx, caller.id, id, proceedings => {
    if not proceedings.agenda.has(number) { fail error.not_found() }
    access.check_may_withdraw(caller, proceedings.agenda.proposal(number).mover)
    proceedings.withdraw(number, minute)
  }))
}

fn last_step(meeting: Meeting) -> Created<StepView> {
  Created(views.step(meeting, meeting.proceedings.agenda.steps))
}

data Listed is Json { steps: List<StepView> }

fn list_steps(_: SignedIn<Bearer>, edit tx: Tx, id: Int) -> Listed {
  meeting = storage.load(edit tx, id)
  Listed {
    steps: List.filled_by(meeting.proceedings.agenda.steps, at => views.step(meeting, at + 1)),
  }
}
