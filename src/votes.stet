// The routes that settle proposals.
import error
import server/db { Tx }
import server/http { Created, SignedIn }
import server/verbs { Verbs }
import ./access
import ./agenda { Number }
import ./proceedings { Minute }
import ./storage { Meeting }
import ./views { StepView }

pub fn add_routes(edit router: http.Router<Text>) {
  router.change("POST /meetings/:id/proposals/:number/withdrawal", withdraw)
}

fn withdraw(caller: SignedIn<Text>, edit tx: Tx, id: Int, number: Number) -> Created<StepView> {
  minute = Minute { recorded_by: access.account_id(caller), at: Clock.now() }
  last_step(storage.change(edit tx, id, proceedings => {
    if not proceedings.agenda.has(number) { fail error.not_found() }
    access.check_may_withdraw(caller, proceedings.agenda.proposal(number).mover)
    proceedings.withdraw(number, minute)
  }))
}

fn last_step(meeting: Meeting) -> Created<StepView> {
  Created(views.step(meeting, meeting.proceedings.agenda.steps))
}
