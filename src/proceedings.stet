// How a meeting stands. Each request that changes a meeting calls one method here.
import sql { Row }
import ./agenda { Agenda, Number, Proposal, Refusal }
import ./refusals
import ./submission { Flaw }
import ./voting_order { AmendmentOrder }

// Who recorded a vote or a withdrawal, and when.
pub data Minute is Row { recorded_by: Int, at: Moment }

pub type Proceedings {
  pub readonly rule: AmendmentOrder,
  pub readonly agenda: Agenda,
  pub readonly minutes: List<Minute>,  // one for each of the agenda's steps
}

pub fn Proceedings.new(
  rule: AmendmentOrder,
  take agenda: Agenda,
  take minutes: List<Minute>,
) -> Proceedings {
  Proceedings { rule, agenda, minutes }
}

pub fn Proceedings.submit(edit self, take proposal: Proposal) {
  // It's given a copy, so that a refusal leaves the agenda as it was.
  @agenda = submission.submit(copy @agenda, proposal) catch e {
    fail match e {
      Refusal(refusal) => refusals.of_agenda(refusal)
      Flaw(flaw) => refusals.of_submission(flaw)
    }
  }
}

pub fn Proceedings.withdraw(edit self, number: Number, minute: Minute) {
  @agenda.withdraw(number) catch refusal { fail refusals.of_agenda(refusal) }
  @minutes.push(minute)
}
