// How a meeting stands. Each request that changes a meeting calls one method here.
import error
import sql { Row }
import ./agenda { Agenda, Number, Proposal, Refusal }
import ./refusals
import ./submission { Flaw }
import ./voting_order { AmendmentOrder }

// Who recorded a vote or a withdrawal, and when.
pub data Minute is Row { recorded_by: Int, at: Moment }

pub type Proceedings {
  pub readonly rule: AmendmentOrder,
  pub readonly agenda: Agenda,
  pub readonly minutes: List<Minute>,  // one for each of the agenda's steps
  // The proposal that has been put to the room. The agenda is frozen until its result is recorded,
  // so that a late amendment or withdrawal can't change what's being voted on.
  pub readonly question: Number?,
}

pub fn Proceedings.new(
  rule: AmendmentOrder,
  take agenda: Agenda,
  take minutes: List<Minute>,
  question: Number?,
) -> Proceedings {
  Proceedings { rule, agenda, minutes, question }
}

pub fn Proceedings.next_vote(self) -> Number? {
  @question else voting_order.remaining(@agenda, @rule).first()
}

pub fn Proceedings.put_question(edit self, number: Number) {
  next = @next_vote() else fail error.conflict("no proposal is open", code: "not_next")
  if number != next {
    fail error.conflict("proposal {next} is the next to be voted on", code: "not_next")
  }

  @question = number
}

pub fn Proceedings.take_question_back(edit self) { @question = none }

fn Proceedings.check_not_frozen(self) {
  if @question is some(number) {
    fail error.conflict("proposal {number} is being voted on", code: "vote_in_progress")
  }
}

pub fn Proceedings.submit(edit self, take proposal: Proposal) {
  @check_not_frozen()

  // It's given a copy, so that a refusal leaves the agenda as it was.
  @agenda = submission.submit(copy @agenda, proposal) catch e {
    fail match e {
      Refusal(refusal) => refusals.of_agenda(refusal)
      Flaw(flaw) => refusals.of_submission(flaw)
    }
  }
}

pub fn Proceedings.withdraw(edit self, number: Number, minute: Minute) {
  @check_not_frozen()
  @agenda.withdraw(number) catch refusal { fail refusals.of_agenda(refusal) }
  @minutes.push(minute)
}
