// How a meeting stands. Each request that changes a meeting calls one method here.
import ./agenda { Agenda, Number, Proposal, Refusal }
import ./refusals
import ./submission { Flaw }
import ./voting_order { AmendmentOrder }

pub type Proceedings { pub readonly rule: AmendmentOrder, pub readonly agenda: Agenda }

pub fn Proceedings.new(rule: AmendmentOrder, take agenda: Agenda) -> Proceedings {
  Proceedings { rule, agenda }
}

pub fn Proceedings.submit(edit self, take proposal: Proposal) {
  // It's given a copy, so that a refusal leaves the agenda as it was.
  @agenda = submission.submit(copy @agenda, proposal) catch e {
    fail match e {
      Refusal(refusal) => refusals.of_agenda(refusal)
      Flaw(flaw) => refusals.of_submission(flaw)
    }
  }
}
