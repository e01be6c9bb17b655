// How a meeting stands. Each request that changes a meeting calls one method here.
import ./agenda { Agenda, Number, Proposal }
import ./submission
import ./voting_order { AmendmentOrder }

pub type Proceedings { pub readonly rule: AmendmentOrder, pub readonly agenda: Agenda }

pub fn Proceedings.new(rule: AmendmentOrder, take agenda: Agenda) -> Proceedings {
  Proceedings { rule, agenda }
}

pub fn Proceedings.submit(edit self, take proposal: Proposal) {
  @agenda = submission.submit(copy @agenda, proposal)  // A refusal leaves it as it was.
}
