// What replies say of proposals.
import json { Json }
import ./agenda { Number }
import ./clauses { WrittenChange }
import ./storage { Meeting }

// `changes` are as they were submitted.
pub data ProposalView is Json {
  number: Number,
  title: Text,
  mover: Text,
  amends: Number?,
  changes: List<WrittenChange>,
  depends_on: List<Number>,
  conflicts_with: List<Number>,
}

pub fn proposal(meeting: Meeting, number: Number) -> ProposalView {
  submitted = meeting.proceedings.agenda.proposal(number)
  ProposalView {
    number,
    title: submitted.title,
    mover: meeting.names[submitted.mover],
    amends: submitted.parent(),
    changes: clauses.written(submitted.changes),
    depends_on: submitted.depends_on,
    conflicts_with: submitted.conflicts_with,
  }
}
