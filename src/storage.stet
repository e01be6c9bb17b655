// Loading a meeting from its rows, and saving what a request added to it.
import error
import sql { Row }
import server/db { Tx }
import ./access
import ./agenda { Agenda, Fate, Number, Proposal }
import ./clauses { Action, Change, ClauseNumber, WrittenChange }
import ./proceedings { Proceedings }
import ./voting_order { AmendmentOrder }

// `names` has those of the accounts that the proceedings mention.
pub data Meeting { id: Int, title: Text, proceedings: Proceedings, names: Map<Int, Text> }

data MeetingRow is Row { id: Int, title: Text, amendment_order: AmendmentOrder }

data ProposalRow is Row {
  meeting_id: Int,
  number: Number,
  parent: Number?,
  title: Text,
  mover: Int,
  depends_on: List<Number>,
  conflicts_with: List<Number>,
}

data ChangeRow is Row { meeting_id: Int, proposal: Number, change: WrittenChange }

pub fn load(edit tx: Tx, id: Int) -> Meeting {
  load_rest(edit tx, error.found(tx.find<MeetingRow>(access.meetings(), id)))
}

// Every change to a meeting goes through here. Returns the meeting as it's now saved.
pub fn change(edit tx: Tx, id: Int, apply: pure fn(edit Proceedings) fails error.Error) -> Meeting {
  // Each change writes the meeting's row, so that changes to one meeting take turns.
  row = error.found(
    tx.execute_one<MeetingRow>(
      "update {access.meetings()} set changed_at = now() where id = {id} returning *"
    )
  )
  var meeting = load_rest(edit tx, row)
  before = copy meeting.proceedings
  apply(edit meeting.proceedings)
  save_proposals(edit tx, id, before.agenda, meeting.proceedings.agenda)
  meeting
}

fn load_rest(edit tx: Tx, row: MeetingRow) -> Meeting {
  proposals = load_proposals(edit tx, row.id)
  movers = proposals.map(proposal => proposal.mover)
  names =
    tx.all<access.AccountName>("select * from {access.account_names()} where id = any({movers})")
  fates = List.filled<Fate?>(proposals.size, none)
  agenda = Agenda.restore(proposals, fates, 0) else fail damaged(row.id)
  Meeting {
    id: row.id,
    title: row.title,
    proceedings: Proceedings.new(row.amendment_order, agenda),
    names: Map.of(names, account => (account.id, copy account.name)),
  }
}

fn damaged(id: Int) -> error.Error { error.other("the rows of meeting {id} break its rules") }

// ## Proposals

fn load_proposals(edit tx: Tx, id: Int) -> List<Proposal> {
  var proposals = List<Proposal>()
  rows = tx.all<ProposalRow>(
    "select * from {access.proposals()} where meeting_id = {id} order by number"
  )
  for row in take rows {
    if row.number != proposals.size + 1 { fail damaged(id) }
    proposals.push(Proposal {
      title: row.title,
      mover: row.mover,
      ancestors: if row.parent is some(parent) {
        proposals[parent - 1].ancestors + [parent]
      } else {
        []
      },
      changes: Map(),
      depends_on: row.depends_on,
      conflicts_with: row.conflicts_with,
    })
  }

  for row in tx.all<ChangeRow>("select * from {access.changes()} where meeting_id = {id}") {
    proposals[row.proposal - 1].changes[row.change.clause] = row.change.change()
  }

  proposals
}

fn save_proposals(edit tx: Tx, meeting_id: Int, before: Agenda, after: Agenda) {
  for number in after.numbers().filter(number => not before.has(number)) {
    proposal = after.proposal(number)
    tx.insert(access.proposals(), ProposalRow {
      meeting_id,
      number,
      parent: proposal.parent(),
      title: proposal.title,
      mover: proposal.mover,
      depends_on: proposal.depends_on,
      conflicts_with: proposal.conflicts_with,
    })

    rows = clauses.written(proposal.changes)
      .map(change => ChangeRow { meeting_id, proposal: number, change })
    _ = tx.insert_all(access.changes(), rows)
  }
}
