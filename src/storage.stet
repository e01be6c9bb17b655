// Loading a meeting from its rows, and saving what a request added to it.
import error
import sql { Row }
import server/db { Tx }
import ./access
import ./agenda { Agenda, Cause, Conflict, Fate, Link, Number, Outcome, Proposal, Status }
import ./clauses { Action, Change, ClauseNumber, WrittenChange }
import ./proceedings { Count, Minute, Proceedings, Tally }
import ./voting_order { AmendmentOrder }

// `names` has those of the accounts that the proceedings mention.
pub data Meeting { title: Text, proceedings: Proceedings, names: Map<Int, Text> }

data MeetingRow is Row { id: Int, title: Text, amendment_order: AmendmentOrder, question: Number? }

data ProposalRow is Row {
  meeting_id: Int,
  number: Number,
  parent: Number?,
  title: Text,
  mover: Int,
  depends_on: List<Number>,
  conflicts_with: List<Number>,
}

data ChangeRow is Row { meeting_id: Int, proposal: Number, change: WrittenChange }

data MinuteRow is Row {
  meeting_id: Int,
  step: Int,
  recorded_by: Int,
  at: Moment,
  in_favor: Count?,
  against: Count?,
  abstained: Count?,
}

// A fall has `because`. It also has `needed` if it was by a dependency, or `own` and `rival` if it
// was by a conflict.
data FateRow is Row {
  meeting_id: Int,
  proposal: Number,
  step: Int,
  status: Status,
  because: Number? = none,
  needed: Number? = none,
  own: Number? = none,
  rival: Number? = none,
}

pub fn load(edit tx: Tx, id: Int) -> Meeting {
  row = error.found(tx.find<MeetingRow>(access.meetings(), id))
  proceedings = load_proceedings(edit tx, row)
  with_names(edit tx, row, proceedings)
}

// Every change to a meeting goes through here. Returns the meeting as it's now saved.
pub fn change(edit tx: Tx, id: Int, apply: pure fn(edit Proceedings) fails error.Error) -> Meeting {
  // Each change writes the meeting's row, so that changes to one meeting take turns.
  row = error.found(
    tx.execute_one<MeetingRow>(
      "update {access.meetings()} set changed_at = now() where id = {id} returning *"
    )
  )
  before = load_proceedings(edit tx, row)
  var after = copy before
  apply(edit after)
  save_proposals(edit tx, id, before.agenda, after.agenda)
  save_steps(edit tx, id, before, after)
  tx.must_change("""
    update {access.meetings()} set amendment_order = {after.rule}, question = {after.question}
    where id = {id}
    """)
  with_names(edit tx, row, after)
}

fn load_proceedings(edit tx: Tx, row: MeetingRow) -> Proceedings {
  proposals = load_proposals(edit tx, row.id)
  fates = load_fates(edit tx, row.id, proposals.size)
  minutes = load_minutes(edit tx, row.id)
  restored = Agenda.restore(proposals, fates, minutes.size) else fail damaged(row.id)
  Proceedings.restore(row.amendment_order, restored, minutes, row.question)
    else fail damaged(row.id)
}

fn with_names(edit tx: Tx, row: MeetingRow, take proceedings: Proceedings) -> Meeting {
  ids = proceedings.agenda.proposals.map(proposal => proposal.mover)
    + proceedings.minutes.map(minute => minute.recorded_by)
  accounts =
    tx.all<access.AccountName>("select * from {access.account_names()} where id = any({ids})")
  names = Map.of(accounts, account => (account.id, copy account.name))
  Meeting { title: row.title, proceedings, names }
}

fn damaged(id: Int) -> error.Error { error.other("the rows of meeting {id} break its rules") }

// ## Proposals

fn load_proposals(edit tx: Tx, id: Int) -> List<Proposal> {
  var proposals = List<Proposal>()
  rows = tx.all<ProposalRow>(
    "select * from {access.proposals()} where meeting_id = {id} order by number"
  )
  for row in take rows {
    if row.number != proposals.size + 1 { fail damaged(id) }
    proposals.push(Proposal {
      title: row.title,
      mover: row.mover,
      ancestors: if row.parent is some(parent) {
        proposals[parent - 1].ancestors + [parent]
      } else {
        []
      },
      changes: Map(),
      depends_on: row.depends_on,
      conflicts_with: row.conflicts_with,
    })
  }

  for row in tx.all<ChangeRow>("select * from {access.changes()} where meeting_id = {id}") {
    proposals[row.proposal - 1].changes[row.change.clause] = row.change.change()
  }

  proposals
}

fn save_proposals(edit tx: Tx, meeting_id: Int, before: Agenda, after: Agenda) {
  for number in after.numbers().filter(number => not before.has(number)) {
    proposal = after.proposal(number)
    tx.insert(access.proposals(), ProposalRow {
      meeting_id,
      number,
      parent: proposal.parent(),
      title: proposal.title,
      mover: proposal.mover,
      depends_on: proposal.depends_on,
      conflicts_with: proposal.conflicts_with,
    })

    rows = clauses.written(proposal.changes)
      .map(change => ChangeRow { meeting_id, proposal: number, change })
    _ = tx.insert_all(access.changes(), rows)
  }
}

// ## Votes, withdrawals and falls

fn load_minutes(edit tx: Tx, id: Int) -> List<Minute> {
  rows = tx.all<MinuteRow>("select * from {access.minutes()} where meeting_id = {id} order by step")
  rows.map(row => Minute { recorded_by: row.recorded_by, at: row.at, tally: row.tally() })
}

fn MinuteRow.tally(self) -> Tally? {
  Tally { in_favor: try @in_favor, against: try @against, abstained: try @abstained }
}

fn load_fates(edit tx: Tx, id: Int, count: Size) -> List<Fate?> {
  var fates = List.filled<Fate?>(count, none)
  for row in tx.all<FateRow>("select * from {access.fates()} where meeting_id = {id}") {
    fates[row.proposal - 1] = Fate { step: row.step, outcome: row.outcome() else fail damaged(id) }
  }

  fates
}

fn FateRow.outcome(self) -> Outcome? {
  match @status {
    :open => none
    :carried => :carried
    :rejected => :rejected
    :withdrawn => :withdrawn
    :fell => :fell(Cause { because: try @because, link: @link() })
  }
}

fn FateRow.link(self) -> Link {
  if @needed is some(needed) { return :depends_on(needed) }
  if @own is some(own) and @rival is some(rival) { return :conflicts(Conflict { own, rival }) }
  :amends
}

fn FateRow.set_cause(edit self, cause: Cause) {
  @because = cause.because
  match cause.link {
    :amends => {}
    :depends_on(needed) => @needed = needed
    :conflicts(conflict) => {
      @own = conflict.own
      @rival = conflict.rival
    }
  }
}

fn save_steps(edit tx: Tx, meeting_id: Int, before: Proceedings, after: Proceedings) {
  for step in before.minutes.size + 1..=after.minutes.size {
    minute = after.minutes[step - 1]
    tx.insert(access.minutes(), MinuteRow {
      meeting_id,
      step,
      recorded_by: minute.recorded_by,
      at: minute.at,
      in_favor: minute.tally?.in_favor,
      against: minute.tally?.against,
      abstained: minute.tally?.abstained,
    })

    rows = after.agenda.settled_in(step).map(proposal => {
      var row = FateRow { meeting_id, proposal, step, status: after.agenda.status(proposal) }
      if after.agenda.cause(proposal) is some(cause) { row.set_cause(cause) }
      row
    })

    _ = tx.insert_all(access.fates(), rows)
  }
}
