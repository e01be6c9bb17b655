// Loading a meeting from its rows, and saving what a request added to it.
import error
import sql { Row }
import server/db { Tx }
import ./access { Bearer }
import ./agenda { Number }
import ./proceedings {
  Count, Proceedings, WorkingState, adds_to, annuls_nothing_in_use, keeps_marks_apart,
  keeps_the_chosen_rule, keeps_the_freeze, never_reuses_a_putting, votes_were_put,
}
import ./rows { AnnulmentRow, ChangeRow, FateRow, MinuteRow, ProposalRow, Rows }
import ./voting_order { AmendmentOrder }

// `names` has those of the accounts that the proceedings mention.
pub data Meeting { title: Text, proceedings: Proceedings, names: Map<Int, Text> }

data MeetingRow is Row {
  id: Int,
  title: Text,
  amendment_order: AmendmentOrder,
  question: Number?,
  marked: List<Number>,
}

// A count of used puttings. Like its table, it keeps the name that saved/ has recorded.
data TakenBackRow is Row { proposal: Number, times: Count }

pub fn load(edit tx: Tx, id: Int) -> Meeting {
  row = error.found(tx.find<MeetingRow>(access.meetings(), id))
  proceedings = load_proceedings(edit tx, row)
  with_names(edit tx, row, proceedings)
}

// Every change to a meeting goes through here. Returns the meeting as it's now saved.
pub fn change(
  edit tx: Tx,
  by: Bearer,
  id: Int,
  apply: pure fn(edit Proceedings) fails error.Error,
) -> Meeting {
  access.hold_token(edit tx, by)

  // Each change writes the meeting's row, so that changes to one meeting take turns.
  row = error.found(
    tx.execute_one<MeetingRow>(
      "update {access.meetings()} set changed_at = now() where id = {id} returning *"
    )
  )
  before = load_proceedings(edit tx, row)
  var after = copy before
  keeping_the_rules(edit after, apply)
  save(edit tx, rows.added(id, before, after))
  save_used_puttings(edit tx, id, before, after)
  tx.must_change("""
    update {access.meetings()}
    set amendment_order = {after.rule}, question = {after.question},
      marked = {after.marked.keys()}::bigint[]
    where id = {id}
    """)
  with_names(edit tx, row, after)
}

// These claims are proved of each closure that a route passes, so they cover routes that are added
// later.
fn keeping_the_rules(
  edit proceedings: Proceedings,
  apply: pure fn(edit Proceedings) fails error.Error,
) {
  claim if succeeds { adds_to(old proceedings, proceedings) }
  claim if succeeds { annuls_nothing_in_use(old proceedings, proceedings) }
  claim if succeeds { keeps_the_freeze(old proceedings, proceedings) }
  claim if succeeds { votes_were_put(old proceedings, proceedings) }
  claim if succeeds { keeps_the_chosen_rule(old proceedings, proceedings) }
  claim if succeeds { never_reuses_a_putting(old proceedings, proceedings) }
  claim if succeeds { keeps_marks_apart(old proceedings, proceedings) }

  apply(edit proceedings)
}

fn load_proceedings(edit tx: Tx, row: MeetingRow) -> Proceedings {
  id = row.id
  saved = Rows {
    proposals: tx.all<ProposalRow>(
      "select * from {access.proposals()} where meeting_id = {id} order by number"
    ),
    changes: tx.all<ChangeRow>("select * from {access.changes()} where meeting_id = {id}"),
    minutes: tx.all<MinuteRow>(
      "select * from {access.minutes()} where meeting_id = {id} order by step"
    ),
    fates: tx.all<FateRow>("select * from {access.fates()} where meeting_id = {id}"),
    annulments: tx.all<AnnulmentRow>("select * from {access.annulments()} where meeting_id = {id}"),
  }

  counts = tx.all<TakenBackRow>("select * from {access.used_puttings()} where meeting_id = {id}")
  state = WorkingState {
    rule: row.amendment_order,
    question: row.question,
    used_puttings: Map.of(counts, it => (it.proposal, it.times)),
    marked: Set.of(row.marked),
  }

  rows.restore(state, saved) else fail error.other("the rows of meeting {id} break its rules")
}

fn save(edit tx: Tx, added: Rows) {
  for row in added.proposals { tx.insert(access.proposals(), row) }
  if not added.changes.is_empty() { _ = tx.insert_all(access.changes(), added.changes) }
  for row in added.minutes { tx.insert(access.minutes(), row) }
  if not added.fates.is_empty() { _ = tx.insert_all(access.fates(), added.fates) }
  for row in added.annulments { tx.insert(access.annulments(), row) }
}

fn save_used_puttings(edit tx: Tx, id: Int, before: Proceedings, after: Proceedings) {
  for proposal, times in after.used_puttings {
    if before.used_puttings.get(proposal) == times { continue }
    tx.execute("""
      insert into {access.used_puttings()} (meeting_id, proposal, times) values ({id}, {proposal}, {times})
      on conflict (meeting_id, proposal) do update set times = excluded.times
      """)
  }
}

fn with_names(edit tx: Tx, row: MeetingRow, take proceedings: Proceedings) -> Meeting {
  ids = proceedings.agenda.proposals.map(proposal => proposal.mover)
    + proceedings.minutes.map(minute => minute.recorded_by)
    + proceedings.annulled.map((_, it) => it.annulment.recorded_by)
  accounts =
    tx.all<access.AccountName>("select * from {access.account_names()} where id = any({ids})")
  names = Map.of(accounts, account => (account.id, copy account.name))
  Meeting { title: row.title, proceedings, names }
}
