// A meeting's record as rows, and back again. Nothing here uses a port.
part rows/rules

import sql { Row }
import ./agenda { Agenda, Cause, Conflict, Fate, Link, Number, Outcome, Proposal, Status, fate_of }
import ./annulments { Annulled, AnnulledStep, Annulment }
import ./clauses { ClauseNumber, WrittenChange }
import ./proceedings { Count, Minute, Proceedings, Tally, WorkingState, adds_to, recorded }
import ./voting_order

// Proposals and minutes are in order, and the others may be in any. An annulled step keeps its
// minute and its fates.
pub data Rows {
  proposals: List<ProposalRow> = [],
  changes: List<ChangeRow> = [],
  minutes: List<MinuteRow> = [],
  fates: List<FateRow> = [],
  annulments: List<AnnulmentRow> = [],
}

pub data ProposalRow is Row {
  meeting_id: Int,
  number: Number,
  parent: Number?,
  title: Text,
  mover: Int,
  depends_on: List<Number>,
  conflicts_with: List<Number>,
}

pub data ChangeRow is Row { meeting_id: Int, proposal: Number, change: WrittenChange }

pub data MinuteRow is Row {
  meeting_id: Int,
  step: Int,
  recorded_by: Int,
  at: Moment,
  in_favor: Count?,
  against: Count?,
  abstained: Count?,
}

// A fall has `because`. It also has `needed` if it was by a dependency, or `own`, `rival` and
// perhaps `clause` if it was by a conflict.
pub data FateRow is Row {
  meeting_id: Int,
  proposal: Number,
  step: Int,
  status: Status,
  spared: List<ClauseNumber> = [],
  because: Number? = none,
  needed: Number? = none,
  own: Number? = none,
  rival: Number? = none,
  clause: ClauseNumber? = none,
}

pub data AnnulmentRow is Row {
  meeting_id: Int,
  step: Int,
  reason: Text,
  recorded_by: Int,
  at: Moment,
}

// Returns the rows that a change adds to those that are saved.
pub fn added(meeting_id: Int, before: Proceedings, after: Proceedings) -> Rows {
  proved require adds_to(before, after)
  claim every saved: Rows {
    every all: Rows {
      if are_record_of(saved, before) and is_union(all, saved, result) { are_record_of(all, after) }
    }
  }

  Rows {
    proposals: proposal_rows(
      meeting_id,
      after.agenda.proposals,
      from: before.agenda.proposals.size,
    ),
    changes: change_rows(meeting_id, after.agenda.proposals, from: before.agenda.proposals.size),
    minutes: minute_rows(meeting_id, after.minutes, from: before.minutes.size),
    fates: fate_rows(meeting_id, after.agenda.fates, after_step: before.agenda.steps),
    annulments: annulment_rows(meeting_id, after.annulled, saved: before.annulled),
  }
}

// Returns none if the rows break a rule.
pub fn restore(take state: WorkingState, rows: Rows) -> Proceedings? {
  claim every saved: Proceedings {
    if are_record_of(rows, saved)
        and saved.rule == state.rule
        and saved.question == state.question
        and saved.used_puttings == state.used_puttings
        and saved.marked == state.marked {
      result == saved
    }
  }

  proposals = with_changes(try proposals_of(rows.proposals), rows.changes)
  annulled = try with_fates(annulments_of(rows.annulments), rows.fates)
  prove every saved: Proceedings {
    if are_record_of(rows, saved) {
      saved.annulled == annulled and saved.agenda.fates.size == proposals.size
    }
  }

  fates = try fates_of(rows.fates, proposals.size, annulled)
  minutes = try minutes_of(rows.minutes)
  restored = try Agenda.restore(proposals, fates, minutes.size)
  prove every saved: Proceedings {
    if restored == saved.agenda { voting_order.has_no_circle(restored) }
  } by {
    voting_order.loading_makes_no_circle(saved.agenda, restored)
  }

  prove every saved: Proceedings {
    if are_record_of(rows, saved) {
      annulled == saved.annulled and restored == saved.agenda and minutes == saved.minutes
    }
  }

  prove every saved: Proceedings {
    if restored == saved.agenda and annulled == saved.annulled {
      annulments.complete_the_record(annulled, restored)
    }
  } by {
    annulments.loading_keeps_the_record(saved.annulled, annulled, saved.agenda, restored)
  }

  Proceedings.restore(state, restored, minutes, annulled)
}

// ## Proposals

fn proposal_rows(meeting_id: Int, proposals: [Proposal], from: Size) -> List<ProposalRow> {
  claim list_proposals(result, proposals, from)

  List.filled_by(proposals.size - from, at => {
    proposal = proposals[from + at]
    ProposalRow {
      meeting_id,
      number: from + at + 1,
      parent: proposal.parent(),
      title: proposal.title,
      mover: proposal.mover,
      depends_on: proposal.depends_on,
      conflicts_with: proposal.conflicts_with,
    }
  })
}

// They have no changes yet.
fn proposals_of(rows: [ProposalRow]) -> List<Proposal>? {
  claim every saved: Agenda {
    if list_proposals(rows, saved.proposals, 0) {
      result is some(it) and are_outlines(it, saved.proposals)
    }
  }

  var proposals = List<Proposal>()
  for at, row in rows {
    invariant proposals.size == at and every saved: Agenda {
      if list_proposals(rows, saved.proposals, 0) { are_outlines(proposals, saved.proposals[..at]) }
    }

    if row.number != at + 1 { return none }
    proposals.push(Proposal {
      title: row.title,
      mover: row.mover,
      ancestors: if row.parent is some(parent) {
        proposals[parent - 1].ancestors + [parent]
      } else {
        []
      },
      changes: Map(),
      depends_on: row.depends_on,
      conflicts_with: row.conflicts_with,
    })
  }

  proposals
}

fn change_rows(meeting_id: Int, proposals: [Proposal], from: Size) -> List<ChangeRow> {
  require from <= proposals.size
  claim list_changes(result, proposals, from)

  var rows = List<ChangeRow>()
  for at in from..proposals.size {
    rows.append(clauses.written(proposals[at].changes)
      .map(change => ChangeRow { meeting_id, proposal: at + 1, change }))
  }

  rows
}

fn with_changes(outlines: [Proposal], rows: [ChangeRow]) -> List<Proposal> {
  claim every saved: List<Proposal> {
    if are_outlines(outlines, saved) and list_changes(rows, saved, 0) { result == saved }
  }

  var proposals = copy outlines
  for done, row in rows {
    invariant proposals.size == outlines.size
      and every at, proposal in proposals { same_but_for_changes(proposal, outlines[at]) }
    invariant every it in rows[..done] {
      it.proposal <= proposals.size and proposals[it.proposal - 1].changes.has(it.change.clause)
    }

    invariant every at, proposal in proposals {
      every clause, change in proposal.changes {
        outlines[at].changes.has(clause) or any it in rows {
          it.proposal == at + 1 and it.change.clause == clause and clauses.spells(it.change, change)
        }
      }
    }

    proposals[row.proposal - 1].changes[row.change.clause] = row.change.change()
  }

  proposals
}

// ## Votes, withdrawals and falls

fn minute_rows(meeting_id: Int, minutes: [Minute], from: Size) -> List<MinuteRow> {
  claim list_minutes(result, minutes, from)

  List.filled_by(minutes.size - from, at => {
    minute = minutes[from + at]
    MinuteRow {
      meeting_id,
      step: from + at + 1,
      recorded_by: minute.recorded_by,
      at: minute.at,
      in_favor: minute.tally?.in_favor,
      against: minute.tally?.against,
      abstained: minute.tally?.abstained,
    }
  })
}

fn minutes_of(rows: [MinuteRow]) -> List<Minute>? {
  claim every saved: List<Minute> {
    if list_minutes(rows, saved, 0) { result == saved }
  }

  if any at, row in rows { row.step != at + 1 } { return none }
  rows.map(row => Minute { recorded_by: row.recorded_by, at: row.at, tally: row.tally() })
}

fn MinuteRow.tally(self) -> Tally? {
  Tally { in_favor: try @in_favor, against: try @against, abstained: try @abstained }
}

fn fate_rows(meeting_id: Int, fates: [Fate?], after_step: Size) -> List<FateRow> {
  claim list_fates(result, fates, after_step)

  var rows = List<FateRow>()
  for at, fate in fates {
    if fate is some(it) and it.step > after_step { rows.push(FateRow.of(meeting_id, at + 1, it)) }
  }

  rows
}

// Returns those that stand.
fn fates_of(rows: [FateRow], count: Size, annulled: Annulled) -> List<Fate?>? {
  claim every saved: Proceedings {
    if saved.agenda.fates.size == count
        and saved.annulled == annulled
        and list_every_fate(rows, saved) {
      result == saved.agenda.fates
    }
  }

  var fates = List.filled<Fate?>(count, none)
  for done, row in rows {
    invariant every it in rows[..done] {
      annulled.has(it.step) or fate_of(fates, it.proposal) is not none
    }

    invariant every saved: Proceedings {
      if saved.agenda.fates.size == count
          and saved.annulled == annulled
          and list_every_fate(rows, saved) {
        every at, fate in fates { fate is none or fate == saved.agenda.fates[at] }
      }
    }

    if not annulled.has(row.step) { fates[row.proposal - 1] = try row.fate() }
  }

  prove every saved: Proceedings {
    if saved.agenda.fates.size == count
        and saved.annulled == annulled
        and list_every_fate(rows, saved) {
      every at, fate in saved.agenda.fates { fate is none or fates[at] is not none }
    }
  } by {
    prove every at, fate in saved.agenda.fates {
      if fate is some(it) {
        not saved.annulled.has(it.step) and recorded(saved, it.step, at + 1) == fate
      }
    }
  }

  fates
}

fn FateRow.of(meeting_id: Int, proposal: Number, fate: Fate) -> FateRow {
  var row = FateRow {
    meeting_id,
    proposal,
    step: fate.step,
    status: fate.outcome.status(),
    spared: fate.spared,
  }

  :fell(cause) = fate.outcome else return row
  row.because = cause.because
  match cause.link {
    :amends => {}
    :depends_on(needed) => row.needed = needed
    :conflicts(conflict) => {
      row.own = conflict.own
      row.rival = conflict.rival
      row.clause = conflict.clause
    }
  }

  row
}

fn FateRow.fate(self) -> Fate? {
  Fate { step: @step, outcome: try @outcome(), spared: @spared }
}

fn FateRow.outcome(self) -> Outcome? {
  match @status {
    :open => none
    :carried => :carried
    :rejected => :rejected
    :withdrawn => :withdrawn
    :fell => :fell(Cause { because: try @because, link: @link() })
  }
}

fn FateRow.link(self) -> Link {
  if @needed is some(needed) { return :depends_on(needed) }
  if @own is some(own) and @rival is some(rival) {
    return :conflicts(Conflict { own, rival, clause: @clause })
  }

  :amends
}

// ## Annulments

fn annulment_rows(meeting_id: Int, annulled: Annulled, saved: Annulled) -> List<AnnulmentRow> {
  claim list_annulments(result, annulled, saved.keys())

  annulled.keys().filter(step => not saved.has(step)).map(step => {
    it = annulled[step].annulment
    AnnulmentRow { meeting_id, step, reason: it.reason, recorded_by: it.recorded_by, at: it.at }
  })
}

// They have no fates yet.
fn annulments_of(rows: [AnnulmentRow]) -> Annulled {
  claim every saved: Annulled {
    if list_annulments(rows, saved, []) { are_bare(result, saved) }
  }

  Map.of(rows, row => {
    annulment = Annulment { reason: row.reason, recorded_by: row.recorded_by, at: row.at }
    (row.step, AnnulledStep { annulment, fates: Map() })
  })
}

fn with_fates(bare: Annulled, rows: [FateRow]) -> Annulled? {
  claim every saved: Proceedings {
    if are_bare(bare, saved.annulled) and list_every_fate(rows, saved) { result == saved.annulled }
  }

  var annulled = copy bare
  for done, row in rows {
    invariant every step: Int { annulled.get(step)?.annulment == bare.get(step)?.annulment }
    invariant every seen in rows[..done] {
      if annulled.get(seen.step) is some(it) { it.fates.has(seen.proposal) }
    }

    invariant every saved: Proceedings {
      if are_bare(bare, saved.annulled) and list_every_fate(rows, saved) {
        every step, it in annulled {
          every number, fate in it.fates { recorded(saved, step, number) == fate }
        }
      }
    }

    if edit annulled.get(row.step) is some(it) { it.fates[row.proposal] = try row.fate() }
  }

  prove every saved: Proceedings {
    if are_bare(bare, saved.annulled) and list_every_fate(rows, saved) {
      every step, it in annulled {
        every number: Number { it.fates.get(number) == recorded(saved, step, number) }
      }
    }
  }

  annulled
}
