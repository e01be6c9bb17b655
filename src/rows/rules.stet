// What it means for rows to be a meeting's record. These call none of the code that they judge.
part of rows

spec fn are_record_of(rows: Rows, proceedings: Proceedings) -> Bool {
  list_proposals(rows.proposals, proceedings.agenda.proposals, 0)
    and list_changes(rows.changes, proceedings.agenda.proposals, 0)
    and list_minutes(rows.minutes, proceedings.minutes, 0)
    and list_every_fate(rows.fates, proceedings)
    and list_annulments(rows.annulments, proceedings.annulled, [])
}

spec fn is_union(all: Rows, saved: Rows, added: Rows) -> Bool {
  all.proposals == saved.proposals + added.proposals
    and all.minutes == saved.minutes + added.minutes
    and is_permutation(all.changes, saved.changes + added.changes)
    and is_permutation(all.fates, saved.fates + added.fates)
    and is_permutation(all.annulments, saved.annulments + added.annulments)
}

// Each of these four leaves out the first `skipped` proposals or steps.
spec fn list_proposals(rows: [ProposalRow], proposals: [Proposal], skipped: Size) -> Bool {
  skipped + rows.size == proposals.size and every at, row in rows {
    row.number == skipped + at + 1 and is_proposal(row, proposals[skipped + at])
  }
}

spec fn list_changes(rows: [ChangeRow], proposals: [Proposal], skipped: Size) -> Bool {
  (every row in rows {
    skipped < row.proposal <= proposals.size
      and proposals[row.proposal - 1].changes.get(row.change.clause) is some(change)
      and clauses.spells(row.change, change)
  })
    and every at, proposal in proposals {
      every clause, _ in proposal.changes {
        at < skipped or any row in rows { row.proposal == at + 1 and row.change.clause == clause }
      }
    }
}

spec fn list_minutes(rows: [MinuteRow], minutes: [Minute], skipped: Size) -> Bool {
  skipped + rows.size == minutes.size and every at, row in rows {
    row.step == skipped + at + 1 and is_minute(row, minutes[skipped + at])
  }
}

spec fn list_fates(rows: [FateRow], fates: [Fate?], skipped: Size) -> Bool {
  (every row in rows {
    fate_of(fates, row.proposal) is some(fate) and fate.step > skipped and is_fate(row, fate)
  })
    and every at, fate in fates {
      if fate is some(it) and it.step > skipped {
        any row in rows { row.proposal == at + 1 }
      }
    }
}

// They have what each step settled, whether or not it stands.
spec fn list_every_fate(rows: [FateRow], proceedings: Proceedings) -> Bool {
  (every row in rows {
    recorded(proceedings, row.step, row.proposal) is some(fate) and is_fate(row, fate)
  })
    and every step in 1..proceedings.agenda.steps + 1 {
      every number: Number {
        recorded(proceedings, step, number) is none
          or any row in rows { row.step == step and row.proposal == number }
      }
    }
}

spec fn list_annulments(rows: [AnnulmentRow], annulled: Annulled, skipped: [Int]) -> Bool {
  (every row in rows {
    annulled.get(row.step) is some(it) and is_annulment(row, it.annulment)
  })
    and every step, _ in annulled {
      skipped.has(step) or any row in rows { row.step == step }
    }
}

spec fn is_annulment(row: AnnulmentRow, annulment: Annulment) -> Bool {
  row.reason == annulment.reason
    and row.recorded_by == annulment.recorded_by
    and row.at == annulment.at
}

spec fn is_proposal(row: ProposalRow, proposal: Proposal) -> Bool {
  row.parent == proposal.ancestors.last()
    and row.title == proposal.title
    and row.mover == proposal.mover
    and row.depends_on == proposal.depends_on
    and row.conflicts_with == proposal.conflicts_with
}

spec fn is_minute(row: MinuteRow, minute: Minute) -> Bool {
  row.recorded_by == minute.recorded_by
    and row.at == minute.at
    and row.in_favor == minute.tally?.in_favor
    and row.against == minute.tally?.against
    and row.abstained == minute.tally?.abstained
}

spec fn is_fate(row: FateRow, fate: Fate) -> Bool {
  row.step == fate.step and row.spared == fate.spared and match fate.outcome {
    :carried => row.status is :carried
    :rejected => row.status is :rejected
    :withdrawn => row.status is :withdrawn
    :fell(cause) => row.status is :fell and row.because == cause.because and match cause.link {
      :amends => row.needed is none and row.own is none
      :depends_on(needed) => row.needed == needed
      :conflicts(conflict) => row.needed is none
        and row.own == conflict.own
        and row.rival == conflict.rival
        and row.clause == conflict.clause
    }
  }
}

// They're the proposals, with their changes left out.
spec fn are_outlines(outlines: [Proposal], proposals: [Proposal]) -> Bool {
  outlines.size == proposals.size and every at, outline in outlines {
    outline.changes.is_empty() and same_but_for_changes(outline, proposals[at])
  }
}

spec fn same_but_for_changes(a: Proposal, b: Proposal) -> Bool {
  identical(a, Proposal { ..b, changes: a.changes })
}

// They're the annulled steps, with their fates left out.
spec fn are_bare(bare: Annulled, annulled: Annulled) -> Bool {
  (every step: Int { bare.get(step)?.annulment == annulled.get(step)?.annulment })
    and every _, it in bare { it.fates.is_empty() }
}
