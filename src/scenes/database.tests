// What happens when another program writes to the database.
import ../access
import ../main { with_server }
import ./helpers { clerk, motions, park, put, record, start_meeting, statuses, tamper, vote }

with main

fn slip_in_result(proposal: Int, step: Int) -> Bool {
  tamper("""
    insert into {access.fates()} (meeting_id, proposal, step, status)
    values (1, {proposal}, {step}, 'rejected')
    """)
}

fn slip_in_clause(clause: Str) -> Bool {
  tamper("""
    insert into {access.changes()} (meeting_id, proposal, clause, action, text)
    values (1, 1, {clause}, 'add', 'Charge a fee.')
    """)
}

test "the database refuses to rewrite the record" {
  with_server(() => {
    _ = start_meeting([park])
    _ = vote(1, "carried")
    expect tamper("update {access.meetings()} set title = 'April'")
    expect not tamper("update {access.proposals()} set title = 'The pool'")
    expect not tamper("update {access.changes()} set text = 'Build a pool.'")
    expect not tamper("delete from {access.changes()}")
    expect not tamper("update {access.minutes()} set in_favor = 9")
    expect not tamper("update {access.fates()} set status = 'rejected'")
    expect not tamper("delete from {access.fates()}")
  })
}

test "the database keeps each annulment, and allows a proposal one result that stands" {
  with_server(() => {
    _ = start_meeting([park]).post(motions, park)
    _ = vote(1, "carried")
    expect tamper(
      "insert into {access.minutes()} (meeting_id, step, recorded_by, at) values (1, 2, 1, now())"
    )
    expect not slip_in_result(1, step: 1) and not slip_in_result(1, step: 2)
    expect tamper("""
      insert into {access.annulments()} (meeting_id, step, reason, recorded_by, at)
      values (1, 1, 'Misheard.', 1, now())
      """)
    expect not slip_in_result(2, step: 1) and slip_in_result(1, step: 2)
    expect statuses() == "rejected open"
    expect not tamper("update {access.annulments()} set reason = 'None.'")
    expect not tamper("delete from {access.annulments()}")
  })
}

test "the database refuses a new clause for a proposal that has been put, or settled" {
  with_server(() => {
    _ = start_meeting([park])
    expect slip_in_clause("4")
    _ = put(clerk(), 1)
    expect not slip_in_clause("5")
    _ = record(clerk(), 1, "carried")
    expect not slip_in_clause("6")
  })
}

test "a meeting whose rows break a rule is an error, and not a wrong answer" {
  with_server(() => {
    ann = start_meeting([park])
    _ = vote(1, "carried")
    expect tamper("""
      insert into {access.proposals()} (meeting_id, number, parent, title, mover, depends_on, conflicts_with)
      values (1, 2, 1, 'Too late', 2, array[]::bigint[], array[]::bigint[])
      """)
    expect ann.get("/meetings/1/order").status() == 500
  })
}

test "a meeting whose saved question is already settled is an error" {
  with_server(() => {
    ann = start_meeting([park])
    _ = vote(1, "carried")
    expect tamper("update {access.meetings()} set question = 1")
    expect ann.get("/meetings/1/order").status() == 500
  })
}
