// The server starts on a database that an older build left, and migrates it.
import sql
import server/scenarios { anonymous }
import ../access
import ../main { with_older_database }
import ./helpers {
  add_account, add_trees, annul, clerk, final_words, history, is_built_on, mark, motions, order,
  put, question, replacing, statuses, steps, tamper, vote, vote_again, with_token, withheld_motions,
}

with main

// In each of two meetings, 4 restores the date and takes out the cafe, and is carried into 2. Then
// 2 is carried, and brings down 3 and 5. Only the first meeting's motion has been carried since.
const older_record: List<Sql> = [
  "insert into meeting (title, amendment_order) values ('March', 'as_submitted'), ('May', 'as_submitted')",
  """
    insert into proposal
    select id, number, parent, 'A proposal', 1, array[]::bigint[], array[]::bigint[]
    from meeting, (values (1, null), (2, 1), (3, 1), (4, 2), (5, 1), (6, 2)) row (number, parent)
    """,
  """
    insert into clause_change select id, row.* from meeting, (values
      (1, '1', 'add', 'Build a park.'), (1, '2', 'add', 'Spend 100.'), (1, '3', 'add', 'Open in May.'),
      (2, '1', 'replace', 'Build a park.'), (2, '2', 'replace', 'Spend 80.'),
      (2, '2A', 'add', 'Add a cafe.'), (2, '3', 'replace', 'Open in June.'),
      (3, '3', 'replace', 'Open in July.'),
      (4, '2A', 'remove', null), (4, '3', 'replace', 'Open in May.'),
      (5, '1', 'replace', 'Build a pool.'), (5, '2', 'replace', 'Spend 120.'),
      (6, '2', 'replace', 'Spend 100.')) row
    """,
  "insert into minute select id, step, 1, now() from meeting, generate_series(1, 5 - id) step",
  """
    insert into fate (meeting_id, proposal, step, status, because, own, rival)
    select id, row.* from meeting, (values
      (4, 1, 'carried', null, null, null), (6, 2, 'rejected', null, null, null),
      (2, 3, 'carried', null, null, null), (3, 3, 'fell', 2, 3, 2), (5, 3, 'fell', 2, 5, 2),
      (1, 4, 'carried', null, null, null)) row (proposal, step)
    where step <= 5 - id
    """,
]

test "a token that an older build issued to the first clerk is revoked, and the others are kept" {
  issued: List<Sql> = [
    "insert into account (name, role) values ('Di', 'clerk')",
    "update account set token_hash = sha256(('the old token of ' || name)::bytea)",
  ]
  with_older_database(issued, before: :admin_has_no_stored_token, () => {
    expect with_token("old admin", "the old token of admin").get("/accounts").status() == 401
    expect with_token("Di", "the old token of Di").get("/accounts").status() == 200
    expect not tamper("update account set token_hash = 'x' where id = 1")
  })
}

test "a question that an older build put is at its first putting, and only in its own meeting" {
  stored: List<Sql> = [
    "insert into meeting (title, amendment_order) values ('March', 'by_clause'), ('May', 'by_clause')",
    "insert into proposal select id, 1, null, 'The park', 1, array[]::bigint[], array[]::bigint[] from meeting",
    "insert into clause_change select id, 1, '1', 'add', 'Build a park.' from meeting",
    "update meeting set question = 1",
  ]
  with_older_database(stored, before: :create_taken_back, () => {
    expect clerk().get(question).int_at("putting") == 1
    _ = clerk().delete(question)
    expect put(clerk(), 1).int_at("putting") == 2
    expect clerk().get("/meetings/2/question").int_at("putting") == 1
  })
}

test "an older build's results, falls and words stand, and the clauses that it left alone are free" {
  with_older_database(older_record, before: :add_spared, () => {
    expect statuses() == "carried carried fell carried fell rejected"
    expect final_words() == ["Build a park.", "Spend 80.", "Open in May."]
    for at, clause in ["3", "1"] {
      expect anonymous().get("{motions}/1").text_at("history.2.fell.{at}.reason")
        == "It changes clause {clause}, as does proposal 2, which was carried."
    }

    ann = add_account("Ann")
    for (change, status) in [
      (replacing("1", "Build a lido."), 201),
      (replacing("2", "Spend 90."), 409),
      (add_trees, 201),
      (replacing("3", "Open in July."), 201),
    ] {
      body = `{"title":"Again","changes":[` + change + "]}"
      expect ann.post("/meetings/2/proposals/1/amendments", body).status() == status
    }

    expect not tamper("update {access.fates()} set spared = array[]::text[]")
  })
}

test "an older build's steps can be annulled, and only in their own meeting" {
  with_older_database(older_record, before: :add_spared, () => {
    (ours, theirs) = (clerk().get(steps), clerk().get("/meetings/2/steps"))
    expect is_built_on(annul(3), 4) and annul(4).status() == 201
    expect annul(3).json_at("fell") == ours.json_at("steps.2.fell")
    expect statuses() == "open open open carried open rejected" and order() == [2, 3, 5, 1]
    expect theirs.int_at("steps.size") == 3 and clerk().get("/meetings/2/steps").body == theirs.body

    // This time, 3 doesn't fall over the date that 4 had restored.
    vote_again(2, "carried")
    _ = vote(3, "carried")
    vote_again(1, "carried")
    expect final_words() == ["Build a park.", "Spend 80.", "Open in July."]
  })
}

test "an older build's meetings open with no marks, and a mark stays in its own meeting" {
  stored: List<Sql> = [
    "insert into meeting (title, amendment_order) values ('March', 'by_clause'), ('May', 'by_clause')",
    "insert into proposal select id, 1, null, 'Insult', 1, array[]::bigint[], array[]::bigint[] from meeting",
    "insert into clause_change select id, 1, '1', 'add', 'Rude words.' from meeting",
    "insert into minute select id, 1, 1, now() from meeting",
    "insert into fate (meeting_id, proposal, step, status) select id, 1, 1, 'withdrawn' from meeting",
  ]
  with_older_database(stored, before: :add_marked, () => {
    expect withheld_motions() == "[]" and anonymous().get("{motions}/1").contains("Rude words.")
    expect mark(1, :motions).status() == 204 and withheld_motions() == "[1]"
    expect anonymous().get("/meetings/2/motions/1").contains("Rude words.")
    expect clerk().put("/meetings/3/motions/1/withholding", "").status() == 404
  })
}

test "a carried motion that an older build withheld is public again" {
  stored: List<Sql> = [
    "insert into meeting (title, amendment_order, marked) values ('March', 'by_clause', array[1])",
    "insert into proposal values (1, 1, null, 'Park', 1, array[]::bigint[], array[]::bigint[])",
    "insert into clause_change values (1, 1, '1', 'add', 'Build a park.')",
    "insert into minute select 1, step, 1, now() from generate_series(1, 2) step",
    "insert into fate (meeting_id, proposal, step, status) values (1, 1, 1, 'carried')",
    "insert into annulment values (1, 1, 'Misheard.', 1, now())",
    "insert into fate (meeting_id, proposal, step, status) values (1, 1, 2, 'withdrawn')",
  ]
  with_older_database(stored, before: :mark_amendments, () => {
    expect withheld_motions() == "[]" and history(1) == [1, 2]
  })
}
