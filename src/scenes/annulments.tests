// Annulling a vote or a withdrawal.
import tasks
import server/scenarios { anonymous, kill, start }
import server/two_worlds
import ../main { with_server }
import ./helpers {
  add_account, add_trees, amend, annul, budget, choose, clerk, fallen, final_words, history,
  is_built_on, motions, move, order, park, public_paths, put, question, record, record_for, refusal,
  reopened_motions, replacing, start_meeting, statuses, steps, vote, vote_again, withdraw,
}

with main

test "a misheard vote is annulled and taken again, and the business done since stands" {
  with_server(() => {
    (ann, deputy) = (start_meeting([budget]), add_account("Di", "clerk"))
    for text in ["Spend 80.", "Spend 120."] { _ = amend(ann, 1, replacing("2", text)) }
    _ = amend(ann, 1, replacing("3", "Open in June."))
    _ = put(clerk(), 2)
    misheard = record(clerk(), 2, "carried", `,"tally":{"in_favor":5,"against":4}`)
    _ = vote(4, "carried")

    annulled = annul(1, deputy)
    expect annulled.status() == 201 and refusal(annul(1)) == "409 already_annulled"
    note = annulled.json_at("annulled")
    expect note.starts_with(`{"reason":"Misheard.","recorded_by":"Di","at":"`)
    expect annulled.body.replace(",\"annulled\":{note}", "") == misheard.body
    expect order() == [2, 3, 1] and statuses() == "open open open carried"
    reopened = ann.get("/meetings/1/proposals/3")
    expect reopened.json_at("chain") == "[]" and not reopened.contains(`"step"`)

    expect put(clerk(), 2).int_at("putting") == 2
    expect refusal(record(clerk(), 2, "rejected")) == "409 wrong_putting"
    expect record_for(2, 2, "rejected").int_at("step") == 3
    for number in [3, 1] { _ = vote(number, "carried") }
    expect final_words() == ["Build a park.", "Spend 120.", "Open in June."]
    expect anonymous().get("{motions}/1").json_at("took_effect") == "[1,3,4]"
    expect ann.get("/meetings/1/proposals/2").int_at("step.step") == 3

    listed = ann.get(steps)
    expect listed.json_at("steps.0") == annulled.body and listed.body.count(`"annulled"`) == 1
    expect listed.text_at("steps.0.result") == "carried" and listed.int_at("steps.size") == 5
    expect listed.text_at("steps.0.fell.0.reason")
      == "It changes clause 2, as does proposal 2, which was carried."
    expect history(1) == [1, 2, 3, 4, 5]
    expect anonymous().get("{motions}/1").json_at("history") == listed.json_at("steps")
  })
}

test "a motion's vote is annulled before its amendment's, and the rule stays fixed" {
  with_server(() => {
    _ = amend(start_meeting([budget]), 1, replacing("2", "Spend 80."))
    for number in [2, 1] { _ = vote(number, "carried") }
    expect is_built_on(annul(1), 2) and annul(2).status() == 201
    expect anonymous().get("{motions}/1").status() == 404
    expect anonymous().get("/meetings/1").json_at("motions") == "[]" and reopened_motions() == "[1]"
    expect annul(1).status() == 201 and reopened_motions() == "[1]"
    expect refusal(choose(clerk(), "latest_first")) == "409 voting_begun"
    vote_again(2, "rejected")
    vote_again(1, "carried")
    expect final_words() == ["Build a park.", "Spend 100.", "Open in May."]
    expect history(1) == [1, 2, 3, 4] and reopened_motions() == "[]"
  })
}

test "a rejection can't be annulled once a rival has been carried" {
  with_server(() => {
    ann = start_meeting([budget])
    for text in ["Spend 80.", "Spend 120."] { _ = amend(ann, 1, replacing("2", text)) }
    _ = vote(2, "rejected")
    if each(true, false) {
      _ = vote(3, "carried")
      expect is_built_on(annul(1), 2)
    } else {
      _ = vote(3, "rejected")
      expect annul(1).status() == 201 and order() == [2, 1] and statuses() == "open open rejected"
    }
  })
}

test "a vote on a dependent rests on its dependency's, and another motion is left alone" {
  with_server(() => {
    ann = start_meeting([budget])
    _ = (move(ann, "Hire a keeper.", depends_on: [1]), move(ann, "Buy buses."))
    _ = (vote(1, "carried"), vote(2, "rejected"), vote(3, "carried"))
    buses = anonymous().get("{motions}/3")
    expect is_built_on(annul(1), 2)
    for step in [2, 1] { expect annul(step).status() == 201 }
    expect order() == [1, 2]
    expect buses.status() == 200 and anonymous().get("{motions}/3").body == buses.body
  })
}

test "an annulled withdrawal reopens what fell by it, and uses up no putting" {
  with_server(() => {
    ann = start_meeting([budget])
    _ = move(ann, "Hire a keeper.", depends_on: [1])
    expect fallen(withdraw(ann, 1)) == [2]
    expect annul(1).status() == 201 and statuses() == "open open" and reopened_motions() == "[1,2]"
    expect withdraw(ann, 2).int_at("step") == 2 and ann.get(steps).int_at("steps.size") == 2
    expect history(2) == [2] and reopened_motions() == "[1]"
    expect put(clerk(), 1).int_at("putting") == 1
    expect record(clerk(), 1, "carried").int_at("step") == 3
    expect history(2) == [1, 2] and history(1) == [1, 3]
    expect ann.get(steps).text_at("steps.0.fell.0.reason")
      == "It depends on proposal 1, which was withdrawn."
  })
}

test "a reopened amendment counts as changing every clause that it names" {
  with_server(() => {
    ann = start_meeting([budget])
    _ = amend(ann, 1, replacing("1", "Build a pool.") + "," + replacing("3", "Open in May."))
    _ = vote(2, "carried")
    expect amend(ann, 1, replacing("3", "Open in July.")).int_at("number") == 3
    if each(true, false) {
      expect annul(1).status() == 201 and order() == [2, 3, 1]
    } else {
      _ = vote(3, "carried")
      expect is_built_on(annul(1), 2)
    }
  })
}

test "an annulment is refused if votes would wait for each other in a circle" {
  with_server(() => {
    ann = start_meeting([budget])
    for clause in ["1", "2"] { _ = amend(ann, 1, replacing(clause, "Other words.")) }
    _ = amend(ann, 3, replacing("2", "Spend 80."), depends_on: [2])
    expect withdraw(ann, 4).status() == 201 and choose(clerk(), "latest_first").status() == 204
    expect amend(ann, 2, replacing("1", "Build a lido."), depends_on: [3]).status() == 201
    expect refusal(annul(1)) == "409 circular_dependency"
    expect withdraw(ann, 5).int_at("step") == 2
    expect annul(1).status() == 201 and order() == [2, 4, 3, 1]
  })
}

test "only a clerk annuls, with a reason and between votes, and it's saved once" {
  with_server(() => {
    (ann, chair) = (start_meeting([budget]), add_account("Cy", "chair"))
    _ = amend(ann, 1, replacing("1", "Build a pool."))
    _ = vote(2, "carried")
    for client in [ann, chair] { expect annul(1, client).status() == 403 }
    expect annul(1, anonymous()).status() == 401
    for reason in ["", "   ", "\u{a0}\n", "Mis\u{0}heard.", "é".repeat(501)] {
      for step in [1, 2] { expect annul(step, reason: reason).status() == 400 }
    }

    _ = put(chair, 1)
    for step in [-1, 0, 2] { expect annul(step).status() == 404 }
    expect refusal(annul(1)) == "409 vote_in_progress"
    _ = chair.delete(question)

    keyed = clerk().with_header("idempotency-key", "annul 1")
    (first, again) = (annul(1, keyed, "é".repeat(500)), annul(1, keyed, "é".repeat(500)))
    expect (first.status(), again.status()) == (201, 201) and again.body == first.body
    listed = ann.get(steps)
    kill()
    start([])
    expect ann.get(steps).body == listed.body and listed.json_at("steps") == "[{first.body}]"
    expect order() == [2, 1] and put(chair, 2).int_at("putting") == 2
  })
}

test "the public can't tell what a reopened proposal says, even from an annulled step" {
  set_time_limit(120s)
  two_worlds.run(with_server, worlds => {
    ann = start_meeting([park])
    _ = worlds.secretly_either(
      owner: ann,
      outsiders: [anonymous()],
      () => ann.post(motions, `{"title":"A bus","clauses":["Run a bus."],"depends_on":[1]}`),
      () => ann.post(motions, `{"title":"Fees","clauses":["Charge.","Fine."],"depends_on":[1]}`),
    )
    expect fallen(vote(1, "rejected")) == [2] and annul(1).status() == 201
    vote_again(1, "carried")
    worlds.also_get(public_paths)
  })
}

test "when two clerks annul a vote at once, it's annulled once, and uses up one putting" {
  with_server(() => {
    _ = start_meeting([budget])
    _ = vote(1, "carried")
    (clerks, names) = ([clerk(), add_account("Di", "clerk")], ["admin", "Di"])
    replies = simulate(only: [], () => tasks.map_index(2, at => annul(1, clerks[at])))
    winner = if replies[0].status() == 201 { 0 } else { 1 }
    expect refusal(replies[1 - winner]) == "409 already_annulled"
    expect clerk().get(steps).text_at("steps.0.annulled.recorded_by") == names[winner]
    expect put(clerk(), 1).int_at("putting") == 2
  })
}

test "when an annulment races a question or a withdrawal that would rest on it, one goes first" {
  with_server(() => {
    ann = start_meeting([budget])
    _ = amend(ann, 1, add_trees)
    _ = vote(2, "carried")
    puts = each(true, false)
    codes = simulate(only: [], () => tasks.map_index(2, at => {
      if at == 0 { return annul(1).status() }
      if puts { put(clerk(), 1).status() } else { withdraw(ann, 1).status() }
    }))

    if puts {
      expect (codes[0], codes[1], statuses()) is (201, 409, "open open")
        | (409, 200, "open carried")
    } else {
      expect (codes[0], codes[1], statuses()) is (201, 201, "withdrawn fell")
        | (409, 201, "withdrawn carried")
    }
  })
}

test "whatever fails, an annulment is saved whole, and its retry gets the step" {
  set_time_limit(120s)
  with_server(() => {
    ann = start_meeting([budget])
    for text in ["Spend 80.", "Spend 120."] { _ = amend(ann, 1, replacing("2", text)) }
    _ = vote(2, "carried")
    keyed = clerk().with_header("idempotency-key", "annul 1")
    _ = simulate(() => annul(1, keyed))
    expect statuses() is "open carried fell" | "open open open"

    retried = annul(1, keyed)
    expect retried.status() == 201 and ann.get(steps).json_at("steps") == "[{retried.body}]"
    expect statuses() == "open open open" and put(clerk(), 2).int_at("putting") == 2
  })
}

test "a vote that's repeated with its key after an annulment isn't recorded again" {
  with_server(() => {
    _ = start_meeting([budget])
    _ = put(clerk(), 1)
    keyed = clerk().with_header("idempotency-key", "vote on 1")
    first = record(keyed, 1, "carried")
    expect annul(1).status() == 201 and put(clerk(), 1).status() == 200
    expect record(keyed, 1, "carried").body == first.body and statuses() == "open"
  })
}
