// Recording results, and what falls by them.
import tasks
import server/scenarios { anonymous }
import ../main { with_server }
import ./helpers {
  add_account, add_trees, amend, budget, clerk, fallen, final_words, motions, move, order, park,
  put, question, record, refusal, remove_dogs, replacing, start_meeting, statuses, steps, vote,
  withdraw,
}

with main

fn spend_80_in_june() -> Text {
  replacing("2", "Spend 80.") + "," + replacing("3", "Open in June.")
}

test "a carried amendment is worked into the next question" {
  with_server(() => {
    ann = start_meeting([park])
    _ = amend(ann, 1, add_trees)
    _ = amend(ann, 2, replacing("2A", "Plant oaks."))
    _ = vote(3, "carried")
    expect ann.get(question).json_at("changes")
      == `[{"clause":"2A","before":null,"after":"Plant oaks."}]`
    _ = vote(2, "rejected")
    expect ann.get(question).int_at("proposal.number") == 1
      and not ann.get(question).contains("oaks")
  })
}

test "the clerk is told which proposals fall after each result, and why" {
  with_server(() => {
    ann = start_meeting([park])
    _ = amend(ann, 1, add_trees)
    _ = amend(ann, 2, remove_dogs)
    _ = amend(ann, 1, replacing("3", "Allow cats."))
    _ = amend(ann, 1, replacing("1", "Build a lawn."), conflicts_with: [2])
    _ = ann.post(motions, `{"title":"Signs","clauses":["Put up signs."],"depends_on":[3]}`)
    expect vote(3, "carried").json_at("fell") == "[]"

    step = vote(2, "carried")
    expect step.text_at("fell.0.reason")
      == "It changes clause 3, as does proposal 3, which was carried as part of proposal 2."
    expect step.text_at("fell.1.reason") == "It conflicts with proposal 2, which was carried."
    expect refusal(amend(ann, 1, replacing("2A", "Plant elms."))) == "409 rival_carried"
    expect vote(1, "rejected").json_at("fell")
      == `[{"proposal":6,"title":"Signs","because":1,"reason":"It depends on proposal 3, which was lost when proposal 1 was rejected."}]`
    expect statuses() == "rejected carried carried fell fell fell"
  })
}

test "only a clerk records a result, and only for the question that's put" {
  with_server(() => {
    (ann, chair) = (start_meeting([park]), add_account("Cy", "chair"))
    _ = amend(ann, 1, add_trees)
    expect refusal(record(clerk(), 2, "carried")) == "409 not_put"
    _ = put(chair, 2)
    for client in [ann, chair] { expect record(client, 2, "carried").status() == 403 }
    for number in [1, 3] {
      expect refusal(record(clerk(), number, "carried")) == "409 not_put"
    }

    expect record(clerk(), 2, "fell").status() == 400
    expect record(clerk(), 2, "carried", `,"tally":{"in_favor":4,"against":5}`).status() == 400
    expect record(clerk(), 2, "rejected", `,"tally":{"in_favor":-1,"against":5}`).status() == 400
    expect record(clerk(), 2, "carried", `,"tally":{"in_favor":5,"against":5}`).json_at("tally")
      == `{"in_favor":5,"against":5,"abstained":0}`
  })
}

test "when two clerks record different results at once, only one counts" {
  with_server(() => {
    _ = start_meeting([park])
    (clerks, results) = ([clerk(), add_account("Di", "clerk")], ["carried", "rejected"])
    _ = put(clerk(), 1)
    codes = simulate(
      only: [],
      () => tasks.map_index(2, at => record(clerks[at], 1, results[at]).status()),
    )
    expect (codes[0], codes[1], statuses()) is (201, 409, "carried") | (409, 201, "rejected")
  })
}

test "whatever fails, a vote is saved whole, and its retry gets the same answer" {
  set_time_limit(120s)
  with_server(() => {
    ann = start_meeting([park])
    for text in ["Allow cats.", "Allow birds."] { _ = amend(ann, 1, replacing("3", text)) }
    _ = put(clerk(), 2)
    keyed = clerk().with_header("idempotency-key", "vote on 2")
    _ = simulate(() => record(keyed, 2, "carried"))
    expect statuses() is "open open open" | "open carried fell"

    retried = record(keyed, 2, "carried")
    expect retried.int_at("step") == 1 and retried.int_at("fell.0.proposal") == 3
    expect statuses() == "open carried fell"
  })
}

test "any account can list the steps, in order and as they were answered" {
  with_server(() => {
    ann = start_meeting([park])
    expect ann.get(steps).json_at("steps") == "[]"
    for text in ["Allow cats.", "Allow birds."] { _ = amend(ann, 1, replacing("3", text)) }
    (first, second) = (vote(2, "carried"), withdraw(ann, 1))
    for client in [ann, add_account("Cy", "chair"), clerk()] {
      expect client.get(steps).json_at("steps") == "[{first.body},{second.body}]"
    }

    expect anonymous().get(steps).status() == 401 and ann.get("/meetings/2/steps").status() == 404
  })
}

// ## Clauses that a carried amendment leaves as they were

test "a carried amendment brings nothing down over a clause whose words were restored" {
  with_server(() => {
    ann = start_meeting([budget])
    _ = amend(ann, 1, spend_80_in_june())
    _ = amend(ann, 1, replacing("3", "Open in July."))
    _ = amend(ann, 2, replacing("3", "Open in May."))
    _ = amend(ann, 1, replacing("2", "Spend 120."))
    _ = vote(4, "carried")
    asked = ann.get(question)
    expect asked.json_at("changes") == `[{"clause":"2","before":"Spend 100.","after":"Spend 80."}]`
    expect asked.json_at("falls_if_carried") == "[5]"
    expect fallen(vote(2, "carried")) == [5]
    for number in [3, 1] { _ = vote(number, "carried") }
    expect final_words() == ["Build a park.", "Spend 80.", "Open in July."]
  })
}

test "an amendment that comes to nothing keeps its declared conflicts, and frees its clause's number" {
  with_server(() => {
    ann = start_meeting([budget])
    _ = amend(ann, 1, `{"action":"add","clause":"2A","text":"Add a cafe."}`)
    _ = amend(ann, 2, `{"action":"remove","clause":"2A"}`)
    _ = amend(ann, 1, replacing("1", "Build a pool."), conflicts_with: [2])
    _ = vote(3, "carried")
    expect fallen(vote(2, "carried")) == [4]
    expect amend(ann, 1, `{"action":"add","clause":"2A","text":"Add a kiosk."}`).status() == 201
  })
}

test "a dependency is met by an amendment that was carried but altered nothing" {
  with_server(() => {
    ann = start_meeting([budget])
    _ = amend(ann, 1, replacing("2", "Spend 80."))
    _ = amend(ann, 2, replacing("2", "Spend 100."))
    _ = move(ann, "Hire a keeper.", depends_on: [2])
    for number in [3, 2, 1] { expect fallen(vote(number, "carried")) == [] }
    expect order() == [4]
    motion = anonymous().get("{motions}/1")
    expect motion.json_at("took_effect") == "[1,2,3]"
    expect motion.json_at("final_text.1") == `{"number":"2","text":"Spend 100.","source":1}`
  })
}

test "a new amendment is only refused over a clause that a carried one altered" {
  with_server(() => {
    ann = start_meeting([budget])
    _ = amend(ann, 1, replacing("1", "Build a pool."))
    _ = amend(ann, 2, replacing("3", "Open in May."))
    for number in [3, 2] { _ = vote(number, "carried") }
    needs: List<Int> = if each(true, false) { [3] } else { [] }
    expect amend(ann, 1, replacing("3", "Open in July."), depends_on: needs).status() == 201
    expect refusal(amend(ann, 1, replacing("1", "Build a lido."))) == "409 rival_carried"
  })
}

test "an open amendment counts as changing every clause that it names" {
  with_server(() => {
    ann = start_meeting([budget], "latest_first")
    _ = amend(ann, 1, spend_80_in_june())
    _ = amend(ann, 2, replacing("3", "Open in May."))
    _ = vote(3, "carried")
    _ = amend(ann, 1, replacing("3", "Open in July."))
    expect order() == [4, 2, 1]
    expect fallen(vote(4, "carried")) == [2]
  })
}

test "a fall's reason names a clause that was altered, even once a later vote has spared that" {
  with_server(() => {
    ann = start_meeting([budget])
    (same, other) = (replacing("1", "Build a park."), replacing("1", "Build a pool."))
    _ = amend(ann, 1, replacing("2", "Spend 80."))
    _ = amend(ann, 2, same + "," + replacing("2", "Spend 100."))
    _ = amend(ann, 2, other + "," + replacing("2", "Spend 90."))
    reason = "It changes clause 2, as does proposal 3, which was carried."
    expect vote(3, "carried").text_at("fell.0.reason") == reason
    _ = vote(2, "carried")
    expect ann.get("/meetings/1/proposals/4").text_at("chain.0.reason") == reason
  })
}
