// Submitting, reading and withdrawing proposals.
import tasks
import server/scenarios { anonymous, kill, start }
import ../main { with_server }
import ./helpers {
  add_account, add_trees, amend, clerk, fallen, motions, park, refusal, remove_dogs, replacing,
  start_meeting, statuses, withdraw,
}

with main

// ## Submitting

test "a member's motion is saved, with its clauses numbered" {
  with_server(() => {
    ann = start_meeting([park])
    expect ann.post(motions, `{"title":"A bus","clauses":["Run a bus."],"depends_on":[1]}`).status()
      == 201
    kill()
    start([])
    listed = clerk().get("/meetings/1/proposals")
    expect listed.json_at("proposals.0.changes.2")
      == `{"action":"add","clause":"3","text":"Allow dogs."}`
    expect listed.text_at("proposals.1.mover") == "Ann"
      and listed.json_at("proposals.1.depends_on") == "[1]"
  })
}

test "only members and the chair submit, and only those with an account read what's submitted" {
  with_server(() => {
    ann = start_meeting([park])
    expect add_account("Cy", "chair").post(motions, park).int_at("number") == 2
    expect clerk().post(motions, park).status() == 403
    expect anonymous().post(motions, park).status() == 401
    expect anonymous().get("/meetings/1/proposals").status() == 401
    expect ann.post("/meetings/2/motions", park).status() == 404
    expect ann.post(motions, `{"title":"Nothing","clauses":[]}`).status() == 400
  })
}

test "motions that are submitted at once each get a number of their own" {
  with_server(() => {
    members = [start_meeting([park]), add_account("Bo"), add_account("Di")]
    numbers = tasks.map_index(3, at => members[at].post(motions, park).int_at("number"))
    expect numbers.sorted() == [2, 3, 4]
  })
}

test "an amendment can be amended in turn" {
  with_server(() => {
    ann = start_meeting([park])
    expect amend(ann, 1, "{remove_dogs},{add_trees}").int_at("number") == 2
    expect amend(ann, 2, replacing("2A", "Plant oaks.")).int_at("number") == 3
    listed = ann.get("/meetings/1/proposals")
    expect listed.json_at("proposals.1.changes") == "[{add_trees},{remove_dogs}]"
    expect listed.int_at("proposals.2.amends") == 2
  })
}

test "a malformed amendment is refused" {
  with_server(() => {
    ann = start_meeting([park])
    for changes in [
      "",
      "{remove_dogs},{remove_dogs}",
      `{"action":"remove","clause":"3","text":"No dogs."}`,
      `{"action":"replace","clause":"3"}`,
      replacing("3", " "),
      replacing("3", "No\u{0}dogs."),
      replacing("03", "No dogs."),
    ] {
      expect amend(ann, 1, changes).status() == 400
    }

    for number in [0, 2] { expect amend(ann, number, remove_dogs).status() == 404 }
    expect ann.get("/meetings/1/proposals").int_at("proposals.size") == 1
  })
}

test "a refusal says which clause or link is at fault" {
  with_server(() => {
    ann = start_meeting([park])
    _ = amend(ann, 1, add_trees)
    _ = ann.post(motions, `{"title":"A bus","clauses":["Run a bus."],"depends_on":[1]}`)
    missing = amend(ann, 1, replacing("2A", "Plant oaks."))
    expect refusal(missing) == "409 clause_missing" and missing.text_at("field") == "clause 2A"
    expect refusal(amend(ann, 2, add_trees)) == "409 clause_exists"
    expect refusal(amend(ann, 1, add_trees)) == "409 clause_taken"
    expect refusal(amend(ann, 1, remove_dogs, depends_on: [4])) == "400 unknown_proposal"
    expect refusal(amend(ann, 1, remove_dogs, depends_on: [3])) == "409 circular_dependency"
    expect refusal(amend(ann, 1, remove_dogs, conflicts_with: [1])) == "409 conflicts_with_parent"
    expect refusal(amend(ann, 1, remove_dogs, depends_on: [2], conflicts_with: [2]))
      == "409 depends_on_rival"
  })
}

// ## Withdrawing

test "a withdrawal is saved, and says what fell by it" {
  with_server(() => {
    ann = start_meeting([park])
    _ = amend(ann, 1, add_trees)
    _ = amend(ann, 2, replacing("2A", "Plant oaks."))
    _ = amend(ann, 1, remove_dogs, depends_on: [3])
    step = withdraw(ann, 2)
    expect step.text_at("result") == "withdrawn" and step.text_at("recorded_by") == "Ann"
    expect step.text_at("fell.0.reason") == "It amends proposal 2, which was withdrawn."
    expect step.text_at("fell.1.reason") == "It depends on proposal 3, which fell."
    expect statuses() == "open withdrawn fell fell"

    expect refusal(withdraw(ann, 3)) == "409 settled"
    expect refusal(amend(ann, 2, remove_dogs)) == "409 settled"
    expect refusal(amend(ann, 1, remove_dogs, depends_on: [4])) == "409 dependency_lost"
  })
}

test "only its mover or a clerk withdraws a proposal" {
  with_server(() => {
    _ = start_meeting([park])
    expect withdraw(add_account("Bo"), 1).status() == 403
    expect withdraw(add_account("Cy", "chair"), 1).status() == 403
    expect withdraw(anonymous(), 1).status() == 401
    expect withdraw(clerk(), 2).status() == 404
    expect withdraw(clerk(), 1).text_at("recorded_by") == "admin"
  })
}

test "an amendment that races its parent's withdrawal either falls or is refused" {
  with_server(() => {
    (ann, bo) = (start_meeting([park]), add_account("Bo"))
    replies = simulate(only: [], () => tasks.map_index(2, at => {
      if at == 0 { amend(bo, 1, add_trees) } else { withdraw(ann, 1) }
    }))

    expect (replies[0].status(), statuses()) is (201, "withdrawn fell") | (409, "withdrawn")
  })
}

test "a proposal shows its wording while it's open, and its chain once it has fallen" {
  with_server(() => {
    ann = start_meeting([park])
    _ = amend(ann, 1, add_trees)
    _ = amend(ann, 1, remove_dogs, depends_on: [2])
    _ = amend(ann, 3, replacing("1", "Build a wood."))
    open = ann.get("/meetings/1/proposals/4")
    expect open.int_at("text.size") == 2 and open.text_at("text.0.text") == "Build a wood."
    expect ann.get("/meetings/1/proposals/5").status() == 404
    expect anonymous().get("/meetings/1/proposals/4").status() == 401

    _ = withdraw(ann, 2)
    fallen = ann.get("/meetings/1/proposals/4")
    expect fallen.int_at("chain.size") == 2 and not fallen.contains("Open it at dawn.")
    expect (fallen.int_at("chain.0.because"), fallen.int_at("chain.1.because")) == (3, 2)
    expect fallen.int_at("step.proposal") == 2 and fallen.text_at("step.result") == "withdrawn"
  })
}
