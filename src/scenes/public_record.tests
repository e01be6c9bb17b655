// What anyone may read, and what the public can't tell.
import json
import server/scenarios { TestClient, anonymous }
import server/two_worlds
import ../main { with_server }
import ./helpers {
  add_account, add_trees, amend, budget, clerk, final_words, ints_of, motions, park, public_paths,
  put, question, record, remove_dogs, replacing, start_meeting, vote, withdraw,
}

with main

// Motion 1 is carried, and brings down an amendment (3) to motion 2, which stays open.
fn settle_the_park(ann: TestClient) {
  _ = ann.post(motions, `{"title":"A bus","clauses":["Run a bus."]}`)
  _ = amend(ann, 2, add_trees, conflicts_with: [1])
  expect vote(1, "carried").int_at("fell.0.proposal") == 3
}

test "the public gets the final text with its history, once the motion is settled" {
  with_server(() => {
    ann = start_meeting([park])
    _ = amend(ann, 1, add_trees)
    _ = amend(ann, 2, replacing("2A", "Plant oaks."))
    _ = amend(ann, 1, replacing("2", "Open it at noon."))
    _ = amend(ann, 4, remove_dogs)
    for number in [3, 2, 5] { _ = vote(number, "carried") }
    _ = vote(4, "rejected")
    expect anonymous().get("/meetings/1").json_at("motions") == "[]"
    expect anonymous().get("/meetings/1/motions/1").status() == 404

    _ = put(clerk(), 1)
    read_out = clerk().get(question).json_at("text")
    _ = record(clerk(), 1, "carried", `,"tally":{"in_favor":7,"against":2,"abstained":1}`)
    expect anonymous().get("/meetings/1").json_at("motions")
      == `[{"number":1,"title":"The park","status":"carried"}]`
    for number in [2, 6] {
      expect anonymous().get("/meetings/1/motions/{number}").status() == 404
    }

    motion = anonymous().get("/meetings/1/motions/1")
    expect motion.json_at("final_text") == read_out
    expect final_words() == ["Build a park.", "Open it at dawn.", "Plant oaks.", "Allow dogs."]
    expect motion.json_at("took_effect") == "[1,2,3]" and motion.int_at("proposals.size") == 5
    expect ints_of(motion, "history", "proposal") == [3, 2, 5, 4, 1]
    expect motion.json_at("history.4.tally") == `{"in_favor":7,"against":2,"abstained":1}`
  })
}

test "a motion whose clauses have all been removed is put and carried with an empty text" {
  with_server(() => {
    removals = ["1", "2", "3"].map(
      clause => json.object().text("action", "remove").text("clause", clause).finish()
    )
    _ = amend(start_meeting([budget]), 1, removals.join(","))
    _ = vote(2, "carried")
    asked = clerk().get(question)
    expect asked.int_at("proposal.number") == 1 and asked.json_at("text") == "[]"
    _ = vote(1, "carried")
    expect anonymous().get("{motions}/1").json_at("final_text") == "[]"
  })
}

test "a motion that fell has no final text, and its history leads into the motion that's to blame" {
  with_server(() => {
    ann = start_meeting([park])
    _ = amend(ann, 1, add_trees)
    _ = ann.post(motions, `{"title":"Rakes","clauses":["Buy rakes."],"depends_on":[2]}`)
    _ = vote(2, "rejected")
    motion = anonymous().get("/meetings/1/motions/3")
    expect motion.text_at("status") == "fell" and not motion.contains("final_text")
    expect motion.int_at("history.0.proposal") == 2
      and motion.int_at("history.0.fell.0.because") == 2
    expect not motion.contains("Build a park.")
  })
}

test "the public can't tell that a proposal has been submitted, or put" {
  set_time_limit(120s)
  secret = each("motion", "amendment", "question")
  two_worlds.run(with_server, worlds => {
    ann = start_meeting([park])
    settle_the_park(ann)
    _ = worlds.secretly(owner: ann, outsiders: [anonymous()], () => match secret {
      "motion" => ann.post(motions, `{"title":"Fees","clauses":["Charge a fee."],"depends_on":[1]}`)
      "amendment" => amend(ann, 2, replacing("1", "Run a tram."))
      else => put(clerk(), 2)
    })

    worlds.also_get(public_paths)
  })
}

test "the public can't tell what an open proposal says, even if a settled one names it" {
  set_time_limit(120s)
  two_worlds.run(with_server, worlds => {
    (ann, bo) = (start_meeting([park]), add_account("Bo"))
    _ = worlds.secretly_either(
      owner: ann,
      outsiders: [anonymous()],
      () => ann.post(motions, `{"title":"A bus","clauses":["Run a bus."]}`),
      () => bo.post(motions, `{"title":"Fees","clauses":["Charge.","Fine."],"depends_on":[1]}`),
    )
    _ = amend(ann, 2, add_trees, conflicts_with: [1])
    _ = ann.post(motions, `{"title":"Signs","clauses":["Put up signs."],"depends_on":[2]}`)
    expect withdraw(ann, 4).status() == 201
    expect vote(1, "carried").int_at("fell.0.proposal") == 3
    worlds.also_get(public_paths)
  })
}
