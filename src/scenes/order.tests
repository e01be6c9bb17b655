// The order of votes, and the amendments that are refused for its sake.
import server/scenarios { Reply, TestClient, anonymous }
import ../main { with_server }
import ./helpers {
  add_trees, amend, annul, budget, choose, clerk, fallen, move, order, park, put, record, refusal,
  remove_dogs, replacing, start_meeting, vote, withdraw,
}

with main

// Amendment 2 is about the park, and 3 and 4 are rivals over what to spend.
fn start_with_rivals(rule: Str = "as_submitted") -> TestClient {
  ann = start_meeting([budget], rule)
  _ = amend(ann, 1, replacing("1", "Build a pool."))
  for text in ["Spend 80.", "Spend 120."] { _ = amend(ann, 1, replacing("2", text)) }
  ann
}

fn jumps_ahead_of(reply: Reply, rival: Int) -> Bool {
  reply.status() == 409
    and reply.text_at("code") == "jumps_queue"
    and reply.text_at("error").contains("proposal {rival},")
}

test "the clerk sees the votes in the council's order, which is fixed once voting begins" {
  with_server(() => {
    ann = start_meeting([park])
    for changes in [add_trees, remove_dogs, replacing("1", "Build a wood.")] {
      _ = amend(ann, 1, changes)
    }

    expect order() == [2, 3, 4, 1] and anonymous().get("/meetings/1/order").status() == 401
    expect choose(ann, "by_clause").status() == 403
    expect choose(clerk(), "by_clause").status() == 204 and order() == [4, 2, 3, 1]
    expect choose(clerk(), "furthest_first").status() == 204 and order() == [3, 2, 4, 1]

    _ = put(clerk(), 3)
    expect refusal(choose(clerk(), "latest_first")) == "409 voting_begun"
    _ = record(clerk(), 3, "rejected")
    expect refusal(choose(clerk(), "latest_first")) == "409 voting_begun"
    expect order() == [2, 4, 1]
  })
}

test "an amendment is refused if what it amends would have to wait for its dependency" {
  with_server(() => {
    ann = start_meeting([budget])
    _ = amend(ann, 1, replacing("1", "Build a pool."))
    for text in ["Spend 80.", "Spend 120."] { _ = amend(ann, 1, replacing("2", text)) }
    late = amend(ann, 2, replacing("1", "Build a lido."), depends_on: [1, 4])
    expect order() == [2, 3, 4, 1]
    expect refusal(late) == "409 dependency_too_late" and late.contains("proposal 4")
    expect refusal(amend(ann, 2, replacing("1", "Build a lido."), depends_on: [4]))
      == "409 dependency_too_late"
    expect refusal(amend(ann, 2, replacing("9", "Build a lido."), depends_on: [4]))
      == "409 clause_missing"
  })
}

test "a dependency keeps its turn, and the dependent waits with its amendments" {
  with_server(() => {
    ann = start_meeting([budget], "latest_first")
    for text in ["Spend 80.", "Spend 120."] { _ = amend(ann, 1, replacing("2", text)) }
    _ = amend(ann, 1, replacing("3", "Open in June."), depends_on: [2])
    _ = amend(ann, 4, replacing("3", "Open in July."))
    expect order() == [3, 2, 5, 4, 1]
    expect fallen(vote(3, "carried")) == [2, 4, 5]
  })
}

test "if a change of rule makes an amendment's dependency late, what it amends waits too" {
  with_server(() => {
    ann = start_meeting([budget])
    for clause in ["1", "2", "3"] { _ = amend(ann, 1, replacing(clause, "Other words.")) }
    expect amend(ann, 4, replacing("3", "Open in July."), depends_on: [2]).status() == 201
    expect order() == [2, 3, 5, 4, 1]
    expect choose(clerk(), "latest_first").status() == 204
    expect order() == [3, 2, 5, 4, 1]
  })
}

test "an annulment can make a dependency late too, so that a rival goes first" {
  with_server(() => {
    ann = start_meeting([budget], "latest_first")
    _ = amend(ann, 1, replacing("1", "Build a pool."))
    _ = vote(2, "carried")
    for text in ["Spend 80.", "Spend 120."] { _ = amend(ann, 1, replacing("2", text)) }
    _ = amend(ann, 4, replacing("2", "Spend 130."), depends_on: [2])
    expect order() == [5, 4, 3, 1]
    expect annul(1).status() == 201 and order() == [3, 2, 5, 4, 1]
  })
}

// ## Jumping the queue

test "a rival can't get ahead by being tacked onto an earlier amendment" {
  with_server(() => {
    ann = start_with_rivals()
    expect jumps_ahead_of(amend(ann, 2, replacing("2", "Spend 120.")), 3)
    expect jumps_ahead_of(amend(ann, 2, replacing("1", "Build a lido."), conflicts_with: [4]), 4)
    expect order() == [2, 3, 4, 1]
  })
}

test "an amendment to an amendment may take up a free clause, or a rivalry that keeps its turn" {
  with_server(() => {
    ann = start_with_rivals()
    expect amend(ann, 2, replacing("3", "Open in June.")).status() == 201
    expect amend(ann, 3, replacing("2", "Spend 90.")).status() == 201
    expect amend(ann, 4, replacing("1", "Build a lido.")).status() == 201
    expect order() == [5, 2, 6, 3, 7, 4, 1]
  })
}

test "jumping the queue is judged by the listed order, at any depth, and after the other refusals" {
  with_server(() => {
    ann = start_with_rivals("latest_first")
    _ = amend(ann, 1, replacing("3", "Open in June."))
    expect amend(ann, 3, replacing("2", "Spend 90.")).int_at("number") == 6
    expect amend(ann, 5, replacing("3", "Open in July.")).int_at("number") == 7
    expect order() == [7, 5, 4, 6, 3, 2, 1]

    dearer = replacing("2", "Spend 130.")
    expect jumps_ahead_of(amend(ann, 7, dearer), 4)
    expect refusal(amend(ann, 7, dearer, depends_on: [2])) == "409 dependency_too_late"
    expect refusal(amend(ann, 7, dearer + "," + replacing("9", "None."))) == "409 clause_missing"
    expect withdraw(ann, 4).status() == 201 and jumps_ahead_of(amend(ann, 7, dearer), 6)

    // Another motion has no place in this one's queue, and nor have its amendments.
    _ = move(ann, "Buy buses.")
    expect amend(ann, 8, replacing("1", "Buy trams.")).int_at("number") == 9
    expect amend(ann, 7, replacing("3", "Open now."), conflicts_with: [8, 9]).status() == 201
  })
}

test "an amendment that jumps the queue stands if it's stored, or if its rival is reopened later" {
  with_server(() => {
    ann = start_with_rivals()
    for number in [3, 4] { _ = withdraw(ann, number) }
    expect amend(ann, 2, replacing("2", "Spend 120.")).int_at("number") == 5
    expect annul(1).status() == 201 and order() == [5, 2, 3, 1]
    _ = vote(5, "carried")
    expect fallen(vote(2, "carried")) == [3]
  })
}
