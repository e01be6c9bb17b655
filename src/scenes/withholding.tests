// Withholding a motion or an amendment from the public.
import tasks
import server/scenarios { Reply, TestClient, anonymous, kill, start }
import server/two_worlds
import ../main { with_server }
import ./helpers {
  add_account, add_trees, amend, annul, budget, clear_mark, clerk, fallen, history, insult, mark,
  motions, move, order, park, public_paths, put, question, record_for, refusal, reopened_motions,
  replacing, start_meeting, steps, vote, withdraw, withheld_motions,
}

with main

const account_paths: List<Text> = [
  "/meetings/1/proposals",
  "/meetings/1/proposals/1",
  "/meetings/1/proposals/2",
  "/meetings/1/proposals/3",
  "/meetings/1/steps",
  "/meetings/1/order",
  "/meetings/1/question",
]

fn bodies(client: TestClient, paths: [Text]) -> List<Text> {
  paths.map(path => copy client.get(path).body)
}

// Motion 3 depends on an amendment (2) to motion 1, which is withheld, and which a reason quotes.
fn withhold_with_dependent(ann: TestClient, motion: Str, amendment: Str) -> Reply {
  _ = ann.post(motions, motion)
  _ = ann.post("/meetings/1/proposals/1/amendments", amendment)
  _ = move(ann, "Buy soap.", depends_on: [2])
  expect fallen(withdraw(ann, 1)) == [2, 3] and annul(1, reason: motion).status() == 201
  expect fallen(vote(2, "rejected")) == [3] and withdraw(ann, 1).status() == 201
  mark(1, :motions)
}

// ## Which proposals can be marked, and by whom

test "only a motion that's withdrawn or has fallen can be marked" {
  with_server(() => {
    ann = start_meeting([insult, park])
    expect refusal(mark(1, :motions)) == "409 cannot_withhold"
      and clear_mark(1, :motions).status() == 204
    _ = amend(ann, 1, replacing("1", "Ruder words."))
    expect withdraw(ann, 3).status() == 201
    for number in [0, 3, 9] {
      expect mark(number, :motions).status() == 404 and clear_mark(number, :motions).status() == 404
    }

    _ = move(ann, "More rude words.", depends_on: [1])
    expect fallen(vote(1, "rejected")) == [4]
    _ = vote(2, "carried")
    for number in [1, 2] {
      expect refusal(mark(number, :motions)) == "409 cannot_withhold"
        and clear_mark(number, :motions).status() == 204
    }

    expect mark(4, :motions).status() == 204 and withheld_motions() == "[4]"
  })
}

test "a refused mark says whether the proposal isn't dropped, or was once carried" {
  with_server(() => {
    ann = start_meeting([budget])
    _ = move(ann, "Buy buses.")
    _ = amend(ann, 1, replacing("2", "Spend 80."))
    _ = vote(3, "carried")
    expect annul(1).status() == 201 and fallen(withdraw(ann, 1)) == [3]
    expect mark(2).text_at("error") == "motion 2 is neither withdrawn nor fallen"
    expect mark(3).text_at("error") == "amendment 3 was once carried"
  })
}

test "only a clerk marks or clears, even while a question is put, and the mark is saved" {
  with_server(() => {
    (ann, chair) = (start_meeting([insult, park]), add_account("Cy", "chair"))
    _ = withdraw(ann, 1)
    asked = put(chair, 2)
    for client in [ann, chair] { expect mark(1, :motions, client).status() == 403 }
    expect mark(1, :motions, anonymous()).status() == 401
    for reply in [mark(1, :motions), clear_mark(1, :motions), mark(1, :motions)] {
      expect reply.status() == 204
    }

    expect ann.get(question).body == asked.body and record_for(1, 2, "carried").status() == 201

    kill()
    start([])
    for client in [ann, chair] { expect clear_mark(1, :motions, client).status() == 403 }
    expect clear_mark(1, :motions, anonymous()).status() == 401 and withheld_motions() == "[1]"
  })
}

test "a motion that has only been rejected can be withheld, and both paths share its mark" {
  with_server(() => {
    ann = start_meeting([budget])
    _ = vote(1, "rejected")
    expect annul(1).status() == 201 and withdraw(ann, 1).status() == 201
    whole = anonymous().get("{motions}/1")
    expect mark(1).status() == 204 and withheld_motions() == "[1]"
    expect clear_mark(1, :motions).status() == 204 and withheld_motions() == "[]"
    expect whole.status() == 200 and anonymous().get("{motions}/1").body == whole.body
  })
}

test "a marked motion that's reopened is withheld if it's withdrawn again, but not if it's rejected" {
  with_server(() => {
    ann = start_meeting([insult, park])
    _ = withdraw(ann, 1)
    expect mark(1, :motions).status() == 204 and annul(1).status() == 201
    expect reopened_motions() == "[1]" and withheld_motions() == "[]" and order() == [1, 2]
    expect refusal(mark(1, :motions)) == "409 cannot_withhold"

    expect withdraw(ann, 1).int_at("step") == 2
    expect withheld_motions() == "[1]" and reopened_motions() == "[]"
    expect anonymous().get("{motions}/1").status() == 404

    expect annul(2).status() == 201 and vote(1, "rejected").int_at("step") == 3
    expect withheld_motions() == "[]" and history(1) == [1, 2, 3]
    expect anonymous().get("{motions}/1").json_at("history") == ann.get(steps).json_at("steps")
  })
}

test "a motion that has ever been carried stays public, whatever mark it has" {
  with_server(() => {
    ann = start_meeting([budget])
    expect withdraw(ann, 1).status() == 201 and mark(1).status() == 204
    expect annul(1, reason: "Not withdrawn.").status() == 201
    expect vote(1, "carried").int_at("step") == 2
    expect annul(2).status() == 201 and withdraw(ann, 1).int_at("step") == 3
    expect withheld_motions() == "[]" and history(1) == [1, 2, 3]
    shown = anonymous().get("{motions}/1")
    expect shown.text_at("history.0.annulled.reason") == "Not withdrawn."
    expect shown.text_at("history.1.annulled.reason") == "Misheard."
    for reply in [mark(1, :motions), mark(1)] { expect refusal(reply) == "409 cannot_withhold" }
    expect clear_mark(1).status() == 204
  })
}

test "a motion's annulled vote is out of its history while a rival is open, but still bars a mark" {
  with_server(() => {
    ann = start_meeting([budget])
    _ = ann.post(motions, `{"title":"A pool","clauses":["Build a pool."],"conflicts_with":[1]}`)
    expect fallen(vote(1, "carried")) == [2]
    expect annul(1).status() == 201 and withdraw(ann, 1).int_at("step") == 2
    expect history(1) == [2] and refusal(mark(1)) == "409 cannot_withhold"
    expect withdraw(ann, 2).status() == 201 and history(1) == [1, 2]
  })
}

test "an amendment that has ever been carried is only hidden with a proposal above it" {
  with_server(() => {
    ann = start_meeting([budget])
    _ = amend(ann, 1, replacing("1", "Build a pool."))
    expect amend(ann, 2, replacing("1", "Build a lido."), title: "Lido").status() == 201
    _ = vote(3, "carried")
    expect annul(1).status() == 201 and fallen(withdraw(ann, 2)) == [3]
    _ = vote(1, "carried")
    expect refusal(mark(3)) == "409 cannot_withhold"
    expect anonymous().get("{motions}/1").contains("Lido") and mark(2).status() == 204
    expect history(1) == [1, 2, 3] and not anonymous().get("{motions}/1").contains("Lido")
  })
}

// ## What the public loses

test "a withheld motion leaves the public record, and only its number is shown" {
  with_server(() => {
    _ = withdraw(start_meeting([insult, park]), 1)
    _ = vote(2, "carried")
    other = anonymous().get("{motions}/2")
    expect anonymous().get("{motions}/1").contains("Rude words.") and other.status() == 200
    expect withheld_motions() == "[]"

    for _ in 0..2 { expect mark(1, :motions).status() == 204 }
    expect anonymous().get("{motions}/1").status() == 404 and withheld_motions() == "[1]"
    expect anonymous().get("/meetings/1").json_at("motions")
      == `[{"number":2,"title":"The park","status":"carried"}]`
    expect anonymous().get("{motions}/2").body == other.body
  })
}

test "a mark changes nothing for members, and clearing it shows the motion just as it was" {
  with_server(() => {
    ann = start_meeting([insult, park])
    _ = amend(ann, 1, replacing("1", "Ruder words."))
    expect fallen(withdraw(ann, 1)) == [3]
    (for_members, for_all) = (bodies(ann, account_paths), bodies(anonymous(), public_paths))
    expect mark(1, :motions).status() == 204 and bodies(ann, account_paths) == for_members
    expect withheld_motions() == "[1]"

    for _ in 0..2 { expect clear_mark(1, :motions).status() == 204 }
    expect bodies(anonymous(), public_paths) == for_all
      and bodies(ann, account_paths) == for_members
  })
}

test "a withheld amendment and its own keep their entries in the public record, but not their words" {
  with_server(() => {
    ann = start_meeting([budget])
    (rude, ruder) = (replacing("1", "Rude words."), replacing("1", "Ruder words."))
    expect amend(ann, 1, rude, title: "Insult").status() == 201
    expect amend(ann, 2, ruder, title: "Worse").status() == 201
    _ = amend(ann, 1, replacing("2", "Spend 80."))
    expect fallen(withdraw(ann, 2)) == [3] and refusal(mark(4)) == "409 cannot_withhold"
    _ = vote(4, "rejected")
    expect refusal(mark(4)) == "409 cannot_withhold"
    _ = vote(1, "carried")
    (whole, for_members) = (anonymous().get("{motions}/1"), bodies(ann, account_paths))
    expect whole.int_at("proposals.size") == 4 and history(1) == [1, 2, 3]
    expect mark(9).status() == 404 and clear_mark(9).status() == 404
    expect mark(2, :motions).status() == 404 and mark(2, client: ann).status() == 403
    expect mark(2).status() == 204
    expect clear_mark(2, :motions).status() == 404 and clear_mark(2, client: ann).status() == 403

    var shown = copy whole.body
    for title in ["Insult", "Worse"] { shown = shown.replace("\"title\":\"{title}\",", "") }
    for change in [rude, ruder] { shown = shown.replace("\"changes\":[{change}],", "") }
    expect not shown.contains("Rude") and shown.contains("It amends proposal 2")
    for _ in 0..2 {
      expect anonymous().get("{motions}/1").body == shown and withheld_motions() == "[]"
      expect bodies(ann, account_paths) == for_members
      kill()
      start([])
    }

    expect clear_mark(2).status() == 204
    expect anonymous().get("{motions}/1").body == whole.body
  })
}

test "an amendment is withheld even while its motion is open, and only motions are listed" {
  with_server(() => {
    ann = start_meeting([budget, insult])
    expect amend(ann, 2, replacing("1", "Ruder words."), depends_on: [1], title: "Address").status()
      == 201
    expect fallen(vote(1, "rejected")) == [3] and anonymous().get("{motions}/1").contains("Address")
    expect mark(3).status() == 204 and history(1) == [1]
    expect not anonymous().get("{motions}/1").contains("Address")

    expect withdraw(ann, 2).int_at("step") == 2 and mark(2).status() == 204
    expect withheld_motions() == "[2]" and annul(2).status() == 201
    expect reopened_motions() == "[2]" and withheld_motions() == "[]" and history(1) == [1]
    expect not anonymous().get("{motions}/1").contains("Address")
  })
}

test "another motion's history keeps a step that a withheld motion began, without its titles" {
  with_server(() => {
    ann = start_meeting([insult, park])
    _ = amend(ann, 1, replacing("1", "Ruder words."))
    _ = amend(ann, 3, replacing("1", "The rudest words."))
    _ = move(ann, "Buy soap.", depends_on: [4])
    expect fallen(withdraw(ann, 1)) == [3, 4, 5]
    (whole, for_members) = (anonymous().get("{motions}/5"), bodies(ann, account_paths))
    expect whole.contains("Insult") and whole.contains("An amendment")

    expect mark(1, :motions).status() == 204 and bodies(ann, account_paths) == for_members
    expect anonymous().get("{motions}/5").body
      == whole.body.replace(`"title":"Insult",`, "").replace(`"title":"An amendment",`, "")
    expect clear_mark(1, :motions).status() == 204
      and anonymous().get("{motions}/5").body == whole.body
  })
}

test "a withheld motion's title leaves the steps that it fell in, even one that's annulled" {
  with_server(() => {
    ann = start_meeting([park])
    _ = ann.post(motions, `{"title":"Insult","clauses":["Rude words."],"depends_on":[1]}`)
    expect fallen(vote(1, "rejected")) == [2] and annul(1).status() == 201
    expect fallen(withdraw(ann, 1)) == [2]
    whole = anonymous().get("{motions}/1")
    expect whole.body.count("Insult") == 2 and mark(2, :motions).status() == 204

    // An account makes no difference to a public reply.
    for client in [anonymous(), ann, clerk()] {
      expect client.get("{motions}/1").body
        == whole.body.replace(`"title":"Insult",`, "").replace(`"reason":"Misheard.",`, "")
      expect client.get("{motions}/2").status() == 404
    }

    // The reply to a change is for the council, and has each title.
    expect annul(2).text_at("fell.0.title") == "Insult"
    expect withdraw(ann, 1).text_at("fell.0.title") == "Insult" and withheld_motions() == "[2]"
  })
}

test "an annulment's reason leaves the public record while its step's proposal is withheld" {
  with_server(() => {
    ann = start_meeting([insult])
    _ = move(ann, "Buy soap.", depends_on: [1])
    reason = "Insult was not withdrawn."
    expect fallen(withdraw(ann, 1)) == [2] and annul(1, reason: reason).status() == 201
    expect withdraw(ann, 1).int_at("step") == 2
    whole = anonymous().get("{motions}/2")
    expect whole.text_at("history.0.annulled.reason") == reason and mark(1).status() == 204

    shown = anonymous().get("{motions}/2")
    expect history(2) == [1, 2] and not shown.contains("Insult")
    at = whole.json_at("history.0.annulled.at")
    expect shown.json_at("history.0.annulled") == `{"recorded_by":"admin","at":` + at + "}"
    expect ann.get(steps).text_at("steps.0.annulled.reason") == reason
    expect clear_mark(1).status() == 204
    expect anonymous().get("{motions}/2").body == whole.body
  })
}

test "a reason also leaves for what fell in its step, or is under a withheld proposal, but no other" {
  with_server(() => {
    ann = start_meeting([budget])
    for clause in ["1", "2"] { _ = amend(ann, 1, replacing(clause, "Other words.")) }
    _ = amend(ann, 3, replacing("2", "Rude words."), depends_on: [2])
    _ = amend(ann, 1, replacing("3", "Open in June."))
    expect fallen(withdraw(ann, 2)) == [4] and annul(1, reason: "The first.").status() == 201
    expect withdraw(ann, 5).status() == 201 and annul(2, reason: "The second.").status() == 201
    expect fallen(withdraw(ann, 1)) == [2, 3, 4, 5] and mark(each(3, 4)).status() == 204
    shown = anonymous().get("{motions}/1")
    expect history(1) == [1, 2, 3]
    expect not shown.contains("The first.") and shown.contains("The second.")
  })
}

test "the public can't tell what a withheld motion or its amendment says" {
  set_time_limit(120s)
  two_worlds.run(with_server, worlds => {
    ann = start_meeting([])
    worse = `{"title":"Worse","changes":[` + replacing("1", "Ruder words.") + "]}"
    _ = worlds.secretly_either(
      owner: ann,
      outsiders: [anonymous()],
      () => withhold_with_dependent(ann, insult, worse),
      () => withhold_with_dependent(ann, park, `{"title":"Trees","changes":[` + add_trees + "]}"),
    )
    expect history(3) == [1, 2]
    worlds.also_get(public_paths)
  })
}

// ## Races and failures

test "when clerks mark and clear different motions at once, none of that is lost" {
  with_server(() => {
    (ann, deputy) = (start_meeting([insult, park]), add_account("Di", "clerk"))
    _ = move(ann, "More rude words.")
    for number in [1, 2, 3] { _ = withdraw(ann, number) }
    _ = mark(2, :motions)
    codes = simulate(only: [], () => tasks.map_index(3, at => match at {
      0 => mark(3, :motions).status()
      1 => mark(1, :motions, deputy).status()
      else => clear_mark(2, :motions, deputy).status()
    }))

    expect codes == [204, 204, 204] and withheld_motions() == "[1,3]"
  })
}

test "a mark that races an annulment is either refused, or outlasts it" {
  with_server(() => {
    (ann, deputy) = (start_meeting([insult, park]), add_account("Di", "clerk"))
    _ = withdraw(ann, 1)
    codes = simulate(only: [], () => tasks.map_index(2, at => {
      if at == 0 { mark(1, :motions).status() } else { annul(1, deputy).status() }
    }))

    expect codes[1] == 201 and withheld_motions() == "[]" and withdraw(ann, 1).status() == 201
    expect (codes[0], withheld_motions()) is (204, "[1]") | (409, "[]")
  })
}

test "whatever fails, a mark that's answered is saved, and its retry withholds the motion" {
  set_time_limit(120s)
  with_server(() => {
    _ = withdraw(start_meeting([insult, park]), 1)
    keyed = clerk().with_header("idempotency-key", "mark 1")
    reply = simulate(() => mark(1, :motions, keyed))
    if reply.end is :status(204) { expect withheld_motions() == "[1]" }
    expect mark(1, :motions, keyed).status() == 204 and withheld_motions() == "[1]"

    // A late repeat doesn't undo what a clerk has done since.
    _ = clear_mark(1, :motions)
    expect mark(1, :motions, keyed).status() == 204 and withheld_motions() == "[]"
  })
}
