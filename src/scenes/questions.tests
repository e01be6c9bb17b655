// Putting the question, and taking it back.
import random
import tasks
import server/scenarios { anonymous, kill, start }
import ../main { with_server }
import ./helpers {
  add_account, add_trees, amend, budget, clerk, order, park, put, question, record, record_for,
  refusal, remove_dogs, replacing, start_meeting, statuses, withdraw,
}

with main

// What the room was read at one putting.
data Reading { proposal: Int, putting: Int, text: Text }

test "the chair gets the next proposal's exact wording, and what each result would bring down" {
  with_server(() => {
    (ann, chair) = (start_meeting([park]), add_account("Cy", "chair"))
    _ = amend(ann, 1, "{remove_dogs},{add_trees}")
    _ = amend(ann, 1, replacing("3", "Allow cats."))
    _ = amend(ann, 1, replacing("1", "Build a wood."), depends_on: [2])

    asked = chair.get(question)
    expect asked.int_at("proposal.number") == 2 and asked.json_at("is_put") == "false"
    expect asked.json_at("changes")
      == `[{"clause":"2A","before":null,"after":"Plant trees."},{"clause":"3","before":"Allow dogs.","after":null}]`
    expect asked.int_at("text.size") == 3
    expect asked.json_at("text.2") == `{"number":"2A","text":"Plant trees.","source":2}`
    expect asked.json_at("falls_if_carried") == "[3]"
      and asked.json_at("falls_if_rejected") == "[4]"
    expect put(chair, 2).body == asked.body.replace(`"is_put":false`, `"is_put":true,"putting":1`)
  })
}

test "only the chair or a clerk puts the question, and only on the next proposal" {
  with_server(() => {
    ann = start_meeting([park])
    _ = amend(ann, 1, add_trees)
    expect put(ann, 2).status() == 403 and ann.delete(question).status() == 403
    expect anonymous().get(question).status() == 401
    for number in [1, 3] { expect refusal(put(clerk(), number)) == "409 not_next" }
    _ = withdraw(ann, 1)
    expect ann.get(question).status() == 404 and refusal(put(clerk(), 1)) == "409 not_next"
  })
}

test "nothing is submitted or withdrawn while a question is put, even after a restart" {
  with_server(() => {
    ann = start_meeting([park])
    expect put(clerk(), 1).status() == 200
    kill()
    start([])
    expect put(clerk(), 1).status() == 200
    expect refusal(amend(ann, 1, add_trees)) == "409 vote_in_progress"
    expect refusal(withdraw(ann, 1)) == "409 vote_in_progress"
    expect clerk().delete(question).status() == 204
    expect amend(ann, 1, add_trees).status() == 201
  })
}

test "when an amendment races the question, exactly one of them gets in" {
  with_server(() => {
    ann = start_meeting([park])
    results = simulate(only: [], () => tasks.map_index(2, at => {
      if at == 0 { amend(ann, 1, add_trees).status() } else { put(clerk(), 1).status() }
    }))

    expect (results[0], results[1], ann.get(question).int_at("proposal.number")) is (201, 409, 2)
      | (409, 200, 1)
  })
}

// ## Putting a question again

test "a result is refused if its question has been taken back and put again" {
  with_server(() => {
    (ann, chair) = (start_meeting([budget]), add_account("Cy", "chair"))
    first = [put(chair, 1), put(chair, 1)]
    expect chair.delete(question).status() == 204
    _ = amend(ann, 1, replacing("2", "Spend 900."))
    amendment = put(chair, 2)
    expect record(clerk(), 2, "carried").status() == 201
    second = put(chair, 1)

    late = record(clerk(), 1, "carried")
    expect statuses() == "open carried"
    for reply in [late, record_for(1, 1, "carried"), record_for(3, 1, "carried")] {
      expect refusal(reply) == "409 wrong_putting" and reply.contains("put again")
    }

    expect (first[..] + [amendment, second]).map(reply => reply.int_at("putting")) == [1, 1, 1, 2]
    expect ann.get(question).body == second.body
    expect record_for(2, 1, "carried").status() == 201
  })
}

test "a result for a putting that there hasn't been is refused, after the other refusals" {
  with_server(() => {
    _ = start_meeting([budget])
    expect refusal(record_for(2, 1, "carried")) == "409 not_put"
    expect clerk().delete(question).status() == 204 and put(clerk(), 1).int_at("putting") == 1
    for putting in [-1, 0, 2] {
      reply = record_for(putting, 1, "carried")
      expect refusal(reply) == "409 wrong_putting" and not reply.contains("again")
    }

    expect record(clerk(), 1, "carried", `,"putting":2,"tally":{"in_favor":4,"against":5}`).status()
      == 400
    expect record_for(1, 1, "carried").status() == 201
  })
}

test "taking a question back with a reused key leaves it put" {
  with_server(() => {
    _ = start_meeting([budget])
    keyed = clerk().with_header("idempotency-key", "take back 1")
    for _ in 0..2 {
      expect put(clerk(), 1).status() == 200 and keyed.delete(question).status() == 204
    }

    asked = clerk().get(question)
    expect asked.json_at("is_put") == "true" and asked.int_at("putting") == 2
  })
}

test "a result that races a new putting is only recorded for the one that it names" {
  with_server(() => {
    (_, chair) = (start_meeting([budget]), add_account("Cy", "chair"))
    _ = put(chair, 1)
    codes = simulate(only: [], () => tasks.map_index(2, at => {
      if at == 0 { return record(clerk(), 1, "carried").status() }
      _ = chair.delete(question)
      put(chair, 1).status()
    }))

    expect (codes[0], codes[1], statuses()) is (201, 409, "carried") | (409, 200, "open")
  })
}

// The chair puts questions and takes them back, a member amends, the server restarts, and the clerk
// sends results for any of the last few puttings.
test "a result is recorded exactly if it's for the putting that's before the room" {
  set_time_limit(120s)
  seed = each(0..6)
  with_server(() => {
    ann = start_meeting([budget], "latest_first")
    var rng = random.new(u64(seed)), readings = List<Reading>(), current: Reading? = none
    for turn in 0..100 {
      next = order().first() else break
      match rng.below(10) {
        0..=2 => {
          asked = put(clerk(), next)
          if current is none {
            putting = readings.count(it => it.proposal == next) + 1
            readings.push(Reading { proposal: next, putting, text: asked.json_at("text") })
            current = readings.last()
          }

          expect asked.int_at("putting") == current?.putting
        }
        3..=5 => {
          expect clerk().delete(question).status() == 204
          current = none
        }
        6 => _ = amend(ann, 1, add_trees.replace("2A", "{turn + 4}"))
        7 => {
          kill()
          start([])
        }
        else => {
          heard = rng.choice(readings.last_items(3)) else continue
          before = ann.get(question)
          reply = if heard.putting == 1 {
            record(clerk(), heard.proposal, "carried")
          } else {
            record_for(heard.putting, heard.proposal, "carried")
          }

          expect (reply.status() == 201) == (current == heard)
          if current == heard {
            expect before.json_at("text") == heard.text
            current = none
          } else {
            expect reply.text_at("code")
              == if current?.proposal == heard.proposal { "wrong_putting" } else { "not_put" }
            expect ann.get(question).body == before.body
          }
        }
      }
    }
  })
}
