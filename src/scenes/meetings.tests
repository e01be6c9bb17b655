// Adding and listing meetings.
import server/scenarios { anonymous }
import ../main { with_server }
import ./helpers { add_account, clerk, ints_of, park, put, record, start_meeting }

with main

test "only a clerk adds a meeting" {
  with_server(() => {
    expect anonymous().post("/meetings", `{"title":"March"}`).status() == 401
    expect add_account("Cy", "chair").post("/meetings", `{"title":"March"}`).status() == 403
    expect clerk().post("/meetings", `{"title":"March"}`).int_at("id") == 1
    expect clerk().post("/meetings", `{"title":" "}`).status() == 400
  })
}

test "anyone can list the meetings, newest first, with the rule that each follows" {
  with_server(() => {
    _ = clerk().post("/meetings", `{"title":"March"}`)
    _ = clerk().post("/meetings", `{"title":"April","amendment_order":"by_clause"}`)
    expect clerk().post("/meetings", `{"title":"May","amendment_order":"by_lot"}`).status() == 400
    expect anonymous().get("/meetings").json_at("items.0")
      == `{"id":2,"title":"April","amendment_order":"by_clause"}`
    expect anonymous().get("/meetings").text_at("items.1.amendment_order") == "as_submitted"
  })
}

test "meetings are listed 100 at a time" {
  with_server(() => {
    for _ in 0..101 { _ = clerk().post("/meetings", `{"title":"March"}`) }
    first = anonymous().get("/meetings")
    expect ints_of(first, "items", "id") == List.filled_by(100, at => 101 - at)
    second = anonymous().get("/meetings?after={first.text_at("next")}")
    expect ints_of(second, "items", "id") == [1]
  })
}

test "one meeting's proposals and results stay out of another's" {
  with_server(() => {
    ann = start_meeting([park])
    _ = clerk().post("/meetings", `{"title":"April"}`)
    expect ann.post("/meetings/2/motions", `{"title":"A bus","clauses":["Run a bus."]}`)
        .int_at("number")
      == 1
    _ = put(clerk(), 1)
    expect ann.get("/meetings/2/question").json_at("is_put") == "false"
    _ = record(clerk(), 1, "carried")
    expect ann.get("/meetings/2/question").json_at("text")
      == `[{"number":"1","text":"Run a bus.","source":1}]`
    expect anonymous().get("/meetings/2/motions/1").status() == 404
  })
}
