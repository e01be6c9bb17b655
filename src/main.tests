// How a test runs the real server beside a database, on a simulated network and clock, and the test
// that covers every route. The tests of each feature are in scenes/.
import sql
import server/access_test { Customer }
import server/db { Schema }
import server/scenarios { anonymous }
import server/test_db
import ./scenes/helpers { add_account, clerk, park, remove_dogs }

with main

pub fn with_server(scene: fn()) { test_db.run(main, database.Migrations.steps, scene) }

// Some of the migrations, by their names in database.stet, and how many come before each. That
// can't change, since migrations are only added at the end.
pub table Migration         | place: Size {
  admin_has_no_stored_token | 17
  create_taken_back         | 18
  add_spared                | 19
  add_marked                | 28
  mark_amendments           | 29
}

// The server starts on what was `stored` by the last build that didn't have that migration.
pub fn with_older_database(stored: [Sql], before: Migration, scene: fn()) {
  test_db.run(main, database.Migrations.steps[..before.place], inserts: stored, scene)
}

// ## Every route

fn set_up_member(name: Str) -> Customer {
  (member, chair) = (add_account(name), add_account("{name}'s chair", "chair"))
  meeting = "/meetings/{clerk().post("/meetings", `{"title":"March"}`).int_at("id")}"
  for _ in 0..3 { _ = member.post("{meeting}/motions", park) }
  _ = member.post(
    "{meeting}/proposals/2/amendments",
    `{"title":"No dogs","changes":[` + remove_dogs + "]}",
  )
  _ = clerk().put("{meeting}/rules", `{"amendment_order":"by_clause"}`)
  _ = chair.put("{meeting}/question", `{"proposal":1}`)
  _ = clerk().post("{meeting}/votes", `{"proposal":1,"result":"carried"}`)
  _ = anonymous().get("{meeting}/motions/1")
  _ = member.post("{meeting}/proposals/3/withdrawal", "")
  _ = clerk().post("{meeting}/steps/2/annulment", `{"reason":"Misheard."}`)
  _ = member.post("{meeting}/proposals/3/withdrawal", "")
  _ = clerk().put("{meeting}/motions/3/withholding", "")
  _ = member.post("{meeting}/proposals/4/withdrawal", "")
  _ = clerk().put("{meeting}/proposals/4/withholding", "")
  Customer {
    people: [chair, member],
    staff: [clerk()],
    staff_only: [
      "/accounts/*", "POST /meetings", "/meetings/:id/rules", "/meetings/:id/votes",
      "/meetings/:id/steps/:step/annulment", "/meetings/:id/motions/:number/withholding",
      "/meetings/:id/proposals/:number/withholding",
    ],
    refused: [(member, "PUT DELETE /meetings/*")],
  }
}

// This finds each route by itself, including any that's added later. The council shares its data,
// so it tests roles and forged tokens.
test "each route keeps to its roles" {
  set_time_limit(5m)
  access_test.run(with_server, set_up_member, [
    :shared("/*"),
    :shared_reply("GET /meetings/:id/motions/:number"),  // The public history names each mover.
  ])
}
