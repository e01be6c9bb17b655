// The routes for meetings, and for the order of their votes.
import json { Json }
import sql { Row }
import server/db { Page, Tx }
import server/http { Anyone, Created, SignedIn }
import server/owned
import server/row
import server/verbs { Verbs }
import ./access { Bearer, Clerk }
import ./storage
import ./views { Heading }
import ./voting_order { AmendmentOrder }

pub fn add_routes(edit router: http.Router<Bearer>) {
  router.read("GET /meetings", list_meetings)
  router.change("POST /meetings", add_meeting)
  router.change("PUT /meetings/:id/rules", choose_rules)
  router.query("GET /meetings/:id/order", show_order)
}

data Listed is Json, Row { id: Int, title: Text, amendment_order: AmendmentOrder }

fn list_meetings(_: Anyone, paging: owned.Wanted<100>) -> Page<Listed> {
  db.page<Listed>(access.meetings(), "id desc", paging.page())
}

pub type Title = Text
  where not it.is_blank() and it.char_count() <= 200, "must have 1 to 200 characters"

data NewMeeting is Json { title: Title, amendment_order: AmendmentOrder = :as_submitted }
data Added is Json, Row { id: Int }

fn add_meeting(clerk: Clerk, edit tx: Tx, new: NewMeeting) -> Created<Added> {
  access.hold_token(edit tx, access.bearer_of(clerk))
  Created(row.required(tx.execute_one<Added>("""
    insert into {access.meetings()} (title, amendment_order)
    values ({new.title}, {new.amendment_order}) returning id
    """)))
}

data Rules is Json { amendment_order: AmendmentOrder }

fn choose_rules(clerk: Clerk, edit tx: Tx, id: Int, rules: Rules) {
  _ = storage.change(edit tx, access.bearer_of(clerk), id, proceedings => {
    proceedings.choose_rule(rules.amendment_order)
  })
}

// The first of `votes` is next. Any of the others may fall before its turn.
data Order is Json { amendment_order: AmendmentOrder, votes: List<Heading> }

fn show_order(_: SignedIn<Bearer>, edit tx: Tx, id: Int) -> Order {
  meeting = storage.load(edit tx, id)
  Order {
    amendment_order: meeting.proceedings.rule,
    votes: meeting.proceedings.remaining_votes().map(number => views.heading(meeting, number)),
  }
}
