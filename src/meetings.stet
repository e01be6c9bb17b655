// The routes for meetings.
import json { Json }
import sql { Row }
import server/db { Page, Tx }
import server/http { Anyone, Created }
import server/owned
import server/row
import server/verbs { Verbs }
import ./access { Clerk }
import ./voting_order { AmendmentOrder }

pub fn add_routes(edit router: http.Router<Text>) {
  router.read("GET /meetings", list_meetings)
  router.change("POST /meetings", add_meeting)
}

data Listed is Json, Row { id: Int, title: Text, amendment_order: AmendmentOrder }

fn list_meetings(_: Anyone, paging: owned.Wanted<100>) -> Page<Listed> {
  db.page<Listed>(access.meetings(), "id desc", paging.page())
}

pub type Title = Text
  where not it.is_blank() and it.char_count() <= 200, "must have 1 to 200 characters"

data NewMeeting is Json { title: Title, amendment_order: AmendmentOrder = :as_submitted }
data Added is Json, Row { id: Int }

fn add_meeting(_: Clerk, edit tx: Tx, new: NewMeeting) -> Created<Added> {
  Created(row.required(tx.execute_one<Added>("""
    insert into {access.meetings()} (title, amendment_order)
    values ({new.title}, {new.amendment_order}) returning id
    """)))
}
