// The routes for meetings.
import json { Json }
import sql { Row }
import server/db { Tx }
import server/http { Created }
import server/row
import server/verbs { Verbs }
import ./access { Clerk }

pub fn add_routes(edit router: http.Router<Text>) { router.change("POST /meetings", add_meeting) }

pub type Title = Text
  where not it.is_blank() and it.char_count() <= 200, "must have 1 to 200 characters"

data NewMeeting is Json { title: Title }
data Added is Json, Row { id: Int }

fn add_meeting(_: Clerk, edit tx: Tx, new: NewMeeting) -> Created<Added> {
  Created(
    row.required(
      tx.execute_one<Added>(
        "insert into {access.meetings()} (title) values ({new.title}) returning id"
      )
    )
  )
}
