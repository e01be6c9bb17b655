// The routes by which a clerk withholds a dropped proposal from the public, and shows it again.
import error
import server/db { Tx }
import server/http
import server/verbs { Verbs }
import ./access { Bearer, Clerk }
import ./agenda { Number }
import ./storage

pub fn add_routes(edit router: http.Router<Bearer>) {
  router.change("PUT /meetings/:id/proposals/:number/withholding", mark)
  router.change("DELETE /meetings/:id/proposals/:number/withholding", clear_mark)
  router.change("PUT /meetings/:id/motions/:number/withholding", mark_motion)
  router.change("DELETE /meetings/:id/motions/:number/withholding", clear_motions_mark)
}

fn mark(clerk: Clerk, edit tx: Tx, id: Int, number: Number) {
  _ = storage.change(edit tx, access.bearer_of(clerk), id, proceedings => proceedings.mark(number))
}

fn clear_mark(clerk: Clerk, edit tx: Tx, id: Int, number: Number) {
  _ = storage.change(edit tx, access.bearer_of(clerk), id, proceedings => {
    proceedings.clear_mark(number)
  })
}

fn mark_motion(clerk: Clerk, edit tx: Tx, id: Int, number: Number) {
  _ = storage.change(edit tx, access.bearer_of(clerk), id, proceedings => {
    if not proceedings.agenda.has_motion(number) { fail error.not_found() }
    proceedings.mark(number)
  })
}

fn clear_motions_mark(clerk: Clerk, edit tx: Tx, id: Int, number: Number) {
  _ = storage.change(edit tx, access.bearer_of(clerk), id, proceedings => {
    if not proceedings.agenda.has_motion(number) { fail error.not_found() }
    proceedings.clear_mark(number)
  })
}
