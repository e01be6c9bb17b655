// The routes by which a clerk withholds a dropped proposal from the public, and shows it again.
import error
import server/db { Tx }
import server/http
import server/verbs { Verbs }
import ./access { Bearer, Clerk }
import ./agenda { Number }
import ./storage

pub fn add_routes(edit router: http.Router<Bearer>) {
  router.change("PUT /meetings/:id/proposals/:number/withholding", mark_proposal)
  router.change("DELETE /meetings/:id/proposals/:number/withholding", clear_proposal)
  router.change("PUT /meetings/:id/motions/:number/withholding", mark_motion)
  router.change("DELETE /meetings/:id/motions/:number/withholding", clear_motion)
}

// What the path says that its number is. A motion has one mark, whichever path leads to it.
type Kind = proposal | motion

type Action = mark | clear

fn change_mark(clerk: Clerk, edit tx: Tx, id: Int, action: Action, kind: Kind, number: Number) {
  _ = storage.change(edit tx, access.bearer_of(clerk), id, proceedings => {
    if kind == :motion and not proceedings.agenda.has_motion(number) { fail error.not_found() }
    match action {
      :mark => proceedings.mark(number)
      :clear => proceedings.clear_mark(number)
    }
  })
}

fn mark_proposal(clerk: Clerk, edit tx: Tx, id: Int, number: Number) {
  change_mark(clerk, edit tx, id, :mark, :proposal, number)
}

fn clear_proposal(clerk: Clerk, edit tx: Tx, id: Int, number: Number) {
  change_mark(clerk, edit tx, id, :clear, :proposal, number)
}

fn mark_motion(clerk: Clerk, edit tx: Tx, id: Int, number: Number) {
  change_mark(clerk, edit tx, id, :mark, :motion, number)
}

fn clear_motion(clerk: Clerk, edit tx: Tx, id: Int, number: Number) {
  change_mark(clerk, edit tx, id, :clear, :motion, number)
}
