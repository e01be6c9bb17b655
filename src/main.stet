// Amendments in voting order: an HTTP service on Postgres for one council. Any number of copies can
// share the database. NOTES.md lists the rules that must always hold.

import cores
import keys
import settings
import system
import server/config
import server/db { Db, Tx }
import server/http
import ./access { Bearer, Role }
import ./accounts
import ./database
import ./marks
import ./meetings
import ./proposals
import ./public
import ./questions
import ./storage
import ./votes

// Once a meeting has been added, it's only written by the function that keeps its rules.
claim never uses Db.write except [
  storage.change,
  meetings.add_meeting,
  accounts.add_account,
  accounts.replace_token,
  accounts.revoke_token,
]

// Nothing is saved unless the caller's token is still good in that same transaction.
claim before Db.write inside db.change { access.hold_token returned _ }

fn add_routes(edit router: http.Router<Bearer>) {
  accounts.add_routes(edit router)
  meetings.add_routes(edit router)
  proposals.add_routes(edit router)
  questions.add_routes(edit router)
  votes.add_routes(edit router)
  marks.add_routes(edit router)
  public.add_routes(edit router)
  router.health("/healthz", () => true)
}

// HOSTS lists the names that the server answers to, and DATABASE_URL names the database.
fn main() {
  system.private_file_modes()  // so that this machine's other users can't read what it saves
  host = settings.host("HOST") else "127.0.0.1"
  port = settings.port("PORT") else 8080
  admin_token = Keys.get("ADMIN_TOKEN") else fail config.invalid("ADMIN_TOKEN", "it isn't set")
  if not keys.has_min_size(admin_token, 16) {
    fail config.invalid("ADMIN_TOKEN", "it's under 16 bytes, so it could be guessed")
  }

  // In the fullest meeting, a request computes for about a tenth of a second (test/costliest.py).
  // Listing the longest record takes under a second (slow/most_annulments.py).
  http_config = http.Config { max_body: 65_536, cpu: 2s, staff_role: Int(Role.clerk) }

  // Check the settings first, since a migration can't be undone.
  http_config.validate(host)

  // Transactions behave as if they ran one at a time, across all copies of the server. So what a
  // handler has checked is still true when it commits.
  var opened = db.open_from_settings(db.all_serializable())
  opened.migrate<database.Migrations>()

  // Up to four cores serve requests. They share what's created above, and the database's
  // connections. Each has its own copy of anything that's created inside this call.
  cores.each(config.core_count(port), _ => {
    with Db = opened {
      http.serve(
        host,
        port,
        http_config,
        request => access.sign_in(request, admin_token),
        http.json_errors,
        add_routes,
      )
    }
  })
}
