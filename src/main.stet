// Plans a railway's temporary speed restrictions, and the signs that warn of them. Any number of
// copies can share the database. NOTES.md has the rules that must always hold, and README.md says
// what makes sure of each.

import cores
import keys
import settings
import system
import server/config
import server/db { Db, Tx }
import server/http
import ./access { Role }
import ./accounts
import ./braking_table
import ./calendar
import ./database
import ./decisions
import ./lists
import ./moments
import ./nights
import ./proposals
import ./repeats
import ./tracks

// Each of these routes has claims about what it writes, and no other can write those tables.
claim never uses access.own_proposals except [proposals.propose, decisions.withdraw, repeats.repeat]

claim never uses access.restrictions_to_decide except [
  decisions.approve,
  decisions.reject,
  decisions.lift,
  repeats.repeat,
]

claim never uses access.lists_to_issue except [nights.issue]

fn add_routes(edit router: http.Router<Text>) {
  accounts.add_routes(edit router)
  braking_table.add_routes(edit router)
  tracks.add_routes(edit router)
  proposals.add_routes(edit router)

  // A full track can take 0.1 s, which is too near the usual limit on a slow machine.
  router.with(http.Options { cpu: 2s }, group => {
    decisions.add_routes(edit group)
    moments.add_routes(edit group)
    repeats.add_routes(edit group)
  })

  // A plan goes through two whole days, which takes seconds if a full track's restrictions are
  // heaped.
  router.with(http.Options { cpu: 30s }, group => {
    nights.add_routes(edit group)
    lists.add_routes(edit group)
  })

  router.health("/healthz", () => true)
}

// HOSTS lists the names that the server answers to, and DATABASE_URL names the database.
pub fn main() {
  system.private_file_modes()  // so that this machine's other users can't read what it saves
  host = settings.host("HOST") else "127.0.0.1"
  port = settings.port("PORT") else 8080
  admin_token = Keys.get("ADMIN_TOKEN") else fail config.invalid("ADMIN_TOKEN", "it isn't set")
  if not keys.has_min_size(admin_token, 16) {
    fail config.invalid("ADMIN_TOKEN", "it's under 16 bytes, so it could be guessed")
  }

  mornings = calendar.from_settings()
  http_config = http.Config { max_body: 65_536, staff_role: Int(Role.admin) }

  // Check the settings first, since a migration can't be undone.
  http_config.validate(host)

  // Transactions behave as if they ran one at a time, across all copies of the server. So what a
  // handler has checked is still true when it commits.
  var opened = db.open_from_settings(db.all_serializable())
  opened.migrate<database.Migrations>()

  // Up to four cores serve requests. They share what's created above, and the database's
  // connections.
  cores.each(config.core_count(port), _ => {
    with Db = opened, settings.Given = settings.give(mornings) {
      http.serve(
        host,
        port,
        http_config,
        request => access.sign_in(request, admin_token),
        http.json_errors,
        add_routes,
      )
    }
  })
}
