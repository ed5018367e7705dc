// Livestock contact tracing: an HTTP service on Postgres. Any number of copies can share the
// database. NOTES.md lists the rules that must always hold, and README.md says what checks each.

import cores
import keys
import settings
import system
import server/config
import server/db { Db, Tx }
import server/http
import ./access { Role }
import ./accounts
import ./animals
import ./cases
import ./database
import ./notices
import ./places
import ./reports
import ./revisions
import ./vet_visits

// Cases share nothing but the register, and only a report or a withdrawal changes that.
claim never uses access.register_to_write except [reports.add_report, reports.withdraw_report]

// Before you add to these, make sure that the route can't name someone else's place.
const open_to_keepers: List<Text> = [
  "GET /places",
  "GET /notices",
  "POST /places/:place_id/reports",
  "GET /places/:place_id/reports",
  "DELETE /reports/:id",
  "GET /healthz",
]

fn add_routes(edit router: http.Router<Text>) {
  // Every other route, and so all that shows a case, is for officers alone.
  claim before http.Router.adds(_, route, _) {
    route.entry is :staff or open_to_keepers.has(route.text)
  }

  accounts.add_routes(edit router)
  places.add_routes(edit router)
  reports.add_routes(edit router)
  cases.add_routes(edit router)
  vet_visits.add_routes(edit router)
  animals.add_routes(edit router)
  notices.add_routes(edit router)
  router.background(revisions.run)
  router.health("/healthz", () => true)
}

// HOSTS lists the names that the server answers to, and DATABASE_URL names the database.
fn main() {
  system.private_file_modes()  // so that this machine's other users can't read what it saves
  host = settings.host("HOST") else "127.0.0.1"
  port = settings.port("PORT") else 8080
  admin_token = Keys.get("ADMIN_TOKEN") else fail config.invalid("ADMIN_TOKEN", "it isn't set")
  if not keys.has_min_size(admin_token, 16) {
    fail config.invalid("ADMIN_TOKEN", "it's under 16 bytes, so it could be guessed")
  }

  http_config = http.Config { max_body: 65_536, staff_role: Int(Role.officer) }

  // Check the settings first, since a migration can't be undone.
  http_config.validate(host)

  // Large reports would often conflict if they were serializable. They take turns by locking their
  // animals instead, in `register.revise`.
  var opened = db.open_from_settings(db.all_read_committed())

  // A large trace computes for seconds between the reads of its snapshot.
  opened.idle_transaction_timeout = 30s
  opened.migrate<database.Migrations>()

  // Up to four cores serve requests. They share what's created above, and the database's
  // connections. Each has its own copy of anything that's created inside this call.
  cores.each(config.core_count(port), _ => {
    with Db = opened {
      http.serve(
        host,
        port,
        http_config,
        request => access.sign_in(request, admin_token),
        http.json_errors,
        add_routes,
      )
    }
  })
}
