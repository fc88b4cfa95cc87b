// A service that keeps engineering requirements, and splits and merges them along with their
// evidence. Any number of copies can share the database. NOTES.md lists the rules that must always
// hold, and README.md says what checks each of them.

import cores
import keys
import settings
import system
import server/config
import server/db { Db, Tx }
import server/http
import ./access { Bearer, Role }
import ./accounts
import ./baselines
import ./changes
import ./database
import ./reviews
import ./restructuring
import ./coverage
import ./editing
import ./results
import ./requirements
import ./wording_history
import ./wordings

fn add_routes(edit router: http.Router<Bearer>) {
  accounts.add_routes(edit router)
  wordings.add_routes(edit router)
  requirements.add_routes(edit router)
  results.add_routes(edit router)
  editing.add_routes(edit router)
  coverage.add_routes(edit router)
  restructuring.add_routes(edit router)
  reviews.add_routes(edit router)
  baselines.add_routes(edit router)
  changes.add_routes(edit router)
  router.health("/healthz", () => true)
}

// HOSTS lists the names that the server answers to, and DATABASE_URL names the database.
fn main() {
  system.private_file_modes()  // so that this machine's other users can't read what it saves
  host = settings.host("HOST") else "127.0.0.1"
  port = settings.port("PORT") else 8080
  admin_token = Keys.get("ADMIN_TOKEN") else fail config.invalid("ADMIN_TOKEN", "it isn't set")
  if not keys.has_min_size(admin_token, 16) {
    fail config.invalid("ADMIN_TOKEN", "it's under 16 bytes, so it could be guessed")
  }

  http_config = http.Config { max_body: 65_536, staff_role: Int(Role.lead) }

  // Check the settings first, since a migration can't be undone.
  http_config.validate(host)

  // Transactions behave as if they ran one at a time, across all copies of the server. So what a
  // handler has checked is still true when it commits.
  var opened = db.open_from_settings(db.all_serializable())

  // One that keeps conflicting gets to run alone, but only if it takes less than this. The largest
  // splits and merges take seconds.
  opened.max_write_pause = 10s
  opened.migrate<database.Migrations>()

  // The last run may have been stopped just after it saved a new wording.
  with Db = opened { wording_history.settle() }

  // Up to four cores serve requests. They share what's created above, and the database's
  // connections. Each has its own copy of anything that's created inside this call.
  cores.each(config.core_count(port), _ => {
    with Db = opened {
      http.serve(
        host,
        port,
        http_config,
        request => access.sign_in(request, admin_token),
        http.json_errors,
        add_routes,
      )
    }
  })
}
