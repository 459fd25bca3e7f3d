// A service that follows parts borrowed between safari vehicles. NOTES.md has the rules that must
// always hold, and README.md says what keeps each. Any number of copies can share the database.

import cores
import error
import keys
import settings
import system
import server/config
import server/db { Db, Tx }
import server/http
import ./access { Role }
import ./accounts
import ./chains
import ./database
import ./departures
import ./donors
import ./gaps
import ./order_log
import ./order_views
import ./parts
import ./positions
import ./reservations
import ./trips
import ./vehicles

fn add_routes(edit router: http.Router<Text>) {
  accounts.add_routes(edit router)
  parts.add_routes(edit router)
  vehicles.add_routes(edit router)
  positions.add_routes(edit router)
  trips.add_routes(edit router)
  chains.add_routes(edit router)

  // These weigh every gap against every order, or every position against one gap.
  router.with(http.Options { cpu: 2s }, group => {
    order_views.add_routes(edit group)
    order_log.add_routes(edit group)
    gaps.add_routes(edit group)
    donors.add_routes(edit group)
    departures.add_routes(edit group)
    reservations.add_routes(edit group)
  })

  router.health("/healthz", () => true)
}

fn error_reply(request: http.Request, e: error.Error) -> http.Response {
  reservations.reply_naming_vehicle(e) else http.json_errors(request, e)
}

// HOSTS lists the names that the server answers to, and DATABASE_URL names the database.
pub fn main() {
  system.private_file_modes()  // so that this machine's other users can't read what it saves
  host = settings.host("HOST") else "127.0.0.1"
  port = settings.port("PORT") else 8080
  admin_token = Keys.get("ADMIN_TOKEN") else fail config.invalid("ADMIN_TOKEN", "it isn't set")
  if not keys.has_min_size(admin_token, 16) {
    fail config.invalid("ADMIN_TOKEN", "it's under 16 bytes, so it could be guessed")
  }

  http_config = http.Config { max_body: 65_536, staff_role: Int(Role.manager) }

  // Check the settings first, since a migration can't be undone.
  http_config.validate(host)

  // Transactions behave as if they ran one at a time, across all copies of the server. So what a
  // handler has checked is still true when it commits.
  var opened = db.open_from_settings(db.all_serializable(), plain: db.plain_of<database.Migrations>)
  opened.migrate<database.Migrations>()

  // Up to four cores serve requests. They share what's created above, and the database's
  // connections. Each has its own copy of anything that's created inside this call.
  cores.each(config.core_count(port), _ => {
    with Db = opened {
      http.serve(
        host,
        port,
        http_config,
        request => access.sign_in(request, admin_token),
        error_reply,
        add_routes,
      )
    }
  })
}
