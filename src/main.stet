// A survival game's administration service, which folds one world into another. Any number of
// copies can share the database. NOTES.md lists what must always hold, and README.md says what
// keeps each of those rules.

import cores
import keys
import settings
import system
import server/config
import server/db { Db, Tx }
import server/http
import server/kept_replies
import ./access { Role }
import ./accounts
import ./applying
import ./bases
import ./characters
import ./choices
import ./clans
import ./database
import ./items
import ./merger_routes
import ./notices
import ./respawns
import ./saved_decisions
import ./storage
import ./time_limits
import ./worlds

// No other route carries out a plan, so none can skip the comparison with its preview.
claim never uses applying.apply except [merger_routes.apply]

fn add_routes(edit router: http.Router<Text>, opened: db.Database) {
  from opened

  accounts.add_routes(edit router)
  worlds.add_routes(edit router)
  clans.add_routes(edit router)
  characters.add_routes(edit router)
  bases.add_routes(edit router)
  respawns.add_routes(edit router)
  items.add_routes(edit router)
  merger_routes.add_routes(edit router, opened)
  saved_decisions.add_routes(edit router)
  choices.add_routes(edit router)
  notices.add_routes(edit router)
  storage.add_routes(edit router)
  kept_replies.delete_when_expired(edit router)
  router.health("/healthz", () => true)
}

// HOSTS lists the names that the server answers to, and DATABASE_URL names the database.
fn main() {
  system.private_file_modes()  // so that this machine's other users can't read what it saves
  host = settings.host("HOST") else "127.0.0.1"
  port = settings.port("PORT") else 8080
  admin_token = Keys.get("ADMIN_TOKEN") else fail config.invalid("ADMIN_TOKEN", "it isn't set")
  if not keys.has_min_size(admin_token, 16) {
    fail config.invalid("ADMIN_TOKEN", "it's under 16 bytes, so it could be guessed")
  }

  http_config = http.Config { max_body: 65_536, staff_role: Int(Role.operator) }
  limits = http.Options { time_limit: time_limits.max_request_time }

  // Check the settings first, since a migration can't be undone.
  http_config.validate(host)

  // Transactions behave as if they ran one at a time, across all copies of the server. So what a
  // handler has checked is still true when it commits.
  var opened = db.open_from_settings(db.all_serializable())
  opened.idle_transaction_timeout = time_limits.max_idle_time
  opened.max_write_pause = time_limits.max_write_pause
  opened.migrate<database.Migrations>()

  // Up to four cores serve requests. They share what's created above, and the database's
  // connections. Each has its own copy of anything that's created inside this call.
  cores.each(config.core_count(port), _ => {
    with Db = opened {
      http.serve(
        host,
        port,
        http_config,
        request => access.sign_in(request, admin_token),
        http.json_errors,
        router => router.with(limits, group => add_routes(edit group, opened)),
      )
    }
  })
}
