// An HTTP service that tracks returnable crates, charges rent on them and settles disputes over the
// counts. Any number of copies can share the database. NOTES.md lists what must always hold.

import cores
import keys
import settings
import system
import tzdata
import server/config
import server/db { Db }
import server/http
import ./access
import ./accounts
import ./collection_list
import ./contracts
import ./counts
import ./crate_types
import ./credit_limit
import ./database
import ./deposits
import ./disputed_rent
import ./disputes
import ./movements
import ./places
import ./rent_once
import ./statements
import ./stays
import ./stock

fn add_routes(edit router: http.Router<Text>) {
  crate_types.add_routes(edit router)
  places.add_routes(edit router)
  accounts.add_routes(edit router)
  movements.add_routes(edit router)
  stock.add_routes(edit router)
  contracts.add_routes(edit router)
  statements.add_routes(edit router)
  disputes.add_routes(edit router)
  counts.add_routes(edit router)
  collection_list.add_routes(edit router)
  stays.add_routes(edit router)
  router.health("/healthz", () => true)
}

// HOSTS lists the names that the server answers to, and DATABASE_URL names the database.
fn main() {
  system.private_file_modes()  // so that this machine's other users can't read what it saves
  host = settings.host("HOST") else "127.0.0.1"
  port = settings.port("PORT") else 8080
  admin_token = Keys.get("ADMIN_TOKEN") else fail config.invalid("ADMIN_TOKEN", "it isn't set")
  if not keys.has_min_size(admin_token, 16) {
    fail config.invalid("ADMIN_TOKEN", "it's under 16 bytes, so it could be guessed")
  }

  zone_name = Env.get("TIME_ZONE") else "UTC"
  time_zone = tzdata.load(zone_name) else fail config.invalid("TIME_ZONE", "it isn't a zone's name")
  http_config = http.Config { max_body: 65_536, calls_per_tenant: access.calls_at_once }

  // Check the settings first, since a migration can't be undone.
  http_config.validate(host)

  // Most writes meet at the depot's or a truck's count, so they queue for a lock (locks.stet),
  // where serializable transactions would keep conflicting.
  var opened = db.open_from_settings(db.all_read_committed())
  opened.migrate<database.Migrations>()

  // Up to four cores serve requests. They share what's created above, and the database's
  // connections.
  cores.each(config.core_count(port), _ => {
    with Db = opened, settings.Given = settings.give(time_zone) {
      http.serve(
        host,
        port,
        http_config,
        request => access.sign_in(request, admin_token),
        http.json_errors,
        add_routes,
      )
    }
  })
}
