// A mine's service for matching haul truck tires. Any number of copies can share the database.
// NOTES.md lists the rules that must always hold, and README.md says what keeps each of them.

import cores
import keys
import settings
import system
import server/config
import server/db { Db, Tx }
import server/http
import ./access { Role }
import ./accounts
import ./database
import ./limits
import ./tires
import ./plans
import ./records
import ./registration
import ./trucks

// A truck or a tire is only changed by saving a Draft that began as the rows that were just loaded.
// So the claims in src/draft.stet hold for every route.
claim never uses access.tires_for except [records.save, records.add_tire]
claim never uses access.trucks_for except [records.save]
claim never uses access.trucks_to_add except [records.add_truck]

claim before records.save(_, _, draft) inside records.change {
  not records.save called
    and last records.part_of_fleet returned loaded
    and identical(draft.loaded, loaded)
}

// Nothing else writes to the database. Before you list another, see that it leaves those two tables
// alone.
claim never uses Db.write except [
  records.save,
  records.add_tire,
  records.add_truck,
  limits.set_limits,
  accounts.add_account,
  accounts.replace_token,
]

fn add_routes(edit router: http.Router<Text>) {
  accounts.add_routes(edit router)
  trucks.add_routes(edit router)
  limits.add_routes(edit router)
  registration.add_routes(edit router)
  tires.add_routes(edit router)
  plans.add_routes(edit router)
  router.health("/healthz", () => true)
}

// HOSTS lists the names that the server answers to, and DATABASE_URL names the database.
fn main() {
  system.private_file_modes()  // so that this machine's other users can't read what it saves
  host = settings.host("HOST") else "127.0.0.1"
  port = settings.port("PORT") else 8080
  admin_token = Keys.get("ADMIN_TOKEN") else fail config.invalid("ADMIN_TOKEN", "it isn't set")
  if not keys.has_min_size(admin_token, 16) {
    fail config.invalid("ADMIN_TOKEN", "it's under 16 bytes, so it could be guessed")
  }

  http_config = http.Config { max_body: 65_536, staff_role: Int(Role.engineer) }

  // Check the settings first, since a migration can't be undone.
  http_config.validate(host)

  // Transactions behave as if they ran one at a time, across all copies of the server. So what a
  // handler has checked is still true when it commits.
  var opened = db.open_from_settings(db.all_serializable())
  opened.migrate<database.Migrations>()

  // Up to four cores serve requests. They share what's created above, and the database's
  // connections. Each has its own copy of anything that's created inside this call
  // (`stet doc SERVICE.cores`).
  cores.each(config.core_count(port), _ => {
    with Db = opened {
      http.serve(
        host,
        port,
        http_config,
        request => access.sign_in(request, admin_token),
        http.json_errors,
        add_routes,
      )
    }
  })
}
