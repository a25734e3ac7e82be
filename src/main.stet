// Follows sandbags from the depots to the weak spots of a dike, and plans deliveries around the
// rising water. Any number of copies can share the database. NOTES.md lists the rules that must
// always hold, and README.md says what keeps each of them.

import cores
import keys
import settings
import system
import server/config
import server/db { Db }
import server/http
import ./access { Login, Role }
import ./accounts
import ./database
import ./depots
import ./gauges
import ./ledger
import ./load_rows
import ./loads
import ./planning
import ./roads
import ./routes
import ./sites
import ./standard
import ./trucks

// Nothing that a load is judged by changes until those that are due back have been settled.
claim before access.levels_for(_) inside db.change { load_rows.settle returned _ }
claim before access.bands_for(_) inside db.change { load_rows.settle returned _ }
claim before access.roads_for(_) inside db.change { load_rows.settle returned _ }
claim before access.routes_for(_) inside db.change { load_rows.settle returned _ }
claim before access.legs_for(_) inside db.change { load_rows.settle returned _ }

// No bags are loaded unless a truck was found to be home in the same transaction.
claim before ledger.record(_, _, _, movement) inside db.change {
  if movement is :loaded(_) { loads.check_truck_is_home returned _ }
}

fn add_routes(edit router: http.Router<Login>) {
  accounts.add_routes(edit router)
  depots.add_routes(edit router)
  gauges.add_routes(edit router)
  standard.add_routes(edit router)
  sites.add_routes(edit router)
  roads.add_routes(edit router)
  routes.add_routes(edit router)
  trucks.add_routes(edit router)
  ledger.add_routes(edit router)
  loads.add_routes(edit router)
  planning.add_routes(edit router)
  router.health("/healthz", () => true)
}

// HOSTS lists the names that the server answers to, and DATABASE_URL names the database.
fn main() {
  system.private_file_modes()  // so that this machine's other users can't read what it saves
  host = settings.host("HOST") else "127.0.0.1"
  port = settings.port("PORT") else 8080
  admin_token = Keys.get("ADMIN_TOKEN") else fail config.invalid("ADMIN_TOKEN", "it isn't set")
  if not keys.has_min_size(admin_token, 16) {
    fail config.invalid("ADMIN_TOKEN", "it's under 16 bytes, so it could be guessed")
  }

  http_config = http.Config { max_body: 262_144, staff_role: Int(Role.officer) }

  // Check the settings first, since a migration can't be undone.
  http_config.validate(host)

  // Transactions behave as if they ran one at a time, across all copies of the server. So what a
  // handler has checked is still true when it commits.
  var opened = db.open_from_settings(db.all_serializable())
  opened.migrate<database.Migrations>()

  // Up to four cores serve requests. They share what's created above, and the database's
  // connections. Each has its own copy of anything that's created inside this call.
  cores.each(config.core_count(port), _ => {
    with Db = opened {
      http.serve(
        host,
        port,
        http_config,
        request => access.sign_in(request, admin_token),
        http.json_errors,
        add_routes,
      )
    }
  })
}
