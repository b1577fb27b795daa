// Follows wedding gifts from their purchase to the store's holding room, and on to the couple's
// home. Any number of copies can share the database. NOTES.md has the rules that must always hold.

import cores
import keys
import settings
import system
import server/config
import server/db { Db, Tx }
import server/http
import ./access { Login, Role }
import ./accounts
import ./amendments
import ./calendar
import ./catalog
import ./credit
import ./database
import ./deliveries
import ./finishings
import ./gifts
import ./items
import ./planner
import ./registries
import ./room
import ./stock
import ./bookings
import ./pieces

// A new caller of these would be outside the claims of the functions that are listed.
claim never uses bookings.accept except [deliveries.accept]
claim never uses bookings.add except [deliveries.request, planner.plan]
claim never uses pieces.deliver except [deliveries.ship]
claim never uses pieces.carry_out_deal except [finishings.finish]

fn add_routes(edit router: http.Router<Login>) {
  accounts.add_routes(edit router)
  catalog.add_routes(edit router)
  registries.add_routes(edit router)
  items.add_routes(edit router)
  gifts.add_routes(edit router)
  stock.add_routes(edit router)
  amendments.add_routes(edit router)
  credit.add_routes(edit router)
  finishings.add_routes(edit router)
  deliveries.add_routes(edit router)
  planner.add_routes(edit router)
  room.add_routes(edit router)
  router.health("/healthz", () => true)
}

// HOSTS lists the names that the server answers to, and DATABASE_URL names the database.
pub fn main() {
  system.private_file_modes()  // so that this machine's other users can't read what it saves
  host = settings.host("HOST") else "127.0.0.1"
  port = settings.port("PORT") else 8080
  admin_token = Keys.get("ADMIN_TOKEN") else fail config.invalid("ADMIN_TOKEN", "it isn't set")
  if not keys.has_min_size(admin_token, 16) {
    fail config.invalid("ADMIN_TOKEN", "it's under 16 bytes, so it could be guessed")
  }

  store_zone = calendar.zone_from_settings()
  http_config = http.Config { max_body: 65_536, staff_role: Int(Role.staff) }

  // Check the settings first, since a migration can't be undone.
  http_config.validate(host)

  // Transactions behave as if they ran one at a time, across all copies of the server. So what a
  // handler has checked is still true when it commits.
  var opened = db.open_from_settings(db.all_serializable())
  opened.migrate<database.Migrations>()

  // Up to four cores serve requests. They share what's created above, and the database's
  // connections. Each has its own copy of anything that's created inside this call.
  cores.each(config.core_count(port), _ => {
    with Db = opened, settings.Given = settings.give(store_zone) {
      http.serve(
        host,
        port,
        http_config,
        request => access.sign_in(request, admin_token),
        http.json_errors,
        add_routes,
      )
    }
  })
}
