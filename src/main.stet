// A service that follows a workshop's instruments through inspection and rework, and estimates how
// many blanks to forge. Any number of copies can share the database. NOTES.md has its rules.

import cores
import keys
import settings
import system
import server/config
import server/db { Db, Tx }
import server/http
import server/slots { Slots }
import ./access { Bearer, Role }
import ./accounts
import ./database
import ./estimates
import ./history
import ./inspections
import ./orders
import ./refusals
import ./routes
import ./shortfalls

// A handler only writes after its token has been checked in the same transaction. These are all the
// ways that the handlers write, so add a line for any other.
claim before db.Tx.insert_all(_, _, _, _) inside db.change { access.hold_token returned _ }
claim before db.Tx.execute_one(_, _) inside db.change { access.hold_token returned _ }
claim before db.Tx.must_change(_, _) inside db.change { access.hold_token returned _ }
claim before db.Tx.try_execute(_, _) inside db.change { access.hold_token returned _ }
claim before db.Tx.execute(_, _) inside db.change { access.hold_token returned _ }

fn add_routes(edit router: http.Router<Bearer>) {
  // Only a manager changes anything, apart from recording an inspection or voiding one.
  claim before http.Router.adds(_, added, _) {
    added.entry is :staff
      or not added.writes
      or added.text == "POST /orders/:id/inspections"
      or added.text == "POST /inspections/:id/void"
  }

  accounts.add_routes(edit router)
  routes.add_routes(edit router)
  orders.add_routes(edit router)
  inspections.add_routes(edit router)
  history.add_routes(edit router)
  estimates.add_routes(edit router)
  shortfalls.add_routes(edit router)
  router.health("/healthz", () => true)
}

// HOSTS lists the names that the server answers to, and DATABASE_URL names the database.
fn main() {
  system.private_file_modes()  // so that this machine's other users can't read what it saves
  host = settings.host("HOST") else "127.0.0.1"
  port = settings.port("PORT") else 8080
  admin_token = Keys.get("ADMIN_TOKEN") else fail config.invalid("ADMIN_TOKEN", "it isn't set")
  if not keys.has_min_size(admin_token, 16) {
    fail config.invalid("ADMIN_TOKEN", "it's under 16 bytes, so it could be guessed")
  }

  http_config = http.Config { max_body: 65_536, staff_role: Int(Role.manager) }

  // Check the settings first, since a migration can't be undone.
  http_config.validate(host)

  // Transactions behave as if they ran one at a time, across all copies of the server. So what a
  // handler has checked is still true when it commits.
  var opened = db.open_from_settings(db.all_serializable())
  opened.migrate<database.Migrations>()

  // Up to four cores serve requests. They share what's created above, the database's connections
  // and the slots. Each has its own copy of anything that's created inside `cores.each`.
  with Slots = slots.SlotTable.new() {
    cores.each(config.core_count(port), _ => {
      with Db = opened {
        http.serve(
          host,
          port,
          http_config,
          request => access.sign_in(request, admin_token),
          refusals.respond,
          add_routes,
        )
      }
    })
  }
}
