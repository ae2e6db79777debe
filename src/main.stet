// A magazine's books, kept issue by issue. Any number of copies can share the database.
// database.stet has the tables, access.stet says who may do what, and NOTES.md has the rules.

import cores
import keys
import settings
import system
import server/config
import server/db { Db }
import server/http
import server/verbs
import ./access { Role, User }
import ./accounts
import ./billing
import ./database
import ./deliveries
import ./entries
import ./issues
import ./owed
import ./payments
import ./profit
import ./readers
import ./renewals
import ./subscriptions

fn add_routes(edit router: http.Router<User>) {
  // A shop can only list deliveries, report on them, list payments and read a statement. Every
  // other route to the books is for staff.
  claim before http.Router.adds(_, route, _) {
    route.entry is :staff
      or (route.entry is :maybe_staff
        and (route.text == "GET /deliveries"
          or route.text == "PUT /deliveries/:id/report"
          or route.text == "GET /payments"
          or route.text == "GET /shops/:id/statement"))
      or route.text == "GET /healthz"
  }

  // Only the route that makes a token may ignore an idempotency key. One that does has to come
  // after the others, and no other route comes after them.
  claim before verbs.Verbs.change(_, _, _, key) {
    key is not :ignored or add_routes_that_count_retries_once returned _
  }

  claim before http.Router.adds(_, route, _) {
    if add_routes_that_count_retries_once returned _ { route.text == "POST /accounts/:id/token" }
  }

  // Each of these would be a way around that.
  claim http.Router.ignore_idempotency_keys never called
  claim verbs.Verbs.write never called and verbs.Verbs.write_stream never called
  claim verbs.Verbs.change_after never called and verbs.Verbs.change_then never called

  add_routes_that_count_retries_once(edit router)
  accounts.add_token_route(edit router)
}

fn add_routes_that_count_retries_once(edit router: http.Router<User>) {
  accounts.add_routes(edit router)
  issues.add_routes(edit router)
  readers.add_routes(edit router)
  subscriptions.add_routes(edit router)
  entries.add_routes(edit router)
  deliveries.add_routes(edit router)
  payments.add_routes(edit router)
  billing.add_routes(edit router)
  profit.add_routes(edit router)
  owed.add_routes(edit router)
  renewals.add_routes(edit router)
  router.health("/healthz", () => true)
}

// HOSTS lists the names that the server answers to, and DATABASE_URL names the database.
pub fn main() {
  system.private_file_modes()  // so that this machine's other users can't read what it saves
  host = settings.host("HOST") else "127.0.0.1"
  port = settings.port("PORT") else 8080
  admin_token = Keys.get("ADMIN_TOKEN") else fail config.invalid("ADMIN_TOKEN", "it isn't set")
  if not keys.has_min_size(admin_token, 16) {
    fail config.invalid("ADMIN_TOKEN", "it's under 16 bytes, so it could be guessed")
  }

  http_config = http.Config { max_body: 65_536, staff_role: Int(Role.staff) }

  // Check the settings first, since a migration can't be undone.
  http_config.validate(host)

  // Transactions behave as if they ran one at a time, across all copies of the server. So what a
  // handler has checked is still true when it commits.
  var opened = db.open_from_settings(db.all_serializable())
  opened.migrate<database.Migrations>()

  // Up to four cores serve requests. They share what's created above, and the database's
  // connections. Each has its own copy of anything that's created inside this call.
  cores.each(config.core_count(port), _ => {
    with Db = opened {
      http.serve(
        host,
        port,
        http_config,
        request => access.sign_in(request, admin_token),
        http.json_errors,
        add_routes,
      )
    }
  })
}
