// A sawmill's service, which tests the logs that sellers offer against its customers' open orders.
// Any number of copies can share the database. NOTES.md lists the rules that must always hold.

import cores
import keys
import settings
import system
import server/config
import server/db { Db, Tx }
import server/http { MaybeStaff, SignedIn, Staff }
import server/owned
import server/tables
import ./access { Role }
import ./accounts
import ./database
import ./deliveries
import ./lots
import ./orders
import ./plan_view
import ./planning
import ./purchases
import ./ranking_view
import ./species
import ./stock
import ./suggestion_view
import ./yard

// ## What a seller can reach
// These cover every route, including any that's added later. They trust `access.sign_in` to say who
// is calling, and the library to keep a statement to the rows that it's given.

// A seller isn't staff, and only these routes let in anyone who isn't.
claim before http.serve(config: config) { config.staff_role == Int(Role.buyer) > Int(Role.seller) }

claim before http.Router.adds(_, route, _) {
  route.entry is :staff
    or route.text is "GET /healthz" | "GET /species" | "POST /lots" | "GET /lots" | "GET /lots/:id"
      | "PUT /lots/:id/price" | "DELETE /lots/:id"
}

spec fn is_from_staff() -> Bool {
  http.Call<Staff<Text>>.verified returned _
    or any http.Call<MaybeStaff<Text>>.verified(_) returned user { user.staff is not none }
}

// Only a request from staff reaches the orders, the stock, the purchases, or everyone's lots, logs
// or accounts.
claim before access.mills_own() inside http.run_route { is_from_staff() }
claim before owned.Whole.for_staff(_, _) inside http.run_route { is_from_staff() }

claim never uses tables.Shared.rows except [
  access.mills_own,
  access.species,
  access.species_to_edit,
]

// Any other lots and logs that a request reaches are those of whoever sent it.
claim before SignedIn<Text>.owner(owner) inside http.run_route {
  (any http.Call<SignedIn<Text>>.verified(_) returned caller { caller.id == owner.id })
    or any http.Call<MaybeStaff<Text>>.verified(_) returned user { user.caller.id == owner.id }
}

// ## The server

fn add_routes(edit router: http.Router<Text>) {
  accounts.add_routes(edit router)
  species.add_routes(edit router)
  lots.add_routes(edit router)
  orders.add_routes(edit router)
  deliveries.add_routes(edit router)
  stock.add_routes(edit router)
  yard.add_routes(edit router)
  plan_view.add_routes(edit router)
  ranking_view.add_routes(edit router)
  suggestion_view.add_routes(edit router)
  purchases.add_routes(edit router)
  router.health("/healthz", () => true)
}

// HOSTS lists the names that the server answers to, and DATABASE_URL names the database.
fn main() {
  system.private_file_modes()  // so that this machine's other users can't read what it saves
  host = settings.host("HOST") else "127.0.0.1"
  port = settings.port("PORT") else 8080
  admin_token = Keys.get("ADMIN_TOKEN") else fail config.invalid("ADMIN_TOKEN", "it isn't set")
  if not keys.has_min_size(admin_token, 16) {
    fail config.invalid("ADMIN_TOKEN", "it's under 16 bytes, so it could be guessed")
  }

  saw = planning.Saw { allowance_mm: settings.int("CUT_ALLOWANCE_MM", 0, 1_000) else 10 }

  // The largest body is a lot of 500 logs, whose species' names may be written in escapes.
  http_config = http.Config { max_body: 524_288, staff_role: Int(Role.buyer) }

  // Check the settings first, since a migration can't be undone.
  http_config.validate(host)

  // Transactions behave as if they ran one at a time, across all copies of the server. So what a
  // handler has checked is still true when it commits.
  var opened = db.open_from_settings(db.all_serializable())
  opened.migrate<database.Migrations>()

  // Up to four cores serve requests. They share what's created above, and the database's
  // connections. Each has its own copy of anything that's created inside this call.
  cores.each(config.core_count(port), _ => {
    with Db = opened, settings.Given = settings.give(saw) {
      http.serve(
        host,
        port,
        http_config,
        request => access.sign_in(request, admin_token),
        http.json_errors,
        add_routes,
      )
    }
  })
}
