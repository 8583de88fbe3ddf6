// What any route does with a body that it has no use for.
import keys { KeyChecks }
import sql
import server/scenarios { BodyType }
import server/test_db
import ./mill { admin, fake_keys, sign_in, with_mill, with_rows }
import ./replies { items_of, listed, order_status }
import ./requests { add_order, buy, buy_long_log, cancel, line_json, lines_json, set_stock }

with scenarios
with Keys, KeyChecks = fake_keys()

test "delivering, closing and canceling refuse lines, and change nothing" {
  with_mill(() => {
    set_stock(line_json(7))
    (id, two) = (add_order([line_json(5)]), lines_json([line_json(2)]))
    expect admin().post("/orders/{id}/deliver", two).status() == 400
    expect admin().post("/orders/{id}/deliver", "two, please").status() == 400
    expect admin().post("/orders/{id}/close", two).status() == 400
    expect order_status(id) == "open" and listed("/stock") == [line_json(7)]
    expect items_of(admin().post("/orders/{id}/deliver", `{}`)) == [line_json(5)]
    expect listed("/stock") == [line_json(2)]

    _ = add_order([line_json(4)])
    lot = buy_long_log()
    expect admin().post("/lots/{lot}/cancel", lines_json([line_json(1)])).status() == 400
    expect listed("/incoming") == [line_json(2)]
    expect cancel(lot) == 204 and listed("/incoming") == []
  })
}

test "an empty object is as good as no body, however it's spaced or labeled" {
  with_mill(() => {
    set_stock(line_json(9))
    for body in ["", `{}`, "\{ }\n"] {
      for kind in [BodyType.json, BodyType.form] {
        expect admin().post("/orders/{add_order([line_json(1)])}/deliver", body, kind).status()
          == 200
        expect admin().post("/orders/{add_order([line_json(1)])}/close", body, kind).status() == 204
      }
    }

    _ = add_order([line_json(5)])
    expect admin().post("/lots/{buy_long_log()}/cancel", `{}`).status() == 204
  })
}

// This finds each route by itself, so it covers any that's added later. Order 1 could be delivered,
// lot 1 withdrawn and lot 2 canceled, and account 2 given a new token.
test "no route that changes anything ignores its body" {
  set_time_limit(120s)
  inserts: List<Sql> = [
    "insert into account (name, role) values ('bea', 'buyer'), ('ann', 'seller')",
    "insert into customer_order (customer) values ('Barn Builders')",
    "insert into order_line values (1, 1, 'oak', 'b', 150, 200, 3000, 5)",
    "insert into stock values ('oak', 'b', 150, 200, 3000, 7)",
    "insert into lot (id, seller_id, name, price) values (1, 3, 'Lot', 9), (2, 3, 'Lot', 9)",
  ]
  with_rows(inserts, () => {
    seller = sign_in("ann", 3)
    expect buy(admin(), 2, 9).status() == 200

    before = test_db.read_rows()
    var ignoring = Set<Text>()
    for (method, pattern) in scenarios.served_routes() {
      if method == "GET" { continue }
      for path in scenarios.fill_in_path(pattern, ["1", "2"]) {
        for body in [`{"unheard_of":1}`, `{}{}`, `{`, `[]`, `null`, `""`, " ", "a=1"] {
          statuses = [admin(), seller].map(client => client.call(method, path, body).status())
          if not (statuses.has(400) and statuses.all(status => status is 400 | 403)) {
            ignoring.add("{method} {pattern}")
          }
        }
      }
    }

    expect ignoring.keys() == []
    expect test_db.read_rows() == before
  })
}
