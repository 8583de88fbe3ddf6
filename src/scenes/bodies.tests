// What the routes do with a body that they have no use for, or that's past a limit.
import json
import keys { KeyChecks }
import sql
import server/scenarios { BodyType, TestClient }
import server/test_db
import ./mill { add_account, admin, fake_keys, sign_in, with_mill, with_rows }
import ./replies { items_of, listed, order_status }
import ./requests {
  add_order, buy, buy_long_log, cancel, line_json, lines_json, log_json, offer, order_json,
  set_stock,
}

with scenarios
with Keys, KeyChecks = fake_keys()

// ## Routes that take no body

test "delivering, closing and canceling refuse lines, and change nothing" {
  with_mill(() => {
    set_stock(line_json(7))
    (id, two) = (add_order([line_json(5)]), lines_json([line_json(2)]))
    expect admin().post("/orders/{id}/deliver", two).status() == 400
    expect admin().post("/orders/{id}/deliver", "two, please").status() == 400
    expect admin().post("/orders/{id}/close", two).status() == 400
    expect order_status(id) == "open" and listed("/stock") == [line_json(7)]
    expect items_of(admin().post("/orders/{id}/deliver", `{}`)) == [line_json(5)]
    expect listed("/stock") == [line_json(2)]

    _ = add_order([line_json(4)])
    lot = buy_long_log()
    expect admin().post("/lots/{lot}/cancel", lines_json([line_json(1)])).status() == 400
    expect listed("/incoming") == [line_json(2)]
    expect cancel(lot) == 204 and listed("/incoming") == []
  })
}

test "withdrawing a lot and replacing a token refuse lines, and change nothing" {
  with_mill(() => {
    ann = add_account("ann", :seller)
    lot = "/lots/{offer(ann, "900", [log_json()]).int_at("id")}"
    expect ann.call("DELETE", lot, lines_json([])).status() == 400
    expect admin().post("/accounts/2/token", lines_json([])).status() == 400
    expect ann.get(lot).text_at("status") == "offered"

    expect ann.call("DELETE", lot, `{}`).status() == 204
    expect admin().post("/accounts/2/token", `{}`).status() == 201
    expect ann.get("/lots").status() == 401
  })
}

test "an empty object is as good as no body, however it's spaced or labeled" {
  with_mill(() => {
    set_stock(line_json(9))
    for body in ["", `{}`, "\{ }\n"] {
      for kind in [BodyType.json, BodyType.form] {
        expect admin().post("/orders/{add_order([line_json(1)])}/deliver", body, kind).status()
          == 200
        expect admin().post("/orders/{add_order([line_json(1)])}/close", body, kind).status() == 204
      }
    }

    _ = add_order([line_json(5)])
    expect admin().post("/lots/{buy_long_log()}/cancel", `{}`).status() == 204
  })
}

// This finds each route by itself, so it covers any that's added later. Order 1 could be delivered,
// lot 1 withdrawn and lot 2 canceled, and account 2 given a new token.
test "no route that changes anything ignores its body" {
  set_time_limit(120s)
  inserts: List<Sql> = [
    "insert into account (name, role) values ('bea', 'buyer'), ('ann', 'seller')",
    "insert into customer_order (customer) values ('Barn Builders')",
    "insert into order_line values (1, 1, 'oak', 'b', 150, 200, 3000, 5)",
    "insert into stock values ('oak', 'b', 150, 200, 3000, 7)",
    "insert into lot (id, seller_id, name, price) values (1, 3, 'Lot', 9), (2, 3, 'Lot', 9)",
  ]
  with_rows(inserts, () => {
    seller = sign_in("ann", 3)
    expect buy(admin(), 2, 9).status() == 200

    before = test_db.read_rows()
    var ignoring = Set<Text>()
    for (method, pattern) in scenarios.served_routes() {
      if method == "GET" { continue }
      for path in scenarios.fill_in_path(pattern, ["1", "2"]) {
        for body in [`{"unheard_of":1}`, `{}{}`, `{`, `[]`, `null`, `""`, " ", "a=1"] {
          statuses = [admin(), seller].map(client => client.call(method, path, body).status())
          if not (statuses.has(400) and statuses.all(status => status is 400 | 403)) {
            ignoring.add("{method} {pattern}")
          }
        }
      }
    }

    expect ignoring.keys() == []
    expect test_db.read_rows() == before
  })
}

// ## Limits

// The statuses from giving this name to a lot, a customer and an account.
fn statuses_for_name(seller: TestClient, name: Str) -> List<Int> {
  [
    offer(seller, "900", [log_json()], name).status(),
    admin().post("/orders", order_json([line_json(1)], name)).status(),
    admin()
      .post("/accounts", json.object().put("name", name).put("role", "buyer").finish())
      .status(),
  ]
}

test "a name has 1 to 100 characters, and no NUL" {
  with_mill(() => {
    ann = add_account("ann", :seller)
    expect statuses_for_name(ann, "é".repeat(100)) == [201, 201, 201]
    for bad in ["é".repeat(101), "", "a\0b"] {
      expect statuses_for_name(ann, bad) == [400, 400, 400]
    }
  })
}

test "a lot has at most 500 logs, an order 1 to 200 lines, and a line or a count a million beams" {
  with_mill(() => {
    expect offer(add_account("ann", :seller), "900", List.filled(501, log_json())).status() == 400
    for bad in [List<Text>(), List.filled(201, line_json(1)), [line_json(1_000_001)]] {
      expect admin().post("/orders", order_json(bad)).status() == 400
    }

    expect admin().put("/stock", line_json(1_000_001)).status() == 400
  })
}
