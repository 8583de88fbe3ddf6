// What a seller can see and change, tried on every route.
import keys { KeyChecks }
import server/access_test { Customer }
import server/request_search
import server/scenarios { anonymous }
import server/two_worlds
import ./mill { add_account, admin, fake_keys, with_mill }
import ./requests {
  add_order, cancel, deliver, line_json, lines_json, log_json, mark_sawn, offer, order_json,
  set_stock,
}

with scenarios
with Keys, KeyChecks = fake_keys()

fn set_up_seller(name: Str) -> Customer {
  seller = add_account(name, :seller)
  for _ in 0..2 { _ = offer(seller, "900", [log_json()], name) }
  _ = seller.get("/lots?after={seller.get("/lots?limit=1").text_at("next")}")
  _ = add_order([line_json(5)])
  set_stock(line_json(3))
  _ = deliver(add_order([line_json(1)]))
  bought = List.filled_by(3, _ => offer(seller, "900", [log_json()], name).int_at("id"))
  for id in bought {
    _ = admin().post("/lots/{id}/buy", `{"price":900,"min_covered_m3":0}`)
  }

  _ = mark_sawn(bought[0], lines_json([line_json(1)]))
  _ = cancel(bought[1])
  _ = admin().get("/suggestion?budget=900")
  Customer {
    people: [seller],
    staff: [admin()],
    staff_only: [
      "/accounts/*",
      "PUT /species/:name*",
      "/orders/*",
      "/stock",
      "/shortages",
      "/incoming",
      "/lots/:id/plan",
      "/lots/:id/buy",
      "/lots/:id/sawn",
      "/lots/:id/cancel",
      "/ranking",
      "/suggestion",
    ],
  }
}

// This finds each route by itself, and fails if one seller can see or change another's data.
test "each route keeps sellers apart" {
  set_time_limit(5m)
  access_test.run(with_mill, set_up_seller, [:shared("GET /species")])
}

test "no sequence of requests gets a 500" (seed: request_search.Seed) {
  set_time_limit(5m)
  request_search.run(with_mill, seed, set_up_seller)
}

// Bo offers a lot after the secret, and pages through his own, since a new id or a page's `next`
// could count what was offered in between.
test "a seller can't tell that another has offered a lot" {
  set_time_limit(5m)
  two_worlds.run(with_mill, worlds => {
    (ann, bo) = (add_account("ann", :seller), add_account("bo", :seller))
    _ = offer(bo, "700", [log_json()])
    _ = worlds.secretly(owner: ann, outsiders: [bo, anonymous()], () => offer(ann, "900", [
      log_json(),
    ]))

    for _ in 0..2 { _ = offer(bo, "800", [log_json()]) }
    _ = bo.get("/lots?after={bo.get("/lots?limit=2").text_at("next")}")
  })
}

test "a seller can't tell what the mill has on order or in stock" {
  set_time_limit(5m)
  is_order = each(true, false)
  two_worlds.run(with_mill, worlds => {
    bo = add_account("bo", :seller)
    _ = offer(bo, "700", [log_json()])
    _ = worlds.secretly(owner: admin(), outsiders: [bo, anonymous()], () => if is_order {
      admin().post("/orders", order_json([line_json(5)]))
    } else {
      admin().put("/stock", line_json(5))
    })

    _ = offer(bo, "800", [log_json()])
    for outsider in [bo, anonymous()] { _ = deliver(1, outsider) }
  })
}
