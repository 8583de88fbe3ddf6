// These tests run the real server beside an empty database, on a simulated network and clock.
import json
import random
import sql
import tasks
import server/access_test { Customer }
import server/db { Schema }
import server/request_search
import server/scenarios {
  BodyType, Reply, TestClient, anonymous, as_user, becomes_true, day, kill, set_peer, start, wait,
}
import server/test_db
import server/two_worlds
import ./demand { Batch }
import ./plan
import ./samples
import ./scenes/mill {
  add_account, admin, admin_token, fake_keys, new_token, set_bark, sign_in, with_mill, with_rows,
  with_server, with_token,
}
import ./scenes/replies {
  beams_supplied, cuts_in_each_log, is_conflict, items_of, listed, order_status, ranked_names,
}
import ./scenes/requests {
  add_order, buy, buy_long_log, cancel, close_order, deliver, line_json, lines_json, log_json,
  long_log, mark_sawn, offer, order_json, set_stock, with_three_lots,
}
import ./timber { Bark, Beam, Grade, Sawlog, Species }

with scenarios
with Keys, KeyChecks = fake_keys()

// ## Accounts and species

test "only an admin hands out tokens, and a new token ends the last one" {
  with_server(() => {
    ann = add_account("ann", each(Role.seller, Role.buyer, Role.sales))
    expect ann.get("/species").status() == 200 and anonymous().get("/species").status() == 401
    expect ann.post("/accounts", `{"name":"bo","role":"admin"}`).status() == 403
    expect ann.post("/accounts/1/token", "").status() == 403
    expect admin().post("/accounts/2/token", "").status() == 201
    expect ann.get("/species").status() == 401
  })
}

test "the first admin isn't told that its token was replaced, since only ADMIN_TOKEN can do that" {
  with_server(() => {
    reply = admin().post("/accounts/1/token", "")
    expect reply.status() == 409 and reply.contains("ADMIN_TOKEN")
  })
}

test "a token that an earlier build stored for the first admin doesn't work" {
  inserts: List<Sql> = [
    "update account set token_hash = sha256(repeat('a', 64)::bytea)",
    "insert into account values (2, 'bo', 'admin', sha256(repeat('b', 64)::bytea))",
  ]
  with_rows(inserts, () => {
    expect with_token("first", "a".repeat(64)).get("/accounts").status() == 401
    expect with_token("bo", "b".repeat(64)).get("/accounts").status() == 200
  })
}

// Account 1 is the first admin, 2 is another admin and 3 is a seller.
test "however tokens are replaced, only each account's latest one works" {
  set_time_limit(120s)
  changes = [each(0..=3), each(0..=3)]  // an account's id, or 0 for the setting
  with_server(() => {
    var latest: Map<Int, Text> = Map.of_pairs([(1, admin_token)])
    for id, role in Map.of_pairs([(2, Role.admin), (3, Role.seller)]) {
      _ = add_account("ann", role)
      latest[id] = new_token(id)
    }

    var issued = latest.values()
    for i, id in changes {
      if id == 0 {
        latest[1] = "{admin_token}, number {i}"
        Keys.put("ADMIN_TOKEN", latest[1])
        start([])
      } else {
        reply = with_token("admin", latest[1]).post("/accounts/{id}/token", "")
        expect reply.status() == 201 or id == 1
        if reply.status() == 201 { latest[id] = reply.text_at("token") }
      }

      issued += latest.values()
      for token in issued {
        expect with_token("anyone", token).get("/species").status()
          == if latest.values().has(token) { 200 } else { 401 }
      }
    }
  })
}

test "staff can look up who a seller is, and other sellers can't" {
  with_server(() => {
    (ann, buyer) = (add_account("ann", :seller), add_account("bea", :buyer))
    expect buyer.get("/accounts").json_at("items.1") == `{"id":2,"name":"ann","role":"seller"}`
    expect ann.get("/accounts").status() == 403
  })
}

test "an admin sets the bark of a species, and may correct it" {
  with_server(() => {
    expect admin().put("/species/oak", `{"bark_mm":15}`).status() == 204
    expect admin().put("/species/oak", `{"bark_mm":12}`).status() == 204
    expect admin().put("/species/oak", `{"bark_mm":-1}`).status() == 400
    expect add_account("sal", :sales).put("/species/oak", `{"bark_mm":0}`).status() == 403
    expect items_of(add_account("ann", :seller).get("/species")) == [`{"name":"oak","bark_mm":12}`]
  })
}

test "a species' name may have any punctuation, and up to 60 characters" {
  with_server(() => {
    ann = add_account("ann", :seller)
    for name in ["spruce/fir", "/", "Abies spp./fir", "50% oak?", "a%2Fb", "é/".repeat(30)] {
      expect admin().put("/species/{name.percent_encode()}", `{"bark_mm":9}`).status() == 204
      expect offer(ann, "900", [log_json(wood: name)]).status() == 201
    }

    expect admin().put("/species/{"a".repeat(61)}", `{"bark_mm":9}`).status() == 404
    for odd in ["a%00b", "a%0Ab", "..", "a%2F..%2Fb"] {
      expect admin().put("/species/{odd}", `{"bark_mm":9}`).status() == 400
    }

    expect ann.get("/species").int_at("items.size") == 6
  })
}

// ## Lots

test "a seller offers a lot, changes its price and withdraws it" {
  with_mill(() => {
    ann = add_account("ann", :seller)
    logs = [log_json(5_000), log_json(3_000, grade: "A")]
    id = offer(ann, "900", logs).int_at("id")
    expect ann.put("/lots/{id}/price", `{"price":850.50}`).status() == 204

    kill()
    start([])
    expect ann.get("/lots/{id}").json_at("price") == "850.50"
    expect ann.get("/lots/{id}").json_at("logs") == "[{logs.join(",")}]"
    expect ann.delete("/lots/{id}").status() == 204
    expect ann.get("/lots/{id}").status() == 404
    expect test_db.rows("select * from log").is_empty()
  })
}

test "a lot that makes no sense is refused whole" {
  with_mill(() => {
    ann = add_account("ann", :seller)
    for bad in [
      log_json(large_end_mm: 279),
      log_json(4),
      log_json(grade: "E"),
      log_json(wood: "Oak"),
    ] {
      expect offer(ann, "900", [log_json(), bad]).status() == 400
    }

    for price in ["0", "-5", "1.005"] { expect offer(ann, price, [log_json()]).status() == 400 }
    expect offer(ann, "900", []).status() == 400
    expect ann.get("/lots").int_at("items.size") == 0
  })
}

test "staff see every lot and may remove one, and a seller only their own" {
  with_mill(() => {
    (ann, bo, buyer) =
      (add_account("ann", :seller), add_account("bo", :seller), add_account("bea", :buyer))
    id = offer(ann, "900", [log_json()]).int_at("id")
    expect bo.get("/lots").int_at("items.size") == 0
    expect bo.get("/lots/{id}").status() == 404 and bo.delete("/lots/{id}").status() == 404
    expect bo.put("/lots/{id}/price", `{"price":1}`).status() == 404

    expect buyer.get("/lots").int_at("items.size") == 1
    expect buyer.get("/lots/{id}").int_at("logs.size") == 1
    expect buyer.put("/lots/{id}/price", `{"price":1}`).status() == 403
    expect offer(buyer, "900", [log_json()]).status() == 403
    expect buyer.delete("/lots/{id}").status() == 204
  })
}

test "lots are listed oldest first, and the older of two equal buys ranks first" {
  with_mill(() => {
    (ann, bo) = (add_account("ann", :seller), add_account("bo", :seller))
    names = List.filled_by(8, i => "Lot {i}")
    for i, name in names {
      _ = offer(if i % 2 == 0 { ann } else { bo }, "9", [log_json()], name)
    }

    _ = add_order([line_json(1)])
    expect ranked_names(admin()) == names

    first = admin().get("/lots?limit=4")
    second = admin().get("/lots?after={first.text_at("next")}")
    for i in 0..4 {
      expect first.text_at("items.{i}.name") == names[i]
      expect second.text_at("items.{i}.name") == names[4 + i]
      expect bo.get("/lots").text_at("items.{i}.name") == names[2 * i + 1]
    }
  })
}

test "lots from before ids were random keep their ids and their order" {
  inserts: List<Sql> = [
    "insert into account (name, role) values ('ann', 'seller')",
    "insert into lot (seller_id, name, price) values (2, 'first', 9), (2, 'second', 9)",
  ]
  with_rows(inserts, database.Migrations.steps[..8], () => {
    ann = sign_in("ann", 2)
    expect offer(ann, "9", [log_json()], "third").int_at("id") > 3
    expect ann.get("/lots").json_at("items.1")
      == `{"id":2,"seller_id":2,"name":"second","price":9.00,"status":"offered"}`
    expect ranked_names(admin()) == ["first", "second", "third"]
  })
}

test "only an offered lot is ranked, repriced or withdrawn, and lots can be listed by status" {
  inserts: List<Sql> = [
    "insert into account (name, role) values ('ann', 'seller'), ('bo', 'seller')",
    """
      insert into lot (id, seller_id, name, price, status) values (1, 2, 'offered', 9, 'offered'),
        (2, 2, 'bought', 9, 'bought'), (3, 2, 'sawn', 9, 'sawn'), (4, 2, 'canceled', 9, 'canceled')
      """,
  ]
  with_rows(inserts, () => {
    ann = sign_in("ann", 2)
    bo = sign_in("bo", 3)
    for id in 2..=4 {
      expect ann.put("/lots/{id}/price", `{"price":9}`).status() == 409
      expect ann.delete("/lots/{id}").status() == 409
      expect admin().delete("/lots/{id}").status() == 409
      expect bo.put("/lots/{id}/price", `{"price":9}`).status() == 404
      expect bo.delete("/lots/{id}").status() == 404
    }

    expect ranked_names(admin()) == ["offered"]
    expect ann.get("/lots").int_at("items.size") == 4
    expect ann.get("/lots?status=sold").status() == 400
    for status in ["offered", "bought", "sawn", "canceled"] {
      page = ann.get("/lots?status={status}")
      expect page.int_at("items.size") == 1 and page.text_at("items.0.status") == status
      expect bo.get("/lots?status={status}").int_at("items.size") == 0
    }
  })
}

test "when three offers race for a seller's last place, one gets it" {
  with_mill(() => {
    ann = add_account("ann", :seller)
    for _ in 0..49 { expect offer(ann, "900", [log_json()]).status() == 201 }
    statuses = tasks.map_index(3, _ => offer(ann, "900", [log_json()]).status())
    expect statuses.sorted() == [201, 409, 409]
  })
}

test "a retry doesn't offer a lot twice, even if a reply is lost" {
  with_mill(() => {
    ann = add_account("ann", :seller).with_header("idempotency-key", "k")
    _ = simulate(only: [:lost_reply], () => offer(ann, "900", [log_json()]))
    expect offer(ann, "900", [log_json()]).status() == 201
    expect ann.get("/lots").int_at("items.size") == 1
  })
}

// ## Orders

test "the sales office enters an order, amends it and closes it" {
  with_mill(() => {
    sales = add_account("sal", :sales)
    id = sales.post("/orders", order_json([line_json(5), line_json(2, 100)])).int_at("id")
    expect sales.get("/orders/{id}").json_at("lines") == "[{line_json(5)},{line_json(2, 100)}]"
    expect sales.put("/orders/{id}", order_json([line_json(3)])).status() == 204
    expect sales.get("/orders/{id}").json_at("lines") == "[{line_json(3)}]"
    expect sales.get("/orders?status=open").int_at("items.size") == 1

    expect sales.post("/orders/{id}/close", "").status() == 204
    expect sales.get("/orders?status=open").int_at("items.size") == 0
    expect sales.get("/orders").text_at("items.0.status") == "closed"
    expect sales.put("/orders/{id}", order_json([line_json(1)])).status() == 409
    expect sales.post("/orders/99/close", "").status() == 404
  })
}

test "a bad line refuses the whole order, and leaves an amended one as it was" {
  with_mill(() => {
    id = add_order([line_json(5)])
    for bad in [line_json(0), line_json(1, width_mm: 0), line_json(1, wood: "teak")] {
      expect admin().post("/orders", order_json([line_json(1), bad])).status() == 400
      expect admin().put("/orders/{id}", order_json([line_json(1), bad])).status() == 400
    }

    expect admin().get("/orders").int_at("items.size") == 1
    expect admin().get("/orders/{id}").json_at("lines") == "[{line_json(5)}]"
  })
}

test "amendments that race leave one of them whole" {
  with_mill(() => {
    id = add_order([line_json(9)])
    versions = [1, 2, 3].map(size => List.filled(size, line_json(size)))
    statuses =
      tasks.map_index(3, i => admin().put("/orders/{id}", order_json(versions[i])).status())
    expect statuses == [204, 204, 204]

    saved = admin().get("/orders/{id}").json_at("lines")
    expect versions.any(lines => saved == "[{lines.join(",")}]")
  })
}

test "a buyer reads orders, but doesn't change them" {
  with_mill(() => {
    (buyer, id, body) =
      (add_account("bea", :buyer), add_order([line_json(5)]), order_json([line_json(1)]))
    expect buyer.get("/orders/{id}").status() == 200
    expect buyer.post("/orders", body).status() == 403
    expect buyer.put("/orders/{id}", body).status() == 403
    expect buyer.post("/orders/{id}/close", "").status() == 403
  })
}

// ## Stock

test "a count replaces the last one for that beam, either way up, and zero removes it" {
  with_mill(() => {
    sales = add_account("sal", :sales)
    for line in [
      line_json(5, 100, 200),
      line_json(3, 200, 100),
      line_json(7, 100, 200, grade: "A"),
    ] {
      expect sales.put("/stock", line).status() == 204
    }

    first = sales.get("/stock?limit=1")
    expect items_of(first) == [line_json(7, 100, 200, grade: "A")]
    expect items_of(sales.get("/stock?after={first.text_at("next")}")) == [line_json(3, 100, 200)]

    set_stock(line_json(0, 100, 200))
    expect sales.get("/stock").int_at("items.size") == 1
    expect sales.put("/stock", line_json(-1)).status() == 400
    expect sales.put("/stock", line_json(1, wood: "teak")).status() == 400
    expect add_account("bea", :buyer).put("/stock", line_json(1)).status() == 403
  })
}

test "counts that race leave one of them, and not their sum" {
  with_mill(() => {
    statuses = tasks.map_index(3, i => admin().put("/stock", line_json(10 + i)).status())
    expect statuses == [204, 204, 204]

    stock = admin().get("/stock")
    expect stock.int_at("items.size") == 1 and 10 <= stock.int_at("items.0.quantity") <= 12
  })
}

// ## Buying

test "shortages follow the open orders and the stock" {
  with_mill(() => {
    buyer = add_account("bea", :buyer)
    first = add_order([line_json(5), line_json(2, 100)])
    _ = add_order([line_json(4, 200, 150)])
    set_stock(line_json(3, grade: "A"))
    expect items_of(buyer.get("/shortages")) == [line_json(2, 100), line_json(6)]

    expect close_order(first) == 204
    expect items_of(buyer.get("/shortages")) == [line_json(1)]
  })
}

// Under its bark the first log narrows from 300 to 220, so it's 250 wide 3,750 from its large end.
// That's far enough for one thick beam, and a thin one fits after it.
test "a plan shows where each beam lies, and what the lot supplies" {
  with_mill(() => {
    (ann, buyer) = (add_account("ann", :seller), add_account("bea", :buyer))
    id = offer(ann, "900", [log_json(6_000, 320, 240), log_json(grade: "C")]).int_at("id")
    _ = add_order([line_json(5), line_json(1, 100, 100, 2_980), line_json(1, 10, 10, 6_000)])

    plan = buyer.get("/lots/{id}/plan")
    expect plan.json_at("covered_m3") == "0.119800000"
    expect plan.int_at("supplies.size") == 2 and plan.int_at("supplies.1.beam.width_mm") == 150
    expect plan.int_at("supplies.1.quantity") == 1 and plan.int_at("supplies.1.lacking") == 5
    expect plan.int_at("logs.0.cuts.0.beam.width_mm") == 150
    expect plan.int_at("logs.0.cuts.0.start_mm") == 10
      and plan.int_at("logs.0.cuts.0.end_mm") == 3_010
    expect plan.int_at("logs.0.cuts.1.start_mm") == 3_020
      and plan.int_at("logs.0.cuts.1.end_mm") == 6_000
    expect plan.json_at("logs.1") == `{"number":2,"cuts":[]}`

    expect buyer.get("/lots/99/plan").status() == 404
    expect ann.get("/lots/{id}/plan").status() == 403
  })
}

test "a plan follows the species' bark and the mill's allowance" {
  with_mill(() => {
    id = offer(add_account("ann", :seller), "900", [log_json(6_020, 270, 270)]).int_at("id")
    _ = add_order([line_json(5)])
    expect admin().get("/lots/{id}/plan").int_at("logs.0.cuts.size") == 2

    kill()
    start(["CUT_ALLOWANCE_MM=11"])
    expect admin().get("/lots/{id}/plan").int_at("logs.0.cuts.size") == 1

    set_bark("oak", 11)
    expect admin().get("/lots/{id}/plan").int_at("logs.0.cuts.size") == 0
  })
}

// The beams' diagonals are 250, so a log of 270 has room for 10 mm of bark and no more.
test "each log has its own species' bark, in the plan and in the ranking" {
  with_mill(() => {
    set_bark("ash", 11)
    logs = [
      log_json(4_000, 270, 270),
      log_json(4_000, 270, 270, wood: "ash"),
      log_json(4_000, 272, 272, wood: "ash"),
      log_json(4_000, 269, 269),
    ]
    id = offer(add_account("ann", :seller), "900", logs).int_at("id")
    _ = add_order([line_json(5), line_json(5, wood: "ash")])
    expect cuts_in_each_log(id) == [1, 0, 1, 0]
    expect admin().get("/ranking").json_at("items.0.covered_m3") == "0.180000000"

    set_bark("oak", 9)
    expect cuts_in_each_log(id) == [1, 0, 1, 1]
    expect admin().get("/ranking").json_at("items.0.covered_m3") == "0.270000000"
  })
}

test "the ranking follows prices, stock and orders" {
  with_mill(() => {
    (ann, buyer) = (add_account("ann", :seller), add_account("bea", :buyer))
    expect ranked_names(buyer).is_empty()

    _ = offer(ann, "1", [log_json(grade: "D")], "poor")
    thin = offer(ann, "50", [log_json(4_000, 200, 180)], "thin").int_at("id")
    _ = offer(ann, "100", [log_json(), log_json()], "thick")
    order = add_order([line_json(2), line_json(1, 100, 100)])
    expect ranked_names(buyer) == ["thick", "thin", "poor"]

    ranking = buyer.get("/ranking")
    expect ranking.int_at("items.0.rank") == 1
    expect ranking.json_at("items.0.covered_m3") == "0.180000000"
    expect ranking.json_at("items.0.price_per_m3") == "555.56"
    expect ranking.json_at("items.2.price_per_m3") == "null"

    // With the thick beams in stock, both lots cover just the thin one.
    set_stock(line_json(2))
    expect ranked_names(buyer) == ["thin", "thick", "poor"]
    expect buyer.get("/ranking").json_at("items.1.covered_m3") == "0.030000000"

    expect ann.put("/lots/{thin}/price", `{"price":100.01}`).status() == 204
    expect ranked_names(buyer) == ["thick", "thin", "poor"]

    expect close_order(order) == 204
    expect ranked_names(buyer) == ["poor", "thin", "thick"]
    expect ann.get("/ranking").status() == 403
  })
}

// Offers North's two logs for 100, and South's short one for 60. Both logs could give the short
// beam that's on order, but only the long log can give the long one. Returns North's id.
fn offer_north_and_south(is_long_first: Bool = true) -> Int {
  ann = add_account("ann", :seller)
  (long, short) = (log_json(5_100, 320, 310), log_json(3_100, 330, 320))
  _ = add_order([line_json(1, 200, 200, 3_000), line_json(1, 150, 150, 5_000)])
  north = offer(ann, "100", if is_long_first { [long, short] } else { [short, long] }, "North")
  _ = offer(ann, "60", [short], "South")
  north.int_at("id")
}

test "a lot that fills the order ranks above one that fills half, however its logs are listed" {
  with_mill(() => {
    is_long_first = each(true, false)
    north = offer_north_and_south(is_long_first)
    ranking = admin().get("/ranking")
    expect ranked_names(admin()) == ["North", "South"]
    expect ranking.json_at("items.0.covered_m3") == "0.232500000"
    expect ranking.json_at("items.0.price_per_m3") == "430.11"
    expect ranking.json_at("items.1.covered_m3") == "0.120000000"
    expect ranking.json_at("items.1.price_per_m3") == "500.00"

    plan = admin().get("/lots/{north}/plan")
    expect plan.json_at("covered_m3") == "0.232500000"
    for i, end_mm in if is_long_first { [5_010, 3_010] } else { [3_010, 5_010] } {
      expect plan.int_at("logs.{i}.cuts.size") == 1
      expect plan.int_at("logs.{i}.cuts.0.start_mm") == 10
      expect plan.int_at("logs.{i}.cuts.0.end_mm") == end_mm
    }
  })
}

test "with the short beam in stock, only the lot with the long log covers anything" {
  with_mill(() => {
    _ = offer_north_and_south()
    set_stock(line_json(1, 200, 200, 3_000))
    ranking = admin().get("/ranking")
    expect ranked_names(admin()) == ["North", "South"]
    expect ranking.json_at("items.0.covered_m3") == "0.112500000"
    expect ranking.json_at("items.1.covered_m3") == "0.000000000"
  })
}

// Each of the lot's two logs gives one line of the order, and the four lines' volumes are 0.01,
// 0.02, 0.04 and 0.08. So the total shows exactly which logs and which lines were seen.
fn two_lines(length_mm: Int) -> List<Text> {
  [line_json(1, 100, 100, length_mm), line_json(1, 100, 200, length_mm, wood: "ash")]
}

test "a ranking or a plan sees an amended order whole, and a withdrawn lot whole or not at all" {
  set_time_limit(120s)
  is_ranking = each(true, false)
  with_mill(() => {
    set_bark("ash", 10)
    ann = add_account("ann", :seller)
    lot = offer(ann, "100", [log_json(4_100), log_json(4_100, wood: "ash")]).int_at("id")
    order = add_order(two_lines(1_000))
    replies = simulate(only: [], () => tasks.map_index(3, i => match i {
      0 => admin().get(if is_ranking { "/ranking" } else { "/lots/{lot}/plan" })
      1 => admin().put("/orders/{order}", order_json(two_lines(4_000)))
      else => ann.delete("/lots/{lot}")
    }))

    expect replies[1].status() == 204 and replies[2].status() == 204
    seen = replies[0]
    is_gone = if is_ranking { items_of(seen) == [] } else { seen.status() == 404 }
    covered = if is_ranking { "items.0.covered_m3" } else { "covered_m3" }
    expect is_gone or seen.json_at(covered) is "0.030000000" | "0.120000000"
  })
}

// The yard never lacks the beam, unless the order is read before its delivery and the stock after.
// The delivery only fits between those two if the database is slow.
test "a delivery that races a ranking or a plan doesn't make its beams seem to be lacking" {
  set_time_limit(120s)
  is_ranking = each(true, false)
  with_mill(() => {
    lot = offer(add_account("ann", :seller), "100", [log_json()]).int_at("id")
    order = add_order([line_json(1)])
    set_stock(line_json(1))
    (seen, _) = simulate(
      only: [:slow],
      () => tasks.all(
        () => admin().get(if is_ranking { "/ranking" } else { "/lots/{lot}/plan" }),
        () => {
          wait(100ms)
          if admin().post("/orders/{order}/close", "").end is :status(204) {
            _ = admin().put("/stock", line_json(0))
          }
        },
      ),
    )

    // A snapshot that's held up for over 3 s is given up.
    covered = if is_ranking { "items.0.covered_m3" } else { "covered_m3" }
    expect seen.status() == 503 or seen.json_at(covered) == "0.000000000"
  })
}

// ## Purchases

test "a bought lot's beams are on the way, and count against the orders" {
  with_three_lots(mill => {
    before = mill.buyer.get("/lots/{mill.r}/plan")
    bought = buy(mill.buyer, mill.r, 110)
    expect bought.status() == 200 and beams_supplied(bought) == 2
    expect bought.body == before.body.replace("offered", "bought")
    expect listed("/shortages") == [line_json(2)]
      and listed("/incoming") == [line_json(2)]
      and listed("/stock") == [line_json(1)]

    ranking = mill.buyer.get("/ranking")
    expect ranked_names(mill.buyer) == ["P", "Q"]
    expect ranking.json_at("items.0.covered_m3") == "0.090000000"
    expect ranking.json_at("items.0.price_per_m3") == "444.44"
    expect ranking.json_at("items.1.covered_m3") == "0.180000000"
    expect ranking.json_at("items.1.price_per_m3") == "1111.11"

    expect mill.seller.get("/lots/{mill.r}").text_at("status") == "bought"
    expect mill.seller.put("/lots/{mill.r}/price", `{"price":120}`).status() == 409
    withdrawn = mill.seller.delete("/lots/{mill.r}")
    expect withdrawn.status() == 409 and withdrawn.text_at("code") == "not_offered"
    expect mill.seller.get("/lots/{mill.r}/plan").status() == 403
    expect buy(mill.buyer, mill.r, 110).status() == 409
  })
}

test "a lot is only bought at the buyer's price, and if it still covers enough" {
  with_three_lots(mill => {
    path = "/lots/{mill.r}/buy"
    expect mill.seller.put("/lots/{mill.r}/price", `{"price":120}`).status() == 204
    expect buy(mill.buyer, mill.r, each(110, 130)).status() == 409
    expect mill.buyer.post(path, `{"price":120,"min_covered_m3":0.180000001}`).status() == 409
    expect mill.buyer.get("/lots/{mill.r}").text_at("status") == "offered"
    expect listed("/incoming") == []

    expect mill.buyer.post("/lots/{mill.q}/buy", `{"price":200,"min_covered_m3":0.36}`).status()
      == 200
    expect mill.buyer.post(path, `{"price":120,"min_covered_m3":0.18}`).status() == 409
    bought = buy(mill.buyer, mill.r, 120)
    expect bought.json_at("supplies") == "[]" and bought.text_at("lot.status") == "bought"
    expect listed("/incoming") == [line_json(4)]
  })
}

test "a purchase that makes no sense, or comes from a seller, changes nothing" {
  with_three_lots(mill => {
    for bad in [`{}`, `{"price":0}`, `{"price":110,"min_covered_m3":-1}`, `{"price":110,"min":1}`] {
      expect mill.buyer.post("/lots/{mill.r}/buy", bad).status() == 400
    }

    expect buy(mill.buyer, 99, 110).status() == 404
    expect mill.buyer.post("/lots/r/buy", `{"price":110}`).status() == 404
    expect buy(mill.seller, mill.r, 110).status() == 403
    expect buy(anonymous(), mill.r, 110).status() == 401
    expect mill.seller.get("/incoming").status() == 403
    expect ranked_names(mill.buyer).size == 3 and listed("/incoming") == []
  })
}

test "a bought lot keeps its plan, whatever changes later" {
  with_three_lots(mill => {
    bought = buy(mill.buyer, mill.r, 110)
    set_bark("oak", 60)
    expect close_order(mill.order) == 204
    kill()
    start(["CUT_ALLOWANCE_MM=500"])
    expect mill.buyer.get("/lots/{mill.r}/plan").body == bought.body
    expect listed("/incoming") == [line_json(2)]
  })
}

test "a repeated purchase gets its first reply, even if that was lost" {
  with_three_lots(mill => {
    buyer = mill.buyer.with_header("idempotency-key", "k")
    expect buy(buyer, mill.r, 100).status() == 409
    _ = simulate(only: [:lost_reply], () => buy(buyer, mill.r, 110))
    replies = tasks.map_index(2, _ => buy(buyer, mill.r, 110))
    expect replies.all(reply => reply.status() == 200 and beams_supplied(reply) == 2)
    expect listed("/incoming") == [line_json(2)]

    for reused in [buy(buyer, mill.q, 200), buyer.delete("/lots/{mill.q}")] {
      expect reused.status() == 409 and reused.contains("key_reused")
    }
  })
}

test "twins that race under one key both get the plan" {
  with_three_lots(mill => {
    buyer = mill.buyer.with_header("idempotency-key", "k")
    replies = simulate(only: [], () => tasks.map_index(2, _ => buy(buyer, mill.r, 110)))
    expect replies[0].status() == 200 and replies[0].body == replies[1].body
  })
}

test "when purchases race, each lot is bought once, and no beam twice" {
  set_time_limit(120s)
  with_three_lots(mill => {
    statuses = simulate(only: [], () => tasks.map_index(10, i => {
      (id, price) = if i % 2 == 0 { (mill.q, 200) } else { (mill.r, 110) }
      buy(mill.buyer, id, price).status()
    }))

    expect statuses.sorted() == [200, 200] + List.filled(8, 409)
    expect ranked_names(mill.buyer) == ["P"] and listed("/incoming") == [line_json(4)]
    expect [mill.q, mill.r].sum(id => beams_supplied(mill.buyer.get("/lots/{id}/plan"))) == 4
  })
}

test "a purchase that races its seller is at the buyer's price, or isn't made" {
  set_time_limit(120s)
  is_withdrawal = each(true, false)
  with_three_lots(mill => {
    (bought, changed) = simulate(
      only: [],
      () => tasks.all(
        () => buy(mill.buyer, mill.r, 110).status(),
        () => if is_withdrawal {
          mill.seller.delete("/lots/{mill.r}").status()
        } else {
          mill.seller.put("/lots/{mill.r}/price", `{"price":120}`).status()
        },
      ),
    )

    if bought == 200 {
      expect changed == 409 and mill.buyer.get("/lots/{mill.r}").json_at("price") == "110.00"
    } else {
      expect changed == 204 and bought == if is_withdrawal { 404 } else { 409 }
    }

    expect listed("/incoming") == if bought == 200 { [line_json(2)] } else { [] }
  })
}

test "a bought lot doesn't count toward its seller's 50" {
  with_three_lots(mill => {
    for _ in 0..47 {
      expect offer(mill.seller, "900", [log_json()]).status() == 201
    }

    expect offer(mill.seller, "900", [log_json()]).status() == 409
    expect buy(mill.buyer, mill.r, 110).status() == 200
    expect offer(mill.seller, "900", [log_json()]).status() == 201
    expect offer(mill.seller, "900", [log_json()]).status() == 409
  })
}

test "sawing moves a lot's supplies into stock, once" {
  with_three_lots(mill => {
    bought = buy(mill.buyer, mill.r, 110)
    set_bark("oak", 60)
    expect cuts_in_each_log(mill.r) == [2] and listed("/incoming") == [line_json(2)]
    expect mill.buyer.post("/lots/{mill.r}/sawn", `{}`).status() == 403

    sales = add_account("sal", :sales).with_header("idempotency-key", "k")
    for _ in 0..2 {
      expect sales.post("/lots/{mill.r}/sawn", `{}`).status() == 204
    }

    expect mark_sawn(mill.r) == 409 and cancel(mill.r) == 409
    expect buy(mill.buyer, mill.r, 110).status() == 409
    expect listed("/stock") == [line_json(3)]
      and listed("/incoming") == []
      and listed("/shortages") == [line_json(2)]
    expect mill.buyer.get("/lots/{mill.r}/plan").body == bought.body.replace("bought", "sawn")
  })
}

test "what came off the saw may differ from the plan" {
  with_three_lots(mill => {
    _ = buy(mill.buyer, mill.r, 110)
    lines = lines_json([line_json(1), line_json(1, 200, 150, grade: "C")])
    expect mark_sawn(mill.r, lines) == 204
    expect mark_sawn(mill.p) == 409 and mark_sawn(mill.p, lines) == 409
    expect listed("/stock") == [line_json(2), line_json(1, grade: "C")]
    expect listed("/shortages") == [line_json(3)]

    _ = buy(mill.buyer, mill.q, 200)
    expect mark_sawn(mill.q, lines_json([])) == 204
    expect listed("/shortages") == [line_json(3)] and listed("/incoming") == []
  })
}

test "a sawing that makes no sense, or would pass a count's limit, changes nothing" {
  with_three_lots(mill => {
    _ = buy(mill.buyer, mill.r, 110)
    expect mark_sawn(99) == 404 and mark_sawn(99, lines_json([line_json(1)])) == 404
    expect mark_sawn(mill.r, `{"lines":null}`) == 400
    expect mark_sawn(mill.r, lines_json(List.filled(201, line_json(1)))) == 400
    for bad in [line_json(0), line_json(1_000_001), line_json(1, wood: "teak")] {
      expect mark_sawn(mill.r, lines_json([line_json(1), bad])) == 400
    }

    expect mark_sawn(mill.r, lines_json(List.filled(2, line_json(500_001, 100)))) == 409
    set_stock(line_json(999_999))
    expect mark_sawn(mill.r) == 409
    expect listed("/stock") == [line_json(999_999)] and listed("/incoming") == [line_json(2)]

    set_stock(line_json(999_998))
    expect mark_sawn(mill.r, lines_json([line_json(1), line_json(1, 200, 150)])) == 204
    expect listed("/stock") == [line_json(1_000_000)]
  })
}

test "a canceled lot's beams are lacking again, and the other purchases keep their plans" {
  with_three_lots(mill => {
    expect cancel(mill.r) == 409 and cancel(99) == 404
    _ = buy(mill.buyer, mill.r, 110)
    expect beams_supplied(buy(mill.buyer, mill.q, 200)) == 2
      and listed("/incoming") == [line_json(4)]
    expect mill.seller.post("/lots/{mill.r}/cancel", "").status() == 403
    expect mill.buyer.post("/lots/{mill.r}/cancel", "").status() == 204
    expect cancel(mill.r) == 409 and mark_sawn(mill.r) == 409
    expect buy(mill.buyer, mill.r, 110).status() == 409
    for id in [mill.q, mill.r] {
      expect beams_supplied(mill.buyer.get("/lots/{id}/plan")) == 2
    }

    expect listed("/shortages") == [line_json(2)] and ranked_names(mill.buyer) == ["P"]

    // Like stock, beams on the way may fill an order for a worse grade.
    expect close_order(mill.order) == 204
    _ = add_order([line_json(3, grade: "C")])
    expect listed("/shortages") == []
  })
}

test "while a lot is sawn, its beams are counted once by the shortages and by a purchase" {
  set_time_limit(120s)
  with_three_lots(mill => {
    _ = buy(mill.buyer, mill.r, 110)
    replies = simulate(only: [], () => tasks.map_index(4, i => match i {
      0 => mill.buyer.get("/shortages")
      1 => buy(mill.buyer, mill.q, 200)
      else => admin().post("/lots/{mill.r}/sawn", `{}`)
    }))

    expect items_of(replies[0]) == [] or items_of(replies[0]) == [line_json(2)]
    expect beams_supplied(replies[1]) == 2
    expect replies[2..].map(reply => reply.status()).sorted() == [204, 409]
    expect listed("/stock") == [line_json(3)] and listed("/incoming") == [line_json(2)]
  })
}

test "when sawing and canceling race, just one of them happens" {
  with_three_lots(mill => {
    _ = buy(mill.buyer, mill.r, 110)
    (sawn, canceled) =
      simulate(only: [], () => tasks.all(() => mark_sawn(mill.r), () => cancel(mill.r)))
    expect [sawn, canceled].sorted() == [204, 409]
    expect listed("/stock") == [line_json(if sawn == 204 { 3 } else { 1 })]
      and listed("/incoming") == []
  })
}

// ## Deliveries

fn small_line(quantity: Int) -> Text { line_json(quantity, 100, 100, 2_400) }

test "delivering an order takes its beams out of stock, and closes it" {
  with_mill(() => {
    set_stock(line_json(7))
    id = add_order([line_json(5)])
    reply = deliver(id, add_account("sal", :sales))
    expect reply.status() == 200 and reply.body == "\{\"items\":[{line_json(5)}]}"
    expect listed("/stock") == [line_json(2)] and order_status(id) == "closed"
    expect admin().get("/orders/{id}").json_at("lines") == "[{line_json(5)}]"

    _ = add_order([line_json(5)])
    expect listed("/shortages") == [line_json(3)]
  })
}

test "a delivery sums its lines by beam, and a count that reaches zero isn't listed" {
  with_mill(() => {
    for line in [line_json(5), small_line(4)] { set_stock(line) }
    lines = [line_json(2), small_line(1), line_json(3, 200, 150)]
    id = add_order(lines)
    expect items_of(deliver(id)) == [small_line(1), line_json(5)]
    expect listed("/stock") == [small_line(3)]
    expect admin().get("/orders/{id}").json_at("lines") == "[{lines.join(",")}]"
  })
}

test "of ten requests that race to deliver an order, one does" {
  set_time_limit(120s)
  with_mill(() => {
    set_stock(line_json(10))
    id = add_order([line_json(4)])
    statuses = simulate(only: [], () => tasks.map_index(10, _ => deliver(id).status()))
    expect statuses.sorted() == [200] + List.filled(9, 409)
    expect listed("/stock") == [line_json(6)]
  })
}

test "a repeated delivery gets its first reply, even if that was lost" {
  with_mill(() => {
    set_stock(line_json(10))
    (id, other) = (add_order([line_json(4)]), add_order([line_json(1)]))
    sales = add_account("sal", :sales).with_header("idempotency-key", "k")
    _ = simulate(only: [:lost_reply], () => deliver(id, sales))
    for _ in 0..2 { expect items_of(deliver(id, sales)) == [line_json(4)] }
    expect is_conflict(deliver(other, sales), "key_reused")
    expect listed("/stock") == [line_json(6)] and order_status(other) == "open"
  })
}

test "only the sales office delivers, and only an open order" {
  with_mill(() => {
    set_stock(line_json(7))
    id = add_order([line_json(5)])
    for role in [Role.buyer, Role.seller] {
      expect deliver(id, add_account(role.name, role)).status() == 403
    }

    expect deliver(id, anonymous()).status() == 401 and deliver(99).status() == 404
    expect order_status(id) == "open"
    expect close_order(id) == 204
    expect is_conflict(deliver(id), "order_closed") and listed("/stock") == [line_json(7)]
  })
}

test "a lot's beams can be delivered once they're sawn, and are then gone" {
  with_mill(() => {
    id = add_order([line_json(2)])
    lot = offer(add_account("ann", :seller), "110", [long_log()]).int_at("id")
    expect buy(admin(), lot, 110).status() == 200
    expect is_conflict(deliver(id), "not_in_stock") and listed("/incoming") == [line_json(2)]

    expect mark_sawn(lot) == 204
    expect items_of(deliver(id)) == [line_json(2)]
    expect listed("/stock") == [] and listed("/incoming") == [] and listed("/shortages") == []

    _ = add_order([line_json(2)])
    expect listed("/shortages") == [line_json(2)]
  })
}

test "an order that the stock can't fill is refused whole, until the count is corrected" {
  with_mill(() => {
    counts = [small_line(4), line_json(4), line_json(9, grade: "C")]
    for line in counts { set_stock(line) }
    id = add_order([small_line(1), line_json(2), line_json(3, 200, 150)])
    sales = add_account("sal", :sales).with_header("idempotency-key", "k")
    expect is_conflict(deliver(id, sales), "not_in_stock")
    expect listed("/stock") == counts and order_status(id) == "open"

    set_stock(line_json(5))
    expect items_of(deliver(id, sales)) == [small_line(1), line_json(5)]
  })
}

test "a delivery takes a better grade once its own runs out, and leaves every other count alone" {
  with_mill(() => {
    set_bark("ash", 10)
    before: List<Text> = [line_json(2, wood: "ash"), line_json(2, 149), line_json(2, 150, 199)]
    after = [line_json(2, grade: "C"), line_json(2, length_mm: 3_001)]
    for line in before + after + [line_json(4, grade: "A"), line_json(2)] { set_stock(line) }
    expect items_of(deliver(add_order([line_json(3, 200, 150)])))
      == [line_json(1, grade: "A"), line_json(2)]

    expect listed("/stock") == before + [line_json(3, grade: "A")] + after
  })
}

fn grade_a(quantity: Int) -> Text { line_json(quantity, grade: "A") }

data TwoOrders { for_a: Int, for_b: Int, lot: Int }

// One order is for 2 A and another for 2 B. The stock is of A, and 2 B are on the way.
fn with_two_orders(in_stock: Int, scene: fn(TwoOrders)) {
  with_mill(() => {
    (for_a, for_b) = (add_order([grade_a(2)]), add_order([line_json(2)]))
    lot = buy_long_log()
    set_stock(grade_a(in_stock))
    scene(TwoOrders { for_a, for_b, lot })
  })
}

test "a delivery doesn't take another order's beams while its own are on the way" {
  in_stock = each(2, 3)
  with_two_orders(in_stock, mill => {
    expect is_conflict(deliver(mill.for_b), "needed_by_another_order")
    expect order_status(mill.for_b) == "open" and listed("/shortages") == []
    expect listed("/stock") == [grade_a(in_stock)]

    expect mark_sawn(mill.lot) == 204
    expect items_of(deliver(mill.for_b)) == [line_json(2)]
    expect items_of(deliver(mill.for_a)) == [grade_a(2)]
  })
}

test "a better grade still stands in when no other order needs it" {
  in_stock = each(2, 4)
  with_two_orders(in_stock, mill => {
    if in_stock == 2 { expect close_order(mill.for_a) == 204 }

    expect items_of(deliver(mill.for_b)) == [grade_a(2)] and listed("/shortages") == []
  })
}

test "an order that the stock can't fill is told so, even if another needs that stock" {
  with_two_orders(1, mill => expect is_conflict(deliver(mill.for_b), "not_in_stock"))
}

test "a delivery may take beams that another order needs, if no more are then lacking" {
  with_mill(() => {
    set_stock(grade_a(2))
    (first, second) = (add_order([grade_a(2)]), add_order([line_json(2)]))
    expect listed("/shortages") == [line_json(2)]
    expect items_of(deliver(second)) == [grade_a(2)]
    expect listed("/shortages") == [grade_a(2)]
    expect is_conflict(deliver(first), "not_in_stock")
  })
}

fn beams_lacking() -> Int {
  listed("/shortages").sum(item => json.decode<Batch>(item).quantity)
}

// The worse grades on order are on the way, and the stock has about enough for the better ones.
// Returns the orders' ids.
fn draw_rival_orders(edit rng: random.Rng) -> List<Int> {
  grades: List<Text> = ["A", "B", "C", "D"]
  sections = [(150, 200), (200, 150), (200, 150), (100, 200)]
  var orders = List<Int>()
  for _ in 0..rng.between(3, 6) {
    lines = List.filled_by(rng.between(1, 2), _ => {
      (width_mm, height_mm) = sections[rng.below(4)]
      line_json(rng.between(1, 2), width_mm, height_mm, grade: grades[rng.below(4)])
    })

    orders.push(add_order(lines))
  }

  log = log_json(9_100, 360, 280, grades[rng.between(1, 3)])
  lot = offer(add_account("ann", :seller), "1", List.filled(rng.between(1, 4), log)).int_at("id")
  expect buy(admin(), lot, 1).status() == 200
  for item in listed("/shortages") {
    need = json.decode<Batch>(item)
    set_stock(json.encode(Batch { ..need, quantity: need.quantity + rng.between(-1, 1) }))
  }

  if rng.chance(0.2) { expect cancel(lot) == 204 }
  orders
}

// Does what delivering would, by closing the order and correcting the counts.
fn ship_by_hand(id: Int) {
  stock = listed("/stock").map(item => json.decode<Batch>(item))
  lines = json.decode<List<Batch>>(admin().get("/orders/{id}").json_at("lines"))
  for taken in demand.pick(lines, stock) else panic("the stock fills the order") {
    held = stock.sum(batch => if batch.beam == taken.beam { batch.quantity } else { 0 })
    set_stock(json.encode(Batch { ..taken, quantity: held - taken.quantity }))
  }

  expect close_order(id) == 204
}

test "a delivery is held back for another order just when it would leave more lacking" (seed: u64) {
  set_time_limit(5m)
  with_mill(() => {
    var rng = random.new(seed)
    for id in draw_rival_orders(edit rng) {
      (lacking, stock) = (beams_lacking(), listed("/stock"))
      reply = deliver(id)
      expect beams_lacking() <= lacking
      if reply.status() == 200 { continue }

      expect listed("/stock") == stock and order_status(id) == "open"
      if is_conflict(reply, "not_in_stock") { continue }

      expect is_conflict(reply, "needed_by_another_order")
      ship_by_hand(id)
      expect beams_lacking() > lacking
    }
  })
}

// One A beam is spare, so either B order may have it, but not both.
test "deliveries that race leave no more beams lacking" {
  set_time_limit(120s)
  with_mill(() => {
    ids = [add_order([line_json(1)]), add_order([line_json(1, 200, 150)])]
    _ = add_order([grade_a(2)])
    _ = buy_long_log()
    set_stock(grade_a(3))
    replies = simulate(only: [], () => tasks.map_index(2, i => deliver(ids[i])))
    expect replies.filter(reply => reply.status() == 200).map(items_of) == [[grade_a(1)]]
    expect replies.count(reply => is_conflict(reply, "needed_by_another_order")) == 1
    expect listed("/shortages") == []
  })
}

// Each is harmless by itself. The purchase only finds a B beam lacking if it comes first, and then
// that beam is on the way for the order that's being delivered.
test "a delivery and a purchase that race don't leave a beam bought for nobody" {
  set_time_limit(120s)
  with_mill(() => {
    set_stock(grade_a(2))
    (_, id) = (add_order([grade_a(2)]), add_order([line_json(2)]))
    lot = offer(add_account("ann", :seller), "110", [long_log()]).int_at("id")
    (delivered, bought) =
      simulate(only: [], () => tasks.all(() => deliver(id), () => buy(admin(), lot, 110)))
    expect if beams_supplied(bought) == 2 {
      is_conflict(delivered, "needed_by_another_order")
    } else {
      items_of(delivered) == [grade_a(2)]
    }
  })
}

test "when orders race for the last beams, no beam goes out twice" {
  set_time_limit(120s)
  with_mill(() => {
    set_stock(line_json(10))
    ids = List.filled_by(3, _ => add_order([line_json(4)]))
    statuses = simulate(only: [], () => tasks.map_index(3, i => deliver(ids[i]).status()))
    expect statuses.sorted() == [200, 200, 409]
    expect listed("/stock") == [line_json(2)] and listed("/shortages") == [line_json(2)]
    for i, id in ids {
      expect order_status(id) == if statuses[i] == 200 { "closed" } else { "open" }
    }
  })
}

test "a delivery that races an amendment takes the lines that the order is left with" {
  set_time_limit(120s)
  with_mill(() => {
    set_stock(line_json(10))
    id = add_order([line_json(4)])
    (delivered, amended) = simulate(
      only: [],
      () => tasks.all(
        () => deliver(id),
        () => admin().put("/orders/{id}", order_json([line_json(7)])),
      ),
    )

    taken = if is_conflict(amended, "order_closed") { 4 } else { 7 }
    expect items_of(delivered) == [line_json(taken)] and listed("/stock") == [line_json(10 - taken)]
    expect admin().get("/orders/{id}").json_at("lines") == "[{line_json(taken)}]"
  })
}

// The delivery uses up the count that the sawing adds to.
test "a delivery that races a sawing loses no beam, and the shortages never see half of it" {
  set_time_limit(120s)
  with_three_lots(mill => {
    _ = buy(mill.buyer, mill.r, 110)
    id = add_order([line_json(1)])
    replies = simulate(only: [], () => tasks.map_index(3, i => match i {
      0 => deliver(id)
      1 => admin().post("/lots/{mill.r}/sawn", `{}`)
      else => mill.buyer.get("/shortages")
    }))

    expect items_of(replies[0]) == [line_json(1)] and replies[1].status() == 204
    expect items_of(replies[2]) == [line_json(3)]
    expect listed("/stock") == [line_json(2)] and listed("/incoming") == []
  })
}

test "whatever fails, an order is closed just when its beams have left the stock" {
  set_time_limit(120s)
  with_mill(() => {
    for line in [small_line(1), line_json(10)] { set_stock(line) }
    id = add_order([small_line(1), line_json(4)])
    reply = simulate(() => deliver(id))
    kill()
    start([])

    is_delivered = order_status(id) == "closed"
    expect if is_delivered {
      reply.end is not :status(400..=499)
    } else {
      reply.end is not :status(200)
    }

    expect listed("/stock")
      == if is_delivered { [line_json(6)] } else { [small_line(1), line_json(10)] }
  })
}

test "delivering, closing and canceling refuse lines, and change nothing" {
  with_mill(() => {
    set_stock(line_json(7))
    (id, two) = (add_order([line_json(5)]), lines_json([line_json(2)]))
    expect admin().post("/orders/{id}/deliver", two).status() == 400
    expect admin().post("/orders/{id}/deliver", "two, please").status() == 400
    expect admin().post("/orders/{id}/close", two).status() == 400
    expect order_status(id) == "open" and listed("/stock") == [line_json(7)]
    expect items_of(admin().post("/orders/{id}/deliver", `{}`)) == [line_json(5)]
    expect listed("/stock") == [line_json(2)]

    _ = add_order([line_json(4)])
    lot = buy_long_log()
    expect admin().post("/lots/{lot}/cancel", lines_json([line_json(1)])).status() == 400
    expect listed("/incoming") == [line_json(2)]
    expect cancel(lot) == 204 and listed("/incoming") == []
  })
}

test "an empty object is as good as no body, however it's spaced or labeled" {
  with_mill(() => {
    set_stock(line_json(9))
    for body in ["", `{}`, "\{ }\n"] {
      for kind in [BodyType.json, BodyType.form] {
        expect admin().post("/orders/{add_order([line_json(1)])}/deliver", body, kind).status()
          == 200
        expect admin().post("/orders/{add_order([line_json(1)])}/close", body, kind).status() == 204
      }
    }

    _ = add_order([line_json(5)])
    expect admin().post("/lots/{buy_long_log()}/cancel", `{}`).status() == 204
  })
}

// ## Suggestions

// The names of the lots, sorted, and then the totals.
fn suggestion_for(budget: Str) -> Text {
  reply = admin().get("/suggestion?budget={budget}")
  names = List.filled_by(reply.int_at("items.size"), i => reply.text_at("items.{i}.lot.name"))
  "{names.sorted().join("")} {reply.json_at("price")} {reply.json_at("covered_m3")}"
}

test "a suggestion covers the most that its budget can, for the least" {
  with_three_lots(mill => {
    expect suggestion_for("39.99") == " 0.00 0.000000000"
    expect suggestion_for("149.99") == "R 110.00 0.180000000"
    expect suggestion_for("150") == "PR 150.00 0.270000000"
    for budget in ["240", "1000", "1000000000"] {
      expect suggestion_for(budget) == "Q 200.00 0.360000000"
    }

    for bad in ["", "?budget=", "?budget=0", "?budget=1.005", "?budget=1000000000.01"] {
      expect mill.buyer.get("/suggestion{bad}").status() == 400
    }

    expect mill.seller.get("/suggestion?budget=240").status() == 403
    expect ranked_names(mill.buyer).size == 3 and listed("/incoming") == []

    _ = buy(mill.buyer, mill.r, 110)
    expect suggestion_for("199") == "P 40.00 0.090000000"
    expect suggestion_for("1000") == "Q 200.00 0.180000000"
  })
}

fn long_logs(count: Size, wood: Str = "oak") -> List<Text> {
  List.filled(count, long_log(wood: wood))
}

// 40 oak beams are on order. Ten lots give one of them for 40, and each large lot gives them all.
fn offer_oak(large_lots: Size) {
  _ = add_order([line_json(40)])
  sellers = [add_account("ann", :seller), add_account("bo", :seller)]
  for i in 0..10 + large_lots {
    reply = if i < 10 {
      offer(sellers[i % 2], "40", [log_json(3_100, 320, 300)], "small")
    } else {
      offer(sellers[i % 2], "2000", long_logs(20), "Oak")
    }

    expect reply.status() == 201
  }
}

// 30 beams of it are on order, and one lot gives them all.
fn offer_other(wood: Str) {
  set_bark(wood, 10)
  _ = add_order([line_json(30, wood: wood)])
  expect offer(add_account(wood, :seller), "1800", long_logs(15, wood), wood).status() == 201
}

test "many lots of oak don't crowd out the one of ash" {
  set_time_limit(5m)
  with_mill(() => {
    offer_oak(large_lots: each(40, 80))
    offer_other("ash")
    for budget in ["3800", "10000", "1000000000"] {
      expect suggestion_for(budget) == "Oakash 3800.00 6.300000000"
    }
  })
}

test "among many lots, a dear one isn't suggested for what two cheap ones cover" {
  set_time_limit(5m)
  with_mill(() => {
    offer_oak(large_lots: 80)
    offer_other("ash")
    _ = offer(add_account("cy", :seller), "9999", long_logs(20) + long_logs(15, "ash"), "Both")
    for budget in ["10000", "1000000000"] {
      expect suggestion_for(budget) == "Oakash 3800.00 6.300000000"
    }
  })
}

test "among many lots of oak, each of four other species gets its lot" {
  set_time_limit(5m)
  with_mill(() => {
    offer_oak(large_lots: 80)
    for wood in ["ash", "elm", "fir", "yew"] { offer_other(wood) }
    expect suggestion_for("10000") == "Oakashelmfiryew 9200.00 14.400000000"
  })
}

// ## A distant database

// The test's clock only moves while something waits, so this is the time that the delay adds.
fn ms_with_delay(send: fn() -> Reply) -> (Int, Reply) {
  set_peer("sql", :slow(1ms), optional: true)  // The health check asks it nothing.
  since = scenarios.checkpoint()
  reply = send()
  ms = scenarios.checkpoint().at - since.at
  set_peer("sql", :ok)
  (ms, reply)
}

test "a millisecond to the database adds little to a ranking or a suggestion of 2,000 lots" {
  set_time_limit(5m)
  inserts: List<Sql> = [
    "insert into account (name, role) select 'ann', 'seller' from generate_series(1, 40)",
    """
      insert into lot (id, seller_id, name, price)
      select id, 2 + id % 40, 'Lot', 100 + id % 7 from generate_series(1, 2000) id
      """,
    "insert into log select id, 1, 'oak', 'b', 3000 + id * 2, 360, 280 from lot",
  ]
  with_rows(inserts, () => {
    _ = add_order([line_json(3)])
    for path in ["/ranking", "/suggestion?budget=100"] {
      near = admin().get(path)
      (ms, far) = ms_with_delay(() => admin().get(path))
      expect near.status() == 200 and far.body == near.body
      expect 0 < ms < 1_000
    }
  })
}

// Each request has 200 lots, logs, lines or counts to deal with, or a page of 100, so one that sent
// the database a statement for each would take far longer. It finds the routes that read by itself.
test "no request sends the database more as the mill or the request grows" {
  set_time_limit(5m)
  inserts: List<Sql> = [
    "insert into account (name, role) select 'ann', 'seller' from generate_series(1, 200)",
    "insert into lot (id, seller_id, name, price) select id - 1, id, 'Lot', 9 from account where id > 1",
    "insert into log select id, 1, 'oak', 'b', 3100, 360, 280 from lot",
    "insert into customer_order (customer) select 'Barn Builders' from lot",
    "insert into order_line select id, 1, 'oak', 'b', 150, 200, 2800 + id, 2 from customer_order",
    "insert into stock select 'oak', 'b', 150, 200, 2800 + id, 1 from customer_order",
  ]
  with_rows(inserts, () => {
    var slow = List<Text>()
    for (method, pattern) in scenarios.served_routes() {
      if method != "GET" { continue }
      path = "{pattern.replace(":id", "1")}?budget=9"
      _ = noting_if_slow(edit slow, pattern, () => admin().get(path))
    }

    seller = add_account("bo", :seller)
    lines = List.filled_by(200, i => line_json(1, 100, 100, 2_801 + i))
    sawn = List.filled_by(200, i => line_json(1 + i % 2, 100, 100, 2_801 + i, "A"))
    order = noting_if_slow(edit slow, "order", () => admin().post("/orders", order_json(lines)))
      .int_at("id")
    _ = noting_if_slow(edit slow, "amend", () => admin().put("/orders/{order}", order_json(lines)))
    logs = List.filled(200, log_json(3_100, 170, 170))
    lot = noting_if_slow(edit slow, "offer", () => offer(seller, "9", logs)).int_at("id")
    _ = noting_if_slow(edit slow, "buy", () => buy(admin(), lot, 9))
    _ = noting_if_slow(edit slow, "saw", () => admin().post("/lots/{lot}/sawn", lines_json(sawn)))
    _ = noting_if_slow(edit slow, "deliver", () => deliver(order))
    expect slow == []
  })
}

fn noting_if_slow(edit slow: List<Text>, name: Str, send: fn() -> Reply) -> Reply {
  (ms, reply) = ms_with_delay(send)
  expect reply.status() < 300
  if ms >= 400 { slow.push("{name}: {ms} ms") }
  reply
}

// ## The whole mill
// The model keeps the mill's data in plain lists. It calls the same calculations as the server,
// which have their own proofs and tests, so this tests what's saved, read back and shown.

data ModelLot { id: Int, price: Int, logs: List<Sawlog> }
data ModelOrder { id: Int, lines: List<Batch> }
data ModelPurchase { id: Int, planned: plan.Plan, needs: List<Batch>, is_on_the_way: Bool = true }

fn ModelPurchase.supplies(self) -> List<Batch> {
  @planned.cuts.flat_map(cuts => cuts.map(cut => Batch {
    beam: @needs[cut.need].beam,
    quantity: 1,
  }))
}

type Model {
  barks: Map<Text, Bark> = Map.of_pairs([("oak", 10), ("ash", 25)]),
  lots: List<ModelLot> = [],
  purchases: List<ModelPurchase> = [],
  open_orders: List<ModelOrder> = [],
  stock: Map<Beam, Size> = Map(),
}

fn as_lines(batches: [Batch]) -> List<Text> { batches.map(batch => json.encode(batch)) }

fn any_wood(edit rng: random.Rng) -> Species {
  if rng.chance(0.5) { "oak" } else { "ash" }
}

// There are few kinds of beam, so that orders and stock often have the same one.
fn any_batch(edit rng: random.Rng) -> Batch {
  (width_mm, height_mm, length_mm) =
    [(100, 150, 2_000), (150, 100, 2_000), (120, 120, 3_000)][rng.below(3)]
  beam = samples.oak_beam(width_mm, height_mm, length_mm, Grade.all[1 + rng.below(2)])
  Batch { beam: Beam { ..beam, species: any_wood(edit rng) }, quantity: 1 + rng.below(4) }
}

fn Model.offer_lot(edit self, seller: TestClient, edit rng: random.Rng) {
  logs = List.filled_by(1 + rng.below(3), _ => Sawlog {
    ..samples.any_log(edit rng),
    species: any_wood(edit rng),
  })

  sent = logs.map(log => {
    grade = log.grade.name.upper_ascii()
    log_json(log.length_mm, log.large_end_mm, log.small_end_mm, grade, log.species)
  })

  price = 1 + rng.below(3)
  @lots.push(ModelLot { id: offer(seller, "{price}", sent).int_at("id"), price, logs })
}

fn Model.act(edit self, seller: TestClient, edit rng: random.Rng) {
  lines = List.filled_by(1 + rng.below(3), _ => any_batch(edit rng))
  sent = as_lines(lines)
  (lot, order) = (rng.below(max(@lots.size, 1)), rng.below(max(@open_orders.size, 1)))
  purchase = rng.below(max(@purchases.size, 1))
  match rng.below(20) {
    0 if lot < @lots.size => expect seller.delete("/lots/{@lots.remove(lot).id}").status() == 204
    1 if lot < @lots.size => {
      @lots[lot].price += 1
      body = json.object().put("price", @lots[lot].price).finish()
      expect seller.put("/lots/{@lots[lot].id}/price", body).status() == 204
    }
    0..=3 => @offer_lot(seller, edit rng)
    4 if order < @open_orders.size => { expect close_order(@open_orders.remove(order).id) == 204 }
    5 if order < @open_orders.size => {
      @open_orders[order].lines = lines
      expect admin().put("/orders/{@open_orders[order].id}", order_json(sent)).status() == 204
    }
    4..=7 => @open_orders.push(ModelOrder { id: add_order(sent), lines })
    8 => {
      (wood, bark_mm) = (any_wood(edit rng), rng.below(40))
      @barks[wood] = bark_mm
      set_bark(wood, bark_mm)
    }
    9..=11 if purchase < @purchases.size => @end_purchase(purchase, lines, edit rng)
    9..=13 => if lot < @lots.size { @buy(lot) } else { @offer_lot(seller, edit rng) }
    14..=16 if order < @open_orders.size => @deliver(order, edit rng)
    else => @set_count(Batch { ..lines[0], quantity: rng.below(4) })
  }
}

fn Model.set_count(edit self, count: Batch) {
  @stock[count.beam.upright()] = count.quantity
  set_stock(json.encode(count))
}

// Loads the order a beam at a time, each of the worst grade that will do. Most of its lines are
// stocked first, in that grade or a better one, since few orders could be filled otherwise.
fn Model.deliver(edit self, at: Size, edit rng: random.Rng) {
  order = copy @open_orders[at]
  for line in order.lines {
    beam = Beam { ..line.beam, grade: Grade.all[rng.below(Int(line.beam.grade) + 1)] }
    if rng.chance(0.8) { @set_count(Batch { beam, quantity: 1 + rng.below(6) }) }
  }

  reply = deliver(order.id)
  var left = copy @stock, loaded = List<Batch>()
  for line in order.lines {
    choices =
      Grade.all[..Int(line.beam.grade) + 1].map(grade => Beam { ..line.beam.upright(), grade })
    for _ in 0..line.quantity {
      beam = choices.last_where(choice => (left.get(choice) else 0) > 0) else {
        expect is_conflict(reply, "not_in_stock")
        return
      }

      left[beam] -= 1
      loaded.push(Batch { beam, quantity: 1 })
    }
  }

  var after = Model { ..self, stock: left }
  _ = after.open_orders.remove(at)
  if after.needs().sum(need => need.quantity) > @needs().sum(need => need.quantity) {
    expect is_conflict(reply, "needed_by_another_order")
    return
  }

  expect items_of(reply) == as_lines(demand.summed(loaded))
  self = after
}

fn Model.buy(edit self, at: Size) {
  (lot, needs) = (@lots.remove(at), @needs())
  planned = plan.for_lot(@logs_of(lot), needs, 10)
  expect_plan(buy(admin(), lot.id, lot.price), planned, needs)
  @purchases.push(ModelPurchase { id: lot.id, planned, needs })
}

// Cancels it, or has it sawn as planned, or into these lines.
fn Model.end_purchase(edit self, at: Size, lines: [Batch], edit rng: random.Rng) {
  purchase = copy @purchases[at]
  (status, sawn) = match rng.below(3) {
    0 => (cancel(purchase.id), List<Batch>())
    1 => (mark_sawn(purchase.id), purchase.supplies())
    else => (mark_sawn(purchase.id, lines_json(as_lines(lines))), copy lines)
  }

  expect status == if purchase.is_on_the_way { 204 } else { 409 }
  if not purchase.is_on_the_way { return }
  @purchases[at].is_on_the_way = false
  for batch in sawn {
    @stock.get_or_insert(batch.beam.upright(), 0) += batch.quantity
  }
}

fn Model.logs_of(self, lot: ModelLot) -> List<Sawlog> {
  lot.logs.map(log => Sawlog { ..log, bark_mm: @barks[log.species] })
}

fn Model.incoming(self) -> List<Batch> {
  @purchases.filter(each => each.is_on_the_way).flat_map(each => each.supplies())
}

fn Model.yard(self) -> List<Batch> { @stock.map((beam, quantity) => Batch { beam, quantity }) }

fn Model.needs(self) -> List<Batch> {
  demand.shortages(@open_orders.flat_map(order => order.lines), @yard() + @incoming())
}

fn Model.expect_same_replies(self) {
  needs = @needs()
  expect listed("/shortages") == as_lines(needs)
  expect listed("/incoming") == as_lines(demand.summed(@incoming()))
  expect listed("/stock") == as_lines(demand.summed(@yard()))
  for purchase in @purchases {
    expect_plan(admin().get("/lots/{purchase.id}/plan"), purchase.planned, purchase.needs)
  }

  var expected = List<(Int, Int, Int)>()
  for lot in @lots {
    planned = plan.for_lot(@logs_of(lot), needs, 10)
    expect_plan(admin().get("/lots/{lot.id}/plan"), planned, needs)
    expected.push((lot.id, lot.price, planned.volume))
  }

  // The sort is stable, so the older of two equally good buys stays first.
  expected.sort_with((a, b) => a.2 * b.1 > b.2 * a.1)
  ranking = admin().get("/ranking")
  expect ranking.int_at("items.size") == expected.size
  for i, (id, _, volume) in expected {
    expect ranking.int_at("items.{i}.lot.id") == id
    expect cubic_mm(ranking.json_at("items.{i}.covered_m3")) == volume
  }
}

fn expect_plan(shown: Reply, planned: plan.Plan, needs: [Batch]) {
  expect cubic_mm(shown.json_at("covered_m3")) == planned.volume
  expect shown.int_at("logs.size") == planned.cuts.size
  for i, cuts in planned.cuts {
    expect shown.int_at("logs.{i}.cuts.size") == cuts.size
    for at, cut in cuts {
      expect shown.json_at("logs.{i}.cuts.{at}.beam") == json.encode(needs[cut.need].beam)
      expect shown.int_at("logs.{i}.cuts.{at}.end_mm") == cut.end_mm
    }
  }
}

fn expect_suggestion_comes_true(budget: Int) {
  suggested = admin().get("/suggestion?budget={budget}")
  var (spent, covered) = (0, 0)
  for i in 0..suggested.int_at("items.size") {
    (item, ranking) = ("items.{i}", admin().get("/ranking"))
    expect List
      .filled_by(ranking.int_at("items.size"), at => "items.{at}")
      .any(
        place => ["lot", "covered_m3", "price_per_m3"].all(
          field => ranking.json_at("{place}.{field}") == suggested.json_at("{item}.{field}")
        )
      )

    price = suggested.json_at("{item}.lot.price").cut('.').0.to_int() else panic("prices are whole")
    bought = buy(admin(), suggested.int_at("{item}.lot.id"), price)
    spent += price
    covered += cubic_mm(bought.json_at("covered_m3")) else panic("a volume is a number")
  }

  expect spent <= budget and suggested.json_at("price") == "{spent}.00"
  expect cubic_mm(suggested.json_at("covered_m3")) == covered
}

fn cubic_mm(cubic_meters: Str) -> Int? { cubic_meters.replace(".", "").to_int() }

test "after any changes, what the buyer is shown follows from the mill's data" (seed: u64) {
  set_time_limit(5m)
  with_mill(() => {
    set_bark("ash", 25)
    seller = add_account("ann", :seller)
    var rng = random.new(seed), model = Model {}
    for _ in 0..3 {
      for _ in 0..11 { model.act(seller, edit rng) }
      model.expect_same_replies()
    }

    for _ in 0..rng.below(6) { model.offer_lot(seller, edit rng) }
    expect_suggestion_comes_true(1 + rng.below(8))
  })
}

// This finds each route by itself, so it covers any that's added later. Order 1 could be delivered,
// lot 1 withdrawn and lot 2 canceled, and account 2 given a new token.
test "no route that changes anything ignores its body" {
  set_time_limit(120s)
  inserts: List<Sql> = [
    "insert into account (name, role) values ('bea', 'buyer'), ('ann', 'seller')",
    "insert into customer_order (customer) values ('Barn Builders')",
    "insert into order_line values (1, 1, 'oak', 'b', 150, 200, 3000, 5)",
    "insert into stock values ('oak', 'b', 150, 200, 3000, 7)",
    "insert into lot (id, seller_id, name, price) values (1, 3, 'Lot', 9), (2, 3, 'Lot', 9)",
  ]
  with_rows(inserts, () => {
    seller = sign_in("ann", 3)
    expect buy(admin(), 2, 9).status() == 200

    before = test_db.read_rows()
    var ignoring = Set<Text>()
    for (method, pattern) in scenarios.served_routes() {
      if method == "GET" { continue }
      for path in scenarios.fill_in_path(pattern, ["1", "2"]) {
        for body in [`{"unheard_of":1}`, `{}{}`, `{`, `[]`, `null`, `""`, " ", "a=1"] {
          statuses = [admin(), seller].map(client => client.call(method, path, body).status())
          if not (statuses.has(400) and statuses.all(status => status is 400 | 403)) {
            ignoring.add("{method} {pattern}")
          }
        }
      }
    }

    expect ignoring.keys() == []
    expect test_db.read_rows() == before
  })
}

// ## Access

fn set_up_seller(name: Str) -> Customer {
  seller = add_account(name, :seller)
  for _ in 0..2 { _ = offer(seller, "900", [log_json()], name) }
  _ = seller.get("/lots?after={seller.get("/lots?limit=1").text_at("next")}")
  _ = add_order([line_json(5)])
  set_stock(line_json(3))
  _ = deliver(add_order([line_json(1)]))
  bought = List.filled_by(3, _ => offer(seller, "900", [log_json()], name).int_at("id"))
  for id in bought {
    _ = admin().post("/lots/{id}/buy", `{"price":900,"min_covered_m3":0}`)
  }

  _ = mark_sawn(bought[0], lines_json([line_json(1)]))
  _ = cancel(bought[1])
  _ = admin().get("/suggestion?budget=900")
  Customer {
    people: [seller],
    staff: [admin()],
    staff_only: [
      "/accounts/*",
      "PUT /species/:name*",
      "/orders/*",
      "/stock",
      "/shortages",
      "/incoming",
      "/lots/:id/plan",
      "/lots/:id/buy",
      "/lots/:id/sawn",
      "/lots/:id/cancel",
      "/ranking",
      "/suggestion",
    ],
  }
}

// This finds each route by itself, and fails if one seller can see or change another's data.
test "each route keeps sellers apart" {
  set_time_limit(5m)
  access_test.run(with_mill, set_up_seller, [:shared("GET /species")])
}

test "no sequence of requests gets a 500" (seed: request_search.Seed) {
  set_time_limit(5m)
  request_search.run(with_mill, seed, set_up_seller)
}

// Bo offers a lot after the secret, and pages through his own, since a new id or a page's `next`
// could count what was offered in between.
test "a seller can't tell that another has offered a lot" {
  set_time_limit(5m)
  two_worlds.run(with_mill, worlds => {
    (ann, bo) = (add_account("ann", :seller), add_account("bo", :seller))
    _ = offer(bo, "700", [log_json()])
    _ = worlds.secretly(owner: ann, outsiders: [bo, anonymous()], () => offer(ann, "900", [
      log_json(),
    ]))

    for _ in 0..2 { _ = offer(bo, "800", [log_json()]) }
    _ = bo.get("/lots?after={bo.get("/lots?limit=2").text_at("next")}")
  })
}

test "a seller can't tell what the mill has on order or in stock" {
  set_time_limit(5m)
  is_order = each(true, false)
  two_worlds.run(with_mill, worlds => {
    bo = add_account("bo", :seller)
    _ = offer(bo, "700", [log_json()])
    _ = worlds.secretly(owner: admin(), outsiders: [bo, anonymous()], () => if is_order {
      admin().post("/orders", order_json([line_json(5)]))
    } else {
      admin().put("/stock", line_json(5))
    })

    _ = offer(bo, "800", [log_json()])
    for outsider in [bo, anonymous()] { _ = deliver(1, outsider) }
  })
}
