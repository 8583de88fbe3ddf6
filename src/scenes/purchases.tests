// Buying a lot, and then sawing or canceling it.
import keys { KeyChecks }
import tasks
import server/scenarios { anonymous, kill, start }
import ./mill { add_account, admin, fake_keys, set_bark, with_mill }
import ./replies { beams_supplied, cuts_in_each_log, is_conflict, items_of, listed, ranked_names }
import ./requests {
  add_order, buy, cancel, close_order, deliver, line_json, lines_json, log_json, long_log,
  mark_sawn, offer, set_stock, with_three_lots,
}

with scenarios
with Keys, KeyChecks = fake_keys()

// ## Buying

test "a bought lot's beams are on the way, and count against the orders" {
  with_three_lots(mill => {
    before = mill.buyer.get("/lots/{mill.r}/plan")
    bought = buy(mill.buyer, mill.r, 110)
    expect bought.status() == 200 and beams_supplied(bought) == 2
    expect bought.body == before.body.replace("offered", "bought")
    expect listed("/shortages") == [line_json(2)]
      and listed("/incoming") == [line_json(2)]
      and listed("/stock") == [line_json(1)]

    ranking = mill.buyer.get("/ranking")
    expect ranked_names(mill.buyer) == ["P", "Q"]
    expect ranking.json_at("items.0.covered_m3") == "0.090000000"
    expect ranking.json_at("items.0.price_per_m3") == "444.44"
    expect ranking.json_at("items.1.covered_m3") == "0.180000000"
    expect ranking.json_at("items.1.price_per_m3") == "1111.11"

    expect mill.seller.get("/lots/{mill.r}").text_at("status") == "bought"
    expect mill.seller.put("/lots/{mill.r}/price", `{"price":120}`).status() == 409
    withdrawn = mill.seller.delete("/lots/{mill.r}")
    expect withdrawn.status() == 409 and withdrawn.text_at("code") == "not_offered"
    expect mill.seller.get("/lots/{mill.r}/plan").status() == 403
    expect buy(mill.buyer, mill.r, 110).status() == 409
  })
}

test "a lot is only bought at the buyer's price, and if it still covers enough" {
  with_three_lots(mill => {
    path = "/lots/{mill.r}/buy"
    expect mill.seller.put("/lots/{mill.r}/price", `{"price":120}`).status() == 204
    expect buy(mill.buyer, mill.r, each(110, 130)).status() == 409
    expect mill.buyer.post(path, `{"price":120,"min_covered_m3":0.180000001}`).status() == 409
    expect mill.buyer.get("/lots/{mill.r}").text_at("status") == "offered"
    expect listed("/incoming") == []

    expect mill.buyer.post("/lots/{mill.q}/buy", `{"price":200,"min_covered_m3":0.36}`).status()
      == 200
    expect mill.buyer.post(path, `{"price":120,"min_covered_m3":0.18}`).status() == 409
    bought = buy(mill.buyer, mill.r, 120)
    expect bought.json_at("supplies") == "[]" and bought.text_at("lot.status") == "bought"
    expect listed("/incoming") == [line_json(4)]
  })
}

test "a purchase that makes no sense, or comes from a seller, changes nothing" {
  with_three_lots(mill => {
    for bad in [`{}`, `{"price":0}`, `{"price":110,"min_covered_m3":-1}`, `{"price":110,"min":1}`] {
      expect mill.buyer.post("/lots/{mill.r}/buy", bad).status() == 400
    }

    expect buy(mill.buyer, 99, 110).status() == 404
    expect mill.buyer.post("/lots/r/buy", `{"price":110}`).status() == 404
    expect buy(mill.seller, mill.r, 110).status() == 403
    expect buy(anonymous(), mill.r, 110).status() == 401
    expect mill.seller.get("/incoming").status() == 403
    expect ranked_names(mill.buyer).size == 3 and listed("/incoming") == []
  })
}

test "a bought lot keeps its plan, whatever changes later" {
  with_three_lots(mill => {
    bought = buy(mill.buyer, mill.r, 110)
    set_bark("oak", 60)
    expect close_order(mill.order) == 204
    kill()
    start(["CUT_ALLOWANCE_MM=500"])
    expect mill.buyer.get("/lots/{mill.r}/plan").body == bought.body
    expect listed("/incoming") == [line_json(2)]
  })
}

test "a repeated purchase gets its first reply, even if that was lost" {
  with_three_lots(mill => {
    buyer = mill.buyer.with_header("idempotency-key", "k")
    expect buy(buyer, mill.r, 100).status() == 409
    _ = simulate(only: [:lost_reply], () => buy(buyer, mill.r, 110))
    replies = tasks.map_index(2, _ => buy(buyer, mill.r, 110))
    expect replies.all(reply => reply.status() == 200 and beams_supplied(reply) == 2)
    expect listed("/incoming") == [line_json(2)]

    for reused in [buy(buyer, mill.q, 200), buyer.delete("/lots/{mill.q}")] {
      expect reused.status() == 409 and reused.contains("key_reused")
    }
  })
}

test "twins that race under one key both get the plan" {
  with_three_lots(mill => {
    buyer = mill.buyer.with_header("idempotency-key", "k")
    replies = simulate(only: [], () => tasks.map_index(2, _ => buy(buyer, mill.r, 110)))
    expect replies[0].status() == 200 and replies[0].body == replies[1].body
  })
}

test "when purchases race, each lot is bought once, and no beam twice" {
  set_time_limit(120s)
  with_three_lots(mill => {
    statuses = simulate(only: [], () => tasks.map_index(10, i => {
      (id, price) = if i % 2 == 0 { (mill.q, 200) } else { (mill.r, 110) }
      buy(mill.buyer, id, price).status()
    }))

    expect statuses.sorted() == [200, 200] + List.filled(8, 409)
    expect ranked_names(mill.buyer) == ["P"] and listed("/incoming") == [line_json(4)]
    expect [mill.q, mill.r].sum(id => beams_supplied(mill.buyer.get("/lots/{id}/plan"))) == 4
  })
}

test "a purchase that races its seller is at the buyer's price, or isn't made" {
  set_time_limit(120s)
  is_withdrawal = each(true, false)
  with_three_lots(mill => {
    (bought, changed) = simulate(
      only: [],
      () => tasks.all(
        () => buy(mill.buyer, mill.r, 110).status(),
        () => if is_withdrawal {
          mill.seller.delete("/lots/{mill.r}").status()
        } else {
          mill.seller.put("/lots/{mill.r}/price", `{"price":120}`).status()
        },
      ),
    )

    if bought == 200 {
      expect changed == 409 and mill.buyer.get("/lots/{mill.r}").json_at("price") == "110.00"
    } else {
      expect changed == 204 and bought == if is_withdrawal { 404 } else { 409 }
    }

    expect listed("/incoming") == if bought == 200 { [line_json(2)] } else { [] }
  })
}

test "a bought lot doesn't count toward its seller's 50" {
  with_three_lots(mill => {
    for _ in 0..47 {
      expect offer(mill.seller, "900", [log_json()]).status() == 201
    }

    expect offer(mill.seller, "900", [log_json()]).status() == 409
    expect buy(mill.buyer, mill.r, 110).status() == 200
    expect offer(mill.seller, "900", [log_json()]).status() == 201
    expect offer(mill.seller, "900", [log_json()]).status() == 409
  })
}

// ## Sawing and canceling

test "sawing moves a lot's supplies into stock, once" {
  with_three_lots(mill => {
    bought = buy(mill.buyer, mill.r, 110)
    set_bark("oak", 60)
    expect cuts_in_each_log(mill.r) == [2] and listed("/incoming") == [line_json(2)]
    expect mill.buyer.post("/lots/{mill.r}/sawn", `{}`).status() == 403

    sales = add_account("sal", :sales).with_header("idempotency-key", "k")
    for _ in 0..2 {
      expect sales.post("/lots/{mill.r}/sawn", `{}`).status() == 204
    }

    expect mark_sawn(mill.r) == 409 and cancel(mill.r) == 409
    expect buy(mill.buyer, mill.r, 110).status() == 409
    expect listed("/stock") == [line_json(3)]
      and listed("/incoming") == []
      and listed("/shortages") == [line_json(2)]
    expect mill.buyer.get("/lots/{mill.r}/plan").body == bought.body.replace("bought", "sawn")
  })
}

test "sawing as planned stocks the ordered grade, and not the log's" {
  with_mill(() => {
    (two_a, two_c) = (line_json(2, grade: "A"), line_json(2, grade: "C"))
    order = add_order([two_c])
    lot = offer(add_account("ann", :seller), "110", [long_log("A")]).int_at("id")
    bought = buy(admin(), lot, 110)
    expect beams_supplied(bought) == 2 and bought.text_at("supplies.0.beam.grade") == "C"
    expect listed("/incoming") == [two_c]
    expect mark_sawn(lot) == 204 and listed("/stock") == [two_c]

    expect close_order(order) == 204
    next = add_order([two_a])
    expect listed("/shortages") == [two_a] and is_conflict(deliver(next), "not_in_stock")
  })
}

test "what came off the saw may differ from the plan" {
  with_three_lots(mill => {
    _ = buy(mill.buyer, mill.r, 110)
    lines = lines_json([line_json(1), line_json(1, 200, 150, grade: "C")])
    expect mark_sawn(mill.r, lines) == 204
    expect mark_sawn(mill.p) == 409 and mark_sawn(mill.p, lines) == 409
    expect listed("/stock") == [line_json(2), line_json(1, grade: "C")]
    expect listed("/shortages") == [line_json(3)]

    _ = buy(mill.buyer, mill.q, 200)
    expect mark_sawn(mill.q, lines_json([])) == 204
    expect listed("/shortages") == [line_json(3)] and listed("/incoming") == []
  })
}

test "a sawing that makes no sense, or would pass a count's limit, changes nothing" {
  with_three_lots(mill => {
    _ = buy(mill.buyer, mill.r, 110)
    expect mark_sawn(99) == 404 and mark_sawn(99, lines_json([line_json(1)])) == 404
    expect mark_sawn(mill.r, `{"lines":null}`) == 400
    expect mark_sawn(mill.r, lines_json(List.filled(201, line_json(1)))) == 400
    for bad in [line_json(0), line_json(1_000_001), line_json(1, wood: "teak")] {
      expect mark_sawn(mill.r, lines_json([line_json(1), bad])) == 400
    }

    expect mark_sawn(mill.r, lines_json(List.filled(2, line_json(500_001, 100)))) == 409
    set_stock(line_json(999_999))
    expect mark_sawn(mill.r) == 409
    expect listed("/stock") == [line_json(999_999)] and listed("/incoming") == [line_json(2)]

    set_stock(line_json(999_998))
    expect mark_sawn(mill.r, lines_json([line_json(1), line_json(1, 200, 150)])) == 204
    expect listed("/stock") == [line_json(1_000_000)]
  })
}

test "a canceled lot's beams are lacking again, and the other purchases keep their plans" {
  with_three_lots(mill => {
    expect cancel(mill.r) == 409 and cancel(99) == 404
    _ = buy(mill.buyer, mill.r, 110)
    expect beams_supplied(buy(mill.buyer, mill.q, 200)) == 2
      and listed("/incoming") == [line_json(4)]
    expect mill.seller.post("/lots/{mill.r}/cancel", "").status() == 403
    expect mill.buyer.post("/lots/{mill.r}/cancel", "").status() == 204
    expect cancel(mill.r) == 409 and mark_sawn(mill.r) == 409
    expect buy(mill.buyer, mill.r, 110).status() == 409
    for id in [mill.q, mill.r] {
      expect beams_supplied(mill.buyer.get("/lots/{id}/plan")) == 2
    }

    expect listed("/shortages") == [line_json(2)] and ranked_names(mill.buyer) == ["P"]

    // Like stock, beams on the way may fill an order for a worse grade.
    expect close_order(mill.order) == 204
    _ = add_order([line_json(3, grade: "C")])
    expect listed("/shortages") == []
  })
}

test "while a lot is sawn, its beams are counted once by the shortages and by a purchase" {
  set_time_limit(120s)
  with_three_lots(mill => {
    _ = buy(mill.buyer, mill.r, 110)
    replies = simulate(only: [], () => tasks.map_index(4, i => match i {
      0 => mill.buyer.get("/shortages")
      1 => buy(mill.buyer, mill.q, 200)
      else => admin().post("/lots/{mill.r}/sawn", `{}`)
    }))

    expect items_of(replies[0]) == [] or items_of(replies[0]) == [line_json(2)]
    expect beams_supplied(replies[1]) == 2
    expect replies[2..].map(reply => reply.status()).sorted() == [204, 409]
    expect listed("/stock") == [line_json(3)] and listed("/incoming") == [line_json(2)]
  })
}

test "when sawing and canceling race, just one of them happens" {
  with_three_lots(mill => {
    _ = buy(mill.buyer, mill.r, 110)
    (sawn, canceled) =
      simulate(only: [], () => tasks.all(() => mark_sawn(mill.r), () => cancel(mill.r)))
    expect [sawn, canceled].sorted() == [204, 409]
    expect listed("/stock") == [line_json(if sawn == 204 { 3 } else { 1 })]
      and listed("/incoming") == []
  })
}
