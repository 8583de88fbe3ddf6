// The ranking, and what it or a plan sees of a change that races it.
import keys { KeyChecks }
import tasks
import server/scenarios { wait }
import ./mill { add_account, admin, fake_keys, set_bark, with_mill }
import ./replies { items_of, ranked_names }
import ./requests {
  add_order, close_order, deliver, line_json, log_json, offer, order_json, set_stock,
}

with scenarios
with Keys, KeyChecks = fake_keys()

test "the ranking follows prices, stock and orders" {
  with_mill(() => {
    (ann, buyer) = (add_account("ann", :seller), add_account("bea", :buyer))
    expect ranked_names(buyer).is_empty()

    _ = offer(ann, "1", [log_json(grade: "D")], "poor")
    thin = offer(ann, "50", [log_json(4_000, 200, 180)], "thin").int_at("id")
    _ = offer(ann, "100", [log_json(), log_json()], "thick")
    order = add_order([line_json(2), line_json(1, 100, 100)])
    expect ranked_names(buyer) == ["thick", "thin", "poor"]

    ranking = buyer.get("/ranking")
    expect ranking.int_at("items.0.rank") == 1
    expect ranking.json_at("items.0.covered_m3") == "0.180000000"
    expect ranking.json_at("items.0.price_per_m3") == "555.56"
    expect ranking.json_at("items.2.price_per_m3") == "null"

    // With the thick beams in stock, both lots cover just the thin one.
    set_stock(line_json(2))
    expect ranked_names(buyer) == ["thin", "thick", "poor"]
    expect buyer.get("/ranking").json_at("items.1.covered_m3") == "0.030000000"

    expect ann.put("/lots/{thin}/price", `{"price":100.01}`).status() == 204
    expect ranked_names(buyer) == ["thick", "thin", "poor"]

    expect close_order(order) == 204
    expect ranked_names(buyer) == ["poor", "thin", "thick"]
    expect ann.get("/ranking").status() == 403
  })
}

// Offers North's two logs for 100, and South's short one for 60. Both logs could give the short
// beam that's on order, but only the long log can give the long one. Returns North's id.
fn offer_north_and_south(is_long_first: Bool = true) -> Int {
  ann = add_account("ann", :seller)
  (long, short) = (log_json(5_100, 320, 310), log_json(3_100, 330, 320))
  _ = add_order([line_json(1, 200, 200, 3_000), line_json(1, 150, 150, 5_000)])
  north = offer(ann, "100", if is_long_first { [long, short] } else { [short, long] }, "North")
  _ = offer(ann, "60", [short], "South")
  north.int_at("id")
}

test "a lot that fills the order ranks above one that fills half, however its logs are listed" {
  with_mill(() => {
    is_long_first = each(true, false)
    north = offer_north_and_south(is_long_first)
    ranking = admin().get("/ranking")
    expect ranked_names(admin()) == ["North", "South"]
    expect ranking.json_at("items.0.covered_m3") == "0.232500000"
    expect ranking.json_at("items.0.price_per_m3") == "430.11"
    expect ranking.json_at("items.1.covered_m3") == "0.120000000"
    expect ranking.json_at("items.1.price_per_m3") == "500.00"

    plan = admin().get("/lots/{north}/plan")
    expect plan.json_at("covered_m3") == "0.232500000"
    for i, end_mm in if is_long_first { [5_010, 3_010] } else { [3_010, 5_010] } {
      expect plan.int_at("logs.{i}.cuts.size") == 1
      expect plan.int_at("logs.{i}.cuts.0.start_mm") == 10
      expect plan.int_at("logs.{i}.cuts.0.end_mm") == end_mm
    }
  })
}

test "with the short beam in stock, only the lot with the long log covers anything" {
  with_mill(() => {
    _ = offer_north_and_south()
    set_stock(line_json(1, 200, 200, 3_000))
    ranking = admin().get("/ranking")
    expect ranked_names(admin()) == ["North", "South"]
    expect ranking.json_at("items.0.covered_m3") == "0.112500000"
    expect ranking.json_at("items.1.covered_m3") == "0.000000000"
  })
}

// Each of the lot's two logs gives one line of the order, and the four lines' volumes are 0.01,
// 0.02, 0.04 and 0.08. So the total shows exactly which logs and which lines were seen.
fn two_lines(length_mm: Int) -> List<Text> {
  [line_json(1, 100, 100, length_mm), line_json(1, 100, 200, length_mm, wood: "ash")]
}

test "a ranking or a plan sees an amended order whole, and a withdrawn lot whole or not at all" {
  set_time_limit(120s)
  is_ranking = each(true, false)
  with_mill(() => {
    set_bark("ash", 10)
    ann = add_account("ann", :seller)
    lot = offer(ann, "100", [log_json(4_100), log_json(4_100, wood: "ash")]).int_at("id")
    order = add_order(two_lines(1_000))
    replies = simulate(only: [], () => tasks.map_index(3, i => match i {
      0 => admin().get(if is_ranking { "/ranking" } else { "/lots/{lot}/plan" })
      1 => admin().put("/orders/{order}", order_json(two_lines(4_000)))
      else => ann.delete("/lots/{lot}")
    }))

    expect replies[1].status() == 204 and replies[2].status() == 204
    seen = replies[0]
    is_gone = if is_ranking { items_of(seen) == [] } else { seen.status() == 404 }
    covered = if is_ranking { "items.0.covered_m3" } else { "covered_m3" }
    expect is_gone or seen.json_at(covered) is "0.030000000" | "0.120000000"
  })
}

// The yard never lacks the beam, unless the order is read before its delivery and the stock after.
// The delivery only fits between those two if the database is slow. By hand, the office closes the
// order and then corrects the count.
test "a delivery that races a ranking or a plan doesn't make its beams seem to be lacking" {
  set_time_limit(120s)
  (is_ranking, is_by_hand) = (each(true, false), each(false, true))
  with_mill(() => {
    lot = offer(add_account("ann", :seller), "100", [log_json()]).int_at("id")
    order = add_order([line_json(1)])
    set_stock(line_json(1))
    (seen, _) = simulate(
      only: [:slow],
      () => tasks.all(
        () => admin().get(if is_ranking { "/ranking" } else { "/lots/{lot}/plan" }),
        () => {
          wait(100ms)
          if not is_by_hand {
            _ = deliver(order)
          } else if admin().post("/orders/{order}/close", "").end is :status(204) {
            _ = admin().put("/stock", line_json(0))
          }
        },
      ),
    )

    // A snapshot that's held up for over 3 s is given up.
    covered = if is_ranking { "items.0.covered_m3" } else { "covered_m3" }
    expect seen.status() == 503 or seen.json_at(covered) == "0.000000000"
  })
}
