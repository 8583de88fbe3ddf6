// What a budget is told to buy. src/suggestion.tests tests the search by itself.
import keys { KeyChecks }
import server/scenarios { start }
import ./mill { add_account, admin, fake_keys, set_bark, with_mill }
import ./replies { listed, ranked_names }
import ./requests { add_order, buy, line_json, log_json, long_log, offer, with_three_lots }

with scenarios
with Keys, KeyChecks = fake_keys()

// The names of the lots, sorted, and then the totals.
fn suggestion_for(budget: Str) -> Text {
  reply = admin().get("/suggestion?budget={budget}")
  names = List.filled_by(reply.int_at("items.size"), i => reply.text_at("items.{i}.lot.name"))
  "{names.sorted().join("")} {reply.json_at("price")} {reply.json_at("covered_m3")}"
}

test "a suggestion covers the most that its budget can, for the least" {
  with_three_lots(mill => {
    expect suggestion_for("39.99") == " 0.00 0.000000000"
    expect suggestion_for("149.99") == "R 110.00 0.180000000"
    expect suggestion_for("150") == "PR 150.00 0.270000000"
    for budget in ["240", "1000", "1000000000"] {
      expect suggestion_for(budget) == "Q 200.00 0.360000000"
    }

    for bad in ["", "?budget=", "?budget=0", "?budget=1.005", "?budget=1000000000.01"] {
      expect mill.buyer.get("/suggestion{bad}").status() == 400
    }

    expect mill.seller.get("/suggestion?budget=240").status() == 403
    expect ranked_names(mill.buyer).size == 3 and listed("/incoming") == []

    _ = buy(mill.buyer, mill.r, 110)
    expect suggestion_for("199") == "P 40.00 0.090000000"
    expect suggestion_for("1000") == "Q 200.00 0.180000000"
  })
}

test "the ranking and the suggestion both follow the mill's allowance" {
  with_mill(() => {
    ann = add_account("ann", :seller)
    _ = add_order([line_json(1)])
    _ = offer(ann, "40", [log_json(3_000, 320, 300)], "first")
    _ = offer(ann, "50", [log_json(3_010, 320, 300)], "second")
    ranking = admin().get("/ranking")
    expect ranked_names(admin()) == ["second", "first"]
    expect ranking.json_at("items.0.price_per_m3") == "555.56"
    expect ranking.json_at("items.1.covered_m3") == "0.000000000"
    expect suggestion_for("100") == "second 50.00 0.090000000"

    start(["CUT_ALLOWANCE_MM=0"])
    expect ranked_names(admin()) == ["first", "second"]
    expect admin().get("/ranking").json_at("items.0.price_per_m3") == "444.44"
    expect suggestion_for("100") == "first 40.00 0.090000000"
  })
}

fn long_logs(count: Size, wood: Str = "oak") -> List<Text> {
  List.filled(count, long_log(wood: wood))
}

// 40 oak beams are on order. Ten lots give one of them for 40, and each large lot gives them all.
fn offer_oak(large_lots: Size) {
  _ = add_order([line_json(40)])
  sellers = [add_account("ann", :seller), add_account("bo", :seller)]
  for i in 0..10 + large_lots {
    reply = if i < 10 {
      offer(sellers[i % 2], "40", [log_json(3_100, 320, 300)], "small")
    } else {
      offer(sellers[i % 2], "2000", long_logs(20), "Oak")
    }

    expect reply.status() == 201
  }
}

// 30 beams of it are on order, and one lot gives them all.
fn offer_other(wood: Str) {
  set_bark(wood, 10)
  _ = add_order([line_json(30, wood: wood)])
  expect offer(add_account(wood, :seller), "1800", long_logs(15, wood), wood).status() == 201
}

test "many lots of oak don't crowd out the one of ash" {
  set_time_limit(5m)
  with_mill(() => {
    offer_oak(large_lots: each(40, 80))
    offer_other("ash")
    for budget in ["3800", "10000", "1000000000"] {
      expect suggestion_for(budget) == "Oakash 3800.00 6.300000000"
    }
  })
}

test "among many lots, a dear one isn't suggested for what two cheap ones cover" {
  set_time_limit(5m)
  with_mill(() => {
    offer_oak(large_lots: 80)
    offer_other("ash")
    _ = offer(add_account("cy", :seller), "9999", long_logs(20) + long_logs(15, "ash"), "Both")
    for budget in ["10000", "1000000000"] {
      expect suggestion_for(budget) == "Oakash 3800.00 6.300000000"
    }
  })
}

test "among many lots of oak, each of four other species gets its lot" {
  set_time_limit(5m)
  with_mill(() => {
    offer_oak(large_lots: 80)
    for wood in ["ash", "elm", "fir", "yew"] { offer_other(wood) }
    expect suggestion_for("10000") == "Oakashelmfiryew 9200.00 14.400000000"
  })
}
