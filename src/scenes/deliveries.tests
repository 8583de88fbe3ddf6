// Delivering orders.
import json
import keys { KeyChecks }
import random
import tasks
import server/scenarios { anonymous, kill, start }
import /src/access { Role }
import /src/demand { Batch }
import ./mill { add_account, admin, fake_keys, set_bark, with_mill }
import ./replies { beams_supplied, is_conflict, items_of, listed, order_status }
import ./requests {
  add_order, buy, buy_long_log, cancel, close_order, deliver, line_json, log_json, long_log,
  mark_sawn, offer, order_json, set_stock, with_three_lots,
}

with scenarios
with Keys, KeyChecks = fake_keys()

fn small_line(quantity: Int) -> Text { line_json(quantity, 100, 100, 2_400) }

fn grade_a(quantity: Int) -> Text { line_json(quantity, grade: "A") }

// ## Taking beams from stock

test "delivering an order takes its beams out of stock, and closes it" {
  with_mill(() => {
    set_stock(line_json(7))
    id = add_order([line_json(5)])
    reply = deliver(id, add_account("sal", :sales))
    expect reply.status() == 200 and reply.body == "\{\"items\":[{line_json(5)}]}"
    expect listed("/stock") == [line_json(2)] and order_status(id) == "closed"
    expect admin().get("/orders/{id}").json_at("lines") == "[{line_json(5)}]"

    _ = add_order([line_json(5)])
    expect listed("/shortages") == [line_json(3)]
  })
}

test "a delivery sums its lines by beam, and a count that reaches zero isn't listed" {
  with_mill(() => {
    for line in [line_json(5), small_line(4)] { set_stock(line) }
    lines = [line_json(2), small_line(1), line_json(3, 200, 150)]
    id = add_order(lines)
    expect items_of(deliver(id)) == [small_line(1), line_json(5)]
    expect listed("/stock") == [small_line(3)]
    expect admin().get("/orders/{id}").json_at("lines") == "[{lines.join(",")}]"
  })
}

test "a delivered order can be closed again but not replaced, and a count overwrites what it took" {
  with_mill(() => {
    set_stock(line_json(10))
    id = add_order([line_json(4)])
    expect items_of(deliver(id)) == [line_json(4)]
    expect close_order(id) == 204 and listed("/stock") == [line_json(6)]
    expect is_conflict(admin().put("/orders/{id}", order_json([line_json(1)])), "order_closed")

    set_stock(line_json(8))
    expect listed("/stock") == [line_json(8)]
  })
}

test "only the sales office delivers, and only an open order" {
  with_mill(() => {
    set_stock(line_json(7))
    id = add_order([line_json(5)])
    for role in [Role.buyer, Role.seller] {
      expect deliver(id, add_account(role.name, role)).status() == 403
    }

    expect deliver(id, anonymous()).status() == 401 and deliver(99).status() == 404
    expect order_status(id) == "open"
    expect close_order(id) == 204
    expect is_conflict(deliver(id), "order_closed") and listed("/stock") == [line_json(7)]
  })
}

test "a lot's beams can be delivered once they're sawn, and are then gone" {
  with_mill(() => {
    id = add_order([line_json(2)])
    lot = offer(add_account("ann", :seller), "110", [long_log()]).int_at("id")
    expect buy(admin(), lot, 110).status() == 200
    expect is_conflict(deliver(id), "not_in_stock") and listed("/incoming") == [line_json(2)]

    expect mark_sawn(lot) == 204
    expect items_of(deliver(id)) == [line_json(2)]
    expect listed("/stock") == [] and listed("/incoming") == [] and listed("/shortages") == []

    _ = add_order([line_json(2)])
    expect listed("/shortages") == [line_json(2)]
  })
}

test "an order that the stock can't fill is refused whole, until the count is corrected" {
  with_mill(() => {
    counts = [small_line(4), line_json(4), line_json(9, grade: "C")]
    for line in counts { set_stock(line) }
    id = add_order([small_line(1), line_json(2), line_json(3, 200, 150)])
    sales = add_account("sal", :sales).with_header("idempotency-key", "k")
    expect is_conflict(deliver(id, sales), "not_in_stock")
    expect listed("/stock") == counts and order_status(id) == "open"

    set_stock(line_json(5))
    expect items_of(deliver(id, sales)) == [small_line(1), line_json(5)]
  })
}

test "a delivery takes a better grade once its own runs out, and leaves every other count alone" {
  with_mill(() => {
    set_bark("ash", 10)
    before: List<Text> = [line_json(2, wood: "ash"), line_json(2, 149), line_json(2, 150, 199)]
    after = [line_json(2, grade: "C"), line_json(2, length_mm: 3_001)]
    for line in before + after + [line_json(4, grade: "A"), line_json(2)] { set_stock(line) }
    expect items_of(deliver(add_order([line_json(3, 200, 150)])))
      == [line_json(1, grade: "A"), line_json(2)]

    expect listed("/stock") == before + [line_json(3, grade: "A")] + after
  })
}

// ## Sparing the other orders

data TwoOrders { for_a: Int, for_b: Int, lot: Int }

// One order is for 2 A and another for 2 B. The stock is of A, and 2 B are on the way.
fn with_two_orders(in_stock: Int, scene: fn(TwoOrders)) {
  with_mill(() => {
    (for_a, for_b) = (add_order([grade_a(2)]), add_order([line_json(2)]))
    lot = buy_long_log()
    set_stock(grade_a(in_stock))
    scene(TwoOrders { for_a, for_b, lot })
  })
}

test "a delivery doesn't take another order's beams while its own are on the way" {
  in_stock = each(2, 3)
  with_two_orders(in_stock, mill => {
    expect is_conflict(deliver(mill.for_b), "needed_by_another_order")
    expect order_status(mill.for_b) == "open" and listed("/shortages") == []
    expect listed("/stock") == [grade_a(in_stock)]

    expect mark_sawn(mill.lot) == 204
    expect items_of(deliver(mill.for_b)) == [line_json(2)]
    expect items_of(deliver(mill.for_a)) == [grade_a(2)]
  })
}

test "a better grade still stands in when no other order needs it" {
  in_stock = each(2, 4)
  with_two_orders(in_stock, mill => {
    if in_stock == 2 { expect close_order(mill.for_a) == 204 }

    expect items_of(deliver(mill.for_b)) == [grade_a(2)] and listed("/shortages") == []
  })
}

test "an order that the stock can't fill is told so, even if another needs that stock" {
  with_two_orders(1, mill => expect is_conflict(deliver(mill.for_b), "not_in_stock"))
}

test "a delivery may take beams that another order needs, if no more are then lacking" {
  with_mill(() => {
    set_stock(grade_a(2))
    (first, second) = (add_order([grade_a(2)]), add_order([line_json(2)]))
    expect listed("/shortages") == [line_json(2)]
    expect items_of(deliver(second)) == [grade_a(2)]
    expect listed("/shortages") == [grade_a(2)]
    expect is_conflict(deliver(first), "not_in_stock")
  })
}

test "an order that's held back takes none of its lines, until the lot on the way is canceled" {
  with_mill(() => {
    stock = [small_line(3), grade_a(2)]
    for line in stock { set_stock(line) }
    (_, second) = (add_order([grade_a(2)]), add_order([line_json(2), small_line(1)]))
    lot = buy_long_log()
    expect is_conflict(deliver(second), "needed_by_another_order") and listed("/stock") == stock

    expect cancel(lot) == 204 and listed("/shortages") == [line_json(2)]
    expect items_of(deliver(second)) == [small_line(1), grade_a(2)]
    expect listed("/stock") == [small_line(2)] and listed("/shortages") == [grade_a(2)]
  })
}

fn beams_lacking() -> Int {
  listed("/shortages").sum(item => json.decode<Batch>(item).quantity)
}

// The worse grades on order are on the way, and the stock has about enough for the better ones.
// Returns the orders' ids.
fn draw_competing_orders(edit rng: random.Rng) -> List<Int> {
  grades: List<Text> = ["A", "B", "C", "D"]
  sections = [(150, 200), (200, 150), (200, 150), (100, 200)]
  var orders = List<Int>()
  for _ in 0..rng.between(3, 6) {
    lines = List.filled_by(rng.between(1, 2), _ => {
      (width_mm, height_mm) = sections[rng.below(4)]
      line_json(rng.between(1, 2), width_mm, height_mm, grade: grades[rng.below(4)])
    })

    orders.push(add_order(lines))
  }

  log = log_json(9_100, 360, 280, grades[rng.between(1, 3)])
  lot = offer(add_account("ann", :seller), "1", List.filled(rng.between(1, 4), log)).int_at("id")
  expect buy(admin(), lot, 1).status() == 200
  for item in listed("/shortages") {
    need = json.decode<Batch>(item)
    set_stock(json.encode(Batch { ..need, quantity: need.quantity + rng.between(-1, 1) }))
  }

  if rng.chance(0.2) { expect cancel(lot) == 204 }
  orders
}

// Does what delivering would, by closing the order and correcting the counts.
fn ship_by_hand(id: Int) {
  stock = listed("/stock").map(item => json.decode<Batch>(item))
  lines = json.decode<List<Batch>>(admin().get("/orders/{id}").json_at("lines"))
  for taken in demand.pick(lines, stock) else panic("the stock fills the order") {
    held = stock.sum(batch => if batch.beam == taken.beam { batch.quantity } else { 0 })
    set_stock(json.encode(Batch { ..taken, quantity: held - taken.quantity }))
  }

  expect close_order(id) == 204
}

test "a delivery is held back for another order just when it would leave more lacking" (seed: u64) {
  set_time_limit(5m)
  with_mill(() => {
    var rng = random.new(seed)
    for id in draw_competing_orders(edit rng) {
      (lacking, stock) = (beams_lacking(), listed("/stock"))
      reply = deliver(id)
      expect beams_lacking() <= lacking
      if reply.status() == 200 { continue }

      expect listed("/stock") == stock and order_status(id) == "open"
      if is_conflict(reply, "not_in_stock") { continue }

      expect is_conflict(reply, "needed_by_another_order")
      ship_by_hand(id)
      expect beams_lacking() > lacking
    }
  })
}

// ## Races and faults

test "of ten requests that race to deliver an order, one does" {
  set_time_limit(120s)
  with_mill(() => {
    set_stock(line_json(10))
    id = add_order([line_json(4)])
    statuses = simulate(only: [], () => tasks.map_index(10, _ => deliver(id).status()))
    expect statuses.sorted() == [200] + List.filled(9, 409)
    expect listed("/stock") == [line_json(6)]
  })
}

test "a repeated delivery gets its first reply, even if that was lost" {
  with_mill(() => {
    set_stock(line_json(10))
    (id, other) = (add_order([line_json(4)]), add_order([line_json(1)]))
    sales = add_account("sal", :sales).with_header("idempotency-key", "k")
    _ = simulate(only: [:lost_reply], () => deliver(id, sales))
    for _ in 0..2 { expect items_of(deliver(id, sales)) == [line_json(4)] }
    expect is_conflict(deliver(other, sales), "key_reused")
    expect listed("/stock") == [line_json(6)] and order_status(other) == "open"
  })
}

// One A beam is spare, so either B order may have it, but not both.
test "deliveries that race leave no more beams lacking" {
  set_time_limit(120s)
  with_mill(() => {
    ids = [add_order([line_json(1)]), add_order([line_json(1, 200, 150)])]
    _ = add_order([grade_a(2)])
    _ = buy_long_log()
    set_stock(grade_a(3))
    replies = simulate(only: [], () => tasks.map_index(2, i => deliver(ids[i])))
    expect replies.filter(reply => reply.status() == 200).map(items_of) == [[grade_a(1)]]
    expect replies.count(reply => is_conflict(reply, "needed_by_another_order")) == 1
    expect listed("/shortages") == []
  })
}

// Each is harmless by itself. The purchase only finds a B beam lacking if it comes first, and then
// that beam is on the way for the order that's being delivered.
test "a delivery and a purchase that race don't leave a beam bought for nobody" {
  set_time_limit(120s)
  with_mill(() => {
    set_stock(grade_a(2))
    (_, id) = (add_order([grade_a(2)]), add_order([line_json(2)]))
    lot = offer(add_account("ann", :seller), "110", [long_log()]).int_at("id")
    (delivered, bought) =
      simulate(only: [], () => tasks.all(() => deliver(id), () => buy(admin(), lot, 110)))
    expect if beams_supplied(bought) == 2 {
      is_conflict(delivered, "needed_by_another_order")
    } else {
      items_of(delivered) == [grade_a(2)]
    }
  })
}

test "when orders race for the last beams, no beam goes out twice" {
  set_time_limit(120s)
  with_mill(() => {
    set_stock(line_json(10))
    ids = List.filled_by(3, _ => add_order([line_json(4)]))
    statuses = simulate(only: [], () => tasks.map_index(3, i => deliver(ids[i]).status()))
    expect statuses.sorted() == [200, 200, 409]
    expect listed("/stock") == [line_json(2)] and listed("/shortages") == [line_json(2)]
    for i, id in ids {
      expect order_status(id) == if statuses[i] == 200 { "closed" } else { "open" }
    }
  })
}

test "a delivery that races an amendment takes the lines that the order is left with" {
  set_time_limit(120s)
  with_mill(() => {
    set_stock(line_json(10))
    id = add_order([line_json(4)])
    (delivered, amended) = simulate(
      only: [],
      () => tasks.all(
        () => deliver(id),
        () => admin().put("/orders/{id}", order_json([line_json(7)])),
      ),
    )

    taken = if is_conflict(amended, "order_closed") { 4 } else { 7 }
    expect items_of(delivered) == [line_json(taken)] and listed("/stock") == [line_json(10 - taken)]
    expect admin().get("/orders/{id}").json_at("lines") == "[{line_json(taken)}]"
  })
}

// The delivery uses up the count that the sawing adds to.
test "a delivery that races a sawing loses no beam, and the shortages never see half of it" {
  set_time_limit(120s)
  with_three_lots(mill => {
    _ = buy(mill.buyer, mill.r, 110)
    id = add_order([line_json(1)])
    replies = simulate(only: [], () => tasks.map_index(3, i => match i {
      0 => deliver(id)
      1 => admin().post("/lots/{mill.r}/sawn", `{}`)
      else => mill.buyer.get("/shortages")
    }))

    expect items_of(replies[0]) == [line_json(1)] and replies[1].status() == 204
    expect items_of(replies[2]) == [line_json(3)]
    expect listed("/stock") == [line_json(2)] and listed("/incoming") == []
  })
}

test "whatever fails, an order is closed just when its beams have left the stock" {
  set_time_limit(120s)
  with_mill(() => {
    for line in [small_line(1), line_json(10)] { set_stock(line) }
    id = add_order([small_line(1), line_json(4)])
    reply = simulate(() => deliver(id))
    kill()
    start([])

    is_delivered = order_status(id) == "closed"
    expect if is_delivered {
      reply.end is not :status(400..=499)
    } else {
      reply.end is not :status(200)
    }

    expect listed("/stock")
      == if is_delivered { [line_json(6)] } else { [small_line(1), line_json(10)] }
  })
}
