// Makes random changes to a mill, and compares its replies with a model.
//
// The model keeps the mill's data in plain lists. It calls the same calculations as the server,
// which have their own proofs and tests, so this tests what's saved, read back and shown.
import json
import keys { KeyChecks }
import random
import server/scenarios { Reply, TestClient }
import /src/demand { Batch }
import /src/plan
import /src/samples
import /src/timber { Bark, Beam, Grade, Sawlog, Species }
import ./mill { add_account, admin, fake_keys, set_bark, with_mill }
import ./replies { is_conflict, items_of, listed }
import ./requests {
  add_order, buy, cancel, close_order, deliver, lines_json, log_json, mark_sawn, offer, order_json,
  set_stock,
}

with scenarios
with Keys, KeyChecks = fake_keys()

data ModelLot { id: Int, price: Int, logs: List<Sawlog> }
data ModelOrder { id: Int, lines: List<Batch> }
data ModelPurchase { id: Int, planned: plan.Plan, needs: List<Batch>, is_on_the_way: Bool = true }

fn ModelPurchase.supplies(self) -> List<Batch> {
  @planned.cuts.flat_map(cuts => cuts.map(cut => Batch {
    beam: @needs[cut.need].beam,
    quantity: 1,
  }))
}

type Model {
  barks: Map<Text, Bark> = Map.of_pairs([("oak", 10), ("ash", 25)]),
  lots: List<ModelLot> = [],
  purchases: List<ModelPurchase> = [],
  open_orders: List<ModelOrder> = [],
  stock: Map<Beam, Size> = Map(),
}

fn as_lines(batches: [Batch]) -> List<Text> { batches.map(batch => json.encode(batch)) }

fn any_wood(edit rng: random.Rng) -> Species {
  if rng.chance(0.5) { "oak" } else { "ash" }
}

// There are few kinds of beam, so that orders and stock often have the same one.
fn any_batch(edit rng: random.Rng) -> Batch {
  (width_mm, height_mm, length_mm) =
    [(100, 150, 2_000), (150, 100, 2_000), (120, 120, 3_000)][rng.below(3)]
  beam = samples.oak_beam(width_mm, height_mm, length_mm, Grade.all[1 + rng.below(2)])
  Batch { beam: Beam { ..beam, species: any_wood(edit rng) }, quantity: 1 + rng.below(4) }
}

fn Model.offer_lot(edit self, seller: TestClient, edit rng: random.Rng) {
  logs = List.filled_by(1 + rng.below(3), _ => Sawlog {
    ..samples.any_log(edit rng),
    species: any_wood(edit rng),
  })

  sent = logs.map(log => {
    grade = log.grade.name.upper_ascii()
    log_json(log.length_mm, log.large_end_mm, log.small_end_mm, grade, log.species)
  })

  price = 1 + rng.below(3)
  @lots.push(ModelLot { id: offer(seller, "{price}", sent).int_at("id"), price, logs })
}

fn Model.act(edit self, seller: TestClient, edit rng: random.Rng) {
  lines = List.filled_by(1 + rng.below(3), _ => any_batch(edit rng))
  sent = as_lines(lines)
  (lot, order) = (rng.below(max(@lots.size, 1)), rng.below(max(@open_orders.size, 1)))
  purchase = rng.below(max(@purchases.size, 1))
  match rng.below(20) {
    0 if lot < @lots.size => expect seller.delete("/lots/{@lots.remove(lot).id}").status() == 204
    1 if lot < @lots.size => {
      @lots[lot].price += 1
      body = json.object().put("price", @lots[lot].price).finish()
      expect seller.put("/lots/{@lots[lot].id}/price", body).status() == 204
    }
    0..=3 => @offer_lot(seller, edit rng)
    4 if order < @open_orders.size => { expect close_order(@open_orders.remove(order).id) == 204 }
    5 if order < @open_orders.size => {
      @open_orders[order].lines = lines
      expect admin().put("/orders/{@open_orders[order].id}", order_json(sent)).status() == 204
    }
    4..=7 => @open_orders.push(ModelOrder { id: add_order(sent), lines })
    8 => {
      (wood, bark_mm) = (any_wood(edit rng), rng.below(40))
      @barks[wood] = bark_mm
      set_bark(wood, bark_mm)
    }
    9..=11 if purchase < @purchases.size => @end_purchase(purchase, lines, edit rng)
    9..=13 => if lot < @lots.size { @buy(lot) } else { @offer_lot(seller, edit rng) }
    14..=16 if order < @open_orders.size => @deliver(order, edit rng)
    else => @set_count(Batch { ..lines[0], quantity: rng.below(4) })
  }
}

fn Model.set_count(edit self, count: Batch) {
  @stock[count.beam.upright()] = count.quantity
  set_stock(json.encode(count))
}

// Loads the order a beam at a time, each of the worst grade that will do. Most of its lines are
// stocked first, in that grade or a better one, since few orders could be filled otherwise.
fn Model.deliver(edit self, at: Size, edit rng: random.Rng) {
  order = copy @open_orders[at]
  for line in order.lines {
    beam = Beam { ..line.beam, grade: Grade.all[rng.below(Int(line.beam.grade) + 1)] }
    if rng.chance(0.8) { @set_count(Batch { beam, quantity: 1 + rng.below(6) }) }
  }

  reply = deliver(order.id)
  var left = copy @stock, loaded = List<Batch>()
  for line in order.lines {
    choices =
      Grade.all[..Int(line.beam.grade) + 1].map(grade => Beam { ..line.beam.upright(), grade })
    for _ in 0..line.quantity {
      beam = choices.last_where(choice => (left.get(choice) else 0) > 0) else {
        expect is_conflict(reply, "not_in_stock")
        return
      }

      left[beam] -= 1
      loaded.push(Batch { beam, quantity: 1 })
    }
  }

  var after = Model { ..self, stock: left }
  _ = after.open_orders.remove(at)
  if after.needs().sum(need => need.quantity) > @needs().sum(need => need.quantity) {
    expect is_conflict(reply, "needed_by_another_order")
    return
  }

  expect items_of(reply) == as_lines(demand.summed(loaded))
  self = after
}

fn Model.buy(edit self, at: Size) {
  (lot, needs) = (@lots.remove(at), @needs())
  planned = plan.for_lot(@logs_of(lot), needs, 10)
  expect_plan(buy(admin(), lot.id, lot.price), planned, needs)
  @purchases.push(ModelPurchase { id: lot.id, planned, needs })
}

// Cancels it, or has it sawn as planned, or into these lines.
fn Model.end_purchase(edit self, at: Size, lines: [Batch], edit rng: random.Rng) {
  purchase = copy @purchases[at]
  (status, sawn) = match rng.below(3) {
    0 => (cancel(purchase.id), List<Batch>())
    1 => (mark_sawn(purchase.id), purchase.supplies())
    else => (mark_sawn(purchase.id, lines_json(as_lines(lines))), copy lines)
  }

  expect status == if purchase.is_on_the_way { 204 } else { 409 }
  if not purchase.is_on_the_way { return }
  @purchases[at].is_on_the_way = false
  for batch in sawn {
    @stock.get_or_insert(batch.beam.upright(), 0) += batch.quantity
  }
}

fn Model.logs_of(self, lot: ModelLot) -> List<Sawlog> {
  lot.logs.map(log => Sawlog { ..log, bark_mm: @barks[log.species] })
}

fn Model.incoming(self) -> List<Batch> {
  @purchases.filter(each => each.is_on_the_way).flat_map(each => each.supplies())
}

fn Model.yard(self) -> List<Batch> { @stock.map((beam, quantity) => Batch { beam, quantity }) }

fn Model.needs(self) -> List<Batch> {
  demand.needs_left(@open_orders.flat_map(order => order.lines), @yard() + @incoming())
}

fn Model.expect_same_replies(self) {
  needs = @needs()
  expect listed("/shortages") == as_lines(needs)
  expect listed("/incoming") == as_lines(demand.summed(@incoming()))
  expect listed("/stock") == as_lines(demand.summed(@yard()))
  for purchase in @purchases {
    expect_plan(admin().get("/lots/{purchase.id}/plan"), purchase.planned, purchase.needs)
  }

  var expected = List<(Int, Int, Int)>()
  for lot in @lots {
    planned = plan.for_lot(@logs_of(lot), needs, 10)
    expect_plan(admin().get("/lots/{lot.id}/plan"), planned, needs)
    expected.push((lot.id, lot.price, planned.volume))
  }

  // The sort is stable, so the older of two equally good buys stays first.
  expected.sort_with((a, b) => a.2 * b.1 > b.2 * a.1)
  ranking = admin().get("/ranking")
  expect ranking.int_at("items.size") == expected.size
  for i, (id, _, volume) in expected {
    expect ranking.int_at("items.{i}.lot.id") == id
    expect cubic_mm(ranking.json_at("items.{i}.covered_m3")) == volume
  }
}

fn expect_plan(shown: Reply, planned: plan.Plan, needs: [Batch]) {
  expect cubic_mm(shown.json_at("covered_m3")) == planned.volume
  expect shown.int_at("logs.size") == planned.cuts.size
  for i, cuts in planned.cuts {
    expect shown.int_at("logs.{i}.cuts.size") == cuts.size
    for at, cut in cuts {
      expect shown.json_at("logs.{i}.cuts.{at}.beam") == json.encode(needs[cut.need].beam)
      expect shown.int_at("logs.{i}.cuts.{at}.end_mm") == cut.end_mm
    }
  }
}

fn expect_suggestion_comes_true(budget: Int) {
  suggested = admin().get("/suggestion?budget={budget}")
  var (spent, covered) = (0, 0)
  for i in 0..suggested.int_at("items.size") {
    (item, ranking) = ("items.{i}", admin().get("/ranking"))
    expect List
      .filled_by(ranking.int_at("items.size"), at => "items.{at}")
      .any(
        place => ["lot", "covered_m3", "price_per_m3"].all(
          field => ranking.json_at("{place}.{field}") == suggested.json_at("{item}.{field}")
        )
      )

    price = suggested.json_at("{item}.lot.price").cut('.').0.to_int() else panic("prices are whole")
    bought = buy(admin(), suggested.int_at("{item}.lot.id"), price)
    spent += price
    covered += cubic_mm(bought.json_at("covered_m3")) else panic("a volume is a number")
  }

  expect spent <= budget and suggested.json_at("price") == "{spent}.00"
  expect cubic_mm(suggested.json_at("covered_m3")) == covered
}

fn cubic_mm(cubic_meters: Str) -> Int? { cubic_meters.replace(".", "").to_int() }

test "after any changes, what the buyer is shown follows from the mill's data" (seed: u64) {
  set_time_limit(5m)
  with_mill(() => {
    set_bark("ash", 25)
    seller = add_account("ann", :seller)
    var rng = random.new(seed), model = Model {}
    for _ in 0..3 {
      for _ in 0..11 { model.act(seller, edit rng) }
      model.expect_same_replies()
    }

    for _ in 0..rng.below(6) { model.offer_lot(seller, edit rng) }
    expect_suggestion_comes_true(1 + rng.below(8))
  })
}
