import random
import ./lots { Lot, Money }
import ./ranking { Rated }
import ./samples { oak_beam, oak_log }
import ./timber { Beam, Grade, Species }

fn offers_at(lots: [(Price, List<Sawlog>)]) -> List<Offer> {
  List.filled_by(lots.size, id => Offer {
    lot: Lot { id, seller_id: 1, name: "Lot", price: lots[id].0, status: :offered },
    logs: lots[id].1,
  })
}

fn suggested(offers: [Offer], needs: [Batch], budget: Price) -> List<Size> {
  offers_of(Market { offers, needs, allowance: 10, budget }.suggest())
}

// Each of these logs gives one of those beams.
fn short_logs(count: Size) -> List<Sawlog> { List.filled(count, oak_log(3_100, 320, 300)) }

fn beams(quantity: Size) -> List<Batch> { [Batch { beam: oak_beam(150, 200, 3_000), quantity }] }

test "a lot that could give either beam is bought after one that can give only the larger" {
  needs = [
    Batch { beam: oak_beam(100, 100, 4_000), quantity: 1 },
    Batch { beam: oak_beam(150, 200, 3_000), quantity: 1 },
  ]
  offers = offers_at([(1, [oak_log(4_100, 320, 300)]), (9, short_logs(1))])
  expect suggested(offers, needs, 10) == [1, 0]
  expect suggested([], needs, 10).is_empty() and suggested(offers, [], 10).is_empty()
}

test "bargains that the last lot would have covered anyway are left out" {
  offers = offers_at(List.filled(6, (Price(1), short_logs(1))) + [(Price(100), short_logs(9))])
  expect suggested(offers, beams(9), 1_000) == [6]
  expect suggested(offers, beams(11), 1_000).size == 3
}

test "at most ten lots are suggested, and of equal ones the oldest" {
  offers = offers_at(List.filled(12, (Price(0.01), short_logs(1))))
  expect suggested(offers, beams(12), 1_000_000_000) == [0, 1, 2, 3, 4, 5, 6, 7, 8, 9]
}

test "a budget isn't wasted on a bargain that leaves too little for the rest" {
  offers = offers_at([(Price(1), short_logs(1))] + List.filled(6, (Price(50), short_logs(4))))
  expect suggested(offers, beams(99), 100).map(offer => offers[offer].logs.size) == [4, 4]
}

test "a large budget doesn't spend its ten places on small bargains" {
  offers = offers_at(
    List.filled(30, (Price(1), short_logs(1))) + List.filled(10, (Price(50), short_logs(4)))
  )
  expect suggested(offers, beams(99), 500).all(offer => offer >= 30)
}

test "the same data gives the same suggestion" (seed: u64) {
  set_time_limit(120s)
  var rng = random.new(seed)
  (offers, needs) = (any_offers(edit rng, 7), demand.summed(samples.any_needs(edit rng, 3)))
  expect suggested(offers, needs, 7) == suggested(offers, needs, 7)
}

// ## A plain model
// It buys lots as the mill would, by adding each cut to the beams that are on the way.

type Mill { offers: [Offer], ordered: [Batch], stock: [Batch], budget: Price }

fn Mill.needs_after(self, order: [Size]) -> List<Batch> {
  var held = copy @stock
  for offer in order {
    needs = demand.needs_left(@ordered, held)
    for cuts in plan.for_lot(@offers[offer].logs, needs, 10).cuts {
      held += cuts.map(cut => Batch { beam: needs[cut.need].beam, quantity: 1 })
    }
  }

  demand.needs_left(@ordered, held)
}

fn Mill.covered(self, order: [Size]) -> Int {
  volume_of(@needs_after([])) - volume_of(@needs_after(order))
}

fn volume_of(batches: [Batch]) -> Int { batches.sum(batch => batch.quantity * batch.beam.volume()) }

fn Mill.cost(self, order: [Size]) -> Int { order.sum(offer => @offers[offer].lot.price.units) }

fn Mill.affordable_after(self, order: [Size]) -> List<Size> {
  List
    .filled_by(@offers.size, i => Size(i))
    .filter(offer => not order.has(offer) and @cost(order + [offer]) <= @budget.units)
}

fn Mill.down_the_ranking(self) -> List<Size> {
  var order = List<Size>()
  for _ in 0..10 {
    needs = @needs_after(order)
    rated = @affordable_after(order).map(offer => Rated {
      lot: @offers[offer].lot,
      volume: plan.for_lot(@offers[offer].logs, needs, 10).volume,
    })

    if ranking.rank(rated).first() is some(top) and top.volume > 0 { order.push(top.lot.id) }
  }

  order
}

fn Mill.expect_none_beats(self, chosen: (Int, Int), tried: [Size]) {
  expect (@covered(tried), -@cost(tried)) <= chosen
  for offer in @affordable_after(tried) { @expect_none_beats(chosen, tried + [offer]) }
}

// Returns the suggestion, having checked all that's promised of any.
fn Mill.checked_suggestion(self) -> List<Size> {
  basket =
    Market { offers: @offers, needs: @needs_after([]), allowance: 10, budget: @budget }.suggest()
  (order, covered) = (offers_of(basket), volume(basket))
  expect order.size <= 10 and Set.of(order).size == order.size
  expect cents(basket) == @cost(order) <= @budget.units
  for at in 0..order.size {
    expect volume(basket[..at + 1]) == @covered(order[..at + 1])
    expect @covered(order[..at] + order[at + 1..]) < covered
  }

  for offer in @affordable_after([]) { expect @covered([offer]) <= covered }
  expect @covered(@down_the_ranking()) <= covered
  if order.size < 10 {
    needs = @needs_after(order)
    for offer in @affordable_after(order) {
      expect plan.for_lot(@offers[offer].logs, needs, 10).volume == 0
    }
  }

  order
}

// There are few prices, so that they often tie or just fit.
fn any_offers(edit rng: random.Rng, count: Size) -> List<Offer> {
  prices: List<Price> = [1, 2, 3, 5, 9]
  offers_at(
    List.filled_by(
      count,
      _ => (
        prices[rng.below(prices.size)],
        List.filled_by(rng.between(1, 3), _ => samples.any_log(edit rng)),
      ),
    )
  )
}

fn any_budget(edit rng: random.Rng) -> Price {
  budgets: List<Price> = [1, 4, 7, 10, 15, 1_000]
  budgets[rng.below(budgets.size)]
}

// Stock is of the same sizes as the orders, but of any grade.
fn any_stock(edit rng: random.Rng, ordered: [Batch]) -> List<Batch> {
  ordered.map(batch => Batch {
    beam: Beam { ..batch.beam, grade: Grade.all[rng.below(4)] },
    quantity: rng.below(2),
  })
}

test "of five lots, no choice and order covers more, or as much for less" (seed: u64) {
  set_time_limit(120s)
  var rng = random.new(seed)
  ordered = samples.any_needs(edit rng, rng.between(1, 4))

  // The last two don't count, since one covers nothing and the other is too dear.
  var offers = any_offers(edit rng, 7)
  offers[5].logs = [oak_log(300, 100, 100)]
  offers[6].lot.price = 1_000.01
  mill = Mill { offers, ordered, stock: any_stock(edit rng, ordered), budget: any_budget(edit rng) }
  order = mill.checked_suggestion()
  Mill { ..mill, offers: offers[..5] }.expect_none_beats(
    (mill.covered(order), -mill.cost(order)),
    [],
  )
}

test "of many lots, a suggestion does as well as any one or the ranking, and needs each" (
  seed: u64,
) {
  set_time_limit(120s)
  var rng = random.new(seed)
  ordered = samples.any_needs(edit rng, rng.between(1, 25))
  offers = any_offers(edit rng, rng.between(6, 20))
  mill = Mill { offers, ordered, stock: any_stock(edit rng, ordered), budget: any_budget(edit rng) }
  _ = mill.checked_suggestion()
}

const other_species: List<Species> = ["ash", "elm", "fir"]

fn logs_of(species: Species, logs: [Sawlog]) -> List<Sawlog> {
  logs.map(log => Sawlog { ..log, species })
}

fn beams_of(species: Species, batches: [Batch]) -> List<Batch> {
  batches.map(batch => Batch { ..batch, beam: Beam { ..batch.beam, species } })
}

// Small lots are the bargains, so going down the ranking soon uses up its ten places.
fn any_bargains(edit rng: random.Rng) -> List<(Price, List<Sawlog>)> {
  List.filled_by(rng.between(10, 15), _ => (Price(Money.units(rng.between(1, 5))), short_logs(1)))
}

test "among a hundred lots of several species, none that would help is passed over" (seed: u64) {
  set_time_limit(120s)
  var rng = random.new(seed), lots = any_bargains(edit rng)
  for _ in 0..rng.between(80, 120) {
    lots.push((Price(Money.units(rng.between(100, 300))), short_logs(rng.between(14, 20))))
  }

  var ordered = beams(rng.between(13, 20))
  for species in other_species {
    ordered += beams_of(species, samples.any_needs(edit rng, 2))
    for offer in any_offers(edit rng, rng.below(3)) {
      lots.push((offer.lot.price, logs_of(species, offer.logs)))
    }
  }

  rng.shuffle(edit lots)
  offers = offers_at(lots)
  _ = Mill { offers, ordered, stock: [], budget: any_budget(edit rng) }.checked_suggestion()
}

// Each large oak lot is a better buy than the others, and has a thin log that's always of some use.
// So oak could take all ten places, though after a lot or two it adds little.
test "however many lots one species has, a better use of a place isn't missed" (seed: u64) {
  set_time_limit(120s)
  var rng = random.new(seed), lots = any_bargains(edit rng)
  for _ in 0..rng.between(50, 120) {
    logs = short_logs(rng.between(15, 20)) + [oak_log(1_100, 100, 100)]
    lots.push((Price(Money.units(rng.between(100, 200))), logs))
  }

  var ordered = beams(rng.between(15, 30)) + [Batch { beam: oak_beam(50, 50, 1_000), quantity: 99 }]
  others = other_species[..rng.between(1, 3)]
  for species in others {
    lots.push((Price(Money.units(rng.between(300, 900))), logs_of(species, short_logs(2))))
    ordered += beams_of(species, beams(2))
  }

  rng.shuffle(edit lots)
  budgets: List<Price> = [35, 50, 1_000_000_000]
  offers = offers_at(lots)
  order = suggested(offers, demand.summed(ordered), budgets[rng.below(budgets.size)])
  for species in others {
    expect order.any(offer => offers[offer].logs[0].species == species)
  }
}

// The search that follows would often hide a slip here.
test "ceilings never hide the top-ranked lot, even among ties" (seed: u64) {
  set_time_limit(120s)
  var rng = random.new(seed), offers = any_offers(edit rng, rng.between(6, 30))
  for _ in 0..offers.size / 2 {
    offers[rng.below(offers.size)].logs = offers[rng.below(offers.size)].logs
  }

  ordered = samples.any_needs(edit rng, rng.between(1, 25))
  Mill { offers, ordered, stock: [], budget: any_budget(edit rng) }.expect_same_ranking()
}

// Short beams fill a log, so these lots come near their outlooks.
test "nor does screening large lots of about one price" (seed: u64) {
  set_time_limit(120s)
  var rng = random.new(seed)
  prices: List<Price> = [1, 1, 1.05]
  var lots = List.filled_by(
    9,
    _ => (prices[rng.below(3)], List.filled_by(30, _ => samples.any_log(edit rng))),
  )

  lots[rng.below(9)] = lots[rng.below(9)]
  ordered = List.filled_by(2, _ => Batch {
    beam: oak_beam(rng.between(50, 150), 100, rng.between(300, 600), Grade.all[rng.between(1, 3)]),
    quantity: rng.between(50, 500),
  })

  Mill { offers: offers_at(lots), ordered, stock: [], budget: 3.1 }.expect_same_ranking()
}

fn Mill.expect_same_ranking(self) {
  market = Market { offers: @offers, needs: @needs_after([]), allowance: 10, budget: @budget }
  firsts = market.choices_after([], @affordable_after([]))
  expect offers_of(market.down_the_ranking(firsts)) == @down_the_ranking()
}
