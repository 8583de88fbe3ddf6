// Measures how near suggestions come to the best choice and order of lots, and how often a larger
// budget gets less, for slow/README.md.
// Run it with `stet build slow/budgets.stet && tmp/budgets`.
import cores
import random
import /src/demand { Batch }
import /src/lots { Lot, Money, Price }
import /src/offers { Offer }
import /src/plan
import /src/suggestion { Market }
import /src/timber { Beam, Sawlog, Species }
import ./drawn { allowance, any_log, any_need }

// A log costs 50 to 150, so a budget buys about a hundredth as many logs.
data Shape {
  markets: Size,
  lots: Size,
  most_logs: Size,
  kinds: Size,
  most_of_each: Size,
  budget: Price,
}

const shapes = [
  Shape { markets: 100, lots: 8, most_logs: 4, kinds: 6, most_of_each: 4, budget: 1_000 },
  Shape { markets: 100, lots: 12, most_logs: 4, kinds: 10, most_of_each: 4, budget: 600 },
  Shape { markets: 40, lots: 30, most_logs: 6, kinds: 10, most_of_each: 4, budget: 450 },
  Shape { markets: 40, lots: 8, most_logs: 25, kinds: 20, most_of_each: 10, budget: 4_000 },
  Shape { markets: 40, lots: 16, most_logs: 10, kinds: 10, most_of_each: 100_000, budget: 3_000 },
  Shape { markets: 40, lots: 16, most_logs: 10, kinds: 10, most_of_each: 100_000, budget: 6_000 },
]

fn any_offer(edit rng: random.Rng, id: Int, most_logs: Size) -> Offer {
  logs = List.filled_by(rng.between(1, most_logs), _ => any_log(edit rng))
  price = Price(Money.units(logs.size * rng.between(5_000, 15_000)))
  Offer { lot: Lot { id, seller_id: 1, name: "Lot", price, status: :offered }, logs }
}

// `bought` has a bit for each lot. Two orders of the same lots are only followed up once if they
// leave the same needs.
data Reached { bought: Int, needs: List<Batch> }

fn most_covered(
  market: Market,
  from: Reached,
  cents: Int,
  slots: Int,
  edit seen: Set<Reached>,
) -> Int {
  var most = volume_of(market.needs) - volume_of(from.needs)
  if slots == 0 or seen.has(from) { return most }
  seen.add(from)
  for i, offer in market.offers {
    if ((from.bought >> i) & 1) == 1 or offer.lot.price.units > cents { continue }
    supplies = plan.for_lot(offer.logs, from.needs, allowance).supplies(from.needs)
    if supplies.is_empty() { continue }
    next = Reached {
      bought: from.bought | (1 << i),
      needs: demand.needs_left(from.needs, supplies),
    }

    most =
      max(most, most_covered(market, next, cents - offer.lot.price.units, slots - 1, edit seen))
  }

  most
}

fn volume_of(needs: [Batch]) -> Int { needs.sum(need => need.quantity * need.beam.volume()) }

fn percent_short(shape: Shape, seed: u64) -> F64 {
  var rng = random.new(seed), seen = Set<Reached>()
  offers = List.filled_by(shape.lots, id => any_offer(edit rng, id, shape.most_logs))
  needs = demand.summed(List.filled_by(shape.kinds, _ => any_need(edit rng, shape.most_of_each)))
  market = Market { offers, needs, allowance, budget: shape.budget }
  most = most_covered(market, Reached { bought: 0, needs }, shape.budget.units, 10, edit seen)
  covered = suggestion.volume(market.suggest())
  if covered == most { 0.0 } else { 100.0 * F64(most - covered) / F64(most) }
}

const woods: List<Species> = ["oak", "ash", "elm", "fir"]
const budgets: List<Price> = [5_000, 10_000, 11_000, 20_000, 22_000, 50_000, 100_000, 1_000_000_000]
const large_markets = 40

// It's of one species, most often the first, at 80 to 160 for a cubic meter of log.
fn any_large_offer(edit rng: random.Rng, id: Int, kinds: [Species]) -> Offer {
  species = kinds[if rng.chance(0.6) { 0 } else { rng.below(kinds.size) }]
  logs = List.filled_by(rng.between(1, 40), _ => Sawlog { ..any_log(edit rng), species })
  cubic_mm = logs.sum(log => (log.large_end_mm + log.small_end_mm).pow(2) * log.length_mm / 5)
  price = Price(Money.units(cubic_mm * rng.between(8_000, 16_000) / 1_000_000_000))
  Offer { lot: Lot { id, seller_id: 1, name: "Lot", price, status: :offered }, logs }
}

// The most by which any of the budgets gets less than a smaller one, in a market of hundreds of
// lots.
fn percent_fall(seed: u64) -> F64 {
  var rng = random.new(seed), ordered = List<Batch>()
  kinds = woods[..rng.between(2, 4)]
  for species in kinds {
    for _ in 0..rng.between(5, 20) {
      need = any_need(edit rng, 20)
      ordered.push(Batch { ..need, beam: Beam { ..need.beam, species } })
    }
  }

  offers = List.filled_by(rng.between(100, 400), id => any_large_offer(edit rng, id, kinds))
  needs = demand.summed(ordered)
  var most = 0, fall = 0.0
  for budget in budgets {
    covered = suggestion.volume(Market { offers, needs, allowance, budget }.suggest())
    if covered < most { fall = max(fall, 100.0 * F64(most - covered) / F64(most)) }
    most = max(most, covered)
  }

  fall
}

fn main() {
  for shape in shapes {
    shorts =
      cores.map(List.filled_by(shape.markets, i => u64(i)), seed => percent_short(shape, seed))
    average = (shorts.sum() / F64(shorts.size)).to_fixed(2)
    at_worst = (shorts.max() else 0.0).to_fixed(2)
    best = shorts.count(short => short == 0.0)
    Console.print("{shape}: {best} best, {average}% short on average, {at_worst}% at worst")
  }

  falls = cores
    .map(List.filled_by(large_markets, i => u64(i)), seed => percent_fall(seed))
    .filter(fall => fall > 0.0)
  Console.print(
    "A larger budget got less in {falls.size} of {large_markets} markets, by these percents:"
  )
  Console.print(falls.sorted().map(fall => fall.to_fixed(2)).join(" "))
}
