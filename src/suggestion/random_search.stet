// Improves a basket by a random search with a fixed seed. It changes a lot or two in the basket,
// fills it up with the lots that promise most for what's then lacking, and keeps the result if
// that's better. slow/budgets.stet measures how well it does.
part of suggestion

// These bound the time, since a clock would give another suggestion each time.
const most_effort = 3_000_000_000  // about 50,000 ordinary logs, against 200 kinds of beam
const most_rounds = 400
const most_rounds_without_gain = 60

// How a try judges a lot without planning it again.
type Taste {
  // There are only ten places, so a large budget does better with large lots than with bargains.
  // This is added to every price.
  place_cost: F64,

  // Where other lots have taken the beams that it would supply by itself, a lot may find others or
  // none. This much of that volume is still counted.
  trust: F64,
}

// Each round tries each of these shares of the budget as a place's cost, or else of what the best
// basket costs, which may be far less.
const place_shares = [0.0, 0.02, 0.1, 1.0]

// The least comes first, since large lots get few rounds, and it lets no species crowd out another.
const trusts = [0.02, 0.3, 1.0]

const shortlist_size = 20

fn Market.improve(self, take best: Basket, firsts: [Purchase]) -> Basket {
  proved require @is_basket(best)
  claim if succeeds { @is_basket(result) }

  effort_to_list = 50 * firsts.sum(purchase => 1 + purchase.supplies.size)
  var effort = 0, last_gain = 0
  for round in 0..most_rounds {
    invariant @is_basket(best)

    if effort > most_effort or round > last_gain + most_rounds_without_gain { break }

    whole = if round % 2 == 0 { @budget.units } else { cents(best) }
    tries = tasks.map_index(place_shares.size, i => {
      taste = Taste { place_cost: place_shares[i] * F64(whole), trust: trusts[round % trusts.size] }
      compute(() => if round == 0 {
        @fill_from_shortlist([], firsts, taste, () => true)
      } else {
        @vary(best, firsts, taste, u64(round * place_shares.size + i))
      })
    })

    prove every tried in tries { @is_basket(tried) }
    for tried in tries {
      effort += tried.sum(purchase => effort_to_list + @effort_to_plan(purchase.offer))
      if volume(tried) > volume(best) { last_gain = round }
      if merit(tried) > merit(best) { best = tried }
    }
  }

  best
}

// A rough fit to measured times. Long logs and many kinds of beam take longer, so get fewer tries.
fn Market.effort_to_plan(self, offer: Size) -> Int {
  (800 + @needs.size)
    * @offers[offer].logs.sum(log => 1 + log.length_mm * log.length_mm / 1_000_000)
}

// The offers that could be added to this basket, with the most promising first. A lot whose beams
// it has taken sinks, so however many there are like it, they don't hide the others.
fn Market.shortlist(self, basket: [Purchase], firsts: [Purchase], taste: Taste) -> List<Size> {
  left = Map.of(@needs_after(basket), need => (need.beam, need.quantity))
  var costs = List<(F64, Size)>()
  for first in firsts {
    if not @can_add(basket, first.offer) { continue }
    sure = first.supplies.sum(
      batch => min(batch.quantity, left.get(batch.beam) else 0) * batch.beam.volume()
    )

    promised = F64(sure) + taste.trust * F64(first.volume - sure)
    costs.push(((F64(first.price.units) + taste.place_cost) / promised, first.offer))
  }

  costs.sort_by(each => each.0)
  costs.first_items(shortlist_size).map(each => each.1)
}

// Keeps buying the first lot on the shortlist that's tried, and covers something.
fn Market.fill_from_shortlist(
  self,
  take basket: Basket,
  firsts: [Purchase],
  taste: Taste,
  is_tried: fn() -> Bool,
) -> Basket {
  claim if @is_basket(old basket) { @is_basket(result) }

  loop {
    size = basket.size
    for offer in @shortlist(basket, firsts, taste) {
      if is_tried() { basket = @buy_in_turn(basket, [offer]) }
      if basket.size > size { break }
    }

    if basket.size == size { return basket }
  }
}

// Drops up to two lots, moves or adds one, and fills up.
fn Market.vary(self, basket: [Purchase], firsts: [Purchase], taste: Taste, seed: u64) -> Basket {
  claim if @is_basket(basket) { @is_basket(result) }

  var rng = random.new(seed), others = copy basket
  for _ in 0..min(rng.below(3), others.size) { _ = others.remove(rng.below(others.size)) }

  var order = offers_of(others)
  moved = if not order.is_empty() and rng.chance(0.3) {
    some(order.remove(rng.below(order.size)))
  } else {
    rng.choice(@shortlist(others, firsts, taste).first_items(shortlist_size >> rng.below(3)))
  }

  if moved is some(offer) { order.insert(rng.below(order.size + 1), offer) }
  var kept = 0
  while kept < min(basket.size, order.size) and order[kept] == basket[kept].offer { kept += 1 }

  @fill_from_shortlist(
    @buy_in_turn(basket[..kept], order[kept..]),
    firsts,
    taste,
    () => rng.chance(0.7),
  )
}
