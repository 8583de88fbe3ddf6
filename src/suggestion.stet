// Chooses which lots a budget should buy, and in what order.
//
// Each purchase leaves less for the next to cover, so a lot is planned again after each choice of
// lots before it. Those plans are the very ones that buying would give.
import cores
import error
import random
import tasks
import ./demand { Batch }
import ./layout { Allowance }
import ./lots { Price }
import ./offers { Offer }
import ./outlook { Outlook }
import ./plan
import ./ranking { Deal }
import ./timber { Sawlog }

const most_lots = 10

// This many lots have 325 choices and orders, and each is tried.
const few_lots = 5

// The oldest offer comes first.
pub data Market { offers: [Offer], needs: [Batch], allowance: Allowance, budget: Price }

// One lot's purchase. `offer` is its position in the market, and the volume is in cubic
// millimeters.
pub data Purchase { offer: Size, price: Price, volume: Size, supplies: List<Batch> }

// Purchases, in the order that they're made.
type Basket = List<Purchase>

pub fn cents(basket: [Purchase]) -> Int { basket.sum(purchase => purchase.price.units) }

pub fn volume(basket: [Purchase]) -> Int { basket.sum(purchase => purchase.volume) }

fn offers_of(basket: [Purchase]) -> List<Size> { basket.map(purchase => purchase.offer) }

// More is better, and then cheaper.
fn merit(basket: [Purchase]) -> (Int, Int) { (volume(basket), -cents(basket)) }

// Each purchase could be made after those before it, and has the plan that it would then get.
pub spec fn Market.is_basket(self, basket: [Purchase]) -> Bool {
  every at, purchase in basket { @is_next(basket[..at], purchase) }
}

pub spec fn Market.is_next(self, earlier: [Purchase], purchase: Purchase) -> Bool {
  purchase.offer < @offers.size
    and purchase.price == @offers[purchase.offer].lot.price
    and earlier.size < 10
    and earlier.sum(each => each.price.units) + purchase.price.units <= @budget.units
    and (every each in earlier { each.offer != purchase.offer })
    and purchase == @plan_purchase(purchase.offer, @needs_after(earlier))
}

// No lot that could still be bought would cover anything.
pub spec fn Market.leaves_nothing(self, basket: [Purchase]) -> Bool {
  every offer in 0..@offers.size { @is_no_use(offer, basket) }
}

spec fn Market.are_no_use(self, offers: [Size], basket: [Purchase]) -> Bool {
  every offer in offers { @is_no_use(offer, basket) }
}

spec fn Market.is_no_use(self, offer: Size, basket: [Purchase]) -> Bool {
  offer >= @offers.size
    or basket.size >= 10
    or basket.sum(purchase => purchase.price.units) + @offers[offer].lot.price.units > @budget.units
    or (any purchase in basket { purchase.offer == offer })
    or @plan_purchase(offer, @needs_after(basket)).volume == 0
}

pub fn Market.suggest(self) -> List<Purchase> {
  claim if succeeds { @is_basket(result) and @leaves_nothing(result) }

  // `firsts` has what each lot would give if it were bought first.
  all = List.filled_by(@offers.size, i => Size(i))
  firsts = @choices_after([], all)
  var basket = if firsts.size <= few_lots { @best_of_all(firsts) } else { @best_found(firsts) }

  // Dropping a lot frees a place and some money, and adding one may leave another with no use. Each
  // turn covers more, so this ends.
  taste = Taste { place_cost: F64(@budget.units) / most_lots, trust: trusts[0] }
  loop {
    // Offers are bought in the order that they're listed, so the most promising get the free
    // places. The rest follow because the shortlist is short, and no useful lot may be left out.
    in_order = @shortlist(basket, firsts, taste) + copy all
    fuller = @buy_in_turn_in_background(basket, in_order)
    if fuller.size == basket.size { return basket }
    basket = @trim(fuller)
  }
}

// ## Buying one more

fn Market.can_add(self, basket: [Purchase], offer: Size) -> Bool {
  basket.size < most_lots
    and cents(basket) + @offers[offer].lot.price.units <= @budget.units
    and not basket.any(purchase => purchase.offer == offer)
}

fn Market.needs_after(self, basket: [Purchase]) -> List<Batch> {
  demand.needs_left(@needs, basket.flat_map(purchase => purchase.supplies))
}

fn Market.plan_purchase(self, offer: Size, needs: [Batch]) -> Purchase {
  claim offer < @offers.size and result.offer == offer and result.price == @offers[offer].lot.price

  planned = plan.for_lot(@offers[offer].logs, needs, @allowance)
  Purchase {
    offer,
    price: @offers[offer].lot.price,
    volume: planned.volume,
    supplies: planned.supplies(needs),
  }
}

// Plans each of these offers as the next purchase, so they're alternatives. It leaves out any that
// doesn't fit or covers nothing, and no further purchase could change that.
fn Market.choices_after(self, basket: [Purchase], offers: [Size]) -> List<Purchase> {
  claim if succeeds {
    every purchase in result { @is_next(basket, purchase) }
  }

  needs = @needs_after(basket)
  fitting = offers.filter(offer => @can_add(basket, offer))
  planned =
    tasks.map(fitting, max_tasks: 4, offer => @plan_purchase_in_background(basket, offer, needs))
  planned.filter(purchase => purchase.volume > 0)
}

// Goes on to buy each of these offers, if it still fits and covers something.
fn Market.buy_in_turn(self, take basket: Basket, offers: [Size]) -> Basket {
  claim if @is_basket(old basket) { @is_basket(result) }
  claim if result.size == old basket.size { @are_no_use(offers, old basket) }

  var needs = @needs_after(basket)
  for done, offer in offers {
    invariant needs == @needs_after(basket)
    invariant basket.size > old basket.size
      or (basket == old basket and @are_no_use(offers[..done], old basket))

    if not @can_add(basket, offer) { continue }
    purchase = @plan_purchase(offer, needs)
    if purchase.volume == 0 { continue }
    basket.push(purchase)
    needs = @needs_after(basket)
  }

  basket
}

// ## In the background
// These do the same as their namesakes, while other requests keep running.

fn Market.plan_purchase_in_background(
  self,
  basket: [Purchase],
  offer: Size,
  needs: [Batch],
) -> Purchase {
  claim if succeeds and @can_add(basket, offer) and needs == @needs_after(basket) {
    @is_next(basket, result)
  }

  compute(() => @plan_purchase(offer, needs))
}

fn Market.buy_in_turn_in_background(self, basket: [Purchase], offers: [Size]) -> Basket {
  claim if succeeds and @is_basket(basket) { @is_basket(result) }
  claim if succeeds and result.size == basket.size { @are_no_use(offers, basket) }

  compute(() => @buy_in_turn(basket, offers))
}

fn compute<R: Copy + Owned>(f: pure fn() -> R) -> R {
  cores.compute(f) else fail error.unavailable("planning was cut short")
}

// ## Searching

// Goes through the baskets of one lot, then those of two, and so on.
fn Market.best_of_all(self, firsts: [Purchase]) -> Basket {
  proved require every purchase in firsts { @is_next([], purchase) }
  claim if succeeds { @is_basket(result) }

  var best = Basket(), baskets: List<Basket> = firsts.map(purchase => [purchase])
  while baskets.max_by(basket => merit(basket)) is some(top) {
    invariant @is_basket(best) and every basket in baskets { @is_basket(basket) }

    if merit(top) > merit(best) { best = top }

    longer = tasks.map(baskets, max_tasks: 4, basket => @one_longer(basket, firsts))
    prove every some_baskets in longer {
      every basket in some_baskets { @is_basket(basket) }
    }

    baskets.clear()
    for more in longer { baskets += more }
  }

  best
}

fn Market.one_longer(self, basket: [Purchase], firsts: [Purchase]) -> List<Basket> {
  claim if succeeds and @is_basket(basket) {
    every longer in result { @is_basket(longer) }
  }

  var baskets = List<Basket>()
  for first in firsts {
    longer = @buy_in_turn_in_background(basket, [first.offer])
    if longer.size > basket.size { baskets.push(longer) }
  }

  baskets
}

fn Market.best_found(self, firsts: [Purchase]) -> Basket {
  proved require every purchase in firsts { @is_next([], purchase) }
  claim if succeeds { @is_basket(result) }

  var best = @down_the_ranking(firsts)
  for purchase in firsts {
    if merit([purchase]) > merit(best) { best = [purchase] }
  }

  @trim(@improve(best, firsts))
}

// What decides a lot's place in the ranking.
type Standing { offer: Size, deal: Deal }

// As in the ranking, the older wins a tie.
fn Standing.is_above(self, other: Standing) -> Bool {
  if @offer < other.offer { not other.deal.beats(@deal) } else { @deal.beats(other.deal) }
}

fn Purchase.standing(self) -> Standing {
  Standing { offer: @offer, deal: Deal { volume: @volume, price: @price } }
}

// Keeps buying the top-ranked lot that still fits.
fn Market.down_the_ranking(self, firsts: [Purchase]) -> Basket {
  claim if succeeds { @is_basket(result) }

  var ceilings = tasks.map(firsts, max_tasks: 4, first => @ceiling_of(first.offer))
  ceilings.sort_with((a, b) => a.is_above(b))
  var basket = Basket()
  while @top_ranked(basket, @still_open(basket, ceilings)) is some(top) { basket.push(top) }
  basket
}

// The highest that a lot could stand after any purchases. Its first plan wouldn't do for that,
// since a lot may be planned better once less is lacking.
fn Market.ceiling_of(self, offer: Size) -> Standing {
  volume = compute(() => plan.ceiling(@offers[offer].logs, @needs, @allowance))
  Standing { offer, deal: Deal { volume, price: @offers[offer].lot.price } }
}

// Those of the lots that could be added. Of lots with the same logs, only the first could rank top.
fn Market.still_open(self, basket: [Purchase], ceilings: [Standing]) -> List<Standing> {
  var seen = Set<List<Sawlog>>()
  ceilings.filter(each => @can_add(basket, each.offer) and seen.add(@offers[each.offer].logs))
}

// Plans the lots in order of their ceilings, until none that's left could beat the best so far.
fn Market.top_ranked(self, basket: [Purchase], ceilings: [Standing]) -> Purchase? {
  claim if succeeds and result is some(purchase) { @is_next(basket, purchase) }

  var top: Purchase? = none, done = 0
  while done < ceilings.size {
    if top is some(best) and best.standing().is_above(ceilings[done]) { break }

    // Each group is larger, so there are few of them even when every lot has to be planned.
    group = ceilings[done..].first_items(4 + done).map(ceiling => ceiling.offer)
    done += group.size
    to_plan = if top is some(best) { @might_match(best, basket, group) } else { group }
    for purchase in take @choices_after(basket, to_plan) {
      if top is some(best) and best.standing().is_above(purchase.standing()) { continue }
      top = purchase
    }
  }

  top
}

// Those of the offers that might be as good a buy as `best`, after this basket. A ceiling is from
// before any purchase, so it rules out few lots once the basket has taken the best beams.
fn Market.might_match(self, best: Purchase, basket: [Purchase], offers: [Size]) -> List<Size> {
  outlook = Outlook(@needs_after(basket), @allowance)
  kept = tasks.map(offers, max_tasks: 4, offer => {
    as_good = F64(best.volume) * F64(@offers[offer].lot.price.units) / F64(best.price.units)
    might_cover = compute(() => outlook.might_cover(@offers[offer].logs, as_good))
    if might_cover { some(offer) } else { none }
  })

  kept.filter_map(offer => offer)
}

// Drops lots for as long as the others cover as much without one.
fn Market.trim(self, take basket: Basket) -> Basket {
  proved require @is_basket(basket)
  claim if succeeds { @is_basket(result) }

  loop {
    invariant @is_basket(basket)

    shorter = tasks.map_index(basket.size, max_tasks: 4, at => {
      @buy_in_turn_in_background(basket[..at], offers_of(basket[at + 1..]))
    })

    prove every tried in shorter { @is_basket(tried) }
    best = shorter.max_by(tried => merit(tried)) else return basket
    if volume(best) < volume(basket) { return basket }
    basket = best
  }
}

// ## Improving
// A random search with a fixed seed. It changes a lot or two in the basket, fills it up with the
// lots that promise most for what's then lacking, and keeps the result if that's better.
// slow/budgets.stet measures how well it does.

// These bound the time, since a clock would give another suggestion each time.
const most_effort = 3_000_000_000  // about 50,000 ordinary logs, against 200 kinds of beam
const most_rounds = 400
const most_rounds_without_gain = 60

// How a try judges a lot without planning it again.
type Taste {
  // There are only ten places, so a large budget does better with large lots than with bargains.
  // This is added to every price.
  place_cost: F64,

  // Where other lots have taken the beams that it would supply by itself, a lot may find others or
  // none. This much of that volume is still counted.
  trust: F64,
}

// Each round tries each of these shares of the budget as a place's cost, or else of what the best
// basket costs, which may be far less.
const place_shares = [0.0, 0.02, 0.1, 1.0]

// The least comes first, since large lots get few rounds, and it lets no species crowd out another.
const trusts = [0.02, 0.3, 1.0]

const shortlist_size = 20

fn Market.improve(self, take best: Basket, firsts: [Purchase]) -> Basket {
  proved require @is_basket(best)
  claim if succeeds { @is_basket(result) }

  effort_to_list = 50 * firsts.sum(purchase => 1 + purchase.supplies.size)
  var effort = 0, last_gain = 0
  for round in 0..most_rounds {
    invariant @is_basket(best)

    if effort > most_effort or round > last_gain + most_rounds_without_gain { break }

    whole = if round % 2 == 0 { @budget.units } else { cents(best) }
    tries = tasks.map_index(place_shares.size, i => {
      taste = Taste { place_cost: place_shares[i] * F64(whole), trust: trusts[round % trusts.size] }
      compute(() => if round == 0 {
        @fill_from_shortlist([], firsts, taste, () => true)
      } else {
        @vary(best, firsts, taste, u64(round * place_shares.size + i))
      })
    })

    prove every tried in tries { @is_basket(tried) }
    for tried in tries {
      effort += tried.sum(purchase => effort_to_list + @effort_to_plan(purchase.offer))
      if volume(tried) > volume(best) { last_gain = round }
      if merit(tried) > merit(best) { best = tried }
    }
  }

  best
}

// A rough fit to measured times. Long logs and many kinds of beam take longer, so get fewer tries.
fn Market.effort_to_plan(self, offer: Size) -> Int {
  (800 + @needs.size)
    * @offers[offer].logs.sum(log => 1 + log.length_mm * log.length_mm / 1_000_000)
}

// The offers that could be added to this basket, with the most promising first. A lot whose beams
// it has taken sinks, so however many there are like it, they don't hide the others.
fn Market.shortlist(self, basket: [Purchase], firsts: [Purchase], taste: Taste) -> List<Size> {
  left = Map.of(@needs_after(basket), need => (need.beam, need.quantity))
  var costs = List<(F64, Size)>()
  for first in firsts {
    if not @can_add(basket, first.offer) { continue }
    sure = first.supplies.sum(
      batch => min(batch.quantity, left.get(batch.beam) else 0) * batch.beam.volume()
    )

    promised = F64(sure) + taste.trust * F64(first.volume - sure)
    costs.push(((F64(first.price.units) + taste.place_cost) / promised, first.offer))
  }

  costs.sort_by(each => each.0)
  costs.first_items(shortlist_size).map(each => each.1)
}

// Keeps buying the first lot on the shortlist that's tried, and covers something.
fn Market.fill_from_shortlist(
  self,
  take basket: Basket,
  firsts: [Purchase],
  taste: Taste,
  is_tried: fn() -> Bool,
) -> Basket {
  claim if @is_basket(old basket) { @is_basket(result) }

  loop {
    size = basket.size
    for offer in @shortlist(basket, firsts, taste) {
      if is_tried() { basket = @buy_in_turn(basket, [offer]) }
      if basket.size > size { break }
    }

    if basket.size == size { return basket }
  }
}

// Drops up to two lots, moves or adds one, and fills up.
fn Market.vary(self, basket: [Purchase], firsts: [Purchase], taste: Taste, seed: u64) -> Basket {
  claim if @is_basket(basket) { @is_basket(result) }

  var rng = random.new(seed), others = copy basket
  for _ in 0..min(rng.below(3), others.size) { _ = others.remove(rng.below(others.size)) }

  var order = offers_of(others)
  moved = if not order.is_empty() and rng.chance(0.3) {
    some(order.remove(rng.below(order.size)))
  } else {
    rng.choice(@shortlist(others, firsts, taste).first_items(shortlist_size >> rng.below(3)))
  }

  if moved is some(offer) { order.insert(rng.below(order.size + 1), offer) }
  var kept = 0
  while kept < min(basket.size, order.size) and order[kept] == basket[kept].offer { kept += 1 }

  @fill_from_shortlist(
    @buy_in_turn(basket[..kept], order[kept..]),
    firsts,
    taste,
    () => rng.chance(0.7),
  )
}
