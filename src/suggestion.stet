// Chooses which lots a budget should buy, and in what order.
//
// Each purchase leaves less for the next to cover, so a lot is planned again after each choice of
// lots before it. Those plans are the very ones that buying would give.
import cores
import error
import random
import tasks
import ./demand { Batch }
import ./layout { Allowance }
import ./lots { Price }
import ./offers { Offer }
import ./outlook { Outlook }
import ./plan
import ./timber { Sawlog }

const most_lots = 10

// This many lots have 325 choices and orders, and each is tried.
const few_lots = 5

// The oldest offer comes first.
pub data Market { offers: [Offer], needs: [Batch], allowance: Allowance, budget: Price }

// One lot's purchase. `offer` is its position in the market, and the volume is in cubic
// millimeters.
pub data Pick { offer: Size, price: Price, volume: Size, supplies: List<Batch> }

// Purchases, in the order that they're made.
type Basket = List<Pick>

pub fn cents(picks: [Pick]) -> Int { picks.sum(pick => pick.price.units) }

pub fn volume(picks: [Pick]) -> Int { picks.sum(pick => pick.volume) }

// More is better, and then cheaper.
fn merit(picks: [Pick]) -> (Int, Int) { (volume(picks), -cents(picks)) }

// Each purchase could be made after those before it, and has the plan that it would then get.
pub spec fn Market.is_basket(self, picks: [Pick]) -> Bool {
  every at, pick in picks { @is_next(picks[..at], pick) }
}

pub spec fn Market.is_next(self, earlier: [Pick], pick: Pick) -> Bool {
  pick.offer < @offers.size
    and pick.price == @offers[pick.offer].lot.price
    and earlier.size < 10
    and earlier.sum(each => each.price.units) + pick.price.units <= @budget.units
    and (every each in earlier { each.offer != pick.offer })
    and pick == @pick(pick.offer, @needs_after(earlier))
}

// No lot that could still be bought would cover anything.
pub spec fn Market.leaves_nothing(self, picks: [Pick]) -> Bool {
  every offer in 0..@offers.size { @is_no_use(offer, picks) }
}

spec fn Market.are_no_use(self, offers: [Size], picks: [Pick]) -> Bool {
  every offer in offers { @is_no_use(offer, picks) }
}

spec fn Market.is_no_use(self, offer: Size, picks: [Pick]) -> Bool {
  offer >= @offers.size
    or picks.size >= 10
    or picks.sum(pick => pick.price.units) + @offers[offer].lot.price.units > @budget.units
    or (any pick in picks { pick.offer == offer })
    or @pick(offer, @needs_after(picks)).volume == 0
}

pub fn Market.suggest(self) -> List<Pick> {
  claim if succeeds { @is_basket(result) and @leaves_nothing(result) }

  all = List.filled_by(@offers.size, i => Size(i))
  firsts = @next_picks([], all)
  var picks = if firsts.size <= few_lots { @best_of_all(firsts) } else { @best_found(firsts) }

  // Dropping a lot frees a place and some money, and adding one may leave another with no use. Each
  // turn covers more, so this ends.
  taste = Taste { place_cost: F64(@budget.units) / most_lots, trust: trusts[0] }
  loop {
    fuller = @extended(picks, @shortlist(picks, firsts, taste) + copy all)
    if fuller.size == picks.size { return picks }
    picks = @trim(fuller)
  }
}

// ## Buying one more

fn Market.can_add(self, picks: [Pick], offer: Size) -> Bool {
  picks.size < most_lots
    and cents(picks) + @offers[offer].lot.price.units <= @budget.units
    and not picks.any(pick => pick.offer == offer)
}

fn Market.needs_after(self, picks: [Pick]) -> List<Batch> {
  demand.needs_left(@needs, picks.flat_map(pick => pick.supplies))
}

fn Market.pick(self, offer: Size, needs: [Batch]) -> Pick {
  claim offer < @offers.size and result.offer == offer and result.price == @offers[offer].lot.price

  planned = plan.for_lot(@offers[offer].logs, needs, @allowance)
  Pick {
    offer,
    price: @offers[offer].lot.price,
    volume: planned.volume,
    supplies: planned.supplies(needs),
  }
}

// Plans each of these offers as the next purchase. It leaves out any that doesn't fit or covers
// nothing, and no further purchase could change that.
fn Market.next_picks(self, picks: [Pick], offers: [Size]) -> List<Pick> {
  claim if succeeds {
    every pick in result { @is_next(picks, pick) }
  }

  needs = @needs_after(picks)
  fitting = offers.filter(offer => @can_add(picks, offer))
  planned = tasks.map(fitting, max_tasks: 4, offer => @next_pick(picks, offer, needs))
  planned.filter(pick => pick.volume > 0)
}

fn Market.next_pick(self, picks: [Pick], offer: Size, needs: [Batch]) -> Pick {
  claim if succeeds and @can_add(picks, offer) and needs == @needs_after(picks) {
    @is_next(picks, result)
  }

  compute(() => @pick(offer, needs))
}

// Goes on to buy each of these offers in turn, if it still fits and covers something.
fn Market.extended(self, picks: [Pick], offers: [Size]) -> Basket {
  claim if succeeds and @is_basket(picks) { @is_basket(result) }
  claim if succeeds and result.size == picks.size { @are_no_use(offers, picks) }

  compute(() => @add_in_turn(picks, offers))
}

fn Market.add_in_turn(self, take picks: Basket, offers: [Size]) -> Basket {
  claim if @is_basket(old picks) { @is_basket(result) }
  claim if result.size == old picks.size { @are_no_use(offers, old picks) }

  var needs = @needs_after(picks)
  for done, offer in offers {
    invariant needs == @needs_after(picks)
    invariant picks.size > old picks.size
      or (picks == old picks and @are_no_use(offers[..done], old picks))

    if not @can_add(picks, offer) { continue }
    pick = @pick(offer, needs)
    if pick.volume == 0 { continue }
    picks.push(pick)
    needs = @needs_after(picks)
  }

  picks
}

// Other requests keep running meanwhile.
fn compute<R: Copy + Owned>(f: pure fn() -> R) -> R {
  cores.compute(f) else fail error.unavailable("planning was cut short")
}

fn offers_of(picks: [Pick]) -> List<Size> { picks.map(pick => pick.offer) }

// ## Searching

// Goes through the baskets of one lot, then those of two, and so on.
fn Market.best_of_all(self, firsts: [Pick]) -> Basket {
  proved require every pick in firsts { @is_next([], pick) }
  claim if succeeds { @is_basket(result) }

  var best = Basket(), baskets: List<Basket> = firsts.map(pick => [pick])
  while baskets.max_by(basket => merit(basket)) is some(top) {
    invariant @is_basket(best) and every basket in baskets { @is_basket(basket) }

    if merit(top) > merit(best) { best = top }

    longer = tasks.map(baskets, max_tasks: 4, basket => @one_longer(basket, firsts))
    prove every some_baskets in longer {
      every basket in some_baskets { @is_basket(basket) }
    }

    baskets.clear()
    for more in longer { baskets += more }
  }

  best
}

fn Market.one_longer(self, picks: [Pick], firsts: [Pick]) -> List<Basket> {
  claim if succeeds and @is_basket(picks) {
    every basket in result { @is_basket(basket) }
  }

  var baskets = List<Basket>()
  for first in firsts {
    basket = @extended(picks, [first.offer])
    if basket.size > picks.size { baskets.push(basket) }
  }

  baskets
}

fn Market.best_found(self, firsts: [Pick]) -> Basket {
  proved require every pick in firsts { @is_next([], pick) }
  claim if succeeds { @is_basket(result) }

  var best = @down_the_ranking(firsts)
  for pick in firsts {
    if merit([pick]) > merit(best) { best = [pick] }
  }

  @trim(@improve(best, firsts))
}

// Keeps buying the top-ranked lot that still fits.
fn Market.down_the_ranking(self, firsts: [Pick]) -> Basket {
  claim if succeeds { @is_basket(result) }

  // Each has its lot's ceiling for a volume. Its plan's wouldn't do, since a lot may be planned
  // better once less is lacking.
  var hopes = tasks.map(firsts, max_tasks: 4, pick => Pick {
    ..pick,
    supplies: [],
    volume: compute(() => plan.ceiling(@offers[pick.offer].logs, @needs, @allowance)),
  })

  hopes.sort_with((a, b) => ranks_above(a, b))
  var picks = Basket()
  while @top_ranked(picks, @still_open(picks, hopes)) is some(top) { picks.push(top) }
  picks
}

// The hopes that could be added. Of lots with the same logs, only the first could rank top.
fn Market.still_open(self, picks: [Pick], hopes: [Pick]) -> List<Pick> {
  var seen = Set<List<Sawlog>>()
  hopes.filter(hope => @can_add(picks, hope.offer) and seen.add(@offers[hope.offer].logs))
}

// Plans the lots in order of their hopes, until none that's left could beat the best so far.
fn Market.top_ranked(self, picks: [Pick], hopes: [Pick]) -> Pick? {
  claim if succeeds and result is some(pick) { @is_next(picks, pick) }

  var top: Pick? = none, done = 0
  while done < hopes.size {
    if top is some(best) and ranks_above(best, hopes[done]) { break }

    // Each batch is larger, so there are few of them even when every lot has to be planned.
    batch = hopes[done..].first_items(4 + done)
    offers = if top is some(best) { @rivals_of(best, picks, batch) } else { offers_of(batch) }
    for pick in take @next_picks(picks, offers) {
      if top is some(best) and ranks_above(best, pick) { continue }
      top = pick
    }

    done += batch.size
  }

  top
}

// Those of the hopes that might be as good a buy as `best`, after these picks. A ceiling is from
// before any of them, so it rules out few lots once they've taken the best beams.
fn Market.rivals_of(self, best: Pick, picks: [Pick], hopes: [Pick]) -> List<Size> {
  outlook = Outlook(@needs_after(picks), @allowance)
  rivals = tasks.map(hopes, max_tasks: 4, hope => {
    as_good = F64(best.volume) * F64(hope.price.units) / F64(best.price.units)
    is_rival = compute(() => outlook.might_cover(@offers[hope.offer].logs, as_good))
    if is_rival { some(hope.offer) } else { none }
  })

  rivals.filter_map(rival => rival)
}

// As in the ranking, the older wins a tie.
fn ranks_above(a: Pick, b: Pick) -> Bool {
  (i128(a.volume) * b.price.units, b.offer) > (i128(b.volume) * a.price.units, a.offer)
}

// Drops lots for as long as the others cover as much without one.
fn Market.trim(self, take picks: Basket) -> Basket {
  proved require @is_basket(picks)
  claim if succeeds { @is_basket(result) }

  loop {
    invariant @is_basket(picks)

    shorter = tasks.map_index(picks.size, max_tasks: 4, at => {
      @extended(picks[..at], offers_of(picks[at + 1..]))
    })

    prove every tried in shorter { @is_basket(tried) }
    best = shorter.max_by(basket => merit(basket)) else return picks
    if volume(best) < volume(picks) { return picks }
    picks = best
  }
}

// ## Improving
// A random search with a fixed seed. It changes a lot or two in the basket, fills it up with the
// lots that promise most for what's then lacking, and keeps the result if that's better.
// slow/budgets.stet measures how well it does.

// These bound the time, since a clock would give another suggestion each time.
const most_effort = 3_000_000_000  // about 50,000 ordinary logs, against 200 kinds of beam
const most_rounds = 400
const most_rounds_without_gain = 60

// How a try judges a lot without planning it again.
type Taste {
  // There are only ten places, so a large budget does better with large lots than with bargains.
  // This is added to every price.
  place_cost: F64,

  // Where other lots have taken the beams that it would supply by itself, a lot may find others or
  // none. This much of that volume is still counted.
  trust: F64,
}

// Each round tries each of these shares of the budget as a place's cost, or else of what the best
// basket costs, which may be far less.
const place_shares = [0.0, 0.02, 0.1, 1.0]

// The least comes first, since large lots get few rounds, and it lets no species crowd out another.
const trusts = [0.02, 0.3, 1.0]

const shortlist_size = 20

fn Market.improve(self, take best: Basket, firsts: [Pick]) -> Basket {
  proved require @is_basket(best)
  claim if succeeds { @is_basket(result) }

  effort_to_list = 50 * firsts.sum(pick => 1 + pick.supplies.size)
  var effort = 0, last_gain = 0
  for round in 0..most_rounds {
    invariant @is_basket(best)

    if effort > most_effort or round > last_gain + most_rounds_without_gain { break }

    whole = if round % 2 == 0 { @budget.units } else { cents(best) }
    tries = tasks.map_index(place_shares.size, i => {
      taste = Taste { place_cost: place_shares[i] * F64(whole), trust: trusts[round % trusts.size] }
      compute(() => if round == 0 {
        @filled([], firsts, taste, () => true)
      } else {
        @vary(best, firsts, taste, u64(round * place_shares.size + i))
      })
    })

    prove every tried in tries { @is_basket(tried) }
    for tried in tries {
      effort += tried.sum(pick => effort_to_list + @effort_to_plan(pick.offer))
      if volume(tried) > volume(best) { last_gain = round }
      if merit(tried) > merit(best) { best = tried }
    }
  }

  best
}

// A rough fit to measured times. Long logs and many kinds of beam take longer, so get fewer tries.
fn Market.effort_to_plan(self, offer: Size) -> Int {
  (800 + @needs.size)
    * @offers[offer].logs.sum(log => 1 + log.length_mm * log.length_mm / 1_000_000)
}

// The offers that could be added to these picks, with the most promising first. A lot whose beams
// they've taken sinks, so however many there are like it, they don't hide the others.
fn Market.shortlist(self, picks: [Pick], firsts: [Pick], taste: Taste) -> List<Size> {
  left = Map.of(@needs_after(picks), need => (need.beam, need.quantity))
  var costs = List<(F64, Size)>()
  for first in firsts {
    if not @can_add(picks, first.offer) { continue }
    sure = first.supplies.sum(
      batch => min(batch.quantity, left.get(batch.beam) else 0) * batch.beam.volume()
    )

    promised = F64(sure) + taste.trust * F64(first.volume - sure)
    costs.push(((F64(first.price.units) + taste.place_cost) / promised, first.offer))
  }

  costs.sort_by(each => each.0)
  costs.first_items(shortlist_size).map(each => each.1)
}

// Keeps buying the first lot on the shortlist that's tried, and covers something.
fn Market.filled(
  self,
  take picks: Basket,
  firsts: [Pick],
  taste: Taste,
  is_tried: fn() -> Bool,
) -> Basket {
  claim if @is_basket(old picks) { @is_basket(result) }

  loop {
    size = picks.size
    for offer in @shortlist(picks, firsts, taste) {
      if is_tried() { picks = @add_in_turn(picks, [offer]) }
      if picks.size > size { break }
    }

    if picks.size == size { return picks }
  }
}

// Drops up to two lots, moves or adds one, and fills up.
fn Market.vary(self, picks: [Pick], firsts: [Pick], taste: Taste, seed: u64) -> Basket {
  claim if @is_basket(picks) { @is_basket(result) }

  var rng = random.new(seed), others = copy picks
  for _ in 0..min(rng.below(3), others.size) { _ = others.remove(rng.below(others.size)) }

  var order = offers_of(others)
  moved = if not order.is_empty() and rng.chance(0.3) {
    some(order.remove(rng.below(order.size)))
  } else {
    rng.choice(@shortlist(others, firsts, taste).first_items(shortlist_size >> rng.below(3)))
  }

  if moved is some(offer) { order.insert(rng.below(order.size + 1), offer) }
  var kept = 0
  while kept < min(picks.size, order.size) and order[kept] == picks[kept].offer { kept += 1 }

  @filled(@add_in_turn(picks[..kept], order[kept..]), firsts, taste, () => rng.chance(0.7))
}
