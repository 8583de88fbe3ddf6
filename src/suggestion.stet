// Chooses which lots a budget should buy, and in what order.
//
// Each purchase leaves less for the next to cover, so a lot is planned again after each choice of
// lots before it. Those plans are the very ones that buying would give.
import cores
import error
import tasks
import ./demand { Batch }
import ./layout { Allowance }
import ./lots { Lot, Price }
import ./plan
import ./timber { Sawlog }

const most_lots = 10

// This many lots have 325 choices and orders, and each is tried.
const few_lots = 5

pub data Offer { lot: Lot, logs: List<Sawlog> }

// The oldest offer comes first.
pub data Market { offers: [Offer], needs: [Batch], allowance: Allowance, budget: Price }

// One lot's purchase. `offer` is its position in the market, and the volume is in cubic
// millimeters.
pub data Pick { offer: Size, price: Price, volume: Size, supplies: List<Batch> }

// Purchases, in the order that they're made.
type Basket = List<Pick>

pub fn cents(picks: [Pick]) -> Int { picks.sum(pick => pick.price.units) }

pub fn volume(picks: [Pick]) -> Int { picks.sum(pick => pick.volume) }

// More is better, and then cheaper.
fn merit(picks: [Pick]) -> (Int, Int) { (volume(picks), -cents(picks)) }

pub fn Market.suggest(self) -> List<Pick> {
  firsts = @next_picks([], List.filled_by(@offers.size, i => Size(i)))
  if firsts.size <= few_lots { return @best_of_all(firsts) }
  @trim(@fill([], firsts))
}

// ## Buying one more

fn Market.can_add(self, picks: [Pick], offer: Size) -> Bool {
  picks.size < most_lots
    and cents(picks) + @offers[offer].lot.price.units <= @budget.units
    and not picks.any(pick => pick.offer == offer)
}

fn Market.needs_after(self, picks: [Pick]) -> List<Batch> {
  demand.shortages(@needs, picks.flat_map(pick => pick.supplies))
}

fn Market.pick(self, offer: Size, needs: [Batch]) -> Pick {
  planned = plan.for_lot(@offers[offer].logs, needs, @allowance)
  Pick {
    offer,
    price: @offers[offer].lot.price,
    volume: planned.volume,
    supplies: planned.supplies(needs),
  }
}

// Plans each of these offers as the next purchase. It leaves out any that doesn't fit or covers
// nothing, and no further purchase could change that.
fn Market.next_picks(self, picks: [Pick], offers: [Size]) -> List<Pick> {
  needs = @needs_after(picks)
  fitting = offers.filter(offer => @can_add(picks, offer))
  planned = tasks.map(fitting, max_tasks: 4, offer => {
    cores.compute(() => @pick(offer, needs)) else fail error.unavailable("planning was cut short")
  })

  planned.filter(pick => pick.volume > 0)
}

fn offers_of(picks: [Pick]) -> List<Size> { picks.map(pick => pick.offer) }

// ## Searching

fn Market.best_of_all(self, firsts: [Pick]) -> Basket {
  offers = offers_of(firsts)
  var best = Basket(), baskets: List<Basket> = firsts.map(pick => [pick])
  while baskets.max_by(basket => merit(basket)) is some(top) {
    if merit(top) > merit(best) { best = top }
    nexts = tasks.map(baskets, max_tasks: 4, basket => @next_picks(basket, offers))

    var longer = List<Basket>()
    for i, basket in baskets {
      for pick in nexts[i] { longer.push(basket + [pick]) }
    }

    baskets = longer
  }

  best
}

// Keeps adding the top-ranked of `nexts`, and planning the rest again. At each turn it also tries
// ending with the one that covers most, so it does no worse than any one of them.
fn Market.fill(self, take picks: Basket, take nexts: List<Pick>) -> Basket {
  var best = copy picks
  while nexts.max_by(pick => (pick.volume, -pick.price.units)) is some(largest) {
    ended = picks + [largest]
    if merit(ended) > merit(best) { best = ended }

    picks.push(best_buy(nexts))
    nexts = @next_picks(picks, offers_of(nexts))
  }

  best
}

// As in the ranking, the older wins a tie.
fn best_buy(picks: [Pick]) -> Pick {
  var best = 0
  for i, pick in picks {
    if i128(pick.volume) * picks[best].price.units > i128(picks[best].volume) * pick.price.units {
      best = i
    }
  }

  picks[best]
}

// Drops lots for as long as the others cover as much without one.
fn Market.trim(self, take picks: Basket) -> Basket {
  loop {
    shorter = tasks.map_index(picks.size, max_tasks: 4, at => @without(picks, at))
    best = shorter.max_by(basket => merit(basket)) else return picks
    if volume(best) < volume(picks) { return picks }
    picks = best
  }
}

fn Market.without(self, picks: [Pick], at: Size) -> Basket {
  var kept = copy picks[..at]
  for later in picks[at + 1..] { kept += @next_picks(kept, [later.offer]) }
  kept
}
