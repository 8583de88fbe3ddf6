// A basket of purchases, the rules that it keeps, and the steps that the searches share.
part of suggestion

const most_lots = 10

// One lot's purchase. `offer` is its position in the market, and the volume is in cubic
// millimeters.
pub data Purchase { offer: Size, price: Price, volume: Size, supplies: List<Batch> }

// Purchases, in the order that they're made.
type Basket = List<Purchase>

pub fn cents(basket: [Purchase]) -> Int { basket.sum(purchase => purchase.price.units) }

pub fn volume(basket: [Purchase]) -> Int { basket.sum(purchase => purchase.volume) }

fn offers_of(basket: [Purchase]) -> List<Size> { basket.map(purchase => purchase.offer) }

// More is better, and then cheaper.
fn merit(basket: [Purchase]) -> (Int, Int) { (volume(basket), -cents(basket)) }

// Each purchase could be made after those before it, and has the plan that it would then get.
pub spec fn Market.is_basket(self, basket: [Purchase]) -> Bool {
  every at, purchase in basket { @is_next(basket[..at], purchase) }
}

pub spec fn Market.is_next(self, earlier: [Purchase], purchase: Purchase) -> Bool {
  purchase.offer < @offers.size
    and purchase.price == @offers[purchase.offer].lot.price
    and earlier.size < 10
    and earlier.sum(each => each.price.units) + purchase.price.units <= @budget.units
    and (every each in earlier { each.offer != purchase.offer })
    and purchase == @plan_purchase(purchase.offer, @needs_after(earlier))
}

// No lot that could still be bought would cover anything.
pub spec fn Market.leaves_nothing(self, basket: [Purchase]) -> Bool {
  every offer in 0..@offers.size { @is_no_use(offer, basket) }
}

spec fn Market.are_no_use(self, offers: [Size], basket: [Purchase]) -> Bool {
  every offer in offers { @is_no_use(offer, basket) }
}

spec fn Market.is_no_use(self, offer: Size, basket: [Purchase]) -> Bool {
  offer >= @offers.size
    or basket.size >= 10
    or basket.sum(purchase => purchase.price.units) + @offers[offer].lot.price.units > @budget.units
    or (any purchase in basket { purchase.offer == offer })
    or @plan_purchase(offer, @needs_after(basket)).volume == 0
}

// ## Buying one more

fn Market.can_add(self, basket: [Purchase], offer: Size) -> Bool {
  basket.size < most_lots
    and cents(basket) + @offers[offer].lot.price.units <= @budget.units
    and not basket.any(purchase => purchase.offer == offer)
}

fn Market.needs_after(self, basket: [Purchase]) -> List<Batch> {
  demand.needs_left(@needs, basket.flat_map(purchase => purchase.supplies))
}

fn Market.plan_purchase(self, offer: Size, needs: [Batch]) -> Purchase {
  claim offer < @offers.size and result.offer == offer and result.price == @offers[offer].lot.price

  planned = plan.for_lot(@offers[offer].logs, needs, @allowance)
  Purchase {
    offer,
    price: @offers[offer].lot.price,
    volume: planned.volume,
    supplies: planned.supplies(needs),
  }
}

// Plans each of these offers as the next purchase, so they're alternatives. It leaves out any that
// doesn't fit or covers nothing, and no further purchase could change that.
fn Market.choices_after(self, basket: [Purchase], offers: [Size]) -> List<Purchase> {
  claim if succeeds {
    every purchase in result { @is_next(basket, purchase) }
  }

  needs = @needs_after(basket)
  fitting = offers.filter(offer => @can_add(basket, offer))
  planned =
    tasks.map(fitting, max_tasks: 4, offer => @plan_purchase_in_background(basket, offer, needs))
  planned.filter(purchase => purchase.volume > 0)
}

// Goes on to buy each of these offers, if it still fits and covers something.
fn Market.buy_in_turn(self, take basket: Basket, offers: [Size]) -> Basket {
  claim if @is_basket(old basket) { @is_basket(result) }
  claim if result.size == old basket.size { @are_no_use(offers, old basket) }

  var needs = @needs_after(basket)
  for done, offer in offers {
    invariant needs == @needs_after(basket)
    invariant basket.size > old basket.size
      or (basket == old basket and @are_no_use(offers[..done], old basket))

    if not @can_add(basket, offer) { continue }
    purchase = @plan_purchase(offer, needs)
    if purchase.volume == 0 { continue }
    basket.push(purchase)
    needs = @needs_after(basket)
  }

  basket
}

// ## In the background
// These do the same as their namesakes, while other requests keep running.

fn Market.plan_purchase_in_background(
  self,
  basket: [Purchase],
  offer: Size,
  needs: [Batch],
) -> Purchase {
  claim if succeeds and @can_add(basket, offer) and needs == @needs_after(basket) {
    @is_next(basket, result)
  }

  compute(() => @plan_purchase(offer, needs))
}

fn Market.buy_in_turn_in_background(self, basket: [Purchase], offers: [Size]) -> Basket {
  claim if succeeds and @is_basket(basket) { @is_basket(result) }
  claim if succeeds and result.size == basket.size { @are_no_use(offers, basket) }

  compute(() => @buy_in_turn(basket, offers))
}

fn compute<R: Copy + Owned>(f: pure fn() -> R) -> R {
  cores.compute(f) else fail error.unavailable("planning was cut short")
}
