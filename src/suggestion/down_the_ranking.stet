// Finds the lots that a buyer would get by going down the ranking, and plans as few as it can.
part of suggestion

// What decides a lot's place in the ranking.
type Standing { offer: Size, deal: Deal }

// As in the ranking, the older wins a tie.
fn Standing.is_above(self, other: Standing) -> Bool {
  if @offer < other.offer { not other.deal.beats(@deal) } else { @deal.beats(other.deal) }
}

fn Purchase.standing(self) -> Standing {
  Standing { offer: @offer, deal: Deal { volume: @volume, price: @price } }
}

// Keeps buying the top-ranked lot that still fits.
fn Market.down_the_ranking(self, firsts: [Purchase]) -> Basket {
  claim if succeeds { @is_basket(result) }

  var ceilings = tasks.map(firsts, max_tasks: 4, first => @ceiling_of(first.offer))
  ceilings.sort_with((a, b) => a.is_above(b))
  var basket = Basket()
  while @top_ranked(basket, @still_open(basket, ceilings)) is some(top) { basket.push(top) }
  basket
}

// The highest that a lot could stand after any purchases. Its first plan wouldn't do for that,
// since a lot may be planned better once less is lacking.
fn Market.ceiling_of(self, offer: Size) -> Standing {
  volume = compute(() => plan.ceiling(@offers[offer].logs, @needs, @allowance))
  Standing { offer, deal: Deal { volume, price: @offers[offer].lot.price } }
}

// Those of the lots that could be added. Of lots with the same logs, only the first could rank top.
fn Market.still_open(self, basket: [Purchase], ceilings: [Standing]) -> List<Standing> {
  var seen = Set<List<Sawlog>>()
  ceilings.filter(each => @can_add(basket, each.offer) and seen.add(@offers[each.offer].logs))
}

// Plans the lots in order of their ceilings, until none that's left could beat the best so far.
fn Market.top_ranked(self, basket: [Purchase], ceilings: [Standing]) -> Purchase? {
  claim if succeeds and result is some(purchase) { @is_next(basket, purchase) }

  var top: Purchase? = none, done = 0
  while done < ceilings.size {
    if top is some(best) and best.standing().is_above(ceilings[done]) { break }

    // Each group is larger, so there are few of them even when every lot has to be planned.
    group = ceilings[done..].first_items(4 + done).map(ceiling => ceiling.offer)
    done += group.size
    to_plan = if top is some(best) { @might_match(best, basket, group) } else { group }
    for purchase in take @choices_after(basket, to_plan) {
      if top is some(best) and best.standing().is_above(purchase.standing()) { continue }
      top = purchase
    }
  }

  top
}

// Those of the offers that might be as good a buy as `best`, after this basket. A ceiling is from
// before any purchase, so it rules out few lots once the basket has taken the best beams.
fn Market.might_match(self, best: Purchase, basket: [Purchase], offers: [Size]) -> List<Size> {
  outlook = Outlook(@needs_after(basket), @allowance)
  kept = tasks.map(offers, max_tasks: 4, offer => {
    as_good = F64(best.volume) * F64(@offers[offer].lot.price.units) / F64(best.price.units)
    might_cover = compute(() => outlook.might_cover(@offers[offer].logs, as_good))
    if might_cover { some(offer) } else { none }
  })

  kept.filter_map(offer => offer)
}
