// Shows the lots that a budget should buy.
import json { Json }
import server/db
import server/http { Staff }
import server/verbs { Verbs }
import ./lots { Lot, Money, Price }
import ./offers { read_offers }
import ./planning { CubicMeters, read_allowance }
import ./ranking { Rated }
import ./suggestion { Market }
import ./yard { are_needs, read_needs }

pub fn add_routes(edit router: http.Router<Text>) {
  router.with(planning.limits, group => group.read("GET /suggestion", show_suggestion))
}

data Wanted is http.Query { budget: Price }

data Item { lot: Lot, covered_m3: CubicMeters, price_per_m3: Money? }
data Suggestion is Json { items: List<Item>, price: Money, covered_m3: CubicMeters }

fn show_suggestion(staff: Staff<Text>, wanted: Wanted) -> Suggestion {
  claim db.snapshot.calls.size <= 1
  claim if succeeds {
    result.items.size <= 10
      and result.items.sum(item => item.lot.price.units)
        == result.price.units
        <= wanted.budget.units
      and result.items.sum(item => item.covered_m3.units) == result.covered_m3.units
  }

  // It shows a basket of the offered lots, each with its own logs, bought against the needs.
  claim if succeeds {
    last Market.suggest(market) returned basket
      and market.is_basket(basket)
      and market.leaves_nothing(basket)
      and market.budget == wanted.budget
      and last read_offers returned offers
      and market.offers == offers
      and are_needs(market.needs)
      and last read_allowance returned allowance
      and market.allowance == allowance
      and result.items.size == basket.size
      and every i, item in result.items {
        item.lot == offers[basket[i].offer].lot and item.covered_m3.units == basket[i].volume
      }
  }

  (offers, needs) = db.snapshot(tx => (read_offers(staff, edit tx), read_needs(staff, edit tx)))
  basket = Market { offers, needs, allowance: read_allowance(), budget: wanted.budget }.suggest()
  Suggestion {
    items: basket.map(purchase => Item {
      lot: offers[purchase.offer].lot,
      covered_m3: CubicMeters.units(purchase.volume),
      price_per_m3: Rated {
        lot: offers[purchase.offer].lot,
        volume: purchase.volume,
      }.price_per_m3(),
    }),
    price: Money.units(suggestion.cents(basket)),
    covered_m3: CubicMeters.units(suggestion.volume(basket)),
  }
}
