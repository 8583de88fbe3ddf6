// Plans every offered lot, and shows them with the best buy first.
import json { Json }
import tasks
import server/db
import server/http { Staff }
import server/verbs { Verbs }
import ./demand { Batch }
import ./layout { Allowance }
import ./lots { Lot, Money }
import ./offers { Offer, have_own_logs, logs_in, read_offered_logs, read_offered_lots, read_offers }
import ./plan
import ./planning { CubicMeters, read_allowance }
import ./ranking { Rated }
import ./timber { Sawlog }
import ./yard { are_needs, read_needs }

pub fn add_routes(edit router: http.Router<Text>) {
  router.with(planning.limits, group => group.read("GET /ranking", show_ranking))
}

data Place { rank: Size, lot: Lot, covered_m3: CubicMeters, price_per_m3: Money? }
Place is Json { writes_null = true }

data Ranking is Json { items: List<Place> }

spec fn is_best_first(items: [Place]) -> Bool {
  every later, place in items {
    place.rank == later + 1 and every above in items[..later] {
      place.covered_m3.units * above.lot.price.units
        <= above.covered_m3.units * place.lot.price.units
    }
  }
}

// Each lot is planned as if it were the next one to be bought.
fn show_ranking(staff: Staff<Text>, request: http.Request) -> Ranking {
  claim db.snapshot.calls.size <= 1

  // Each lot has the volume of the very plan that `show_plan` would show for the same reads.
  claim if succeeds {
    last read_needs returned needs
      and are_needs(needs)
      and last read_allowance returned allowance
      and last read_offered_logs returned rows
      and every place in result.items {
        any logs: List<Sawlog> {
          logs == logs_in(rows, place.lot.id)
            and place.covered_m3.units == plan.for_lot(logs, needs, allowance).volume
        }
      }
  }

  claim if succeeds {
    last read_offered_lots returned offered
      and is_permutation(result.items.map(place => place.lot), offered)
  }

  claim if succeeds { is_best_first(result.items) }

  (offers, needs) = db.snapshot(tx => (read_offers(staff, edit tx), read_needs(staff, edit tx)))
  allowance = read_allowance()
  prove are_needs(needs) and last read_needs returned found and found == needs
  prove have_own_logs(offers)
  prove last read_offered_lots returned offered and offers.map(offer => offer.lot) == offered
  rated = rate(request, offers, needs, allowance)
  items = places(rated)
  prove rated.map(each => each.lot) == offers.map(offer => offer.lot)
  prove every place in items {
    any offer in offers {
      offer.lot == place.lot
        and place.covered_m3.units == plan.for_lot(offer.logs, needs, allowance).volume
    }
  }

  Ranking { items }
}

fn rate(
  request: http.Request,
  offers: [Offer],
  needs: [Batch],
  allowance: Allowance,
) -> List<Rated> {
  claim if succeeds {
    result.size == offers.size and every i, offer in offers {
      result[i].lot == offer.lot
        and result[i].volume == plan.for_lot(offer.logs, needs, allowance).volume
    }
  }

  tasks.map(offers, max_tasks: 4, offer => Rated {
    lot: offer.lot,
    volume: request.compute(() => plan.for_lot(offer.logs, needs, allowance).volume),
  })
}

fn places(rated: [Rated]) -> List<Place> {
  claim is_permutation(result.map(place => place.lot), rated.map(each => each.lot))
  claim every place in result {
    any each in rated {
      place.lot == each.lot and place.covered_m3.units == each.volume
    }
  }

  claim is_best_first(result)

  ranked = ranking.rank(rated)
  List.filled_by(ranked.size, i => Place {
    rank: i + 1,
    lot: ranked[i].lot,
    covered_m3: CubicMeters.units(ranked[i].volume),
    price_per_m3: ranked[i].price_per_m3(),
  })
}
