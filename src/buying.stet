// What the log buyer looks at.
import error
import json { Json }
import sql { Row }
import tasks
import server/db { Tx }
import server/http { Staff }
import server/row_ids
import server/verbs { Verbs }
import ./access
import ./demand { Batch }
import ./layout { Allowance, Cut }
import ./lots { Lot, Money, Price }
import ./plan
import ./planning { read_allowance }
import ./ranking { Rated }
import ./suggestion { Market, Offer }
import ./timber { Beam, Sawlog }
import ./yard { are_needs, read_needs }

pub fn add_routes(edit router: http.Router<Text>) {
  router.with(planning.limits, group => {
    group.read("GET /lots/:id/plan", show_plan)
    group.read("GET /ranking", show_ranking)
    group.read("GET /suggestion", show_suggestion)
  })
}

// ## What's read
// A proof can't see which rows a statement returns, so the claims below start from these functions.

// The plan that a lot had when it was bought, if it has been.
fn read_purchase(staff: Staff<Text>, edit tx: Tx, lot_id: Int) -> PlanView? {
  tx.one<json.AsText<PlanView>>(
    "select plan from {access.purchases(staff)} where lot_id = {lot_id}"
  )?.value
}

pub fn read_logs(staff: Staff<Text>, edit tx: Tx, lot_id: Int) -> List<Sawlog> {
  tx.all<Sawlog>("""
    select log.*, species.bark_mm
    from {access.all_logs(staff)} join {access.species()} on species.name = log.species
    where log.lot_id = {lot_id} order by log.number
    """)
}

pub fn read_lot(staff: Staff<Text>, edit tx: Tx, id: Int) -> Lot {
  error.found(tx.find<Lot>(access.all_lots(staff), id))
}

// The oldest comes first, and so wins a tie.
fn read_offered_lots(staff: Staff<Text>, edit tx: Tx) -> List<Lot> {
  tx.all<Lot>(
    "select * from {access.all_lots(staff)} where status = 'offered' order by offered_at, id"
  )
}

data OfferedLog is Row { lot_id: Int, log: Sawlog }

// These come in one statement, since the database may be far away and the lots many.
fn read_offered_logs(staff: Staff<Text>, edit tx: Tx) -> List<OfferedLog> {
  tx.all<OfferedLog>("""
    select log.*, species.bark_mm
    from {access.all_logs(staff)} join {access.species()} on species.name = log.species
    where log.lot_id in (select id from {access.all_lots(staff)} where status = 'offered')
    order by log.lot_id, log.number
    """)
}

spec fn are_logs_of(lot_id: Int, logs: [Sawlog]) -> Bool {
  any read_logs(_, _, asked) returned found { asked == lot_id and found == logs }
}

spec fn logs_in(rows: [OfferedLog], lot_id: Int) -> [Sawlog] {
  rows.filter(row => row.lot_id == lot_id).map(row => row.log)
}

// ## A lot's plan

// One unit is a cubic millimeter, so nothing is rounded.
pub type CubicMeters = Decimal(9)

pub data Supply { beam: Beam, quantity: Size, lacking: Size }
pub data CutView { beam: Beam, start_mm: Size, end_mm: Size }
pub data LogView { number: Size, cuts: List<CutView> }

pub data PlanView {
  lot: Lot,
  covered_m3: CubicMeters,
  cut_allowance_mm: Allowance,
  supplies: List<Supply>,
  logs: List<LogView>,
}

pub PlanView is Json

// A purchase replies with this, and neither a bought lot nor its plan is ever deleted.
pub PlanView is row_ids.Searchable {
  skip lot
  skip supplies
  skip logs
}

fn show_plan(staff: Staff<Text>, request: http.Request, id: Int) -> PlanView {
  claim db.snapshot.calls.size <= 1
  claim if succeeds {
    any read_lot(_, _, asked) returned lot { asked == id and lot == result.lot }
  }

  // Until it's bought, a lot shows the plan for its own logs, against the needs.
  claim if succeeds {
    last read_purchase returned some(_)
      or (last read_needs returned needs
        and are_needs(needs)
        and last read_allowance returned allowance
        and result.cut_allowance_mm == allowance
        and any read_logs(_, _, asked) returned logs {
          asked == id and is_plan_of(result, logs, needs)
        })
  }

  // From then on, it shows the plan that was saved.
  claim if succeeds {
    last read_purchase(_, _, asked) returned found
      and asked == id
      and if found is some(saved) { result == PlanView { ..saved, lot: result.lot } }
  }

  (lot, saved, logs, needs) = db.snapshot(
    tx => (
      read_lot(staff, edit tx, id),
      read_purchase(staff, edit tx, id),
      read_logs(staff, edit tx, id),
      read_needs(staff, edit tx),
    )
  )

  prove any read_lot(_, _, asked) returned found { asked == id and lot == found }
  prove last read_purchase(_, _, asked) returned found and asked == id and found == saved
  prove are_needs(needs)
  prove are_logs_of(id, logs)
  prove last read_needs returned n and n == needs
  if saved is some(view) { return PlanView { ..view, lot } }

  allowance = read_allowance()
  view = request.compute(() => view_plan(lot, logs, needs, allowance))
  prove view.lot == lot and is_plan_of(view, logs, needs)
  view
}

pub spec fn is_plan_of(view: PlanView, logs: [Sawlog], needs: [Batch]) -> Bool {
  opaque

  shows(view, plan.for_lot(logs, needs, view.cut_allowance_mm), needs)
}

// The view has the plan's volume, each of its cuts in the right log, and just what it supplies.
spec fn shows(view: PlanView, planned: plan.Plan, needs: [Batch]) -> Bool {
  view.covered_m3.units == planned.volume
    and view.logs.size == planned.cuts.size
    and (every i, log in view.logs {
      log.number == i + 1 and shows_cuts(log.cuts, planned.cuts[i], needs)
    })
    and view.supplies == supplies_of(planned.supplied, needs)
}

spec fn supplies_of(supplied: [Size], needs: [Batch]) -> [Supply] {
  last = supplied.size - 1
  if last < 0 or last >= needs.size { return [] }
  before = supplies_of(supplied[..last], needs)
  if supplied[last] == 0 { return before }
  before
    + [Supply { beam: needs[last].beam, quantity: supplied[last], lacking: needs[last].quantity }]
}

spec fn shows_cuts(views: [CutView], cuts: [Cut], needs: [Batch]) -> Bool {
  views.size == cuts.size and every at, cut in cuts {
    cut.need < needs.size
      and views[at].beam == needs[cut.need].beam
      and views[at].start_mm == cut.start_mm
      and views[at].end_mm == cut.end_mm
  }
}

pub fn view_plan(lot: Lot, logs: [Sawlog], needs: [Batch], allowance: Allowance) -> PlanView {
  claim result.lot == lot and result.cut_allowance_mm == allowance
  claim is_plan_of(result, logs, needs)

  planned = plan.for_lot(logs, needs, allowance)
  var supplies = List<Supply>(), views = List<LogView>()
  for i, need in needs {
    invariant supplies == supplies_of(planned.supplied[..i], needs)

    quantity = planned.supplied[i]
    if quantity > 0 {
      supplies.push(Supply { beam: need.beam, quantity, lacking: need.quantity })
    }
  }

  for i, cuts in planned.cuts {
    views.push(LogView {
      number: i + 1,
      cuts: cuts.map(cut => CutView {
        beam: needs[cut.need].beam,
        start_mm: cut.start_mm,
        end_mm: cut.end_mm,
      }),
    })
  }

  PlanView {
    lot,
    covered_m3: CubicMeters.units(planned.volume),
    cut_allowance_mm: allowance,
    supplies,
    logs: views,
  }
}

// ## The ranking

data Place { rank: Size, lot: Lot, covered_m3: CubicMeters, price_per_m3: Money? }
Place is Json { writes_null = true }

data Ranking is Json { items: List<Place> }

spec fn is_best_first(items: [Place]) -> Bool {
  every later, place in items {
    place.rank == later + 1 and every above in items[..later] {
      place.covered_m3.units * above.lot.price.units
        <= above.covered_m3.units * place.lot.price.units
    }
  }
}

// Each lot is planned as if it were the next one to be bought.
fn show_ranking(staff: Staff<Text>, request: http.Request) -> Ranking {
  claim db.snapshot.calls.size <= 1

  // Each lot has the volume of the very plan that `show_plan` would show for the same reads.
  claim if succeeds {
    last read_needs returned needs
      and are_needs(needs)
      and last read_allowance returned allowance
      and last read_offered_logs returned rows
      and every place in result.items {
        any logs: List<Sawlog> {
          logs == logs_in(rows, place.lot.id)
            and place.covered_m3.units == plan.for_lot(logs, needs, allowance).volume
        }
      }
  }

  claim if succeeds {
    last read_offered_lots returned offered
      and is_permutation(result.items.map(place => place.lot), offered)
  }

  claim if succeeds { is_best_first(result.items) }

  (offers, needs) = db.snapshot(tx => (read_offers(staff, edit tx), read_needs(staff, edit tx)))
  allowance = read_allowance()
  prove are_needs(needs) and last read_needs returned found and found == needs
  prove have_own_logs(offers)
  prove last read_offered_lots returned offered and offers.map(offer => offer.lot) == offered
  rated = rate(request, offers, needs, allowance)
  items = places(rated)
  prove rated.map(each => each.lot) == offers.map(offer => offer.lot)
  prove every place in items {
    any offer in offers {
      offer.lot == place.lot
        and place.covered_m3.units == plan.for_lot(offer.logs, needs, allowance).volume
    }
  }

  Ranking { items }
}

fn rate(
  request: http.Request,
  offers: [Offer],
  needs: [Batch],
  allowance: Allowance,
) -> List<Rated> {
  claim if succeeds {
    result.size == offers.size and every i, offer in offers {
      result[i].lot == offer.lot
        and result[i].volume == plan.for_lot(offer.logs, needs, allowance).volume
    }
  }

  tasks.map(offers, max_tasks: 4, offer => Rated {
    lot: offer.lot,
    volume: request.compute(() => plan.for_lot(offer.logs, needs, allowance).volume),
  })
}

fn places(rated: [Rated]) -> List<Place> {
  claim is_permutation(result.map(place => place.lot), rated.map(each => each.lot))
  claim every place in result {
    any each in rated {
      place.lot == each.lot and place.covered_m3.units == each.volume
    }
  }

  claim is_best_first(result)

  ranked = ranking.rank(rated)
  List.filled_by(ranked.size, i => Place {
    rank: i + 1,
    lot: ranked[i].lot,
    covered_m3: CubicMeters.units(ranked[i].volume),
    price_per_m3: ranked[i].price_per_m3(),
  })
}

spec fn have_own_logs(offers: [Offer]) -> Bool {
  last read_offered_logs returned rows
    and every offer in offers { offer.logs == logs_in(rows, offer.lot.id) }
}

fn read_offers(staff: Staff<Text>, edit tx: Tx) -> List<Offer> {
  claim if succeeds { have_own_logs(result) }
  claim if succeeds {
    last read_offered_lots returned offered and result.map(offer => offer.lot) == offered
  }

  lots = read_offered_lots(staff, edit tx)
  logs = by_lot(read_offered_logs(staff, edit tx))
  lots.map(lot => Offer { lot, logs: logs.get(lot.id) else [] })
}

fn by_lot(rows: [OfferedLog]) -> Map<Int, List<Sawlog>> {
  claim every lot_id: Int { (result.get(lot_id) else []) == logs_in(rows, lot_id) }

  var logs = Map<Int, List<Sawlog>>()
  for row in rows { logs.get_or_insert(row.lot_id, []).push(row.log) }
  logs
}

// ## The suggestion

data Wanted is http.Query { budget: Price }

data Item { lot: Lot, covered_m3: CubicMeters, price_per_m3: Money? }
data Suggestion is Json { items: List<Item>, price: Money, covered_m3: CubicMeters }

fn show_suggestion(staff: Staff<Text>, wanted: Wanted) -> Suggestion {
  claim db.snapshot.calls.size <= 1
  claim if succeeds {
    result.items.size <= 10
      and result.items.sum(item => item.lot.price.units)
        == result.price.units
        <= wanted.budget.units
      and result.items.sum(item => item.covered_m3.units) == result.covered_m3.units
  }

  // It shows a basket of the offered lots, each with its own logs, bought against the needs.
  claim if succeeds {
    last Market.suggest(market) returned picks
      and market.is_basket(picks)
      and market.leaves_nothing(picks)
      and market.budget == wanted.budget
      and last read_offers returned offers
      and market.offers == offers
      and are_needs(market.needs)
      and last read_allowance returned allowance
      and market.allowance == allowance
      and result.items.size == picks.size
      and every i, item in result.items {
        item.lot == offers[picks[i].offer].lot and item.covered_m3.units == picks[i].volume
      }
  }

  (offers, needs) = db.snapshot(tx => (read_offers(staff, edit tx), read_needs(staff, edit tx)))
  picks = Market { offers, needs, allowance: read_allowance(), budget: wanted.budget }.suggest()
  Suggestion {
    items: picks.map(pick => Item {
      lot: offers[pick.offer].lot,
      covered_m3: CubicMeters.units(pick.volume),
      price_per_m3: Rated { lot: offers[pick.offer].lot, volume: pick.volume }.price_per_m3(),
    }),
    price: Money.units(suggestion.cents(picks)),
    covered_m3: CubicMeters.units(suggestion.volume(picks)),
  }
}
