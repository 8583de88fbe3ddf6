// What the log buyer looks at.
import error
import json { Json }
import settings { Given }
import tasks
import server/db { Tx }
import server/http { Staff }
import server/verbs { Verbs }
import ./access
import ./demand { Batch }
import ./layout { Allowance }
import ./lots { Lot, Money }
import ./plan
import ./ranking { Rated }
import ./timber { Beam, Sawlog }

pub data Saw { allowance_mm: Allowance }

// Planning can take a while. So a route reads what it needs in one snapshot, gives its connection
// back, and then computes without holding up other requests. Only staff can call these.
pub fn add_routes(edit router: http.Router<Text>) {
  router.with(http.Options { cpu: 60s, time_limit: 120s }, group => {
    group.query("GET /shortages", list_shortages)
    group.read("GET /lots/:id/plan", show_plan)
    group.read("GET /ranking", show_ranking)
  })
}

fn read_shortages(staff: Staff<Text>, edit tx: Tx) -> List<Batch> {
  ordered = tx.all<Batch>("""
    select * from {access.order_lines(staff)}
    where order_id in (select id from {access.orders(staff)} where status = 'open')
    """)

  demand.shortages(ordered, tx.all<Batch>("select * from {access.stock(staff)}"))
}

data Shortages is Json { items: List<Batch> }

fn list_shortages(staff: Staff<Text>, edit tx: Tx) -> Shortages {
  Shortages { items: read_shortages(staff, edit tx) }
}

fn read_logs(staff: Staff<Text>, edit tx: Tx, lot_id: Int) -> List<Sawlog> {
  tx.all<Sawlog>("""
    select log.*, species.bark_mm
    from {access.all_logs(staff)} join {access.species()} on species.name = log.species
    where log.lot_id = {lot_id} order by log.number
    """)
}

// One unit is a cubic millimeter, so nothing is rounded.
type CubicMeters = Decimal(9)

data Supply { beam: Beam, quantity: Size, lacking: Size }
data CutView { beam: Beam, start_mm: Size, end_mm: Size }
data LogView { number: Size, cuts: List<CutView> }

data PlanView is Json {
  lot: Lot,
  covered_m3: CubicMeters,
  cut_allowance_mm: Allowance,
  supplies: List<Supply>,
  logs: List<LogView>,
}

fn show_plan(staff: Staff<Text>, request: http.Request, id: Int) -> PlanView {
  (lot, logs, needs) = db.snapshot(
    tx => (
      error.found(tx.find<Lot>(access.all_lots(staff), id)),
      read_logs(staff, edit tx, id),
      read_shortages(staff, edit tx),
    )
  )

  allowance = Given<Saw>.get().allowance_mm
  request.compute(() => view_plan(lot, logs, needs, allowance))
}

fn view_plan(lot: Lot, logs: [Sawlog], needs: [Batch], allowance: Allowance) -> PlanView {
  planned = plan.for_lot(logs, needs, allowance)
  var supplies = List<Supply>(), views = List<LogView>()
  for i, need in needs {
    quantity = planned.supplied[i]
    if quantity > 0 {
      supplies.push(Supply { beam: need.beam, quantity, lacking: need.quantity })
    }
  }

  for i, cuts in planned.cuts {
    views.push(LogView {
      number: i + 1,
      cuts: cuts.map(cut => CutView {
        beam: needs[cut.need].beam,
        start_mm: cut.start_mm,
        end_mm: cut.end_mm,
      }),
    })
  }

  PlanView {
    lot,
    covered_m3: CubicMeters.units(planned.volume),
    cut_allowance_mm: allowance,
    supplies,
    logs: views,
  }
}

data Place { rank: Size, lot: Lot, covered_m3: CubicMeters, price_per_m3: Money? }
Place is Json { writes_null = true }

data Ranking is Json { items: List<Place> }

// Each lot is planned as if it were the only one to be bought.
fn show_ranking(staff: Staff<Text>, request: http.Request) -> Ranking {
  (offers, needs) = db.snapshot(tx => (read_offers(staff, edit tx), read_shortages(staff, edit tx)))
  allowance = Given<Saw>.get().allowance_mm
  rated = tasks.map(offers, max_tasks: 4, offer => Rated {
    lot: offer.lot,
    volume: request.compute(() => plan.for_lot(offer.logs, needs, allowance).volume),
  })

  ranked = ranking.rank(rated)
  Ranking {
    items: List.filled_by(ranked.size, i => Place {
      rank: i + 1,
      lot: ranked[i].lot,
      covered_m3: CubicMeters.units(ranked[i].volume),
      price_per_m3: ranked[i].price_per_m3(),
    }),
  }
}

data Offer { lot: Lot, logs: List<Sawlog> }

// The oldest comes first, and so wins a tie.
fn read_offers(staff: Staff<Text>, edit tx: Tx) -> List<Offer> {
  var offers = List<Offer>()
  for lot in tx.all<Lot>("select * from {access.all_lots(staff)} order by offered_at, id") {
    offers.push(Offer { lot, logs: read_logs(staff, edit tx, lot.id) })
  }

  offers
}
