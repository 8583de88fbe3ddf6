// Shows where a lot's beams would lie, and what it would supply.
import json { Json }
import server/db { Tx }
import server/http { Staff }
import server/row_ids
import server/verbs { Verbs }
import ./access
import ./demand { Batch }
import ./layout { Allowance, Cut }
import ./lots { Lot }
import ./offers { read_logs, read_lot }
import ./plan
import ./planning { CubicMeters, read_allowance }
import ./timber { Beam, Sawlog }
import ./yard { are_needs, read_needs }

pub fn add_routes(edit router: http.Router<Text>) {
  router.with(planning.limits, group => group.read("GET /lots/:id/plan", show_plan))
}

pub data Supply { beam: Beam, quantity: Size, lacking: Size }
pub data CutView { beam: Beam, start_mm: Size, end_mm: Size }
pub data LogView { number: Size, cuts: List<CutView> }

pub data PlanView {
  lot: Lot,
  covered_m3: CubicMeters,
  cut_allowance_mm: Allowance,
  supplies: List<Supply>,
  logs: List<LogView>,
}

pub PlanView is Json

// A purchase replies with this, and neither a bought lot nor its plan is ever deleted.
pub PlanView is row_ids.Searchable {
  skip lot
  skip supplies
  skip logs
}

fn show_plan(staff: Staff<Text>, request: http.Request, id: Int) -> PlanView {
  claim db.snapshot.calls.size <= 1
  claim if succeeds {
    any read_lot(_, _, asked) returned lot { asked == id and lot == result.lot }
  }

  // Until it's bought, a lot shows the plan for its own logs, against the needs.
  claim if succeeds {
    last read_purchase returned some(_)
      or (last read_needs returned needs
        and are_needs(needs)
        and last read_allowance returned allowance
        and result.cut_allowance_mm == allowance
        and any read_logs(_, _, asked) returned logs {
          asked == id and is_plan_of(result, logs, needs)
        })
  }

  // From then on, it shows the plan that was saved.
  claim if succeeds {
    last read_purchase(_, _, asked) returned found
      and asked == id
      and if found is some(saved) { result == PlanView { ..saved, lot: result.lot } }
  }

  (lot, saved, logs, needs) = db.snapshot(
    tx => (
      read_lot(staff, edit tx, id),
      read_purchase(staff, edit tx, id),
      read_logs(staff, edit tx, id),
      read_needs(staff, edit tx),
    )
  )

  prove any read_lot(_, _, asked) returned found { asked == id and lot == found }
  prove last read_purchase(_, _, asked) returned found and asked == id and found == saved
  prove are_needs(needs)
  prove are_logs_of(id, logs)
  prove last read_needs returned n and n == needs
  if saved is some(view) { return PlanView { ..view, lot } }

  allowance = read_allowance()
  view = request.compute(() => view_plan(lot, logs, needs, allowance))
  prove view.lot == lot and is_plan_of(view, logs, needs)
  view
}

// The plan that a lot had when it was bought, if it has been.
fn read_purchase(staff: Staff<Text>, edit tx: Tx, lot_id: Int) -> PlanView? {
  tx.one<json.AsText<PlanView>>(
    "select plan from {access.purchases(staff)} where lot_id = {lot_id}"
  )?.value
}

spec fn are_logs_of(lot_id: Int, logs: [Sawlog]) -> Bool {
  any read_logs(_, _, asked) returned found { asked == lot_id and found == logs }
}

pub spec fn is_plan_of(view: PlanView, logs: [Sawlog], needs: [Batch]) -> Bool {
  opaque

  shows(view, plan.for_lot(logs, needs, view.cut_allowance_mm), needs)
}

// The view has the plan's volume, each of its cuts in the right log, and just what it supplies.
spec fn shows(view: PlanView, planned: plan.Plan, needs: [Batch]) -> Bool {
  view.covered_m3.units == planned.volume
    and view.logs.size == planned.cuts.size
    and (every i, log in view.logs {
      log.number == i + 1 and shows_cuts(log.cuts, planned.cuts[i], needs)
    })
    and view.supplies == supplies_of(planned.supplied, needs)
}

spec fn supplies_of(supplied: [Size], needs: [Batch]) -> [Supply] {
  last = supplied.size - 1
  if last < 0 or last >= needs.size { return [] }
  before = supplies_of(supplied[..last], needs)
  if supplied[last] == 0 { return before }
  before
    + [Supply { beam: needs[last].beam, quantity: supplied[last], lacking: needs[last].quantity }]
}

spec fn shows_cuts(views: [CutView], cuts: [Cut], needs: [Batch]) -> Bool {
  views.size == cuts.size and every at, cut in cuts {
    cut.need < needs.size
      and views[at].beam == needs[cut.need].beam
      and views[at].start_mm == cut.start_mm
      and views[at].end_mm == cut.end_mm
  }
}

pub fn view_plan(lot: Lot, logs: [Sawlog], needs: [Batch], allowance: Allowance) -> PlanView {
  claim result.lot == lot and result.cut_allowance_mm == allowance
  claim is_plan_of(result, logs, needs)

  planned = plan.for_lot(logs, needs, allowance)
  var supplies = List<Supply>(), views = List<LogView>()
  for i, need in needs {
    invariant supplies == supplies_of(planned.supplied[..i], needs)

    quantity = planned.supplied[i]
    if quantity > 0 {
      supplies.push(Supply { beam: need.beam, quantity, lacking: need.quantity })
    }
  }

  for i, cuts in planned.cuts {
    views.push(LogView {
      number: i + 1,
      cuts: cuts.map(cut => CutView {
        beam: needs[cut.need].beam,
        start_mm: cut.start_mm,
        end_mm: cut.end_mm,
      }),
    })
  }

  PlanView {
    lot,
    covered_m3: CubicMeters.units(planned.volume),
    cut_allowance_mm: allowance,
    supplies,
    logs: views,
  }
}
