// Buying a lot fixes its plan, and puts its beams on the way until it's sawn or canceled.
import error
import json { Json }
import sql { Row }
import type_parts
import server/db { Tx }
import server/http { Staff }
import server/repeats
import server/verbs { Verbs }
import ./access { Sales }
import ./bodies { NoBody }
import ./demand { Batch }
import ./lots { Lot, Price }
import ./offers
import ./orders { Line }
import ./plan_view { PlanView }
import ./planning { CubicMeters }
import ./species
import ./stock
import ./timber { Sawlog }
import ./yard

pub fn add_routes(edit router: http.Router<Text>) {
  router.with(planning.limits, group => add_buy_route(edit group, "POST /lots/:id/buy"))
  router.change("POST /lots/:id/sawn", mark_sawn)
  router.change("POST /lots/:id/cancel", cancel)
}

// ## Buying

type LeastCover = CubicMeters where it >= 0
data Terms is Json { price: Price, min_covered_m3: LeastCover? = none }
data BuyInputs { id: Int, terms: Terms }

// What a plan is made from.
data Basis { lot: Lot, logs: List<Sawlog>, needs: List<Batch> }

type Draft { basis: Basis, view: PlanView }
  claim @view.lot == Lot { ..@basis.lot, status: :bought }
  claim plan_view.is_plan_of(@view, @basis.logs, @basis.needs)

data Unplanned { basis: Basis }

// This is a `router.change` that can stop to plan. Planning may take longer than a transaction can
// sit idle, so the transaction is rolled back for it, and then run again from the top. If another
// request has changed the basis by then, the lot is planned again.
fn add_buy_route(edit router: http.Router<Text>, route: BuyRoute) {
  router.writes(route.planned, call => {
    key = repeats.key_sent(call)
    var draft: Draft? = none
    loop {
      return verbs.change_once<http.Router<Text>, Staff<Text>, BuyInputs, PlanView, Unplanned>(
        call,
        key,
        :optional,
        (staff, tx) => buy(staff, edit tx, call.inputs<BuyInputs>(), draft),
      ) catch Unplanned(unplanned) {
        draft = make_draft(call.request, unplanned.basis)
        continue
      }
    }
  })
}

// The library's own type of route is private to its verbs.
type BuyRoute { planned: read BuyPlan }
type BuyPlan = http.Planned<http.Writes, Staff<Text>>

BuyRoute is FromLiteral<()> {
  fn plan(pieces: [Str], _known: [type_parts.Nothing?]) -> BuyPlan fails type_parts.Refused {
    http.plan<http.Writes, Text, Staff<Text>>(pieces[0], [], http.taken_by<BuyInputs>)
  }

  fn fill(plan: BuyPlan, .._holes: ()) -> BuyRoute { BuyRoute { planned: plan } }
}

fn make_draft(request: http.Request, basis: Basis) -> Draft {
  (bought, allowance) = (Lot { ..basis.lot, status: :bought }, planning.read_allowance())
  view = request.compute(() => plan_view.view_plan(bought, basis.logs, basis.needs, allowance))
  Draft { basis, view }
}

fn buy(staff: Staff<Text>, edit tx: Tx, given: BuyInputs, draft: Draft?) -> PlanView {
  // In this same transaction, the lot was on offer at the buyer's price.
  claim before save_purchase(_, _, view) {
    last offers.read_lot(_, _, asked) returned lot
      and asked == given.id
      and lot.status is :offered
      and lot.price == given.terms.price
      and view.lot == Lot { ..lot, status: :bought }
      and if given.terms.min_covered_m3 is some(least) { view.covered_m3 >= least }
  }

  // However old the draft is, what's saved is the plan for what's lacking in this transaction.
  claim before save_purchase(_, _, view) {
    last offers.read_logs(_, _, asked) returned logs
      and asked == view.lot.id
      and last yard.read_needs returned needs
      and yard.are_needs(needs)
      and plan_view.is_plan_of(view, logs, needs)
  }

  claim if succeeds { last save_purchase(_, _, view) returned _ and view == result }

  lot = offers.read_lot(staff, edit tx, given.id)
  lot.check_offered()
  if lot.price != given.terms.price {
    fail error.conflict("that isn't the lot's price", code: "price_changed")
  }

  basis = Basis {
    lot,
    logs: offers.read_logs(staff, edit tx, lot.id),
    needs: yard.read_needs(staff, edit tx),
  }

  planned = draft else fail Unplanned { basis }
  if planned.basis != basis { fail Unplanned { basis } }
  if given.terms.min_covered_m3 is some(least) and planned.view.covered_m3 < least {
    fail error.conflict("the lot now covers less than that", code: "covers_less")
  }

  save_purchase(staff, edit tx, planned.view)
  planned.view
}

data SupplyRow is Row { lot_id: Int, batch: Batch }

fn save_purchase(staff: Staff<Text>, edit tx: Tx, view: PlanView) {
  lot_id = view.lot.id
  tx.must_change("update {access.all_lots(staff)} set status = 'bought' where id = {lot_id}")
  tx.execute(
    "insert into {access.purchases(staff)} (lot_id, plan) values ({lot_id}, {json.AsText(view)})"
  )

  rows = view.supplies.map(supply => SupplyRow {
    lot_id,
    batch: Batch { beam: supply.beam, quantity: supply.quantity },
  })

  _ = tx.insert_all(access.supplies(staff), rows)
}

// ## Sawing and canceling
// Leaving 'bought' is all that it takes to end a lot's beams being on the way. A rule in
// database.stet refuses the whole change if the lot had any other status.

type SawnLines = List<Line> where it.size <= 200

// A null could be meant as no beams or as the plan's, so it's refused.
data Sawn { lines: SawnLines? = none }
Sawn is Json { null_is_none = false }

fn mark_sawn(sales: Sales, edit tx: Tx, id: Int, sawn: Sawn) {
  tx.must_change("update {access.all_lots(sales.staff)} set status = 'sawn' where id = {id}")
  beams = if sawn.lines is some(lines) {
    species.check_known(edit tx, lines.map(line => line.beam.species))
    lines.map(line => Batch { beam: line.beam, quantity: line.quantity })
  } else {
    tx.all<Batch>("select * from {access.supplies(sales.staff)} where lot_id = {id}")
  }

  stock.add(sales, edit tx, beams)
}

fn cancel(staff: Staff<Text>, edit tx: Tx, id: Int, _body: NoBody) {
  tx.must_change("update {access.all_lots(staff)} set status = 'canceled' where id = {id}")
}
