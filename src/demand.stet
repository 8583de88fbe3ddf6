// What the yard lacks, and which beams in stock go out for an order.
//
// A need is a batch of one beam that's on order, and that the stock doesn't cover. Callers see the
// needs at /shortages.
import json { Json }
import sql { Row }
import ./timber { Beam, Grade }

// Some number of one beam. Those that callers send have limits, and the sums of those have none.
pub data BatchOf<Quantity> { beam: Beam, quantity: Quantity }
pub BatchOf<Quantity: Json> is Json
pub BatchOf<Quantity: Row> is Row

pub type Batch = BatchOf<Size>

// How many of this beam the batches have, either way up.
pub spec fn count(batches: [Batch], beam: Beam) -> Int {
  batches.sum(batch => if batch.beam.upright() == beam.upright() { batch.quantity } else { 0 })
}

// The same, for beams of this one's species and size whose grade is among the best `grades`.
spec fn count_best(batches: [Batch], beam: Beam, grades: Int) -> Int {
  (if grades >= 1 { count(batches, Beam { ..beam, grade: :a }) } else { 0 })
    + (if grades >= 2 { count(batches, Beam { ..beam, grade: :b }) } else { 0 })
    + (if grades >= 3 { count(batches, Beam { ..beam, grade: :c }) } else { 0 })
    + (if grades >= 4 { count(batches, Beam { ..beam, grade: :d }) } else { 0 })
}

// Orders for the best few grades can only be filled from stock of those grades. So however the
// stock is shared out, at least this many of the orders for the best `grades` go unfilled.
spec fn least_unfilled(ordered: [Batch], stock: [Batch], beam: Beam, grades: Int) -> Int {
  a = count_best(ordered, beam, min(grades, 1)) - count_best(stock, beam, min(grades, 1))
  b = count_best(ordered, beam, min(grades, 2)) - count_best(stock, beam, min(grades, 2))
  c = count_best(ordered, beam, min(grades, 3)) - count_best(stock, beam, min(grades, 3))
  d = count_best(ordered, beam, grades) - count_best(stock, beam, grades)
  max(0, max(max(a, b), max(c, d)))
}

// What the beam's own grade adds to that.
pub spec fn lacking(ordered: [Batch], stock: [Batch], beam: Beam) -> Int {
  least_unfilled(ordered, stock, beam, Int(beam.grade) + 1)
    - least_unfilled(ordered, stock, beam, Int(beam.grade))
}

// Returns one batch for each beam that's lacking, upright, in order of species and size.
pub fn needs_left(ordered: [Batch], stock: [Batch]) -> List<Batch> {
  claim every beam: Beam { count(result, beam) == lacking(ordered, stock, beam) }
  claim every batch in result { 0 < batch.quantity == lacking(ordered, stock, batch.beam) }

  (wanted, held) = (totals(ordered), totals(stock))
  var needs = List<Batch>()
  for beam, _ in wanted {
    invariant every other: Beam {
      count(needs, other)
        == if _rest.has(other.upright()) { 0 } else { lacking(ordered, stock, other) }
    }

    quantity = unfilled(wanted, held, beam)
    prove quantity == lacking(ordered, stock, beam)
    if quantity > 0 { needs.push(Batch { beam, quantity }) }
  }

  needs.sort_by(
    batch => (
      batch.beam.species[..],
      batch.beam.width_mm,
      batch.beam.height_mm,
      batch.beam.length_mm,
      Int(batch.beam.grade),
    )
  )
  needs
}

// Returns one batch for each beam, in the form and order of the needs.
pub fn summed(batches: [Batch]) -> List<Batch> {
  claim every beam: Beam { count(result, beam) == count(batches, beam) }

  prove every beam: Beam { lacking(batches, [], beam) == count(batches, beam) }
  needs_left(batches, [])
}

type Totals = Map<Beam, Size>

fn totals(batches: [Batch]) -> Totals {
  claim every beam: Beam { (result.get(beam.upright()) else 0) == count(batches, beam) }
  claim every beam, _ in result { beam == beam.upright() }

  var sums = Totals()
  for batch in batches {
    sums.get_or_insert(batch.beam.upright(), 0) += batch.quantity
  }

  sums
}

// Stock goes to the orders for its own grade first, and what's left over goes to the next one down.
fn unfilled(wanted: Totals, held: Totals, beam: Beam) -> Size {
  a = surplus(wanted, held, Beam { ..beam, grade: :a })
  b = surplus(wanted, held, Beam { ..beam, grade: :b }) + max(a, 0)
  c = surplus(wanted, held, Beam { ..beam, grade: :c }) + max(b, 0)
  d = surplus(wanted, held, Beam { ..beam, grade: :d }) + max(c, 0)
  max(0, -[a, b, c, d][Int(beam.grade)])
}

fn surplus(wanted: Totals, held: Totals, beam: Beam) -> Int {
  (held.get(beam) else 0) - (wanted.get(beam) else 0)
}

// The buyer is never sent for a beam that nobody ordered, or that's already in the yard.
pub proof fn stock_is_not_bought_again(ordered: [Batch], stock: [Batch], beam: Beam) {
  spec grades = Int(beam.grade) + 1
  claim 0 <= lacking(ordered, stock, beam) <= max(0, count(ordered, beam) - count(stock, beam))
  claim if count_best(stock, beam, grades) >= count_best(ordered, beam, grades) {
    lacking(ordered, stock, beam) == 0
  }
}

// No beam in stock is promised twice, or to an order for a better grade: the stock and the
// needs together are enough for the orders, at every level of grade.
pub proof fn no_order_is_left_unfilled(
  ordered: [Batch],
  stock: [Batch],
  needs: [Batch],
  beam: Beam,
  grades: Int,
) {
  require every other: Beam { count(needs, other) == lacking(ordered, stock, other) }
  claim count_best(stock, beam, grades) + count_best(needs, beam, grades)
    >= count_best(ordered, beam, grades)
}

// Taking more beams off the needs is the same as taking them off the orders with the stock.
pub proof fn more_beams_come_off_the_needs(
  ordered: [Batch],
  stock: [Batch],
  needs: [Batch],
  more: [Batch],
  beam: Beam,
) {
  require every other: Beam { count(needs, other) == lacking(ordered, stock, other) }
  claim lacking(needs, more, beam) == lacking(ordered, stock + more, beam)
}

// Each beam that's bought for a need lowers it by one, so the next purchase can't count it.
pub proof fn a_purchase_is_not_bought_again(
  ordered: [Batch],
  stock: [Batch],
  bought: [Batch],
  beam: Beam,
) {
  require every other: Beam { count(bought, other) <= lacking(ordered, stock, other) }
  claim lacking(ordered, stock + bought, beam)
    == lacking(ordered, stock, beam) - count(bought, beam)
}

// ## Filling an order from stock

// The beams are enough for the order, at its grades or better.
spec fn fills(beams: [Batch], ordered: [Batch]) -> Bool {
  every beam: Beam { lacking(ordered, beams, beam) == 0 }
}

// The customer gets the whole order and no more, and no count goes below zero. Better grades stand
// in for this one, or for worse ones, only once its stock has run out.
spec fn is_picked_well(picked: [Batch], ordered: [Batch], stock: [Batch], beam: Beam) -> Bool {
  better = Int(beam.grade)
  lacking(ordered, picked, beam) == 0
    and count_best(picked, beam, 4) == count_best(ordered, beam, 4)
    and count(picked, beam) <= count(stock, beam)
    and (count_best(picked, beam, better) == count_best(ordered, beam, better)
      or count(picked, beam) == count(stock, beam))
}

// Returns the beams in stock that go out for the order, in the form and order of the needs, or
// none if the stock can't fill it. Each is of the worst grade that will do.
pub fn pick(ordered: [Batch], stock: [Batch]) -> List<Batch>? {
  claim (result is not none) == fills(stock, ordered)
  claim if result is some(picked) {
    every beam: Beam { is_picked_well(picked, ordered, stock, beam) }
  }

  if not needs_left(ordered, stock).is_empty() { return none }

  picked = worst_first(ordered, stock)
  prove every beam: Beam { is_picked_well(picked, ordered, stock, beam) } by {
    picked_counts_fill_the_order(picked, ordered, stock, beam)
  }

  picked
}

spec fn count_to_pick(ordered: [Batch], stock: [Batch], beam: Beam) -> Int {
  min(count(stock, beam), count(ordered, beam) + lacking_in_worse_grades(ordered, stock, beam))
}

spec fn lacking_in_worse_grades(ordered: [Batch], stock: [Batch], beam: Beam) -> Int {
  grades = Int(beam.grade) + 1
  own = count_best(ordered, beam, grades) - count_best(stock, beam, grades)
  b = count_best(ordered, beam, grades + 1) - count_best(stock, beam, grades + 1)
  c = count_best(ordered, beam, grades + 2) - count_best(stock, beam, grades + 2)
  d = count_best(ordered, beam, grades + 3) - count_best(stock, beam, grades + 3)
  max(max(own, b), max(c, d)) - own
}

proof fn picked_counts_fill_the_order(
  picked: [Batch],
  ordered: [Batch],
  stock: [Batch],
  beam: Beam,
) {
  require fills(stock, ordered)
  require every other: Beam { count(picked, other) == count_to_pick(ordered, stock, other) }
  claim is_picked_well(picked, ordered, stock, beam)

  prove lacking(ordered, stock, Beam { ..beam, grade: :a }) == 0
  prove lacking(ordered, stock, Beam { ..beam, grade: :b }) == 0
  prove lacking(ordered, stock, Beam { ..beam, grade: :c }) == 0
  prove lacking(ordered, stock, Beam { ..beam, grade: :d }) == 0
}

fn worst_first(ordered: [Batch], stock: [Batch]) -> List<Batch> {
  claim every beam: Beam { count(result, beam) == count_to_pick(ordered, stock, beam) }

  (wanted, held) = (totals(ordered), totals(stock))
  var picked = List<Batch>()
  for beam, in_stock in held {
    invariant every other: Beam {
      count(picked, other)
        == if _rest.has(other.upright()) { 0 } else { count_to_pick(ordered, stock, other) }
    }

    on_order = wanted.get(beam) else 0
    quantity = min(in_stock, on_order + unfilled_by_worse_grades(wanted, held, beam))
    prove quantity == count_to_pick(ordered, stock, beam)
    picked.push(Batch { beam, quantity })
  }

  summed(picked)
}

fn unfilled_by_worse_grades(wanted: Totals, held: Totals, beam: Beam) -> Size {
  past_d = max(0, -surplus(wanted, held, Beam { ..beam, grade: :d }))
  past_c = max(0, past_d - surplus(wanted, held, Beam { ..beam, grade: :c }))
  past_b = max(0, past_c - surplus(wanted, held, Beam { ..beam, grade: :b }))
  [past_b, past_c, past_d, 0][Int(beam.grade)]
}

// ## Sparing the other orders

// Whether more beams would be lacking once `taken` has gone out for the order. `held` is the stock
// and the beams on the way, before that.
pub fn adds_to_needs(
  ordered: [Batch],
  taken: [Batch],
  other_orders: [Batch],
  held: [Batch],
) -> Bool {
  before = needs_left(other_orders + ordered, held)
  after = needs_left(other_orders + taken, held)
  after.sum(batch => batch.quantity) > before.sum(batch => batch.quantity)
}

// So `after` is what's lacking once the order is closed and its beams have left the stock. If it
// takes just the grades that it ordered, that's what was lacking before.
pub proof fn taking_is_like_ordering(
  taken: [Batch],
  other_orders: [Batch],
  held: [Batch],
  left: [Batch],
  beam: Beam,
) {
  require every other: Beam {
    count(left, other) == count(held, other) - count(taken, other)
  }

  claim lacking(other_orders, left, beam) == lacking(other_orders + taken, held, beam)
}
