// Saws one log for the most volume that it can give.
//
// A beam fits anywhere from the large end up to some point, which is its reach. That makes this a
// knapsack.
import ./demand { Batch }
import ./knapsack { Item }
import ./layout { Allowance, Cut }
import ./timber { Beam, Sawlog }

part proofs/one_log

pub spec fn volume_in_log(cuts: [Cut], needs: [Batch]) -> Int {
  cuts.sum(cut => if cut.need < needs.size { needs[cut.need].beam.volume() } else { 0 })
}

// Any way to saw the log that takes at most `left[need]` of each need.
pub spec fn is_way_to_saw(
  cuts: [Cut],
  log: Sawlog,
  needs: [Batch],
  left: [Size],
  allowance: Int,
) -> Bool {
  layout.fits_somehow(cuts, log, needs, allowance)
    and every need, most in left { cuts.count(cut => cut.need == need) <= most }
}

pub fn saw(log: Sawlog, needs: [Batch], left: [Size], allowance: Allowance) -> List<Cut> {
  require left.size == needs.size
  claim layout.can_be_sawn(result, log, needs, allowance)
  claim every rival: List<Cut> {
    if is_way_to_saw(rival, log, needs, left, allowance) {
      volume_in_log(rival, needs) <= volume_in_log(result, needs)
    }
  }

  items = items_for(log, needs, left, allowance)
  row = knapsack.best_row(items)
  cuts = layout.lay_out(row.map(item => item.name), log, needs, allowance)
  proof rivals_are_rows(items, log, needs, left, allowance)
  prove volume_in_log(cuts, needs) == knapsack.worth_of(row)
  cuts
}

// This is over any item's rate, which is at most the area of the largest section.
const over_any_rate = knapsack.fineness * 2_000 * 2_000 + 1

fn items_for(log: Sawlog, needs: [Batch], left: [Size], allowance: Allowance) -> List<Item> {
  require left.size == needs.size
  claim knapsack.is_by_reach(result) and are_items_for(result, log, needs, left, allowance)

  var items = List<Item>()
  for need, batch in needs {
    invariant every item in items {
      item.name < need and is_item_for(item, log, needs, left, allowance)
    }

    invariant every name: Int { times_named(items, name) <= 1 }
    invariant every done in 0..need {
      if left[done] > 0 and layout.fits_alone(log, needs[done].beam, allowance) {
        times_named(items, done) == 1
      }
    }

    if left[need] == 0 or not layout.could_give(log, batch.beam, allowance) { continue }
    (length, reach) = (allowance + batch.beam.length_mm, log.reach(batch.beam))
    prove times_named(items, need) == 0
    items.push(Item {
      name: need,
      length,
      reach,
      worth: batch.beam.volume(),
      count: min(left[need], reach / length),
    })
  }

  // Of those with the same reach, the best for their length go first, which prunes the most.
  items.sort_by_int(item => item.reach * over_any_rate - min(item.rate(), over_any_rate - 1))
  items
}
