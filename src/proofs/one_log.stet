// Why `saw` finds the most. A rival's beams, taken in order of their reach, are a row that the
// knapsack could have chosen: those up to any one of them all end within that one's reach.
part of one_log

spec fn times_named(items: [Item], name: Int) -> Int { items.count(item => item.name == name) }

spec fn is_item_for(item: Item, log: Sawlog, needs: [Batch], left: [Size], allowance: Int) -> Bool {
  item.name < needs.size == left.size
    and item.length == allowance + needs[item.name].beam.length_mm
    and item.worth == needs[item.name].beam.volume()
    and item.count == min(left[item.name], item.reach / item.length)
    and timber.is_past_reach(log, needs[item.name].beam, item.reach + 1)
}

// There's one item for each need that the log could help with.
spec fn are_items_for(
  items: [Item],
  log: Sawlog,
  needs: [Batch],
  left: [Size],
  allowance: Int,
) -> Bool {
  left.size == needs.size
    and (every item in items { is_item_for(item, log, needs, left, allowance) })
    and (every name: Int { times_named(items, name) <= 1 })
    and every need, batch in needs {
      if left[need] > 0 and layout.fits_alone(log, batch.beam, allowance) {
        times_named(items, need) == 1
      }
    }
}

spec fn taken(cuts: [Cut], item: Item) -> Int { cuts.count(cut => cut.need == item.name) }

// The length and the volume of the cuts that these items stand for.
spec fn length_taken(cuts: [Cut], items: [Item], allowance: Int) -> Int {
  cuts.sum(cut => if times_named(items, cut.need) > 0 {
    allowance + cut.end_mm - cut.start_mm
  } else {
    0
  })
}

spec fn volume_taken(cuts: [Cut], items: [Item], needs: [Batch]) -> Int {
  cuts.sum(cut => if times_named(items, cut.need) > 0 and cut.need < needs.size {
    needs[cut.need].beam.volume()
  } else {
    0
  })
}

proof fn one_more_item(
  cuts: [Cut],
  items: [Item],
  at: Int,
  log: Sawlog,
  needs: [Batch],
  left: [Size],
  allowance: Allowance,
) {
  require 0 <= at < items.size, times_named(items[..at], items[at].name) == 0
  require is_item_for(items[at], log, needs, left, allowance),
    layout.fits_somehow(cuts, log, needs, allowance)
  claim length_taken(cuts, items[..at + 1], allowance)
    == length_taken(cuts, items[..at], allowance) + taken(cuts, items[at]) * items[at].length
  claim volume_taken(cuts, items[..at + 1], needs)
    == volume_taken(cuts, items[..at], needs) + taken(cuts, items[at]) * items[at].worth

  if cuts.last() is some(last) {
    one_more_item(cuts[..cuts.size - 1], items, at, log, needs, left, allowance)
  }
}

proof fn taken_within_reach(
  cuts: [Cut],
  items: [Item],
  reach: Size,
  log: Sawlog,
  needs: [Batch],
  left: [Size],
  allowance: Allowance,
) {
  require layout.fits_somehow(cuts, log, needs, allowance)
  require every item in items {
    item.reach <= reach and is_item_for(item, log, needs, left, allowance)
  }

  claim 0 <= length_taken(cuts, items, allowance) <= min(reach, cuts.last()?.end_mm else 0)

  if cuts.last() is some(last) {
    taken_within_reach(cuts[..cuts.size - 1], items, reach, log, needs, left, allowance)
  }
}

proof fn rival_is_followed(
  cuts: [Cut],
  items: [Item],
  done: Int,
  log: Sawlog,
  needs: [Batch],
  left: [Size],
  allowance: Allowance,
) {
  require 0 <= done <= items.size, is_way_to_saw(cuts, log, needs, left, allowance)
  require knapsack.is_by_reach(items), are_items_for(items, log, needs, left, allowance)
  decreases done
  claim length_taken(cuts, items[..done], allowance) >= 0
  claim volume_taken(cuts, items[..done], needs)
      + knapsack.most_gain(items, done, 0, length_taken(cuts, items[..done], allowance))
    <= knapsack.most_gain(items, 0, 0, 0)

  if done > 0 {
    (at, item) = (done - 1, items[done - 1])
    rival_is_followed(cuts, items, at, log, needs, left, allowance)
    one_more_item(cuts, items, at, log, needs, left, allowance)
    taken_within_reach(cuts, items[..done], item.reach, log, needs, left, allowance)

    // So cutting the item's count down to what's in reach lost nothing.
    prove taken(cuts, item) <= item.count
    knapsack.taking_some(
      items,
      at,
      0,
      taken(cuts, item),
      length_taken(cuts, items[..at], allowance),
    )
  }
}

proof fn rivals_are_rows(
  items: [Item],
  log: Sawlog,
  needs: [Batch],
  left: [Size],
  allowance: Allowance,
) {
  require knapsack.is_by_reach(items), are_items_for(items, log, needs, left, allowance)
  claim every rival: List<Cut> {
    if is_way_to_saw(rival, log, needs, left, allowance) {
      volume_in_log(rival, needs) <= knapsack.most_gain(items, 0, 0, 0)
    }
  } by {
    prove every cut in rival { times_named(items, cut.need) > 0 } by {
      beam = needs[cut.need].beam
      timber.fits_all_along(log, beam, cut.end_mm, allowance + beam.length_mm)
      prove rival.count(each => each.need == cut.need) > 0
    }

    rival_is_followed(rival, items, items.size, log, needs, left, allowance)
  }
}
