// Why `best_row` finds the most. Until a row that's worth the most has been recorded, the list has
// one that could still be completed to that.
part of knapsack

spec fn can_reach(rows: [Row], goal: Int, items: [Item], at: Int, offered: Int) -> Bool {
  any row in rows {
    row.worth + most_gain(items, at, offered, row.length) >= goal
  }
}

// Each step is worth its item and the step before it.
spec fn add_up(steps: [Step], items: [Item]) -> Bool {
  steps.size > 0 and steps[0].worth == 0 and every at in 1..steps.size {
    step = steps[at]
    step.previous < at
      and step.item < items.size
      and items[step.item].count > 0
      and step.worth == steps[step.previous].worth + items[step.item].worth
  }
}

// Each row can be read back, and none is worth more than the best.
spec fn is_recorded(rows: [Row], steps: [Step], best: Size, items: [Item]) -> Bool {
  add_up(steps, items) and best < steps.size and every row in rows {
    row.step < steps.size and row.worth == steps[row.step].worth <= steps[best].worth
  }
}

// One of the rows is no longer than this, and worth no less.
spec fn is_matched(rows: [Row], length: Int, worth: Int) -> Bool {
  any row in rows { row.length <= length and row.worth >= worth }
}

spec fn are_extended(rows: [Row], merged: [Row], item: Item) -> Bool {
  every row in rows {
    if row.length + item.length <= item.reach {
      is_matched(merged, row.length + item.length, row.worth + item.worth)
    }
  }
}

proof fn shorter_gains_no_less(items: [Item], at: Int, offered: Int, shorter: Int, longer: Int) {
  require shorter <= longer
  decreases (
    items.size - at,
    if 0 <= at < items.size { max(items[at].count - offered, 0) } else { 0 },
  )
  claim most_gain(items, at, offered, shorter) >= most_gain(items, at, offered, longer)

  if 0 <= at < items.size {
    item = items[at]
    if offered >= item.count {
      shorter_gains_no_less(items, at + 1, 0, shorter, longer)
    } else {
      shorter_gains_no_less(items, at, offered + 1, shorter, longer)
      shorter_gains_no_less(items, at, offered + 1, shorter + item.length, longer + item.length)
    }
  }
}

proof fn match_reaches_as_far(
  rows: [Row],
  length: Int,
  worth: Int,
  goal: Int,
  items: [Item],
  at: Int,
  offered: Int,
) {
  claim if is_matched(rows, length, worth)
      and worth + most_gain(items, at, offered, length) >= goal {
    can_reach(rows, goal, items, at, offered)
  }

  if rows.first_where(row => row.length <= length and row.worth >= worth) is some(row) {
    shorter_gains_no_less(items, at, offered, row.length, length)
  }
}

proof fn offer_loses_nothing(
  rows: [Row],
  merged: [Row],
  goal: Int,
  items: [Item],
  at: Int,
  offered: Int,
) {
  require 0 <= at < items.size, offered < items[at].count
  require every row in rows { is_matched(merged, row.length, row.worth) }
  require are_extended(rows, merged, items[at])
  claim if can_reach(rows, goal, items, at, offered) {
    can_reach(merged, goal, items, at, offered + 1)
  }

  item = items[at]
  if rows.first_where(row => row.worth + most_gain(items, at, offered, row.length) >= goal)
      is some(row) {
    match_reaches_as_far(merged, row.length, row.worth, goal, items, at, offered + 1)
    match_reaches_as_far(
      merged,
      row.length + item.length,
      row.worth + item.worth,
      goal,
      items,
      at,
      offered + 1,
    )
  }
}

// If one more of an item changes nothing, then nor do the rest of them.
proof fn more_are_no_use(rows: [Row], goal: Int, items: [Item], at: Int, offered: Int) {
  require 0 <= at < items.size, offered <= items[at].count, are_extended(rows, rows, items[at])
  decreases items[at].count - offered
  claim if can_reach(rows, goal, items, at, offered) { can_reach(rows, goal, items, at + 1, 0) }

  if offered < items[at].count {
    offer_loses_nothing(rows, rows, goal, items, at, offered)
    more_are_no_use(rows, goal, items, at, offered + 1)
  }
}

spec fn ceiling_gain(ceiling: Ceiling, item: Item, length: Int) -> Int {
  ceiling.rate * max(item.reach - length, 0) + ceiling.beyond
}

// The ceiling before this one allows for all that this one does.
spec fn follows_on(ceilings: [Ceiling], items: [Item], at: Int) -> Bool {
  if 1 <= at < items.size == ceilings.size {
    ceilings[at - 1].rate >= ceilings[at].rate
      and ceilings[at - 1].beyond >= ceiling_gain(ceilings[at], items[at], items[at - 1].reach)
  } else {
    true
  }
}

spec fn are_ceilings(ceilings: [Ceiling], items: [Item]) -> Bool {
  ceilings.size == items.size and is_by_reach(items) and every at, item in items {
    ceilings[at].rate * item.length >= fineness * item.worth and follows_on(ceilings, items, at)
  }
}

proof fn gain_is_under_ceiling(
  ceilings: [Ceiling],
  items: [Item],
  at: Int,
  offered: Int,
  length: Int,
) {
  require are_ceilings(ceilings, items), 0 <= at < items.size
  decreases (items.size - at, max(items[at].count - offered, 0))
  claim fineness * most_gain(items, at, offered, length)
    <= ceiling_gain(ceilings[at], items[at], length)

  item = items[at]
  if offered < item.count {
    gain_is_under_ceiling(ceilings, items, at, offered + 1, length)
    gain_is_under_ceiling(ceilings, items, at, offered + 1, length + item.length)
  } else if at + 1 < items.size {
    gain_is_under_ceiling(ceilings, items, at + 1, 0, length)
  }
}

proof fn gains_are_under_ceiling(
  rows: [Row],
  ceilings: [Ceiling],
  items: [Item],
  at: Int,
  offered: Int,
) {
  require are_ceilings(ceilings, items), 0 <= at < items.size
  claim every row in rows {
    fineness * most_gain(items, at, offered, row.length)
      <= ceiling_gain(ceilings[at], items[at], row.length)
  } by {
    gain_is_under_ceiling(ceilings, items, at, offered, row.length)
  }
}

// A row either does without the items that lose `slack` or more, or is that far under its ceiling.
proof fn lossy_items_gain_little(
  items: [Item],
  hopeful: [Item],
  ceilings: [Ceiling],
  slack: Int,
  at: Int,
  offered: Int,
  length: Int,
) {
  require are_ceilings(ceilings, items), hopeful.size == items.size, 0 <= at < items.size
  require offered >= 0,
    every each, item in items {
      hopeful[each] == item
        or (hopeful[each].count == 0
          and ceilings[each].rate * item.length - fineness * item.worth >= slack)
    }

  decreases (items.size - at, max(items[at].count - offered, 0))
  claim most_gain(items, at, offered, length) <= most_gain(hopeful, at, offered, length)
    or fineness * most_gain(items, at, offered, length)
      <= ceiling_gain(ceilings[at], items[at], length) - slack

  item = items[at]
  if offered < item.count {
    lossy_items_gain_little(items, hopeful, ceilings, slack, at, offered + 1, length)
    lossy_items_gain_little(items, hopeful, ceilings, slack, at, offered + 1, length + item.length)
    gain_is_under_ceiling(ceilings, items, at, offered + 1, length + item.length)
    prove if length + item.length <= item.reach {
      ceiling_gain(ceilings[at], item, length)
        == ceiling_gain(ceilings[at], item, length + item.length) + ceilings[at].rate * item.length
    }
  } else if at + 1 < items.size {
    lossy_items_gain_little(items, hopeful, ceilings, slack, at + 1, 0, length)
    prove ceiling_gain(ceilings[at + 1], items[at + 1], length)
      <= ceiling_gain(ceilings[at], item, length)
  }
}

// `most_gain` allows for taking any number of an item that's in reach.
pub proof fn taking_some(items: [Item], at: Int, offered: Int, taken: Int, length: Int) {
  require 0 <= at < items.size, 0 <= taken <= items[at].count - offered
  require length + taken * items[at].length <= items[at].reach
  decreases items[at].count - offered
  claim most_gain(items, at, offered, length)
    >= taken * items[at].worth + most_gain(items, at + 1, 0, length + taken * items[at].length)

  if taken > 0 {
    taking_some(items, at, offered + 1, taken - 1, length + items[at].length)
  } else if offered < items[at].count {
    taking_some(items, at, offered + 1, 0, length)
  }
}
