// Why `best_by_table` finds the most. Until its best row is worth that, the table has a row that
// could be completed to it. Each of its rows can be read back from the passes.
part of knapsack

spec fn can_be_completed(worths: [Worth], from: Int, items: [Item], at: Int, offered: Int) -> Bool {
  any length in from..worths.size { leads_to_most(worths, length, items, at, offered) }
}

spec fn leads_to_most(worths: [Worth], length: Int, items: [Item], at: Int, offered: Int) -> Bool {
  is_reached(worths, length)
    and worths[length] + most_gain(items, at, offered, length) >= most_gain(items, 0, 0, 0)
}

spec fn is_reached(worths: [Worth], length: Int) -> Bool {
  0 <= length < worths.size and worths[length] != unreached
}

spec fn is_best(worths: [Worth], best: Int) -> Bool {
  is_reached(worths, best) and every worth in worths { worth <= worths[best] }
}

spec fn are_reached(lengths: [Size], worths: [Worth]) -> Bool {
  every length in lengths { is_reached(worths, length) }
}

// One more of the item, after the row that had this length before, wouldn't better the table.
spec fn is_extended(before: [Worth], worths: [Worth], length: Int, item: Item) -> Bool {
  longer = length + item.length
  not is_reached(before, length)
    or longer > item.reach
    or (longer < worths.size and worths[longer] >= before[length] + item.worth)
}

proof fn pass_loses_nothing(
  before: [Worth],
  worths: [Worth],
  from: Size,
  items: [Item],
  at: Int,
  offered: Int,
) {
  require 0 <= at < items.size, offered < items[at].count, worths.size == before.size
  require every each in from..worths.size {
    worths[each] >= before[each] and is_extended(before, worths, each, items[at])
  }

  claim if can_be_completed(before, from, items, at, offered) {
    can_be_completed(worths, from, items, at, offered + 1)
  }
}

spec fn is_longest_first(lengths: [Size]) -> Bool {
  every later in 0..lengths.size {
    every earlier in 0..later { lengths[earlier] > lengths[later] }
  }
}

// These are the lengths from `from` up to `to` that the item would better, shortest first.
spec fn has_gains(found: [Size], worths: [Worth], from: Int, to: Int, item: Item) -> Bool {
  are_reached(found, worths)
    and (every each in found { each < to })
    and (every later in 0..found.size {
      every earlier in 0..later { found[earlier] < found[later] }
    })
    and every each in from..to { is_extended(worths, worths, each, item) or found.has(each) }
}

// Each row that was made is better, and is one that the table had before, followed by the item. The
// others are as they were.
spec fn is_built_on(before: [Worth], worths: [Worth], made: [Size], item: Item) -> Bool {
  worths.size == before.size and every length, worth in worths {
    if made.has(length) {
      shorter = length - item.length
      is_reached(before, shorter) and before[length] < worth == before[shorter] + item.worth
    } else {
      worth == before[length]
    }
  }
}

spec fn are_passes_of(passes: [Pass], items: [Item]) -> Bool {
  every pass in passes { pass.item.count > 0 and items.has(pass.item) }
}

spec fn worth_read_back(passes: [Pass], length: Int) -> Int {
  last = passes.last() else return 0
  earlier = passes[..passes.size - 1]
  if not last.made.any(each => each == length) { return worth_read_back(earlier, length) }
  last.item.worth + worth_read_back(earlier, length - last.item.length)
}

spec fn can_be_read_back(worths: [Worth], passes: [Pass]) -> Bool {
  every length, worth in worths {
    worth == unreached or worth == worth_read_back(passes, length)
  }
}
