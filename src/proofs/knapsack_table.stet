// Why `best_by_table` finds the most. Until its best row is worth that, the table has a row that
// could be completed to it. Each of its rows can be read back from the counts.
part of knapsack

spec fn can_be_completed(worths: [Worth], from: Int, items: [Item], at: Int, offered: Int) -> Bool {
  any length in from..worths.size { leads_to_most(worths, length, items, at, offered) }
}

spec fn leads_to_most(worths: [Worth], length: Int, items: [Item], at: Int, offered: Int) -> Bool {
  is_reached(worths, length)
    and worths[length] + most_gain(items, at, offered, length) >= most_gain(items, 0, 0, 0)
}

spec fn is_reached(worths: [Worth], length: Int) -> Bool {
  0 <= length < worths.size and worths[length] != unreached
}

spec fn is_best(worths: [Worth], best: Int) -> Bool {
  is_reached(worths, best) and every worth in worths { worth <= worths[best] }
}

spec fn are_reached(lengths: [Size], worths: [Worth]) -> Bool {
  every length in lengths { is_reached(worths, length) }
}

// One more of the item, after the row that had this length before, wouldn't better the table.
spec fn is_extended(before: [Worth], worths: [Worth], length: Int, item: Item) -> Bool {
  longer = length + item.length
  not is_reached(before, length)
    or longer > item.reach
    or (longer < worths.size and worths[longer] >= before[length] + item.worth)
}

proof fn pass_loses_nothing(
  before: [Worth],
  worths: [Worth],
  from: Size,
  items: [Item],
  at: Int,
  offered: Int,
) {
  require 0 <= at < items.size, offered < items[at].count, worths.size == before.size
  require every each in from..worths.size {
    worths[each] >= before[each] and is_extended(before, worths, each, items[at])
  }

  claim if can_be_completed(before, from, items, at, offered) {
    can_be_completed(worths, from, items, at, offered + 1)
  }
}

// Each row is one that the table had before, followed by its count of the item.
spec fn is_built_on(before: [Worth], worths: [Worth], counts: [u8], item: Item) -> Bool {
  every length, worth in worths {
    count = Int(counts.get(length) else 0)
    shorter = length - count * item.length
    worth == unreached
      or (is_reached(before, shorter) and worth == before[shorter] + count * item.worth)
  }
}

spec fn worth_read_back(counts: [List<u8>], items: [Item], length: Int) -> Int {
  last = counts.size - 1
  if last < 0 or last >= items.size { return 0 }
  count = Int(counts[last].get(length) else 0)
  count * items[last].worth
    + worth_read_back(counts[..last], items, length - count * items[last].length)
}

spec fn can_be_read_back(worths: [Worth], counts: [List<u8>], items: [Item]) -> Bool {
  every length, worth in worths {
    worth == unreached or worth == worth_read_back(counts, items, length)
  }
}
