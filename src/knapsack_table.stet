// Finds the best row from a table, which has the most that a row of each exact length is worth. It
// rules out few rows, so it's slower than most searches, but near ties cost it little.
part of knapsack

// How many rows a search may visit before the table takes over. That's a small part of the table's
// time, and enough for nearly any ordinary log.
fn table_effort(items: [Item]) -> Int { 2_000 + items.sum(item => item.reach) / 256 }

// No row has that length.
const unreached = -1

type Worth = Int where unreached <= it <= Size.max_items()

fn best_by_table(items: [Item], ceilings: [Ceiling]) -> List<Item> {
  proved require are_ceilings(ceilings, items), not items.is_empty()
  claim worth_of(result) >= most_gain(items, 0, 0, 0)
  claim every item in result { items.has(item) }

  spec most = most_gain(items, 0, 0, 0)
  var worths = List.filled(items[items.size - 1].reach + 1, Worth(unreached))
  var counts = List<List<u8>>(), best: Size = 0
  worths[0] = 0

  // No row that's shorter than this could beat the best, even at its ceiling.
  var from: Size = 0
  for at, item in items {
    invariant counts.size == at and can_be_read_back(worths, counts, items)
    invariant is_best(worths, best)

    // So once every item has been offered, the best is worth the most.
    invariant most <= worths[best] or can_be_completed(worths, from, items, at, 0)

    while from < worths.size {
      invariant most <= worths[best] or can_be_completed(worths, from, items, at, 0)

      proof gain_is_under_ceiling(ceilings, items, at, 0, from)
      is_hopeful = worths[from] != unreached
        and worths[from] + ceilings[at].gain(item, from) / fineness > worths[best]
      if is_hopeful { break }
      from += 1
    }

    counts.push(add_to_table(edit worths, edit best, from, items, at))
  }

  row_of_length(best, counts, items)
}

// Offers `items[at]` to the rows that are at least `from` long. Returns how many of it the row of
// each length now ends with. Past the end of that list, it's zero.
fn add_to_table(
  edit worths: [Worth],
  edit best: Size,
  from: Size,
  items: [Item],
  at: Size,
) -> List<u8> {
  proved require at < items.size, items[at].reach < worths.size, is_best(worths, best)
  claim is_best(worths, best) and worths[best] >= (old worths)[old best]
  claim is_built_on(old worths, worths, result, items[at])
  claim if can_be_completed(old worths, from, items, at, 0) {
    can_be_completed(worths, from, items, at + 1, 0)
  }

  spec is_hopeful = can_be_completed(worths, from, items, at, 0)
  item = items[at]
  var counts = List<u8>(), fresh = worth_extending(worths, from, item)
  for offered in 0..item.count {
    invariant if is_hopeful { can_be_completed(worths, from, items, at, offered) }
    invariant is_built_on(old worths, worths, counts, item) and are_reached(fresh, worths)
    invariant every each in from..worths.size {
      is_extended(worths, worths, each, item) or fresh.has(each)
    }

    spec before = worths

    // One more is only of use after a row that the last one made. The longest goes first, so that
    // no row gets two in one pass.
    var made = List<Size>()
    for done, length in fresh {
      invariant is_built_on(old worths, worths, counts, item)
      invariant every each in fresh[..done] { is_extended(before, worths, each, item) }
      invariant every each in 0..worths.size {
        worths[each] == before[each] or (worths[each] > before[each] and made.has(each))
      }

      (longer, worth) = (length + item.length, worths[length] + item.worth)
      if longer > item.reach or worth <= worths[longer] { continue }

      if worth > worths[best] { best = longer }
      worths[longer] = worth
      counts.grow_to(longer + 1, 0)
      counts[longer] = counts[length] + 1
      made.push(longer)
    }

    proof pass_loses_nothing(before, worths, from, items, at, offered)
    fresh = made
  }

  counts
}

// The lengths after which the item would make a better row than the table has, longest first.
// There are few, so it looks at a block at a time.
simd fn worth_extending(worths: [Worth], from: Size, item: Item) -> List<Size> {
  proved require item.reach < worths.size
  claim are_reached(result, worths)
  claim every each in from..worths.size {
    is_extended(worths, worths, each, item) or result.has(each)
  }

  var found = List<Size>(), end = item.reach - item.length + 1
  while end > from {
    start = max(end - 128, from)
    (shorter, longer) = (worths[start..end], worths[start + item.length..end + item.length])
    var gains = 0
    for at in 0..shorter.size {
      invariant gains > 0
        or every each in start..start + at { is_extended(worths, worths, each, item) }

      gains += Int(is_gain(shorter[at], longer[at], item))
    }

    if gains > 0 {
      for at in reverse 0..shorter.size {
        invariant every each in start + at..worths.size {
          is_extended(worths, worths, each, item) or found.has(each)
        }

        if is_gain(shorter[at], longer[at], item) { found.push(start + at) }
      }
    }

    end = start
  }

  found
}

fn is_gain(shorter: Worth, longer: Worth, item: Item) -> Bool {
  (shorter != unreached) & (shorter + item.worth > longer)
}

fn row_of_length(whole: Size, counts: [List<u8>], items: [Item]) -> List<Item> {
  proved require counts.size == items.size
  claim worth_of(result) == worth_read_back(counts, items, whole)
  claim every item in result { items.has(item) }

  var row = List<Item>(), length: Int = whole
  for at, item in reverse items {
    invariant worth_of(row) + worth_read_back(counts[..at], items, length)
      == worth_read_back(counts, items, whole)

    count = Int(counts[at].get(length) else 0)
    row.grow_by(count, item)
    length -= count * item.length
  }

  row.reverse()
  row
}
