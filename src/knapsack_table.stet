// Finds the best row from a table, which has the most that a row of each exact length is worth. It
// rules out few rows, so it's slower than most searches, but near ties cost it little.
part of knapsack

// Offering an item to this many rows takes about as long as offering it to the table.
fn rows_worth_a_table(last: Item) -> Size { 16 + last.reach / 64 }

// No row has that length.
const unreached = -1

type Worth = Int where unreached <= it <= Size.max_items()

// One more of an item, put on the end of some rows. `made` has the lengths of those that it
// bettered.
type Pass { item: Item, made: List<u16> }

// Finds the best row, if that's worth more than `bar`.
fn best_by_table(bar: Size, items: [Item], ceilings: [Ceiling]) -> Outcome {
  proved require are_ceilings(ceilings, items), not items.is_empty()
  claim is_right(result, bar, items) and result is not :too_many_rows

  spec most = most_gain(items, 0, 0, 0)
  var worths = List.filled(items[items.size - 1].reach + 1, Worth(unreached))
  var passes = List<Pass>(), best: Size = 0
  worths[0] = 0

  // No row that's shorter than this could beat the bar and the best, even at its ceiling.
  var from: Size = 0
  for at, item in items {
    // So once every item has been offered, the best is worth the most, or nothing clears the bar.
    invariant most <= max(bar, worths[best]) or can_be_completed(worths, from, items, at, 0)

    if item.count == 0 { continue }

    while from < worths.size {
      invariant most <= max(bar, worths[best]) or can_be_completed(worths, from, items, at, 0)

      proof gain_is_under_ceiling(ceilings, items, at, 0, from)
      is_hopeful = worths[from] != unreached
        and worths[from] + ceilings[at].gain(item, from) / fineness > max(bar, worths[best])
      if is_hopeful { break }
      from += 1
    }

    add_to_table(edit worths, edit best, edit passes, from, items, at)
  }

  if worths[best] > bar { :found(row_of_length(best, passes)) } else { :under_bar }
}

// Offers `items[at]` to the rows that are at least `from` long.
fn add_to_table(
  edit worths: [Worth],
  edit best: Size,
  edit passes: List<Pass>,
  from: Size,
  items: [Item],
  at: Size,
) {
  proved require at < items.size, items[at].reach < worths.size, is_best(worths, best)
  proved require can_be_read_back(worths, passes), are_passes_of(passes, items)
  claim is_best(worths, best) and worths[best] >= (old worths)[old best]
  claim can_be_read_back(worths, passes) and are_passes_of(passes, items)
  claim if can_be_completed(old worths, from, items, at, 0) {
    can_be_completed(worths, from, items, at + 1, 0)
  }

  spec is_hopeful = can_be_completed(worths, from, items, at, 0)
  item = items[at]
  var fresh = worth_extending(worths, from, item)
  for offered in 0..item.count {
    invariant if is_hopeful { can_be_completed(worths, from, items, at, offered) }
    invariant every each in from..worths.size {
      is_extended(worths, worths, each, item) or fresh.has(each)
    }

    // One more is only of use after a row that the last one made.
    spec before = worths
    fresh = extend(edit worths, edit best, fresh, item)
    proof pass_loses_nothing(before, worths, from, items, at, offered)
    if not fresh.is_empty() {
      passes.push(Pass { item, made: fresh.map(length => u16(length)) })
    }
  }
}

// Puts the item after each of these rows, and returns the lengths that it bettered. The longest
// goes first, so that no row gets two.
fn extend(edit worths: [Worth], edit best: Size, lengths: [Size], item: Item) -> List<Size> {
  proved require item.reach < worths.size, is_best(worths, best)
  proved require are_reached(lengths, worths), is_longest_first(lengths)
  claim is_best(worths, best) and worths[best] >= (old worths)[old best]
  claim are_reached(result, worths) and is_longest_first(result)
  claim is_built_on(old worths, worths, result, item)
  claim every each in lengths { is_extended(old worths, worths, each, item) }

  var made = List<Size>()
  made.reserve(lengths.size)
  for done, length in lengths {
    invariant every each in made {
      every later in lengths[done..] { each > later + item.length }
    }

    (longer, worth) = (length + item.length, worths[length] + item.worth)
    if longer > item.reach or worth <= worths[longer] { continue }

    if worth > worths[best] { best = longer }
    worths[longer] = worth
    made.push(longer)
  }

  made
}

// The lengths after which the item would make a better row than the table has, longest first.
// There are few, so it looks at a block at a time.
simd fn worth_extending(worths: [Worth], from: Size, item: Item) -> List<Size> {
  proved require item.reach < worths.size
  claim are_reached(result, worths) and is_longest_first(result)
  claim every each in from..worths.size {
    is_extended(worths, worths, each, item) or result.has(each)
  }

  end = item.reach - item.length + 1
  var found = List<Size>(), start: Size = from
  while start + 64 <= end {
    invariant start >= from and has_gains(found, worths, from, start, item)

    (shorter, longer) = (worths[start..start + 64], worths[start + item.length..][..64])
    var gains = masks.bitmask_x64(k => is_gain(shorter[k], longer[k], item))
    spec var next = 0
    while gains != 0 {
      invariant 0 <= next <= 64 and has_gains(found, worths, from, start + next, item)
      invariant every k in 0..64 {
        has_bit(gains, k) == (k >= next and is_gain(shorter[k], longer[k], item))
      }

      spec next = masks.first_set_bit(gains) + 1
      found.push(start + masks.first_set_bit(gains))
      gains = masks.clear_first_set_bit(gains)
    }

    start += 64
  }

  while start < end {
    invariant start >= from and has_gains(found, worths, from, start, item)

    if is_gain(worths[start], worths[start + item.length], item) { found.push(start) }
    start += 1
  }

  found.reverse()
  found
}

fn is_gain(shorter: Worth, longer: Worth, item: Item) -> Bool {
  (shorter != unreached) & (shorter + item.worth > longer)
}

fn row_of_length(whole: Size, passes: [Pass]) -> List<Item> {
  claim worth_of(result) == worth_read_back(passes, whole)
  claim every item in result {
    any pass in passes { pass.item == item }
  }

  var row = List<Item>(), length: Int = whole
  for at, pass in reverse passes {
    invariant worth_of(row) + worth_read_back(passes[..at], length)
      == worth_read_back(passes, whole)

    if pass.made.any(each => each == length) {
      row.push(pass.item)
      length -= pass.item.length
    }
  }

  row.reverse()
  row
}
