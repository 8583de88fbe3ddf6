// Lays items end to end from zero, for the most worth there is. Each kind of item has a reach,
// which is the furthest that it may end, so those with the least reach go first.
//
// It offers the items in that order to a list of partial rows. It forgets a row only if another is
// no longer and worth no less, or if it couldn't beat the best so far even at its ceiling. That
// usually leaves few. But where many lengths nearly tie it may leave one for each unit of length,
// and then a table is far quicker.
import masks

part knapsack_table, proofs/knapsack, proofs/knapsack_table

pub type Span = Int where 1 <= it <= 31_000
pub type Count = Int where 0 <= it <= 255

// There are `count` of these to choose from. `name` is the caller's.
pub data Item { name: Size, length: Span, reach: Span, worth: Size, count: Count }

// The most that a row of this length could gain, by trying every choice. Those before `items[at]`,
// and `offered` of that one, are past.
pub spec fn most_gain(items: [Item], at: Int, offered: Int, length: Int) -> Int {
  decreases (
    items.size - at,
    if 0 <= at < items.size { max(items[at].count - offered, 0) } else { 0 },
  )
  claim result >= 0

  if at < 0 or at >= items.size { return 0 }
  item = items[at]
  if offered >= item.count { return most_gain(items, at + 1, 0, length) }

  without = most_gain(items, at, offered + 1, length)
  if length + item.length > item.reach { return without }
  max(without, item.worth + most_gain(items, at, offered + 1, length + item.length))
}

pub spec fn is_by_reach(items: [Item]) -> Bool {
  every at in 1..items.size { items[at - 1].reach <= items[at].reach }
}

pub spec fn worth_of(row: [Item]) -> Int { row.sum(item => item.worth) }

// Returns the row that's worth most. Callers have to check that its items are in reach.
pub fn best_row(items: [Item]) -> List<Item> {
  proved require is_by_reach(items)
  claim worth_of(result) >= most_gain(items, 0, 0, 0)
  claim every item in result { items.has(item) }

  if items.is_empty() { return [] }
  ceilings = ceilings_of(items)

  // A high bar makes most rows hopeless, so a search that fails costs little. Start near the
  // ceiling, and lower the bar until a row clears it.
  top = ceilings[0].gain(items[0], 0) / fineness
  var gap = 1 + top / 512
  loop {
    bar = max(top - gap, 0)
    hopeful = hopeful_items(bar, items, ceilings)
    var outcome = best_above(bar, hopeful, ceilings, rows_worth_a_table(items[items.size - 1]))
    if outcome is :too_many_rows { outcome = best_by_table(bar, hopeful, ceilings) }
    if outcome is :found(row) { return row }
    if bar == 0 { return [] }
    gap *= 4
  }
}

// An item that earns less than its ceiling's rate holds any row that has it under the top ceiling,
// by that much. This takes away the count of each that would hold it to the bar.
fn hopeful_items(bar: Size, items: [Item], ceilings: [Ceiling]) -> List<Item> {
  proved require are_ceilings(ceilings, items), not items.is_empty()
  claim result.size == items.size and are_ceilings(ceilings, result)
  claim every item in result { item.count == 0 or items.has(item) }
  claim most_gain(items, 0, 0, 0) <= max(bar, most_gain(result, 0, 0, 0))

  slack = ceilings[0].gain(items[0], 0) - fineness * bar
  hopeful = List.filled_by(items.size, at => {
    item = items[at]
    loss = ceilings[at].rate * item.length - fineness * item.worth
    if loss < slack { item } else { Item { ..item, count: 0 } }
  })

  proof lossy_items_gain_little(items, hopeful, ceilings, slack, 0, 0, 0)
  hopeful
}

// Rates and ceilings count in this fraction of a unit of worth, so rounding hardly loosens them.
pub const fineness = 4_096

// From one item on, no unit of length up to its reach earns more than `rate`, and all that's past
// its reach earns no more than `beyond`.
type Ceiling { rate: Size, beyond: Size }

fn Ceiling.gain(self, item: Item, length: Size) -> Int {
  @rate * max(item.reach - length, 0) + @beyond
}

// The worth of one unit of its length, rounded up.
pub fn Item.rate(self) -> Size {
  claim result * @length >= fineness * @worth

  (fineness * @worth).ceil_div(@length)
}

fn ceilings_of(items: [Item]) -> List<Ceiling> {
  proved require is_by_reach(items)
  claim are_ceilings(result, items)

  var ceilings = items.map(item => Ceiling { rate: item.rate(), beyond: 0 })
  for at in reverse 1..items.size {
    invariant every each in 0..items.size { ceilings[each].rate >= items[each].rate() }
    invariant every each in at..items.size { follows_on(ceilings, items, each) }

    next = ceilings[at]
    ceilings[at - 1] = Ceiling {
      rate: max(ceilings[at - 1].rate, next.rate),
      beyond: next.gain(items[at], items[at - 1].reach),
    }
  }

  ceilings
}

// `step` is where the row's last item is recorded.
type Row { length: Size, worth: Size, step: Size }

// The first step stands for the empty row.
type Step { item: Size, previous: Size, worth: Size }

type Outcome = found(List<Item>) | under_bar | too_many_rows

spec fn is_right(outcome: Outcome, bar: Int, items: [Item]) -> Bool {
  if outcome is :found(row) {
    worth_of(row) >= max(bar, most_gain(items, 0, 0, 0)) and are_among(row, items)
  } else if outcome is :under_bar {
    bar >= most_gain(items, 0, 0, 0)
  } else {
    true
  }
}

spec fn are_among(row: [Item], items: [Item]) -> Bool {
  every item in row { item.count > 0 and items.has(item) }
}

// Finds the best row, if that's worth more than `bar`. It gives up past `most_rows` at once.
fn best_above(bar: Size, items: [Item], ceilings: [Ceiling], most_rows: Size) -> Outcome {
  proved require are_ceilings(ceilings, items)
  claim is_right(result, bar, items)

  spec most = most_gain(items, 0, 0, 0)
  var rows: List<Row> = [Row { length: 0, worth: 0, step: 0 }], merged = List<Row>()
  var steps: List<Step> = [Step { item: 0, previous: 0, worth: 0 }], best: Size = 0
  for at, item in items {
    invariant is_recorded(rows, steps, best, items)
    invariant most <= max(bar, steps[best].worth) or can_reach(rows, most, items, at, 0)

    for offered in 0..item.count {
      invariant most <= max(bar, steps[best].worth) or can_reach(rows, most, items, at, offered)

      to_beat = max(bar, steps[best].worth)
      proof gains_are_under_ceiling(rows, ceilings, items, at, offered)
      rows.retain(row => row.worth + ceilings[at].gain(item, row.length) / fineness > to_beat)

      if rows.size > most_rows { return :too_many_rows }

      steps_before = steps.size
      offer(rows, items, at, edit merged, edit steps, edit best)
      if steps.size == steps_before {
        proof more_are_no_use(rows, most, items, at, offered)
        break
      }

      proof offer_loses_nothing(rows, merged, most, items, at, offered)
      swap(edit rows, edit merged)
    }

    if rows.is_empty() { break }
  }

  if steps[best].worth > bar { :found(read_back(best, steps, items)) } else { :under_bar }
}

// Merges the rows with those that have one more of `items[at]`, in order of length.
fn offer(
  rows: [Row],
  items: [Item],
  at: Size,
  edit merged: List<Row>,
  edit steps: List<Step>,
  edit best: Size,
) {
  proved require at < items.size, items[at].count > 0, is_recorded(rows, steps, best, items)
  claim is_recorded(rows, steps, best, items) and is_recorded(merged, steps, best, items)
  claim steps[best].worth >= (old steps)[old best].worth
  claim every row in rows { is_matched(merged, row.length, row.worth) }
  claim are_extended(rows, merged, items[at])
  claim if steps.size == old steps.size { are_extended(rows, rows, items[at]) }

  item = items[at]
  merged.clear()
  var next = 0
  for row in rows {
    invariant is_recorded(rows, steps, best, items) and is_recorded(merged, steps, best, items)

    longer = Row {
      length: row.length + item.length,
      worth: row.worth + item.worth,
      step: steps.size,
    }

    if longer.length > item.reach { continue }

    while next < rows.size and rows[next].length <= longer.length {
      invariant 0 <= next <= rows.size and is_recorded(merged, steps, best, items)
      invariant every each in rows[..next] { is_matched(merged, each.length, each.worth) }
      invariant if steps.size == old steps.size {
        every each in merged { rows.has(each) }
      }

      _ = keep_if_better(edit merged, rows[next])
      next += 1
    }

    if keep_if_better(edit merged, longer) {
      steps.push(Step { item: at, previous: row.step, worth: longer.worth })
      if longer.worth > steps[best].worth { best = longer.step }
    }
  }

  for rest in next..rows.size { _ = keep_if_better(edit merged, rows[rest]) }
}

// Returns whether it kept the row.
fn keep_if_better(edit rows: List<Row>, row: Row) -> Bool {
  claim is_matched(rows, row.length, row.worth)
  claim every length: Int {
    every worth: Int {
      if is_matched(old rows, length, worth) { is_matched(rows, length, worth) }
    }
  }

  claim every each in rows { (old rows).has(each) or (result and each == row) }

  if rows.last() is some(last) {
    if last.length <= row.length and last.worth >= row.worth { return false }
    if last.length == row.length { _ = rows.pop() }
  }

  rows.push(row)
  true
}

fn read_back(last: Size, steps: [Step], items: [Item]) -> List<Item> {
  proved require last < steps.size, add_up(steps, items)
  claim worth_of(result) == steps[last].worth and are_among(result, items)

  var row = List<Item>(), step = last
  while step > 0 {
    invariant step < steps.size and worth_of(row) + steps[step].worth == steps[last].worth

    row.push(items[steps[step].item])
    step = steps[step].previous
  }

  row.reverse()
  row
}
