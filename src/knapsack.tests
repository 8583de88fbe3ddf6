import random

// The model tries every sequence of the items, in every order.
fn most_worth(edit items: List<Item>, from: Int) -> Int {
  var most = 0
  for i in 0..items.size {
    item = copy items[i]
    if item.count == 0 or from + item.length > item.reach { continue }

    items[i].count -= 1
    most = max(most, item.worth + most_worth(edit items, from + item.length))
    items[i].count += 1
  }

  most
}

fn checked_worth(row: [Item]) -> Int {
  for at, item in row {
    expect row[..=at].sum(each => each.length) <= item.reach
    expect row.count(each => each == item) <= item.count
  }

  row.sum(item => item.worth)
}

fn expect_table_finds(most: Int, items: [Item], any_bar: Size) {
  ceilings = ceilings_of(items)
  for bar in [0, max(most - 1, 0), most, any_bar] {
    outcome = best_by_table(bar, hopeful_items(bar, items, ceilings), ceilings)
    expect if most > bar {
      outcome is :found(row) and checked_worth(row) == most
    } else {
      outcome is :under_bar
    }
  }
}

test "the best row is in reach, and as good as trying every sequence" (seed: u64) {
  var rng = random.new(seed)
  for _ in 0..20 {
    var items = List.filled_by(rng.below(5), name => Item {
      name,
      length: rng.between(4, 12),
      reach: rng.between(1, 30),
      worth: rng.below(40),
      count: rng.below(4),
    })

    items.sort_by_int(item => item.reach)
    most = most_worth(edit items, 0)
    expect checked_worth(best_row(items)) == most
    if not items.is_empty() { expect_table_finds(most, items, rng.below(2 * most + 1)) }
  }
}

test "the table agrees with the search, on long rows of items that nearly tie" (seed: u64) {
  set_time_limit(120s)
  var rng = random.new(seed)
  var items = List.filled_by(rng.between(1, 8), name => {
    length = rng.between(5, 60)
    worth = rng.between(20, 21) * (length - 1)
    Item { name, length, reach: rng.between(60, 600), worth, count: rng.between(1, 20) }
  })

  items.sort_by_int(item => item.reach)
  :found(row) =
    best_above(0, items, ceilings_of(items), Size.max_items()) else panic("each item fits")
  most = checked_worth(row)
  expect_table_finds(most, items, rng.below(most))
}
