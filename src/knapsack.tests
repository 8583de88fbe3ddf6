import random

// The model tries every sequence of the items, in every order.
fn most_worth(edit items: List<Item>, from: Int) -> Int {
  var most = 0
  for i in 0..items.size {
    item = copy items[i]
    if item.count == 0 or from + item.length > item.reach { continue }

    items[i].count -= 1
    most = max(most, item.worth + most_worth(edit items, from + item.length))
    items[i].count += 1
  }

  most
}

test "the best row is in reach, and as good as trying every sequence" (seed: u64) {
  var rng = random.new(seed)
  for _ in 0..20 {
    var items = List.filled_by(rng.below(5), name => Item {
      name,
      length: rng.between(4, 12),
      reach: rng.between(1, 30),
      worth: rng.below(40),
      count: rng.below(4),
    })

    items.sort_by_int(item => item.reach)
    row = best_row(items)
    for at, item in row {
      expect row[..=at].sum(each => each.length) <= item.reach
      expect row.count(each => each == item) <= item.count
    }

    expect row.sum(item => item.worth) == most_worth(edit items, 0)
  }
}
