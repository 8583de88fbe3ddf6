import ./samples { oak_beam }

fn posts(quantity: Size, grade: Grade = :b) -> Batch {
  Batch { beam: oak_beam(100, 200, 3_000, grade), quantity }
}

test "orders for one beam add up, less its stock" {
  expect shortages([posts(5), posts(4)], [posts(2)]) == [posts(7)]
  expect shortages([posts(5)], [posts(5)]).is_empty()
  expect shortages([], [posts(5)]).is_empty()
}

test "a beam on its side is the same beam" {
  flat = Batch { beam: oak_beam(200, 100, 3_000), quantity: 3 }
  expect shortages([flat, posts(1)], []) == [posts(4)]
  expect shortages([posts(4)], [flat]) == [posts(1)]
}

test "stock of another species or size covers nothing" {
  others = [
    oak_beam(100, 200, 3_001),
    oak_beam(101, 200, 3_000),
    Beam { ..posts(1).beam, species: "ash" },
  ]
  expect shortages([posts(1)], others.map(beam => Batch { beam, quantity: 9 })) == [posts(1)]
}

test "spare stock of a better grade is used once, and a worse grade never" {
  expect shortages([posts(2, :c), posts(2, :a)], [posts(3, :a)]) == [posts(1, :c)]
  expect shortages([posts(2, :d), posts(2, :b)], [posts(3, :a)]) == [posts(1, :d)]
  expect shortages([posts(2, :a)], [posts(9, :b)]) == [posts(2, :a)]
}

// The model hands out the stock a beam at a time: the fussiest order first, and to each the worst
// beam that will do.
test "shortages agree with handing out the stock by hand" (
  ordered: List<Grade>,
  stock: List<Grade>,
) {
  var yard = stock.sorted_by(grade => -Int(grade)), left = List<Grade>()
  for wanted in ordered.sorted_by(grade => Int(grade)) {
    if yard.find_where(grade => Int(grade) <= Int(wanted)) is some(at) {
      _ = yard.remove(at)
    } else {
      left.push(wanted)
    }
  }

  expected = Grade.all
    .filter(grade => left.has(grade))
    .map(grade => posts(left.count(each => each == grade), grade))
  expect shortages(ordered.map(grade => posts(1, grade)), stock.map(grade => posts(1, grade)))
    == expected
}
