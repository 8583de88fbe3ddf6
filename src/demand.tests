import ./samples { oak_beam }

fn posts(quantity: Size, grade: Grade = :b) -> Batch {
  Batch { beam: oak_beam(100, 200, 3_000, grade), quantity }
}

test "orders for one beam add up, less its stock" {
  expect needs_left([posts(5), posts(4)], [posts(2)]) == [posts(7)]
  expect needs_left([posts(5)], [posts(5)]).is_empty()
  expect needs_left([], [posts(5)]).is_empty()
}

test "a beam on its side is the same beam" {
  flat = Batch { beam: oak_beam(200, 100, 3_000), quantity: 3 }
  expect needs_left([flat, posts(1)], []) == [posts(4)]
  expect needs_left([posts(4)], [flat]) == [posts(1)]
}

test "stock of another species or size covers nothing" {
  others = [
    oak_beam(100, 200, 3_001),
    oak_beam(101, 200, 3_000),
    Beam { ..posts(1).beam, species: "ash" },
  ]
  expect needs_left([posts(1)], others.map(beam => Batch { beam, quantity: 9 })) == [posts(1)]
}

test "spare stock of a better grade is used once, and a worse grade never" {
  expect needs_left([posts(2, :c), posts(2, :a)], [posts(3, :a)]) == [posts(1, :c)]
  expect needs_left([posts(2, :d), posts(2, :b)], [posts(3, :a)]) == [posts(1, :d)]
  expect needs_left([posts(2, :a)], [posts(9, :b)]) == [posts(2, :a)]
}

// The model hands out the stock a beam at a time: the fussiest order first, and to each the worst
// beam that will do.
test "needs agree with handing out the stock by hand" (ordered: List<Grade>, stock: List<Grade>) {
  var yard = stock.sorted_by(grade => -Int(grade)), left = List<Grade>()
  for wanted in ordered.sorted_by(grade => Int(grade)) {
    if yard.find_where(grade => Int(grade) <= Int(wanted)) is some(at) {
      _ = yard.remove(at)
    } else {
      left.push(wanted)
    }
  }

  expected = Grade.all
    .filter(grade => left.has(grade))
    .map(grade => posts(left.count(each => each == grade), grade))
  expect needs_left(ordered.map(grade => posts(1, grade)), stock.map(grade => posts(1, grade)))
    == expected
}

test "an order's beams are picked from stock, summed and upright" {
  flat = Batch { beam: oak_beam(200, 100, 3_000), quantity: 3 }
  expect pick([flat, posts(1)], [posts(9)]) == some([posts(4)])
  expect pick([posts(3)], [flat]) == some([posts(3)])
}

test "nothing is picked unless the whole order can be" {
  short = Batch { beam: oak_beam(100, 200, 2_999), quantity: 1 }
  ash = Batch { beam: Beam { ..posts(1).beam, species: "ash" }, quantity: 9 }
  expect pick([posts(1)], []) is none
  expect pick([posts(2), posts(2)], [posts(3)]) is none
  expect pick([posts(1), short], [posts(9)]) is none
  expect pick([posts(1)], [posts(9, :c), short, ash]) is none
  expect pick([posts(1), posts(1, :c)], [posts(1, :a)]) is none
}

test "a better grade is picked only once the worse ones that would do have run out" {
  stock = [posts(2, :a), posts(2, :b), posts(2, :c), posts(2, :d)]
  expect pick([posts(2, :c)], stock) == some([posts(2, :c)])
  expect pick([posts(3, :c)], stock) == some([posts(1, :b), posts(2, :c)])
  expect pick([posts(3, :c), posts(2, :b)], stock)
    == some([posts(1, :a), posts(2, :b), posts(2, :c)])
}

// The model loads the order a beam at a time, as it's listed, and takes the worst that will do.
test "picking agrees with loading the order by hand" (ordered: List<Grade>, stock: List<Grade>) {
  picked = pick(ordered.map(grade => posts(1, grade)), stock.map(grade => posts(1, grade)))
  var yard = stock.sorted_by(grade => -Int(grade)), loaded = List<Grade>()
  for wanted in ordered {
    at = yard.find_where(grade => Int(grade) <= Int(wanted)) else {
      expect picked is none
      return
    }

    loaded.push(yard.remove(at))
  }

  expected = Grade.all
    .filter(grade => loaded.has(grade))
    .map(grade => posts(loaded.count(each => each == grade), grade))
  expect picked == some(expected)
}
