import ./lots { Price }

fn rated(id: Int, price: Price, volume: Size) -> Rated {
  Rated { lot: Lot { id, seller_id: 1, name: "Lot", price, status: :offered }, volume }
}

fn ids(unranked: [Rated]) -> List<Int> { rank(unranked).map(each => each.lot.id) }

test "value for money decides, and not volume or price alone" {
  expect ids([rated(1, 100, 900), rated(2, 10, 50), rated(3, 50, 500), rated(4, 0.01, 0)])
    == [3, 1, 2, 4]
  expect ids([]).is_empty()
}

test "equally good buys keep their order" {
  expect ids([rated(1, 5, 0), rated(2, 10, 100), rated(3, 20, 200), rated(4, 1, 0)]) == [2, 3, 1, 4]
}

test "the largest lots are told apart by a cent" {
  most = 60_000_000_000_000
  expect ids([rated(1, 1_000_000_000, most), rated(2, 999_999_999.99, most)]) == [2, 1]
}

test "the price of a cubic meter is rounded to a cent" {
  expect rated(1, 100, 150_000_000).price_per_m3() == 666.67
  expect rated(1, 1_000_000_000, 300).price_per_m3() == 3_333_333_333_333_333.33
  expect rated(1, 100, 0).price_per_m3() is none
}
