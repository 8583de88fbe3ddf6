// Puts lots in order of the unfilled demand that they would cover for their price.
import ./lots { Lot, Money, Price }

// The volume is what the lot's plan supplies, in cubic millimeters.
pub data Rated { lot: Lot, volume: Size }

// All that decides which of two lots is the better buy.
pub data Deal { volume: Size, price: Price }

fn Rated.deal(self) -> Deal { Deal { volume: @volume, price: @lot.price } }

pub fn Deal.beats(self, other: Deal) -> Bool {
  claim result == (@volume * other.price.units > other.volume * @price.units)

  i128(@volume) * other.price.units > i128(other.volume) * @price.units
}

// Volume over price, compared without dividing.
spec fn is_better_buy(a: Rated, b: Rated) -> Bool {
  a.volume * b.lot.price.units > b.volume * a.lot.price.units
}

// Returns the best buy first. Equally good buys stay in the order that they were given.
pub fn rank(rated: [Rated]) -> List<Rated> {
  claim is_permutation(result, rated)
  claim every later in 0..result.size {
    every earlier in 0..later { not is_better_buy(result[later], result[earlier]) }
  }

  var ranked = copy rated
  ranked.sort_with((a, b) => a.deal().beats(b.deal()))
  ranked
}

// So a lot never ranks below one that costs as much and covers less, or one that covers nothing,
// however cheap that is.
pub proof fn plainly_better_lots_win(a: Rated, b: Rated) {
  claim if a.volume > b.volume and a.lot.price <= b.lot.price { is_better_buy(a, b) }
  claim if a.volume > 0 and b.volume == 0 { is_better_buy(a, b) }
}

// This is rounded, so it's only for showing. It's none for a lot that covers nothing.
pub fn Rated.price_per_m3(self) -> Money? {
  if @volume == 0 { return none }
  Money(@lot.price).mul_div(1_000_000_000, @volume, :half_up)
    else panic("a beam has at least 300 cubic millimeters")
}
