// The ordinary logs and beams that the measurements draw.
import random
import /src/demand { Batch }
import /src/timber { Beam, Grade, Sawlog }

pub const allowance = 10

pub fn any_log(edit rng: random.Rng) -> Sawlog {
  small_end_mm = rng.between(180, 500)
  Sawlog {
    species: "oak",
    grade: Grade.all[rng.below(4)],
    length_mm: rng.between(3_000, 12_000),
    large_end_mm: small_end_mm + rng.between(0, 150),
    small_end_mm,
    bark_mm: 10,
  }
}

pub fn any_need(edit rng: random.Rng, most: Size) -> Batch {
  beam = Beam {
    species: "oak",
    grade: Grade.all[rng.below(4)],
    width_mm: rng.between(50, 150),
    height_mm: rng.between(150, 400),
    length_mm: rng.between(1_000, 8_000),
  }

  Batch { beam, quantity: rng.between(1, most) }
}
