// Short ways to write timber in tests.
import random
import ./demand { Batch }
import ./timber { Bark, Beam, Diameter, Grade, Length, Sawlog, Side }

pub fn oak_log(
  length_mm: Length,
  large_end_mm: Diameter,
  small_end_mm: Diameter,
  bark_mm: Bark = 0,
  grade: Grade = :b,
) -> Sawlog {
  require small_end_mm <= large_end_mm

  Sawlog { species: "oak", grade, length_mm, large_end_mm, small_end_mm, bark_mm }
}

pub fn oak_beam(width_mm: Side, height_mm: Side, length_mm: Length, grade: Grade = :b) -> Beam {
  Beam { species: "oak", grade, width_mm, height_mm, length_mm }
}

// Generated sizes seldom come near each other, so these draw logs and beams that often just fit.
pub fn any_log(edit rng: random.Rng) -> Sawlog {
  small_end_mm = 120 + rng.below(200)
  oak_log(
    2_000 + rng.below(5_000),
    small_end_mm + rng.below(150),
    small_end_mm,
    rng.below(20),
    Grade.all[rng.below(3)],
  )
}

pub fn any_needs(edit rng: random.Rng, count: Size) -> List<Batch> {
  List.filled_by(count, _ => Batch {
    beam: oak_beam(
      50 + rng.below(170),
      50 + rng.below(170),
      900 + rng.below(2_500),
      Grade.all[rng.below(4)],
    ),
    quantity: 1 + rng.below(3),
  })
}
