// Short ways to write timber in tests.
import ./timber { Bark, Beam, Diameter, Grade, Length, Sawlog, Side }

pub fn oak_log(
  length_mm: Length,
  large_end_mm: Diameter,
  small_end_mm: Diameter,
  bark_mm: Bark = 0,
  grade: Grade = :b,
) -> Sawlog {
  require small_end_mm <= large_end_mm

  Sawlog { species: "oak", grade, length_mm, large_end_mm, small_end_mm, bark_mm }
}

pub fn oak_beam(width_mm: Side, height_mm: Side, length_mm: Length, grade: Grade = :b) -> Beam {
  Beam { species: "oak", grade, width_mm, height_mm, length_mm }
}
