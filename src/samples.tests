// Short ways to write timber in tests.
import random
import ./demand { Batch }
import ./timber { Bark, Beam, Diameter, Grade, Length, Sawlog, Side }

pub fn oak_log(
  length_mm: Length,
  large_end_mm: Diameter,
  small_end_mm: Diameter,
  bark_mm: Bark = 0,
  grade: Grade = :b,
) -> Sawlog {
  require small_end_mm <= large_end_mm

  Sawlog { species: "oak", grade, length_mm, large_end_mm, small_end_mm, bark_mm }
}

pub fn oak_beam(width_mm: Side, height_mm: Side, length_mm: Length, grade: Grade = :b) -> Beam {
  Beam { species: "oak", grade, width_mm, height_mm, length_mm }
}

// Generated sizes seldom come near each other, so these draw logs and beams that often just fit.
pub fn any_log(edit rng: random.Rng) -> Sawlog {
  small_end_mm = 120 + rng.below(200)
  oak_log(
    2_000 + rng.below(5_000),
    small_end_mm + rng.below(150),
    small_end_mm,
    rng.below(20),
    Grade.all[rng.below(3)],
  )
}

pub fn any_needs(edit rng: random.Rng, count: Size) -> List<Batch> {
  List.filled_by(count, _ => Batch {
    beam: oak_beam(
      50 + rng.below(170),
      50 + rng.below(170),
      900 + rng.below(2_500),
      Grade.all[rng.below(4)],
    ),
    quantity: 1 + rng.below(3),
  })
}

// From 3 to 30 meters, and from a cylinder to one that loses half of its width.
pub fn any_long_log(edit rng: random.Rng) -> Sawlog {
  small_end_mm = rng.between(150, 400)
  taper_mm = [0, rng.below(50), rng.below(400)][rng.below(3)]
  oak_log(rng.between(3_000, 30_000), small_end_mm + taper_mm, small_end_mm, rng.below(20))
}

// Up to 16 lengths, of up to 4 sections.
pub fn many_lengths(edit rng: random.Rng) -> List<Batch> {
  sections = List.filled_by(rng.between(1, 4), _ => (rng.between(20, 250), rng.between(100, 250)))
  List.filled_by(rng.between(4, 16), i => {
    (width_mm, height_mm) = sections[i % sections.size]
    Batch {
      beam: oak_beam(width_mm, height_mm, rng.between(300, 4_000)),
      quantity: rng.between(1, 3),
    }
  })
}

// A model of one log. It keeps the most volume that ends at each millimeter, and tries each single
// beam in turn, the thickest first.
pub fn most_volume_by_mm(log: Sawlog, needs: [Batch], allowance: Int) -> Int {
  var most = List.filled(log.length_mm + 1, 0)
  for need in needs.sorted_by(need => -need.beam.diagonal_squared()) {
    beam = need.beam
    if not log.suits(beam) { continue }

    step_mm = allowance + beam.length_mm
    last_mm = (List
        .filled_by(log.length_mm + 1, at => log.holds(beam, at))
        .find_last_where(fits => fits)
      else 0)
    for _ in 0..need.quantity {
      for end_mm in reverse step_mm..last_mm + 1 {
        most[end_mm] = max(most[end_mm], most[end_mm - step_mm] + beam.volume())
      }
    }
  }

  most.max() else 0
}

// Another model of one log. It tries every sequence of beams, in every order, with the geometry
// done in floats.
pub fn most_volume(log: Sawlog, edit needs: List<Batch>, allowance: Int, from_mm: Int) -> Int {
  var most = 0
  for i in 0..needs.size {
    beam = copy needs[i].beam
    to_mm = from_mm + allowance + beam.length_mm
    if needs[i].quantity == 0 or to_mm > log.length_mm or Int(beam.grade) < Int(log.grade) {
      continue
    }

    taper = F64((log.large_end_mm - log.small_end_mm) * to_mm) / F64(log.length_mm)
    diagonal = F64(beam.width_mm * beam.width_mm + beam.height_mm * beam.height_mm).sqrt()
    if diagonal > F64(log.large_end_mm - 2 * log.bark_mm) - taper { continue }

    needs[i].quantity -= 1
    rest = most_volume(log, edit needs, allowance, to_mm)
    most = max(most, beam.width_mm * beam.height_mm * beam.length_mm + rest)
    needs[i].quantity += 1
  }

  most
}
