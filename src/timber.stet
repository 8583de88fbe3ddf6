// Logs and beams, and where a beam fits in a log. Every measure is in whole millimeters.
import json { Json }
import sql { Row }

pub type Species = Text where 1 <= it.char_count() <= 60

// The best comes first.
pub type Grade = a | b | c | d

pub Grade is Json {
  a as "A"
  b as "B"
  c as "C"
  d as "D"
}

pub Grade is Row

pub fn Grade.meets(self, wanted: Grade) -> Bool {
  claim result == (self == wanted or self is :a or wanted is :d or (self is :b and wanted is :c))

  Int(self) <= Int(wanted)
}

// The least length also catches one that was entered in meters.
pub type Length = Int where 300 <= it <= 30_000
pub type Diameter = Int where 1 <= it <= 5_000
pub type Side = Int where 1 <= it <= 2_000

// The thickness on one side, so a diameter loses twice this.
pub type Bark = Int where 0 <= it <= 200

// A log narrows evenly from its large end to its small end. Both are measured over the bark.
pub data Sawlog {
  species: Species,
  grade: Grade,
  length_mm: Length,
  large_end_mm: Diameter,
  small_end_mm: Diameter,
  bark_mm: Bark,
} where small_end_mm <= large_end_mm

pub Sawlog is Row

pub data Beam { species: Species, grade: Grade, width_mm: Side, height_mm: Side, length_mm: Length }
pub Beam is Json
pub Beam is Row

// A beam of 200 by 100 is one of 100 by 200 on its side, so beams are compared standing up.
pub fn Beam.upright(self) -> Beam {
  claim result.width_mm <= result.height_mm
  claim result == self or result == Beam { ..self, width_mm: @height_mm, height_mm: @width_mm }

  Beam { ..self, width_mm: min(@width_mm, @height_mm), height_mm: max(@width_mm, @height_mm) }
}

pub fn Beam.diagonal_squared(self) -> Int { @width_mm * @width_mm + @height_mm * @height_mm }

// In cubic millimeters.
pub fn Beam.volume(self) -> Int {
  claim result == @width_mm * @height_mm * @length_mm and 0 < result <= 120_000_000_000

  @width_mm * @height_mm * @length_mm
}

// Whether the log is of the right wood for the beam, whatever their sizes.
pub fn Sawlog.suits(self, beam: Beam) -> Bool {
  claim result == (@species == beam.species and Int(@grade) <= Int(beam.grade))

  @grade.meets(beam.grade) and @species == beam.species
}

// The diameter under the bark, `at` millimeters from the large end, is the two ends' diameters
// weighted by how near they are. This is that times the log's length, so that nothing is rounded.
spec fn scaled_wood(log: Sawlog, at: Int) -> Int {
  (log.large_end_mm - 2 * log.bark_mm) * (log.length_mm - at)
    + (log.small_end_mm - 2 * log.bark_mm) * at
}

// The point is on the log, and the beam's diagonal is no longer than the wood is wide there.
pub spec fn is_inside(log: Sawlog, beam: Beam, at: Int) -> Bool {
  wood = scaled_wood(log, at)
  (width, height) = (beam.width_mm * log.length_mm, beam.height_mm * log.length_mm)
  0 <= at <= log.length_mm and wood >= 0 and width * width + height * height <= wood * wood
}

// Whether the beam's narrow end may lie `at` millimeters from the log's large end.
pub fn Sawlog.holds(self, beam: Beam, at: Size) -> Bool {
  claim result == is_inside(self, beam, at)

  if at > @length_mm { return false }
  wood = (@large_end_mm - 2 * @bark_mm) * @length_mm - (@large_end_mm - @small_end_mm) * at
  wood >= 0 and beam.diagonal_squared() * @length_mm * @length_mm <= wood * wood
}

// Testing the narrow end is enough: no other part of the beam sticks out into the bark.
pub proof fn fits_all_along(log: Sawlog, beam: Beam, narrow_end: Int, at: Int) {
  require is_inside(log, beam, narrow_end), 0 <= at <= narrow_end
  claim is_inside(log, beam, at)
}

// The beam's narrow end can't lie at this point, or at any further from the large end.
pub spec fn is_past_reach(log: Sawlog, beam: Beam, from: Int) -> Bool {
  every at in from..log.length_mm + 1 { not is_inside(log, beam, at) }
}

// The furthest from the large end that the beam's narrow end may lie.
pub fn Sawlog.reach(self, beam: Beam) -> Size {
  require @holds(beam, 0)
  claim is_inside(self, beam, result) and is_past_reach(self, beam, result + 1)

  if @holds(beam, @length_mm) { return @length_mm }

  // As in `holds`, these are diameters times the log's length.
  least_wood = (beam.diagonal_squared() * @length_mm * @length_mm - 1).isqrt() + 1
  spare = (@large_end_mm - 2 * @bark_mm) * @length_mm - least_wood
  prove every at in 0..@length_mm + 1 {
    is_inside(self, beam, at) == (scaled_wood(self, at) >= least_wood)
  }

  spare / (@large_end_mm - @small_end_mm)
}
