import random
import ./samples { oak_beam, oak_log }
import ./timber { Beam, Grade }

test "a lot is credited with what's needed, however much more it could give" {
  needs = [Batch { beam: oak_beam(100, 100, 2_000), quantity: 3 }]
  plan = for_lot(List.filled(5, oak_log(4_100, 300, 300)), needs, 10)
  expect plan.supplied == [3] and plan.volume == 60_000_000
  expect plan.cuts.map(cuts => cuts.size) == [2, 1, 0, 0, 0]
}

test "a lot is credited with nothing if nothing is needed" {
  expect for_lot([oak_log(4_100, 300, 300)], [], 10).volume == 0
}

test "a good log is kept for the beam that only it can give" {
  needs = [
    Batch { beam: oak_beam(150, 150, 3_000, :c), quantity: 1 },
    Batch { beam: oak_beam(100, 100, 3_000, :a), quantity: 1 },
  ]
  logs = [oak_log(3_100, 300, 300, grade: :a), oak_log(3_100, 300, 300, grade: :c)]
  expect for_lot(logs, needs, 10).supplied == [1, 1]
}

test "a thick log is kept for the beam that only it can give" {
  needs = [
    Batch { beam: oak_beam(150, 150, 3_000), quantity: 1 },
    Batch { beam: oak_beam(200, 200, 1_600), quantity: 1 },
  ]
  expect for_lot([oak_log(3_100, 300, 300), oak_log(3_100, 220, 220)], needs, 10).supplied == [1, 1]
}

test "a long log is kept for the long beam, even if it's of the poorer grade" {
  needs = [
    Batch { beam: oak_beam(200, 200, 3_000, :c), quantity: 1 },
    Batch { beam: oak_beam(150, 150, 5_000, :c), quantity: 1 },
  ]
  logs = [oak_log(5_100, 320, 310, 10, :c), oak_log(3_100, 330, 320, 10, :a)]
  expect for_lot(logs, needs, 10).volume == 232_500_000
}

test "three logs give three beams, though two of them could each give a larger one" {
  needs = [
    Batch { beam: oak_beam(200, 200, 3_000), quantity: 1 },
    Batch { beam: oak_beam(200, 200, 5_000), quantity: 1 },
    Batch { beam: oak_beam(150, 150, 6_000), quantity: 1 },
  ]
  logs = [oak_log(6_100, 310, 310, 10), oak_log(5_100, 320, 320, 10), oak_log(3_100, 330, 330, 10)]
  plan = for_lot(logs, needs, 10)
  expect plan.supplied == [1, 1, 1] and plan.volume == 455_000_000
}

test "in a full lot too, the long logs are kept for the long beams" {
  needs = [
    Batch { beam: oak_beam(200, 200, 3_000), quantity: 250 },
    Batch { beam: oak_beam(150, 150, 5_000), quantity: 250 },
  ]
  logs =
    List.filled(250, oak_log(5_100, 320, 310, 10)) + List.filled(250, oak_log(3_100, 330, 320, 10))
  plan = for_lot(logs, needs, 10)
  expect plan.supplied == [250, 250] and plan.volume == 58_125_000_000
}

// The model tries every sequence of beams in every log, with the geometry done in floats.
fn most_volume(logs: [Sawlog], needs: [Batch], allowance: Int) -> Int {
  var outcomes = Set.of([needs.map(need => Int(need.quantity))])
  for log in logs {
    var next = Set<List<Int>>()
    for left in outcomes {
      try_every_sequence(log, needs, allowance, 0, left, edit next)
    }

    outcomes = next
  }

  var most = 0
  for left in outcomes {
    var volume = 0
    for i, need in needs {
      volume += (need.quantity - left[i]) * need.beam.width_mm * need.beam.height_mm
        * need.beam.length_mm
    }

    most = max(most, volume)
  }

  most
}

// Adds to `outcomes` what could be left to supply after the rest of this log is sawn.
fn try_every_sequence(
  log: Sawlog,
  needs: [Batch],
  allowance: Int,
  from_mm: Int,
  left: [Int],
  edit outcomes: Set<List<Int>>,
) {
  outcomes.add(copy left)
  for i, need in needs {
    beam = need.beam
    to_mm = from_mm + allowance + beam.length_mm
    if left[i] == 0 or to_mm > log.length_mm { continue }
    if beam.species != log.species or Int(beam.grade) < Int(log.grade) { continue }

    taper = F64((log.large_end_mm - log.small_end_mm) * to_mm) / F64(log.length_mm)
    diagonal = F64(beam.width_mm * beam.width_mm + beam.height_mm * beam.height_mm).sqrt()
    if diagonal > F64(log.large_end_mm - 2 * log.bark_mm) - taper { continue }

    var fewer = copy left
    fewer[i] -= 1
    try_every_sequence(log, needs, allowance, to_mm, fewer, edit outcomes)
  }
}

// Up to 6 logs, and 12 lacking beams of their species.
fn small_lot(edit rng: random.Rng) -> (List<Sawlog>, List<Batch>) {
  var logs = List.filled_by(1 + rng.below(6), _ => samples.any_log(edit rng))
  var needs = samples.any_needs(edit rng, 4 + rng.below(9))
  for edit need in needs { need.quantity = 1 }
  for _ in needs.size..12 { needs[rng.below(needs.size)].quantity += 1 }

  // The lot may have a second species, and the yard lacks plenty of one that it doesn't have.
  if rng.chance(0.3) {
    logs[0].species = "ash"
    needs[0].beam.species = "ash"
  }

  needs.insert(2, Batch { beam: Beam { ..needs[1].beam, species: "fir" }, quantity: 50 })
  (logs, needs)
}

test "no way of sawing a small lot covers more than its plan, however its logs are listed" (
  seed: u64,
) {
  set_time_limit(120s)
  var rng = random.new(seed)
  for _ in 0..10 {
    (logs, needs) = small_lot(edit rng)
    allowance = rng.below(30)
    plan = for_lot(logs, needs, allowance)
    expect plan.volume == most_volume(logs, needs, allowance)
    expect for_lot(rng.sample(logs, logs.size), needs, allowance).supplied == plan.supplied
  }
}

// Each log is made to give one or two beams with little to spare, and just those are ordered.
fn lot_that_fills_its_order(edit rng: random.Rng, size: Size) -> (List<Sawlog>, List<Batch>) {
  var needs = samples.any_needs(edit rng, 10), logs = List<Sawlog>()
  for edit need in needs { need.quantity = 0 }
  for _ in 0..size {
    var length_mm = rng.below(200), diameter = 0, grade = Grade.d
    for _ in 0..=rng.below(2) {
      edit need = needs[rng.below(needs.size)]
      need.quantity += 1
      length_mm += 10 + need.beam.length_mm
      diameter = max(diameter, need.beam.diagonal_squared().isqrt() + 1)
      if need.beam.grade.meets(grade) { grade = need.beam.grade }
    }

    logs.push(oak_log(length_mm, diameter + rng.below(20), diameter, grade: grade))
  }

  (logs, needs)
}

test "a larger lot that could fill the order is credited with at least 99% of it" (seed: u64) {
  set_time_limit(120s)
  var rng = random.new(seed)
  (logs, needs) = lot_that_fills_its_order(edit rng, 13 + rng.below(20))
  ordered = needs.sum(need => need.quantity * need.beam.volume())
  expect for_lot(logs, needs, 10).volume * 100 >= ordered * 99
}

test "no log has room left for a beam that's still needed, and the order of listing doesn't matter" (
  seed: u64,
) {
  var rng = random.new(seed)
  needs = samples.any_needs(edit rng, 6)
  var logs = List.filled_by(6, _ => samples.any_log(edit rng))
  plan = for_lot(logs, needs, 10)
  for i, log in logs {
    used_mm = plan.cuts[i].last()?.end_mm else 0
    for need, batch in needs {
      fits = log.suits(batch.beam) and log.holds(batch.beam, used_mm + 10 + batch.beam.length_mm)
      expect not fits or plan.supplied[need] == batch.quantity
    }
  }

  rng.shuffle(edit logs)
  expect for_lot(logs, needs, 10).supplied == plan.supplied
}

// Planning panics if the search ever chooses a beam that doesn't fit, or one too many.
test "any lot can be planned for any orders" (
  logs: List<Sawlog>,
  orders: List<(Beam, u32)>,
  allowance: Allowance,
) {
  oak = logs.map(log => Sawlog { ..log, species: "oak" })
  needs =
    orders.map(((beam, quantity)) => Batch { beam: Beam { ..beam, species: "oak" }, quantity })
  expect for_lot(oak, needs, allowance).cuts.size == logs.size
}
