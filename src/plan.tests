import random
import ./samples { oak_beam, oak_log }
import ./timber { Beam, Grade }

test "a lot is credited with what's needed, however much more it could give" {
  needs = [Batch { beam: oak_beam(100, 100, 2_000), quantity: 3 }]
  plan = for_lot(List.filled(5, oak_log(4_100, 300, 300)), needs, 10)
  expect plan.supplied == [3] and plan.volume == 60_000_000
  expect plan.cuts.map(cuts => cuts.size) == [2, 1, 0, 0, 0]
}

test "a lot is credited with nothing if nothing is needed" {
  expect for_lot([oak_log(4_100, 300, 300)], [], 10).volume == 0
}

test "a need of no beams gets none, in a lot that has to share out many others" {
  needs = [
    Batch { beam: oak_beam(100, 100, 1_000), quantity: 0 },
    Batch { beam: oak_beam(100, 100, 2_000), quantity: 1 },
    Batch { beam: oak_beam(50, 50, 2_000), quantity: 20 },
  ]
  expect for_lot(List.filled(2, oak_log(4_100, 300, 300)), needs, 10).supplied == [0, 1, 3]
}

test "a good log is kept for the beam that only it can give" {
  needs = [
    Batch { beam: oak_beam(150, 150, 3_000, :c), quantity: 1 },
    Batch { beam: oak_beam(100, 100, 3_000, :a), quantity: 1 },
  ]
  logs = [oak_log(3_100, 300, 300, grade: :a), oak_log(3_100, 300, 300, grade: :c)]
  expect for_lot(logs, needs, 10).supplied == [1, 1]
}

test "a thick log is kept for the beam that only it can give" {
  needs = [
    Batch { beam: oak_beam(150, 150, 3_000), quantity: 1 },
    Batch { beam: oak_beam(200, 200, 1_600), quantity: 1 },
  ]
  expect for_lot([oak_log(3_100, 300, 300), oak_log(3_100, 220, 220)], needs, 10).supplied == [1, 1]
}

test "a long log is kept for the long beam, even if it's of the poorer grade" {
  needs = [
    Batch { beam: oak_beam(200, 200, 3_000, :c), quantity: 1 },
    Batch { beam: oak_beam(150, 150, 5_000, :c), quantity: 1 },
  ]
  logs = [oak_log(5_100, 320, 310, 10, :c), oak_log(3_100, 330, 320, 10, :a)]
  expect for_lot(logs, needs, 10).volume == 232_500_000
}

test "three logs give three beams, though two of them could each give a larger one" {
  needs = [
    Batch { beam: oak_beam(200, 200, 3_000), quantity: 1 },
    Batch { beam: oak_beam(200, 200, 5_000), quantity: 1 },
    Batch { beam: oak_beam(150, 150, 6_000), quantity: 1 },
  ]
  logs = [oak_log(6_100, 310, 310, 10), oak_log(5_100, 320, 320, 10), oak_log(3_100, 330, 330, 10)]
  plan = for_lot(logs, needs, 10)
  expect plan.supplied == [1, 1, 1] and plan.volume == 455_000_000
}

test "in a full lot too, the long logs are kept for the long beams" {
  needs = [
    Batch { beam: oak_beam(200, 200, 3_000), quantity: 250 },
    Batch { beam: oak_beam(150, 150, 5_000), quantity: 250 },
  ]
  logs =
    List.filled(250, oak_log(5_100, 320, 310, 10)) + List.filled(250, oak_log(3_100, 330, 320, 10))
  plan = for_lot(logs, needs, 10)
  expect plan.supplied == [250, 250] and plan.volume == 58_125_000_000
}

// The model tries every sequence of beams in every log, with the geometry done in floats.
fn most_volume(logs: [Sawlog], needs: [Batch], allowance: Int) -> Int {
  var outcomes = Set.of([needs.map(need => Int(need.quantity))])
  for log in logs {
    var next = Set<List<Int>>()
    for left in outcomes {
      try_every_sequence(log, needs, allowance, 0, left, edit next)
    }

    outcomes = next
  }

  var most = 0
  for left in outcomes {
    var volume = 0
    for i, need in needs {
      volume += (need.quantity - left[i]) * need.beam.width_mm * need.beam.height_mm
        * need.beam.length_mm
    }

    most = max(most, volume)
  }

  most
}

// Adds to `outcomes` what could be left to supply after the rest of this log is sawn.
fn try_every_sequence(
  log: Sawlog,
  needs: [Batch],
  allowance: Int,
  from_mm: Int,
  left: [Int],
  edit outcomes: Set<List<Int>>,
) {
  outcomes.add(copy left)
  for i, need in needs {
    beam = need.beam
    to_mm = from_mm + allowance + beam.length_mm
    if left[i] == 0 or to_mm > log.length_mm { continue }
    if beam.species != log.species or Int(beam.grade) < Int(log.grade) { continue }

    taper = F64((log.large_end_mm - log.small_end_mm) * to_mm) / F64(log.length_mm)
    diagonal = F64(beam.width_mm * beam.width_mm + beam.height_mm * beam.height_mm).sqrt()
    if diagonal > F64(log.large_end_mm - 2 * log.bark_mm) - taper { continue }

    var fewer = copy left
    fewer[i] -= 1
    try_every_sequence(log, needs, allowance, to_mm, fewer, edit outcomes)
  }
}

// Up to 6 logs, and 12 lacking beams that they might give.
fn small_lot(edit rng: random.Rng) -> (List<Sawlog>, List<Batch>) {
  var logs = List.filled_by(1 + rng.below(6), _ => samples.any_log(edit rng))
  var needs = samples.any_needs(edit rng, 4 + rng.below(9))
  for edit need in needs { need.quantity = 1 }
  for _ in needs.size..12 { needs[rng.below(needs.size)].quantity += 1 }

  // The lot may have a second species, and the yard lacks plenty of one that it doesn't have.
  if rng.chance(0.3) {
    logs[0].species = "ash"
    needs[0].beam.species = "ash"
  }

  needs.insert(2, Batch { beam: Beam { ..needs[1].beam, species: "fir" }, quantity: 50 })

  // Nor do beams that are too thick or too long for all of its logs count toward the 12.
  needs.push(Batch { beam: oak_beam(400, 400, 1_000, :d), quantity: 50 })
  needs.push(Batch { beam: oak_beam(50, 50, 7_001, :d), quantity: 50 })
  (logs, needs)
}

test "no way of sawing a small lot covers more than its plan, however its logs are listed" (
  seed: u64,
) {
  set_time_limit(120s)
  var rng = random.new(seed)
  for _ in 0..10 {
    (logs, needs) = small_lot(edit rng)
    allowance = rng.below(30)
    plan = for_lot(logs, needs, allowance)
    expect plan.volume == most_volume(logs, needs, allowance)
    expect for_lot(rng.sample(logs, logs.size), needs, allowance).supplied == plan.supplied
  }
}

test "of lots that are just past the limit, nearly all still get the most" {
  set_time_limit(120s)
  var rng = random.new(1), best_count = 0
  for _ in 0..100 {
    logs = List.filled_by(7, _ => samples.any_log(edit rng))
    needs = samples.any_needs(edit rng, 5).map(need => Batch { ..need, quantity: 5 })
    (volume, most) = (for_lot(logs, needs, 10).volume, most_volume(logs, needs, 10))
    expect volume * 100 >= most * 99
    best_count += Int(volume == most)
  }

  expect best_count >= 98
}

// Each log is made to give one or two beams with little to spare, and just those are ordered.
fn lot_that_fills_its_order(edit rng: random.Rng, size: Size) -> (List<Sawlog>, List<Batch>) {
  var needs = samples.any_needs(edit rng, 10), logs = List<Sawlog>()
  for edit need in needs { need.quantity = 0 }
  for _ in 0..size {
    var length_mm = rng.below(200), diameter = 0, grade = Grade.d
    for _ in 0..=rng.below(2) {
      edit need = needs[rng.below(needs.size)]
      need.quantity += 1
      length_mm += 10 + need.beam.length_mm
      diameter = max(diameter, need.beam.diagonal_squared().isqrt() + 1)
      if need.beam.grade.meets(grade) { grade = need.beam.grade }
    }

    logs.push(oak_log(length_mm, diameter + rng.below(20), diameter, grade: grade))
  }

  (logs, needs)
}

// The search isn't exact here. It fills about 99 of 100 such lots.
test "larger lots that could fill their orders get 99.5% of them, and none gets under 97%" (
  seed: u64,
) {
  set_time_limit(120s)
  var rng = random.new(seed), percents = 0.0
  for _ in 0..10 {
    (logs, needs) = lot_that_fills_its_order(edit rng, 13 + rng.below(20))
    ordered = needs.sum(need => need.quantity * need.beam.volume())
    percent = 100.0 * F64(for_lot(logs, needs, 10).volume) / F64(ordered)
    expect percent >= 97.0
    percents += percent
  }

  expect percents / 10.0 >= 99.5
}

test "a log leaves a beam to one that can give a pair, though no need would have run out" {
  needs = [
    Batch { beam: oak_beam(150, 150, 2_000), quantity: 2 },
    Batch { beam: oak_beam(140, 150, 2_090), quantity: 20 },
    Batch { beam: oak_beam(150, 150, 3_500), quantity: 20 },
  ]
  logs = [oak_log(2_100, 300, 300), oak_log(4_020, 300, 300)]
  expect for_lot(logs, needs, 10).supplied == [2, 1, 0]
}

// Each beam is longer than the last but smaller, and each log is just long enough for one more.
fn supplied_by_chain(steps: Size, each_of: Size) -> List<Size> {
  var logs = List<Sawlog>(), needs = List<Batch>()
  for step in 0..steps {
    (side, length_mm) = (300 - 10 * step, 3_000 + 100 * step)
    needs.push(Batch { beam: oak_beam(side, side, length_mm), quantity: each_of })
    logs.grow_by(each_of, oak_log(length_mm + 10, 500 - step, 500 - step))
  }

  for_lot(logs, needs, 10).supplied
}

test "each log is kept for the longest beam that it can give, all along a chain" {
  (steps, each_of) = each((3, 100), (5, 7), (13, 1))
  expect supplied_by_chain(steps, each_of) == List.filled(steps, each_of)
}

// Tolls spread along a chain a little in each round, so the rounds can end before they've settled.
test "a long chain loses at most one beam in a hundred" {
  expect supplied_by_chain(20, 5).sum() >= 99
}

// A search that merged near ties left 50 mm more of this log unused.
test "a log gives the very most, even against more beams than can be shared out exactly" {
  needs = [1_010, 1_930, 1_770, 1_765].map(length_mm => Batch {
    beam: oak_beam(150, 150, length_mm),
    quantity: 10,
  })

  expect for_lot([oak_log(12_000, 400, 300)], needs, 10).volume == 268_425_000
}

// How every lot was once planned: the poorest log first, and each for the most that it can give.
fn volume_log_by_log(logs: [Sawlog], needs: [Batch]) -> Int {
  var left = needs.map(need => need.quantity), volume = 0
  for log in logs.sorted_by(
    log => (-Int(log.grade), log.small_end_mm, log.length_mm, log.large_end_mm)
  ) {
    for cut in one_log.saw(log, needs, left, 10) {
      left[cut.need] -= 1
      volume += needs[cut.need].beam.volume()
    }
  }

  volume
}

test "a larger lot never gets less than log by log, and its order of listing doesn't matter" (
  seed: u64,
) {
  set_time_limit(120s)
  var rng = random.new(seed)
  var needs = samples.any_needs(edit rng, 20)
  var logs = List.filled_by(1 + rng.below(12), _ => samples.any_log(edit rng))

  // Some logs differ from another only in their species.
  for edit need in needs[..5] { need.beam.species = "ash" }
  logs += logs.first_items(3).map(log => Sawlog { ..log, species: "ash" })

  plan = for_lot(logs, needs, 10)
  expect plan.volume >= volume_log_by_log(logs, needs)
  expect for_lot(logs, needs, 10) == plan
  expect for_lot(rng.sample(logs, logs.size), needs, 10).supplied == plan.supplied
}

test "no log has room left for a beam that's still needed, and the order of listing doesn't matter" (
  seed: u64,
) {
  var rng = random.new(seed)
  needs = samples.any_needs(edit rng, each(6, 15))
  var logs = List.filled_by(6, _ => samples.any_log(edit rng))
  plan = for_lot(logs, needs, 10)
  for i, log in logs {
    used_mm = plan.cuts[i].last()?.end_mm else 0
    for need, batch in needs {
      fits = log.suits(batch.beam) and log.holds(batch.beam, used_mm + 10 + batch.beam.length_mm)
      expect not fits or plan.supplied[need] == batch.quantity
    }
  }

  rng.shuffle(edit logs)
  expect for_lot(logs, needs, 10).supplied == plan.supplied
}

// Planning panics if the search ever chooses a beam that doesn't fit, or one too many.
test "any lot can be planned for any orders" (
  logs: List<Sawlog>,
  orders: List<(Beam, u32)>,
  allowance: Allowance,
) {
  oak = logs.map(log => Sawlog { ..log, species: "oak" })
  needs =
    orders.map(((beam, quantity)) => Batch { beam: Beam { ..beam, species: "oak" }, quantity })
  expect for_lot(oak, needs, allowance).cuts.size == logs.size
}
