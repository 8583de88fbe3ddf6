import random
import ./samples { oak_beam, oak_log }
import ./timber { Beam }

test "a lot is credited with what's needed, however much more it could give" {
  needs = [Batch { beam: oak_beam(100, 100, 2_000), quantity: 3 }]
  plan = for_lot(List.filled(5, oak_log(4_100, 300, 300)), needs, 10)
  expect plan.supplied == [3] and plan.volume == 60_000_000
  expect plan.cuts.map(cuts => cuts.size) == [2, 1, 0, 0, 0]
}

test "a lot is credited with nothing if nothing is needed" {
  expect for_lot([oak_log(4_100, 300, 300)], [], 10).volume == 0
}

test "a good log is kept for the beam that only it can give" {
  needs = [
    Batch { beam: oak_beam(150, 150, 3_000, :c), quantity: 1 },
    Batch { beam: oak_beam(100, 100, 3_000, :a), quantity: 1 },
  ]
  logs = [oak_log(3_100, 300, 300, grade: :a), oak_log(3_100, 300, 300, grade: :c)]
  expect for_lot(logs, needs, 10).supplied == [1, 1]
}

test "a thick log is kept for the beam that only it can give" {
  needs = [
    Batch { beam: oak_beam(150, 150, 3_000), quantity: 1 },
    Batch { beam: oak_beam(200, 200, 1_600), quantity: 1 },
  ]
  expect for_lot([oak_log(3_100, 300, 300), oak_log(3_100, 220, 220)], needs, 10).supplied == [1, 1]
}

test "a long log is kept for the long beam, even if it's of the poorer grade" {
  needs = [
    Batch { beam: oak_beam(200, 200, 3_000, :c), quantity: 1 },
    Batch { beam: oak_beam(150, 150, 5_000, :c), quantity: 1 },
  ]
  logs = [oak_log(5_100, 320, 310, 10, :c), oak_log(3_100, 330, 320, 10, :a)]
  expect for_lot(logs, needs, 10).volume == 232_500_000
}

test "three logs give three beams, though two of them could each give a larger one" {
  needs = [
    Batch { beam: oak_beam(200, 200, 3_000), quantity: 1 },
    Batch { beam: oak_beam(200, 200, 5_000), quantity: 1 },
    Batch { beam: oak_beam(150, 150, 6_000), quantity: 1 },
  ]
  logs = [oak_log(6_100, 310, 310, 10), oak_log(5_100, 320, 320, 10), oak_log(3_100, 330, 330, 10)]
  plan = for_lot(logs, needs, 10)
  expect plan.supplied == [1, 1, 1] and plan.volume == 455_000_000
}

test "in a full lot too, the long logs are kept for the long beams" {
  needs = [
    Batch { beam: oak_beam(200, 200, 3_000), quantity: 250 },
    Batch { beam: oak_beam(150, 150, 5_000), quantity: 250 },
  ]
  logs =
    List.filled(250, oak_log(5_100, 320, 310, 10)) + List.filled(250, oak_log(3_100, 330, 320, 10))
  plan = for_lot(logs, needs, 10)
  expect plan.supplied == [250, 250] and plan.volume == 58_125_000_000
}

test "no log has room left for a beam that's still needed, and the order of listing doesn't matter" (
  seed: u64,
) {
  var rng = random.new(seed)
  needs = samples.any_needs(edit rng, 6)
  var logs = List.filled_by(6, _ => samples.any_log(edit rng))
  plan = for_lot(logs, needs, 10)
  for i, log in logs {
    used_mm = plan.cuts[i].last()?.end_mm else 0
    for need, batch in needs {
      fits = log.suits(batch.beam) and log.holds(batch.beam, used_mm + 10 + batch.beam.length_mm)
      expect not fits or plan.supplied[need] == batch.quantity
    }
  }

  rng.shuffle(edit logs)
  expect for_lot(logs, needs, 10).supplied == plan.supplied
}

// Planning panics if the search ever chooses a beam that doesn't fit, or one too many.
test "any lot can be planned for any orders" (
  logs: List<Sawlog>,
  orders: List<(Beam, u32)>,
  allowance: Allowance,
) {
  oak = logs.map(log => Sawlog { ..log, species: "oak" })
  needs =
    orders.map(((beam, quantity)) => Batch { beam: Beam { ..beam, species: "oak" }, quantity })
  expect for_lot(oak, needs, allowance).cuts.size == logs.size
}
