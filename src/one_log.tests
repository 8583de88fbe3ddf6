import random
import ./samples { oak_beam, oak_log }

fn volume_sawn(log: Sawlog, needs: [Batch], allowance: Allowance) -> Int {
  cuts = saw(log, needs, needs.map(need => need.quantity), allowance)
  for need, batch in needs { expect cuts.count(cut => cut.need == need) <= batch.quantity }
  cuts.sum(cut => needs[cut.need].beam.volume())
}

fn chosen_for(log: Sawlog, needs: [Batch]) -> List<Size> {
  saw(log, needs, needs.map(need => need.quantity), 10).map(cut => cut.need)
}

test "the thick beam goes at the large end, whichever is listed first" {
  needs = [
    Batch { beam: oak_beam(100, 100, 2_000), quantity: 1 },
    Batch { beam: oak_beam(150, 200, 2_000), quantity: 5 },
  ]
  expect chosen_for(oak_log(4_100, 320, 180), needs) == [1, 0]
}

test "two shorter beams beat a long one, if there's room for the second allowance" {
  needs = [
    Batch { beam: oak_beam(100, 100, 3_000), quantity: 1 },
    Batch { beam: oak_beam(100, 100, 2_000), quantity: 2 },
  ]
  expect chosen_for(oak_log(4_020, 300, 300), needs) == [1, 1]
  expect chosen_for(oak_log(4_019, 300, 300), needs) == [0]
}

test "a log gives no more than is needed, and nothing of a better grade" {
  needs = [
    Batch { beam: oak_beam(100, 100, 1_000, :c), quantity: 2 },
    Batch { beam: oak_beam(100, 100, 1_000, :a), quantity: 9 },
  ]
  expect chosen_for(oak_log(9_000, 300, 300), needs) == [0, 0]
  expect chosen_for(oak_log(9_000, 300, 300), []).is_empty()
}

test "the choice is as good as trying every sequence of beams" (seed: u64) {
  var rng = random.new(seed)
  for _ in 0..10 {
    (log, allowance) = (samples.any_log(edit rng), rng.below(30))
    var needs = samples.any_needs(edit rng, 4)
    expect volume_sawn(log, needs, allowance) == samples.most_volume(log, edit needs, allowance, 0)
  }
}

// Logs of any length and taper, against many lengths of a few sections. Those have the most near
// ties.
test "a log gives the very most, whatever its shape and however many lengths are on order" (
  seed: u64,
) {
  set_time_limit(120s)
  var rng = random.new(seed)
  (log, allowance) = (samples.any_long_log(edit rng), [0, 10, rng.below(200)][rng.below(3)])
  needs = samples.many_lengths(edit rng)
  expect volume_sawn(log, needs, allowance) == samples.most_volume_by_mm(log, needs, allowance)
}

test "the smallest and the largest beams are sawn" {
  log = oak_log(30_000, 5_000, 5_000)
  expect volume_sawn(log, [Batch { beam: oak_beam(1, 1, 300), quantity: 1_000 }], 0) == 30_000
  expect volume_sawn(log, [Batch { beam: oak_beam(2_000, 2_000, 30_000), quantity: 2 }], 0)
    == 120_000_000_000
  expect volume_sawn(log, [Batch { beam: oak_beam(2_000, 2_000, 30_000), quantity: 2 }], 1_000) == 0
}
