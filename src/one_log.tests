import random
import ./samples { oak_beam, oak_log }

fn volume_sawn(log: Sawlog, needs: [Batch], allowance: Allowance) -> Int {
  cuts = saw(log, needs, needs.map(need => need.quantity), allowance)
  for need, batch in needs { expect cuts.count(cut => cut.need == need) <= batch.quantity }
  cuts.sum(cut => needs[cut.need].beam.volume())
}

// Logs of any length and taper, against many lengths of a few sections. Those have the most near
// ties.
test "a log gives the very most, whatever its shape and however many lengths are on order" (
  seed: u64,
) {
  set_time_limit(120s)
  var rng = random.new(seed)
  (log, allowance) = (samples.any_long_log(edit rng), [0, 10, rng.below(200)][rng.below(3)])
  needs = samples.many_lengths(edit rng)
  expect volume_sawn(log, needs, allowance) == samples.most_volume_by_mm(log, needs, allowance)
}

test "the smallest and the largest beams are sawn" {
  log = oak_log(30_000, 5_000, 5_000)
  expect volume_sawn(log, [Batch { beam: oak_beam(1, 1, 300), quantity: 1_000 }], 0) == 30_000
  expect volume_sawn(log, [Batch { beam: oak_beam(2_000, 2_000, 30_000), quantity: 2 }], 0)
    == 120_000_000_000
  expect volume_sawn(log, [Batch { beam: oak_beam(2_000, 2_000, 30_000), quantity: 2 }], 1_000) == 0
}
