import random
import ./plan
import ./samples { oak_beam, oak_log }
import ./timber { Beam, Species }

// With no allowance, each of these logs gives three of the thick beams, to the millimeter.
test "a volume is ruled out once the logs or the needs are too few for it" {
  logs = List.filled(20, oak_log(3_000, 300, 300))
  thick = Batch { beam: oak_beam(100, 200, 1_000), quantity: each(30, 60, 90) }
  needs = [thick, Batch { beam: oak_beam(100, 100, 1_000), quantity: 99 }]
  most = F64(plan.for_lot(logs, needs, 0).volume)
  expect Outlook(needs, 0).might_cover(logs, most)
    and not Outlook(needs, 0).might_cover(logs, most * 1.01)
  expect Outlook([], 0).might_cover(logs, 0.0) and not Outlook([], 0).might_cover(logs, 1.0)
}

test "what a lot's plan covers is never ruled out" (seed: u64) {
  set_time_limit(120s)
  var rng = random.new(seed)
  woods: List<Species> = ["oak", "oak", "ash"]
  logs = List.filled_by(rng.between(1, 30), _ => Sawlog {
    ..samples.any_log(edit rng),
    species: woods[rng.below(3)],
  })

  // Short beams waste little of a log, which leaves the sum the least room for a slip.
  (longest_mm, most) = ([400, 3_000][rng.below(2)], [3, 30, 300][rng.below(3)])
  needs = samples.any_needs(edit rng, rng.between(1, 8)).map(need => Batch {
    beam: Beam {
      ..need.beam,
      species: woods[rng.below(3)],
      length_mm: rng.between(300, longest_mm),
    },
    quantity: rng.between(1, most),
  })

  allowance = [0, 10, 1_000][rng.below(3)]
  covered = plan.for_lot(logs, needs, allowance).volume
  expect Outlook(needs, allowance).might_cover(logs, F64(covered))
}
