import random
import ./samples { most_volume, oak_beam, oak_log }

fn volume_of(chosen: [Size], needs: [Batch]) -> Int {
  chosen.sum(need => needs[need].beam.volume())
}

test "a search by worth gives up a larger beam for those that are worth more" {
  needs = [
    Batch { beam: oak_beam(200, 200, 3_000), quantity: 1 },
    Batch { beam: oak_beam(100, 100, 1_000), quantity: 9 },
  ]
  worths = [[5.0, 0.0, 0.0, 0.0], [3.0, 2.0, 1.0, 0.0]]
  var search = Search()
  (short, long) = (oak_log(3_030, 300, 300), oak_log(4_040, 300, 300))
  expect search.choose_by_worth(short, needs, [0, 1], 10, 5.0, (i, n) => worths[i][n]) == [1, 1, 1]
  expect search.choose_by_worth(long, needs, [0, 1], 10, 5.0, (i, n) => worths[i][n]) == [0, 1]
  expect search.choose_by_worth(long, needs, [0, 1], 10, 8.0, (i, n) => worths[i][n]) is none
}

test "a search by worth is as good as trying every sequence, if beams are worth their volume" (
  seed: u64,
) {
  var rng = random.new(seed), search = Search()
  for _ in 0..10 {
    (log, allowance) = (samples.any_log(edit rng), rng.below(30))
    var needs = samples.any_needs(edit rng, 4)
    order = thickest_first(needs).filter(need => log.suits(needs[need].beam))
    most = most_volume(log, edit needs, allowance, 0)
    to_beat = F64(most - 1 - rng.below(most + 1))
    found = search.choose_by_worth(log, needs, order, allowance, to_beat, (need, n) => {
      if n < needs[need].quantity { F64(needs[need].beam.volume()) } else { 0.0 }
    })

    chosen = found else panic("the search missed a choice that beats {to_beat}")
    expect volume_of(chosen, needs) == most
    expect layout.lay_out(chosen, log, needs, allowance).size == chosen.size
  }
}

test "a search that has to coarsen still fits, and comes within 2% of the best" (seed: u64) {
  set_time_limit(120s)
  var rng = random.new(seed)
  log = oak_log(12_000, 400, 300)
  needs = List.filled_by(16, _ => Batch {
    beam: oak_beam(150, 150, 1_000 + rng.below(3_000)),
    quantity: 1 + rng.below(2),
  })

  var search = Search()
  found = search.choose_by_worth(log, needs, thickest_first(needs), 10, 0.0, (need, n) => {
    if n < needs[need].quantity { F64(needs[need].beam.volume()) } else { 0.0 }
  }, limit: 256)

  chosen = found else panic("the search found nothing")
  expect layout.lay_out(chosen, log, needs, 10).size == chosen.size
  for need, batch in needs { expect chosen.count(each => each == need) <= batch.quantity }
  expect volume_of(chosen, needs) * 100 >= samples.most_volume_by_mm(log, needs, 10) * 98
}
