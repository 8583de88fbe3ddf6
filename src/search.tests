import random
import ./samples { oak_beam, oak_log }

fn chosen_for(
  log: Sawlog,
  needs: [Batch],
  allowance: Allowance = 10,
  limit: Size = most_partials,
) -> List<Size> {
  choose(log, needs, thickest_first(needs), needs.map(need => need.quantity), allowance, limit)
}

fn volume_of(chosen: [Size], needs: [Batch]) -> Int {
  chosen.sum(need => needs[need].beam.volume())
}

test "the thick beam goes at the large end, whichever is listed first" {
  needs = [
    Batch { beam: oak_beam(100, 100, 2_000), quantity: 1 },
    Batch { beam: oak_beam(150, 200, 2_000), quantity: 5 },
  ]
  expect chosen_for(oak_log(4_100, 320, 180), needs) == [1, 0]
}

test "two shorter beams beat a long one, if there's room for the second allowance" {
  needs = [
    Batch { beam: oak_beam(100, 100, 3_000), quantity: 1 },
    Batch { beam: oak_beam(100, 100, 2_000), quantity: 2 },
  ]
  expect chosen_for(oak_log(4_020, 300, 300), needs) == [1, 1]
  expect chosen_for(oak_log(4_019, 300, 300), needs) == [0]
}

test "a log gives no more than is needed, and nothing of a better grade" {
  needs = [
    Batch { beam: oak_beam(100, 100, 1_000, :c), quantity: 2 },
    Batch { beam: oak_beam(100, 100, 1_000, :a), quantity: 9 },
  ]
  expect chosen_for(oak_log(9_000, 300, 300), needs) == [0, 0]
  expect chosen_for(oak_log(9_000, 300, 300), []).is_empty()
}

// The model tries every sequence of beams, in every order, with the geometry done in floats.
fn most_volume(log: Sawlog, edit needs: List<Batch>, allowance: Int, from_mm: Int) -> Int {
  var most = 0
  for i in 0..needs.size {
    beam = copy needs[i].beam
    to_mm = from_mm + allowance + beam.length_mm
    if needs[i].quantity == 0 or to_mm > log.length_mm or Int(beam.grade) < Int(log.grade) {
      continue
    }

    taper = F64((log.large_end_mm - log.small_end_mm) * to_mm) / F64(log.length_mm)
    diagonal = F64(beam.width_mm * beam.width_mm + beam.height_mm * beam.height_mm).sqrt()
    if diagonal > F64(log.large_end_mm - 2 * log.bark_mm) - taper { continue }

    needs[i].quantity -= 1
    rest = most_volume(log, edit needs, allowance, to_mm)
    most = max(most, beam.width_mm * beam.height_mm * beam.length_mm + rest)
    needs[i].quantity += 1
  }

  most
}

test "the choice is as good as trying every sequence of beams" (seed: u64) {
  var rng = random.new(seed)
  for _ in 0..10 {
    (log, allowance) = (samples.any_log(edit rng), rng.below(30))
    var needs = samples.any_needs(edit rng, 4)
    chosen = chosen_for(log, needs, allowance)
    expect volume_of(chosen, needs) == most_volume(log, edit needs, allowance, 0)
    expect layout.lay_out(chosen, log, needs, allowance).size == chosen.size
  }
}

test "a search by worth gives up a larger beam for those that are worth more" {
  needs = [
    Batch { beam: oak_beam(200, 200, 3_000), quantity: 1 },
    Batch { beam: oak_beam(100, 100, 1_000), quantity: 9 },
  ]
  worths = [[5.0, 0.0, 0.0, 0.0], [3.0, 2.0, 1.0, 0.0]]
  var search = Search()
  (short, long) = (oak_log(3_030, 300, 300), oak_log(4_040, 300, 300))
  expect search.choose_by_worth(short, needs, [0, 1], 10, 5.0, (i, n) => worths[i][n]) == [1, 1, 1]
  expect search.choose_by_worth(long, needs, [0, 1], 10, 5.0, (i, n) => worths[i][n]) == [0, 1]
  expect search.choose_by_worth(long, needs, [0, 1], 10, 8.0, (i, n) => worths[i][n]) is none
}

test "a search by worth is as good as trying every sequence, if beams are worth their volume" (
  seed: u64,
) {
  var rng = random.new(seed), search = Search()
  for _ in 0..10 {
    (log, allowance) = (samples.any_log(edit rng), rng.below(30))
    var needs = samples.any_needs(edit rng, 4)
    order = thickest_first(needs).filter(need => log.suits(needs[need].beam))
    most = most_volume(log, edit needs, allowance, 0)
    to_beat = F64(most - 1 - rng.below(most + 1))
    found = search.choose_by_worth(log, needs, order, allowance, to_beat, (need, n) => {
      if n < needs[need].quantity { F64(needs[need].beam.volume()) } else { 0.0 }
    })

    chosen = found else panic("the search missed a choice that beats {to_beat}")
    expect volume_of(chosen, needs) == most
    expect layout.lay_out(chosen, log, needs, allowance).size == chosen.size
  }
}

test "a search that has to coarsen still fits, and comes within 2% of the best" (seed: u64) {
  set_time_limit(120s)
  var rng = random.new(seed)
  log = oak_log(12_000, 400, 300)
  needs = List.filled_by(16, _ => Batch {
    beam: oak_beam(150, 150, 1_000 + rng.below(3_000)),
    quantity: 1 + rng.below(2),
  })

  chosen = chosen_for(log, needs)
  expect layout.lay_out(chosen, log, needs, 10).size == chosen.size
  for need, batch in needs { expect chosen.count(each => each == need) <= batch.quantity }
  expect volume_of(chosen, needs) * 100
    >= volume_of(chosen_for(log, needs, limit: 30_000), needs) * 98
}
