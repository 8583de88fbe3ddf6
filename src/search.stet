// Chooses the beams that get the most volume out of one log.
//
// Thick beams have to lie nearer the large end, so any set of beams that fits at all fits in order
// of their diagonals. That makes this a knapsack. It offers the beams in that order to a list of
// partly sawn logs, and forgets any of those that uses more length than another for no more volume.
import ./demand { Batch }
import ./layout { Allowance }
import ./timber { Beam, Sawlog }

// The choice is the best there is, unless it takes more partly sawn logs than this to find it.
// Then those that have used nearly the same length are treated as one, which bounds the time.
pub const most_partials = 256

// The positions of the needs, in the order that their beams would lie along a log.
pub fn thickest_first(needs: [Batch]) -> List<Size> {
  var order = List.filled_by(needs.size, i => Size(i))
  order.sort_by_int(need => -needs[need].beam.diagonal_squared())
  order
}

// Returns the need of each beam to cut, from the large end. It takes at most `left[need]` of each.
pub fn choose(
  log: Sawlog,
  needs: [Batch],
  order: [Size],
  left: [Size],
  allowance: Allowance,
  limit: Size = most_partials,
) -> List<Size> {
  var search = Search {}
  for need in order {
    beam = needs[need].beam
    if not layout.could_give(log, beam, allowance) { continue }

    for _ in 0..left[need] {
      if not search.offer(log, need, beam, allowance) { break }
      while search.partials.size > limit { search.coarsen() }
    }
  }

  search.best()
}

// A partly sawn log. `step` is its last beam. While `is_new`, it has one more beam after that.
type Partial { used_mm: Size, volume: Int, step: Size?, is_new: Bool = false }

type Step { need: Size, previous: Size? }

// Along `partials`, both the length used and the volume rise. There's at most one in each band of
// lengths, and a band is `1 << band_bits` millimeters.
type Search {
  partials: List<Partial> = [Partial { used_mm: 0, volume: 0, step: none }],
  steps: List<Step> = [],
  band_bits: Size = 0,
}

// Tries one more of this beam on the end of each partial. Returns whether that was any use.
fn Search.offer(edit self, log: Sawlog, need: Size, beam: Beam, allowance: Allowance) -> Bool {
  var merged = List<Partial>(), next = 0
  merged.reserve(2 * @partials.size)
  for partial in @partials {
    used_mm = partial.used_mm + allowance + beam.length_mm
    if not log.holds(beam, used_mm) { break }

    while next < @partials.size and @partials[next].used_mm <= used_mm {
      keep_if_better(edit merged, @partials[next], @band_bits)
      next += 1
    }

    longer = Partial { ..partial, used_mm, volume: partial.volume + beam.volume(), is_new: true }
    keep_if_better(edit merged, longer, @band_bits)
  }

  for partial in @partials[next..] { keep_if_better(edit merged, partial, @band_bits) }

  steps_before = @steps.size
  for edit partial in merged {
    if not partial.is_new { continue }
    @steps.push(Step { need, previous: partial.step })
    partial.step = @steps.size - 1
    partial.is_new = false
  }

  @partials = merged
  @steps.size > steps_before
}

// `partial` uses at least as much length as any in the list.
fn keep_if_better(edit partials: List<Partial>, partial: Partial, band_bits: Size) {
  if partials.last() is some(last) {
    if partial.volume <= last.volume { return }
    if (partial.used_mm >> band_bits) == (last.used_mm >> band_bits) { _ = partials.pop() }
  }

  partials.push(partial)
}

fn Search.coarsen(edit self) {
  @band_bits += 1
  var kept = List<Partial>()
  for partial in @partials { keep_if_better(edit kept, partial, @band_bits) }
  @partials = kept
}

fn Search.best(self) -> List<Size> {
  var chosen = List<Size>(), step = @partials[@partials.size - 1].step
  while step is some(at) {
    chosen.push(@steps[at].need)
    step = @steps[at].previous
  }

  chosen.reverse()
  chosen
}
