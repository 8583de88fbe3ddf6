// Chooses the beams that are worth most in one log, at the caller's prices. A lot's logs are each
// searched many times over, so unlike one_log this may miss the very best to save time.
//
// Thick beams have to lie nearer the large end, so any set of beams that fits at all fits in order
// of their diagonals. That makes this a knapsack. It offers the beams in that order to a list of
// partly sawn logs, and forgets any of those that uses more length than another for no more worth.
import ./demand { Batch }
import ./layout { Allowance }
import ./timber { Beam, Sawlog }

// The choice is the best there is, unless it takes more partly sawn logs than this to find it.
// Then those that have used nearly the same length are treated as one, which bounds the time.
const most_partials = 64

// The positions of the needs, in the order that their beams would lie along a log.
pub fn thickest_first(needs: [Batch]) -> List<Size> {
  var order = List.filled_by(needs.size, i => Size(i))
  order.sort_by_int(need => -needs[need].beam.diagonal_squared())
  order
}

// Returns the need of each beam to cut, from the large end. `worth(need, n)` is what one more beam
// adds when the log has `n` of that need already. It mustn't rise with `n`, and the log has to suit
// each need in `order`. Returns none if it finds nothing that's worth more than `to_beat`, which
// saves it much of the search.
pub fn Search.choose_by_worth(
  edit self,
  log: Sawlog,
  needs: [Batch],
  order: [Size],
  allowance: Allowance,
  to_beat: F64,
  worth: fn(Size, Size) -> F64,
  limit: Size = most_partials,
) -> List<Size>? {
  @restart()
  @effort += 1 + 2 * order.size

  // The most that a millimeter of log can earn, from each need on.
  @rates.grow_to(order.size, 0.0)
  var top_rate = 0.0
  for at, need in reverse order {
    top_rate = max(top_rate, worth(need, 0) / F64(allowance + needs[need].beam.length_mm))
    @rates[at] = top_rate
  }

  for at, need in order {
    beam = needs[need].beam
    var count = 0, more = worth(need, 0)
    rest_mm = log.length_mm - allowance - beam.length_mm
    if more <= 0.0 or more + top_rate * F64(rest_mm) <= to_beat { continue }

    @drop_hopeless(log, @rates[at], max(to_beat, @most_worth()))
    if @partials.is_empty() { return none }

    while more > 0.0 and @offer(log, need, beam, more, allowance, limit) {
      count += 1
      more = worth(need, count)
    }
  }

  if @most_worth() > to_beat { @best() } else { none }
}

// A partly sawn log. `step` is its last beam. While `is_new`, it has one more beam after that.
type Partial { used_mm: Size, worth: F64, step: Size?, is_new: Bool = false }

const unsawn = Partial { used_mm: 0, worth: 0.0, step: none }

type Step { need: Size, previous: Size? }

// Along `partials`, both the length used and the worth rise. There's at most one in each band of
// lengths, and a band is `1 << band_bits` millimeters.
pub type Search {
  partials: List<Partial> = [unsawn],
  steps: List<Step> = [],
  band_bits: Size = 0,

  // These two are only kept to save allocating them again.
  merged: List<Partial> = [],
  rates: List<F64> = [],

  // Counts the work of all its searches, since a clock would give another plan each time.
  pub readonly effort: Size = 0,
}

pub fn Search.new() -> Search { Search {} }

fn Search.restart(edit self) {
  @partials.clear()
  @partials.push(unsawn)
  @steps.clear()
  @band_bits = 0
}

fn Search.most_worth(self) -> F64 { @partials[@partials.size - 1].worth }

// Forgets the partials that couldn't reach `goal`, even by earning `rate` to the end of the log.
fn Search.drop_hopeless(edit self, log: Sawlog, rate: F64, goal: F64) {
  @partials.retain(partial => partial.worth + rate * F64(log.length_mm - partial.used_mm) >= goal)
}

// Tries one more of this beam on the end of each partial. Returns whether that was any use.
fn Search.offer(
  edit self,
  log: Sawlog,
  need: Size,
  beam: Beam,
  worth: F64,
  allowance: Allowance,
  limit: Size,
) -> Bool {
  @effort += @partials.size
  @merged.clear()
  var next = 0
  for partial in @partials {
    used_mm = partial.used_mm + allowance + beam.length_mm
    if not log.holds(beam, used_mm) { break }

    while next < @partials.size and @partials[next].used_mm <= used_mm {
      keep_if_better(edit @merged, @partials[next], @band_bits)
      next += 1
    }

    longer = Partial { ..partial, used_mm, worth: partial.worth + worth, is_new: true }
    keep_if_better(edit @merged, longer, @band_bits)
  }

  for partial in @partials[next..] { keep_if_better(edit @merged, partial, @band_bits) }

  steps_before = @steps.size
  for edit partial in @merged {
    if not partial.is_new { continue }
    @steps.push(Step { need, previous: partial.step })
    partial.step = @steps.size - 1
    partial.is_new = false
  }

  swap(edit @partials, edit @merged)
  while @partials.size > limit { @coarsen() }
  @steps.size > steps_before
}

// `partial` uses at least as much length as any in the list.
fn keep_if_better(edit partials: List<Partial>, partial: Partial, band_bits: Size) {
  if partials.last() is some(last) {
    if partial.worth <= last.worth { return }
    if (partial.used_mm >> band_bits) == (last.used_mm >> band_bits) { _ = partials.pop() }
  }

  partials.push(partial)
}

fn Search.coarsen(edit self) {
  @band_bits += 1
  var kept = List<Partial>()
  for partial in @partials { keep_if_better(edit kept, partial, @band_bits) }
  @partials = kept
}

fn Search.best(self) -> List<Size> {
  var chosen = List<Size>(), step = @partials[@partials.size - 1].step
  while step is some(at) {
    chosen.push(@steps[at].need)
    step = @steps[at].previous
  }

  chosen.reverse()
  chosen
}
