// Measures how near the plans of ordinary lots come to the most that could be sawn, for
// slow/README.md. Run it with `stet build slow/nearness.stet && tmp/nearness`.
//
// The most isn't known for lots of this size, so each plan is compared with a ceiling. Charge any
// toll on each beam. No way of sawing covers more than the tolls on all that's lacking, plus the
// most that each log could earn after tolls if it had all of those beams to itself. This looks for
// the lowest such sum.
import random
import /src/demand { Batch }
import /src/plan
import /src/search { Search, thickest_first }
import /src/timber { Sawlog }
import ./drawn { allowance, any_log, any_need }

// With room for this many partly sawn logs, a search merges none, and so finds the very most.
const every_length = 30_001

data Shape { lots: Size, logs: Size, lines: Size, most_of_each: Size }

const shapes = [
  Shape { lots: 200, logs: 8, lines: 10, most_of_each: 4 },
  Shape { lots: 80, logs: 25, lines: 10, most_of_each: 10 },
  Shape { lots: 10, logs: 25, lines: 200, most_of_each: 5 },
  Shape { lots: 20, logs: 100, lines: 20, most_of_each: 20 },
  Shape { lots: 5, logs: 100, lines: 200, most_of_each: 3 },
  Shape { lots: 3, logs: 500, lines: 200, most_of_each: 20 },
  Shape { lots: 1, logs: 500, lines: 1_000, most_of_each: 5 },
]

// The plan's volume only sets the size of the steps.
fn ceiling(logs: [Sawlog], needs: [Batch], planned: F64) -> F64 {
  volumes = needs.map(need => F64(need.beam.volume()))
  choices = logs.map(log => thickest_first(needs).filter(need => log.suits(needs[need].beam)))
  var tolls = List.filled(needs.size, 0.0), trend = List.filled(needs.size, 0.0)
  var search = Search(), lowest = F64.infinity(), pace = 0.3, stalls = 0
  for _ in 0..1_000 {
    var sum = 0.0, surplus = needs.map(need => -F64(need.quantity))
    for need, batch in needs { sum += tolls[need] * F64(batch.quantity) }
    for i, log in logs {
      chosen = search.choose_by_worth(log, needs, choices[i], allowance, 0.0, (need, count) => {
        if count < needs[need].quantity { volumes[need] - tolls[need] } else { 0.0 }
      }, limit: every_length)

      for need in chosen else [] {
        sum += volumes[need] - tolls[need]
        surplus[need] += 1.0
      }
    }

    stalls = if sum < lowest { 0 } else { stalls + 1 }
    if stalls == 30 { (pace, stalls) = (pace * 0.6, 0) }
    lowest = min(lowest, sum)

    var squares = 0.0
    for need, edit each in trend {
      each = 0.7 * each + 0.3 * surplus[need]
      if tolls[need] == 0.0 { each = max(each, 0.0) }
      squares += each * each
    }

    if squares == 0.0 or lowest - planned < 1.0 { break }
    for need, edit toll in tolls {
      toll = max(0.0, toll + pace * (sum - planned) * trend[need] / squares)
    }
  }

  lowest
}

fn main() {
  var rng = random.new(1)
  for shape in shapes {
    var total = 0.0, worst = 0.0
    for _ in 0..shape.lots {
      logs = List.filled_by(shape.logs, _ => any_log(edit rng))
      needs = List.filled_by(shape.lines, _ => any_need(edit rng, shape.most_of_each))

      planned = F64(plan.for_lot(logs, needs, allowance).volume)
      most = ceiling(logs, needs, planned)
      short = if most == planned { 0.0 } else { 100.0 * (most - planned) / most }
      total += short
      worst = max(worst, short)
    }

    (average, at_worst) = ((total / F64(shape.lots)).to_fixed(2), worst.to_fixed(2))
    Console.print("{shape}: {average}% short on average, {at_worst}% at worst")
  }
}
