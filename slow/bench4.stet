import cores
import random
import /src/demand { Batch }
import /src/plan
import /src/timber { Sawlog }
import ./bench { line }
import ./nearness { allowance, any_log }

fn main() {
  var cases = List<(Int, Int, Int, Int, Int)>()
  for shape in [0, 2, 6, 9, 11] {
    for lines in [30, 200, 1000] {
      for most in [3, 20, 200] {
        for size in [3, 25, 500] {
          for long in [1, 2] { cases.push((shape, lines, most, size, long)) }
        }
      }
    }
  }

  out = cores.map(cases, ((shape, lines, most, size, long)) => {
    var rng = random.new(1)
    needs = demand.summed(List.filled_by(lines, _ => Batch {
      ..line(edit rng, shape),
      quantity: rng.between(1, most),
    }))

    lots = List.filled_by(500 / size, _ => List.filled_by(size, _ => {
      log = any_log(edit rng)
      Sawlog { ..log, length_mm: log.length_mm * long }
    }))

    t = Clock.monotonic()
    v = lots.sum(logs => plan.for_lot(logs, needs, allowance).volume)
    "{shape} {lines} {most} {size} {long} {v} {(Clock.monotonic() - t).micros() / 500}"
  })

  for each in out { Console.print(each) }
}
