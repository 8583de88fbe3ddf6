import random
import /src/demand { Batch }
import /src/plan
import /src/timber { Sawlog }
import ./bench { line }
import ./nearness { allowance, any_log }

fn lp(logs: [Sawlog], all: [Batch], goal: F64, its: Int) -> F64 {
  needs = all.sorted_by(n => n.beam.diagonal_squared())
  n = needs.size
  var h = List.filled(4, List.filled(n + 1, 0.0))
  for log in logs {
    for k, need in needs {
      if log.holds(need.beam, 0) { h[Int(log.grade)][k] += F64(log.reach(need.beam)) }
    }
  }

  lens = needs.map(x => F64(x.beam.length_mm + 10))
  rates = List.filled_by(n, k => F64(needs[k].beam.volume()) / lens[k])
  want = List.filled_by(n, k => F64(needs[k].quantity) * lens[k])

  // greedy: best rate first, into the least capable room, just to get prices
  var t = List.filled(n, 0.0), lowest = F64.infinity()
  var price = List.filled(4, List.filled(n, 0.0))
  for it in 0..its {
    var sum = 0.0, used = List.filled(n, 0.0)
    for g in 0..4 {
      var top = 0.0, arg = 0
      for k in 0..n {
        if Int(needs[k].beam.grade) >= g and rates[k] - t[k] > top {
          (top, arg) = (rates[k] - t[k], k)
        }

        sum += top * (h[g][k] - h[g][k + 1])
        if top > 0.0 { used[arg] += h[g][k] - h[g][k + 1] }
      }
    }

    for k in 0..n { sum += t[k] * want[k] }
    lowest = min(lowest, sum)
    var sq = 0.0
    for k in 0..n {
      if t[k] > 0.0 or used[k] > want[k] { sq += (used[k] - want[k]).powi(2) }
    }

    if sq == 0.0 { break }
    for k in 0..n {
      t[k] = max(0.0, t[k] + 0.5 * (sum - goal) * (used[k] - want[k]) / sq)
    }
  }

  lowest
}

fn main() {
  for shape in [0, 6, 9] {
    for most in [50, 200, 500] {
      var rng = random.new(1), out = ""
      var needs = demand.summed(List.filled_by(1000, _ => Batch {
        ..line(edit rng, shape),
        quantity: rng.between(1, most),
      }))

      for round in 0..9 {
        logs = List.filled_by(500, _ => any_log(edit rng))
        p = plan.for_lot(logs, needs, allowance)
        if p.volume == 0 { break }
        v = F64(p.volume)
        if round % 2 == 0 {
          out += " | {p.volume / 1_000_000_000} lp {(100.0 * (lp(logs, needs, v, 3000) / v - 1.0)).to_fixed(1)} c {(100.0 * (F64(plan.ceiling(logs, needs, 10)) / v - 1.0)).to_fixed(1)}"
        }

        needs = demand.shortages(needs, p.supplies(needs))
      }

      Console.print("{shape} {most}{out}")
    }
  }
}
