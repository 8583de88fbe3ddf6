// Rules out that a lot covers some volume, in a small part of the time that its plan takes.
//
// Charge any toll on each millimeter of each beam. No way of sawing covers more than the tolls on
// all that's lacking, plus what the logs would earn if each of their millimeters went to the beam
// that pays most after its toll. This looks for tolls that bring that sum under the volume.
import ./demand { Batch }
import ./layout { Allowance }
import ./timber { Sawlog }

// A larger lot gets more rounds, since its plan takes longer.
const rounds_for_one_log = 40

// Each round aims this far past the volume, or the steps would shrink to nothing short of it.
const overshoot = 1.002

// This is far more than the sum can lose to rounding.
const margin = 1.000_001

// The needs are in order of their diagonals, and the other lists have an item for each.
pub type Outlook {
  needs: List<Batch>,
  rates: List<F64>,      // the volume of each millimeter that its beam and allowance take
  wanted_mm: List<F64>,  // the length of log that all of its beams would take
}

pub fn Outlook.new(needs: [Batch], allowance: Allowance) -> Outlook {
  sorted = needs.sorted_by(need => need.beam.diagonal_squared())
  Outlook {
    rates: sorted.map(need => F64(need.beam.volume()) / F64(allowance + need.beam.length_mm)),
    wanted_mm: sorted.map(need => F64(need.quantity * (allowance + need.beam.length_mm))),
    needs: sorted,
  }
}

// Returns false only if no way of sawing the logs gives this many cubic millimeters of the needs.
pub fn Outlook.might_cover(self, logs: [Sawlog], volume: F64) -> Bool {
  stretches = stretches_of(logs, @needs)
  var tolls = List.filled(@needs.size, 0.0), surplus_mm = copy tolls
  for _ in 0..rounds_for_one_log * logs.size.isqrt() {
    var sum = 0.0
    for need, toll in tolls {
      sum += toll * @wanted_mm[need]
      surplus_mm[need] = -@wanted_mm[need]
    }

    for of_wood in stretches {
      var top_rate = 0.0, top: Size? = none
      for stretch in of_wood {
        rate = @rates[stretch.need] - tolls[stretch.need]
        if rate > top_rate { (top_rate, top) = (rate, stretch.need) }
        sum += top_rate * stretch.length_mm
        if top is some(need) { surplus_mm[need] += stretch.length_mm }
      }
    }

    if sum * margin < volume { return false }

    var squares = 0.0
    for need, surplus in surplus_mm {
      if surplus > 0.0 or tolls[need] > 0.0 { squares += surplus * surplus }
    }

    if squares == 0.0 { break }
    step = (sum * overshoot - volume) / squares
    for need, edit toll in tolls { toll = max(0.0, toll + step * surplus_mm[need]) }
  }

  true
}

// The total length of log in which this need's beam would fit, but not the next thicker one.
type Stretch { need: Size, length_mm: F64 }

// For each species and grade of log, there's a stretch for each need that it suits, in their order.
fn stretches_of(logs: [Sawlog], needs: [Batch]) -> List<List<Stretch>> {
  logs.group_by(log => (log.species, log.grade)).map((_, alike) => {
    var stretches = List<Stretch>(), thicker_mm = 0
    for need, batch in reverse needs {
      if not alike[0].suits(batch.beam) { continue }
      reach_mm = alike.sum(log => if log.holds(batch.beam, 0) { log.reach(batch.beam) } else { 0 })
      stretches.push(Stretch { need, length_mm: F64(reach_mm - thicker_mm) })
      thicker_mm = reach_mm
    }

    stretches.reverse()
    stretches
  })
}
