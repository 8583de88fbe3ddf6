// Shares a few beams among a lot's logs in the best way that there is.
//
// It goes through the logs, and works out every set of the beams that those so far could give. For
// each set it keeps only the way that uses least of the current log, since a log is never thinner
// nearer its large end. So the time grows with the number of sets, and not with the ways to saw
// them.
import ./demand { Batch }
import ./layout { Allowance }
import ./timber { Sawlog }

// Each beam more would double the time.
pub const most_beams = 12

// The need of each single beam. A set of these is a number, with a bit for each position here.
type Beams = List<Size> where it.size <= most_beams

// Returns the need of each beam to cut from each log, from its large end. Returns none if the logs
// could give more than `most_beams` of the lacking beams.
pub fn share(logs: [Sawlog], needs: [Batch], allowance: Allowance) -> List<List<Size>>? {
  beams = try single_beams(logs, needs, allowance)
  var ways = List.filled(1 << beams.size, Way { used_mm: unreached, log: 0, beam: 0 })
  ways[0].used_mm = 0
  for i, log in logs {
    for edit way in ways {
      if way.used_mm != unreached { way.used_mm = 0 }
    }

    saw(edit ways, log, i, beams, needs, allowance)
  }

  read_back(largest_set(ways, beams, needs), ways, beams, logs.size)
}

// Leaves out the beams that none of the logs could give.
fn single_beams(logs: [Sawlog], needs: [Batch], allowance: Allowance) -> Beams? {
  var beams = List<Size>()
  for need, batch in needs {
    if not logs.any(log => layout.could_give(log, batch.beam, allowance)) { continue }
    if batch.quantity > most_beams - beams.size { return none }
    beams.grow_by(batch.quantity, need)
  }

  beams
}

// How a set of beams is sawn: the last of them, the log that it's in, and how much of the current
// log is used.
type Way { used_mm: Size, log: Size, beam: Size }

// This is longer than any log.
const unreached = 30_001

// Tries each beam after each set. A set comes after all those that it contains, so its own way is
// settled by then.
fn saw(
  edit ways: List<Way>,
  log: Sawlog,
  number: Size,
  beams: Beams,
  needs: [Batch],
  allowance: Allowance,
) {
  suits = beams.map(need => log.suits(needs[need].beam))
  for set in 0..ways.size {
    used_mm = ways[set].used_mm
    if used_mm == unreached { continue }

    for beam, need in beams {
      end_mm = used_mm + allowance + needs[need].beam.length_mm
      larger = set | (1 << beam)
      if suits[beam] and end_mm < ways[larger].used_mm and log.holds(needs[need].beam, end_mm) {
        ways[larger] = Way { used_mm: end_mm, log: number, beam }
      }
    }
  }
}

fn has(set: Size, beam: Size) -> Bool { ((set >> beam) & 1) == 1 }

// The first set wins a tie, so the order of the logs has no effect on which it is.
fn largest_set(ways: [Way], beams: Beams, needs: [Batch]) -> Size {
  var largest: Size = 0, most = 0
  for set, way in ways {
    if way.used_mm == unreached { continue }
    var volume = 0
    for beam, need in beams {
      if has(set, beam) { volume += needs[need].beam.volume() }
    }

    if volume > most { (largest, most) = (set, volume) }
  }

  largest
}

fn read_back(set: Size, ways: [Way], beams: Beams, log_count: Size) -> List<List<Size>> {
  var chosen = List.filled(log_count, List<Size>()), rest = set
  while rest != 0 {
    way = ways[rest]
    chosen[way.log].insert(0, beams[way.beam])
    rest -= 1 << way.beam
  }

  chosen
}
