// Shares a few beams among a lot's logs in the best way that there is.
//
// It goes through the logs, and works out every set of the beams that those so far could give. For
// each set it keeps only the way that uses least of the current log, since a log is never thinner
// nearer its large end. So the time grows with the number of sets, and not with the ways to saw
// them.
import ./demand { Batch }
import ./layout { Allowance, Cut, cuts_for, is_way_to_saw, volume_cut }
import ./timber { Sawlog }

part proofs/exact

// Each beam more would double the time.
pub const most_beams = 12

// The need of each single beam. A set of these is a number, with a bit for each position here.
type Beams = List<Size> where it.size <= most_beams

// Returns the need of each beam to cut from each log, from its large end. Returns none if the logs
// could give more than `most_beams` of the lacking beams.
pub fn share(logs: [Sawlog], needs: [Batch], allowance: Allowance) -> List<List<Size>>? {
  claim if lacking_within_reach(logs, needs, allowance) <= 12 { result is not none }
  claim if result is some(chosen) {
    chosen.size == logs.size and every rival: List<List<Cut>> {
      if is_way_to_saw(rival, logs, needs, allowance) {
        volume_cut(rival, needs) <= volume_chosen(chosen, needs)
      }
    }
  }

  beams = try single_beams(logs, needs, allowance)
  var ways = List.filled(1 << beams.size, Way { used_mm: unreached, log: 0, beam: 0 })
  ways[0].used_mm = 0
  for i, log in logs {
    invariant every rival: List<List<Cut>> {
      if is_way_to_saw(rival, logs, needs, allowance) {
        is_reached(ways, set_of(rival[..i], beams))
      }
    }

    start_log(edit ways, beams)
    saw(edit ways, log, i, beams, needs, allowance)
    proof rivals_are_followed(ways, i, logs, beams, needs, allowance)
  }

  largest = largest_set(ways, beams, needs)
  proof volume_by_need(largest, beams, needs)
  proof rivals_are_sets(logs, beams, needs, allowance)
  read_back(largest, ways, beams, logs.size)
}

pub spec fn lacking_of_species(logs: [Sawlog], needs: [Batch]) -> Int {
  needs.sum(need => if logs.any(log => log.species == need.beam.species) {
    need.quantity
  } else {
    0
  })
}

// The lacking beams that one of the logs could give, if it gave no other.
pub spec fn lacking_within_reach(logs: [Sawlog], needs: [Batch], allowance: Int) -> Int {
  claim result <= lacking_of_species(logs, needs)

  needs.sum(need => if logs.any(log => layout.fits_alone(log, need.beam, allowance)) {
    need.quantity
  } else {
    0
  })
}

pub spec fn times_chosen(chosen: [List<Size>], need: Int) -> Int {
  chosen.sum(of_log => of_log.count(each => each == need))
}

pub spec fn volume_chosen(chosen: [List<Size>], needs: [Batch]) -> Int {
  range_list(0, needs.size).sum(need => times_chosen(chosen, need) * needs[need].beam.volume())
}

pub proof fn cuts_are_as_chosen(cuts: [List<Cut>], chosen: [List<Size>], needs: [Batch]) {
  require cuts.size == chosen.size
  require every i, of_log in cuts {
    of_log.size == chosen[i].size and every at, cut in of_log { cut.need == chosen[i][at] }
  }

  claim volume_cut(cuts, needs) == volume_chosen(chosen, needs)

  prove every need in 0..needs.size { cuts_for(cuts, need) == times_chosen(chosen, need) }
}

// Leaves out the beams that none of the logs could give.
fn single_beams(logs: [Sawlog], needs: [Batch], allowance: Allowance) -> Beams? {
  claim if lacking_within_reach(logs, needs, allowance) <= 12 { result is not none }
  claim if result is some(beams) { has_all_beams(beams, logs, needs, allowance) }

  var beams = List<Size>()
  for need, batch in needs {
    invariant beams.size <= lacking_within_reach(logs, needs[..need], allowance)
    invariant every each in beams { each < need }
    invariant every done in 0..need {
      if logs.any(log => layout.could_give(log, needs[done].beam, allowance)) {
        listed(beams, done) == needs[done].quantity
      }
    }

    if not logs.any(log => layout.could_give(log, batch.beam, allowance)) { continue }
    if batch.quantity > most_beams - beams.size { return none }
    beams.grow_by(batch.quantity, need)
  }

  beams
}

// How a set of beams is sawn: the last of them, the log that it's in, and how much of the current
// log is used.
type Way { used_mm: Size, log: Size, beam: Size }

// This is longer than any log.
const unreached = 30_001

// Whatever the logs so far could give leaves all of the next one free.
fn start_log(edit ways: List<Way>, beams: Beams) {
  proved require can_be_read_back(ways, beams)
  claim can_be_read_back(ways, beams)
  claim every set: Int {
    if is_reached(old ways, set) { is_reached_earlier(ways, set) }
  }

  for edit way in ways {
    if way.used_mm != unreached { way.used_mm = 0 }
  }
}

// Tries each beam after each set. A set comes after all those that it contains, so its own way is
// settled by then.
fn saw(
  edit ways: List<Way>,
  log: Sawlog,
  number: Size,
  beams: Beams,
  needs: [Batch],
  allowance: Allowance,
) {
  proved require can_be_read_back(ways, beams), every need in beams { need < needs.size }
  claim can_be_read_back(ways, beams)
  claim every set, way in ways { way.used_mm <= (old ways)[set].used_mm }
  claim every set in 0..ways.size {
    every beam in 0..beams.size { was_tried(ways, set, beam, log, beams, needs, allowance) }
  }

  suits = beams.map(need => log.suits(needs[need].beam))
  for set in 0..ways.size {
    invariant can_be_read_back(ways, beams)

    // Only larger sets change from here on, so what was tried stays tried.
    invariant every done in 0..set {
      every beam in 0..beams.size { was_tried(ways, done, beam, log, beams, needs, allowance) }
    }

    used_mm = ways[set].used_mm
    if used_mm == unreached { continue }

    spec before = ways
    for beam, need in beams {
      invariant can_be_read_back(ways, beams)
      invariant every each, way in ways { way.used_mm <= before[each].used_mm }
      invariant every each in 0..=set { ways[each].used_mm == before[each].used_mm }
      invariant every done in 0..beam { was_tried(ways, set, done, log, beams, needs, allowance) }

      proof adding_a_beam(set, beam, beams.size)
      end_mm = used_mm + allowance + needs[need].beam.length_mm
      larger = with_beam(set, beam)
      if suits[beam] and end_mm < ways[larger].used_mm and log.holds(needs[need].beam, end_mm) {
        ways[larger] = Way { used_mm: end_mm, log: number, beam }
      }
    }
  }
}

fn with_beam(set: Size, beam: Size) -> Size { set | (1 << beam) }

fn has(set: Size, beam: Size) -> Bool { ((set >> beam) & 1) == 1 }

// The first set wins a tie, so the order of the logs has no effect on which it is.
fn largest_set(ways: [Way], beams: Beams, needs: [Batch]) -> Size {
  proved require can_be_read_back(ways, beams), every need in beams { need < needs.size }
  claim is_reached(ways, result)
  claim every set: Int {
    if is_reached(ways, set) {
      volume_in(set, beams, needs) <= volume_in(result, beams, needs)
    }
  }

  var largest: Size = 0, most = 0
  for set, way in ways {
    invariant is_reached(ways, largest) and most == volume_in(largest, beams, needs)
    invariant every done in 0..set {
      if is_reached(ways, done) { volume_in(done, beams, needs) <= most }
    }

    if way.used_mm == unreached { continue }
    var volume = 0
    for beam, need in beams {
      invariant volume == volume_in(set, beams[..beam], needs)

      if has(set, beam) { volume += needs[need].beam.volume() }
    }

    if volume > most { (largest, most) = (set, volume) }
  }

  largest
}

fn read_back(set: Size, ways: [Way], beams: Beams, log_count: Size) -> List<List<Size>> {
  proved require can_be_read_back(ways, beams), is_reached(ways, set)
  claim result.size == log_count
  claim every need: Int { times_chosen(result, need) == taken(set, beams, need) }

  var chosen = List.filled(log_count, List<Size>()), rest = set
  while rest != 0 {
    invariant chosen.size == log_count and is_reached(ways, rest)
    invariant every need: Int {
      times_chosen(chosen, need) + taken(rest, beams, need) == taken(set, beams, need)
    }

    way = ways[rest]
    proof dropping_a_beam(rest, way.beam, beams)
    chosen[way.log].insert(0, beams[way.beam])
    rest -= 1 << way.beam
  }

  chosen
}
