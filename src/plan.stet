// How a whole lot would be sawn to supply what the yard lacks.
import ./demand { Batch }
import ./exact
import ./layout { Allowance, Cut, cuts_for, is_way_to_saw, volume_cut }
import ./one_log
import ./timber { Sawlog }
import ./tolls

pub data Plan {
  cuts: List<List<Cut>>,  // for each log
  supplied: List<Size>,   // for each need
  volume: Size,           // in cubic millimeters
}

// The beams that it supplies, of the needs that it was made for.
pub fn Plan.supplies(self, needs: [Batch]) -> List<Batch> {
  require @supplied.size == needs.size

  List
    .filled_by(needs.size, i => Batch { beam: needs[i].beam, quantity: @supplied[i] })
    .filter(batch => batch.quantity > 0)
}

// Where the yard lacks only a few beams that the lot could give, the plan is the best there is.
// Otherwise it's the best that a bounded search finds.
pub fn for_lot(logs: [Sawlog], needs: [Batch], allowance: Allowance) -> Plan {
  claim result.cuts.size == logs.size and result.supplied.size == needs.size
  claim every i, log in logs { layout.can_be_sawn(result.cuts[i], log, needs, allowance) }
  claim every need, count in result.supplied { count == cuts_for(result.cuts, need) }
  claim every need, count in result.supplied { count <= needs[need].quantity }
  claim result.volume == volume_of(result.supplied, needs)
  claim if exact.lacking_of_species(logs, needs) <= 12
      or exact.lacking_within_reach(logs, needs, allowance) <= 12 {
    matches_every_way(result.volume, logs, needs, allowance)
  }

  claim matches_every_way(result.volume, logs, needs, allowance)
    or matches_log_by_log(result.volume, logs, needs, allowance)

  chosen = exact.share(logs, needs, allowance) else share_roughly(logs, needs, allowance)
  cuts = List.filled_by(logs.size, i => layout.lay_out(chosen[i], logs[i], needs, allowance))
  proof exact.cuts_are_as_chosen(cuts, chosen, needs)
  supplied = tally(cuts, needs)
  prove volume_of(supplied, needs) == exact.volume_chosen(chosen, needs)
  Plan { cuts, supplied, volume: total_volume(supplied, needs) }
}

// What the logs would give if each had all of the needs to itself. No plan for these needs, or for
// fewer, covers more.
pub fn ceiling(logs: [Sawlog], needs: [Batch], allowance: Allowance) -> Size {
  left = needs.map(need => need.quantity)
  logs.sum(
    log => one_log.saw(log, needs, left, allowance).sum(cut => needs[cut.need].beam.volume())
  )
}

pub spec fn matches_every_way(volume: Int, logs: [Sawlog], needs: [Batch], allowance: Int) -> Bool {
  every rival: List<List<Cut>> {
    if is_way_to_saw(rival, logs, needs, allowance) { volume_cut(rival, needs) <= volume }
  }
}

// If a log could give its most in several ways, this is only about one of them.
pub spec fn matches_log_by_log(
  volume: Int,
  logs: [Sawlog],
  needs: [Batch],
  allowance: Int,
) -> Bool {
  any turns: List<Sawlog> {
    is_permutation(turns, logs) and is_poorest_first(turns) and any sawn: List<List<Cut>> {
      is_log_by_log(sawn, turns, needs, allowance) and volume_cut(sawn, needs) <= volume
    }
  }
}

spec fn is_poorest_first(logs: [Sawlog]) -> Bool {
  every at in 1..logs.size {
    (a, b) = (logs[at - 1], logs[at])
    (-Int(a.grade), a.small_end_mm, a.length_mm, a.large_end_mm)
      <= (-Int(b.grade), b.small_end_mm, b.length_mm, b.large_end_mm)
  }
}

spec fn is_log_by_log(sawn: [List<Cut>], logs: [Sawlog], needs: [Batch], allowance: Int) -> Bool {
  is_way_to_saw(sawn, logs, needs, allowance)
    and every i, log in logs { gives_most(sawn[i], sawn[..i], log, needs, allowance) }
}

// No other cuts would get more out of the log, of what the earlier logs leave lacking.
spec fn gives_most(
  cuts: [Cut],
  earlier: [List<Cut>],
  log: Sawlog,
  needs: [Batch],
  allowance: Int,
) -> Bool {
  every rival: List<Cut> {
    if layout.fits_somehow(rival, log, needs, allowance) and every need, batch in needs {
      cuts_for(earlier, need) + rival.count(cut => cut.need == need) <= batch.quantity
    } {
      one_log.volume_in_log(rival, needs) <= one_log.volume_in_log(cuts, needs)
    }
  }
}

// Starts from a plan that's made log by log, and so never covers less than that.
fn share_roughly(logs: [Sawlog], needs: [Batch], allowance: Allowance) -> List<List<Size>> {
  claim result.size == logs.size
  claim matches_log_by_log(exact.volume_chosen(result, needs), logs, needs, allowance)

  (sorted, order) = poorest_first(logs)
  sawn = log_by_log(sorted, needs, allowance)
  first = sawn.map(cuts => cuts.map(cut => cut.need))
  proof exact.cuts_are_as_chosen(sawn, first, needs)

  chosen = as_listed(tolls.improve(first, sorted, needs, allowance), order)
  chosen
}

spec fn has_no_repeats(order: [Size]) -> Bool {
  every later in 0..order.size {
    every earlier in 0..later { order[earlier] != order[later] }
  }
}

// Puts each log's choice back where its seller listed that log.
fn as_listed(in_turn: [List<Size>], order: [Size]) -> List<List<Size>> {
  require in_turn.size == order.size
  proved require has_no_repeats(order)
  claim result.size == order.size
  claim every need: Int {
    exact.times_chosen(result, need) == exact.times_chosen(in_turn, need)
  }

  var chosen = List.filled(order.size, List<Size>())
  for at, of_log in in_turn {
    invariant every later in at..order.size {
      order[later] >= order.size or chosen[order[later]].is_empty()
    }

    chosen[order[at]] = of_log
  }

  chosen
}

// Each log in turn gives the most that it can of what's still needed.
fn log_by_log(logs: [Sawlog], needs: [Batch], allowance: Allowance) -> List<List<Cut>> {
  claim is_log_by_log(result, logs, needs, allowance)

  var sawn = List<List<Cut>>(), left = needs.map(need => need.quantity)
  for i, log in logs {
    invariant sawn.size == i and left.size == needs.size
    invariant every need, batch in needs { cuts_for(sawn, need) + left[need] == batch.quantity }
    invariant every done in 0..i {
      layout.fits_somehow(sawn[done], logs[done], needs, allowance)
        and gives_most(sawn[done], sawn[..done], logs[done], needs, allowance)
    }

    cuts = one_log.saw(log, needs, left, allowance)
    for at, cut in cuts {
      invariant left.size == needs.size and every need, batch in needs {
        cuts_for(sawn, need) + cuts[..at].count(each => each.need == need) + left[need]
          == batch.quantity
      }

      left[cut.need] -= 1
    }

    sawn.push(cuts)
  }

  sawn
}

type Turn { log: Sawlog, position: Size }

// Poor logs go first, to take the beams that any log could give, and leave the good logs free for
// those that only they can. The key is the whole log, so a seller's order of listing has no effect.
// Returns them with the position that each had.
fn poorest_first(logs: [Sawlog]) -> (List<Sawlog>, List<Size>) {
  claim is_permutation(result.0, logs) and is_poorest_first(result.0)
  claim result.1.size == logs.size and has_no_repeats(result.1)

  var turns = List.filled_by(logs.size, i => Turn { log: logs[i], position: i })
  spec listed = turns
  prove listed.map(turn => turn.log) == logs
  turns.sort_by(turn => {
    log = turn.log
    (
      -Int(log.grade),
      log.small_end_mm,
      log.length_mm,
      log.large_end_mm,
      log.species[..],
      log.bark_mm,
    )
  })

  // Sorting the turns only reorders their logs.
  proof permutation_map(turns, listed, turn => turn.log)
  (turns.map(turn => turn.log), turns.map(turn => turn.position))
}

// Counts the cuts afresh, so that what a lot is credited with doesn't rest on the search.
fn tally(cuts: [List<Cut>], needs: [Batch]) -> List<Size> {
  claim result.size == needs.size
  claim every need, count in result {
    count == cuts_for(cuts, need) and count <= needs[need].quantity
  }

  var supplied = List.filled(needs.size, Size(0))
  for of_log in cuts {
    for cut in of_log {
      if supplied[cut.need] == needs[cut.need].quantity {
        panic("more beams were chosen than are needed")
      }

      supplied[cut.need] += 1
    }
  }

  supplied
}

pub spec fn volume_of(counts: [Size], needs: [Batch]) -> Int {
  range_list(0, min(counts.size, needs.size)).sum(need => counts[need] * needs[need].beam.volume())
}

fn total_volume(counts: [Size], needs: [Batch]) -> Size {
  require counts.size == needs.size
  claim result == volume_of(counts, needs)

  var volume: Size = 0
  for need, count in counts { volume += count * needs[need].beam.volume() }
  volume
}
