// How a whole lot would be sawn to supply what the yard lacks.
import ./demand { Batch }
import ./exact
import ./layout { Allowance, Cut, cuts_for, is_way_to_saw, volume_cut }
import ./one_log
import ./timber { Sawlog }
import ./tolls

pub data Plan {
  cuts: List<List<Cut>>,  // for each log
  supplied: List<Size>,   // for each need
  volume: Size,           // in cubic millimeters
}

// Where the yard lacks only a few beams that the lot could give, the plan is the best there is.
// Otherwise it's the best that a bounded search finds.
pub fn for_lot(logs: [Sawlog], needs: [Batch], allowance: Allowance) -> Plan {
  claim result.cuts.size == logs.size and result.supplied.size == needs.size
  claim every i, log in logs { layout.can_be_sawn(result.cuts[i], log, needs, allowance) }
  claim every need, count in result.supplied { count == cuts_for(result.cuts, need) }
  claim every need, count in result.supplied { count <= needs[need].quantity }
  claim result.volume == volume_of(result.supplied, needs)
  claim if exact.lacking_of_species(logs, needs) <= 12
      or exact.lacking_within_reach(logs, needs, allowance) <= 12 {
    every rival: List<List<Cut>> {
      if is_way_to_saw(rival, logs, needs, allowance) { volume_cut(rival, needs) <= result.volume }
    }
  }

  chosen = exact.share(logs, needs, allowance) else share_roughly(logs, needs, allowance)
  cuts = List.filled_by(logs.size, i => layout.lay_out(chosen[i], logs[i], needs, allowance))
  proof exact.cuts_are_as_chosen(cuts, chosen, needs)
  supplied = tally(cuts, needs)
  Plan { cuts, supplied, volume: total_volume(supplied, needs) }
}

// Starts from a plan that's made log by log, and so never covers less than that.
fn share_roughly(logs: [Sawlog], needs: [Batch], allowance: Allowance) -> List<List<Size>> {
  order = poorest_first(logs)
  sorted = order.map(i => logs[i])
  first = log_by_log(sorted, needs, allowance).map(cuts => cuts.map(cut => cut.need))
  improved = tolls.improve(first, sorted, needs, allowance)

  var chosen = List.filled(logs.size, List<Size>())
  for at, of_log in take improved { chosen[order[at]] = of_log }
  chosen
}

// Each log in turn gives the most that it can of what's still needed.
fn log_by_log(logs: [Sawlog], needs: [Batch], allowance: Allowance) -> List<List<Cut>> {
  var sawn = List<List<Cut>>(), left = needs.map(need => need.quantity)
  for log in logs {
    cuts = one_log.saw(log, needs, left, allowance)
    for cut in cuts { left[cut.need] -= 1 }
    sawn.push(cuts)
  }

  sawn
}

// Poor logs go first, to take the beams that any log could give, and leave the good logs free for
// those that only they can. The key is the whole log, so a seller's order of listing has no effect.
fn poorest_first(logs: [Sawlog]) -> List<Size> {
  var order = List.filled_by(logs.size, i => Size(i))
  order.sort_by(i => {
    log = logs[i]
    (
      -Int(log.grade),
      log.small_end_mm,
      log.length_mm,
      log.large_end_mm,
      log.species[..],
      log.bark_mm,
    )
  })

  order
}

// Counts the cuts afresh, so that what a lot is credited with doesn't rest on the search.
fn tally(cuts: [List<Cut>], needs: [Batch]) -> List<Size> {
  claim result.size == needs.size
  claim every need, count in result {
    count == cuts_for(cuts, need) and count <= needs[need].quantity
  }

  var supplied = List.filled(needs.size, Size(0))
  for of_log in cuts {
    for cut in of_log {
      if supplied[cut.need] == needs[cut.need].quantity {
        panic("more beams were chosen than are needed")
      }

      supplied[cut.need] += 1
    }
  }

  supplied
}

pub spec fn volume_of(counts: [Size], needs: [Batch]) -> Int {
  range_list(0, min(counts.size, needs.size)).sum(need => counts[need] * needs[need].beam.volume())
}

fn total_volume(counts: [Size], needs: [Batch]) -> Size {
  require counts.size == needs.size
  claim result == volume_of(counts, needs)

  var volume: Size = 0
  for need, count in counts { volume += count * needs[need].beam.volume() }
  volume
}
