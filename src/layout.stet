// Where beams lie along one log. Nothing becomes a cut without passing through here.
import ./demand { Batch }
import ./timber { Beam, Sawlog }

// The length that's lost to each cross-cut and its trimming.
pub type Allowance = Int where 0 <= it <= 1_000

// One beam, measured from the log's large end. `need` is its position among the needs.
pub data Cut { need: Size, start_mm: Size, end_mm: Size }

// Each beam is of the right wood and its full length, has an allowance between it and whatever
// comes before it, and is inside the log at its narrow end.
pub spec fn can_be_sawn(cuts: [Cut], log: Sawlog, needs: [Batch], allowance: Int) -> Bool {
  every i, cut in cuts {
    cut.need < needs.size
      and log.suits(needs[cut.need].beam)
      and cut.start_mm == allowance + (if i == 0 { 0 } else { cuts[i - 1].end_mm })
      and cut.end_mm - cut.start_mm == needs[cut.need].beam.length_mm
      and timber.is_inside(log, needs[cut.need].beam, cut.end_mm)
  }
}

// The same, but with any amount of waste between the beams, as a sawyer might leave.
pub spec fn fits_somehow(cuts: [Cut], log: Sawlog, needs: [Batch], allowance: Int) -> Bool {
  every i, cut in cuts {
    cut.need < needs.size
      and log.suits(needs[cut.need].beam)
      and cut.start_mm >= allowance + (if i == 0 { 0 } else { cuts[i - 1].end_mm })
      and cut.end_mm - cut.start_mm == needs[cut.need].beam.length_mm
      and timber.is_inside(log, needs[cut.need].beam, cut.end_mm)
  }
}

pub spec fn cuts_for(cuts: [List<Cut>], need: Int) -> Int {
  cuts.sum(of_log => of_log.count(cut => cut.need == need))
}

// Any way to get beams that the yard lacks out of these logs.
pub spec fn is_way_to_saw(
  cuts: [List<Cut>],
  logs: [Sawlog],
  needs: [Batch],
  allowance: Int,
) -> Bool {
  cuts.size == logs.size
    and (every i, log in logs { fits_somehow(cuts[i], log, needs, allowance) })
    and (every need, batch in needs { cuts_for(cuts, need) <= batch.quantity })
}

pub spec fn volume_cut(cuts: [List<Cut>], needs: [Batch]) -> Int {
  range_list(0, needs.size).sum(need => cuts_for(cuts, need) * needs[need].beam.volume())
}

pub spec fn fits_alone(log: Sawlog, beam: Beam, allowance: Int) -> Bool {
  log.suits(beam) and timber.is_inside(log, beam, allowance + beam.length_mm)
}

// Whether the log could give this beam, if it gave no other.
pub fn could_give(log: Sawlog, beam: Beam, allowance: Allowance) -> Bool {
  claim result == fits_alone(log, beam, allowance)

  log.holds(beam, allowance + beam.length_mm) and log.suits(beam)
}

// Lays the chosen needs end to end, from the large end. Whoever chose them has to see that they
// fit.
pub fn lay_out(chosen: [Size], log: Sawlog, needs: [Batch], allowance: Allowance) -> List<Cut> {
  claim can_be_sawn(result, log, needs, allowance)
  claim result.size == chosen.size and every i, cut in result { cut.need == chosen[i] }
  claim result.sum(cut => cut.end_mm - cut.start_mm + allowance) <= log.length_mm

  var cuts = List<Cut>(), used_mm: Size = 0
  for need in chosen {
    beam = needs[need].beam
    cut = Cut { need, start_mm: used_mm + allowance, end_mm: used_mm + allowance + beam.length_mm }
    if not (log.suits(beam) and log.holds(beam, cut.end_mm)) {
      panic("a chosen beam isn't in the log")
    }

    cuts.push(cut)
    used_mm = cut.end_mm
  }

  cuts
}
