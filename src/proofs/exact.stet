// Why `share` finds the best way. Any rival way of sawing is a set of the single beams, with the
// same volume. The table reaches that set, a cut at a time, and never uses more of a log than the
// rival does. And the set that's read back has the most volume of those that were reached.
part of exact

// How many single beams there are of this need.
spec fn listed(beams: [Size], need: Int) -> Int { beams.count(each => each == need) }

spec fn has_all_beams(beams: [Size], logs: [Sawlog], needs: [Batch], allowance: Allowance) -> Bool {
  (every need in beams { need < needs.size }) and every need, batch in needs {
    if logs.any(log => layout.could_give(log, batch.beam, allowance)) {
      listed(beams, need) == batch.quantity
    }
  }
}

// This and the next are `has` and `with_beam`, for any numbers at all.
spec fn holds_beam(set: Int, beam: Int) -> Bool {
  opaque
  0 <= set < 4_096 and 0 <= beam < 12 and ((set >> beam) & 1) == 1
}

spec fn plus_beam(set: Int, beam: Int) -> Int {
  opaque
  if 0 <= set < 4_096 and 0 <= beam < 12 { with_beam(set, beam) } else { set }
}

proof fn adding_a_beam(set: Int, beam: Int, count: Int) {
  require 0 <= beam < count <= 12, 0 <= set < 1 << count
  claim set <= plus_beam(set, beam) < 1 << count and plus_beam(set, beam) == with_beam(set, beam)
  claim plus_beam(set, beam) == if holds_beam(set, beam) { set } else { set + (1 << beam) }
  claim every other in 0..12 {
    holds_beam(plus_beam(set, beam), other) == (holds_beam(set, other) or other == beam)
  }
}

// How many beams of this need the set has.
spec fn taken(set: Int, beams: [Size], need: Int) -> Int {
  range_list(0, beams.size).count(beam => holds_beam(set, beam) and beams[beam] == need)
}

proof fn dropping_a_beam(set: Int, beam: Int, beams: [Size]) {
  require 0 <= beam < beams.size <= 12, holds_beam(set, beam)
  claim every need: Int {
    taken(set, beams, need) == taken(set - (1 << beam), beams, need) + Int(beams[beam] == need)
  }

  rest = set - (1 << beam)
  prove every other in 0..12 {
    holds_beam(rest, other) == (holds_beam(set, other) and other != beam)
  }

  prove every need: Int {
    taken(set, beams, need) == taken(rest, beams, need) + Int(beams[beam] == need)
  } by {
    count_differs_at(
      range_list(0, beams.size),
      beam,
      each => holds_beam(set, each) and beams[each] == need,
      each => holds_beam(rest, each) and beams[each] == need,
    )
  }
}

spec fn volume_in(set: Int, beams: [Size], needs: [Batch]) -> Int {
  range_list(0, beams.size).sum(beam => if holds_beam(set, beam) and beams[beam] < needs.size {
    needs[beams[beam]].beam.volume()
  } else {
    0
  })
}

proof fn volume_by_need(set: Int, beams: [Size], needs: [Batch]) {
  claim volume_in(set, beams, needs)
    == range_list(0, needs.size).sum(need => taken(set, beams, need) * needs[need].beam.volume())

  last = beams.size - 1
  if last >= 0 {
    volume_by_need(set, beams[..last], needs)
    prove every need in 0..needs.size {
      taken(set, beams, need)
        == taken(set, beams[..last], need) + Int(holds_beam(set, last) and beams[last] == need)
    }

    if beams[last] < needs.size {
      sum_differs_at(
        range_list(0, needs.size),
        beams[last],
        need => taken(set, beams, need) * needs[need].beam.volume(),
        need => taken(set, beams[..last], need) * needs[need].beam.volume(),
      )
    }
  }
}

spec fn is_reached(ways: [Way], set: Int) -> Bool {
  0 <= set < ways.size and ways[set].used_mm < unreached
}

// The logs before the current one could give the set.
spec fn is_reached_earlier(ways: [Way], set: Int) -> Bool {
  is_reached(ways, set) and ways[set].used_mm == 0
}

// Each set that's reached names one of its beams, and the rest of it is reached too.
spec fn can_be_read_back(ways: [Way], beams: [Size]) -> Bool {
  beams.size <= 12
    and ways.size == 1 << beams.size
    and is_reached(ways, 0)
    and every set, way in ways {
      way.used_mm <= unreached
        and if set > 0 and way.used_mm < unreached {
          way.beam < beams.size
            and holds_beam(set, way.beam)
            and is_reached(ways, set - (1 << way.beam))
        }
    }
}

// If the beam fits after the set, the table has a way to saw both that uses no more of the log.
spec fn was_tried(
  ways: [Way],
  set: Int,
  beam: Int,
  log: Sawlog,
  beams: [Size],
  needs: [Batch],
  allowance: Int,
) -> Bool {
  if is_reached(ways, set) and 0 <= beam < beams.size and beams[beam] < needs.size {
    wanted = needs[beams[beam]].beam
    end_mm = ways[set].used_mm + allowance + wanted.length_mm
    larger = plus_beam(set, beam)
    if log.suits(wanted) and timber.is_inside(log, wanted, end_mm) {
      is_reached(ways, larger) and ways[larger].used_mm <= end_mm
    } else {
      true
    }
  } else {
    true
  }
}

// A single beam of this need, and if possible one that's not in the set.
spec fn next_beam(set: Int, beams: [Size], need: Int) -> Int {
  claim if listed(beams, need) > 0 { 0 <= result < beams.size and beams[result] == need }
  claim if taken(set, beams, need) < listed(beams, need) { not holds_beam(set, result) }

  last = beams.size - 1
  if last <= 0 { return 0 }
  if beams[last] == need and (not holds_beam(set, last) or listed(beams[..last], need) == 0) {
    last
  } else {
    next_beam(set, beams[..last], need)
  }
}

spec fn plus_cuts(set: Int, cuts: [Cut], beams: [Size]) -> Int {
  last = cuts.last() else return set
  before = plus_cuts(set, cuts[..cuts.size - 1], beams)
  plus_beam(before, next_beam(before, beams, last.need))
}

// The single beams that a rival's cuts stand for.
spec fn set_of(rival: [List<Cut>], beams: [Size]) -> Int {
  if rival.size == 0 { return 0 }
  plus_cuts(set_of(rival[..rival.size - 1], beams), rival[rival.size - 1], beams)
}

// There's a single beam for each of the rival's cuts.
proof fn rival_has_room(
  rival: [List<Cut>],
  logs: [Sawlog],
  beams: [Size],
  needs: [Batch],
  allowance: Allowance,
) {
  require is_way_to_saw(rival, logs, needs, allowance), has_all_beams(beams, logs, needs, allowance)
  claim every cuts in rival {
    every cut in cuts { listed(beams, cut.need) > 0 }
  }

  claim every need: Int { cuts_for(rival, need) <= listed(beams, need) }

  prove every i, cuts in rival {
    every cut in cuts {
      cut.need < needs.size
        and listed(beams, cut.need) == needs[cut.need].quantity
        and cuts_for(rival, cut.need) > 0
    }
  } by {
    beam = needs[cut.need].beam
    timber.fits_all_along(logs[i], beam, cut.end_mm, allowance + beam.length_mm)
  }
}

// The table keeps up with a rival along one log, since a beam also fits nearer the large end.
proof fn log_is_followed(
  ways: [Way],
  set: Int,
  cuts: [Cut],
  log: Sawlog,
  beams: [Size],
  needs: [Batch],
  allowance: Allowance,
) {
  require is_reached_earlier(ways, set)
  require layout.fits_somehow(cuts, log, needs, allowance)
  require every cut in cuts { listed(beams, cut.need) > 0 }
  require every each in 0..ways.size {
    every beam in 0..beams.size { was_tried(ways, each, beam, log, beams, needs, allowance) }
  }

  claim is_reached(ways, plus_cuts(set, cuts, beams))
  claim ways[plus_cuts(set, cuts, beams)].used_mm <= (cuts.last()?.end_mm else 0)

  if cuts.last() is some(last) {
    rest = cuts[..cuts.size - 1]
    log_is_followed(ways, set, rest, log, beams, needs, allowance)
    before = plus_cuts(set, rest, beams)
    beam = needs[last.need].beam
    timber.fits_all_along(log, beam, last.end_mm, ways[before].used_mm + allowance + beam.length_mm)
  }
}

proof fn rivals_are_followed(
  ways: [Way],
  i: Int,
  logs: [Sawlog],
  beams: [Size],
  needs: [Batch],
  allowance: Allowance,
) {
  require 0 <= i < logs.size, has_all_beams(beams, logs, needs, allowance)
  require every set in 0..ways.size {
    every beam in 0..beams.size { was_tried(ways, set, beam, logs[i], beams, needs, allowance) }
  }

  claim every rival: List<List<Cut>> {
    if is_way_to_saw(rival, logs, needs, allowance)
        and is_reached_earlier(ways, set_of(rival[..i], beams)) {
      is_reached(ways, set_of(rival[..i + 1], beams))
    }
  } by {
    rival_has_room(rival, logs, beams, needs, allowance)
    log_is_followed(ways, set_of(rival[..i], beams), rival[i], logs[i], beams, needs, allowance)
  }
}

proof fn cuts_are_added(set: Int, cuts: [Cut], beams: [Size]) {
  require beams.size <= 12, 0 <= set < 1 << beams.size
  require every need: Int {
    taken(set, beams, need) + cuts.count(cut => cut.need == need) <= listed(beams, need)
  }

  claim 0 <= plus_cuts(set, cuts, beams) < 1 << beams.size
  claim every need: Int {
    taken(plus_cuts(set, cuts, beams), beams, need)
      == taken(set, beams, need) + cuts.count(cut => cut.need == need)
  }

  if cuts.last() is some(last) {
    rest = cuts[..cuts.size - 1]
    cuts_are_added(set, rest, beams)
    before = plus_cuts(set, rest, beams)
    beam = next_beam(before, beams, last.need)
    adding_a_beam(before, beam, beams.size)
    dropping_a_beam(plus_beam(before, beam), beam, beams)
  }
}

proof fn set_has_the_cuts(rival: [List<Cut>], beams: [Size]) {
  require beams.size <= 12, every need: Int { cuts_for(rival, need) <= listed(beams, need) }
  claim 0 <= set_of(rival, beams) < 1 << beams.size
  claim every need: Int {
    taken(set_of(rival, beams), beams, need) == cuts_for(rival, need)
  }

  if rival.size > 0 {
    rest = rival[..rival.size - 1]
    set_has_the_cuts(rest, beams)
    cuts_are_added(set_of(rest, beams), rival[rival.size - 1], beams)
  }
}

proof fn rivals_are_sets(logs: [Sawlog], beams: [Size], needs: [Batch], allowance: Allowance) {
  require beams.size <= 12, has_all_beams(beams, logs, needs, allowance)
  claim every rival: List<List<Cut>> {
    if is_way_to_saw(rival, logs, needs, allowance) {
      volume_cut(rival, needs) == volume_in(set_of(rival, beams), beams, needs)
    }
  } by {
    rival_has_room(rival, logs, beams, needs, allowance)
    set_has_the_cuts(rival, beams)
    volume_by_need(set_of(rival, beams), beams, needs)

    // The prover finds this by itself, but slowly.
    sum_same(
      range_list(0, needs.size),
      need => cuts_for(rival, need) * needs[need].beam.volume(),
      need => taken(set_of(rival, beams), beams, need) * needs[need].beam.volume(),
    )
  }
}
