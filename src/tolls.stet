// Improves the sawing of a lot that has too many beams to try every way of sharing them.
//
// The logs are sawn again, round after round, and each takes whatever is worth most to it, even a
// beam that the others already supply. But a beam is worth its volume less a toll, which rises
// while too many are cut and falls while too few are. So the logs that have a good second choice
// move to it, and leave the beam to those that haven't. This is an augmented Lagrangian method.
import random
import ./demand { Batch }
import ./exact
import ./layout { Allowance }
import ./search { Search, thickest_first }
import ./timber { Sawlog }

// These bound the time. A second run starts from the first one's best, if there's effort left for
// it. They don't depend on the other lots, so a lot gets the same plan by itself as in the ranking.
const most_rounds = 150
const effort_per_log = 6_000

// One round has no time to move any toll, and near ties can make it take many times the whole
// effort. So a run is given up once its first round is behind by this many logs' worth.
const most_logs_behind = 4

// The rest were chosen by trial, and slow/nearness.stet measures how well they do. A need that has
// run out starts with this share of its volume as its toll.
const first_toll = 0.25

// How much of a beam's volume one surplus beam adds to its toll. It starts low so that the logs try
// many beams, and ends high so that they settle.
const first_steepness = 0.05
const last_steepness = 0.4

// How much of what a surplus adds to a toll stays on it after the round.
const carried_over = 0.5

// A second run shakes each toll by up to this share of a beam's volume, over the number lacking.
// That gets a small lot out of a rut, but would waste a large one's few rounds.
const second_shake = 0.2

// Takes the needs that each log chose in turn, and returns those or a choice that covers more.
pub fn improve(
  take chosen: List<List<Size>>,
  logs: [Sawlog],
  needs: [Batch],
  allowance: Allowance,
) -> List<List<Size>> {
  claim exact.volume_chosen(result, needs) >= exact.volume_chosen(old chosen, needs)

  var best = Sawing(chosen, needs)
  if logs.size == 1 or not best.has_competition(logs, needs) { return best.chosen }

  job = Job(logs, needs, allowance)
  var search = Search(), rng = random.new(0)
  for shake in [0.0, second_shake] {
    if search.effort >= job.most_effort() or best.fills(job) { break }

    for sawing in take run(best, job, shake, edit search, edit rng) {
      settled = settle(sawing, job, edit search)
      if volume_of(settled.chosen, needs) > volume_of(best.chosen, needs) { best = settled }
    }
  }

  best.chosen
}

// Counts the beams afresh, so that keeping the better choice doesn't rest on the search's counts.
fn volume_of(chosen: [List<Size>], needs: [Batch]) -> Int {
  claim result == exact.volume_chosen(chosen, needs)

  var counts = List.filled(needs.size, Size(0))
  for of_log in chosen {
    for need in of_log { counts[need] += 1 }
  }

  prove every need, count in counts { count == exact.times_chosen(chosen, need) }
  var volume = 0
  for need, count in counts { volume += count * needs[need].beam.volume() }
  volume
}

type Job {
  logs: [Sawlog],
  needs: [Batch],
  allowance: Allowance,
  wanted: List<Size>,         // the needs that any of the logs could give
  choices: List<List<Size>>,  // those that each log could give, thickest first
}

fn Job.new(logs: [Sawlog], needs: [Batch], allowance: Allowance) -> Job {
  order = thickest_first(needs).filter(need => needs[need].quantity > 0)
  choices =
    logs.map(log => order.filter(need => layout.could_give(log, needs[need].beam, allowance)))

  var is_wanted = List.filled(needs.size, false)
  for of_log in choices {
    for need in of_log { is_wanted[need] = true }
  }

  Job { logs, needs, allowance, wanted: order.filter(need => is_wanted[need]), choices }
}

fn Job.most_effort(self) -> Int { effort_per_log * @logs.size }

// Every log's beams fit in it, but together they may be more than the yard lacks.
type Sawing {
  chosen: List<List<Size>>,  // for each log
  surplus: List<Int>,        // for each need, the beams cut less those that are lacking
}

fn Sawing.new(take chosen: List<List<Size>>, needs: [Batch]) -> Sawing {
  var surplus = needs.map(need => -Int(need.quantity))
  for of_log in chosen {
    for need in of_log { surplus[need] += 1 }
  }

  Sawing { chosen, surplus }
}

// Whether a log might have chosen otherwise but for the others. If not, each has given its most.
fn Sawing.has_competition(self, logs: [Sawlog], needs: [Batch]) -> Bool {
  longest_mm = logs.map(log => log.length_mm).max() else return false
  @chosen.any(
    of_log => of_log.any(need => -@surplus[need] < longest_mm / needs[need].beam.length_mm)
  )
}

fn Sawing.fills(self, job: Job) -> Bool { job.wanted.all(need => @surplus[need] >= 0) }

// Surplus beams count for nothing.
fn Sawing.covered(self, job: Job) -> Int {
  job.wanted.sum(
    need => (job.needs[need].quantity + min(@surplus[need], 0)) * job.needs[need].beam.volume()
  )
}

// Saws one log another way, if that's worth more while the others stay as they are. `worth` is
// given a need, and the surplus that there would be with this beam.
fn Sawing.saw_again(
  edit self,
  log: Size,
  job: Job,
  edit search: Search,
  worth: fn(Size, Int) -> F64,
) {
  var to_beat = 0.0
  for need in @chosen[log] {
    to_beat += worth(need, @surplus[need])
    @surplus[need] -= 1
  }

  better = search.choose_by_worth(
    job.logs[log],
    job.needs,
    job.choices[log],
    job.allowance,
    to_beat,
    (need, count) => worth(need, @surplus[need] + count + 1),
  )

  if take better is some(chosen) { @chosen[log] = chosen }
  for need in @chosen[log] { @surplus[need] += 1 }
}

// Returns the round that covered most and the last one, since either may settle the better. It
// returns neither if it's given up.
fn run(
  first: Sawing,
  job: Job,
  shake: F64,
  edit search: Search,
  edit rng: random.Rng,
) -> List<Sawing> {
  volumes = job.needs.map(need => F64(need.beam.volume()))
  var tolls = List.filled(job.needs.size, 0.0), slopes = copy tolls, shaken = copy tolls
  for need in job.wanted {
    if first.surplus[need] == 0 { tolls[need] = first_toll * volumes[need] }
  }

  var sawing = copy first, best = copy first
  var turns = List.filled_by(job.logs.size, i => Size(i))
  effort_before = search.effort
  for round in 0..most_rounds {
    spent = F64(search.effort - effort_before) / F64(job.most_effort() - effort_before)
    progress = max(spent, F64(round) / F64(most_rounds))
    if progress >= 1.0 or best.fills(job) { break }

    // One beam too many matters less in a large order.
    steepness = first_steepness + (last_steepness - first_steepness) * progress * progress
    for need in job.wanted {
      lacking = F64(job.needs[need].quantity)
      slopes[need] = steepness * volumes[need] / lacking.sqrt()
      shaken[need] = shake * (2.0 * rng.float() - 1.0) * volumes[need] / lacking
    }

    rng.shuffle(edit turns)
    for done, log in turns {
      if round == 0 and search.effort - effort_before > effort_per_log * (done + most_logs_behind) {
        return []
      }

      sawing.saw_again(log, job, edit search, (need, surplus) => {
        // A beam pays the toll halfway between the surplus without it and the surplus with it.
        volumes[need] - shaken[need] - max(0.0, tolls[need] + slopes[need] * (F64(surplus) - 0.5))
      })
    }

    for need in job.wanted {
      tolls[need] = max(0.0, tolls[need] + carried_over * slopes[need] * F64(sawing.surplus[need]))
    }

    if sawing.covered(job) > best.covered(job) { best = sawing }
  }

  [best, sawing]
}

// Drops the surplus beams, and then lets each log give the most that it can of what the others
// don't, until none can give more. With very many near ties that could go on for long, so it only
// gets half as much effort again as the runs.
fn settle(take sawing: Sawing, job: Job, edit search: Search) -> Sawing {
  for edit of_log in sawing.chosen {
    for at in reverse 0..of_log.size {
      if sawing.surplus[of_log[at]] > 0 { sawing.surplus[of_log.remove(at)] -= 1 }
    }
  }

  loop {
    before = sawing.covered(job)
    for log in 0..job.logs.size {
      if search.effort > job.most_effort() * 3 / 2 { return sawing }

      sawing.saw_again(log, job, edit search, (need, surplus) => {
        if surplus > 0 { 0.0 } else { F64(job.needs[need].beam.volume()) }
      })
    }

    if sawing.covered(job) == before { return sawing }
  }
}
