// Decides how many workers to add to a line, and where.
import ./balance { is_candidate, is_settled }
import ./cycle { CycleTime }
import ./line { Line, adds_at_most, is_rearrangement, total_work }

pub type ExtraWorkers = Int where 0 <= it <= 99

// With one worker fewer, a station that gained some would be late, and slower than the line is now.
pub spec fn needs_each_worker(present: Line, line: Line, pace: CycleTime) -> Bool {
  line.stations.size == present.stations.size and every at, station in line.stations {
    if station.workers > present.stations[at].workers {
      without = CycleTime { seconds: line.loads[at], garments: station.workers - 1 }
      without.exceeds(pace) and without.exceeds(line.tallest())
    }
  }
}

// Returns the best line that the search finds with up to `extra` more workers.
pub fn propose(present: Line, pace: CycleTime, extra: ExtraWorkers) -> Line {
  require present.operations.size > 0
  claim is_rearrangement(present, result) and adds_at_most(present, result, extra)
  claim total_work(result.operations) == total_work(present.operations)
  claim not result.tallest().exceeds(present.tallest())
  claim is_settled(result)
  claim needs_each_worker(present, result, pace)

  var best = balance.balance(present)
  if extra == 0 or not best.is_slower_than(pace) { return best }

  // It's tried with all the workers, and then with one fewer for as long as that's fast enough.
  try_with(present, edit best, pace, extra, goal: pace)
  while added(present, best) > 1 {
    fewer = Size(added(present, best) - 1)
    try_with(present, edit best, pace, fewer, goal: fast_enough(best, pace))
    if added(present, best) > fewer { break }
  }

  balance.improve(present, edit best, added(present, best))

  // Other workers may make a step worth taking, and a step may free a worker.
  loop {
    restaff(present, edit best, pace, extra)
    if not balance.relieve(edit best) { return best }
  }
}

fn added(present: Line, line: Line) -> Size { Size(line.workers() - present.workers()) }

// Aims for the time `goal` with up to `count` added workers. What it finds replaces `best`, if it's
// on time or no slower.
fn try_with(present: Line, edit best: Line, pace: CycleTime, count: Size, goal: CycleTime) {
  var trial = copy best
  for at, station in present.stations { trial.set_workers(at, station.workers) }
  hire(edit trial, count)
  balance.speed_up(present, edit trial, count, goal)
  if trial.is_slower_than(fast_enough(best, pace)) { return }
  release(present, edit trial, pace)
  best = trial
}

// Puts the added workers where this arrangement needs them, and leaves out those that it doesn't.
fn restaff(present: Line, edit line: Line, pace: CycleTime, extra: Int) {
  release(present, edit line, pace)
  hire(edit line, present.workers() + extra - line.workers())
  release(present, edit line, pace)
}

// Each worker goes to the station that's slowest by then.
fn hire(edit line: Line, count: Int) {
  for _ in 0..count {
    slowest = line.slowest()
    line.set_workers(slowest, line.stations[slowest].workers + 1)
  }
}

// Takes away each added worker without whom the line is still on time, or no slower.
fn release(present: Line, edit line: Line, pace: CycleTime) {
  limit = fast_enough(line, pace)
  for at, station in present.stations {
    var workers = line.stations[at].workers
    while workers > station.workers
        and not CycleTime { seconds: line.loads[at], garments: workers - 1 }.exceeds(limit) {
      workers -= 1
    }

    line.set_workers(at, workers)
  }
}

// A line with fewer workers is preferred to this one if it keeps this time.
fn fast_enough(line: Line, pace: CycleTime) -> CycleTime {
  if line.is_slower_than(pace) { line.tallest() } else { pace }
}
