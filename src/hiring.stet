// Decides where one arrangement's added workers go, without moving any operation.
//
// The `target` is the time that they're added to keep. See staffing.stet.
import ./cycle { CycleTime }
import ./line {
  Line, Workers, is_as_placed, is_permitted, is_rearrangement, loses_no_worker, total_workers,
}

// A station's time with one worker fewer.
spec fn short_handed(line: Line, at: Int) -> CycleTime {
  CycleTime { seconds: line.loads[at], garments: line.stations[at].workers - 1 }
}

// With one worker fewer, a station that gained some would be slower than the line is now, and
// either late or slower than the present line.
pub spec fn needs_each_worker(present: Line, line: Line, pace: CycleTime) -> Bool {
  line.stations.size == present.stations.size and every at, station in line.stations {
    if station.workers > present.stations[at].workers {
      time = short_handed(line, at)
      time.exceeds(line.tallest()) and (time.exceeds(pace) or time.exceeds(present.tallest()))
    }
  }
}

// The line keeps the target, or is no slower than it was `before`.
pub spec fn is_fast_enough(line: Line, before: Line, target: CycleTime) -> Bool {
  not line.tallest().exceeds(target) or not line.tallest().exceeds(before.tallest())
}

// Lower is better. Missing the target counts as having more than the `most` workers that are
// allowed.
pub spec fn standing(line: Line, target: CycleTime, most: Int) -> Int {
  if line.tallest().exceeds(target) { most + 1 } else { total_workers(line.stations) }
}

pub fn added(present: Line, line: Line) -> Size { Size(line.workers() - present.workers()) }

// A line with fewer workers is preferred to this one if it keeps this time.
pub fn time_to_keep(line: Line, target: CycleTime) -> CycleTime {
  if line.is_slower_than(target) { line.tallest() } else { target }
}

// Puts the added workers where this arrangement needs them, and leaves out those that it doesn't.
pub fn restaff(present: Line, edit line: Line, target: CycleTime, extra: Int) {
  proved require is_permitted(present, line, extra)
  claim is_permitted(present, line, extra) and is_fast_enough(line, old line, target)
  claim needs_each_worker(present, line, target)

  // The line only gets slower if it keeps the target with fewer workers, or keeps it at last.
  spec most = total_workers(present.stations) + extra
  claim standing(line, target, most) <= standing(old line, target, most)
  claim if standing(line, target, most) == standing(old line, target, most) {
    not line.tallest().exceeds((old line).tallest())
  }

  release(present, edit line, target)
  if not line.is_slower_than(target) { return }
  hire(edit line, Size(extra - added(present, line)))
  release(present, edit line, target)
}

// The same arrangement with just `count` added workers, who are shared out afresh.
pub fn rehired(present: Line, line: Line, count: Size) -> Line {
  proved require is_rearrangement(present, line) and is_as_placed(line.operations)
  claim is_permitted(present, result, count)

  var fresh = copy line
  for at, station in present.stations { fresh.set_workers(at, station.workers) }

  prove fresh.stations == present.stations
  hire(edit fresh, count)
  fresh
}

// Each worker goes to the station that's slowest by then.
fn hire(edit line: Line, count: Size) {
  proved require is_as_placed(line.operations)
  claim is_permitted(old line, line, count)
  claim not line.tallest().exceeds((old line).tallest())

  for hired in 0..count {
    invariant is_permitted(old line, line, hired) and line.loads == (old line).loads

    slowest = line.slowest()
    line.set_workers(slowest, line.stations[slowest].workers + 1)
  }

  spec last = line.slowest()
  prove line.loads[last] >= 0
  proof cycle.is_transitive(line.time(last), (old line).time(last), (old line).tallest())
}

// Takes away each added worker without whom the line still keeps the target, or is no slower.
pub fn release(present: Line, edit line: Line, target: CycleTime) {
  proved require is_rearrangement(present, line) and loses_no_worker(present, line)
  claim is_rearrangement(present, line) and loses_no_worker(present, line)
  claim line.operations == (old line).operations
  claim line.stations == (old line).stations
    or total_workers(line.stations) < total_workers((old line).stations)
  claim line.loads == (old line).loads and is_fast_enough(line, old line, target)
  claim needs_each_worker(present, line, target)

  limit = time_to_keep(line, target)

  for at, station in present.stations {
    invariant is_rearrangement(present, line) and loses_no_worker(present, line)
    invariant every each in 0..line.stations.size { not line.time(each).exceeds(limit) }
    invariant every done in 0..at {
      if line.stations[done].workers > present.stations[done].workers {
        short_handed(line, done).exceeds(limit)
      }
    }

    line.set_workers(at, fewest_workers(line.time(at), station.workers, limit))
  }

  prove not line.tallest().exceeds(limit)
}

// How many of its workers a station with this time has to keep, if it can't have below `least`.
fn fewest_workers(time: CycleTime, least: Workers, limit: CycleTime) -> Workers {
  proved require least <= time.workers() and not time.exceeds(limit)
  claim least <= result <= time.workers()
  claim not CycleTime { ..time, garments: result }.exceeds(limit)
  claim result == least or CycleTime { ..time, garments: result - 1 }.exceeds(limit)

  var workers = time.workers()
  while workers > least and not CycleTime { ..time, garments: workers - 1 }.exceeds(limit) {
    workers -= 1
  }

  workers
}
