// Decides how many workers to add to a line, and where.
//
// The *target* is the pace, or the present line's time if that's faster. Workers are added to keep
// it, or else to come as near to it as they can.
import ./cycle { CycleTime, ticks }
import ./exact
import ./line {
  Line, Workers, adds_at_most, faster_has_fewer_ticks, is_as_placed, is_permitted, is_rearrangement,
  loses_no_worker, total_work, total_workers,
}
import ./placing
import ./settling { is_settled }
import ./walks

const most_extra = 99

pub type ExtraWorkers = Int where 0 <= it <= most_extra

// A station's time with one worker fewer.
spec fn short_handed(line: Line, at: Int) -> CycleTime {
  CycleTime { seconds: line.loads[at], garments: line.stations[at].workers - 1 }
}

// With one worker fewer, a station that gained some would be slower than the line is now, and
// either late or slower than the present line.
pub spec fn needs_each_worker(present: Line, line: Line, pace: CycleTime) -> Bool {
  line.stations.size == present.stations.size and every at, station in line.stations {
    if station.workers > present.stations[at].workers {
      time = short_handed(line, at)
      time.exceeds(line.tallest()) and (time.exceeds(pace) or time.exceeds(present.tallest()))
    }
  }
}

// What the search keeps true all along. Losing a worker can slow a line as far as the target, so it
// matters that the present one is no faster than that.
spec fn is_acceptable(present: Line, line: Line, target: CycleTime) -> Bool {
  is_rearrangement(present, line)
    and loses_no_worker(present, line)
    and is_as_placed(line.operations)
    and not target.exceeds(present.tallest())
    and if is_as_placed(present.operations) { not line.tallest().exceeds(present.tallest()) }
}

// All that the proposed line has to be.
spec fn is_proposal(present: Line, line: Line, pace: CycleTime, extra: Int) -> Bool {
  is_permitted(present, line, extra)
    and not line.tallest().exceeds(present.tallest())
    and is_settled(line)
    and needs_each_worker(present, line, pace)
}

// The placements slow the line, and the search found no way to make up for that.
pub data Slower { than: CycleTime }

// Returns the best line that the search finds with up to `extra` more workers.
pub fn propose(present: Line, pace: CycleTime, extra: ExtraWorkers) -> Line {
  require present.operations.size > 0
  claim if succeeds { is_proposal(present, result, pace, extra) }
  claim if succeeds {
    total_work(result.operations) == total_work(present.operations)
  }

  // Only a placement that changes an operation's station can be refused.
  claim if is_as_placed(present.operations) { succeeds }

  target = target_for(present, pace)
  best = staffed(present, without_hiring(present, target), target, extra)
  if best.is_slower_than(present.tallest()) { fail Slower { than: present.tallest() } }
  best
}

// If one allowance gets an on-time proposal, a larger one isn't refused, and gets the same one.
pub proof fn allowing_more_never_hurts(
  present: Line,
  pace: CycleTime,
  few: ExtraWorkers,
  many: ExtraWorkers,
) {
  require present.operations.size > 0, few <= many
  claim if propose(present, pace, few) returns lean and not lean.tallest().exceeds(pace) {
    (if propose(present, pace, many) fails _ { false })
      and if propose(present, pace, many) returns other { other == lean }
  }
}

fn target_for(present: Line, pace: CycleTime) -> CycleTime {
  if present.is_slower_than(pace) { pace } else { present.tallest() }
}

// The line is settled, and has up to `extra` more workers, who are all needed.
spec fn is_finished(present: Line, line: Line, target: CycleTime, extra: Int) -> Bool {
  is_acceptable(present, line, target)
    and adds_at_most(present, line, extra)
    and is_settled(line)
    and needs_each_worker(present, line, target)
}

// The best line that's found by moves alone.
fn without_hiring(present: Line, target: CycleTime) -> Line {
  proved require present.operations.size > 0 and not target.exceeds(present.tallest())
  claim if succeeds { is_finished(present, result, target, 0) }
  claim if is_as_placed(present.operations) { succeeds }

  start = placing.carry_out(present)
  var best = exact.best(present, start, target, 0) else walks.balance(present)
  settle(present, edit best, target, 0)
  best
}

// The best line that's found with up to `extra` more workers than `start`, which has none.
fn staffed(present: Line, start: Line, target: CycleTime, extra: ExtraWorkers) -> Line {
  proved require is_finished(present, start, target, 0)
  claim is_finished(present, result, target, extra)

  // The allowance only decides whether the leanest line can be had.
  claim if extra == 0 or not start.tallest().exceeds(target) {
    result == start
  } else if leanest(present, start, target) is some(found) and adds_at_most(present, found, extra) {
    result == found and not result.tallest().exceeds(target)
  } else {
    result.tallest().exceeds(target)
  }

  if extra == 0 or not start.is_slower_than(target) { return start }

  // There's no need to search if they couldn't keep the target even with the work shared evenly.
  even = CycleTime { seconds: present.total(), garments: present.workers() + extra }
  prove every other: Line {
    if is_rearrangement(present, other)
        and adds_at_most(present, other, extra)
        and not other.tallest().exceeds(target) {
      not even.exceeds(target)
    }
  } by {
    no_faster_than_even(present, other, extra, target)
  }

  if not even.exceeds(target)
      and leanest(present, start, target) is some(found)
      and added(present, found) <= extra {
    return found
  }

  nearest_miss(present, start, target, extra)
}

proof fn no_faster_than_even(present: Line, other: Line, extra: Int, time: CycleTime) {
  require is_rearrangement(present, other), adds_at_most(present, other, extra)
  require not other.tallest().exceeds(time)
  claim total_work(present.operations) * time.garments
    <= time.seconds.units * (total_workers(present.stations) + extra)

  line.work_is_unchanged(present, other)
  line.has_enough_workers(other, time)
  prove time.seconds >= 0
}

// Searches with as many workers as anyone may allow, and then with one fewer than that took, for as
// long as the target is kept. The walks have better luck with some allowances than with others, so
// this mustn't know the user's.
fn leanest(present: Line, start: Line, target: CycleTime) -> Line? {
  proved require is_finished(present, start, target, 0)
  claim if result is some(found) {
    is_finished(present, found, target, most_extra) and not found.tallest().exceeds(target)
  }

  var best: Line? = none, count: Int = most_extra
  while count > 0 {
    found = search(present, start, target, count)
    if found.is_slower_than(target) { break }
    count = added(present, found) - 1
    best = found
  }

  best
}

// The fastest line that's found with fewer workers than the leanest has. If one keeps the target by
// luck, it has to be passed over, since a larger allowance would then hire more.
fn nearest_miss(present: Line, start: Line, target: CycleTime, extra: ExtraWorkers) -> Line {
  proved require is_finished(present, start, target, 0) and start.tallest().exceeds(target)
  claim is_finished(present, result, target, extra) and result.tallest().exceeds(target)

  for count in reverse 1..=extra {
    found = search(present, start, target, count)
    if found.is_slower_than(target) { return found }
  }

  start
}

// The best line that one search finds with up to `extra` more workers.
fn search(present: Line, start: Line, target: CycleTime, extra: ExtraWorkers) -> Line {
  proved require is_finished(present, start, target, 0)
  claim is_finished(present, result, target, extra)

  var best = copy start
  match exact.best(present, start, target, extra) {
    some(found) => best = found
    none => add_workers(present, edit best, target, extra)
  }

  settle(present, edit best, target, extra)
  best
}

// Tries all the workers, and then one fewer for as long as that's fast enough.
fn add_workers(present: Line, edit best: Line, target: CycleTime, extra: ExtraWorkers) {
  proved require is_acceptable(present, best, target) and adds_at_most(present, best, extra)
  claim is_acceptable(present, best, target) and adds_at_most(present, best, extra)

  try_with(present, edit best, target, extra, goal: target)
  while added(present, best) > 1 {
    invariant is_acceptable(present, best, target) and adds_at_most(present, best, extra)

    fewer = Size(added(present, best) - 1)
    try_with(present, edit best, target, fewer, goal: fast_enough(best, target))
    if added(present, best) > fewer { break }
  }

  walks.improve(present, edit best, added(present, best))
}

// Other workers may make a step worth taking, and a step may free a worker.
fn settle(present: Line, edit best: Line, target: CycleTime, extra: ExtraWorkers) {
  proved require is_acceptable(present, best, target) and adds_at_most(present, best, extra)
  claim is_acceptable(present, best, target) and adds_at_most(present, best, extra)
  claim is_settled(best) and needs_each_worker(present, best, target)
  claim terminates

  spec most = total_workers(present.stations) + extra
  loop {
    decreases (standing(best, target, most), ticks(best.tallest(), most))

    spec before = best
    restaff(present, edit best, target, extra)
    spec staffed = best
    if not settling.relieve(edit best) { return }
    proof cycle.is_transitive(best.tallest(), staffed.tallest(), target)
    prove if not staffed.tallest().exceeds(before.tallest()) {
      0 <= ticks(best.tallest(), most) < ticks(before.tallest(), most)
    } by {
      cycle.is_transitive(staffed.tallest(), before.tallest(), best.tallest())
      faster_has_fewer_ticks(best, before, most)
    }
  }
}

// Lower is better. Missing the target counts as having more than the `most` workers that are
// allowed.
spec fn standing(line: Line, target: CycleTime, most: Int) -> Int {
  if line.tallest().exceeds(target) { most + 1 } else { total_workers(line.stations) }
}

fn added(present: Line, line: Line) -> Size { Size(line.workers() - present.workers()) }

// Aims for the time `goal` with up to `count` added workers. What it finds replaces `best`, if it
// keeps the target or is no slower.
fn try_with(present: Line, edit best: Line, target: CycleTime, count: Size, goal: CycleTime) {
  proved require is_acceptable(present, best, target)
  claim is_acceptable(present, best, target)
  claim best == old best or adds_at_most(present, best, count)

  var trial = copy best
  for at, station in present.stations {
    invariant is_rearrangement(present, trial) and trial.operations == best.operations

    trial.set_workers(at, station.workers)
  }

  prove trial.stations == present.stations
  hire(edit trial, count)
  walks.speed_up(present, edit trial, count, goal)
  if trial.is_slower_than(fast_enough(best, target)) { return }
  release(present, edit trial, target)
  best = trial
}

// Puts the added workers where this arrangement needs them, and leaves out those that it doesn't.
fn restaff(present: Line, edit line: Line, target: CycleTime, extra: Int) {
  proved require is_acceptable(present, line, target) and adds_at_most(present, line, extra)
  claim is_acceptable(present, line, target) and adds_at_most(present, line, extra)
  claim needs_each_worker(present, line, target)

  // The line only gets slower if it keeps the target with fewer workers, or keeps it at last.
  spec most = total_workers(present.stations) + extra
  claim standing(line, target, most) <= standing(old line, target, most)
  claim if standing(line, target, most) == standing(old line, target, most) {
    not line.tallest().exceeds((old line).tallest())
  }

  release(present, edit line, target)
  if not line.is_slower_than(target) { return }
  hire(edit line, Size(extra - added(present, line)))
  release(present, edit line, target)
}

// Each worker goes to the station that's slowest by then.
fn hire(edit line: Line, count: Size) {
  proved require is_as_placed(line.operations)
  claim is_permitted(old line, line, count)
  claim not line.tallest().exceeds((old line).tallest())

  for hired in 0..count {
    invariant is_permitted(old line, line, hired) and line.loads == (old line).loads

    slowest = line.slowest()
    line.set_workers(slowest, line.stations[slowest].workers + 1)
  }

  spec last = line.slowest()
  prove line.loads[last] >= 0
  proof cycle.is_transitive(line.time(last), (old line).time(last), (old line).tallest())
}

// Takes away each added worker without whom the line still keeps the target, or is no slower.
fn release(present: Line, edit line: Line, target: CycleTime) {
  proved require is_acceptable(present, line, target)
  claim is_acceptable(present, line, target)
  claim line.stations == (old line).stations
    or total_workers(line.stations) < total_workers((old line).stations)
  claim line.loads == (old line).loads and not line.tallest().exceeds(fast_enough(old line, target))
  claim needs_each_worker(present, line, target)

  limit = fast_enough(line, target)

  for at, station in present.stations {
    invariant is_rearrangement(present, line) and loses_no_worker(present, line)
    invariant every each in 0..line.stations.size { not line.time(each).exceeds(limit) }
    invariant every done in 0..at {
      if line.stations[done].workers > present.stations[done].workers {
        short_handed(line, done).exceeds(limit)
      }
    }

    line.set_workers(at, fewest_workers(line.time(at), station.workers, limit))
  }

  prove not line.tallest().exceeds(limit)
}

// How many of its workers a station with this time has to keep, if it can't have below `least`.
fn fewest_workers(time: CycleTime, least: Workers, limit: CycleTime) -> Workers {
  proved require least <= time.garments and not time.exceeds(limit)
  claim least <= result <= time.garments
  claim not CycleTime { ..time, garments: result }.exceeds(limit)
  claim result == least or CycleTime { ..time, garments: result - 1 }.exceeds(limit)

  var workers = time.garments
  while workers > least and not CycleTime { ..time, garments: workers - 1 }.exceeds(limit) {
    workers -= 1
  }

  workers
}

// A line with fewer workers is preferred to this one if it keeps this time.
fn fast_enough(line: Line, target: CycleTime) -> CycleTime {
  if line.is_slower_than(target) { line.tallest() } else { target }
}
