// Decides how many workers to add to a line, and where.
//
// The *target* is the pace, or the present line's time if that's faster. Workers are added to keep
// it, or else to come as near to it as they can.
import ./cycle { CycleTime }
import ./exact
import ./hiring { added, fast_enough, is_fast_enough }
import ./line {
  Line, adds_at_most, is_as_placed, is_permitted, is_rearrangement, total_work, total_workers,
}
import ./placing
import ./settling { has_no_slack, settle }
import ./walks

const most_extra = 99

pub type ExtraWorkers = Int where 0 <= it <= most_extra

// The placements slow the line, and the search found no way to make up for that.
pub data Slower { than: CycleTime }

// Returns the best line that the search finds with up to `extra` more workers.
pub fn propose(present: Line, pace: CycleTime, extra: ExtraWorkers) -> Line {
  require present.operations.size > 0
  claim if succeeds {
    is_permitted(present, result, extra) and has_no_slack(present, result, pace)
  }

  claim if succeeds { not result.tallest().exceeds(present.tallest()) }
  claim if succeeds {
    total_work(result.operations) == total_work(present.operations)
  }

  // Only a placement that changes an operation's station can be refused.
  claim if is_as_placed(present.operations) { succeeds }

  target = target_for(present, pace)
  best = staffed(present, without_hiring(present, target), target, extra)
  if best.is_slower_than(present.tallest()) { fail Slower { than: present.tallest() } }
  best
}

// If one allowance gets an on-time proposal, a larger one isn't refused, and gets the same one.
pub proof fn allowing_more_never_hurts(
  present: Line,
  pace: CycleTime,
  few: ExtraWorkers,
  many: ExtraWorkers,
) {
  require present.operations.size > 0, few <= many
  claim if propose(present, pace, few) returns lean and not lean.tallest().exceeds(pace) {
    (if propose(present, pace, many) fails _ { false })
      and if propose(present, pace, many) returns other { other == lean }
  }
}

fn target_for(present: Line, pace: CycleTime) -> CycleTime {
  if present.is_slower_than(pace) { pace } else { present.tallest() }
}

// The best line that's found by moves alone.
fn without_hiring(present: Line, target: CycleTime) -> Line {
  proved require present.operations.size > 0
  claim if succeeds {
    is_permitted(present, result, 0) and has_no_slack(present, result, target)
  }

  claim if is_as_placed(present.operations) { succeeds and is_fast_enough(result, present, target) }

  start = placing.carry_out(present)
  var best = exact.best(present, start, target, 0) else walks.balance(present)
  settle(present, edit best, target, 0)
  best
}

// The best line that's found with up to `extra` more workers than `start`, which has none.
fn staffed(present: Line, start: Line, target: CycleTime, extra: ExtraWorkers) -> Line {
  proved require is_permitted(present, start, 0) and has_no_slack(present, start, target)
  claim is_permitted(present, result, extra) and has_no_slack(present, result, target)
  claim is_fast_enough(result, start, target)

  // The allowance only decides whether the leanest line can be had.
  claim if extra == 0 or not start.tallest().exceeds(target) {
    result == start
  } else if leanest(present, start, target) is some(found) and adds_at_most(present, found, extra) {
    result == found and not result.tallest().exceeds(target)
  } else {
    result.tallest().exceeds(target)
  }

  if extra == 0 or not start.is_slower_than(target) { return start }

  // There's no need to search if they couldn't keep the target even with the work shared evenly.
  even = CycleTime { seconds: present.total(), garments: present.workers() + extra }
  prove every other: Line {
    if is_rearrangement(present, other)
        and adds_at_most(present, other, extra)
        and not other.tallest().exceeds(target) {
      not even.exceeds(target)
    }
  } by {
    no_faster_than_even(present, other, extra, target)
  }

  if not even.exceeds(target)
      and leanest(present, start, target) is some(found)
      and added(present, found) <= extra {
    return found
  }

  nearest_miss(present, start, target, extra)
}

proof fn no_faster_than_even(present: Line, other: Line, extra: Int, time: CycleTime) {
  require is_rearrangement(present, other), adds_at_most(present, other, extra)
  require not other.tallest().exceeds(time)
  claim total_work(present.operations) * time.garments
    <= time.seconds.units * (total_workers(present.stations) + extra)

  line.work_is_unchanged(present, other)
  line.has_enough_workers(other, time)
  prove time.seconds >= 0
}

// Searches with as many workers as anyone may allow, and then with one fewer than that took, for as
// long as the target is kept. The walks have better luck with some allowances than with others, so
// this mustn't know the user's.
fn leanest(present: Line, start: Line, target: CycleTime) -> Line? {
  proved require is_permitted(present, start, 0) and has_no_slack(present, start, target)
  claim if result is some(found) {
    is_permitted(present, found, most_extra)
      and has_no_slack(present, found, target)
      and not found.tallest().exceeds(target)
  }

  var best: Line? = none, count: Int = most_extra
  while count > 0 {
    found = search(present, start, target, count)
    if found.is_slower_than(target) { break }
    count = added(present, found) - 1
    best = found
  }

  best
}

// The fastest line that's found with fewer workers than the leanest has. If one keeps the target by
// luck, it has to be passed over, since a larger allowance would then hire more.
fn nearest_miss(present: Line, start: Line, target: CycleTime, extra: ExtraWorkers) -> Line {
  proved require is_permitted(present, start, 0)
    and has_no_slack(present, start, target)
    and start.tallest().exceeds(target)
  claim is_permitted(present, result, extra) and has_no_slack(present, result, target)
  claim result.tallest().exceeds(target) and is_fast_enough(result, start, target)

  for count in reverse 1..=extra {
    found = search(present, start, target, count)
    if found.is_slower_than(target) { return found }
  }

  start
}

// The best line that one search finds with up to `extra` more workers.
fn search(present: Line, start: Line, target: CycleTime, extra: ExtraWorkers) -> Line {
  proved require is_permitted(present, start, 0) and has_no_slack(present, start, target)
  claim is_permitted(present, result, extra) and has_no_slack(present, result, target)
  claim is_fast_enough(result, start, target)

  var best = copy start
  match exact.best(present, start, target, extra) {
    some(found) => best = found
    none => add_workers(present, edit best, target, extra)
  }

  settle(present, edit best, target, extra)
  best
}

// Tries all the workers, and then one fewer for as long as that's fast enough.
fn add_workers(present: Line, edit best: Line, target: CycleTime, extra: ExtraWorkers) {
  proved require is_permitted(present, best, extra)
  claim is_permitted(present, best, extra) and is_fast_enough(best, old best, target)

  try_with(present, edit best, target, extra, goal: target)
  while added(present, best) > 1 {
    invariant is_permitted(present, best, extra) and is_fast_enough(best, old best, target)

    fewer = Size(added(present, best) - 1)
    try_with(present, edit best, target, fewer, goal: fast_enough(best, target))
    if added(present, best) > fewer { break }
  }

  walks.improve(present, edit best, added(present, best))
}

// Aims for the time `goal` with up to `count` added workers. What it finds replaces `best`, if it
// keeps the target or is no slower.
fn try_with(present: Line, edit best: Line, target: CycleTime, count: Size, goal: CycleTime) {
  proved require is_rearrangement(present, best) and is_as_placed(best.operations)
  claim best == old best or is_permitted(present, best, count)
  claim is_fast_enough(best, old best, target)

  var trial = hiring.rehired(present, best, count)
  walks.speed_up(present, edit trial, count, goal)
  if trial.is_slower_than(fast_enough(best, target)) { return }
  hiring.release(present, edit trial, target)
  best = trial
}
