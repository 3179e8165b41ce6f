// Proposes a line: which station does each operation, and where workers are added.
//
// The *target* is the pace, or the present line's time if that's faster. Workers are added to keep
// it, or else to come as near to it as they can. The plan is:
//
// 1. Carry out the placements, and search with no added workers. If that keeps the target, or none
//    are allowed, it's the proposal.
// 2. Find the line that keeps the target with the fewest added workers, whatever the allowance
//    (`leanest_on_target`). If that many are allowed, it's the proposal.
// 3. Otherwise the target is missed, and the proposal is the fastest line that's found within the
//    allowance (`fastest_off_target`).
//
// All three use `search_once`. That tries every arrangement where it's quick to (exact.stet), and
// otherwise takes random walks (walks.stet). Either way, it ends by settling (settling.stet).
import ./cycle { CycleTime }
import ./exact
import ./hiring { added, time_to_keep, is_fast_enough }
import ./line {
  Line, adds_at_most, is_as_placed, is_permitted, is_rearrangement, total_work, total_workers,
}
import ./placing
import ./settling { has_no_slack, settle }
import ./walks

const most_extra = 99

pub type ExtraWorkers = Int where 0 <= it <= most_extra

// The placements slow the line, and the search found no way to make up for that.
pub data Slower { than: CycleTime }

// Returns the best line that the search finds with up to `extra` more workers.
pub fn propose(present: Line, pace: CycleTime, extra: ExtraWorkers) -> Line {
  require present.operations.size > 0
  claim if succeeds {
    is_permitted(present, result, extra) and has_no_slack(present, result, pace)
  }

  claim if succeeds { not result.tallest().exceeds(present.tallest()) }
  claim if succeeds {
    total_work(result.operations) == total_work(present.operations)
  }

  // Only a placement that changes an operation's station can be refused.
  claim if is_as_placed(present.operations) { succeeds }

  target = target_for(present, pace)
  by_moves = search_once(present, placing.carry_out(present), target, 0)
  best = within_allowance(present, by_moves, target, extra)

  // Neither the target nor a search from the present line is slower than that line.
  proof cycle.is_transitive(best.tallest(), by_moves.tallest(), present.tallest())
  proof cycle.is_transitive(best.tallest(), target, present.tallest())
  if best.is_slower_than(present.tallest()) { fail Slower { than: present.tallest() } }
  best
}

// If one allowance gets an on-time proposal, a larger one isn't refused, and gets the same one.
pub proof fn allowing_more_never_hurts(
  present: Line,
  pace: CycleTime,
  few: ExtraWorkers,
  many: ExtraWorkers,
) {
  require present.operations.size > 0, few <= many
  claim if propose(present, pace, few) returns lean and not lean.tallest().exceeds(pace) {
    (if propose(present, pace, many) fails _ { false })
      and if propose(present, pace, many) returns other { other == lean }
  }
}

fn target_for(present: Line, pace: CycleTime) -> CycleTime {
  if present.is_slower_than(pace) { pace } else { present.tallest() }
}

// Chooses among the plan's three lines. `start` is the first of them, which has no added workers.
fn within_allowance(present: Line, start: Line, target: CycleTime, extra: ExtraWorkers) -> Line {
  proved require is_permitted(present, start, 0) and has_no_slack(present, start, target)
  claim is_permitted(present, result, extra) and has_no_slack(present, result, target)
  claim is_fast_enough(result, start, target)

  // The allowance only decides whether the leanest line can be had.
  claim if extra == 0 or not start.tallest().exceeds(target) {
    result == start
  } else if leanest_on_target(present, start, target) is some(found)
      and adds_at_most(present, found, extra) {
    result == found and not result.tallest().exceeds(target)
  } else {
    result.tallest().exceeds(target)
  }

  if extra == 0 or not start.is_slower_than(target) { return start }

  // There's no need to search if they couldn't keep the target even with the work shared evenly.
  even = CycleTime { seconds: present.total(), garments: present.workers() + extra }
  prove every other: Line {
    if is_rearrangement(present, other)
        and adds_at_most(present, other, extra)
        and not other.tallest().exceeds(target) {
      not even.exceeds(target)
    }
  } by {
    no_faster_than_even(present, other, extra, target)
  }

  if not even.exceeds(target)
      and leanest_on_target(present, start, target) is some(found)
      and added(present, found) <= extra {
    return found
  }

  fastest_off_target(present, start, target, extra)
}

proof fn no_faster_than_even(present: Line, other: Line, extra: Int, time: CycleTime) {
  require is_rearrangement(present, other), adds_at_most(present, other, extra)
  require not other.tallest().exceeds(time)
  claim total_work(present.operations) * time.garments
    <= time.seconds.units * (total_workers(present.stations) + extra)

  line.work_is_unchanged(present, other)
  line.has_enough_workers(other, time)
  prove time.seconds >= 0
}

// Searches with as many workers as anyone may allow, and then with one fewer than that took, for as
// long as the target is kept. The walks have better luck with some allowances than with others, so
// this mustn't know the user's.
//
// Each search has already counted its workers down, but by short walks that go on from its own best
// line, and it stops at the first that misses. A whole new search from `start` may still get by
// with fewer.
fn leanest_on_target(present: Line, start: Line, target: CycleTime) -> Line? {
  proved require is_permitted(present, start, 0)
  claim if result is some(found) {
    is_permitted(present, found, most_extra)
      and has_no_slack(present, found, target)
      and not found.tallest().exceeds(target)
  }

  var best: Line? = none, count: Int = most_extra
  while count > 0 {
    found = search_once(present, start, target, count)
    if found.is_slower_than(target) { break }
    count = added(present, found) - 1
    best = found
  }

  best
}

// The fastest line that's found with fewer workers than the leanest has. If one keeps the target by
// luck, it has to be passed over, since a larger allowance would then hire more.
fn fastest_off_target(present: Line, start: Line, target: CycleTime, extra: ExtraWorkers) -> Line {
  proved require is_permitted(present, start, 0) and has_no_slack(present, start, target)
  proved require start.tallest().exceeds(target)
  claim is_permitted(present, result, extra) and has_no_slack(present, result, target)
  claim result.tallest().exceeds(target) and is_fast_enough(result, start, target)

  for count in reverse 1..=extra {
    found = search_once(present, start, target, count)
    if found.is_slower_than(target) { return found }
  }

  start
}

// The best line that one search from `start` finds, with up to `extra` more workers.
fn search_once(present: Line, start: Line, target: CycleTime, extra: ExtraWorkers) -> Line {
  proved require is_permitted(present, start, 0)
  claim is_permitted(present, result, extra) and has_no_slack(present, result, target)
  claim is_fast_enough(result, start, target)

  var best = exact.best(present, start, target, extra) else by_walks(present, start, target, extra)
  settle(present, edit best, target, extra)
  best
}

// For a line that's too long for `exact.best`. Short walks choose how many workers to add, and then
// long ones make the most of that many.
fn by_walks(present: Line, start: Line, target: CycleTime, extra: ExtraWorkers) -> Line {
  proved require is_permitted(present, start, 0)
  claim is_permitted(present, result, extra) and is_fast_enough(result, start, target)

  var best = copy start
  if extra > 0 { count_workers_down(present, edit best, target, extra) }
  walks.improve(present, edit best, added(present, best))
  best
}

// Tries all the workers, and then one fewer for as long as that's fast enough. It's much quicker
// than a whole search for each count, so `leanest_on_target` only has to make a few of those. It
// also saves workers on a line that misses the target.
fn count_workers_down(present: Line, edit best: Line, target: CycleTime, extra: ExtraWorkers) {
  proved require is_permitted(present, best, extra)
  claim is_permitted(present, best, extra) and is_fast_enough(best, old best, target)

  rehire_and_walk(present, edit best, target, extra, goal: target)
  while added(present, best) > 1 {
    invariant is_permitted(present, best, extra) and is_fast_enough(best, old best, target)

    fewer = Size(added(present, best) - 1)
    rehire_and_walk(present, edit best, target, fewer, goal: time_to_keep(best, target))
    if added(present, best) > fewer { break }
  }
}

// Takes short walks toward the time `goal`, with up to `count` added workers. What they find
// replaces `best`, if it keeps the target or is no slower.
fn rehire_and_walk(
  present: Line,
  edit best: Line,
  target: CycleTime,
  count: Size,
  goal: CycleTime,
) {
  proved require is_rearrangement(present, best) and is_as_placed(best.operations)
  claim best == old best or is_permitted(present, best, count)
  claim is_fast_enough(best, old best, target)

  var trial = hiring.rehired(present, best, count)
  walks.speed_up(present, edit trial, count, goal)
  if trial.is_slower_than(time_to_keep(best, target)) { return }
  hiring.release(present, edit trial, target)
  best = trial
}
