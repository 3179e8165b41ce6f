// The last stage of every search. A search may end a step short, or with a worker to spare, and
// this is proved to leave neither.
import ./cycle { CycleTime, ticks }
import ./hiring { is_fast_enough, needs_each_worker, standing }
import ./line {
  Line, faster_has_fewer_ticks, is_as_placed, is_permitted, is_rearrangement, total_workers,
}
import ./steps { Step, is_allowed, load_after, take_step }

// The step is allowed, and would leave every stack below the tallest.
spec fn is_relief(line: Line, step: Step) -> Bool {
  tallest = line.tallest()
  is_allowed(line, step) and every at, station in line.stations {
    load_after(line, step, at) * tallest.garments < tallest.seconds.units * station.workers
  }
}

spec fn gives_no_relief(line: Line, operation: Int) -> Bool {
  every step: Step {
    if step.operation == operation { not is_relief(line, step) }
  }
}

// No one move or swap would lower the tallest stack.
pub spec fn is_settled(line: Line) -> Bool {
  every step: Step { not is_relief(line, step) }
}

// No one step would make the line faster, and no added worker could be spared.
pub spec fn has_no_slack(present: Line, line: Line, target: CycleTime) -> Bool {
  is_settled(line) and needs_each_worker(present, line, target)
}

// Other workers may make a step worth taking, and a step may free a worker, so the two take turns.
pub fn settle(present: Line, edit best: Line, target: CycleTime, extra: Size) {
  proved require is_permitted(present, best, extra)
  claim is_permitted(present, best, extra) and is_fast_enough(best, old best, target)
  claim has_no_slack(present, best, target)
  claim terminates

  spec most = total_workers(present.stations) + extra
  loop {
    decreases (standing(best, target, most), ticks(best.tallest(), most))

    spec before = best
    hiring.restaff(present, edit best, target, extra)
    spec staffed = best
    if not relieve(edit best) { return }
    proof cycle.is_transitive(best.tallest(), staffed.tallest(), target)
    prove if not staffed.tallest().exceeds(before.tallest()) {
      0 <= ticks(best.tallest(), most) < ticks(before.tallest(), most)
    } by {
      cycle.is_transitive(staffed.tallest(), before.tallest(), best.tallest())
      faster_has_fewer_ticks(best, before, most)
    }
  }
}

// Takes a step that lowers the tallest stack. Returns false if there's none.
fn relieve(edit line: Line) -> Bool {
  claim is_rearrangement(old line, line) and line.stations == (old line).stations
  claim if is_as_placed((old line).operations) { is_as_placed(line.operations) }
  claim if result {
    (old line).tallest().exceeds(line.tallest())
  } else {
    line == old line and is_settled(line)
  }

  step = relieving_step(line) else return false
  take_step(edit line, step)
  true
}

// A move or a swap that lowers the tallest stack, if there is one.
fn relieving_step(line: Line) -> Step? {
  claim match result {
    some(step) => is_relief(line, step)
    none => is_settled(line)
  }

  tallest = line.tallest()
  slowest = line.slowest()

  // One step can't lower two stacks.
  for station in slowest + 1..line.stations.size {
    if not tallest.exceeds(line.time(station)) { return none }
  }

  order = line.search_order()
  for turn, operation in order {
    invariant every tried in order[..turn] {
      if line.operations[tried].station == slowest { gives_no_relief(line, tried) }
    }

    work = line.operations[operation]
    if work.station != slowest { continue }
    for station in 0..line.stations.size {
      invariant every step: Step {
        if step.operation == operation and step.partner is none and step.station < station {
          not is_relief(line, step)
        }
      }

      if station == slowest { continue }
      if tallest.exceeds(line.time(station).plus(work.seconds))
          and line.can_move(operation, station) {
        return Step { operation, station, partner: none }
      }
    }

    for partner_turn, partner in order {
      invariant every step: Step {
        if step.operation == operation
            and step.partner is some(tried)
            and order[..partner_turn].has(tried) {
          not is_relief(line, step)
        }
      }

      other = line.operations[partner]
      shifted = work.seconds - other.seconds
      if other.station == slowest or shifted <= 0 { continue }
      if tallest.exceeds(line.time(other.station).plus(shifted))
          and line.can_swap(operation, partner) {
        return Step { operation, station: other.station, partner }
      }
    }

    prove every step: Step {
      if step.operation == operation and step.partner is some(partner) and order.has(partner) {
        not is_relief(line, step)
      }
    }
  }

  prove every step: Step {
    if step.operation < line.operations.size
        and line.operations[step.operation].station == slowest {
      not is_relief(line, step)
    }
  }

  // A swap is the same whichever of its two operations is named first.
  prove every step: Step {
    if step.partner is some(partner) and is_relief(line, step) {
      is_relief(line, Step { ..step, operation: partner, partner: step.operation })
    }
  }

  none
}
