// Finds the best line there is, unless that would take too long.
//
// What the later stations can do depends only on which operations the earlier ones have done. So
// this goes along the line, and keeps just the best way to have done each set of operations.
import ./cycle { CycleTime, Limit }
import ./handovers
import ./line { Line, adds_at_most, is_as_placed, is_rearrangement }

// A set of operations, with a bit for each position.
type Done = u64

const most_operations = 64

// `share_out` gives up after trying this many stacks. At a station, each operation is done earlier,
// there or later. So ten operations and ten stations never have more, and nor do many longer lines.
const most_stacks = 10 * 3.pow(10)

data TooLong {}

// If a line can keep the target with up to `extra` more workers, the best has the fewest of them,
// and is then the fastest. Otherwise speed comes first. The fewest moves come last. `start` is any
// line that keeps the placements.
pub fn best(present: Line, start: Line, target: CycleTime, extra: Size) -> Line? {
  claim if result is some(found) {
    is_rearrangement(present, found)
      and adds_at_most(present, found, extra)
      and is_as_placed(found.operations)
      and not (found.tallest().exceeds(target) and found.tallest().exceeds(start.tallest()))
  }

  if present.operations.size > most_operations { return none }
  found = match share_out(present, Limit { time: target }, extra) {
    some(enough) => fastest(present, enough, Size(enough.workers() - present.workers()))
    none => fastest(present, start, extra)
  } catch TooLong(_) {
    return none
  }

  if found.is_slower_than(target) and found.is_slower_than(start.tallest()) {
    panic("the start was among the lines that were tried")
  }

  found
}

fn fastest(present: Line, start: Line, extra: Size) -> Line {
  time = handovers.least_time(start, limit => share_out(present, limit, extra))
  share_out(present, Limit { time }, extra) else panic("some line had that time")
}

// The best way found for the stations so far to do some set of operations. The last of those
// stations is handed a garment with `handed` done, and `gain` of the added workers are its own.
data Share { added: Int, moves: Int, handed: Done, gain: Size }

// Returns the line within the limit that has the fewest added workers, and then the fewest moves.
// It's none if that takes more than `extra` of them.
fn share_out(present: Line, limit: Limit, extra: Size) -> Line? {
  var search = Search {
    order: present.search_order(),
    needs: present.operations.map(work => set_of(work.after)),
    limit,
    extra,
  }

  var shares: List<Map<Done, Share>> = [
    Map.of_pairs([(Done(0), Share { added: 0, moves: 0, handed: 0, gain: 0 })]),
  ]
  for at, station in present.stations {
    for handed, before in shares[at] {
      share = Share { ..before, handed, gain: 0 }
      search.try_stacks(present, at, Stack {
        done: handed,
        share,
        time: CycleTime { seconds: 0, garments: station.workers },
        next: 0,
      })
    }

    shares.push(replace(edit search.found, Map()))
  }

  var places = List.filled(present.operations.size, Size(0)), done = set_of(search.order)
  var gains = List.filled(present.stations.size, Size(0))
  for station in reverse 0..present.stations.size {
    share = try shares[station + 1].get(done)
    for at, edit place in places {
      if (done & bit(at)) != 0 { place = station }
    }

    gains[station] = share.gain
    done = share.handed
  }

  handovers.arranged(present, places, gains, extra)
}

fn bit(operation: Size) -> Done { Done(1) << operation }

fn set_of(operations: [Size]) -> Done {
  var set = Done(0)
  for at in operations { set |= bit(at) }
  set
}

type Search {
  order: List<Size>,
  needs: List<Done>,  // For each operation, those that it depends on.
  limit: Limit,
  extra: Size,
  found: Map<Done, Share> = Map(),  // For the station that's being tried.
  stacks_tried: Int = 0,
}

// A station's work so far. Only the operations from `next` on in the order may be put on top, so
// that each stack comes up once.
data Stack { done: Done, share: Share, time: CycleTime, next: Size }

// Tries this stack at the station, and every one that begins with it.
fn Search.try_stacks(edit self, present: Line, station: Size, stack: Stack) {
  @stacks_tried += 1
  if @stacks_tried > most_stacks { fail TooLong {} }
  edit rival = @found.get_or_insert(stack.done, stack.share)
  if (stack.share.added, stack.share.moves) < (rival.added, rival.moves) { rival = stack.share }

  for turn in stack.next..@order.size {
    at = @order[turn]
    work = present.operations[at]
    if (stack.done & bit(at)) != 0 or (@needs[at] & ~stack.done) != 0 { continue }
    if not present.can_take(station, work) { continue }

    var share = stack.share, time = stack.time.plus(work.seconds)
    while share.added <= @extra and not @limit.allows(time) {
      time.garments += 1
      share.gain += 1
      share.added += 1
    }

    if share.added > @extra { continue }
    if work.station != station { share.moves += 1 }
    @try_stacks(present, station, Stack { done: stack.done | bit(at), share, time, next: turn + 1 })
  }
}
