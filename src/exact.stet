// Finds the best line there is, unless that would take too long.
//
// What the later stations can do depends only on which operations the earlier ones have done. So
// this goes along the line, and keeps just the best way to have done each set of operations.
import ./cycle { CycleTime, Limit }
import ./hiring { added, is_fast_enough }
import ./line { Line, is_permitted }
import ./sharing { Share, Stack, empty_stack }

// A set of operations, with a bit for each position.
type Done = u64

const most_operations = 64

// `best_within` gives up after trying this many stacks. At a station, each operation is done
// earlier, there or later. So ten operations and ten stations never have more, and nor do many
// longer lines.
const most_stacks = 10 * 3.pow(10)

data TooLong {}

// If a line can keep the target with up to `extra` more workers, the best has the fewest of them,
// and is then the fastest. Otherwise speed comes first. The fewest moves come last. `start` is any
// line that keeps the placements.
pub fn best(present: Line, start: Line, target: CycleTime, extra: Size) -> Line? {
  claim if result is some(found) {
    is_permitted(present, found, extra) and is_fast_enough(found, start, target)
  }

  if present.operations.size > most_operations { return none }
  found = match best_within(present, Limit { time: target }, extra) {
    some(enough) => {
      fewest = added(present, enough)
      sharing.fastest(enough, limit => best_within(present, limit, fewest))
    }
    none => sharing.fastest(start, limit => best_within(present, limit, extra))
  } catch TooLong(_) {
    return none
  }

  if found.is_slower_than(target) and found.is_slower_than(start.tallest()) {
    panic("the start was among the lines that were tried")
  }

  found
}

// Returns the line within the limit that has the fewest added workers, and then the fewest moves.
// It's none if that takes more than `extra` of them.
fn best_within(present: Line, limit: Limit, extra: Size) -> Line? {
  claim if succeeds and result is some(found) { is_permitted(present, found, extra) }

  var search = Search {
    order: present.search_order(),
    needs: present.operations.map(work => set_of(work.after)),
    limit,
    extra,
  }

  var shares: List<Map<Done, Share<Done>>> = [Map.of_pairs([(Done(0), Share { handed: Done(0) })])]
  for at, station in present.stations {
    for handed, before in shares[at] {
      search.try_stacks(present, at, empty_stack(before, handed, station), done: handed, next: 0)
    }

    shares.push(replace(edit search.found, Map()))
  }

  var places = List.filled(present.operations.size, Size(0)), done = set_of(search.order)
  var gains = List.filled(present.stations.size, Size(0))
  for station in reverse 0..present.stations.size {
    share = try shares[station + 1].get(done)
    for at, edit place in places {
      if (done & bit(at)) != 0 { place = station }
    }

    gains[station] = share.gain
    done = share.handed
  }

  sharing.arranged(present, places, gains, extra)
}

fn bit(operation: Size) -> Done { Done(1) << operation }

fn set_of(operations: [Size]) -> Done {
  var set = Done(0)
  for at in operations { set |= bit(at) }
  set
}

type Search {
  order: List<Size>,
  needs: List<Done>,  // For each operation, those that it depends on.
  limit: Limit,
  extra: Size,
  found: Map<Done, Share<Done>> = Map(),  // For the station that's being tried.
  stacks_tried: Int = 0,
}

// Tries this stack at the station, and every one that begins with it. `done` includes its work.
// Only the operations from `next` on in the order may be put on top, so each stack comes up once.
fn Search.try_stacks(
  edit self,
  present: Line,
  station: Size,
  stack: Stack<Done>,
  done: Done,
  next: Size,
) {
  @stacks_tried += 1
  if @stacks_tried > most_stacks { fail TooLong {} }
  edit rival = @found.get_or_insert(done, stack.share)
  if stack.share.beats(rival) { rival = stack.share }

  for turn in next..@order.size {
    at = @order[turn]
    work = present.operations[at]
    if (done & bit(at)) != 0 or (@needs[at] & ~done) != 0 { continue }
    if not present.can_take(station, work) { continue }

    taller = stack.topped(work, station, @limit, @extra) else continue
    @try_stacks(present, station, taller, done | bit(at), turn + 1)
  }
}
