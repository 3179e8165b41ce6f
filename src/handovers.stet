// Finds the best places to hand a garment from each station to the next, without changing the
// sequence in which its operations are done.
//
// This can shift work and added workers along the whole line at once, which single moves could only
// do by way of much slower lines.
import ./cycle { CycleTime, Limit, Seconds }
import ./line { Line, adds_at_most, is_as_placed, is_rearrangement }

// Returns the fastest line with `line`'s sequence and up to `extra` more workers than `present`. Of
// those, it has the fewest workers, and then the fewest moves.
pub fn shift(present: Line, line: Line, extra: Size = 0) -> Line {
  require present.operations.size == line.operations.size
  claim is_rearrangement(present, result) and adds_at_most(present, result, extra)
  claim is_as_placed(result.operations)

  time = least_time(line, limit => share_out(present, line, limit, extra))
  share_out(present, line, Limit { time }, extra) else panic("some line had that time")
}

// The time of the fastest line there is, if `start` is one, and `find` returns one within a limit
// whenever it can.
pub fn least_time<E>(start: Line, find: fn(Limit) -> Line? fails E) -> CycleTime {
  // Only the first try in each turn is exact. The second halves the times that are left to try.
  var fastest = start.tallest(), too_fast = Seconds(0)
  while find(Limit { time: fastest, is_strict: true }) is some(faster) {
    fastest = faster.tallest()
    halfway = CycleTime { seconds: too_fast + (fastest.rounded_down() - too_fast).div(2, :floor) }
    match find(Limit { time: halfway }) {
      some(found) => fastest = found.tallest()
      none => too_fast = halfway.seconds
    }
  }

  fastest
}

// The best way found for the stations so far to do the start of the sequence. The last of those
// stations begins at `first`, and `gain` of the added workers are its own.
data Share { added: Int, moves: Int, first: Size, gain: Size }

// Gives each station a run of `line`'s sequence, within the limit, with the fewest added workers
// and then the fewest moves. It's none if that takes more than `extra` of them.
pub fn share_out(present: Line, line: Line, limit: Limit, extra: Size) -> Line? {
  claim if result is some(found) {
    is_rearrangement(present, found)
      and adds_at_most(present, found, extra)
      and is_as_placed(found.operations)
  }

  sequence = line.search_order().sorted_by(at => line.operations[at].station)
  shares = best_shares(present, sequence, limit, extra)

  var places = List.filled(sequence.size, Size(0)), end = sequence.size
  var gains = List.filled(line.stations.size, Size(0))
  for station in reverse 0..line.stations.size {
    share = try shares[station + 1][end]
    for at in sequence[share.first..end] { places[at] = station }
    gains[station] = share.gain
    end = share.first
  }

  arranged(present, places, gains, extra)
}

// The line with each operation at its station in `places`, and each station's `gains` in workers.
pub fn arranged(present: Line, places: [Size], gains: [Size], extra: Size) -> Line {
  claim is_rearrangement(present, result) and adds_at_most(present, result, extra)
  claim is_as_placed(result.operations)

  var shared_out = present.rearranged(places) catch _ {
    panic("the order and the machines were kept to")
  }

  for at, station in present.stations { shared_out.set_workers(at, station.workers + gains[at]) }
  if shared_out.workers() > present.workers() + extra { panic("the extra workers were kept to") }
  if not shared_out.keeps_placements() { panic("the placements were kept to") }
  shared_out
}

// `result[stations][done]` is for that many stations and that many operations.
fn best_shares(present: Line, sequence: [Size], limit: Limit, extra: Size) -> List<List<Share?>> {
  nothing: List<Share?> = List.filled(sequence.size + 1, none)
  var shares = List.filled(present.stations.size + 1, nothing)
  shares[0][0] = Share { added: 0, moves: 0, first: 0, gain: 0 }
  for at, station in present.stations {
    for first in 0..=sequence.size {
      before = shares[at][first] else continue
      var share = Share { ..before, first, gain: 0 }
      var time = CycleTime { seconds: 0, garments: station.workers }
      for done in first..=sequence.size {
        if share.beats(shares[at + 1][done]) { shares[at + 1][done] = share }

        next = present.operations[sequence.get(done) else break]
        time.seconds += next.seconds
        while share.added <= extra and not limit.allows(time) {
          time.garments += 1
          share.gain += 1
          share.added += 1
        }

        if share.added > extra or not present.can_take(at, next) { break }
        if next.station != at { share.moves += 1 }
      }
    }
  }

  shares
}

fn Share.beats(self, other: Share?) -> Bool {
  rival = other else return true
  (@added, @moves) < (rival.added, rival.moves)
}
