// Finds the best places to hand a garment from each station to the next, without changing the
// sequence in which its operations are done.
//
// This can shift work along the whole line at once, which single moves could only do by way of much
// slower lines.
import ./cycle { CycleTime }
import ./line { Line, is_rearrangement }

// Returns the fastest line with `line`'s sequence, and of those, the fewest moves from `present`.
pub fn shift(present: Line, line: Line) -> Line {
  require present.operations.size == line.operations.size
  claim is_rearrangement(line, result)

  sequence = List
    .filled_by(line.operations.size, at => Size(at))
    .sorted_by(at => line.operations[at].station)
  fastest = share_out(present, line, sequence, fast_enough: CycleTime { seconds: 0 })
  share_out(present, line, sequence, fast_enough: fastest.tallest())
}

// The best way found for the stations so far to do the start of the sequence. The last of those
// stations begins at `first`.
data Share { tallest: CycleTime, moves: Int, first: Size }

// Gives each station a run of the sequence. Stacks up to `fast_enough` count as equally low.
fn share_out(present: Line, line: Line, sequence: [Size], fast_enough: CycleTime) -> Line {
  claim is_rearrangement(line, result)

  // `shares[stations][done]` is for that many stations and that many operations.
  nothing: List<Share?> = List.filled(sequence.size + 1, none)
  var shares = List.filled(line.stations.size + 1, nothing)
  shares[0][0] = Share { tallest: fast_enough, moves: 0, first: 0 }
  limit = line.tallest()
  for station in 0..line.stations.size {
    for first in 0..=sequence.size {
      before = shares[station][first] else continue
      var time = CycleTime { seconds: 0, garments: line.stations[station].workers }
      var moves = before.moves
      for done in first..=sequence.size {
        tallest = if time.exceeds(before.tallest) { time } else { before.tallest }
        share = Share { tallest, moves, first }
        if share.beats(shares[station + 1][done]) { shares[station + 1][done] = share }

        next = sequence.get(done) else break
        time.seconds += line.operations[next].seconds
        if time.exceeds(limit) or not line.stations[station].can_do(line.operations[next]) { break }
        if present.operations[next].station != station { moves += 1 }
      }
    }
  }

  var places = List.filled(sequence.size, Size(0)), end = sequence.size
  for station in reverse 0..line.stations.size {
    share = shares[station + 1][end] else panic("the line itself is one way to share them out")
    for at in sequence[share.first..end] { places[at] = station }
    end = share.first
  }

  line.rearranged(places) catch _ { panic("the sequence and the machines were kept to") }
}

fn Share.beats(self, other: Share?) -> Bool {
  rival = other else return true
  rival.tallest.exceeds(@tallest) or (not @tallest.exceeds(rival.tallest) and @moves < rival.moves)
}
