// Finds the best places to hand a garment from each station to the next, without changing the
// sequence in which its operations are done.
//
// This can shift work and added workers along the whole line at once, which single moves could only
// do by way of much slower lines.
import ./cycle { Limit }
import ./line { Line, is_permitted }
import ./sharing { Share, empty_stack }

// How many operations are done, from the start of the sequence.
type Done = Size

// Returns the fastest line with `line`'s sequence and up to `extra` more workers than `present`. Of
// those, it has the fewest workers, and then the fewest moves.
pub fn shift(present: Line, line: Line, extra: Size = 0) -> Line {
  require present.operations.size == line.operations.size
  claim is_permitted(present, result, extra)

  sharing.fastest(line, limit => shift_within(present, line, limit, extra))
}

// Gives each station a run of `line`'s sequence, within the limit, with the fewest added workers
// and then the fewest moves. It's none if that takes more than `extra` of them.
pub fn shift_within(present: Line, line: Line, limit: Limit, extra: Size) -> Line? {
  claim if result is some(found) { is_permitted(present, found, extra) }

  sequence = line.search_order().sorted_by(at => line.operations[at].station)
  shares = best_shares(present, sequence, limit, extra)

  var places = List.filled(sequence.size, Size(0)), done = sequence.size
  var gains = List.filled(line.stations.size, Size(0))
  for station in reverse 0..line.stations.size {
    share = try shares[station + 1][done]
    for at in sequence[share.handed..done] { places[at] = station }
    gains[station] = share.gain
    done = share.handed
  }

  sharing.arranged(present, places, gains, extra)
}

// `result[stations][done]` is for that many stations and that many operations.
fn best_shares(
  present: Line,
  sequence: [Size],
  limit: Limit,
  extra: Size,
) -> List<List<Share<Done>?>> {
  nothing: List<Share<Done>?> = List.filled(sequence.size + 1, none)
  var shares = List.filled(present.stations.size + 1, nothing)
  shares[0][0] = Share { handed: 0 }
  for at, station in present.stations {
    for handed in 0..=sequence.size {
      before = shares[at][handed] else continue
      var stack = empty_stack(before, Done(handed), station)
      for done in handed..=sequence.size {
        edit rival = shares[at + 1][done]
        if rival is not some(other) or stack.share.beats(other) { rival = stack.share }

        next = present.operations[sequence.get(done) else break]
        if not present.can_take(at, next) { break }
        stack = stack.topped(next, at, limit, extra) else break
      }
    }
  }

  shares
}
