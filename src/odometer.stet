// Takes a line through all the arrangements that keep its rules and placements, each of them once.
//
// The first operation turns fastest. An operation is listed later than those that it depends on, so
// one move at a time is enough.
import ./line { Line, is_as_placed, is_rearrangement }

// Goes to the first arrangement.
pub fn reset(edit line: Line) {
  proved require is_as_placed(line.operations)
  claim is_rearrangement(old line, line) and is_as_placed(line.operations)

  rewind(edit line, line.operations.size)
}

// Goes to the next arrangement. Returns false if this is the last.
pub fn advance(edit line: Line) -> Bool {
  proved require is_as_placed(line.operations)
  claim is_rearrangement(old line, line) and is_as_placed(line.operations)

  for at in 0..line.operations.size {
    for station in line.operations[at].station + 1..=line.window(at).1 {
      if not line.can_move(at, station) { continue }
      line.move(at, station)
      rewind(edit line, at)
      return true
    }
  }

  false
}

// Puts each of the first `count` operations at the earliest station that it can have.
fn rewind(edit line: Line, count: Size) {
  proved require is_as_placed(line.operations)
  claim is_rearrangement(old line, line) and is_as_placed(line.operations)

  for at in 0..count {
    for station in line.window(at).0..line.operations[at].station {
      if not line.can_move(at, station) { continue }
      line.move(at, station)
      break
    }
  }
}
