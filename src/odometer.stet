// Takes a line through all the arrangements that keep its rules and placements, each of them once.
//
// The first operation turns fastest. An operation is listed later than those that it depends on, so
// one move at a time is enough.
import ./line { Line }

// Goes to the first arrangement.
pub fn reset(edit line: Line) { rewind(edit line, line.operations.size) }

// Goes to the next arrangement. Returns false if this is the last.
pub fn advance(edit line: Line) -> Bool {
  for at in 0..line.operations.size {
    for station in line.operations[at].station + 1..=line.window(at).1 {
      if not line.can_move(at, station) { continue }
      line.move(at, station)
      rewind(edit line, at)
      return true
    }
  }

  false
}

// Puts each of the first `count` operations at the earliest station that it can have.
fn rewind(edit line: Line, count: Size) {
  for at in 0..count {
    for station in line.window(at).0..line.operations[at].station {
      if not line.can_move(at, station) { continue }
      line.move(at, station)
      break
    }
  }
}
