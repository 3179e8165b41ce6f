// A step is one move, or one swap.
import ./line { Line, is_as_placed, is_rearrangement }

// One operation goes to `station`. In a swap, a partner from there takes its place.
pub data Step { operation: Size, station: Size, partner: Size? }

pub spec fn is_allowed(line: Line, step: Step) -> Bool {
  step.operation < line.operations.size and match step.partner {
    some(partner) => partner < line.operations.size and line.can_swap(step.operation, partner)
    none => line.can_move(step.operation, step.station)
  }
}

// A station's work once the step is taken, in hundredths of a second.
pub spec fn load_after(line: Line, step: Step, station: Int) -> Int {
  work = line.operations[step.operation]
  (shifted, to) = match step.partner {
    some(at) =>
      (work.seconds.units - line.operations[at].seconds.units, line.operations[at].station)
    none => (work.seconds.units, step.station)
  }

  given = if station == work.station { shifted } else { 0 }
  taken = if station == to { shifted } else { 0 }
  line.loads[station].units - given + taken
}

pub fn take_step(edit line: Line, step: Step) {
  proved require is_allowed(line, step)
  claim every station, load in line.loads { load.units == load_after(old line, step, station) }
  claim is_rearrangement(old line, line) and line.stations == (old line).stations
  claim if is_as_placed((old line).operations) { is_as_placed(line.operations) }

  match step.partner {
    some(partner) => line.swap(step.operation, partner)
    none => line.move(step.operation, step.station)
  }
}
