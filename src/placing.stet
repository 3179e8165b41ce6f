// The operations whose stations the user has chosen.
import ./line { Line, Operation, is_as_placed, is_rearrangement }

pub data BadPlace { value: Text, reason: Text }

// The value is the operation's id, an =, and the number of the station at that position.
pub spec fn names(value: Str, line: Line, operation: Operation, station: Int) -> Bool {
  (id, some(digits)) = value.cut_last('=') else return false
  id == operation.id
    and 0 <= station < line.stations.size
    and digits.parse_digits(10) == line.stations[station].number
}

spec fn is_marked(line: Line, value: Str) -> Bool {
  any operation in line.operations {
    operation.placed is some(station) and names(value, line, operation, station)
  }
}

spec fn are_marked(before: Line, after: Line, values: [Text]) -> Bool {
  after.operations.size == before.operations.size and every at, operation in after.operations {
    before.operations[at] == Operation { ..operation, placed: before.operations[at].placed }
      and (operation.placed == before.operations[at].placed
        or (operation.placed is some(station)
          and any value in values { names(value, before, operation, station) }))
  }
}

// Marks the operations that the values name. Each is ID=STATION, and the id may have an = in it.
pub fn read(edit line: Line, values: [Text]) {
  // Nothing changes but the marks, and each new mark is one that a value asks for.
  claim line.stations == (old line).stations and are_marked(old line, line, values)
  claim if succeeds {
    every value in values { is_marked(line, value) }
  }

  for value in values {
    (at, station) = read_place(line, value)
    line.place(at, station)
  }
}

// Returns the positions of an operation that isn't placed yet, and of a station that can do it.
fn read_place(line: Line, value: Str) -> (Size, Size) {
  claim if succeeds {
    result.0 < line.operations.size
      and line.operations[result.0].placed is none
      and names(value, line, line.operations[result.0], result.1)
  }

  bad_form = BadPlace { value, reason: "it has to be ID=STATION, as in 20=14" }
  (id, some(digits)) = value.cut_last('=') else fail bad_form
  number = digits.parse_digits(10) else fail bad_form
  at = line.operations.find_where(operation => operation.id == id)
    else fail BadPlace { value, reason: "no operation has the id \"{id}\"" }
  station = line.stations.find_where(each => each.number == number)
    else fail BadPlace { value, reason: "the line has no station {number}" }

  operation = line.operations[at]
  if operation.placed is not none {
    fail BadPlace { value, reason: "the id \"{id}\" is placed twice" }
  }

  if operation.machine is some(machine) and not line.stations[station].can_do(operation) {
    fail BadPlace { value, reason: "station {number} has no {machine} machine" }
  }

  (at, station)
}

// The placements leave this operation no station that's in the required order and has its machine.
pub data NoStation { operation: Size }

// Moves the placed operations to their stations, and the others only as far as the required order
// then makes them go.
pub fn carry_out(present: Line) -> Line {
  claim if succeeds {
    is_rearrangement(present, result)
      and result.stations == present.stations
      and is_as_placed(result.operations)
  }

  claim if is_as_placed(present.operations) { succeeds and result == present }

  // It only fails if no arrangement at all keeps the placements.
  claim if fails {
    every other: Line {
      not (is_rearrangement(present, other) and is_as_placed(other.operations))
    }
  }

  if present.keeps_placements() { return present }
  latest = latest_stations(present)
  var places = List<Size>()
  for at, operation in present.operations {
    var station = min(operation.station, latest[at])
    for earlier in operation.after { station = max(station, places[earlier]) }
    while not present.can_take(station, operation) { station += 1 }
    places.push(station)
  }

  present.rearranged(places) catch _ { panic("the order and the machines were kept to") }
}

// No arrangement that keeps the placements has an operation beyond its bound.
spec fn are_bounds(latest: [Size], line: Line) -> Bool {
  latest.size == line.operations.size and every other: Line {
    if is_rearrangement(line, other) and is_as_placed(other.operations) {
      every at, operation in other.operations { operation.station <= latest[at] }
    }
  }
}

// The last station that each operation can have, in any arrangement that keeps the placements.
fn latest_stations(line: Line) -> List<Size> {
  claim every other: Line {
    if is_rearrangement(line, other) and is_as_placed(other.operations) { succeeds }
  }

  var latest = List.filled(line.operations.size, Size(line.stations.size - 1))
  for at, operation in reverse line.operations {
    invariant are_bounds(latest, line)

    while not line.can_take(latest[at], operation) {
      if latest[at] == 0 { fail NoStation { operation: at } }
      latest[at] -= 1
    }

    for earlier in operation.after { latest[earlier] = min(latest[earlier], latest[at]) }
  }

  latest
}
