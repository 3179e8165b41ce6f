// The operations whose stations the user has chosen.
import ./line { Line, is_as_placed, is_rearrangement }

pub data BadPlace { value: Text, reason: Text }

// Marks the operations that the values name. Each is ID=STATION, and the id may have an = in it.
pub fn read(edit line: Line, values: [Text]) {
  for value in values {
    (at, station) = read_place(line, value)
    line.place(at, station)
  }
}

// Returns the positions of an operation that isn't placed yet, and of a station that can do it.
fn read_place(line: Line, value: Str) -> (Size, Size) {
  bad_form = BadPlace { value, reason: "it has to be ID=STATION, as in 20=14" }
  (id, some(digits)) = value.cut_last('=') else fail bad_form
  number = digits.parse_digits(10) else fail bad_form
  at = line.operations.find_where(operation => operation.id == id)
    else fail BadPlace { value, reason: "no operation has the id \"{id}\"" }
  station = line.stations.find_where(each => each.number == number)
    else fail BadPlace { value, reason: "the line has no station {number}" }

  operation = line.operations[at]
  if operation.placed is not none {
    fail BadPlace { value, reason: "the id \"{id}\" is placed twice" }
  }

  if operation.machine is some(machine) and not line.stations[station].can_do(operation) {
    fail BadPlace { value, reason: "station {number} has no {machine} machine" }
  }

  (at, station)
}

// The placements leave this operation no station that's in the required order and has its machine.
pub data NoStation { operation: Size }

// Moves the placed operations to their stations, and the others only as far as the required order
// then makes them go.
pub fn carry_out(present: Line) -> Line {
  claim if succeeds {
    is_rearrangement(present, result)
      and result.stations == present.stations
      and is_as_placed(result.operations)
  }

  claim if is_as_placed(present.operations) { succeeds and result == present }

  if present.keeps_placements() { return present }
  latest = latest_stations(present)
  var places = List<Size>()
  for at, operation in present.operations {
    var station = min(operation.station, latest[at])
    for earlier in operation.after { station = max(station, places[earlier]) }
    while not present.can_take(station, operation) { station += 1 }
    places.push(station)
  }

  present.rearranged(places) catch _ { panic("the order and the machines were kept to") }
}

// The last station that each operation can have, in any arrangement that keeps the placements.
fn latest_stations(line: Line) -> List<Size> {
  var latest = List.filled(line.operations.size, Size(line.stations.size - 1))
  for at, operation in reverse line.operations {
    while not line.can_take(latest[at], operation) {
      if latest[at] == 0 { fail NoStation { operation: at } }
      latest[at] -= 1
    }

    for earlier in operation.after { latest[earlier] = min(latest[earlier], latest[at]) }
  }

  latest
}
