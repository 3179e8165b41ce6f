import ./exhaustive { arrangements }
import ./line { Station }
import ./samples { operation, places_of, random_line, tables, with_placed, with_random_placements }

// Each of the first three depends on the one before it.
fn chain_and_one_more() -> Line {
  Line(tables(3), [
    operation(10, 0),
    operation(10, 1, after: [0]),
    operation(10, 2, after: [1]),
    operation(10, 1),
  ])
}

test "a placed operation takes along just those that have to come before or after it" {
  expect places_of(carry_out(with_placed(chain_and_one_more(), [(0, 2)]))) == [2, 2, 2, 1]
  expect places_of(carry_out(with_placed(chain_and_one_more(), [(2, 0)]))) == [0, 0, 0, 1]
  expect places_of(carry_out(with_placed(chain_and_one_more(), [(3, 0)]))) == [0, 1, 2, 0]
}

test "two placements can't be out of order, even with an operation between them" {
  expect carry_out(with_placed(chain_and_one_more(), [(0, 2), (2, 1)])) fails NoStation {
    operation: 0,
  }
}

test "an operation that's taken along goes on to a station with its machine, if there is one" {
  stations = List.filled_by(4, at => Station {
    number: at,
    machines: if at % 2 == 0 { ["iron"] } else { [] },
  })

  line = Line(stations, [operation(10, 0), operation(10, 0, after: [0], machine: "iron")])
  expect places_of(carry_out(with_placed(line, [(0, 1)]))) == [1, 2]
  expect carry_out(with_placed(line, [(0, 3)])) fails NoStation { .. }
  expect carry_out(with_placed(line, [(1, 1)])) fails NoStation { operation: 1 }
}

test "placements are carried out exactly when some arrangement keeps them" (seed: Int) {
  present = with_random_placements(random_line(seed, 7, 4), seed)
  possible = arrangements(present)
  if possible.is_empty() {
    expect carry_out(present) fails NoStation { .. }
  } else {
    expect possible.has(places_of(carry_out(present)))
  }
}
