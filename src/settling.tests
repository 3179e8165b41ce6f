import ./cycle { Seconds }
import ./samples { keeps_rules, loads_of, places_of, varied_line }
import ./staffing { balance }

// Tries every move and swap, and returns the lowest tallest stack that one of them gives.
fn best_after_one_step(line: Line) -> Seconds {
  var choices = List<List<Size>>()
  for at in 0..line.operations.size {
    for station in 0..line.stations.size {
      var places = places_of(line)
      places[at] = station
      choices.push(places)
    }

    for other in 0..at {
      var places = places_of(line)
      places.swap(at, other)
      choices.push(places)
    }
  }

  allowed = choices.filter(places => keeps_rules(line, places))
  allowed.filter_map(places => loads_of(line, places).max()).min()
    else panic("an operation can stay where it is")
}

test "a swap that the random search passes by is still made" {
  proposed = balance(varied_line(60, 40, 8))
  expect best_after_one_step(proposed) == proposed.tallest().seconds
}
