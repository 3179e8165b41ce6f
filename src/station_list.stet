// Reads the stations file.
import ./line { Station, Workers, are_numbered_in_order }
import ./machines { Spellings }
import ./sheet { Row, mistake_at, read_rows, read_station_number, split_list }

fn read_workers(row: Row, cell: Str) -> Workers {
  if cell.is_empty() { return 1 }
  if cell.parse_digits(10) is some(workers) and 1 <= workers <= 99 { return workers }
  fail mistake_at(row.number, "the workers have to be a whole number from 1 to 99, not \"{cell}\"")
}

const machine_separators = ascii_set(",;")

fn station_rows(text: Str) -> List<Row> {
  read_rows(text, ["station", "machines"], optional: ["workers"])
}

fn station_spellings(rows: [Row]) -> Spellings {
  Spellings(rows.flat_map(row => split_list(row.cells[1], machine_separators)))
}

// The station has the row's number and workers, and just the machines that the row lists.
spec fn is_station_of(station: Station, row: Row, spellings: Spellings) -> Bool {
  [number, machines, workers] = row.cells else return false
  names = split_list(machines, machine_separators)
  number.parse_digits(10) == station.number
    and (if workers.is_empty() {
      station.workers == 1
    } else {
      workers.parse_digits(10) == station.workers
    })
    and station.workers <= 99
    and (every name in names { station.machines.has(spellings.of(name)) })
    and every machine in station.machines {
      any name in names { machine == spellings.of(name) }
    }
}

fn read_station(row: Row, spellings: Spellings) -> Station {
  claim if succeeds { is_station_of(result, row, spellings) }

  [number, names, workers] = row.cells else panic("three columns were asked for")
  var machines = List<Text>()
  for name in split_list(names, machine_separators) { machines.push_unique(spellings.of(name)) }

  Station {
    number: read_station_number(row, number),
    machines,
    workers: read_workers(row, workers),
  }
}

// Reads the columns station, machines and, if it's there, workers. The result is in line order.
pub fn read_stations(text: Str) -> List<Station> {
  claim if succeeds { are_numbered_in_order(result) }
  claim if succeeds
      and station_rows(text) returns rows
      and station_spellings(rows) returns spellings {
    result.size == rows.size
      and (every row in rows {
        any station in result { is_station_of(station, row, spellings) }
      })
      and every station in result {
        any row in rows { is_station_of(station, row, spellings) }
      }
  }

  var stations = List<Station>(), numbers = Set<Int>()
  rows = station_rows(text)
  spellings = station_spellings(rows)
  for at, row in rows {
    invariant stations.size == at
    invariant every i, station in stations { is_station_of(station, rows[i], spellings) }
    invariant every station in stations { numbers.has(station.number) }
    invariant stations.all_distinct(station => station.number)

    station = read_station(row, spellings)
    if not numbers.add(station.number) {
      fail mistake_at(row.number, "station {station.number} is listed twice")
    }

    stations.push(station)
  }

  stations.sorted_by(station => station.number)
}
