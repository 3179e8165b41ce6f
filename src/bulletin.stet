// Assembles a line from its operation bulletin, and from the list of its stations if there is one.
import ./cycle { Seconds }
import ./line { Fault, Line, Operation, Station, are_numbered_in_order }
import ./machine_names { Spellings }
import ./operation_list {
  Entry, id_separators, in_sewing_order, machine_cells, operation_rows, read_entries,
}
import ./sheet { Mistake, Row, mistake_at, split_list }
import ./station_list { Listing }

// A machine is shown as the operations file first spells it, or else the stations file.
fn first_spellings(rows: [Row], listings: List<Listing>?) -> Spellings {
  listed = listings else return Spellings(machine_cells(rows))
  Spellings(machine_cells(rows) + listed.flat_map(listing => listing.machines))
}

// With no list of stations, each has just the machines that it uses now.
fn stations_in_use(entries: [Entry]) -> List<Station> {
  claim are_numbered_in_order(result)
  claim every station in result {
    every machine in station.machines {
      any entry in entries { entry.station == station.number and entry.machine == machine }
    }
  }

  var stations = Map<Int, Station>()
  for entry in entries {
    invariant every number, known in stations { known.number == number }
    invariant every number, known in stations {
      every machine in known.machines {
        any user in entries { user.station == number and user.machine == machine }
      }
    }

    edit station =
      stations.get_or_insert(entry.station, Station { number: entry.station, machines: [] })
    if entry.machine is some(machine) { station.machines.push_unique(machine) }
  }

  stations.values().sorted_by(station => station.number)
}

// The station has the listing's number and workers, and just the machines that it names.
spec fn is_station_of(station: Station, listing: Listing, spellings: Spellings) -> Bool {
  station.number == listing.number
    and station.workers == listing.workers
    and (every name in listing.machines { station.machines.has(spellings.of(name)) })
    and every machine in station.machines {
      any name in listing.machines { machine == spellings.of(name) }
    }
}

// Each listing is one station, and there are no others.
spec fn are_as_listed(stations: [Station], listings: [Listing], spellings: Spellings) -> Bool {
  stations.size == listings.size
    and (every listing in listings {
      any station in stations { is_station_of(station, listing, spellings) }
    })
    and every station in stations {
      any listing in listings { is_station_of(station, listing, spellings) }
    }
}

fn station_of(listing: Listing, spellings: Spellings) -> Station {
  claim is_station_of(result, listing, spellings)

  var machines = List<Text>()
  for name in listing.machines { machines.push_unique(spellings.of(name)) }
  Station { number: listing.number, machines, workers: listing.workers }
}

fn stations_listed(listings: [Listing], spellings: Spellings) -> List<Station> {
  proved require listings.all_distinct(listing => listing.number)
  claim are_numbered_in_order(result) and are_as_listed(result, listings, spellings)

  listings.map(listing => station_of(listing, spellings)).sorted_by(station => station.number)
}

fn explain(fault: Fault, entries: [Entry]) -> Mistake {
  match fault {
    :lacks_machine(at) => {
      entry = entries[at]
      machine = entry.machine else panic("handwork can be done anywhere")
      mistake_at(
        entry.row,
        "\"{entry.name}\" is at station {entry.station}, which has no {machine} machine",
      )
    }
    :too_early(at, depends_on) => {
      entry = entries[at]
      earlier = entries[depends_on]
      mistake_at(
        entry.row,
        "\"{entry.name}\" is at station {entry.station}, but has to come after \"{earlier.name}\" at station {earlier.station}",
      )
    }
  }
}

// The operation is the entry's, with positions in place of its station's number and its `after`
// ids.
spec fn is_operation_of(
  operation: Operation,
  entry: Entry,
  stations: [Station],
  entries: [Entry],
) -> Bool {
  operation.id == entry.id
    and operation.name == entry.name
    and operation.seconds == entry.seconds
    and operation.machine == entry.machine
    and operation.station < stations.size
    and stations[operation.station].number == entry.station
    and operation.placed is none
    and operation.after.size == entry.after.size
    and every i, earlier in operation.after {
      earlier < entries.size and entries[earlier].id == entry.after[i]
    }
}

fn assemble(entries: [Entry], take stations: List<Station>) -> Line {
  proved require are_numbered_in_order(stations)
  proved require every entry in entries { entry.seconds > 0 }
  claim if succeeds {
    result.stations == old stations
      and result.operations.size == entries.size
      and every at, operation in result.operations {
        is_operation_of(operation, entries[at], result.stations, entries)
      }
  }

  var station_at = Map<Int, Size>(), operation_at = Map<Text, Size>()
  for at, station in stations {
    invariant every number, i in station_at { i < stations.size and stations[i].number == number }

    station_at[station.number] = at
  }

  for at, entry in entries {
    invariant every id, i in operation_at { i < entries.size and entries[i].id == id }

    operation_at[entry.id] = at
  }

  var operations = List<Operation>()
  for at, entry in entries {
    invariant operations.size == at

    operations.push(Operation {
      id: entry.id,
      name: entry.name,
      seconds: entry.seconds,
      machine: entry.machine,
      after: entry.after.map(id => operation_at[id]),
      station: station_at.get(entry.station)
        else fail mistake_at(entry.row, "station {entry.station} isn't in the list of stations"),
    })
  }

  Line(stations, operations) catch fault { fail explain(fault, entries) }
}

// One of the line's operations is all that the row says, and depends on just the ids that it lists.
spec fn is_as_written(line: Line, operation: Operation, row: Row, spellings: Spellings) -> Bool {
  [id, name, seconds, machine, after, station] = row.cells else return false
  earlier_ids = split_list(after, id_separators)
  operation.id == id
    and operation.name == name
    and Seconds.read(seconds) == operation.seconds
    and (if machine.is_empty() {
      operation.machine is none
    } else {
      operation.machine == spellings.of(machine)
    })
    and operation.station < line.stations.size
    and station.parse_digits(10) == line.stations[operation.station].number
    and operation.placed is none
    and operation.after.size == earlier_ids.size
    and every i, earlier in operation.after {
      earlier < line.operations.size and line.operations[earlier].id == earlier_ids[i]
    }
}

// Reads the columns id, operation, seconds, machine, after and station.
pub fn read_line(text: Str, listings: List<Listing>? = none) -> Line {
  proved require if listings is some(listed) { listed.all_distinct(listing => listing.number) }

  // Each row is one operation, and there are no others.
  claim if succeeds { result.operations.all_distinct(operation => operation.id) }
  claim if succeeds
      and operation_rows(text) returns rows
      and first_spellings(rows, listings) returns spellings {
    result.operations.size == rows.size
      and (every row in rows {
        any operation in result.operations { is_as_written(result, operation, row, spellings) }
      })
      and every operation in result.operations {
        any row in rows { is_as_written(result, operation, row, spellings) }
      }
  }

  // A station has no machine but those that are listed for it, or with no list, those that it uses.
  claim if succeeds
      and listings is some(listed)
      and operation_rows(text) returns rows
      and first_spellings(rows, listings) returns spellings {
    are_as_listed(result.stations, listed, spellings)
  }

  claim if succeeds and listings is none {
    every at, station in result.stations {
      every machine in station.machines {
        any operation in result.operations {
          operation.station == at and operation.machine == machine
        }
      }
    }
  }

  rows = operation_rows(text)
  spellings = first_spellings(rows, listings)
  entries = in_sewing_order(read_entries(rows, spellings))
  assemble(entries, match listings {
    some(listed) => stations_listed(listed, spellings)
    none => stations_in_use(entries)
  })
}
