// Reads a line from its operation bulletin, and from the list of its stations if there is one.
import csv
import graph
import unicode
import ./cycle { Seconds }
import ./line { Fault, Line, Operation, Station, Workers, are_numbered_in_order }
import ./machines { Spellings }

pub data Mistake { message: Text }

fn mistake_at(row: Int, message: Str) -> Mistake { Mistake { message: "line {row}: {message}" } }

// One row of a table, with the cells of the columns that were asked for.
data Row { number: Int, cells: List<Text> }

// The cells of the `optional` columns come last, and are blank if the table lacks the column.
fn read_rows(text: Str, columns: [Str], optional: [Str] = []) -> List<Row> {
  var rows = List<Row>()
  {
    var reader = csv.reader(text, csv.guess_separator(text))
    headings: List<Text> = if reader.next() { reader.row } else { [] }
    places = find_columns(headings, columns)
    optional_places = optional.map(column => find_column(headings, column))
    while reader.next() {
      if reader.row.size != headings.size {
        fail csv.ParseError { line: reader.line, kind: :wrong_cell_count }
      }

      cells = places.map(at => tidy(reader.row[at]))
        + optional_places.map(place => if place is some(at) { tidy(reader.row[at]) } else { "" })
      if cells.any(cell => not cell.is_empty()) { rows.push(Row { number: reader.line, cells }) }
    }
  } catch csv.ParseError(e) {
    fail Mistake { message: "{e}" }
  }

  rows
}

// Where each column is among the headings. The other headings can be anything.
fn find_columns(headings: [Text], columns: [Str]) -> List<Size> {
  columns.map(column => {
    find_column(headings, column) else fail Mistake {
      message: "there's no \"{column}\" column. The first line has to name {columns.join(", ")}",
    }
  })
}

fn find_column(headings: [Text], column: Str) -> Size? {
  keys = headings.map(heading => unicode.name_key(heading))
  if keys.count(key => key == column) > 1 {
    fail Mistake { message: "there's more than one \"{column}\" column" }
  }

  keys.find_where(key => key == column)
}

// A spreadsheet's cell may have stray spaces and line breaks.
fn tidy(cell: Str) -> Text { unicode.trim(cell).words().list().join(" ") }

fn split_list(cell: Str, separators: AsciiSet) -> List<Text> {
  // No item is lost, and none is made up.
  spec parts = cell.split_in(separators)
  claim every part in parts {
    part.trim().is_empty() or any item in result { item == part.trim() }
  }

  claim every item in result {
    any part in parts { item == part.trim() }
  }

  cell.split_in(separators).map(item => Text(item.trim())).filter(item => not item.is_empty())
}

fn read_station_number(row: Row, cell: Str) -> Int {
  cell.parse_digits(10)
    else fail mistake_at(row.number, "the station has to be a whole number, not \"{cell}\"")
}

fn read_workers(row: Row, cell: Str) -> Workers {
  if cell.is_empty() { return 1 }
  if cell.parse_digits(10) is some(workers) and 1 <= workers <= 99 { return workers }
  fail mistake_at(row.number, "the workers have to be a whole number from 1 to 99, not \"{cell}\"")
}

const machine_separators = ascii_set(",;")

fn station_rows(text: Str) -> List<Row> {
  read_rows(text, ["station", "machines"], optional: ["workers"])
}

fn station_spellings(rows: [Row]) -> Spellings {
  Spellings(rows.flat_map(row => split_list(row.cells[1], machine_separators)))
}

// The station has the row's number and workers, and just the machines that the row lists.
spec fn is_station_of(station: Station, row: Row, spellings: Spellings) -> Bool {
  [number, machines, workers] = row.cells else return false
  names = split_list(machines, machine_separators)
  number.parse_digits(10) == station.number
    and (if workers.is_empty() {
      station.workers == 1
    } else {
      workers.parse_digits(10) == station.workers
    })
    and station.workers <= 99
    and (every name in names { station.machines.has(spellings.of(name)) })
    and every machine in station.machines {
      any name in names { machine == spellings.of(name) }
    }
}

fn read_station(row: Row, spellings: Spellings) -> Station {
  claim if succeeds { is_station_of(result, row, spellings) }

  [number, names, workers] = row.cells else panic("three columns were asked for")
  var machines = List<Text>()
  for name in split_list(names, machine_separators) { machines.push_unique(spellings.of(name)) }

  Station {
    number: read_station_number(row, number),
    machines,
    workers: read_workers(row, workers),
  }
}

// Reads the columns station, machines and, if it's there, workers. The result is in line order.
pub fn read_stations(text: Str) -> List<Station> {
  claim if succeeds { are_numbered_in_order(result) }
  claim if succeeds
      and station_rows(text) returns rows
      and station_spellings(rows) returns spellings {
    result.size == rows.size
      and (every row in rows {
        any station in result { is_station_of(station, row, spellings) }
      })
      and every station in result {
        any row in rows { is_station_of(station, row, spellings) }
      }
  }

  var stations = List<Station>(), numbers = Set<Int>()
  rows = station_rows(text)
  spellings = station_spellings(rows)
  for at, row in rows {
    invariant stations.size == at
    invariant every i, station in stations { is_station_of(station, rows[i], spellings) }
    invariant every station in stations { numbers.has(station.number) }
    invariant stations.all_distinct(station => station.number)

    station = read_station(row, spellings)
    if not numbers.add(station.number) {
      fail mistake_at(row.number, "station {station.number} is listed twice")
    }

    stations.push(station)
  }

  stations.sorted_by(station => station.number)
}

// An operation as it's written, which names others by their ids and its station by its number.
data Entry {
  row: Int,
  id: Text,
  name: Text,
  seconds: Seconds,
  machine: Text?,
  after: List<Text>,
  station: Int,
}

const id_separators = ascii_set(" ,;")

fn operation_rows(text: Str) -> List<Row> {
  read_rows(text, ["id", "operation", "seconds", "machine", "after", "station"])
}

fn operation_spellings(rows: [Row]) -> Spellings { Spellings(rows.map(row => row.cells[3])) }

// Each field is what its own cell says.
spec fn is_entry_of(entry: Entry, row: Row, spellings: Spellings) -> Bool {
  [id, name, seconds, machine, after, station] = row.cells else return false
  entry.id == id
    and entry.name == name
    and Seconds.read(seconds) == entry.seconds
    and (if machine.is_empty() {
      entry.machine is none
    } else {
      entry.machine == spellings.of(machine)
    })
    and entry.after == split_list(after, id_separators)
    and station.parse_digits(10) == entry.station
}

fn read_entry(row: Row, spellings: Spellings) -> Entry {
  claim if succeeds { is_entry_of(result, row, spellings) and result.seconds > 0 }

  [id, name, timing, machine, after, station] = row.cells else panic("six columns were asked for")
  if id.is_empty() or id.find_in(id_separators) is not none {
    fail mistake_at(
      row.number,
      "the id has to be one word with no comma or semicolon, not \"{id}\"",
    )
  }

  if name.is_empty() { fail mistake_at(row.number, "the operation has no name") }
  bad_timing = mistake_at(
    row.number,
    "the seconds have to be above 0, with at most two decimals as in 12.75, not \"{timing}\"",
  )
  seconds = Seconds.read(timing) else fail bad_timing
  if seconds <= 0 { fail bad_timing }
  if machine.has(',') or machine.has(';') {
    fail mistake_at(row.number, "an operation needs at most one machine, not \"{machine}\"")
  }

  Entry {
    row: row.number,
    id,
    name,
    seconds,
    machine: if machine.is_empty() { none } else { spellings.of(machine) },
    after: split_list(after, id_separators),
    station: read_station_number(row, station),
  }
}

fn read_entries(rows: [Row], spellings: Spellings) -> List<Entry> {
  claim if succeeds {
    result.size == rows.size > 0
      and result.all_distinct(entry => entry.id)
      and every at, entry in result {
        is_entry_of(entry, rows[at], spellings) and entry.seconds > 0
      }
  }

  var entries = List<Entry>(), ids = Set<Text>(), total = Seconds(0)
  for at, row in rows {
    invariant entries.size == at
    invariant every done in entries { ids.has(done.id) }

    entry = read_entry(row, spellings)
    if not ids.add(entry.id) {
      fail mistake_at(row.number, "the id \"{entry.id}\" is used twice")
    }

    // Every later sum of seconds is a part of this one.
    total = total.checked_add(entry.seconds)
      else fail mistake_at(row.number, "the seconds add up to more than can be counted")
    entries.push(entry)
  }

  if entries.is_empty() { fail Mistake { message: "there are no operations" } }
  entries
}

// Lists each entry later than those that it depends on.
fn in_sewing_order(entries: [Entry]) -> List<Entry> {
  claim if succeeds { is_permutation(result, entries) }

  // The ranks only sort the entries, so a mistake in them can't lose or repeat one.
  ranks = sewing_ranks(entries)
  entries.sorted_by(entry => ranks[entry.id])
}

fn sewing_ranks(entries: [Entry]) -> Map<Text, Size> {
  ids = Set.of(entries.map(entry => entry.id))
  var dependencies = List<(Text, Text)>()
  for entry in entries {
    for earlier in entry.after {
      if not ids.has(earlier) {
        fail mistake_at(entry.row, "no operation has the id \"{earlier}\"")
      }

      dependencies.push((entry.id, earlier))
    }
  }

  var ranks = Map<Text, Size>()
  match graph.dependency_order(ids.keys(), dependencies) {
    :sorted(sorted) => for rank, id in sorted { ranks[id] = rank }
    :cycle(circle) => fail Mistake {
      message: "the required order goes in a circle: {circle.join(" after ")} after {circle[0]}",
    }
  }

  ranks
}

// With no list of stations, each has just the machines that it uses now.
fn stations_in_use(entries: [Entry]) -> List<Station> {
  claim are_numbered_in_order(result)
  claim every station in result {
    every machine in station.machines {
      any entry in entries { entry.station == station.number and entry.machine == machine }
    }
  }

  var stations = Map<Int, Station>()
  for entry in entries {
    invariant every number, known in stations { known.number == number }
    invariant every number, known in stations {
      every machine in known.machines {
        any user in entries { user.station == number and user.machine == machine }
      }
    }

    edit station =
      stations.get_or_insert(entry.station, Station { number: entry.station, machines: [] })
    if entry.machine is some(machine) { station.machines.push_unique(machine) }
  }

  stations.values().sorted_by(station => station.number)
}

// The stations are the listed ones, but for how their machines are spelled.
spec fn are_respelled(listed: [Station], stations: [Station], spellings: Spellings) -> Bool {
  stations.size == listed.size and every at, station in stations {
    station == Station { ..listed[at], machines: station.machines }
      and station.machines.size == listed[at].machines.size
      and every i, machine in station.machines { machine == spellings.of(listed[at].machines[i]) }
  }
}

fn respelled(listed: [Station], spellings: Spellings) -> List<Station> {
  claim are_respelled(listed, result, spellings)

  listed.map(station => Station {
    ..station,
    machines: station.machines.map(name => spellings.of(name)),
  })
}

fn explain(fault: Fault, entries: [Entry]) -> Mistake {
  match fault {
    :lacks_machine(at) => {
      entry = entries[at]
      machine = entry.machine else panic("handwork can be done anywhere")
      mistake_at(
        entry.row,
        "\"{entry.name}\" is at station {entry.station}, which has no {machine} machine",
      )
    }
    :too_early(at, depends_on) => {
      entry = entries[at]
      earlier = entries[depends_on]
      mistake_at(
        entry.row,
        "\"{entry.name}\" is at station {entry.station}, but has to come after \"{earlier.name}\" at station {earlier.station}",
      )
    }
  }
}

// The operation is the entry's, with positions in place of its station's number and its `after`
// ids.
spec fn is_operation_of(
  operation: Operation,
  entry: Entry,
  stations: [Station],
  entries: [Entry],
) -> Bool {
  operation.id == entry.id
    and operation.name == entry.name
    and operation.seconds == entry.seconds
    and operation.machine == entry.machine
    and operation.station < stations.size
    and stations[operation.station].number == entry.station
    and operation.placed is none
    and operation.after.size == entry.after.size
    and every i, earlier in operation.after {
      earlier < entries.size and entries[earlier].id == entry.after[i]
    }
}

fn assemble(entries: [Entry], take stations: List<Station>) -> Line {
  proved require are_numbered_in_order(stations)
  proved require every entry in entries { entry.seconds > 0 }
  claim if succeeds {
    result.stations == old stations
      and result.operations.size == entries.size
      and every at, operation in result.operations {
        is_operation_of(operation, entries[at], result.stations, entries)
      }
  }

  var station_at = Map<Int, Size>(), operation_at = Map<Text, Size>()
  for at, station in stations {
    invariant every number, i in station_at { i < stations.size and stations[i].number == number }

    station_at[station.number] = at
  }

  for at, entry in entries {
    invariant every id, i in operation_at { i < entries.size and entries[i].id == id }

    operation_at[entry.id] = at
  }

  var operations = List<Operation>()
  for at, entry in entries {
    invariant operations.size == at

    operations.push(Operation {
      id: entry.id,
      name: entry.name,
      seconds: entry.seconds,
      machine: entry.machine,
      after: entry.after.map(id => operation_at[id]),
      station: station_at.get(entry.station)
        else fail mistake_at(entry.row, "station {entry.station} isn't in the list of stations"),
    })
  }

  Line(stations, operations) catch fault { fail explain(fault, entries) }
}

// One of the line's operations is all that the row says, and depends on just the ids that it lists.
spec fn is_as_written(line: Line, operation: Operation, row: Row, spellings: Spellings) -> Bool {
  [id, name, seconds, machine, after, station] = row.cells else return false
  earlier_ids = split_list(after, id_separators)
  operation.id == id
    and operation.name == name
    and Seconds.read(seconds) == operation.seconds
    and (if machine.is_empty() {
      operation.machine is none
    } else {
      operation.machine == spellings.of(machine)
    })
    and operation.station < line.stations.size
    and station.parse_digits(10) == line.stations[operation.station].number
    and operation.placed is none
    and operation.after.size == earlier_ids.size
    and every i, earlier in operation.after {
      earlier < line.operations.size and line.operations[earlier].id == earlier_ids[i]
    }
}

// Reads the columns id, operation, seconds, machine, after and station.
pub fn read_line(text: Str, take listed_stations: List<Station>? = none) -> Line {
  proved require if listed_stations is some(listed) { are_numbered_in_order(listed) }

  // Each row is one operation, and there are no others.
  claim if succeeds { result.operations.all_distinct(operation => operation.id) }
  claim if succeeds
      and operation_rows(text) returns rows
      and operation_spellings(rows) returns spellings {
    result.operations.size == rows.size
      and (every row in rows {
        any operation in result.operations { is_as_written(result, operation, row, spellings) }
      })
      and every operation in result.operations {
        any row in rows { is_as_written(result, operation, row, spellings) }
      }
  }

  // A station has no machine but those that are listed for it, or with no list, those that it uses.
  claim if succeeds
      and old listed_stations is some(listed)
      and operation_rows(text) returns rows
      and operation_spellings(rows) returns spellings {
    are_respelled(listed, result.stations, spellings)
  }

  claim if succeeds and old listed_stations is none {
    every at, station in result.stations {
      every machine in station.machines {
        any operation in result.operations {
          operation.station == at and operation.machine == machine
        }
      }
    }
  }

  rows = operation_rows(text)
  spellings = operation_spellings(rows)
  entries = in_sewing_order(read_entries(rows, spellings))
  assemble(entries, match listed_stations {
    some(listed) => respelled(listed, spellings)
    none => stations_in_use(entries)
  })
}
