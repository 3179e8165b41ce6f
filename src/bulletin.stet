// Reads a line from its operation bulletin, and from the list of its stations if there is one.
import csv
import graph
import unicode
import ./line { Fault, Line, Operation, Seconds, Station }

pub data Mistake { message: Text }

fn mistake_at(row: Int, message: Str) -> Mistake { Mistake { message: "line {row}: {message}" } }

// One row of a table, with the cells of the columns that were asked for.
data Row { number: Int, cells: List<Text> }

fn read_rows(text: Str, columns: [Str]) -> List<Row> {
  var rows = List<Row>()
  {
    var reader = csv.named_reader(text, csv.guess_separator(text))
    reader.rename_columns(name => unicode.name_key(name))
    if columns.first_where(column => not reader.names.has(column)) is some(missing) {
      fail Mistake {
        message: "there's no \"{missing}\" column. The first line has to name {columns.join(", ")}",
      }
    }

    while reader.next() {
      cells = columns.map(column => tidy(reader.get(column) else panic("the column was found")))
      if cells.any(cell => not cell.is_empty()) { rows.push(Row { number: reader.line, cells }) }
    }
  } catch csv.ParseError(e) {
    fail Mistake { message: "{e}" }
  }

  rows
}

// A spreadsheet's cell may have stray spaces and line breaks.
fn tidy(cell: Str) -> Text { unicode.trim(cell).words().list().join(" ") }

fn split_list(cell: Str, separators: AsciiSet) -> List<Text> {
  cell.split_in(separators).map(item => Text(item.trim())).filter(item => not item.is_empty())
}

fn read_station_number(row: Row, cell: Str) -> Int {
  cell.parse_digits(10)
    else fail mistake_at(row.number, "the station has to be a whole number, not \"{cell}\"")
}

// Reads the columns station and machines. The result is in line order.
pub fn read_stations(text: Str) -> List<Station> {
  var stations = List<Station>(), numbers = Set<Int>()
  for row in read_rows(text, ["station", "machines"]) {
    number = read_station_number(row, row.cells[0])
    if not numbers.add(number) {
      fail mistake_at(row.number, "station {number} is listed twice")
    }

    var machines = List<Text>()
    for name in split_list(row.cells[1], ascii_set(",;")) {
      machines.push_unique(unicode.name_key(name))
    }

    stations.push(Station { number, machines })
  }

  stations.sorted_by(station => station.number)
}

// An operation as it's written, which names others by their ids and its station by its number.
data Entry {
  row: Int,
  id: Text,
  name: Text,
  seconds: Seconds,
  machine: Text?,
  after: List<Text>,
  station: Int,
}

const id_separators = ascii_set(" ,;")

fn read_entry(row: Row) -> Entry {
  [id, name, timing, machine, after, station] = row.cells else panic("six columns were asked for")
  if id.is_empty() or id.find_in(id_separators) is not none {
    fail mistake_at(
      row.number,
      "the id has to be one word with no comma or semicolon, not \"{id}\"",
    )
  }

  if name.is_empty() { fail mistake_at(row.number, "the operation has no name") }
  bad_timing = mistake_at(
    row.number,
    "the seconds have to be above 0, with at most two decimals as in 12.75, not \"{timing}\"",
  )
  seconds = Seconds.read(timing) else fail bad_timing
  if seconds <= 0 { fail bad_timing }
  if machine.has(',') or machine.has(';') {
    fail mistake_at(row.number, "an operation needs at most one machine, not \"{machine}\"")
  }

  Entry {
    row: row.number,
    id,
    name,
    seconds,
    machine: if machine.is_empty() { none } else { unicode.name_key(machine) },
    after: split_list(after, id_separators),
    station: read_station_number(row, station),
  }
}

fn read_entries(text: Str) -> Map<Text, Entry> {
  var entries = Map<Text, Entry>(), total = Seconds(0)
  for row in read_rows(text, ["id", "operation", "seconds", "machine", "after", "station"]) {
    entry = read_entry(row)
    if entries.has(entry.id) {
      fail mistake_at(row.number, "the id \"{entry.id}\" is used twice")
    }

    // Every later sum of seconds is a part of this one.
    total = total.checked_add(entry.seconds)
      else fail mistake_at(row.number, "the seconds add up to more than can be counted")
    entries[entry.id] = entry
  }

  if entries.is_empty() { fail Mistake { message: "there are no operations" } }
  entries
}

// Lists each entry later than those that it depends on.
fn in_sewing_order(entries: Map<Text, Entry>) -> List<Entry> {
  var dependencies = List<(Text, Text)>()
  for id, entry in entries {
    for earlier in entry.after {
      if not entries.has(earlier) {
        fail mistake_at(entry.row, "no operation has the id \"{earlier}\"")
      }

      dependencies.push((id, earlier))
    }
  }

  match graph.dependency_order(entries.keys(), dependencies) {
    :sorted(ids) => ids.map(id => entries[id])
    :cycle(ids) => fail Mistake {
      message: "the required order goes in a circle: {ids.join(" after ")} after {ids[0]}",
    }
  }
}

// With no list of stations, each has just the machines that it uses now.
fn stations_in_use(entries: [Entry]) -> List<Station> {
  var stations = Map<Int, Station>()
  for entry in entries {
    edit station =
      stations.get_or_insert(entry.station, Station { number: entry.station, machines: [] })
    if entry.machine is some(machine) { station.machines.push_unique(machine) }
  }

  stations.values().sorted_by(station => station.number)
}

fn explain(fault: Fault, entries: [Entry]) -> Mistake {
  match fault {
    :lacks_machine(at) => {
      entry = entries[at]
      machine = entry.machine else panic("handwork can be done anywhere")
      mistake_at(
        entry.row,
        "\"{entry.name}\" is at station {entry.station}, which has no {machine} machine",
      )
    }
    :too_early(at, depends_on) => {
      entry = entries[at]
      earlier = entries[depends_on]
      mistake_at(
        entry.row,
        "\"{entry.name}\" is at station {entry.station}, but has to come after \"{earlier.name}\" at station {earlier.station}",
      )
    }
  }
}

// Reads the columns id, operation, seconds, machine, after and station.
pub fn read_line(text: Str, take listed_stations: List<Station>? = none) -> Line {
  entries = in_sewing_order(read_entries(text))
  stations = listed_stations else stations_in_use(entries)

  var station_at = Map<Int, Size>(), operation_at = Map<Text, Size>()
  for at, station in stations { station_at[station.number] = at }
  for at, entry in entries { operation_at[entry.id] = at }

  var operations = List<Operation>()
  for entry in entries {
    operations.push(Operation {
      id: entry.id,
      name: entry.name,
      seconds: entry.seconds,
      machine: entry.machine,
      after: entry.after.map(id => operation_at[id]),
      station: station_at.get(entry.station)
        else fail mistake_at(entry.row, "station {entry.station} isn't in the list of stations"),
    })
  }

  Line(stations, operations) catch fault { fail explain(fault, entries) }
}
