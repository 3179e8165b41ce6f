// Reads the operations file, and puts its entries in the required order.
import graph
import ./cycle { Seconds }
import ./machine_names { Spellings }
import ./sheet { Mistake, Row, mistake_at, read_rows, read_station_number, split_list }

// An operation as it's written, which names others by their ids and its station by its number.
pub data Entry {
  row: Int,
  id: Text,
  name: Text,
  seconds: Seconds,
  machine: Text?,
  after: List<Text>,
  station: Int,
}

pub const id_separators = ascii_set(" ,;")

pub fn operation_rows(text: Str) -> List<Row> {
  read_rows(text, ["id", "operation", "seconds", "machine", "after", "station"])
}

// Each row's machine as it's written, which is blank for handwork.
pub fn machine_cells(rows: [Row]) -> List<Text> { rows.map(row => row.cells[3]) }

// Each field is what its own cell says.
spec fn is_entry_of(entry: Entry, row: Row, spellings: Spellings) -> Bool {
  [id, name, seconds, machine, after, station] = row.cells else return false
  entry.id == id
    and entry.name == name
    and Seconds.read(seconds) == entry.seconds
    and (if machine.is_empty() {
      entry.machine is none
    } else {
      entry.machine == spellings.of(machine)
    })
    and entry.after == split_list(after, id_separators)
    and station.parse_digits(10) == entry.station
}

fn read_entry(row: Row, spellings: Spellings) -> Entry {
  claim if succeeds { is_entry_of(result, row, spellings) and result.seconds > 0 }

  [id, name, timing, machine, after, station] = row.cells else panic("six columns were asked for")
  if id.is_empty() or id.find_in(id_separators) is not none {
    fail mistake_at(
      row.number,
      "the id has to be one word with no comma or semicolon, not \"{id}\"",
    )
  }

  if name.is_empty() { fail mistake_at(row.number, "the operation has no name") }
  bad_timing = mistake_at(
    row.number,
    "the seconds have to be above 0, with at most two decimals as in 12.75, not \"{timing}\"",
  )
  seconds = Seconds.read(timing) else fail bad_timing
  if seconds <= 0 { fail bad_timing }
  if machine.has(',') or machine.has(';') {
    fail mistake_at(row.number, "an operation needs at most one machine, not \"{machine}\"")
  }

  Entry {
    row: row.number,
    id,
    name,
    seconds,
    machine: if machine.is_empty() { none } else { spellings.of(machine) },
    after: split_list(after, id_separators),
    station: read_station_number(row, station),
  }
}

pub fn read_entries(rows: [Row], spellings: Spellings) -> List<Entry> {
  claim if succeeds {
    result.size == rows.size > 0
      and result.all_distinct(entry => entry.id)
      and every at, entry in result {
        is_entry_of(entry, rows[at], spellings) and entry.seconds > 0
      }
  }

  var entries = List<Entry>(), ids = Set<Text>(), total = Seconds(0)
  for at, row in rows {
    invariant entries.size == at
    invariant every done in entries { ids.has(done.id) }

    entry = read_entry(row, spellings)
    if not ids.add(entry.id) {
      fail mistake_at(row.number, "the id \"{entry.id}\" is used twice")
    }

    // Every later sum of seconds is a part of this one.
    total = total.checked_add(entry.seconds)
      else fail mistake_at(row.number, "the seconds add up to more than can be counted")
    entries.push(entry)
  }

  if entries.is_empty() { fail Mistake { message: "there are no operations" } }
  entries
}

// Lists each entry later than those that it depends on.
pub fn in_sewing_order(entries: [Entry]) -> List<Entry> {
  claim if succeeds { is_permutation(result, entries) }

  // The ranks only sort the entries, so a mistake in them can't lose or repeat one.
  ranks = sewing_ranks(entries)
  entries.sorted_by(entry => ranks[entry.id])
}

fn sewing_ranks(entries: [Entry]) -> Map<Text, Size> {
  ids = Set.of(entries.map(entry => entry.id))
  var dependencies = List<(Text, Text)>()
  for entry in entries {
    for earlier in entry.after {
      if not ids.has(earlier) {
        fail mistake_at(entry.row, "no operation has the id \"{earlier}\"")
      }

      dependencies.push((entry.id, earlier))
    }
  }

  var ranks = Map<Text, Size>()
  match graph.dependency_order(ids.keys(), dependencies) {
    :sorted(sorted) => for rank, id in sorted { ranks[id] = rank }
    :cycle(circle) => fail Mistake {
      message: "the required order goes in a circle: {circle.join(" after ")} after {circle[0]}",
    }
  }

  ranks
}
