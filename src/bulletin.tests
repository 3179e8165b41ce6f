import random { Rng }
import ./samples { header, polo, varied_line, with_random_workers }
import ./spreadsheet { operations_file, stations_file }
import ./station_list { read_stations }

fn mistake_in(rows: Str, stations: Str? = none) -> Text {
  {
    listed: List<Listing>? = if stations is some(text) {
      read_stations("station,machines\n{text}")
    } else {
      none
    }

    _ = read_line("{header}\n{rows}", listed)
    "no mistake"
  } catch mistake {
    mistake.message
  }
}

test "stations are in the order of their numbers, and have the machines that they use" {
  line = read_line("{header}\na,Join,20,Overlock,,10\nb,Mark,4.5,,,2\nc,Hem,9,OVERLOCK,a b,10\n")
  expect line.stations
    == [Station { number: 2, machines: [] }, Station { number: 10, machines: ["overlock"] }]
  expect line.loads == [4.5, 29]
  expect line.operations[2] == Operation {
    id: "c",
    name: "Hem",
    seconds: 9,
    machine: "overlock",
    after: [0, 1],
    station: 1,
  }
}

test "rows keep their order, unless one depends on a later row" {
  ids = read_line("{header}\na,A,1,,,1\nb,B,1,,d,1\nc,C,1,,,1\nd,D,1,,,1\n").operations
    .map(o => o.id)
  expect ids == ["a", "d", "b", "c"]
}

test "a list of stations gives spare machines and idle stations" {
  stations = read_stations("station,machines\n2,\n1,Overlock; bar tack\n")
  line = read_line("{header}\na,Join,20,overlock,,1\n", stations)
  expect line.stations.map(station => station.machines.join("+")) == ["overlock+bar tack", ""]
  expect line.loads == [20, 0]
}

// Each row is one letter. A pair is a way to write it, and how that's shown.
const letters: List<List<(Text, Text)>> = [
  [("i", "i"), ("I", "i"), ("İ", "i"), ("I\u{307}", "i"), ("i\u{307}", "i"), ("ı", "ı")],
  [("í", "í"), ("Í", "í"), ("ı\u{301}", "ı\u{301}")],
  [("ß", "ß"), ("ẞ", "ß"), ("SS", "ss")],
  [("ς", "ς"), ("σ", "σ")],
  [("ü", "ü"), ("Ü", "ü"), ("U\u{308}", "ü")],
  [("u", "u"), ("U", "u")],
  [("ż", "ż"), ("Z\u{307}", "ż")],
  [("z", "z"), ("Z", "z")],
]

// `letters` are positions in that table.
data Name { letters: List<Int>, written: Text, shown: Text }

fn random_name(edit rng: Rng, word: [Int]) -> Name {
  forms = word.map(at => letters[at][rng.below(letters[at].size)])
  Name {
    letters: word,
    written: forms.map(form => form.0).join(""),
    shown: forms.map(form => form.1).join(""),
  }
}

test "names with the same letters are one machine, which is shown as it's first spelled" (
  seed: Int,
) {
  var rng = random.new(seed)
  words =
    List.filled_by(4, _ => List.filled_by(rng.between(1, 2), _ => Int(rng.below(letters.size))))
  used = List.filled_by(5, _ => random_name(edit rng, words[rng.below(2)]))
  listed = List.filled_by(8, at => random_name(edit rng, words[at % 4]))

  // Neither file's first row is first in the line.
  var rows = "{header}\n"
  for at, name in used {
    rows.add("{at},Sew,1,{name.written},{if at == 0 { "4" } else { "" }},1\n")
  }

  cells = [listed[..4], listed[4..]].map(names => names.map(name => name.written).join(";"))
  line = read_line(rows, read_stations("station,machines\n2,{cells[0]}\n1,{cells[1]}\n"))

  wanted = (used + listed).map(name => {
    ((used + listed).first_where(other => other.letters == name.letters) else name).shown
  })

  expect line.operations.sorted_by(work => work.id[..]).filter_map(work => work.machine)
    == wanted[..5]
  var machines = List<Text>()
  for machine in wanted[5..] { machines.push_unique(machine) }
  expect line.stations.all(station => station.machines == machines)
}

test "a spreadsheet's export is read" {
  text = "\u{feff}Station; ID ;Operation;Note;Seconds;Machine;After\r\n1;a;\" Join\n seams \";x; 2.5 ;;\r\n;;;;;;\r\n"
  expect read_line(text).operations == [
    Operation { id: "a", name: "Join seams", seconds: 2.5, machine: none, after: [], station: 0 },
  ]
}

test "columns that aren't used are ignored, even if they have the same heading" {
  line = read_line("Note,id,operation,seconds,machine,after,station,Note\nx,a,Join,20,,,1,y\n")
  expect described(line) == [("a", "Join", 20, none, [], 1)]
}

test "a column that's used can't be there twice" {
  column = each("id", "operation", "seconds", "machine", "after", "station")
  text = "{header}, {column.upper_ascii()}\na,Join,20,,,1,2\n"
  expect (read_line(text).operations[0].name catch mistake { mistake.message })
    == "there's more than one \"{column}\" column"
}

test "a row with too few or too many cells is refused" {
  expect mistake_in(each("a,Join,20,,1", "a,Join,20,,,1,2"))
    == "a row has a different number of cells than the header, on line 2"
}

type Count = Size where 1 <= it <= 40
type Few = Size where 1 <= it <= 8

// Each operation in a user's terms, which don't depend on the order that they're listed in.
fn described(line: Line) -> List<(Text, Text, Seconds, Text?, List<Text>, Int)> {
  line.operations
    .sorted_by(work => work.id[..])
    .map(
      work => (
        work.id,
        work.name,
        work.seconds,
        work.machine,
        work.after.map(earlier => line.operations[earlier].id),
        line.stations[work.station].number,
      )
    )
}

test "the line that's read is the one that was written" (seed: Int, count: Count, stations: Few) {
  written = with_random_workers(varied_line(seed, count, stations), seed)
  line = read_line(operations_file(written, seed), read_stations(stations_file(written, seed)))
  expect described(line) == described(written)
  expect line.stations == written.stations
}

test "with no list, a station has the machines that it uses and no others" (
  seed: Int,
  count: Count,
  stations: Few,
) {
  written = varied_line(seed, count, stations)
  line = read_line(operations_file(written, seed))
  expect described(line) == described(written)
  expect line.stations.map(station => (station.number, Set.of(station.machines)))
    == written.operations
      .chunks_by(work => work.station)
      .map(
        stack => (
          written.stations[stack[0].station].number,
          Set.of(stack.filter_map(work => work.machine)),
        )
      )
}

test "a bad timing is refused" {
  timing = each("0", "-3", "", "fast", "1.234", "1e400", "99999999999999999999")
  expect mistake_in("a,A,{timing},,,1")
    == "line 2: the seconds have to be above 0, with at most two decimals as in 12.75, not \"{timing}\""
}

test "a mistake in a row is named" {
  expect mistake_in("") == "there are no operations"
  expect mistake_in("a b,A,1,,,1")
    == "line 2: the id has to be one word with no comma or semicolon, not \"a b\""
  expect mistake_in("a,,1,,,1") == "line 2: the operation has no name"
  expect mistake_in("a,A,1,x;y,,1") == "line 2: an operation needs at most one machine, not \"x;y\""
  expect mistake_in("a,A,1,,,first")
    == "line 2: the station has to be a whole number, not \"first\""
  expect mistake_in("a,A,1,,,1\na,B,1,,,1") == "line 3: the id \"a\" is used twice"
  expect mistake_in("a,A,90000000000000000,,,1\nb,B,90000000000000000,,,2")
    == "line 3: the seconds add up to more than can be counted"
  expect read_line("id,operation\n") fails Mistake { .. }
  expect read_line("") fails Mistake { .. }
}

test "a required order that can't be kept is refused" {
  expect mistake_in("a,A,1,,z,1") == "line 2: no operation has the id \"z\""
  expect mistake_in("a,A,1,,a,1") == "the required order goes in a circle: a after a"
  expect mistake_in("a,A,1,,b,1\nb,B,1,,a,1")
    == "the required order goes in a circle: a after b after a"
  expect mistake_in("a,Join,1,,,2\nb,Hem,1,,a,1")
    == "line 3: \"Hem\" is at station 1, but has to come after \"Join\" at station 2"
}

test "a list of stations has to agree with the operations" {
  expect mistake_in("a,Join,1,overlock,,1", "1,lockstitch")
    == "line 2: \"Join\" is at station 1, which has no overlock machine"
  expect mistake_in("a,Join,1,,,1", "") == "line 2: station 1 isn't in the list of stations"
  expect mistake_in("a,Join,1,,,1", "1,\n1,") == "line 3: station 1 is listed twice"
}

test "a damaged bulletin is read or refused, and never crashes" (position: u16, new_byte: u8?) {
  var bytes = copy polo.bytes
  at = Int(position) % bytes.size
  if new_byte is some(byte) { bytes[at] = byte } else { bytes.truncate(at) }
  _ = read_line(bytes.utf8_lossy()) catch _ { return }
}
