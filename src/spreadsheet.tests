// Writes a line as the files that a user would give, in any of the ways that a spreadsheet might.
import csv
import random { Rng }
import unicode
import ./line { Line }

pub fn operations_file(line: Line, seed: Int) -> Text {
  var rng = random.new(seed), rows = List<List<Text>>()
  for work in line.operations {
    rows.push([
      work.id,
      work.name,
      "{work.seconds.text().without_trailing_zeros()}",
      any_case(work.machine else "", edit rng),
      listed(work.after.map(earlier => line.operations[earlier].id), [" ", ", ", ";"], edit rng),
      "{line.stations[work.station].number}",
    ])
  }

  export(["id", "operation", "seconds", "machine", "after", "station"], rows, edit rng)
}

pub fn stations_file(line: Line, seed: Int) -> Text {
  var rng = random.new(seed), rows = List<List<Text>>()
  for station in line.stations {
    machines = listed(station.machines, [";", " ; ", ","], edit rng)
    workers = if station.workers == 1 and rng.chance(0.5) { "" } else { "{station.workers}" }
    rows.push(["{station.number}", any_case(machines, edit rng), workers])
  }

  export(["station", "machines", "workers"], rows, edit rng)
}

fn any_case(text: Str, edit rng: Rng) -> Text {
  if rng.chance(0.5) { unicode.upper(text) } else { text }
}

fn listed(items: [Text], separators: [Str], edit rng: Rng) -> Text {
  var cell = ""
  for at, item in items {
    cell.add(item)
    if at < items.size - 1 or rng.chance(0.2) { cell.add(separators[rng.below(separators.size)]) }
  }

  cell
}

const unused_headings: List<Text> = ["Note", "note", "", "Station name"]

// Shuffles the rows and columns, and adds unused columns, empty rows and stray spaces.
fn export(headings: [Str], take rows: List<List<Text>>, edit rng: Rng) -> Text {
  rng.shuffle(edit rows)
  unused = List.filled_by(rng.below(5), _ => unused_headings[rng.below(unused_headings.size)])
  var sheet: List<List<Text>> = [headings.map(heading => any_case(heading, edit rng)) + unused]
  for row in rows {
    sheet.push(row + List.filled(unused.size, "see 3, 4; or 5"))
    if rng.chance(0.1) { sheet.push(List.filled(sheet[0].size, "")) }
  }

  var columns = List.filled_by(sheet[0].size, at => at)
  rng.shuffle(edit columns)
  separator: csv.Separator = if rng.chance(0.5) {
    ','
  } else if rng.chance(0.5) {
    ';'
  } else {
    '\t'
  }

  var out = csv.Writer.for_programs(separator, if rng.chance(0.5) { :crlf } else { :lf })
  for row in sheet {
    out.write_row(columns.map(at => if rng.chance(0.2) { " {row[at]} " } else { row[at] }))
  }

  out.take_text()
}
