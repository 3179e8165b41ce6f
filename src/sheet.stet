// Splits a CSV file into rows and cells, for both the operations file and the stations file.
import csv
import unicode

pub data Mistake { message: Text }

pub fn mistake_at(row: Int, message: Str) -> Mistake {
  Mistake { message: "line {row}: {message}" }
}

// One row of a table, with the cells of the columns that were asked for.
pub data Row { number: Int, cells: List<Text> }

// The cells of the `optional` columns come last, and are blank if the table lacks the column.
pub fn read_rows(text: Str, columns: [Str], optional: [Str] = []) -> List<Row> {
  var rows = List<Row>()
  {
    var reader = csv.reader(text, csv.guess_separator(text))
    headings: List<Text> = if reader.next() { reader.row } else { [] }
    places = find_columns(headings, columns)
    optional_places = optional.map(column => find_column(headings, column))
    while reader.next() {
      if reader.row.size != headings.size {
        fail csv.ParseError { line: reader.line, kind: :wrong_cell_count }
      }

      cells = places.map(at => tidy(reader.row[at]))
        + optional_places.map(place => if place is some(at) { tidy(reader.row[at]) } else { "" })
      if cells.any(cell => not cell.is_empty()) { rows.push(Row { number: reader.line, cells }) }
    }
  } catch csv.ParseError(e) {
    fail Mistake { message: "{e}" }
  }

  rows
}

// Where each column is among the headings. The other headings can be anything.
fn find_columns(headings: [Text], columns: [Str]) -> List<Size> {
  columns.map(column => {
    find_column(headings, column) else fail Mistake {
      message: "there's no \"{column}\" column. The first line has to name {columns.join(", ")}",
    }
  })
}

fn find_column(headings: [Text], column: Str) -> Size? {
  keys = headings.map(heading => unicode.name_key(heading))
  if keys.count(key => key == column) > 1 {
    fail Mistake { message: "there's more than one \"{column}\" column" }
  }

  keys.find_where(key => key == column)
}

// A spreadsheet's cell may have stray spaces and line breaks.
fn tidy(cell: Str) -> Text { unicode.trim(cell).words().list().join(" ") }

pub fn split_list(cell: Str, separators: AsciiSet) -> List<Text> {
  // No item is lost, and none is made up.
  spec parts = cell.split_in(separators)
  claim every part in parts {
    part.trim().is_empty() or any item in result { item == part.trim() }
  }

  claim every item in result {
    any part in parts { item == part.trim() }
  }

  cell.split_in(separators).map(item => Text(item.trim())).filter(item => not item.is_empty())
}

pub fn read_station_number(row: Row, cell: Str) -> Int {
  cell.parse_digits(10)
    else fail mistake_at(row.number, "the station has to be a whole number, not \"{cell}\"")
}
