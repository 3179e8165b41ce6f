// Reads the stations file.
import ./line { Workers }
import ./sheet { Row, mistake_at, read_rows, read_station_number, split_list }

// A station as it's written. Its machines are spelled once the operations file has been read.
pub data Listing { number: Int, machines: List<Text>, workers: Workers }

fn read_workers(row: Row, cell: Str) -> Workers {
  if cell.is_empty() { return 1 }
  if cell.parse_digits(10) is some(workers) and 1 <= workers <= 99 { return workers }
  fail mistake_at(row.number, "the workers have to be a whole number from 1 to 99, not \"{cell}\"")
}

const machine_separators = ascii_set(",;")

fn station_rows(text: Str) -> List<Row> {
  read_rows(text, ["station", "machines"], optional: ["workers"])
}

// Each field is what its own cell says.
spec fn is_listing_of(listing: Listing, row: Row) -> Bool {
  [number, machines, workers] = row.cells else return false
  number.parse_digits(10) == listing.number
    and listing.machines == split_list(machines, machine_separators)
    and (if workers.is_empty() {
      listing.workers == 1
    } else {
      workers.parse_digits(10) == listing.workers
    })
    and listing.workers <= 99
}

fn read_listing(row: Row) -> Listing {
  claim if succeeds { is_listing_of(result, row) }

  [number, machines, workers] = row.cells else panic("three columns were asked for")
  Listing {
    number: read_station_number(row, number),
    machines: split_list(machines, machine_separators),
    workers: read_workers(row, workers),
  }
}

// Reads the columns station, machines and, if it's there, workers. The result is in the file's
// order, which decides a spare machine's first spelling.
pub fn read_stations(text: Str) -> List<Listing> {
  claim if succeeds { result.all_distinct(listing => listing.number) }
  claim if succeeds and station_rows(text) returns rows {
    result.size == rows.size and every at, listing in result { is_listing_of(listing, rows[at]) }
  }

  var listings = List<Listing>(), numbers = Set<Int>()
  rows = station_rows(text)
  for at, row in rows {
    invariant listings.size == at

    listing = read_listing(row)
    if not numbers.add(listing.number) {
      fail mistake_at(row.number, "station {listing.number} is listed twice")
    }

    listings.push(listing)
  }

  listings
}
