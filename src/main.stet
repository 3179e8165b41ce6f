// linebalance OPERATIONS --quantity N --start DATE --ship DATE [-o CHART]
//
// Reads the files and options, writes the chart, and prints a summary on standard error.
import cli
import io
import system
import time { Date }
import ./bulletin
import ./chart
import ./cycle { Quantity }
import ./direction
import ./line { Line }
import ./order { Hours, Order, Percent, Weekday }
import ./placing { NoStation }
import ./report { Report }
import ./sheet { Mistake }
import ./staffing { ExtraWorkers, Slower }
import ./station_list { Listing }

// Charts a sewing line against an order's pace, before and after moving operations to relieve the
// slowest station. OPERATIONS is a CSV file with the columns id, operation, seconds, machine, after
// and station.
data Options {
  operations: cli.File,
  // a CSV file of each station's workers and machines (else one, and those that it uses)
  stations: cli.File?,
  quantity: Quantity,               // the garments in the order
  start: Date,                      // the first day of sewing, as in 2027-01-11
  ship: Date,                       // the shipping date, which is also the last day of sewing
  hours: Hours = 8,                 // the length of a working day
  efficiency: Percent = 100,        // the percentage of those hours that's spent sewing
  days_off: Text = "sun",           // the weekly days off, as in fri,sat or none
  holidays: List<Date>,             // another day off
  places: List<Text>,               // put an operation at this station in the proposal, as in 20=14
  extra_workers: ExtraWorkers = 0,  // the most workers that the proposal may add
  out: cli.File?,                   // where to save the SVG chart (else it's printed)
} where start <= ship, "--ship is before --start"

Options is cli.Cli {
  operations as "OPERATIONS",
  start as "--start DATE",
  ship as "--ship DATE",
  days_off as "--days-off DAYS",
  holidays as "--holiday DATE",
  places as "--place ID=STATION",
  out as "-o --out"
}

type Failure = bad_input(Text) | write_failed(Text)

fn read_days_off(text: Str) -> List<Weekday> {
  var days = List<Weekday>()
  if text == "none" { return days }
  for name in text.split(',') {
    day = Weekday.from_name(name.trim().lower_ascii())
      else fail Failure.bad_input("--days-off has to be none, or days such as fri,sat")
    days.push(day)
  }

  days
}

fn read_order(options: Options) -> Order {
  wanted = Order {
    quantity: options.quantity,
    start: options.start,
    ship: options.ship,
    hours: options.hours,
    efficiency: options.efficiency,
    days_off: read_days_off(options.days_off),
    holidays: Set.of(options.holidays),
  }

  if wanted.working_days() == 0 {
    fail Failure.bad_input("there's no working day from --start to --ship")
  }

  wanted
}

fn parse_file<T: Owned>(file: cli.File, parse: fn(Str) -> T fails Mistake) -> T {
  text = io.read_text(file.path()) catch e { fail Failure.bad_input("{e.unquoted()}") }
  parse(text) catch mistake { fail Failure.bad_input("{file.text()}: {mistake.message}") }
}

fn read_line(options: Options) -> Line {
  var stations: List<Listing>? = none
  if options.stations is some(file) { stations = parse_file(file, station_list.read_stations) }
  parse_file(options.operations, text => bulletin.read_line(text, stations))
}

// Each --place names an operation, and the station that it has in this line.
spec fn is_as_asked(proposed: Line, options: Options) -> Bool {
  every value in options.places {
    any operation in proposed.operations {
      placing.names(value, proposed, operation, operation.station)
    }
  }
}

// Placements that can't be kept along with the line's other rules are bad input.
fn make_report(options: Options) -> Report {
  claim if succeeds { is_as_asked(result.proposed, options) }

  wanted = read_order(options)
  var present = read_line(options)
  placing.read(edit present, options.places) catch mistake {
    fail Failure.bad_input("{quote([mistake.value])}: {mistake.reason}")
  }

  Report(wanted, present, options.extra_workers) catch clash {
    reason = match clash {
      NoStation(stuck) =>
        "the required order leaves no station for \"{present.operations[stuck.operation].name}\""
      Slower(slower) =>
        "no proposal was found that's as fast as the present line's {report.show_time(slower.than)}"
    }

    fail Failure.bad_input("{quote(options.places)}: {reason}")
  }
}

fn quote(places: [Text]) -> Text { places.map(value => "--place \"{value}\"").join(" ") }

fn is_an_input(out: cli.File, options: Options) -> Bool {
  io.is_same_file(out.path(), options.operations.path())
    or (options.stations is some(file) and io.is_same_file(out.path(), file.path()))
}

fn run(options: Options) {
  claim before chart.draw(drawn) { is_as_asked(drawn.proposed, options) }

  findings = make_report(options)
  picture = chart.draw(findings)
  {
    if options.out is some(out) and is_an_input(out, options) {
      fail Failure.bad_input("--out is one of the input files")
    }

    io.save_or_print(options.out?.path(), add => add(picture))
  } catch io.Error(e) {
    fail Failure.write_failed("the chart wasn't written: {e.unquoted()}")
  }

  io.print_error(direction.without_marks(findings.summary().join("\n")))
}

fn report_error(exit_code: u8, message: Str) -> u8 {
  io.report(exit_code, "linebalance: {system.unquoted_line(message)}")
}

fn main() -> u8 {
  options = cli.read<Options>("linebalance", reject_repeats: true) catch e { return cli.report(e) }
  run(options) catch failure {
    return match failure {
      :bad_input(message) => report_error(2, message)
      :write_failed(message) => report_error(3, message)
    }
  }

  0
}
