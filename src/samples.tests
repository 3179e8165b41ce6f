// Lines for the other tests to share.
import random
import time { Date }
import ./line { Line, Operation, Seconds, Station }
import ./order { Order, Quantity }

pub fn operation(
  seconds: Seconds,
  station: Size,
  take after: List<Size> = [],
  take machine: Text? = none,
) -> Operation {
  Operation { id: "{seconds}", name: "Sew", seconds, machine, after, station }
}

// Stations with no machines, for handwork.
pub fn tables(count: Size) -> List<Station> {
  List.filled_by(count, at => Station { number: at + 1, machines: [] })
}

pub fn date(text: Str) -> Date { Date.read(text) else panic("that's a date") }

// Twelve working days of 28,800 seconds, from a Monday to a Saturday.
pub fn two_weeks(quantity: Quantity) -> Order {
  Order {
    quantity,
    start: date("2027-01-11"),
    ship: date("2027-01-23"),
    hours: 8,
    efficiency: 100,
    days_off: [:sun],
    holidays: Set(),
  }
}

// A line that keeps the rules, with `count` operations of 3 to 40 seconds and a few machines.
pub fn random_line(seed: Int, count: Size, station_count: Size) -> Line {
  var rng = random.new(seed), stations = tables(station_count), operations = List<Operation>()
  for station in List.filled_by(count, _ => rng.below(station_count)).sorted() {
    var after = List<Size>(), machine: Text? = none
    for _ in 0..min(rng.below(3), operations.size) { after.push_unique(rng.below(operations.size)) }
    if rng.chance(0.7) {
      name = "machine {rng.below(3)}"
      stations[station].machines.push_unique(name)
      stations[rng.below(station_count)].machines.push_unique(name)
      machine = name
    }

    operations.push(operation(Seconds.units(rng.between(6, 80) * 50), station, after, machine))
  }

  Line(stations, operations) catch _ { panic("it was made to keep the rules") }
}

// The spec's rules, written out for a line whose operations are put at `places`.
pub fn keeps_rules(line: Line, places: [Size]) -> Bool {
  for at, each_one in line.operations {
    if each_one.after.any(earlier => places[earlier] > places[at]) { return false }
    if each_one.machine is some(machine) and not line.stations[places[at]].machines.has(machine) {
      return false
    }
  }

  true
}

pub fn places_of(line: Line) -> List<Size> { line.operations.map(each_one => each_one.station) }
