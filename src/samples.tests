// Lines and files for the other tests to share.
import random
import time { Date }
import ./cycle { CycleTime, Quantity, Seconds }
import ./line { Line, Operation, Station, Workers }
import ./order { Order }

// The first line of an operations file.
pub const header = "id,operation,seconds,machine,after,station"

pub const polo: Str = embed "../examples/polo.csv"
pub const polo_stations: Str = embed "../examples/polo-stations.csv"
pub const shirt: Str = embed "../examples/shirt.csv"

pub fn operation(
  seconds: Seconds,
  station: Size,
  take after: List<Size> = [],
  take machine: Text? = none,
) -> Operation {
  Operation { id: "{seconds}", name: "Sew", seconds, machine, after, station }
}

// Stations with no machines, for handwork.
pub fn tables(count: Size) -> List<Station> {
  List.filled_by(count, at => Station { number: at + 1, machines: [] })
}

pub fn date(text: Str) -> Date { Date.read(text) else panic("that's a date") }

// Twelve working days of 28,800 seconds, from a Monday to a Saturday.
pub fn two_weeks(quantity: Quantity) -> Order {
  Order {
    quantity,
    start: date("2027-01-11"),
    ship: date("2027-01-23"),
    hours: 8,
    efficiency: 100,
    days_off: [:sun],
    holidays: Set(),
  }
}

// A line that keeps the rules, with `count` operations of 3 to 40 seconds and a few machines.
pub fn random_line(seed: Int, count: Size, station_count: Size) -> Line {
  var rng = random.new(seed), stations = tables(station_count), operations = List<Operation>()
  for station in List.filled_by(count, _ => rng.below(station_count)).sorted() {
    var after = List<Size>(), machine: Text? = none
    for _ in 0..min(rng.below(3), operations.size) { after.push_unique(rng.below(operations.size)) }
    if rng.chance(0.7) {
      name = "machine {rng.below(3)}"
      stations[station].machines.push_unique(name)
      stations[rng.below(station_count)].machines.push_unique(name)
      machine = name
    }

    operations.push(operation(Seconds.units(rng.between(6, 80) * 50), station, after, machine))
  }

  Line(stations, operations) catch _ { panic("it was made to keep the rules") }
}

// The same, but each operation depends on the one before it, as most of a garment's do.
pub fn random_chain(seed: Int, count: Size, station_count: Size) -> Line {
  line = random_line(seed, count, station_count)
  var operations = copy line.operations
  for at, edit work in operations {
    work.after = if at == 0 { [] } else { [Size(at - 1)] }
  }

  Line(line.stations, operations) catch _ { panic("they're listed by station") }
}

// The operations' ids count up from 1, so that the line can be written to a file.
pub fn numbered(line: Line) -> Line {
  var operations = copy line.operations
  for at, edit work in operations { work.id = "{at + 1}" }
  Line(line.stations, operations) catch _ { panic("only the ids have changed") }
}

pub fn with_workers(line: Line, workers: [Int]) -> Line {
  var stations = copy line.stations
  for at, edit station in stations { station.workers = workers[at] }
  Line(stations, line.operations) catch _ { panic("only the workers have changed") }
}

// For an odd seed, each station gets up to three workers.
pub fn with_random_workers(line: Line, seed: Int) -> Line {
  var rng = random.new(seed)
  with_workers(line, line.stations.map(_ => if seed % 2 == 0 { 1 } else { rng.between(1, 3) }))
}

// Each pair is an operation, and the station that it's wanted at.
pub fn with_placed(take line: Line, placements: [(Size, Size)]) -> Line {
  for (at, station) in placements { line.place(at, station) }
  line
}

// Up to three operations are placed, each at its own station or at any.
pub fn with_random_placements(take line: Line, seed: Int) -> Line {
  var rng = random.new(~seed)
  for _ in 0..rng.between(1, 3) {
    at = Size(rng.below(line.operations.size))
    own = line.operations[at].station
    line.place(at, if rng.chance(0.3) { own } else { Size(rng.below(line.stations.size)) })
  }

  line
}

pub fn workers_of(line: Line) -> List<Int> { line.stations.map(station => Int(station.workers)) }

// The spec's rules, written out for a line whose operations are put at `places`.
pub fn keeps_rules(line: Line, places: [Size]) -> Bool {
  for at, each_one in line.operations {
    if each_one.after.any(earlier => places[earlier] > places[at]) { return false }
    if each_one.machine is some(machine) and not line.stations[places[at]].machines.has(machine) {
      return false
    }
  }

  true
}

pub fn keeps_placed(line: Line, places: [Size]) -> Bool {
  for at, each_one in line.operations {
    if each_one.placed is some(station) and places[at] != station { return false }
  }

  true
}

pub fn places_of(line: Line) -> List<Size> { line.operations.map(each_one => each_one.station) }

pub fn loads_of(line: Line, places: [Size]) -> List<Seconds> {
  var loads = List.filled(line.stations.size, Seconds(0))
  for at, work in line.operations { loads[places[at]] += work.seconds }
  loads
}

pub fn times_of(line: Line, places: [Size]) -> List<CycleTime> {
  loads = loads_of(line, places)
  List.filled_by(loads.size, at => CycleTime {
    seconds: loads[at],
    garments: line.stations[at].workers,
  })
}

// Plain words, and ones that are wide, narrow, long, foreign, or special in CSV or XML.
const words: List<Text> = [
  "Sew", "hem", "Attach", "collar", "to", "WWWWWWWW", "illi", "Knopflochautomatenführung", "上领子",
  "Обработка", "<b>", "&", "\"twin\"", "1/4,", "a;b", "it's",
]

const machines: List<Text> = ["overlock", "bar tack", "überwendlich", "two-needle chainstitch"]

// A line such as a user might have. Its ids, names and station numbers say nothing of their
// positions, and its timings run from a hundredth of a second to a thousand seconds.
pub fn varied_line(seed: Int, count: Size, station_count: Size) -> Line {
  var rng = random.new(seed), stations = List<Station>(), number = -1
  for _ in 0..station_count {
    number += rng.between(1, 60)
    stations.push(Station { number, machines: rng.sample(machines, rng.below(4)) })
  }

  // Some ids differ only in case, or in a leading zero, and some begin with another.
  var ids = List.filled_by(count, at => "{["a", "A", "", "0"][at % 4]}{11.pow(at / 4)}")
  rng.shuffle(edit ids)

  var operations = List<Operation>(), longest = 10.pow(rng.between(1, 5))
  for at, station in List.filled_by(count, _ => rng.below(station_count)).sorted() {
    operations.push(Operation {
      id: ids[at],
      name: rng.sample(words, rng.between(1, 5)).join(" "),
      seconds: Seconds.units(rng.between(1, if rng.chance(0.4) { longest / 10 } else { longest })),
      machine: if rng.chance(0.5) { rng.choice(stations[station].machines) } else { none },
      after: rng.sample(List.filled_by(at, earlier => Size(earlier)), rng.below(min(at, 4) + 1)),
      station,
    })
  }

  Line(stations, operations) catch _ { panic("it was made to keep the rules") }
}
