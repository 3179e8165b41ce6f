// What was found, in the sentences that the chart and the terminal share.
import time { Date, epoch_day }
import ./cycle { CycleTime, Seconds }
import ./direction { confine }
import ./hiring
import ./line { Line, total_work, total_workers }
import ./machine_names
import ./order { Forecast, Order, is_done_by, is_finish_of, time_sewn }
import ./settling
import ./staffing { ExtraWorkers }

pub type Report {
  pub readonly order: Order,
  pub readonly extra_workers: ExtraWorkers,  // The most that the proposal may add.
  pub readonly present: Line,
  pub readonly proposed: Line,
}
  claim line.is_rearrangement(@present, @proposed)
  claim line.adds_at_most(@present, @proposed, @extra_workers)
  claim line.is_as_placed(@proposed.operations)
  claim settling.is_settled(@proposed)
  claim not @proposed.tallest().exceeds(@present.tallest())

pub fn Report.new(
  take order: Order,
  take present: Line,
  extra_workers: ExtraWorkers = 0,
) -> Report {
  require present.operations.size > 0
  claim if succeeds {
    identical(result.order, old order)
      and result.present == old present
      and result.extra_workers == extra_workers
      and hiring.needs_each_worker(result.present, result.proposed, result.order.pace())
  }

  claim if line.is_as_placed((old present).operations) { succeeds }

  proposed = staffing.propose(present, order.pace(), extra_workers)
  Report { order, extra_workers, present, proposed }
}

pub table Side | title: Str {
  present      | "Present line"
  proposed     | "Proposed line"
}

pub fn Side.line(self, report: Report) -> read Line {
  match self {
    :present => report.present
    :proposed => report.proposed
  }
}

// Every station has sewn the whole order by the end of the shipping date.
spec fn ships_on_time(order: Order, arrangement: Line) -> Bool {
  every station in 0..arrangement.stations.size {
    is_done_by(order, arrangement.time(station), epoch_day(order.ship))
  }
}

pub fn show_seconds(seconds: Seconds) -> Text { "{seconds.text().without_trailing_zeros()} s" }

pub fn show_time(time: CycleTime) -> Text { show_seconds(time.rounded_down()) }

fn garments(count: Int) -> Text {
  "{count.with_commas()} {if count == 1 { "garment" } else { "garments" }}"
}

pub fn Report.describe_order(self) -> Text {
  days = @order.working_days().with_noun("working day", "working days")
  hours = @order.hours.text().without_trailing_zeros()
  "{garments(@order.quantity)} from {@order.start} to ship on {@order.ship}: "
    + "{days} of {hours} h at {@order.efficiency}% efficiency allow {show_time(@order.pace())} each."
}

pub fn Report.forecast(self, side: Side) -> Forecast {
  claim result.is_on_time == ships_on_time(@order, side.line(self))

  @order.forecast(side.line(self).tallest())
}

pub fn Report.heading(self, side: Side) -> Text {
  claim result
    == if ships_on_time(@order, side.line(self)) {
      "{side.title}: On time"
    } else {
      "{side.title}: Late"
    }

  "{side.title}: {if @forecast(side).is_on_time { "On time" } else { "Late" }}"
}

// What's said of one arrangement under its heading.
data Outlook {
  slowest: Int,  // A station's number.
  tallest: CycleTime,
  finish: Date?,
  shortfall: Int?,  // The garments that are missing at shipping, if any are.
}

fn Report.outlook(self, side: Side) -> Outlook {
  spec line = side.line(self)
  claim every at in 0..line.stations.size { not line.time(at).exceeds(result.tallest) }
  claim any at, station in line.stations {
    station.number == result.slowest and line.time(at) == result.tallest
  }

  claim is_finish_of(result.finish, @order, result.tallest)
  claim ships_on_time(@order, line) == (result.finish is some(date) and date <= @order.ship)
  claim ships_on_time(@order, line) == (result.shortfall is none)
  claim if result.shortfall is some(short) {
    short > 0
      and @order.quantity - short
        == time_sewn(@order, epoch_day(@order.ship)) * result.tallest.garments
          / result.tallest.seconds.units
  }

  arrangement = side.line(self)
  forecast = @forecast(side)
  Outlook {
    slowest: arrangement.stations[arrangement.slowest()].number,
    tallest: arrangement.tallest(),
    finish: forecast.finish,
    shortfall: if forecast.is_on_time {
      none
    } else {
      @order.quantity - forecast.garments_by_shipping
    },
  }
}

fn Outlook.describe(self) -> Text {
  finish = if @finish is some(date) { "on {date}" } else { "after the year 9999" }
  shortfall = if @shortfall is some(short) { ", {garments(short)} short at shipping" } else { "" }
  "Station {@slowest} is slowest at {show_time(@tallest)}. The order is finished {finish}{shortfall}."
}

pub fn Report.describe_line(self, side: Side) -> Text { @outlook(side).describe() }

// A station, by its number, that gains workers. Each of them needs the `machines`.
data Addition { station: Int, added: Int, total: Int, machines: List<Text> }

pub fn Report.added_workers(self, station: Size) -> Int {
  @proposed.stations[station].workers - @present.stations[station].workers
}

fn Report.additions(self) -> List<Addition> {
  // Each is for a different station, in the order of their numbers.
  claim every at, addition in result {
    addition.added > 0 and every earlier in 0..at { result[earlier].station < addition.station }
  }

  claim every addition in result {
    any station in @present.stations {
      station.number == addition.station and station.workers + addition.added == addition.total
    }
  }

  // Making them all gives exactly the proposed workers.
  claim every at, station in @present.stations {
    @proposed.stations[at].workers
      == match result.first_where(each => each.station == station.number) {
        some(addition) => addition.total
        none => station.workers
      }
  }

  var additions = List<Addition>()
  for at, station in @proposed.stations {
    invariant every addition in additions {
      any done in 0..at {
        addition.station == @present.stations[done].number
          and addition.total == @proposed.stations[done].workers
          and addition.total == @present.stations[done].workers + addition.added
      }
    }

    added = @added_workers(at)
    if added == 0 { continue }
    additions.push(Addition {
      station: station.number,
      added,
      total: station.workers,
      machines: machine_names.sorted(@proposed.machines_in_use(at)),
    })
  }

  additions
}

fn Addition.describe(self) -> Text {
  machines = if @machines.is_empty() {
    "none"
  } else {
    @machines.map(name => confine(name)).join(", ")
  }

  "Add {@added.with_noun("worker")} to station {@station}, making {@total}. Machines for each: {machines}."
}

// `from` and `to` are stations' numbers, as the user knows them.
data Move { operation: Size, from: Int, to: Int }

spec fn number_of(arrangement: Line, operation: Int) -> Int {
  arrangement.stations[arrangement.operations[operation].station].number
}

fn Report.moves(self) -> List<Move> {
  // Each move takes a different operation from where it is now, to another station.
  claim result.all_distinct(move => move.operation)
  claim every move in result {
    move.operation < @present.operations.size
      and move.from == number_of(@present, move.operation)
      and move.to != move.from
  }

  // Making them all gives exactly the proposed line.
  claim every at in 0..@present.operations.size {
    number_of(@proposed, at) == match result.first_where(move => move.operation == at) {
      some(move) => move.to
      none => number_of(@present, at)
    }
  }

  moves = line.moved_operations(@present, @proposed).map(at => Move {
    operation: at,
    from: @present.stations[@present.operations[at].station].number,
    to: @proposed.stations[@proposed.operations[at].station].number,
  })

  moves.sorted_by(move => move.from)
}

// A sentence for each addition and move, and then what stands in the way if the order is still
// late.
pub fn Report.advice(self) -> List<Text> {
  claim @additions().size + @moves().size <= result.size
  claim every at, addition in @additions() { result[at] == addition.describe() }
  claim every at, move in @moves() { result[@additions().size + at] == @describe_move(move) }

  var sentences =
    @additions().map(addition => addition.describe()) + @moves().map(move => @describe_move(move))
  if sentences.is_empty() {
    sentences.push("No moves or swaps were found that lower the tallest stack.")
  }

  if @obstacle() is some(obstacle) { sentences.push(obstacle) }
  shortages = @shortages()
  if not shortages.is_empty() { sentences.push(describe_shortages(shortages)) }
  sentences
}

fn Report.describe_move(self, move: Move) -> Text {
  operation = @present.operations[move.operation]
  "Move {confine(operation.name)} (#{confine(operation.id)}, {show_seconds(operation.seconds)}) from station {move.from} to station {move.to}."
}

// A reason why no arrangement at all could keep the pace, wherever the extra workers go, if
// there's a simple one.
fn Report.obstacle(self) -> Text? {
  claim if result is not none {
    every other: Line {
      if line.is_rearrangement(@present, other)
          and line.adds_at_most(@present, other, @extra_workers) {
        not ships_on_time(@order, other)
      }
    }
  }

  pace = @order.pace()
  longest = try @present.operations.max_by(operation => operation.seconds)
  largest = try @present.stations.max_by(station => station.workers)

  // An arrangement that's on time has the same work, and the workers for its longest operation.
  prove every other: Line {
    if line.is_rearrangement(@present, other)
        and line.adds_at_most(@present, other, @extra_workers)
        and ships_on_time(@order, other) {
      total_work(other.operations) == total_work(@present.operations)
        and not other.tallest().exceeds(pace)
        and every operation in @present.operations {
          operation.seconds.units * pace.garments
            <= pace.seconds.units * (largest.workers + @extra_workers)
        }
    }
  } by {
    line.work_is_unchanged(@present, other)
    prove every at, operation in @present.operations {
      operation.seconds.units * pace.garments
        <= pace.seconds.units * (largest.workers + @extra_workers)
    } by {
      line.stack_holds(other, at)
      line.gain_is_bounded(@present, other, @extra_workers, other.operations[at].station)
      prove not other.time(other.operations[at].station).exceeds(pace)
    }
  }

  if CycleTime { seconds: longest.seconds, garments: largest.workers + @extra_workers }.exceeds(
    pace
  ) {
    return "No arrangement can keep the pace: {confine(longest.name)} alone takes {show_seconds(longest.seconds)}."
  }

  needed = workers_needed(@present.total(), pace)
  if needed <= @present.workers() + @extra_workers { return none }
  "No arrangement can keep the pace: {show_seconds(@present.total())} of work needs at least {needed} workers."
}

// A station, by its number, and the workers that it lacks.
data Shortage { station: Int, workers: i128 }

spec fn is_shortage_at(shortage: Shortage, arrangement: Line, at: Int, pace: CycleTime) -> Bool {
  workers = arrangement.stations[at].workers + shortage.workers
  work = arrangement.loads[at].units * pace.garments
  shortage.station == arrangement.stations[at].number
    and shortage.workers > 0
    and (workers - 1) * pace.seconds.units < work <= workers * pace.seconds.units
}

fn Report.shortages(self) -> List<Shortage> {
  claim result.is_empty() == ships_on_time(@order, @proposed)

  // Just the late stations are listed, each with the fewest workers that would put it on time.
  claim every shortage in result {
    any at in 0..@proposed.stations.size { is_shortage_at(shortage, @proposed, at, @order.pace()) }
  }

  claim every at, station in @proposed.stations {
    if @proposed.time(at).exceeds(@order.pace()) {
      any shortage in result { shortage.station == station.number }
    }
  }

  pace = @order.pace()
  var shortages = List<Shortage>()
  for at, station in @proposed.stations {
    invariant every done in 0..at {
      if @proposed.time(done).exceeds(pace) {
        any shortage in shortages { shortage.station == @proposed.stations[done].number }
      }
    }

    workers = workers_needed(@proposed.loads[at], pace) - station.workers
    if workers > 0 {
      shortages.push(Shortage { station: station.number, workers })
    }
  }

  shortages
}

fn describe_shortages(shortages: [Shortage]) -> Text {
  total = shortages.sum(shortage => shortage.workers)
  noun = if total == 1 { "worker" } else { "workers" }
  places = shortages.map(shortage => "{shortage.workers} at station {shortage.station}")
  "Without further moves, the order needs {total} more {noun}: {places.join(", ")}."
}

// The fewest workers who can share this work and keep the pace.
fn workers_needed(work: Seconds, pace: CycleTime) -> i128 {
  require pace.seconds > 0
  claim (result - 1) * pace.seconds.units
    < work.units * pace.garments
    <= result * pace.seconds.units

  // No line with fewer workers can do that much work at that pace.
  claim every other: Line {
    if total_work(other.operations) == work.units and not other.tallest().exceeds(pace) {
      total_workers(other.stations) >= result
    }
  }

  prove every other: Line {
    if not other.tallest().exceeds(pace) {
      total_work(other.operations) * pace.garments
        <= pace.seconds.units * total_workers(other.stations)
    }
  } by {
    line.has_enough_workers(other, pace)
  }

  (i128(work.units) * pace.garments).div_round(pace.seconds.units, :ceiling) else never
}

pub fn Report.summary(self) -> List<Text> {
  // Each verdict is its own arrangement's.
  claim result.size >= 3
  claim result[1].starts_with(
    if ships_on_time(@order, @present) { "Present line: On time" } else { "Present line: Late" }
  )
  claim result[2].starts_with(
    if ships_on_time(@order, @proposed) { "Proposed line: On time" } else { "Proposed line: Late" }
  )
  claim result[1].ends_with(@outlook(:present).describe())
  claim result[2].ends_with(@outlook(:proposed).describe())

  var lines: List<Text> = [
    @describe_order(),
    "{@heading(:present)}. {@describe_line(:present)}",
    "{@heading(:proposed)}. {@describe_line(:proposed)}",
  ]
  lines + @advice()
}
