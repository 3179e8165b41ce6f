// A slow model of the whole command, which sews a day at a time. It takes the proposal from the
// chart, and works out for itself all that should be said of it.
import random
import server/scenarios { CommandResult }
import /src/cycle { CycleTime, Seconds }
import /src/line { Line }
import /src/picture { check_picture, seconds_text, squeezed, text_of, time_text }
import /src/samples { places_of, times_of, workers_of }
import /src/shapes { read_shapes }

// A plain model of an order. Its days are counted from Monday 2027-12-20, so that they reach a new
// year and a leap day.
pub data Plan {
  start: Int,
  ship: Int,
  days_off: List<Int>,
  holidays: List<Int>,
  hours: Int,  // In hundredths.
  efficiency: Int,
  quantity: Int,
  extra_workers: Int = 0,
}

fn day_text(day: Int) -> Text {
  "{samples.date("2027-12-20").plus_days(day) else panic("it's in the calendar")}"
}

// The quantity is near what a line can sew whose slowest station takes `tallest`.
pub fn random_plan(seed: Int, tallest: CycleTime) -> Plan {
  var rng = random.new(seed)
  start = rng.below(60)
  var plan = Plan {
    start,
    ship: start + rng.below(30),
    days_off: rng.sample([0, 1, 2, 3, 4, 5, 6], rng.below(4)),
    holidays: List.filled_by(rng.below(5), _ => start - 2 + rng.below(40)),
    hours: rng.between(100, 2400),
    efficiency: rng.between(10, 100),
    quantity: 1,
  }

  percent = if rng.chance(0.3) { 100 } else { rng.between(70, 250) }
  capacity = plan.available() * tallest.garments / tallest.seconds.units
  plan.quantity = max(1, capacity * percent / 100 + rng.below(2))
  if rng.chance(0.6) { plan.extra_workers = rng.between(1, 4) }
  plan
}

pub fn Plan.options(self) -> Text {
  names = @days_off.map(day => ["mon", "tue", "wed", "thu", "fri", "sat", "sun"][day])
  "--quantity {@quantity} --start {day_text(@start)} --ship {day_text(@ship)}"
    + " --hours {Seconds.units(@hours)} --efficiency {@efficiency}"
    + " --days-off {if names.is_empty() { "none" } else { names.join(",") }}"
    + (if @extra_workers == 0 { "" } else { " --extra-workers {@extra_workers}" })
    + @holidays.map(day => " --holiday {day_text(day)}").join("")
}

// These two are in hundredths of a second.
fn Plan.sewn_on(self, day: Int) -> Int {
  if @days_off.has(day % 7) or @holidays.has(day) { 0 } else { @hours * 3600 * @efficiency / 100 }
}

pub fn Plan.available(self) -> Int {
  List.filled_by(@ship - @start + 1, at => @sewn_on(@start + at)).sum()
}

// The fewest workers who can do this work on every garment before shipping.
fn Plan.workers_for(self, work: Seconds) -> Int {
  available = @available()
  var workers = 1
  while available * workers < work.units * @quantity { workers += 1 }
  workers
}

// Sews a day at a time, and returns the verdict and the sentences that follow it.
fn Plan.outcome(self, line: Line) -> (Text, Text) {
  times = times_of(line, places_of(line))
  slowest = times.find_where(time => not times.any(other => other.exceeds(time)))
    else panic("one is slowest")
  load = times[slowest].seconds
  var day = @start - 1, work_left = load.units * @quantity, shortfall = ""
  while work_left > 0 {
    day += 1
    work_left -= @sewn_on(day) * line.stations[slowest].workers
    if day == @ship and work_left > 0 {
      short = work_left.ceil_div(load.units)
      shortfall =
        ", {short.with_commas()} garment{if short == 1 { "" } else { "s" }} short at shipping"
    }
  }

  (
    if day <= @ship { "On time" } else { "Late" },
    "Station {line.stations[slowest].number} is slowest at {time_text(times[slowest])}. "
      + "The order is finished on {day_text(day)}{shortfall}.",
  )
}

// All that the run drew and said is true of the line and the plan. Returns the line that it
// proposes.
pub fn check_run(result: CommandResult, line: Line, plan: Plan) -> Line {
  expect result.exit_code == 0
  pace = CycleTime { seconds: Seconds.units(plan.available()), garments: plan.quantity }
  proposed = check_picture(result.stdout, line, pace)
  expect workers_of(proposed).sum() <= workers_of(line).sum() + plan.extra_workers
  drawn = text_of(read_shapes(result.stdout))
  said = result.stderr.lines()
  expect said[0].ends_with(" allow {time_text(pace)} each.") and drawn.contains(squeezed(said[0]))

  for at, (title, arrangement) in [("Present line", line), ("Proposed line", proposed)] {
    (verdict, details) = plan.outcome(arrangement)
    expect said[1 + at] == "{title}: {verdict}. {details}"
    expect drawn.contains(
      squeezed("{title}: {verdict} {details} Total work is {seconds_text(line.total())}.")
    )
  }

  advice = said[3..]
  expect drawn.ends_with(squeezed("What to change {advice.join("")}"))
  check_advice(advice, line, proposed, plan)
  proposed
}

fn check_advice(advice: [Str], line: Line, proposed: Line, plan: Plan) {
  moves = advice.filter(sentence => sentence.starts_with("Move "))
  expect make_moves(line, moves) == places_of(proposed)

  obstacles = true_obstacles(line, plan)
  stated = advice.filter(sentence => sentence.starts_with("No arrangement"))
  expect stated.size == min(obstacles.size, 1) and stated.all(sentence => obstacles.has(sentence))

  var wanted = true_additions(line, proposed)
  if proposed == line {
    wanted.push("No moves or swaps were found that lower the tallest stack.")
  }

  for sentence in moves + stated { wanted.push(sentence) }
  expect advice.map(sentence => Text(sentence)) == wanted + true_shortages(proposed, plan)
}

// Does as the sentences say, and returns where that leaves each operation.
fn make_moves(line: Line, sentences: [Str]) -> List<Size> {
  var places = places_of(line)
  for sentence in sentences {
    at = line.operations.find_where(work => sentence.contains(" (#{work.id}, "))
      else panic("a move names an operation")
    work = line.operations[at]
    start = "Move {work.name} (#{work.id}, {seconds_text(work.seconds)}) from station {line.stations[places[at]].number}"
    to = line.stations.find_where(station => sentence == "{start} to station {station.number}.")
      else panic("a move is from the operation's station to one of the line's")
    expect places[at] == work.station and to != work.station
    places[at] = to
  }

  places
}

fn true_additions(present: Line, proposed: Line) -> List<Text> {
  var sentences = List<Text>()
  for at, station in proposed.stations {
    added = station.workers - present.stations[at].workers
    if added == 0 { continue }
    used = station.machines.sorted().filter(machine => {
      proposed.operations.any(work => work.station == at and work.machine == machine)
    })

    sentences.push(
      "Add {added} worker{if added == 1 { "" } else { "s" }} to station {station.number}, making {station.workers}. "
        + "Machines for each: {if used.is_empty() { "none" } else { used.join(", ") }}."
    )
  }

  sentences
}

// What may be said to stand in the way of every arrangement.
fn true_obstacles(line: Line, plan: Plan) -> List<Text> {
  start = "No arrangement can keep the pace:"
  too_long = line.operations.filter(
    work => workers_of(line)
      .all(workers => plan.workers_for(work.seconds) > workers + plan.extra_workers)
  )
  if not too_long.is_empty() {
    return too_long.map(work => "{start} {work.name} alone takes {seconds_text(work.seconds)}.")
  }

  needed = plan.workers_for(line.total())
  if needed <= workers_of(line).sum() + plan.extra_workers { return [] }
  ["{start} {seconds_text(line.total())} of work needs at least {needed} workers."]
}

fn true_shortages(line: Line, plan: Plan) -> List<Text> {
  var total = 0, parts = List<Text>()
  for at, time in times_of(line, places_of(line)) {
    more = plan.workers_for(time.seconds) - time.garments
    if more <= 0 { continue }
    total += more
    parts.push("{more} at station {line.stations[at].number}")
  }

  if total == 0 { return [] }
  plural = if total == 1 { "" } else { "s" }
  ["Without further moves, the order needs {total} more worker{plural}: {parts.join(", ")}."]
}
