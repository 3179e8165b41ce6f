import random
import ./bulletin
import ./cycle { Seconds }
import ./exhaustive { best_possible, best_proposal, rank }
import ./samples {
  header, keeps_rules, numbered, operation, places_of, polo, random_line, tables, with_placed,
  with_random_placements, with_random_workers, with_workers, workers_of,
}
import ./spreadsheet { operations_file, stations_file }
import ./station_list { read_stations }

const usual_pace = CycleTime { seconds: 48 }

// What a long line gets with no added workers, however short this one is.
pub fn balance(present: Line) -> Line {
  var best = by_walks(present, placing.carry_out(present), present.tallest(), 0)
  settle(present, edit best, present.tallest(), 0)
  best
}

// One operation at each station.
fn line_of(timings: [Seconds]) -> Line {
  Line(tables(timings.size), List.filled_by(timings.size, at => operation(timings[at], at)))
}

test "just the workers that put the order on time are added" {
  expect workers_of(propose(line_of([96, 48, 97]), usual_pace, each(3, 4, 99))) == [2, 1, 3]
  expect workers_of(propose(line_of([48, 10]), usual_pace, 99)) == [1, 1]
}

test "a late line gets only the workers that make it faster" {
  expect workers_of(propose(line_of([200, 90, 200]), usual_pace, 1)) == [1, 1, 1]
  expect workers_of(propose(line_of([200, 100, 200]), usual_pace, 2)) == [2, 1, 2]
}

test "added workers can take a station past 99" {
  expect workers_of(propose(with_workers(line_of([10_000]), [99]), usual_pace, 99)) == [198]
}

test "a move is made that only helps because it saves a worker" {
  line =
    Line(tables(2), [operation(105, 0), operation(10, 1, after: [0]), operation(45, 1, after: [1])])
  proposed = propose(line, usual_pace, 5)
  expect workers_of(proposed) == [3, 1] and places_of(proposed) == [0, 0, 1]
}

test "a swap that would help without the added workers isn't made with them" {
  proposed = propose(with_workers(line_of([140, 90]), [1, 2]), usual_pace, 2)
  expect workers_of(proposed) == [3, 2] and places_of(proposed) == [0, 1]
}

test "added workers can make up for a placement that would slow a late line" {
  line = with_placed(line_of([60, 30]), [(0, 0), (1, 0)])
  expect propose(line, usual_pace, 0) fails Slower { .. }
  expect workers_of(propose(line, usual_pace, 5)) == [2, 1]
}

// It takes 40 s, which beats the pace. With its third operation at the middle station, it takes 46.
fn early_chain() -> Line {
  Line(tables(3), [
    operation(40, 0),
    operation(30, 1, after: [0]),
    operation(16, 2, after: [1]),
    operation(24, 2, after: [2]),
  ])
}

test "a placement can't slow a line, even if it would still be on time" {
  line = with_placed(early_chain(), [(2, 1)])
  expect propose(line, usual_pace, 0) fails Slower { .. }

  proposed = propose(line, usual_pace, each(1, 99))
  expect workers_of(proposed) == [2, 1, 1] and places_of(proposed) == [0, 0, 1, 2]
}

test "a station that's too slow but on time gets a worker" {
  line = with_placed(early_chain(), [(0, 0), (1, 1), (2, 1), (3, 2)])
  expect workers_of(propose(line, usual_pace, each(1, 99))) == [1, 2, 1]
  expect workers_of(propose(line, CycleTime { seconds: 45.99 }, 1)) == [1, 2, 1]
}

test "on small lines, it does as well as trying every arrangement and every way to add workers" {
  set_time_limit(120s)
  seed = each(0..60)
  present = with_random_workers(random_line(seed, 7, 4), seed)
  extra = [1, 2, 4][seed % 3]

  // The paces run from one that few lines need a worker for, to one that none can keep.
  pace = CycleTime { seconds: present.total(), garments: present.workers() - 1 + seed % 5 }
  hundredths = F64(pace.seconds.units) / F64(pace.garments)
  best = best_possible(present, extra, hundredths)
  expect rank(present, propose(present, pace, extra), hundredths) == best

  // So do the walks, which only a longer line would be left to.
  var walked = balance(present)
  if walked.is_slower_than(pace) {
    walked = by_walks(present, walked, pace, extra)
    settle(present, edit walked, pace, extra)
  }

  expect rank(present, walked, hundredths) == best
}

test "around placed operations, it finds the best line that keeps the rules, if any does" {
  set_time_limit(120s)
  seed = each(0..150)

  // A line that's already balanced is the easiest to slow down.
  balanced = balance(with_random_workers(random_line(seed, 6, 3), seed))
  present = with_random_placements(balanced, seed)
  extra = [0, 1, 2, 4][seed / 2 % 4]
  tallest = present.tallest()
  pace = CycleTime {
    seconds: tallest.seconds * [6, 9, 10, 12, 14][seed % 5],
    garments: tallest.garments * 10,
  }

  check_is_best(present, pace, extra)
}

fn check_is_best(present: Line, pace: CycleTime, extra: ExtraWorkers) {
  hundredths = F64(pace.seconds.units) / F64(pace.garments)
  match best_proposal(present, extra, hundredths) {
    some(best) => expect rank(present, propose(present, pace, extra), hundredths) == best
    none => expect propose(present, pace, extra) fails _
  }
}

type UpToTen = Size where 1 <= it <= 10

test "a line of up to ten operations gets the best proposal there is" (
  seed: Int,
  count: UpToTen,
  extra: UpToTen,
  is_placed: Bool,
) {
  set_time_limit(120s)

  // The model is too slow for many stations, unless there are few operations.
  stations = [10, 10, 10, 7, 5, 4, 4, 3, 3, 3][count - 1]
  line = with_random_workers(random_line(seed, count, stations), seed)
  present = if is_placed { with_random_placements(line, seed) } else { line }
  pace = CycleTime {
    seconds: line.tallest().seconds * 8,
    garments: line.tallest().garments * (6 + seed.floor_mod(11)),
  }

  check_is_best(present, pace, extra % 4)
}

// With few machines and long operations, the best line is often many bad steps away. Few random
// lines are like that, so the test varies the timings of some that were.
const awkward_lines: List<Text> = [
  "1,A,30,,,1 / 2,B,39,s,,1 / 3,C,38,,,1 / 4,D,27,,3,2 / 5,E,19,o,4,3 / 6,F,12,s,4,3 / 7,G,35,,6,3 / 8,H,25,,7,3",
  "1,A,32,s,,1 / 2,B,63,,1,1 / 3,C,16,o,2,2 / 4,D,70,,1,2 / 5,E,72,s,3,3 / 6,F,50,s,5,4 / 7,G,30,s,4,5 / 8,H,56,o,7,5",
  "1,A,17,s,,1 / 2,B,28,o,,1 / 3,C,4,o,1 2,2 / 4,D,63,o,3,3 / 5,E,47,s,,4 / 6,F,18,s,4 5,4 / 7,G,59,s,4 5,4 / 8,H,37,s,6,4 / 9,I,56,o,6 7,4",
]

test "a short line gets the best proposal, even if that's hard to reach a step at a time" {
  set_time_limit(120s)
  rows = awkward_lines[each(0..3)].replace(" / ", "\n")
  shape = bulletin.read_line("{header}\n{rows}")
  var rng = random.new(each(0..12)), operations = copy shape.operations
  for edit work in operations { work.seconds += Seconds.units(rng.between(-300, 300)) }
  pace = CycleTime { seconds: Seconds(rng.between(50, 90)) }
  check_is_best(Line(shape.stations, operations), pace, each(0..4))
}

test "ten operations that can each go to any of ten stations get the best proposal" {
  set_time_limit(120s)

  // The operations are all at one station. Each takes just as long as some station's workers can
  // share at 7 s a garment, so the best line has no idle second.
  var rng = random.new(each(0..3))
  crews = List.filled_by(10, _ => rng.between(1, 99))
  var timings = crews.map(workers => Seconds(7 * workers))
  rng.shuffle(edit timings)
  present = with_workers(Line(tables(10), timings.map(seconds => operation(seconds, 0))), crews)
  expect not propose(present, CycleTime { seconds: 7 }, 0).is_slower_than(CycleTime { seconds: 7 })
}

test "on the polo line, asking for what's proposed anyway gets as good a proposal" {
  set_time_limit(120s)
  present = bulletin.read_line(polo)
  pace = CycleTime { seconds: each(37.74, 45) }
  free = propose(present, pace, 3)
  at = each(0..present.operations.size)
  held = propose(with_placed(present, [(at, free.operations[at].station)]), pace, 3)
  expect rank(present, held) == rank(present, free)
}

// For each station that gained workers, the proposed line's time if that station had one fewer.
fn times_without_one_worker(present: Line, proposed: Line) -> List<CycleTime> {
  var times = List<CycleTime>()
  for at, station in present.stations {
    var workers = workers_of(proposed)
    if workers[at] == station.workers { continue }
    workers[at] -= 1
    times.push(with_workers(proposed, workers).tallest())
  }

  times
}

test "enough workers make up for placements on a long line, and each of them is needed" {
  set_time_limit(120s)
  seed = each(0..8)
  balanced = balance(random_line(seed, 30, 12))

  // The slowest station has to keep its work, and to take all that it can of its neighbors'.
  var present = copy balanced
  slowest = balanced.slowest()
  for at, work in balanced.operations {
    if (work.station - slowest).abs() <= 1 and balanced.can_move(at, slowest) {
      present.place(at, slowest)
    }
  }

  proposed = propose(present, CycleTime { seconds: present.total() }, 99)
  expect not proposed.is_slower_than(present.tallest())
  expect times_without_one_worker(present, proposed).all(time => time.exceeds(present.tallest()))
}

test "on a long line, the allowance makes no difference once it's enough" {
  set_time_limit(120s)
  present = random_line(each(0..3), 30, 20)
  pace = CycleTime { seconds: present.total(), garments: 22 }
  generous = propose(present, pace, 99)
  needed = added(present, generous)
  expect needed > 0 and not generous.is_slower_than(pace)
  expect propose(present, pace, needed) == generous
  expect propose(present, pace, needed - 1).is_slower_than(pace)
}

// Writes the line to files whose rows are shuffled by `seed`, and returns what's proposed for them:
// each id's station, and each station's workers.
fn proposal_from_files(line: Line, seed: Int, pace: CycleTime) -> (Map<Text, Size>, List<Int>) {
  stations = read_stations(stations_file(line, seed))
  proposed = propose(bulletin.read_line(operations_file(line, seed), stations), pace, 2)
  (Map.of(proposed.operations, work => (work.id, work.station)), workers_of(proposed))
}

test "the order of the rows doesn't change the proposal" {
  set_time_limit(120s)
  (count, stations) = each((6, 3), (20, 8), (36, 14), (70, 20))
  seed = each(0..4)
  line = numbered(with_random_workers(random_line(seed, count, stations), seed))
  pace = CycleTime { seconds: line.total(), garments: line.workers() + seed - 1 }
  expect proposal_from_files(line, 1, pace) == proposal_from_files(line, 2, pace)
}

type Few = Size where 1 <= it <= 8

test "the proposal keeps the rules, and needs each worker that it adds" (
  seed: Int,
  count: Few,
  stations: Few,
  extra: ExtraWorkers,
  seconds: u8,
) {
  set_time_limit(120s)
  present = with_random_workers(random_line(seed, count, stations), seed)
  pace = CycleTime { seconds: Seconds(Int(seconds) + 1), garments: 3 }
  proposed = propose(present, pace, extra)
  expect keeps_rules(present, places_of(proposed))
  expect not proposed.tallest().exceeds(present.tallest())
  expect workers_of(proposed).sum() <= workers_of(present).sum() + extra
  for at, station in present.stations { expect proposed.stations[at].workers >= station.workers }
  for time in times_without_one_worker(present, proposed) {
    expect time.exceeds(pace) and time.exceeds(proposed.tallest())
  }
}
