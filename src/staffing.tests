import ./bulletin
import ./cycle { Seconds }
import ./exhaustive { best_possible, best_proposal, rank }
import ./samples {
  keeps_rules, numbered, operation, places_of, random_line, tables, with_placed,
  with_random_placements, with_random_workers, with_workers, workers_of,
}
import ./spreadsheet { operations_file, stations_file }

const usual_pace = CycleTime { seconds: 48 }

// One operation at each station.
fn line_of(timings: [Seconds]) -> Line {
  Line(tables(timings.size), List.filled_by(timings.size, at => operation(timings[at], at)))
}

test "just the workers that put the order on time are added" {
  expect workers_of(propose(line_of([96, 48, 97]), usual_pace, each(3, 4, 99))) == [2, 1, 3]
  expect workers_of(propose(line_of([48, 10]), usual_pace, 99)) == [1, 1]
}

test "a late line gets only the workers that make it faster" {
  expect workers_of(propose(line_of([200, 90, 200]), usual_pace, 1)) == [1, 1, 1]
  expect workers_of(propose(line_of([200, 100, 200]), usual_pace, 2)) == [2, 1, 2]
}

test "added workers can take a station past 99" {
  expect workers_of(propose(with_workers(line_of([10_000]), [99]), usual_pace, 99)) == [198]
}

test "a move is made that only helps because it saves a worker" {
  line =
    Line(tables(2), [operation(105, 0), operation(10, 1, after: [0]), operation(45, 1, after: [1])])
  proposed = propose(line, usual_pace, 5)
  expect workers_of(proposed) == [3, 1] and places_of(proposed) == [0, 0, 1]
}

test "a swap that would help without the added workers isn't made with them" {
  proposed = propose(with_workers(line_of([140, 90]), [1, 2]), usual_pace, 2)
  expect workers_of(proposed) == [3, 2] and places_of(proposed) == [0, 1]
}

test "added workers can make up for a placement that would slow a late line" {
  line = with_placed(line_of([60, 30]), [(0, 0), (1, 0)])
  expect propose(line, usual_pace, 0) fails Slower { .. }
  expect workers_of(propose(line, usual_pace, 5)) == [2, 1]
}

// It takes 40 s, which beats the pace. With its third operation at the middle station, it takes 46.
fn early_chain() -> Line {
  Line(tables(3), [
    operation(40, 0),
    operation(30, 1, after: [0]),
    operation(16, 2, after: [1]),
    operation(24, 2, after: [2]),
  ])
}

test "a placement can't slow a line, even if it would still be on time" {
  line = with_placed(early_chain(), [(2, 1)])
  expect propose(line, usual_pace, 0) fails Slower { .. }

  proposed = propose(line, usual_pace, each(1, 99))
  expect workers_of(proposed) == [2, 1, 1] and places_of(proposed) == [0, 0, 1, 2]
}

test "a station that's too slow but on time gets a worker" {
  line = with_placed(early_chain(), [(0, 0), (1, 1), (2, 1), (3, 2)])
  expect workers_of(propose(line, usual_pace, each(1, 99))) == [1, 2, 1]
  expect workers_of(propose(line, CycleTime { seconds: 45.99 }, 1)) == [1, 2, 1]
}

test "on small lines, it does as well as trying every arrangement and every way to add workers" {
  set_time_limit(120s)
  seed = each(0..60)
  present = with_random_workers(random_line(seed, 7, 4), seed)
  extra = [1, 2, 4][seed % 3]

  // The paces run from one that few lines need a worker for, to one that none can keep.
  pace = CycleTime { seconds: present.total(), garments: present.workers() - 1 + seed % 5 }
  hundredths = F64(pace.seconds.units) / F64(pace.garments)
  expect rank(present, propose(present, pace, extra), hundredths)
    == best_possible(present, extra, hundredths)
}

test "around placed operations, it finds the best line that keeps the rules, if any does" {
  set_time_limit(120s)
  seed = each(0..150)

  // A line that's already balanced is the easiest to slow down.
  balanced = balance.balance(with_random_workers(random_line(seed, 6, 3), seed))
  present = with_random_placements(balanced, seed)
  extra = [0, 1, 2, 4][seed / 2 % 4]
  tallest = present.tallest()
  pace = CycleTime {
    seconds: tallest.seconds * [6, 9, 10, 12, 14][seed % 5],
    garments: tallest.garments * 10,
  }

  hundredths = F64(pace.seconds.units) / F64(pace.garments)
  match best_proposal(present, extra, hundredths) {
    some(best) => expect rank(present, propose(present, pace, extra), hundredths) == best
    none => expect propose(present, pace, extra) fails _
  }
}

test "enough workers make up for placements on a long line, and each of them is needed" {
  set_time_limit(120s)
  seed = each(0..8)
  balanced = balance.balance(random_line(seed, 30, 12))

  // The slowest station has to keep its work, and to take all that it can of its neighbors'.
  var present = copy balanced
  slowest = balanced.slowest()
  for at, work in balanced.operations {
    if (work.station - slowest).abs() <= 1 and balanced.can_move(at, slowest) {
      present.place(at, slowest)
    }
  }

  proposed = propose(present, CycleTime { seconds: present.total() }, 99)
  expect not proposed.is_slower_than(present.tallest())
  for at, station in present.stations {
    var workers = workers_of(proposed)
    if workers[at] == station.workers { continue }
    workers[at] -= 1
    expect with_workers(proposed, workers).is_slower_than(present.tallest())
  }
}

// Writes the line to files whose rows are shuffled by `seed`, and returns what's proposed for them:
// each id's station, and each station's workers.
fn proposal_from_files(line: Line, seed: Int, pace: CycleTime) -> (Map<Text, Size>, List<Int>) {
  stations = bulletin.read_stations(stations_file(line, seed))
  proposed = propose(bulletin.read_line(operations_file(line, seed), stations), pace, 2)
  (Map.of(proposed.operations, work => (work.id, work.station)), workers_of(proposed))
}

test "the order of the rows doesn't change the proposal" {
  set_time_limit(120s)
  (count, stations) = each((6, 3), (20, 8), (36, 14), (70, 20))
  seed = each(0..4)
  line = numbered(with_random_workers(random_line(seed, count, stations), seed))
  pace = CycleTime { seconds: line.total(), garments: line.workers() + seed - 1 }
  expect proposal_from_files(line, 1, pace) == proposal_from_files(line, 2, pace)
}

type Few = Size where 1 <= it <= 8

test "the proposal keeps the rules, and needs each worker that it adds" (
  seed: Int,
  count: Few,
  stations: Few,
  extra: ExtraWorkers,
  seconds: u8,
) {
  set_time_limit(120s)
  present = with_random_workers(random_line(seed, count, stations), seed)
  pace = CycleTime { seconds: Seconds(Int(seconds) + 1), garments: 3 }
  proposed = propose(present, pace, extra)
  expect keeps_rules(present, places_of(proposed))
  expect not proposed.tallest().exceeds(present.tallest())
  expect workers_of(proposed).sum() <= workers_of(present).sum() + extra
  for at, station in present.stations {
    var workers = workers_of(proposed)
    expect workers[at] >= station.workers
    if workers[at] == station.workers { continue }
    workers[at] -= 1
    without = with_workers(proposed, workers).tallest()
    expect without.exceeds(pace) and without.exceeds(proposed.tallest())
  }
}
