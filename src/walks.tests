import ./bulletin
import ./exhaustive { arrangements, best_possible, rank }
import ./line { Operation, Station }
import ./placing
import ./samples {
  keeps_rules, operation, places_of, random_chain, random_line, tables, with_random_workers,
  with_placed, with_random_placements, with_workers, workers_of,
}
import ./staffing { balance }
import ./station_list { read_stations }

test "a move relieves the slowest station" {
  present = Line(tables(2), [operation(30, 0), operation(10, 0, after: [0]), operation(15, 1)])
  expect places_of(balance(present)) == [0, 1, 1]
}

test "a swap helps where no move does" {
  present =
    Line(tables(2), [operation(30, 0), operation(25, 0), operation(20, 1), operation(15, 1)])
  proposed = balance(present)
  expect proposed.loads == [45, 45]
  expect moved_operations(present, proposed).size == 2
}

test "work is passed along a chain of full stations" {
  stations: [Size; 8] = [0, 0, 0, 1, 1, 2, 2, 3]
  var operations: List<Operation> = [operation(10, 0)]
  for at in 1..8 {
    operations.push(operation(10, stations[at], after: [at - 1]))
  }

  expect places_of(balance(Line(tables(4), operations))) == [0, 0, 1, 1, 2, 2, 3, 3]
}

test "work is shifted along the whole line, even if each move on the way is for the worse" {
  stations = "station,machines\n0,l\n1,l\n2,l;o\n3,l\n4,l;o\n5,\n6,\n7,o\n8,l\n"
  operations = """
    id,operation,seconds,machine,after,station
    a,Sew,25,l,,0
    b,Turn,33,,a,1
    c,Sew,37,l,b,1
    d,Sew,6,l,c,1
    e,Sew,17,l,d,2
    f,Sew,21,l,e,3
    g,Sew,4,l,f,3
    h,Sew,7,l,g,4
    i,Turn,26,,h,4
    j,Overlock,33,o,i,4
    k,Overlock,34,o,j,7
    l,Sew,36,l,k,8
    m,Sew,24,l,l,8
    n,Sew,28,l,m,8
    """
  expect balance(bulletin.read_line(operations, read_stations(stations))).tallest().seconds == 81
}

test "an idle station gets no work that it lacks the machine for, or that's out of order" {
  stations: List<Station> = [
    Station { number: 1, machines: ["overlock"] },
    Station { number: 2, machines: [] },
  ]
  present = Line(stations, [operation(20, 0), operation(20, 0, after: [0], machine: "overlock")])
  expect places_of(balance(present)) == [0, 0]
}

test "nothing is moved if the tallest stack can't be lowered" {
  present = Line(tables(3), [operation(60, 0), operation(20, 1), operation(20, 1)])
  expect places_of(balance(present)) == [0, 1, 1]
}

test "work goes to a station with more seconds, if it has the workers" {
  line =
    Line(tables(2), [operation(72, 0), operation(12, 1, after: [0]), operation(40, 1, after: [1])])
  expect places_of(balance(with_workers(line, [2, 1]))) == [0, 0, 1]
}

test "a placed operation stays, even where moving it would be faster" {
  present = Line(tables(2), [operation(30, 0), operation(15, 0), operation(5, 0), operation(15, 1)])
  expect balance(present).tallest().seconds == 35
  expect places_of(balance(with_placed(present, [(0, 0), (1, 0)]))) == [0, 0, 1, 1]
}

type Few = Size where 1 <= it <= 8

test "the proposal keeps the rules, and moves only for a gain" (
  seed: Int,
  count: Few,
  stations: Few,
) {
  present = with_random_workers(random_line(seed, count, stations), seed)
  proposed = balance(present)
  expect keeps_rules(present, places_of(proposed))
  expect proposed.loads.sum() == present.total()
  expect present.tallest().exceeds(proposed.tallest()) or places_of(proposed) == places_of(present)
}

test "on small lines, it does as well as trying every arrangement" {
  set_time_limit(120s)
  present = random_line(each(0..100), 8, 4)
  expect rank(present, balance(present)) == best_possible(present)
}

test "where stations have several workers, it does as well as trying every arrangement" {
  set_time_limit(120s)
  seed = each(0..50)
  present = with_random_workers(random_line(seed, 8, 4), 2 * seed + 1)
  expect rank(present, balance(present)) == best_possible(present)
}

test "around placed operations, it does as well as trying every arrangement" {
  set_time_limit(120s)
  seed = each(0..120)
  present = with_random_placements(with_random_workers(random_line(seed, 8, 4), seed), seed)
  if arrangements(present).is_empty() {
    expect balance(present) fails placing.NoStation { .. }
  } else {
    expect rank(present, balance(present)) == best_possible(present)
  }
}

// Each station in turn takes all that it can of a chain, which leaves the least for the others.
fn can_sew_chain(line: Line, limit: Seconds) -> Bool {
  var done = 0
  for station in line.stations {
    var load = Seconds(0)
    for work in line.operations[done..] {
      load += work.seconds
      if load > limit or not station.can_do(work) { break }
      done += 1
    }
  }

  done == line.operations.size
}

test "on a long chain of operations, no arrangement is faster than the proposal" {
  set_time_limit(120s)
  present = random_chain(each(0..12), 48, each(12, 32))
  tallest = balance(present).tallest().seconds
  expect can_sew_chain(present, tallest) and not can_sew_chain(present, tallest - 0.01)
}
