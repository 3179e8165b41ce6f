import ./samples {
  keeps_placed, with_placed, keeps_rules, operation, places_of, random_line, tables, with_workers,
}

test "a line adds up each station's work" {
  line = Line(tables(3), [operation(10.5, 0), operation(30, 2), operation(20, 0, after: [0])])
  expect line.loads == [30.5, 0, 30]
  expect line.tallest() == CycleTime { seconds: 30.5 }
  expect line.total() == 60.5
  expect line.stack(0) == [0, 2] and line.stack(1) == [] and line.stack(2) == [1]
}

test "the slowest station is the first with the most seconds for each worker" {
  line = Line(tables(3), [operation(100, 0), operation(33.33, 1), operation(200, 2)])
  expect with_workers(line, [3, 1, 6]).slowest() == 0
  expect with_workers(line, [4, 1, 6]).slowest() == 2
  expect with_workers(line, [4, 1, 7]).slowest() == 1
}

test "an operation can't be ahead of one that it depends on" {
  expect Line(tables(2), [operation(10, 1), operation(10, 0, after: [0])]) fails :too_early(1, 0)
}

test "an operation can't be at a station without its machine" {
  stations: List<Station> = [Station { number: 1, machines: ["overlock"] }]
  expect Line(stations, [operation(10, 0, machine: "overlock")]).total() == 10
  expect Line(stations, [operation(10, 0, machine: "bartack")]) fails :lacks_machine(0)
}

test "a move takes its seconds along" {
  var line = Line(tables(3), [operation(10, 0), operation(30, 0, after: [0])])
  line.move(1, 2)
  expect line.loads == [10, 0, 30]
  expect line.stack(2) == [1]
}

test "a move is allowed exactly when it keeps the rules" (seed: Int) {
  line = random_line(seed, 8, 4)
  for at in 0..8 {
    for station in 0..4 {
      var places = places_of(line)
      places[at] = station
      expect line.can_move(at, station) == keeps_rules(line, places)
    }
  }
}

test "a swap between two stations is allowed exactly when it keeps the rules" (seed: Int) {
  line = random_line(seed, 8, 4)
  for one in 0..8 {
    for other in 0..8 {
      var places = places_of(line)
      if places[one] == places[other] { continue }
      places.swap(one, other)
      expect line.can_swap(one, other) == keeps_rules(line, places)
    }
  }
}

test "just the moves and swaps that take a placed operation away are ruled out" (seed: Int) {
  free = random_line(seed, 8, 4)
  line = with_placed(free, [(2, free.operations[2].station), (5, free.operations[5].station)])
  for at in 0..8 {
    for station in 0..4 {
      var places = places_of(line)
      places[at] = station
      expect line.can_move(at, station)
        == (keeps_rules(line, places) and keeps_placed(line, places))
    }

    for other in 0..8 {
      var places = places_of(line)
      if places[at] == places[other] { continue }
      places.swap(at, other)
      expect line.can_swap(at, other) == (keeps_rules(line, places) and keeps_placed(line, places))
    }
  }
}
