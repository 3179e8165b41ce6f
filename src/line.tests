import ./samples { operation, tables }

test "a line adds up each station's work" {
  line = Line(tables(3), [operation(10.5, 0), operation(30, 2), operation(20, 0, after: [0])])
  expect line.loads == [30.5, 0, 30]
  expect line.tallest() == 30.5
  expect line.total() == 60.5
  expect line.stack(0) == [0, 2] and line.stack(1) == [] and line.stack(2) == [1]
}

test "an operation can't be ahead of one that it depends on" {
  expect Line(tables(2), [operation(10, 1), operation(10, 0, after: [0])]) fails :too_early(1, 0)
}

test "an operation can't be at a station without its machine" {
  stations: List<Station> = [Station { number: 1, machines: ["overlock"] }]
  expect Line(stations, [operation(10, 0, machine: "overlock")]).total() == 10
  expect Line(stations, [operation(10, 0, machine: "bartack")]) fails :lacks_machine(0)
}
