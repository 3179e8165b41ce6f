import ./line { Station }
import ./samples { operation, tables, two_weeks, with_workers }

fn lopsided() -> Line {
  Line(tables(2), [operation(30, 0), operation(10.5, 0, after: [0]), operation(15, 1)])
}

test "a late line that a move puts on time" {
  expect Report(two_weeks(10_000), lopsided()).summary() == [
    "10,000 garments from 2027-01-11 to ship on 2027-01-23: 12 working days of 8 h at 100% efficiency allow 34.56 s each.",
    "Present line: Late. Station 1 is slowest at 40.5 s. The order is finished on 2027-01-27, 1,467 garments short at shipping.",
    "Proposed line: On time. Station 1 is slowest at 30 s. The order is finished on 2027-01-22.",
    "Move Sew (#10.50, 10.5 s) from station 1 to station 2.",
  ]
}

test "it says when no arrangement could keep the pace" {
  expect Report(two_weeks(11_520), lopsided()).obstacle() is none
  expect Report(two_weeks(each(11_521, Int.max_value())), lopsided()).obstacle()
    == "No arrangement can keep the pace: Sew alone takes 30 s."

  one_table = Line(tables(1), [operation(30, 0), operation(30, 0)])
  expect Report(two_weeks(5760), one_table).obstacle() is none
  expect Report(two_weeks(5761), one_table).advice() == [
    "No moves or swaps were found that lower the tallest stack.",
    "No arrangement can keep the pace: 60 s of work needs at least 2 workers.",
    "Without further moves, the order needs 1 more worker: 1 at station 1.",
  ]
}

test "a long operation is no obstacle if some station has the workers for it" {
  line = with_workers(Line(tables(2), [operation(100, 0), operation(1, 1)]), [1, 3])
  expect Report(two_weeks(10_368), line).obstacle() is none
  expect Report(two_weeks(10_369), line).obstacle()
    == "No arrangement can keep the pace: Sew alone takes 100 s."
}

test "the workers that all the work needs go by the exact pace" {
  line = with_workers(Line(tables(1), [operation(50, 0), operation(50, 0)]), [3])
  expect Report(two_weeks(10_368), line).obstacle() is none
  expect Report(two_weeks(10_369), line).obstacle()
    == "No arrangement can keep the pace: 100 s of work needs at least 4 workers."
}

test "a late line is told the fewest workers that each station lacks" {
  line = Line(tables(3), [operation(144, 0), operation(48, 1), operation(144.01, 2)])
  expect Report(two_weeks(7200), line).advice().last()
    == "Without further moves, the order needs 5 more workers: 2 at station 1, 3 at station 3."
}

test "the workers that are lacking can be more than an Int holds" {
  line = Line(tables(1), [operation(345_600_000, 0)])
  expect Report(two_weeks(10.pow(18)), line).shortages()
    == [Shortage { station: 1, workers: i128(10.pow(18)) * 1000 - 1 }]
}

test "an added worker needs the machines of the proposed operations, in alphabetical order" {
  stations: List<Station> = [
    Station { number: 7, machines: ["zigzag", "spare", "überwendlich", "bar tack"] },
    Station { number: 9, machines: ["bar tack", "iron"] },
  ]
  line = Line(stations, [
    operation(40, 0, machine: "zigzag"),
    operation(30, 0, machine: "überwendlich"),
    operation(35, 0, machine: "zigzag"),
    operation(10, 1, machine: "bar tack"),
    operation(37, 1, machine: "iron"),
  ])
  expect Report(two_weeks(7200), line, 5).advice() == [
    "Add 2 workers to station 7, making 3. Machines for each: bar tack, überwendlich, zigzag.",
    "Move Sew (#10.00, 10 s) from station 9 to station 7.",
  ]
}

test "ı and ß are sorted as i and ss" {
  names: List<Text> = ["kot", "kılavuz", "stoßband", "stoty"]
  line = Line(
    [Station { number: 1, machines: names }],
    names.map(name => operation(20, 0, machine: name)),
  )
  expect Report(two_weeks(7200), line, 1).additions()[0].machines
    == ["kılavuz", "kot", "stoßband", "stoty"]
}

test "an obstacle allows for the extra workers" {
  line = with_workers(Line(tables(2), [operation(192, 0), operation(96, 1)]), [1, 2])
  start = "No arrangement can keep the pace:"
  expect Report(two_weeks(7200), line, 1).obstacle() == "{start} Sew alone takes 192 s."
  expect Report(two_weeks(7200), line, 2).obstacle()
    == "{start} 288 s of work needs at least 6 workers."
  expect Report(two_weeks(7200), line, 3).obstacle() is none
}
