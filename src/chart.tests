import random
import unicode
import ./bulletin
import ./cycle { Seconds }
import ./line { Operation }
import ./picture { check_picture }
import ./samples {
  operation, polo, polo_stations, tables, two_weeks, varied_line, with_random_workers, with_workers,
}
import ./shapes
import ./staffing { ExtraWorkers }
import ./station_list { read_stations }

test "each operation has one block in each arrangement, and moved ones are highlighted in both" {
  present = bulletin.read_line(polo, read_stations(polo_stations))
  (before, some(after)) = draw(Report(two_weeks(7200), present)).cut_text("Proposed line")
    else panic("there are two panels")
  for work in present.operations {
    expect before.count("<title>{work.name} (#") == 1 and after.count("<title>{work.name} (#") == 1
  }

  expect before.count("class='leaving'") == 5 and before.count("class='arrived'") == 0
  expect after.count("class='arrived'") == 5 and after.count("class='leaving'") == 0
  expect before.contains("Present line: Late") and after.starts_with(": On time")
  expect before.contains(">Pace 48 s<") and after.contains(">Pace 48 s<")
}

fn check_chart(present: Line, quantity: Int, extra: ExtraWorkers = 0) {
  report = Report(two_weeks(quantity), present, extra)
  expect check_picture(draw(report), present, report.order.pace()) == report.proposed
}

test "the example's picture keeps the rules" {
  check_chart(bulletin.read_line(polo, read_stations(polo_stations)), 7200)
}

type Count = Size where 1 <= it <= 12
type Few = Size where 1 <= it <= 5

test "the picture shows the line as it is, and every label can be read" (
  seed: Int,
  count: Count,
  stations: Few,
  pace: u8,
  extra: ExtraWorkers?,
) {
  set_time_limit(120s)
  present = with_random_workers(varied_line(seed, count, stations), seed)

  // The pace is from far below the tallest stack to far above it.
  tallest = present.tallest()
  quantity = 34_560_000 * 64 * tallest.garments / (tallest.seconds.units * (Int(pace) + 1))
  check_chart(present, max(1, quantity), extra else 0)
}

test "the axis is true even if a hundredth of a second is shared among many workers" {
  check_chart(with_workers(Line(tables(1), [operation(0.01, 0)]), [each(1..=99)]), 7200)
}

test "a total is clear of the pace line, however near its bar comes" {
  check_chart(Line(tables(1), [operation(Seconds.units(each(440..490) * 10), 0)]), 7200)
}

test "a shared station's bar is as tall as its time, and its label keeps the full seconds" {
  present = with_workers(Line(tables(1), [operation(100, 0)]), [3])
  picture = draw(Report(two_weeks(7200), present))
  expect [">33.33 s<", ">100\u{a0}s<", ">3 workers<"].all(text => picture.contains(text))
  check_chart(present, 7200)
}

test "a station that gains workers says so in the proposed line" {
  stations: List<line.Station> = [
    line.Station { number: 1, machines: ["overlock"] },
    line.Station { number: 2, machines: ["iron"], workers: 2 },
  ]
  present =
    Line(stations, [operation(140, 0, machine: "overlock"), operation(90, 1, machine: "iron")])
  (before, some(after)) = draw(Report(two_weeks(7200), present, 2)).cut_text("Proposed line")
    else panic("there are two panels")
  expect before.count(" workers") == 1 and before.contains(">2 workers<")
  expect after.contains(">3 workers (+2)<") and after.contains(">2 workers<")
  check_chart(present, 7200, 2)
}

test "the most workers, on the longest operation, have room" {
  set_time_limit(120s)  // Looking for a finish date takes it to the end of the calendar.
  line = Line(tables(2), [operation(Seconds.units(Int.max_value() - 1), 0), operation(0.01, 1)])
  check_chart(with_workers(line, [99, 99]), each(1, Int.max_value()), 99)
}

test "a bar between the pace that's shown and the exact one isn't drawn above the line" {
  check_chart(with_workers(Line(tables(1), [operation(0.03, 0)]), [2]), 20_000_000)
}

test "a crowd of thin blocks is labeled legibly, wherever it is in the stack" {
  thick = each(0, 15, 29)
  operations = List.filled_by(30, at => Operation {
    ..operation(if at == thick { 100 } else { 0.01 }, 0),
    id: "{at}",
    name: "Trim the thread at buttonhole {at}",
  })

  check_chart(Line(tables(1), operations), 7200)
}

// The first name has room in its block, and the others are labeled at the side of the next bar.
fn check_name(name: Str) {
  stations = List.filled_by(2, at => line.Station { number: at + 1, machines: [name] })
  operations: List<Operation> = [
    operation(60, 0),
    operation(0.5, 0, after: [0]),
    operation(59, 1, after: [1]),
  ]
  check_chart(Line(stations, operations.map(work => Operation { ..work, name })), 7200)
}

test "any name can be read" (text: Text) {
  set_time_limit(120s)
  check_name("Sew{text}".words().list().join(" "))
}

test "a name's control characters are drawn as signs, and given room" {
  check_name("\u{1}".repeat(30))
}

test "a name that's one very wide letter is broken up" { check_name("👩\u{200d}".repeat(30)) }

test "the longest numbers have room" {
  set_time_limit(120s)  // Looking for a finish date takes it to the end of the calendar.
  stations =
    List.filled_by(3, at => line.Station { number: Int.max_value() - 2 + at, machines: [] })
  long = Seconds.units(10.pow(each(0, 8, 10, 13, 18)) * 2)
  operations: List<Operation> = [
    operation(long + 0.01, 0),
    operation(0.01, 0),
    operation(long + 0.02, 1),
    operation(long + 0.03, 2),
  ]
  present = with_workers(Line(stations, operations), [each(1, 99), 1, 1])
  check_chart(present, each(1, 7200, Int.max_value()))
}

test "a name can't break the picture" {
  named = Operation { ..operation(30, 0), name: "<b> & \u{1}" }
  picture = draw(Report(two_weeks(7200), Line(tables(1), [named])))
  expect picture.contains(">&lt;b&gt; &amp; \u{fffd}<") and not picture.contains("<b>")
}

// A browser draws a number that follows a right-to-left letter as part of that writing, until a
// left-to-right letter or mark comes between them. Some other signs turn the rest of a row around.
fn has_turned_figure(row: Str) -> Bool {
  var is_turned = false
  for character in row.chars {
    if character is '\u{202a}'..='\u{202e}' | '\u{2066}'..='\u{2069}' { return true }
    if character is '0'..='9' and is_turned { return true }
    if character is 'a'..='z' | 'A'..='Z' | '\u{200e}' { is_turned = false }
    if character == '\u{200f}'
        or unicode.script(character) is :arabic | :hebrew | :thaana | :adlam {
      is_turned = true
    }
  }

  false
}

test "an Arabic name doesn't run together with its id and its seconds" {
  named = Operation { ..operation(31.5, 0), id: "1", name: "قص الخيوط" }
  present = Line(tables(2), [operation(40, 0), Operation { ..named, after: [0] }])
  rows = shapes.read_shapes(draw(Report(two_weeks(7200), present))).map(shape => shape.text)
  expect rows.filter(row => has_turned_figure(row)) == []
}

// Writing of both directions, and each sign that changes the direction. The digits here are Arabic,
// so any others in the picture are its own.
const directed: List<Text> = [
  "قص",
  "תפר",
  "ދިވެހި",
  "𞤀𞤣",
  "ﻼ",
  "١٢",
  "Sew",
  "-",
  "(",
  "\u{200e}",
  "\u{200f}",
  "\u{61c}",
  "\u{202a}",
  "\u{202b}",
  "\u{202c}",
  "\u{202d}",
  "\u{202e}",
  "\u{2066}",
  "\u{2067}",
  "\u{2068}",
  "\u{2069}",
]

test "no name, id or machine can turn the chart's figures around" (seed: Int) {
  set_time_limit(120s)
  var rng = random.new(seed)
  name = rng.sample(directed, rng.between(1, 6)).join(" ")
  id = rng.sample(directed, rng.between(1, 2)).join("")
  machine = rng.sample(directed, 2).join("")

  // One block is too long for the pace, and a thin one is moved.
  stations = List.filled_by(2, at => line.Station { number: at + 1, machines: [machine, "301"] })
  present = Line(stations, [
    Operation { ..operation(60, 0, machine: machine), id: "7", name },
    Operation { ..operation(2.5, 0, after: [0]), id, name },
  ])
  picture = draw(Report(two_weeks(14_400), present, rng.below(2)))
  expect samples.places_of(check_picture(picture, present, two_weeks(14_400).pace())) == [0, 1]
  expect shapes.read_shapes(picture).map(shape => shape.text).filter(row => has_turned_figure(row))
    == []
}

test "a pace far above the stacks is marked as off the scale" {
  present = Line(tables(1), [operation(24, 0)])
  expect not draw(Report(two_weeks(7200), present)).contains("scale)")
  expect draw(Report(two_weeks(7198), present)).contains("scale)")
}

test "the axis counts in round numbers" {
  expect [8.0, 16.0, 17.0, 68.9, 450.0].map(top => tick_step(top)) == [1.0, 2.0, 5.0, 10.0, 100.0]
}
