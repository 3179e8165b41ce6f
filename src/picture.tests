// The rules, checked on a chart's SVG. Nothing here asks the layout or the report what they meant.
import ./cycle { CycleTime, Seconds }
import ./line { Line, Operation, Station }
import ./samples { keeps_rules, places_of, times_of, with_workers }
import ./shapes { Area, Shape, is_near, read_shapes }

const red = "#c0262d"
const amber = "#f9b233"
const green = "#17753f"

pub fn seconds_text(seconds: Seconds) -> Text { "{seconds.text().without_trailing_zeros()} s" }

pub fn time_text(time: CycleTime) -> Text {
  seconds_text(Seconds.units(time.seconds.units / time.garments))
}

fn exactly(time: CycleTime) -> F64 { F64(time.seconds) / F64(time.garments) }

// Wrapping may break a line anywhere, so texts are compared without their spaces, and without the
// unseen signs that set their direction. XML has no way to write most control characters.
pub fn squeezed(text: Str) -> Text {
  var kept = ""
  for character in text.chars {
    match character {
      ' ' | '\u{a0}' | '\u{200e}' | '\u{202a}'..='\u{202e}' | '\u{2066}'..='\u{2069}' => {}
      '\u{0}'..='\u{1f}' | '\u{fffe}' | '\u{ffff}' => kept.push_char('\u{fffd}')
      else => kept.push_char(character)
    }
  }

  kept
}

pub fn text_of(shapes: [Shape]) -> Text {
  squeezed(shapes.filter(shape => shape.tag == "text").map(shape => shape.text).join(""))
}

// Checks a chart of `line`, and returns the line that it proposes.
pub fn check_picture(svg: Str, line: Line, pace: CycleTime) -> Line {
  shapes = read_shapes(svg)
  check_legible(shapes[0].area(), shapes[1..])

  [first, second, end] = ["Present line", "Proposed line", "What to change"].map(title => {
    shapes.find_where(shape => shape.get("font-size") == "17" and shape.text.starts_with(title))
      else panic("the chart has each heading")
  }) else panic("there are three")

  (present, proposed) = (read_panel(shapes[first..second]), read_panel(shapes[second..end]))
  (before, after) = (present.places(line), proposed.places(line))
  staffed = with_workers(line, proposed.workers())

  expect before == places_of(line)
  expect keeps_rules(line, after)
  expect not times_of(staffed, after).any(time => time.exceeds(line.tallest()))

  // Both panels have the same pace line, which is only exact if some time can be a fraction.
  is_shared = staffed.stations.any(station => station.workers > 1)
  drawn = if is_shared { pace } else { CycleTime { seconds: pace.rounded_down() } }
  present.check(line, line, drawn, before, after, "leaving", "to")
  proposed.check(line, staffed, drawn, after, before, "arrived", "from")
  staffed.rearranged(after) catch _ { panic("it keeps the rules") }
}

// Everything is inside the picture, and no text runs into another or is painted over.
fn check_legible(picture: Area, shapes: [Shape]) {
  areas = shapes.map(shape => shape.area())
  for at, shape in shapes {
    expect picture.holds(areas[at])
    if shape.tag != "text" { continue }
    for later in at + 1..shapes.size {
      if shapes[later].tag != "line" { expect not areas[at].overlaps(areas[later]) }
    }
  }
}

data Label { area: Area, text: Text }

data Panel {
  heading: Shape,
  texts: List<Shape>,
  blocks: List<Shape>,
  labels: List<Label>,
  highlights: List<Shape>,  // The backings below the axis.
  leaders: List<Shape>,
  pace_line: Shape,
  axis: F64,
  centers: List<F64>,  // Each bar's, from left to right.
}

fn read_panel(shapes: [Shape]) -> Panel {
  texts = shapes.filter(shape => shape.tag == "text")
  lines = shapes.filter(shape => shape.tag == "line")
  [pace_line] =
    lines.filter(each => each.get("stroke-dasharray") != "") else panic("there's one pace")
  rules = lines.filter(each => each.get("stroke-width") == "")
  axis = rules.map(each => each.number("y1")).max() else panic("there's an axis")
  areas = texts.map(text => text.area())

  // A label is the text on one backing.
  var labels = List<Label>()
  backings = shapes.filter(shape => shape.get("rx") != "")
  for backing in backings.filter(shape => shape.number("y") < axis) {
    var label = Label { area: backing.area(), text: "" }
    for at, area in areas {
      if label.area.holds(area) { label.text.add(squeezed(texts[at].text)) }
    }

    labels.push(label)
  }

  captions = texts.filter(text => text.number("y") > axis and text.get("text-anchor") == "middle")
  var centers = captions.map(text => text.number("x")).sorted_by(x => x)
  centers.dedup()
  Panel {
    heading: shapes[0],
    texts,
    blocks: shapes.filter(shape => shape.get("class") != ""),
    labels,
    highlights: backings.filter(shape => shape.number("y") >= axis),
    leaders: lines.filter(each => each.get("stroke-width") == "0.8"),
    pace_line,
    axis,
    centers,
  }
}

fn Panel.block_of(self, work: Operation) -> Shape {
  tip = squeezed(
    "{work.name} (#{work.id}), {seconds_text(work.seconds)}, {work.machine else "by hand"}"
  )
  blocks = @blocks.filter(block => squeezed(block.text).contains(squeezed("(#{work.id}),")))
  expect blocks.map(block => squeezed(block.text)) == [tip]
  blocks[0]
}

// The bar that each operation is drawn in.
fn Panel.places(self, line: Line) -> List<Size> {
  expect @blocks.size == line.operations.size and @centers.size == line.stations.size
  line.operations.map(work => {
    @centers.find(@block_of(work).area().center()) else panic("a block is above a caption")
  })
}

// The workers that each bar's caption gives.
fn Panel.workers(self) -> List<Int> {
  @centers.map(center => {
    row = @texts.first_where(text => {
      text.number("x") == center
        and text.number("y") > @axis
        and text.get("font-weight") == "700"
        and text.text.contains(" workers")
    })

    if row is some(found) { found.text.cut(' ').0.to_int() else panic("it's a count") } else { 1 }
  })
}

// `line` has this panel's workers. `places` are this panel's, and `others` are the other's. A block
// that differs has the class `moved`, and names its other station after `direction`.
fn Panel.check(
  self,
  present: Line,
  line: Line,
  pace: CycleTime,
  places: [Size],
  others: [Size],
  moved: Str,
  direction: Str,
) {
  times = times_of(line, places)
  is_late = times.any(time => time.exceeds(pace))
  expect (@heading.text.cut(':').1, @heading.get("fill"))
    == if is_late { (" Late", red) } else { (" On time", green) }

  blocks = line.operations.map(work => @block_of(work))
  areas = blocks.map(block => block.area())
  var wanted = List<Label>()
  for at, work in line.operations {
    is_moved = places[at] != others[at]
    note = if is_moved { "({direction} {line.stations[others[at]].number})" } else { "" }
    wanted.push(Label {
      area: areas[at],
      text: squeezed("{work.name} {seconds_text(work.seconds)} {note}"),
    })

    expect blocks[at].get("class") == if is_moved { moved } else { "stays" }
    expect not areas[..at].any(other => other.overlaps(areas[at]))
    expect work.after.all(earlier => {
      places[earlier] < places[at] or areas[earlier].top >= areas[at].bottom - shapes.rounding
    })
  }

  @check_labels(wanted)

  // The tallest bar gives the scale, and all else has to agree with it.
  tallest = times.map(time => exactly(time)).max() else panic("there's a station")
  highest = areas.map(area => area.top).min() else panic("there's an operation")
  scale = (@axis - highest) / tallest
  for at, work in line.operations {
    share = F64(work.seconds) / F64(line.stations[places[at]].workers)
    expect is_near(areas[at].bottom - areas[at].top, share * scale)
  }

  for at, station in line.stations {
    top = @axis - exactly(times[at]) * scale
    bar = Area { left: @centers[at] - 50.0, right: @centers[at] + 50.0, top, bottom: @axis }
    expect areas.count(area => bar.holds(area)) == places.count(place => place == at)
    @check_caption(bar, station, station.workers - present.stations[at].workers)
    @check_total(bar, times[at], pace)
  }

  @check_pace(pace, scale, present.tallest())
}

// Each block has a label of its own, which is inside it or joined to it by a leader line.
fn Panel.check_labels(self, blocks: [Label]) {
  expect @labels.size == blocks.size
  var unused = copy @labels, beside = 0
  for block in blocks {
    found = unused.find_where(label => {
      label.text == block.text
        and (block.area.holds(label.area)
          or @leaders.any(leader => joins(leader, block.area, label.area)))
    })

    label = unused.remove(found else panic("each block has its label"))
    expect not unused.any(other => other.area.overlaps(label.area))
    if block.area.holds(label.area) { continue }

    beside += 1
    expect not blocks.any(other => other.area.overlaps(label.area))
  }

  expect @leaders.size == beside
  for leader in @leaders {
    expect not @labels.any(label => label.area.overlaps(leader.area()))
    expect not @leaders.any(other => crosses(leader, other))
  }
}

fn joins(leader: Shape, block: Area, label: Area) -> Bool {
  leader.number("x1") == block.right
    and is_near(leader.number("y1"), block.middle())
    and 0.0 <= label.left - leader.number("x2") <= 3.0
    and is_near(leader.number("y2"), label.middle())
}

fn crosses(one: Shape, other: Shape) -> Bool {
  one.number("x1") == other.number("x1")
    and one.number("y1") < other.number("y1")
    and one.number("y2") > other.number("y2")
}

fn Panel.column(self, bar: Area) -> List<Shape> {
  @texts.filter(text => text.get("text-anchor") == "middle" and text.number("x") == bar.center())
}

// A bar has its own station's name, workers and machines below it. Just a gain is highlighted.
fn Panel.check_caption(self, bar: Area, station: Station, added: Int) {
  rows = @column(bar).filter(text => text.number("y") > bar.bottom)
  machines = if station.machines.is_empty() { "no machine" } else { station.machines.join(", ") }
  gain = if added == 0 { "" } else { " (+{added})" }
  workers = if station.workers == 1 { "" } else { "{station.workers} workers{gain}" }
  expect added >= 0 and text_of(rows) == squeezed("Station {station.number} {workers} {machines}")

  highlighted = rows.filter(
    row => @highlights.any(
      backing => backing.get("fill") == amber and backing.area().holds(row.area())
    )
  )
  expect text_of(highlighted) == if added == 0 { "" } else { squeezed(workers) }
}

// A bar has its own total just above it.
fn Panel.check_total(self, bar: Area, time: CycleTime, pace: CycleTime) {
  [total] =
    @column(bar).filter(text => text.number("y") < bar.top) else panic("a bar has one total")
  expect total.text == time_text(time)
  expect (total.get("fill") == red) == time.exceeds(pace)

  pace_y = @pace_line.number("y1")
  expect is_near(bar.top, pace_y) or (bar.top < pace_y) == time.exceeds(pace)

  // The pace line keeps clear of the total, and only comes between it and a bar that's just below.
  area = total.area()
  expect pace_y < area.top - 2.0 or pace_y > area.bottom + 2.0
  if area.bottom < pace_y < bar.top {
    expect pace_y - area.bottom < 10.0 and bar.top - pace_y < 22.0
  } else {
    expect 0.0 < bar.top - area.bottom < 10.0
  }
}

fn Panel.check_pace(self, pace: CycleTime, scale: F64, present_tallest: CycleTime) {
  y = @pace_line.number("y1")
  caption = text_of(@texts.filter(text => text.number("x") > @pace_line.number("x2")))
  expect @pace_line.number("y2") == y
  expect @centers.all(center => @pace_line.number("x1") < center < @pace_line.number("x2"))
  if i128(pace.seconds.units) * present_tallest.garments
      > i128(present_tallest.seconds.units) * pace.garments * 2 {
    expect caption == squeezed("Pace {time_text(pace)} (above the scale)")
    expect @blocks.all(block => y < block.area().top)
  } else {
    expect caption == squeezed("Pace {time_text(pace)}")
    expect is_near(y, @axis - exactly(pace) * scale)
  }

  ticks = @texts.filter(text => text.get("text-anchor") == "end")
  expect ticks.size >= 2
  for tick in ticks {
    seconds = tick.text.trim_suffix(" s").to_float() else panic("a tick is a number of seconds")
    expect (tick.area().middle() - (@axis - seconds * scale)).abs() < 1.0
  }
}
