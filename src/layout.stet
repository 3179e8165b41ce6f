// Where the chart's blocks and labels go, in pixels. Heights are measured up from the axis.
import ./cycle { CycleTime }
import ./direction { confine }
import ./labels { Span, line_height }
import ./line { Line }
import ./report { Report, Side, show_seconds }

pub const bar_width = 92
pub const leader_width = 24  // The space between a bar and its side labels.
const inside_width = 86.0
const side_width = 84.0
const label_gap = 5
const bar_gap = 12
const least_height = 340

pub data Block {
  operation: Size,
  bottom: F64,
  top: F64,
  is_moved: Bool,
  label: List<Text>,
  beside: Span? = none,  // Where the label goes if the block is too thin to hold it.
}

// Both arrangements share one scale and one set of columns, so that they can be compared by eye.
pub data Layout {
  scale: Scale,
  lefts: List<Int>,  // Each station's bar begins here.
  width: Int,
  present: List<List<Block>>,
  proposed: List<List<Block>>,
}

pub data Scale { height: Int, top_seconds: F64 }

pub fn Scale.pixels(self, seconds: F64) -> F64 { seconds / @top_seconds * F64(@height) }

// The seconds at which the pace line is drawn, so that just the late stacks rise above it. With one
// worker at each station, times are whole hundredths, and the pace that's shown does that.
pub fn drawn_pace(report: Report) -> F64 {
  pace = report.order.pace()
  is_shared = report.proposed.stations.any(station => station.workers > 1)
  if is_shared { pace.float_seconds() } else { F64(pace.rounded_down()) }
}

// A pace far above every stack would flatten them, so it's left off the scale.
pub fn is_pace_on_scale(report: Report) -> Bool {
  drawn_pace(report) <= 2.0 * report.present.tallest().float_seconds()
}

// A station's bar has one block for each of its operations and no other, in the order that they're
// listed. Just those that move are marked.
spec fn shows_stack(blocks: [Block], report: Report, arrangement: Line, station: Int) -> Bool {
  (every at, operation in arrangement.operations {
    (any block in blocks { block.operation == at }) == (operation.station == station)
  })
    and (every at, block in blocks {
      every lower in 0..at { blocks[lower].operation < block.operation }
    })
    and every block in blocks {
      block.operation < report.present.operations.size
        and block.is_moved
          == (report.present.operations[block.operation].station
            != report.proposed.operations[block.operation].station)
    }
}

// Each side label has a place that's tall enough for its rows, inside the plot, and above the
// places of the blocks below it.
spec fn are_labels_apart(blocks: [Block], plot_height: Int) -> Bool {
  every at, block in blocks {
    if block.beside is some(span) {
      block.label.size * line_height <= span.height
        and 0 <= span.bottom
        and span.bottom + span.height <= plot_height
        and every lower in 0..at {
          if blocks[lower].beside is some(below) { below.bottom + below.height <= span.bottom }
        }
    }
  }
}

spec fn is_panel_of(
  columns: [List<Block>],
  report: Report,
  arrangement: Line,
  scale: Scale,
) -> Bool {
  columns.size == arrangement.stations.size and every station, blocks in columns {
    shows_stack(blocks, report, arrangement, station) and are_labels_apart(blocks, scale.height)
  }
}

pub fn Layout.new(report: Report) -> Layout {
  claim is_panel_of(result.present, report, report.present, result.scale)
  claim is_panel_of(result.proposed, report, report.proposed, result.scale)

  tallest = report.present.tallest().float_seconds()
  highest = if is_pace_on_scale(report) { max(tallest, drawn_pace(report)) } else { tallest }

  // The plot grows until every station has room for its side labels.
  var scale = Scale { height: least_height, top_seconds: highest * 1.12 }
  loop {
    if stack_all(report, :present, scale) is some(present)
        and stack_all(report, :proposed, scale) is some(proposed) {
      var lefts = List<Int>(), width = bar_gap
      for station, blocks in present {
        lefts.push(width)
        width += bar_width + max(gutter(blocks), gutter(proposed[station])) + bar_gap
      }

      return Layout { scale, lefts, width, present, proposed }
    }

    scale.height += scale.height / 8
  }
}

// The width of a bar's side labels.
fn gutter(blocks: [Block]) -> Int {
  rows = blocks.filter(block => block.beside is not none).flat_map(block => block.label)
  widest = rows
      .map(row => labels.text_width(row).ceil().to_int() else panic("a label is narrow"))
      .max()
    else return 0
  leader_width + widest
}

// It's none if some station's side labels need more than the scale's height.
fn stack_all(report: Report, side: Side, scale: Scale) -> List<List<Block>>? {
  claim if result is some(panel) { is_panel_of(panel, report, side.line(report), scale) }

  var columns = List<List<Block>>()
  for station in 0..report.present.stations.size {
    columns.push(try stack_station(report, side, station, scale))
  }

  columns
}

fn stack_station(report: Report, side: Side, station: Size, scale: Scale) -> List<Block>? {
  claim if result is some(bar) { shows_stack(bar, report, side.line(report), station) }
  claim if result is some(bar) { are_labels_apart(bar, scale.height) }

  arrangement = side.line(report)
  var blocks = List<Block>()
  var below = CycleTime { seconds: 0, garments: arrangement.stations[station].workers }
  stack = arrangement.stack(station)
  for level, at in stack {
    invariant blocks.size == level
    invariant every i, block in blocks { block.operation == stack[i] }
    invariant every block in blocks {
      block.is_moved
        == (report.present.operations[block.operation].station
          != report.proposed.operations[block.operation].station)
    }

    invariant every block in blocks {
      if block.beside is some(span) { block.label.size * line_height <= span.height }
    }

    operation = arrangement.operations[at]
    bottom = scale.pixels(below.float_seconds())
    below.seconds += operation.seconds
    top = scale.pixels(below.float_seconds())

    note = move_note(report, side, at)
    detail = unbroken(show_seconds(operation.seconds))
      + if note is some(text) { " {unbroken(text)}" } else { "" }
    (label, beside) = fit_label(confine(operation.name), detail, bottom, top)
    blocks.push(Block { operation: at, bottom, top, is_moved: note is not none, label, beside })
  }

  // A label that's inside its block takes no room at the side.
  wanted = blocks.map(block => block.beside else Span { bottom: 0, height: 0 })
  if wanted.sum(span => span.height) > scale.height { return none }
  placed = labels.spread(wanted, scale.height)
  for level, edit block in blocks {
    if block.beside is not none { block.beside = placed[level] }
  }

  blocks
}

fn unbroken(text: Str) -> Text { text.replace(" ", "\u{a0}") }

// Where an operation is going, or where it came from. It's none if the operation stays.
fn move_note(report: Report, side: Side, at: Size) -> Text? {
  from = report.present.stations[report.present.operations[at].station].number
  to = report.proposed.stations[report.proposed.operations[at].station].number
  if from == to { return none }
  match side {
    :present => "(to {to})"
    :proposed => "(from {from})"
  }
}

// Returns a label's rows and, if they don't fit in the block, where they'd best go beside it.
fn fit_label(name: Str, detail: Str, bottom: F64, top: F64) -> (List<Text>, Span?) {
  roomy = labels.wrap(name, inside_width) + labels.wrap(detail, inside_width)
  tight = labels.wrap("{name} {detail}", inside_width)
  for rows in [roomy, tight] {
    if F64(rows.size * line_height + 2) <= top - bottom { return (rows, none) }
  }

  rows = labels.wrap("{name} {detail}", side_width)
  height = Size(rows.size * line_height + label_gap)
  middle = ((bottom + top) / 2.0).round().to_int() else panic("a block is inside the plot")
  (rows, Span { bottom: middle - height / 2, height })
}
