// Draws a report as an SVG picture: the present line, the proposed line, and the moves.
import markup
import ./direction { confine }
import ./labels { font_size, line_height }
import ./layout { Block, Layout, bar_width, leader_width }
import ./line { Line, Station }
import ./report { Report, Side, show_seconds, show_time }

const margin = 28
const plot_left = 76
const pace_label_width = 110
const least_plot_width = 720
const total_height = 21.0  // A bar's total, with the space below and above it.

const ink = "#1f2a37"
const faint_ink = "#5b6675"
const red = "#c0262d"
const green = "#17753f"

table Look | fill: Str | meaning: Str {
  stays    | "#cddcec" | "Stays where it is"
  leaving  | "#fde7b0" | "To be moved"
  arrived  | "#f9b233" | "Moved here"
}

fn look_of(block: Block, side: Side) -> Look {
  if not block.is_moved { :stays } else if side is :present { :leaving } else { :arrived }
}

// The picture is drawn from the top down, and `y` is how far it has got.
type Page { shapes: List<Html> = [], width: Int, y: Int = margin }

pub fn draw(report: Report) -> Text {
  plan = Layout(report)
  var page = Page { width: plot_left + max(plan.width, least_plot_width) + pace_label_width }
  page.write("Sewing line balance", size: 24, weight: 700)
  page.write(report.describe_order(), color: faint_ink)
  page.add_legend()
  for side in Side.all { page.add_panel(report, plan, side) }
  page.y += 20
  page.write("What to change", size: 17, weight: 700)
  for sentence in report.advice() { page.write(sentence) }

  height = page.y + margin
  picture: Html = """
    <svg xmlns="http://www.w3.org/2000/svg" width="{page.width}" height="{height}" viewBox="0 0 {page.width} {height}" font-family="Helvetica, Arial, sans-serif" font-size="{font_size}" fill="{ink}">
    <rect width="{page.width}" height="{height}" fill="#fff"/>
    {page.shapes}</svg>

    """
  picture.xml()
}

fn px(length: F64) -> Text { length.to_fixed(1) }

fn Page.write(edit self, text: Str, size: Int = 13, weight: Int = 400, color: Str = ink) {
  for row in labels.wrap(text, F64(@width - 2 * margin), size) {
    @shapes.push(
      "<text x='{margin}' y='{@y + size}' font-size='{size}' font-weight='{weight}' fill='{color}'>{row}</text>\n"
    )
    @y += size + 7
  }
}

fn Page.add_legend(edit self) {
  @y += 6
  var x = margin
  for look in Look.all {
    @shapes.push("<rect x='{x}' y='{@y}' width='22' height='13' fill='{look.fill}'/>\n")
    @shapes.push("<text x='{x + 28}' y='{@y + 11}'>{look.meaning}</text>\n")
    x += 136
  }

  @add_dashes(x, x + 22, F64(@y + 7))
  @shapes.push("<text x='{x + 28}' y='{@y + 11}'>Pace: the seconds available per garment</text>\n")
  @y += 14
}

fn Page.add_dashes(edit self, left: Int, right: Int, y: F64) {
  @shapes.push(
    "<line x1='{left}' x2='{right}' y1='{px(y)}' y2='{px(y)}' stroke='{red}' stroke-width='1.5' stroke-dasharray='7 4'/>\n"
  )
}

fn Page.add_panel(edit self, report: Report, plan: Layout, side: Side) {
  arrangement = side.line(report)
  color = if report.forecast(side).is_on_time { green } else { red }
  @y += 24
  @write(report.heading(side), size: 17, weight: 700, color: color)
  @write("{report.describe_line(side)} Total work is {show_seconds(arrangement.total())}.")

  @y += 10 + plan.scale.height
  axis = F64(@y)
  pace = report.order.pace()
  is_on_scale = layout.is_pace_on_scale(report)
  pace_y = axis
    - if is_on_scale {
      plan.scale.pixels(layout.drawn_pace(report))
    } else {
      F64(plan.scale.height)
    }

  @add_grid(plan.scale, axis, pace_y)

  // The pace line goes over the blocks and under their labels.
  columns = match side {
    :present => plan.present
    :proposed => plan.proposed
  }

  for station, blocks in columns {
    for block in blocks {
      @add_block(arrangement, block, look_of(block, side), plot_left + plan.lefts[station], axis)
    }
  }

  @add_pace(show_time(pace), is_on_scale, pace_y)
  var caption_rows = 0
  for station, blocks in columns {
    left = plot_left + plan.lefts[station]
    for block in blocks { @add_label(block, look_of(block, side), left, axis) }
    time = arrangement.time(station)
    top = axis - plan.scale.pixels(time.float_seconds())
    @add_total(show_time(time), time.exceeds(pace), left, top, pace_y)
    added = if side is :proposed { report.added_workers(station) } else { 0 }
    caption_rows = max(caption_rows, @add_caption(arrangement.stations[station], added, left))
  }

  @y += 6 + caption_rows * line_height
}

// The smallest of 1, 2 and 5 times a power of ten that divides the scale into at most eight parts.
fn tick_step(top_seconds: F64) -> F64 {
  power = F64(10).pow((top_seconds / 8.0).log10().floor())
  power * ([1.0, 2.0, 5.0].first_where(factor => power * factor * 8.0 >= top_seconds) else 10.0)
}

fn Page.add_grid(edit self, scale: layout.Scale, axis: F64, pace_y: F64) {
  right = @width - pace_label_width
  top = axis - F64(scale.height)
  @shapes.push(
    "<rect x='{plot_left}' y='{px(top)}' width='{right - plot_left}' height='{px(pace_y - top)}' fill='#fdf1f0'/>\n"
  )

  step = tick_step(scale.top_seconds)

  // The finest step is for a hundredth of a second that 99 workers share, and has five decimals.
  decimals = if step < 0.01 { 5 } else { 3 }
  for tick in 0..=8 {
    seconds = F64(tick) * step
    if seconds > scale.top_seconds { break }
    y = axis - scale.pixels(seconds)
    stroke = if tick == 0 { faint_ink } else { "#e6e8ec" }
    @shapes.push(
      "<line x1='{plot_left}' x2='{right}' y1='{px(y)}' y2='{px(y)}' stroke='{stroke}'/>\n"
    )
    text = "{seconds.to_fixed(decimals).without_trailing_zeros()} s"
    size = labels.size_to_fit(text, F64(plot_left - 8))
    @shapes.push(
      "<text x='{plot_left - 8}' y='{px(y + F64(size) * 4.0 / F64(font_size))}' text-anchor='end' font-size='{size}' fill='{faint_ink}'>{text}</text>\n"
    )
  }
}

fn Page.add_pace(edit self, pace: Str, is_on_scale: Bool, y: F64) {
  right = @width - pace_label_width
  @add_dashes(plot_left, right, y)
  text = if is_on_scale { "Pace {pace}" } else { "Pace {pace} (above the scale)" }
  for at, row in labels.wrap(text, F64(pace_label_width - 16), 13) {
    @shapes.push(
      "<text x='{right + 8}' y='{px(y + F64(4 + at * 15))}' font-size='13' font-weight='700' fill='{red}'>{row}</text>\n"
    )
  }
}

fn Page.add_block(edit self, arrangement: Line, block: Block, look: Look, left: Int, axis: F64) {
  operation = arrangement.operations[block.operation]
  height = block.top - block.bottom
  machine = confine(operation.machine else "by hand")
  tip = "{confine(operation.name)} (#{confine(operation.id)}), {show_seconds(operation.seconds)}, {machine}"

  // A full outline would hide a very thin block.
  @shapes.push(
    "<rect class='{look.name}' x='{left}' y='{(axis - block.top).to_fixed(2)}' width='{bar_width}' height='{height.to_fixed(2)}' fill='{look.fill}' stroke='#66788e' stroke-width='{(height / 4.0).clamp(0.2, 0.7).to_fixed(2)}'><title>{tip}</title></rect>\n"
  )
}

fn Page.add_label(edit self, block: Block, look: Look, left: Int, axis: F64) {
  middle = axis - (block.bottom + block.top) / 2.0
  span = block.beside else {
    @add_rows(block.label, left + bar_width / 2, middle, :middle, look.fill)
    return
  }

  right = left + bar_width
  label_middle = axis - F64(span.bottom) - F64(span.height) / 2.0
  @shapes.push(
    "<line x1='{right}' y1='{px(middle)}' x2='{right + leader_width - 3}' y2='{px(label_middle)}' stroke='{faint_ink}' stroke-width='0.8'/>\n"
  )
  @add_rows(
    block.label,
    right + leader_width,
    label_middle,
    :start,
    if block.is_moved { look.fill } else { "#fff" },
  )
}

type Align = start | middle

// Rows of text around the height `middle`, on a backing that keeps lines from striking them out.
fn Page.add_rows(edit self, rows: [Text], x: Int, middle: F64, align: Align, backing: Str) {
  var width = 0.0
  for row in rows { width = max(width, labels.text_width(row) + 4.0) }
  height = rows.size * line_height
  top = middle - F64(height) / 2.0
  left = F64(x) - match align {
    :start => 2.0
    :middle => width / 2.0
  }

  @shapes.push(
    "<rect x='{px(left)}' y='{px(top)}' width='{px(width)}' height='{height}' rx='2' fill='{backing}'/>\n"
  )
  for at, row in rows {
    @shapes.push(
      "<text x='{x}' y='{px(top + F64(10 + at * line_height))}' text-anchor='{align.name}'>{row}</text>\n"
    )
  }
}

// A total stands on its bar, or on the pace line if there's no room between the two.
fn Page.add_total(edit self, total: Str, is_over: Bool, left: Int, top: F64, pace_y: F64) {
  foot = if top - total_height < pace_y < top { pace_y } else { top }
  color = if is_over { red } else { ink }
  size = labels.size_to_fit(total, F64(bar_width), 13)
  @shapes.push(
    "<text x='{left + bar_width / 2}' y='{px(foot - 6.0)}' text-anchor='middle' font-size='{size}' font-weight='700' fill='{color}' stroke='#fff' stroke-width='4' stroke-linejoin='round' paint-order='stroke'>{total}</text>\n"
  )
}

// Names a station, its workers and its machines under the axis, and returns how many rows that
// took.
fn Page.add_caption(edit self, station: Station, added_workers: Int, left: Int) -> Int {
  var title = labels.wrap("Station {station.number}", F64(bar_width))
  if added_workers > 0 {
    workers = "{station.workers} workers (+{added_workers})"
    @add_highlight(workers, left + bar_width / 2, @y + 7 + title.size * line_height)
    title.push(workers)
  } else if station.workers > 1 {
    title.push("{station.workers} workers")
  }

  machines = if station.machines.is_empty() {
    "no machine"
  } else {
    station.machines.map(machine => confine(machine)).join(", ")
  }

  rows = title + labels.wrap(machines, F64(bar_width))
  for at, row in rows {
    (weight, color) = if at < title.size { (700, ink) } else { (400, faint_ink) }
    @shapes.push(
      "<text x='{left + bar_width / 2}' y='{@y + 4 + (at + 1) * line_height}' text-anchor='middle' font-weight='{weight}' fill='{color}'>{row}</text>\n"
    )
  }

  rows.size
}

// A backing for one row of a caption, in the color of what has changed.
fn Page.add_highlight(edit self, row: Str, center: Int, top: Int) {
  width = labels.text_width(row) + 8.0
  @shapes.push(
    "<rect x='{px(F64(center) - width / 2.0)}' y='{top}' width='{px(width)}' height='{line_height}' rx='2' fill='{Look.arrived.fill}'/>\n"
  )
}
