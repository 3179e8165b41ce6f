import ./samples { operation, random_line, tables, two_weeks }

test "only a thin block is labeled at the side, and only its station gets a gutter" {
  layout = Layout(
    Report(two_weeks(7200), Line(tables(2), [operation(50, 0), operation(40, 1), operation(1, 1)]))
  )
  expect layout.present.flat_map(blocks => blocks.map(block => block.beside is not none))
    == [false, false, true]
  expect layout.lefts == [12, 116]
  expect layout.width > 116 + bar_width + leader_width + labels.font_size
}

test "a moved block says where it goes, and where it came from" {
  layout = Layout(
    Report(two_weeks(7200), Line(tables(2), [operation(30, 0), operation(10, 0, after: [0])]))
  )
  expect layout.present[0][1].label == ["Sew", "10\u{a0}s (to\u{a0}2)"]
  expect layout.proposed[1][0].label == ["Sew", "10\u{a0}s (from\u{a0}1)"]
}

test "the plot grows for a crowd of thin blocks" {
  operations = List.filled_by(60, at => operation(if at == 0 { 100 } else { 0.01 }, 0))
  report = Report(two_weeks(7200), Line(tables(1), operations))
  expect Layout(report).scale.height >= 59 * line_height
  check_layout(report)
}

type Count = Size where 1 <= it <= 24
type Few = Size where 1 <= it <= 5

test "every operation is drawn once, to scale, with a label of its own" (
  seed: Int,
  count: Count,
  stations: Few,
  quantity: u16,
) {
  set_time_limit(120s)
  check_layout(Report(two_weeks(Int(quantity) + 1), random_line(seed, count, stations)))
}

fn check_layout(report: Report) {
  layout = Layout(report)
  check_panel(report, report.present, layout, layout.present)
  check_panel(report, report.proposed, layout, layout.proposed)
}

fn check_panel(report: Report, arrangement: Line, layout: Layout, columns: [List<Block>]) {
  drawn = columns.flat_map(blocks => blocks.map(block => Int(block.operation)))
  expect drawn.sorted() == List.filled_by(arrangement.operations.size, at => Int(at))

  pixels_a_second = F64(layout.scale.height) / layout.scale.top_seconds
  for station, blocks in columns {
    next_bar = layout.lefts.get(station + 1) else layout.width
    var stack_top = 0.0, labels_top = 0
    for at, block in blocks {
      work = arrangement.operations[block.operation]
      expect work.station == station
      expect not blocks[at..].any(above => work.after.has(above.operation))
      expect block.bottom == stack_top and block.top < F64(layout.scale.height)
      expect (block.top - block.bottom - F64(work.seconds) * pixels_a_second).abs() < 0.001
      expect block.is_moved
        == (report.present.operations[block.operation].station
          != report.proposed.operations[block.operation].station)
      expect block.label[0].starts_with(work.name)
      stack_top = block.top

      var room = F64(bar_width)
      if block.beside is some(span) {
        expect span.bottom >= labels_top and span.height >= block.label.size * line_height
        labels_top = span.bottom + span.height
        room = F64(next_bar - layout.lefts[station] - bar_width - leader_width)
      } else {
        expect F64(block.label.size * line_height) <= block.top - block.bottom
      }

      expect block.label.all(row => labels.text_width(row) <= room)
    }

    expect labels_top <= layout.scale.height
  }
}
