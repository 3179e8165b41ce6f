test "text is wrapped between words, and inside a word only if it must be" {
  expect wrap("Attach collar to neck", 70.0) == ["Attach collar", "to neck"]
  expect wrap("Sew buttonholes", 40.0) == ["Sew", "buttonh", "oles"]
  expect wrap("上领子", 30.0) == ["上领", "子"]
  expect wrap("", 40.0) == []
}

test "wrapping loses no text, and no line is too wide" (text: Text) {
  lines = wrap(text, 40.0)
  expect lines.join("").words().list().join("") == text.words().list().join("")
  expect lines.all(row => text_width(row) <= 40.0)
}

fn bottoms(wanted: [Int], room: Int) -> List<Int> {
  spread(wanted.map(bottom => Span { bottom, height: 10 }), room).map(span => span.bottom)
}

test "labels are shifted only when they're crowded" {
  expect bottoms([5, 40, 70], 100) == [5, 40, 70]
  expect bottoms([-4, 2, 3], 100) == [0, 10, 20]
  expect bottoms([20, 93, 95], 100) == [20, 80, 90]
  expect bottoms([15, 15, 15], 30) == [0, 10, 20]
}
