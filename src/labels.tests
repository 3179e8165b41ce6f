test "text is wrapped between words, and inside a word only if it must be" {
  expect wrap("Attach collar to neck", 70.0) == ["Attach collar", "to neck"]
  expect wrap("Sew buttonholes", 40.0) == ["Sew", "buttonh", "oles"]
  expect wrap("上领子", 30.0) == ["上领", "子"]
  expect wrap("", 40.0) == []
}

test "wrapping loses no text, and no line is too wide" (text: Text) {
  lines = wrap(text, 40.0)
  expect lines.join("").words().list().join("") == text.words().list().join("")
  expect lines.all(row => text_width(row) <= 40.0)
}

test "a name with a long run of unseen characters is wrapped at once" {
  name = "Sew" + "\u{200b}".repeat(100_000)
  expect wrap(name, 40.0) == [name]
}

// A row that's measured again for each character takes minutes here.
test "a long text of any kinds of character is wrapped in time" {
  kinds: List<Text> = ["i", " ", "\u{301}", "\u{200e}", "👩\u{200d}"]
  text = (each(kinds) + each(kinds)).repeat(50_000)
  expect wrap(text, each(40.0, 100_000.0)).join("").replace(" ", "") == text.replace(" ", "")
}

fn bottoms(wanted: [Int], room: Int) -> List<Int> {
  spread(wanted.map(bottom => Span { bottom, height: 10 }), room).map(span => span.bottom)
}

test "labels are shifted only when they're crowded" {
  expect bottoms([5, 40, 70], 100) == [5, 40, 70]
  expect bottoms([-4, 2, 3], 100) == [0, 10, 20]
  expect bottoms([20, 93, 95], 100) == [20, 80, 90]
  expect bottoms([15, 15, 15], 30) == [0, 10, 20]
}

// In thousandths of an em, from the space to the tilde. These and the widths below were measured in
// a browser, in Liberation Sans, which has the widths of Arial and Helvetica.
const ascii_widths: List<Int> = [
  278, 278, 355, 556, 556, 889, 667, 191, 333, 333, 389, 584, 278, 333, 278, 278, 556, 556, 556,
  556, 556, 556, 556, 556, 556, 556, 278, 278, 584, 584, 584, 556, 1015, 667, 667, 722, 722, 667,
  611, 778, 722, 278, 500, 667, 556, 833, 722, 778, 667, 778, 722, 667, 611, 722, 667, 944, 667,
  667, 611, 278, 278, 278, 469, 556, 333, 556, 556, 500, 556, 556, 278, 556, 556, 222, 222, 500,
  222, 833, 556, 556, 556, 556, 333, 500, 278, 556, 500, 722, 500, 500, 500, 334, 260, 334, 584,
]

// All the font's other letters and signs that are wider than 800.
const other_widths: List<(Text, Int)> = [
  ("¼½¾", 834),
  ("ÆŒ—―…‰", 1000),
  ("æ", 889),
  ("œŴ", 944),
  ("ΜΨМ", 835),
  ("ЂЋ", 865),
  ("Љ", 1057),
  ("ЊЮ", 1010),
  ("ЖШЩ", 938),
  ("Ыљ", 906),
  ("фшщњ", 823),
  ("∏⅛⅜⅝⅞", 834),
  ("ΉΎ", 856),
  ("℅ǽ☼ẀẂẄ", 944),
  ("∟▲►▼◄Ǽ™←→↔▬", 1000),
  ("☺☻№₧", 1094),
]

test "no character is wider than its estimate" {
  expect ascii_widths.size == 95
  for at, width in ascii_widths { expect text_width("{Char(u8(32 + at))}", 1000) >= F64(width) }
  for (characters, width) in other_widths {
    for character in characters.chars { expect text_width("{character}", 1000) >= F64(width) }
  }

  for character in characters_in("Assigned") {
    if character > '\u{a0}' and unicode.char_width(character) > 0 {
      expect text_width("{character}", 1000) >= 800.0
    }
  }
}

fn characters_in(property: Str) -> List<Char> {
  var characters = List<Char>()
  for range in (unicode.property_ranges(property) else panic("Unicode has that")).chunks(2) {
    for code in range[0]..=range[1] {
      if Char.of(u32(code)) is some(character) { characters.push(character) }
    }
  }

  characters
}

// This is the width in Noto Color Emoji. U+FE0F asks for a sign to be drawn as an emoji.
test "no emoji is wider than its estimate" {
  for character in characters_in("Emoji") {
    expect text_width("{character}\u{fe0f}", 1000) >= 1248.0
  }
}

test "a fraction of an inch, a trade mark, a number sign and scissors get the room they take" {
  (sign, width) = each(("⅛", 834), ("™", 1000), ("№", 1073), ("✂\u{fe0f}", 1248))
  expect text_width(sign, 1000) >= F64(width)
}
