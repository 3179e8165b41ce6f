// Measures, wraps and spaces out text. All lengths are in pixels.
import unicode

pub const font_size = 11
pub const line_height = 13

// An SVG can't ask how wide its text is, so this is a generous guess at Helvetica, in ems.
table advance(character: Char) -> F64 {
  'i' or 'j' or 'l' or '\''              => 0.24
  ' ' or '\u{a0}' or 'f' or 't' or 'I' or '.' or ',' or ':' or ';' or '/' or '!' => 0.29
  'r' or '-' or '(' or ')'               => 0.34
  'm' or 'w' or 'M' or 'W' or '%' or '@' => 1.02
  'A'..='Z' or '&'                       => 0.78
  'a'..='z' or '0'..='9'                 => 0.56
  '!'..='~'                              => 0.6
  '¼'..='¾' or 'Æ' or 'æ' or 'Œ' or 'œ' or '—' or '―' or '…' or '‰' => 1.02
  'Ŵ' or 'Ǽ' or 'ǽ' or 'Ẁ' or 'Ẃ' or 'Ẅ' => 1.02
  // Greek and Cyrillic capitals, and the widest small letters.
  'Ά'..='Ω' or 'Ѐ'..='Я' or 'ф' or 'ш' or 'щ' or 'љ' or 'њ' => 1.06
  // Currencies, fractions, arrows and other symbols. Many are drawn as emoji.
  '\u{20a0}'..='\u{20cf}' or '\u{2100}'..='\u{2bff}' or '\u{1f000}'..='\u{1faff}' => 1.25
  // This makes an emoji of the character before it, which may be as narrow as a digit.
  '\u{fe0f}'                             => 0.7
  // The picture has this sign in place of each character that XML can't hold.
  '\u{fffd}' or '\u{0}'..='\u{1f}' or '\u{fffe}' or '\u{ffff}' => 1.02
  else                                   => [0.0, 0.8, 1.25][unicode.char_width(character)]
}

// Where `text` ends if it begins at `start`, in ems.
fn end_of(text: Str, start: F64 = 0.0) -> F64 {
  var ems = start
  for character in text.chars { ems += advance(character) }
  ems
}

pub fn text_width(text: Str, size: Int = font_size) -> F64 { end_of(text) * F64(size) }

// The font size, up to `size`, at which a number that mustn't be broken fits in `width`.
pub fn size_to_fit(text: Str, width: F64, size: Int = font_size) -> Int {
  var fitted = size
  while fitted > 1 and text_width(text, fitted) > width { fitted -= 1 }
  fitted
}

// Where a word may be broken. A letter can be any number of characters, as a chain of emoji is, and
// it's kept whole unless it's wider than a line.
fn pieces(word: Str, width: F64, size: Int) -> List<Text> {
  var found = List<Text>()
  for letter in unicode.graphemes(word) {
    if text_width(letter, size) <= width {
      found.push(letter)
    } else {
      for character in letter.chars { found.push("{character}") }
    }
  }

  found
}

// Breaks text between words, or inside a word that's too long for a line of its own.
pub fn wrap(text: Str, width: F64, size: Int = font_size) -> List<Text> {
  var lines = List<Text>(), current = "", ems = 0.0
  for word in text.words() {
    if not current.is_empty() {
      ems = end_of(" {word}", ems)
      if ems * F64(size) <= width {
        current.add(" {word}")
        continue
      }

      lines.push(replace(edit current, ""))
      ems = 0.0
    }

    for piece in pieces(word, width, size) {
      ems = end_of(piece, ems)
      if not current.is_empty() and ems * F64(size) > width {
        lines.push(replace(edit current, ""))
        ems = end_of(piece)
      }

      current.add(piece)
    }
  }

  if not current.is_empty() { lines.push(current) }
  lines
}

// A stretch of a column, measured upward.
pub data Span { bottom: Int, height: Size }

// Shifts labels, which are listed from the lowest, until they're apart and between 0 and `room`.
pub fn spread(wanted: [Span], room: Int) -> List<Span> {
  require wanted.sum(span => span.height) <= room
  claim result.size == wanted.size
  claim every at, span in result { span.height == wanted[at].height }
  claim every span in result { 0 <= span.bottom and span.bottom + span.height <= room }
  claim every at, span in result {
    every lower in 0..at { result[lower].bottom + result[lower].height <= span.bottom }
  }

  var placed = List<Span>(), floor = 0, still_needed: Int = wanted.sum(span => span.height)
  for at, span in wanted {
    invariant still_needed == wanted[at..].sum(rest => rest.height)
    invariant 0 <= floor <= room - still_needed
    invariant every below in placed { below.bottom + below.height <= floor }

    bottom = min(max(span.bottom, floor), room - still_needed)
    placed.push(Span { bottom, height: span.height })
    floor = bottom + span.height
    still_needed -= span.height
  }

  placed
}
