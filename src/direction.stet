// Keeps right-to-left names, as in Arabic or Hebrew, from changing how the text after them is
// drawn.

const left_to_right_mark = "\u{200e}"

// Ends a user's text so that the figures after it read from left to right. Signs that would set
// the direction of a whole row are dropped.
pub fn confine(text: Str) -> Text {
  var kept = "", needs_mark = false
  for character in text.chars {
    if character is '\u{202a}'..='\u{202e}' | '\u{2066}'..='\u{2069}' { continue }
    kept.push_char(character)
    if is_right_to_left(character) { needs_mark = true }
  }

  if needs_mark { kept + left_to_right_mark } else { kept }
}

// A terminal would be shown each mark's bytes.
pub fn without_marks(text: Str) -> Text { text.replace(left_to_right_mark, "") }

// The blocks that Unicode keeps for such scripts, and the right-to-left mark.
table is_right_to_left(character: Char) -> Bool {
  '\u{590}'..='\u{8ff}' or '\u{200f}' => true
  '\u{fb1d}'..='\u{fdff}' or '\u{fe70}'..='\u{fefe}' => true
  '\u{10800}'..='\u{10fff}' or '\u{1e800}'..='\u{1efff}' => true
  else                                => false
}
