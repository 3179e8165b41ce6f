// Which names are the same machine, and how machines are shown and sorted.
import unicode

// Names of one machine have the same key. It ignores case, and since Turkish pairs I with ı and İ
// with i, those four are one letter.
fn key(name: Str) -> Text { without_dots_on_i(unicode.name_key(name).replace("ı", "i")) }

// Unlike a key, this keeps letters such as ı, ς and ß.
fn in_lower_case(name: Str) -> Text {
  unicode.nfc(without_dots_on_i(unicode.lower(unicode.trim(name))))
}

// Unicode's lower case of İ is an i with a combining dot above it.
fn without_dots_on_i(name: Str) -> Text {
  var kept = "", letter: Char = ' '
  for character in unicode.nfd(name).chars {
    if not is_accent(character) { letter = character }
    if letter != 'i' or character != '\u{307}' { kept.push_char(character) }
  }

  kept
}

// Unicode's decomposed form writes these after the letter that they're on.
fn is_accent(character: Char) -> Bool { character is '\u{300}'..='\u{36f}' }

// In alphabetical order without their accents, so that "überwendlich" comes before "zigzag".
pub fn sorted(names: [Text]) -> List<Text> {
  names.sorted_by(name => unicode.nfd(key(name)).char_list().filter(each => not is_accent(each)))
}

// How the files first spell each machine. A line has just these spellings, so that it can compare
// its machines as text.
pub type Spellings { by_key: Map<Text, Text> }

pub fn Spellings.new(names: [Text]) -> Spellings {
  var by_key = Map<Text, Text>()
  for name in names { _ = by_key.get_or_insert(key(name), in_lower_case(name)) }
  Spellings { by_key }
}

// A machine that the files don't have keeps its own spelling.
pub fn Spellings.of(self, name: Str) -> Text { @by_key.get(key(name)) else in_lower_case(name) }
