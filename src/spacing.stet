// The spaces and invisible characters that stand around what a volunteer means.
import unicode

// Editors and pasted text bring these in. README.md lists them too, and any that's added changes
// what the saved joins should carry.
fn is_invisible(c: Char) -> Bool {
  c is '\u{feff}' | '\u{200b}' | '\u{200c}' | '\u{200d}' | '\u{2060}' | '\u{ad}'
}

pub fn trim(text: Str) -> Str {
  unicode.trim_where(text, c => c.is_space() or is_invisible(c))
}

// Returns the text as a reader sees it. That's for finding marks, and isn't what's kept or printed.
pub fn visible(text: Str) -> Text {
  if text.is_ascii() { text } else { unicode.split_where(text, is_invisible).join("") }
}

// Returns whether a character that's put after this text would be seen to begin a word.
pub fn ends_between_words(text: Str) -> Bool {
  claim if text.is_empty() or text.ends_with(" ") { result }

  var rest = text
  while rest.next_back() is some(c) {
    if not is_invisible(c) { return c.is_space() }
  }

  true
}
