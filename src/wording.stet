// How words that a page break divided are put back together.
import ./carry { Part }
import ./rules { joined }
import ./spacing

// Joins a date, a place or an entry's text. Clerks marked a broken word with "=", and a hyphen
// belongs to the name.
pub fn rejoined(start: Str, rest: Str) -> Text {
  claim result == joined(start, rest)

  if start.is_empty() or rest.is_empty() or start.ends_with("-") { return "{start}{rest}" }
  if start.strip_suffix("=") is some(stem) { return "{stem}{rest}" }
  "{start} {rest}"
}

pub fn entry_text(parts: [Part]) -> Text {
  claim result.bytes == text_of(parts)

  var text = ""
  for part in parts { text = joined_text(text, part.line.text) }
  text
}

// Joins an entry's text so far to its next part's. In a date or a place, any sign is a break.
fn joined_text(start: Str, rest: Str) -> Text {
  // All that can be dropped is a "=" at the break, and not one that has a space or nothing before
  // it.
  claim result.bytes == start.bytes + rest.bytes
    or result.bytes == start.bytes + [' '] + rest.bytes
    or (start.ends_with("=")
      and start != "="
      and not start.ends_with(" =")
      and result.bytes == start.bytes[..start.size - 1] + rest.bytes)

  if not rest.is_empty() and ends_with_lone_sign(start) { return "{start} {rest}" }
  rejoined(start, rest)
}

// A "=" or a hyphen that's a word by itself breaks no word. Such a "=" means "married".
fn ends_with_lone_sign(text: Str) -> Bool {
  before = (text.strip_suffix("=") else text.strip_suffix("-")) else return false
  spacing.ends_between_words(before)
}

pub spec fn text_of(parts: [Part]) -> [u8] {
  last = parts.last() else return []
  (start, rest) = (text_of(parts[..parts.size - 1]), last.line.text.bytes)
  if rest.size > 0 and has_lone_sign(start) { start + [' '] + rest } else { joined(start, rest) }
}

// Every text that the program can hold passes the first two tests.
spec fn has_lone_sign(start: [u8]) -> Bool {
  start.size <= Size.max_items() and start.utf8() is some(text) and ends_with_lone_sign(text)
}
