// The text that a volunteer types for one page. Each line is an entry, a part of one, or a loss:
//
//     -> |     |      |        | Smith, weaver
//     7  | Mar | 1742 | Oakley | Mary, daughter of Thomas Reed
//     lost
//     9  | "   | "    | "      | John, son of ->
//
// This file has the form that all pages share. transcription/new_page.stet has what else a new page
// is refused for, and transcription/saved_page.stet what a page that's already saved is excused.
part transcription/new_page, transcription/saved_page

import unicode
import ./spacing

// Marks an entry that comes from the previous page or a loss, or goes on to the next.
const arrow = "->"

// The whole transcription of a page with no entries. Empty input isn't taken for one, since ditto
// marks are carried across a blank page, and an empty file is more likely to be a mistake.
const blank_page = "blank"

// Stands where something has been torn out or can't be read.
const loss_mark = "lost"

// README.md lists these too. Any that's added changes what the saved joins should carry.
const ditto_marks: List<Text> = [
  `"`,
  "“",
  "”",
  "„",
  "\u{3003}",
  "''",
  `""`,
  "’’",
  "‘’",
  "‘‘",
  ",,",
  `-"-`,
  "d°",
  "do",
  "do.",
  "ditto",
  "ditto.",
]

// The columns in which a ditto mark may stand.
pub type Column = day | month | year | place
pub const column_count = 4
pub const date_column_count = 3  // They come first.

pub type Cell = empty | ditto | written(Text)

pub data Line {
  cells: [Cell; column_count],
  text: Text,
  continues: Bool = false,  // The entry began on an earlier page, or in a loss.
  runs_on: Bool = false,    // The entry goes on to a later page, or into a loss.
}

pub type Item = line(Line) | loss

pub table Mistake | message: Str {
  no_entries      | "there are no entries (for a blank page, write the word blank)"
  not_blank       | "a blank page can't have other lines"
  column_count    | "expected day | month | year | place | entry"
  no_text         | "the entry's text is missing"
  partial_ditto   | "a ditto mark has to be alone in its column"
  hidden_ditto    | "there's an invisible character inside a ditto mark"
  late_arrow      | "only the first entry can begin with ->"
  early_arrow     | "only the last entry can end with ->"
  mistyped_arrow  | "for an arrow, type -> at the very start or end of the line"
  hidden_entry    | "put a space after the # for a comment, or else remove the #"
  unsafe_to_print | "there's a control character"
}

pub data Invalid { line_number: Int, mistake: Mistake }

// A line as it was `typed`, less the spaces at its ends. Its `text` has no invisible characters
// there either.
data Row { number: Int, typed: Str, text: Str }

fn read_row(number: Int, line: Str) -> Row {
  if line.chars.any(c => c.is_unsafe_to_print() and c != '\t') {
    fail Invalid { line_number: number, mistake: :unsafe_to_print }
  }

  typed = unicode.trim(line)
  Row { number, typed, text: spacing.trim(typed) }
}

fn lines_of(source: Str) -> List<Str> { source.trim_prefix("\u{feff}").lines() }

fn is_comment(row: Str) -> Bool { row.starts_with("#") }

fn Row.has_content(self) -> Bool { not @text.is_empty() and not is_comment(@text) }

// An arrow may only point at an end of the page, or at a loss.
data ArrowsAllowed { at_start: Bool, at_end: Bool }

// Only a blank page has fewer lines than were typed.
spec fn has_every_row(items: [Item], rows: [Row]) -> Bool {
  items.size == rows.size or (rows.size == 1 and rows[0].text == blank_page)
}

// Each row that says so is a loss, in its place among the lines, and no other is.
spec fn has_losses_of(items: [Item], rows: [Row]) -> Bool {
  every at in 0..items.size { (items[at] is :loss) == (rows.get(at)?.text == "lost") }
}

// A ditto mark that's alone in its column is never taken as a value.
spec fn has_no_mark_as_value(items: [Item]) -> Bool {
  every item in items {
    if item is :line(line) {
      every cell in line.cells { not (cell is :written(text) and is_ditto_mark(text)) }
    }
  }
}

// Returns a page's items. `rows` leaves out its comments and empty lines.
fn parse_rows(
  rows: [Row],
  parse_entry: fn(Row, ArrowsAllowed) -> Line fails Mistake,
) -> List<Item> {
  if rows.is_empty() { fail Invalid { line_number: 1, mistake: :no_entries } }
  if rows.size == 1 and rows[0].text == blank_page { return [] }

  var items = List<Item>()
  for at, row in rows {
    if row.text == loss_mark {
      items.push(:loss)
      continue
    }

    allowed = ArrowsAllowed {
      at_start: at == 0 or rows[at - 1].text == loss_mark,
      at_end: at == rows.size - 1 or rows[at + 1].text == loss_mark,
    }

    line = parse_entry(row, allowed) catch mistake {
      fail Invalid { line_number: row.number, mistake }
    }

    items.push(:line(line))
  }

  items
}

// The form of an entry's line. `trim` takes off what's ignored at the ends of each column.
fn parse_line(row: Str, allowed: ArrowsAllowed, trim: fn(Str) -> Str) -> Line {
  if row == blank_page { fail Mistake.not_blank }
  (continues, runs_on) = (row.starts_with(arrow), row.ends_with(arrow))
  if continues and not allowed.at_start { fail Mistake.late_arrow }
  if runs_on and not allowed.at_end { fail Mistake.early_arrow }

  columns = row.trim_prefix(arrow).trim_suffix(arrow).replace("\t", " ")
  [day, month, year, place, rest] = columns.split('|').list() else fail Mistake.column_count
  text = trim(rest)

  // A page may break just after an entry's date, or just before its place.
  if text.is_empty() and not continues and not runs_on { fail Mistake.no_text }

  cells = [
    parse_cell(trim(day)),
    parse_cell(trim(month)),
    parse_cell(trim(year)),
    parse_cell(trim(place)),
  ]
  Line { cells, text, continues, runs_on }
}

fn parse_cell(text: Str) -> Cell {
  if text.is_empty() { return :empty }
  if is_ditto_mark(text) { :ditto } else { :written(text) }
}

fn is_ditto_mark(word: Str) -> Bool { ditto_marks.has(word.lower_ascii()) }

// This ditto mark is also a word in the middle of names, such as Vila do Conde.
fn is_bare_do(word: Str) -> Bool { word.equals_no_case_ascii("do") }

// Returns whether the "do" in a place's whole name has turned out not to be in its middle.
pub fn begins_or_ends_with_do(place: Str) -> Bool {
  seen = spacing.visible(place)
  words = unicode.words(seen)
  words.size > 1 and (is_bare_do(words[0]) or is_bare_do(words[words.size - 1]))
}
