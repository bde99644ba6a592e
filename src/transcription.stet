// The text that a volunteer types for one page. Each line is an entry, a part of one, or a loss:
//
//     -> |     |      |        | Smith, weaver
//     7  | Mar | 1742 | Oakley | Mary, daughter of Thomas Reed
//     lost
//     9  | "   | "    | "      | John, son of ->
import unicode
import ./spacing

// Marks an entry that comes from the previous page or a loss, or goes on to the next.
const arrow = "->"

// What a word processor makes of it.
const drawn_arrow = "→"

// The whole transcription of a page with no entries. Empty input isn't taken for one, since ditto
// marks are carried across a blank page, and an empty file is more likely to be a mistake.
const blank_page = "blank"

// Stands where something has been torn out or can't be read.
const loss_mark = "lost"

// README.md lists these too. Any that's added changes what the saved joins should carry.
const ditto_marks: List<Text> = [
  `"`,
  "“",
  "”",
  "„",
  "\u{3003}",
  "''",
  `""`,
  "’’",
  "‘’",
  "‘‘",
  ",,",
  `-"-`,
  "d°",
  "do",
  "do.",
  "ditto",
  "ditto.",
]

// The columns in which a ditto mark may stand.
pub type Column = day | month | year | place
pub const column_count = 4
pub const date_column_count = 3  // They come first.

pub type Cell = empty | ditto | written(Text)

pub data Line {
  cells: [Cell; column_count],
  text: Text,
  continues: Bool = false,  // The entry began on an earlier page, or in a loss.
  runs_on: Bool = false,    // The entry goes on to a later page, or into a loss.
}

pub type Item = line(Line) | loss

pub table Mistake | message: Str {
  no_entries      | "there are no entries (for a blank page, write the word blank)"
  not_blank       | "a blank page can't have other lines"
  column_count    | "expected day | month | year | place | entry"
  no_text         | "the entry's text is missing"
  partial_ditto   | "a ditto mark has to be alone in its column"
  hidden_ditto    | "there's an invisible character inside a ditto mark"
  late_arrow      | "only the first entry can begin with ->"
  early_arrow     | "only the last entry can end with ->"
  mistyped_arrow  | "for an arrow, type -> at the very start or end of the line"
  hidden_entry    | "put a space after the # for a comment, or else remove the #"
  unsafe_to_print | "there's a control character"
}

pub data Invalid { line_number: Int, mistake: Mistake }

// A page that `is_saved` isn't searched for partial or hidden ditto marks, hidden entries or
// mistyped arrows, since earlier versions took those.
pub fn parse(source: Str, is_saved: Bool = false) -> List<Item> {
  // Only a blank page has fewer lines than were typed.
  claim if succeeds {
    content_rows(source, is_saved) returns rows
      and (result.size == rows.size or (rows.size == 1 and rows[0].text == blank_page))
  }

  // Each row that says so is a loss, in its place among the lines, and no other is.
  claim if succeeds {
    content_rows(source, is_saved) returns rows
      and every at in 0..result.size { (result[at] is :loss) == (rows.get(at)?.text == "lost") }
  }

  // A ditto mark that's alone in its column is never taken as a value.
  claim if succeeds {
    every item in result {
      if item is :line(line) {
        every cell in line.cells { not (cell is :written(text) and is_ditto_mark(text)) }
      }
    }
  }

  // On a new page, nor is one that has invisible characters beside it or inside it.
  claim if succeeds and not is_saved {
    every item in result {
      if item is :line(line) {
        every cell in line.cells {
          not (cell is :written(text) and is_ditto_mark(spacing.visible(text)))
        }
      }
    }
  }

  rows = content_rows(source, is_saved)
  if rows.is_empty() { fail Invalid { line_number: 1, mistake: :no_entries } }
  if rows.size == 1 and rows[0].text == blank_page { return [] }

  var items = List<Item>()
  for at, row in rows {
    if row.text == loss_mark {
      items.push(:loss)
      continue
    }

    if not is_saved and has_mistyped_arrow(row.text) {
      fail Invalid { line_number: row.number, mistake: :mistyped_arrow }
    }

    may_continue = at == 0 or rows[at - 1].text == loss_mark
    may_run_on = at == rows.size - 1 or rows[at + 1].text == loss_mark
    line = row.parse(may_continue, may_run_on, is_saved) catch mistake {
      fail Invalid { line_number: row.number, mistake }
    }

    if not is_saved and line.has_hidden_ditto() {
      fail Invalid { line_number: row.number, mistake: :hidden_ditto }
    }

    if not is_saved and line.has_partial_ditto() {
      fail Invalid { line_number: row.number, mistake: :partial_ditto }
    }

    items.push(:line(line))
  }

  items
}

// If invisible characters were trimmed from `text`, `with_invisibles` still has them.
data Row { number: Int, text: Text, with_invisibles: Text? = none }

// Returns the lines that aren't empty or comments, with their tabs turned to spaces.
fn content_rows(source: Str, is_saved: Bool) -> List<Row> {
  var rows = List<Row>(), former_entries = List<Row>()
  for at, raw in source.trim_prefix("\u{feff}").lines() {
    spaced = raw.replace("\t", " ")
    if spaced.chars.any(c => c.is_unsafe_to_print()) {
      fail Invalid { line_number: at + 1, mistake: :unsafe_to_print }
    }

    typed = unicode.trim(spaced)
    var row = Row { number: at + 1, text: spacing.trim(typed) }
    if row.text.size < typed.size { row.with_invisibles = typed }
    if not is_saved and may_hide_entry(row.text) {
      fail Invalid { line_number: row.number, mistake: :hidden_entry }
    }

    if not row.text.starts_with("#") {
      if not row.text.is_empty() { rows.push(row) }
    } else if is_saved and not typed.starts_with("#") {
      // Earlier versions took this for an entry. It stays one where a comment would be refused.
      if may_hide_entry(row.text) { rows.push(row) } else { former_entries.push(row) }
    }
  }

  if rows.is_empty() { former_entries } else { rows }
}

// Returns whether a row that would be a comment could be an entry whose day is written as "#1".
fn may_hide_entry(row: Str) -> Bool {
  rest = row.strip_prefix("#") else return false
  rest.count("|") >= column_count and rest.chars.first() is some(next) and not next.is_space()
}

// Returns whether an entry's row has a drawn arrow at either end, or any arrow before its text.
fn has_mistyped_arrow(row: Str) -> Bool {
  last_field = row.trim_suffix(arrow).cut_last('|').1 else return false
  text = spacing.trim(last_field)
  row.starts_with(drawn_arrow)
    or row.ends_with(drawn_arrow)
    or text.starts_with(drawn_arrow)
    or text.starts_with(arrow)
}

// A saved row that's no entry without its invisible characters keeps them, as it used to.
fn Row.parse(self, may_continue: Bool, may_run_on: Bool, is_saved: Bool) -> Line {
  parse_line(@text, may_continue, may_run_on, spacing.trim) catch mistake {
    if not is_saved { fail mistake }
    parse_line(@with_invisibles else @text, may_continue, may_run_on, unicode.trim)
  }
}

fn parse_line(row: Str, may_continue: Bool, may_run_on: Bool, trim: fn(Str) -> Str) -> Line {
  if row.starts_with("#") { fail Mistake.hidden_entry }
  if row == blank_page { fail Mistake.not_blank }
  (continues, runs_on) = (row.starts_with(arrow), row.ends_with(arrow))
  if continues and not may_continue { fail Mistake.late_arrow }
  if runs_on and not may_run_on { fail Mistake.early_arrow }

  fields = row.trim_prefix(arrow).trim_suffix(arrow).split('|').list()
  [day, month, year, place, rest] = fields else fail Mistake.column_count
  text = trim(rest)

  // A page may break just after an entry's date, or just before its place.
  if text.is_empty() and not continues and not runs_on { fail Mistake.no_text }

  cells = [
    parse_cell(trim(day)),
    parse_cell(trim(month)),
    parse_cell(trim(year)),
    parse_cell(trim(place)),
  ]
  Line { cells, text, continues, runs_on }
}

fn parse_cell(text: Str) -> Cell {
  if text.is_empty() { return :empty }
  if is_ditto_mark(text) { :ditto } else { :written(text) }
}

// An invisible character is kept in the middle of a column, where it would make a mark a value.
fn Line.has_hidden_ditto(self) -> Bool {
  @cells.any(
    cell => cell is :written(text) and not text.is_ascii() and is_ditto_mark(spacing.visible(text))
  )
}

// Returns whether a ditto mark stands beside other words in a column. A bare "do" is also a word in
// the middle of names, such as Vila do Conde, and a page may break on either side of it.
fn Line.has_partial_ditto(self) -> Bool {
  for column, cell in @cells {
    :written(text) = cell else continue
    is_place = column == Int(Column.place)
    seen = spacing.visible(text)
    words = unicode.words(seen)
    for at, word in words {
      is_in_middle =
        (at > 0 or (is_place and @continues)) and (at < words.size - 1 or (is_place and @runs_on))
      if is_ditto_mark(word) and not (is_bare_do(word) and is_in_middle) { return true }
    }
  }

  false
}

// Returns whether the "do" in a place's whole name has turned out not to be in its middle.
pub fn is_partly_ditto(place: Str) -> Bool {
  seen = spacing.visible(place)
  words = unicode.words(seen)
  words.size > 1 and (is_bare_do(words[0]) or is_bare_do(words[words.size - 1]))
}

fn is_bare_do(word: Str) -> Bool { word.equals_no_case_ascii("do") }

fn is_ditto_mark(word: Str) -> Bool { ditto_marks.has(word.lower_ascii()) }
