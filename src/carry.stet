// Reads lines in book order, filling in ditto marks and putting split entries together.
import ./transcription { Cell, Line, column_count }

pub type PageNumber = Int where it >= 1

// What an entry has in one column, once its ditto marks have been followed.
pub type Value =
  | empty
  | known(Text)
  | awaiting(PageNumber)  // It depends on this page, which hasn't been submitted.
  | nothing_above         // It's a ditto mark with no value before it in the whole book.

// Whether an entry's beginning, or its ending, has been seen.
pub type Edge =
  | found
  | awaiting(PageNumber)
  | unmatched  // There's an arrow on one side of the break only.

pub data Part { page: PageNumber, line: Line }

pub data Entry {
  parts: List<Part>,
  values: [Value; column_count],
  beginning: Edge,
  ending: Edge = :found,
}

// All that a line needs to know about the book before it.
pub data Carry {
  above: [Value; column_count],  // What a ditto mark stands for in each column.
  unfinished: Entry? = none,     // The last entry, if it runs on.
  missing: PageNumber? = none,   // The missing page, if no line has been read since it.
}

// Returns what's known at the top of a page without the page before it.
pub fn Carry.fresh(page: PageNumber) -> Carry {
  if page == 1 { return Carry { above: [Value.nothing_above; column_count] } }
  Carry { above: [Value.awaiting(page - 1); column_count], missing: page - 1 }
}

// Adds the entries that end on this page to `entries`.
pub fn Carry.read_page(edit self, page: PageNumber, lines: [Line], edit entries: List<Entry>) {
  for line in lines { @read_line(page, line, edit entries) }
}

// Adds the entry that runs on, if there is one, because the rest of it isn't there to be read.
pub fn Carry.cut_off(edit self, ending: Edge, edit entries: List<Entry>) {
  if @unfinished.take() is some(entry) { entries.push(Entry { ..entry, ending }) }
}

fn Carry.read_line(edit self, page: PageNumber, line: Line, edit entries: List<Entry>) {
  if not line.continues { @cut_off(:unmatched, edit entries) }

  var entry = @unfinished.take() else new_entry(line.continues, @missing)
  entry.parts.push(Part { page, line })
  for column in 0..column_count {
    value = filled_in(entry.values[column], line.cells[column], @above[column])
    if value is not :empty { @above[column] = value }
    entry.values[column] = value
  }

  @missing = none
  if line.runs_on { @unfinished = entry } else { entries.push(entry) }
}

fn new_entry(continues: Bool, missing: PageNumber?) -> Entry {
  // The missing page may have the start of any column, such as the first word of a place's name.
  if continues and missing is some(page) {
    return Entry {
      parts: [],
      values: [Value.awaiting(page); column_count],
      beginning: :awaiting(page),
    }
  }

  beginning: Edge = if continues { :unmatched } else { :found }
  Entry { parts: [], values: [Value.empty; column_count], beginning }
}

// Returns an entry's value in a column, given what its earlier parts had there and its next cell.
fn filled_in(so_far: Value, cell: Cell, above: Value) -> Value {
  match (so_far, cell) {
    (:empty, :ditto) => above
    (:empty, :written(text)) => :known(text)
    (:known(start), :written(rest)) if start != rest => :known(rejoined(start, rest))
    else => so_far
  }
}

// Joins text that a page break divided. Clerks marked a broken word with "=", and a hyphen belongs
// to the name.
pub fn rejoined(start: Str, rest: Str) -> Text {
  if start.is_empty() or rest.is_empty() or start.ends_with("-") { return "{start}{rest}" }
  if start.strip_suffix("=") is some(stem) { return "{stem}{rest}" }
  "{start} {rest}"
}
