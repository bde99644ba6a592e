// What a page that's being submitted is refused for, even if it has the right form: a comment that
// may hide an entry, a mistyped arrow, and a ditto mark that's hidden or beside other words.
part of transcription

// What a word processor makes of an arrow.
const drawn_arrow = "→"

pub fn parse_new(source: Str) -> List<Item> {
  claim if succeeds {
    new_rows(source) returns rows and has_every_row(result, rows)
  }

  claim if succeeds {
    new_rows(source) returns rows and has_losses_of(result, rows)
  }

  claim if succeeds { has_no_mark_as_value(result) }

  // Nor is a mark a value if it has invisible characters beside it or inside it.
  claim if succeeds {
    every item in result {
      if item is :line(line) {
        every cell in line.cells {
          not (cell is :written(text) and is_ditto_mark(spacing.visible(text)))
        }
      }
    }
  }

  parse_rows(new_rows(source), parse_new_entry)
}

fn new_rows(source: Str) -> List<Row> {
  var rows = List<Row>()
  for at, line in lines_of(source) {
    row = read_row(at + 1, line)
    if may_hide_entry(row.text) {
      fail Invalid { line_number: row.number, mistake: :hidden_entry }
    }

    if row.has_content() { rows.push(row) }
  }

  rows
}

fn parse_new_entry(row: Row, allowed: ArrowsAllowed) -> Line {
  if has_mistyped_arrow(row.text) { fail Mistake.mistyped_arrow }
  line = parse_line(row.text, allowed, spacing.trim)
  if line.has_hidden_ditto() { fail Mistake.hidden_ditto }
  if line.has_ditto_beside_words() { fail Mistake.partial_ditto }
  line
}

// Returns whether a row that would be a comment could be an entry whose day is written as "#1".
fn may_hide_entry(row: Str) -> Bool {
  rest = row.strip_prefix("#") else return false
  rest.count("|") >= column_count and rest.chars.first() is some(next) and not next.is_space()
}

// Returns whether an entry's row has a drawn arrow at either end, or any arrow before its text.
fn has_mistyped_arrow(row: Str) -> Bool {
  last_field = row.trim_suffix(arrow).cut_last('|').1 else return false
  text = spacing.trim(last_field)
  row.starts_with(drawn_arrow)
    or row.ends_with(drawn_arrow)
    or text.starts_with(drawn_arrow)
    or text.starts_with(arrow)
}

// An invisible character is kept in the middle of a column, where it would make a mark a value.
fn Line.has_hidden_ditto(self) -> Bool {
  @cells.any(
    cell => cell is :written(text) and not text.is_ascii() and is_ditto_mark(spacing.visible(text))
  )
}

// A bare "do" doesn't count in the middle of a name, and a page may break on either side of it.
fn Line.has_ditto_beside_words(self) -> Bool {
  for column, cell in @cells {
    :written(text) = cell else continue
    is_place = column == Int(Column.place)
    seen = spacing.visible(text)
    words = unicode.words(seen)
    for at, word in words {
      is_in_middle =
        (at > 0 or (is_place and @continues)) and (at < words.size - 1 or (is_place and @runs_on))
      if is_ditto_mark(word) and not (is_bare_do(word) and is_in_middle) { return true }
    }
  }

  false
}
