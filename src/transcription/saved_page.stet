// What a page that's already saved is excused, so that none that an earlier version took becomes
// damaged. It's refused for nothing in new_page.stet. And since earlier versions read an invisible
// character as a letter, a line reads as it used to if ignoring those would
//
//   - make it a comment that may hide an entry,
//   - make it a comment, and leave its page with no entries, or
//   - spoil its form, with an arrow out of place or no text.
part of transcription

pub fn parse_saved(source: Str) -> List<Item> {
  claim if succeeds {
    saved_rows(source) returns rows and has_every_row(result, rows)
  }

  claim if succeeds {
    saved_rows(source) returns rows and has_losses_of(result, rows)
  }

  claim if succeeds { has_no_mark_as_value(result) }

  parse_rows(saved_rows(source), parse_saved_entry)
}

fn saved_rows(source: Str) -> List<Row> {
  var rows = List<Row>(), former_entries = List<Row>()
  for at, line in lines_of(source) {
    row = read_row(at + 1, line)
    if row.has_content() {
      rows.push(row)
    } else if row.has_become_comment() {
      if may_hide_entry(row.text) { rows.push(row) } else { former_entries.push(row) }
    }
  }

  if rows.is_empty() { former_entries } else { rows }
}

// An invisible character before its "#" made earlier versions take it for an entry.
fn Row.has_become_comment(self) -> Bool { is_comment(@text) and not is_comment(@typed) }

fn parse_saved_entry(row: Row, allowed: ArrowsAllowed) -> Line {
  if row.has_become_comment() { return parse_with_invisibles(row, allowed) }
  parse_line(row.text, allowed, spacing.trim) catch _ { parse_with_invisibles(row, allowed) }
}

// Reads a line as earlier versions did.
fn parse_with_invisibles(row: Row, allowed: ArrowsAllowed) -> Line {
  parse_line(row.typed, allowed, unicode.trim)
}
