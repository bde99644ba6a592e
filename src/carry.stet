// Reads lines in book order, filling in ditto marks and putting split entries together. The
// terms that the claims use are defined in carry/specs.stet.
part carry/specs

import ./rules { Given, History, reading }
import ./transcription { Cell, Item, Line, column_count, date_column_count }
import ./wording { rejoined }

pub type PageNumber = Int where it >= 1

// What an entry has in one column, once its ditto marks have been followed.
pub type Value =
  | empty
  | known(Text)
  | awaiting(PageNumber)  // It depends on this page, which hasn't been submitted.
  | nothing_above         // It's a ditto mark with no value before it in the whole book.
  | lost(PageNumber)      // It's a ditto mark that meets a loss on this page.

// Whether an entry's beginning, or its ending, has been seen.
pub type Edge =
  | found
  | awaiting(PageNumber)
  | unmatched         // There's an arrow on one side of the break only.
  | lost(PageNumber)  // Its arrow meets a loss on this page.

pub data Part { page: PageNumber, line: Line }

pub data Entry {
  parts: List<Part>,
  values: [Value; column_count],
  beginning: Edge,
  ending: Edge = :found,
}

// All that a line needs to know about the book before it.
pub data Carry {
  above: [Value; column_count],  // What a ditto mark stands for in each column.
  unfinished: Entry? = none,     // The last entry, if it runs on.
  missing: PageNumber? = none,   // The missing page, if nothing has been read since it.
  lost: PageNumber? = none,      // The page of the last loss, if nothing has been read since it.
}

// Returns what's known at the top of a page without the page before it.
pub fn Carry.fresh(page: PageNumber) -> Carry {
  claim result.unfinished is none
  claim every column in 0..column_count { result.above[column] is not :known(_) }

  if page == 1 { return Carry { above: [Value.nothing_above; column_count] } }
  Carry { above: [Value.awaiting(page - 1); column_count], missing: page - 1 }
}

// Adds the entries that end on this page to `entries`.
pub fn Carry.read_page(edit self, page: PageNumber, items: [Item], edit entries: List<Entry>) {
  claim @parts_read(entries) == (old self).parts_read(old entries) + parts_on(page, items)
  claim if (old self).keeps_whole(old entries) { @keeps_whole(entries) }
  claim if (old self).keeps_whole(old entries) { adds_none_awaiting(old entries, entries) }
  claim if (old self).keeps_first_dates(old entries) { @keeps_first_dates(entries) }
  claim if (old self).keeps_to_arrows(old entries) { @keeps_to_arrows(entries) }
  claim every history: History {
    if (old self).follows(history) { @follows(history.with_items(page, items)) }
  }

  claim every history: History {
    if (old self).has_read(history, old entries) {
      @has_read(history.with_items(page, items), entries)
    }
  }

  for item in items {
    match item {
      :line(line) => @read_line(page, line, edit entries)
      :loss => @read_loss(page, edit entries)
    }
  }
}

// Nothing from before a loss is carried past it.
fn Carry.read_loss(edit self, page: PageNumber, edit entries: List<Entry>) {
  @cut_off(:lost(page), edit entries)
  self = Carry { above: [Value.lost(page); column_count], lost: page }
}

// Adds the entry that runs on, if there is one, because the rest of it isn't there to be read.
pub fn Carry.cut_off(edit self, ending: Edge, edit entries: List<Entry>) {
  claim @unfinished is none and parts_of(entries) == (old self).parts_read(old entries)

  if @unfinished.take() is some(entry) { entries.push(Entry { ..entry, ending }) }
}

// The claims on a History give the exact rules, as src/rules.stet defines them. The others don't
// use those definitions, so they would catch a mistake that the rules and the code share.
fn Carry.read_line(edit self, page: PageNumber, line: Line, edit entries: List<Entry>) {
  // These are read_page's claims, for one line.
  claim @parts_read(entries) == (old self).parts_read(old entries) + [Part { page, line }]
  claim if (old self).keeps_whole(old entries) { @keeps_whole(entries) }
  claim if (old self).keeps_whole(old entries) { adds_none_awaiting(old entries, entries) }
  claim if (old self).keeps_first_dates(old entries) { @keeps_first_dates(entries) }
  claim if (old self).keeps_to_arrows(old entries) { @keeps_to_arrows(entries) }
  claim every history: History {
    if (old self).follows(history) { @follows(history.with_part(Part { page, line })) }
  }

  claim every history: History {
    if (old self).has_read(history, old entries) {
      @has_read(history.with_part(Part { page, line }), entries)
    }
  }

  // These hold for any Carry, even one from a saved join that follows no History.
  claim (@unfinished is not none) == line.runs_on
  claim @last_entry(entries) is some(entry) and joins_only_at_arrows(old self, page, line, entry)
  claim @last_entry(entries) is some(entry) and dittos_repeat_above(old self, line, entry)
  claim @last_entry(entries) is some(entry) and only_writing_is_known(old self, line, entry, self)
  claim @last_entry(entries) is some(entry) and whole_dates_stay(old self, line, entry)
  claim later_dates_go_below(old self, line, self)

  if not line.continues { @cut_off(:unmatched, edit entries) }
  var entry = @unfinished.take() else new_entry(line.continues, @missing, @lost)
  entry.parts.push(Part { page, line })
  for column in 0..column_count {
    read_cell(column, line.cells[column], edit entry.values[column], edit @above[column])
  }

  // These steps make the proof quicker and steadier.
  prove if (old self).keeps_first_dates(old entries) { entry.has_first_dates() }
  prove entry_follows(old self, Part { page, line }, entry)
  prove above_follows(old self, Part { page, line }, self)
  prove entries_follow(old self, old entries, Part { page, line }, entries, entry)

  @missing = none
  @lost = none
  if line.runs_on { @unfinished = entry } else { entries.push(entry) }
}

fn new_entry(continues: Bool, missing: PageNumber?, lost: PageNumber?) -> Entry {
  // The missing page may have the start of any column, such as the first word of a place's name.
  if continues and missing is some(page) {
    return Entry {
      parts: [],
      values: [Value.awaiting(page); column_count],
      beginning: :awaiting(page),
    }
  }

  // A lost beginning will never come, so the entry gets what its surviving parts give.
  beginning: Edge = if not continues {
    :found
  } else if lost is some(page) {
    :lost(page)
  } else {
    :unmatched
  }

  Entry { parts: [], values: [Value.empty; column_count], beginning }
}

// Takes an entry's next cell into its `value`, and into what's `above` for the lines below.
fn read_cell(column: Int, cell: Cell, edit value: Value, edit above: Value) {
  claim every given: Given {
    if given.is_possible(column) and given.is_held_in(old value, old above) {
      given.with_cell(cell, column).is_held_in(value, above)
    }
  }

  if column < date_column_count and value is :known(own) {
    // Clerks often write the date again at the head of a page. That's for the lines below.
    :written(text) = cell else return
    if is_broken(own) { value = :known(rejoined(own, text)) }
    above = match above {
      :known(last) if is_broken(last) => :known(rejoined(last, text))
      else => :known(text)
    }
  } else {
    value = filled_in(value, cell, above)
    if value is not :empty { above = copy value }
  }
}

// Returns an entry's value in a column, given what its earlier parts had there and its next cell.
// Once an entry has a value, this is only for its place, whose name may be of several words.
fn filled_in(so_far: Value, cell: Cell, above: Value) -> Value {
  match (so_far, cell) {
    (:empty, :ditto) => above
    (:empty, :written(text)) => :known(text)
    (:known(start), :written(rest)) if not repeats_end(start, rest) => :known(rejoined(start, rest))
    else => so_far
  }
}

// Returns whether `part` is all of a place's name, or its last words.
fn repeats_end(name: Str, part: Str) -> Bool { name == part or name.ends_with(" {part}") }

// In a date such as "174-" or "1?-", the hyphen stands for something that can't be read.
fn is_broken(date: Str) -> Bool {
  date.ends_with("=")
    or (date.ends_with("-") and not date.bytes.all(byte => byte is '0'..='9' | '?' | '-'))
}
