// The terms of the claims in carry.stet. None of this is built into the program.
part of carry

// Every line that has been read, whether its entry has ended or still runs on.
pub spec fn Carry.parts_read(self, entries: [Entry]) -> [Part] {
  parts_of(entries) + if @unfinished is some(entry) { entry.parts } else { [] }
}

pub spec fn parts_of(entries: [Entry]) -> [Part] { entries.flat_map(entry => entry.parts) }

pub spec fn parts_on(page: PageNumber, items: [Item]) -> [Part] {
  items.flat_map(item => if item is :line(line) { [Part { page, line }] } else { [] })
}

pub spec fn Entry.continues(self) -> Bool { @parts.first() is some(part) and part.line.continues }
pub spec fn Entry.runs_on(self) -> Bool { @parts.last() is some(part) and part.line.runs_on }

// One entry is listed as two, with neither a missing page nor a loss between them.
pub spec fn is_divided(first: Entry, second: Entry) -> Bool {
  first.runs_on() and second.continues() and first.ending is not :awaiting(_) | :lost(_)
}

pub spec fn has_none_divided(entries: [Entry]) -> Bool {
  every at in 1..entries.size { not is_divided(entries[at - 1], entries[at]) }
}

// No entry has been divided, and none will be by the next line.
pub spec fn Carry.keeps_whole(self, entries: [Entry]) -> Bool {
  has_none_divided(entries) and match @unfinished {
    some(open) => open.parts.size > 0
      and open.ending is :found
      and not (entries.last() is some(last) and is_divided(last, open))
    none => not (entries.last() is some(last)
      and last.runs_on()
      and last.ending is not :awaiting(_) | :lost(_))
  }
}

pub spec fn adds_none_awaiting(before: [Entry], after: [Entry]) -> Bool {
  every entry in after { entry.ending is not :awaiting(_) or before.has(entry) }
}

// Its parts have an arrow on both sides of each join, and it isn't taken to begin at an arrow.
pub spec fn Entry.follows_arrows(self) -> Bool {
  @parts.size > 0
    and (every at in 1..@parts.size { @parts[at - 1].line.runs_on and @parts[at].line.continues })
    and (@beginning is :found) == not @continues()
}

// Nor is it taken to end at one.
pub spec fn Entry.is_closed(self) -> Bool {
  @follows_arrows() and (@ending is :found) == not @runs_on()
}

pub spec fn Carry.keeps_to_arrows(self, entries: [Entry]) -> Bool {
  (every entry in entries { entry.is_closed() })
    and if @unfinished is some(open) {
      open.follows_arrows() and open.runs_on() and open.ending is :found
    }
}

spec fn is_whole(text: Str) -> Bool {
  (not text.ends_with("=") and not text.ends_with("-"))
    or every byte in text.bytes { byte is '0'..='9' | '?' | '-' }
}

// Where the first cell that an entry fills is written whole, that's its day, month or year. This
// goes by the entry's own parts alone, so it's a check on the rules for dates in src/rules.stet.
pub spec fn Entry.has_first_dates(self) -> Bool {
  @beginning is :awaiting(_) or every column in 0..date_column_count {
    match first_cell(@parts, column) {
      :empty => @values[column] is :empty
      :written(text) => not is_whole(text) or @values[column] == :known(text)
      :ditto => true
    }
  }
}

spec fn first_cell(parts: [Part], column: Int) -> Cell {
  require 0 <= column < column_count

  last = parts.last() else return :empty
  earlier = first_cell(parts[..parts.size - 1], column)
  if earlier is :empty { last.line.cells[column] } else { earlier }
}

pub spec fn Carry.keeps_first_dates(self, entries: [Entry]) -> Bool {
  (every entry in entries { entry.has_first_dates() })
    and if @unfinished is some(open) { open.has_first_dates() }
}

// This is what the rules carry to the line after `history`.
pub spec fn Carry.follows(self, history: History) -> Bool {
  (every column in 0..column_count { reading(@above[column]) == history.above(column) })
    and match history {
      :nothing => @missing is none and @lost is none and @unfinished is none
      :gap(_, _, last) => @missing == last and @lost is none and @unfinished is none
      :loss(_, page) => @missing is none and @lost == page and @unfinished is none
      :entry(before, parts) => @missing is none and @lost is none and match @unfinished {
        some(open) =>
          open.runs_on() and open.ending is :found and before.is_followed_by(open, parts)
        none => not rules.runs_on(parts)
      }
    }
}

// The rules leave no choice in what's carried.
pub proof fn one_carry_follows(a: Carry, b: Carry, history: History) {
  require a.follows(history), b.follows(history)

  claim a == b
}

// And `entries` are those that have ended by then.
pub spec fn Carry.has_read(self, history: History, entries: [Entry]) -> Bool {
  @follows(history)
    and if @unfinished is not none and history is :entry(before, _) {
      before.is_listed_by(entries, :unmatched)
    } else {
      history.is_listed_by(entries, :unmatched)
    }
}

// The rest are about one line. `before` and `after` are what's carried to it and from it, and
// `entry` is the one that it's in.

spec fn Carry.last_entry(self, entries: [Entry]) -> Entry? { @unfinished else entries.last() }

spec fn Carry.is_unknown(self, column: Int) -> Bool {
  require 0 <= column < column_count

  @above[column] is not :known(_)
    and not (@unfinished is some(entry) and entry.values[column] is :known(_))
}

// A line joins the entry before it exactly when there's an arrow on both sides.
spec fn joins_only_at_arrows(before: Carry, page: PageNumber, line: Line, entry: Entry) -> Bool {
  entry.parts
    == if line.continues and before.unfinished is some(start) {
      start.parts + [Part { page, line }]
    } else {
      [Part { page, line }]
    }
}

spec fn dittos_repeat_above(before: Carry, line: Line, entry: Entry) -> Bool {
  every column in 0..column_count {
    if not line.continues and line.cells[column] is :ditto {
      entry.values[column] == before.above[column]
    }
  }
}

// Only writing in a column makes it known.
spec fn only_writing_is_known(before: Carry, line: Line, entry: Entry, after: Carry) -> Bool {
  every column in 0..column_count {
    if before.is_unknown(column) and line.cells[column] is not :written(_) {
      after.is_unknown(column) and entry.values[column] is not :known(_)
    }
  }
}

// A later part doesn't change a whole day, month or year, even one that a ditto mark gave.
spec fn whole_dates_stay(before: Carry, line: Line, entry: Entry) -> Bool {
  every column in 0..date_column_count {
    if line.continues
        and before.unfinished is some(start)
        and start.values[column] is :known(own)
        and is_whole(own) {
      entry.values[column] == :known(own)
    }
  }
}

// What it writes there is for the ditto marks below, unless it finishes a broken value.
spec fn later_dates_go_below(before: Carry, line: Line, after: Carry) -> Bool {
  every column in 0..date_column_count {
    if line.continues
        and before.unfinished is some(start)
        and start.values[column] is :known(own)
        and is_whole(own)
        and before.above[column] is :known(last) {
      match line.cells[column] {
        :written(text) => not is_whole(last) or after.above[column] == :known(text)
        :empty | :ditto => after.above[column] == :known(last)
      }
    }
  }
}

// The next three are steps toward read_line's claims on a History, one for each thing that it
// makes.
spec fn entry_follows(before: Carry, part: Part, entry: Entry) -> Bool {
  every history: History {
    if before.follows(history) {
      history.with_part(part) is :entry(earlier, parts)
        and earlier.is_followed_by(entry, parts)
        and entry.ending is :found
        and rules.runs_on(parts) == part.line.runs_on
    }
  }
}

spec fn above_follows(before: Carry, part: Part, after: Carry) -> Bool {
  every history: History {
    if before.follows(history) {
      every column in 0..column_count {
        reading(after.above[column]) == history.with_part(part).above(column)
      }
    }
  }
}

// `had_ended` are the entries that had ended before the line, and `ended` all those before `entry`.
spec fn entries_follow(
  before: Carry,
  had_ended: [Entry],
  part: Part,
  ended: [Entry],
  entry: Entry,
) -> Bool {
  every history: History {
    if before.has_read(history, had_ended) {
      history.with_part(part) is :entry(earlier, _)
        and earlier.is_listed_by(ended, :unmatched)
        and (part.line.runs_on or history.with_part(part).is_listed_by(ended + [entry], :unmatched))
    }
  }
}
