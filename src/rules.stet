// What the index has to be, as definitions for the claims. Where the program carries values
// forward, these look backward from each entry, as a reader would. They call none of its code.
import ./carry { Edge, Entry, PageNumber, Part, Value }
import ./join { FinishedPage }
import ./transcription { Cell, Item, column_count, date_column_count }

// A book as far as it has been read, from its last entry backward.
pub spec type History =
  | nothing
  | gap(before: History, first: PageNumber, last: PageNumber)  // These pages are missing.
  | loss(before: History, page: PageNumber)
  | entry(before: History, parts: [Part])

// A Value whose text may be of any length.
pub spec type Reading = empty | known([u8]) | awaiting(Int) | nothing_above | lost(Int)

pub spec fn reading(value: Value) -> Reading {
  match value {
    :empty => :empty
    :known(text) => :known(text.bytes)
    :awaiting(page) => :awaiting(page)
    :nothing_above => :nothing_above
    :lost(page) => :lost(page)
  }
}

// Only the pages' numbers, lines and losses come into this.
pub spec fn history(pages: [FinishedPage]) -> History {
  last = pages.last() else return :nothing
  earlier = pages[..pages.size - 1]
  history(earlier).with_gap(last_number(earlier), last.number).with_items(last.number, last.items)
}

pub spec fn last_number(pages: [FinishedPage]) -> Int { pages.last()?.number else 0 }

pub spec fn History.with_gap(self, previous: Int, next: PageNumber) -> History {
  if 0 <= previous < next - 1 { :gap(self, previous + 1, next - 1) } else { self }
}

pub spec fn History.with_items(self, page: PageNumber, items: [Item]) -> History {
  item = items.last() else return self
  before = @with_items(page, items[..items.size - 1])
  match item {
    :line(line) => before.with_part(Part { page, line })
    :loss => :loss(before, page)
  }
}

pub spec fn History.with_part(self, part: Part) -> History {
  if part.line.continues and self is :entry(before, parts) and runs_on(parts) {
    :entry(before, parts + [part])
  } else {
    :entry(self, [part])
  }
}

pub spec fn continues(parts: [Part]) -> Bool { parts.first() is some(part) and part.line.continues }
pub spec fn runs_on(parts: [Part]) -> Bool { parts.last() is some(part) and part.line.runs_on }

// `entries` are exactly the book's. If the last one runs on, its ending is `cut`.
pub spec fn History.is_listed_by(self, entries: [Entry], cut: Edge) -> Bool {
  match self {
    :nothing => entries.is_empty()
    :gap(before, first, _) => before.is_listed_by(entries, :awaiting(first))
    :loss(before, page) => before.is_listed_by(entries, :lost(page))
    :entry(before, parts) => entries.last() is some(last)
      and before.is_followed_by(last, parts)
      and last.ending == (if runs_on(parts) { cut } else { Edge.found })
      and before.is_listed_by(entries[..entries.size - 1], :unmatched)
  }
}

// `entry` has these parts, and the beginning and the values that they get at this point.
pub spec fn History.is_followed_by(self, entry: Entry, parts: [Part]) -> Bool {
  entry.parts == parts
    and entry.beginning == @beginning(parts)
    and every column in 0..column_count {
      reading(entry.values[column]) == @given(parts, column).own()
    }
}

pub spec fn History.beginning(self, parts: [Part]) -> Edge {
  if not continues(parts) { return :found }
  match self {
    :gap(_, _, last) => :awaiting(last)
    :loss(_, page) => :lost(page)
    :nothing | :entry(_, _) => :unmatched
  }
}

// A ditto mark repeats the last value of the nearest entry with one, but stops at a gap or a loss.
pub spec fn History.above(self, column: Int) -> Reading {
  claim result is not :empty

  match self {
    :nothing => :nothing_above
    :gap(_, _, last) => :awaiting(last)
    :loss(_, page) => :lost(page)
    :entry(before, parts) =>
      given(parts, column, before.beginning(parts), before.above(column)).below()
  }
}

pub spec fn History.given(self, parts: [Part], column: Int) -> Given {
  given(parts, column, @beginning(parts), @above(column))
}

// The separate values that an entry's parts give in a column, and what's above that entry.
pub spec data Given { above: Reading, values: [Reading] }

pub spec fn Given.own(self) -> Reading { @values.first() else :empty }
pub spec fn Given.below(self) -> Reading { @values.last() else @above }

pub spec fn Given.is_held_in(self, own: Value, below: Value) -> Bool {
  reading(own) == @own() and reading(below) == @below()
}

pub spec fn given(parts: [Part], column: Int, beginning: Edge, above: Reading) -> Given {
  claim result.above == above and (above is :empty or result.is_possible(column))

  last = parts.last() else return Given {
    above,
    values: if beginning is :awaiting(page) { [Reading.awaiting(page)] } else { [] },
  }

  cell = last.line.cells.get(column) else Cell.empty
  given(parts[..parts.size - 1], column, beginning, above).with_cell(cell, column)
}

pub spec fn Given.with_cell(self, cell: Cell, column: Int) -> Given {
  values: [Reading] = match (@values.last(), cell) {
    (none, :ditto) => [@above]
    (none, :written(text)) => [Reading.known(text.bytes)]
    (some(:known(start)), :written(text)) =>
      @values[..@values.size - 1] + together(start, text.bytes, column)
    else => @values
  }

  Given { ..self, values }
}

// Only a date can have a second value, and only once its first is whole.
pub spec fn Given.is_possible(self, column: Int) -> Bool {
  @below() is not :empty
    and if @values.size > 1 {
      column < date_column_count
        and @own() is :known(own)
        and not is_broken(own)
        and @below() is :known(_)
    }
}

// Returns what two values make, when one comes after the other in an entry.
spec fn together(start: [u8], rest: [u8], column: Int) -> [Reading] {
  if column >= date_column_count {
    is_repeat = start == rest or start.ends_with([' '] + rest)
    [Reading.known(if is_repeat { start } else { joined(start, rest) })]
  } else if is_broken(start) {
    [Reading.known(joined(start, rest))]
  } else {
    [Reading.known(start), Reading.known(rest)]
  }
}

// Among digits and question marks, a hyphen stands for something that can't be read.
spec fn is_broken(date: [u8]) -> Bool {
  date.last() is some('=')
    or (date.last() is some('-') and any byte in date { byte is not '0'..='9' | '?' | '-' })
}

pub spec fn joined(start: [u8], rest: [u8]) -> [u8] {
  if rest.is_empty() { return start }
  match start.last() {
    none | some('-') => start + rest
    some('=') => start[..start.size - 1] + rest
    else => start + [' '] + rest
  }
}

pub spec fn is_index_of(entries: [Entry], pages: [FinishedPage], page_count: PageNumber) -> Bool {
  history(pages).is_listed_by(entries, last_cut(pages, page_count))
}

// The ending of an entry that runs on from the last finished page.
pub spec fn last_cut(pages: [FinishedPage], page_count: PageNumber) -> Edge {
  last = last_number(pages)
  if 0 <= last < page_count { :awaiting(last + 1) } else { :unmatched }
}
