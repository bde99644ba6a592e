// A join records what crosses the break between two finished pages. It's known by the number of
// the page on its left.
import json { Json }
import ./carry { Carry, Entry, PageNumber }
import ./transcription { Line }

pub data FinishedPage { number: PageNumber, revision: Int, lines: List<Line> }

// Raise this whenever the same pages would carry something else, so older joins aren't trusted.
const current_rules = 2

pub data Join { left_revision: Int, right_revision: Int, carried: Carry, rules: Int = 1 }
pub Join is Json { is_saved = true }

pub fn Join.has_current_rules(self) -> Bool { @rules == current_rules }

// Returns whether `saved` says the same as this join, whichever rules it was made by.
pub fn Join.agrees_with(self, saved: Join?) -> Bool {
  saved is some(other) and other == Join { ..self, rules: other.rules }
}

// Returns the join that's due between two pages. `arriving` is what was carried to the left one.
pub fn between(arriving: Carry, left: FinishedPage, right: FinishedPage) -> Join {
  carried = across(arriving, left)
  Join {
    left_revision: left.revision,
    right_revision: right.revision,
    carried,
    rules: current_rules,
  }
}

// Returns what's carried from a page, given what was carried to it.
pub fn across(arriving: Carry, page: FinishedPage) -> Carry {
  var carried = copy arriving, ended = List<Entry>()
  carried.read_page(page.number, page.lines, edit ended)
  carried
}

// Returns the entry that this join completes, or a part that it finds no partner for.
pub fn Join.entries_at_break(self, right: FinishedPage) -> List<Entry> {
  var carry = copy @carried, ended = List<Entry>()
  carry.read_page(right.number, right.lines, edit ended)
  ended.filter(entry => entry.parts[0].page < right.number or entry.beginning is :unmatched)
}

// Returns whether `pages[at]` exists, and comes directly after another finished page.
pub fn follows_on(pages: [FinishedPage], at: Int) -> Bool {
  0 < at < pages.size and pages[at - 1].number == pages[at].number - 1
}

// Returns the breaks with both sides finished whose join is missing or out of date, in order.
pub fn open_joins(pages: [FinishedPage], saved: Map<PageNumber, Join>) -> List<PageNumber> {
  var open = List<PageNumber>(), carry = Carry.fresh(1)
  for at, right in pages {
    if not follows_on(pages, at) {
      carry = Carry.fresh(right.number)
      continue
    }

    left = pages[at - 1]
    due = between(carry, left, right)
    if not due.agrees_with(saved.get(left.number)) { open.push(left.number) }
    carry = due.carried
  }

  open
}
