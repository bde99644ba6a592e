// A join records what crosses the break between two finished pages. It's known by the number of
// the page on its left.
import json { Json }
import ./carry { Carry, Entry, PageNumber, one_carry_follows }
import ./rules { History, history }
import ./transcription { Item }

pub data FinishedPage { number: PageNumber, revision: Int, items: List<Item> }

// Raise this whenever the same pages would carry something else, so older joins aren't trusted.
const current_rules = 4

pub data Join { left_revision: Int, right_revision: Int, carried: Carry, rules: Int = 1 }
pub Join is Json { is_saved = true }

pub fn Join.has_current_rules(self) -> Bool { @rules == current_rules }

// Returns whether `saved` says the same as this join, whichever rules it was made by.
pub fn Join.agrees_with(self, saved: Join?) -> Bool {
  saved is some(other) and other == Join { ..self, rules: other.rules }
}

// Returns the join that's due between two pages. `arriving` is what was carried to the left one.
pub fn between(arriving: Carry, left: FinishedPage, right: FinishedPage) -> Join {
  claim result.left_revision == left.revision and result.right_revision == right.revision
  claim result.has_current_rules()
  claim every before: History {
    if arriving.follows(before) {
      result.carried.follows(before.with_items(left.number, left.items))
    }
  }

  carried = across(arriving, left)
  Join {
    left_revision: left.revision,
    right_revision: right.revision,
    carried,
    rules: current_rules,
  }
}

// Returns what's carried from a page, given what was carried to it.
pub fn across(arriving: Carry, page: FinishedPage) -> Carry {
  var carried = copy arriving, ended = List<Entry>()
  carried.read_page(page.number, page.items, edit ended)
  carried
}

// Returns the entry that this join completes, or a part that it finds no partner for, as when its
// arrow meets a loss across the break.
pub fn Join.entries_at_break(self, right: FinishedPage) -> List<Entry> {
  var carry = copy @carried, ended = List<Entry>()
  carry.read_page(right.number, right.items, edit ended)
  ended.filter(
    entry => entry.parts[0].page < right.number
      or entry.beginning is :unmatched
      or (entry.beginning is :lost(page) and page < right.number)
  )
}

// Returns whether `pages[at]` exists, and comes directly after another finished page.
pub fn follows_on(pages: [FinishedPage], at: Int) -> Bool {
  0 < at < pages.size and pages[at - 1].number == pages[at].number - 1
}

// Both sides of the break before `pages[at]` are finished, and no join is saved for it that's for
// their revisions and carries what the rules do.
spec fn is_open(pages: [FinishedPage], at: Int, saved: Map<PageNumber, Join>) -> Bool {
  0 < at < pages.size
    and pages[at - 1].number + 1 == pages[at].number
    and not (saved.get(pages[at - 1].number) is some(join)
      and join.left_revision == pages[at - 1].revision
      and join.right_revision == pages[at].revision
      and join.carried.follows(history(pages[..at])))
}

spec fn open_breaks(pages: [FinishedPage], count: Int, saved: Map<PageNumber, Join>) -> [Int] {
  range_list(0, count)
    .filter(at => is_open(pages, at, saved))
    .map(at => pages.get(at - 1)?.number else 0)
}

// Returns the breaks with both sides finished whose join is missing or out of date, in order.
pub fn open_joins(pages: [FinishedPage], saved: Map<PageNumber, Join>) -> List<PageNumber> {
  require every at in 1..pages.size { pages[at - 1].number < pages[at].number }

  claim result.map(left => Int(left)) == open_breaks(pages, pages.size, saved)

  var open = List<PageNumber>(), carry = Carry.fresh(1)
  for at, right in pages {
    invariant open.map(left => Int(left)) == open_breaks(pages, at, saved)
    invariant if at > 0 {
      carry.follows(
        history(pages[..at - 1]).with_gap(rules.last_number(pages[..at - 1]), pages[at - 1].number)
      )
    }

    if not follows_on(pages, at) {
      carry = Carry.fresh(right.number)
      continue
    }

    left = pages[at - 1]
    due = between(carry, left, right)
    prove due.carried.follows(history(pages[..at]))
    prove due.agrees_with(saved.get(left.number)) != is_open(pages, at, saved) by {
      if saved.get(left.number) is some(join) and join.carried.follows(history(pages[..at])) {
        one_carry_follows(join.carried, due.carried, history(pages[..at]))
      }
    }

    if not due.agrees_with(saved.get(left.number)) { open.push(left.number) }
    carry = due.carried
  }

  open
}
