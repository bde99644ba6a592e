// A join records what crosses the break between two finished pages. It's known by the number of
// the page on its left.
import json { Json }
import ./carry { Carry, Entry, PageNumber }
import ./transcription { Line }

pub data FinishedPage { number: PageNumber, revision: Int, lines: List<Line> }

pub data Join { left_revision: Int, right_revision: Int, carried: Carry }
pub Join is Json { is_saved = true }

// Returns the join that's due between two pages. `arriving` is what was carried to the left one.
pub fn between(arriving: Carry, left: FinishedPage, right: FinishedPage) -> Join {
  var carried = copy arriving, ended = List<Entry>()
  carried.read_page(left.number, left.lines, edit ended)
  Join { left_revision: left.revision, right_revision: right.revision, carried }
}

// Returns the entry that this join completes, or a part that it finds no partner for.
pub fn Join.entries_at_break(self, right: FinishedPage) -> List<Entry> {
  var carry = copy @carried, ended = List<Entry>()
  carry.read_page(right.number, right.lines, edit ended)
  ended.filter(entry => entry.parts[0].page < right.number or entry.beginning is :unmatched)
}

// Returns whether `pages[at]` exists, and comes directly after another finished page.
pub fn follows_on(pages: [FinishedPage], at: Int) -> Bool {
  0 < at < pages.size and pages[at - 1].number == pages[at].number - 1
}

// Returns the breaks with both sides finished whose join is missing or out of date, in order.
pub fn open_joins(pages: [FinishedPage], saved: Map<PageNumber, Join>) -> List<PageNumber> {
  var open = List<PageNumber>(), carry = Carry.fresh(1)
  for at, right in pages {
    if not follows_on(pages, at) {
      carry = Carry.fresh(right.number)
      continue
    }

    left = pages[at - 1]
    due = between(carry, left, right)
    if saved.get(left.number) != due { open.push(left.number) }
    carry = due.carried
  }

  open
}
