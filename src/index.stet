// Puts the finished pages of a book together as a list of entries.
import ./carry { Carry, Entry, PageNumber }
import ./transcription { Line }

pub data FinishedPage { number: PageNumber, lines: List<Line> }

// `pages` are in book order, and the ones that haven't been submitted are left out.
pub fn entries(pages: [FinishedPage], page_count: PageNumber) -> List<Entry> {
  var found = List<Entry>(), carry = Carry.fresh(1)
  for at, page in pages {
    if not follows_on(pages, at) { carry = Carry.fresh(page.number) }
    carry.read_page(page.number, page.lines, edit found)

    if page.number == page_count {
      carry.cut_off(:unmatched, edit found)
    } else if not follows_on(pages, at + 1) {
      carry.cut_off(:awaiting(page.number + 1), edit found)
    }
  }

  found
}

// Returns whether `pages[at]` exists, and comes directly after another finished page.
fn follows_on(pages: [FinishedPage], at: Int) -> Bool {
  0 < at < pages.size and pages[at - 1].number == pages[at].number - 1
}
