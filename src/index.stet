// Puts the finished pages of a book and their joins together as a list of entries.
import ./carry { Carry, Entry, PageNumber }
import ./join { FinishedPage, Join, follows_on }

pub data OpenJoin { left: PageNumber }

// `pages` are in book order, and the ones that haven't been submitted are left out. Each join comes
// from a file that another process wrote, so it's checked against its pages before it's used.
pub fn entries(
  pages: [FinishedPage],
  joins: Map<PageNumber, Join>,
  page_count: PageNumber,
) -> List<Entry> {
  var found = List<Entry>(), carry = Carry.fresh(1)
  for at, page in pages {
    if not follows_on(pages, at) { carry = Carry.fresh(page.number) }
    carry.read_page(page.number, page.lines, edit found)

    if follows_on(pages, at + 1) {
      saved = joins.get(page.number) else fail OpenJoin { left: page.number }
      if saved.carried != carry { fail OpenJoin { left: page.number } }
    } else if page.number == page_count {
      carry.cut_off(:unmatched, edit found)
    } else {
      carry.cut_off(:awaiting(page.number + 1), edit found)
    }
  }

  found
}
