// Puts the finished pages of a book together as a list of entries.
import ./carry { Carry, Entry, PageNumber, Part, has_none_divided, parts_of, parts_on }
import ./join { FinishedPage, follows_on }
import ./rules { history, is_index_of, last_number }

// The entries are in book order, and so are both lists of pages.
pub data Index {
  entries: List<Entry>,
  finished_pages: List<PageNumber>,
  pages_with_losses: List<PageNumber>,
}

pub fn Index.new(pages: [FinishedPage], page_count: PageNumber) -> Index {
  Index {
    entries: entries(pages, page_count),
    finished_pages: pages.map(page => page.number),
    pages_with_losses: pages_with_losses(pages),
  }
}

spec fn all_parts(pages: [FinishedPage]) -> [Part] {
  pages.flat_map(page => parts_on(page.number, page.items))
}

spec fn awaits_only_missing(found: [Entry], pages: [FinishedPage], page_count: Int) -> Bool {
  every entry in found {
    if entry.ending is :awaiting(gap) {
      gap <= page_count and every page in pages { page.number != gap }
    }
  }
}

pub fn pages_with_losses(pages: [FinishedPage]) -> List<PageNumber> {
  pages.filter_map(page => if page.items.has(:loss) { some(page.number) } else { none })
}

// `pages` leaves out the ones that haven't been submitted. This reads them as the joins do, but
// takes nothing from a saved join, so neither a crash nor the order of work can affect it.
pub fn entries(pages: [FinishedPage], page_count: PageNumber) -> List<Entry> {
  require every at in 0..pages.size { pages[at].number <= page_count }
  require every at in 1..pages.size { pages[at - 1].number < pages[at].number }

  // Each entry has the parts, the values and the edges that the rules give it.
  claim is_index_of(result, pages, page_count)

  // Every line of every finished page is in exactly one entry, in order.
  claim parts_of(result) == all_parts(pages)

  // Parts whose arrows meet are one entry, unless there's a missing page or a loss between them.
  claim has_none_divided(result) and awaits_only_missing(result, pages, page_count)

  // Lines are never joined without an arrow on both sides, and an arrow with no partner is noted.
  claim every entry in result { entry.is_closed() }

  // No later part replaces or adds to a date that an entry began with.
  claim every entry in result { entry.has_first_dates() }

  // A page that follows a missing one is read with nothing from the pages before it.
  claim before Carry.read_page(arriving, number, _, _) {
    pages.any(page => page.number == number - 1) or arriving == Carry.fresh(number)
  }

  var found = List<Entry>(), carry = Carry.fresh(1)
  for at, page in pages {
    invariant carry.parts_read(found) == all_parts(pages[..at])
    invariant follows_on(pages, at) or carry.unfinished is none
    invariant has_none_divided(found) and (at == pages.size or carry.keeps_whole(found))
    invariant carry.keeps_first_dates(found) and carry.keeps_to_arrows(found)
    invariant if follows_on(pages, at) {
      carry.has_read(history(pages[..at]), found)
    } else {
      is_index_of(found, pages[..at], page_count)
    }

    if not follows_on(pages, at) { carry = Carry.fresh(page.number) }
    carry.read_page(page.number, page.items, edit found)

    if page.number == page_count {
      carry.cut_off(:unmatched, edit found)
    } else if not follows_on(pages, at + 1) {
      carry.cut_off(:awaiting(page.number + 1), edit found)
    }
  }

  found
}
