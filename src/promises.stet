// What must never happen to the index, said without the rules of how it's made.
part lemmas/same_index

import ./carry { Edge, Entry, PageNumber }
import ./index { entries }
import ./join { FinishedPage }
import ./rules { History, history, is_index_of, last_cut, last_number }
import ./transcription { Line, column_count }

spec fn is_book(pages: [FinishedPage], page_count: PageNumber) -> Bool {
  (every at in 0..pages.size { pages[at].number <= page_count })
    and every at in 1..pages.size { pages[at - 1].number < pages[at].number }
}

// However the pages got their latest lines, and after however many corrections, it's one index.
pub proof fn only_latest_lines_matter(
  a: [FinishedPage],
  b: [FinishedPage],
  page_count: PageNumber,
) {
  require is_book(a, page_count), is_book(b, page_count), a.size == b.size
  require every at in 0..a.size { a[at].number == b[at].number and a[at].lines == b[at].lines }

  claim entries(a, page_count) == entries(b, page_count)

  same_history(a, b)
  one_index(entries(a, page_count), entries(b, page_count), history(a), last_cut(a, page_count))
}

// Nothing crosses a missing page. Each side is listed as if the other had never been submitted.
pub proof fn nothing_crosses_a_gap(pages: [FinishedPage], at: Int, page_count: PageNumber) {
  require is_book(pages, page_count)
  require 0 < at < pages.size and pages[at - 1].number + 1 < pages[at].number

  claim entries(pages, page_count)
    == entries(pages[..at], page_count) + entries(pages[at..], page_count)

  prove pages == pages[..at] + pages[at..]

  sides_add_up(
    pages[..at],
    pages[at..],
    entries(pages[..at], page_count),
    entries(pages[at..], page_count),
    entries(pages, page_count),
    page_count,
  )
}
