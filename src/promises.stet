// What must never happen to the index, said without the rules of how it's made.
part lemmas/losses, lemmas/same_index, lemmas/sources

import ./carry { Edge, Entry, PageNumber, Part, parts_of }
import ./index { entries }
import ./join { FinishedPage }
import ./rules { History, Reading, given, history, is_index_of, last_cut, last_number }
import ./transcription { Item, column_count, date_column_count }

spec fn is_book(pages: [FinishedPage], page_count: PageNumber) -> Bool {
  (every at in 0..pages.size { pages[at].number <= page_count })
    and every at in 1..pages.size { pages[at - 1].number < pages[at].number }
}

// However the pages got their latest lines, and after however many corrections, it's one index.
pub proof fn only_latest_lines_matter(
  a: [FinishedPage],
  b: [FinishedPage],
  page_count: PageNumber,
) {
  require is_book(a, page_count), is_book(b, page_count), a.size == b.size
  require every at in 0..a.size { a[at].number == b[at].number and a[at].items == b[at].items }

  claim entries(a, page_count) == entries(b, page_count)

  one_index(entries(a, page_count), entries(b, page_count), history(a), last_cut(a, page_count))
}

// Nothing crosses a missing page. Each side is listed as if the other had never been submitted.
pub proof fn nothing_crosses_a_gap(pages: [FinishedPage], at: Int, page_count: PageNumber) {
  require is_book(pages, page_count)
  require 0 < at < pages.size and pages[at - 1].number + 1 < pages[at].number

  claim entries(pages, page_count)
    == entries(pages[..at], page_count) + entries(pages[at..], page_count)

  sides_add_up(
    pages[..at],
    pages[at..],
    entries(pages[..at], page_count),
    entries(pages[at..], page_count),
    entries(pages, page_count),
    page_count,
  )
}

// Item `loss_at` of `pages[at]` is a loss. `earlier` is the book as far as that, and `later` is the
// book from there on. Both have the loss.
spec fn is_cut_at_loss(
  pages: [FinishedPage],
  at: Int,
  loss_at: Int,
  earlier: [FinishedPage],
  later: [FinishedPage],
) -> Bool {
  pages.get(at) is some(torn)
    and torn.items.get(loss_at) is some(:loss)
    and earlier == pages[..at] + [FinishedPage { ..torn, items: torn.items[..loss_at + 1] }]
    and later == [FinishedPage { ..torn, items: torn.items[loss_at..] }] + pages[at + 1..]
}

// Nothing crosses a loss. Each side is listed as if the other had never been typed.
pub proof fn nothing_crosses_a_loss(
  pages: [FinishedPage],
  at: Int,
  loss_at: Int,
  earlier: [FinishedPage],
  later: [FinishedPage],
  page_count: PageNumber,
) {
  require is_book(pages, page_count), is_cut_at_loss(pages, at, loss_at, earlier, later)

  claim entries(pages, page_count) == entries(earlier, page_count) + entries(later, page_count)

  halves_add_up(
    pages,
    at,
    loss_at,
    earlier,
    later,
    entries(earlier, page_count),
    entries(later, page_count),
    entries(pages, page_count),
    page_count,
  )
}

// Nothing is given up as lost on a page that has no loss, such as one that's only missing.
pub proof fn only_marked_pages_have_losses(
  pages: [FinishedPage],
  page_count: PageNumber,
  column: Int,
  whole_page: PageNumber,
) {
  require is_book(pages, page_count), 0 <= column < column_count
  require every page in pages { page.number != whole_page or not page.items.has(:loss) }

  claim every entry in entries(pages, page_count) { not names_loss(entry, column, whole_page) }

  history_has_no_loss(pages, whole_page)
  none_names_loss(
    history(pages),
    entries(pages, page_count),
    last_cut(pages, page_count),
    column,
    whole_page,
  )
}

spec fn names_loss(entry: Entry, column: Int, page: PageNumber) -> Bool {
  entry.beginning == :lost(page)
    or entry.ending == :lost(page)
    or entry.values.get(column) == some(:lost(page))
}

// A line after page `missing` writes in this column. If that's a date, `text` is all that it
// writes, unless it's marked as broken, and then `text` begins with it.
spec fn has_source(parts: [Part], missing: Int, column: Int, text: [u8]) -> Bool {
  any part in parts { part.page > missing and is_source(part, column, text) }
}

spec fn is_source(part: Part, column: Int, text: [u8]) -> Bool {
  part.line.cells.get(column) is some(:written(cell))
    and (column >= date_column_count
      or text == cell.bytes
      or (cell.bytes.last() is some('=' | '-')
        and not (every byte in cell.bytes { byte is '0'..='9' | '?' | '-' })
        and text.size >= cell.size
        and text.starts_with(cell.bytes[..cell.size - 1])))
}

// Every value was written in its entry or above it, and since the last missing page. No date is two
// values run together, unless the first was broken. `missing` is any missing page before it, or 0.
pub proof fn values_have_a_source(
  pages: [FinishedPage],
  page_count: PageNumber,
  at: Int,
  column: Int,
  missing: Int,
) {
  require is_book(pages, page_count), 0 <= column < column_count
  require missing >= 0, every page in pages { page.number != missing }

  claim if entries(pages, page_count) returns found
      and found.get(at) is some(entry)
      and entry.parts.last() is some(last)
      and last.page > missing
      and entry.values[column] is :known(text) {
    has_source(parts_of(found[..at + 1]), missing, column, text.bytes)
  }

  history_is_cut(pages, missing)
  entry_has_source(
    history(pages),
    entries(pages, page_count),
    last_cut(pages, page_count),
    at,
    column,
    missing,
  )
}

// A ditto mark that can't be filled in is never passed off as an empty cell.
pub proof fn no_cell_is_dropped(pages: [FinishedPage], page_count: PageNumber, column: Int) {
  require is_book(pages, page_count), 0 <= column < column_count

  claim every entry in entries(pages, page_count) { keeps_cells(entry, column) }

  cells_are_kept(history(pages), entries(pages, page_count), last_cut(pages, page_count), column)
}

spec fn keeps_cells(entry: Entry, column: Int) -> Bool {
  if entry.values.get(column) is some(:empty) {
    every part in entry.parts { part.line.cells.get(column) is some(:empty) }
  }
}
