// The inductions behind the promises about where a value comes from.
part of promises

spec fn is_past(book: History, missing: Int) -> Bool {
  if book is :entry(_, parts) { parts.last() is some(last) and last.page > missing }
}

// Looking back from after the missing page, there's a gap or a loss before any line from before it.
spec fn is_cut(book: History, missing: Int) -> Bool {
  match book {
    :nothing => true
    :gap(before, _, _) | :loss(before, _) => is_cut(before, missing)
    :entry(before, parts) => is_cut(before, missing)
      and if is_past(book, missing) {
        is_past(before, missing) and every part in parts { part.page > missing }
      }
  }
}

proof fn items_keep_cut(book: History, page: PageNumber, items: [Item], missing: Int) {
  require is_cut(book, missing), page <= missing or is_past(book, missing)

  claim is_cut(book.with_items(page, items), missing)
  claim page <= missing or is_past(book.with_items(page, items), missing)

  if items.size > 0 { items_keep_cut(book, page, items[..items.size - 1], missing) }
}

proof fn history_is_cut(pages: [FinishedPage], missing: Int) {
  require every page in pages { page.number != missing }

  claim is_cut(history(pages), missing)
  claim last_number(pages) < missing or is_past(history(pages), missing)

  if pages.last() is some(last) {
    earlier = pages[..pages.size - 1]
    history_is_cut(earlier, missing)
    items_keep_cut(
      history(earlier).with_gap(last_number(earlier), last.number),
      last.number,
      last.items,
      missing,
    )
  }
}

spec fn is_sourced(value: Reading, read: [Part], missing: Int, column: Int) -> Bool {
  if value is :known(text) { has_source(read, missing, column, text) }
}

proof fn given_has_source(
  read: [Part],
  parts: [Part],
  beginning: Edge,
  above: Reading,
  column: Int,
  missing: Int,
) {
  require is_sourced(above, read, missing, column)
  require every part in parts { part.page > missing and read.has(part) }

  claim is_sourced(given(parts, column, beginning, above).own(), read, missing, column)
  claim is_sourced(given(parts, column, beginning, above).below(), read, missing, column)

  if parts.last() is some(last) {
    given_has_source(read, parts[..parts.size - 1], beginning, above, column, missing)
  }
}

proof fn last_has_source(book: History, found: [Entry], cut: Edge, column: Int, missing: Int) {
  require book.is_listed_by(found, cut), is_cut(book, missing), is_past(book, missing)

  claim is_sourced(book.above(column), parts_of(found), missing, column)
  claim if book is :entry(before, parts) {
    is_sourced(before.given(parts, column).own(), parts_of(found), missing, column)
  }

  if book is :entry(before, parts) {
    earlier = found[..found.size - 1]
    last_has_source(before, earlier, :unmatched, column, missing)
    given_has_source(
      parts_of(found),
      parts,
      before.beginning(parts),
      before.above(column),
      column,
      missing,
    )
  }
}

proof fn entry_has_source(
  book: History,
  found: [Entry],
  cut: Edge,
  at: Int,
  column: Int,
  missing: Int,
) {
  require book.is_listed_by(found, cut), is_cut(book, missing), 0 <= column < column_count

  claim if found.get(at) is some(entry)
      and entry.parts.last() is some(last)
      and last.page > missing
      and entry.values[column] is :known(text) {
    has_source(parts_of(found[..at + 1]), missing, column, text.bytes)
  }

  match book {
    :nothing => {}
    :gap(before, first, _) => entry_has_source(before, found, :awaiting(first), at, column, missing)
    :loss(before, page) => entry_has_source(before, found, :lost(page), at, column, missing)
    :entry(before, _) => {
      entry_has_source(before, found[..found.size - 1], :unmatched, at, column, missing)
      if is_past(book, missing) { last_has_source(book, found, cut, column, missing) }
    }
  }
}

proof fn given_keeps_cells(parts: [Part], beginning: Edge, above: Reading, column: Int) {
  require above is not :empty, 0 <= column < column_count

  claim if given(parts, column, beginning, above).values.is_empty() {
    every part in parts { part.line.cells[column] is :empty }
  }

  if parts.size > 0 {
    given_keeps_cells(parts[..parts.size - 1], beginning, above, column)
  }
}

proof fn cells_are_kept(book: History, found: [Entry], cut: Edge, column: Int) {
  require book.is_listed_by(found, cut), 0 <= column < column_count

  claim every entry in found { keeps_cells(entry, column) }

  match book {
    :nothing => {}
    :gap(before, first, _) => cells_are_kept(before, found, :awaiting(first), column)
    :loss(before, page) => cells_are_kept(before, found, :lost(page), column)
    :entry(before, parts) => {
      cells_are_kept(before, found[..found.size - 1], :unmatched, column)
      given_keeps_cells(parts, before.beginning(parts), before.above(column), column)
    }
  }
}
