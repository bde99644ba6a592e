// The inductions behind the promises about losses.
part of promises

// Nothing has been read, though some pages may be missing.
spec fn is_unread(book: History) -> Bool { book is :nothing | :gap(:nothing, _, _) }

// The first thing that was read is a loss on this page.
spec fn opens_with_loss(book: History, page: PageNumber) -> Bool {
  match book {
    :nothing => false
    :loss(before, on) => if is_unread(before) { on == page } else { opens_with_loss(before, page) }
    :gap(before, _, _) | :entry(before, _) => opens_with_loss(before, page)
  }
}

// Returns `later` with `earlier` before its opening loss.
spec fn spliced(earlier: History, later: History) -> History {
  match later {
    :nothing => :nothing
    :gap(before, first, last) => :gap(spliced(earlier, before), first, last)
    :loss(before, page) =>
      :loss(if is_unread(before) { earlier } else { spliced(earlier, before) }, page)
    :entry(before, parts) => :entry(spliced(earlier, before), parts)
  }
}

proof fn items_add_up(book: History, page: PageNumber, a: [Item], b: [Item]) {
  claim book.with_items(page, a + b) == book.with_items(page, a).with_items(page, b)

  if b.size > 0 { items_add_up(book, page, a, b[..b.size - 1]) }
}

proof fn spliced_items(
  earlier: History,
  later: History,
  torn: PageNumber,
  page: PageNumber,
  items: [Item],
) {
  require opens_with_loss(later, torn)

  claim opens_with_loss(later.with_items(page, items), torn)
  claim spliced(earlier, later).with_items(page, items)
    == spliced(earlier, later.with_items(page, items))

  if items.size > 0 {
    spliced_items(earlier, later, torn, page, items[..items.size - 1])
  }
}

// The two books have the same pages after these.
proof fn spliced_history(
  earlier: History,
  whole: [FinishedPage],
  later: [FinishedPage],
  rest: [FinishedPage],
  torn: PageNumber,
) {
  require last_number(whole) == last_number(later)
  require opens_with_loss(history(later), torn), history(whole) == spliced(earlier, history(later))

  claim last_number(whole + rest) == last_number(later + rest)
  claim opens_with_loss(history(later + rest), torn)
  claim history(whole + rest) == spliced(earlier, history(later + rest))

  if rest.last() is some(last) {
    others = rest[..rest.size - 1]
    spliced_history(earlier, whole, later, others, torn)
    arriving = history(later + others).with_gap(last_number(later + others), last.number)
    spliced_items(earlier, arriving, torn, last.number, last.items)
  }
}

proof fn spliced_above(earlier: History, later: History, column: Int) {
  claim spliced(earlier, later).above(column) == later.above(column)

  if later is :entry(before, _) { spliced_above(earlier, before, column) }
}

proof fn spliced_index(
  earlier: History,
  a: [Entry],
  torn: PageNumber,
  later: History,
  b: [Entry],
  cut: Edge,
) {
  require opens_with_loss(later, torn)
  require earlier.is_listed_by(a, :lost(torn)), later.is_listed_by(b, cut)

  claim spliced(earlier, later).is_listed_by(a + b, cut)

  match later {
    :nothing => {}
    :gap(before, first, _) => spliced_index(earlier, a, torn, before, b, :awaiting(first))
    :loss(before, page) => if not is_unread(before) {
      spliced_index(earlier, a, torn, before, b, :lost(page))
    }
    :entry(before, _) => {
      spliced_index(earlier, a, torn, before, b[..b.size - 1], :unmatched)
      prove every column in 0..column_count {
        spliced(earlier, before).above(column) == before.above(column)
      } by {
        spliced_above(earlier, before, column)
      }
    }
  }
}

proof fn halves_add_up(
  pages: [FinishedPage],
  at: Int,
  loss_at: Int,
  earlier: [FinishedPage],
  later: [FinishedPage],
  a: [Entry],
  b: [Entry],
  whole: [Entry],
  page_count: PageNumber,
) {
  require is_cut_at_loss(pages, at, loss_at, earlier, later)
  require is_index_of(a, earlier, page_count), is_index_of(b, later, page_count)
  require is_index_of(whole, pages, page_count)

  claim whole == a + b

  (torn, items) = (pages[at].number, pages[at].items)
  (above, below) = (items[..loss_at], items[loss_at + 1..])
  arriving = history(pages[..at]).with_gap(last_number(pages[..at]), torn)
  up_to_loss = arriving.with_items(torn, above)
  prove up_to_loss.is_listed_by(a, :lost(torn))

  unread = History.nothing.with_gap(0, torn)
  prove history(later[..1]) == History.loss(unread, torn).with_items(torn, below) by {
    items_add_up(unread, torn, [Item.loss], below)
  }

  prove history(pages[..at + 1]) == History.loss(up_to_loss, torn).with_items(torn, below) by {
    items_add_up(arriving, torn, items[..loss_at + 1], below)
  }

  spliced_items(up_to_loss, :loss(unread, torn), torn, torn, below)
  spliced_history(up_to_loss, pages[..at + 1], later[..1], pages[at + 1..], torn)

  cut = last_cut(pages, page_count)
  spliced_index(up_to_loss, a, torn, history(later), b, cut)
  one_index(whole, a + b, history(pages), cut)
}

spec fn has_loss_on(book: History, page: Int) -> Bool {
  match book {
    :nothing => false
    :loss(before, on) => on == page or has_loss_on(before, page)
    :gap(before, _, _) | :entry(before, _) => has_loss_on(before, page)
  }
}

proof fn items_add_no_loss(book: History, page: PageNumber, items: [Item], whole_page: Int) {
  require not has_loss_on(book, whole_page), page != whole_page or not items.has(:loss)

  claim not has_loss_on(book.with_items(page, items), whole_page)

  if items.size > 0 {
    items_add_no_loss(book, page, items[..items.size - 1], whole_page)
  }
}

proof fn history_has_no_loss(pages: [FinishedPage], whole_page: Int) {
  require every page in pages { page.number != whole_page or not page.items.has(:loss) }

  claim not has_loss_on(history(pages), whole_page)

  if pages.last() is some(last) {
    earlier = pages[..pages.size - 1]
    history_has_no_loss(earlier, whole_page)
    arriving = history(earlier).with_gap(last_number(earlier), last.number)
    items_add_no_loss(arriving, last.number, last.items, whole_page)
  }
}

proof fn given_is_not_lost(parts: [Part], column: Int, beginning: Edge, above: Reading, page: Int) {
  require above != :lost(page)

  claim given(parts, column, beginning, above).own() != :lost(page)
  claim given(parts, column, beginning, above).below() != :lost(page)

  if parts.size > 0 {
    given_is_not_lost(parts[..parts.size - 1], column, beginning, above, page)
  }
}

proof fn above_is_not_lost(book: History, column: Int, page: Int) {
  require not has_loss_on(book, page)

  claim book.above(column) != :lost(page)
  claim if book is :entry(before, parts) { before.given(parts, column).own() != :lost(page) }

  if book is :entry(before, parts) {
    above_is_not_lost(before, column, page)
    given_is_not_lost(parts, column, before.beginning(parts), before.above(column), page)
  }
}

proof fn none_names_loss(book: History, found: [Entry], cut: Edge, column: Int, page: PageNumber) {
  require book.is_listed_by(found, cut), 0 <= column < column_count
  require not has_loss_on(book, page), cut != :lost(page)

  claim every entry in found { not names_loss(entry, column, page) }

  match book {
    :nothing => {}
    :gap(before, first, _) => none_names_loss(before, found, :awaiting(first), column, page)
    :loss(before, on) => none_names_loss(before, found, :lost(on), column, page)
    :entry(before, _) => {
      none_names_loss(before, found[..found.size - 1], :unmatched, column, page)
      above_is_not_lost(book, column, page)
    }
  }
}
