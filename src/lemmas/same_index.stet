// The inductions behind the promises that compare two indexes.
part of promises

proof fn one_index(a: [Entry], b: [Entry], book: History, cut: Edge) {
  require book.is_listed_by(a, cut), book.is_listed_by(b, cut)

  claim a == b

  match book {
    :nothing => {}
    :gap(before, first, _) => one_index(a, b, before, :awaiting(first))
    :loss(before, page) => one_index(a, b, before, :lost(page))
    :entry(before, _) => {
      one_index(a[..a.size - 1], b[..b.size - 1], before, :unmatched)
    }
  }
}

// Returns `later` with `earlier` before its opening gap, which then begins at `first_missing`.
spec fn grafted(earlier: History, first_missing: PageNumber, later: History) -> History {
  match later {
    :nothing => :nothing
    :gap(:nothing, _, last) => :gap(earlier, first_missing, last)
    :gap(before, first, last) => :gap(grafted(earlier, first_missing, before), first, last)
    :loss(before, page) => :loss(grafted(earlier, first_missing, before), page)
    :entry(before, parts) => :entry(grafted(earlier, first_missing, before), parts)
  }
}

spec fn opens_with_gap(book: History) -> Bool {
  match book {
    :nothing => false
    :gap(:nothing, _, _) => true
    :gap(before, _, _) | :loss(before, _) | :entry(before, _) => opens_with_gap(before)
  }
}

proof fn grafted_items(
  earlier: History,
  first_missing: PageNumber,
  later: History,
  page: PageNumber,
  items: [Item],
) {
  require opens_with_gap(later)

  claim opens_with_gap(later.with_items(page, items))
  claim grafted(earlier, first_missing, later).with_items(page, items)
    == grafted(earlier, first_missing, later.with_items(page, items))

  if items.size > 0 {
    grafted_items(earlier, first_missing, later, page, items[..items.size - 1])
  }
}

proof fn grafted_history(earlier: [FinishedPage], later: [FinishedPage]) {
  require earlier.size > 0 and later.size > 0 and last_number(earlier) + 1 < later[0].number

  claim opens_with_gap(history(later))
  claim history(earlier + later)
    == grafted(history(earlier), last_number(earlier) + 1, history(later))

  (rest, last) = (later[..later.size - 1], later[later.size - 1])
  if rest.size > 0 { grafted_history(earlier, rest) }
  grafted_items(
    history(earlier),
    last_number(earlier) + 1,
    history(rest).with_gap(last_number(rest), last.number),
    last.number,
    last.items,
  )
}

proof fn grafted_above(earlier: History, first_missing: PageNumber, later: History, column: Int) {
  claim grafted(earlier, first_missing, later).above(column) == later.above(column)

  if later is :entry(before, _) { grafted_above(earlier, first_missing, before, column) }
}

proof fn grafted_index(
  earlier: History,
  first_missing: PageNumber,
  a: [Entry],
  later: History,
  b: [Entry],
  cut: Edge,
) {
  require opens_with_gap(later)
  require earlier.is_listed_by(a, :awaiting(first_missing)), later.is_listed_by(b, cut)

  claim grafted(earlier, first_missing, later).is_listed_by(a + b, cut)

  match later {
    :nothing | :gap(:nothing, _, _) => {}
    :gap(before, first, _) => grafted_index(earlier, first_missing, a, before, b, :awaiting(first))
    :loss(before, page) => grafted_index(earlier, first_missing, a, before, b, :lost(page))
    :entry(before, _) => {
      grafted_index(earlier, first_missing, a, before, b[..b.size - 1], :unmatched)
      prove every column in 0..column_count {
        grafted(earlier, first_missing, before).above(column) == before.above(column)
      } by {
        grafted_above(earlier, first_missing, before, column)
      }
    }
  }
}

proof fn sides_add_up(
  earlier: [FinishedPage],
  later: [FinishedPage],
  a: [Entry],
  b: [Entry],
  whole: [Entry],
  page_count: PageNumber,
) {
  require earlier.size > 0
    and later.size > 0
    and last_number(earlier) + 1 < later[0].number <= page_count
  require is_index_of(a, earlier, page_count), is_index_of(b, later, page_count)
  require is_index_of(whole, earlier + later, page_count)

  claim whole == a + b

  cut = last_cut(later, page_count)
  grafted_history(earlier, later)
  grafted_index(history(earlier), last_number(earlier) + 1, a, history(later), b, cut)
  one_index(whole, a + b, history(earlier + later), cut)
}
