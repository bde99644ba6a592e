// Finds the stretches of a book that are lost, and what's on each side of them.
import ./carry { Entry, PageNumber }
import ./join { FinishedPage }

// Whatever is nearest to a stretch on one side. An entry is given by its position in the book.
pub type Side = entry(Int) | awaiting(PageNumber) | book_start | book_end

// Losses with no entry or missing page between them. `first` and `last` are their pages.
pub data Stretch { first: PageNumber, last: PageNumber, before: Side, after: Side }

// A stretch that's still growing, since nothing has been found after it yet.
data OpenStretch { first: PageNumber, last: PageNumber, before: Side }

spec fn has_no_loss(pages: [FinishedPage]) -> Bool {
  every page in pages { not page.items.has(:loss) }
}

// Returns them in book order. `entries` are those that were made from these pages.
pub fn stretches(pages: [FinishedPage], entries: [Entry], page_count: PageNumber) -> List<Stretch> {
  // A searcher is only told that there are no losses if no page has one.
  claim result.is_empty() == has_no_loss(pages)

  var entry_of_line = List<Int>()
  for at, entry in entries { entry_of_line.grow_by(entry.parts.size, at) }

  var found = List<Stretch>(), open: OpenStretch? = none
  var passed = Side.book_start, lines_read = 0, previous_page = 0
  for at, page in pages {
    if previous_page < page.number - 1 {
      end_stretch(edit open, edit found, :awaiting(previous_page + 1))
      passed = :awaiting(page.number - 1)
    }

    for position, item in page.items {
      invariant (found.is_empty() and open is none)
        == (has_no_loss(pages[..at]) and not page.items[..position].has(:loss))

      match item {
        :loss => add_loss(edit open, page.number, passed)
        :line(_) => {
          passed = :entry(entry_of_line[lines_read])
          lines_read += 1
          end_stretch(edit open, edit found, passed)
        }
      }
    }

    previous_page = page.number
  }

  rest: Side = if previous_page < page_count { :awaiting(previous_page + 1) } else { :book_end }
  end_stretch(edit open, edit found, rest)
  found
}

fn add_loss(edit open: OpenStretch?, page: PageNumber, before: Side) {
  if edit open is some(stretch) {
    stretch.last = page
  } else {
    open = OpenStretch { first: page, last: page, before }
  }
}

fn end_stretch(edit open: OpenStretch?, edit found: List<Stretch>, after: Side) {
  OpenStretch { first, last, before } = open.take() else return
  found.push(Stretch { first, last, before, after })
}
