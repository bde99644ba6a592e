// What each command does to a book that's open, and the lock that it does it under.
import io
import ./book { Book, Problem, join_file, page_file }
import ./carry { Entry, PageNumber }
import ./index { Index }
import ./losses { Stretch }
import ./page { Name, Page, Refusal }
import ./rules { is_index_of }
import ./stitching { JoinsLeftOpen, Stitch }
import ./transcription

// The book at one instant. `pages` has those that have ever been claimed, in order.
pub data Survey { pages: List<(PageNumber, Page)>, open_joins: List<PageNumber> }

// Returns who submitted the page's text, if it has one. That's read under the claim's own lock, so
// it's the text that a submission would replace.
pub fn hold(book: Book, number: PageNumber, name: Name) -> Name? {
  _shared = book.lock_shared()
  var author: Name? = none
  book.change_page(number, (edit page) => {
    page.hold(name)
    author = page.submission?.volunteer
  })

  author
}

data Taken {}

// Claims the first page that nobody holds or has submitted, and returns its number.
pub fn hold_next(book: Book, name: Name) -> PageNumber {
  _shared = book.lock_shared()
  for number in 1..=book.page_count {
    // The first look saves locking each page. Another volunteer may get in before the second.
    if not book.page(number).is_free() { continue }
    book.change_page(number, (edit page) => {
      if not page.is_free() { fail Taken {} }
      page.hold(name)
    }) catch Taken(_) {
      continue
    }

    return number
  }

  fail Problem.no_free_page
}

pub fn release(book: Book, number: PageNumber, name: Name, force: Bool) {
  _shared = book.lock_shared()
  book.change_page(number, (edit page) => page.release(name, force))
}

// The page is saved before its neighbors are looked at. So of two that finish together, at least
// one sees the other, and the join's lock lets only one of them make it.
pub fn submit(book: Book, number: PageNumber, name: Name, source: Str) -> List<Stitch> {
  // Nobody is told that a page is saved until its file has been synced.
  claim if succeeds or fails JoinsLeftOpen(_) {
    any io.Folder.save(_, file, _, _, durable) returned _ { file == page_file(number) and durable }
  }

  _ = transcription.parse_new(source)
  _shared = book.lock_shared()
  book.change_page(number, (edit page) => {
    if not page.can_be_revised() { fail book.page_damage(number, "its revision is too high") }

    page.submit(name, source)
  })

  stitching.update_after_change(book, number)
}

// This has the book to itself, so nobody who has read the page can save a join for it afterward.
pub fn withdraw(book: Book, number: PageNumber, name: Name) -> List<Stitch> {
  // A withdrawal that's refused has saved nothing and removed nothing.
  claim if fails Refusal(_) or fails Problem(_) {
    io.Folder.save never called and io.Folder.remove never called
  }

  // Nobody is told that a page is withdrawn until its file has been synced.
  claim if succeeds or fails JoinsLeftOpen(_) {
    any io.Folder.save(_, file, _, _, durable) returned _ { file == page_file(number) and durable }
  }

  // Nothing is removed but the page's own joins, and only once its record has let this name do so.
  claim before io.Folder.remove(_, file, _) {
    Page.withdraw(name: name) returned _
      and (file == join_file(number) or (number > 1 and file == join_file(number - 1)))
  }

  _alone = book.lock_alone()
  book.change_page(number, (edit page) => {
    page.withdraw(name)

    // These go before the page is saved. A crash then only leaves them open, where otherwise it
    // could leave them to be taken for the joins of the page's next text.
    if number > 1 { book.remove_join(number - 1) }
    book.remove_join(number)
  })

  if number == book.page_count { [] } else { stitching.update_after_change(book, number + 1) }
}

pub fn source(book: Book, number: PageNumber) -> Text {
  book.check_number(number)
  submission = book.page(number).submission else fail Refusal.not_submitted
  submission.source
}

// The index takes nothing from the joins. But this has the book to itself and has read every page,
// so it's the time to finish any that are open.
pub fn update_joins_and_index(book: Book) -> Index {
  // The entries are those of the pages that were read, whatever the joins hold.
  claim if succeeds {
    any Book.finished_pages(_) returned read {
      is_index_of(result.entries, read, book.page_count)
        and result.finished_pages == read.map(page => page.number)
        and result.pages_with_losses == index.pages_with_losses(read)
    }
  }

  _alone = book.lock_alone()
  pages = book.finished_pages()
  stitching.update_all_open(book, pages)
  Index(pages, book.page_count)
}

// Returns the stretches that are lost, and the entries that their sides refer to.
pub fn lost_stretches(book: Book) -> (List<Stretch>, List<Entry>) {
  _alone = book.lock_alone()
  pages = book.finished_pages()
  entries = index.entries(pages, book.page_count)
  (losses.stretches(pages, entries, book.page_count), entries)
}

pub fn survey(book: Book) -> Survey {
  _alone = book.lock_alone()
  finished = book.finished_pages()
  Survey { pages: book.saved_pages(), open_joins: stitching.open_joins(book, finished) }
}
