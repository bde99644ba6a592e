// A book's shared folder, which many processes use at once.
//
//     book.json       the number of pages
//     pages/N.json    page N, once it has been claimed
//     joins/N.json    what crosses from page N to the next, once both are finished
//     locks/          empty files to lock
//
// Files are replaced whole, by a rename, and each is only changed under its own lock. The locks are
// flocks, so the system frees them however a process ends. Every command that changes something
// also shares the lock locks/book, which a command takes alone to see the book at one instant, or
// to withdraw a page.
import file_details
import io
import json { Json }
import unix { ProcessControl }
import ./carry { Entry, PageNumber }
import ./index
import ./join { FinishedPage, Join }
import ./losses { Stretch }
import ./page { Name, Page, Refusal }
import ./rules { is_index_of }
import ./stitching { JoinsLeftOpen, Stitch }
import ./transcription

data Description { page_count: PageNumber }
Description is Json { is_saved = true }

const description_file = "book.json"

pub program_only type Book { folder: io.Folder, pub readonly page_count: PageNumber }

pub type Problem =
  | not_a_book
  | other_book(page_count: PageNumber)
  | too_small(highest_taken: PageNumber)
  | no_such_page(page_count: PageNumber)
  | no_free_page

pub data Damaged { file: Text, reason: Text }

pub fn Damaged.message(self) -> Text { "{@file} is damaged: {@reason}" }

// The book at one instant. `pages` has those that have ever been claimed, in order.
pub data Survey { pages: List<(PageNumber, Page)>, open_joins: List<PageNumber> }

// Succeeds if the same book is already there, so that it can be run again after a crash.
pub fn create(path: Path, page_count: PageNumber) {
  // No book is started until each page's file beyond its end has been read, and found to be free.
  claim before io.Folder.save(_, _, _, _, _) {
    read_json<Description> returned some(_)
      or any Book.file_numbers(_) returned numbers {
        every number in numbers { number <= page_count or was_found_free(number) }
      }
  }

  book = Book { folder: io.Folder.open_or_create(path), page_count }
  adopt_permissions(book.folder)
  for name in ["joins", "locks", "pages"] { book.folder.make_folders(name) }

  _lock = book.lock("book")
  if read_json<Description>(book.folder, description_file) is some(existing) {
    if existing.page_count != page_count { fail Problem.other_book(existing.page_count) }
  } else {
    // The pages may have outlived their book.json.
    numbers = book.file_numbers()
    for at, number in reverse numbers {
      invariant every later in numbers[at..] { later <= page_count or was_found_free(later) }

      if number > page_count and not book.page(number).is_free() { fail Problem.too_small(number) }
    }
  }

  book.folder.save(description_file, file_text(Description { page_count }))
}

spec fn was_found_free(number: PageNumber) -> Bool {
  any Book.page(_, asked) returned page {
    asked == number and page.submission is none and page.holder is none
  }
}

pub fn open(path: Path) -> Book {
  folder = io.Folder.open_to_edit(path)
  description = read_json<Description>(folder, description_file) else fail Problem.not_a_book
  adopt_permissions(folder)
  Book { folder, page_count: description.page_count }
}

// Opens new files to the same people as the folder. Under the usual umask, a volunteer's locks and
// pages would be denied to those with other accounts.
fn adopt_permissions(folder: io.Folder) {
  _ = ProcessControl.umask(~file_details.metadata_of(folder).mode & 0o077)
}

// Returns who submitted the page's text, if it has one. That's read under the claim's own lock, so
// it's the text that a submission would replace.
pub fn Book.hold(self, number: PageNumber, name: Name) -> Name? {
  _shared = @lock("book", shared: true)
  var author: Name? = none
  @change_page(number, (edit page) => {
    page.hold(name)
    author = page.submission?.volunteer
  })

  author
}

// Claims the first page that nobody holds or has submitted, and returns its number.
pub fn Book.hold_next(self, name: Name) -> PageNumber {
  _shared = @lock("book", shared: true)
  for number in 1..=@page_count {
    // The first look saves locking each page. Another volunteer may get in before the second.
    if not @page(number).is_free() { continue }
    @change_page(number, (edit page) => {
      if not page.is_free() { fail Taken {} }
      page.hold(name)
    }) catch Taken(_) {
      continue
    }

    return number
  }

  fail Problem.no_free_page
}

data Taken {}

pub fn Book.release(self, number: PageNumber, name: Name, force: Bool) {
  _shared = @lock("book", shared: true)
  @change_page(number, (edit page) => page.release(name, force))
}

// The page is saved before its neighbors are looked at. So of two that finish together, at least
// one sees the other, and the join's lock lets only one of them make it.
pub fn Book.submit(self, number: PageNumber, name: Name, source: Str) -> List<Stitch> {
  // Nobody is told that a page is saved until its file has been synced.
  claim if succeeds or fails JoinsLeftOpen(_) {
    any io.Folder.save(_, file, _, _, durable) returned _ { file == page_file(number) and durable }
  }

  _ = transcription.parse_new(source)
  _shared = @lock("book", shared: true)
  @change_page(number, (edit page) => {
    if not page.can_be_revised() {
      fail Damaged { file: @folder.name_of(page_file(number)), reason: "its revision is too high" }
    }

    page.submit(name, source)
  })

  stitching.update_after_change(self, number)
}

// This has the book to itself, so nobody who has read the page can save a join for it afterward.
pub fn Book.withdraw(self, number: PageNumber, name: Name) -> List<Stitch> {
  // A withdrawal that's refused has saved nothing and removed nothing.
  claim if fails Refusal(_) or fails Problem(_) {
    io.Folder.save never called and io.Folder.remove never called
  }

  // Nobody is told that a page is withdrawn until its file has been synced.
  claim if succeeds or fails JoinsLeftOpen(_) {
    any io.Folder.save(_, file, _, _, durable) returned _ { file == page_file(number) and durable }
  }

  // Nothing is removed but the page's own joins, and only once its record has let this name do so.
  claim before io.Folder.remove(_, file, _) {
    Page.withdraw(name: name) returned _
      and (file == join_file(number) or (number > 1 and file == join_file(number - 1)))
  }

  _alone = @lock("book")
  @change_page(number, (edit page) => {
    page.withdraw(name)

    // These go before the page is saved. A crash then only leaves them open, where otherwise it
    // could leave them to be taken for the joins of the page's next text.
    if number > 1 { @folder.remove(join_file(number - 1)) }
    @folder.remove(join_file(number))
  })

  if number == @page_count { [] } else { stitching.update_after_change(self, number + 1) }
}

pub fn Book.source(self, number: PageNumber) -> Text {
  @check_number(number)
  submission = @page(number).submission else fail Refusal.not_submitted
  submission.source
}

// Returns the entries, the numbers of the finished pages, and of those with a loss. No other
// process is at work while this holds the lock, so any open join was left by one that died, and
// this finishes it.
pub fn Book.entries(self) -> (List<Entry>, List<PageNumber>, List<PageNumber>) {
  // The entries are those of the pages that were read, whatever the joins hold.
  claim if succeeds {
    any Book.finished_pages(_) returned read {
      is_index_of(result.0, read, @page_count)
        and result.1 == read.map(page => page.number)
        and result.2 == index.pages_with_losses(read)
    }
  }

  _alone = @lock("book")
  pages = @finished_pages()
  stitching.update_all_open(self, pages)

  (
    index.entries(pages, @page_count),
    pages.map(page => page.number),
    index.pages_with_losses(pages),
  )
}

// Returns the stretches that are lost, and the entries that their sides refer to.
pub fn Book.losses(self) -> (List<Stretch>, List<Entry>) {
  _alone = @lock("book")
  pages = @finished_pages()
  entries = index.entries(pages, @page_count)
  (losses.stretches(pages, entries, @page_count), entries)
}

pub fn Book.survey(self) -> Survey {
  _alone = @lock("book")
  finished = @finished_pages()
  Survey {
    pages: @saved_numbers().map(number => (number, @page(number))),
    open_joins: stitching.open_joins(self, finished),
  }
}

fn Book.finished_pages(self) -> List<FinishedPage> {
  claim Book.read_join never called

  @saved_numbers().filter_map(number => @finished_page(number))
}

fn Book.check_number(self, number: PageNumber) {
  if number > @page_count { fail Problem.no_such_page(@page_count) }
}

pub fn Book.page(self, number: PageNumber) -> Page {
  read_json<Page>(@folder, page_file(number)) else Page.new()
}

pub fn Book.finished_page(self, number: PageNumber) -> FinishedPage? {
  submission = try @page(number).submission
  items = transcription.parse_saved(submission.source) catch e {
    fail Damaged { file: @folder.name_of(page_file(number)), reason: e.mistake.message }
  }

  FinishedPage { number, revision: submission.revision, items }
}

fn page_file(number: PageNumber) -> Text { "pages/{number}.json" }

// Every change to a page goes through here.
fn Book.change_page<E>(self, number: PageNumber, change: fn(edit Page) fails E) {
  @check_number(number)
  _lock = @lock("page-{number}")
  var page = @page(number)
  change(edit page)
  @folder.save(page_file(number), file_text(page))
}

pub fn Book.read_join(self, left: PageNumber) -> Join? { read_json<Join>(@folder, join_file(left)) }

// A join can be made again from the pages, so it isn't worth a sync.
pub fn Book.save_join(self, left: PageNumber, made: Join) {
  @folder.save(join_file(left), file_text(made), durable: false)
}

fn join_file(left: PageNumber) -> Text { "joins/{left}.json" }

fn Book.saved_numbers(self) -> List<PageNumber> {
  @file_numbers().filter(number => number <= @page_count)
}

// Returns the numbers of the pages' files in order, even those beyond the book's end. Other names
// are passed over, such as an editor's backups and the hidden files of unfinished saves.
fn Book.file_numbers(self) -> List<PageNumber> {
  var numbers = List<PageNumber>()
  for name in @folder.list_names("pages") {
    number = name.trim_suffix(".json").to_int() else continue
    if number >= 1 and name == "{number}.json" { numbers.push(number) }
  }

  numbers.sorted()
}

pub fn Book.lock_join(self, left: PageNumber) -> io.File { @lock("join-{left}") }

// The lock lasts until the result is dropped. It's on a file and not a folder, for NFS's sake.
fn Book.lock(self, name: Str, shared: Bool = false) -> io.File {
  file = @folder.open_to_write("locks/{name}", durable: false)
  file.lock(shared: shared)
  file
}

// Returns none if the file is missing.
fn read_json<T: Json + Owned>(folder: io.Folder, name: Str) -> T? {
  saved = folder.read(name) catch io.Error { reason: :missing, .. } { return none }
  json.decode_saved<T>(saved) catch e { fail Damaged { file: folder.name_of(name), reason: "{e}" } }
}

fn file_text<T: Json>(value: T) -> Text { "{json.encode(value)}\n" }
