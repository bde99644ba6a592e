// A book's shared folder, which many processes use at once.
//
//     book.json       the number of pages
//     pages/N.json    page N, once it has been claimed
//     locks/          empty files to lock
//
// Files are replaced whole, by a rename, and each is only changed under its own lock. The locks are
// flocks, so the system frees them however a process ends. Every command that changes something
// also shares the lock locks/book, which a command takes alone to see the book at one instant.
import io
import json { Json }
import ./carry { PageNumber }
import ./index { FinishedPage }
import ./page { Name, Page }
import ./transcription

data Description { page_count: PageNumber }
Description is Json { is_saved = true }

const description_file = "book.json"

pub program_only type Book { folder: io.Folder, pub readonly page_count: PageNumber }

pub type Problem =
  | not_a_book
  | other_book(page_count: PageNumber)
  | no_such_page(page_count: PageNumber)
  | no_free_page
  | not_submitted

pub data Damaged { file: Text, reason: Text }

// Succeeds if the same book is already there, so that it can be run again after a crash.
pub fn create(path: Path, page_count: PageNumber) {
  book = Book { folder: io.Folder.open_or_create(path), page_count }
  for name in ["locks", "pages"] { book.folder.make_folders(name) }

  _lock = book.lock("book")
  if read_json<Description>(book.folder, description_file) is some(existing)
      and existing.page_count != page_count {
    fail Problem.other_book(existing.page_count)
  }

  book.folder.save(description_file, file_text(Description { page_count }))
}

pub fn open(path: Path) -> Book {
  folder = io.Folder.open_to_edit(path)
  description = read_json<Description>(folder, description_file) else fail Problem.not_a_book
  Book { folder, page_count: description.page_count }
}

pub fn Book.hold(self, number: PageNumber, name: Name) {
  _shared = @lock("book", shared: true)
  @change_page(number, (edit page) => page.hold(name))
}

// Claims the first page that nobody holds or has submitted, and returns its number.
pub fn Book.hold_next(self, name: Name) -> PageNumber {
  _shared = @lock("book", shared: true)
  for number in 1..=@page_count {
    // The first look saves locking each page. Another volunteer may get in before the second.
    if not @page(number).is_free() { continue }
    @change_page(number, (edit page) => {
      if not page.is_free() { fail Taken {} }
      page.hold(name)
    }) catch Taken(_) {
      continue
    }

    return number
  }

  fail Problem.no_free_page
}

data Taken {}

pub fn Book.release(self, number: PageNumber, name: Name, force: Bool) {
  _shared = @lock("book", shared: true)
  @change_page(number, (edit page) => page.release(name, force))
}

pub fn Book.submit(self, number: PageNumber, name: Name, source: Str) {
  _ = transcription.parse(source)
  _shared = @lock("book", shared: true)
  @change_page(number, (edit page) => page.submit(name, source))
}

pub fn Book.source(self, number: PageNumber) -> Text {
  submission = @page(number).submission else fail Problem.not_submitted
  submission.source
}

// Returns the pages that have been submitted, in order, as they were at one instant.
pub fn Book.finished_pages(self) -> List<FinishedPage> {
  _alone = @lock("book")
  @saved_numbers().filter_map(number => @finished_page(number))
}

// Returns the pages that have ever been claimed, in order, as they were at one instant.
pub fn Book.survey(self) -> List<(PageNumber, Page)> {
  _alone = @lock("book")
  @saved_numbers().map(number => (number, @page(number)))
}

fn Book.page(self, number: PageNumber) -> Page {
  if number > @page_count { fail Problem.no_such_page(@page_count) }
  read_json<Page>(@folder, page_file(number)) else Page.new()
}

fn Book.finished_page(self, number: PageNumber) -> FinishedPage? {
  submission = try @page(number).submission
  lines = transcription.parse(submission.source) catch e {
    fail Damaged { file: @folder.name_of(page_file(number)), reason: e.mistake.message }
  }

  FinishedPage { number, lines }
}

fn page_file(number: PageNumber) -> Text { "pages/{number}.json" }

// Every change to a page goes through here.
fn Book.change_page<E>(self, number: PageNumber, change: fn(edit Page) fails E) {
  if number > @page_count { fail Problem.no_such_page(@page_count) }
  _lock = @lock("page-{number}")
  var page = @page(number)
  change(edit page)
  @folder.save(page_file(number), file_text(page))
}

// Other names are passed over, such as an editor's backups and the hidden files of unfinished
// saves.
fn Book.saved_numbers(self) -> List<PageNumber> {
  var numbers = List<PageNumber>()
  for name in @folder.list_names("pages") {
    number = name.trim_suffix(".json").to_int() else continue
    if 1 <= number <= @page_count and name == "{number}.json" { numbers.push(number) }
  }

  numbers.sorted()
}

// The lock lasts until the result is dropped. It's on a file and not a folder, for NFS's sake.
fn Book.lock(self, name: Str, shared: Bool = false) -> io.File {
  file = @folder.open_to_write("locks/{name}", durable: false)
  file.lock(shared: shared)
  file
}

// Returns none if the file is missing.
fn read_json<T: Json + Owned>(folder: io.Folder, name: Str) -> T? {
  saved = folder.read(name) catch io.Error { reason: :missing, .. } { return none }
  json.decode_saved<T>(saved) catch e { fail Damaged { file: folder.name_of(name), reason: "{e}" } }
}

fn file_text<T: Json>(value: T) -> Text { "{json.encode(value)}\n" }
