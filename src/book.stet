// The files and locks of a book's shared folder, which many processes use at once.
//
//     book.json       the number of pages
//     pages/N.json    page N, once it has been claimed
//     joins/N.json    what crosses from page N to the next, once both are finished
//     locks/          empty files to lock
//
// Files are replaced whole, by a rename, and each is only changed under its own lock. The locks are
// flocks, so the system frees them however a process ends. Every command that changes something
// also shares the lock locks/book, which a command takes alone to see the book at one instant, or
// to withdraw a page.
import file_details
import io
import json { Json }
import unix { ProcessControl }
import ./carry { PageNumber }
import ./join { FinishedPage, Join }
import ./page { Page }
import ./transcription

data Description { page_count: PageNumber }
Description is Json { is_saved = true }

const description_file = "book.json"

pub program_only type Book { folder: io.Folder, pub readonly page_count: PageNumber }

pub type Problem =
  | not_a_book
  | other_book(page_count: PageNumber)
  | too_small(highest_taken: PageNumber)
  | no_such_page(page_count: PageNumber)
  | no_free_page

pub data Damaged { file: Text, reason: Text }

pub fn Damaged.message(self) -> Text { "{@file} is damaged: {@reason}" }

// Succeeds if the same book is already there, so that it can be run again after a crash.
pub fn create(path: Path, page_count: PageNumber) {
  // No book is started until each page's file beyond its end has been read, and found to be free.
  claim before io.Folder.save(_, _, _, _, _) {
    read_json<Description> returned some(_)
      or any Book.file_numbers(_) returned numbers {
        every number in numbers { number <= page_count or was_found_free(number) }
      }
  }

  book = Book { folder: io.Folder.open_or_create(path), page_count }
  adopt_permissions(book.folder)
  for name in ["joins", "locks", "pages"] { book.folder.make_folders(name) }

  _lock = book.lock_alone()
  if read_json<Description>(book.folder, description_file) is some(existing) {
    if existing.page_count != page_count { fail Problem.other_book(existing.page_count) }
  } else {
    // The pages may have outlived their book.json.
    numbers = book.file_numbers()
    for at, number in reverse numbers {
      invariant every later in numbers[at..] { later <= page_count or was_found_free(later) }

      if number > page_count and not book.page(number).is_free() { fail Problem.too_small(number) }
    }
  }

  book.folder.save(description_file, file_text(Description { page_count }))
}

spec fn was_found_free(number: PageNumber) -> Bool {
  any Book.page(_, asked) returned page {
    asked == number and page.submission is none and page.holder is none
  }
}

pub fn open(path: Path) -> Book {
  folder = io.Folder.open_to_edit(path)
  description = read_json<Description>(folder, description_file) else fail Problem.not_a_book
  adopt_permissions(folder)
  Book { folder, page_count: description.page_count }
}

// Opens new files to the same people as the folder. Under the usual umask, a volunteer's locks and
// pages would be denied to those with other accounts.
fn adopt_permissions(folder: io.Folder) {
  _ = ProcessControl.umask(~file_details.metadata_of(folder).mode & 0o077)
}

// Returns the pages that have ever been claimed, in order.
pub fn Book.saved_pages(self) -> List<(PageNumber, Page)> {
  @saved_numbers().map(number => (number, @page(number)))
}

pub fn Book.finished_pages(self) -> List<FinishedPage> {
  claim Book.read_join never called

  @saved_numbers().filter_map(number => @finished_page(number))
}

pub fn Book.check_number(self, number: PageNumber) {
  if number > @page_count { fail Problem.no_such_page(@page_count) }
}

pub fn Book.page(self, number: PageNumber) -> Page {
  read_json<Page>(@folder, page_file(number)) else Page.new()
}

pub fn Book.finished_page(self, number: PageNumber) -> FinishedPage? {
  submission = try @page(number).submission
  items = transcription.parse_saved(submission.source) catch e {
    fail @page_damage(number, e.mistake.message)
  }

  FinishedPage { number, revision: submission.revision, items }
}

pub fn Book.page_damage(self, number: PageNumber, reason: Str) -> Damaged {
  Damaged { file: @folder.name_of(page_file(number)), reason }
}

pub fn page_file(number: PageNumber) -> Text { "pages/{number}.json" }

// Every change to a page goes through here.
pub fn Book.change_page<E>(self, number: PageNumber, change: fn(edit Page) fails E) {
  @check_number(number)
  _lock = @lock("page-{number}")
  var page = @page(number)
  change(edit page)
  @folder.save(page_file(number), file_text(page))
}

pub fn Book.read_join(self, left: PageNumber) -> Join? { read_json<Join>(@folder, join_file(left)) }

// A join can be made again from the pages, so it isn't worth a sync.
pub fn Book.save_join(self, left: PageNumber, made: Join) {
  @folder.save(join_file(left), file_text(made), durable: false)
}

pub fn Book.remove_join(self, left: PageNumber) { @folder.remove(join_file(left)) }

pub fn join_file(left: PageNumber) -> Text { "joins/{left}.json" }

fn Book.saved_numbers(self) -> List<PageNumber> {
  @file_numbers().filter(number => number <= @page_count)
}

// Returns the numbers of the pages' files in order, even those beyond the book's end. Other names
// are passed over, such as an editor's backups and the hidden files of unfinished saves.
fn Book.file_numbers(self) -> List<PageNumber> {
  var numbers = List<PageNumber>()
  for name in @folder.list_names("pages") {
    number = name.trim_suffix(".json").to_int() else continue
    if number >= 1 and name == "{number}.json" { numbers.push(number) }
  }

  numbers.sorted()
}

pub fn Book.lock_shared(self) -> io.File { @lock("book", shared: true) }
pub fn Book.lock_alone(self) -> io.File { @lock("book") }
pub fn Book.lock_join(self, left: PageNumber) -> io.File { @lock("join-{left}") }

// The lock lasts until the result is dropped. It's on a file and not a folder, for NFS's sake.
fn Book.lock(self, name: Str, shared: Bool = false) -> io.File {
  file = @folder.open_to_write("locks/{name}", durable: false)
  file.lock(shared: shared)
  file
}

// Returns none if the file is missing.
fn read_json<T: Json + Owned>(folder: io.Folder, name: Str) -> T? {
  saved = folder.read(name) catch io.Error { reason: :missing, .. } { return none }
  json.decode_saved<T>(saved) catch e { fail Damaged { file: folder.name_of(name), reason: "{e}" } }
}

fn file_text<T: Json>(value: T) -> Text { "{json.encode(value)}\n" }
