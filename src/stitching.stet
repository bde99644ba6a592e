// Keeps a book's saved joins up to date with its pages. A command asks for one of two things:
//
//     update_after_change    the joins that one page's change reaches, while others may be at work
//     update_all_open        every open join, while the command has the book to itself
//
// Both work through `update_join`, which is all that saves a join.
import io
import ./book { Book, Damaged }
import ./carry { Carry, PageNumber }
import ./join { FinishedPage, Join }

// A join that this process made.
pub data Stitch { join: Join, right: FinishedPage, replaced: Join? }

pub data JoinsLeftOpen { cause: Text }

// Runs `update_around`, and turns any failure into JoinsLeftOpen, so that it can't be taken to mean
// that the page wasn't changed.
pub fn update_after_change(book: Book, number: PageNumber) -> List<Stitch> {
  update_around(book, number) catch failure {
    fail JoinsLeftOpen {
      cause: match failure {
        io.Error(e) => e.unquoted()
        Damaged(damage) => damage.message()
      },
    }
  }
}

// `pages` are all the finished ones. No other process is at work, so any open join was left by one
// that died, or by an earlier version. The index doesn't need the joins, so a file that can't be
// saved only brings a warning.
pub fn update_all_open(book: Book, pages: [FinishedPage]) {
  for left in open_joins(book, pages) {
    _ = update_join(book, left) catch io.Error(e) {
      Log.line("stitch: the index is right, but a join is still open: {e}")
      break
    }
  }
}

pub fn open_joins(book: Book, pages: [FinishedPage]) -> List<PageNumber> {
  join.open_joins(pages, saved_joins(book, pages))
}

// Makes the joins on both sides of a page, and any that are open in its run of finished pages, as a
// killed command leaves them. From each it goes on until what's carried stops changing. They're
// made in book order, so nothing is carried from one that's out of date.
fn update_around(book: Book, number: PageNumber) -> List<Stitch> {
  run = run_around(book, number)
  saved = saved_joins(book, run)

  // Nothing is carried from a join with older rules, so it can wait until it's reached.
  var starts = join.open_joins(run, saved)
  starts.retain(left => saved.get(left)?.has_current_rules() else true)
  if number > 1 { starts.push(number - 1) }
  starts.push(number)

  var made = List<Stitch>(), reached = 0
  for start in starts.sorted() {
    if start <= reached { continue }
    for left in start..book.page_count {
      reached = left
      made.push(update_join(book, left) else break)
    }
  }

  // A join from older rules is always saved again, but that's only news if it was wrong.
  made.filter(stitch => not stitch.join.agrees_with(stitch.replaced))
}

// Returns the finished pages from the missing one before this page to the missing one after it.
fn run_around(book: Book, number: PageNumber) -> List<FinishedPage> {
  var run = List<FinishedPage>()
  for earlier in reverse 1..number { run.push(book.finished_page(earlier) else break) }
  run.reverse()
  for later in number..=book.page_count { run.push(book.finished_page(later) else break) }
  run
}

// Claims the one join after this page and brings it up to date. Returns none if there was nothing
// to do. Everything is read under the join's lock, and whoever changes any of it comes here
// afterward, so the last to save a join has seen the latest of everything.
fn update_join(book: Book, number: PageNumber) -> Stitch? {
  _lock = book.lock_join(number)
  left = try book.finished_page(number)
  right = try book.finished_page(number + 1)
  due = join.between(arriving_at(book, number), left, right)
  saved = readable_join(book, number)
  if saved == due { return none }

  book.save_join(number, due)
  Stitch { join: due, right, replaced: saved }
}

fn arriving_at(book: Book, number: PageNumber) -> Carry {
  if number > 1
      and book.page(number - 1).submission is not none
      and saved_join(book, number - 1) is some(saved) {
    return if saved.has_current_rules() { saved.carried } else { reread_before(book, number) }
  }

  Carry.fresh(number)
}

// Works out what's carried to a page from the pages before it, going back to a missing one or to a
// join with the current rules. Whoever corrects one of them meanwhile finds each join from there to
// this page out of date, and so comes here afterward.
fn reread_before(book: Book, number: PageNumber) -> Carry {
  var earlier = List<FinishedPage>(), carry = Carry.fresh(number)
  for left in reverse 1..number {
    page = book.finished_page(left) else break
    if saved_join(book, left) is some(saved) and saved.has_current_rules() {
      carry = saved.carried
      break
    }

    earlier.push(page)
    carry = Carry.fresh(left)
  }

  for page in reverse earlier { carry = join.across(carry, page) }
  carry
}

// A join that a power cut has torn counts as open, and so does one whose entry has no lines.
fn saved_join(book: Book, left: PageNumber) -> Join? {
  saved = try (book.read_join(left) catch Damaged(_) { none })
  if saved.carried.unfinished is some(entry) and entry.parts.is_empty() { return none }
  saved
}

// One that can't be read counts as open too, and any lasting trouble is reported when it's saved.
// This won't do for carrying values on, where it would turn a failed read into a "?".
fn readable_join(book: Book, left: PageNumber) -> Join? {
  saved_join(book, left) catch io.Error(_) { none }
}

fn saved_joins(book: Book, pages: [FinishedPage]) -> Map<PageNumber, Join> {
  Map.of_pairs(pages.filter_map(page => (page.number, try readable_join(book, page.number))))
}
