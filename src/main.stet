// The command line, and the exit codes.
import cli
import io
import system
import ./book
import ./carry { PageNumber }
import ./commands
import ./page { Name }
import ./report
import ./stitching
import ./transcription

// Indexes a parish book that volunteers transcribe a page at a time, in any order.
type Command =
  | init(book: cli.File, Init)  // start a book in a shared folder
  | claim_page(book: cli.File, page: PageNumber?, Volunteer)  // claim a page, or the first free one
  | release(book: cli.File, page: PageNumber, Release)  // give a claimed page back
  | submit(book: cli.File, page: PageNumber, file: cli.File?, Volunteer)  // hand in a claimed page
  | withdraw(book: cli.File, page: PageNumber, Volunteer)  // take back a page that you submitted
  | show(book: cli.File, page: PageNumber)  // print a page as it was submitted
  | index(book: cli.File)  // print the index
  | losses(book: cli.File)  // list what's lost, with the dates on each side
  | status(book: cli.File)  // list who has which page

data Init {
  pages: PageNumber,  // how many pages the book has
}

data Volunteer {
  name: Name,  // your name
}

data Release {
  name: Name,   // your name
  force: Bool,  // free the page even if someone else holds it
}

Command is cli.Cli { claim_page as "claim" }
Volunteer is cli.Cli { name as "--as NAME" }
Release is cli.Cli { name as "--as NAME" }

// Returns what to print. That's left until the locks are released, so that a slow reader holds
// nobody up.
fn run(command: Command) -> Text {
  match command {
    :init(folder, init) => {
      book.create(folder.path(), init.pages)
      "The book has {init.pages.with_noun("page")}.\n"
    }
    :claim_page(folder, wanted, volunteer) => {
      number = claim_page(book.open(folder.path()), wanted, volunteer.name)
      "Page {number} is yours.\n"
    }
    :release(folder, number, release) => {
      commands.release(book.open(folder.path()), number, release.name, release.force)
      "Page {number} is released.\n"
    }
    :submit(folder, number, file, volunteer) => {
      opened = book.open(folder.path())
      stitches = commands.submit(opened, number, volunteer.name, read_source(file))
      "Page {number} is saved.\n{stitches.map(report.stitch).join("")}"
    }
    :withdraw(folder, number, volunteer) => {
      stitches = commands.withdraw(book.open(folder.path()), number, volunteer.name)
      "Page {number} is withdrawn.\n{stitches.map(report.stitch).join("")}"
    }
    :show(folder, number) => commands.source(book.open(folder.path()), number)
    :index(folder) => {
      opened = book.open(folder.path())
      report.index(commands.update_joins_and_index(opened), opened.page_count)
    }
    :losses(folder) => {
      (stretches, entries) = commands.lost_stretches(book.open(folder.path()))
      report.losses(stretches, entries)
    }
    :status(folder) => {
      opened = book.open(folder.path())
      report.status(commands.survey(opened), opened.page_count)
    }
  }
}

// Returns the page's number, and warns if it has a text. A page that's free never has one.
fn claim_page(opened: book.Book, wanted: PageNumber?, name: Name) -> PageNumber {
  number = wanted else return commands.hold_next(opened, name)
  last_author = commands.hold(opened, number, name)
  if last_author is some(author) { io.print_error(replacement_text(number, author)) }
  number
}

data NotText {}

// Reads standard input if there's no file.
fn read_source(file: cli.File?) -> Text {
  io.reader_or_stdin(file?.path()).read_all().into_text() else fail NotText {}
}

fn replacement_text(number: PageNumber, author: Name) -> Text {
  "stitch: page {number} already has a text by {author}, and submitting will replace it for good"
}

fn problem_text(problem: book.Problem) -> Text {
  match problem {
    :not_a_book => "that folder has no book in it (start one with init)"
    :other_book(count) => "that folder already has a book, of {count.with_noun("page")}"
    :too_small(number) =>
      "that's too few pages, since page {number} is already claimed or submitted"
    :no_such_page(count) => "the book has only {count.with_noun("page")}"
    :no_free_page => "there's no free page"
  }
}

fn refusal_text(refusal: page.Refusal) -> Text {
  match refusal {
    :held_by(holder) => "that page is claimed by {holder}"
    :not_claimed => "claim that page before you submit it"
    :not_submitted => "that page hasn't been submitted"
    :submitted_by(volunteer) => "only {volunteer}, who submitted that page, can withdraw it"
  }
}

// cli.report exits with 2 for a wrong command line.
const refused: u8 = 1
const file_trouble: u8 = 3

fn complain(exit_code: u8, message: Str) -> u8 {
  io.report(exit_code, "stitch: {system.unquoted_line(message)}")
}

fn main() -> u8 {
  command = cli.read<Command>("stitch") catch e { return cli.report(e) }
  output = run(command) catch failure {
    return match failure {
      book.Problem(problem) => complain(refused, problem_text(problem))
      page.Refusal(refusal) => complain(refused, refusal_text(refusal))
      transcription.Invalid(e) => complain(refused, "line {e.line_number}: {e.mistake.message}")
      NotText(_) => complain(refused, "the transcription isn't UTF-8 text")
      book.Damaged(damage) => complain(file_trouble, damage.message())
      stitching.JoinsLeftOpen(e) if command is :withdraw(_, _, _) =>
        complain(file_trouble, "the page is withdrawn, but a later join may be open: {e.cause}")
      stitching.JoinsLeftOpen(e) =>
        complain(file_trouble, "the page is saved, but not joined: {e.cause}")
      io.Error(e) => complain(file_trouble, e.unquoted())
    }
  }

  io.with_stdout(add => add(output)) catch e {
    return complain(file_trouble, "the output is incomplete: {e}")
  }

  0
}
