// What the tests in this folder share. They run the real main on a simulated machine.
import json
import sim
import server/scenarios { CommandResult, read_file, run_command, write_file }
import ../main { on_machine }
import ../page { Page }

pub const first_page = "7|Mar|1742|Oakley|Mary Reed\n9|do|do|do|John, son of ->\n"
pub const second_page = "->||||William Smith\n2|Apr|do|do|Ann Cole\n"

// Runs a test's commands on a machine that has a new book in the folder b.
pub fn with_book(page_count: Int, scene: fn()) {
  on_machine(() => {
    _ = output_of("init b --pages {page_count}")
    scene()
  })
}

// Runs a command that has to succeed.
pub fn output_of(arguments: Str, input: Str = "") -> Text {
  result = run_command(arguments, input: input)
  expect (result.exit_code, result.stderr) == (0, "")
  result.stdout
}

pub fn failure(exit_code: Int, message: Str) -> CommandResult {
  CommandResult { exit_code, stderr: "stitch: {message}\n" }
}

// Returns the warning for claiming a page whose text was submitted by `author`.
pub fn replacement_warning(number: Int, author: Str) -> Text {
  "stitch: page {number} already has a text by {author}, and submitting will replace it for good\n"
}

// Claims a page, which has to bring a warning exactly if its file has a text.
pub fn claim_page(number: Int, name: Str) {
  saved = json.decode_saved<Page>(read_file("b/pages/{number}.json") else "\{}")
  expect run_command("claim b {number} --as {name}") == CommandResult {
    stdout: "Page {number} is yours.\n",
    stderr: saved.submission.map(text => replacement_warning(number, text.volunteer)) else "",
  }
}

// Claims a page for Ann, and submits it.
pub fn submit(number: Int, source: Str) -> Text {
  claim_page(number, "Ann")
  output_of("submit b {number} --as Ann", input: source)
}

pub fn withdraw(number: Int) -> Text { output_of("withdraw b {number} --as Ann") }

// Writes a page's file, as an earlier version left it.
pub fn save_page(number: Int, source: Text) {
  submission = `{"volunteer":"Ann","revision":1,"source":` + json.encode(source) + "}"
  write_file("b/pages/{number}.json", `{"submission":` + submission + "}")
}

// Returns the files of the first four pages and their joins.
pub fn saved_files() -> List<Text?> {
  [1, 2, 3, 4].flat_map(at => [read_file("b/pages/{at}.json"), read_file("b/joins/{at}.json")])
}

// Runs the test once for each file operation of `paused`, with `meanwhile` running just before it.
// The second result is none in the runs where `paused` ends first, and the last has to be one of
// those, so that `limit` leaves no operation out.
pub fn pause_at_each_file_operation<A, B>(
  paused: concurrent fn() -> A,
  meanwhile: concurrent fn(Int) -> B,
  limit: Int,
) -> (A, B?) {
  operation = each(1..=limit)
  results = sim.pause_at_file_operation(operation, 1s, paused, meanwhile)
  if operation == limit { expect results.1 is none }
  results
}

pub type SmallBookPage = Int where 1 <= it <= 5
