// These tests run the real main on a simulated machine.
import sim
import tasks
import server/scenarios {
  CommandResult, check_all_or_nothing, check_concurrent, read_file, run_command, start_command,
  write_file,
}
import ./scenes/helpers {
  claim_page, failure, output_of, pause_at_each_file_operation, replacement_warning, submit,
  with_book,
}

// Runs a test's commands on a machine that has the program, and no files.
pub fn on_machine(scene: fn()) { scenarios.run(main, autostart: false, scene) }

test "a wrong book, page or name is refused" with scenarios {
  with_book(3, () => {
    expect output_of("init b --pages 3") == "The book has 3 pages.\n"
    expect run_command("init b --pages 4")
      == failure(1, "that folder already has a book, of 3 pages")
    expect run_command("claim b 4 --as Ann") == failure(1, "the book has only 3 pages")
    expect run_command("status b/pages")
      == failure(1, "that folder has no book in it (start one with init)")
    expect run_command("status c") == failure(3, "c: no such file or folder")
    expect run_command("claim b 0 --as Ann").exit_code == 2
    for name in ["", "' Ann'", "'Ann '", "A\u{1b}nn"] {
      result = run_command("claim b 1 --as={name}")
      expect result.exit_code == 2 and result.stderr.contains("has to be printable")
    }

    expect run_command("--help").stdout.contains("usage")
  })
}

// Page 1's place has been corrected by a command that was killed once it had made the first join.
fn with_killed_correction(scene: fn()) {
  with_book(4, () => {
    for at, place in ["Okeley", "do", "do"] { _ = submit(at + 1, "9|Mar|1742|{place}|x") }
    unreached = read_file("b/joins/2.json") else panic("the join was saved")
    _ = submit(1, "9|Mar|1742|Oakley|x")
    write_file("b/joins/2.json", unreached)
    scene()
  })
}

test "running a killed correction again finishes its joins" with scenarios {
  with_killed_correction(() => {
    expect output_of("submit b 1 --as Ann", input: "9|Mar|1742|Oakley|x")
      == "Page 1 is saved.\nRejoined pages 2 and 3, carrying 9 Mar 1742 | Oakley\n"
    expect not output_of("status b").contains("open")
  })
}

test "the next volunteer isn't told a place that a killed correction replaced" with scenarios {
  with_killed_correction(() => {
    expect submit(4, "do|do|do|do|x") == """
      Page 4 is saved.
      Rejoined pages 2 and 3, carrying 9 Mar 1742 | Oakley
      Joined pages 3 and 4, carrying 9 Mar 1742 | Oakley

      """
  })
}

table Claiming | arguments: Str {
  named        | "claim b 1 --as Ann"
  rival        | "claim b 1 --as Bob"
  next         | "claim b --as Cy"
  release      | "release b 1 --as Ann"
  status       | "status b"
}

test "two claims at once act as if one came after the other" (first: Claiming, second: Claiming)
    with scenarios {
  with_book(2, () => check_concurrent(first.arguments, second.arguments, reads: ["status b"]))
}

test "a claim with no page doesn't get one that was finished as it looked" with scenarios {
  set_time_limit(120s)
  with_book(2, () => {
    (claimed, rival) = pause_at_each_file_operation(
      () => output_of("claim b --as Cy"),
      _ => run_command("claim b 1 --as Ann").exit_code == 0
        and run_command("submit b 1 --as Ann", input: "blank").exit_code == 0,
      limit: 60,
    )

    expect claimed == "Page {if rival == true { 2 } else { 1 }} is yours.\n"
  })
}

test "a claim warns of a text that was submitted as it looked" with scenarios {
  set_time_limit(120s)
  with_book(1, () => {
    claim_page(1, "Ann")
    (result, _) = pause_at_each_file_operation(
      () => run_command("claim b 1 --as Bob"),
      _ => output_of("submit b 1 --as Ann", input: "blank"),
      limit: 60,
    )

    expect result == failure(1, "that page is claimed by Ann")
      or result
        == CommandResult { stdout: "Page 1 is yours.\n", stderr: replacement_warning(1, "Ann") }
  })
}

// Ann holds page 2, Bob holds page 3, and Cy is correcting page 1. Page 4 is finished. One entry
// runs from page 1 to page 3, and the place on page 4 comes from page 1.
fn with_busy_book(scene: fn()) {
  with_book(4, () => {
    _ = submit(1, "7|Mar|1742|Okeley|John ->")
    _ = submit(4, "9|do|do|do|Mary")
    for (number, name, source) in [
      (1, "Cy", "7|Mar|1742|Oakley|John ->"),
      (2, "Ann", "->||||son of ->"),
      (3, "Bob", "->||||William"),
    ] {
      claim_page(number, name)
      write_file("page{number}", source)
    }

    scene()
  })
}

const submissions: List<Text> = [
  "submit b 1 page1 --as Cy",
  "submit b 2 page2 --as Ann",
  "submit b 3 page3 --as Bob",
]

const final_index = """
  1-3 | 7 Mar 1742 | Oakley | John son of William
  4 | 9 Mar 1742 | Oakley | Mary

  2 finished, 0 unfinished. No pages missing.

  """

// The status comes first, since the index would finish a join that the others had left open.
fn expect_all_joined() {
  expect not output_of("status b").contains("open")
  expect output_of("index b") == final_index
}

test "wherever one submission is paused for another, each join is made once" with scenarios {
  set_time_limit(120s)
  with_busy_book(() => {
    _ = output_of(submissions[0])
    (paused, other) = each((1, 2), (2, 1))
    (first, second) = pause_at_each_file_operation(
      () => output_of(submissions[paused]),
      _ => output_of(submissions[other]),
      limit: 160,
    )

    printed = first + (second else output_of(submissions[other]))
    for left in 1..4 { expect printed.count("Joined pages {left} and") == 1 }
    expect_all_joined()
  })
}

test "two submissions and a correction at once leave no join open" with scenarios {
  with_busy_book(() => {
    _ = simulate(only: [], () => tasks.map_index(3, at => output_of(submissions[at])))
    expect_all_joined()
  })
}

test "whatever fails during three submissions, sending them again finishes the book"
    with scenarios {
  set_time_limit(120s)
  with_busy_book(() => {
    _ = simulate(() => tasks.map_index(3, at => run_command(submissions[at])))
    for arguments in submissions { _ = output_of(arguments) }
    expect output_of("index b") == final_index
  })
}

test "a reader sees the book before a correction or after it" with scenarios {
  set_time_limit(120s)
  with_busy_book(() => {
    for arguments in submissions[1..] { _ = output_of(arguments) }
    reader = each("index b", "status b")
    (first, second) = each((reader, submissions[0][..]), (submissions[0][..], reader))
    check_concurrent(first, second, reads: ["status b", "index b"])
  })
}

type Change = command(arguments: Text) | claim_by_bob(page: Int)

fn make_change(change: Change) {
  match change {
    :command(arguments) => _ = output_of(arguments)
    :claim_by_bob(number) => claim_page(number, "Bob")
  }
}

// Returns what `reader` prints before the changes and after each.
fn views_of(reader: Str, changes: [Change]) -> List<Text> {
  var views = List<Text>()
  with_book_for_reader(() => {
    views.push(output_of(reader))
    for change in changes {
      make_change(change)
      views.push(output_of(reader))
    }
  })

  views
}

// All four pages are finished, and Ann is correcting pages 1 and 3.
fn with_book_for_reader(scene: fn()) {
  with_book(4, () => {
    write_file("new", "||||new")
    write_file("torn", "lost")
    for number in 1..=4 { _ = submit(number, "||||old") }
    for number in [1, 3] { claim_page(number, "Ann") }
    scene()
  })
}

// A reader that didn't shut the others out would see the second change without the first.
test "a reader sees the book at one instant" with scenarios {
  set_time_limit(120s)
  (reader, changes) = each(
    ("index b", [1, 3].map(number => Change.command("submit b {number} new --as Ann"))),
    ("losses b", [1, 3].map(number => Change.command("submit b {number} torn --as Ann"))),
    ("status b", [1, 3].map(number => Change.command("release b {number} --as Ann"))),
    ("status b", [2, 4].map(number => Change.claim_by_bob(number))),
  )

  views = views_of(reader, changes)
  with_book_for_reader(() => {
    (seen, _) = pause_at_each_file_operation(
      () => output_of(reader),
      _ => for change in changes { make_change(change) },
      limit: 100,
    )

    expect views.has(seen)
  })
}

test "a submission and a forced release act as if one came after the other" with scenarios {
  with_busy_book(() => {
    check_concurrent(submissions[1], "release b 2 --as Dot --force", reads: ["status b", "index b"])
  })
}

test "whatever fails, a command happens completely or not at all" with scenarios {
  set_time_limit(120s)
  with_busy_book(() => {
    _ = output_of(submissions[2])
    command = each(submissions[1][..], "claim b 4 --as Dot", "release b 2 --as Ann")
    check_all_or_nothing(command, reads: ["index b", "status b"])
  })
}

test "wherever a correction is killed, the next submission finishes its joins" with scenarios {
  set_time_limit(120s)
  with_book(5, () => {
    for at, place in ["Okeley", "do", "do", "do"] { _ = submit(at + 1, "|||{place}|x") }
    write_file("page1", "|||Oakley|x")
    write_file("page5", "|||do|x")
    for number in [1, 5] { claim_page(number, "Ann") }

    _ = pause_at_each_file_operation(
      () => run_command("submit b 1 page1 --as Ann"),
      caller => sim.kill(caller),
      limit: 200,
    )

    next = each(1, 5)
    printed = output_of("submit b {next} page{next} --as Ann")
    is_corrected = output_of("show b 1").contains("Oakley")
    expect not printed.contains(if is_corrected { "Okeley" } else { "Oakley" })
    expect not output_of("status b").contains("open")
  })
}

// Ann's page 2 gives its place to pages 3 and 4. Bob holds page 1, and Cy is correcting page 3.
fn with_wrong_page(scene: fn()) {
  with_book(5, () => {
    for at, place in ["Ashby", "do", "do", "do"] { _ = submit(at + 2, "|||{place}|x") }
    write_file("page", "|Mar||do|y")
    for (number, name) in [(1, "Bob"), (3, "Cy")] { claim_page(number, name) }
    scene()
  })
}

const withdrawal = "withdraw b 2 --as Ann"

test "a withdrawal and another command act as if one came after the other" with scenarios {
  set_time_limit(120s)
  with_wrong_page(() => {
    other = each(
      withdrawal,
      "withdraw b 4 --as Ann",
      "submit b 1 page --as Bob",
      "submit b 3 page --as Cy",
      "claim b 2 --as Dot",
      "claim b --as Dot",
      "index b",
      "status b",
    )

    (first, second) = each((withdrawal, other), (other, withdrawal))
    check_concurrent(first, second, reads: ["status b", "index b"])
  })
}

test "submissions beside a withdrawal leave none of its page's joins behind" with scenarios {
  with_wrong_page(() => {
    commands = [withdrawal, "submit b 1 page --as Bob", "submit b 3 page --as Cy"]
    _ = simulate(only: [], () => tasks.map_index(3, at => output_of(commands[at])))
    expect not output_of("status b").contains("open")
    expect not expect_first_submission().contains("open")
  })
}

// Pages 1 and 3 are finished, and page 2 is free. Returns the status after its submission, where a
// later power cut may have left joins open, since they aren't synced.
fn expect_first_submission() -> Text {
  printed = submit(2, "|||Ashby|x")
  for left in [1, 2] { expect printed.contains("\nJoined pages {left} and") }
  status = output_of("status b")
  expect status.contains("Page 2: revision 1 by Ann\n")
  expect output_of("index b").contains("5 |  | Ashby | x\n")
  status
}

test "whatever fails, a withdrawal happens completely or not at all" with scenarios {
  set_time_limit(120s)
  with_wrong_page(() => {
    _ = output_of("submit b 1 page --as Bob")
    check_all_or_nothing(withdrawal, reads: ["index b", "status b"])
  })
}

test "whatever fails during a withdrawal, the page's next submission is a first one"
    with scenarios {
  set_time_limit(120s)
  with_wrong_page(() => {
    _ = output_of("submit b 1 page --as Bob")
    result = simulate(() => run_command(withdrawal))

    // A power cut may still undo a withdrawal that failed. A claim syncs the page as it stands.
    claim_page(2, "Ann")
    if run_command("show b 2").exit_code == 0 {
      expect result.exit_code != 0
      _ = output_of(withdrawal)
    }

    _ = expect_first_submission()
  })
}

test "a reader that goes away ends the tool with 141" with scenarios {
  with_book(1, () => {
    process = start_command("status b")
    process.close_output()
    expect process.wait_for_exit(1m) == 141
  })
}
