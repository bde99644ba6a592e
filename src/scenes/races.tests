// Commands that run at the same time.
import tasks
import server/scenarios { CommandResult, check_concurrent, run_command, write_file }
import ./books {
  expect_first_submission, final_index, submissions, with_busy_book, with_wrong_page, withdrawal,
}
import ./helpers {
  claim_page, failure, output_of, pause_at_each_file_operation, replacement_warning, submit,
  with_book,
}

table Claiming | arguments: Str {
  named        | "claim b 1 --as Ann"
  rival        | "claim b 1 --as Bob"
  next         | "claim b --as Cy"
  release      | "release b 1 --as Ann"
  status       | "status b"
}

// The status comes first, since the index would finish a join that the others had left open.
fn expect_all_joined() {
  expect not output_of("status b").contains("open")
  expect output_of("index b") == final_index
}

// All four pages are finished, and Ann is correcting pages 1 and 3.
fn with_book_for_reader(scene: fn()) {
  with_book(4, () => {
    write_file("new", "||||new")
    write_file("torn", "lost")
    for number in 1..=4 { _ = submit(number, "||||old") }
    for number in [1, 3] { claim_page(number, "Ann") }
    scene()
  })
}

type Change = command(arguments: Text) | claim_by_bob(page: Int)

fn make_change(change: Change) {
  match change {
    :command(arguments) => _ = output_of(arguments)
    :claim_by_bob(number) => claim_page(number, "Bob")
  }
}

// Returns what `reader` prints before the changes and after each.
fn views_of(reader: Str, changes: [Change]) -> List<Text> {
  var views = List<Text>()
  with_book_for_reader(() => {
    views.push(output_of(reader))
    for change in changes {
      make_change(change)
      views.push(output_of(reader))
    }
  })

  views
}

test "two claims at once act as if one came after the other" (first: Claiming, second: Claiming)
    with scenarios {
  with_book(2, () => check_concurrent(first.arguments, second.arguments, reads: ["status b"]))
}

test "a claim with no page doesn't get one that was finished as it looked" with scenarios {
  set_time_limit(120s)
  with_book(2, () => {
    (claimed, rival) = pause_at_each_file_operation(
      () => output_of("claim b --as Cy"),
      _ => run_command("claim b 1 --as Ann").exit_code == 0
        and run_command("submit b 1 --as Ann", input: "blank").exit_code == 0,
      limit: 60,
    )

    expect claimed == "Page {if rival == true { 2 } else { 1 }} is yours.\n"
  })
}

test "a claim warns of a text that was submitted as it looked" with scenarios {
  set_time_limit(120s)
  with_book(1, () => {
    claim_page(1, "Ann")
    (result, _) = pause_at_each_file_operation(
      () => run_command("claim b 1 --as Bob"),
      _ => output_of("submit b 1 --as Ann", input: "blank"),
      limit: 60,
    )

    expect result == failure(1, "that page is claimed by Ann")
      or result
        == CommandResult { stdout: "Page 1 is yours.\n", stderr: replacement_warning(1, "Ann") }
  })
}

test "wherever one submission is paused for another, each join is made once" with scenarios {
  set_time_limit(120s)
  with_busy_book(() => {
    _ = output_of(submissions[0])
    (paused, other) = each((1, 2), (2, 1))
    (first, second) = pause_at_each_file_operation(
      () => output_of(submissions[paused]),
      _ => output_of(submissions[other]),
      limit: 160,
    )

    printed = first + (second else output_of(submissions[other]))
    for left in 1..4 { expect printed.count("Joined pages {left} and") == 1 }
    expect_all_joined()
  })
}

test "two submissions and a correction at once leave no join open" with scenarios {
  with_busy_book(() => {
    _ = simulate(only: [], () => tasks.map_index(3, at => output_of(submissions[at])))
    expect_all_joined()
  })
}

test "a submission and a forced release act as if one came after the other" with scenarios {
  with_busy_book(() => {
    check_concurrent(submissions[1], "release b 2 --as Dot --force", reads: ["status b", "index b"])
  })
}

test "a reader sees the book before a correction or after it" with scenarios {
  set_time_limit(120s)
  with_busy_book(() => {
    for arguments in submissions[1..] { _ = output_of(arguments) }
    reader = each("index b", "status b")
    (first, second) = each((reader, submissions[0][..]), (submissions[0][..], reader))
    check_concurrent(first, second, reads: ["status b", "index b"])
  })
}

// A reader that didn't shut the others out would see the second change without the first.
test "a reader sees the book at one instant" with scenarios {
  set_time_limit(120s)
  (reader, changes) = each(
    ("index b", [1, 3].map(number => Change.command("submit b {number} new --as Ann"))),
    ("losses b", [1, 3].map(number => Change.command("submit b {number} torn --as Ann"))),
    ("status b", [1, 3].map(number => Change.command("release b {number} --as Ann"))),
    ("status b", [2, 4].map(number => Change.claim_by_bob(number))),
  )

  views = views_of(reader, changes)
  with_book_for_reader(() => {
    (seen, _) = pause_at_each_file_operation(
      () => output_of(reader),
      _ => for change in changes { make_change(change) },
      limit: 100,
    )

    expect views.has(seen)
  })
}

test "a withdrawal and another command act as if one came after the other" with scenarios {
  set_time_limit(120s)
  with_wrong_page(() => {
    other = each(
      withdrawal,
      "withdraw b 4 --as Ann",
      "submit b 1 page --as Bob",
      "submit b 3 page --as Cy",
      "claim b 2 --as Dot",
      "claim b --as Dot",
      "index b",
      "status b",
    )

    (first, second) = each((withdrawal, other), (other, withdrawal))
    check_concurrent(first, second, reads: ["status b", "index b"])
  })
}

test "submissions beside a withdrawal leave none of its page's joins behind" with scenarios {
  with_wrong_page(() => {
    commands = [withdrawal, "submit b 1 page --as Bob", "submit b 3 page --as Cy"]
    _ = simulate(only: [], () => tasks.map_index(3, at => output_of(commands[at])))
    expect not output_of("status b").contains("open")
    expect not expect_first_submission().contains("open")
  })
}
