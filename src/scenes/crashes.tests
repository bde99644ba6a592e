// Commands that are killed, or meet a power cut or a failing disk.
import sim
import tasks
import server/scenarios { check_all_or_nothing, read_file, run_command, write_file }
import ./books {
  expect_first_submission, final_index, submissions, with_busy_book, with_wrong_page, withdrawal,
}
import ./helpers { claim_page, output_of, pause_at_each_file_operation, submit, with_book }

// Page 1's place has been corrected by a command that was killed once it had made the first join.
fn with_killed_correction(scene: fn()) {
  with_book(4, () => {
    for at, place in ["Okeley", "do", "do"] { _ = submit(at + 1, "9|Mar|1742|{place}|x") }
    unreached = read_file("b/joins/2.json") else panic("the join was saved")
    _ = submit(1, "9|Mar|1742|Oakley|x")
    write_file("b/joins/2.json", unreached)
    scene()
  })
}

test "running a killed correction again finishes its joins" with scenarios {
  with_killed_correction(() => {
    expect output_of("submit b 1 --as Ann", input: "9|Mar|1742|Oakley|x")
      == "Page 1 is saved.\nRejoined pages 2 and 3, carrying 9 Mar 1742 | Oakley\n"
    expect not output_of("status b").contains("open")
  })
}

test "the next volunteer isn't told a place that a killed correction replaced" with scenarios {
  with_killed_correction(() => {
    expect submit(4, "do|do|do|do|x") == """
      Page 4 is saved.
      Rejoined pages 2 and 3, carrying 9 Mar 1742 | Oakley
      Joined pages 3 and 4, carrying 9 Mar 1742 | Oakley

      """
  })
}

test "wherever a correction is killed, the next submission finishes its joins" with scenarios {
  set_time_limit(120s)
  with_book(5, () => {
    for at, place in ["Okeley", "do", "do", "do"] { _ = submit(at + 1, "|||{place}|x") }
    write_file("page1", "|||Oakley|x")
    write_file("page5", "|||do|x")
    for number in [1, 5] { claim_page(number, "Ann") }

    _ = pause_at_each_file_operation(
      () => run_command("submit b 1 page1 --as Ann"),
      caller => sim.kill(caller),
      limit: 200,
    )

    next = each(1, 5)
    printed = output_of("submit b {next} page{next} --as Ann")
    is_corrected = output_of("show b 1").contains("Oakley")
    expect not printed.contains(if is_corrected { "Okeley" } else { "Oakley" })
    expect not output_of("status b").contains("open")
  })
}

test "whatever fails during three submissions, sending them again finishes the book"
    with scenarios {
  set_time_limit(120s)
  with_busy_book(() => {
    _ = simulate(() => tasks.map_index(3, at => run_command(submissions[at])))
    for arguments in submissions { _ = output_of(arguments) }
    expect output_of("index b") == final_index
  })
}

test "whatever fails, a command happens completely or not at all" with scenarios {
  set_time_limit(120s)
  with_busy_book(() => {
    _ = output_of(submissions[2])
    command = each(submissions[1][..], "claim b 4 --as Dot", "release b 2 --as Ann")
    check_all_or_nothing(command, reads: ["index b", "status b"])
  })
}

test "whatever fails, a withdrawal happens completely or not at all" with scenarios {
  set_time_limit(120s)
  with_wrong_page(() => {
    _ = output_of("submit b 1 page --as Bob")
    check_all_or_nothing(withdrawal, reads: ["index b", "status b"])
  })
}

test "whatever fails during a withdrawal, the page's next submission is a first one"
    with scenarios {
  set_time_limit(120s)
  with_wrong_page(() => {
    _ = output_of("submit b 1 page --as Bob")
    result = simulate(() => run_command(withdrawal))

    // A power cut may still undo a withdrawal that failed. A claim syncs the page as it stands.
    claim_page(2, "Ann")
    if run_command("show b 2").exit_code == 0 {
      expect result.exit_code != 0
      _ = output_of(withdrawal)
    }

    _ = expect_first_submission()
  })
}
