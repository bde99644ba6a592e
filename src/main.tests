// Tests of the command line itself. Those of each subject are in scenes/.
import server/scenarios { run_command, start_command }
import ./scenes/helpers { failure, output_of, with_book }

// Runs a test's commands on a machine that has the program, and no files.
pub fn on_machine(scene: fn()) { scenarios.run(main, autostart: false, scene) }

test "a wrong book, page or name is refused" with scenarios {
  with_book(3, () => {
    expect output_of("init b --pages 3") == "The book has 3 pages.\n"
    expect run_command("init b --pages 4")
      == failure(1, "that folder already has a book, of 3 pages")
    expect run_command("claim b 4 --as Ann") == failure(1, "the book has only 3 pages")
    expect run_command("status b/pages")
      == failure(1, "that folder has no book in it (start one with init)")
    expect run_command("status c") == failure(3, "c: no such file or folder")
    expect run_command("claim b 0 --as Ann").exit_code == 2
    for name in ["", "' Ann'", "'Ann '", "A\u{1b}nn"] {
      result = run_command("claim b 1 --as={name}")
      expect result.exit_code == 2 and result.stderr.contains("has to be printable")
    }

    expect run_command("--help").stdout.contains("usage")
  })
}

test "a reader that goes away ends the tool with 141" with scenarios {
  with_book(1, () => {
    process = start_command("status b")
    process.close_output()
    expect process.wait_for_exit(1m) == 141
  })
}
