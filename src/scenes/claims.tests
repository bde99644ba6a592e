// Who holds a page, and who may submit it.
import server/scenarios { CommandResult, run_command, write_file }
import ../join { Join }
import ./helpers {
  claim_page, failure, first_page, output_of, replacement_warning, save_page, second_page, submit,
  with_book, withdraw,
}

type Action = claim_it | claim_next | submit | release | withdraw

test "a page has one holder at a time" with scenarios {
  with_book(3, () => {
    expect output_of("claim b 2 --as Ann") == "Page 2 is yours.\n"
    expect output_of("claim b 2 --as Ann") == "Page 2 is yours.\n"
    expect run_command("claim b 2 --as Bob") == failure(1, "that page is claimed by Ann")
    expect run_command("release b 2 --as Bob") == failure(1, "that page is claimed by Ann")
    expect output_of("status b") == "Page 2: claimed by Ann\nFree pages: 1, 3\n"

    expect output_of("release b 2 --as Ann") == "Page 2 is released.\n"
    expect output_of("claim b 2 --as Bob") == "Page 2 is yours.\n"
    expect output_of("release b 2 --as Ann --force") == "Page 2 is released.\n"
    expect output_of("status b") == "Free pages: 1-3\n"
  })
}

test "a claim with no page gets the first free one" with scenarios {
  with_book(3, () => {
    claim_page(2, "Ann")
    expect output_of("claim b --as Bob") == "Page 1 is yours.\n"
    expect output_of("claim b --as Bob") == "Page 3 is yours.\n"
    expect run_command("claim b --as Bob") == failure(1, "there's no free page")
  })
}

test "claiming a page that has a text warns whose it is" with scenarios {
  with_book(60, () => {
    save_page(2, "7 | Mar | 1742 | Oakley | Mary Reed\n")
    expect run_command("claim b 2 --as Bob")
      == CommandResult { stdout: "Page 2 is yours.\n", stderr: replacement_warning(2, "Ann") }
  })
}

test "whatever came before, a claim that succeeds names the author of any text it puts at risk" (
  steps: List<(Action, Bool)>,
) with scenarios {
  set_time_limit(120s)
  with_book(1, () => {
    var author: Text? = none
    for at, (action, is_ann) in steps {
      name = if is_ann { "Ann" } else { "Bob" }
      arguments = match action {
        :claim_it => "claim b 1"
        :claim_next => "claim b"
        :submit | :release | :withdraw => "{action.name} b 1"
      }

      result = run_command("{arguments} --as {name}", input: "||||entry {at}")
      if result.exit_code != 0 {
        expect not result.stderr.contains("replace")
        continue
      }

      match action {
        :claim_it | :claim_next => expect result == CommandResult {
          stdout: "Page 1 is yours.\n",
          stderr: author.map(last => replacement_warning(1, last)) else "",
        }
        :submit => author = copy name
        :withdraw => author = none
        :release => {}
      }
    }
  })
}

test "only the holder can submit or correct a page, but a repeat is harmless" with scenarios {
  with_book(2, () => {
    write_file("one", first_page)
    unclaimed = failure(1, "claim that page before you submit it")
    expect run_command("submit b 1 one --as Ann") == unclaimed
    claim_page(1, "Ann")
    expect run_command("submit b 1 one --as Bob") == failure(1, "that page is claimed by Ann")
    expect output_of("submit b 1 one --as Ann") == "Page 1 is saved.\n"
    expect run_command("submit b 1 --as Ann", input: "blank") == unclaimed
    expect run_command("submit b 1 one --as Bob") == unclaimed
    expect output_of("claim b --as Cy") == "Page 2 is yours.\n"

    claim_page(1, "Bob")
    expect output_of("submit b 1 one --as Ann") == "Page 1 is saved.\n"
    expect output_of("status b").starts_with("Page 1: revision 1 by Ann, claimed by Bob\n")
    expect output_of("show b 1") == first_page

    _ = output_of("submit b 1 --as Bob", input: "blank")
    expect run_command("submit b 1 one --as Ann") == unclaimed
    expect output_of("status b").starts_with("Page 1: revision 2 by Bob\n")
  })
}

test "a page that's being corrected keeps its old text in the index" with scenarios {
  with_book(2, () => {
    _ = submit(1, first_page)
    claim_page(1, "Bob")
    expect submit(2, second_page).contains("Joined pages 1 and 2")
    during = output_of("index b")
    expect during.ends_with("3 finished, 0 unfinished. No pages missing.\n")

    _ = output_of("release b 1 --as Bob")
    expect output_of("index b") == during
  })
}

test "the status shows a correction, an open join and a page that was freed by force"
    with scenarios {
  with_book(5, () => {
    save_page(1, "7 | Mar | 1742 | Oakley | Mary Reed\n")
    save_page(2, "8 | \" | \" | \" | John Cole\n")
    for (number, name) in [(2, "Bob"), (4, "Cy")] { claim_page(number, name) }

    expect run_command("withdraw b 2 --as Ann") == failure(1, "that page is claimed by Bob")
    expect output_of("release b 4 --as Ann --force") == "Page 4 is released.\n"
    expect output_of("status b") == """
      Page 1: revision 1 by Ann
      Page 2: revision 1 by Ann, claimed by Bob
      Join 1-2: open
      Free pages: 3-5

      """
  })
}
