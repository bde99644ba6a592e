// Taking a page back. Those that race or crash are in races.tests and crashes.tests.
import server/scenarios { main_host, read_file, run_command, write_file }
import ./books { age_joins }
import ./helpers {
  claim_page, failure, first_page, output_of, save_page, saved_files, second_page, submit,
  with_book, withdraw,
}

test "a withdrawn page is missing and free, and no earlier text comes back" with scenarios {
  with_book(3, () => {
    _ = submit(1, first_page)
    readers = ["index b", "losses b", "status b", "show b 2"]
    untouched = readers.map(reader => run_command(reader))

    claim_page(2, "Bob")
    _ = output_of("submit b 2 --as Bob", input: "||||earlier")
    source = each(second_page, "blank", "lost", "->||||Smith\nlost\n||||Ann")
    _ = submit(2, source)
    if each(false, true) { claim_page(2, "Ann") }

    expect withdraw(2) == "Page 2 is withdrawn.\n"
    expect readers.map(reader => run_command(reader)) == untouched
    expect run_command("submit b 2 --as Ann", input: source)
      == failure(1, "claim that page before you submit it")
    expect output_of("claim b --as Cy") == "Page 2 is yours.\n"
  })
}

test "a withdrawn page's next submission is a first one, even with the same text" with scenarios {
  with_book(3, () => {
    sources = [first_page, second_page, "blank"]
    number = each(1..=3)
    for other in 1..=3 {
      if other != number { _ = submit(other, sources[other - 1]) }
    }

    first = (submit(number, sources[number - 1]), output_of("status b"))
    if each(false, true) { _ = submit(number, "||||corrected") }
    _ = withdraw(number)
    expect (submit(number, sources[number - 1]), output_of("status b")) == first
  })
}

test "only the latest text's volunteer can withdraw it, and a refusal changes nothing"
    with scenarios {
  with_book(5, () => {
    for number in 1..=3 { _ = submit(number, "||||a") }
    claim_page(2, "Bob")
    _ = output_of("submit b 2 --as Bob", input: "||||b")
    for number in [3, 4] { claim_page(number, "Cy") }
    before = saved_files()

    for (number, name, author) in [
      (2, "Ann", "Bob"),
      (2, "bob", "Bob"),
      (3, "Bob", "Ann"),
      (3, "Cy", "Ann"),
    ] {
      expect run_command("withdraw b {number} --as {name}")
        == failure(1, "only {author}, who submitted that page, can withdraw it")
    }

    for number in 4..=6 {
      for name in ["Ann", "Cy"] {
        result = run_command("withdraw b {number} --as {name}")
        expect result.exit_code == 1 and result == run_command("show b {number}")
      }
    }

    expect run_command("withdraw b 1").exit_code == 2
    expect saved_files() == before
  })
}

test "a page isn't withdrawn from under someone who's correcting it" with scenarios {
  with_book(3, () => {
    for number in 1..=3 { _ = submit(number, "||||a") }
    claim_page(2, "Bob")
    before = saved_files()
    expect run_command("withdraw b 2 --as Ann") == failure(1, "that page is claimed by Bob")
    expect saved_files() == before

    _ = output_of("release b 2 --as Ann --force")
    expect withdraw(2) == "Page 2 is withdrawn.\n"
  })
}

test "a page keeps its text if its file is damaged, or its joins can't be removed" with scenarios {
  with_book(3, () => {
    for number in 1..=3 { _ = submit(number, "||||a") }
    path = each("b/pages/2.json", "b/joins/1.json", "b/joins/2.json")
    if path.contains("pages") {
      write_file(path, "?")
    } else {
      main_host().edit_disk((edit disk) => disk.denied = [path])
    }

    before = read_file("b/pages/2.json")
    result = run_command("withdraw b 2 --as Ann")
    expect result.exit_code == 3 and result.stderr.contains(path)
    expect read_file("b/pages/2.json") == before
  })
}

test "a page that was typed under the wrong number is taken back, and then typed" with scenarios {
  with_book(5, () => {
    for at, source in [
      "7 | Mar | 1742 | Oakley | Mary Reed\n9 | \" | \" | \" | John, son of Wil= ->\n",
      "3 | Jun | 1760 | Ashby | Tom Hill\n",
      "2 | Apr | \" | \" | Ann Cole\n",
      "5 | \" | \" | \" | Eve Cole\n",
    ] {
      save_page(at + 1, source)
    }

    expect output_of("index b") == """
      1 | 7 Mar 1742 | Oakley | Mary Reed
      2 | 3 Jun 1760 | Ashby | Tom Hill
      3 | 2 Apr 1760 | Ashby | Ann Cole
      4 | 5 Apr 1760 | Ashby | Eve Cole

      Unfinished:
      1 | 9 Mar 1742 | Oakley | John, son of Wil= -> | no later page has its ending

      4 finished, 1 unfinished. Pages missing: 5.

      """
    expect withdraw(2) == "Page 2 is withdrawn.\nRejoined pages 3 and 4, carrying 2 Apr ? | ?\n"
    expect output_of("index b") == """
      1 | 7 Mar 1742 | Oakley | Mary Reed

      Unfinished:
      1 | 9 Mar 1742 | Oakley | John, son of Wil= -> | awaits page 2
      3 | 2 Apr ? | ? | Ann Cole | awaits page 2
      4 | 5 Apr ? | ? | Eve Cole | awaits page 2

      1 finished, 3 unfinished. Pages missing: 2, 5.

      """
    expect output_of("claim b --as Bob") == "Page 2 is yours.\n"
    expect output_of("submit b 2 --as Bob", input: "-> | | | | liam Smith\n") == """
      Page 2 is saved.
      Joined pages 1 and 2, carrying 9 Mar 1742 | Oakley
        1-2 | 9 Mar 1742 | Oakley | John, son of William Smith
      Joined pages 2 and 3, carrying 9 Mar 1742 | Oakley
      Rejoined pages 3 and 4, carrying 2 Apr 1742 | Oakley

      """
    expect run_command("withdraw b 2 --as Ann")
      == failure(1, "only Bob, who submitted that page, can withdraw it")
    expect run_command("withdraw b 5 --as Ann") == failure(1, "that page hasn't been submitted")
    expect output_of("status b") == """
      Page 1: revision 1 by Ann
      Page 2: revision 1 by Bob
      Page 3: revision 1 by Ann
      Page 4: revision 1 by Ann
      Free pages: 5

      """
  })
}

test "a withdrawal redoes the joins that it reaches, and no others" with scenarios {
  with_book(6, () => {
    for at, source in [
      "9|Mar|1742|Oakley|a ->",
      "blank",
      "->||||b ->",
      "->||||c\n2|Apr|1743|Elm|d",
      "do||||e",
      "do||||f",
    ] {
      _ = submit(at + 1, source)
    }

    if each(false, true) { age_joins(6, spoil: false) }
    expect withdraw(1) == """
      Page 1 is withdrawn.
      Rejoined pages 2 and 3, carrying ? ? ? | ?
      Rejoined pages 3 and 4, carrying ? ? ? | ?
        3-4 | ? ? ? | ? | -> b c | awaits page 1

      """
    expect not output_of("status b").contains("open")
    expect withdraw(4) == "Page 4 is withdrawn.\nRejoined pages 5 and 6, carrying ? ? ? | ?\n"
    for number in [5, 6] { expect withdraw(number) == "Page {number} is withdrawn.\n" }
  })
}

test "only a later damaged page troubles a withdrawal, which says that it went through"
    with scenarios {
  with_book(5, () => {
    for number in 1..=5 { _ = submit(number, "||||a") }
    save_page(3, "?")
    expect withdraw(4) == "Page 4 is withdrawn.\n"

    damage = "b/pages/3.json is damaged: expected day | month | year | place | entry"
    expect run_command("withdraw b 1 --as Ann")
      == failure(3, "the page is withdrawn, but a later join may be open: {damage}")
    expect run_command("show b 1") == failure(1, "that page hasn't been submitted")
  })
}
