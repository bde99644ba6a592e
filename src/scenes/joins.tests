// The joins that a submission makes, and what the volunteer is told of them.
import server/scenarios { run_command }
import ./helpers { failure, first_page, output_of, save_page, second_page, submit, with_book }

test "whoever finishes second makes the join" with scenarios {
  with_book(2, () => {
    sources = [first_page, second_page]
    (earlier, later) = each((1, 2), (2, 1))
    expect submit(earlier, sources[earlier - 1]) == "Page {earlier} is saved.\n"
    expect submit(later, sources[later - 1]) == """
      Page {later} is saved.
      Joined pages 1 and 2, carrying 9 Mar 1742 | Oakley
        1-2 | 9 Mar 1742 | Oakley | John, son of William Smith

      """
  })
}

test "a later page waits in the index until the earlier one comes" with scenarios {
  with_book(2, () => {
    _ = submit(2, second_page)
    expect output_of("index b") == """
      Unfinished:
      2 | ? ? ? | ? | -> William Smith | awaits page 1
      2 | 2 Apr ? | ? | Ann Cole | awaits page 1

      0 finished, 2 unfinished. Pages missing: 1.

      """

    _ = submit(1, first_page)
    expect output_of("index b") == """
      1 | 7 Mar 1742 | Oakley | Mary Reed
      1-2 | 9 Mar 1742 | Oakley | John, son of William Smith
      2 | 2 Apr 1742 | Oakley | Ann Cole

      3 finished, 0 unfinished. No pages missing.

      """
  })
}

test "a date that's written again after a break is for the lines below" with scenarios {
  with_book(2, () => {
    _ = submit(1, "9 | Mar | 1742 | Oakley | John, son of ->\n")
    expect submit(2, "-> | March | 1743 | \" | William Smith\n2 | \" | \" | \" | Ann Cole\n") == """
      Page 2 is saved.
      Joined pages 1 and 2, carrying 9 Mar 1742 | Oakley
        1-2 | 9 Mar 1742 | Oakley | John, son of William Smith

      """
    expect output_of("index b") == """
      1-2 | 9 Mar 1742 | Oakley | John, son of William Smith
      2 | 2 March 1743 | Oakley | Ann Cole

      2 finished, 0 unfinished. No pages missing.

      """
  })
}

test "a join in the middle of an entry carries the last date written" with scenarios {
  with_book(3, () => {
    _ = submit(1, "30 | Dec | 1742 | Oakley | Mary Reed\n31 | do | do | do | John, ->\n")
    _ = submit(3, "-> | do | | | William Smith\n4 | do | do | do | Ann Cole\n")
    expect submit(2, "-> | Jan | 1743 | | son of ->\n") == """
      Page 2 is saved.
      Joined pages 1 and 2, carrying 31 Dec 1742 | Oakley
      Joined pages 2 and 3, carrying 31 Jan 1743 | Oakley
        1-3 | 31 Dec 1742 | Oakley | John, son of William Smith

      """
    expect output_of("index b") == """
      1 | 30 Dec 1742 | Oakley | Mary Reed
      1-3 | 31 Dec 1742 | Oakley | John, son of William Smith
      3 | 4 Jan 1743 | Oakley | Ann Cole

      3 finished, 0 unfinished. No pages missing.

      """
  })
}

test "the second volunteer is told when a place is left partly a ditto mark" with scenarios {
  with_book(2, () => {
    _ = submit(1, "8 | Mar | 1742 | Little do | John son of ->")
    expect submit(2, "-> | | | | Tom") == """
      Page 2 is saved.
      Joined pages 1 and 2, carrying 8 Mar 1742 | Little do
        1-2 | 8 Mar 1742 | Little do | John son of Tom | its place is partly a ditto mark

      """
  })
}

test "a join reports a marriage with its =" with scenarios {
  with_book(3, () => {
    save_page(1, "7 | Mar | 1742 | Oakley | Mary Reed\n9 | \" | \" | \" | Tom Cole = ->\n")
    expect submit(2, """
      # checked →
      \u{feff}-> | | | | Ann Hale
      10 | " | " | " | Eve Hill, moved Ashby → Oakley
      11 | " | " | | ->
      """)
      == """
        Page 2 is saved.
        Joined pages 1 and 2, carrying 9 Mar 1742 | Oakley
          1-2 | 9 Mar 1742 | Oakley | Tom Cole = Ann Hale

        """
  })
}

test "the second volunteer is told when the arrows don't agree" with scenarios {
  with_book(3, () => {
    _ = submit(1, first_page)
    _ = submit(3, "->||||Dale")
    expect submit(2, "2|Apr|do|do|Ann Cole") == """
      Page 2 is saved.
      Joined pages 1 and 2, carrying 9 Mar 1742 | Oakley
        1 | 9 Mar 1742 | Oakley | John, son of -> | no later page has its ending
      Joined pages 2 and 3, carrying 2 Apr 1742 | Oakley
        3 |  |  | -> Dale | no earlier page has its beginning

      """
  })
}

test "a correction redoes the joins that it reaches, and no others" with scenarios {
  with_book(5, () => {
    for at, place in ["Okeley", "do", "do", "Ashby", "do"] {
      _ = submit(at + 1, "||1742|{place}|x")
    }

    expect submit(1, "||1742|Oakley|x") == """
      Page 1 is saved.
      Rejoined pages 1 and 2, carrying ? ? 1742 | Oakley
      Rejoined pages 2 and 3, carrying ? ? 1742 | Oakley
      Rejoined pages 3 and 4, carrying ? ? 1742 | Oakley

      """
    expect not output_of("index b").contains("Okeley")
  })
}

test "a lost leaf is joined like any page, and joined again when it turns up" with scenarios {
  with_book(3, () => {
    save_page(1, "7 | Mar | 1742 | Oakley | Mary Reed\n9 | \" | \" | \" | John, son of ->\n")
    save_page(3, """
      -> | Apr | 1743 | | William Smith
      2 | " | " | " | Ann Cole
      5 | " | " | Ashby | Tom Hale
      """)
    expect submit(2, "# Torn out.\nlost\n") == """
      Page 2 is saved.
      Joined pages 1 and 2, carrying 9 Mar 1742 | Oakley
        1 | 9 Mar 1742 | Oakley | John, son of -> | lost on page 2
      Joined pages 2 and 3, carrying ? ? ? | ?
        3 | ? Apr 1743 | ? | -> William Smith | lost on page 2

      """
    expect output_of("index b") == """
      1 | 7 Mar 1742 | Oakley | Mary Reed
      3 | 5 Apr 1743 | Ashby | Tom Hale

      Partly lost:
      1 | 9 Mar 1742 | Oakley | John, son of -> | lost on page 2
      3 | ? Apr 1743 | ? | -> William Smith | lost on page 2
      3 | 2 Apr 1743 | ? | Ann Cole | lost on page 2

      2 finished, 3 partly lost, 0 unfinished. No pages missing. Pages with losses: 2.

      """
    expect output_of("losses b") == "2 | 9 Mar 1742 | ? Apr 1743\n"
    expect output_of("show b 2") == "# Torn out.\nlost\n"
    expect run_command("claim b --as Cy") == failure(1, "there's no free page")

    expect submit(2, "-> | | | | Peter Fox\n30 | \" | \" | Elm | Jane, daughter of ->\n") == """
      Page 2 is saved.
      Rejoined pages 1 and 2, carrying 9 Mar 1742 | Oakley
        1-2 | 9 Mar 1742 | Oakley | John, son of Peter Fox
      Rejoined pages 2 and 3, carrying 30 Mar 1742 | Elm
        2-3 | 30 Mar 1742 | Elm | Jane, daughter of William Smith

      """
    expect output_of("index b").ends_with("\n5 finished, 0 unfinished. No pages missing.\n")
    expect output_of("losses b") == "No losses.\n"
  })
}

test "a loss that's marked later redoes the joins that it reaches, and no others" with scenarios {
  with_book(6, () => {
    for at, source in [
      "9|Mar|1742|Oakley|a ->",
      "blank",
      "blank",
      "->||||b\n2|Apr|1743|Elm|c",
      "do||||d",
      "do||||e",
    ] {
      _ = submit(at + 1, source)
    }

    expect submit(2, "lost") == """
      Page 2 is saved.
      Rejoined pages 1 and 2, carrying 9 Mar 1742 | Oakley
        1 | 9 Mar 1742 | Oakley | a -> | lost on page 2
      Rejoined pages 2 and 3, carrying ? ? ? | ?
      Rejoined pages 3 and 4, carrying ? ? ? | ?
        4 | ? ? ? | ? | -> b | lost on page 2

      """
    expect not output_of("status b").contains("open")
  })
}

test "a part whose arrow meets a loss on its own page isn't listed under a join" with scenarios {
  with_book(2, () => {
    _ = submit(1, "9|Mar|1742|Oakley|a ->\nlost")
    expect submit(2, "lost\n->||||b ->\nlost")
      == "Page 2 is saved.\nJoined pages 1 and 2, carrying ? ? ? | ?\n"
  })
}
