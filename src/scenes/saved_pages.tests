// Pages that earlier versions saved, which have to go on reading.
import server/scenarios { read_file, write_file }
import ./helpers { output_of, save_page, submit, with_book }

test "a page that an earlier version took with a ditto mark beside a word still reads"
    with scenarios {
  with_book(1, () => {
    _ = submit(1, "|||Little Oakley|a")
    saved = read_file("b/pages/1.json") else panic("the page was saved")
    write_file("b/pages/1.json", saved.replace("Oakley", "do"))
    expect output_of("index b")
      .starts_with("Unfinished:\n1 |  | Little do | a | its place is partly a ditto mark\n")
  })
}

test "the ditto marks that a word processor makes are filled in, on saved pages too"
    with scenarios {
  with_book(4, () => {
    save_page(1, "7 | Mar | 1742 | Oakley | Mary Reed\n")
    save_page(2, """
      8 | ’’ | ,, | Ditto. | John Cole
      "" | ‘’ | -"- | D° | Ann Cole
      9 | ‘‘ | '42 | St James’ | Tom Hart
      """)
    save_page(4, "8 | ’’ | 1743 | ditto. | Jane Webb\n")
    expect output_of("index b") == """
      1 | 7 Mar 1742 | Oakley | Mary Reed
      2 | 8 Mar 1742 | Oakley | John Cole
      2 | 8 Mar 1742 | Oakley | Ann Cole
      2 | 9 Mar '42 | St James’ | Tom Hart

      Unfinished:
      4 | 8 ? 1743 | ? | Jane Webb | awaits page 3

      4 finished, 1 unfinished. Pages missing: 3.

      """
  })
}

test "invisible characters hide no ditto mark, arrow or comment on a saved page" with scenarios {
  with_book(4, () => {
    save_page(1, """
      \u{feff}7 | Mar | 1742 | Oakley | Mary Reed
      \u{feff}" | " | " | " | John Reed
      \u{feff}# day|month|year|place|entry
      9 | \u{200b}"\u{200c} | \u{2060} do \u{200d} | " | Tom, son of Wil=\u{ad} ->\u{200b}
      """)
    save_page(2, """
      # checked
      \u{feff}-> | \u{200b} | | | liam Smith
      10 | " | " | Oak\u{ad}ley | Ann Cole
      """)
    save_page(4, "2 | Apr | \u{ad}\" | Ashby | Eve Hale\n")
    expect output_of("index b") == """
      1 | 7 Mar 1742 | Oakley | Mary Reed
      1 | 7 Mar 1742 | Oakley | John Reed
      1-2 | 9 Mar 1742 | Oakley | Tom, son of William Smith
      2 | 10 Mar 1742 | Oak\u{ad}ley | Ann Cole

      Unfinished:
      4 | 2 Apr ? | Ashby | Eve Hale | awaits page 3

      4 finished, 1 unfinished. Pages missing: 3.

      """
  })
}

test "saved pages keep their mistyped arrows, and the lines that would now be refused"
    with scenarios {
  with_book(2, () => {
    save_page(1, """
      7 | Mar | 1742 | Oakley | Mary, wife of ->\u{200b}
      8 | Mar | 1742 | Oakley | \u{200b}
      9 | Mar | 1742 | Oakley | Wil= →
      """)
    save_page(2, "→ | | | | liam\n")
    expect output_of("index b") == """
      1 | 7 Mar 1742 | Oakley | Mary, wife of ->\u{200b}
      1 | 8 Mar 1742 | Oakley | \u{200b}
      1 | 9 Mar 1742 | Oakley | Wil= →
      2 | → |  | liam

      4 finished, 0 unfinished. No pages missing.

      """
  })
}

test "a saved page's invisible characters are kept only where ignoring them would lose an entry"
    with scenarios {
  with_book(2, () => {
    save_page(1, """
      7 | Mar | 1742 | Oakley | Mary Reed
      \u{200b}#1 | Apr | 1742 | Ashby | Eve Hale
      8 | "\u{200b} | " | Little do\u{200b} | John Cole
      """)
    save_page(2, "\u{200b}# day|month|year|place|entry\n")
    expect output_of("index b") == """
      1 | 7 Mar 1742 | Oakley | Mary Reed
      1 | \u{200b}#1 Apr 1742 | Ashby | Eve Hale
      2 | \u{200b}# day month year | place | entry

      Unfinished:
      1 | 8 Apr 1742 | Little do | John Cole | its place is partly a ditto mark

      3 finished, 1 unfinished. No pages missing.

      """
  })
}
