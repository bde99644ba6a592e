// What a volunteer may type on a new page, and what it's refused for.
import server/scenarios { run_command }
import ./helpers { claim_page, failure, output_of, save_page, saved_files, submit, with_book }

test "a transcription with a mistake isn't saved, and the claim is kept" with scenarios {
  with_book(1, () => {
    claim_page(1, "Ann")
    expect run_command("submit b 1 --as Ann", input: "||||a\nb")
      == failure(1, "line 2: expected day | month | year | place | entry")
    expect run_command("submit b 1 --as Ann", input: [0xff])
      == failure(1, "the transcription isn't UTF-8 text")
    expect run_command("submit b 1 gone --as Ann") == failure(3, "gone: no such file or folder")
    expect run_command("show b 1") == failure(1, "that page hasn't been submitted")
    expect output_of("status b") == "Page 1: claimed by Ann\nFree pages: none\n"
  })
}

test "a ditto mark that stands for part of a place is refused" with scenarios {
  with_book(1, () => {
    claim_page(1, "Ann")
    place = each("Little do", "do Magna", "Little\u{a0}do.", "Little ’’")
    expect run_command("submit b 1 --as Ann", input: "|||Great Oakley|a\n|||{place}|b")
      == failure(1, "line 2: a ditto mark has to be alone in its column")
  })
}

test "two files that each begin with a byte-order mark can be joined" with scenarios {
  with_book(1, () => {
    source = "\u{feff}7 | Mar | 1742 | Oakley | Mary\n\u{feff}\" | \" | \" | \" | John\n"
    _ = submit(1, source)
    expect output_of("index b")
      .starts_with("1 | 7 Mar 1742 | Oakley | Mary\n1 | 7 Mar 1742 | Oakley | John\n\n")
    expect output_of("show b 1") == source
  })
}

test "an invisible character inside a ditto mark is refused" with scenarios {
  with_book(1, () => {
    claim_page(1, "Ann")
    expect run_command("submit b 1 --as Ann", input: "|||Oakley|a\n|||dit\u{ad}to|b")
      == failure(1, "line 2: there's an invisible character inside a ditto mark")
  })
}

test "an entry that begins with # is refused, though a saved one is still a comment"
    with scenarios {
  with_book(2, () => {
    save_page(1, "7 | Feb | 1742 | Oakley | Tom Hart\n#8 | Mar | 1742 | Ashby | struck out\n")
    claim_page(2, "Bob")
    source = "#faded\n9 | \" | \" | \" | Ann Cole\n#1 | Mar | 1742 | Ashby | Mary Reed\n"
    expect run_command("submit b 2 --as Bob", input: source)
      == failure(1, "line 3: put a space after the # for a comment, or else remove the #")
    expect output_of("status b").contains("Page 2: claimed by Bob\n")

    expect output_of("submit b 2 --as Bob", input: source.replace("#1", "# 1"))
      == "Page 2 is saved.\nJoined pages 1 and 2, carrying 7 Feb 1742 | Oakley\n"
  })
}

test "a mistyped arrow is refused, and the claim is kept" with scenarios {
  with_book(3, () => {
    save_page(1, "7 | Mar | 1742 | Oakley | Mary Reed\n9 | \" | \" | \" | Tom Cole = ->\n")
    claim_page(2, "Bob")
    before = saved_files()
    (source, line_number) = each(
      ("-> | | | | Ann Hale\n10 | \" | \" | \" | John, son of Wil= →\n", 2),
      ("→ | | | | liam\n", 1),
      ("| | | | -> Ann Hale\n", 1),
    )

    expect run_command("submit b 2 --as Bob", input: source) == failure(
      1,
      "line {line_number}: for an arrow, type -> at the very start or end of the line",
    )
    expect saved_files() == before
  })
}

test "a loss elsewhere on the page doesn't excuse an arrow between two entries" with scenarios {
  with_book(1, () => {
    claim_page(1, "Bob")
    source = "lost\n7 | Mar | 1742 | Oakley | Mary Reed\n-> | | | | William Smith\n"
    expect run_command("submit b 1 --as Bob", input: source)
      == failure(1, "line 3: only the first entry can begin with ->")
  })
}
