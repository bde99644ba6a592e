// Books whose joins were saved by earlier versions, under other rules.
import json
import tasks
import server/scenarios { remove_file, write_file }
import ../carry { Carry }
import ../join { Join }
import ../model { Draft }
import ./books { age_joins }
import ./helpers { SmallBookPage, output_of, submit, with_book }

type SavedJoin = current | absent | older(carried: [Text; 4], rules: Int) | verbatim(Text)

// Three finished pages, of which the second has a join that carries something wrong.
data MisjoinedBook { pages: [Text; 3], joins: [SavedJoin; 2] }

fn leave_join(left: Int, saved: SavedJoin) {
  file = "b/joins/{left}.json"
  match saved {
    :current => {}
    :absent => remove_file(file)
    :older(values, rules) => {
      var carried = Carry.fresh(1)
      for column, text in values { carried.above[column] = :known(text) }
      write_file(file, json.encode(Join { left_revision: 1, right_revision: 1, carried, rules }))
    }
    :verbatim(text) => write_file(file, text)
  }
}

// Submits `page_4`, which has to report just `joins`. The index then has to begin with `entries`.
fn expect_goes_no_further(book: MisjoinedBook, page_4: Str, joins: [Str], entries: [Str]) {
  with_book(4, () => {
    for at, source in book.pages { _ = submit(at + 1, source) }
    for at, saved in book.joins { leave_join(at + 1, saved) }
    expect output_of("status b").contains("Join 2-3: open")

    expect submit(4, page_4) == "Page 4 is saved.\n{joins.join("\n")}\n"
    expect output_of("index b").starts_with("{entries.join("\n")}\n")
    expect not output_of("status b").contains("open")
  })
}

// Returns what's printed by one more submission, once `prepare` has been at the book.
fn resumed(pages: [Draft?], number: Int, draft: Draft, prepare: fn()) -> Text {
  var printed = ""
  with_book(pages.size, () => {
    for at, slot in pages {
      if slot is some(page) { _ = submit(at + 1, page.source(at + 1)) }
    }

    prepare()
    printed = submit(number, draft.source(number)) + output_of("status b") + output_of("index b")
    expect not output_of("status b").contains("open")
  })

  printed
}

test "a date that an earlier version ran together in a saved join goes no further" with scenarios {
  first_version_join = `{"left_revision":1,"right_revision":1,"carried":{"above":[{"known":"2"},`
    + `{"known":"Mar March"},{"known":"1742 1743"},{"known":"Oakley"}]}}`

  expect_goes_no_further(
    MisjoinedBook {
      pages: [
        "9|Mar|1742|Oakley|John, son of ->",
        "->|March|1743|do|William Smith\n2|do|do|do|Ann Cole",
        "5|do|do|do|Hugh ->",
      ],
      joins: [:current, :verbatim(first_version_join)],
    },
    page_4: "->||||Dale",
    joins: [
      "Joined pages 3 and 4, carrying 5 March 1743 | Oakley",
      "  3-4 | 5 March 1743 | Oakley | Hugh Dale",
    ],
    entries: [
      "1-2 | 9 Mar 1742 | Oakley | John, son of William Smith",
      "2 | 2 March 1743 | Oakley | Ann Cole",
    ],
  )
}

test "two dates that a saved join ran together at a dash go no further" with scenarios {
  expect_goes_no_further(
    MisjoinedBook {
      pages: ["-|Mar|174-|Oakley|John ->", "->10||1743||Smith", "do|do|do|do|Ann"],
      joins: [:absent, :older(["-10", "Mar", "174-1743", "Oakley"], rules: 2)],
    },
    page_4: "do|do|do|do|Hugh",
    joins: [
      "Joined pages 1 and 2, carrying - Mar 174- | Oakley",
      "  1-2 | - Mar 174- | Oakley | John Smith",
      "Rejoined pages 2 and 3, carrying 10 Mar 1743 | Oakley",
      "Joined pages 3 and 4, carrying 10 Mar 1743 | Oakley",
    ],
    entries: ["1-2 | - Mar 174- | Oakley | John Smith"],
  )
}

test "a place that a saved join doubled goes no further" with scenarios {
  expect_goes_no_further(
    MisjoinedBook {
      pages: ["9|Mar|1742|Nether Stowey|John ->", "->|||Stowey|Smith", "do|do|do|do|Ann"],
      joins: [:absent, :older(["9", "Mar", "1742", "Nether Stowey Stowey"], rules: 2)],
    },
    page_4: "do|do|do|do|Hugh",
    joins: [
      "Joined pages 1 and 2, carrying 9 Mar 1742 | Nether Stowey",
      "  1-2 | 9 Mar 1742 | Nether Stowey | John Smith",
      "Rejoined pages 2 and 3, carrying 9 Mar 1742 | Nether Stowey",
      "Joined pages 3 and 4, carrying 9 Mar 1742 | Nether Stowey",
    ],
    entries: ["1-2 | 9 Mar 1742 | Nether Stowey | John Smith"],
  )
}

test "a ditto mark that a saved join took for a value goes no further" with scenarios {
  expect_goes_no_further(
    MisjoinedBook {
      pages: ["7|Mar|1742|Oakley|Mary", "8|’’|,,|ditto.|John", "9|do|do|do|Ann"],
      joins: [
        :older(["7", "Mar", "1742", "Oakley"], rules: 2),
        :older(["8", "’’", ",,", "ditto."], rules: 2),
      ],
    },
    page_4: "do|do|do|do|Hugh",
    joins: ["Joined pages 3 and 4, carrying 9 Mar 1742 | Oakley"],
    entries: ["1 | 7 Mar 1742 | Oakley | Mary", "2 | 8 Mar 1742 | Oakley | John"],
  )
}

test "a ditto mark that a saved join missed for an invisible character goes no further"
    with scenarios {
  expect_goes_no_further(
    MisjoinedBook {
      pages: ["7|Mar|1742|Oakley|Mary", "8|do\u{200b}|do|do|John", "9|do|do|do|Ann"],
      joins: [
        :older(["7", "Mar", "1742", "Oakley"], rules: 3),
        :older(["8", "do\u{200b}", "1742", "Oakley"], rules: 3),
      ],
    },
    page_4: "do|do|do|do|Hugh",
    joins: ["Joined pages 3 and 4, carrying 9 Mar 1742 | Oakley"],
    entries: ["1 | 7 Mar 1742 | Oakley | Mary", "2 | 8 Mar 1742 | Oakley | John"],
  )
}

test "a book with an earlier version's joins gives the answers of a new one" (
  pages: [Draft?; 5],
  number: SmallBookPage,
  draft: Draft,
) with scenarios {
  set_time_limit(120s)
  right = resumed(pages, number, draft, () => {})
  expect resumed(pages, number, draft, () => age_joins(5, spoil: false)) == right

  // A wrong join is also listed as open, or reported as it's made again.
  printed = resumed(pages, number, draft, () => age_joins(5, spoil: true))
  expect not printed.contains("stale")
  expect right.lines().all(line => printed.lines().has(line))
}

test "submissions at once leave none of an earlier version's joins open" with scenarios {
  set_time_limit(120s)
  with_book(5, () => {
    for at, month in ["Mar", "do", "do", "do"] { _ = submit(at + 1, "|{month}|||x") }
    age_joins(5, spoil: each(false, true))

    // Together, the two corrections leave page 3 with the month that it had.
    changes = [(1, "|Apr|||x"), (2, "|Mar|||x"), (5, "|do|||x")]
    printed =
      simulate(only: [], () => tasks.map_index(3, at => submit(changes[at].0, changes[at].1)))
    expect not printed.join("").contains("stale")
    expect not output_of("status b").contains("open")
    expect output_of("index b").contains("5 | Mar |  | x")
  })
}
