// Books in the states that tests on several subjects begin from.
import json { Json }
import server/scenarios { read_file, write_file }
import ../carry { Carry, Value }
import ../join { Join }
import ./helpers { claim_page, output_of, submit, with_book }

// A join as the first version saved it.
data FirstJoin { left_revision: Int, right_revision: Int, carried: Carry }
FirstJoin is Json

// Rewrites the joins as the first version's. If `spoil` is set, all that they carry is wrong.
pub fn age_joins(page_count: Int, spoil: Bool) {
  for left in 1..page_count {
    var saved = json.decode_saved<Join>(read_file("b/joins/{left}.json") else continue)
    if spoil {
      saved.carried.above = [Value.known("stale"); 4]
      if edit saved.carried.unfinished is some(entry) { entry.values = [Value.known("stale"); 4] }
    }

    Join { left_revision, right_revision, carried, .. } = take saved
    write_file("b/joins/{left}.json", json.encode(FirstJoin {
      left_revision,
      right_revision,
      carried,
    }))
  }
}

// Ann holds page 2, Bob holds page 3, and Cy is correcting page 1. Page 4 is finished. One entry
// runs from page 1 to page 3, and the place on page 4 comes from page 1.
pub fn with_busy_book(scene: fn()) {
  with_book(4, () => {
    _ = submit(1, "7|Mar|1742|Okeley|John ->")
    _ = submit(4, "9|do|do|do|Mary")
    for (number, name, source) in [
      (1, "Cy", "7|Mar|1742|Oakley|John ->"),
      (2, "Ann", "->||||son of ->"),
      (3, "Bob", "->||||William"),
    ] {
      claim_page(number, name)
      write_file("page{number}", source)
    }

    scene()
  })
}

pub const submissions: List<Text> = [
  "submit b 1 page1 --as Cy",
  "submit b 2 page2 --as Ann",
  "submit b 3 page3 --as Bob",
]

pub const final_index = """
  1-3 | 7 Mar 1742 | Oakley | John son of William
  4 | 9 Mar 1742 | Oakley | Mary

  2 finished, 0 unfinished. No pages missing.

  """

// Ann's page 2 gives its place to pages 3 and 4. Bob holds page 1, and Cy is correcting page 3.
pub fn with_wrong_page(scene: fn()) {
  with_book(5, () => {
    for at, place in ["Ashby", "do", "do", "do"] { _ = submit(at + 2, "|||{place}|x") }
    write_file("page", "|Mar||do|y")
    for (number, name) in [(1, "Bob"), (3, "Cy")] { claim_page(number, name) }
    scene()
  })
}

pub const withdrawal = "withdraw b 2 --as Ann"

// Pages 1 and 3 are finished, and page 2 is free. Returns the status after its submission, where a
// later power cut may have left joins open, since they aren't synced.
pub fn expect_first_submission() -> Text {
  printed = submit(2, "|||Ashby|x")
  for left in [1, 2] { expect printed.contains("\nJoined pages {left} and") }
  status = output_of("status b")
  expect status.contains("Page 2: revision 1 by Ann\n")
  expect output_of("index b").contains("5 |  | Ashby | x\n")
  status
}
