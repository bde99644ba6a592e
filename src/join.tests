import ./transcription

fn finished(number: PageNumber, source: Str, revision: Int = 1) -> FinishedPage {
  FinishedPage { number, revision, items: transcription.parse_new(source) }
}

// Page 4 has its own place, so nothing before it reaches page 5.
fn five_pages() -> List<FinishedPage> {
  [
    finished(1, "|||Oakley|a"),
    finished(2, "|||do|b"),
    finished(3, "|||do|c"),
    finished(4, "|||Ashby|d"),
    finished(5, "|||do|e"),
  ]
}

fn joins_of(pages: [FinishedPage]) -> Map<PageNumber, Join> {
  var joins = Map<PageNumber, Join>(), carry = Carry.fresh(1)
  for at in 1..pages.size {
    joins[at] = between(carry, pages[at - 1], pages[at])
    carry = joins[at].carried
  }

  joins
}

test "a break is open until it's joined, but only if both sides are finished" {
  expect open_joins(five_pages(), Map()) == [1, 2, 3, 4]
  expect open_joins(five_pages(), joins_of(five_pages())) == []
  expect open_joins(five_pages().filter(page => page.number != 3), Map()) == [1, 4]
}

test "a correction reopens its own joins, and the later ones that it reaches" {
  saved = joins_of(five_pages())
  var pages = five_pages()
  pages[1] = finished(2, "|||do|another name", revision: 2)
  expect open_joins(pages, saved) == [1, 2]

  pages[1] = finished(2, "|||Okeley|b", revision: 2)
  expect open_joins(pages, saved) == [1, 2, 3]
}

test "a join reads back as it was saved" (saved: Join) {
  expect json.decode_saved<Join>(json.encode(saved)) == saved
}
