import ./index as indexing
import ./join { FinishedPage }
import ./losses as finding
import ./model { Draft, Tear }
import ./transcription

// An empty source stands for a missing page.
fn pages_of(sources: [Str], is_saved: Bool = false) -> List<FinishedPage> {
  var pages = List<FinishedPage>()
  for at, source in sources {
    if source.is_empty() { continue }
    items = transcription.parse_as(source, is_saved)
    pages.push(FinishedPage { number: at + 1, revision: 1, items })
  }

  pages
}

fn losses_of(sources: [Str]) -> Text {
  pages = pages_of(sources)
  entries = indexing.entries(pages, sources.size)
  losses(finding.stretches(pages, entries, sources.size), entries)
}

fn index_of(sources: [Str], is_saved: Bool = false) -> Text {
  index(Index(pages_of(sources, is_saved), sources.size), sources.size)
}

const first = "7|Mar|1742|Oakley|Mary Reed\n9|do|do|do|John, son of Wil= ->"
const second = "->||||liam Smith\n2|Apr|do|do|Ann ->"
const third = "->||||Cole\n5|May|1743|Ashby|Hugh Dale\n6|do|do|do|Joan Dale"

test "a whole book" {
  expect index_of([first, second, third]) == """
    1 | 7 Mar 1742 | Oakley | Mary Reed
    1-2 | 9 Mar 1742 | Oakley | John, son of William Smith
    2-3 | 2 Apr 1742 | Oakley | Ann Cole
    3 | 5 May 1743 | Ashby | Hugh Dale
    3 | 6 May 1743 | Ashby | Joan Dale

    5 finished, 0 unfinished. No pages missing.

    """
}

test "nothing crosses a missing page" {
  expect index_of([first, "", second, "", ""]) == """
    1 | 7 Mar 1742 | Oakley | Mary Reed

    Unfinished:
    1 | 9 Mar 1742 | Oakley | John, son of Wil= -> | awaits page 2
    3 | ? ? ? | ? | -> liam Smith | awaits page 2
    3 | 2 Apr ? | ? | Ann -> | awaits page 2; awaits page 4

    1 finished, 3 unfinished. Pages missing: 2, 4-5.

    """
}

test "a broken month is joined, and so is a place, but a second day isn't" {
  expect index_of([
    "9 | Sep= | | Nether | ->",
    "-> 10 | tember | 1742 | Stowey | John Smith\ndo | do | do | do | Ann Cole",
  ]) == """
    1-2 | 9 September 1742 | Nether Stowey | John Smith
    2 | 10 September 1742 | Nether Stowey | Ann Cole

    2 finished, 0 unfinished. No pages missing.

    """
}

test "a dash for something unreadable doesn't join two dates" {
  expect index_of([
    "- | Mar | 174- | Oakley | John, son of ->",
    """
      -> 10 | | 1743 | | William Smith
      " | " | " | " | Ann Cole
      1?- | Sep- | 1742-= | " | Mary, wife of ->
      """,
    "-> 12 | tember | 3 | | Tom Hart\n\" | \" | \" | \" | Jane Webb",
  ]) == """
    1-2 | - Mar 174- | Oakley | John, son of William Smith
    2 | 10 Mar 1743 | Oakley | Ann Cole
    2-3 | 1?- Sep-tember 1742-3 | Oakley | Mary, wife of Tom Hart
    3 | 12 Sep-tember 1742-3 | Oakley | Jane Webb

    4 finished, 0 unfinished. No pages missing.

    """
}

test "the end of a place isn't doubled" {
  expect index_of([
    "9 | Mar | 1742 | Nether | John, ->",
    "-> | | | Stowey | son of ->",
    "-> | | | Stowey | William Smith\n10 | \" | \" | \" | Ann, wife of ->",
    "-> | | | Stowey | Tom Cole\n11 | \" | \" | Ashby | Mary ->",
    "-> | | | by | Reed",
  ]) == """
    1-3 | 9 Mar 1742 | Nether Stowey | John, son of William Smith
    3-4 | 10 Mar 1742 | Nether Stowey | Ann, wife of Tom Cole
    4-5 | 11 Mar 1742 | Ashby by | Mary Reed

    3 finished, 0 unfinished. No pages missing.

    """
}

test "a place that begins or ends with do is unfinished, as are the ditto marks below" {
  expect index_of([
    "7 | Mar | 1742 | Great Ashby | Mary\n8 | \" | \" | Little do | John son of ->\n",
    "-> | | | | Tom\n9 | \" | \" | \" | Eve\n10 | \" | \" | | ->\n",
    "-> | | | Do Magna | Ann\n11 | \" | \" | Vila do | Rui son of ->\n",
    "-> | | | Conde | Paulo\n12 | \" | \" | \" | Ines\n13 | \" | \" | Vila do | Ana, wife of ->\n",
    "",
  ]) == """
    1 | 7 Mar 1742 | Great Ashby | Mary
    3-4 | 11 Mar 1742 | Vila do Conde | Rui son of Paulo
    4 | 12 Mar 1742 | Vila do Conde | Ines

    Unfinished:
    1-2 | 8 Mar 1742 | Little do | John son of Tom | its place is partly a ditto mark
    2 | 9 Mar 1742 | Little do | Eve | its place is partly a ditto mark
    2-3 | 10 Mar 1742 | Do Magna | Ann | its place is partly a ditto mark
    4 | 13 Mar 1742 | Vila do | Ana, wife of -> | awaits page 5

    3 finished, 4 unfinished. Pages missing: 5.

    """
}

test "however an entry gets its place, it's finished unless do is the first or last of its words" {
  (mark, space) = (each("do", "Do", "DO", "dO"), each(" ", "\u{a0}", "\u{200b} \u{ad}"))
  (pattern, is_partial) = each(
    (each("Little_%", "%_Magna", "%_%", "%_Vila_%_Conde", "Vila_%_Conde_%"), true),
    (each("Vila_%_Conde", "Great_%ver", "%ver_Road", "Little_Li%", "Little-%", "Little_%."), false),
  )

  place = pattern.replace("_", space).replace("%", mark)
  reason = if is_partial { " | its place is partly a ditto mark" } else { "" }
  for cut in 1..=place.size {
    // The place is whole on one page, or broken anywhere that leaves a plain letter after the
    // break.
    if cut < place.size and not place[cut].is_letter() { continue }
    (start, rest) = (place[..cut], place[cut..])
    if rest.lower_ascii() is "do" | "do." { continue }
    sign = if rest.is_empty() { "" } else { "=" }
    printed = index_of(["|||{start}{sign}|a ->", "->|||{rest}|b\n|||do|c"], is_saved: true)
    expect printed.contains("1-2 |  | {place} | a b{reason}\n2 |  | {place} | c{reason}\n")
    expect printed.starts_with("Unfinished:") == is_partial
  }
}

test "a place that's only do is finished, and an entry with another reason gets no more" {
  expect entries_of(["|||d=|a ->", "->|||o|b\n|||Little do|c ->\nlost\n->|||do Magna|d"]) == [
    "1-2 |  | do | a b",
    "2 |  | Little do | c -> | lost on page 2",
    "2 | ? ? ? | do Magna | -> d | lost on page 2",
  ]
}

test "a = or a hyphen that's a word by itself is kept at a break" {
  expect index_of([
    "7 | Mar | 1742 | Oakley | Tom Cole ->\n",
    "-> | | | | = ->\n",
    "-> | | | | Ann Hale\n8 | \" | \" | \" | John Reed - ->\n",
    "-> | | | | weaver\n9 | \" | \" | \" | = ->\n",
    "-> | | | | Eve Hill\n10 | \" | \" | \" | Mary Reed = Wil= ->\n",
    "-> | | | | liam Smith- ->\n",
    "-> | | | | Jones\n",
  ]) == """
    1-3 | 7 Mar 1742 | Oakley | Tom Cole = Ann Hale
    3-4 | 8 Mar 1742 | Oakley | John Reed - weaver
    4-5 | 9 Mar 1742 | Oakley | = Eve Hill
    5-7 | 10 Mar 1742 | Oakley | Mary Reed = William Smith-Jones

    4 finished, 0 unfinished. No pages missing.

    """
}

test "a later part doesn't settle a year that awaits a page" {
  expect index_of([
    "7 | Mar | 1741 | Oakley | Mary Reed",
    "",
    "9 | Mar | do | Ashby | John, son of ->",
    "-> | Apr | 1743 | | William Smith\n2 | do | do | do | Ann Cole",
  ]) == """
    1 | 7 Mar 1741 | Oakley | Mary Reed

    Unfinished:
    3-4 | 9 Mar ? | Ashby | John, son of William Smith | awaits page 2
    4 | 2 Apr ? | Ashby | Ann Cole | awaits page 2

    1 finished, 2 unfinished. Pages missing: 2.

    """
}

test "what no missing page could mend is listed too" {
  expect index_of(["->||||a\n1||do||b ->", "2||||c ->"]) == """
    Unfinished:
    1 |  |  | -> a | no earlier page has its beginning
    1 | 1 ? |  | b -> | no year above its ditto mark; no later page has its ending
    2 | 2 |  | c -> | no later page has its ending

    0 finished, 3 unfinished. No pages missing.

    """
}

test "a late year, a loss in columns, an unlisted mark and a forgotten arrow all get through" {
  expect index_of([
    "29 | Dec | \" | Oakley | Tom Hart\n30 | \" | 1742 | \" | Mary Reed\n31 | \" | | \" | John ->",
    """
      -> | Jan | 1743 | | Smith
      lost | | | | corner torn
      8 | " | " | “” | Ann Cole
      9 | Sep= | " | Nether | John Wil=
      """,
    "-> | tember | | Stowey | liam\n10 | \" | \" | \" | Eve Hale",
  ]) == """
    1 | 30 Dec 1742 | Oakley | Mary Reed
    1-2 | 31 Dec 1743 | Oakley | John Smith
    2 | lost |  | corner torn
    2 | 8 Jan 1743 | “” | Ann Cole
    2 | 9 Sep= 1743 | Nether | John Wil=
    3 | 10 tember 1743 | Stowey | Eve Hale

    Unfinished:
    1 | 29 Dec ? | Oakley | Tom Hart | no year above its ditto mark
    3 | tember | Stowey | -> liam | no earlier page has its beginning

    6 finished, 2 unfinished. No pages missing.

    """
}

test "a question mark that a volunteer types is a value like any other" {
  expect index_of(["?|Mar|||a", "do|do|||b"])
    .starts_with("1 | ? Mar |  | a\n2 | ? Mar |  | b\n\n2 ")
}

// Pages 4 and 6 are missing.
const torn_book: List<Text> = [
  "lost\n7 | Mar | 1742 | Oakley | Mary, daughter of ->\nlost\n# A strip survives.\n-> | | | | son of ->\nlost\n",
  "blank\n",
  "lost\n2 | \" | 1743 | Ashby | John, son of ->\n",
  "",
  "lost\n4 | May | \" | Elm | Ann Cole\n",
  "",
  "8 | \" | 1744 | Elm | Tom Hale\nlost\n",
  "lost\n",
]

test "an entry is partly lost only if it has no other reason" {
  expect index_of(torn_book.map(source => source[..])) == """
    Partly lost:
    1 | 7 Mar 1742 | Oakley | Mary, daughter of -> | lost on page 1
    1 | ? ? ? | ? | -> son of -> | lost on page 1
    5 | 4 May ? | Elm | Ann Cole | lost on page 5

    Unfinished:
    3 | 2 ? 1743 | Ashby | John, son of -> | lost on page 3; awaits page 4
    7 | 8 ? 1744 | Elm | Tom Hale | awaits page 6

    0 finished, 3 partly lost, 2 unfinished. Pages missing: 4, 6. Pages with losses: 1, 3, 5, 7-8.

    """
}

test "each stretch of losses is listed with what's nearest on each side" {
  expect losses_of(torn_book.map(source => source[..])) == """
    1 | start | 7 Mar 1742
    1 | 7 Mar 1742 | ? ? ?
    1-3 | ? ? ? | 2 ? 1743
    5 | awaits page 4 | 4 May ?
    7-8 | 8 ? 1744 | end

    """
}

test "missing pages divide a stretch, and blank ones don't count" {
  expect losses_of(["blank", "lost", "blank", "", "", "blank", "lost", "blank", ""])
    == "2 | start | awaits page 4\n7 | awaits page 5 | awaits page 9\n"
}

test "the date beside a stretch is the entry's own, from all of its parts" {
  expect losses_of(["9|Mar|||a ->", "->10|Apr|1742||b\nlost\n2||||c ->", "->|May|||d\nlost\n||||e"])
    == "2 | 9 Mar 1742 | 2 May\n3 | 2 May | \n"
}

test "a loss that no entry meets shows only in the last line" {
  expect index_of(["7||||a\nlost", "lost", "lost\nlost\n9||||b"]) == """
    1 | 7 |  | a
    3 | 9 |  | b

    2 finished, 0 partly lost, 0 unfinished. No pages missing. Pages with losses: 1-3.

    """
}

// Returns the index's entries, whichever section they're in.
fn entries_of(sources: [Str]) -> List<Text> {
  index_of(sources).lines().filter(line => line.contains("|")).map(line => copy line)
}

test "an entry whose beginning is lost has what its parts give, and ? where they give nothing" {
  expect entries_of(["7|Mar|1742|Oakley|a ->\nlost\n->|tember|||b ->", "->|||Elm|c\n2|do|||d"]) == [
    "2 | 2 tember |  | d",
    "1 | 7 Mar 1742 | Oakley | a -> | lost on page 1",
    "1-2 | ? tember ? | Elm | -> b c | lost on page 1",
  ]
}

test "reasons keep their order, and none is given twice" {
  expect entries_of(["lost", "do||do||a ->", "lost\n->do||||b ->\nlost\n|do|||c ->\nlost"]) == [
    "2 | ? ? |  | a -> | lost on page 1; lost on page 3",
    "3 | ? ? ? | ? | -> b -> | lost on page 3",
    "3 | ? |  | c -> | lost on page 3",
  ]
}

expect index_of(["", ""]) == "0 finished, 0 unfinished. Pages missing: 1-2.\n"
expect ranges_of([1, Int.max_value()]) == ["1", "9223372036854775807"]
expect missing_ranges([Int.max_value()], Int.max_value()) == ["1-9223372036854775806"]

fn sources_of(book: [Draft?]) -> List<Text> {
  var sources = List<Text>()
  for at, slot in book {
    sources.push(slot.map(draft => draft.source(at + 1)) else "")
  }

  sources
}

fn printed_for(book: [Draft?]) -> Text { index_of(sources_of(book).map(source => source[..])) }

fn expect_as_model(book: [Draft?]) {
  expect printed_for(book) == model.index(book)
  expect losses_of(sources_of(book).map(source => source[..])) == model.losses(book)
}

test "any book matches the model, with its losses and without" (
  first_page: Draft?,
  others: List<Draft?>,
) {
  book = [first_page] + others
  expect_as_model(book)
  expect_as_model(book.map(slot => slot.map(draft => Draft { ..draft, tears: [] })))
}

test "every book of three one-line pages matches the model" {
  var choices: List<Draft?> = [none, Draft { rows: [], continues: false, runs_on: false }]
  for mark in model.Mark.all {
    for (continues, runs_on) in [(false, false), (false, true), (true, false), (true, true)] {
      choices.push(Draft { rows: [[:empty, :empty, mark, mark]], continues, runs_on })
    }
  }

  for a in choices {
    for b in choices {
      for c in choices { expect_as_model([a, b, c]) }
    }
  }
}

test "every book of three short pages with losses matches the model" {
  empty = Draft { rows: [], continues: false, runs_on: false }
  var choices: List<Draft?> = [none, empty, Draft { ..empty, tears: [Tear { rows_above: 0 }] }]
  rows: List<[model.Mark; 4]> = [
    [:empty, :ditto, :first, :empty],
    [:broken, :second, :ditto, :first],
  ]
  for row in rows {
    for (continues, runs_on) in [(false, false), (false, true), (true, false), (true, true)] {
      above = Tear { rows_above: 0, has_arrow_below: continues }
      below = Tear { rows_above: 1, has_arrow_above: runs_on }
      tearings: List<model.Tears> = [[], [above], [below], [above, below]]
      for tears in tearings {
        choices.push(Draft { rows: [row], continues, runs_on, tears })
      }
    }
  }

  for a in choices {
    for b in choices {
      for c in choices { expect_as_model([a, b, c]) }
    }
  }
}

test "every entry of four parts matches the model, as does a ditto mark below it" {
  (above, a, b) = (each(model.Mark.all), each(model.Mark.all), each(model.Mark.all))
  for c in model.Mark.all {
    for d in model.Mark.all {
      expect_as_model([
        Draft { rows: [[above; 4], [a; 4]], continues: false, runs_on: true },
        Draft { rows: [[b; 4]], continues: true, runs_on: true },
        Draft { rows: [[c; 4]], continues: true, runs_on: true },
        Draft { rows: [[d; 4], [model.Mark.ditto; 4]], continues: true, runs_on: false },
      ])
    }
  }
}

test "every way to word an entry of four parts matches the model" {
  (continues, runs_on) = (each(false, true), each(false, true))
  (a, b) = (each(model.Wording.all), each(model.Wording.all))
  for c in model.Wording.all {
    for d in model.Wording.all {
      rows: model.Rows = [[model.Mark.first; 4]]
      expect_as_model([
        Draft { rows, continues, runs_on: true, wordings: [a; 3] },
        Draft { rows, continues: true, runs_on: true, wordings: [b; 3] },
        Draft { rows, continues: true, runs_on: true, wordings: [c; 3] },
        Draft { rows, continues: true, runs_on, wordings: [d; 3] },
      ])
    }
  }
}

test "wherever the pages break between an entry's words, it reads as it does on one page" {
  words = [
    each("Tom", "=", "-", "Zoë"),
    each("=", "-", "a=b", "=c", "-d"),
    each("=", "-", "Ann"),
    each("Hale", "=", "Wil="),
  ]
  (space, has_empty_part) = (each(" ", "\u{a0}", "\u{3000}", " \u{200b}"), each(false, true))
  var text = copy words[0], sources: List<Text> = ["||||{words[0]}"]
  for word in words[1..] {
    if each(false, true) {
      sources[sources.size - 1] += " ->"
      if has_empty_part { sources.push("->||||->") }
      sources.push("->||||{word}")
      text += " {word}"
    } else {
      sources[sources.size - 1] += "{space}{word}"
      text += "{space}{word}"
    }
  }

  expect entries_of(sources.map(source => source[..]))
    == ["{page_range(1, sources.size)} |  |  | {text}"]
}

test "a sign that stands alone in a date or a place still breaks it" {
  expect entries_of(["=|Mar -|1742 =|Nether -|a ->", "->9|Apr|3|Stowey|b"])
    == ["1-2 | 9 Mar -Apr 1742 3 | Nether -Stowey | a b"]
  expect entries_of(["|||Nether =|a ->", "->|||Stowey|b"]) == ["1-2 |  | Nether Stowey | a b"]
}

test "an entry that's finished or partly lost doesn't change as the other pages come" (
  pages: [(Draft, Bool); 5],
) {
  early = printed_for(pages.map(((draft, is_in)) => if is_in { some(draft) } else { none }))
  complete = printed_for(pages.map(((draft, _)) => some(draft)))
  for line in early.cut_text("Unfinished:").0.lines() {
    if line.contains("|") { expect complete.cut_text("Unfinished:").0.lines().has(line) }
  }
}
