// A slow model of the index, which calls nothing of the program's. Where the program carries values
// forward, this looks backward from each ditto mark, as a reader would.

pub table Mark | text: Str {
  empty        | ""
  ditto        | "do"
  first        | "A"
  second       | "B"
  broken       | "C="
  hyphened     | "D-"
  phrase       | "E F"
  unreadable   | "1?-"
  broken_year  | "2-="
}

// How a line's text ends. Only a part of a split entry can have none.
pub table Wording | ending: Str {
  plain           | ""
  phrase          | " x"
  broken          | "="
  hyphened        | "-"
  absent          | ""
}

pub type Rows = List<[Mark; 4]> where it.size <= 3

pub data Draft {
  rows: Rows,
  continues: Bool,
  runs_on: Bool,
  wordings: [Wording; 3] = [Wording.plain; 3],
}

// Each line's text, if it has any, is different from every other's.
fn Draft.text(self, page: Int, line: Int) -> Text {
  has_arrow = (@continues and line == 0) or (@runs_on and line == @rows.size - 1)
  if has_arrow and @wordings[line] is :absent { return "" }
  "p{page}l{line}{@wordings[line].ending}"
}

// Returns what a volunteer would type.
pub fn Draft.source(self, page: Int) -> Text {
  if @rows.is_empty() { return "blank" }
  var lines = List<Text>()
  for at, row in @rows {
    lines.push("{row.map(mark => mark.text).join("|")}|{@text(page, at)}")
  }

  "{if @continues { "->" } else { "" }}{lines.join("\n")}{if @runs_on { "->" } else { "" }}"
}

data Group {
  pages: List<Int>,
  rows: List<[Mark; 4]>,
  words: List<Text>,
  continues: Bool,
  runs_on: Bool,
}

type Item = gap(Int) | group(Group)
type Found = text(Text) | lack(Text)

fn items_of(book: [Draft?]) -> List<Item> {
  var items = List<Item>()
  for at, slot in book {
    draft = slot else {
      items.push(:gap(at + 1))
      continue
    }

    for line, row in draft.rows {
      var group = Group {
        pages: [at + 1],
        rows: [row],
        words: [draft.text(at + 1, line)],
        continues: draft.continues and line == 0,
        runs_on: draft.runs_on and line == draft.rows.size - 1,
      }

      if group.continues and items.last() is some(:group(start)) and start.runs_on {
        group = Group {
          pages: start.pages + group.pages,
          rows: start.rows + group.rows,
          words: start.words + group.words,
          continues: start.continues,
          runs_on: group.runs_on,
        }

        _ = items.pop()
      }

      items.push(:group(group))
    }
  }

  items
}

const column_names: List<Text> = ["day", "month", "year", "place"]

fn look_back(earlier: [Item], column: Int) -> Found {
  for at, item in reverse earlier {
    found: Found = match item {
      :gap(page) => :lack("awaits page {page}")
      :group(group) => values(group, earlier[..at], column).last() else :text("")
    }

    if found != :text("") { return found }
  }

  :lack("no {column_names[column]} above its ditto mark")
}

// Returns the separate values that an entry's parts give in a column. The first is the entry's own,
// and a ditto mark below it repeats the last.
fn values(group: Group, earlier: [Item], column: Int) -> List<Found> {
  if group.continues and earlier.last() is some(:gap(page)) { return [:lack("awaits page {page}")] }

  marks = group.rows.map(row => row[column]).filter(mark => mark != :empty)
  start = marks.first() else return []
  found: Found = if start == :ditto { look_back(earlier, column) } else { :text(start.text) }
  :text(first) = found else return [found]

  written = marks[1..].filter(mark => mark != :ditto).map(mark => copy mark.text)
  if column_names[column] == "place" { return [:text(place_name(first, written))] }
  dates([copy first] + written).map(date => Found.text(date))
}

// A date of only digits, question marks and hyphens is never broken.
fn dates(pieces: [Text]) -> List<Text> {
  var found = List<Text>()
  for piece in pieces {
    match found.pop() {
      none => found.push(piece)
      some(date) if date.trim_chars(ascii_set("0123456789?-")).is_empty() => found += [date, piece]
      some(date) => found += unbroken([date, piece])
    }
  }

  found
}

// Puts each broken piece together with the one after it.
fn unbroken(pieces: [Text]) -> List<Text> {
  pieces.join("|").replace("=|", "").replace("-|", "-").split('|').map(value => copy value)
}

fn place_name(first: Str, later: [Text]) -> Text {
  var name = copy first
  for piece in later {
    words = piece.words().list()
    if name.words().list().last_items(words.size) != words {
      name = unbroken([name, piece]).join(" ")
    }
  }

  name
}

fn edge_lack(neighbor: Item?, otherwise: Str) -> Text {
  if neighbor is some(:gap(page)) { "awaits page {page}" } else { otherwise }
}

// Returns the index's lines for the finished entries, and for the others.
fn entry_lines(book: [Draft?]) -> (List<Text>, List<Text>) {
  items = items_of(book)
  var finished = List<Text>(), unfinished = List<Text>()
  for at, item in items {
    :group(group) = item else continue
    var lacks = List<Text>(), cells = List<Text>()
    var words: List<Text> = [unbroken(group.words.filter(word => word != "")).join(" ")]
    if group.continues {
      lacks.push(edge_lack(items.get(at - 1), "no earlier page has its beginning"))
      words.insert(0, "->")
    }

    for column in 0..4 {
      match values(group, items[..at], column).first() else :text("") {
        :text(text) => cells.push(text)
        :lack(why) => {
          cells.push("?")
          if not lacks.has(why) { lacks.push(why) }
        }
      }
    }

    if group.runs_on {
      lacks.push(edge_lack(items.get(at + 1), "no later page has its ending"))
      words.push("->")
    }

    (from, to) = (group.pages[0], group.pages[group.pages.size - 1])
    pages = if from == to { "{from}" } else { "{from}-{to}" }
    date = cells[..3].filter(cell => cell != "").join(" ")
    line = "{pages} | {date} | {cells[3]} | {words.join(" ")}"
    if lacks.is_empty() {
      finished.push(line)
    } else {
      unfinished.push("{line} | {lacks.join("; ")}")
    }
  }

  (finished, unfinished)
}

// Returns what ditto marks would get after these pages, as a join prints it.
pub fn carried(book: [Draft?]) -> Text {
  items = items_of(book)
  cells =
    [0, 1, 2, 3].map(column => if look_back(items, column) is :text(text) { text } else { "?" })
  "{cells[..3].join(" ")} | {cells[3]}"
}

fn missing_pages(book: [Draft?]) -> Text {
  var ranges = List<Text>(), pages_before = 0
  for run in book.chunks_by(slot => slot is none) {
    (from, to) = (pages_before + 1, pages_before + run.size)
    if run[0] is none {
      ranges.push(if from == to { "{from}" } else { "{from}-{to}" })
    }

    pages_before = to
  }

  if ranges.is_empty() { "No pages missing." } else { "Pages missing: {ranges.join(", ")}." }
}

// Returns all that `index` should print.
pub fn index(book: [Draft?]) -> Text {
  (finished, unfinished) = entry_lines(book)
  var paragraphs = List<Text>()
  if not finished.is_empty() { paragraphs.push(finished.join("\n")) }
  if not unfinished.is_empty() { paragraphs.push("Unfinished:\n{unfinished.join("\n")}") }
  paragraphs.push("{finished.size} finished, {unfinished.size} unfinished. {missing_pages(book)}")
  "{paragraphs.join("\n\n")}\n"
}
