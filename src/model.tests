// A slow model of the index, which calls nothing of the program's. Where the program carries values
// forward, this looks backward from each ditto mark, as a reader would.

pub table Mark | text: Str {
  empty        | ""
  ditto        | "do"
  first        | "A"
  second       | "B"
  broken       | "C="
  hyphened     | "D-"
  phrase       | "E F"
  unreadable   | "1?-"
  broken_year  | "2-="
  do_last      | "G do"
  do_first     | "Do H"
}

// How a line's text ends. Only a part of a split entry can have none.
pub table Wording | ending: Str {
  plain           | ""
  phrase          | " x"
  broken          | "="
  hyphened        | "-"
  married         | " ="
  dashed          | " -"
  only_sign       | "="
  absent          | ""
}

pub type Rows = List<[Mark; 4]> where it.size <= 3

// A `lost` line with this many rows above it. One that would be beyond the page's end isn't typed,
// so that many pages have none.
pub data Tear { rows_above: RowCount, has_arrow_above: Bool = false, has_arrow_below: Bool = false }
pub type RowCount = Int where 0 <= it <= 7
pub type Tears = List<Tear> where it.size <= 3

pub data Draft {
  rows: Rows,
  continues: Bool,
  runs_on: Bool,
  wordings: [Wording; 3] = [Wording.plain; 3],
  tears: Tears = [],
}

fn Draft.tears_at(self, rows_above: Int) -> List<Tear> {
  @tears.filter(tear => tear.rows_above == rows_above)
}

fn Draft.begins_with_arrow(self, line: Int) -> Bool {
  @tears_at(line).last()?.has_arrow_below else (@continues and line == 0)
}

fn Draft.ends_with_arrow(self, line: Int) -> Bool {
  @tears_at(line + 1).first()?.has_arrow_above else (@runs_on and line == @rows.size - 1)
}

// A "do" beside another word is refused, except in a place and toward an arrow.
fn Draft.row(self, line: Int) -> [Mark; 4]? {
  var row = try @rows.get(line)
  for column in 0..4 {
    is_refused = match row[column] {
      :do_last => column < 3 or not @ends_with_arrow(line)
      :do_first => column < 3 or not @begins_with_arrow(line)
      else => false
    }

    if is_refused { row[column] = :phrase }
  }

  row
}

pub fn Draft.has_loss(self) -> Bool { @tears.any(tear => tear.rows_above <= @rows.size) }

// Each line's text, if it's more than a sign, is different from every other's.
fn Draft.text(self, page: Int, line: Int) -> Text {
  has_arrow = @begins_with_arrow(line) or @ends_with_arrow(line)
  if has_arrow and @wordings[line] is :absent { return "" }
  if has_arrow and @wordings[line] is :only_sign { return @wordings[line].ending }
  "p{page}l{line}{@wordings[line].ending}"
}

// Returns what a volunteer would type.
pub fn Draft.source(self, page: Int) -> Text {
  var lines = List<Text>()
  for at in 0..=@rows.size {
    for _ in @tears_at(at) { lines.push("lost") }
    row = @row(at) else break
    start = if @begins_with_arrow(at) { "->" } else { "" }
    end = if @ends_with_arrow(at) { "->" } else { "" }
    lines.push("{start}{row.map(mark => mark.text).join("|")}|{@text(page, at)}{end}")
  }

  if lines.is_empty() { "blank" } else { lines.join("\n") }
}

data Group {
  pages: List<Int>,
  rows: List<[Mark; 4]>,
  words: List<Text>,
  continues: Bool,
  runs_on: Bool,
}

type Item = gap(Int) | loss(Int) | group(Group)
type Found = text(Text) | lack(Text)

fn items_of(book: [Draft?]) -> List<Item> {
  var items = List<Item>()
  for at, slot in book {
    draft = slot else {
      items.push(:gap(at + 1))
      continue
    }

    for line in 0..=draft.rows.size {
      for _ in draft.tears_at(line) { items.push(:loss(at + 1)) }
      row = draft.row(line) else break
      var group = Group {
        pages: [at + 1],
        rows: [row],
        words: [draft.text(at + 1, line)],
        continues: draft.begins_with_arrow(line),
        runs_on: draft.ends_with_arrow(line),
      }

      if group.continues and items.last() is some(:group(start)) and start.runs_on {
        group = Group {
          pages: start.pages + group.pages,
          rows: start.rows + group.rows,
          words: start.words + group.words,
          continues: start.continues,
          runs_on: group.runs_on,
        }

        _ = items.pop()
      }

      items.push(:group(group))
    }
  }

  items
}

const column_names: List<Text> = ["day", "month", "year", "place"]

fn look_back(earlier: [Item], column: Int) -> Found {
  for at, item in reverse earlier {
    found: Found = match item {
      :gap(page) => :lack("awaits page {page}")
      :loss(page) => :lack("lost on page {page}")
      :group(group) => values(group, earlier[..at], column).last() else :text("")
    }

    if found != :text("") { return found }
  }

  :lack("no {column_names[column]} above its ditto mark")
}

// Returns the separate values that an entry's parts give in a column. The first is the entry's own,
// and a ditto mark below it repeats the last.
fn values(group: Group, earlier: [Item], column: Int) -> List<Found> {
  if group.continues and earlier.last() is some(:gap(page)) { return [:lack("awaits page {page}")] }

  marks = group.rows.map(row => row[column]).filter(mark => mark != :empty)
  if marks.is_empty() and group.continues and earlier.last() is some(:loss(page)) {
    return [:lack("lost on page {page}")]
  }

  start = marks.first() else return []
  found: Found = if start == :ditto { look_back(earlier, column) } else { :text(start.text) }
  :text(first) = found else return [found]

  written = marks[1..].filter(mark => mark != :ditto).map(mark => copy mark.text)
  if column_names[column] == "place" { return [:text(place_name(first, written))] }
  dates([copy first] + written).map(date => Found.text(date))
}

// A date of only digits, question marks and hyphens is never broken.
fn dates(pieces: [Text]) -> List<Text> {
  var found = List<Text>()
  for piece in pieces {
    match found.pop() {
      none => found.push(piece)
      some(date) if date.trim_chars(ascii_set("0123456789?-")).is_empty() => found += [date, piece]
      some(date) => found += unbroken([date, piece])
    }
  }

  found
}

// Puts each broken piece together with the one after it.
fn unbroken(pieces: [Text]) -> List<Text> {
  pieces.join("|").replace("=|", "").replace("-|", "-").split('|').map(value => copy value)
}

// A "=" or a hyphen that's a word by itself breaks nothing.
fn wording(pieces: [Text]) -> Text {
  var words = List<Text>()
  for piece in pieces {
    for at, word in piece.words().list() {
      if at == 0 and words.last() is some(last) and last != "=" and last != "-" {
        mended = unbroken([last, word])
        _ = words.pop()
        words += mended
      } else {
        words.push(word)
      }
    }
  }

  words.join(" ")
}

fn place_name(first: Str, later: [Text]) -> Text {
  var name = copy first
  for piece in later {
    words = piece.words().list()
    if name.words().list().last_items(words.size) != words {
      name = unbroken([name, piece]).join(" ")
    }
  }

  name
}

fn edge_lack(neighbor: Item?, otherwise: Str) -> Text {
  match neighbor {
    some(:gap(page)) => "awaits page {page}"
    some(:loss(page)) => "lost on page {page}"
    some(:group(_)) | none => otherwise
  }
}

// Returns the index's lines for the finished entries, the partly lost and the unfinished.
fn entry_lines(book: [Draft?]) -> (List<Text>, List<Text>, List<Text>) {
  items = items_of(book)
  var finished = List<Text>(), partly_lost = List<Text>(), unfinished = List<Text>()
  for at, item in items {
    :group(group) = item else continue
    var lacks = List<Text>(), cells = List<Text>()
    var words: List<Text> = [wording(group.words)]
    if group.continues {
      lacks.push(edge_lack(items.get(at - 1), "no earlier page has its beginning"))
      words.insert(0, "->")
    }

    for column in 0..4 {
      match values(group, items[..at], column).first() else :text("") {
        :text(text) => cells.push(text)
        :lack(why) => {
          cells.push("?")
          if not lacks.has(why) { lacks.push(why) }
        }
      }
    }

    if group.runs_on {
      why = edge_lack(items.get(at + 1), "no later page has its ending")
      if not lacks.has(why) { lacks.push(why) }
      words.push("->")
    }

    place = cells[3].lower_ascii()
    if lacks.is_empty() and (place.starts_with("do ") or place.ends_with(" do")) {
      lacks.push("its place is partly a ditto mark")
    }

    (from, to) = (group.pages[0], group.pages[group.pages.size - 1])
    pages = if from == to { "{from}" } else { "{from}-{to}" }
    date = cells[..3].filter(cell => cell != "").join(" ")
    line = "{pages} | {date} | {cells[3]} | {words.join(" ")}"
    if lacks.is_empty() {
      finished.push(line)
    } else if lacks.all(why => why.starts_with("lost")) {
      partly_lost.push("{line} | {lacks.join("; ")}")
    } else {
      unfinished.push("{line} | {lacks.join("; ")}")
    }
  }

  (finished, partly_lost, unfinished)
}

// Returns what ditto marks would get after these pages, as a join prints it.
pub fn carried(book: [Draft?]) -> Text {
  items = items_of(book)
  cells =
    [0, 1, 2, 3].map(column => if look_back(items, column) is :text(text) { text } else { "?" })
  "{cells[..3].join(" ")} | {cells[3]}"
}

// Returns the runs of pages that are marked.
fn runs(marks: [Bool]) -> Text {
  var ranges = List<Text>(), pages_before = 0
  for run in marks.chunks_by(mark => mark) {
    (from, to) = (pages_before + 1, pages_before + run.size)
    if run[0] {
      ranges.push(if from == to { "{from}" } else { "{from}-{to}" })
    }

    pages_before = to
  }

  ranges.join(", ")
}

// Returns all that `index` should print.
pub fn index(book: [Draft?]) -> Text {
  (finished, partly_lost, unfinished) = entry_lines(book)
  var paragraphs = List<Text>()
  if not finished.is_empty() { paragraphs.push(finished.join("\n")) }
  if not partly_lost.is_empty() { paragraphs.push("Partly lost:\n{partly_lost.join("\n")}") }
  if not unfinished.is_empty() { paragraphs.push("Unfinished:\n{unfinished.join("\n")}") }

  gaps = runs(book.map(slot => slot is none))
  missing: Text = if gaps == "" { "No pages missing." } else { "Pages missing: {gaps}." }
  torn = runs(book.map(slot => slot is some(draft) and draft.has_loss()))
  paragraphs.push(
    if torn == "" {
      "{finished.size} finished, {unfinished.size} unfinished. {missing}"
    } else {
      "{finished.size} finished, {partly_lost.size} partly lost, {unfinished.size} unfinished. "
        + "{missing} Pages with losses: {torn}."
    }
  )

  "{paragraphs.join("\n\n")}\n"
}

// Returns what `losses` says of the item at `at`, which is beside a stretch.
fn side(items: [Item], at: Int, otherwise: Str) -> Text {
  some(:group(group)) = items.get(at) else return edge_lack(items.get(at), otherwise)
  cells = [0, 1, 2].filter_map(column => values(group, items[..at], column).first())
  cells.map(cell => if cell is :text(text) { text } else { "?" }).join(" ")
}

// Returns all that `losses` should print.
pub fn losses(book: [Draft?]) -> Text {
  items = items_of(book)
  var text = "", at = 0
  for run in items.chunks_by(item => item is :loss(_)) {
    if run[0] is :loss(from) and run[run.size - 1] is :loss(to) {
      pages = if from == to { "{from}" } else { "{from}-{to}" }
      text += "{pages} | {side(items, at - 1, "start")} | {side(items, at + run.size, "end")}\n"
    }

    at += run.size
  }

  if text == "" { "No losses.\n" } else { text }
}
