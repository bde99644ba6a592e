import tasks

const sample = """
  # The ink is faint here.
  -> | | | | Smith, weaver

  7 | Mar | 1742 | Nether Stowey | Mary
  9 | " | do. | | John, son of ->
  """

pub fn parse_as(source: Str, is_saved: Bool) -> List<Item> {
  if is_saved { parse_saved(source) } else { parse_new(source) }
}

// Parses a page that has no losses.
fn parse_lines(source: Str, is_saved: Bool = false) -> List<Line> {
  parse_as(source, is_saved)
    .map(item => if item is :line(line) { line } else { panic("it has a loss") })
}

test "a page is read line by line" {
  expect parse_lines(sample) == [
    Line { cells: [:empty, :empty, :empty, :empty], text: "Smith, weaver", continues: true },
    Line {
      cells: [:written("7"), :written("Mar"), :written("1742"), :written("Nether Stowey")],
      text: "Mary",
    },
    Line { cells: [:written("9"), :ditto, :ditto, :empty], text: "John, son of", runs_on: true },
  ]
}

test "a byte-order mark, tabs and CR LF make no difference" {
  expect parse_new("\u{feff}" + sample.replace("\n", "\r\n").replace(" | ", "\t|\t"))
    == parse_new(sample)
}

test "each way to write a ditto mark" {
  expect parse_cell(each("\"", "''", "“", "”", "„", "\u{3003}", "do", "Do.", "DITTO")) == :ditto
}

const readme: Str = embed "../README.md"

// Returns the items of a list in README.md, which is the line under the comment that names it.
fn readme_list(name: Str) -> List<Text> {
  marker = "<!-- src/transcription.tests checks the next line against the program's {name}. -->\n"
  rest = readme.cut_text(marker).1 else panic("README.md has no comment above its {name}")
  rest.lines()[0].words().map(word => copy word.trim_chars("`"))
}

// Returns the ditto marks that volunteers are told of.
fn listed_marks() -> List<Text> { readme_list("ditto marks") }

test "a mark on the README's list is never a value, in any column of a new or a saved page" {
  (mark, column, pad) = (each(listed_marks()), each(0..column_count), each(Padding.all).text)
  var cells = List<Text>.filled(column_count, "")
  cells[column] = "{pad}{each(mark, mark.upper_ascii())}{pad}"
  expect parse_lines("{cells.join("|")}|a", is_saved: each(false, true))[0].cells[column] == :ditto
}

test "nothing but the README's list counts as a ditto mark" {
  expect ditto_marks.sorted() == listed_marks().sorted()

  text = each("id.", "'42", "St James’", "Little\"", "’", ",", "-", "dº", "d°.", "\"\"\"")
  expect parse_lines("|||{text}|a")[0].cells[3] == :written(text)
}

expect parse_cell("Vila do Conde") == :written("Vila do Conde")
expect parse_new("# Nothing here.\nblank\n") == []

test "one line can be the middle of an entry" {
  expect parse_lines("-> | | | | ->")
    == [Line { cells: [:empty, :empty, :empty, :empty], text: "", continues: true, runs_on: true }]
}

// Ordinary words that look like a ditto mark, a comment, an arrow, a blank page or a loss.
table Word   | text: Str {
  ditto_like | "Dover"
  with_do    | "Vila do Conde"
  numbered   | "No. #2"
  bracketed  | "<Mary>"
  hyphened   | "Stoke-"
  with_arrow | "a -> b"
  blank      | "blank"
  lost       | "lost"
  accented   | "Zoë"
}

table Padding | text: Str {
  absent      | ""
  space       | " "
  tab         | "\t"
  no_break    | "\u{a0}"
}

type TypedCell = empty | ditto | written(Word)
data TypedLine { cells: [TypedCell; 4], text: Word, padding: Padding, has_comment: Bool }

test "a page reads back as it was typed" (
  first: TypedLine,
  others: List<TypedLine>,
  continues: Bool,
  runs_on: Bool,
) {
  var source = "", expected = List<Line>()
  for at, typed in [first] + others {
    var line = Line { cells: [Cell.empty; 4], text: typed.text.text }, fields = List<Str>()
    for column, cell in typed.cells {
      match cell {
        :empty => fields.push("")
        :ditto => {
          fields.push("\"")
          line.cells[column] = :ditto
        }
        :written(word) => {
          fields.push(word.text)
          line.cells[column] = :written(word.text)
        }
      }
    }

    fields.push(typed.text.text)
    (line.continues, line.runs_on) = (continues and at == 0, runs_on and at == others.size)
    pad = typed.padding.text
    source += "{pad}{if line.continues { "->" } else { "" }}{pad}{fields.join("{pad}|{pad}")}"
    source += "{pad}{if line.runs_on { "->" } else { "" }}{pad}\n"
    if typed.has_comment { source += "{pad}# 1 | 2 | 3 | 4 | 5\n{pad}\n" }
    expected.push(line)
  }

  expect parse_lines(source) == expected
}

// Returns the number of the line that a new page is refused for, if it is.
fn refused_line(source: Str) -> Int? {
  _ = parse_new(source) catch e { return e.line_number }
  none
}

test "whatever an entry begins with, it's read or refused, and never dropped" (
  first: Char,
  rest: Word,
  padding: Padding,
) {
  for start in ["{first}", "#", "##", "->#", "#->"] {
    source = "{padding.text}{start}{rest.text}|Mar|1742|Ashby|Mary\n||||John"
    expect refused_line(source) == 1 or parse_new(source).size == 2
  }
}

test "a comment with four bars needs a space after its #, unless its page is already saved" {
  (indent, gap, bars) = (each(Padding.all).text, each(Padding.all).text, each(0..=6))
  comment = "{indent}#{gap}{each("", "1", "#", "1 and 2 ")}{"|".repeat(bars)}"
  rest = each("blank", "||||a")
  (source, line_number) = each(("{comment}\n{rest}", 1), ("{rest}\r\n\r\n{comment}", 3))

  expect parse_saved(source) == parse_new(rest)
  if gap.is_empty() and bars >= 4 {
    expect refused_line(source) == line_number
  } else {
    expect parse_new(source) == parse_new(rest)
  }
}

table Invisible    | text: Str {
  zero_width_space | "\u{200b}"
  byte_order_mark  | "\u{feff}"
  non_joiner       | "\u{200c}"
  joiner           | "\u{200d}"
  word_joiner      | "\u{2060}"
  soft_hyphen      | "\u{ad}"
}

test "the README lists the invisible characters that are ignored" {
  var ignored = List<Text>()
  for code in 0..=0x10ffff {
    c = Char.of(u32(code)) else continue
    if not c.is_space() and spacing.trim("{c}").is_empty() {
      ignored.push("U+{code.hex(4).upper_ascii()}")
    }
  }

  listed = readme_list("invisible characters")
  expect ignored.size == Invisible.all.size and ignored == listed.sorted()
}

// Each ~ is a place where spaces are ignored.
table Shape | text: Str {
  whole     | "~7~|~Mar~|~1742~|~Oakley~|~Mary~"
  dittos    | "~\"~|~do~|~|~’’~|~John~"
  start     | "~|~|~|~Vila do~|~Wil=~->~"
  ending    | "~->~\"~|~|~|~|~liam~"
  middle    | "~->~|~|~|~|~->~"
  textless  | "~8~|~|~|~|~"
  partial   | "~|~|~|~Little do~|~Tom~"
  comment   | "~# day|month|year|place|entry~"
  numbered  | "~#1|Mar|1742|Ashby|Eve~"
  loss      | "~lost~"
  blank     | "~blank~"
  empty     | "~"
}

type Outcome = items(List<Item>) | refused(Invalid)

fn outcome(source: Str, is_saved: Bool = false) -> Outcome {
  items = parse_as(source, is_saved) catch e { return :refused(e) }
  :items(items)
}

test "invisible characters make no difference to a new page wherever spaces make none" (
  shapes: [Shape; 3],
  paddings: [List<(Padding, Invisible?)>; 7],
) {
  for count in 1..=shapes.size {
    pieces = shapes[..count].map(shape => shape.text).join("\n").split('~').list()
    var source = ""
    for at, piece in pieces {
      source += piece
      if at == pieces.size - 1 { break }
      for (space, invisible) in paddings[at % paddings.size] {
        source += "{space.text}{invisible?.text else ""}"
      }
    }

    expect outcome(source) == outcome(pieces.join(""))
    if outcome(source) is :items(items) { expect parse_saved(source) == items }
  }
}

test "no invisible character, anywhere in a column, makes a ditto mark a value on a new page" {
  (mark, invisible) = (each(listed_marks()), each(Invisible.all).text)
  for cell in ["{mark}", "Little {mark}", "{mark} Magna"] {
    for at in 0..=cell.size {
      if not cell.is_boundary(at) { continue }
      for column in 0..column_count {
        var cells = List<Text>.filled(column_count, "")
        cells[column] = "{cell[..at]}{invisible}{cell[at..]}"
        source = "{cells.join("|")}|a"
        if cell == mark and (at == 0 or at == cell.size) {
          expect parse_lines(source)[0].cells[column] == :ditto
        } else {
          expect refused_line(source) == 1
        }
      }
    }
  }
}

test "an invisible character is kept in the middle of a column, and so is any other at its end" {
  invisible = each(Invisible.all).text
  other = each("\u{34f}", "\u{180e}", "\u{2061}", "\u{2063}", "\u{3164}", "\u{fe0f}")
  text = each(
    "Oak{invisible}ley",
    "Vila {invisible}do{invisible} Conde",
    "{other}do",
    "-{invisible}>",
    "->{other}",
  )

  expect parse_lines("|||{text}|a {text}")
    == [Line { cells: [:empty, :empty, :empty, :written(text)], text: "a {text}" }]
}

// Earlier versions read an invisible character as they read a letter, such as this one.
const stand_in = "Ж"

test "whatever page an earlier version saved still reads, and loses only comments" {
  (first, second) = (each(Shape.all), each(Shape.all))
  paddings: List<(Str, Str, Str)> = [
    ("", "", ""),
    (stand_in, "", ""),
    ("", stand_in, ""),
    ("", "", stand_in),
    (stand_in, stand_in, stand_in),
  ]

  for a in paddings {
    for b in paddings {
      earlier = "{padded(first, a)}\n{padded(second, b)}"
      :items(before) = outcome(earlier, is_saved: true) else continue
      now = parse_saved(earlier.replace(stand_in, "\u{200b}"))
      comments = earlier.count("{stand_in}# ")
      expect now.size == if comments == before.size { before.size } else { before.size - comments }
    }
  }
}

// Pads the start of the line, the places inside it, and its end.
fn padded(shape: Shape, padding: (Str, Str, Str)) -> Text {
  inside = shape.text.trim_prefix("~").trim_suffix("~")
  "{padding.0}{inside.replace("~", padding.1)}{padding.2}"
}

test "a saved line that ignoring them would refuse reads as before, but the other lines don't" {
  line = each(
    "~do | Mar | 1742 | Oakley | Mary, wife of ->~",
    "~-> | do~ | | | Smith",
    "8 | ~do | 1742 | Oakley | ~",
    "~#1 | do~ | 1742 | Ashby | Eve",
  )

  invisible = each(Invisible.all).text
  lines = parse_lines("||||a\n{line}\n~do||||b".replace("~", invisible), is_saved: true)
  fields = line.replace("~", invisible).split('|').map(field => copy field.trim())
  expect lines[1].cells[..]
    == fields[..4].map(text => if text == "" { Cell.empty } else { :written(text) })
  expect (lines[1].text, lines[1].continues, lines[1].runs_on) == (fields[4], false, false)
  expect lines[2].cells[0] == :ditto
}

test "a mistake is reported with its line" {
  expect parse_new(each("", "\n", "# Later")) fails Invalid { line_number: 1, mistake: :no_entries }
  expect parse_new("blank\n||||a") fails Invalid { line_number: 1, mistake: :not_blank }
  expect parse_new("||||a\nblank") fails Invalid { line_number: 2, mistake: :not_blank }
  expect parse_new("#\n|||a") fails Invalid { line_number: 2, mistake: :column_count }
  expect parse_new("|||||a") fails Invalid { line_number: 1, mistake: :column_count }
  expect parse_new("7|Mar|1742|Oakley|") fails Invalid { line_number: 1, mistake: :no_text }
  expect parse_new("|||Little do.|a") fails Invalid { line_number: 1, mistake: :partial_ditto }
  expect parse_new("||||a\n->||||b") fails Invalid { line_number: 2, mistake: :late_arrow }
  expect parse_new("||||a->\n||||b") fails Invalid { line_number: 1, mistake: :early_arrow }
  expect parse_new("||||a\n#\u{1b}[2J") fails Invalid { line_number: 2, mistake: :unsafe_to_print }
}

test "of several mistakes, one in a comment or a character is reported first, and then in order" {
  expect parse_new("a\n#1||||b\n\u{1b}") fails Invalid { line_number: 2, mistake: :hidden_entry }
  expect parse_new("a\n\u{1b}\n#1||||b") fails Invalid { line_number: 2, mistake: :unsafe_to_print }
  expect parse_new("|||Little do|a\nb") fails Invalid { line_number: 1, mistake: :partial_ditto }
  expect parse_new("→|a") fails Invalid { line_number: 1, mistake: :mistyped_arrow }
  expect parse_new("Mar do|||d\u{ad}o|a") fails Invalid { line_number: 1, mistake: :hidden_ditto }
}

test "only the one word lost marks a loss, and a blank page has none" {
  pad = each(Padding.all).text
  expect parse_as("# Torn out.\n{pad}lost{pad}\r\nlost", is_saved: each(false, true))
    == [:loss, :loss]
  expect parse_new(each("Lost", "lost.", "lost leaf", "-> lost", "lost ->")) fails Invalid {
    line_number: 1,
    mistake: :column_count,
  }

  expect parse_new("blank\nlost") fails Invalid { line_number: 1, mistake: :not_blank }
  expect parse_new("lost\nblank") fails Invalid { line_number: 2, mistake: :not_blank }
}

table TypedRow | text: Str {
  loss         | "lost"
  whole        | "||||a"
  start        | "||||a->"
  middle       | "->||||a->"
  ending       | "->||||a"
}

test "a page is refused just when an arrow points at another entry on it" {
  rows = [each(TypedRow.all), each(TypedRow.all), each(TypedRow.all), each(TypedRow.all)]
  typed = rows.map(row => row.text).join("\n")
  source = typed.replace("\n", each("\n", "\n\n# A strip survives.\n"))
  if ["->\n|", "->\n->", "a\n->"].any(pair => typed.contains(pair)) {
    expect parse_new(source) fails Invalid { mistake: :late_arrow | :early_arrow, .. }
  } else {
    expect parse_new(source).map(item => item is :loss) == rows.map(row => row is :loss)
  }
}

table Arrow | text: Str {
  absent    | ""
  typed     | "->"
  drawn     | "→"
  other     | "⇒"
}

test "a new page takes an arrow only as -> at an end of its line, or in the middle of its text" {
  (start, lead, end) = (each(Arrow.all), each(Arrow.all), each(Arrow.all))
  (pad, day) = (each("", " ", "\u{a0}\u{200b}"), each("", "7"))
  words = each("", "liam", "Ashby → Oakley", "a -> b")
  row = ["", start.text, "{day}||||", lead.text, words, end.text, ""].join(pad)
  source = "# checked →\n{row}"

  // With no words and no other arrow, one that leads the text also ends the line.
  is_last = words.is_empty() and end is :absent
  has_no_text = is_last and lead is :absent and start is not :typed
  if start is :drawn or lead is :drawn or end is :drawn or (lead is :typed and not is_last) {
    expect refused_line(source) == 2
    expect outcome(source) is :refused(e) and e.mistake.message.contains("type ->")
  } else if has_no_text {
    expect parse_new(source) fails Invalid { line_number: 2, mistake: :no_text }
  } else {
    expect parse_new(source) == parse_saved(source)
  }

  if not has_no_text {
    [line] = parse_lines(source, is_saved: true) else panic("expected one line")
    expect line.continues == (start is :typed)
    expect line.runs_on == (end is :typed or (is_last and lead is :typed))
  }
}

test "no ditto mark is taken for the first or last word of a value" {
  (mark, space) = (each(ditto_marks), each(" ", "\t", "\u{a0}", "\u{2009}", "\u{3000}"))
  var cells = List<Text>.filled(column_count, "")
  cells[each(0..column_count)] =
    each("Little{space}{mark}", "{mark.upper_ascii()}{space}Magna", "{mark}{space}{mark}")
  expect parse_new("{cells.join("|")}|a") fails Invalid { line_number: 1, mistake: :partial_ditto }
}

test "a page may break on either side of the do in a place's name" {
  expect parse_lines("|||Vila do|->")[0].cells[3] == :written("Vila do")
  expect parse_lines("->|||do Conde|a")[0].cells[3] == :written("do Conde")

  // Here the break is on the wrong side, or in a date, or beside another mark.
  expect parse_new(
    each("->|||Little do|a", "|||do Magna|->", "|Mar do|||->", "|||Little do.|->")
  ) fails Invalid { line_number: 1, mistake: :partial_ditto }
}

test "damaged text is read or refused, without a panic or a hang" (position: u16, new_byte: u8?) {
  var input = copy sample.bytes
  at = Int(position) % input.size
  if new_byte is some(byte) { input[at] = byte } else { input.truncate(at) }
  _ = tasks.isolated(
    limits: tasks.Limits { cpu: :total(1s), memory: 1 << 28 },
    () => parse_new(input.utf8_lossy()).size catch _ { 0 },
  )
}
