// The text that the commands print.
import arrays
import ./book { Stitch, Survey }
import ./carry { Entry, PageNumber, Part, Value, rejoined }
import ./page { Page }
import ./rules { joined }
import ./transcription { Column, column_count }

spec fn is_finished(entry: Entry) -> Bool {
  entry.beginning is :found
    and entry.ending is :found
    and every value in entry.values { value is :empty | :known(_) }
}

spec fn finished_in(entries: [Entry]) -> [Entry] { entries.filter(entry => is_finished(entry)) }

spec fn unfinished_in(entries: [Entry]) -> [Entry] {
  entries.filter(entry => not is_finished(entry))
}

spec fn are_lines_of(lines: [Text], entries: [Entry]) -> Bool {
  lines.size == entries.size and lines.join("") == lines_of(entries)
}

spec fn lines_of(entries: [Entry]) -> [u8] {
  entries.flat_map(entry => entry_line(entry).bytes + "\n".bytes)
}

// The index up to its list of missing pages.
spec fn listing(finished: [Entry], unfinished: [Entry]) -> [u8] {
  (if finished.is_empty() { "".bytes } else { lines_of(finished) + "\n".bytes })
    + (if unfinished.is_empty() {
      "".bytes
    } else {
      "Unfinished:\n".bytes + lines_of(unfinished) + "\n".bytes
    })
    + "{finished.size} finished, {unfinished.size} unfinished. ".bytes
}

// Lists the finished entries in book order, then the others with what each one lacks.
// `finished_pages` is in order.
pub fn index(entries: [Entry], finished_pages: [PageNumber], page_count: PageNumber) -> Text {
  // Each entry is printed once, and is listed as finished exactly when it lacks nothing.
  claim result
    == listing(finished_in(entries), unfinished_in(entries))
      + missing_pages(finished_pages, page_count).bytes

  var finished = List<Text>(), unfinished = List<Text>()
  for at, entry in entries {
    invariant are_lines_of(finished, finished_in(entries[..at]))
    invariant are_lines_of(unfinished, unfinished_in(entries[..at]))

    (if lacks(entry).is_empty() { finished } else { unfinished }).push("{entry_line(entry)}\n")
  }

  var text = finished.join("")
  if not finished.is_empty() { text += "\n" }
  if not unfinished.is_empty() { text += "Unfinished:\n{unfinished.join("")}\n" }

  text += "{finished.size} finished, {unfinished.size} unfinished. "
  text + missing_pages(finished_pages, page_count)
}

fn missing_pages(finished_pages: [PageNumber], page_count: PageNumber) -> Text {
  missing = missing_ranges(finished_pages, page_count)
  if missing.is_empty() { "No pages missing.\n" } else { "Pages missing: {missing.join(", ")}.\n" }
}

spec fn text_of(parts: [Part]) -> [u8] {
  last = parts.last() else return []
  joined(text_of(parts[..parts.size - 1]), last.line.text.bytes)
}

fn entry_line(entry: Entry) -> Text {
  // No part's text is left out.
  claim result.bytes.contains(text_of(entry.parts))

  pages = page_range(entry.parts[0].page, entry.parts[entry.parts.size - 1].page)
  var text = ""
  for at, part in entry.parts {
    invariant text == text_of(entry.parts[..at])

    text = rejoined(text, part.line.text)
  }

  if entry.beginning is not :found { text = "-> {text}" }
  if entry.ending is not :found { text += " ->" }

  line = "{pages} | {date_and_place(shown_values(entry))} | {text}"
  reasons = lacks(entry)
  if reasons.is_empty() { line } else { "{line} | {reasons.join("; ")}" }
}

// Where an entry's beginning is lost, so is whatever that had in the columns that the rest leaves
// empty.
fn shown_values(entry: Entry) -> [Value; column_count] {
  :lost(page) = entry.beginning else return entry.values
  arrays.map(entry.values, value => if value is :empty { Value.lost(page) } else { value })
}

fn date_and_place(values: [Value]) -> Text {
  [day, month, year, place] = values.map(value_text) else panic("there are four columns")
  "{[day, month, year].filter(word => not word.is_empty()).join(" ")} | {place}"
}

fn value_text(value: Value) -> Text {
  match value {
    :empty => ""
    :known(text) => text
    :awaiting(_) | :nothing_above | :lost(_) => "?"
  }
}

// Returns what keeps an entry from being finished.
fn lacks(entry: Entry) -> List<Text> {
  claim result.is_empty() == is_finished(entry)

  var reasons = List<Text>()
  match entry.beginning {
    :found => {}
    :awaiting(page) => reasons.push("awaits page {page}")
    :unmatched => reasons.push("no earlier page has its beginning")
    :lost(page) => reasons.push("lost on page {page}")
  }

  for column in Column.all {
    match entry.values[Int(column)] {
      :empty | :known(_) => {}
      :awaiting(page) => _ = reasons.push_unique("awaits page {page}")
      :nothing_above => reasons.push("no {column.name} above its ditto mark")
      :lost(page) => _ = reasons.push_unique("lost on page {page}")
    }
  }

  match entry.ending {
    :found => {}
    :awaiting(page) => reasons.push("awaits page {page}")
    :unmatched => reasons.push("no later page has its ending")
    :lost(page) => _ = reasons.push_unique("lost on page {page}")
  }

  reasons
}

pub fn stitch(made: Stitch) -> Text {
  verb = if made.replaced is not none { "Rejoined" } else { "Joined" }
  pages = "{made.right.number - 1} and {made.right.number}"
  var text = "{verb} pages {pages}, carrying {date_and_place(made.join.carried.above)}\n"
  for entry in made.join.entries_at_break(made.right) { text += "  {entry_line(entry)}\n" }
  text
}

pub fn status(survey: Survey, page_count: PageNumber) -> Text {
  var text = "", taken = List<PageNumber>()
  for (number, page) in survey.pages {
    if page.is_free() { continue }
    text += "Page {number}: {page_state(page)}\n"
    taken.push(number)
  }

  for left in survey.open_joins { text += "Join {left}-{left + 1}: open\n" }

  free = missing_ranges(taken, page_count)
  text + "Free pages: {if free.is_empty() { "none" } else { free.join(", ") }}\n"
}

fn page_state(page: Page) -> Text {
  var facts = List<Text>()
  if page.submission is some(last) { facts.push("revision {last.revision} by {last.volunteer}") }
  if page.holder is some(holder) { facts.push("claimed by {holder}") }
  facts.join(", ")
}

// Returns the runs of pages that aren't in `present`, which is in order.
fn missing_ranges(present: [PageNumber], page_count: PageNumber) -> List<Text> {
  var ranges = List<Text>(), previous = 0
  for page in present {
    if page - 1 > previous { ranges.push(page_range(previous + 1, page - 1)) }
    previous = page
  }

  if previous < page_count { ranges.push(page_range(previous + 1, page_count)) }
  ranges
}

fn page_range(first: Int, last: Int) -> Text {
  if first == last { "{first}" } else { "{first}-{last}" }
}
