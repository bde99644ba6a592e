// The text that the commands print.
import ./carry { Entry, PageNumber, Value }
import ./commands { Survey }
import ./index { Index }
import ./losses { Side, Stretch }
import ./page { Page }
import ./standing { Lack, Standing, is_finished, is_partly_lost, lacks }
import ./stitching { Stitch }
import ./transcription { Column, column_count, date_column_count }
import ./wording { entry_text, text_of }

spec fn finished_in(entries: [Entry]) -> [Entry] { entries.filter(entry => is_finished(entry)) }

spec fn partly_lost_in(entries: [Entry]) -> [Entry] {
  entries.filter(entry => is_partly_lost(entry))
}

spec fn unfinished_in(entries: [Entry]) -> [Entry] {
  entries.filter(entry => not is_finished(entry) and not is_partly_lost(entry))
}

spec fn are_lines_of(lines: [Text], entries: [Entry]) -> Bool {
  lines.size == entries.size and lines.join("") == lines_of(entries)
}

spec fn lines_of(entries: [Entry]) -> [u8] {
  entries.flat_map(entry => entry_line(entry).bytes + "\n".bytes)
}

spec fn section_of(heading: [u8], entries: [Entry]) -> [u8] {
  if entries.is_empty() { [] } else { heading + lines_of(entries) + "\n".bytes }
}

// The index up to its list of missing pages.
spec fn listing(finished: [Entry], lost: [Entry], unfinished: [Entry], has_losses: Bool) -> [u8] {
  section_of("".bytes, finished)
    + section_of("Partly lost:\n".bytes, lost)
    + section_of("Unfinished:\n".bytes, unfinished)
    + "{finished.size} finished, ".bytes
    + (if has_losses { "{lost.size} partly lost, ".bytes } else { [] })
    + "{unfinished.size} unfinished. ".bytes
}

// Lists the finished entries in book order, then the partly lost and the unfinished, with what each
// one lacks.
pub fn index(book: Index, page_count: PageNumber) -> Text {
  // Each entry is printed once. It's listed as finished exactly when it lacks nothing, and as
  // partly lost exactly when all that it lacks is lost.
  claim result
    == listing(
      finished_in(book.entries),
      partly_lost_in(book.entries),
      unfinished_in(book.entries),
      book.pages_with_losses.size > 0,
    ) + page_summary(book, page_count).bytes

  var finished = List<Text>(), partly_lost = List<Text>(), unfinished = List<Text>()
  for at, entry in book.entries {
    invariant are_lines_of(finished, finished_in(book.entries[..at]))
    invariant are_lines_of(partly_lost, partly_lost_in(book.entries[..at]))
    invariant are_lines_of(unfinished, unfinished_in(book.entries[..at]))

    line = "{entry_line(entry)}\n"
    match Standing.of(entry) {
      :finished => finished.push(line)
      :partly_lost => partly_lost.push(line)
      :unfinished => unfinished.push(line)
    }
  }

  var text = finished.join("")
  if not finished.is_empty() { text += "\n" }
  if not partly_lost.is_empty() { text += "Partly lost:\n{partly_lost.join("")}\n" }
  if not unfinished.is_empty() { text += "Unfinished:\n{unfinished.join("")}\n" }

  text += "{finished.size} finished, "
  if not book.pages_with_losses.is_empty() { text += "{partly_lost.size} partly lost, " }
  text += "{unfinished.size} unfinished. "
  text + page_summary(book, page_count)
}

fn page_summary(book: Index, page_count: PageNumber) -> Text {
  missing = missing_ranges(book.finished_pages, page_count)
  var text: Text = if missing.is_empty() {
    "No pages missing."
  } else {
    "Pages missing: {missing.join(", ")}."
  }

  if not book.pages_with_losses.is_empty() {
    text += " Pages with losses: {ranges_of(book.pages_with_losses).join(", ")}."
  }

  text + "\n"
}

fn entry_line(entry: Entry) -> Text {
  // No part's text is left out.
  claim result.bytes.contains(text_of(entry.parts))

  pages = page_range(entry.parts[0].page, entry.parts[entry.parts.size - 1].page)
  var text = entry_text(entry.parts)
  if entry.beginning is not :found { text = "-> {text}" }
  if entry.ending is not :found { text += " ->" }

  line = "{pages} | {date_and_place(shown_values(entry))} | {text}"
  reasons = lacks(entry).map(reason)
  if reasons.is_empty() { line } else { "{line} | {reasons.join("; ")}" }
}

// A lost beginning may have filled any column that the surviving parts leave empty.
fn shown_values(entry: Entry) -> [Value; column_count] {
  claim every column in 0..column_count {
    if entry.values[column] is :empty and entry.beginning is :lost(_) {
      result[column] is :lost(_)
    } else {
      result[column] == entry.values[column]
    }
  }

  var values = copy entry.values
  if entry.beginning is :lost(page) {
    for edit value in values {
      if value is :empty { value = :lost(page) }
    }
  }

  values
}

fn date_and_place(values: [Value]) -> Text {
  "{date(values)} | {value_text(values[Int(Column.place)])}"
}

fn date(values: [Value]) -> Text {
  values[..date_column_count].map(value_text).filter(word => not word.is_empty()).join(" ")
}

fn value_text(value: Value) -> Text {
  match value {
    :empty => ""
    :known(text) => text
    :awaiting(_) | :nothing_above | :lost(_) => "?"
  }
}

table reason(lack: Lack) -> Text {
  :awaiting(page)      => "awaits page {page}"
  :lost(page)          => "lost on page {page}"
  :beginning           => "no earlier page has its beginning"
  :value_above(column) => "no {column.name} above its ditto mark"
  :ending              => "no later page has its ending"
  :whole_place         => "its place is partly a ditto mark"
}

pub fn stitch(made: Stitch) -> Text {
  verb = if made.replaced is not none { "Rejoined" } else { "Joined" }
  pages = "{made.right.number - 1} and {made.right.number}"
  var text = "{verb} pages {pages}, carrying {date_and_place(made.join.carried.above)}\n"
  for entry in made.join.entries_at_break(made.right) { text += "  {entry_line(entry)}\n" }
  text
}

pub fn losses(stretches: [Stretch], entries: [Entry]) -> Text {
  if stretches.is_empty() { return "No losses.\n" }
  var text = ""
  for stretch in stretches {
    before = side_text(stretch.before, entries)
    after = side_text(stretch.after, entries)
    text += "{page_range(stretch.first, stretch.last)} | {before} | {after}\n"
  }

  text
}

fn side_text(side: Side, entries: [Entry]) -> Text {
  match side {
    :entry(at) => date(shown_values(entries[at]))
    :awaiting(page) => reason(:awaiting(page))
    :book_start => "start"
    :book_end => "end"
  }
}

pub fn status(survey: Survey, page_count: PageNumber) -> Text {
  var text = "", taken = List<PageNumber>()
  for (number, page) in survey.pages {
    if page.is_free() { continue }
    text += "Page {number}: {page_state(page)}\n"
    taken.push(number)
  }

  for left in survey.open_joins { text += "Join {left}-{left + 1}: open\n" }

  free = missing_ranges(taken, page_count)
  text + "Free pages: {if free.is_empty() { "none" } else { free.join(", ") }}\n"
}

fn page_state(page: Page) -> Text {
  var facts = List<Text>()
  if page.submission is some(last) { facts.push("revision {last.revision} by {last.volunteer}") }
  if page.holder is some(holder) { facts.push("claimed by {holder}") }
  facts.join(", ")
}

// Returns the runs of pages that aren't in `present`, which is in order.
fn missing_ranges(present: [PageNumber], page_count: PageNumber) -> List<Text> {
  var ranges = List<Text>(), previous = 0
  for page in present {
    if page - 1 > previous { ranges.push(page_range(previous + 1, page - 1)) }
    previous = page
  }

  if previous < page_count { ranges.push(page_range(previous + 1, page_count)) }
  ranges
}

// Returns the runs of pages in `pages`, which is in order.
fn ranges_of(pages: [PageNumber]) -> List<Text> {
  var ranges = List<Text>(), start = 0
  for at, page in pages {
    if at + 1 < pages.size and pages[at + 1] - 1 == page { continue }
    ranges.push(page_range(pages[start], page))
    start = at + 1
  }

  ranges
}

fn page_range(first: Int, last: Int) -> Text {
  if first == last { "{first}" } else { "{first}-{last}" }
}
