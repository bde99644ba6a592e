// Whether an entry is finished, partly lost or unfinished, and what it lacks.
import ./carry { Entry, PageNumber }
import ./transcription { Column, begins_or_ends_with_do }

pub type Standing = finished | partly_lost | unfinished

pub type Lack =
  | awaiting(PageNumber)
  | lost(PageNumber)
  | beginning
  | value_above(Column)
  | ending
  | whole_place

spec fn is_complete(entry: Entry) -> Bool {
  entry.beginning is :found
    and entry.ending is :found
    and every value in entry.values { value is :empty | :known(_) }
}

pub spec fn is_finished(entry: Entry) -> Bool {
  is_complete(entry)
    and not (entry.values[Int(Column.place)] is :known(place) and begins_or_ends_with_do(place))
}

// It lacks an end or a value, and all that it lacks is lost.
pub spec fn is_partly_lost(entry: Entry) -> Bool {
  not is_complete(entry)
    and entry.beginning is :found | :lost(_)
    and entry.ending is :found | :lost(_)
    and every value in entry.values { value is :empty | :known(_) | :lost(_) }
}

pub fn Standing.of(entry: Entry) -> Standing {
  claim (result is :finished) == is_finished(entry)
  claim (result is :partly_lost) == is_partly_lost(entry)

  lacking = lacks(entry)
  if lacking.is_empty() { return :finished }
  if lacking.all(lack => lack is :lost(_)) { :partly_lost } else { :unfinished }
}

// Returns what keeps an entry from being finished.
pub fn lacks(entry: Entry) -> List<Lack> {
  claim result.is_empty() == is_finished(entry)
  claim result.all(lack => lack is :lost(_)) == (is_finished(entry) or is_partly_lost(entry))

  var found = List<Lack>()
  match entry.beginning {
    :found => {}
    :awaiting(page) => found.push(:awaiting(page))
    :unmatched => found.push(:beginning)
    :lost(page) => found.push(:lost(page))
  }

  for column in Column.all {
    match entry.values[Int(column)] {
      :empty | :known(_) => {}
      :awaiting(page) => _ = found.push_unique(:awaiting(page))
      :nothing_above => found.push(:value_above(column))
      :lost(page) => _ = found.push_unique(:lost(page))
    }
  }

  match entry.ending {
    :found => {}
    :awaiting(page) => found.push(:awaiting(page))
    :unmatched => found.push(:ending)
    :lost(page) => _ = found.push_unique(:lost(page))
  }

  // This is only a reason if there's no other, since the rest of the name may be what's lacking.
  if found.is_empty()
      and entry.values[Int(Column.place)] is :known(place)
      and begins_or_ends_with_do(place) {
    found.push(:whole_place)
  }

  found
}
