import ./transcription

// Reads consecutive pages, of which the first has this number.
fn read_from(first: PageNumber, sources: [Str]) -> List<Entry> {
  var carry = Carry.fresh(first), entries = List<Entry>()
  for at, source in sources {
    carry.read_page(first + at, transcription.parse_new(source), edit entries)
  }

  entries
}

fn places(first: PageNumber, sources: [Str]) -> List<Value> {
  read_from(first, sources).map(entry => entry.values[3])
}

test "a ditto mark points back over other ditto marks, empty cells and blank pages" {
  expect places(1, ["|||Oakley|a\n|||do|b", "||||c", "blank", "|||do|d\n|||Ashby|e\n|||do|f"]) == [
    :known("Oakley"),
    :known("Oakley"),
    :empty,
    :known("Oakley"),
    :known("Ashby"),
    :known("Ashby"),
  ]
}

test "each column is carried by itself" {
  expect read_from(5, ["7|Mar|do|do|a", "9|do|do|Ashby|b"])[1].values
    == [:known("9"), :known("Mar"), :awaiting(4), :known("Ashby")]
}

expect places(1, ["|||do|a"]) == [:nothing_above]

test "an entry runs over several pages, and a blank one" {
  [entry] = read_from(1, ["7||||a ->", "->|Mar|||b ->", "blank", "->|||Oakley|c"])
    else panic("expected one entry")
  expect entry.parts.map(part => part.page) == [1, 2, 4]
  expect entry.values == [:known("7"), :known("Mar"), :empty, :known("Oakley")]
  expect (entry.beginning, entry.ending) == (:found, :found)
}

test "a place's name may be split, repeated or dittoed after the break" {
  expect places(1, ["|||Nether|->", "->|||Stowey|a\n|||do|b"])
    == [:known("Nether Stowey"), :known("Nether Stowey")]
  expect places(1, ["|||Oakley|->", each("->|||Oakley|a", "->|||do|a")]) == [:known("Oakley")]
}

test "however a place is split, writing its last words again doesn't change it" {
  words = ["Upper", "Nether", "Stowey", "Magna"]
  name = words.join(" ")
  (cut, first, second) = (each(1..4), each(0..4), each(0..4))
  expect places(1, [
    "|||{words[..cut].join(" ")}|->",
    "->|||{words[cut..].join(" ")}|->",
    "->|||{words[first..].join(" ")}|->",
    "->|||{words[second..].join(" ")}|a\n|||do|b",
  ]) == [:known(name), :known(name)]
}

test "no other part of a place is dropped" {
  part = each("wey", "r Stowey", "Nether", "stowey", "Stowey Magna", "Over Nether Stowey")
  expect places(1, ["|||Nether Stowey|->", "->|||{part}|a"]) == [:known("Nether Stowey {part}")]
  expect places(1, ["|||Stoke-on-Trent|->", "->|||Trent|a"]) == [:known("Stoke-on-Trent Trent")]
}

fn months(sources: [Str]) -> List<Value> { read_from(1, sources).map(entry => entry.values[1]) }

test "a broken date joins the next one written, whether or not it's the entry's own" {
  expect months(["|Sep=|||->", "->|do|||->", "->|tem=|||->", "->|ber|||->", "->|Oct|||a\n|do|||b"])
    == [:known("September"), :known("Oct")]
  expect months(["|Aug|||->", "->|Sep=|||->", "->|tember|||a\n|do|||b"])
    == [:known("Aug"), :known("September")]
  expect months(["|Mar-|||->", "->|Apr|||a\n|do|||b"]) == [:known("Mar-Apr"), :known("Mar-Apr")]
}

test "only a date of digits, question marks and hyphens is whole with a hyphen at its end" {
  (start, is_whole) = each(
    (each("", "0", "9", "?", "-", "1234567890?"), true),
    (each("a", "/", ":", "1.", "1 ", "a1", "1=", "\u{663}"), false),
  )

  (own, last) = if is_whole { ("{start}-", "5") } else { ("{start}-5", "{start}-5") }
  expect months(["|{start}-|||->", "->|5|||a\n|do|||b"]) == [:known(own), :known(last)]
  expect months(["|{start}-=|||->", "->|5|||a"]) == [:known("{start}-5")]
  expect places(1, ["|||{start}-|->", "->|||5|a"]) == [:known("{start}-5")]
}

test "a broken date doesn't join the next entry's" {
  expect months(["|Sep=|||a", "|Oct|||b"]) == [:known("Sep="), :known("Oct")]
}

test "the end of a name isn't taken for all of it while its start is missing" {
  expect places(2, ["->|||Stowey|a\n|||do|b"]) == [:awaiting(1), :awaiting(1)]
}

test "an arrow on one side of a break joins nothing" {
  expect read_from(1, ["||||a ->", "||||b"]).map(entry => entry.ending) == [:unmatched, :found]
  expect read_from(2, ["||||a", "->||||b"]).map(entry => entry.beginning) == [:found, :unmatched]
}

test "a ditto mark stops at the nearest loss or missing page" {
  expect places(1, ["|||Oakley|a\nlost", "lost\n||||b", "blank", "|||do|c\n|||Ashby|d\n|||do|e"])
    == [:known("Oakley"), :empty, :lost(2), :known("Ashby"), :known("Ashby")]
  expect places(5, ["|||do|a\nlost\n|||do|b"]) == [:awaiting(4), :lost(5)]
}

test "arrows that meet a loss name the nearest, and join nothing" {
  entries = read_from(1, ["||||a ->", "blank", "lost", "lost", "blank", "->||||b", "->||||c"])
  expect entries.map(entry => (entry.beginning, entry.ending))
    == [(:found, :lost(3)), (:lost(4), :found), (:unmatched, :found)]
}

test "a later part doesn't settle a ditto mark that meets a loss" {
  expect months(["lost\n->|do|||->", "->|Apr|||a\n|do|||b"]) == [:lost(1), :lost(1)]
}
