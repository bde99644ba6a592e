# Notes

## Rules that must always hold
1. An entry that spans pages appears exactly once, even when both pages finish together. No line
   that I typed is lost unless I withdraw its page, and joining an entry drops nothing from its text
   but a broken word's `=`.
2. No ditto mark is filled in, and no entry is joined, across a missing page or a loss.
3. The index depends only on each page's latest text. So the order in which the pages were completed
   doesn't matter, a correction leaves nothing of the old text however far it had been carried, a
   withdrawn page is as if it had never been submitted, and a stale join never reaches the index.
4. While I hold a page, nobody else can claim it or submit it, unless they free it by force.
5. Once I'm told that my page is saved, a crash doesn't lose it, and a crash never leaves the book
   stuck.
6. An entry's day, month or year is never two values run together, unless the first was marked as
   broken.
7. A mark on README.md's list, alone in its column, is never taken as a value. On a new page, none
   of the six invisible characters makes it one: they're ignored beside it, and the page is refused
   if one is inside it.
8. `init` never starts a book that's too small for a page already submitted there.
9. A withdrawal that's refused changes nothing.
10. A page that an earlier version saved never becomes damaged.

## Other rules

### Typed pages
- Empty input is refused, and isn't a blank page.
- `lost`, like `blank`, has no capitals and no arrow. Comments and empty lines may stand between it
  and an entry's arrow.
- Dates and places are kept as they're written, and aren't checked or sorted. A `?` that a volunteer
  types is a value like any other, and leaves nothing unfinished.
- A ditto mark in the entry's own text is left as it is. One beside other words in a column, as in
  `Little do`, is refused, unless it's a bare `do` in the middle.
- An indent before a comment's `#` makes no difference, and any kind of space will do after it.
- Invisible characters in the middle of a column don't count when its words are searched for a mark.
  Nor do they count as the space after a `#`.

### Saved pages
- A saved line such as `#1 | Mar | 1742 | Ashby | Mary` is a comment.
- A saved line keeps all its invisible characters, and reads as it used to, if without them it would
  have an arrow out of place, no text, or a `#` that may hide an entry, or leave its page no entries.
- If ignoring them only shows a ditto mark beside other words, or a mistyped arrow, they're ignored,
  since a saved page isn't refused for those. So `Little do` with one at its end is listed as
  unfinished, and the line's ditto marks are filled in.

### The index
- A ditto mark under an empty cell repeats the nearest value above it in its column.
- Ditto marks and split entries pass over a blank page, and it doesn't end a stretch of losses.
- While a split entry's first part is missing, all four columns await that page, as do ditto marks
  under them. After several missing pages, an entry is said to await the nearest.
- An entry beside a loss, with no arrow toward it, counts as whole, and keeps its empty cells.
- A broken day, month or year joins the next one even if the two are the same, or if the entry got
  it by a ditto mark. With nothing after it in the entry, it keeps its `=` or hyphen.
- Whether a date is broken goes by all of it so far, and not by its last part. So `17=` and `4-` give
  `174-`, which is whole, but `Sep=` and `-` give `Sep-`, which is still broken.
- The parts of a place are compared exactly, so capitals matter, and only a plain space or a tab
  counts as the space before a repeated part.
- A word that ends with a hyphen at a break keeps the hyphen, and gets no space after it. In a date
  or a place, a `=` or hyphen that stands alone is joined as if it ended a word.
- In `losses`, an entry with no date gives an empty side.

### Claims, corrections and withdrawals
- Anyone who claims a page may correct it. A volunteer's name is a label and not a login, so the
  folder's permissions are the only access control.
- A claim never expires, and a volunteer may hold several. Names are compared exactly.
- A page that's being corrected stays in the index with its old text until the new one is submitted.
- Sending your last text for a page again succeeds without a claim, and changes nothing, unless it's
  a text that an earlier version took and this one refuses.
- Withdrawing a page ends your own claim on it. Someone who didn't submit its latest text is told who
  did, whoever holds the page. Whoever did submit it is told who holds it, if that's someone else.
- `withdraw`, `index`, `losses` and `status` wait for running commands to end, and other commands
  wait for them. All four need write access, for the lock.

### Joins
- A submission also makes and reports any joins that are open in its run of finished pages, as after
  a crash. So it reads that whole run, and a damaged page there leaves it saved but not joined.
- A withdrawal does the same for the run after its page, so a damaged page there leaves it withdrawn
  but not rejoined. It reads no earlier page.
- If a page's own joins can't be removed, it keeps its text, and the withdrawal exits with 3.
- `losses` reads only the pages, and leaves any open join as it is.
- Nothing is carried from a join that was saved under older rules. If such a join is wrong, `status`
  lists it as open until `index` makes it again, or a submission reaches it.
- A join doesn't list a part whose arrow meets a loss on its own page, unless its entry crosses that
  break. A part that begins at a loss and runs on is listed under the join where its entry ends.

### Damaged files
- A page's file that can't be decoded, such as one that's cut short, stops the commands that read
  it, and is never overwritten.
- If the file is sound but its text won't parse, the page is reported as damaged by the commands that
  parse it. It can still be shown, and it can be corrected or withdrawn as usual.
- A join that's damaged or can't be read counts as open, and is made again if it can be. It never
  stops `index`.
- With no book.json, `init` reads the pages beyond the size that it's given, from the highest down,
  so a file there that can't be decoded stops it. A page that was withdrawn, or only claimed and
  released, doesn't count as taken.
- No link inside the book's folder is followed.
