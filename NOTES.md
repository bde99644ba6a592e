# Notes

## Open questions about the spec
- Is a ditto mark with an invisible character inside it, such as `ditto` with a soft hyphen, a mark?
  Such a character is to be kept, but mustn't make a mark a value (rule 14). So a new page is refused.
- Does a saved line read as before if ignoring its invisible characters only shows a partial ditto
  mark or a mistyped arrow? A saved page isn't refused for those, so they're ignored there too. Then
  `Little do` with one at its end is listed as unfinished, and the line's ditto marks are filled in.

## Rules that must always hold
1. An entry that spans pages appears exactly once, even when both pages finish together, and no
   line that I typed is lost, unless I withdraw its page.
2. A ditto mark is never filled in across a missing page.
3. The final index is the same whatever order the pages were completed in.
4. After a correction, the index has nothing left over from the old text, however many pages on it
   had been carried.
5. While I hold a page, nobody else can claim it or submit it, unless they free it by force.
6. Once I'm told that my page is saved, a crash doesn't lose it, and a crash never leaves the book
   stuck.
7. An entry's day, month or year is never two values run together, unless the first was marked as
   broken.
8. A mark on README.md's list, alone in its column, is never taken as a value.
9. `init` never starts a book that's too small for a page already submitted there.
10. Nothing crosses a loss: no ditto mark is filled in, and no entry is joined, across one.
11. A book with no `lost` line gives every answer as it did before losses could be marked, except
    by README.md's rules on a claim's warning, invisible characters, mistyped arrows, a place
    that's partly a ditto mark, and a `=` or hyphen that's a word by itself.
12. After a withdrawal, the index is what it would be if that page had never been submitted.
13. A withdrawal that's refused changes nothing.
14. None of the six invisible characters makes a ditto mark a value on a new page.
15. A page that an earlier version saved never becomes damaged.
16. Joining an entry drops nothing from its text but a broken word's `=`.

## Other rules
- The parts of an entry are joined only if both are marked. A marked part with no partner is kept
  out of the finished entries, and listed as needing a correction, unless its arrow meets a loss.
- A ditto mark under an empty cell repeats the nearest value above it in its column.
- Anyone who claims a page may correct it. A volunteer's name is a label and not a login, so the
  folder's permissions are the only access control.
- The index is worked out from the pages' latest text. A saved join tells the next join what was
  carried, and tells the volunteer what was resolved, but a stale one never reaches the index.
- A submission also makes and reports any joins that are open in its run of finished pages, as after
  a crash. So it reads that whole run, and a damaged page there leaves it saved but not joined.
- Nothing is carried from a join that was saved under older rules. If such a join is wrong, `status`
  lists it as open until `index` makes it again, or a submission reaches it.
- Dates and places are kept as they're written. They aren't checked or sorted.
- A ditto mark in the entry's own text is left as it is. One beside other words in a column, as in
  `Little do`, is refused, though a page that's already saved keeps it. A bare `do` in the middle
  is a word, as in `Vila do Conde`, even if the page breaks beside it.
- On a page that's already saved, a line such as `#1 | Mar | 1742 | Ashby | Mary` is a comment. In a
  new one, an indent before the `#` makes no difference, and any kind of space will do after it.
- A saved line keeps all its invisible characters, and reads as it used to, if without them it would
  have an arrow out of place, no text, or a `#` that may hide an entry, or leave its page no entries.
- Invisible characters in the middle of a column are kept, but don't count when its words are
  searched for a mark. They don't count as the space after a `#`.
- Ditto marks and split entries pass over a blank page. Empty input is refused, and isn't a blank page.
- While a split entry's first part is missing, all four columns await that page, as do ditto marks
  under them.
- `lost`, like `blank`, has no capitals and no arrow. Comments and empty lines may stand between it
  and an entry's arrow. The refusals of other arrows are worded as on a page with no loss.
- An entry beside a loss, with no arrow toward it, counts as whole, and keeps its empty cells.
- If an entry's first cell in a column is a ditto mark that meets a loss, the entry and the ditto
  marks under it have `?` there, whatever its later parts write.
- A join doesn't list a part whose arrow meets a loss on its own page, unless its entry crosses that
  break. A part that begins at a loss and runs on is listed under the join where its entry ends.
- A broken day, month or year joins the next one even if the two are the same, or if the entry got
  it by a ditto mark. With nothing after it in the entry, it keeps its `=` or hyphen.
- Whether a date is broken goes by all of it so far, and not by its last part. So `17=` and `4-` give
  `174-`, which is whole, but `Sep=` and `-` give `Sep-`, which is still broken.
- The parts of a place are compared exactly, so capitals matter, and only a plain space or a tab
  counts as the space before a repeated part.
- A `?` that a volunteer types is a value like any other, and leaves nothing unfinished.
- A word that ends with a hyphen at a break keeps the hyphen, and gets no space after it. In a date
  or a place, a `=` or hyphen that stands alone is joined as if it ended a word.
- After several missing pages, an entry is said to await the nearest.
- A claim never expires, and a volunteer may hold several. Names are compared exactly.
- A page that's being corrected stays in the index with its old text until the new one is submitted.
- Sending your last text for a page again succeeds without a claim, and changes nothing, unless it's
  a text that an earlier version took and this one refuses.
- Withdrawing a page ends your own claim on it. Someone who didn't submit its latest text is told who
  did, whoever holds the page.
- While someone else holds a page, its withdrawal is refused in a message that names the holder.
- A withdrawal also makes and reports any joins that are open in the run of finished pages after it,
  so a damaged page there leaves it withdrawn but not rejoined. It reads no earlier page.
- If a page's own joins can't be removed, it keeps its text, and the withdrawal exits with 3.
- A withdrawal waits for running commands to end, and they wait for it.
- `index`, `losses` and `status` wait for running commands to end, and need write access, for the
  lock. `losses` reads only the pages, and leaves any open join as it is.
- In `losses`, an entry with no date gives an empty side, and a blank page doesn't end a stretch.
- A damaged page file stops the commands that read it, and is never overwritten. A join that's
  damaged or can't be read counts as open, and is made again if it can be. It never stops `index`.
- With no book.json, `init` reads the pages beyond the size that it's given, from the highest down,
  so a damaged one there stops it. A page that was withdrawn, or only claimed and released, doesn't
  count as taken.
- No link inside the book's folder is followed.
