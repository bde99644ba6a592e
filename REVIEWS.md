# Reviews

## 2027-01-09, of 7d60f5c

Two bugs, neither in `withdraw`. Both put a wrong value among the finished entries without a warning.

### Bugs

**1. An invisible character turns a ditto mark, an arrow or a comment into a value.** A page is typed
in two files, by an editor that begins each with a byte-order mark. Either file alone is read rightly.
```sh
stitch init b --pages 1
stitch claim b 1 --as Ann
printf '\357\273\2777 | Mar | 1742 | Oakley | Mary\n' > top.txt
printf '\357\273\277" | " | " | " | John\n" | " | " | " | Eve\n' > bottom.txt
cat top.txt bottom.txt | stitch submit b 1 --as Ann
stitch index b
```
John and Eve should have `7 Mar 1742`, or else the page should be refused, as it is for an invisible
U+200E. By rule 8 of NOTES.md, a mark that's alone in its column is never a value. The program saves
the page and prints this, with U+FEFF before each `"`. Ditto marks on the next page get that day too.
```
1 | 7 Mar 1742 | Oakley | Mary
1 | " Mar 1742 | Oakley | John
1 | " Mar 1742 | Oakley | Eve

3 finished, 0 unfinished. No pages missing.
```
- The same happens with U+200B, U+200D, U+2060 or a soft hyphen beside the mark, as in pasted text.
- `show` prints a page's byte-order mark. So if page 2 began with one and then `-> | | | | liam`, the
  correction `{ echo '# checked'; stitch show b 2; } | stitch submit b 2 --as Ann` splits its entry.
  The second half is listed as finished, with the day `->`. Only the first half is flagged.
- After a byte-order mark that isn't on line 1, the comment `# day|month|year|place|entry` is listed
  as a finished entry, and the ditto marks under it get the place `place`.

**2. `Little do` is taken for a place if its entry crosses a break.** Page 1 is
```
7 | Mar | 1742 | Great Ashby | Mary
8 | "   | "    | Little do   | John son of ->
```
and page 2 is
```
-> |   |   |   | Tom
9  | " | " | " | Eve
```
NOTES.md has `Little do` refused, and takes `do` for a word only in the middle of a name. Page 2 adds
nothing to the place, so this `do` is a ditto mark. A page should be refused, or John and Eve listed
as unfinished. The program saves both pages, and prints:
```
1 | 7 Mar 1742 | Great Ashby | Mary
1-2 | 8 Mar 1742 | Little do | John son of Tom
2 | 9 Mar 1742 | Little do | Eve

3 finished, 0 unfinished. No pages missing.
```
Likewise `8 | " | " | | ->` and then `-> | | | do Magna | Tom` give the finished place `do Magna`.

### For the owner to decide
Each of these was seen. They may be deliberate, but could hurt a user.
- **README.md's four commands for moving a page can lose its lines.** If they're pasted together while
  Bob holds page 52, `claim` and `submit` are refused, but `withdraw` succeeds. Pasting them again
  once he has released it empties lines.txt, which was the only copy.
- **A word processor's arrow isn't an arrow, and isn't refused.** `Wil= →` and `→ | | | | liam` are
  two finished entries, the second with the day `→`. And `| | | | -> liam`, with the arrow where
  `index` prints it, is a finished entry too, though there the first half is flagged.
- **A damaged page can be overwritten,** though NOTES.md says never. Take a `|` out of a line in
  pages/1.json, and `index` calls it damaged. `withdraw` then erases it, and `claim` and `submit`
  replace it. That's a useful way to mend it, so perhaps the note should change. A file that's cut
  short is never overwritten.
- **Later commands overtake a waiting `withdraw`.** With six scripts submitting nonstop to a book of
  1,000 pages, it waited 23 s, until they stopped, and advised ending the run that had the lock.
  With four scripts, `index` waited 2 s.
- Three gaps that README.md names give wrong or missing entries with no warning. After `lost`, the
  fragments `tember` and `Stowey` reach finished entries by ditto marks. `Oakley` and `Okeley` across
  a break give `Oakley Okeley`, there and below. Pages beyond the size in book.json are left out.

### What else was tried, with nothing found
- 600 random books of 6 pages, each with 32 submissions, corrections and withdrawals: one at a time,
  four at once, or killed and run again. The index, the losses and the saved joins always matched a
  new book given just the final pages. One at a time, just the right joins were reported.
- Page files that are cut short, empty or another program's; links for a book, a join, a folder and
  FILE; missing folders; `show` piped into `submit`; a full output; wrong command lines; page 2^63 - 1.
- A book of 5,000 pages and 245,000 entries, and a page of 500,000 lines. No command took 2 s.

Separate accounts, network file systems and real power cuts weren't tried.

## 2027-01-09, a second review, of 67680d6

One new bug, a small one. The code is the same as in the review above, so its two bugs are still open.

### Bug

**A `=` that stands alone is dropped when the page breaks after it.** Indexers write `=` for "married".
```sh
stitch init b --pages 2
stitch claim b 1 --as Ann
stitch submit b 1 --as Ann <<'END'
7 | Mar | 1742 | Oakley | John Smith = Mary Reed
9 | "   | "    | "      | Tom Cole = ->
END
stitch claim b 2 --as Bob
echo '-> | | | | Ann Hale' | stitch submit b 2 --as Bob
stitch index b
```
The second entry should be `Tom Cole = Ann Hale`. README.md has a broken *word* end with `=`, and no
word is broken here. The program prints this, with no warning, though `show` still has the sign:
```
1 | 7 Mar 1742 | Oakley | John Smith = Mary Reed
1-2 | 9 Mar 1742 | Oakley | Tom Cole Ann Hale

2 finished, 0 unfinished. No pages missing.
```
Nor is such a `=` read as a broken word: `Wil = ->` and `liam` give `Wil liam`.

### For the owner to decide
Each of these was seen. They follow the rules as written, or no rule covers them, but could hurt a user.
- **A wrong page number can erase someone else's page for good.** Ann has submitted the real page 2.
  Bob claims 2 by mistake, and is told only `Page 2 is yours.` He submits page 52's lines, and then
  withdraws them. Her text is gone. `claim` doesn't say that a page already has a text.
- **Some common forms of a listed ditto mark are values.** `“”` and `””` (a curled `""`) and `""""`
  (a `"` in CSV) aren't on the list, though `‘’` and `’’` are. So `8 | “” | ”” | """" | John` is a
  finished entry even after a missing page, and the ditto marks below repeat those marks.
- **A split entry can get a date that neither page gives.** Under `30 | Dec | 1742`, the parts
  `31 | " | | " | John ->` and `-> | Jan | 1743 | | Smith` are finished as `31 Dec 1743`, a year late.
- **A loss typed in columns lets ditto marks through.** `lost | | | | corner torn` is a finished entry
  with the day `lost`, and the line below gets its month, year and place from above the tear.
- **A comment can swallow an entry.** If one file ends with `# foot of left column` and no newline,
  `cat` joins it to the next file's first line. That entry isn't in the index, and the ditto marks
  under it get the date and place from the entry before. Nothing is refused.
- **A forgotten arrow spreads fragments, as a loss does.** After `9 | Sep= | 1742 | Nether | John Wil=`,
  the part `-> | tember | | Stowey | liam` is flagged. But the ditto marks under it give a finished
  entry at `10 tember 1742 | Stowey`, and `John Wil=` is finished too.
- **A `submit` that's waiting for its input keeps the book that it began with.** If the folder is
  renamed and a copy put in its place meanwhile, `Page 1 is saved.` is true only of the old folder.
  If the book is enlarged meanwhile, the old last page isn't joined to the next until `index` is run.

### What else was tried, with nothing found
- 2,000 random books of 7 pages, each with 24 submissions and withdrawals, against a new model in
  Python. The index, the losses and the entries listed under joins always matched. Half of the books
  had losses. In the rest, five earlier versions, built from the history, made half of the submissions,
  and the index also matched that of the last version before losses (rule 11).
- About 3,800 runs in which strace made one file call fail, across every command but `release`. None
  panicked, or exited with 0 and left a wrong index. If a join can't be read, `Rejoined` may come out
  as `Joined`. If a page's last sync fails, the command exits with 3 though the page has changed.
- Ctrl-C, a hangup and other signals while a page is being typed, which never saved part of it.
  Input that pauses for 400 s, input that doesn't block, and closed standard streams.
- 80 claims at once on 60 pages, a book inside another, the same text on two pages, a stalled reader
  of `index`, page numbers such as `010`, empty arguments, CR LF, and rare characters.
- 600 pages submitted last to first, each reaching all later joins, and one entry over 300 pages.
  No submission that was timed took over 0.2 s.

Separate accounts, network file systems and real power cuts still haven't been tried.
