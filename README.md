# stitch

`stitch` makes one index of an old parish book from pages that volunteers type separately, in any
order. That takes more than putting the pages end to end, since an entry may run from one page to
the next, and a ditto mark may point back several leaves.

The volunteers share a folder. Each claims a page, types it and submits it. Whoever finishes the
second page at a break makes the *join* between the two, which puts a split entry together and
carries dates and places into the ditto marks. The program runs on Linux, and needs no server.

To build it and put it on your PATH, run this at the top of the project:
```sh
stet release -o out/stitch
export PATH="$PWD/out:$PATH"
```

## An example
Run these commands in an empty folder. They start a book of three pages, and Bob submits page 2.
Each of his lines gives a day, a month, a year, a place and an entry. The arrow says that his first
entry began on the page before.
```sh
stitch init oakley --pages 3

stitch claim oakley 2 --as Bob
stitch submit oakley 2 --as Bob <<'END'
-> |     |   |   | liam Smith
2  | Apr | " | " | Ann Cole
END

stitch index oakley
```
The last command prints the index so far, where both entries are waiting for page 1.
```
Unfinished:
2 | ? ? ? | ? | -> liam Smith | awaits page 1
2 | 2 Apr ? | ? | Ann Cole | awaits page 1

0 finished, 2 unfinished. Pages missing: 1, 3.
```
Ann takes the first free page. She finishes second, so she makes the join.
```sh
stitch claim oakley --as Ann
stitch submit oakley 1 --as Ann <<'END'
7 | Mar | 1742 | Oakley | Mary Reed
9 | "   | "    | "      | John, son of Wil= ->
END

stitch index oakley
```
The index now has the split entry in one piece, and every ditto mark is filled in.
```
1 | 7 Mar 1742 | Oakley | Mary Reed
1-2 | 9 Mar 1742 | Oakley | John, son of William Smith
2 | 2 Apr 1742 | Oakley | Ann Cole

3 finished, 0 unfinished. Pages missing: 3.
```

## Commands
| `stitch` … | What it does |
|-|-|
| `init BOOK --pages N` | Starts a book in the folder BOOK |
| `claim BOOK [PAGE] --as NAME` | Claims that page, or the first free one |
| `submit BOOK PAGE [FILE] --as NAME` | Saves FILE or standard input, ends the claim, and makes the joins |
| `release BOOK PAGE --as NAME` | Gives a page back. `--force` frees someone else's |
| `withdraw BOOK PAGE --as NAME` | Removes a page's text, and leaves the page missing and free |
| `show BOOK PAGE` | Prints a page as it was typed |
| `index BOOK` | Prints the finished entries, then the others with what each lacks |
| `losses BOOK` | Lists what's lost, with the dates on each side |
| `status BOOK` | Lists who has which page, and any open joins |

To correct a page, claim it again, edit what `show` prints, and submit that. Its joins are made
again, and so is each later one that the change reaches.

Claiming a page that has a text, even your own, warns on standard error that submitting will replace
it for good, and names whoever submitted it. If you meant another page, `release` this one.

If a command is killed, run it again. A killed `claim` with no page may already have got one, so
look at `status` first. `index` finishes any joins that were left open.

If book.json is deleted, run `init` again. It refuses a size that's below a page that's submitted or
claimed, and names the highest such page.

The exit code is 1 for a refusal, 2 for a wrong command line, and 3 for trouble with a file.

Files get the folder's permissions. For volunteers with separate accounts, give the folder their
group and mode 2770 before `init`.

## A page that was typed under the wrong number
Say that Ann submitted page 52's lines as page 2. First look at `stitch status oakley`, to see that
page 52 has no text. If it has one, `claim` only warns, and these commands go on to replace it.
```sh
stitch show oakley 2 > lines.txt &&
  stitch claim oakley 52 --as Ann &&
  stitch submit oakley 52 lines.txt --as Ann &&
  stitch withdraw oakley 2 --as Ann
```
Keep each `&&`. It runs a command only if the one before succeeded, so that page 2 isn't withdrawn
until its lines are saved as page 52.

`withdraw` needs no claim. Page 2 is then as if nobody had touched it, and its next submission is
revision 1. The later joins that it reached are made again. **Its text is gone, and no earlier one
comes back,** so run `show` first if you want the lines.

Only the volunteer who submitted the page's latest text can withdraw it, and not while someone else
has claimed it. If a killed `withdraw` had already removed the text, running it again says that the
page hasn't been submitted, and `index` finishes any joins that it left open.

## Typing a page
- Each line is `day | month | year | place | entry`. Any of the first four may be empty.
- A ditto mark stands alone in one of those four. In capitals or not, these are the ditto marks:
  <!-- src/transcription.tests checks the next line against the program's ditto marks. -->
  `"` `“` `”` `„` `〃` `''` `""` `’’` `‘’` `‘‘` `,,` `-"-` `d°` `do` `do.` `ditto` `ditto.`
  Nothing else counts, so `id.`, `'42`, `St James’` and `Little"` are values.
- End the last line with `->` if its entry runs on, and begin the first with `->` if its entry began
  earlier. A word that's broken there ends with `=`. But a `=` or hyphen that's a word by itself in
  the entry's text is kept, with a space after it: `Tom Cole = ->` and `Ann` give `Tom Cole = Ann`.
- A page is refused if an entry's line begins or ends with `→`, or its text begins with `→` or `->`.
  An arrow in the middle of the text is just text.
- A page with no entries is the one word `blank`.
- A line that's the one word `lost` marks something that's torn out or can't be read. It may be the
  whole page, or stand anywhere among its entries, any number of times. The entry directly before it
  may end with `->`, and the one directly after may begin with `->`.
- Lines that begin with `#` are comments. One with four or more `|` needs a space directly after the
  `#`, or the page is refused, since `#1 | Mar | 1742 | Ashby | Mary` may be meant as an entry.
- Six invisible characters are ignored wherever spaces are, which is at either end of a line or a
  column, and beside an arrow. Elsewhere they're kept, and a ditto mark with one inside it is
  refused. These are the six:
  <!-- src/transcription.tests checks the next line against the program's invisible characters. -->
  `U+FEFF` `U+200B` `U+200C` `U+200D` `U+2060` `U+00AD`

## The date and place of a split entry
Clerks often write the date again at the head of a page. For day, month and year, each by itself,
however many pages an entry crosses:
- The entry keeps the first value that its parts give, written or by a ditto mark.
- A ditto mark below the entry repeats the last value written in its parts, or else the entry's own.
  A join reports that as carried.
- A value that ends with `=` or a hyphen is broken, and joins the next one written in the entry:
  `Sep=` and `tember` are one value.
- But one that's made only of the digits 0 to 9, question marks and hyphens is never broken, since
  the hyphen in `174-` stands for something unreadable. To break it, end it with `=`: `1742-=` and
  `3` give `1742-3`.
- Where the entry's own value is unknown, and printed as `?`, it and the ditto marks under it stay
  unfinished or partly lost, whatever its later parts write.

The parts of a place are joined, since `Nether` and `Stowey` may be one name. A later part adds
nothing if the place so far is exactly that part, or ends with a space and then that part. So
`Nether Stowey` and `Stowey` give `Nether Stowey`.

A page may break beside the `do` in a name, so `Vila do` and `Conde` give `Vila do Conde`. But if a
place ends up with several words, and the first or last is `do`, in capitals or not, an entry that
would be finished there is unfinished, with the reason `its place is partly a ditto mark`. That
holds however it got the place. To mend it, write the name in full.

## Losses
Nothing crosses a loss. An arrow that meets one stays in the entry's text, and a ditto mark that
meets one prints `?`. Both give the reason `lost on page N`, for the nearest loss. Blank pages are
passed over, and of a loss and a missing page, the nearer one counts.

An entry whose only reasons are losses is listed as partly lost, since no page to come can mend it.
One with any other reason is unfinished. If Ann's page above is followed by a page 2 that's `lost`,
and page 3 is `-> | Apr | 1743 | | liam Smith`, the index is:
```
1 | 7 Mar 1742 | Oakley | Mary Reed

Partly lost:
1 | 9 Mar 1742 | Oakley | John, son of Wil= -> | lost on page 2
3 | ? Apr 1743 | ? | -> liam Smith | lost on page 2

1 finished, 2 partly lost, 0 unfinished. No pages missing. Pages with losses: 2.
```
An entry whose beginning is lost keeps the date and place that its surviving parts give, and has `?`
in any column that they all leave empty.

`stitch losses oakley` tells a searcher which dates the book can't answer for:
```
2 | 9 Mar 1742 | ? Apr 1743
```
Losses with no entry or missing page between them are one stretch, and each stretch has a line. It
gives the first and last pages with a loss, and the dates of the entries before and after. A side
says `awaits page N` if a missing page is nearer than any entry, and `start` or `end` if there's
neither. A book with no losses prints `No losses.`

If a leaf turns up, or a loss is noticed later, correct the page as usual.

## Limits
The program can't tell these from what was meant, so they can put something wrong among the finished
entries, or leave something out.
- Only the one word `lost` marks a loss. `lost | | | | corner torn` is an entry, and ditto marks
  pass it.
- Only the listed ditto marks count. `“”`, `””` and `""""` are values.
- No look-alike of an arrow is caught but `→`, so `⇒` and `–>` are text.
- No invisible characters are ignored but the six that are listed.
- A split entry with an empty year takes the next page's, so `31 Dec` may be a year late.
- The parts of a place run together unless the later one repeats its last words. `Ashby` and `by`
  give `Ashby by`, and `Oakley` and `Okeley` give `Oakley Okeley`, as do the ditto marks below. To
  mend that, correct the later page to have a ditto mark there.
- A forgotten arrow lets ditto marks spread a fragment such as `tember`. The part that has its arrow
  is listed as unfinished, but the entries below it, and the part with no arrow, may be finished.
- An entry whose beginning is lost may likewise have only the end of a word or a name, such as
  `tember` or `Stowey`, and the ditto marks below repeat it.
- If files are joined by `cat`, a last comment with no newline swallows the next line.
- Pages beyond the book's end are left out without a warning, as after an edit of book.json. To mend
  that, remove book.json and run `init` again with the right size.

These limits come from sharing a folder.
- A `submit` that's waiting for input keeps the folder that it began with. If that folder is renamed
  and a copy is put in its place meanwhile, the page is saved only in the old one.
- Later commands can overtake a waiting `withdraw`, so on a busy book it may wait a long time.
- The folder has to support flock. Separate accounts and network file systems haven't been tried.

## Books from earlier versions
- A book that's already started needs nothing submitted again. `index` makes again any join that an
  earlier version got wrong.
- A page that's already saved still reads, even if it would now be refused, as for a mistyped arrow.
  NOTES.md says how such lines are read.
- Everyone on a book needs this version if any page has a `lost` line or invisible characters.
  Earlier versions take a page with a `lost` line for a damaged one, and may misread one with
  invisible characters or call it damaged.
- An earlier version's `init` could leave a book too small for its pages. Mend it as Limits says.

## What's proved, and what's tested
These are proved of the entries that are made from the parsed pages, in src/index.stet and
src/promises.stet:
- Every line of every finished page, apart from `lost`, is in exactly one entry, in book order.
- Two parts whose arrows meet are one entry, unless a loss or a page that's really missing lies
  between them. Lines are never joined without an arrow on both sides, and an entry with an unpaired
  arrow is marked as lacking its beginning or its ending.
- Each entry's day, month, year and place are exactly what the rules above give, as src/rules.stet
  defines them. That covers which value each ditto mark gets, broken values, places, and which
  values are unknown.
- Nothing crosses a missing page: the entries on each side are the same as if the other side had
  never been submitted. A value is known only if a line since that page writes in its column, and a
  ditto mark that can't be filled in is never taken for an empty cell.
- Nothing crosses a loss: the entries on each side are the same as if the other side had never been
  typed. No entry is marked as lost on a page that has no loss.
- A known day, month or year is the whole of one written cell, or else begins with one that's marked
  as broken.
- The entries depend only on the lines and losses of the pages that were read, and not on their
  revisions or on the saved joins.

These are proved of the rest of the program:
- The index's text lists each entry once, with the joined text of all its parts. An entry is listed
  and counted as finished exactly when it has both ends, no unknown value, and no place that's found
  to be partly a ditto mark. It's partly lost exactly when it lacks an end or a value, and all that
  it lacks is lost. Finding the `do` in a place is only tested.
- Joining two parts' text drops at most a `=` at the break, and never one that has a plain space or
  nothing before it. Recognizing the other lone signs, which are hyphens and those after other
  spaces or invisible characters, is only tested.
- The date and place that are picked for printing are the entry's own, except that an empty column
  counts as unknown if the entry's beginning is lost.
- The search that `losses` makes comes up empty exactly when no page has a loss.
- A join that's given the right values from the page before carries the right ones on, by the same
  rules as the index. A break between finished pages counts as open exactly when its saved join is
  missing, is for other revisions, or carries anything else.
- Parsing gives as many lines as there are rows that aren't comments or empty, unless the page is
  `blank`, and just the rows that say `lost` are losses. Picking out those rows, and refusing a
  comment that may be an entry or an arrow that's mistyped or out of place, are only tested.
- A cell that's recognized as a ditto mark is never kept as a value. On a new page, nor is one that
  would be recognized without its invisible characters. Recognizing the marks and the invisible
  characters on the lists above is only tested.
- A submission changes a page only if you hold it, and succeeds only if the page then has your text.
  While you hold a page, nobody else can claim it, and only `--force` lets them release it.
- You can withdraw a page exactly when its text is recorded under your name and nobody else holds
  it. It then has no text and no holder. That the name recorded is that of whoever submitted the
  latest text is only tested.
- A withdrawal that's refused saves and removes no file, though it may leave an empty lock file. No
  withdrawal deletes any file but the page's own two joins.
- A submission or a withdrawal only counts as done once the page's file has been synced to disk.
- Where there's no book.json, `init` writes one only after it has read each page that it found beyond
  that size, and none was submitted or claimed. Finding those pages' files is only tested.

The proofs don't rule out a crash or a hang. They don't cover what's written in the files, or how
the commands pass these results on. So the rules on who may change a page are proved only of its
record in memory, for one command at a time. That the pages are passed to the index in book order is
checked on every call.

These are only tested:
- Each typed line parses to what it should. Generated pages have to read back as they were typed.
- A page that an earlier version saved still reads.
- The rest of what's printed is right: an entry's pages, date and place, its reasons, the pages that
  are missing or have losses, the lines of `losses`, and the joins that a submission reports.
  Generated books are compared with a model.
- The index of a book with no `lost` line says nothing of losses.
- The files hold each page's latest text, so the order of submissions and corrections doesn't affect
  the index.
- A withdrawal clears the text from its page's file, and neither a withdrawal nor a submission
  changes another page.
- After a withdrawal the index is what it would be if the page had never been submitted, the right
  joins are reported, and the page's next submission is a first one, even after a crash.
- A claim warns exactly when the page has a text, and names whoever submitted it.
- The saved joins get up to date, and a submission reports the right ones after a crash.
- A finished or partly lost entry doesn't change as the other pages come.
- A book with an earlier version's joins gives the same answers as a new one, and a join that's
  damaged or can't be read never changes the index.
- Each join is made once when pages finish together, a reader sees the book at one instant, and a
  kill, a power cut or a failing disk loses no saved page. These tests run on a simulated machine,
  as do withdrawals beside other commands. The racing submissions and killed corrections run with
  real processes too.

To check all of this, run `stet prove --thorough` and then `stet test --thorough --scripts`.
