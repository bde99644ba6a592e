# Notes

## Open questions about the spec
- **What if two volunteers disagree on whether an entry crosses their break?** Nothing is guessed.
  The parts are joined only if both are marked. A marked part with no partner is kept out of the
  finished entries, and listed as needing a correction.
- **What does a ditto mark under an empty cell repeat?** The nearest value above it in its column.
- **Who may correct a page?** Anyone who claims it. A volunteer's name is a label and not a login,
  so the folder's permissions are the only access control.

## Rules that must always hold
1. An entry that spans pages appears exactly once, even when both pages finish together, and no
   line that I typed is lost.
2. A ditto mark is never filled in across a missing page.
3. The final index is the same whatever order the pages were completed in.
4. After a correction, the index has nothing left over from the old text, however many pages on it
   had been carried.
5. While I hold a page, nobody else can claim it or submit it, unless they free it by force.
6. Once I'm told that my page is saved, a crash doesn't lose it, and a crash never leaves the book
   stuck.
