# Reviews

## 2027-01-09, at 4a80eb2
Two bugs. Neither loses a page.

Everything was tried on the built program, in a terminal:
- About 100 odd rough indexes, among them empty, cut short, not UTF-8, and a finished index read back.
- 25,000 random sessions of edits with odd names, in both styles and both kinds of range. Each
  reopened to the same working file and finished index.
- Over 1,000 random repaginations, saved with short ranges. All matched a page-by-page model.
- Signals, a closed terminal, links, a full disk, and a file that was replaced or deleted while open.
- 33,000 headings, and 5,000 pages on one heading. No run took more than 1.5 s.

A slash with spaces round it separates lines below.

### Bugs
**1. A cross-reference to an emptied heading goes to a different heading, and its flag clears.**
- Input: open `Ankara, 3. See also Turkey` / `Turkey, 9` / `turkey, 50`. On "Turkey", clear the pages
  with `e`, rename it "Türkiye" with `r`, and give it page 9 again with `e`.
- Right answer: Ankara leads to Türkiye, or still has a flagged query. It led to the country, and
  NOTES.md says that "Turkey" and "turkey" are two headings. The spec wants pointers repaired.
- What it did: the rename says only `Moved to “Türkiye”.`, the query's flag goes, and the finished
  index has `Ankara, 3. See also turkey`, which is the bird. Merging the emptied "Turkey" into another
  heading does the same. So does `R` with `cut 9`, and then removing "Turkey" with `x`, as its flag
  advises.

**2. A name loses the period of its initial or abbreviation before "See", and can split in two.**
- Input: open `Kennedy, John F., 4` / `Kennedy, John F. See also Cuba` / `Cuba, 3`.
- Right answer: one heading, `Kennedy, John F., 4. See also Cuba`. That's what `Eliot, T. S.` gets,
  and README.md says that an initial keeps its period.
- What it did: it made two headings, with no flag, and printed `Kennedy, John F. See Cuba` /
  `Kennedy, John F., 4`. The first tells a reader that Kennedy has no pages.
- One line is enough to misspell the name. `Kennedy, John F. See also Cuba` / `  assassination, 9` /
  `Cuba, 3` / `JFK. See Kennedy, John F.` is saved with `Kennedy, John F`, over the rough index. In
  paragraph style it prints `JFK. See Kennedy, John F` and `Kennedy, John F: assassination, 9`.
- The period also goes from `Zola, É.`, `Sartre, J.-P.`, `King, Martin Luther, Jr.` and `Apple Inc.`
  before "See also", and from `“Kennedy, John F.” 4`.

### For the owner to decide
These follow from README.md or NOTES.md, but could hurt. Each was seen.
1. **Dates become pages.** `World War II, 1939-45, 12` prints as `World War II, 12, 1939–1945`, and
   `insert 2 before 40` makes that 1941–1947. `Bond, James, 007` gets page 7, and `1,234` is two
   pages. Nothing is flagged.
2. **A merge can drop pages that were read as part of a name, without asking.** Merging
   `dogs, xii-xiv passim, 4` into `hounds, 9` gives `hounds, 4, 9`. So it goes with `dogs, xii ff.`,
   `dogs, xii (map)`, `dogs, xiin` and `dogs 12 ff.`, and with renaming `dogs 4` to "hounds".
3. **Only a list of pages can run on to the next line.** `dogs, 4. See also cats;` / `    wolves`
   loses the link to wolves, and prints an empty subheading "wolves". A name that runs on becomes a
   heading and a subheading.
4. **Emptying a heading for a moment redirects its readers for good.** With `a, 4. See also b` /
   `b, 5. See also c` / `c, 6`, clear b's pages and type them again. Now a leads to c, and not to b.
5. **Promoting subheadings one by one keeps a pointer to the last alone.** After "cats" and then
   "dogs" leave "pets", it reads `pets. See dogs`, and `See also pets` becomes `See also dogs`.
6. **`autos See cars` is a name**, so it's still printed after "cars" is renamed, and leads nowhere.
7. **`R` leaves the 7 of `See cats, 7 passim` as it was**, and doesn't mention it.
8. **Unsaved work is lost if the terminal closes** after something else has changed the file.
9. **`--ranges short` leaves 198–203 in full**, though the ticket asks for two digits, and `198-03` in
   a rough index is refused. This is the open question in NOTES.md.
