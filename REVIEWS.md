# Reviews

## 2027-01-09, at 4a80eb2
Two bugs. Neither loses a page.

Everything was tried on the built program, in a terminal:
- About 100 odd rough indexes, among them empty, cut short, not UTF-8, and a finished index read back.
- 25,000 random sessions of edits with odd names, in both styles and both kinds of range. Each
  reopened to the same working file and finished index.
- Over 1,000 random repaginations, saved with short ranges. All matched a page-by-page model.
- Signals, a closed terminal, links, a full disk, and a file that was replaced or deleted while open.
- 33,000 headings, and 5,000 pages on one heading. No run took more than 1.5 s.

A slash with spaces round it separates lines below.

### Bugs
**1. A cross-reference to an emptied heading goes to a different heading, and its flag clears.**
- Input: open `Ankara, 3. See also Turkey` / `Turkey, 9` / `turkey, 50`. On "Turkey", clear the pages
  with `e`, rename it "Türkiye" with `r`, and give it page 9 again with `e`.
- Right answer: Ankara leads to Türkiye, or still has a flagged query. It led to the country, and
  NOTES.md says that "Turkey" and "turkey" are two headings. The spec wants pointers repaired.
- What it did: the rename says only `Moved to “Türkiye”.`, the query's flag goes, and the finished
  index has `Ankara, 3. See also turkey`, which is the bird. Merging the emptied "Turkey" into another
  heading does the same. So does `R` with `cut 9`, and then removing "Turkey" with `x`, as its flag
  advises.

**2. A name loses the period of its initial or abbreviation before "See", and can split in two.**
- Input: open `Kennedy, John F., 4` / `Kennedy, John F. See also Cuba` / `Cuba, 3`.
- Right answer: one heading, `Kennedy, John F., 4. See also Cuba`. That's what `Eliot, T. S.` gets,
  and README.md says that an initial keeps its period.
- What it did: it made two headings, with no flag, and printed `Kennedy, John F. See Cuba` /
  `Kennedy, John F., 4`. The first tells a reader that Kennedy has no pages.
- One line is enough to misspell the name. `Kennedy, John F. See also Cuba` / `  assassination, 9` /
  `Cuba, 3` / `JFK. See Kennedy, John F.` is saved with `Kennedy, John F`, over the rough index. In
  paragraph style it prints `JFK. See Kennedy, John F` and `Kennedy, John F: assassination, 9`.
- The period also goes from `Zola, É.`, `Sartre, J.-P.`, `King, Martin Luther, Jr.` and `Apple Inc.`
  before "See also", and from `“Kennedy, John F.” 4`.

### For the owner to decide
These follow from README.md or NOTES.md, but could hurt. Each was seen.
1. **Dates become pages.** `World War II, 1939-45, 12` prints as `World War II, 12, 1939–1945`, and
   `insert 2 before 40` makes that 1941–1947. `Bond, James, 007` gets page 7, and `1,234` is two
   pages. Nothing is flagged.
2. **A merge can drop pages that were read as part of a name, without asking.** Merging
   `dogs, xii-xiv passim, 4` into `hounds, 9` gives `hounds, 4, 9`. So it goes with `dogs, xii ff.`,
   `dogs, xii (map)`, `dogs, xiin` and `dogs 12 ff.`, and with renaming `dogs 4` to "hounds".
3. **Only a list of pages can run on to the next line.** `dogs, 4. See also cats;` / `    wolves`
   loses the link to wolves, and prints an empty subheading "wolves". A name that runs on becomes a
   heading and a subheading.
4. **Emptying a heading for a moment redirects its readers for good.** With `a, 4. See also b` /
   `b, 5. See also c` / `c, 6`, clear b's pages and type them again. Now a leads to c, and not to b.
5. **Promoting subheadings one by one keeps a pointer to the last alone.** After "cats" and then
   "dogs" leave "pets", it reads `pets. See dogs`, and `See also pets` becomes `See also dogs`.
6. **`autos See cars` is a name**, so it's still printed after "cars" is renamed, and leads nowhere.
7. **`R` leaves the 7 of `See cats, 7 passim` as it was**, and doesn't mention it.
8. **Unsaved work is lost if the terminal closes** after something else has changed the file.
9. **`--ranges short` leaves 198–203 in full**, though the ticket asks for two digits, and `198-03` in
   a rough index is refused. This is the open question in NOTES.md.

## 2027-01-09, at a0c810c
Two more bugs. The code hasn't changed since the review above, so this one looked elsewhere.

Everything was tried on the built program, in a terminal:
- 500 random sessions of `n`, `N`, `m`, `M`, `p`, `r` and `u`, against a separate model. After each
  edit, the saved pages, cross-references and synonyms matched, and so did the count of flags.
- Pastes, the mouse behind a question, windows from 0×0 up, extreme widths, and a FINISHED that
  can't be written.
- Ctrl-Z with unsaved work, and then `fg`, `bg`, `kill`, `exit` or a closed terminal. All kept it.
- A terminal that has frozen, the order of odd names, and about 70 more rough indexes.
- 10,000 headings with 10,000 cross-references and 5,000 queries, where no edit took over 0.5 s.
  1,000 edits to 2,100 headings took 16 s and 600 MB.

A slash with spaces round it separates lines below.

### Bugs
**1. A signal loses all unsaved work if the terminal has frozen.**
- Input: open `cats, 3`, and add page 55 with `e`. Stop the terminal's output, with
  `tcflow(fd, TCOOFF)` on its device, and send SIGTERM. A terminal that just stops reading, as over a
  stalled connection, does it too: with 400 headings, ten presses of Page Down filled its buffer.
- Right answer: the file holds `cats, 3, 55`. NOTES.md says that a signal saves unsaved work, or
  prints it if that fails. A frozen screen is just when an editor would kill the program.
- What it did: it ended 10 to 12 s later, and the file still held `cats, 3`. The index wasn't
  printed, even when the terminal came back after 8 s. Then it said `stopped: the grace period after
  a signal ran out`. SIGHUP loses the work too.
- The work was saved when the terminal came back after 2 s, and when the frozen terminal was closed.

**2. A subheading is misfiled if it opens with the letter A, or a word such as "by-products".**
- Input: open `sonatas` / `  in A major, 11` / `  in B-flat major, 12` / `  in G minor, 4`.
- Right answer: that order. NOTES.md leaves out only a subheading's opening prepositions, and this A
  is neither a preposition nor an article.
- What it did: it printed B-flat major, G minor and then A major, which it files under "major".
  Nothing is flagged, and no key changes the order.
- Likewise `to A. Smith` follows `to B. Jones` and `to C. Brown`, and under "vitamins",
  `A deficiency` follows `C`.
- `coal` / `  by-products, 7` / `  mining, 3` / `  prices, 9` prints by-products last, though as a
  main heading it's under B. `in-laws` is filed under L, `on-line` under L, and `A-frames` under F.

### For the owner to decide
These could hurt, though README.md and NOTES.md allow them. Each was seen.
1. **`w` replaces any file without asking.** With the two file names swapped, the finished index
   opens, and `w` writes over the working file, whose queries and synonyms are then gone. It also
   replaces a finished index that was corrected by hand, where `s` would refuse.
2. **A backslash in a rough index vanishes, with no flag.** `\begin, 12` / `begin, 40` becomes
   `begin, 12, 40`, and `C:\Windows` is printed and saved as `C:Windows`.
3. **Subheadings that are marked by a dash become main headings, and merge.** `dogs, 4` /
   `— training, 5` / `cats, 3` / `— training, 9` gives one `— training, 5, 9`, with no flag. Saving
   sorts the file, so nothing says any more whose they were.
4. **A subheading that starts with "See" gives its own subheadings to the heading above.** `films` /
   `  See No Evil` / `    cast, 4` prints as `films` / `  cast, 4`. The title is flagged as a query,
   with advice to remove it.
5. **A redirect that gains pages isn't compared with its synonym.** With `autos. See cars` /
   `cars, 4`, give autos page 12 by `e` or a merge, and nothing is flagged. `autos, 12. See cars` in
   the rough index flags both.
6. **A wrong guess at synonyms can't be dismissed, and advises a merge.** `Roberts, John` and
   `John, Robert` are flagged, and `m` and Enter make them one man. "William" and "Williams" are
   flagged too.
7. **Some numbers in names are out of order.** It prints `2 mm`, `0.5 mm`, `10 mm`, `1.5 mm`. It also
   puts `vitamin B12` before `vitamin B2`, and `Henry IX` before `Henry V`.
8. **`cut 12` removes all of `12ff`**, though the pages that follow are still in the book. The
   question does list it.
