# Notes

## Rules that always hold
1. No page reference is lost, invented or renumbered, except by `e` and `R`. Each page goes where its
   heading goes, and that includes a page that the rough index gave after a quoted heading.
2. After `e`, that heading lists exactly what I typed, and every other heading's pages are as they
   were.
3. After `R`, each heading lists exactly the new numbers of the pages that it listed before, less
   those that I agreed to cut. Two pages share a range only if they shared one before.
4. Separate mentions on neighboring pages become a range only when I join them, or type the range.
5. No merge by `m` or `M` does away with a name that seems to end in a page, unless I've said yes.
6. No query hides a page at its end, unless I gave the comma before it a backslash. The end of an
   emptied heading's name isn't a page, so the program gives that one itself.
7. Every cross-reference leads to a heading that exists and has pages, its own or a subheading's, so
   following "See" never takes a reader round in a loop.
8. A cross-reference never leaves its heading for another just because their names are alike.
9. The period before "See" never splits a heading in two.
10. What I save is what I get back. Saving and reopening never changes the finished index or the
    flags, whatever queries there were and whatever I've edited.
11. A signal saves my work whenever the file can be saved, whatever the terminal does.
12. The finished index lists every heading with all its pages, and the count of lines is the number
    of lines that it takes.
13. `--ranges` never changes a heading's name, the order of the headings, or the flags.

## Other rules
Pages
- Ranges that share a page are combined without asking: 12–14 and 14–16 make 12–16, and swallow 13.
- An arabic page may be marked n, nn, n3, n.3, f, ff, fig or t. It stays apart from the plain page,
  and is never joined to a neighbor. Numbered notes come last on their page, in order.
- Marks are kept as they're typed, so 12n3 and 12n.3 are both listed, as are 12f and 12fig.
- Lower-case roman numerals up to cccxcix are pages. Larger ones are taken for words, such as "mix".
- Ranges have an en dash. With `--ranges short`, an arabic one that starts at 100 or later, and ends
  in the same hundred, ends in two digits in the finished index and the working file. One that runs
  into another hundred stays in full.
- A number after a single space is part of the name, as in "Apollo 13". A thin, em or no-break
  space counts as a plain one, and so does a control character.
- Invisible characters, such as zero-width spaces, are dropped, unless they follow a letter or a
  symbol outside ASCII. A soft hyphen is kept.
- A list of pages carries on in the next line if it breaks off at a comma, and that line is indented
  further and starts with a page.
- A comma after a closing quotation mark leaves what's inside alone, as in `“Dombey and Co.”, 4`.
  So does the end of the line, unless a list of pages carries on below.
- A number that could be a page is read as one, so a subheading `1812, 7` just under `wars,` is two
  pages of "wars".
- The 14 of `“Ode.” 14` and of `“Ode”. 14` is a page. Other lines have no say in a period before a
  page, so `“Acme Corp.” 4` and `“Acme Corp.”, 5` are two headings, which are flagged as synonyms.
- After `“Help,”`, a year with words, as in `“Help,” 1965 film`, is more of the name. Any other
  number that isn't a page, such as `9-7`, `14 passim` or `45 rpm single`, is refused, as after any
  comma. After `“Help.”` or `“Help!”`, those are all part of the name.
- A roman page has no mark, since `cliff` and `in` would be pages. After a name, `xiiff` and
  `xii passim` are words. `xiin3`, and pages that are run together, such as `xii-ix`, `x-15` or
  `xii; 4`, are refused unless the comma has a backslash, even in a file saved earlier.

Correcting pages
- In `e`, only a comma separates pages, and a stray one is ignored. A period or a semicolon after a
  page is refused.
- In `R`, the words are in lower case, and the count of inserted pages is arabic even in the front
  matter, as in `insert 2 before x`.
- A range that comes out the same, as 30–120 does if pages move within it, isn't counted as changed.
- References that only trade places are counted: with `bees, 3, 4`, `move 3 before 5` counts two. If
  every heading would read the same, nothing is asked.
- The question lists every name that seems to end in a page, whichever pages the change touches. It
  lists no queries, so the 7 of `See cats, 7 passim` stays 7 without a warning.
- The largest arabic page is 9223372036854775807.

Headings
- Only spaces and tabs indent a heading. A page break doesn't.
- Two headings are one only if their names match exactly, so "Turkey" and "turkey" are two. A move
  or a rename onto an existing heading merges with it. A rename doesn't ask first, so renaming
  `dogs 4` to "hounds" merges the two, and the 4 is gone.
- Other lines also decide the period in `Acme Corp. (see Cuba)`, which stays if there are none. The
  target of a cross-reference doesn't count as such a line.
- The order is word by word, with numbers first. Case and accents don't count. Ł is filed as L, Ø as
  O and Æ as AE. A number is filed by its digits up to any comma, so "10,000" comes before "20", and
  "007" after it.
- A subheading with only small words before its first comma or parenthesis, such as "of the", is
  filed under the first of them.
- A merge asks once its target is picked, and also about a roman range, a digit in any script, and a
  roman page with symbols round it. So it asks about "vitamin c" and "c++".
- A heading with nothing under it is flagged, but still printed.

Cross-references
- One reads "See" if its heading has no pages, even in a subheading, and otherwise "See also".
- One in parentheses ends where they close, and pages or more cross-references may follow.
- A chain of redirects in the rough index is shortened to where it ends.
- A typed target is matched exactly, or else without case and punctuation if only one heading fits.
- `See “Go.”` means `“Go”` if there's such a heading, and otherwise `“Go.”`.
- A saved link to `“Ode,” 14` or `Oklahoma! See musicals` finds the heading whose line starts that
  way.
- The colon of "See:" needs something after it, though not a space.
- One between a heading and its own subheading is refused, and in a rough index is a query.
- A query that an edit mends doesn't mark a synonym, even if the rough index had a plain "See".
- A general one, such as "See also specific breeds", is a query too. Queries are kept in the working
  file.
- A query is also refused if its last page follows a tab, two spaces or a quoted title, as in
  `See “Help!” 14`. One space in place of the gap, or a backslash before the !, lets it open.
- A query with a mistyped page, or one in its middle, opens. `See cats, 9-7`, `See cats, 7 passim`
  and `See cats, 7. See also wolves` are flagged, and go if they're removed.
- A `see also also: cars`, which an older version saved for `See also: cars`, is a query. `c` and `x`
  mend it.
- A query keeps its wording, and doesn't follow the heading that it names. If `a. See b` is a query
  because b is empty, merging b into c leaves it a query, though `M` mends it.
- A heading whose last pages move out stays, and redirects only to where those went, as does whatever
  led to it. If that's a heading above it, it gets no "See".
- A heading that `e` or `R` leaves with no pages, even in a subheading, stays with its synonyms and
  its own cross-references. Each one that led to it becomes a query that names it, with backslashes
  if the name ends like a page, as in `See elections\, 1984`. The names above the heading are part
  of the name that it waits for. One that was saved with no `\= `, by an earlier version, counts as
  typed.

Flags
- A long string is more than six locators on one heading. A range counts as one.
- Synonyms are a pair that I mark, a heading that has pages and still says "See" another, or two
  headings with the same words in another case, order or number ("dog training" and "Training: of
  dogs"). That last is a guess, which misses "movies" and "heroes", and pairs "C" with "C++". A flag
  from a wrong guess can't be dismissed.
- Synonyms are compared with their subheadings' pages, and "4, 5" agrees with "4–5".

Files
- The count of lines is on the screen, and in a note on the last line of the finished file. It
  includes the blank line between letters, and not that note.
- Lines break only at spaces, so a word that's wider than the column sticks out.
- Paragraph style puts the third level and below in parentheses.
- `s` won't replace a file that something else has changed since it was opened or saved. `S` will.
- After a save fails, the work counts as unsaved until one succeeds, even if it's all undone.
- Ctrl-C asks about unsaved work, as `q` does. A signal or a closed terminal saves it, or prints it
  if that fails. Either way, its ranges are spelled as `s` would spell them. With a frozen terminal,
  the work is saved at once, and the program ends about ten seconds later.
