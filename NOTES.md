# Notes

## Rules that always hold
1. No page reference is lost, invented or renumbered, except by `e` and `R`. Each page goes where its
   heading goes, and that includes a page that the rough index gave after a quoted heading.
2. After `e`, that heading lists exactly what I typed, and every other heading's pages are as they
   were.
3. After `R`, each heading lists exactly the new numbers of the pages that it listed before, less
   those that I agreed to cut. Two pages share a range only if they shared one before.
4. Separate mentions on neighboring pages become a range only when I join them, or type the range.
5. No merge by `m` or `M` does away with a name that seems to end in a page, unless I've said yes.
6. No query hides a page at its end, unless I gave the comma before it a backslash. The end of an
   emptied heading's name isn't a page, so the program gives that one itself.
7. Every cross-reference leads to a heading that exists and has pages, its own or a subheading's, so
   following "See" never takes a reader round in a loop.
8. A cross-reference never leaves its heading for another just because their names are alike.
9. The period before "See" never splits a heading in two.
10. What I save is what I get back. Saving and reopening never changes the finished index or the
    flags, whatever queries there were and whatever I've edited.
11. A signal saves my work whenever the file can be saved, whatever the terminal does.
12. The finished index lists every heading with all its pages, and the count of lines is the number
    of lines that it takes.
13. `--ranges` never changes a heading's name, the order of the headings, or the flags.

## Other rules
Pages
- Ranges have an en dash. Those that share a page are combined without asking: 12–14 and 14–16 make
  12–16, and swallow 13.
- An arabic page may be marked n, nn, n3, n.3, f, ff, fig or t. Marks are kept as they're typed, and
  numbered notes come last on their page.
- Lower-case roman numerals up to cccxcix are pages. Larger ones are taken for words, such as "mix".
  The largest arabic page is 9223372036854775807.
- A roman page has no mark, since `cliff` and `in` would be pages. After a name, `xiiff` and
  `xii passim` are words. `xiin3`, and pages that are run together, such as `xii-ix`, `x-15` or
  `xii; 4`, are refused unless the comma has a backslash, even in a file saved earlier.

Spaces and lines
- Only spaces and tabs indent a heading. A page break doesn't.
- Within a line, a thin, em or no-break space counts as a plain one, and so does a control character.
- Invisible characters, such as zero-width spaces, are dropped, unless they follow a letter or a
  symbol outside ASCII. A soft hyphen is kept.
- A list of pages carries on in the next line if it breaks off at a comma, and that line is indented
  further and starts with a page. So `1812, 7`, indented just under `wars,`, is two pages of "wars".

Periods and quotation marks
- A comma after a closing quotation mark leaves what's inside alone, as in `“Dombey and Co.”, 4`.
  So does the end of the line, unless a list of pages carries on below.
- The 14 of `“Ode.” 14` and of `“Ode”. 14` is a page. Other lines have no say in a period before a
  page, so `“Acme Corp.” 4` and `“Acme Corp.”, 5` are two headings, which are flagged as synonyms.
- Other lines do decide the period in `Acme Corp. (see Cuba)`, which stays if there are none. The
  target of a cross-reference doesn't count as such a line.
- After `“Help,”`, a year with words, as in `“Help,” 1965 film`, is more of the name. Any other
  number that isn't a page, such as `9-7`, `14 passim` or `45 rpm single`, is refused, as after any
  comma. After `“Help.”` or `“Help!”`, those are all part of the name.

Headings
- Two headings are one only if their names match exactly, so "Turkey" and "turkey" are two. A move
  onto an existing heading merges with it, so renaming `dogs 4` to "hounds" does away with the 4.
- A merge asks once its target is picked, and also about a roman range, a digit in any script, and a
  roman page with symbols round it. So it asks about "vitamin c" and "c++".
- The order is word by word, with numbers first. Case and accents don't count. Ł is filed as L, Ø as
  O and Æ as AE. A number is filed by its digits up to any comma, so "10,000" comes before "20", and
  "007" after it.
- Every word of a main heading counts. A small word at the start of a subheading, such as "in", "of",
  "and" or "the", is left out of the order if a space follows it and it isn't all in capitals. So
  "The Pit" goes under P and "in a cycle" under C, but "by-products" goes under B, and "in A major",
  "A Dream" and "AT&T" under A. A subheading with only small words before its first comma or
  parenthesis, such as "of the", is filed under the first of them.

Cross-references
- One reads "See" if its heading has no pages, even in a subheading, and otherwise "See also".
- One in parentheses ends where they close, and pages or more cross-references may follow.
- The colon of "See:" needs something after it, though not a space.
- A chain of redirects in the rough index is shortened to where it ends.
- A typed target is matched exactly, or else without case and punctuation if only one heading fits.
  `See “Go.”` means `“Go”` if there's such a heading, and otherwise `“Go.”`.
- A saved link to `“Ode,” 14` or `Oklahoma! See musicals` finds the heading whose line starts that
  way.
- One between a heading and its own subheading is refused, and in a rough index is a query.

Queries
- A general cross-reference, such as "See also specific breeds", is a query. So is a
  `see also also: cars`, which an older version saved for `See also: cars`.
- A query is also refused if its last page follows a tab, two spaces or a quoted title, as in
  `See “Help!” 14`. One space in place of the gap, or a backslash before the !, lets it open.
- A query with a mistyped page, or one in its middle, opens. `See cats, 9-7`, `See cats, 7 passim`
  and `See cats, 7. See also wolves` are flagged, and go if they're removed.
- A query keeps its wording, and doesn't follow the heading that it names. If `a. See b` is a query
  because b is empty, merging b into c leaves it a query, though `M` mends it. A typed one may later
  be mended to a heading with a similar name.
- A query that an edit mends doesn't mark a synonym, even if the rough index had a plain "See".
- A query that `e` or `R` made waits for the names above its heading too. It has backslashes if the
  name ends like a page, as in `See elections\, 1984`. The working file marks it, as in
  `see also \= Turkey`. One that an earlier version saved with no mark counts as typed.

Correcting pages
- In `e`, only a comma separates pages, and a stray one is ignored. A period or a semicolon after a
  page is refused.
- In `R`, the words are in lower case, and the count of inserted pages is arabic even in the front
  matter, as in `insert 2 before x`.
- A range that comes out the same, as 30–120 does if pages move within it, isn't counted as changed.
  References that only trade places are: with `bees, 3, 4`, `move 3 before 5` counts two. If every
  heading would read the same, nothing is asked.
- The question lists every name that seems to end in a page, whichever pages the change touches. It
  lists no queries, so the 7 of `See cats, 7 passim` stays 7 without a warning. The arrows, Page Up,
  Page Down, Home and End scroll it.

Synonyms
- They're a pair that I mark, a heading that has pages and still says "See" another, or two headings
  with the same words in another case, order or number ("dog training" and "Training: of dogs"). That
  last is a guess, which misses "movies" and "heroes", and pairs "C" with "C++". A flag from a wrong
  guess can't be dismissed.
- They're compared with their subheadings' pages, and "4, 5" agrees with "4–5".

Files
- The count of lines is on the screen too. It includes the blank line between letters, and not the
  closing note.
- Lines break only at spaces, so a word that's wider than the column sticks out.
- Paragraph style puts the third level and below in parentheses.
- A heading with nothing under it is still printed.
- After a save fails, the work counts as unsaved until one succeeds, even if it's all undone.
- Ctrl-C asks about unsaved work, as `q` does.
- Work that's saved or printed after a signal has its ranges spelled as `s` would spell them. With a
  frozen terminal, it's saved at once, and the program ends about ten seconds later.
