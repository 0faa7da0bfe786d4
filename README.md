# Back of the Book Index

A full-screen outliner for a book's index. Nest, promote and merge headings, and it combines their
pages and repairs the cross-references. It flags long strings of page numbers, lone subheadings and
synonyms that list different pages, and writes the finished index in indented or paragraph style,
with a count of its lines. When the proofs change, it corrects the pages.

## Running it

    stet build
    cp samples/bees.txt tmp/bees.txt
    tmp/main tmp/bees.txt tmp/finished.txt --style paragraph --width 36

The first file is the rough index. Saving **rewrites it** in tidy form, so keep a copy if you want
the original. The second gets the finished index. Without options, that's indented and 40 wide,
with its ranges in full.

In case the two names were swapped, `w` writes only if the second file is missing or blank, or its
last line of text is a closing note, such as `[412 lines of 40 characters, indented style]`.
Otherwise it writes nothing, and `W` writes over the file. A finished index that was corrected by hand
is still replaced by `w` if it keeps its note.

| Key | What it does |
|-|-|
| arrows, `/`, `f` | Move, find a heading, go to the next flag |
| `n`, `m` | Nest under, or merge into, another heading. `N` and `M` leave a "See" behind |
| `p`, `r` | Promote one level, rename |
| `d` | Divide: move some pages into a subheading |
| `j` | Join neighboring pages, such as 14, 15, 16, into a range |
| `e` | Edit this heading's pages |
| `R` | Repaginate the whole index |
| `c`, `a` | Add a cross-reference from this heading, or a heading that redirects to it |
| `=` | Mark a synonym |
| `x` | Remove a cross-reference, a synonym, a query or a heading with no pages |
| `u`, `U` | Undo, redo |
| `v` | View the finished index. There `t` changes the style, `+` and `-` the width, and `w` writes it |
| `W` | In the view, write the finished index over whatever the second file holds |
| `s`, `q`, `?` | Save, quit, list the keys |

In `dogs 4, 7` and `dogs, p. 4, 7`, the 4 is part of the name, as in "Apollo 13". So `m` and `M` ask
before they merge a heading whose name seems to end in a page: its last word has a digit, or is a
roman page once the punctuation round it is ignored. `y` merges, and `n` or Escape changes nothing.

## The order of subheadings
A small word at the start of a subheading, such as "in", "of", "and" or "the", is left out of the
order if a space follows it and it isn't all in capitals. So "The Pit" goes under P and "in a cycle"
under C, but "by-products" goes under B, and "in A major" and "AT&T" under A. "A Dream" therefore goes
under A too. Every word of a main heading counts.

## Short ranges
With `--ranges short`, an arabic range that starts at page 100 or later ends in two digits, as in
123–25, 207–09, 1234–38 and 139–41n. One that runs into another hundred, such as 198–203 or 100–205,
stays in full, since two digits wouldn't say where it ends. So do roman ranges, and numbers in names
and queries.

That goes for the finished index, whose lines are broken and counted that way, and for the working
file when it's saved. The choice isn't stored in the file. The outline, its details, the dialogs and
the messages always show ranges in full. `--ranges full` is the same as no option.

## Correcting pages
`e` opens a line with the heading's own pages, and Enter replaces them with what's typed there, such
as `xi, 3-4, 12n3`. Typing a range joins it, and an empty line removes them all.

`R` takes one change, in the old page numbers. Roman numerals change only the front matter, and
arabic ones only the rest.

| Change | What it does |
|-|-|
| `insert 2 before 40` | Page 40 and all later ones go up by 2 |
| `cut 40-43`, `cut 40` | Those pages are gone, and later ones close up |
| `move 40-59 before 100`, `move 40 before 7` | The block goes just before that page, and the pages that it passes close up |

A marked page goes with its page. Each range is renumbered on its own, so it may shrink or fall into
pieces, and separate references stay separate. Names and queries are never renumbered.

`R` asks first. It counts the references that would change or go, and lists the pages that would be
lost and the names that seem to end in a page. The arrows, Page Up, Page Down, Home and End scroll
the question. `y` goes ahead, and `n` or Escape changes nothing.

If either command leaves a heading with no pages, the heading stays, and the cross-references to it
become queries. They're mended at once if it redirects somewhere useful, or when it has pages again.
Such a query waits for a heading of exactly that name, so one for "Turkey" never goes to "turkey". The
working file marks it with `\=` and a space, as in `see also \= Turkey`.

## The rough index
It's UTF-8 text with a heading on each line, and subheadings indented.

    autos. See cars
    cars, xi, 12, 40-44, 123-25, 77n3. See also roads: tolls
      taxes on, 41
    elections\, 1984, 90
    motorcars, 12
      same as cars
    roads
      tolls, 50

A comma, a tab or two spaces come before the pages. A backslash makes the next character part of a
name, so above, 1984 isn't a page. If a page can't be read, the program lists the lines at fault and
doesn't start.

"See" or "See also" starts a cross-reference after a period, a ?, a !, a tab or two spaces, and a
colon may follow it. The ? or ! stays in the name, as in `Oklahoma! See musicals`.

A period before "See" may be part of the name. If other lines give that heading in just one spelling,
with the period or without, that's the heading meant. Otherwise the period stays only if the name:

- ends in Jr., Sr., Inc. or Ltd.
- has a comma and ends in an initial, which is a lone capital after a space or a hyphen, as in
  `Kennedy, John F.` or `Sartre, J.-P.`
- ends in a capital from A to Z that follows a period or a comma, as in `U.S.`

That's a guess. With no other line to go by, `Acme Corp. See Cuba` loses its period, and
`plays, Henry V. See Cuba` keeps one. To get either spelling, type the name as you want it, and then a
comma and a lower-case "see": `Acme Corp., see Cuba` or `plays, Henry V, see Cuba`.

A comma or period just inside a closing quotation mark (straight or curly, single or double) is read
as if it stood just after the mark, when pages or a cross-reference come next, or when it's the
period that ends a cross-reference. So `“Ode to Joy,” 14` and `“Ode to Joy”, 14` are one heading,
which is saved and printed in the second way. That goes for subheadings too. A comma with more of
the name after it stays in the name, as in `“Help,” use of, 5`. A heading with one of the endings listed
above keeps its period, other lines decide one before "See", and a backslash works here as well. A ?
or ! there ends the name as a period does, but stays in it, so `“Help!” 14` is page 14 of “Help!”.

A cross-reference that leads nowhere useful opens as a query, which is flagged and isn't printed. As
soon as an edit gives it somewhere to lead, it becomes the cross-reference that saving and reopening
would make. That's part of the edit, so one undo brings the query back.

If a query would end in a comma and a page, as in `dogs, 3. See also cats, 7`, its line is refused
like one with a page that can't be read. A backslash before that comma lets it open as a query. In
`Canterbury\, see of, 14`, one before the first comma makes "see of" part of the name.

## Limits
- `xiin` and `XII` after a name are words, and a merge doesn't ask about them.
- `autos See cars` and `autos, See cars` are names, which are printed but never repaired.
- `1,234` is two pages.
- A signal or a closed terminal saves unsaved work, even if the terminal has frozen. If that save
  fails, the work is printed instead. So it may be lost if the save fails and the terminal has closed,
  or stays frozen for five more seconds.

## What's proved
The proofs are about what each edit does to the index once it's open. For all the rules below, these
are only tested:

- reading a file or a typed line, so a page that's taken for part of a name isn't protected
- which heading the typed words of a cross-reference or a query mean
- that a key makes its edit, and does nothing else to the index
- turning the index into what's shown, saved and printed, apart from how an arabic range is spelled

A move is nesting, promoting, merging or renaming.

Pages
- A move takes each page to its heading's new place, and adds none. Dividing takes just the chosen
  pages into the subheading.
- Editing a heading's pages leaves it with exactly those that were given, and every other heading
  with those that it had.
- After a repagination, each heading lists exactly the new numbers of the pages that it listed, less
  those that are cut, with their marks. Two neighboring pages are in one range if they were in one
  before, and not otherwise. It's refused only if a page would be too large, and then changes nothing.
- No other edit changes which pages a heading lists.
- A heading's pages are in the book's order, with the front matter first, and none is listed twice.
  A note or a figure is listed apart from its page, and so are two spellings of one mark, such as 12n3
  and 12n.3. A page's notes are in order of their numbers.
- Combining pages never makes a range of neighbors, and never breaks one up. Unless it's typed, only
  a join makes one, from unmarked pages that the heading already lists. Which joins are offered is
  only tested.
- Where short ranges are asked for, an arabic range that starts at 100 or later and ends in the same
  hundred is shortened, and no other is. Its two digits are the last two of its last page.

Cross-references
- Every cross-reference leads to a heading that exists and has pages, its own or a subheading's. So
  those that merely redirect can't form a loop.
- In a move, a cross-reference follows the headings at both its ends. If its target is left with no
  pages, it leads to where that move took them. It's dropped only if its two ends become one heading,
  or one ends up under the other.
- A heading that a move leaves with no pages gets a "See" to where that move took them, unless that's
  above it. The move itself makes no other cross-reference. The "See" that `N` and `M` add is only
  tested.
- Editing pages and repaginating keep every heading, synonym and query. A cross-reference stays if it
  still leads to pages, and otherwise becomes a query. Nothing else is added.
- Adding or removing a cross-reference leaves the others alone. Removing a heading takes away only
  those from it and its subheadings. No other edit touches one, except by mending a query.

Queries and synonyms
- Mending turns queries into cross-references. It keeps every page and cross-reference, and adds no
  query. It removes a query only by putting a cross-reference from the same heading in its place, and
  adds no others.
- If a query names a heading with pages, mending makes it a cross-reference to just that heading,
  unless the two are the same or one is under the other. It isn't proved that mending follows every
  edit, that it finds the right end of a chain of redirects, or that it keeps every synonym and empty
  heading.
- A query moves with the heading that it's listed under, and the move itself makes no other. Its
  words don't follow the heading that they name, so a typed one may later be mended to another with a
  similar name.
- A query that `e` or `R` made names just the heading that it led to, and mending leaves it a query
  while there's no heading of exactly that name. That it's still so after saving and reopening is only
  tested.
- Mending aside, synonyms stay paired until they're unmarked, one is removed, or a move makes them one
  heading or puts one under the other.
- A file never opens with a query that seems to end in a page. Which ones seem to is only tested.
- Every query and synonym belongs to a heading that exists.

The screen
- The outline, the flags and the finished lines are never out of date. That they're worked out
  rightly is only tested.
- Each change puts the index as it was on the undo list. Undo and redo bring back exactly the last
  index on their lists.
- `m` and `M` merge a name that seems to end in a page only after `y`. Which names seem to is only
  tested. A rename can merge too, and never asks.
- `R` repaginates only after `y`, and the losses that it works out are exactly the pages that are cut.
  Its count, its list of names, and whether there's anything to ask are only tested.

## What's only tested
Reading and saving files, apart from that one rule about queries, the order of headings, the flags,
and the two styles and their count of lines. Generated tests, with plain, roman and marked pages,
check that:

- a heading gets just the pages and cross-references typed after it, with or without quotation marks
- a period before "See" goes by the heading's other lines or its ending, and never splits it in two
- a ? or ! ends a quoted title just where a period would
- a main heading's cross-reference is still one if it's read back from the finished index
- pages and cross-references in parentheses may come in any order, and an invisible character
  changes neither
- pages that are run together by spaces, dashes or marks other than a period stay out of the name
- a query that ends in any kind of page is refused, unless the comma has a backslash
- the reader and the mender follow chains of redirects as a plain model does
- saving and reopening after any edit changes neither the flags nor the finished index
- a subheading is filed as a main heading would be, from its first word that counts
- both styles print what a plain model does, at any width, with full or short ranges
- `w` replaces a file just if it's blank or ends in a closing note
- short ranges reopen as they were, and change neither the outline nor the flags
- no keys but `e` and `R` lose or invent a page, or make a range outside the join dialog
- `e` gives a heading the pages that were typed, and `R` puts references where a plain model does
- a query for an emptied heading reopens, and finds just that heading, whatever its name, and waits
  for it if it's renamed, merged or removed
- a merge asks about a name that ends in any kind of page, and only a yes, a rename or a removal does
  away with such a name

Simulations check that a failing disk or a power cut leaves the old working file or the new one,
that work isn't shown as saved unless it is, and that of several editors who save at once only one
succeeds. A script freezes the real program's terminal at each point where it's written to, and checks
that SIGTERM and SIGHUP still save the work.

## What's checked as it runs
Positions in lists, arithmetic, and that an edit names a heading that exists. The program isn't proved
never to panic.
