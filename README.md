# Back of the Book Index

This is a full-screen terminal program for a copy editor who has been handed a book's rough index. You
nest, promote and merge its headings, and the program combines their pages and repairs the
cross-references. It flags what needs another look, renumbers the pages when the proofs change, and
writes the finished index in indented or paragraph style, with a count of its lines.

## A first index
Build the program, write a short rough index, and open it:

```sh
stet build
cat > tmp/rough.txt <<'END'
autos, 12, 40-44
cars, 15, 16, 42-47
roads, 7. See also autos
  paving, 9
tolls, 50
END
tmp/main tmp/rough.txt tmp/finished.txt
```

The first heading, "autos", is selected.

1. Press `M`, type `cars` and press Enter. That merges "autos" into "cars", and leaves a "See" behind.
2. Press `j` and then Enter, to join pages 15 and 16 into a range.
3. Press `/`, type `tolls` and press Enter, to select that heading.
4. Press `n`, type `roads` and press Enter, to nest it under "roads".
5. Press `v` to view the finished index, `w` to write it, `s` to save your work and `q` to quit.

Now tmp/finished.txt holds this:

```
autos. See cars

cars, 12, 15–16, 40–47

roads, 7. See also cars
  paving, 9
  tolls, 50

[7 lines of 40 characters, indented style]
```

For a longer one to practice on, open a copy of samples/bees.txt.

## Using it
The first file is the rough index, and becomes your working file. Saving **rewrites it** in tidy form,
so keep a copy if you want the original. The second file gets the finished index. That's indented and
40 characters wide, with its ranges in full, unless you give options such as `--style paragraph`,
`--width 36` or `--ranges short`.

| Key | What it does |
|-|-|
| arrows, `/`, `f` | Move, find a heading, go to the next flag |
| `n`, `m` | Nest under, or merge into, another heading. `N` and `M` leave a "See" behind |
| `p`, `r` | Promote one level, rename |
| `d` | Divide: move some pages into a subheading |
| `j` | Join neighboring pages, such as 14, 15, 16, into a range |
| `e`, `R` | Edit this heading's pages, repaginate the whole index |
| `c`, `a` | Add a cross-reference from this heading, or a heading that redirects to it |
| `=` | Mark a synonym, which is another heading for the same subject |
| `x` | Remove a cross-reference (even a broken one), a synonym or a heading with no pages |
| `u`, `U` | Undo, redo |
| `v` | View the finished index. There `t` changes the style, and `+` and `-` the width |
| `w` | In the view, write the finished index |
| `W` | In the view, write it over whatever the second file holds |
| `s` | Save, unless something else has changed the working file since it was opened or saved |
| `S` | Save over whatever the working file holds |
| `q`, `?` | Quit, list the keys |

In case you swapped the two names, `w` writes only if the second file is missing or blank, or its last
line of text is a closing note like the one above. So it does replace a finished index that you've
corrected by hand, if that still has its note.

A **query** is a cross-reference that leads nowhere useful, such as one to a missing or empty heading.
It's kept in the working file, but isn't printed. As soon as an edit gives it somewhere to lead, the
program **mends** it, into the cross-reference that saving and reopening would make. One undo takes
back both the edit and the mending.

A heading can have five flags. They're advice, and stop nothing.

| Flag | What it means |
|-|-|
| `long` | It has more than six page references of its own. A range counts as one. |
| `lone` | It's the only subheading of the heading above it. |
| `synonym` | It and a synonym list different pages. Headings with the same words count as synonyms too. |
| `query` | It has a query. |
| `empty` | It has no pages, subheadings, cross-references or queries. |

## What's proved
The proofs are about what each edit does to the index once it's open. The next section lists what
they leave out. A move here is nesting, promoting, merging or renaming.

Pages
- A move takes each page to its heading's new place, and adds none. Dividing takes just the chosen
  pages into the subheading.
- Editing a heading's pages leaves it with exactly those that were given, and every other heading
  with those that it had.
- After a repagination, each heading lists exactly the new numbers of the pages that it listed, less
  those that are cut, with their marks. Two neighboring pages are in one range if they were in one
  before, and not otherwise. It's refused only if a page would be too large, and then changes nothing.
- No other edit changes which pages a heading lists.
- A heading's pages are in the book's order, with the front matter first, and none is listed twice.
  A note or a figure is listed apart from its page, and so are two spellings of one mark, such as 12n3
  and 12n.3. A page's notes are in order of their numbers.
- Combining pages never makes a range of neighbors, and never breaks one up. Unless it's typed, only
  a join makes one, from unmarked pages that the heading already lists.
- Where short ranges are asked for, an arabic range that starts at 100 or later and ends in the same
  hundred is shortened, and no other is. Its two digits are the last two of its last page.

Cross-references
- Every cross-reference leads to a heading that exists and has pages, its own or a subheading's. So
  those that merely redirect can't form a loop.
- In a move, a cross-reference follows the headings at both its ends. If its target is left with no
  pages, it leads to where that move took them. It's dropped only if its two ends become one heading,
  or one ends up under the other.
- A heading that a move leaves with no pages gets a "See" to where that move took them, unless that's
  above it. The move itself makes no other cross-reference.
- Editing pages and repaginating keep every heading, synonym and query. A cross-reference stays if it
  still leads to pages, and otherwise becomes a query. Nothing else is added.
- Adding or removing a cross-reference leaves the others alone. Removing a heading takes away only
  those from it and its subheadings. No other edit touches one, except by mending a query.

Queries and synonyms
- Mending keeps every page and cross-reference, and adds no query. It removes a query only by putting
  a cross-reference from the same heading in its place, and adds no others.
- If a query names a heading with pages, mending makes it a cross-reference to just that heading,
  unless the two are the same or one is under the other.
- A query moves with the heading that it's listed under, and the move itself makes no other.
- A query that `e` or `R` made names just the heading that it led to, and mending leaves it a query
  while there's no heading of exactly that name.
- Mending aside, synonyms stay paired until they're unmarked, one is removed, or a move makes them one
  heading or puts one under the other.
- A file never opens with a query that seems to end in a page.
- Every query and synonym belongs to a heading that exists.

The screen
- The outline, the flags and the finished lines are never out of date.
- Each change puts the index as it was on the undo list. Undo and redo bring back exactly the last
  index on their lists.
- `m` and `M` merge a name that seems to end in a page only after `y`.
- `R` repaginates only after `y`, and the losses that it works out are exactly the pages that are cut.

## What's only tested
The proofs leave out these jobs:

- Reading a file or a typed line is only tested, so a page that's taken for part of a name isn't
  protected. So is deciding which heading a cross-reference's words mean, and which names and queries
  seem to end in a page.
- Working out what's shown, saved and printed is only tested, apart from how an arabic range is
  spelled. That covers the order of headings, the flags, the two styles and their count of lines.
- It's only tested that a key makes its edit and no other, that `N` and `M` add their "See", and that
  `j` offers the right joins. So are `R`'s count, its list of names, and whether it has anything to ask.
- It's only tested that mending follows every edit, finds the right end of a chain of redirects, and
  keeps every synonym and empty heading.
- Saving and writing files is only tested. So is the rule that reopening changes neither the flags nor
  the finished index, and that a query from `e` or `R` still waits for its exact name afterward.

Many of the tests generate their rough indexes, edits and keys. They compare redirects, the period
before "See", repagination and the two styles with plain models. Simulations check that a failing disk
or a power cut leaves the old working file or the new one, that work isn't shown as saved unless it
is, and that of several editors who save at once only one succeeds. A script freezes the real
program's terminal at each point where it's written to, and checks that SIGTERM and SIGHUP still save
the work.

Positions in lists, arithmetic, and that an edit names a heading that exists are checked as the
program runs. It isn't proved never to panic. To run the proofs and the tests, use `stet prove` and
`stet test --scripts`.

## How a rough index is read
It's UTF-8 text with a heading on each line, and subheadings indented.

    autos. See cars
    cars, xi, 12, 40-44, 123-25, 77n3. See also roads: tolls
      taxes on, 41
    elections\, 1984, 90
    motorcars, 12
      same as cars
    roads
      tolls, 50

**Pages.** A comma, a tab or two spaces come before them. A backslash makes the next character part of
a name, so above, 1984 isn't a page. If a page can't be read, the program lists the lines at fault and
doesn't start.

In `dogs 4, 7` and `dogs, p. 4, 7`, the 4 is part of the name, as in "Apollo 13". So `m` and `M` ask
before they merge a heading whose name seems to end in a page: its last word has a digit, or is a
roman page once the punctuation round it is ignored. `y` merges, and `n` or Escape changes nothing. A
rename onto another heading merges too, and never asks.

**Cross-references.** "See" or "See also" starts one after a period, a ?, a !, a tab or two spaces,
and a colon may follow it. The ? or ! stays in the name, as in `Oklahoma! See musicals`.

If a query would end in a comma and a page, as in `dogs, 3. See also cats, 7`, its line is refused
like one with a page that can't be read. A backslash before that comma lets it open as a query. In
`Canterbury\, see of, 14`, one before the first comma makes "see of" part of the name.

**A period before "See"** may be part of the name. If other lines give that heading in just one way,
with the period or without, that's the heading meant. Otherwise the period stays only if the name:

- ends in Jr., Sr., Inc. or Ltd.
- has a comma and ends in an initial, which is a lone capital after a space or a hyphen, as in
  `Kennedy, John F.` or `Sartre, J.-P.`
- ends in a capital from A to Z that follows a period or a comma, as in `U.S.`

That's a guess, so `Acme Corp. See Cuba` loses its period, and `plays, Henry V. See Cuba` keeps one. To
decide for yourself, follow the name with a comma and a lower-case "see", as in `Acme Corp., see Cuba`.

**Quotation marks** may be straight or curly, and single or double. A comma or period just inside a
closing one is read as if it stood just after it, when pages or a cross-reference come next, or when
it's the period that ends a cross-reference. So `“Ode to Joy,” 14` and `“Ode to Joy”, 14` are one
heading, which is saved and printed in the second way. A comma with more of the name after it stays in
the name, as in `“Help,” use of, 5`. The rules above for periods and backslashes hold here too. A ? or
! ends the name as a period does, but stays in it, so `“Help!” 14` is page 14 of “Help!”.

## Correcting pages
`e` opens a line with the heading's own pages, and Enter replaces them with what's typed there, such
as `xi, 3-4, 12n3`. Typing a range joins it, and an empty line removes them all.

`R` takes one change, in the old page numbers. Roman numerals change only the front matter, and
arabic ones only the rest.

| Change | What it does |
|-|-|
| `insert 2 before 40` | Page 40 and all later ones go up by 2 |
| `cut 40-43`, `cut 40` | Those pages are gone, and later ones close up |
| `move 40-59 before 100`, `move 40 before 7` | The block goes just before that page, and the pages that it passes close up |

Each range is renumbered on its own, so it may shrink or fall into pieces. Names and queries are never
renumbered. `R` first counts the references that would change or go, and lists the pages that would be
lost and the names that seem to end in a page. You can scroll that question. `y` goes ahead, and
`n` or Escape changes nothing.

If either command leaves a heading with no pages, the cross-references to it become queries. They're
mended at once if it redirects somewhere useful, or when it has pages again. Such a query waits for
exactly that name, so one for "Turkey" never goes to "turkey".

## Short ranges
With `--ranges short`, both files have ranges such as 123–25, 207–09, 1234–38 and 139–41n, and the
lines are broken and counted that way. A range stays in full if it's roman, starts below page 100, or
runs into another hundred, as 198–203 does. So do numbers in names and queries. The choice isn't
stored in the file, and the outline, its details, the dialogs and the messages always show ranges in
full.

## Limits
- Dates after a comma are read as pages, and aren't flagged. `World War II, 1939-45, 12` is printed as
  `World War II, 12, 1939–1945`, and `R` renumbers the years. Put a backslash before the first comma.
- Subheadings that are marked only by a dash, as in `— training, 5`, become main headings, and those
  with the same name merge. Indent them before you open the file.
- `1,234` is two pages.
- `xiin` and `XII` after a name are words, and a merge doesn't ask about them.
- `autos See cars` and `autos, See cars` are names, which are printed but never repaired.
- A signal or a closed terminal saves unsaved work, even if the terminal has frozen. If that save
  fails, the work is printed instead. So it may be lost if the save fails and the terminal has closed,
  or stays frozen for five more seconds.
