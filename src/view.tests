// What the screen shows, and the keys that edit nothing. Those that do are tested in the other
// view_ files.
import extra/tui { Event }
import ./desk { Desk, busy_index, clear_line, desk_with, down, escape, open, spots_of }
import ./heading { Heading }
import ./helpers {
  Mention, Proofs, Step, expect_same_when_reopened, finished, flagged, index_after,
  lasting_finished, locators, reopened,
}
import ./locator { Locator, Series }
import ./pages { Pages, Spot }
import ./picking
import ./repagination { Repagination }

test "the outline shows pages, cross-references and flags" {
  screen = open("dogs, 5\n food, 7-9\ncats, 3. See also dogs").press(down)
  expect screen.contains("3 headings · 1 flag") and screen.contains("cats  3  see also dogs")
  expect screen.contains("  food  7–9") and screen.contains("! lone")
  expect screen.contains("Reached from  cats")
}

test "f goes round the flags, and the advice is shown" {
  var desk = open("a, 1\nb\nc, 2\nd. See nothing")
  expect desk.press("f").contains("Nothing is listed here") and desk.selection() == "b"
  expect desk.press("f").contains("“See nothing” leads nowhere") and desk.selection() == "d"
  desk.press("f")
  expect desk.selection() == "b"
}

test "a notice lasts until the next key" {
  var desk = open(each("", "a, 1"))
  expect desk.press("f").contains("Nothing is flagged.")
  expect not desk.press(down).contains("Nothing is flagged.")
}

test "changes are undone and redone, until there's a new one" {
  var desk = open("a, 1\n b, 2\n  c, 3")
  before = desk.text()
  desk.press("{down}{down}pp")
  after = desk.text()
  expect desk.press("uuu").contains("nothing to undo") and desk.text() == before
  expect desk.selection() == "a: b: c"
  expect desk.press("UUU").contains("nothing to redo") and desk.text() == after
  expect desk.press("upU").contains("nothing to redo")
}

test "the closest match is offered first, and never the heading itself" {
  var desk = open("art, 1\n Cart, 2\nboxcarts, 3\nCart, 4\ncart, 5")
  desk.press("/cart\r")
  expect desk.selection() == "cart"
  offered = picking.candidates(desk.app.draft.value, Heading.main("art"), :merge(false), "art")
  expect offered.map(heading => heading.label()) == ["boxcarts", "Cart", "cart"]
  desk.press("mzebras\r")
  expect desk.selection() == "cart" and desk.app.dialog is not none
}

test "c offers only headings that have pages, and x clears the query" {
  var desk = open("autos. See motor cars\nbuses. See cars\ncars, 1")
  desk.press("c\rx\r")
  expect desk.text() == "autos\n  see cars\nbuses\n  see cars\ncars, 1\n"
}

test "a adds a heading that redirects to the selected one, unless that has no pages" {
  var desk = open("cars, 1")
  desk.press("aautos\r")
  expect desk.press("amotors\r").contains("has no pages")
  expect desk.text() == "autos\n  see cars\ncars, 1\n"
}

test "= marks synonyms, and x unmarks them from either side" {
  var desk = open("autos, 1\ncars, 2")
  expect desk.press("=\r").contains("Its synonym “cars” lists 2.")
  expect desk.press("{down}x\r").contains("0 flags")
}

test "x removes a cross-reference or a bare heading, but never pages" {
  var desk = open("cars, 1\nmotors. See cars")
  expect desk.press("x").contains("Its pages would be lost")
  desk.press("{down}x\r")
  expect desk.text() == "cars, 1\nmotors\n"
  desk.press("x\r")
  expect desk.text() == "cars, 1\n" and desk.selection() == "cars"
  expect open("motors").press("x\r").contains("no headings")
}

test "the count of lines follows each edit, the style and the width" {
  var desk = open("cats, 1\ndogs, 2")
  expect desk.press("").contains("3 lines of 40 characters, indented style")
  expect desk.press("n\r").contains("2 lines of 40")
  screen = desk.press("vt+")
  expect screen.contains("1 line of 41 characters, paragraph style")
    and screen.contains("dogs, 2: cats, 1")
  expect desk.press("-".repeat(50)).contains("4 lines of 1 char")
  expect desk.press("{escape}u").contains("cats  1")
}

test "? lists the keys, and they all fit on a small screen" {
  var desk = open(each("", "cats, 1"))
  expect desk.press("").contains("q quit")
  screen = desk.press("?")
  expect screen.contains("Nest it under") and screen.contains("Quit")
  expect screen.contains("e     Edit its pages") and screen.contains("R     Repaginate")
  expect screen.contains("W writes over any file")
}

test "the view lists W, and its keys all fit" {
  screen = open("cats, 1").press("v")
  expect screen.contains("W overwrites") and screen.contains("q quit")
}

// Leaves out what a join may add. Marked pages are never joined.
fn without_joins(spots: Set<Spot>) -> Set<Spot> {
  Set.of(spots.keys().filter(spot => not (spot.runs_on and spot.series.mark.is_empty())))
}

// What can be pressed now, apart from the keys that are for correcting pages.
fn Desk.rearranging_events(self) -> List<Event> {
  @session.active_events()
    .filter(event => @app.dialog is not none or event is not :key(:char('e' | 'R'), _))
}

test "no keys but e and R lose or invent a page or change what reopens, and undo reverses them" (
  choices: List<u8>,
) {
  var desk = open(busy_index)
  before = desk.text()
  desk.press("")
  for choice in choices.first_items(60) {
    events = desk.rearranging_events()
    desk.session.send_event(events[choice % events.size])
    desk.press("")
    expect without_joins(desk.spots()) == spots_of(locators("1, 2, 3, 4, 5, 6, 9"))
    expect_same_when_reopened(desk.index())
  }

  for _ in choices.first_items(60) { desk.app.undo() }
  expect desk.text() == before
}

test "no keys but e and R break a range, or make one unless it's entered in the join dialog" (
  choices: List<u8>,
) {
  var desk = open("a, i, ii, 1, 2, 2n\n b, iii-iv, 3n\nb, 3-4, 6f. See also a\nc, v, 5, 7f")
  first = desk.spots()
  var allowed = copy first
  desk.press("")
  for choice in choices.first_items(60) {
    events = desk.rearranging_events()
    event = events[choice % events.size]
    is_joining = desk.app.dialog is some(:join) and event is :key(:enter, _)
    desk.session.send_event(event)
    desk.press("")

    now = desk.spots()
    if is_joining { allowed.add_all(now) }
    expect allowed.has_all(now) and now.has_all(first)
    expect without_joins(now) == without_joins(first)
  }
}

test "t goes back to indented style" {
  expect open("cats, 1").press("vtt").contains("indented style")
}

test "an edit that changes nothing isn't a step to undo" {
  var desk = open("autos. See cars\ncars, 1")
  expect desk.press("c\r").contains("That changes nothing.")
  expect desk.press("u").contains("nothing to undo") and not desk.app.has_unsaved_changes
}

test "promoting the heading that a query asks for mends it, and one undo brings the query back" {
  var desk = open("bees, 1\n  larvae, 45\nbrood, 44. See also larvae")
  before = desk.text()
  expect desk.press("{down}p").contains("0 flags · unsaved · 4 lines")
  expect finished(desk.app) == ["bees, 1", "brood, 44. See also larvae", "larvae, 45"]

  desk.press("u")
  expect desk.text() == before and flagged(desk.app).has("brood query")
  expect finished(desk.app) == ["bees, 1", "  larvae, 45", "brood, 44"]
}

test "a mended query follows its target in later moves" {
  var desk = open("beagles. See hounds\ndogs, 3")
  desk.press("{down}r{clear_line}hounds\rr{clear_line}canines\r")
  expect finished(desk.app) == ["beagles. See canines", "canines, 3"]
}

test "a way out of a loop mends all its queries" {
  var desk = open("a. See b\nb. See a\nc, 1")
  desk.press("{down}c\r")
  expect lasting_finished(desk.app) == ["a. See c", "b. See c", "c, 1"]
  expect flagged(desk.app).is_empty()
}

test "a query that still leads nowhere stays" {
  var desk = open("brood, 44. See also grubs\nlarvae, 45")
  desk.press("{down}r{clear_line}young\r")
  expect flagged(desk.app) == ["brood query"] and finished(desk.app) == ["brood, 44", "young, 45"]
}

const question = "isn't counted as a page"

test "a merge asks before it does away with a page in a name, and only y goes ahead" {
  var desk = open("dogs 4, 7\nhounds, 9")
  expect desk.press("mhounds\r").contains("“4” {question}")
  expect not desk.press(each("n", escape)).contains(question) and desk.app.dialog is none
  expect desk.press("u").contains("nothing to undo") and not desk.app.has_unsaved_changes
  expect finished(desk.app) == ["dogs 4, 7", "hounds, 9"]

  expect desk.press("mhounds\r\r").contains(question)
  expect desk.press("y").contains("Merged into “hounds”.")
    and finished(desk.app) == ["hounds, 7, 9"]
  desk.press("u")
  expect finished(desk.app) == ["dogs 4, 7", "hounds, 9"]
}

test "M still leaves a See behind after a yes" {
  var desk = open("dogs 4, 7\nhounds, 9")
  expect desk.press("Mhounds\r").contains(question)
  desk.press("y")
  expect finished(desk.app) == ["dogs 4. See hounds", "hounds, 7, 9"]
}

test "m and M quote the last word of a name if that seems to be a page" {
  (text, keys, word) = each(
    ("dogs, p. 4, 7", "", "4"),
    ("dogs, *4*, 7", "", "*4*"),
    ("dogs xii, 7", "", "xii"),
    ("beekeeping, 3, 4\n  9, 12", down, "9"),
  )
  expect open("{text}\nzoo, 1").press("{keys}{each("m", "M")}\r").contains("“{word}” {question}")
}

test "m and M don't ask if no page ends the name, or about a subheading that keeps its name" {
  text = each(
    "10 Downing Street, 7",
    "Henry VIII, 8",
    "dogs, xiin, 7",
    "dogs, XII, 7",
    "missions\n  Apollo 13, 20",
  )
  expect open("{text}\nzoo 2, 1").press("{each("m", "M")}zoo\r").contains("Merged into “zoo 2”.")
}

test "nesting, promoting and renaming don't ask about a name that seems to end in a page" {
  keys = each("nzoo\r", "Nzoo\r", "p", "r{clear_line}Apollo\r")
  var desk = open("missions\n  Apollo 13, 20\nzoo, 1")
  expect desk.press("{down}{keys}").contains("Moved to") and desk.app.dialog is none
}

const surroundings: List<(Text, Text)> = [
  ("", ""),
  ("*", "*"),
  ("_", "_"),
  ("(", ")"),
  ("[", "]."),
  ("“", "”"),
  ("<", ">"),
]

type Ending = page(Mention) | with_digit(u8) | word(u8)

fn Ending.text(self) -> Text {
  with_digits: List<Text> = ["p.4", "9-7", "xiin3", "B12", "0", "４"]
  words: List<Text> = ["XII", "xiin", "mix", "civic", "x-ray", "n", "&"]
  match self {
    :page(mention) => mention.locator().label()
    :with_digit(pick) => with_digits[pick % with_digits.size]
    :word(pick) => words[pick % words.size]
  }
}

test "a merge asks just when the name's last word is any kind of page, or has a digit" (
  ending: Ending,
  marks: u8,
) {
  (opening, closing) = surroundings[marks % surroundings.size]
  word = "{opening}{ending.text()}{closing}"
  var desk = open("a, 1\nzoo, 2")
  desk.press("r{clear_line}{each("", "dogs ", "4 dogs, p. ")}{word}\r")
  before = desk.text()
  screen = desk.press("{each("m", "M")}zoo\r")
  if ending is :word(_) {
    expect screen.contains("Merged into")
  } else {
    expect screen.contains("“{word}” {question}") and desk.text() == before
  }
}

fn Desk.names(self) -> Set<Text> {
  Set.of(@app.draft.entries.map(entry => Text(entry.heading.name())))
}

test "a name that seems to end in a page goes only after a yes, a rename or a removal" (
  choices: List<u8>,
) {
  doubtful: List<Text> = ["a 4", "9", "b *5*", "c xii"]
  keys: List<Text> = ["m", "M", "\r", "\r", "\r", "y", "n", "N", "p", "u", "r", "x", down, escape]
  var desk = open("a 4, 7\n  9, 12\nb *5*, 1\n  c xii, 2\nd, 3\n  9, 4")
  var screen = desk.press(each("", "m", "{down}M"))
  for choice in choices.first_items(40) {
    key = keys[choice % keys.size]
    is_allowed = (key == "y" and screen.contains(question))
      or desk.app.dialog is some(:name(:rename) | :remove)
    before = desk.names()
    screen = desk.press(key)
    expect is_allowed or doubtful.all(name => desk.names().has(name) or not before.has(name))
  }
}

test "a See after a !, after two spaces or with a colon is repaired" {
  var desk = open("""
    musicals, 1
    Oklahoma! See musicals
    operettas, 4. See also: musicals
    revues  See musicals
    """)
  expect flagged(desk.app).is_empty()
  desk.press("r{clear_line}shows\r")
  expect finished(desk.app)
    == ["Oklahoma! See shows", "operettas, 4. See also shows", "revues. See shows", "shows, 1"]
}

test "e replaces a heading's own pages, once all that's typed is pages" {
  var desk = open("bees, 3-7, 12\n  wax, 9")
  expect desk.press("e").contains("Pages of “bees”") and desk.app.typed == "3–7, 12"
  expect desk.press("{clear_line}3, 9-7\r").contains("Can't read “9-7” as a page.")
  expect desk.press("{clear_line}12 14\r").contains("Can't read “12 14” as a page.")
  expect desk.press("{clear_line}p. 3, 4, XII\r").contains("Can't read “p. 3” or “XII” as a page.")
  desk.press(escape)
  expect desk.has_nothing_to_undo()

  desk.press("e{clear_line}123-25, xi, 3-4, 5, 6-7, 7-8, 12n3\r")
  expect finished(desk.app) == ["bees, xi, 3–4, 5, 6–8, 12n3, 123–125", "  wax, 9"]
  desk.press("u")
  expect finished(desk.app) == ["bees, 3–7, 12", "  wax, 9"]
}

test "e says so if the pages would be the same, and that isn't a step to undo" {
  (text, keys) = each(("bees, 3-7, 12", ""), ("bees, 3-7", ", 5,"), ("bees", " "))
  var desk = open(text)
  expect desk.press("e{keys}\r").contains("That changes nothing.") and desk.has_nothing_to_undo()
}

test "cross-references to an emptied heading are queries until it has pages again" {
  var desk = open("autos. See cars\ncars, 4\nroads, 7. See also cars")
  desk.press("{down}e{clear_line}\r")
  expect flagged(desk.app) == ["autos query", "cars empty", "roads query"]
  expect finished(desk.app) == ["autos", "cars", "roads, 7"]

  desk = desk.reopened()
  desk.press("{down}e9\r")
  expect flagged(desk.app).is_empty()
  expect finished(desk.app) == ["autos. See cars", "cars, 9", "roads, 7. See also cars"]
}

test "after e the heading lists what was typed, and the others what they did" (
  mentions: List<Mention>,
  row: u8,
) {
  var desk = open(busy_index)
  desk.press(down.repeat(row % desk.app.draft.entries.size))
  typed = mentions.first_items(8).map(mention => mention.locator())
  var expected = desk.app.draft.entries.map(entry => (entry.heading, entry.pages))
  expected[desk.app.selected].1 = Pages.of(typed)

  separator = each(", ", ",", " ,\u{a0}")
  desk.press("e{clear_line}{typed.map(locator => locator.label()).join(separator)}\r")
  expect desk.app.draft.entries.map(entry => (entry.heading, entry.pages)) == expected
  expect_same_when_reopened(desk.index())
}

test "R inserts pages, after listing the names that it won't renumber" {
  var desk = open("ants, xlv, 38-45, 50n3\nbees, 12, 39-41n\ndogs 44, 39, 40")
  screen = desk.press("Rinsert 2 before 40\r")
  expect screen.contains(" 4 references would change") and screen.contains("No heading loses")
  expect screen.contains("won't be renumbered") and screen.contains("“dogs 44”")
  desk.press("y")
  expect finished(desk.app)
    == ["ants, xlv, 38–39, 42–47, 52n3", "bees, 12, 39n, 42–43n", "dogs 44, 39, 42"]
}

test "R says which pages a cut would lose, and only y goes ahead" {
  var desk = open("ants, 38-45\nbees, 39, 41, 44\ncats, 35-39, 44-47\ndogs, 42-50, 43n")
  screen = desk.press("Rcut 40-43\r\r")
  expect screen.contains(" 6 references would change") and screen.count(" loses ") == 3
  for loss in ["“ants” loses 40–43  ", "“bees” loses 41  ", "“dogs” loses 42–43, 43n  "] {
    expect screen.contains(loss)
  }

  desk.press(each("n", escape))
  expect desk.has_nothing_to_undo()
  desk.press("Rcut 40-43\ry")
  expect finished(desk.app) == ["ants, 38–41", "bees, 39, 40", "cats, 35–39, 40–43", "dogs, 40–46"]
}

test "what led to a heading that a cut empties is sent on or queried, in one step to undo" {
  var desk = open("""
    apiaries. See hives
    elections\\, 1984, 42
    hives, 41. See also skeps
    polls, 3. See also elections, 1984
    skeps, 50
    """)
  before = desk.text()
  desk.press("Rcut 40-43\ry")
  expect lasting_finished(desk.app)
    == ["apiaries. See skeps", "elections, 1984", "hives. See skeps", "polls, 3", "skeps, 46"]
  expect flagged(desk.app) == ["elections, 1984 empty", "polls query"]
  expect desk.reopened().app.draft.flags == desk.app.draft.flags

  desk.press("u")
  expect desk.text() == before and desk.has_nothing_to_undo()
}

test "moving a block back doesn't join the pieces that the move made" {
  var desk = open("ants, 38-65\nbees, 39, 60\ncats, 30-120\ndogs, 59, 99t, 100")
  desk.press("Rmove 40-59 before 100\ry")
  expect finished(desk.app)
    == ["ants, 38–45, 80–99", "bees, 39, 40", "cats, 30–120", "dogs, 79t, 99, 100"]
  desk.press("Rmove 80-99 before 40\ry")
  expect finished(desk.app)
    == ["ants, 38–39, 40–59, 60–65", "bees, 39, 60", "cats, 30–120", "dogs, 59, 99t, 100"]
}

const front_matter = "preface, ix-xii, 9-12\nthanks, cccxcix"

test "R says why it refuses a change, and the line stays open" {
  (typed, reason) = each(
    ("insert 1 before i", "too large to be read back"),
    ("insert {Int.max_value()} before 12", "too large to be read back"),
    ("insert 0 before 4", "inserts no pages"),
    ("cut 9-7", "can't be read"),
    ("cut 12n", "without marks"),
    ("move 3-9 before 5", "one of its own pages"),
    ("move ix-x before 5", "can't mix roman"),
    ("shift 4", "can't be read"),
  )
  var desk = open(front_matter)
  expect desk.press("R{typed}\r").contains(reason) and desk.app.typed == typed
  desk.press("{clear_line}cut x\ry")
  expect finished(desk.app) == ["preface, ix–xi, 9–12", "thanks, cccxcviii"]
}

test "R asks nothing about a change that alters nothing, and that isn't a step to undo" {
  var desk = open(each(front_matter, ""))
  expect desk.press("R{each("cut 500", "move 3-9 before 10")}\r").contains("That changes nothing.")
  expect desk.app.dialog is none and desk.has_nothing_to_undo()
}

fn typed_change(change: Repagination) -> Text {
  series = Series { numbering: change.numbering }
  match change.shift {
    :insert(count, before) => "insert {count} before {span(series, before, before)}"
    :cut(first, last) => "cut {span(series, first, last)}"
    :move(first, last, before) =>
      "move {span(series, first, last)} before {span(series, before, before)}"
  }
}

fn span(series: Series, first: Int, last: Int) -> Text { Locator { series, first, last }.label() }

test "R asks just if a heading's pages would change, and then renumbers them all" (
  steps: List<Step>,
  proofs: Proofs,
) {
  change = proofs.change() else return
  var desk = desk_with(reopened(index_after(steps.first_items(12))))
  before = desk.index().headings
  expected = Map.of_pairs(before.map((heading, pages) => (heading, change.applied_to(pages))))

  screen = desk.press("R{typed_change(change)}\r")
  expect screen.contains("would change or go") == (expected != before)
  expect desk.index().headings == before
  desk.press("y")
  expect desk.index().headings == expected
  expect_same_when_reopened(desk.index())
}

const page_down = "\x1b[6~"

// All that's shown as `key` is pressed, until the screen stays the same.
fn Desk.scrolled_through(edit self, key: Str) -> Text {
  var screens: List<Text> = [@press("")]
  loop {
    screen = @press(key)
    if screens.last() == screen { return screens.join("\n") }
    screens.push(screen)
  }
}

test "all of R's question can be read before it's answered, however long it is" {
  var desk = open(List.filled_by(200, at => "topic {at}, 5").join("\n"))
  desk.press("Rcut 5\r")
  seen = desk.scrolled_through(each(down, page_down))
  for at in 0..200 {
    expect seen.contains("“topic {at}” loses 5") and seen.contains("│ “topic {at}”  ")
  }

  expect desk.press("y").contains("Repaginated.") and desk.spots().is_empty()
}

test "a line of R's question can be read even if it's taller than the screen" {
  words = List.filled_by(60, at => "w{at}w")
  pages = List.filled_by(100, at => "{at + 1}n")
  var desk = open("{words.join(" ")}, {pages.join(", ")}")
  desk.session.resize((40, 10))
  desk.press("Rcut 1-100\r")
  seen = desk.scrolled_through(each(down, page_down))
  expect words.all(word => seen.contains(word)) and pages.all(page => seen.contains(" {page}"))
}

test "pages change only at Enter in e, at y in R's question, or by undo and redo" (
  choices: List<u8>,
) {
  keys: List<Text> = [
    "e",
    "R",
    "Rcut 2-4\r",
    "Rcut 5\r",
    "Rmove 1-3 before 7\r",
    "e{clear_line}",
    ", 8",
    "\r",
    "\r",
    "y",
    "y",
    "n",
    "m",
    "M",
    "p",
    "x",
    "c",
    "u",
    "U",
    down,
    escape,
    escape,
  ]
  var desk = open(busy_index)
  before = desk.text()
  for choice in choices.first_items(30) {
    key = keys[choice % keys.size]
    is_allowed = match desk.app.dialog {
      some(:pages) => key.ends_with("\r")
      some(:confirm_repagination(_, _)) => key == "y"
      some(_) => false
      none => key is "u" | "U"
    }

    pages = without_joins(desk.spots())
    desk.press(key)
    expect is_allowed or without_joins(desk.spots()) == pages
    expect_same_when_reopened(desk.index())
  }

  for _ in choices.first_items(30) { desk.app.undo() }
  expect desk.text() == before
}

test "the view has short ranges, and the outline, its details, dialogs and messages don't" {
  var desk = open("comb, 128-131, 135, 136", :short)
  expect desk.press("").contains("Could be joined (j)  135–136")
  expect desk.press("j").contains("135–136  in place of  135, 136")
  screen = desk.press("\r")
  expect screen.contains("Joined as 135–136.") and screen.contains("comb  128–131, 135–136")
  expect screen.contains("Pages  128–131, 135–136")
  expect desk.press("e").contains("128–131, 135–136") and desk.app.typed == "128–131, 135–136"
  desk.press(escape)
  expect desk.press("v").contains("comb, 128–31, 135–36")
}

test "whatever keys are pressed, short ranges change nothing but the view and its count of lines" (
  picks: List<u8>,
) {
  text = "comb, 128-131, 135, 136, 198-203\n  wax, 140-142n\nhoney, 101-104. See comb; 117-138"
  keys: List<Text> = [
    down,
    escape,
    "\r",
    " ",
    "y",
    "n",
    "m",
    "p",
    "d",
    "j",
    "e",
    "x",
    "f",
    "=",
    "u",
    "U",
    "Rcut 129-130\r",
  ]

  // The count of lines is in the first row.
  var full = open(text, :full), short = open(text, :short)
  for pick in picks.first_items(20) {
    key = keys[pick % keys.size]
    expect short.press(key).cut('\n').1 == full.press(key).cut('\n').1
    expect short.app.draft.entries == full.app.draft.entries
    expect short.app.draft.flags == full.app.draft.flags
    expect short.app.has_unsaved_changes == full.app.has_unsaved_changes
  }
}

const turkeys = "Ankara, 3. See also Turkey\nTurkey, 9\nturkey, 50"

test "a query for an emptied heading waits for that name, and not one like it" {
  var desk = open(turkeys)
  desk.press("{down}e{clear_line}\rr{clear_line}Türkiye\re9\r")
  expect flagged(desk.app) == ["Ankara query"]
  expect lasting_finished(desk.app) == ["Ankara, 3", "turkey, 50", "Türkiye, 9"]

  if each(false, true) { desk = desk.reopened() }
  expect desk.press("/Ankara\r").contains("“See Turkey” leads nowhere")
  desk.press("/Türkiye\rr{clear_line}Turkey\r")
  expect lasting_finished(desk.app) == ["Ankara, 3. See also Turkey", "Turkey, 9", "turkey, 50"]
}

test "a query that a cut made waits for its heading's name, even once that's removed or merged" {
  var desk = open(turkeys)
  desk.press("Rcut 9\ry")
  desk = desk.reopened()
  desk.press("{down}{each("x\r", "mturkey\r")}")
  expect flagged(desk.app) == ["Ankara query"]
  expect lasting_finished(desk.app) == ["Ankara, 3", "turkey, 49"]
}

test "a query doesn't follow the empty heading that it names through m, but M mends it" {
  text = "autos. See cars\ncars\nvans, 1"
  var desk = open(text)
  desk.press("{down}mvans\r")
  expect flagged(desk.app) == ["autos query"] and finished(desk.app) == ["autos", "vans, 1"]

  desk = open(text)
  desk.press("{down}Mvans\r")
  expect finished(desk.app) == ["autos. See vans", "cars. See vans", "vans, 1"]
}

test "R counts references that only trade places, if another heading's pages change" {
  var desk = open("ants, 3\nbees, 3, 4")
  screen = desk.press("Rmove 3 before 5\r")
  expect screen.contains(" 3 references would change or go.")
  expect screen.contains("No heading loses a page.")
  desk.press("y")
  expect finished(desk.app) == ["ants, 4", "bees, 3, 4"]
}

test "a rename onto another heading merges without asking, and one undo brings both back" {
  var desk = open("dogs 4, 7\nhounds, 9")
  expect not desk.press("r{clear_line}hounds\r").contains(question) and desk.app.dialog is none
  expect finished(desk.app) == ["hounds, 7, 9"]
  desk.press("u")
  expect finished(desk.app) == ["dogs 4, 7", "hounds, 9"]
}
