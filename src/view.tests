// What the screen shows, and the keys that edit nothing. Those that do are tested in the other
// view_ files.
import extra/tui { Event }
import ./desk { Desk, busy_index, clear_line, desk_with, down, escape, open, spots_of }
import ./heading { Heading }
import ./helpers {
  Mention, Proofs, Step, expect_same_when_reopened, finished, index_after, locators, reopened,
}
import ./locator { Locator, Series }
import ./pages { Pages, Spot }
import ./picking
import ./repagination { Repagination }

test "the outline shows pages, cross-references and flags" {
  screen = open("dogs, 5\n food, 7-9\ncats, 3. See also dogs").press(down)
  expect screen.contains("3 headings · 1 flag") and screen.contains("cats  3  see also dogs")
  expect screen.contains("  food  7–9") and screen.contains("! lone")
  expect screen.contains("Reached from  cats")
}

test "f goes round the flags, and the advice is shown" {
  var desk = open("a, 1\nb\nc, 2\nd. See nothing")
  expect desk.press("f").contains("Nothing is listed here") and desk.selection() == "b"
  expect desk.press("f").contains("“See nothing” leads nowhere") and desk.selection() == "d"
  desk.press("f")
  expect desk.selection() == "b"
}

test "a notice lasts until the next key" {
  var desk = open(each("", "a, 1"))
  expect desk.press("f").contains("Nothing is flagged.")
  expect not desk.press(down).contains("Nothing is flagged.")
}

test "changes are undone and redone, until there's a new one" {
  var desk = open("a, 1\n b, 2\n  c, 3")
  before = desk.text()
  desk.press("{down}{down}pp")
  after = desk.text()
  expect desk.press("uuu").contains("nothing to undo") and desk.text() == before
  expect desk.selection() == "a: b: c"
  expect desk.press("UUU").contains("nothing to redo") and desk.text() == after
  expect desk.press("upU").contains("nothing to redo")
}

test "the closest match is offered first, and never the heading itself" {
  var desk = open("art, 1\n Cart, 2\nboxcarts, 3\nCart, 4\ncart, 5")
  desk.press("/cart\r")
  expect desk.selection() == "cart"
  offered = picking.candidates(desk.app.draft.value, Heading.main("art"), :merge(false), "art")
  expect offered.map(heading => heading.label()) == ["boxcarts", "Cart", "cart"]
  desk.press("mzebras\r")
  expect desk.selection() == "cart" and desk.app.dialog is not none
}

test "the count of lines follows each edit, the style and the width" {
  var desk = open("cats, 1\ndogs, 2")
  expect desk.press("").contains("3 lines of 40 characters, indented style")
  expect desk.press("n\r").contains("2 lines of 40")
  screen = desk.press("vt+")
  expect screen.contains("1 line of 41 characters, paragraph style")
    and screen.contains("dogs, 2: cats, 1")
  expect desk.press("-".repeat(50)).contains("4 lines of 1 char")
  expect desk.press("{escape}u").contains("cats  1")
}

test "? lists the keys, and they all fit on a small screen" {
  var desk = open(each("", "cats, 1"))
  expect desk.press("").contains("q quit")
  screen = desk.press("?")
  expect screen.contains("Nest it under") and screen.contains("Quit")
  expect screen.contains("e     Edit its pages") and screen.contains("R     Repaginate")
  expect screen.contains("W writes over any file")
}

test "the view lists W, and its keys all fit" {
  screen = open("cats, 1").press("v")
  expect screen.contains("W overwrites") and screen.contains("q quit")
}

// Leaves out what a join may add. Marked pages are never joined.
fn without_joins(spots: Set<Spot>) -> Set<Spot> {
  Set.of(spots.keys().filter(spot => not (spot.runs_on and spot.series.mark.is_empty())))
}

// What can be pressed now, apart from the keys that are for correcting pages.
fn Desk.rearranging_events(self) -> List<Event> {
  @session.active_events()
    .filter(event => @app.dialog is not none or event is not :key(:char('e' | 'R'), _))
}

test "no keys but e and R lose or invent a page or change what reopens, and undo reverses them" (
  choices: List<u8>,
) {
  var desk = open(busy_index)
  before = desk.text()
  desk.press("")
  for choice in choices.first_items(60) {
    events = desk.rearranging_events()
    desk.session.send_event(events[choice % events.size])
    desk.press("")
    expect without_joins(desk.spots()) == spots_of(locators("1, 2, 3, 4, 5, 6, 9"))
    expect_same_when_reopened(desk.index())
  }

  for _ in choices.first_items(60) { desk.app.undo() }
  expect desk.text() == before
}

test "no keys but e and R break a range, or make one unless it's entered in the join dialog" (
  choices: List<u8>,
) {
  var desk = open("a, i, ii, 1, 2, 2n\n b, iii-iv, 3n\nb, 3-4, 6f. See also a\nc, v, 5, 7f")
  first = desk.spots()
  var allowed = copy first
  desk.press("")
  for choice in choices.first_items(60) {
    events = desk.rearranging_events()
    event = events[choice % events.size]
    is_joining = desk.app.dialog is some(:join) and event is :key(:enter, _)
    desk.session.send_event(event)
    desk.press("")

    now = desk.spots()
    if is_joining { allowed.add_all(now) }
    expect allowed.has_all(now) and now.has_all(first)
    expect without_joins(now) == without_joins(first)
  }
}

test "t goes back to indented style" {
  expect open("cats, 1").press("vtt").contains("indented style")
}

test "an edit that changes nothing isn't a step to undo" {
  var desk = open("autos. See cars\ncars, 1")
  expect desk.press("c\r").contains("That changes nothing.")
  expect desk.press("u").contains("nothing to undo") and not desk.app.has_unsaved_changes
}

test "e replaces a heading's own pages, once all that's typed is pages" {
  var desk = open("bees, 3-7, 12\n  wax, 9")
  expect desk.press("e").contains("Pages of “bees”") and desk.app.typed == "3–7, 12"
  expect desk.press("{clear_line}3, 9-7\r").contains("Can't read “9-7” as a page.")
  expect desk.press("{clear_line}12 14\r").contains("Can't read “12 14” as a page.")
  expect desk.press("{clear_line}p. 3, 4, XII\r").contains("Can't read “p. 3” or “XII” as a page.")
  desk.press(escape)
  expect desk.has_nothing_to_undo()

  desk.press("e{clear_line}123-25, xi, 3-4, 5, 6-7, 7-8, 12n3\r")
  expect finished(desk.app) == ["bees, xi, 3–4, 5, 6–8, 12n3, 123–125", "  wax, 9"]
  desk.press("u")
  expect finished(desk.app) == ["bees, 3–7, 12", "  wax, 9"]
}

test "e says so if the pages would be the same, and that isn't a step to undo" {
  (text, keys) = each(("bees, 3-7, 12", ""), ("bees, 3-7", ", 5,"), ("bees", " "))
  var desk = open(text)
  expect desk.press("e{keys}\r").contains("That changes nothing.") and desk.has_nothing_to_undo()
}

test "after e the heading lists what was typed, and the others what they did" (
  mentions: List<Mention>,
  row: u8,
) {
  var desk = open(busy_index)
  desk.press(down.repeat(row % desk.app.draft.entries.size))
  typed = mentions.first_items(8).map(mention => mention.locator())
  var expected = desk.app.draft.entries.map(entry => (entry.heading, entry.pages))
  expected[desk.app.selected].1 = Pages.of(typed)

  separator = each(", ", ",", " ,\u{a0}")
  desk.press("e{clear_line}{typed.map(locator => locator.label()).join(separator)}\r")
  expect desk.app.draft.entries.map(entry => (entry.heading, entry.pages)) == expected
  expect_same_when_reopened(desk.index())
}

test "R inserts pages, after listing the names that it won't renumber" {
  var desk = open("ants, xlv, 38-45, 50n3\nbees, 12, 39-41n\ndogs 44, 39, 40")
  screen = desk.press("Rinsert 2 before 40\r")
  expect screen.contains(" 4 references would change") and screen.contains("No heading loses")
  expect screen.contains("won't be renumbered") and screen.contains("“dogs 44”")
  desk.press("y")
  expect finished(desk.app)
    == ["ants, xlv, 38–39, 42–47, 52n3", "bees, 12, 39n, 42–43n", "dogs 44, 39, 42"]
}

test "R says which pages a cut would lose, and only y goes ahead" {
  var desk = open("ants, 38-45\nbees, 39, 41, 44\ncats, 35-39, 44-47\ndogs, 42-50, 43n")
  screen = desk.press("Rcut 40-43\r\r")
  expect screen.contains(" 6 references would change") and screen.count(" loses ") == 3
  for loss in ["“ants” loses 40–43  ", "“bees” loses 41  ", "“dogs” loses 42–43, 43n  "] {
    expect screen.contains(loss)
  }

  desk.press(each("n", escape))
  expect desk.has_nothing_to_undo()
  desk.press("Rcut 40-43\ry")
  expect finished(desk.app) == ["ants, 38–41", "bees, 39, 40", "cats, 35–39, 40–43", "dogs, 40–46"]
}

test "moving a block back doesn't join the pieces that the move made" {
  var desk = open("ants, 38-65\nbees, 39, 60\ncats, 30-120\ndogs, 59, 99t, 100")
  desk.press("Rmove 40-59 before 100\ry")
  expect finished(desk.app)
    == ["ants, 38–45, 80–99", "bees, 39, 40", "cats, 30–120", "dogs, 79t, 99, 100"]
  desk.press("Rmove 80-99 before 40\ry")
  expect finished(desk.app)
    == ["ants, 38–39, 40–59, 60–65", "bees, 39, 60", "cats, 30–120", "dogs, 59, 99t, 100"]
}

const front_matter = "preface, ix-xii, 9-12\nthanks, cccxcix"

test "R says why it refuses a change, and the line stays open" {
  (typed, reason) = each(
    ("insert 1 before i", "too large to be read back"),
    ("insert {Int.max_value()} before 12", "too large to be read back"),
    ("insert 0 before 4", "inserts no pages"),
    ("cut 9-7", "can't be read"),
    ("cut 12n", "without marks"),
    ("move 3-9 before 5", "one of its own pages"),
    ("move ix-x before 5", "can't mix roman"),
    ("shift 4", "can't be read"),
  )
  var desk = open(front_matter)
  expect desk.press("R{typed}\r").contains(reason) and desk.app.typed == typed
  desk.press("{clear_line}cut x\ry")
  expect finished(desk.app) == ["preface, ix–xi, 9–12", "thanks, cccxcviii"]
}

test "R asks nothing about a change that alters nothing, and that isn't a step to undo" {
  var desk = open(each(front_matter, ""))
  expect desk.press("R{each("cut 500", "move 3-9 before 10")}\r").contains("That changes nothing.")
  expect desk.app.dialog is none and desk.has_nothing_to_undo()
}

fn typed_change(change: Repagination) -> Text {
  series = Series { numbering: change.numbering }
  match change.shift {
    :insert(count, before) => "insert {count} before {span(series, before, before)}"
    :cut(first, last) => "cut {span(series, first, last)}"
    :move(first, last, before) =>
      "move {span(series, first, last)} before {span(series, before, before)}"
  }
}

fn span(series: Series, first: Int, last: Int) -> Text { Locator { series, first, last }.label() }

test "R asks just if a heading's pages would change, and then renumbers them all" (
  steps: List<Step>,
  proofs: Proofs,
) {
  change = proofs.change() else return
  var desk = desk_with(reopened(index_after(steps.first_items(12))))
  before = desk.index().headings
  expected = Map.of_pairs(before.map((heading, pages) => (heading, change.applied_to(pages))))

  screen = desk.press("R{typed_change(change)}\r")
  expect screen.contains("would change or go") == (expected != before)
  expect desk.index().headings == before
  desk.press("y")
  expect desk.index().headings == expected
  expect_same_when_reopened(desk.index())
}

const page_down = "\x1b[6~"

// All that's shown as `key` is pressed, until the screen stays the same.
fn Desk.scrolled_through(edit self, key: Str) -> Text {
  var screens: List<Text> = [@press("")]
  loop {
    screen = @press(key)
    if screens.last() == screen { return screens.join("\n") }
    screens.push(screen)
  }
}

test "all of R's question can be read before it's answered, however long it is" {
  var desk = open(List.filled_by(200, at => "topic {at}, 5").join("\n"))
  desk.press("Rcut 5\r")
  seen = desk.scrolled_through(each(down, page_down))
  for at in 0..200 {
    expect seen.contains("“topic {at}” loses 5") and seen.contains("│ “topic {at}”  ")
  }

  expect desk.press("y").contains("Repaginated.") and desk.spots().is_empty()
}

test "a line of R's question can be read even if it's taller than the screen" {
  words = List.filled_by(60, at => "w{at}w")
  pages = List.filled_by(100, at => "{at + 1}n")
  var desk = open("{words.join(" ")}, {pages.join(", ")}")
  desk.session.resize((40, 10))
  desk.press("Rcut 1-100\r")
  seen = desk.scrolled_through(each(down, page_down))
  expect words.all(word => seen.contains(word)) and pages.all(page => seen.contains(" {page}"))
}

test "pages change only at Enter in e, at y in R's question, or by undo and redo" (
  choices: List<u8>,
) {
  keys: List<Text> = [
    "e",
    "R",
    "Rcut 2-4\r",
    "Rcut 5\r",
    "Rmove 1-3 before 7\r",
    "e{clear_line}",
    ", 8",
    "\r",
    "\r",
    "y",
    "y",
    "n",
    "m",
    "M",
    "p",
    "x",
    "c",
    "u",
    "U",
    down,
    escape,
    escape,
  ]
  var desk = open(busy_index)
  before = desk.text()
  for choice in choices.first_items(30) {
    key = keys[choice % keys.size]
    is_allowed = match desk.app.dialog {
      some(:pages) => key.ends_with("\r")
      some(:confirm_repagination(_, _)) => key == "y"
      some(_) => false
      none => key is "u" | "U"
    }

    pages = without_joins(desk.spots())
    desk.press(key)
    expect is_allowed or without_joins(desk.spots()) == pages
    expect_same_when_reopened(desk.index())
  }

  for _ in choices.first_items(30) { desk.app.undo() }
  expect desk.text() == before
}

test "the view has short ranges, and the outline, its details, dialogs and messages don't" {
  var desk = open("comb, 128-131, 135, 136", :short)
  expect desk.press("").contains("Could be joined (j)  135–136")
  expect desk.press("j").contains("135–136  in place of  135, 136")
  screen = desk.press("\r")
  expect screen.contains("Joined as 135–136.") and screen.contains("comb  128–131, 135–136")
  expect screen.contains("Pages  128–131, 135–136")
  expect desk.press("e").contains("128–131, 135–136") and desk.app.typed == "128–131, 135–136"
  desk.press(escape)
  expect desk.press("v").contains("comb, 128–31, 135–36")
}

test "whatever keys are pressed, short ranges change nothing but the view and its count of lines" (
  picks: List<u8>,
) {
  text = "comb, 128-131, 135, 136, 198-203\n  wax, 140-142n\nhoney, 101-104. See comb; 117-138"
  keys: List<Text> = [
    down,
    escape,
    "\r",
    " ",
    "y",
    "n",
    "m",
    "p",
    "d",
    "j",
    "e",
    "x",
    "f",
    "=",
    "u",
    "U",
    "Rcut 129-130\r",
  ]

  // The count of lines is in the first row.
  var full = open(text, :full), short = open(text, :short)
  for pick in picks.first_items(20) {
    key = keys[pick % keys.size]
    expect short.press(key).cut('\n').1 == full.press(key).cut('\n').1
    expect short.app.draft.entries == full.app.draft.entries
    expect short.app.draft.flags == full.app.draft.flags
    expect short.app.has_unsaved_changes == full.app.has_unsaved_changes
  }
}

test "R counts references that only trade places, if another heading's pages change" {
  var desk = open("ants, 3\nbees, 3, 4")
  screen = desk.press("Rmove 3 before 5\r")
  expect screen.contains(" 3 references would change or go.")
  expect screen.contains("No heading loses a page.")
  desk.press("y")
  expect finished(desk.app) == ["ants, 4", "bees, 3, 4"]
}
