// The keys that correct pages: e and R. The queries that they make are tested in view_links.tests.
import ./desk { Desk, busy_index, clear_line, desk_with, down, escape, open }
import ./helpers {
  Mention, Proofs, Step, expect_same_when_reopened, finished, index_after, reopened,
}
import ./locator { Locator, Series }
import ./pages { Pages }
import ./repagination { Repagination }

const page_down = "\x1b[6~"

const front_matter = "preface, ix-xii, 9-12\nthanks, cccxcix"

fn typed_change(change: Repagination) -> Text {
  series = Series { numbering: change.numbering }
  match change.shift {
    :insert(count, before) => "insert {count} before {span(series, before, before)}"
    :cut(first, last) => "cut {span(series, first, last)}"
    :move(first, last, before) =>
      "move {span(series, first, last)} before {span(series, before, before)}"
  }
}

fn span(series: Series, first: Int, last: Int) -> Text { Locator { series, first, last }.label() }

// All that's shown as `key` is pressed, until the screen stays the same.
fn Desk.scrolled_through(edit self, key: Str) -> Text {
  var screens: List<Text> = [@press("")]
  loop {
    screen = @press(key)
    if screens.last() == screen { return screens.join("\n") }
    screens.push(screen)
  }
}

// Editing one heading's pages

test "e replaces a heading's own pages, once all that's typed is pages" {
  var desk = open("bees, 3-7, 12\n  wax, 9")
  expect desk.press("e").contains("Pages of “bees”") and desk.app.typed == "3–7, 12"
  expect desk.press("{clear_line}3, 9-7\r").contains("Can't read “9-7” as a page.")
  expect desk.press("{clear_line}12 14\r").contains("Can't read “12 14” as a page.")
  expect desk.press("{clear_line}p. 3, 4, XII\r").contains("Can't read “p. 3” or “XII” as a page.")
  desk.press(escape)
  expect desk.has_nothing_to_undo()

  desk.press("e{clear_line}123-25, xi, 3-4, 5, 6-7, 7-8, 12n3\r")
  expect finished(desk.app) == ["bees, xi, 3–4, 5, 6–8, 12n3, 123–125", "  wax, 9"]
  desk.press("u")
  expect finished(desk.app) == ["bees, 3–7, 12", "  wax, 9"]
}

test "e says so if the pages would be the same, and that isn't a step to undo" {
  (text, keys) = each(("bees, 3-7, 12", ""), ("bees, 3-7", ", 5,"), ("bees", " "))
  var desk = open(text)
  expect desk.press("e{keys}\r").contains("That changes nothing.") and desk.has_nothing_to_undo()
}

test "after e the heading lists what was typed, and the others what they did" (
  mentions: List<Mention>,
  row: u8,
) {
  var desk = open(busy_index)
  desk.press(down.repeat(row % desk.app.draft.entries.size))
  typed = mentions.first_items(8).map(mention => mention.locator())
  var expected = desk.app.draft.entries.map(entry => (entry.heading, entry.pages))
  expected[desk.app.selected].1 = Pages.of(typed)

  separator = each(", ", ",", " ,\u{a0}")
  desk.press("e{clear_line}{typed.map(locator => locator.label()).join(separator)}\r")
  expect desk.app.draft.entries.map(entry => (entry.heading, entry.pages)) == expected
  expect_same_when_reopened(desk.index())
}

// Repaginating

test "R inserts pages, after listing the names that it won't renumber" {
  var desk = open("ants, xlv, 38-45, 50n3\nbees, 12, 39-41n\ndogs 44, 39, 40")
  screen = desk.press("Rinsert 2 before 40\r")
  expect screen.contains(" 4 references would change") and screen.contains("No heading loses")
  expect screen.contains("won't be renumbered") and screen.contains("“dogs 44”")
  desk.press("y")
  expect finished(desk.app)
    == ["ants, xlv, 38–39, 42–47, 52n3", "bees, 12, 39n, 42–43n", "dogs 44, 39, 42"]
}

test "R says which pages a cut would lose, and only y goes ahead" {
  var desk = open("ants, 38-45\nbees, 39, 41, 44\ncats, 35-39, 44-47\ndogs, 42-50, 43n")
  screen = desk.press("Rcut 40-43\r\r")
  expect screen.contains(" 6 references would change") and screen.count(" loses ") == 3
  for loss in ["“ants” loses 40–43  ", "“bees” loses 41  ", "“dogs” loses 42–43, 43n  "] {
    expect screen.contains(loss)
  }

  desk.press(each("n", escape))
  expect desk.has_nothing_to_undo()
  desk.press("Rcut 40-43\ry")
  expect finished(desk.app) == ["ants, 38–41", "bees, 39, 40", "cats, 35–39, 40–43", "dogs, 40–46"]
}

test "moving a block back doesn't join the pieces that the move made" {
  var desk = open("ants, 38-65\nbees, 39, 60\ncats, 30-120\ndogs, 59, 99t, 100")
  desk.press("Rmove 40-59 before 100\ry")
  expect finished(desk.app)
    == ["ants, 38–45, 80–99", "bees, 39, 40", "cats, 30–120", "dogs, 79t, 99, 100"]
  desk.press("Rmove 80-99 before 40\ry")
  expect finished(desk.app)
    == ["ants, 38–39, 40–59, 60–65", "bees, 39, 60", "cats, 30–120", "dogs, 59, 99t, 100"]
}

test "R says why it refuses a change, and the line stays open" {
  (typed, reason) = each(
    ("insert 1 before i", "too large to be read back"),
    ("insert {Int.max_value()} before 12", "too large to be read back"),
    ("insert 0 before 4", "inserts no pages"),
    ("cut 9-7", "can't be read"),
    ("cut 12n", "without marks"),
    ("move 3-9 before 5", "one of its own pages"),
    ("move ix-x before 5", "can't mix roman"),
    ("shift 4", "can't be read"),
  )
  var desk = open(front_matter)
  expect desk.press("R{typed}\r").contains(reason) and desk.app.typed == typed
  desk.press("{clear_line}cut x\ry")
  expect finished(desk.app) == ["preface, ix–xi, 9–12", "thanks, cccxcviii"]
}

// R's question

test "R asks nothing about a change that alters nothing, and that isn't a step to undo" {
  var desk = open(each(front_matter, ""))
  expect desk.press("R{each("cut 500", "move 3-9 before 10")}\r").contains("That changes nothing.")
  expect desk.app.dialog is none and desk.has_nothing_to_undo()
}

test "R counts references that only trade places, if another heading's pages change" {
  var desk = open("ants, 3\nbees, 3, 4")
  screen = desk.press("Rmove 3 before 5\r")
  expect screen.contains(" 3 references would change or go.")
  expect screen.contains("No heading loses a page.")
  desk.press("y")
  expect finished(desk.app) == ["ants, 4", "bees, 3, 4"]
}

test "R asks just if a heading's pages would change, and then renumbers them all" (
  steps: List<Step>,
  proofs: Proofs,
) {
  change = proofs.change() else return
  var desk = desk_with(reopened(index_after(steps.first_items(12))))
  before = desk.index().headings
  expected = Map.of_pairs(before.map((heading, pages) => (heading, change.applied_to(pages))))

  screen = desk.press("R{typed_change(change)}\r")
  expect screen.contains("would change or go") == (expected != before)
  expect desk.index().headings == before
  desk.press("y")
  expect desk.index().headings == expected
  expect_same_when_reopened(desk.index())
}

test "all of R's question can be read before it's answered, however long it is" {
  var desk = open(List.filled_by(200, at => "topic {at}, 5").join("\n"))
  desk.press("Rcut 5\r")
  seen = desk.scrolled_through(each(down, page_down))
  for at in 0..200 {
    expect seen.contains("“topic {at}” loses 5") and seen.contains("│ “topic {at}”  ")
  }

  expect desk.press("y").contains("Repaginated.") and desk.spots().is_empty()
}

test "a line of R's question can be read even if it's taller than the screen" {
  words = List.filled_by(60, at => "w{at}w")
  pages = List.filled_by(100, at => "{at + 1}n")
  var desk = open("{words.join(" ")}, {pages.join(", ")}")
  desk.session.resize((40, 10))
  desk.press("Rcut 1-100\r")
  seen = desk.scrolled_through(each(down, page_down))
  expect words.all(word => seen.contains(word)) and pages.all(page => seen.contains(" {page}"))
}
