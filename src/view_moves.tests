// The keys that move headings and their pages: n, p, r, m, d and j.
import ./desk { clear_line, down, escape, open }
import ./helpers { finished, flagged }

// Nesting, promoting and renaming

test "n nests a heading under the one that's picked, and N leaves a See behind" {
  var desk = open("cats, 1\ndogs, 2\npets, 3")
  desk.press("npet\r/dog\rNpet\r")
  expect desk.text() == "dogs\n  see pets: dogs\npets, 3\n  cats, 1\n  dogs, 2\n"
}

test "a heading can be nested under a new one" {
  var desk = open("cats, 1\npetshops, 2")
  expect desk.press("npets").contains("pets (a new heading)")
  desk.press("{down}\r")
  expect desk.text() == "pets\n  cats, 1\npetshops, 2\n"
}

test "p promotes a subheading one level, and says what was repaired" {
  var desk = open("fish\n river\n  pike, 4\nnets. See fish: river")
  expect desk.press("{down}{down}p").contains("Moved to “fish: pike”. 2 cross-references repaired.")
  expect desk.text() == "fish\n  pike, 4\n  river\n    see fish: pike\nnets\n  see fish: pike\n"
  expect desk.selection() == "fish: pike"
}

test "a promoted heading merges with one of its name" {
  var desk = open("fish, 1\n pike, 4-6\npike, 5-8, 9")
  expect desk.press("{down}p").contains("Merged into “pike”.")
  expect desk.text() == "fish, 1\npike, 4–8, 9\n"
  expect desk.press("p").contains("already a main heading")
}

test "r renames, and a blank name or Escape changes nothing" {
  var desk = open("cats, 1\n food, 2")
  desk.press("r{clear_line} \r{escape}")
  expect desk.selection() == "cats" and desk.app.dialog is none
  desk.press("r{clear_line} big  cats \r")
  expect desk.text() == "big cats, 1\n  food, 2\n"
}

test "a name that's typed with a number after its ! is still a name when it's reopened" {
  var desk = open("Holy See, 4\nYork, See of, 7")
  desk.press("r{clear_line}“Help!” 14\r")
  desk = desk.reopened()
  expect desk.app.draft.entries[0].pages.label() == "4"
  expect finished(desk.app) == ["“Help!” 14, 4", "York, See of, 7"]
}

// Merging

test "m merges without joining neighbors, and M leaves a See behind" {
  var desk = open("autos, 1-3, 7\ncars, 2-5, 6\nmotors, 9\nroads, 20. See also autos")
  desk.press("mcars\r/motors\rMcars\r")
  expect desk.text() == "cars, 1–5, 6, 7, 9\nmotors\n  see cars\nroads, 20\n  see also cars\n"
}

test "a merge whose See is refused isn't made at all" {
  var desk = open("cars, 1\n tax, 2")
  expect desk.press("{down}M\r").contains("can't be linked")
  expect desk.text() == "cars, 1\n  tax, 2\n"
}

test "m first offers the merge that would clear a flag" {
  var desk = open("ants, 1\nhive, 2\nhives, 3\n skeps, 4")
  desk.press("fm\rfm\r")
  expect desk.text() == "ants, 1\nhives, 2, 3, 4\n"
}

test "a heading that's emptied into one above it is flagged, and doesn't redirect" {
  var desk = open("a\n b\n  c, 1\n d, 2\nz. See a: b")
  desk.press("{down}{down}ma\ry")  // It asks, since c is a roman page.
  expect desk.text() == "a, 1\n  b\n  d, 2\nz\n  see a\n" and flagged(desk.app) == ["a: b empty"]
}

test "merging a quoted title keeps its first page" {
  var desk = open("“Ode to Joy,” 14, 16\nNinth Symphony, 20")
  desk.press("/ode\rmninth\r")
  expect finished(desk.app) == ["Ninth Symphony, 14, 16, 20"]
}

test "merging a quoted title that ends in a ? keeps its first page" {
  var desk = open("“Who Goes with Fergus?” 14, 16\n“Who Goes with Fergus?”, 3\nYeats, 20")
  expect desk.app.draft.entries.size == 2
  desk.press("myeats\r")
  expect finished(desk.app) == ["Yeats, 3, 14, 16, 20"]
}

test "merging a quoted subheading keeps its first range" {
  var desk = open("Poe, 5\n  on \"unity of effect,\" 7-9, 12")
  desk.press("{down}m\r")
  expect finished(desk.app) == ["Poe, 5, 7–9, 12"]
}

test "a merge keeps a page that has something invisible before it" {
  var desk = open("cats, 1\ndogs, {each("\u{200b}", "\u{200e}", "\u{feff}", "\x01")}4, 7")
  desk.press("{down}m\r")
  expect finished(desk.app) == ["cats, 1, 4, 7"]
}

// Dividing and joining

test "d moves the ticked pages into a subheading" {
  var desk = open("wars, 1, 3, 5-6, 8, 10, 12, 14")
  expect desk.press("d\r {down}  {down} ").contains("[x] 5–6")
  expect not desk.press("\rcauses\r").contains("! long")
  expect desk.text() == "wars, 3, 8, 10, 12, 14\n  causes, 1, 5–6\n"
  expect open("wars").press("d").contains("no pages of its own")
}

test "j joins only the run that the editor allows" {
  var desk = open("wars, 1, 2, 5, 6-7")
  expect desk.press("j").contains("5–7  in place of  5, 6–7")
  desk.press(escape)
  expect desk.text() == "wars, 1, 2, 5, 6–7\n"
  desk.press("j{down}\r")
  expect desk.text() == "wars, 1, 2, 5–7\n"
  expect desk.press("j\rj").contains("None of its pages are neighbors")
}
