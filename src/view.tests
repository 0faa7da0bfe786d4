// What the screen shows, and undoing. The keys for each kind of edit are in the view_ files.
import ./desk { down, escape, open }
import ./heading { Heading }
import ./picking

// The outline

test "the outline shows pages, cross-references and flags" {
  screen = open("dogs, 5\n food, 7-9\ncats, 3. See also dogs").press(down)
  expect screen.contains("3 headings · 1 flag") and screen.contains("cats  3  see also dogs")
  expect screen.contains("  food  7–9") and screen.contains("! lone")
  expect screen.contains("Reached from  cats")
}

test "f goes round the flags, and the advice is shown" {
  var desk = open("a, 1\nb\nc, 2\nd. See nothing")
  expect desk.press("f").contains("Nothing is listed here") and desk.selection() == "b"
  expect desk.press("f").contains("“See nothing” leads nowhere") and desk.selection() == "d"
  desk.press("f")
  expect desk.selection() == "b"
}

test "the closest match is offered first, and never the heading itself" {
  var desk = open("art, 1\n Cart, 2\nboxcarts, 3\nCart, 4\ncart, 5")
  desk.press("/cart\r")
  expect desk.selection() == "cart"
  offered = picking.candidates(desk.app.draft.value, Heading.main("art"), :merge(false), "art")
  expect offered.map(heading => heading.label()) == ["boxcarts", "Cart", "cart"]
  desk.press("mzebras\r")
  expect desk.selection() == "cart" and desk.app.dialog is not none
}

test "a notice lasts until the next key" {
  var desk = open(each("", "a, 1"))
  expect desk.press("f").contains("Nothing is flagged.")
  expect not desk.press(down).contains("Nothing is flagged.")
}

test "? lists the keys, and they all fit on a small screen" {
  var desk = open(each("", "cats, 1"))
  expect desk.press("").contains("q quit")
  screen = desk.press("?")
  expect screen.contains("Nest it under") and screen.contains("Quit")
  expect screen.contains("e     Edit its pages") and screen.contains("R     Repaginate")
  expect screen.contains("W writes over any file")
}

// Undoing

test "changes are undone and redone, until there's a new one" {
  var desk = open("a, 1\n b, 2\n  c, 3")
  before = desk.text()
  desk.press("{down}{down}pp")
  after = desk.text()
  expect desk.press("uuu").contains("nothing to undo") and desk.text() == before
  expect desk.selection() == "a: b: c"
  expect desk.press("UUU").contains("nothing to redo") and desk.text() == after
  expect desk.press("upU").contains("nothing to redo")
}

test "an edit that changes nothing isn't a step to undo" {
  var desk = open("autos. See cars\ncars, 1")
  expect desk.press("c\r").contains("That changes nothing.")
  expect desk.press("u").contains("nothing to undo") and not desk.app.has_unsaved_changes
}

// The view of the finished index

test "the count of lines follows each edit, the style and the width" {
  var desk = open("cats, 1\ndogs, 2")
  expect desk.press("").contains("3 lines of 40 characters, indented style")
  expect desk.press("n\r").contains("2 lines of 40")
  screen = desk.press("vt+")
  expect screen.contains("1 line of 41 characters, paragraph style")
    and screen.contains("dogs, 2: cats, 1")
  expect desk.press("-".repeat(50)).contains("4 lines of 1 char")
  expect desk.press("{escape}u").contains("cats  1")
}

test "t goes back to indented style" {
  expect open("cats, 1").press("vtt").contains("indented style")
}

test "the view lists W, and its keys all fit" {
  screen = open("cats, 1").press("v")
  expect screen.contains("W overwrites") and screen.contains("q quit")
}

test "the view has short ranges, and the outline, its details, dialogs and messages don't" {
  var desk = open("comb, 128-131, 135, 136", :short)
  expect desk.press("").contains("Could be joined (j)  135–136")
  expect desk.press("j").contains("135–136  in place of  135, 136")
  screen = desk.press("\r")
  expect screen.contains("Joined as 135–136.") and screen.contains("comb  128–131, 135–136")
  expect screen.contains("Pages  128–131, 135–136")
  expect desk.press("e").contains("128–131, 135–136") and desk.app.typed == "128–131, 135–136"
  desk.press(escape)
  expect desk.press("v").contains("comb, 128–31, 135–36")
}
