// What m and M ask before they do away with a name that seems to end in a page.
import ./desk { Desk, clear_line, down, escape, open }
import ./helpers { Mention, finished }

const question = "isn't counted as a page"

const surroundings: List<(Text, Text)> = [
  ("", ""),
  ("*", "*"),
  ("_", "_"),
  ("(", ")"),
  ("[", "]."),
  ("“", "”"),
  ("<", ">"),
]

type Ending = page(Mention) | with_digit(u8) | word(u8)

fn Ending.text(self) -> Text {
  with_digits: List<Text> = ["p.4", "9-7", "xiin3", "B12", "0", "４"]
  words: List<Text> = ["XII", "xiin", "mix", "civic", "x-ray", "n", "&"]
  match self {
    :page(mention) => mention.locator().label()
    :with_digit(pick) => with_digits[pick % with_digits.size]
    :word(pick) => words[pick % words.size]
  }
}

fn Desk.names(self) -> Set<Text> {
  Set.of(@app.draft.entries.map(entry => Text(entry.heading.name())))
}

test "a merge asks before it does away with a page in a name, and only y goes ahead" {
  var desk = open("dogs 4, 7\nhounds, 9")
  expect desk.press("mhounds\r").contains("“4” {question}")
  expect not desk.press(each("n", escape)).contains(question) and desk.app.dialog is none
  expect desk.press("u").contains("nothing to undo") and not desk.app.has_unsaved_changes
  expect finished(desk.app) == ["dogs 4, 7", "hounds, 9"]

  expect desk.press("mhounds\r\r").contains(question)
  expect desk.press("y").contains("Merged into “hounds”.")
    and finished(desk.app) == ["hounds, 7, 9"]
  desk.press("u")
  expect finished(desk.app) == ["dogs 4, 7", "hounds, 9"]
}

test "M still leaves a See behind after a yes" {
  var desk = open("dogs 4, 7\nhounds, 9")
  expect desk.press("Mhounds\r").contains(question)
  desk.press("y")
  expect finished(desk.app) == ["dogs 4. See hounds", "hounds, 7, 9"]
}

test "m and M quote the last word of a name if that seems to be a page" {
  (text, keys, word) = each(
    ("dogs, p. 4, 7", "", "4"),
    ("dogs, *4*, 7", "", "*4*"),
    ("dogs xii, 7", "", "xii"),
    ("beekeeping, 3, 4\n  9, 12", down, "9"),
  )
  expect open("{text}\nzoo, 1").press("{keys}{each("m", "M")}\r").contains("“{word}” {question}")
}

test "m and M don't ask if no page ends the name, or about a subheading that keeps its name" {
  text = each(
    "10 Downing Street, 7",
    "Henry VIII, 8",
    "dogs, xiin, 7",
    "dogs, XII, 7",
    "missions\n  Apollo 13, 20",
  )
  expect open("{text}\nzoo 2, 1").press("{each("m", "M")}zoo\r").contains("Merged into “zoo 2”.")
}

test "a merge asks just when the name's last word is any kind of page, or has a digit" (
  ending: Ending,
  marks: u8,
) {
  (opening, closing) = surroundings[marks % surroundings.size]
  word = "{opening}{ending.text()}{closing}"
  var desk = open("a, 1\nzoo, 2")
  desk.press("r{clear_line}{each("", "dogs ", "4 dogs, p. ")}{word}\r")
  before = desk.text()
  screen = desk.press("{each("m", "M")}zoo\r")
  if ending is :word(_) {
    expect screen.contains("Merged into")
  } else {
    expect screen.contains("“{word}” {question}") and desk.text() == before
  }
}

test "nesting, promoting and renaming don't ask about a name that seems to end in a page" {
  keys = each("nzoo\r", "Nzoo\r", "p", "r{clear_line}Apollo\r")
  var desk = open("missions\n  Apollo 13, 20\nzoo, 1")
  expect desk.press("{down}{keys}").contains("Moved to") and desk.app.dialog is none
}

test "a rename onto another heading merges without asking, and one undo brings both back" {
  var desk = open("dogs 4, 7\nhounds, 9")
  expect not desk.press("r{clear_line}hounds\r").contains(question) and desk.app.dialog is none
  expect finished(desk.app) == ["hounds, 7, 9"]
  desk.press("u")
  expect finished(desk.app) == ["dogs 4, 7", "hounds, 9"]
}

test "a name that seems to end in a page goes only after a yes, a rename or a removal" (
  choices: List<u8>,
) {
  doubtful: List<Text> = ["a 4", "9", "b *5*", "c xii"]
  keys: List<Text> = ["m", "M", "\r", "\r", "\r", "y", "n", "N", "p", "u", "r", "x", down, escape]
  var desk = open("a 4, 7\n  9, 12\nb *5*, 1\n  c xii, 2\nd, 3\n  9, 4")
  var screen = desk.press(each("", "m", "{down}M"))
  for choice in choices.first_items(40) {
    key = keys[choice % keys.size]
    is_allowed = (key == "y" and screen.contains(question))
      or desk.app.dialog is some(:name(:rename) | :remove)
    before = desk.names()
    screen = desk.press(key)
    expect is_allowed or doubtful.all(name => desk.names().has(name) or not before.has(name))
  }
}
