// Whether a period is part of a name.
import ./helpers { at, flagged, lasting_finished, one_of, opened, resaved }
import ./index { Pointer }
import ./rough
import ./typed_text { quotation_marks }

// Each name with its period, and whether that stays before See with no other line to go by.
const stopped_names: List<(Text, Bool)> = [
  ("dogs.", false),
  ("Acme Corp.", false),
  ("vitamin C.", false),
  ("Sartre-P.", false),
  ("Bush, George HW.", false),
  ("Smith, john f.", false),
  ("metals, zinc.", false),
  ("U.S.", true),
  ("Lewis, C.", true),
  ("Kennedy, John F.", true),
  ("Sartre, J.-P.", true),
  ("Sartre, J.\u{2011}P.", true),
  ("Zola, É.", true),
  ("Zola, E\u{301}.", true),
  ("Nowak, Jan Ł.", true),
  ("Ojo, Ade E\u{323}\u{301}.", true),
  ("King, Martin Luther, Jr.", true),
  ("Holmes Sr.", true),
  ("Apple Inc.", true),
  ("Acme, Ltd.", true),
]

data Stopped { name: u8, marks: u8? }

fn Stopped.typed(self, has_period: Bool) -> Text {
  name = stopped_names[@name % stopped_names.size].0
  (opening, closing) = if @marks is some(marks) {
    quotation_marks[marks % quotation_marks.size]
  } else {
    ("", "")
  }

  "{opening}{if has_period { name[..] } else { name.trim_suffix(".") }}{closing}"
}

// How one line gives a heading.
type Giving = plainly(has_period: Bool) | before_see(u8)

const sees: List<Text> = [" See z", " See also z", "  see also: z", "\tSee z", "See z"]

fn Stopped.line(self, giving: Giving) -> Text {
  match giving {
    :plainly(has_period) => "{@typed(has_period)}, 500"
    :before_see(see) => "{@typed(true)}{one_of(sees, see)}"
  }
}

// A plain model of which name a line means, among `all` those that give it under one heading.
fn Stopped.meant(self, giving: Giving, all: [Giving]) -> Text {
  has_period = match giving {
    :plainly(has_period) => has_period
    _ if all.has(:plainly(true)) != all.has(:plainly(false)) => all.has(:plainly(true))
    _ => stopped_names[@name % stopped_names.size].1
  }

  unicode.nfc(@typed(has_period))
}

type Givings = List<(Giving, Giving)> where it.size <= 5

// The guess from a heading's own line

test "with no other line to go by, a person's name keeps its period" {
  app = opened("""
    Cuba, 3
    “Dallas, and John F.” 4
    Kennedy, John F. See Cuba
    King, Martin Luther, Jr. See Cuba
    Sartre, J.-P. See Cuba
    vitamin C. See Cuba
    Zola, É. See Cuba
    """)
  expect app.draft.entries.map(entry => entry.heading.label()) == [
    "Cuba",
    "“Dallas, and John F.”",
    "Kennedy, John F.",
    "King, Martin Luther, Jr.",
    "Sartre, J.-P.",
    "vitamin C",
    "Zola, É.",
  ]
  expect lasting_finished(app) == [
    "Cuba, 3",
    "“Dallas, and John F.”, 4",
    "Kennedy, John F. See Cuba",
    "King, Martin Luther, Jr. See Cuba",
    "Sartre, J.-P. See Cuba",
    "vitamin C. See Cuba",
    "Zola, É. See Cuba",
  ]
}

test "with no other line to go by, a period stays before a See in parentheses" {
  app = opened("Acme Corp. (see Cuba)\nCuba, 3")
  expect app.draft.entries[0].heading.label() == "Acme Corp."
}

test "the endings that keep a period before See keep it in quotation marks before a page" (
  name: u8,
  marks: u8,
) {
  stopped = Stopped { name, marks }
  expect rough.read("{stopped.typed(true)} 4").headings.keys()
    == [Heading.main(stopped.meant(:before_see(0), []))]
}

test "a comma before see gives either spelling, whatever other lines have" {
  (name, other) = each(("Acme Corp.", "Acme Corp"), ("plays, Henry V", "plays, Henry V."))
  index = rough.read("{name}, see z\n{each("", "{other}, 4")}\nz, 1")
  expect index.pointers == [Pointer { from: at(name), to: at("z") }]
}

// What its other lines decide

test "the period before See is part of the name if other lines have it there" {
  app = opened("""
    Acme Corp. See also Cuba
      mines, 9
    Acme Corp., 5
    Cuba, 3
    Kennedy, John F., 4
    Kennedy, John F. See also Cuba
    plays, Henry V. See also Cuba
    plays, Henry V, 7
    """)
  expect lasting_finished(app) == [
    "Acme Corp., 5. See also Cuba",
    "  mines, 9",
    "Cuba, 3",
    "Kennedy, John F., 4. See also Cuba",
    "plays, Henry V, 7. See also Cuba",
  ]
}

test "a name's own ellipsis isn't lost before See" {
  expect resaved("Wait... See also z\nWait..., 4\nz, 1") == "Wait..., 4\n  see also z\nz, 1\n"
}

test "a period before See goes by the heading's other lines, or else by how the name ends" (
  main: Stopped,
  sub: Stopped,
  lines: Givings,
) {
  var text = "z, 1"
  for row, (upper, lower) in lines {
    text.add("\n{main.line(upper)}\n  {sub.line(lower)}\n    line {row}, 2")
  }

  index = rough.read(text)
  uppers = lines.map(line => line.0)
  var expected = Set.of([at("z")])
  for row, (upper, lower) in lines {
    above = main.meant(upper, uppers)
    siblings = lines.filter(other => main.meant(other.0, uppers) == above)
    name = sub.meant(lower, siblings.map(other => other.1))
    expected.extend(Heading { names: [above, name, "line {row}"] }.lineage())
  }

  expect Set.of(index.headings.keys()) == expected
}

test "the period before See never splits a heading in two" (
  stopped: Stopped,
  has_period: Bool,
  styles: List<u8>,
  place: u8?,
) {
  // Some writers add a period to the name's own, or put one after its quotation marks.
  name = stopped.typed(has_period)
  starts: List<Text> = [stopped.typed(true), "{name}."]
  endings: List<Text> = sees + [" (see also z)", " (See z).", " (see z), 7", " (see z). See z"]
  var lines =
    styles.first_items(4).map(style => "{one_of(starts, style)}{one_of(endings, style / 2)}")
  if place is some(row) { lines.insert(row % (lines.size + 1), "{name}, 4") }

  index = rough.read("z, 1\n{lines.join("\n")}")
  expect index.headings.size == 1 + min(lines.size, 1)
  expect place is none or index.has(Heading.main(unicode.nfc(name)))
}

test "other lines have no say in a quoted period before a page, so the two are synonyms" {
  app = opened("“Acme Corp.” 4\n“Acme Corp.”, 5")
  expect flagged(app) == ["“Acme Corp.” synonym", "“Acme Corp” synonym"]
  expect lasting_finished(app) == ["“Acme Corp.”, 5", "“Acme Corp”, 4"]
}

test "the target of a cross-reference has no say in the period before See" {
  app = opened("Acme Corp. See also Cuba\n  mines, 9\nCuba, 3\nfirms. See Acme Corp.")
  expect lasting_finished(app)
    == ["Acme Corp. See also Cuba", "  mines, 9", "Cuba, 3", "firms. See Acme Corp"]
  expect app.draft.entries[0].heading.label() == "Acme Corp"
}

// Targets

test "a title may end in a period of its own" {
  expect resaved("“Dombey and Co.,” 1\nfirms. See “dombey and co.”")
    == "“Dombey and Co.”, 1\nfirms\n  see “Dombey and Co\\.”\n"

  (wording, meant) = each(("“Go.”", "“Go”"), (`“Go\.”`, "“Go.”"), ("“Go.”.", "“Go.”"))
  index = rough.read("“Go”, 1\n“Go.”, 2\nwent. See {wording}")
  expect index.pointers.map(pointer => pointer.to) == [at(meant)]
}
