// Reading whole files. The finer rules are tested beside the modules that have them.
import ./heading { Heading }
import ./helpers { at, expect_same_when_reopened, finished, locators, one_of, opened }
import ./index { Pointer }
import ./outline { Entry, entries_of }
import ./pages { Pages }
import ./typed_text { TypedPage }
import ./typeset { Layout, lines_of }

// Each name as it's typed, and as it's meant. Most have something that looks like a page or a See.
const plain_names: List<(Text, Text)> = [
  ("dogs", "dogs"),
  ("Apollo 13", "Apollo 13"),
  ("1984", "1984"),
  ("xi", "xi"),
  ("Louis XIV", "Louis XIV"),
  ("Henry, VIII", "Henry, VIII"),
  ("Churchill, John, 1st Duke", "Churchill, John, 1st Duke"),
  ("Smith,  John", "Smith, John"),
  ("Lewis, C. S.", "Lewis, C. S."),
  ("Chaucer, c. 1400", "Chaucer, c. 1400"),
  ("war (1914–18)", "war (1914–18)"),
  ("rights, civil", "rights, civil"),
  ("tests, x-ray", "tests, x-ray"),
  ("Holy See", "Holy See"),
  ("Rome, See of Peter", "Rome, See of Peter"),
  ("O'Neill's boys'", "O'Neill's boys'"),
  ("cafe\u{301} 東京", "café 東京"),
  (`elections\, 1984`, "elections, 1984"),
]

const closings: List<Text> = ["", ".", ";", " \t"]

const see_alsos: List<Text> = [
  ". See also z", " (see also z)", " (See also z).", " see also z", "; see also z", ", see also z.",
]

data TypedLine { depth: u8, name: u8, pages: List<TypedPage>, closing: u8, see_also: u8? }

const rough_pieces: List<Text> = [
  "\n",
  "\n  ",
  "a",
  "b",
  "a: b",
  ", 1",
  ", 2-3",
  ", ix-x",
  ", 2n.3",
  ". See ",
  "see also ",
  "; ",
  ",",
  `\`,
  "“a,”",
  "“a.”",
  "“a”",
  " 4",
  "\u{37e}",
  "! See",
  "?",
  ":",
  "\t",
  "also",
  "“a?”",
]

const invisibles: List<Text> = [
  "\u{200b}",
  "\u{200c}",
  "\u{200d}",
  "\u{200e}",
  "\u{202c}",
  "\u{2060}",
  "\u{fe0f}",
  "\u{feff}",
]

fn outcome(pieces: [Text], at: u8, inserted: Str) -> List<Entry>? {
  chars = pieces.join("").char_list().map(char => "{char}")
  cut = at % (chars.size + 1)
  text = "z, 1\n{chars[..cut].join("")}{inserted}{chars[cut..].join("")}"
  index = read(text) catch Unreadable(_) { return none }
  entries_of(index)
}

test "plain headings have just the pages that were typed after them, however that's done" (
  lines: List<TypedLine>,
  uses_tabs: Bool,
  uses_crlf: Bool,
) {
  var text = "z, 500", path = List<Text>(), pointers = Set<Pointer>()
  var expected = Map.of_pairs([(at("z"), locators("500"))])
  for line in lines {
    (typed, name) = plain_names[line.name % plain_names.size]
    path.truncate(line.depth % 3)
    margin = (if uses_tabs { "\t" } else { "  " }).repeat(path.size)
    path.push(name)
    heading = Heading { names: path }
    expected.get_or_insert(heading, []).extend(line.pages.map(page => page.mention.locator()))

    text.add("{if uses_crlf { "\r\n" } else { "\n" }}{margin}{typed}")
    for page in line.pages { text.add(page.text()) }
    if line.see_also is some(style) {
      // A period isn't doubled.
      ending = one_of(see_alsos, style)
      text.add(if text.ends_with(".") { ending.trim_prefix(".") } else { ending })
      pointers.add(Pointer { from: heading, to: at("z") })
    } else if not line.pages.is_empty() {
      text.add(one_of(closings, line.closing))
    }
  }

  index = read(text)
  expect index.headings
    == Map.of_pairs(expected.map((heading, pages) => (heading, Pages.of(pages))))
  expect Set.of(index.pointers) == pointers and index.queries.is_empty()
}

test "dates after a comma are read as pages, unless the comma has a backslash" {
  expect finished(opened("World War II, 1939-45, 12")) == ["World War II, 12, 1939–1945"]
  expect finished(opened(`World War II\, 1939-45, 12`)) == ["World War II, 1939-45, 12"]
}

test "a backslash keeps a see in the name, with the pages after it" {
  expect finished(opened(`Canterbury\, see of, 14, 20`)) == ["Canterbury, see of, 14, 20"]
}

test "a cross-reference is read whatever ends the name, and however See is written" {
  (typed, name) = each(
    ("revues. ", "revues"),
    ("revues\t", "revues"),
    ("revues  ", "revues"),
    ("revues, 4 \t ", "revues"),
    ("revues,   ", "revues"),
    ("Oklahoma! ", "Oklahoma!"),
    ("Oklahoma!", "Oklahoma!"),
    ("Why, Oh Why?  ", "Why, Oh Why?"),
    ("What?! ", "What?!"),
  )
  opening = "{each("See", "see", "See also", "SEE ALSO")}{each(" ", ": ", ":", ":\t")}"
  (above, heading) = each(("", Heading.main(name)), ("Poe\n  ", at("Poe").child(name)))
  index = read("y, 1\nz, 2\n{above}{typed}{opening}y; {opening}z")
  expect index.pointers == ["y", "z"].map(to => Pointer { from: heading, to: at(to) })
  expect index.headings.size == heading.depth() + 3 and index.queries.is_empty()
}

test "a cross-reference that the program has printed is read as one" {
  name = "{each(plain_names).1.replace(", 1984", "")}{each("", "?", "!", "?!")}"
  var index = Index.new()
  index.add(at("z"), locators("1"))
  index.add(at(name), locators(each("", "4")))
  index.refer(at(name), at("z"))
  printed = lines_of(entries_of(index), Layout { style: :indented, width: 70 })
  expect read(printed.join("\n")).pointers == index.pointers
}

test "text that looks the same is read the same" (picks: List<u8>, at: u8, invisible: u8) {
  pieces = picks.first_items(8).map(pick => rough_pieces[pick % rough_pieces.size])
  expect outcome(pieces, at, one_of(invisibles, invisible)) == outcome(pieces, at, "")
}

test "every line that can't be read is reported" {
  _ = read("dogs, 9-7\n\n, 4\ncats, 1\n  same as lions") catch e {
    expect e.mistakes.map(mistake => "{mistake.line_number} {mistake.message}")
      == [`1 can't read "9-7" as a page`, "3 there's no heading", `5 no other heading is "lions"`]
    return
  }

  expect false
}

test "any text is refused, or is read and can be saved and reopened" (picks: List<u8>) {
  text = picks.map(pick => rough_pieces[pick % rough_pieces.size]).join("")
  index = read(text) catch Unreadable(_) { return }
  expect_same_when_reopened(index)
}
