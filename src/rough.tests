import unicode
import ./heading { Heading }
import ./helpers {
  Mention, Place, Step, at, expect_same_when_reopened, index_after, locators, one_of, reopened,
  resaved, saved,
}
import ./index { Pointer }
import ./locator { Locator, Ranges, Series }
import ./outline { Entry, entries_of }
import ./pages { Pages }
import ./typed_text { Name, TypedPage }
import ./typeset { Layout, lines_of }

test "indentation makes subheadings, and repeated headings are combined" {
  rough =
    "\u{feff}dogs, 9\r\n\tfood, 4\r\n\t\tdry, 5\r\n\r\n\tbreeds, 2\rcats, 1\ndogs, 3-9\n food, 6"
  expect resaved(rough) == "cats, 1\ndogs, 3–9\n  breeds, 2\n  food, 4, 6\n    dry, 5\n"
  expect resaved("") == ""
}

test "a page break before a heading doesn't indent it" {
  expect resaved("cats, 1\n\x0cdogs, 4\n\x0c  food, 5") == "cats, 1\ndogs, 4\n  food, 5\n"
}

test "a heading is indented only by what takes up room" {
  char = Char.of(u32(each(0..0x3001))) else panic("it's below the surrogates")
  is_wide = char == '\t' or unicode.category(char) is :space_separator
  if not (is_wide or char.is_space() or unicode.category(char) is :control) { return }

  expect resaved("cats, 1\n{char}dogs, 4") == "cats, 1\n{if is_wide { "  " } else { "" }}dogs, 4\n"
  expect resaved("cats, 1\n{char}  dogs, 4") == "cats, 1\n  dogs, 4\n"
}

test "a list of pages may run over several lines" {
  expect resaved("wars, 1,\n    2, 3,\n    4\n  1812, 7") == "wars, 1, 2, 3, 4\n  1812, 7\n"
}

test "a roman page carries a list on, whatever follows it" {
  expect resaved("wars, ii,\n    xi\t6") == "wars, ii, xi, 6\n"
  reference = each(". See also z", " (see also z)", " see also z", "; see also z")
  expect resaved("wars, ii,\n    xi{reference}\nz, 1") == "wars, ii, xi\n  see also z\nz, 1\n"
}

test "a typesetter's space before a page is a space" {
  space = each("\u{a0}", "\u{2003}", "\u{2009}", "\u{202f}", "\u{3000}")
  expect resaved("dogs,{space}4,{space}6\ncats{space}{space}xi") == "cats, xi\ndogs, 4, 6\n"
}

test "a name that ends in a quoted comma doesn't take its subheading for a page when it's saved" {
  rough = "“Wars\\,”\n  1812, 7\n"
  expect resaved(rough) == rough
}

test "a target that starts with also is saved so that it reads back" {
  expect resaved("also rans, 1\nlosers. See also also rans")
    == "also rans, 1\nlosers\n  see also also rans\n"
  expect resaved("also\n  rans, 1\nlosers. See also also: rans")
    == "also\n  rans, 1\nlosers\n  see also also: rans\n"
}

test "every line that can't be read is reported" {
  _ = read("dogs, 9-7\n\n, 4\ncats, 1\n  same as lions") catch e {
    expect e.mistakes.map(mistake => "{mistake.line_number} {mistake.message}")
      == [`1 can't read "9-7" as a page`, "3 there's no heading", `5 no other heading is "lions"`]
    return
  }

  expect false
}

test "whatever the editor has done, it reads back the same" (steps: List<Step>, ranges: Ranges) {
  index = index_after(steps)
  again = reopened(index, ranges)
  expect again.headings == index.headings and Set.of(again.queries) == Set.of(index.queries)
  expect Set.of(again.pointers) == Set.of(index.pointers)
  expect entries_of(again) == entries_of(index)
}

test "a heading keeps any pages when it's saved and reopened" (
  place: Place,
  mentions: List<Mention>,
  ranges: Ranges,
) {
  var index = Index.new()
  index.add(place.heading(), mentions.map(mention => mention.locator()))
  expect reopened(index, ranges).headings == index.headings
}

test "short ranges of any length reopen as they were, after any name" (
  name: Name,
  spans: List<(Mention, u16, u8)>,
) {
  var index = Index.new()
  heading = Heading.main(name.text())
  for (mention, start, length) in spans {
    series = Series { mark: mention.locator().series.mark }
    first = Int(start % 2000) + 1
    index.add(heading, [Locator { series, first, last: first + length }])
    index.add(heading.child(name.text()), [Locator { series, first, last: first + 1 }])
  }

  expect_same_when_reopened(index, :short)
}

test "numbers in names, cross-references and queries are saved as they are" {
  text = """
    wars (117–138), 117–138
      see also years 101–109
      see also cats, 123–125 passim
    years 101–109, 4

    """
  expect saved(read(text), :short) == text.replace(", 117–138", ", 117–38")
}

test "links read back the same, whatever names the editor has typed" (
  first: Name,
  second: Name,
  third: Name,
) {
  main = Heading.main(first.text())
  sub = Heading.main(second.text()).child(third.text())
  var index = Index.new()
  index.add(main, locators(each("", "1")))
  index.add(sub, locators("2"))
  index.refer(main, sub) catch _ {}
  index.refer(sub, main) catch _ {}
  index.refer(Heading.main(third.text()), sub.ancestor(0)) catch _ {}
  index.mark_synonyms(main, sub) catch _ {}
  expect_same_when_reopened(index)
}

const rough_pieces: List<Text> = [
  "\n",
  "\n  ",
  "a",
  "b",
  "a: b",
  ", 1",
  ", 2-3",
  ", ix-x",
  ", 2n.3",
  ". See ",
  "see also ",
  "; ",
  ",",
  `\`,
  "“a,”",
  "“a.”",
  "“a”",
  " 4",
  "\u{37e}",
  "! See",
  "?",
  ":",
  "\t",
  "also",
  "“a?”",
]

test "any text is refused, or is read and can be saved and reopened" (picks: List<u8>) {
  text = picks.map(pick => rough_pieces[pick % rough_pieces.size]).join("")
  index = read(text) catch Unreadable(_) { return }
  expect_same_when_reopened(index)
}

fn outcome(pieces: [Text], at: u8, inserted: Str) -> List<Entry>? {
  chars = pieces.join("").char_list().map(char => "{char}")
  cut = at % (chars.size + 1)
  text = "z, 1\n{chars[..cut].join("")}{inserted}{chars[cut..].join("")}"
  index = read(text) catch Unreadable(_) { return none }
  entries_of(index)
}

const invisibles: List<Text> = [
  "\u{200b}",
  "\u{200c}",
  "\u{200d}",
  "\u{200e}",
  "\u{202c}",
  "\u{2060}",
  "\u{fe0f}",
  "\u{feff}",
]

test "text that looks the same is read the same" (picks: List<u8>, at: u8, invisible: u8) {
  pieces = picks.first_items(8).map(pick => rough_pieces[pick % rough_pieces.size])
  expect outcome(pieces, at, one_of(invisibles, invisible)) == outcome(pieces, at, "")
}

// Each name as it's typed, and as it's meant. Most have something that looks like a page or a See.
const plain_names: List<(Text, Text)> = [
  ("dogs", "dogs"),
  ("Apollo 13", "Apollo 13"),
  ("1984", "1984"),
  ("xi", "xi"),
  ("Louis XIV", "Louis XIV"),
  ("Henry, VIII", "Henry, VIII"),
  ("Churchill, John, 1st Duke", "Churchill, John, 1st Duke"),
  ("Smith,  John", "Smith, John"),
  ("Lewis, C. S.", "Lewis, C. S."),
  ("Chaucer, c. 1400", "Chaucer, c. 1400"),
  ("war (1914–18)", "war (1914–18)"),
  ("rights, civil", "rights, civil"),
  ("tests, x-ray", "tests, x-ray"),
  ("Holy See", "Holy See"),
  ("Rome, See of Peter", "Rome, See of Peter"),
  ("O'Neill's boys'", "O'Neill's boys'"),
  ("cafe\u{301} 東京", "café 東京"),
  (`elections\, 1984`, "elections, 1984"),
]

const closings: List<Text> = ["", ".", ";", " \t"]

const see_alsos: List<Text> = [
  ". See also z", " (see also z)", " (See also z).", " see also z", "; see also z", ", see also z.",
]

data TypedLine { depth: u8, name: u8, pages: List<TypedPage>, closing: u8, see_also: u8? }

test "plain headings have just the pages that were typed after them, however that's done" (
  lines: List<TypedLine>,
  uses_tabs: Bool,
  uses_crlf: Bool,
) {
  var text = "z, 500", path = List<Text>(), pointers = Set<Pointer>()
  var expected = Map.of_pairs([(at("z"), locators("500"))])
  for line in lines {
    (typed, name) = plain_names[line.name % plain_names.size]
    path.truncate(line.depth % 3)
    margin = (if uses_tabs { "\t" } else { "  " }).repeat(path.size)
    path.push(name)
    heading = Heading { names: path }
    expected.get_or_insert(heading, []).extend(line.pages.map(page => page.mention.locator()))

    text.add("{if uses_crlf { "\r\n" } else { "\n" }}{margin}{typed}")
    for page in line.pages { text.add(page.text()) }
    if line.see_also is some(style) {
      // A period isn't doubled.
      ending = one_of(see_alsos, style)
      text.add(if text.ends_with(".") { ending.trim_prefix(".") } else { ending })
      pointers.add(Pointer { from: heading, to: at("z") })
    } else if not line.pages.is_empty() {
      text.add(one_of(closings, line.closing))
    }
  }

  index = read(text)
  expect index.headings
    == Map.of_pairs(expected.map((heading, pages) => (heading, Pages.of(pages))))
  expect Set.of(index.pointers) == pointers and index.queries.is_empty()
}

test "a query with a Greek question mark, which is stored as a semicolon, reads back as one" {
  index = read("a, 1\nx. See a\u{37e}b")
  expect index.queries.size == 1
  expect_same_when_reopened(index)
}

test "a cross-reference is read whatever ends the name, and however See is written" {
  (typed, name) = each(
    ("revues. ", "revues"),
    ("revues\t", "revues"),
    ("revues  ", "revues"),
    ("revues, 4 \t ", "revues"),
    ("revues,   ", "revues"),
    ("Oklahoma! ", "Oklahoma!"),
    ("Oklahoma!", "Oklahoma!"),
    ("Why, Oh Why?  ", "Why, Oh Why?"),
    ("What?! ", "What?!"),
  )
  opening = "{each("See", "see", "See also", "SEE ALSO")}{each(" ", ": ", ":", ":\t")}"
  (above, heading) = each(("", Heading.main(name)), ("Poe\n  ", at("Poe").child(name)))
  index = read("y, 1\nz, 2\n{above}{typed}{opening}y; {opening}z")
  expect index.pointers == ["y", "z"].map(to => Pointer { from: heading, to: at(to) })
  expect index.headings.size == heading.depth() + 3 and index.queries.is_empty()
}

test "a cross-reference that the program has printed is read as one" {
  name = "{each(plain_names).1.replace(", 1984", "")}{each("", "?", "!", "?!")}"
  var index = Index.new()
  index.add(at("z"), locators("1"))
  index.add(at(name), locators(each("", "4")))
  index.refer(at(name), at("z"))
  printed = lines_of(entries_of(index), Layout { style: :indented, width: 70 })
  expect read(printed.join("\n")).pointers == index.pointers
}
