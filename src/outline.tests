import ./helpers { Step, at, finished, index_after, lasting_finished, locators, opened }

fn expect_order(labels: [Str]) {
  var index = Index.new()
  for _, label in reverse labels { index.add(at(label), []) }
  expect entries_of(index).map(entry => entry.heading.label()) == labels.map(label => Text(label))
}

test "headings sort word by word, whatever their case, accents or quotation marks" {
  expect_order(["eagles", "Émile", "“Endymion”", "New, Arthur", "New Deal", "New York", "newts"])
}

test "a stroke or a ligature doesn't send a name to the end, and nor does an ayn" {
  expect_order(["ʿAbbasids", "Æsop", "Łódź", "Lyon", "Øresund", "Oslo", "Zurich"])
}

test "numbers come first, in order of size" {
  expect_order(["3M", "20 questions", "1984", "Apollo 8", "Apollo 13"])
}

test "a number is filed by how many digits it has before any comma" {
  app = opened("ants, 4\n007, 1\n20 questions, 2\n10\\,000 Maniacs, 3")
  expect finished(app) == ["10,000 Maniacs, 3", "20 questions, 2", "007, 1", "ants, 4"]
}

test "a subheading's opening prepositions don't count" {
  expect_order([
    "dogs", "dogs: in the army", "dogs: breeds", "dogs: of", "dogs: and wolves", "dogs at sea",
  ])
}

test "a subheading's opening word counts if it's a capital letter or part of a longer word" {
  app = opened("""
    coal
      prices, 9
      The Pit, 1
      mining, 3
      as a fuel, 5
      by-products, 7
      AT&T, 2
    sonatas
      in G minor, 4
      in a cycle, 2
      in B-flat major, 12
      in A major, 11
    """)
  expect lasting_finished(app) == [
    "coal",
    "  AT&T, 2",
    "  by-products, 7",
    "  as a fuel, 5",
    "  mining, 3",
    "  The Pit, 1",
    "  prices, 9",
    "sonatas",
    "  in A major, 11",
    "  in B-flat major, 12",
    "  in a cycle, 2",
    "  in G minor, 4",
  ]
}

test "headings that differ only in case keep their own subheadings" {
  expect_order(["Turkey", "Turkey: wars", "turkey", "turkey: roast"])
}

test "an entry says see, or see also if it or a subheading has pages" {
  var index = Index.new()
  index.add(at("cars: tax"), locators("4"))
  index.add(at("buses"), locators("5"))
  index.refer(at("autos"), at("cars"))
  index.refer(at("autos"), at("buses"))
  index.refer(at("cars"), at("buses"))
  entries = entries_of(index)
  expect entries[0].relation().words == "see"
    and entries[0].destinations == [at("buses"), at("cars")]
  expect entries[2].relation().words == "see also"
}

test "a heading is filed under its first letter" {
  expect initial(at("“Émile”: plot")) == 'e'
  expect initial(at(each("1984", "?"))) is none
}

test "every Latin letter of Europe is filed from A to Z" {
  letter = Char.of(u32(each(0xc0..0x180))) else panic("it's below the surrogates")
  if unicode.is_letter(letter) { expect initial(at("{letter}")) is some('a'..='z') }
}

test "the outline has each heading once, under its parent" (steps: List<Step>) {
  index = index_after(steps)
  entries = entries_of(index)
  expect entries.size == index.headings.size
  expect Map.of(entries, entry => (entry.heading, entry.pages)) == index.headings
  for row, entry in entries {
    expect entry.is_bare != index.has_pages(entry.heading)
    if entry.heading.parent() is some(parent) { expect entries[row - 1].heading.is_within(parent) }
  }
}

// What's left out of the order at the start of a subheading.
const small_words: List<Text> = ["in ", "a ", "The ", "of ", "And ", "to ", "“The ", "with "]

// Each of these counts, though most start like a small word.
const counted: List<Text> = [
  "A",
  "A major",
  "A Dream",
  "A. Smith",
  "a. priori",
  "A, op. 5",
  "A-frames",
  "AT&T",
  "at&t",
  "and/or clauses",
  "B. Jones",
  "by-products",
  "cycle",
  "IN memoriam",
  "in-laws",
  "mining",
  "on-line",
  "THE END",
  "to—and fro",
  "Zurich",
]

// The order of these names, as positions in the list.
fn order_of(names: [Text], above: Str) -> List<Size> {
  var index = Index.new()
  for name in names { index.add(at("{above}{name}"), []) }
  entries_of(index).filter_map(entry => names.find(entry.heading.name()))
}

test "a subheading is filed as a main heading would be, from its first word that counts" (
  picks: List<(List<u8>, u8)>,
) {
  // "at&t" would tie with "AT&T", and ties go by the whole name.
  var leads = Map<Text, (Text, Text)>()
  for (words, pick) in picks {
    rest = counted[pick % counted.size]
    lead = words.first_items(3).map(word => small_words[word % small_words.size]).join("")
    leads[rest.lower_ascii()] = ("{lead}{rest}", rest)
  }

  names = leads.values()
  expect order_of(names.map(name => name.0), "x: ") == order_of(names.map(name => name.1), "")
}

test "a main heading's small words count, and so do those of a subheading that has no others" {
  expect_order(["in A major", "mining", "mining: of the", "mining: prices", "The Pit", "Zurich"])
}
