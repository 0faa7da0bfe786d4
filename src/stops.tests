// Where a quoted title ends.
import ./heading { Heading }
import ./helpers { Mention, at, finished, flagged, locators, one_of, opened, saved }
import ./index { Pointer }
import ./outline { entries_of }
import ./pages { Pages }
import ./rough { Unreadable }
import ./target { Target }
import ./typed_text { Quoted, TypedPage, quotation_marks }

// The heading on the last line of `text`, and all that the reader has given it.
fn last_entry(text: Str) -> (Text, Pages, List<Heading>, List<Target>)? {
  index = rough.read("A, 1\nPoe\n{text}") catch Unreadable(_) { return none }
  heading = index.headings.keys().last() else panic("Poe is there")
  entry = entries_of(index).first_where(each => each.heading == heading) else panic("it's listed")
  (heading.label(), entry.pages, entry.destinations, entry.queries)
}

const sequels: List<Text> = [
  " See A",
  " see A",
  " See also: A; nothing",
  " (see A)",
  " (see A) 4",
  " as a refrain",
  " 1965 film",
  " 9-7",
  ", 5",
  ". See also A",
]

type Sequel = page(TypedPage) | spaced_page(Mention) | other(u8)

test "a quoted title is one heading wherever its comma is, and cross-references find it" {
  app = opened("""
    “An die Freude.” See “Ode to Joy.”
    “Ode to Joy,” 14, 16
    “Ode to Joy”, 3
    Schiller, 2. See also “Ode to Joy”
    """)
  expect app.draft.entries.size == 3 and flagged(app).is_empty()
  expect finished(app) == [
    "“An die Freude”. See “Ode to Joy”",
    "“Ode to Joy”, 3, 14, 16",
    "Schiller, 2. See also “Ode to Joy”",
  ]
  expect saved(app.draft.index.value).contains("\n“Ode to Joy”, 3, 14, 16\n")
}

test "a quoted title's broken See is a query, and a comma within a name stays" {
  app = opened("“Help,” use of, 5\n“Lost Song.” See nothing\n‘Raven, The,’ xi, 3")
  expect flagged(app) == ["“Lost Song” query"]
  expect finished(app) == ["“Help,” use of, 5", "“Lost Song”", "‘Raven, The’, xi, 3"]
}

test "a quoted heading has just the pages that follow it, however it's punctuated" (
  quoted: Quoted,
  is_main: Bool,
) {
  (stop, gap) = each((",", " "), (",", ""), (",", "\t"), (",", "\n      "), (".", " "), (".", "  "))
  pages = each("14", "xi, 3", "7-9, 12n")
  reference = each("", ". See also z", " (see also z)")
  (above, heading) = if is_main {
    ("", Heading.main(quoted.name()))
  } else {
    ("Poe\n  ", at("Poe").child(quoted.name()))
  }

  index = rough.read("z, 1\n{above}{quoted.typed(stop)}{gap}{pages}{reference}")
  expect index.headings.get(heading).map(found => found.locators) == locators(pages)
  expect index.headings.size == heading.depth() + 2 and index.queries.is_empty()
  expect index.pointers.map(pointer => pointer.from)
    == if reference.is_empty() { [] } else { [heading] }
}

test "a cross-reference joins two quoted headings, however they're punctuated" (
  from: Quoted,
  to: Quoted,
  is_main: Bool,
) {
  (stop, opening, closing) = each(
    (".", " See ", ""),
    (".", " See also ", "; z"),
    (",", " see ", ""),
    (",", " See also ", ""),
    (".", " (See ", ")"),
    (",", " (see also ", ")"),
  )
  (above, heading) = if is_main {
    ("", Heading.main(from.name()))
  } else {
    ("Poe\n  ", at("Poe").child(from.name()))
  }

  entry = "{from.typed(stop)}{opening}z: {to.typed(".")}{closing}"
  index = rough.read("z\n  {to.typed(",")} 1\n{above}{entry}")
  expect index.pointers.first() == Pointer { from: heading, to: at("z").child(to.name()) }
  expect index.headings.size == heading.depth() + 3 and index.queries.is_empty()
}

test "a ? or ! in quotation marks ends the name only before pages or a cross-reference" {
  app = opened("“Help!” See nothing\n“Why?” as a refrain, 5\n‘Fire!’ xi, 3")
  expect flagged(app) == ["“Help!” query"]
  expect finished(app) == ["‘Fire!’, xi, 3", "“Help!”", "“Why?” as a refrain, 5"]
}

test "a ? or ! ends a quoted title just where a period would, and stays in the name" (
  marks: u8,
  following: List<Sequel>,
  is_main: Bool,
) {
  (opening, closing) = quotation_marks[marks % quotation_marks.size]
  mark = each("?", "!", "?!")
  rest = following.first_items(3)
    .map(sequel => match sequel {
      :page(page) => page.text()
      :spaced_page(mention) => " {mention.locator().label()}"
      :other(pick) => Text(one_of(sequels, pick))
    })
    .join("")

  start = "{if is_main { "" } else { "  " }}{opening}Ode"
  expected = last_entry("{start}.{closing}{rest}").map(((name, pages, targets, queries)) => {
    (name.replace("Ode.", "Ode").replace("Ode", "Ode{mark}"), pages, targets, queries)
  })

  expect last_entry("{start}{mark}{closing}{rest}") == expected
}
