import ./heading { Heading }
import ./helpers {
  Mention, Place, Step, expect_same_when_reopened, index_after, locators, reopened, resaved, saved,
}
import ./index { Index }
import ./locator { Locator, Series }
import ./outline { entries_of }
import ./rough
import ./typed_text { Name }

test "whatever the editor has done, it reads back the same" (steps: List<Step>, ranges: Ranges) {
  index = index_after(steps)
  again = reopened(index, ranges)
  expect again.headings == index.headings and Set.of(again.queries) == Set.of(index.queries)
  expect Set.of(again.pointers) == Set.of(index.pointers)
  expect entries_of(again) == entries_of(index)
}

test "a heading keeps any pages when it's saved and reopened" (
  place: Place,
  mentions: List<Mention>,
  ranges: Ranges,
) {
  var index = Index.new()
  index.add(place.heading(), mentions.map(mention => mention.locator()))
  expect reopened(index, ranges).headings == index.headings
}

test "short ranges of any length reopen as they were, after any name" (
  name: Name,
  spans: List<(Mention, u16, u8)>,
) {
  var index = Index.new()
  heading = Heading.main(name.text())
  for (mention, start, length) in spans {
    series = Series { mark: mention.locator().series.mark }
    first = Int(start % 2000) + 1
    index.add(heading, [Locator { series, first, last: first + length }])
    index.add(heading.child(name.text()), [Locator { series, first, last: first + 1 }])
  }

  expect_same_when_reopened(index, :short)
}

test "numbers in names, cross-references and queries are saved as they are" {
  text = """
    wars (117–138), 117–138
      see also years 101–109
      see also cats, 123–125 passim
    years 101–109, 4

    """
  expect saved(rough.read(text), :short) == text.replace(", 117–138", ", 117–38")
}

test "links read back the same, whatever names the editor has typed" (
  first: Name,
  second: Name,
  third: Name,
) {
  main = Heading.main(first.text())
  sub = Heading.main(second.text()).child(third.text())
  var index = Index.new()
  index.add(main, locators(each("", "1")))
  index.add(sub, locators("2"))
  index.refer(main, sub) catch _ {}
  index.refer(sub, main) catch _ {}
  index.refer(Heading.main(third.text()), sub.ancestor(0)) catch _ {}
  index.mark_synonyms(main, sub) catch _ {}
  expect_same_when_reopened(index)
}

test "a name that ends in a quoted comma doesn't take its subheading for a page when it's saved" {
  text = "“Wars\\,”\n  1812, 7\n"
  expect resaved(text) == text
}

test "a target that starts with also is saved so that it reads back" {
  expect resaved("also rans, 1\nlosers. See also also rans")
    == "also rans, 1\nlosers\n  see also also rans\n"
  expect resaved("also\n  rans, 1\nlosers. See also also: rans")
    == "also\n  rans, 1\nlosers\n  see also also: rans\n"
}

test "a query with a Greek question mark, which is stored as a semicolon, reads back as one" {
  index = rough.read("a, 1\nx. See a\u{37e}b")
  expect index.queries.size == 1
  expect_same_when_reopened(index)
}
