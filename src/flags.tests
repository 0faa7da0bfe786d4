import ./outline { entries_of }
import ./rough

// Lists the flags of a rough index, each as its heading and its tag.
fn flagged(text: Str) -> List<Text> {
  entries = entries_of(rough.read(text))
  var found = List<Text>()
  for row, flags in flags_of(entries) {
    for flag in flags { found.push("{entries[row].heading.label()} {flag.tag()}") }
  }

  found
}

test "seven locators are a long string, and a range counts as one" {
  expect flagged("wars, 1, 3, 5, 7, 9, 11-40").is_empty()
  expect flagged("wars\n a, 1, 3, 5, 7, 9, 11, 13\n b, 2") == ["wars: a long"]
}

test "a subheading with no sibling is flagged at any depth" {
  expect flagged("cats\n food, 1\ndogs\n food\n  dry, 2\n toys, 3")
    == ["cats: food lone", "dogs: food: dry lone"]
}

test "synonyms are both flagged if their pages differ" {
  expect flagged("autos, 1, 4\n same as cars\ncars, 1") == ["autos synonym", "cars synonym"]
  expect flagged("autos, 1-3\n same as cars\ncars, 1-4") == ["autos synonym", "cars synonym"]
}

test "synonyms agree however their pages are divided, or if one only redirects" {
  expect flagged("autos, 1-3\n same as cars\ncars, 1\n fuel, 2\n tax, 3").is_empty()
  expect flagged("autos\n same as cars\n see cars\ncars, 1").is_empty()
}

test "headings with the same words are taken for synonyms" {
  (first, second) = each(
    ("city", "Cities"),
    ("box", "boxes"),
    ("John Smith", "Smith, John"),
    ("dog training", "training of dogs"),
  )
  expect flagged("{first}, 1\n{second}, 2").size == 2
  expect flagged("{first}, 1\n{second}, 1").is_empty()
}

test "headings that only look a little alike aren't taken for synonyms" {
  expect flagged("vitamin, 1\nvitamin A, 2\nplan, 3\nplane, 4\n?, 5\n!, 6").is_empty()
}

test "queries and empty headings are flagged" {
  expect flagged("a. See nothing\nb\nc. See d\nd, 1") == ["a query", "b empty"]
}
