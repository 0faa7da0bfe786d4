import ./helpers { flagged, opened }

test "seven locators are a long string, and a range counts as one" {
  expect flagged(opened("wars, 1, 3, 5, 7, 9, 11-40")).is_empty()
  expect flagged(opened("wars\n a, 1, 3, 5, 7, 9, 11, 13\n b, 2")) == ["wars: a long"]
}

test "a subheading with no sibling is flagged at any depth" {
  expect flagged(opened("cats\n food, 1\ndogs\n food\n  dry, 2\n toys, 3"))
    == ["cats: food lone", "dogs: food: dry lone"]
}

test "synonyms are both flagged if their pages differ" {
  expect flagged(opened("autos, 1, 4\n same as cars\ncars, 1")) == ["autos synonym", "cars synonym"]
  expect flagged(opened("autos, 1-3\n same as cars\ncars, 1-4"))
    == ["autos synonym", "cars synonym"]
}

test "synonyms agree however their pages are divided, or if one only redirects" {
  expect flagged(opened("autos, 1-3\n same as cars\ncars, 1\n fuel, 2\n tax, 3")).is_empty()
  expect flagged(opened("autos\n same as cars\n see cars\ncars, 1")).is_empty()
}

test "headings with the same words are taken for synonyms" {
  (first, second) = each(
    ("city", "Cities"),
    ("box", "boxes"),
    ("John Smith", "Smith, John"),
    ("dog training", "training of dogs"),
  )
  expect flagged(opened("{first}, 1\n{second}, 2")).size == 2
  expect flagged(opened("{first}, 1\n{second}, 1")).is_empty()
}

test "headings that only look a little alike aren't taken for synonyms" {
  expect flagged(opened("vitamin, 1\nvitamin A, 2\nplan, 3\nplane, 4\n?, 5\n!, 6")).is_empty()
}

test "queries and empty headings are flagged" {
  expect flagged(opened("a. See nothing\nb\nc. See d\nd, 1")) == ["a query", "b empty"]
}
