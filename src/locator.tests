import ./helpers { Mention }

fn tidied(text: Str) -> Text? { Locator.parse(text).map(locator => locator.label()) }

test "pages, ranges, front matter and marks are read" {
  text = each("7", "12–15", "xiv", "ix–xii", "cccxcix", "45n", "45n3", "45n.3", "8t", "8–9fig")
  expect tidied(text) == text
}

test "any dash makes a range" {
  expect tidied(each("12-15", "12--15", "12—15", "12 – 15")) == "12–15"
}

test "a shortened range is written out" {
  expect tidied("123-25") == "123–125" and tidied("101-8") == "101–108"
  expect tidied("1496-504") == "1496–1504" and tidied("98-102") == "98–102"
  expect tidied("12-12") == "12"
}

test "a range that's backward, unfinished or in two numberings isn't a locator" {
  expect tidied(each("15-12", "19-3", "xii-ix", "12-", "-12", "1-2-3", "ix-3", "3-ix")) is none
  expect tidied(each("12n-14", "12-n", "é1-2")) is none
}

test "nor is a word, page 0, or a number too large to hold" {
  expect tidied(each("", "ill", "mix", "VIII", "3rd", "n", "12 15", "0", "+5")) is none
  expect tidied("9223372036854775808") is none
}

test "whatever is read is written so that it reads back the same" (text: Text) {
  if Locator.parse(text) is some(locator) { expect Locator.parse(locator.label()) == locator }
}

test "every range reads back the same" (numbering: Numbering, start: u8, length: u8) {
  first = Int(start) + 1
  locator = Locator { series: Series { numbering }, first, last: first + length / 2 }
  expect Locator.parse(locator.label()) == locator
}

test "so does every kind of page" (mention: Mention) {
  expect Locator.parse(mention.locator().label()) == mention.locator()
}
