import ./helpers { Mention }

fn tidied(text: Str) -> Text? { Locator.parse(text).map(locator => locator.label()) }

test "pages, ranges, front matter and marks are read" {
  text = each("7", "12–15", "xiv", "ix–xii", "cccxcix", "45n", "45n3", "45n.3", "8t", "8–9fig")
  expect tidied(text) == text
}

test "any dash makes a range" {
  expect tidied(each("12-15", "12--15", "12—15", "12 – 15")) == "12–15"
}

test "a shortened range is written out" {
  expect tidied("123-25") == "123–125" and tidied("101-8") == "101–108"
  expect tidied("1496-504") == "1496–1504" and tidied("98-102") == "98–102"
  expect tidied("12-12") == "12"
}

test "a range that's backward, unfinished or in two numberings isn't a locator" {
  expect tidied(each("15-12", "19-3", "xii-ix", "12-", "-12", "1-2-3", "ix-3", "3-ix")) is none
  expect tidied(each("12n-14", "12-n", "é1-2")) is none
}

test "a word, page 0 or a number too large to hold isn't a locator" {
  expect tidied(each("", "ill", "mix", "VIII", "3rd", "n", "12 15", "0", "+5")) is none
  expect tidied("9223372036854775808") is none
}

test "whatever is read is written so that it reads back the same" (text: Text) {
  if Locator.parse(text) is some(locator) { expect Locator.parse(locator.label()) == locator }
}

test "every range reads back the same" (numbering: Numbering, start: u8, length: u8) {
  first = Int(start) + 1
  locator = Locator { series: Series { numbering }, first, last: first + length / 2 }
  expect Locator.parse(locator.label()) == locator
}

test "every kind of page reads back the same" (mention: Mention) {
  expect Locator.parse(mention.locator().label()) == mention.locator()
}

fn shortened(text: Str) -> Text? { Locator.parse(text).map(locator => locator.label(:short)) }

test "a short range ends in two digits, and then its mark" {
  expect shortened("123-125") == "123–25" and shortened("207-9") == "207–09"
  expect shortened("100-101") == "100–01" and shortened("100-199") == "100–99"
  expect shortened("1234-1238") == "1234–38"
  expect shortened("139-141n") == "139–41n" and shortened("101-102n.3") == "101–02n.3"
  expect shortened("9223372036854775800-9223372036854775807") == "9223372036854775800–07"
}

test "single pages, roman ranges and ranges that start below 100 aren't shortened" {
  text = each("140", "150n3", "cxi–cxv", "3–7", "71–72", "96–117", "99–100")
  expect shortened(text) == text
}

test "a range that runs into another hundred isn't shortened" {
  text = each("198–203", "199–200", "100–205", "100–200", "998–1002", "123–1125", "1496–1504n")
  expect shortened(text) == text
}

// The house style, worked out from the digits as they're written.
fn in_house_style(first: Str, last: Str) -> Text {
  if first == last { return first }
  if first.size < 3 or first[..first.size - 2] != last[..last.size - 2] { return "{first}–{last}" }
  "{first}–{last.last_bytes(2)}"
}

test "every range near a hundred or a thousand is in the house style, and reads back the same" {
  start = each(1, 890, 9890, Int.max_value() - 320)
  for first in start..=start + 320 {
    for last in first..=start + 320 {
      locator = Locator { first, last }
      label = locator.label(:short)
      expect label == in_house_style("{first}", "{last}") and Locator.parse(label) == locator
    }
  }
}

test "any short range reads back the same, with any mark" (
  mention: Mention,
  start: u32,
  length: u16,
) {
  series = mention.locator().series
  first = Int(start) + 1
  locator = if series.numbering is :roman {
    mention.locator()
  } else {
    Locator { series, first, last: first + length }
  }

  expect Locator.parse(locator.label(:short)) == locator
}
