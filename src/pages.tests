import ./helpers

fn pages(text: Str) -> Pages { Pages.of(helpers.locators(text)) }

test "pages are sorted, with the front matter first, and listed once" {
  expect pages("30, 4, xi, 30, ii, 4n").label() == "ii, xi, 4, 4n, 30"
}

test "the notes on a page are in order of their numbers" {
  expect pages("12n10, 12n.4, 12n2, 12, 13n1").label() == "12, 12n2, 12n.4, 12n10, 13n1"
}

test "ranges that share a page are combined" {
  expect pages("12-15, 14-18, 13").label() == "12–18"
  expect pages("12-14, 14-16").label() == "12–16"
  expect pages("1-3, 7-9, 3-7").label() == "1–9"
}

test "neighbors stay apart" {
  expect pages("12, 13, 14").label() == "12, 13, 14"
  expect pages("12-14, 15-16, 17").label() == "12–14, 15–16, 17"
}

test "a range doesn't swallow a note or a roman page" {
  expect pages("1-9, 5n, v").label() == "v, 1–9, 5n"
}

type Start = Int where 1 <= it <= 20
type Length = Int where 0 <= it <= 3

test "no page is listed twice or out of order" (ranges: List<(Start, Length)>) {
  locators =
    Pages.of(ranges.map(((first, length)) => Locator { first, last: first + length })).locators
  for at in 1..locators.size { expect locators[at - 1].last < locators[at].first }
}

test "a reader meets any notes in the order that the book has them" (notes: List<(Start, u8)>) {
  listed = Set.of(notes).keys()
  period = each("", ".")
  spelled = listed.map(((page, note)) => "{page}n{period}{note}")
  in_order = listed.sorted().map(((page, note)) => "{page}n{period}{note}")
  expect pages(spelled.join(",")).label() == in_order.join(", ")
}

fn joins(text: Str) -> Text { Pages.of(pages(text).possible_joins()).label() }

test "each run of neighbors could be joined" {
  expect joins("iii, iv, 1, 2, 3, 7, 9-11, 12, 20-22") == "iii–iv, 1–3, 9–12"
  expect joins("4, 4n, 5") == "4–5"
  expect joins(each("", "4, 6", "4n, 5n", "iv, 5")) == ""
}
