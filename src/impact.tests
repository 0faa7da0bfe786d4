import ./outline { entries_of }
import ./repagination { TooLarge }
import ./rough

fn question(text: Str, typed: Str) -> List<Text>? {
  impact_of(Repagination.parse(typed), entries_of(rough.read(text))).map(impact => impact.lines())
}

test "a range counts as one reference, and not at all if it comes out the same" {
  expect question("ants, 38-65\ncats, xl, 30-120", "move 40-59 before 100")
    == ["1 reference would change or go.", "No heading loses a page."]
}

test "each loss has its whole heading, and the old numbers of just the pages that are cut" {
  expect question("dogs, x, 42-50, 43n\nants, 44\n  eggs, 9, 38-45, 39-40t", "cut 40-43") == [
    "5 references would change or go.",
    "“ants: eggs” loses 40–43, 40t",
    "“dogs” loses 42–43, 43n",
  ]
}

test "a lost page is listed apart from its neighbor, and in the book's order" {
  expect question("a, 3-5n, 4-6, 7", "cut 5-7")
    == ["3 references would change or go.", "“a” loses 5–6, 5n, 7"]
}

test "every name that seems to end in a page is listed, whether or not its pages change" {
  expect question("dogs 44, 1\n  food, 9\nkings\n  *xii*\nHenry VIII, 9", "insert 1 before 5") == [
    "2 references would change or go.",
    "No heading loses a page.",
    "",
    "These names seem to end in a page, and won't be renumbered:",
    "“dogs 44”",
    "“kings: *xii*”",
  ]
}

test "there's no question if every heading would list what it does now" {
  typed = each("cut 500", "cut i", "move 3-9 before 10", "move 3 before 5", "move 12 before 15")
  expect question("bees 2, 3, 4, 10-20", typed) is none
  expect question("", typed) is none
}

test "a change that makes a page too large fails before there's any question" {
  expect question("thanks, cccxcix", "insert 1 before i") fails TooLarge {}
}
