import ./helpers { Mention, Proofs, locators }

fn after(shift: Shift, text: Str, numbering: Numbering = :arabic) -> Text {
  Repagination { numbering, shift }.applied_to(Pages.of(locators(text))).label()
}

test "a range never takes in an inserted page, and a mark stays with its page" {
  expect after(:insert(2, 40), "xlv, 38-45, 39-41n, 50n3") == "xlv, 38–39, 39n, 42–47, 42–43n, 52n3"
  expect after(:insert(2, 40), "xlv, 45", :roman) == "xlvii, 45"
}

test "a range closes up over a cut, but separate references don't" {
  expect after(:cut(40, 43), "38-45, 39-44n, 41ff") == "38–41, 39–40n"
  expect after(:cut(40, 43), "35-39, 44-47") == "35–39, 40–43"
}

test "the pages of a range that are consecutive after a move stay one range" {
  expect after(:move(40, 59, 100), "38-65") == "38–45, 80–99"
  expect after(:move(40, 59, 100), "30-120") == "30–120"
  expect after(:move(40, 40, 7), "6-8, 39-41") == "6, 7, 8–9, 40–41"
}

const largest = Int.max_value()

test "a page may become the largest that can be read, and no larger" {
  expect after(:insert(1, 1), "cccxcviii", :roman) == "cccxcix"
  expect after(:insert(each(2, largest), 1), "cccxcviii", :roman) fails TooLarge {}
  expect after(:insert(largest - 5, 5), "4-5") == "4, {largest}"
  expect after(:insert(largest - 5, 5), "4-6") fails TooLarge {}
  expect after(:insert(largest, 5), "4, cccxcix") == "cccxcix, 4"
}

test "the longest range is renumbered at once" {
  expect after(:cut(2, largest), "1-{largest}") == "1"
  expect after(:cut(1, largest), "1-{largest}") == ""
  expect after(:move(1, 1, largest), "1-{largest}") == "1–{largest}"
  expect after(:move(2, largest, 1), "1, {largest}") == "{largest - 1}, {largest}"
}

// A plain model: the old number of each sheet in the new proofs, or 0 if it was inserted.
fn sheets_after(shift: Shift) -> List<Int> {
  sheets = List.filled_by(150, at => at + 1)
  match shift {
    :insert(count, before) => sheets[..before - 1] + List.filled(count, 0) + sheets[before - 1..]
    :cut(first, last) => sheets.filter(page => not first <= page <= last)
    :move(first, last, before) => {
      rest = sheets.filter(page => not first <= page <= last)
      at = rest.find(before) else panic("it isn't in the block")
      rest[..at] + sheets[first - 1..last] + rest[at..]
    }
  }
}

// Leafs through the new proofs for the sheets that `locator` was on.
fn found_again(change: Repagination, locator: Locator) -> List<Locator> {
  if locator.series.numbering != change.numbering { return [locator] }

  var found = List<Locator>()
  for at, sheet in sheets_after(change.shift) {
    if not locator.first <= sheet <= locator.last { continue }
    first = if found.last()?.last == at { found.remove(found.size - 1).first } else { at + 1 }
    found.push(Locator { series: locator.series, first, last: at + 1 })
  }

  found
}

test "references end up where a reader would find their sheets" (
  proofs: Proofs,
  mentions: List<(Mention, u8)>,
) {
  change = proofs.change() else return
  pages = Pages.of(mentions.first_items(6).map(((mention, more)) => {
    Locator { ..mention.locator(), last: mention.locator().last + more % 16 }
  }))

  expected = pages.locators.flat_map(locator => found_again(change, locator))
  renumbered = change.applied_to(pages).locators
  expect renumbered.size == expected.size and Set.of(renumbered) == Set.of(expected)

  sheets = Set.of(sheets_after(change.shift))
  for locator in pages.locators {
    lost = change.lost_from(locator)
    for page in locator.first - 1..=locator.last + 1 {
      is_cut = locator.series.numbering == change.numbering and not sheets.has(page)
      expect (lost is some(part)
          and part.series == locator.series
          and part.first <= page <= part.last)
        == (is_cut and locator.first <= page <= locator.last)
    }
  }
}

test "a change is read with its ranges as the rough index has them" {
  (typed, numbering, shift) = each(
    ("insert 2 before 40", Numbering.arabic, Shift.insert(2, 40)),
    (" insert  12 before\u{a0}x ", :roman, :insert(12, 10)),
    ("cut 40", :arabic, :cut(40, 40)),
    ("cut 123–25", :arabic, :cut(123, 125)),
    ("cut ix -- xii", :roman, :cut(9, 12)),
    ("move 40 - 59 before 100", :arabic, :move(40, 59, 100)),
    ("move 3-9 before 10", :arabic, :move(3, 9, 10)),
    ("move xl before vii", :roman, :move(40, 40, 7)),
  )
  expect Repagination.parse(typed) == Repagination { numbering, shift }
}

test "a change that's mistyped or impossible is refused, with the reason" {
  expect Repagination.parse(
    each(
      "",
      "cut",
      "shift 4",
      "cut 0",
      "cut 9-7",
      "cut 4, 7",
      "cut 40 43",
      "cut 4 before 7",
      "move 4",
      "move 4 before 7-9",
      "move 4 before 7 before 9",
      "insert before 4",
      "insert -1 before 4",
      "insert ii before x",
      "insert 1 before cd",
      "insert 9223372036854775808 before 4",
    )
  ) fails :unreadable
  expect Repagination.parse("insert 0 before 4") fails :inserts_nothing
  expect Repagination.parse(
    each("cut 12n", "insert 1 before 4ff", "move 3-4t before 9", "move 3 before 9n3")
  ) fails :marked
  expect Repagination.parse(each("move ix-x before 5", "move 5 before x", "cut ix–12")) fails :mixed
  expect Repagination.parse("move 3-9 before {each(3, 5, 9)}") fails :inside_itself
}
