// A change to the proofs, and what it does to page references.
import ./locator { Locator, Numbering, is_mixed_range }
import ./pages { Pages }
import ./words { tidy_name }

// These are the old page numbers.
pub type Shift =
  | insert(count: Int, before: Int)
  | cut(first: Int, last: Int)
  | move(first: Int, last: Int, before: Int)

// Only the pages in this numbering change.
pub data Repagination { numbering: Numbering, shift: Shift } where is_possible(shift)

fn is_possible(shift: Shift) -> Bool {
  match shift {
    :insert(count, before) => count >= 1 and before >= 1
    :cut(first, last) => 1 <= first <= last
    :move(first, last, before) => 1 <= first <= last and (1 <= before < first or before > last)
  }
}

pub table Problem | message: Str {
  unreadable      | "That can't be read as one of the changes above."
  inserts_nothing | "That inserts no pages."
  marked          | "Give the pages without marks. A note or a figure goes with its page."
  mixed           | "A change can't mix roman pages with arabic ones."
  inside_itself   | "A block can't move before one of its own pages."
}

// Reads "insert 2 before 40", "cut 40-43" or "move 40-59 before 100".
pub fn Repagination.parse(typed: Str) -> Repagination {
  line = tidy_name(typed) else fail Problem.unreadable
  (verb, some(rest)) = line.cut(' ') else fail Problem.unreadable
  match (verb, rest.cut_text(" before ")) {
    ("insert", (number, some(place))) => {
      count =
        Int.of(number.parse_digits(10) else fail Problem.unreadable) else fail Problem.unreadable
      before = parse_page(place)
      if count == 0 { fail Problem.inserts_nothing }
      Repagination { numbering: before.series.numbering, shift: :insert(count, before.first) }
    }
    ("cut", (range, none)) => {
      Locator { series, first, last } = parse_block(range)
      Repagination { numbering: series.numbering, shift: :cut(first, last) }
    }
    ("move", (range, some(place))) => {
      Locator { series, first, last } = parse_block(range)
      before = parse_page(place)
      if before.series != series { fail Problem.mixed }
      if first <= before.first <= last { fail Problem.inside_itself }
      Repagination { numbering: series.numbering, shift: :move(first, last, before.first) }
    }
    else => fail Problem.unreadable
  }
}

fn parse_block(text: Str) -> Locator {
  if is_mixed_range(text) { fail Problem.mixed }
  block = Locator.parse(text) else fail Problem.unreadable
  if not block.series.mark.is_empty() { fail Problem.marked }
  block
}

fn parse_page(text: Str) -> Locator {
  page = parse_block(text)
  if page.first != page.last { fail Problem.unreadable }
  page
}

// A page would be too large to be read back.
pub data TooLarge {}

// What a heading lists afterwards. Each reference is renumbered on its own, so neighbors stay
// apart.
pub fn Repagination.applied_to(self, pages: Pages) -> Pages {
  var renumbered = Pages.new()
  for locator in pages.locators { renumbered.add_all(@pieces_of(locator).locators) }
  renumbered
}

// What one reference becomes. Those of its pages that are consecutive afterwards stay one range.
pub fn Repagination.pieces_of(self, locator: Locator) -> Pages {
  if locator.series.numbering != @numbering { return Pages.of([locator]) }

  var parts = List<Locator>()
  for stretch in stretches(@shift) {
    if part_between(locator, stretch.after, stretch.last) is some(part) {
      parts.push(part.shifted(stretch.step) else fail TooLarge {})
    }
  }

  with_neighbors_joined(parts)
}

// The pages of a reference that are cut, by their old numbers.
pub fn Repagination.lost_from(self, locator: Locator) -> Locator? {
  :cut(first, last) = @shift else return none
  if locator.series.numbering == @numbering { part_between(locator, first - 1, last) } else { none }
}

// The old pages that follow `after`, up to `last`, all have `step` added to them.
data Stretch { after: Int, last: Int, step: Int = 0 }

// Each page that isn't cut is in one of these.
fn stretches(shift: Shift) -> List<Stretch> {
  match shift {
    :insert(count, before) => [
      Stretch { after: 0, last: before - 1 },
      Stretch { after: before - 1, last: Int.max_value(), step: count },
    ]
    :cut(first, last) => [
      Stretch { after: 0, last: first - 1 },
      Stretch { after: last, last: Int.max_value(), step: first - 1 - last },
    ]
    :move(first, last, before) if before < first => swapped(before - 1, first - 1, last)
    :move(first, last, before) => swapped(first - 1, last, before - 1)
  }
}

// The pages that follow `start`, up to `middle`, trade places with the next ones, up to `end`.
fn swapped(start: Int, middle: Int, end: Int) -> List<Stretch> {
  [
    Stretch { after: 0, last: start },
    Stretch { after: start, last: middle, step: end - middle },
    Stretch { after: middle, last: end, step: start - middle },
    Stretch { after: end, last: Int.max_value() },
  ]
}

fn part_between(locator: Locator, after: Int, last: Int) -> Locator? {
  end = min(locator.last, last)
  if after >= end or locator.first > end { return none }
  Locator { series: locator.series, first: max(locator.first, after + 1), last: end }
}

// `parts` all come from one reference.
fn with_neighbors_joined(parts: [Locator]) -> Pages {
  var joined = Pages.of(parts)
  for earlier in parts {
    for later in parts {
      if earlier.last == later.first - 1 { joined.add(Locator { ..earlier, last: later.last }) }
    }
  }

  joined
}
