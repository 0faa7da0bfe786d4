// A change to the proofs, and what it does to page references.
import ./locator { Locator, Numbering }
import ./pages { Pages }

// These are the old page numbers.
pub type Shift =
  | insert(count: Int, before: Int)
  | cut(first: Int, last: Int)
  | move(first: Int, last: Int, before: Int)

// Only the pages in this numbering change.
pub data Repagination { numbering: Numbering, shift: Shift } where is_possible(shift)

fn is_possible(shift: Shift) -> Bool {
  match shift {
    :insert(count, before) => count >= 1 and before >= 1
    :cut(first, last) => 1 <= first <= last
    :move(first, last, before) => 1 <= first <= last and (1 <= before < first or before > last)
  }
}

// A page would be too large to be read back.
pub data TooLarge {}

// What a heading lists afterwards. Each reference is renumbered on its own, so neighbors stay
// apart.
pub fn Repagination.applied_to(self, pages: Pages) -> Pages {
  var renumbered = Pages.new()
  for locator in pages.locators { renumbered.add_all(@pieces_of(locator).locators) }
  renumbered
}

// What one reference becomes. Those of its pages that are consecutive afterwards stay one range.
pub fn Repagination.pieces_of(self, locator: Locator) -> Pages {
  if locator.series.numbering != @numbering { return Pages.of([locator]) }

  var parts = List<Locator>()
  for stretch in stretches(@shift) {
    if part_between(locator, stretch.after, stretch.last) is some(part) {
      parts.push(part.shifted(stretch.step) else fail TooLarge {})
    }
  }

  with_neighbors_joined(parts)
}

// The pages of a reference that are cut, by their old numbers.
pub fn Repagination.lost_from(self, locator: Locator) -> Locator? {
  :cut(first, last) = @shift else return none
  if locator.series.numbering == @numbering { part_between(locator, first - 1, last) } else { none }
}

// The old pages that follow `after`, up to `last`, all have `step` added to them.
data Stretch { after: Int, last: Int, step: Int = 0 }

// Each page that isn't cut is in one of these.
fn stretches(shift: Shift) -> List<Stretch> {
  match shift {
    :insert(count, before) => [
      Stretch { after: 0, last: before - 1 },
      Stretch { after: before - 1, last: Int.max_value(), step: count },
    ]
    :cut(first, last) => [
      Stretch { after: 0, last: first - 1 },
      Stretch { after: last, last: Int.max_value(), step: first - 1 - last },
    ]
    :move(first, last, before) if before < first => swapped(before - 1, first - 1, last)
    :move(first, last, before) => swapped(first - 1, last, before - 1)
  }
}

// The pages that follow `start`, up to `middle`, trade places with the next ones, up to `end`.
fn swapped(start: Int, middle: Int, end: Int) -> List<Stretch> {
  [
    Stretch { after: 0, last: start },
    Stretch { after: start, last: middle, step: end - middle },
    Stretch { after: middle, last: end, step: start - middle },
    Stretch { after: end, last: Int.max_value() },
  ]
}

fn part_between(locator: Locator, after: Int, last: Int) -> Locator? {
  end = min(locator.last, last)
  if after >= end or locator.first > end { return none }
  Locator { series: locator.series, first: max(locator.first, after + 1), last: end }
}

// `parts` all come from one reference.
fn with_neighbors_joined(parts: [Locator]) -> Pages {
  var joined = Pages.of(parts)
  for earlier in parts {
    for later in parts {
      if earlier.last == later.first - 1 { joined.add(Locator { ..earlier, last: later.last }) }
    }
  }

  joined
}
