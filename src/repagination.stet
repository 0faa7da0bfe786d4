// A change to the proofs, and what it does to page references.
import ./locator { Locator, Numbering, Series, is_mixed_range, is_readable }
import ./pages { Pages, Spot, any_covers, covers }
import ./words { tidy_name }

// These are the old page numbers.
pub type Shift =
  | insert(count: Int, before: Int)
  | cut(first: Int, last: Int)
  | move(first: Int, last: Int, before: Int)

// Only the pages in this numbering change.
pub data Repagination { numbering: Numbering, shift: Shift } where is_possible(shift)

fn is_possible(shift: Shift) -> Bool {
  match shift {
    :insert(count, before) => count >= 1 and before >= 1
    :cut(first, last) => 1 <= first <= last
    :move(first, last, before) => 1 <= first <= last and (1 <= before < first or before > last)
  }
}

// The number that an old page has in the new proofs, or 0 if it's cut.
spec fn new_number(shift: Shift, page: Int) -> Int {
  match shift {
    :insert(count, before) => if page < before { page } else { page + count }
    :cut(first, last) => if page < first {
      page
    } else if page <= last {
      0
    } else {
      page - (last - first + 1)
    }
    :move(first, last, before) => {
      size = last - first + 1
      start = if before < first { before } else { before - size }
      if first <= page <= last { return start + (page - first) }
      if last < page < before {
        page - size
      } else if before <= page < first {
        page + size
      } else {
        page
      }
    }
  }
}

// The number that a new page had in the old proofs, or 0 if it's inserted.
spec fn old_number(shift: Shift, page: Int) -> Int {
  match shift {
    :insert(count, before) => if page < before {
      page
    } else if page < before + count {
      0
    } else {
      page - count
    }
    :cut(first, last) => if page < first { page } else { page + (last - first + 1) }
    :move(first, last, before) => {
      size = last - first + 1
      start = if before < first { before } else { before - size }
      if start <= page < start + size { return first + (page - start) }
      if first <= page < start {
        page + size
      } else if start < page <= last {
        page - size
      } else {
        page
      }
    }
  }
}

// Each undoes the other, so no two pages get one number. Only a cut leaves a page without one.
pub proof fn numbers_correspond(change: Repagination, page: Int, number: Int) {
  require page >= 1 and number >= 1

  claim (new_number(change.shift, page) == number) == (old_number(change.shift, number) == page)
  claim (new_number(change.shift, page) < 1)
    == (change.shift is :cut(first, last) and first <= page <= last)
}

// True if `spot` is part of what `locator` becomes. A range runs on to the next page just if that
// comes from the same reference.
pub spec fn Repagination.carries(self, locator: Locator, spot: Spot) -> Bool {
  if locator.series.numbering != @numbering { return covers(locator, spot) }
  spot.series == locator.series
    and comes_from(@shift, locator, spot.page)
    and (not spot.runs_on or comes_from(@shift, locator, spot.page + 1))
}

spec fn comes_from(shift: Shift, locator: Locator, page: Int) -> Bool {
  locator.first <= old_number(shift, page) <= locator.last
}

pub spec fn Repagination.cuts(self, spot: Spot) -> Bool {
  spot.series.numbering == @numbering and new_number(@shift, spot.page) == 0
}

pub spec fn Repagination.overflows(self, locator: Locator) -> Bool {
  locator.series.numbering == @numbering and any page: Int {
    locator.first <= page <= locator.last and not is_readable(@numbering, new_number(@shift, page))
  }
}

pub table Problem | message: Str {
  unreadable      | "That can't be read as one of the changes above."
  inserts_nothing | "That inserts no pages."
  marked          | "Give the pages without marks. A note or a figure goes with its page."
  mixed           | "A change can't mix roman pages with arabic ones."
  inside_itself   | "A block can't move before one of its own pages."
}

// Reads "insert 2 before 40", "cut 40-43" or "move 40-59 before 100".
pub fn Repagination.parse(typed: Str) -> Repagination {
  line = tidy_name(typed) else fail Problem.unreadable
  (verb, some(rest)) = line.cut(' ') else fail Problem.unreadable
  match (verb, rest.cut_text(" before ")) {
    ("insert", (number, some(place))) => {
      count =
        Int.of(number.parse_digits(10) else fail Problem.unreadable) else fail Problem.unreadable
      before = parse_page(place)
      if count == 0 { fail Problem.inserts_nothing }
      Repagination { numbering: before.series.numbering, shift: :insert(count, before.first) }
    }
    ("cut", (range, none)) => {
      Locator { series, first, last } = parse_block(range)
      Repagination { numbering: series.numbering, shift: :cut(first, last) }
    }
    ("move", (range, some(place))) => {
      Locator { series, first, last } = parse_block(range)
      before = parse_page(place)
      if before.series != series { fail Problem.mixed }
      if first <= before.first <= last { fail Problem.inside_itself }
      Repagination { numbering: series.numbering, shift: :move(first, last, before.first) }
    }
    else => fail Problem.unreadable
  }
}

fn parse_block(text: Str) -> Locator {
  if is_mixed_range(text) { fail Problem.mixed }
  block = Locator.parse(text) else fail Problem.unreadable
  if not block.series.mark.is_empty() { fail Problem.marked }
  block
}

fn parse_page(text: Str) -> Locator {
  page = parse_block(text)
  if page.first != page.last { fail Problem.unreadable }
  page
}

// A page would be too large to be read back.
pub data TooLarge {}

// What a heading lists afterwards. Each reference is renumbered on its own, so neighbors stay
// apart.
pub fn Repagination.applied_to(self, pages: Pages) -> Pages {
  claim fails == any locator in pages.locators { @overflows(locator) }
  claim if succeeds {
    every spot: Spot {
      result.has(spot) == any locator in pages.locators { @carries(locator, spot) }
    }
  }

  var renumbered = Pages.new()
  for locator in pages.locators { renumbered.add_all(@pieces_of(locator).locators) }
  renumbered
}

// What one reference becomes. Those of its pages that are consecutive afterwards stay one range.
pub fn Repagination.pieces_of(self, locator: Locator) -> Pages {
  claim fails == @overflows(locator)
  claim if succeeds {
    every spot: Spot { result.has(spot) == @carries(locator, spot) }
  }

  if locator.series.numbering != @numbering { return Pages.of([locator]) }

  with_neighbors_joined(@parts_of(locator))
}

fn Repagination.parts_of(self, locator: Locator) -> List<Locator> {
  proved require locator.series.numbering == @numbering

  claim fails == @overflows(locator)
  claim if succeeds {
    every series: Series, page: Int {
      has_page(result, series, page)
        == (series == locator.series and comes_from(@shift, locator, page))
    }
  }

  all = stretches(@shift)
  var parts = List<Locator>()
  for at, stretch in all {
    // The parts so far hold just the locator's pages from the stretches so far, renumbered.
    invariant every series: Series, page: Int {
      has_page(parts, series, page)
        == (series == locator.series and any done in all[..at] {
          done.after < page - done.step <= done.last
            and locator.first <= page - done.step <= locator.last
        })
    }

    if part_between(locator, stretch.after, stretch.last) is some(part) {
      prove new_number(@shift, part.last) == part.last + stretch.step
      parts.push(part.shifted(stretch.step) else fail TooLarge {})
    }
  }

  parts
}

// The pages of a reference that are cut, by their old numbers.
pub fn Repagination.lost_from(self, locator: Locator) -> Locator? {
  claim every spot: Spot {
    spot.runs_on
      or (result is some(lost) and covers(lost, spot)) == (covers(locator, spot) and @cuts(spot))
  }

  :cut(first, last) = @shift else return none
  if locator.series.numbering == @numbering { part_between(locator, first - 1, last) } else { none }
}

// The old pages that follow `after`, up to `last`, all have `step` added to them.
data Stretch { after: Int, last: Int, step: Int = 0 }

// Each page that isn't cut is in one of these.
fn stretches(shift: Shift) -> List<Stretch> {
  match shift {
    :insert(count, before) => [
      Stretch { after: 0, last: before - 1 },
      Stretch { after: before - 1, last: Int.max_value(), step: count },
    ]
    :cut(first, last) => [
      Stretch { after: 0, last: first - 1 },
      Stretch { after: last, last: Int.max_value(), step: first - 1 - last },
    ]
    :move(first, last, before) if before < first => swapped(before - 1, first - 1, last)
    :move(first, last, before) => swapped(first - 1, last, before - 1)
  }
}

// The pages that follow `start`, up to `middle`, trade places with the next ones, up to `end`.
fn swapped(start: Int, middle: Int, end: Int) -> List<Stretch> {
  [
    Stretch { after: 0, last: start },
    Stretch { after: start, last: middle, step: end - middle },
    Stretch { after: middle, last: end, step: start - middle },
    Stretch { after: end, last: Int.max_value() },
  ]
}

fn part_between(locator: Locator, after: Int, last: Int) -> Locator? {
  end = min(locator.last, last)
  if after >= end or locator.first > end { return none }
  Locator { series: locator.series, first: max(locator.first, after + 1), last: end }
}

spec fn has_page(parts: [Locator], series: Series, page: Int) -> Bool {
  any part in parts { part.series == series and part.first <= page <= part.last }
}

fn with_neighbors_joined(parts: [Locator]) -> Pages {
  claim every spot: Spot {
    result.has(spot)
      == (has_page(parts, spot.series, spot.page)
        and (not spot.runs_on or has_page(parts, spot.series, spot.page + 1)))
  }

  var joined = Pages.of(parts)
  for at, earlier in parts {
    for next, later in parts {
      invariant every spot: Spot {
        joined.has(spot)
          == (any_covers(parts, spot)
            or is_seam(parts[..at], parts, spot)
            or is_seam([earlier], parts[..next], spot))
      }

      if earlier.series == later.series and earlier.last == later.first - 1 {
        joined.add(Locator { ..earlier, last: later.last })
      }
    }
  }

  joined
}

// The spot runs on from the end of one of `earlier` to the start of one of `later`.
spec fn is_seam(earlier: [Locator], later: [Locator], spot: Spot) -> Bool {
  spot.runs_on
    and (any part in earlier { part.series == spot.series and part.last == spot.page })
    and any part in later { part.series == spot.series and part.first == spot.page + 1 }
}
