// The page references of one heading.
import ./locator { Locator, Ranges, Series }

// What a locator tells a reader, in the smallest pieces: that a page is worth turning to, or, with
// `runs_on`, that one discussion runs from that page to the next. So "12, 13" has two spots and
// "12–13" has three, and code that keeps the same spots has neither made a range nor broken one.
pub data Spot { series: Series, page: Int, runs_on: Bool }

pub spec fn covers(locator: Locator, spot: Spot) -> Bool {
  locator.series == spot.series
    and locator.first <= spot.page
    and if spot.runs_on { spot.page < locator.last } else { spot.page <= locator.last }
}

pub spec fn any_covers(locators: [Locator], spot: Spot) -> Bool {
  any locator in locators { covers(locator, spot) }
}

pub type Pages { pub readonly locators: List<Locator> = [] }
  // The locators are in the book's order, and no two share a page.
  claim is_tidy(@locators)

spec fn is_tidy(locators: [Locator]) -> Bool {
  every later in 0..locators.size {
    every earlier in 0..later {
      precedes(locators[earlier], locators[later]) and are_apart(locators[earlier], locators[later])
    }
  }
}

// The front matter comes first. On one page the text comes first, and numbered notes last, in
// order.
spec fn precedes(a: Locator, b: Locator) -> Bool {
  if a.series.numbering != b.series.numbering { return a.series.numbering is :roman }
  if a.first != b.first { return a.first < b.first }
  if a.series.note() != b.series.note() { return a.series.note() < b.series.note() }
  a.series.mark < b.series.mark
}

spec fn are_apart(a: Locator, b: Locator) -> Bool {
  a.series != b.series or a.last < b.first or b.last < a.first
}

pub spec fn Pages.has(self, spot: Spot) -> Bool { any_covers(@locators, spot) }

pub fn Pages.new() -> Pages { Pages {} }

pub fn Pages.of(locators: [Locator]) -> Pages {
  claim every spot: Spot { result.has(spot) == any_covers(locators, spot) }
  claim result.is_empty() == locators.is_empty()

  var pages = Pages {}
  pages.add_all(locators)
  pages
}

pub fn Pages.is_empty(self) -> Bool { @locators.is_empty() }

// Combines a locator with those that share a page with it. Neighbors stay apart.
pub fn Pages.add(edit self, added: Locator) {
  claim every spot: Spot { @has(spot) == ((old self).has(spot) or covers(added, spot)) }
  claim not @is_empty()

  var combined = copy added, kept = List<Locator>()
  for at, locator in @locators {
    invariant every spot: Spot {
      (any_covers(kept, spot) or covers(combined, spot))
        == (any_covers(@locators[..at], spot) or covers(added, spot))
    }

    invariant is_tidy(kept)
    invariant every done in kept { are_apart(done, combined) }
    invariant every done in kept {
      every next in at..@locators.size {
        precedes(done, @locators[next]) and are_apart(done, @locators[next])
      }
    }

    if share_a_page(locator, combined) {
      combined = spanning(combined, locator)
    } else {
      kept.push(locator)
    }
  }

  kept.insert(kept.find_where(locator => comes_before(combined, locator)) else kept.size, combined)
  @locators = kept
}

pub fn Pages.add_all(edit self, added: [Locator]) {
  claim every spot: Spot {
    @has(spot) == ((old self).has(spot) or any_covers(added, spot))
  }

  claim @is_empty() == ((old self).is_empty() and added.is_empty())

  for locator in added { @add(locator) }
}

// The spot belongs to one of its locators that's among `chosen`.
pub spec fn Pages.has_among(self, chosen: [Locator], spot: Spot) -> Bool {
  any locator in @locators { chosen.has(locator) and covers(locator, spot) }
}

// Takes out those of `chosen` that it has, and returns them.
pub fn Pages.split_off(edit self, chosen: [Locator]) -> List<Locator> {
  claim every spot: Spot {
    (old self).has(spot) == (@has(spot) or any_covers(result, spot))
  }

  claim every spot: Spot {
    any_covers(result, spot) == (old self).has_among(chosen, spot)
  }

  claim every spot: Spot { not (@has(spot) and any_covers(result, spot)) }
  claim (old self).is_empty() == (@is_empty() and result.is_empty())

  taken = @locators.filter(locator => chosen.has(locator))
  @locators.retain(locator => not chosen.has(locator))
  taken
}

// What the locators would be if all the neighbors were joined. Notes and figures never are.
pub fn Pages.as_runs(self) -> List<Locator> {
  claim every run in result { @has_each_page(run) }
  claim every run in result { run.series.mark.is_empty() or @locators.has(run) }

  var runs = List<Locator>()
  for locator in @locators {
    if runs.find_last_where(run => run.series == locator.series) is some(at)
        and locator.series.mark.is_empty()
        and runs[at].last == locator.first - 1 {
      runs[at] = spanning(runs[at], locator)
    } else {
      runs.push(locator)
    }
  }

  runs
}

// The ranges that the editor could make out of mentions on neighboring pages.
pub fn Pages.possible_joins(self) -> List<Locator> {
  claim every run in result { @has_each_page(run) and run.series.mark.is_empty() }

  @as_runs().filter(run => not @locators.has(run))
}

pub spec fn Pages.has_each_page(self, run: Locator) -> Bool {
  every spot: Spot {
    if covers(run, spot) and not spot.runs_on { @has(spot) }
  }
}

pub fn Pages.label(self, ranges: Ranges = :full) -> Text {
  @locators.map(locator => locator.label(ranges)).join(", ")
}

fn share_a_page(a: Locator, b: Locator) -> Bool {
  a.series == b.series and a.first <= b.last and b.first <= a.last
}

fn spanning(a: Locator, b: Locator) -> Locator {
  require a.series == b.series

  Locator { series: a.series, first: min(a.first, b.first), last: max(a.last, b.last) }
}

fn comes_before(a: Locator, b: Locator) -> Bool {
  (Int(a.series.numbering), a.first, a.series.note(), a.series.mark[..])
    < (Int(b.series.numbering), b.first, b.series.note(), b.series.mark[..])
}
