// The index, and every change that can be made to it.
import ./heading { Heading }
import ./locator { Locator }
import ./pages { Pages, Spot, any_covers }

type Headings = Map<Heading, Pages>

pub type Index { pub readonly headings: Headings = Map() }
  // No subheading is left without the heading above it.
  claim has_parents(@headings)

pub table Refusal | message: Str {
  same_place      | "It's already there."
  inside_itself   | "A heading can't go under itself."
}

spec fn has_parents(headings: Headings) -> Bool {
  every heading, _ in headings {
    if heading.parent() is some(parent) { headings.has(parent) }
  }
}

spec fn lists(headings: Headings, heading: Heading, spot: Spot) -> Bool {
  headings.has(heading) and headings[heading].has(spot)
}

pub fn Index.new() -> Index { Index {} }

pub fn Index.has(self, heading: Heading) -> Bool { @headings.has(heading) }

// Adds a line of the rough index. Its heading may be there already.
pub fn Index.add(edit self, heading: Heading, locators: [Locator]) {
  claim @has(heading)
  claim every other: Heading, spot: Spot {
    lists(@headings, other, spot)
      == (lists(old @headings, other, spot) or (other == heading and any_covers(locators, spot)))
  }

  post(edit @headings, heading, locators)
}

// Moves a heading and its subheadings. Each merges with any heading that's already in its new
// place. Nesting, promoting, merging and renaming differ only in what `to` is.
pub fn Index.move(edit self, from: Heading, to: Heading) {
  require @has(from)

  claim fails == to.is_within(from)
  claim if fails { identical(self, old self) }
  claim if succeeds { is_moved(old @headings, @headings, from, to) }

  if to == from { fail Refusal.same_place }
  if to.is_within(from) { fail Refusal.inside_itself }

  @headings = with_moved(@headings, from, to)
}

spec fn is_moved(before: Headings, after: Headings, from: Heading, to: Heading) -> Bool {
  loses_nothing = every source, pages in before { has_arrived(after, source, pages, from, to) }
  loses_nothing and invents_nothing(before, after, from, to)
}

spec fn has_arrived(
  after: Headings,
  source: Heading,
  pages: Pages,
  from: Heading,
  to: Heading,
) -> Bool {
  any place, _ in after {
    source.lands_at(place, from, to) and every spot: Spot {
      if pages.has(spot) { lists(after, place, spot) }
    }
  }
}

spec fn invents_nothing(before: Headings, after: Headings, from: Heading, to: Heading) -> Bool {
  every place: Heading, spot: Spot {
    if lists(after, place, spot) {
      any source, pages in before { source.lands_at(place, from, to) and pages.has(spot) }
    }
  }
}

fn with_moved(headings: Headings, from: Heading, to: Heading) -> Headings {
  claim is_moved(headings, result, from, to)
  claim has_parents(result)

  var moved: Headings = Map()
  for source, pages in headings {
    invariant has_parents(moved) and invents_nothing(headings, moved, from, to)
    invariant every done, its_pages in headings {
      _rest.has(done) or has_arrived(moved, done, its_pages, from, to)
    }

    post(edit moved, source.moved(from, to), pages.locators)
  }

  moved
}

// Adds pages to a heading, and creates it and those above it if they're missing.
fn post(edit headings: Headings, heading: Heading, locators: [Locator]) {
  proved require has_parents(headings)

  claim has_parents(headings) and headings.has(heading)
  claim every other, _ in old headings { headings.has(other) }
  claim every other: Heading, spot: Spot {
    lists(headings, other, spot)
      == (lists(old headings, other, spot) or (other == heading and any_covers(locators, spot)))
  }

  for depth in 0..heading.names.size {
    invariant has_parents(headings)
    invariant depth == 0 or headings.has(heading.ancestor(depth - 1))
    invariant every other, _ in old headings { headings.has(other) }
    invariant every other: Heading, spot: Spot {
      lists(headings, other, spot) == lists(old headings, other, spot)
    }

    _ = headings.get_or_insert(heading.ancestor(depth), Pages.new())
  }

  headings[heading].add_all(locators)
}
