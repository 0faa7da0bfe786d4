// The index, and every change that can be made to it.
import ./heading { Heading, stays_within_or_moves }
import ./locator { Locator }
import ./pages { Pages, Spot, any_covers }

type Headings = Map<Heading, Pages>

// A cross-reference. It reads "See also" if `from` has pages, and otherwise it merely redirects,
// and reads "See".
pub data Pointer { from: Heading, to: Heading }

pub type Index {
  pub readonly headings: Headings = Map(),
  pub readonly pointers: List<Pointer> = [],
}
  // No subheading is left without the heading above it.
  claim has_parents(@headings)
  // Every cross-reference leads to a heading that exists and has pages.
  claim every pointer in @pointers { is_useful(@headings, pointer) }

pub table Refusal | message: Str {
  same_place      | "It's already there."
  inside_itself   | "A heading can't go under itself."
  has_no_pages    | "That heading has no pages to send a reader to."
  in_line         | "A heading can't refer to itself, or to one above or below it."
}

spec fn has_parents(headings: Headings) -> Bool {
  every heading, _ in headings {
    if heading.parent() is some(parent) { headings.has(parent) }
  }
}

spec fn lists(headings: Headings, heading: Heading, spot: Spot) -> Bool {
  headings.has(heading) and headings[heading].has(spot)
}

spec fn holds_pages(headings: Headings, outer: Heading) -> Bool {
  any heading, pages in headings { heading.lies_in(outer) and pages.locators.size > 0 }
}

spec fn is_useful(headings: Headings, pointer: Pointer) -> Bool {
  headings.has(pointer.from)
    and headings.has(pointer.to)
    and holds_pages(headings, pointer.to)
    and not pointer.from.is_in_line_with(pointer.to)
}

// A reader who follows cross-references back to the start has met pages at every stop, so none of
// them merely redirected.
pub proof fn redirects_never_loop(index: Index, trail: [Pointer]) {
  require every pointer in trail { index.pointers.has(pointer) }
  require every at in 1..trail.size { trail[at - 1].to == trail[at].from }
  require trail.size > 0 and trail[trail.size - 1].to == trail[0].from

  claim every at in 0..trail.size { index.has_pages(trail[at].from) }
}

pub fn Index.new() -> Index { Index {} }

pub fn Index.has(self, heading: Heading) -> Bool { @headings.has(heading) }

// The pages of subheadings count.
pub fn Index.has_pages(self, heading: Heading) -> Bool { has_pages(@headings, heading) }

fn has_pages(headings: Headings, outer: Heading) -> Bool {
  claim result == holds_pages(headings, outer)

  any heading, pages in headings { heading.is_within(outer) and not pages.is_empty() }
}

// Adds a line of the rough index. Its heading may be there already.
pub fn Index.add(edit self, heading: Heading, locators: [Locator]) {
  claim @has(heading)
  claim every other: Heading, spot: Spot {
    lists(@headings, other, spot)
      == (lists(old @headings, other, spot) or (other == heading and any_covers(locators, spot)))
  }

  post(edit @headings, heading, locators)
}

// Adds a cross-reference, and the heading that it's from if that's new.
pub fn Index.refer(edit self, from: Heading, to: Heading) {
  claim succeeds == (old @has(to) and old @has_pages(to) and not from.is_in_line_with(to))
  claim if succeeds { @pointers.has(Pointer { from, to }) } else { identical(self, old self) }
  claim has_same_pages(old @headings, @headings)

  if from.is_in_line_with(to) { fail Refusal.in_line }
  if not (@has(to) and @has_pages(to)) { fail Refusal.has_no_pages }

  post(edit @headings, from, [])
  @pointers.push_unique(Pointer { from, to })
}

spec fn has_same_pages(before: Headings, after: Headings) -> Bool {
  every heading: Heading, spot: Spot { lists(after, heading, spot) == lists(before, heading, spot) }
}

// Moves a heading and its subheadings. Each merges with any heading that's already in its new
// place. Nesting, promoting, merging and renaming differ only in what `to` is.
pub fn Index.move(edit self, from: Heading, to: Heading) {
  require @has(from)

  claim fails == to.is_within(from)
  claim if fails { identical(self, old self) }
  claim if succeeds { is_moved(old @headings, @headings, from, to) }
  claim if succeeds {
    every pointer in old @pointers { is_repaired(@headings, @pointers, pointer, from, to) }
  }

  if to == from { fail Refusal.same_place }
  if to.is_within(from) { fail Refusal.inside_itself }

  moved = with_moved(@headings, from, to)
  var pointers = repaired_pointers(@headings, moved, @pointers, from, to)

  // A heading that's left with no pages sends its readers after them.
  if @has_pages(from) {
    proof pages_are_found(@headings, moved, from, to, from, to)
    for above, _ in moved {
      invariant every pointer in pointers { is_useful(moved, pointer) }
      invariant every pointer in @pointers { is_repaired(moved, pointers, pointer, from, to) }

      if above != from and from.is_within(above) and not has_pages(moved, above) {
        point(edit pointers, above, to)
      }
    }
  }

  @headings = moved
  @pointers = pointers
}

// Both ends of a cross-reference follow their headings. If its target has just lost all its pages,
// it follows those instead.
fn repaired_pointers(
  before: Headings,
  after: Headings,
  pointers: [Pointer],
  from: Heading,
  to: Heading,
) -> List<Pointer> {
  proved require is_moved(before, after, from, to) and after.has(to)
  proved require every pointer in pointers { is_useful(before, pointer) }

  claim every pointer in result { is_useful(after, pointer) }
  claim every pointer in pointers { is_repaired(after, result, pointer, from, to) }

  var repaired = List<Pointer>()
  for at, pointer in pointers {
    invariant every done in repaired { is_useful(after, done) }
    invariant every done in pointers[..at] { is_repaired(after, repaired, done, from, to) }

    followed = pointer.to.moved(from, to)
    proof pages_are_found(before, after, pointer.to, followed, from, to)
    target = if has_pages(after, followed) { followed } else { to }
    point(edit repaired, pointer.from.moved(from, to), target)
  }

  repaired
}

proof fn pages_are_found(
  before: Headings,
  after: Headings,
  target: Heading,
  followed: Heading,
  from: Heading,
  to: Heading,
) {
  require is_moved(before, after, from, to)
  require holds_pages(before, target) and target.lands_at(followed, from, to)

  claim holds_pages(after, followed) or holds_pages(after, to)

  prove every inner, pages in before {
    if inner.lies_in(target) and not pages.is_empty() {
      holds_pages(after, followed) or holds_pages(after, to)
    }
  } by {
    prove has_arrived(after, inner, pages, from, to)
    prove every place, _ in after {
      if inner.lies_in(target) and inner.lands_at(place, from, to) {
        place.lies_in(followed) or place.lies_in(to)
      }
    } by {
      stays_within_or_moves(inner, place, target, followed, from, to)
    }
  }
}

// A cross-reference is dropped only if the reader would already be there.
spec fn is_repaired(
  after: Headings,
  repaired: [Pointer],
  pointer: Pointer,
  from: Heading,
  to: Heading,
) -> Bool {
  every source: Heading, followed: Heading {
    if pointer.from.lands_at(source, from, to) and pointer.to.lands_at(followed, from, to) {
      target = if holds_pages(after, followed) { followed } else { to }
      source.is_in_line_with(target) or repaired.has(Pointer { from: source, to: target })
    }
  }
}

fn point(edit pointers: List<Pointer>, from: Heading, to: Heading) {
  if not from.is_in_line_with(to) { pointers.push_unique(Pointer { from, to }) }
}

spec fn is_moved(before: Headings, after: Headings, from: Heading, to: Heading) -> Bool {
  loses_nothing = every source, pages in before { has_arrived(after, source, pages, from, to) }
  loses_nothing and invents_nothing(before, after, from, to)
}

spec fn has_arrived(
  after: Headings,
  source: Heading,
  pages: Pages,
  from: Heading,
  to: Heading,
) -> Bool {
  has_a_place = any place, arrived in after {
    source.lands_at(place, from, to) and (pages.locators.size == 0 or arrived.locators.size > 0)
  }

  has_a_place and every place: Heading, spot: Spot {
    if source.lands_at(place, from, to) and pages.has(spot) { lists(after, place, spot) }
  }
}

spec fn invents_nothing(before: Headings, after: Headings, from: Heading, to: Heading) -> Bool {
  every place: Heading, spot: Spot {
    if lists(after, place, spot) {
      any source, pages in before { source.lands_at(place, from, to) and pages.has(spot) }
    }
  }
}

fn with_moved(headings: Headings, from: Heading, to: Heading) -> Headings {
  claim is_moved(headings, result, from, to)
  claim has_parents(result)

  var moved: Headings = Map()
  for source, pages in headings {
    invariant has_parents(moved) and invents_nothing(headings, moved, from, to)
    invariant every done, its_pages in headings {
      _rest.has(done) or has_arrived(moved, done, its_pages, from, to)
    }

    post(edit moved, source.moved(from, to), pages.locators)
  }

  moved
}

// Adds pages to a heading, and creates it and those above it if they're missing.
fn post(edit headings: Headings, heading: Heading, locators: [Locator]) {
  proved require has_parents(headings)

  claim has_parents(headings) and headings.has(heading)
  claim locators.is_empty() or not headings[heading].is_empty()
  claim keeps_headings(old headings, headings)
  claim every other: Heading, spot: Spot {
    lists(headings, other, spot)
      == (lists(old headings, other, spot) or (other == heading and any_covers(locators, spot)))
  }

  for depth in 0..heading.names.size {
    invariant has_parents(headings)
    invariant depth == 0 or headings.has(heading.ancestor(depth - 1))
    invariant keeps_headings(old headings, headings)
    invariant every other: Heading, spot: Spot {
      lists(headings, other, spot) == lists(old headings, other, spot)
    }

    _ = headings.get_or_insert(heading.ancestor(depth), Pages.new())
  }

  headings[heading].add_all(locators)
}

// No heading has gone, or been left without pages.
spec fn keeps_headings(before: Headings, after: Headings) -> Bool {
  every heading, pages in before {
    after.has(heading) and (pages.is_empty() or not after[heading].is_empty())
  }
}
