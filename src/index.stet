// The index, and every change that can be made to it.
part moving, correcting

import ./heading { Heading, lying_in_is_transitive }
import ./locator { Locator }
import ./pages { Pages, Spot, any_covers, covers }
import ./repagination { Repagination, TooLarge }
import ./target { Target }

pub type Headings = Map<Heading, Pages>

// A cross-reference. It reads "See also" if `from` has pages, and otherwise it merely redirects,
// and reads "See".
pub data Pointer { from: Heading, to: Heading }

// Two headings for one subject, which ought to list the same pages. This is never printed.
pub data Synonyms { first: Heading, second: Heading }

// A cross-reference that leads nowhere useful. It's kept for the editor, and never printed.
pub data Query { from: Heading, target: Target }

pub type Index {
  pub readonly headings: Headings = Map(),
  pub readonly pointers: List<Pointer> = [],
  pub readonly synonyms: List<Synonyms> = [],
  pub readonly queries: List<Query> = [],
}
  // No subheading is left without the heading above it.
  claim has_parents(@headings)
  // Every cross-reference leads to a heading that exists and has pages.
  claim every pointer in @pointers { is_useful(@headings, pointer) }
  // Every query and synonym has its heading, so each is shown and saved.
  claim every query in @queries { @headings.has(query.from) }
  claim every pair in @synonyms { is_sound(@headings, pair) }
  // Only these touch a page reference, and each says how.
  claim every method except [add, move, join, divide, set_pages, repaginate] {
    has_same_pages(old @headings, @headings)
  }
  // Only these touch a cross-reference, and each says how.
  claim every method except [
    refer,
    add_pointer,
    remove_pointer,
    remove,
    move,
    set_pages,
    repaginate,
  ] { @pointers == old @pointers }
  // The same goes for queries and synonyms.
  claim every method except [add_query, remove_query, remove, move, set_pages, repaginate] {
    @queries == old @queries
  }
  claim every method except [mark_synonyms, unmark_synonyms, remove, move] {
    @synonyms == old @synonyms
  }

pub table Refusal | message: Str {
  same_place      | "It's already there."
  inside_itself   | "A heading can't go under itself."
  has_no_pages    | "That heading has no pages to send a reader to."
  in_line         | "A heading can't be linked to itself, or to one above or below it."
  has_pages       | "Its pages would be lost. Merge it into another heading instead."
  not_neighbors   | "Those aren't neighboring pages of this heading."
  page_too_large  | "A page would be too large to be read back. Roman ones stop at cccxcix."
}

spec fn has_parents(headings: Headings) -> Bool {
  every heading, _ in headings {
    if heading.parent() is some(parent) { headings.has(parent) }
  }
}

spec fn lists(headings: Headings, heading: Heading, spot: Spot) -> Bool {
  headings.has(heading) and headings[heading].has(spot)
}

spec fn holds_pages(headings: Headings, outer: Heading) -> Bool {
  any heading, pages in headings { heading.lies_in(outer) and pages.locators.size > 0 }
}

spec fn is_useful(headings: Headings, pointer: Pointer) -> Bool {
  headings.has(pointer.from)
    and headings.has(pointer.to)
    and holds_pages(headings, pointer.to)
    and not pointer.from.is_in_line_with(pointer.to)
}

spec fn are_paired(synonyms: [Synonyms], a: Heading, b: Heading) -> Bool {
  synonyms.has(Synonyms { first: a, second: b }) or synonyms.has(Synonyms { first: b, second: a })
}

// A file that paired any others wouldn't open.
spec fn is_sound(headings: Headings, pair: Synonyms) -> Bool {
  headings.has(pair.first)
    and headings.has(pair.second)
    and not pair.first.is_in_line_with(pair.second)
}

// A reader who follows cross-references back to the start has met pages at every stop, so none of
// them merely redirected.
pub proof fn redirects_never_loop(index: Index, trail: [Pointer]) {
  require every pointer in trail { index.pointers.has(pointer) }
  require every at in 1..trail.size { trail[at - 1].to == trail[at].from }
  require trail.size > 0 and trail[trail.size - 1].to == trail[0].from

  claim every at in 0..trail.size { index.has_pages(trail[at].from) }
}

pub fn Index.new() -> Index { Index {} }

pub fn Index.has(self, heading: Heading) -> Bool { @headings.has(heading) }

// The pages of subheadings count.
pub fn Index.has_pages(self, heading: Heading) -> Bool { has_pages(@headings, heading) }

// There's no page under a heading that doesn't exist.
proof fn holders_exist(headings: Headings, outer: Heading) {
  require has_parents(headings) and holds_pages(headings, outer)

  claim headings.has(outer)

  prove every inner, _ in headings {
    if inner.lies_in(outer) { headings.has(outer) }
  } by {
    if inner.lies_in(outer) { ancestors_exist(headings, inner, outer) }
  }
}

proof fn ancestors_exist(headings: Headings, inner: Heading, outer: Heading) {
  require has_parents(headings) and headings.has(inner) and inner.lies_in(outer)
  decreases inner.names.size

  claim headings.has(outer)

  if inner.names.size > outer.names.size and inner.parent() is some(parent) {
    ancestors_exist(headings, parent, outer)
  }
}

fn has_pages(headings: Headings, outer: Heading) -> Bool {
  claim result == holds_pages(headings, outer)

  any heading, pages in headings { heading.is_within(outer) and not pages.is_empty() }
}

// All those that `has_pages` is true of, in one pass.
pub fn headings_with_pages(headings: Headings) -> Set<Heading> {
  claim every heading: Heading { result.has(heading) == holds_pages(headings, heading) }

  var found = Set<Heading>()
  for heading, pages in headings {
    invariant every outer in found { holds_pages(headings, outer) }
    invariant every done, its_pages in headings {
      _rest.has(done) or its_pages.is_empty() or every outer: Heading {
        if done.lies_in(outer) { found.has(outer) }
      }
    }

    if not pages.is_empty() { found.extend(heading.lineage()) }
  }

  found
}

// Adds a line of the rough index. Its heading may be there already.
pub fn Index.add(edit self, heading: Heading, locators: [Locator]) {
  claim @has(heading)
  claim every other: Heading, spot: Spot {
    lists(@headings, other, spot)
      == (lists(old @headings, other, spot) or (other == heading and any_covers(locators, spot)))
  }

  post(edit @headings, heading, locators)
}

// Adds a cross-reference, and the heading that it's from if that's new.
pub fn Index.refer(edit self, from: Heading, to: Heading) {
  claim succeeds == (old @has(to) and old @has_pages(to) and not from.is_in_line_with(to))
  claim if succeeds { @pointers.has(Pointer { from, to }) } else { identical(self, old self) }
  claim every other: Pointer {
    other == (Pointer { from, to }) or @pointers.has(other) == (old @pointers).has(other)
  }

  if from.is_in_line_with(to) { fail Refusal.in_line }
  if not (@has(to) and @has_pages(to)) { fail Refusal.has_no_pages }

  @add_pointer(from, to)
}

// The same, for a caller that can prove that it wouldn't be refused.
pub fn Index.add_pointer(edit self, from: Heading, to: Heading) {
  proved require @has_pages(to) and not from.is_in_line_with(to)

  claim every heading: Heading { @has_pages(heading) == (old self).has_pages(heading) }
  claim every other: Pointer {
    @pointers.has(other) == ((old @pointers).has(other) or other == (Pointer { from, to }))
  }

  proof holders_exist(@headings, to)
  post(edit @headings, from, [])
  @pointers.push_unique(Pointer { from, to })
}

pub fn Index.remove_pointer(edit self, removed: Pointer) {
  claim every pointer: Pointer {
    @pointers.has(pointer) == ((old @pointers).has(pointer) and pointer != removed)
  }

  @pointers.retain(pointer => pointer != removed)
}

pub fn Index.mark_synonyms(edit self, first: Heading, second: Heading) {
  require @has(first) and @has(second)

  claim succeeds == not first.is_in_line_with(second)
  claim if succeeds { are_paired(@synonyms, first, second) }
  claim every pair in old @synonyms { @synonyms.has(pair) }

  if first.is_in_line_with(second) { fail Refusal.in_line }
  add_pair(edit @synonyms, first, second)
}

pub fn Index.unmark_synonyms(edit self, a: Heading, b: Heading) {
  claim every pair: Synonyms {
    @synonyms.has(pair) == ((old @synonyms).has(pair) and not are_paired([pair], a, b))
  }

  either_way = [Synonyms { first: a, second: b }, Synonyms { first: b, second: a }]
  @synonyms.retain(pair => not either_way.has(pair))
}

fn add_pair(edit synonyms: List<Synonyms>, first: Heading, second: Heading) {
  if first.is_in_line_with(second) or synonyms.has(Synonyms { first: second, second: first }) {
    return
  }

  synonyms.push_unique(Synonyms { first, second })
}

pub fn Index.add_query(edit self, query: Query) {
  require @has(query.from)

  claim every other: Query {
    @queries.has(other) == ((old @queries).has(other) or other == query)
  }

  @queries.push_unique(query)
}

pub fn Index.remove_query(edit self, removed: Query) {
  claim every query: Query {
    @queries.has(query) == ((old @queries).has(query) and query != removed)
  }

  @queries.retain(query => query != removed)
}

// Removes a heading and its subheadings, if none of them has pages.
pub fn Index.remove(edit self, removed: Heading) {
  claim fails == old @has_pages(removed)
  claim if fails { identical(self, old self) }
  claim if succeeds {
    every pointer: Pointer {
      @pointers.has(pointer) == ((old @pointers).has(pointer) and not pointer.from.lies_in(removed))
    }
  }

  claim every query in old @queries { query.from.lies_in(removed) or @queries.has(query) }
  claim every pair in old @synonyms {
    pair.first.lies_in(removed) or pair.second.lies_in(removed) or @synonyms.has(pair)
  }

  if @has_pages(removed) { fail Refusal.has_pages }

  remove_branch(edit @headings, removed)
  @pointers.retain(pointer => not pointer.from.is_within(removed))
  @synonyms.retain(pair => not (pair.first.is_within(removed) or pair.second.is_within(removed)))
  @queries.retain(query => not query.from.is_within(removed))
}

fn remove_branch(edit headings: Headings, removed: Heading) {
  proved require has_parents(headings) and not holds_pages(headings, removed)

  claim has_parents(headings) and has_same_pages(old headings, headings)
  claim every heading, _ in old headings { heading.lies_in(removed) or headings.has(heading) }
  claim every heading: Heading {
    if holds_pages(old headings, heading) {
      holds_pages(headings, heading) and not heading.lies_in(removed)
    }
  }

  proof lying_in_is_transitive(removed)
  headings.retain((heading, _) => not heading.is_within(removed))
}

pub spec fn has_same_pages(before: Headings, after: Headings) -> Bool {
  every heading: Heading, spot: Spot { lists(after, heading, spot) == lists(before, heading, spot) }
}

// Makes one range of mentions on neighboring pages. Nothing else does.
pub fn Index.join(edit self, heading: Heading, run: Locator) {
  require @has(heading)

  claim succeeds == (old @headings)[heading].possible_joins().has(run)
  claim if succeeds { run.series.mark.is_empty() }  // Notes and figures are never joined.
  claim if fails { identical(self, old self) }
  claim if succeeds {
    every other: Heading, spot: Spot {
      is_joined = other == heading and spot.runs_on and covers(run, spot)
      lists(@headings, other, spot) == (lists(old @headings, other, spot) or is_joined)
    }
  }

  if not @headings[heading].possible_joins().has(run) { fail Refusal.not_neighbors }
  post(edit @headings, heading, [run])
}

// Moves some of a heading's locators down into a subheading, which may be new.
pub fn Index.divide(edit self, heading: Heading, chosen: [Locator], subheading: Heading) {
  require @has(heading) and subheading.is_within(heading)

  // Just the chosen pages leave the heading, and just those arrive.
  claim subheading == heading or every spot: Spot {
    is_chosen = (old @headings)[heading].has_among(chosen, spot)
    lists(@headings, heading, spot) == (lists(old @headings, heading, spot) and not is_chosen)
      and lists(@headings, subheading, spot)
        == (lists(old @headings, subheading, spot) or is_chosen)
  }

  claim every spot: Spot {
    (lists(@headings, heading, spot) or lists(@headings, subheading, spot))
      == (lists(old @headings, heading, spot) or lists(old @headings, subheading, spot))
  }

  claim every other: Heading, spot: Spot {
    other == heading
      or other == subheading
      or lists(@headings, other, spot) == lists(old @headings, other, spot)
  }

  taken = @headings[heading].split_off(chosen)
  post(edit @headings, subheading, taken)
}

// Adds pages to a heading, and creates it and those above it if they're missing.
fn post(edit headings: Headings, heading: Heading, locators: [Locator]) {
  proved require has_parents(headings)

  claim has_parents(headings) and headings.has(heading)
  claim locators.is_empty() or not headings[heading].is_empty()
  claim keeps_headings(old headings, headings)
  claim if locators.is_empty() {
    every other, pages in headings {
      pages.is_empty() or ((old headings).has(other) and not (old headings)[other].is_empty())
    }
  }

  claim every other: Heading, spot: Spot {
    lists(headings, other, spot)
      == (lists(old headings, other, spot) or (other == heading and any_covers(locators, spot)))
  }

  for depth in 0..heading.names.size {
    invariant depth == 0 or headings.has(heading.ancestor(depth - 1))
    invariant every other: Heading, spot: Spot {
      lists(headings, other, spot) == lists(old headings, other, spot)
    }

    _ = headings.get_or_insert(heading.ancestor(depth), Pages.new())
  }

  headings[heading].add_all(locators)
}

// No heading has gone, or been left without pages.
spec fn keeps_headings(before: Headings, after: Headings) -> Bool {
  every heading, pages in before {
    after.has(heading) and (pages.is_empty() or not after[heading].is_empty())
  }
}
