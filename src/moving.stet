// Moving a heading, and repairing the cross-references around it.
part of index

// Moves a heading and its subheadings. Each merges with any heading that's already in its new
// place. Nesting, promoting, merging and renaming differ only in what `to` is.
pub fn Index.move(edit self, from: Heading, to: Heading) {
  require @has(from)

  claim fails == to.is_within(from)
  claim if fails { identical(self, old self) }
  claim if succeeds { is_moved(old @headings, @headings, from, to) }
  claim if succeeds {
    every pointer in old @pointers { is_repaired(@headings, @pointers, pointer, from, to) }
  }

  // A heading that's left with no pages says where they went, unless that's a heading above it.
  claim if succeeds {
    every left, _ in old @headings {
      if is_emptied(old @headings, @headings, left, from) {
        left.lies_in(to) or @pointers.has(Pointer { from: left, to })
      }
    }
  }

  // There are no other cross-references.
  claim if succeeds {
    every pointer in @pointers {
      comes_from(@headings, old @pointers, pointer, from, to)
        or (pointer.to == to and is_emptied(old @headings, @headings, pointer.from, from))
    }
  }

  // A query goes where its heading goes, and there are no others.
  claim if succeeds {
    every query in old @queries {
      any carried in @queries {
        query.from.lands_at(carried.from, from, to) and carried.target == query.target
      }
    }
  }

  claim if succeeds {
    every carried in @queries {
      any query in old @queries {
        query.from.lands_at(carried.from, from, to) and carried.target == query.target
      }
    }
  }

  // Synonyms stay paired, unless they become one heading or one ends up under the other.
  claim if succeeds {
    every pair in old @synonyms { is_carried(@synonyms, pair, from, to) }
  }

  if to == from { fail Refusal.same_place }
  if to.is_within(from) { fail Refusal.inside_itself }

  moved = with_moved(@headings, from, to)
  var pointers = repaired_pointers(@headings, moved, @pointers, from, to)
  redirect_emptied(edit pointers, @headings, moved, from, to)

  @headings = moved
  @pointers = pointers
  @synonyms = moved_synonyms(@synonyms, from, to)
  @queries =
    Set.of(@queries.map(query => Query { ..query, from: query.from.moved(from, to) })).keys()
}

fn moved_synonyms(synonyms: [Synonyms], from: Heading, to: Heading) -> List<Synonyms> {
  claim every pair in result {
    not pair.first.is_in_line_with(pair.second) and any original in synonyms {
      original.first.lands_at(pair.first, from, to)
        and original.second.lands_at(pair.second, from, to)
    }
  }

  claim every pair in synonyms { is_carried(result, pair, from, to) }

  var moved = List<Synonyms>()
  for pair in synonyms {
    add_pair(edit moved, pair.first.moved(from, to), pair.second.moved(from, to))
  }

  moved
}

spec fn is_carried(moved: [Synonyms], pair: Synonyms, from: Heading, to: Heading) -> Bool {
  every first: Heading, second: Heading {
    if pair.first.lands_at(first, from, to) and pair.second.lands_at(second, from, to) {
      first.is_in_line_with(second) or are_paired(moved, first, second)
    }
  }
}

// Both ends of a cross-reference follow their headings. If its target has just lost all its pages,
// it follows those instead.
fn repaired_pointers(
  before: Headings,
  after: Headings,
  pointers: [Pointer],
  from: Heading,
  to: Heading,
) -> List<Pointer> {
  proved require is_moved(before, after, from, to) and after.has(to)
  proved require every pointer in pointers { is_useful(before, pointer) }

  claim every pointer in result { is_useful(after, pointer) }
  claim every pointer in pointers { is_repaired(after, result, pointer, from, to) }
  claim every pointer in result { comes_from(after, pointers, pointer, from, to) }

  var repaired = List<Pointer>()
  for at, pointer in pointers {
    invariant every done in repaired { is_useful(after, done) }
    invariant every done in pointers[..at] { is_repaired(after, repaired, done, from, to) }

    followed = pointer.to.moved(from, to)
    proof pages_are_found(before, after, pointer.to, followed, from, to)
    target = if has_pages(after, followed) { followed } else { to }
    point(edit repaired, pointer.from.moved(from, to), target)
  }

  repaired
}

// A heading that's left with no pages sends its readers after them.
fn redirect_emptied(
  edit pointers: List<Pointer>,
  before: Headings,
  after: Headings,
  from: Heading,
  to: Heading,
) {
  proved require is_moved(before, after, from, to) and after.has(to)

  claim every pointer in old pointers { pointers.has(pointer) }
  claim every left, _ in after {
    if is_emptied(before, after, left, from) {
      left.lies_in(to) or pointers.has(Pointer { from: left, to })
    }
  }

  claim every pointer in pointers {
    (old pointers).has(pointer)
      or (pointer.to == to
        and is_emptied(before, after, pointer.from, from)
        and is_useful(after, pointer))
  }

  proof only_those_above_are_emptied(before, after, from, to)
  if not has_pages(before, from) { return }

  proof pages_are_found(before, after, from, to, from, to)
  for above, _ in after {
    // Each emptied heading that the loop has passed has its See.
    invariant every left, _ in after {
      if not _rest.has(left) and is_emptied(before, after, left, from) {
        left.lies_in(to) or pointers.has(Pointer { from: left, to })
      }
    }

    if above != from and from.is_within(above) and not has_pages(after, above) {
      point(edit pointers, above, to)
    }
  }
}

// Only a heading above the one that moved can lose its pages, and not if they're still under it.
proof fn only_those_above_are_emptied(
  before: Headings,
  after: Headings,
  from: Heading,
  to: Heading,
) {
  require is_moved(before, after, from, to)

  claim every left: Heading {
    if is_emptied(before, after, left, from) {
      holds_pages(before, from) and left != from and from.lies_in(left) and not to.lies_in(left)
    }
  }
}

// The pages under a heading either go with it, or were part of what moved.
proof fn pages_are_found(
  before: Headings,
  after: Headings,
  target: Heading,
  followed: Heading,
  from: Heading,
  to: Heading,
) {
  require is_moved(before, after, from, to)
  require holds_pages(before, target) and target.lands_at(followed, from, to)

  claim holds_pages(after, followed) or holds_pages(after, to)
}

// A cross-reference is dropped only if the reader would already be there.
spec fn is_repaired(
  after: Headings,
  repaired: [Pointer],
  pointer: Pointer,
  from: Heading,
  to: Heading,
) -> Bool {
  every source: Heading, followed: Heading {
    if pointer.from.lands_at(source, from, to) and pointer.to.lands_at(followed, from, to) {
      target = if holds_pages(after, followed) { followed } else { to }
      source.is_in_line_with(target) or repaired.has(Pointer { from: source, to: target })
    }
  }
}

// `pointer` is what one of `earlier` has become.
spec fn comes_from(
  after: Headings,
  earlier: [Pointer],
  pointer: Pointer,
  from: Heading,
  to: Heading,
) -> Bool {
  any original in earlier {
    original.from.lands_at(pointer.from, from, to) and any followed: Heading {
      original.to.lands_at(followed, from, to)
        and pointer.to == if holds_pages(after, followed) { followed } else { to }
    }
  }
}

// The heading stayed where it was when `from` moved, and had pages but now has none.
spec fn is_emptied(before: Headings, after: Headings, heading: Heading, from: Heading) -> Bool {
  not heading.lies_in(from) and holds_pages(before, heading) and not holds_pages(after, heading)
}

fn point(edit pointers: List<Pointer>, from: Heading, to: Heading) {
  if not from.is_in_line_with(to) { pointers.push_unique(Pointer { from, to }) }
}

spec fn is_moved(before: Headings, after: Headings, from: Heading, to: Heading) -> Bool {
  loses_nothing = every source, pages in before { has_arrived(after, source, pages, from, to) }
  loses_nothing and invents_nothing(before, after, from, to)
}

spec fn has_arrived(
  after: Headings,
  source: Heading,
  pages: Pages,
  from: Heading,
  to: Heading,
) -> Bool {
  has_a_place = any place, arrived in after {
    source.lands_at(place, from, to) and (pages.locators.size == 0 or arrived.locators.size > 0)
  }

  has_a_place and every place: Heading, spot: Spot {
    if source.lands_at(place, from, to) and pages.has(spot) { lists(after, place, spot) }
  }
}

spec fn invents_nothing(before: Headings, after: Headings, from: Heading, to: Heading) -> Bool {
  every place: Heading, spot: Spot {
    if lists(after, place, spot) {
      any source, pages in before { source.lands_at(place, from, to) and pages.has(spot) }
    }
  }
}

fn with_moved(headings: Headings, from: Heading, to: Heading) -> Headings {
  claim is_moved(headings, result, from, to)
  claim has_parents(result)

  var moved: Headings = Map()
  for source, pages in headings {
    invariant has_parents(moved) and invents_nothing(headings, moved, from, to)
    invariant every done, its_pages in headings {
      _rest.has(done) or has_arrived(moved, done, its_pages, from, to)
    }

    post(edit moved, source.moved(from, to), pages.locators)
  }

  moved
}
