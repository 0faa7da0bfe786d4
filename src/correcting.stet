// Correcting pages, and querying the cross-references to headings that are left with none.
part of index

// Replaces a heading's own pages.
pub fn Index.set_pages(edit self, heading: Heading, locators: [Locator]) {
  require @has(heading)

  claim every other: Heading, spot: Spot {
    lists(@headings, other, spot)
      == if other == heading {
        any_covers(locators, spot)
      } else {
        lists(old @headings, other, spot)
      }
  }

  claim every other: Heading { @has(other) == (old self).has(other) }
  claim are_queried(@headings, old @pointers, @pointers, old @queries, @queries)

  @headings[heading] = Pages.of(locators)
  query_dead_ends(@headings, edit @pointers, edit @queries)
}

// Gives every heading's pages their numbers in the new proofs.
pub fn Index.repaginate(edit self, change: Repagination) {
  claim fails == overflows(old @headings, change)
  claim if fails { identical(self, old self) }
  claim if succeeds { is_renumbered(old @headings, @headings, change) }
  claim every heading: Heading { @has(heading) == (old self).has(heading) }
  claim are_queried(@headings, old @pointers, @pointers, old @queries, @queries)

  @headings = renumbered(@headings, change) catch TooLarge(_) { fail Refusal.page_too_large }
  query_dead_ends(@headings, edit @pointers, edit @queries)
}

// Each heading lists what its references have become, and nothing else.
spec fn is_renumbered(before: Headings, after: Headings, change: Repagination) -> Bool {
  every heading, pages in before {
    every spot: Spot {
      lists(after, heading, spot) == any locator in pages.locators { change.carries(locator, spot) }
    }
  }
}

spec fn overflows(headings: Headings, change: Repagination) -> Bool {
  any _, pages in headings {
    any locator in pages.locators { change.overflows(locator) }
  }
}

fn renumbered(headings: Headings, change: Repagination) -> Headings {
  claim fails == overflows(headings, change)
  claim if succeeds { is_renumbered(headings, result, change) }
  claim if succeeds {
    every heading: Heading { result.has(heading) == headings.has(heading) }
  }

  var after: Headings = Map()
  for heading, pages in headings { after[heading] = change.applied_to(pages) }
  after
}

fn query_dead_ends(headings: Headings, edit pointers: List<Pointer>, edit queries: List<Query>) {
  claim are_queried(headings, old pointers, pointers, old queries, queries)

  with_pages = headings_with_pages(headings)
  var all_queries = Set.of(queries)
  for at, pointer in pointers {
    invariant every query: Query {
      all_queries.has(query)
        == (queries.has(query) or replaces_one(headings, query, pointers[..at]))
    }

    if not with_pages.has(pointer.to) {
      all_queries.add(Query { from: pointer.from, target: :exact(pointer.to) })
    }
  }

  queries = all_queries.keys()
  pointers.retain(pointer => with_pages.has(pointer.to))
}

spec fn replaces_one(headings: Headings, query: Query, pointers: [Pointer]) -> Bool {
  any pointer in pointers {
    not holds_pages(headings, pointer.to)
      and query.from == pointer.from
      and query.target == :exact(pointer.to)
  }
}

// Each cross-reference stays if it still leads to pages, and otherwise becomes a query. Nothing
// else comes or goes.
spec fn are_queried(
  headings: Headings,
  old_pointers: [Pointer],
  pointers: [Pointer],
  old_queries: [Query],
  queries: [Query],
) -> Bool {
  keeps_the_useful = every pointer: Pointer {
    pointers.has(pointer) == (old_pointers.has(pointer) and holds_pages(headings, pointer.to))
  }

  queries_the_rest = every query: Query {
    queries.has(query) == (old_queries.has(query) or replaces_one(headings, query, old_pointers))
  }

  keeps_the_useful and queries_the_rest
}
