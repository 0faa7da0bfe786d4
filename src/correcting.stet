// Correcting pages, and querying the cross-references to headings that are left with none.
part of index

// Replaces a heading's own pages.
pub fn Index.set_pages(edit self, heading: Heading, locators: [Locator]) {
  require @has(heading)

  claim every other: Heading, spot: Spot {
    lists(@headings, other, spot)
      == if other == heading {
        any_covers(locators, spot)
      } else {
        lists(old @headings, other, spot)
      }
  }

  claim every other: Heading { @has(other) == (old self).has(other) }
  claim are_queried(@headings, old @pointers, @pointers, old @queries, @queries)

  @headings[heading] = Pages.of(locators)
  query_dead_ends(@headings, edit @pointers, edit @queries)
}

// Gives every heading's pages their numbers in the new proofs.
pub fn Index.repaginate(edit self, change: Repagination) {
  claim if fails { identical(self, old self) }
  claim every heading: Heading { @has(heading) == (old self).has(heading) }
  claim are_queried(@headings, old @pointers, @pointers, old @queries, @queries)

  @headings = renumbered(@headings, change) catch TooLarge(_) { fail Refusal.page_too_large }
  query_dead_ends(@headings, edit @pointers, edit @queries)
}

fn renumbered(headings: Headings, change: Repagination) -> Headings {
  var after: Headings = Map()
  for heading, pages in headings { after[heading] = change.applied_to(pages) }
  after
}

fn query_dead_ends(headings: Headings, edit pointers: List<Pointer>, edit queries: List<Query>) {
  claim are_queried(headings, old pointers, pointers, old queries, queries)

  with_pages = headings_with_pages(headings)
  dead_ends = pointers.filter(pointer => not with_pages.has(pointer.to))
  pointers.retain(pointer => with_pages.has(pointer.to))
  queries = Set.of(queries + dead_ends.map(pointer => pointer.as_query())).keys()
}

fn Pointer.as_query(self) -> Query { Query { from: @from, wording: spell_query(@to) } }

// Each cross-reference stays if it still leads to pages, and otherwise becomes a query. Nothing
// else comes or goes.
spec fn are_queried(
  headings: Headings,
  old_pointers: [Pointer],
  pointers: [Pointer],
  old_queries: [Query],
  queries: [Query],
) -> Bool {
  keeps_the_useful = every pointer: Pointer {
    pointers.has(pointer) == (old_pointers.has(pointer) and holds_pages(headings, pointer.to))
  }

  queries_the_rest = every query: Query {
    queries.has(query)
      == (old_queries.has(query) or any pointer in old_pointers {
        not holds_pages(headings, pointer.to) and query == pointer.as_query()
      })
  }

  keeps_the_useful and queries_the_rest
}
