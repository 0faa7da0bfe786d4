// Turns queries into cross-references, once an edit has given them somewhere to lead.
import ./directory { Directory }
import ./heading { Heading }
import ./index { Index, Pointer, Query, has_same_pages }
import ./routes { Routes }

// Turns each query that now leads somewhere useful into what reading it afresh would make. Once is
// enough, since a mended query leads nowhere that its wording didn't.
pub fn mend_queries(edit index: Index) {
  claim has_same_pages(old index.headings, index.headings)
  claim is_mended(old index, index, asked_in(old index))

  // What led to an emptied heading waits for that very name, however like it another is.
  claim every query in old index.queries {
    if query.target is :exact(heading) and not (old index).has(heading) { index.queries.has(query) }
  }

  if index.queries.is_empty() { return }
  mend(edit index, asked_in(index))
}

// A query, and the heading that its target names.
data Asked { query: Query, named: Heading? }

fn asked_in(index: Index) -> List<Asked> {
  claim result.size == index.queries.size
  claim every at, asked in result { asked.query == index.queries[at] }
  claim is_consistent(result)
  claim every asked in result {
    if asked.query.target is :exact(heading) {
      asked.named == if index.has(heading) { heading } else { none }
    }
  }

  directory = Directory.of(index.headings.keys())
  index.queries.map(query => Asked { query, named: directory.find(query.target) })
}

spec fn is_consistent(asked: [Asked]) -> Bool {
  every a in asked {
    every b in asked { a.query != b.query or a.named == b.named }
  }
}

spec fn is_mended(before: Index, after: Index, asked: [Asked]) -> Bool {
  loses_nothing = (every pointer in before.pointers { after.pointers.has(pointer) })
    and every each in asked { is_settled(before, after, each) }
  invents_nothing = (every query in after.queries { before.queries.has(query) })
    and every pointer in after.pointers {
      before.pointers.has(pointer) or is_asked_for(before, after, asked, pointer)
    }

  loses_nothing and invents_nothing
}

// A query is gone only if a cross-reference has taken its place, and one that names a heading that
// it could lead to is gone.
spec fn is_settled(before: Index, after: Index, asked: Asked) -> Bool {
  if after.queries.has(asked.query) {
    not (asked.named is some(to)
      and before.has_pages(to)
      and not asked.query.from.is_in_line_with(to))
  } else {
    any pointer in after.pointers { answers(before, pointer, asked) }
  }
}

spec fn is_asked_for(before: Index, after: Index, asked: [Asked], pointer: Pointer) -> Bool {
  any each in asked {
    answers(before, pointer, each) and not after.queries.has(each.query)
  }
}

// It leads to the heading that was named, unless that has no pages.
spec fn answers(index: Index, pointer: Pointer, asked: Asked) -> Bool {
  pointer.from == asked.query.from
    and asked.named is some(to)
    and (pointer.to == to or not index.has_pages(to))
}

fn mend(edit index: Index, asked: [Asked]) {
  proved require is_consistent(asked) and every each in asked { index.queries.has(each.query) }

  claim has_same_pages(old index.headings, index.headings)
  claim is_mended(old index, index, asked)

  var routes = Routes.of(index)
  for Asked { query, named } in asked {
    if named is some(to) { routes.add(query.from, to) }
  }

  for at, Asked { query, named } in asked {
    invariant every heading: Heading { index.has_pages(heading) == (old index).has_pages(heading) }
    invariant every left in index.queries { (old index.queries).has(left) }
    invariant every each in asked {
      index.queries.has(each.query) or is_settled(old index, index, each)
    }

    invariant every each in asked[..at] { is_settled(old index, index, each) }
    invariant every pointer in index.pointers {
      (old index.pointers).has(pointer) or is_asked_for(old index, index, asked, pointer)
    }

    destinations = routes.destinations(query.from, named)
    if not destinations.is_empty() {
      replace_query(edit index, query, destinations)
      prove answers(old index, Pointer { from: query.from, to: destinations[0] }, asked[at])
    }
  }
}

fn replace_query(edit index: Index, query: Query, destinations: [Heading]) {
  proved require every to in destinations {
    index.has_pages(to) and not query.from.is_in_line_with(to)
  }

  claim has_same_pages(old index.headings, index.headings)
  claim every heading: Heading { index.has_pages(heading) == (old index).has_pages(heading) }
  claim every other: Query {
    index.queries.has(other) == ((old index.queries).has(other) and other != query)
  }

  claim every pointer: Pointer {
    index.pointers.has(pointer)
      == ((old index.pointers).has(pointer)
        or (pointer.from == query.from and destinations.has(pointer.to)))
  }

  index.remove_query(query)
  for to in destinations { index.add_pointer(query.from, to) }
}
