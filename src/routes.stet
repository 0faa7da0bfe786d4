// Where a reader can go, by following headings that merely redirect.
import ./heading { Heading }
import ./index { Index, headings_with_pages }

// `onward` has the headings that each one's references name.
pub type Routes {
  pub readonly with_pages: Set<Heading>,
  onward: Map<Heading, List<Heading>> = Map(),
}

pub fn Routes.of(index: Index) -> Routes {
  claim every heading: Heading { result.with_pages.has(heading) == index.has_pages(heading) }

  var routes = Routes { with_pages: headings_with_pages(index.headings) }
  for pointer in index.pointers { routes.add(pointer.from, pointer.to) }
  routes
}

pub fn Routes.add(edit self, from: Heading, to: Heading) {
  @onward.get_or_insert(from, []).push(to)
}

// Where a reference to `named` should send the readers of `from`. If that's nowhere, it's a query.
pub fn Routes.destinations(self, from: Heading, named: Heading?) -> List<Heading> {
  claim every end in result { @with_pages.has(end) and not from.is_in_line_with(end) }
  claim if named is none { result.is_empty() }
  claim if named is some(to) and @with_pages.has(to) {
    result == if from.is_in_line_with(to) { [] } else { [to] }
  }

  start = named else return []
  @chain_ends(start).filter(end => not from.is_in_line_with(end))
}

// The headings with pages that a reader reaches from `start`, through any that merely redirect.
fn Routes.chain_ends(self, start: Heading) -> List<Heading> {
  claim every end in result { @with_pages.has(end) }
  claim if @with_pages.has(start) { result == [start] }

  var reached = Set.of([start]), ends = List<Heading>(), next = 0
  while next < reached.size {
    heading = reached.key_at(next)
    if @with_pages.has(heading) {
      ends.push(heading)
    } else if @onward.get(heading) is some(targets) {
      reached.extend(targets)
    }

    next += 1
  }

  ends
}
