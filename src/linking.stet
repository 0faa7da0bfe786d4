// Turns each reference in a rough index into cross-references, a pair of synonyms or a query.
import ./directory { Directory }
import ./heading { Heading }
import ./index { Index, Query }
import ./rough_line { Reference, ends_in_page }
import ./rough_rows { Mistake }
import ./routes { Routes }
import ./target { Target }

// A reference can't be followed until every heading has been read.
pub data Pending { from: Heading, reference: Reference, line_number: Int }

// A reference that has been looked up. `named` is the heading that its target names.
data Link { from: Heading, reference: Reference, line_number: Int, target: Target, named: Heading? }

// A query isn't printed and may be removed, so a page at its end would be lost.
pub spec fn hides_no_page(queries: [Query]) -> Bool {
  every query in queries { not ends_in_page(query.target.spelling()) }
}

pub fn add_links(
  edit index: Index,
  pending: [Pending],
  directory: Directory,
  edit mistakes: List<Mistake>,
) {
  claim if hides_no_page(old index.queries) { hides_no_page(index.queries) }

  links = pending.map(each => looked_up(each, directory))
  var routes = Routes.of(index)
  for Link { from, reference, named, .. } in links {
    if reference.relation is not :same_as and named is some(to) { routes.add(from, to) }
  }

  for link in links {
    match link.reference.relation {
      :same_as => add_synonym(edit index, link, directory, edit mistakes)
      :see | :see_also => add_cross_reference(edit index, link, routes, edit mistakes)
    }
  }
}

fn looked_up(pending: Pending, directory: Directory) -> Link {
  Pending { from, reference, line_number } = pending
  target = Target.read(reference.wording)
  Link { from, reference, line_number, target, named: directory.find(target) }
}

fn add_synonym(edit index: Index, link: Link, directory: Directory, edit mistakes: List<Mistake>) {
  if link.named is some(other) {
    if not link.from.is_in_line_with(other) { return pair(edit index, link.from, other) }

    // They were apart under their former names, and have merged, which settles them.
    if directory.has_former_name(link.from) or directory.has_former_name(other) { return }
  }

  message = `no other heading is "` + link.reference.wording + `"`
  mistakes.push(Mistake { line_number: link.line_number, message })
}

fn add_cross_reference(
  edit index: Index,
  link: Link,
  routes: Routes,
  edit mistakes: List<Mistake>,
) {
  proved require every heading in routes.with_pages { index.has_pages(heading) }

  claim every heading: Heading { index.has_pages(heading) == (old index).has_pages(heading) }
  claim if hides_no_page(old index.queries) { hides_no_page(index.queries) }

  destinations = routes.destinations(link.from, link.named)
  if destinations.is_empty() { return add_query(edit index, link, edit mistakes) }

  // A plain "see" says that the two mean the same, so pages under both ought to agree.
  is_synonym = link.reference.relation is :see and index.has_pages(link.from)
  for to in destinations {
    index.add_pointer(link.from, to)
    if is_synonym { pair(edit index, link.from, to) }
  }
}

fn add_query(edit index: Index, link: Link, edit mistakes: List<Mistake>) {
  claim if hides_no_page(old index.queries) { hides_no_page(index.queries) }

  if link.reference.is_typed_with_page or ends_in_page(link.target.spelling()) {
    wording = link.reference.wording
    message = "the cross-reference to \"{wording}\" leads nowhere useful, and ends in a page"
    mistakes.push(Mistake { line_number: link.line_number, message })
  } else {
    index.add_query(Query { from: link.from, target: link.target })
  }
}

fn pair(edit index: Index, first: Heading, second: Heading) {
  index.mark_synonyms(first, second) catch _ { panic("they aren't in line") }
}
