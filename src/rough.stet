// Reads a rough index, and follows its references.
import ./directory { Directory }
import ./former_names { former_names }
import ./heading { Heading }
import ./index { Index, Query }
import ./periods { headings_meant }
import ./rough_line { Reference, ends_in_page }
import ./rough_rows { Mistake, rows_of }
import ./routes { Routes }
import ./target { Target }

pub data Unreadable { mistakes: List<Mistake> }

// A reference can't be followed until every heading has been read.
data Pending { from: Heading, reference: Reference, line_number: Int }

pub fn read(text: Str) -> Index {
  claim if succeeds { hides_no_page(result.queries) }

  var mistakes = List<Mistake>()
  rows = rows_of(text, edit mistakes)
  headings = headings_meant(rows.map(row => row.path))

  var index = Index.new(), pending = List<Pending>()
  for at, row in rows {
    index.add(headings[at], row.line.locators)
    for reference in row.line.references {
      pending.push(Pending { from: headings[at], reference, line_number: row.line_number })
    }
  }

  var directory = Directory.of(index.headings.keys())
  for former, heading in former_names(rows, headings) { directory.add_former_name(former, heading) }

  mistakes.extend(link(edit index, pending, directory))
  mistakes.sort_by_int(mistake => mistake.line_number)
  if not mistakes.is_empty() { fail Unreadable { mistakes } }
  index
}

// A query isn't printed and may be removed, so a page at its end would be lost.
spec fn hides_no_page(queries: [Query]) -> Bool {
  every query in queries { not ends_in_page(query.target.spelling()) }
}

// Turns each reference into cross-references, a pair of synonyms or a query.
fn link(edit index: Index, pending: [Pending], directory: Directory) -> List<Mistake> {
  claim if hides_no_page(old index.queries) { hides_no_page(index.queries) }

  var routes = Routes.of(index), mistakes = List<Mistake>()
  for Pending { from, reference, .. } in pending {
    if reference.relation is not :same_as
        and directory.find(Target.read(reference.wording)) is some(to) {
      routes.add(from, to)
    }
  }

  for Pending { from, reference, line_number } in pending {
    invariant if hides_no_page(old index.queries) { hides_no_page(index.queries) }

    target = Target.read(reference.wording)
    named = directory.find(target)
    if reference.relation is :same_as {
      if named is some(other) and not from.is_in_line_with(other) {
        index.mark_synonyms(from, other) catch _ { panic("they aren't in line") }
      } else if not (named is some(other)
          and [from, other].any(each => directory.has_former_name(each))) {
        // With a former name, two synonyms have merged, and that settles them.
        mistakes.push(Mistake {
          line_number,
          message: `no other heading is "` + reference.wording + `"`,
        })
      }

      continue
    }

    targets = routes.useful_targets(from, named)
    if targets.is_empty() {
      wording = reference.wording
      if reference.is_typed_with_page or ends_in_page(target.spelling()) {
        message = "the cross-reference to \"{wording}\" leads nowhere useful, and ends in a page"
        mistakes.push(Mistake { line_number, message })
      } else {
        index.add_query(Query { from, target })
      }
    }

    // A plain "see" says that the two mean the same, so pages under both ought to agree.
    is_synonym = reference.relation is :see and index.has_pages(from)
    for to in targets {
      index.add_pointer(from, to)
      if is_synonym {
        index.mark_synonyms(from, to) catch _ { panic("they aren't in line") }
      }
    }
  }

  mistakes
}
