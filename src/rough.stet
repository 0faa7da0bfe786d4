// Reads a rough index: first its headings and pages, and then the references among them.
import ./directory { Directory }
import ./former_names { former_names }
import ./index { Index }
import ./linking { Pending, add_links, hides_no_page }
import ./periods { headings_meant }
import ./rough_rows { Mistake, rows_of }

pub data Unreadable { mistakes: List<Mistake> }

pub fn read(text: Str) -> Index {
  claim if succeeds { hides_no_page(result.queries) }

  var mistakes = List<Mistake>()
  rows = rows_of(text, edit mistakes)
  headings = headings_meant(rows.map(row => row.path))
  renamed = former_names(rows, headings)

  var index = Index.new(), pending = List<Pending>()
  for at, row in take rows {
    index.add(headings[at], row.line.locators)
    for reference in row.line.references {
      pending.push(Pending { from: headings[at], reference, line_number: row.line_number })
    }
  }

  var directory = Directory.of(index.headings.keys())
  for former, heading in renamed { directory.add_former_name(former, heading) }

  add_links(edit index, pending, directory, edit mistakes)
  mistakes.sort_by_int(mistake => mistake.line_number)
  if not mistakes.is_empty() { fail Unreadable { mistakes } }
  index
}
