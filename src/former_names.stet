// Keeps the links in working files that older versions saved.
//
// Those versions took all of `“Ode,” 14` or `Oklahoma! See musicals` for a name, and saved
// references to it. Such a line now gives a shorter name, so its heading answers to the former too.
import ./escapes { escape_bare }
import ./heading { Heading }
import ./rough_line
import ./rough_rows { Row }
import ./stops { closing_quotes }

// These could be in a name with no backslash, where they'd now end it.
const formerly_plain: List<Text> = closing_quotes + ["?", "!", ":"]

// Maps each former name, with those above it, to the heading that its line now gives. `headings`
// has that heading for each row.
pub fn former_names(rows: [Row], headings: [Heading]) -> Map<Heading, Heading> {
  var former_headings = List<Heading>(), renamed = Map<Heading, Heading>()
  for at, row in rows {
    above = row.parent.map(parent => former_headings[parent])
    name = former_name(row) else row.line.name else {
      former_headings.push(above else panic("a row with no name is under another"))
      continue
    }

    former = if above is some(parent) { parent.child(name) } else { Heading.main(name) }
    if former != headings[at] { renamed[former] = headings[at] }
    former_headings.push(former)
  }

  renamed
}

// It's none if the line has no such marks, or couldn't be read without their meaning.
fn former_name(row: Row) -> Text? {
  if not formerly_plain.any(mark => row.content.contains(mark)) { return none }

  escaped = escape_bare(row.content, formerly_plain)
  line = rough_line.parse(escaped, is_main: row.parent is none) catch _ { return none }
  line.name
}
