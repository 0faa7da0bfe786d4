// Reads a rough index, and follows its references.
import unicode
import ./directory { Directory }
import ./heading { Heading }
import ./index { Index, Query }
import ./periods { TypedName, headings_meant }
import ./rough_line { Line, Reference, ends_in_page }
import ./routes { Routes }
import ./target { Target }
import ./words { is_blank, without_invisibles }

pub data Mistake { line_number: Int, message: Text }
pub data Unreadable { mistakes: List<Mistake> }

// A reference can't be followed until every heading has been read.
data Pending { from: Heading, reference: Reference, line_number: Int }

// Work in progress may have been saved with `“Ode,” 14` as a name, and with references to that. So
// a heading also answers to its literal names.
type Aliases = Map<Heading, Heading>

pub fn read(text: Str) -> Index {
  claim if succeeds { hides_no_page(result.queries) }

  var mistakes = List<Mistake>()
  rows = rows_of(text, edit mistakes)

  var index = Index.new(), pending = List<Pending>(), aliases: Aliases = Map()
  for at, heading in headings_meant(rows.map(row => row.path)) {
    Row { line_number, line, literal, .. } = rows[at]
    if literal is some(alias) and alias != heading { aliases[alias] = heading }
    index.add(heading, line.locators)
    for reference in line.references {
      pending.push(Pending { from: heading, reference, line_number })
    }
  }

  mistakes.extend(link(edit index, pending, aliases))
  mistakes.sort_by_int(mistake => mistake.line_number)
  if not mistakes.is_empty() { fail Unreadable { mistakes } }
  index
}

// A line that could be read. `path` has the names down to the heading that it's about.
data Row { line_number: Int, line: Line, path: List<TypedName>, literal: Heading? }

data Open { indent: Size, path: List<TypedName>, literal: Heading }

fn rows_of(text: Str, edit mistakes: List<Mistake>) -> List<Row> {
  // The headings that the next line could go under.
  var open = List<Open>(), rows = List<Row>()
  for Source { line_number, indent, content } in logical_lines(text) {
    open.retain(above => above.indent < indent)
    line = rough_line.parse(content, is_main: open.is_empty()) catch bad {
      mistakes.push(Mistake { line_number, message: `can't read "` + bad.text + `" as a page` })
      continue
    }

    path = path_of(line, open.last().map(above => above.path) else []) else {
      mistakes.push(Mistake { line_number, message: "there's no heading" })
      continue
    }

    literal_name = rough_line.literal_name(content, is_main: open.is_empty()) else line.name
    literal = literal_name.map(name => under(open.last().map(above => above.literal), name))
    if literal is some(heading) { open.push(Open { indent, path, literal: heading }) }
    rows.push(Row { line_number, line, path, literal })
  }

  rows
}

data Source { line_number: Int, indent: Size, content: Text }

// Drops blank lines, and mends a list of pages that was broken over several.
fn logical_lines(text: Str) -> List<Source> {
  var sources = List<Source>()
  for at, line in without_invisibles(text).replace("\r\n", "\n").split_in(line_ends).list() {
    (margin, rest) = unicode.split_prefix_where(line, char => is_blank(char))
    content = Text(with_plain_spaces(rest).trim())
    if content.is_empty() { continue }

    indent = margin.char_list().sum(char => width_in_margin(char))
    if edit sources.last() is some(previous)
        and indent > previous.indent
        and rough_line.is_continued(previous.content, content) {
      previous.content.add(" {content}")
    } else {
      sources.push(Source { line_number: at + 1, indent, content })
    }
  }

  sources
}

const line_ends = ascii_set("\r\n")

// A page break or another control character takes up no room.
fn width_in_margin(char: Char) -> Size {
  if char == '\t' { 8 } else if unicode.category(char) is :space_separator { 1 } else { 0 }
}

// A thin or no-break space mustn't hide a page in a name. A tab stays, since it's like a comma.
fn with_plain_spaces(text: Str) -> Text {
  var plain = ""
  for char in text.chars {
    plain.push_char(if is_blank(char) and char != '\t' { ' ' } else { char })
  }

  plain
}

fn path_of(line: Line, above: List<TypedName>) -> List<TypedName>? {
  if line.name is some(guess) {
    return above + [TypedName { guess, readings: line.readings }]
  }

  if line.locators.is_empty() and not above.is_empty() { above } else { none }
}

fn under(parent: Heading?, name: Str) -> Heading {
  if parent is some(above) { above.child(name) } else { Heading.main(name) }
}

// A query isn't printed and may be removed, so a page at its end would be lost.
spec fn hides_no_page(queries: [Query]) -> Bool {
  every query in queries { not ends_in_page(query.target.spelling()) }
}

// Turns each reference into cross-references, a pair of synonyms or a query.
fn link(edit index: Index, pending: [Pending], aliases: Aliases) -> List<Mistake> {
  claim if hides_no_page(old index.queries) { hides_no_page(index.queries) }

  var directory = Directory.of(index.headings.keys())
  for alias, heading in aliases { directory.add_alias(alias, heading) }

  var routes = Routes.of(index), mistakes = List<Mistake>()
  for Pending { from, reference, .. } in pending {
    if reference.relation is not :same_as
        and directory.find(Target.read(reference.wording)) is some(to) {
      routes.add(from, to)
    }
  }

  for Pending { from, reference, line_number } in pending {
    invariant if hides_no_page(old index.queries) { hides_no_page(index.queries) }

    target = Target.read(reference.wording)
    named = directory.find(target)
    if reference.relation is :same_as {
      if named is some(other) and not from.is_in_line_with(other) {
        index.mark_synonyms(from, other) catch _ { panic("they aren't in line") }
      } else if named is none or not aliases.any((_, meant) => meant == from or meant == named) {
        // With an alias, two synonyms have merged, and that settles them.
        mistakes.push(Mistake {
          line_number,
          message: `no other heading is "` + reference.wording + `"`,
        })
      }

      continue
    }

    targets = routes.useful_targets(from, named)
    if targets.is_empty() {
      wording = reference.wording
      if reference.is_typed_with_page or ends_in_page(target.spelling()) {
        message = "the cross-reference to \"{wording}\" leads nowhere useful, and ends in a page"
        mistakes.push(Mistake { line_number, message })
      } else {
        index.add_query(Query { from, target })
      }
    }

    // A plain "see" says that the two mean the same, so pages under both ought to agree.
    is_synonym = reference.relation is :see and index.has_pages(from)
    for to in targets {
      index.add_pointer(from, to)
      if is_synonym {
        index.mark_synonyms(from, to) catch _ { panic("they aren't in line") }
      }
    }
  }

  mistakes
}
