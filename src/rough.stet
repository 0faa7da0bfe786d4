// Reads a rough index, and follows its references.
import unicode
import ./heading { Heading }
import ./index { Index, Pointer, Query, has_same_pages, headings_with_pages }
import ./periods { TypedName, headings_meant, keep_inner_period }
import ./rough_line { Line, Reference, ends_in_page }
import ./spelling { spell_query, spell_target }
import ./stops { closing_quotes }
import ./target { Target }
import ./words { is_blank, without_invisibles }

pub data Mistake { line_number: Int, message: Text }
pub data Unreadable { mistakes: List<Mistake> }

// A reference can't be followed until every heading has been read.
data Pending { from: Heading, reference: Reference, line_number: Int }

// Work in progress may have been saved with `“Ode,” 14` as a name, and with references to that. So
// a heading also answers to its literal names.
type Aliases = Map<Heading, Heading>

pub fn read(text: Str) -> Index {
  claim if succeeds { hides_no_page(result.queries) }

  var mistakes = List<Mistake>()
  rows = rows_of(text, edit mistakes)

  var index = Index.new(), pending = List<Pending>(), aliases: Aliases = Map()
  for at, heading in headings_meant(rows.map(row => row.path)) {
    Row { line_number, line, literal, .. } = rows[at]
    if literal is some(alias) and alias != heading { aliases[alias] = heading }
    index.add(heading, line.locators)
    for reference in line.references {
      pending.push(Pending { from: heading, reference, line_number })
    }
  }

  mistakes.extend(link(edit index, pending, aliases))
  mistakes.sort_by_int(mistake => mistake.line_number)
  if not mistakes.is_empty() { fail Unreadable { mistakes } }
  index
}

// A line that could be read. `path` has the names down to the heading that it's about.
data Row { line_number: Int, line: Line, path: List<TypedName>, literal: Heading? }

data Open { indent: Size, path: List<TypedName>, literal: Heading }

fn rows_of(text: Str, edit mistakes: List<Mistake>) -> List<Row> {
  // The headings that the next line could go under.
  var open = List<Open>(), rows = List<Row>()
  for Source { line_number, indent, content } in logical_lines(text) {
    open.retain(above => above.indent < indent)
    line = rough_line.parse(content, is_main: open.is_empty()) catch bad {
      mistakes.push(Mistake { line_number, message: `can't read "` + bad.text + `" as a page` })
      continue
    }

    path = path_of(line, open.last().map(above => above.path) else []) else {
      mistakes.push(Mistake { line_number, message: "there's no heading" })
      continue
    }

    literal_name = rough_line.literal_name(content, is_main: open.is_empty()) else line.name
    literal = literal_name.map(name => under(open.last().map(above => above.literal), name))
    if literal is some(heading) { open.push(Open { indent, path, literal: heading }) }
    rows.push(Row { line_number, line, path, literal })
  }

  rows
}

data Source { line_number: Int, indent: Size, content: Text }

// Drops blank lines, and mends a list of pages that was broken over several.
fn logical_lines(text: Str) -> List<Source> {
  var sources = List<Source>()
  for at, line in without_invisibles(text).replace("\r\n", "\n").split_in(line_ends).list() {
    (margin, rest) = unicode.split_prefix_where(line, char => is_blank(char))
    content = Text(with_plain_spaces(rest).trim())
    if content.is_empty() { continue }

    indent = margin.char_list().sum(char => width_in_margin(char))
    if edit sources.last() is some(previous)
        and indent > previous.indent
        and rough_line.is_continued(previous.content, content) {
      previous.content.add(" {content}")
    } else {
      sources.push(Source { line_number: at + 1, indent, content })
    }
  }

  sources
}

const line_ends = ascii_set("\r\n")

// A page break or another control character takes up no room.
fn width_in_margin(char: Char) -> Size {
  if char == '\t' { 8 } else if unicode.category(char) is :space_separator { 1 } else { 0 }
}

// A thin or no-break space mustn't hide a page in a name. A tab stays, since it's like a comma.
fn with_plain_spaces(text: Str) -> Text {
  var plain = ""
  for char in text.chars {
    plain.push_char(if is_blank(char) and char != '\t' { ' ' } else { char })
  }

  plain
}

fn path_of(line: Line, above: List<TypedName>) -> List<TypedName>? {
  if line.name is some(guess) {
    return above + [TypedName { guess, readings: line.readings }]
  }

  if line.locators.is_empty() and not above.is_empty() { above } else { none }
}

fn under(parent: Heading?, name: Str) -> Heading {
  if parent is some(above) { above.child(name) } else { Heading.main(name) }
}

// A query isn't printed and may be removed, so a page at its end would be lost.
spec fn hides_no_page(queries: [Query]) -> Bool {
  every query in queries { not ends_in_page(query.target.spelling()) }
}

// Turns each reference into cross-references, a pair of synonyms or a query.
fn link(edit index: Index, pending: [Pending], aliases: Aliases) -> List<Mistake> {
  claim if hides_no_page(old index.queries) { hides_no_page(index.queries) }

  var directory = Directory.of(index.headings.keys())
  for alias, heading in aliases { directory.add_alias(alias, heading) }

  var routes = Routes.of(index), mistakes = List<Mistake>()
  for Pending { from, reference, .. } in pending {
    if reference.relation is not :same_as
        and directory.find(Target.read(reference.wording)) is some(to) {
      routes.add(from, to)
    }
  }

  for Pending { from, reference, line_number } in pending {
    invariant if hides_no_page(old index.queries) { hides_no_page(index.queries) }

    target = Target.read(reference.wording)
    named = directory.find(target)
    if reference.relation is :same_as {
      if named is some(other) and not from.is_in_line_with(other) {
        index.mark_synonyms(from, other) catch _ { panic("they aren't in line") }
      } else if named is none or not aliases.any((_, meant) => meant == from or meant == named) {
        // With an alias, two synonyms have merged, and that settles them.
        mistakes.push(Mistake {
          line_number,
          message: `no other heading is "` + reference.wording + `"`,
        })
      }

      continue
    }

    targets = routes.useful_targets(from, named)
    if targets.is_empty() {
      wording = reference.wording
      if reference.is_typed_with_page or ends_in_page(target.spelling()) {
        message = "the cross-reference to \"{wording}\" leads nowhere useful, and ends in a page"
        mistakes.push(Mistake { line_number, message })
      } else {
        index.add_query(Query { from, target })
      }
    }

    // A plain "see" says that the two mean the same, so pages under both ought to agree.
    is_synonym = reference.relation is :see and index.has_pages(from)
    for to in targets {
      index.add_pointer(from, to)
      if is_synonym {
        index.mark_synonyms(from, to) catch _ { panic("they aren't in line") }
      }
    }
  }

  mistakes
}

// Turns each query that now leads somewhere useful into what reading it afresh would make. Once is
// enough, since a mended query leads nowhere that its wording didn't.
pub fn mend_queries(edit index: Index) {
  claim has_same_pages(old index.headings, index.headings)
  claim is_mended(old index, index, asked_in(old index))

  // What led to an emptied heading waits for that very name, however like it another is.
  claim every query in old index.queries {
    if query.target is :exact(heading) and not (old index).has(heading) { index.queries.has(query) }
  }

  if index.queries.is_empty() { return }
  mend(edit index, asked_in(index))
}

// A query, and the heading that its target names.
data Asked { query: Query, named: Heading? }

fn asked_in(index: Index) -> List<Asked> {
  claim result.size == index.queries.size
  claim every at, asked in result { asked.query == index.queries[at] }
  claim is_consistent(result)
  claim every asked in result {
    if asked.query.target is :exact(heading) {
      asked.named == if index.has(heading) { heading } else { none }
    }
  }

  directory = Directory.of(index.headings.keys())
  index.queries.map(query => Asked { query, named: directory.find(query.target) })
}

spec fn is_consistent(asked: [Asked]) -> Bool {
  every a in asked {
    every b in asked { a.query != b.query or a.named == b.named }
  }
}

spec fn is_mended(before: Index, after: Index, asked: [Asked]) -> Bool {
  loses_nothing = (every pointer in before.pointers { after.pointers.has(pointer) })
    and every each in asked { is_settled(before, after, each) }
  invents_nothing = (every query in after.queries { before.queries.has(query) })
    and every pointer in after.pointers {
      before.pointers.has(pointer) or is_asked_for(before, after, asked, pointer)
    }

  loses_nothing and invents_nothing
}

// A query is gone only if a cross-reference has taken its place, and one that names a heading that
// it could lead to is gone.
spec fn is_settled(before: Index, after: Index, asked: Asked) -> Bool {
  if after.queries.has(asked.query) {
    not (asked.named is some(to)
      and before.has_pages(to)
      and not asked.query.from.is_in_line_with(to))
  } else {
    any pointer in after.pointers { answers(before, pointer, asked) }
  }
}

spec fn is_asked_for(before: Index, after: Index, asked: [Asked], pointer: Pointer) -> Bool {
  any each in asked {
    answers(before, pointer, each) and not after.queries.has(each.query)
  }
}

// It leads to the heading that was named, unless that has no pages.
spec fn answers(index: Index, pointer: Pointer, asked: Asked) -> Bool {
  pointer.from == asked.query.from
    and asked.named is some(to)
    and (pointer.to == to or not index.has_pages(to))
}

fn mend(edit index: Index, asked: [Asked]) {
  proved require is_consistent(asked) and every each in asked { index.queries.has(each.query) }

  claim has_same_pages(old index.headings, index.headings)
  claim is_mended(old index, index, asked)

  var routes = Routes.of(index)
  for Asked { query, named } in asked {
    if named is some(to) { routes.add(query.from, to) }
  }

  for at, Asked { query, named } in asked {
    invariant every heading: Heading { index.has_pages(heading) == (old index).has_pages(heading) }
    invariant every left in index.queries { (old index.queries).has(left) }
    invariant every each in asked {
      index.queries.has(each.query) or is_settled(old index, index, each)
    }

    invariant every each in asked[..at] { is_settled(old index, index, each) }
    invariant every pointer in index.pointers {
      (old index.pointers).has(pointer) or is_asked_for(old index, index, asked, pointer)
    }

    targets = routes.useful_targets(query.from, named)
    if not targets.is_empty() {
      replace_query(edit index, query, targets)
      prove answers(old index, Pointer { from: query.from, to: targets[0] }, asked[at])
    }
  }
}

fn replace_query(edit index: Index, query: Query, targets: [Heading]) {
  proved require every to in targets { index.has_pages(to) and not query.from.is_in_line_with(to) }

  claim has_same_pages(old index.headings, index.headings)
  claim every heading: Heading { index.has_pages(heading) == (old index).has_pages(heading) }
  claim every other: Query {
    index.queries.has(other) == ((old index.queries).has(other) and other != query)
  }

  claim every pointer: Pointer {
    index.pointers.has(pointer)
      == ((old index.pointers).has(pointer)
        or (pointer.from == query.from and targets.has(pointer.to)))
  }

  index.remove_query(query)
  for target in targets { index.add_pointer(query.from, target) }
}

// Where a reader can go. `onward` has the headings that each one's references name.
type Routes { with_pages: Set<Heading>, onward: Map<Heading, List<Heading>> = Map() }

fn Routes.of(index: Index) -> Routes {
  claim every heading: Heading { result.with_pages.has(heading) == index.has_pages(heading) }

  var routes = Routes { with_pages: headings_with_pages(index.headings) }
  for pointer in index.pointers { routes.add(pointer.from, pointer.to) }
  routes
}

fn Routes.add(edit self, from: Heading, to: Heading) { @onward.get_or_insert(from, []).push(to) }

// Where a reference to `named` should send the readers of `from`. If that's nowhere, it's a query.
fn Routes.useful_targets(self, from: Heading, named: Heading?) -> List<Heading> {
  claim every end in result { @with_pages.has(end) and not from.is_in_line_with(end) }
  claim if named is none { result.is_empty() }
  claim if named is some(to) and @with_pages.has(to) {
    result == if from.is_in_line_with(to) { [] } else { [to] }
  }

  start = named else return []
  @chain_ends(start).filter(end => not from.is_in_line_with(end))
}

// The headings with pages that a reader reaches from `start`, through any that merely redirect.
fn Routes.chain_ends(self, start: Heading) -> List<Heading> {
  claim every end in result { @with_pages.has(end) }
  claim if @with_pages.has(start) { result == [start] }

  var reached = Set.of([start]), ends = List<Heading>(), next = 0
  while next < reached.size {
    heading = reached.key_at(next)
    if @with_pages.has(heading) {
      ends.push(heading)
    } else if @onward.get(heading) is some(targets) {
      reached.extend(targets)
    }

    next += 1
  }

  ends
}

// Finds the heading that a reference means.
type Directory {
  headings: Set<Heading>,
  exact: Map<Text, Heading>,
  loose: Map<Text, List<Heading>>,
}

fn Directory.of(headings: [Heading]) -> Directory {
  var directory = Directory { headings: Set.of(headings), exact: Map(), loose: Map() }
  for heading in headings {
    wording = spell_target(heading)
    directory.exact[wording] = heading
    directory.loose.get_or_insert(loose_key(wording), []).push(heading)
    if ends_in_page(wording) { directory.exact[spell_query(heading)] = heading }
  }

  directory
}

fn Directory.add_alias(edit self, alias: Heading, heading: Heading) {
  _ = @exact.get_or_insert(spell_target(alias), heading)
}

fn Directory.find(self, target: Target) -> Heading? {
  match target {
    :typed(wording) => @find_like(wording)
    :exact(heading) => if @headings.has(heading) { heading } else { none }
  }
}

fn Directory.find_like(self, wording: Str) -> Heading? {
  unstopped = keep_inner_period(wording.trim_suffix("."))
  for variant in [wording, unstopped[..], wording.trim_prefix("under ")] {
    if @exact.get(variant) is some(heading) { return heading }
    if @loose.get(loose_key(variant)) is some([only]) { return only }
  }

  none
}

// Case doesn't count, and nor does the punctuation between a heading and its subheading, or on
// either side of a closing quotation mark.
fn loose_key(wording: Str) -> Text {
  var words = wording.split_in(separators).filter(word => not word.is_empty()).join(" ")
  for quote in closing_quotes {
    if words.contains(quote) { words = words.replace(" {quote}", quote) }
  }

  unicode.name_key(words)
}

const separators = ascii_set(` ,.:;\`)
