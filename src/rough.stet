// Reads a rough index, follows its references, and writes work in progress in the same form.
import unicode
import ./heading { Heading }
import ./index { Index, Query }
import ./outline { Entry }
import ./rough_line {
  Reference, Relation, closing_quotes, keep_inner_period, spell_name, spell_target,
}

pub data Mistake { line_number: Int, message: Text }
pub data Unreadable { mistakes: List<Mistake> }

// A reference can't be followed until every heading has been read.
data Pending { from: Heading, reference: Reference, line_number: Int }

// Work in progress may have been saved with `“Ode,” 14` as a name, and with references to that. So
// a heading also answers to its literal names.
type Aliases = Map<Heading, Heading>

data Open { indent: Size, heading: Heading, literal: Heading }

pub fn read(text: Str) -> Index {
  var index = Index.new(), pending = List<Pending>(), mistakes = List<Mistake>()

  // The headings that the next line could go under.
  var open = List<Open>(), aliases: Aliases = Map()
  for Source { line_number, indent, content } in logical_lines(text) {
    open.retain(above => above.indent < indent)
    parent = open.last().map(above => above.heading)
    line = rough_line.parse(content, is_main: parent is none) catch bad {
      mistakes.push(Mistake { line_number, message: `can't read "` + bad.text + `" as a page` })
      continue
    }

    heading = heading_of(line, parent) else {
      mistakes.push(Mistake { line_number, message: "there's no heading" })
      continue
    }

    if line.name is some(name) {
      literal_name = rough_line.literal_name(content, is_main: parent is none) else name
      literal = under(open.last().map(above => above.literal), literal_name)
      if literal != heading { aliases[literal] = heading }
      open.push(Open { indent, heading, literal })
    }

    index.add(heading, line.locators)
    for reference in line.references {
      pending.push(Pending { from: heading, reference, line_number })
    }
  }

  mistakes.extend(link(edit index, pending, aliases))
  if not mistakes.is_empty() { fail Unreadable { mistakes } }
  index
}

// Unlike the finished index, this keeps synonyms and queries, and wraps no lines.
pub fn write(entries: [Entry]) -> Text {
  var text = ""
  for entry in entries {
    indent = "  ".repeat(entry.heading.depth())
    text.add("{indent}{spell_name(entry.heading.name())}")
    if not entry.pages.is_empty() { text.add(", {entry.pages.label()}") }
    text.add("\n")

    for wording in entry.targets.map(target => spell_target(target)) + entry.queries {
      // "see" and "also rans" would be read back as "see also" and "rans".
      words = if wording.lower_ascii().starts_with("also ") {
        "see also"
      } else {
        entry.pointer_words()
      }

      text.add("{indent}  {words} {wording}\n")
    }

    for synonym in entry.synonyms { text.add("{indent}  same as {spell_target(synonym)}\n") }
  }

  text
}

data Source { line_number: Int, indent: Size, content: Text }

// Drops blank lines, and mends a list of pages that was broken over several.
fn logical_lines(text: Str) -> List<Source> {
  var sources = List<Source>()
  for at, line in text.trim_prefix("\u{feff}").replace("\r\n", "\n").split_in(line_ends).list() {
    (margin, rest) = unicode.split_prefix_where(line, char => char.is_space())
    content = unicode.trim(rest).replace("\u{a0}", " ")
    if content.is_empty() { continue }

    indent = margin.char_count() + 7 * margin.count("\t")
    if edit sources.last() is some(previous)
        and indent > previous.indent
        and rough_line.is_continued(previous.content, content) {
      previous.content.add(" {content}")
    } else {
      sources.push(Source { line_number: at + 1, indent, content })
    }
  }

  sources
}

const line_ends = ascii_set("\r\n")

fn heading_of(line: rough_line.Line, parent: Heading?) -> Heading? {
  name = line.name else return if line.locators.is_empty() { parent } else { none }
  under(parent, name)
}

fn under(parent: Heading?, name: Str) -> Heading {
  if parent is some(above) { above.child(name) } else { Heading.main(name) }
}

// Turns each reference into cross-references, a pair of synonyms or a query.
fn link(edit index: Index, pending: [Pending], aliases: Aliases) -> List<Mistake> {
  var directory = Directory.of(index.headings.keys())
  for alias, heading in aliases { directory.add_alias(alias, heading) }

  var routes = Routes.of(index), mistakes = List<Mistake>()
  for Pending { from, reference, .. } in pending {
    if reference.relation is not :same_as and directory.find(reference.wording) is some(to) {
      routes.add(from, to)
    }
  }

  for Pending { from, reference, line_number } in pending {
    named = directory.find(reference.wording)
    if reference.relation is :same_as {
      if named is some(other) and not from.is_in_line_with(other) {
        index.mark_synonyms(from, other) catch _ { panic("they aren't in line") }
      } else if named is none or not aliases.any((_, meant) => meant == from or meant == named) {
        // With an alias, two synonyms have merged, and that settles them.
        mistakes.push(Mistake {
          line_number,
          message: `no other heading is "` + reference.wording + `"`,
        })
      }

      continue
    }

    targets = routes.useful_targets(from, named)
    if targets.is_empty() { index.add_query(Query { from, wording: reference.wording }) }

    // A plain "see" says that the two mean the same, so pages under both ought to agree.
    is_synonym = reference.relation is :see and index.has_pages(from)
    for target in targets {
      index.refer(from, target) catch _ { panic("a chain ends at a heading with pages") }
      if is_synonym {
        index.mark_synonyms(from, target) catch _ { panic("they aren't in line") }
      }
    }
  }

  mistakes
}

// Turns each query that now leads somewhere useful into what reading it afresh would make. Once is
// enough, since a mended query leads nowhere that its wording didn't.
pub fn mend_queries(edit index: Index) {
  if index.queries.is_empty() { return }

  directory = Directory.of(index.headings.keys())
  asked = index.queries.map(query => (query, directory.find(query.wording)))
  var routes = Routes.of(index)
  for (query, named) in asked {
    if named is some(to) { routes.add(query.from, to) }
  }

  for (query, named) in asked {
    targets = routes.useful_targets(query.from, named)
    if not targets.is_empty() { index.remove_query(query) }
    for target in targets {
      index.refer(query.from, target) catch _ { panic("a chain ends at a heading with pages") }
    }
  }
}

// Where a reader can go. `onward` has the headings that each one's references name.
type Routes { with_pages: Set<Heading> = Set(), onward: Map<Heading, List<Heading>> = Map() }

fn Routes.of(index: Index) -> Routes {
  var routes = Routes {}
  for heading, pages in index.headings {
    if pages.is_empty() { continue }
    for depth in 0..=heading.depth() { routes.with_pages.add(heading.ancestor(depth)) }
  }

  for pointer in index.pointers { routes.add(pointer.from, pointer.to) }
  routes
}

fn Routes.add(edit self, from: Heading, to: Heading) { @onward.get_or_insert(from, []).push(to) }

// Where a reference to `named` should send the readers of `from`. If that's nowhere, it's a query.
fn Routes.useful_targets(self, from: Heading, named: Heading?) -> List<Heading> {
  start = named else return []
  @chain_ends(start).filter(end => not from.is_in_line_with(end))
}

// The headings with pages that a reader reaches from `start`, through any that merely redirect.
fn Routes.chain_ends(self, start: Heading) -> List<Heading> {
  var reached = Set.of([start]), ends = List<Heading>(), next = 0
  while next < reached.size {
    heading = reached.key_at(next)
    if @with_pages.has(heading) {
      ends.push(heading)
    } else if @onward.get(heading) is some(targets) {
      reached.extend(targets)
    }

    next += 1
  }

  ends
}

// Finds the heading that a reference means.
type Directory { exact: Map<Text, Heading>, loose: Map<Text, List<Heading>> }

fn Directory.of(headings: [Heading]) -> Directory {
  Directory {
    exact: Map.of(headings, heading => (spell_target(heading), heading)),
    loose: headings.group_by(heading => loose_key(spell_target(heading))),
  }
}

fn Directory.add_alias(edit self, alias: Heading, heading: Heading) {
  _ = @exact.get_or_insert(spell_target(alias), heading)
}

fn Directory.find(self, wording: Str) -> Heading? {
  unstopped = keep_inner_period(wording.trim_suffix("."))
  for spelling in [wording, unstopped[..], wording.trim_prefix("under ")] {
    if @exact.get(spelling) is some(heading) { return heading }
    if @loose.get(loose_key(spelling)) is some([only]) { return only }
  }

  none
}

// Case doesn't count, and nor does the punctuation between a heading and its subheading, or on
// either side of a closing quotation mark.
fn loose_key(wording: Str) -> Text {
  var words = wording.split_in(separators).filter(word => not word.is_empty()).join(" ")
  for quote in closing_quotes {
    if words.contains(quote) { words = words.replace(" {quote}", quote) }
  }

  unicode.name_key(words)
}

const separators = ascii_set(` ,.:;\`)
