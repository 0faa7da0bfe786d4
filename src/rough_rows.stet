// Splits a rough index into lines, and nests them by their indentation.
import unicode
import ./periods { TypedName }
import ./rough_line { Line }
import ./words { is_blank, without_invisibles }

pub data Mistake { line_number: Int, message: Text }

// A line that could be read.
pub data Row {
  line_number: Int,
  content: Text,
  line: Line,
  // The position of the row that it's indented under.
  parent: Size?,
  // The names down to the heading that it's about.
  path: List<TypedName>,
}

// A row that the next line could go under.
data Open { indent: Size, row: Size }

pub fn rows_of(text: Str, edit mistakes: List<Mistake>) -> List<Row> {
  var open = List<Open>(), rows = List<Row>()
  for Source { line_number, indent, content } in logical_lines(text) {
    open.retain(above => above.indent < indent)
    parent = open.last().map(above => above.row)
    line = rough_line.parse(content, is_main: parent is none) catch bad {
      mistakes.push(Mistake { line_number, message: `can't read "` + bad.text + `" as a page` })
      continue
    }

    path = path_of(line, if parent is some(row) { rows[row].path } else { [] }) else {
      mistakes.push(Mistake { line_number, message: "there's no heading" })
      continue
    }

    open.push(Open { indent, row: rows.size })
    rows.push(Row { line_number, content, line, parent, path })
  }

  rows
}

fn path_of(line: Line, above: List<TypedName>) -> List<TypedName>? {
  if line.name is some(guess) {
    return above + [TypedName { guess, readings: line.readings }]
  }

  if line.locators.is_empty() and not above.is_empty() { above } else { none }
}

data Source { line_number: Int, indent: Size, content: Text }

// Drops blank lines, and mends a list of pages that was broken over several.
fn logical_lines(text: Str) -> List<Source> {
  var sources = List<Source>()
  for at, line in without_invisibles(text).replace("\r\n", "\n").split_in(line_ends).list() {
    (margin, rest) = unicode.split_prefix_where(line, char => is_blank(char))
    content = Text(with_plain_spaces(rest).trim())
    if content.is_empty() { continue }

    indent = margin.char_list().sum(char => width_in_margin(char))
    if edit sources.last() is some(previous)
        and indent > previous.indent
        and rough_line.is_continued(previous.content, content) {
      previous.content.add(" {content}")
    } else {
      sources.push(Source { line_number: at + 1, indent, content })
    }
  }

  sources
}

const line_ends = ascii_set("\r\n")

// A page break or another control character takes up no room.
fn width_in_margin(char: Char) -> Size {
  if char == '\t' { 8 } else if unicode.category(char) is :space_separator { 1 } else { 0 }
}

// A thin or no-break space mustn't hide a page in a name. A tab stays, since it's like a comma.
fn with_plain_spaces(text: Str) -> Text {
  var plain = ""
  for char in text.chars {
    plain.push_char(if is_blank(char) and char != '\t' { ' ' } else { char })
  }

  plain
}
