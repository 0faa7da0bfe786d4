// One line of a rough index, such as "dogs, 4, 7-9. See also wolves; pets: care".
//
// A backslash makes the next character part of a name. Punctuation is looked for in a mask of the
// line, in which those pairs are blanked out, and the text is then cut from the line itself.
import ./heading { Heading }
import ./locator { Locator }
import ./words { tidy_name }

pub table Relation | opening: Str {
  see_also         | "see also "
  see              | "see "
  same_as          | "same as "
}

// `wording` names the other heading, and still has its backslashes.
pub data Reference { relation: Relation, wording: Text }

// A line with no name has only references, which belong to the heading above it.
pub data Line { name: Text?, locators: List<Locator> = [], references: List<Reference> = [] }

pub data BadPage { text: Text }

// `line` has no indentation. A main heading always has a name, even if that's "See No Evil".
pub fn parse(line: Str, is_main: Bool) -> Line {
  mask = mask_of(line)
  start = find_references(mask, is_main) else return parse_heading(line)

  before = line[..start].trim_end()
  is_bracketed = mask[..start].trim_end().ends_with("(")
  if is_bracketed {
    end = if mask.find_last(')') is some(at) and at > start { at } else { line.size }
    after = trim_unescaped(line[end..].trim_prefix(")"), ".")
    heading = parse_heading("{before.trim_suffix("(")}{after}")
    return Line { ..heading, references: parse_references(line[start..end]) }
  }

  head = if ends_in_initial(before) { before } else { trim_unescaped(before, ".") }
  Line { ..parse_heading(head), references: parse_references(line[start..]) }
}

// True if the line breaks off in a list of pages, and `next` carries on with it.
pub fn is_continued(line: Str, next: Str) -> Bool {
  mask_of(line).ends_with(",") and is_meant_as_page(next.cut(',').0.trim())
}

// Spells a name with as few backslashes as it takes to be read back.
pub fn spell_name(name: Str) -> Text {
  for specials in ["", ","] {
    spelling = escape(name, specials)
    line = parse(spelling, is_main: false) catch _ { continue }
    if line == (Line { name }) { return spelling }
  }

  escape(name, ",.:;(sS")
}

// Spells a heading as the wording of a reference.
pub fn spell_target(heading: Heading) -> Text {
  heading.names.map(name => escape(name, ":;")).join(": ")
}

fn parse_heading(text: Str) -> Line {
  // A tab or two spaces can take the place of a comma.
  mask = mask_of(text).replace("\t", ",").replace("  ", ", ")
  var name_size = 0, at = 0, locators = List<Locator>()
  for masked in mask.split(',') {
    field = text[at..at + masked.size].trim()
    if at == 0 or (locators.is_empty() and not is_meant_as_page(field)) {
      name_size = at + masked.size
    } else if not field.is_empty() {
      locators.push(Locator.parse(field.trim_chars(closing_marks))
        else fail BadPage { text: field })
    }

    at += masked.size + 1
  }

  Line { name: tidy_name(unescape(trim_unescaped(text[..name_size], ",:; \t"))), locators }
}

const closing_marks = ascii_set(".:;")
const digits = ascii_set("0123456789")

// A mistyped page has to be refused, or it would be lost in the name. "3rd Earl" isn't one.
fn is_meant_as_page(field: Str) -> Bool {
  if Locator.parse(field.trim_chars(closing_marks)) is not none { return true }
  digit_count = field.skip(0, digits)
  digit_count > 0
    and not ["st", "nd", "rd", "th"].any(ending => field[digit_count..].starts_with(ending))
}

// "See" starts a reference only after punctuation, so that "Holy See" and "Rome, See of" are names.
fn find_references(mask: Str, is_main: Bool) -> Size? {
  for at, byte in mask.bytes {
    if byte is not 's' | 'S' { continue }
    relation = relation_at(mask[at..]) else continue
    previous = mask[..at].trim_end().bytes.last()
    is_start = match (relation, previous) {
      (_, none) => not is_main
      (:same_as, _) => false
      (_, some('(')) => not (is_main and at == 1)
      (_, some('.' | ';')) => true
      (:see, some(mark)) => mark == ',' and byte == 's'
      (:see_also, some(mark)) => mark == ',' or mask[at - 1].is_space()
    }

    if is_start { return at }
  }

  none
}

fn relation_at(text: Str) -> Relation? {
  for relation in Relation.all {
    if text.first_bytes(relation.opening.size).equals_no_case_ascii(relation.opening) {
      return relation
    }
  }

  none
}

fn parse_references(text: Str) -> List<Reference> {
  var references = List<Reference>(), relation = Relation.see, at = 0
  for masked in mask_of(text).split(';') {
    var wording = text[at..at + masked.size].trim()
    if relation_at(wording) is some(stated) {
      relation = stated
      wording = wording[stated.opening.size..]
    }

    if tidy_name(wording) is some(tidied) {
      references.push(Reference { relation, wording: tidied })
    }

    at += masked.size + 1
  }

  references
}

// The last period of "Smith, J." or "U.S." is part of the name, but not that of "vitamin C.".
fn ends_in_initial(text: Str) -> Bool {
  text.last_bytes(2).bytes is ['A'..='Z', '.']
    and text[..text.size - 2].trim_end().bytes.last() is some(',' | '.')
}

fn trim_unescaped(text: Str, marks: Str) -> Str {
  kept = mask_of(text).bytes.find_last_where(byte => not marks.bytes.has(byte)) else return ""
  text[..kept + 1]
}

fn mask_of(text: Str) -> Text {
  var mask = "", is_escaped = false
  for char in text.chars {
    if is_escaped or char == '\\' {
      mask.add("_".repeat(char.utf8_size()))
    } else {
      mask.push_char(char)
    }

    is_escaped = char == '\\' and not is_escaped
  }

  mask
}

fn escape(text: Str, specials: Str) -> Text {
  var escaped = ""
  for char in text.chars {
    if char == '\\' or specials.char_list().has(char) { escaped.push('\\') }
    escaped.push_char(char)
  }

  escaped
}

fn unescape(text: Str) -> Text {
  var plain = "", is_escaped = false
  for char in text.chars {
    is_escaped = char == '\\' and not is_escaped
    if not is_escaped { plain.push_char(char) }
  }

  plain
}
