// One line of a rough index, such as "dogs, 4, 7-9. See also wolves; pets: care".
import ./escapes { escape_bare, mask_of, trim_unescaped, unescape }
import ./locator { Locator, is_run_on_roman }
import ./periods { stop_as_comma, with_and_without_period, with_period_outside, without_full_stop }
import ./relation { Relation }
import ./stops { find_stop, last_mark }
import ./words { digits, tidy_name }

// `wording` names the other heading, and still has its backslashes. It's been tidied, which hides a
// page after a tab or two spaces, so `is_typed_with_page` says whether it ended in one before that.
pub data Reference { relation: Relation, wording: Text, is_typed_with_page: Bool = false }

pub data Line {
  // A line with no name has only references, which belong to the heading above it.
  name: Text?,
  // If the name ends at a period before "See", `name` is a guess, and these are all that it could
  // be, starting with the one that was typed. Otherwise there are none.
  readings: List<Text> = [],
  locators: List<Locator> = [],
  references: List<Reference> = [],
}

pub data BadPage { text: Text }

// `line` has no indentation. A main heading always has a name, even if that's "See No Evil".
pub fn parse(line: Str, is_main: Bool) -> Line {
  var rest = Text(line), references = List<Reference>(), readings = List<Text>()
  while find_references(mask_of(rest), is_main) is some(start) {
    mask = mask_of(rest)
    before = rest[..start].trim_end()
    if readings.is_empty() { readings = readings_of(before.trim_suffix("(").trim_end()) }
    if not mask[..start].trim_end().ends_with("(") {
      references.append(parse_references(rest[start..]))
      rest = stop_as_comma(before) else without_full_stop(before)
      break
    }

    // The line goes on as if the parentheses weren't there.
    end = start + size_to_closing(mask[start..])
    references.append(parse_references(rest[start..end]))
    lead = before.trim_suffix("(")
    after = rest[end..].trim_prefix(")")
    rest = "{stop_as_comma(lead.trim_end()) else lead}{if after == "." { "" } else { after }}"
  }

  // More of the name may have followed the parentheses.
  parsed = parse_heading(rest)
  if not (parsed.name is some(name) and readings.has(name)) { readings.clear() }
  Line { ..parsed, readings, references }
}

// The names that `lead`, the text before a cross-reference, could give if it ends at a period.
fn readings_of(lead: Str) -> List<Text> {
  var readings = List<Text>()
  for text in with_and_without_period(lead) {
    line = parse_heading("{text},") catch _ { return [] }
    if not line.locators.is_empty() { return [] }
    if line.name is some(name) { readings.push_unique(name) }
  }

  readings
}

// `mask` follows an opening parenthesis. If that's never closed, the last closing one has to do.
fn size_to_closing(mask: Str) -> Size {
  var depth = 0
  for at, byte in mask.bytes {
    if byte == ')' and depth == 0 { return at }
    if byte == ')' { depth -= 1 } else if byte == '(' { depth += 1 }
  }

  mask.find_last(')') else mask.size
}

// True if the line breaks off in a list of pages, and `next` carries on with it.
pub fn is_continued(line: Str, next: Str) -> Bool {
  if last_mark(mask_of(line)) != ',' { return false }

  mask = mask_of(next)
  end = find_references(mask, is_main: false) else mask.size
  lead = mask[..end].trim_end().trim_suffix("(")
  is_meant_as_page(with_commas(lead).cut(',').0.trim())
}

// True if `wording` ends in what would be a page after a name, as "cats, 7" and “Ode,” 14 do.
pub fn ends_in_page(wording: Str) -> Bool {
  mask = with_commas(mask_of(trim_unescaped(wording, ",.:; \t")))
  for end in 1..mask.size {
    if not mask.is_boundary(end) { continue }
    ends_name = mask[end - 1] == ',' or find_stop(mask[..end]) is not none
    if ends_name and is_page(mask[end..].trim()) { return true }
  }

  false
}

fn parse_heading(typed: Str) -> Line {
  text = with_comma_before_pages(typed)
  var name_size = 0, at = 0, locators = List<Locator>()
  for masked in with_commas(mask_of(text)).split(',') {
    field = text[at..at + masked.size].trim()
    if at == 0 or (locators.is_empty() and not is_meant_as_page(field)) {
      name_size = at + masked.size
    } else if not field.is_empty() {
      locators.push(Locator.parse(field.trim_chars(closing_marks))
        else fail BadPage { text: field })
    }

    at += masked.size + 1
  }

  Line { name: tidy_name(unescape(trim_unescaped(text[..name_size], ",:; \t"))), locators }
}

// A tab or two spaces can take the place of a comma.
fn with_commas(mask: Str) -> Text { mask.replace("\t", ",").replace("  ", ", ") }

const closing_marks = ascii_set(".:;")

fn is_page(field: Str) -> Bool { Locator.parse(field.trim_chars(closing_marks)) is not none }

// A mistyped page has to be refused, or it would be lost in the name. "3rd Earl" isn't one.
fn is_meant_as_page(field: Str) -> Bool {
  if is_page(field) or is_run_on_roman(field.trim_chars(closing_marks)) { return true }
  digit_count = field.skip(0, digits)
  digit_count > 0
    and not ["st", "nd", "rd", "th"].any(ending => field[digit_count..].starts_with(ending))
}

// "See" starts a reference only after punctuation, a tab or two spaces, so that "Holy See" and
// "Rome, See of" are names.
fn find_references(mask: Str, is_main: Bool) -> Size? {
  for at, byte in mask.bytes {
    if byte is not 's' | 'S' { continue }
    (relation, _) = split_opening(mask[at..]) else continue
    before = mask[..at].trim_end()
    is_start = match (relation, last_mark(before)) {
      (_, none) => not is_main
      (:same_as, _) => false
      (_, some('(')) => not (is_main and at == 1)
      (_, some('.' | ';' | '?' | '!')) => true
      _ if with_commas(mask[before.size..at]).contains(",") => true
      (:see, some(mark)) => mark == ',' and byte == 's'
      (:see_also, some(mark)) => mark == ',' or mask[at - 1].is_space()
    }

    if is_start { return at }
  }

  none
}

// The relation that `text` opens with, and what follows. "See" and "See also" may have a colon.
fn split_opening(text: Str) -> (Relation, Str)? {
  for relation in Relation.all {
    opening = text.first_bytes(relation.words.size)
    if not opening.equals_no_case_ascii(relation.words) { continue }

    rest = text[opening.size..]
    has_colon = relation is not :same_as and rest.starts_with(":") and rest != ":"
    if has_colon or rest.starts_with(" ") { return (relation, rest[1..]) }
  }

  none
}

fn parse_references(text: Str) -> List<Reference> {
  var references = List<Reference>(), relation = Relation.see, at = 0
  for masked in mask_of(text).split(';') {
    var wording = text[at..at + masked.size].trim()
    if split_opening(wording) is some((stated, rest)) {
      relation = stated
      wording = rest
    }

    if tidy_name(wording) is some(tidied) {
      meant = if relation is :same_as { tidied } else { with_period_outside(tidied) }

      // Tidying turns a Greek question mark into a semicolon.
      references.push(Reference {
        relation,
        wording: escape_bare(meant, [";"]),
        is_typed_with_page: ends_in_page(wording),
      })
    }

    at += masked.size + 1
  }

  references
}

// Turns “Ode,” 14 into “Ode”, 14. It does so for a mistyped page too, to have that refused, but
// only after a comma, and not for a year with more of the name, as in “Help,” 1965 film.
fn with_comma_before_pages(text: Str) -> Text {
  mask = mask_of(text)
  for end in 1..mask.size {
    if not mask.is_boundary(end) { continue }
    at = find_stop(mask[..end]) else continue
    after = with_commas(mask[end..].trim_start())
    field = after.cut(',').0.trim()
    is_dated = field.skip(0, digits) == 4 and field.bytes.any(byte => byte.is_letter())
    if is_page(field) or (mask[at] == ',' and is_meant_as_page(field) and not is_dated) {
      return "{stop_as_comma(text[..end]) else panic("it ends with a stop")}{text[end..]}"
    }
  }

  text
}
