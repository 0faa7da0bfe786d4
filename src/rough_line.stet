// One line of a rough index, such as "dogs, 4, 7-9. See also wolves; pets: care".
//
// A stop is the comma, period, ? or ! that ends a quoted title, as in “Ode,” 14 or “Help!” See Joy.
import unicode
import ./escapes { escape_bare, mask_of, trim_unescaped, unescape }
import ./locator { Locator, is_run_on_roman }
import ./words { tidy_name }

pub table Relation | opening: Str {
  see_also         | "see also"
  see              | "see"
  same_as          | "same as"
}

// `wording` names the other heading, and still has its backslashes. It's been tidied, which hides a
// page after a tab or two spaces, so `is_typed_with_page` says whether it ended in one before that.
pub data Reference { relation: Relation, wording: Text, is_typed_with_page: Bool = false }

// A line with no name has only references, which belong to the heading above it.
// If the name ends at a period before "See", `spellings` has it with that period and then without.
pub data Line {
  name: Text?,
  spellings: List<Text> = [],
  locators: List<Locator> = [],
  references: List<Reference> = [],
}

pub data BadPage { text: Text }

// `line` has no indentation. A main heading always has a name, even if that's "See No Evil".
pub fn parse(line: Str, is_main: Bool) -> Line {
  var rest = Text(line), references = List<Reference>(), spellings = List<Text>()
  while find_references(mask_of(rest), is_main) is some(start) {
    mask = mask_of(rest)
    before = rest[..start].trim_end()
    if spellings.is_empty() { spellings = spellings_of(before.trim_suffix("(").trim_end()) }
    if not mask[..start].trim_end().ends_with("(") {
      references.append(parse_references(rest[start..]))
      rest = stop_as_comma(before) else without_full_stop(before)
      break
    }

    // The line goes on as if the parentheses weren't there.
    end = start + size_to_closing(mask[start..])
    references.append(parse_references(rest[start..end]))
    lead = before.trim_suffix("(")
    after = rest[end..].trim_prefix(")")
    rest = "{stop_as_comma(lead.trim_end()) else lead}{if after == "." { "" } else { after }}"
  }

  // More of the name may have followed the parentheses.
  parsed = parse_heading(rest)
  if not (parsed.name is some(name) and spellings.has(name)) { spellings.clear() }
  Line { ..parsed, spellings, references }
}

// What the name could be, if it ends at a period in `lead`, the text before a cross-reference.
fn spellings_of(lead: Str) -> List<Text> {
  mask = mask_of(lead)
  at = find_stop(mask) else lead.size - 1
  if mask.get(at) != '.' { return [] }

  // The last two differ from the second only if the period is doubled, or ends an ellipsis.
  texts: List<Text> = [
    lead,
    "{lead[..at]}{lead[at + 1..]}",
    without_full_stop(lead),
    trim_unescaped(lead, "."),
  ]
  var spellings = List<Text>()
  for text in Set.of(texts) {
    line = parse_heading("{text},") catch _ { return [] }
    if not line.locators.is_empty() { return [] }
    if line.name is some(name) { spellings.push_unique(name) }
  }

  spellings
}

fn without_full_stop(text: Str) -> Text {
  bare = trim_unescaped(text, ".")
  if bare != text and keeps_period("{bare}.") { "{bare}." } else { bare }
}

// `mask` follows an opening parenthesis. If that's never closed, the last closing one has to do.
fn size_to_closing(mask: Str) -> Size {
  var depth = 0
  for at, byte in mask.bytes {
    if byte == ')' and depth == 0 { return at }
    if byte == ')' { depth -= 1 } else if byte == '(' { depth += 1 }
  }

  mask.find_last(')') else mask.size
}

// An older file may have these in a name with no backslash, where they'd now end it.
const once_literal: List<Text> = closing_quotes + ["?", "!", ":"]

// The name that the line would have if those marks meant nothing, such as `“Ode,” 14`. It's none
// if the line has no such marks, or couldn't be read that way.
pub fn literal_name(line: Str, is_main: Bool) -> Text? {
  if not once_literal.any(mark => line.contains(mark)) { return none }

  literal = parse(escape_bare(line, once_literal), is_main) catch _ { return none }
  literal.name
}

// True if the line breaks off in a list of pages, and `next` carries on with it.
pub fn is_continued(line: Str, next: Str) -> Bool {
  if last_mark(mask_of(line)) != ',' { return false }

  mask = mask_of(next)
  end = find_references(mask, is_main: false) else mask.size
  lead = mask[..end].trim_end().trim_suffix("(")
  is_meant_as_page(with_commas(lead).cut(',').0.trim())
}

// True if `wording` ends in what would be a page after a name, as "cats, 7" and “Ode,” 14 do.
pub fn ends_in_page(wording: Str) -> Bool {
  mask = with_commas(mask_of(trim_unescaped(wording, ",.:; \t")))
  for end in 1..mask.size {
    if not mask.is_boundary(end) { continue }
    ends_name = mask[end - 1] == ',' or find_stop(mask[..end]) is not none
    if ends_name and is_page(mask[end..].trim()) { return true }
  }

  false
}

// Escapes the period of “Dombey and Co.”, which would be taken to end a cross-reference.
pub fn keep_inner_period(wording: Str) -> Text {
  at = find_inner_period(wording) else return wording
  "{wording[..at]}\\{wording[at..]}"
}

fn parse_heading(typed: Str) -> Line {
  text = with_comma_before_pages(typed)
  var name_size = 0, at = 0, locators = List<Locator>()
  for masked in with_commas(mask_of(text)).split(',') {
    field = text[at..at + masked.size].trim()
    if at == 0 or (locators.is_empty() and not is_meant_as_page(field)) {
      name_size = at + masked.size
    } else if not field.is_empty() {
      locators.push(Locator.parse(field.trim_chars(closing_marks))
        else fail BadPage { text: field })
    }

    at += masked.size + 1
  }

  Line { name: tidy_name(unescape(trim_unescaped(text[..name_size], ",:; \t"))), locators }
}

// A tab or two spaces can take the place of a comma.
fn with_commas(mask: Str) -> Text { mask.replace("\t", ",").replace("  ", ", ") }

const closing_marks = ascii_set(".:;")
const digits = ascii_set("0123456789")

fn is_page(field: Str) -> Bool { Locator.parse(field.trim_chars(closing_marks)) is not none }

// A mistyped page has to be refused, or it would be lost in the name. "3rd Earl" isn't one.
fn is_meant_as_page(field: Str) -> Bool {
  if is_page(field) or is_run_on_roman(field.trim_chars(closing_marks)) { return true }
  digit_count = field.skip(0, digits)
  digit_count > 0
    and not ["st", "nd", "rd", "th"].any(ending => field[digit_count..].starts_with(ending))
}

// "See" starts a reference only after punctuation, a tab or two spaces, so that "Holy See" and
// "Rome, See of" are names.
fn find_references(mask: Str, is_main: Bool) -> Size? {
  for at, byte in mask.bytes {
    if byte is not 's' | 'S' { continue }
    (relation, _) = split_opening(mask[at..]) else continue
    before = mask[..at].trim_end()
    is_start = match (relation, last_mark(before)) {
      (_, none) => not is_main
      (:same_as, _) => false
      (_, some('(')) => not (is_main and at == 1)
      (_, some('.' | ';' | '?' | '!')) => true
      _ if with_commas(mask[before.size..at]).contains(",") => true
      (:see, some(mark)) => mark == ',' and byte == 's'
      (:see_also, some(mark)) => mark == ',' or mask[at - 1].is_space()
    }

    if is_start { return at }
  }

  none
}

// The relation that `text` opens with, and what follows. "See" and "See also" may have a colon.
fn split_opening(text: Str) -> (Relation, Str)? {
  for relation in Relation.all {
    opening = text.first_bytes(relation.opening.size)
    if not opening.equals_no_case_ascii(relation.opening) { continue }

    rest = text[opening.size..]
    has_colon = relation is not :same_as and rest.starts_with(":") and rest != ":"
    if has_colon or rest.starts_with(" ") { return (relation, rest[1..]) }
  }

  none
}

fn parse_references(text: Str) -> List<Reference> {
  var references = List<Reference>(), relation = Relation.see, at = 0
  for masked in mask_of(text).split(';') {
    var wording = text[at..at + masked.size].trim()
    if split_opening(wording) is some((stated, rest)) {
      relation = stated
      wording = rest
    }

    if tidy_name(wording) is some(tidied) {
      meant = if relation is :same_as { tidied } else { with_period_outside(tidied) }

      // Tidying turns a Greek question mark into a semicolon.
      references.push(Reference {
        relation,
        wording: escape_bare(meant, [";"]),
        is_typed_with_page: ends_in_page(wording),
      })
    }

    at += masked.size + 1
  }

  references
}

pub const closing_quotes: List<Text> = ["”", "’", `"`, "'"]

// Finds the stop that `mask` ends with. It's inside the closing marks, or is a period after them.
fn find_stop(mask: Str) -> Size? {
  if mask.strip_suffix(".") is some(quoted) {
    return if find_closing_quotes(quoted) is none { none } else { quoted.size }
  }

  end = try find_closing_quotes(mask)
  if mask[..end].bytes.last() is some(',' | '.' | '?' | '!') { end - 1 } else { none }
}

// Finds the quotation marks that `mask` ends with. Unless there's a title for them to close, they
// may open one or be an apostrophe, as in `novels,"1984"` and "Warner Bros.'".
fn find_closing_quotes(mask: Str) -> Size? {
  var end = mask.size
  while closing_quotes.first_where(quote => mask[..end].ends_with(quote)) is some(quote) {
    end -= quote.size
  }

  if end == mask.size { return none }
  is_opened = ["“", "‘", "’", `"`, "'"].any(quote => mask[..end].contains(quote))
  if is_opened or mask[end..].contains("”") { end } else { none }
}

// The last byte, as it would be if a stop stood after its quotation marks.
fn last_mark(mask: Str) -> u8? { mask.get(find_stop(mask) else mask.size - 1) }

// If `text` ends with a stop, ends it with a comma after the quotation marks instead. A ?, a ! or
// a period that it keeps is part of the name, so it stays too.
fn stop_as_comma(text: Str) -> Text? {
  at = try find_stop(mask_of(text))
  stays = text[at] is '?' | '!' or keeps_period(text[..at + 1])
  if stays { "{text}," } else { "{text[..at]}{text[at + 1..]}," }
}

// Turns “Ode,” 14 into “Ode”, 14. It does so for a mistyped page too, to have that refused, but
// only after a comma, and not for a year with more of the name, as in “Help,” 1965 film.
fn with_comma_before_pages(text: Str) -> Text {
  mask = mask_of(text)
  for end in 1..mask.size {
    if not mask.is_boundary(end) { continue }
    at = find_stop(mask[..end]) else continue
    after = with_commas(mask[end..].trim_start())
    field = after.cut(',').0.trim()
    is_dated = field.skip(0, digits) == 4 and field.bytes.any(byte => byte.is_letter())
    if is_page(field) or (mask[at] == ',' and is_meant_as_page(field) and not is_dated) {
      return "{stop_as_comma(text[..end]) else panic("it ends with a stop")}{text[end..]}"
    }
  }

  text
}

// Finds a period that's just inside the marks at the end of `wording`, and isn't an initial's.
fn find_inner_period(wording: Str) -> Size? {
  at = try find_stop(mask_of(wording))
  is_inner = wording[at] == '.' and at + 1 < wording.size
  if is_inner and not ends_in_initial(wording[..at + 1]) { at } else { none }
}

fn with_period_outside(wording: Str) -> Text {
  at = find_inner_period(wording) else return wording
  "{wording[..at]}{wording[at + 1..]}."
}

// True if the last period of `text` is taken for part of a name, as in "Kennedy, John F.".
fn keeps_period(text: Str) -> Bool {
  if ends_in_initial(text) or ["Jr.", "Sr.", "Inc.", "Ltd."].any(end => text.ends_with(end)) {
    return true
  }

  stem = text.strip_suffix(".") else return false
  (unaccented, _) =
    unicode.split_suffix_where(stem, char => unicode.category(char) is :nonspacing_mark)
  stem.contains(",")
    and unaccented.char_list() is [.., ' ' | '\t' | '-' | '\u{2010}' | '\u{2011}', letter]
    and unicode.category(letter) is :uppercase_letter
}

// The last period of "Smith, J." or "U.S." is part of the name, but not that of "vitamin C.".
fn ends_in_initial(text: Str) -> Bool {
  text.last_bytes(2).bytes is ['A'..='Z', '.']
    and text[..text.size - 2].trim_end().bytes.last() is some(',' | '.')
}
