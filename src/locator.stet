// A locator is one page reference, such as 12, 45–48, xiv or 77n3.
import unicode
import ./words { digits, tidy_name }

// Larger numerals need a d or an m, and would be mistaken for words such as "di" and "mix".
const max_roman = 399

// The front matter is numbered in roman numerals, and comes first.
pub type Numbering = roman | arabic

// `mark` says where on the page to look, as "n3" does for a note. It's empty for the text itself.
pub data Series { numbering: Numbering = :arabic, mark: Text = "" }

// The 3 of "n3" or "n.3". It's 0 for any other mark.
pub fn Series.note(self) -> Int { parse_note(@mark) else 0 }

// A range stands for one discussion that runs from its first page to its last.
pub data Locator { series: Series = Series {}, first: Int, last: Int }
  where 1 <= first <= last and (series.numbering is :arabic or last <= max_roman)

// Reads a page or a range. The end of a range may be shortened, as in 123–25.
pub fn Locator.parse(text: Str) -> Locator? {
  plain = with_plain_dashes(text)
  (before, after) = plain.cut('-')
  start = before.trim()
  end = (after else before).trim()

  if parse_roman(start) is some(first) {
    last = try parse_roman(end)
    if not 1 <= first <= last <= max_roman { return none }
    return Locator { series: Series { numbering: :roman }, first, last }
  }

  mark = end[end.skip(0, digits)..]
  if not is_mark(mark) { return none }

  last_digits = end.trim_suffix(mark)
  first_digits = if after is none { last_digits } else { start }
  if last_digits.is_empty() { return none }

  left_out = first_digits.first_bytes(max(first_digits.size - last_digits.size, 0))
  first = try parse_number(first_digits)
  last = try parse_number("{left_out}{last_digits}")
  if not 1 <= first <= last { return none }
  Locator { series: Series { mark }, first, last }
}

pub spec fn is_readable(numbering: Numbering, page: Int) -> Bool {
  page <= if numbering is :roman { max_roman } else { Int.max_value() }
}

// It's none if the pages would then be too large to be read back.
pub fn Locator.shifted(self, step: Int) -> Locator? {
  require step > -@first

  last = try @last.checked_add(step)
  if @series.numbering is :roman and last > max_roman { return none }
  Locator { series: @series, first: @first + step, last }
}

pub data NotPages { fields: List<Text> }

// Reads what the editor has typed, such as "xi, 4, 7-9".
pub fn parse_locators(typed: Str) -> List<Locator> {
  var locators = List<Locator>(), others = List<Text>()
  for field in typed.split(',').filter_map(field => tidy_name(field)) {
    if Locator.parse(field) is some(locator) { locators.push(locator) } else { others.push(field) }
  }

  if not others.is_empty() { fail NotPages { fields: others } }
  locators
}

// The last word of a name, if it may be a page that was read as part of the name, as in "dogs 4" or
// "dogs, *xii*". Only the editor can tell those from "Apollo 13".
pub fn seeming_page(name: Str) -> Str? {
  word = try name.words().last()
  bare = unicode.trim_where(word, char => unicode.is_punctuation_or_symbol(char))
  has_digit = word.char_list().any(char => unicode.is_digit(char))
  if has_digit or Locator.parse(bare) is not none { word } else { none }
}

// True of a roman page that goes on as a range, a numbered note or more pages, whether or not it
// can be read, as in xii-ix, ix-, xiin3 and "xii; 4". "x-rays", "cliff" and "c++" are words.
pub fn is_run_on_roman(text: Str) -> Bool {
  parts = unicode.split_where(text, char => may_separate_pages(char))
  first = parts.first() else return false
  later = parts[1..].filter(part => not part.is_empty())
  goes_on = not later.is_empty() or with_plain_dashes(text).ends_with("-")
  (is_roman_note(first) or (parse_roman(first) is not none and goes_on))
    and later.all(part => Locator.parse(part) is not none or is_roman_note(part))
}

// True of a range such as ix–3, which can't be read.
pub fn is_mixed_range(text: Str) -> Bool {
  plain = with_plain_dashes(text)
  (start, some(end)) = plain.cut('-') else return false
  first = Locator.parse(start) else return false
  Locator.parse(end) is some(last) and last.series.numbering != first.series.numbering
}

// A period doesn't, for the sake of "c. 1400" and n.3, and a backslash makes it all a name.
fn may_separate_pages(char: Char) -> Bool {
  char is ' ' | '\u{ad}' or (unicode.is_punctuation_or_symbol(char) and char is not '.' | '\\')
}

fn is_roman_note(text: Str) -> Bool {
  (page, some(note)) = text.cut('n') else return false
  parse_roman(page) is not none and parse_number(note.trim_prefix(".")) is not none
}

fn with_plain_dashes(text: Str) -> Text {
  text.replace("–", "-").replace("—", "-").replace("--", "-")
}

// How a range is spelled: 123–125, or 123–25 in the house style.
pub type Ranges = full | short

pub fn Locator.label(self, ranges: Ranges = :full) -> Text {
  claim if @series.numbering is :arabic {
    result
      == if @first == @last {
        "{@first}{@series.mark}"
      } else if ranges is :short and @first >= 100 and @last - @first <= 99 - @first % 100 {
        "{@first}–{(@last % 100).zero_pad(2)}{@series.mark}"
      } else {
        "{@first}–{@last}{@series.mark}"
      }
  }

  claim if @series.numbering is :roman and @first < @last {
    result == "{roman(@first)}–{roman(@last)}{@series.mark}"
  }

  first = @series.numbering.label(@first)
  if @first == @last { return "{first}{@series.mark}" }
  last = @short_end(ranges).map(end => end.zero_pad(2)) else @series.numbering.label(@last)
  "{first}–{last}{@series.mark}"
}

// The last two digits of the last page, if they're to stand for it. A reader takes the others from
// the first page, so 100–205 has to stay in full.
fn Locator.short_end(self, ranges: Ranges) -> Int? {
  // Putting them in place of the first page's last two digits gives the last page, and no other.
  claim if result is some(end) { 0 <= end <= 99 and @first - @first % 100 + end == @last }

  if ranges is :full or @series.numbering is :roman or @first < 100 { return none }
  if @first / 100 == @last / 100 { @last % 100 } else { none }
}

fn Numbering.label(self, page: Int) -> Text {
  match self {
    :roman => roman(page)
    :arabic => "{page}"
  }
}

fn parse_number(text: Str) -> Int? { Int.of(try text.parse_digits(10)) }

// The marks are for notes (n, nn, n3 and n.3), figures (f and fig), tables (t) and what follows
// (ff).
fn is_mark(mark: Str) -> Bool {
  mark is "" | "n" | "nn" | "f" | "ff" | "fig" | "t" or parse_note(mark) is not none
}

fn parse_note(mark: Str) -> Int? { parse_number((try mark.strip_prefix("n")).trim_prefix(".")) }

const numerals: List<(Text, Int)> = [
  ("c", 100),
  ("xc", 90),
  ("l", 50),
  ("xl", 40),
  ("x", 10),
  ("ix", 9),
  ("v", 5),
  ("iv", 4),
  ("i", 1),
]

fn roman(page: Int) -> Text {
  var text = "", rest = page
  for (numeral, value) in numerals {
    text.add(numeral.repeat(rest / value))
    rest %= value
  }

  text
}

// Only a numeral's standard spelling counts, so "ill" and "civic" are words.
const roman_pages: Map<Text, Int> =
  Map.of_pairs(List.filled_by(max_roman, at => (roman(at + 1), at + 1)))

fn parse_roman(text: Str) -> Int? { roman_pages.get(text) }
