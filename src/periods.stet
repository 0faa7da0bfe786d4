// Whether a period is part of a name, or only the punctuation after it.
//
// A heading's line makes a guess from how the name ends. Before "See", it also lists what else the
// name could be, and `headings_meant` then lets the heading's other lines overrule the guess.
// A target has a narrower rule of its own, which comes last here.
import unicode
import ./escapes { mask_of, trim_unescaped }
import ./heading { Heading }
import ./stops { find_stop }

// The guess for a heading. `text` runs up to the period, and includes it.
fn heading_keeps_period(text: Str) -> Bool {
  ends_in_sure_initial(text)
    or ["Jr.", "Sr.", "Inc.", "Ltd."].any(ending => text.ends_with(ending))
    or ends_in_likely_initial(text)
}

// A capital from A to Z that follows a period or a comma, as in "U.S." or "Smith, J.".
fn ends_in_sure_initial(text: Str) -> Bool {
  text.last_bytes(2).bytes is ['A'..='Z', '.']
    and text[..text.size - 2].trim_end().bytes.last() is some(',' | '.')
}

// A lone capital in a name that has a comma, as in "Kennedy, John F." but not "vitamin C.".
fn ends_in_likely_initial(text: Str) -> Bool {
  stem = text.strip_suffix(".") else return false
  (unaccented, _) =
    unicode.split_suffix_where(stem, char => unicode.category(char) is :nonspacing_mark)
  stem.contains(",")
    and unaccented.char_list() is [.., ' ' | '\t' | '-' | '\u{2010}' | '\u{2011}', letter]
    and unicode.category(letter) is :uppercase_letter
}

// Makes the guess for a name with no quotation marks. If it keeps a period, it keeps just one.
pub fn without_full_stop(text: Str) -> Text {
  bare = trim_unescaped(text, ".")
  if bare != text and heading_keeps_period("{bare}.") { "{bare}." } else { bare }
}

// Makes it for a quoted title, by putting a comma after the quotation marks in place of the stop.
// A ?, a ! or a period that's part of the name stays too. It's none if `text` ends in no stop.
pub fn stop_as_comma(text: Str) -> Text? {
  at = try find_stop(mask_of(text))
  stays = text[at] is '?' | '!' or heading_keeps_period(text[..at + 1])
  if stays { "{text}," } else { "{text[..at]}{text[at + 1..]}," }
}

// Each way to take the period that `lead` ends at, if it does. There are two, unless the period is
// doubled or ends an ellipsis, as in "U.S.." and "Wait...".
pub fn with_and_without_period(lead: Str) -> List<Text> {
  mask = mask_of(lead)
  at = find_stop(mask) else lead.size - 1
  if mask.get(at) != '.' { return [] }

  as_typed = Text(lead)
  without_last = "{lead[..at]}{lead[at + 1..]}"
  as_guessed = without_full_stop(lead)
  without_any = Text(trim_unescaped(lead, "."))
  Set.of([as_typed, without_last, as_guessed, without_any]).keys()
}

// A name as one line gives it. `readings` is as in a `rough_line.Line`.
pub data TypedName { guess: Text, readings: List<Text> }

// Returns the heading that each line means. Its path runs from the main heading down. The lines
// with the least doubt are settled first, and a later one follows them if just one reading fits.
pub fn headings_meant(paths: [List<TypedName>]) -> List<Heading> {
  var settled = List.filled(paths.size, List<Text>())
  var rows = List.filled_by(paths.size, row => row), depth = 0
  while not rows.is_empty() {
    var given = Set<List<Text>>()
    for row in rows.sorted_by(each => (paths[each][depth].doubt(), each)) {
      name = paths[row][depth]
      found = name.readings.filter(reading => given.has(settled[row] + [reading]))
      settled[row].push(if found is [only] { only } else { name.guess })
      given.add(settled[row])
    }

    depth += 1
    rows.retain(row => paths[row].size > depth)
  }

  settled.map(names => Heading { names })
}

// Doubts are compared field by field.
data Doubt {
  reading_count: Size = 0,
  // The period's position, negated, so that `“Go”. See` is surer than `“Go.” See`.
  period_earliness: Int = 0,
  // `Co. (see`, whose guess keeps the period, is surer than `Co. See`.
  drops_period: Bool = false,
}

Doubt is Ordered

fn TypedName.doubt(self) -> Doubt {
  typed = @readings.first() else return Doubt {}
  Doubt {
    reading_count: @readings.size,
    period_earliness: -(typed.find_last('.') else 0),
    drops_period: @guess != typed,
  }
}

// A target needs no good guess, since it makes no heading, and `Directory` finds the one that it
// names with or without a period. So only a sure initial keeps one inside its quotation marks. A
// wider rule would change the wording of queries, and the backslashes in working files.
fn target_keeps_period(text: Str) -> Bool { ends_in_sure_initial(text) }

// Finds a period just inside a target's closing quotation marks that only ends the cross-reference.
fn find_closing_period(wording: Str) -> Size? {
  at = try find_stop(mask_of(wording))
  is_inside = wording[at] == '.' and at + 1 < wording.size
  if is_inside and not target_keeps_period(wording[..at + 1]) { at } else { none }
}

// For reading a target: `“Ode.”` becomes `“Ode”.`, with the period after the title.
pub fn with_period_outside(wording: Str) -> Text {
  at = find_closing_period(wording) else return wording
  "{wording[..at]}{wording[at + 1..]}."
}

// For writing one: the period of “Dombey and Co.” gets a backslash, so that it's left inside.
pub fn keep_inner_period(wording: Str) -> Text {
  at = find_closing_period(wording) else return wording
  "{wording[..at]}\\{wording[at..]}"
}
