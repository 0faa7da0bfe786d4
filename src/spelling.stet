// How names are written in the working file, with the backslashes that they need to be read back.
import ./escapes { escape, mask_of, unescape }
import ./heading { Heading }
import ./periods { keep_inner_period }
import ./rough_line { Line, ends_in_page, is_continued }
import ./words { tidy_name }

// All that the reader could take for the end of a name: the punctuation before a page or a
// reference, and the first letter of "see", "See" or "same as", which may need none before it.
const any_syntax = ",.?!:;(sS"

// A colon comes before a subheading, and a semicolon before the next target.
const target_syntax = ":;"

// Spells a name with as few backslashes as it takes to be read back.
pub fn spell_name(name: Str) -> Text {
  // Most names need none, and most others only where a comma, a ? or a ! would end them.
  for specials in ["", ",", "?!"] {
    spelling = escape(name, specials)
    line = rough_line.parse(spelling, is_main: false) catch _ { continue }
    if line == (Line { name }) and not is_continued(spelling, "1") { return spelling }
  }

  escape(name, any_syntax)
}

// Spells a heading as the wording of a reference.
pub fn spell_target(heading: Heading) -> Text { spell_escaping(heading, target_syntax) }

// Spells it as the wording of a query, which can't be read back if it seems to end in a page.
pub fn spell_query(heading: Heading) -> Text {
  for specials in [target_syntax, "{target_syntax},"] {
    wording = spell_escaping(heading, specials)
    if not ends_in_page(wording) { return wording }
  }

  spell_escaping(heading, "{target_syntax},.?!")
}

// The heading that one of those spelled, whether or not it exists.
pub fn spelled_heading(wording: Str) -> Heading? {
  var names = List<Text>(), at = 0
  for masked in mask_of(wording).split(':') {
    names.push(try tidy_name(unescape(wording[at..at + masked.size])))
    at += masked.size + 1
  }

  Heading { names }
}

fn spell_escaping(heading: Heading, specials: Str) -> Text {
  keep_inner_period(heading.names.map(name => escape(name, specials)).join(": "))
}
