// The words of a name, as they count when names are sorted or compared.
import unicode

// Returns the words in lower case, without accents or punctuation. "O'Neill" and "U.S." are one
// word each, and "post-war" is two.
pub fn words_of(name: Str) -> List<Text> {
  var plain = ""
  for char in unicode.fold_full(unicode.nfkd(name)).chars {
    if is_silent(char) { continue }
    if plain_spellings.get(char) is some(spelling) {
      plain.add(spelling)
    } else {
      plain.push_char(if unicode.is_punctuation_or_symbol(char) { ' ' } else { char })
    }
  }

  unicode.words(plain).map(word => Text(word))
}

// The first range has marks such as the ayn of ʿAli and the okina of Hawaiʻi, and the second has
// the accents.
fn is_silent(char: Char) -> Bool {
  char is '\'' | '’' | '.' | '\u{2b9}'..='\u{2bf}' | '\u{300}'..='\u{36f}'
    or unicode.is_default_ignorable(char)
}

// Unicode doesn't split these into plain letters and accents.
const plain_spellings: Map<Char, Text> = Map.of_pairs([
  ('æ', "ae"),
  ('ð', "d"),
  ('đ', "d"),
  ('ħ', "h"),
  ('ı', "i"),
  ('ĸ', "q"),
  ('ł', "l"),
  ('ŋ', "n"),
  ('ø', "o"),
  ('œ', "oe"),
  ('ŧ', "t"),
  ('þ', "th"),
])

// These tie a subheading to its heading, as in "dogs: in the army".
pub fn is_linking_word(word: Str) -> Bool {
  word is "a" | "an" | "and" | "as" | "at" | "by" | "for" | "from" | "in" | "of" | "on" | "the"
    | "to" | "with"
}

// A name as it's stored: on one line, with single spaces and one spelling of each accent. It's
// none if nothing is left.
pub fn tidy_name(typed: Str) -> Text? {
  // Composing comes first too, since it turns a Kelvin sign into a plain K.
  words = unicode.split_where(without_invisibles(unicode.nfc(typed)), char => is_blank(char))
  name = unicode.nfc(words.filter(word => not word.is_empty()).join(" "))
  if name.is_empty() { none } else { name }
}

pub const digits = ascii_set("0123456789")

pub fn is_blank(char: Char) -> Bool { char.is_space() or unicode.category(char) is :control }

// Drops zero-width spaces, direction marks and the like. They stay after a letter or a symbol
// outside ASCII, where they may be part of the spelling, as in Persian.
pub fn without_invisibles(text: Str) -> Text {
  var kept = "", may_be_spelling = false
  for char in text.chars {
    if is_invisible(char) {
      if may_be_spelling { kept.push_char(char) }
    } else {
      kept.push_char(char)
      may_be_spelling = char > '\x7f' and not is_blank(char) and not is_punctuation(char)
    }
  }

  kept
}

// A soft hyphen often shows, and dropping it could run two page numbers together.
fn is_invisible(char: Char) -> Bool { char != '\u{ad}' and unicode.is_default_ignorable(char) }

fn is_punctuation(char: Char) -> Bool { unicode.category(char).label.starts_with("P") }

expect words_of("Émile O'Neill's post-war (U.S.)") == ["emile", "oneills", "post", "war", "us"]
expect words_of("Łódź Hawaiʻi co\u{ad}op") == ["lodz", "hawaii", "coop"]
expect tidy_name(" cafe\u{301}\t\x1b au  lait\n") == "café au lait"
expect tidy_name(" \t") is none
expect tidy_name("\u{200e}do\u{200b}gs \u{212a}\u{200b}") == "dogs K"
expect tidy_name("می\u{200c}رود co\u{ad}op") == "می\u{200c}رود co\u{ad}op"
