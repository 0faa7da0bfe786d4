// The words of a name, as they count when names are sorted or compared.
import unicode

// Returns the words in lower case, without accents or punctuation. "O'Neill" and "U.S." are one
// word each, and "post-war" is two.
pub fn words_of(name: Str) -> List<Text> {
  var plain = ""
  for char in unicode.fold_full(unicode.nfkd(name)).chars {
    if char is '\'' | '’' | '.' | '\u{300}'..='\u{36f}' { continue }
    plain.push_char(if unicode.is_punctuation_or_symbol(char) { ' ' } else { char })
  }

  unicode.words(plain).map(word => Text(word))
}

// These tie a subheading to its heading, as in "dogs: in the army".
pub fn is_linking_word(word: Str) -> Bool {
  word is "a" | "an" | "and" | "as" | "at" | "by" | "for" | "from" | "in" | "of" | "on" | "the"
    | "to" | "with"
}

// A name as it's stored: on one line, with single spaces and one spelling of each accent. It's
// none if nothing is left.
pub fn tidy_name(typed: Str) -> Text? {
  words = unicode.split_where(typed, char => is_blank(char))
  name = unicode.nfc(words.filter(word => not word.is_empty()).join(" "))
  if name.is_empty() { none } else { name }
}

pub fn is_blank(char: Char) -> Bool {
  char.is_space() or char < ' ' or char is '\u{7f}'..='\u{9f}' | '\u{feff}'
}

expect words_of("Émile O'Neill's post-war (U.S.)") == ["emile", "oneills", "post", "war", "us"]
expect tidy_name(" cafe\u{301}\t\x1b au  lait\n") == "café au lait"
expect tidy_name(" \t") is none
