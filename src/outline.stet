// The index as a reader meets it: in alphabetical order, with each heading's links beside it.
import unicode
import ./heading { Heading }
import ./index { Index, headings_with_pages }
import ./pages { Pages }
import ./relation { Relation }
import ./target { Target }
import ./words { digits, is_linking_word, words_of }

pub data Entry {
  heading: Heading,
  pages: Pages,
  // Neither it nor a subheading has pages, so all that it can do is redirect.
  is_bare: Bool,
  // The headings that its cross-references lead to.
  destinations: List<Heading> = [],
  synonyms: List<Heading> = [],
  queries: List<Target> = [],
}

// How its cross-references read.
pub fn Entry.relation(self) -> Relation {
  if @is_bare { :see } else { :see_also }
}

// Each heading is followed by its subheadings.
pub fn entries_of(index: Index) -> List<Entry> {
  with_pages = headings_with_pages(index.headings)
  var entries = Map<Heading, Entry>()
  for heading in alphabetized(index.headings.keys()) {
    pages = index.headings[heading]
    is_bare = pages.is_empty() and not with_pages.has(heading)
    entries[heading] = Entry { heading, pages, is_bare }
  }

  for pointer in index.pointers { entries[pointer.from].destinations.push(pointer.to) }
  for query in index.queries { entries[query.from].queries.push(query.target) }
  for pair in index.synonyms {
    entries[pair.first].synonyms.push(pair.second)
    entries[pair.second].synonyms.push(pair.first)
  }

  var listed = List<Entry>()
  for _, entry in take entries { listed.push(entry) }
  for edit entry in listed {
    entry.destinations = alphabetized(entry.destinations)
    entry.synonyms = alphabetized(entry.synonyms)
  }

  listed
}

// The letter that a heading is filed under. Numbers and symbols share one group.
pub fn initial(heading: Heading) -> Char? {
  letter = try (try words_of(heading.names[0]).first()).char_list().first()
  if letter.is_digit() { none } else { letter }
}

// A word, after what puts numbers first and in order of size.
type WordKey = (Bool, Size, Text)

// The phrases of a name, and then the name itself, so that no two names tie.
type NameKey = (List<List<WordKey>>, Text)

fn alphabetized(headings: [Heading]) -> List<Heading> {
  if headings.size < 2 { return headings }  // Most lists are this short, and keys are slow to make.

  keys = headings.map(
    heading => List.filled_by(heading.names.size, depth => name_key(heading.names[depth], depth))
  )
  List.filled_by(headings.size, at => at).sorted_by(at => keys[at][..]).map(at => headings[at])
}

// The order is word by word, and starts again after a comma or a parenthesis, so "New, Arthur"
// comes before "New Deal".
fn name_key(name: Str, depth: Size) -> NameKey {
  var phrases = List<List<WordKey>>()
  for phrase in name.replace("(", ",").split(',') {
    words = if depth > 0 and phrases.is_empty() { filed_words(phrase) } else { words_of(phrase) }
    if not words.is_empty() { phrases.push(words.map(word => word_key(word))) }
  }

  (phrases, name)
}

// A subheading's opening phrase, without the small words at its start unless it has no others.
fn filed_words(phrase: Str) -> List<Text> {
  pieces = phrase.words().list()
  start = pieces.find_where(piece => not is_left_out(piece)) else 0
  words_of(pieces[start..].join(" "))
}

// `piece` is all that's between two spaces, so "by-products" counts. So does the A of "in A major".
fn is_left_out(piece: Str) -> Bool {
  match words_of(piece) {
    [] => true
    [word] => is_linking_word(word)
      and piece.char_list().last() is some(last)
      and unicode.is_letter(last)
      and unicode.upper(piece) != piece
    else => false
  }
}

fn word_key(word: Str) -> WordKey {
  digit_count = word.skip(0, digits)
  (digit_count == 0, digit_count, word)
}
