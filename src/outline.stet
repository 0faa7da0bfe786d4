// The index as a reader meets it: in alphabetical order, with each heading's links beside it.
import ./heading { Heading }
import ./index { Index }
import ./pages { Pages }
import ./target { Target }
import ./words { is_linking_word, words_of }

pub data Entry {
  heading: Heading,
  pages: Pages,
  // Neither it nor a subheading has pages, so all that it can do is redirect.
  is_bare: Bool,
  targets: List<Heading> = [],
  synonyms: List<Heading> = [],
  queries: List<Target> = [],
}

pub fn Entry.pointer_words(self) -> Str {
  if @is_bare { "see" } else { "see also" }
}

// Each heading is followed by its subheadings.
pub fn entries_of(index: Index) -> List<Entry> {
  var entries = Map<Heading, Entry>()
  for heading, pages in index.headings {
    entries[heading] = Entry { heading, pages, is_bare: true }
  }

  for heading, pages in index.headings {
    if pages.is_empty() { continue }
    for depth in 0..=heading.depth() { entries[heading.ancestor(depth)].is_bare = false }
  }

  for pointer in index.pointers { entries[pointer.from].targets.push(pointer.to) }
  for query in index.queries { entries[query.from].queries.push(query.target) }
  for pair in index.synonyms {
    entries[pair.first].synonyms.push(pair.second)
    entries[pair.second].synonyms.push(pair.first)
  }

  alphabetized(entries.keys()).map(heading => {
    entry = entries[heading]
    Entry { ..entry, targets: alphabetized(entry.targets), synonyms: alphabetized(entry.synonyms) }
  })
}

// The letter that a heading is filed under. Numbers and symbols share one group.
pub fn initial(heading: Heading) -> Char? {
  letter = try (try words_of(heading.names[0]).first()).char_list().first()
  if letter.is_digit() { none } else { letter }
}

// A word, after what puts numbers first and in order of size.
type WordKey = (Bool, Size, Text)

// The phrases of a name, and then the name itself, so that no two names tie.
type NameKey = (List<List<WordKey>>, Text)

fn alphabetized(headings: [Heading]) -> List<Heading> {
  keys = headings.map(
    heading => List.filled_by(heading.names.size, depth => name_key(heading.names[depth], depth))
  )
  List.filled_by(headings.size, at => at).sorted_by(at => keys[at][..]).map(at => headings[at])
}

// The order is word by word, and starts again after a comma or a parenthesis, so "New, Arthur"
// comes before "New Deal".
fn name_key(name: Str, depth: Size) -> NameKey {
  var phrases = name.replace("(", ",").split(',').map(phrase => words_of(phrase))
  phrases.retain(phrase => not phrase.is_empty())
  if depth > 0 and edit phrases.first() is some(opening) {
    opening.remove_range(0, opening.find_where(word => not is_linking_word(word)) else 0)
  }

  (phrases.map(phrase => phrase.map(word => word_key(word))), name)
}

fn word_key(word: Str) -> WordKey {
  digit_count = word.skip(0, digits)
  (digit_count == 0, digit_count, word)
}

const digits = ascii_set("0123456789")
