// Finds the heading that a reference means.
import unicode
import ./heading { Heading }
import ./periods { keep_inner_period }
import ./rough_line { ends_in_page }
import ./spelling { spell_query, spell_target }
import ./stops { closing_quotes }
import ./target { Target }

pub type Directory {
  // An exact target is looked for here, and a typed one in the two maps.
  pub readonly headings: Set<Heading>,
  by_spelling: Map<Text, Heading> = Map(),
  by_loose_key: Map<Text, List<Heading>> = Map(),
  with_former_names: Set<Heading> = Set(),
}

pub fn Directory.of(headings: [Heading]) -> Directory {
  var directory = Directory { headings: Set.of(headings) }
  for heading in headings {
    wording = spell_target(heading)
    directory.by_spelling[wording] = heading
    directory.by_loose_key.get_or_insert(loose_key(wording), []).push(heading)

    // A name that ends like a page has more backslashes in a query, as in `elections\, 1984`.
    if ends_in_page(wording) { directory.by_spelling[spell_query(heading)] = heading }
  }

  directory
}

// A heading that has that name today comes first.
pub fn Directory.add_former_name(edit self, former: Heading, heading: Heading) {
  _ = @by_spelling.get_or_insert(spell_target(former), heading)
  @with_former_names.add(heading)
}

pub fn Directory.has_former_name(self, heading: Heading) -> Bool { @with_former_names.has(heading) }

pub fn Directory.find(self, target: Target) -> Heading? {
  match target {
    :typed(wording) => @find_typed(wording)
    :exact(heading) => if @headings.has(heading) { heading } else { none }
  }
}

fn Directory.find_typed(self, wording: Str) -> Heading? {
  unstopped = keep_inner_period(wording.trim_suffix("."))
  for variant in [wording, unstopped[..], wording.trim_prefix("under ")] {
    if @by_spelling.get(variant) is some(heading) { return heading }
    if @by_loose_key.get(loose_key(variant)) is some([only]) { return only }
  }

  none
}

// Case doesn't count, and nor does the punctuation between a heading and its subheading, or on
// either side of a closing quotation mark.
fn loose_key(wording: Str) -> Text {
  var words = wording.split_in(separators).filter(word => not word.is_empty()).join(" ")
  for quote in closing_quotes {
    if words.contains(quote) { words = words.replace(" {quote}", quote) }
  }

  unicode.name_key(words)
}

const separators = ascii_set(` ,.:;\`)
