// What a copy editor would want to look at again. A flag is advice, and stops nothing.
import ./heading { Heading }
import ./outline { Entry }
import ./pages { Pages }
import ./words { is_linking_word, words_of }

// Style manuals ask for subheadings once an entry has more locators than this.
const max_undivided = 6

pub type Flag =
  | long_string(count: Size)
  | lone_subheading
  | synonym_differs(synonym: Heading, its_pages: Pages)
  | query(wording: Text)
  | empty

pub fn Flag.tag(self) -> Str {
  match self {
    :long_string(_) => "long"
    :lone_subheading => "lone"
    :synonym_differs(_, _) => "synonym"
    :query(_) => "query"
    :empty => "empty"
  }
}

pub fn Flag.advice(self) -> Text {
  match self {
    :long_string(count) => "{count} undivided page references. Divide them (d)."
    :lone_subheading => "The only subheading. Merge it into its heading (m), or promote it (p)."
    :synonym_differs(synonym, pages) =>
      "Its synonym “{synonym.label()}” lists {pages.label()}. Merge them (m)."
    :query(wording) => "“See {wording}” leads nowhere useful, so it won't be printed. Add one that does (c), and remove this (x)."
    :empty => "Nothing is listed here. Add a cross-reference (c), or remove it (x)."
  }
}

// Returns each entry's flags. `entries` is a whole outline.
pub fn flags_of(entries: [Entry]) -> List<List<Flag>> {
  var subheading_counts = Map<Heading, Int>()
  for entry in entries {
    if entry.heading.parent() is some(parent) { subheading_counts.increment(parent) }
  }

  all_pages = pages_with_subheadings(entries)
  look_alikes = entries.map(entry => entry.heading).group_by(heading => subject_of(heading))

  entries.map(entry => {
    var flags = entry.queries.map(target => Flag.query(target.wording()))
    if entry.pages.locators.size > max_undivided {
      flags.push(:long_string(entry.pages.locators.size))
    }

    if entry.heading.parent() is some(parent) and subheading_counts[parent] == 1 {
      flags.push(:lone_subheading)
    }

    if is_empty(entry) and not subheading_counts.has(entry.heading) { flags.push(:empty) }

    for synonym in Set.of(entry.synonyms + look_alikes[subject_of(entry.heading)]) {
      if not synonym.is_in_line_with(entry.heading)
          and disagree(all_pages[entry.heading], all_pages[synonym]) {
        flags.push(:synonym_differs(synonym, all_pages[synonym]))
      }
    }

    flags
  })
}

fn is_empty(entry: Entry) -> Bool {
  entry.pages.is_empty() and entry.destinations.is_empty() and entry.queries.is_empty()
}

// A synonym with no pages only redirects, which is fine. "4, 5" and "4–5" list the same pages.
fn disagree(a: Pages, b: Pages) -> Bool {
  not a.is_empty() and not b.is_empty() and a.as_runs() != b.as_runs()
}

fn pages_with_subheadings(entries: [Entry]) -> Map<Heading, Pages> {
  var gathered = Map<Heading, Pages>()
  for entry in entries {
    for depth in 0..=entry.heading.depth() {
      gathered.get_or_insert(entry.heading.ancestor(depth), Pages.new())
        .add_all(entry.pages.locators)
    }
  }

  gathered
}

// This is the same for "dog training" and "Training: of dogs". The A of "vitamin A" counts.
fn subject_of(heading: Heading) -> List<Text> {
  words = words_of(heading.label()).filter(word => word == "a" or not is_linking_word(word))
  if words.is_empty() { heading.names } else { words.map(word => singular(word)).sorted() }
}

fn singular(word: Str) -> Text {
  if word.size <= 3 or word.ends_with("ss") { return word }
  if word.strip_suffix("ies") is some(stem) { return "{stem}y" }
  if ["sses", "xes", "ches", "shes"].any(ending => word.ends_with(ending)) {
    return word.trim_suffix("es")
  }

  word.trim_suffix("s")
}
