// Which headings to offer when the editor has to pick one.
import ./app { Draft, PickPurpose }
import ./heading { Heading }
import ./outline { Entry }
import ./words { tidy_name, words_of }

// Offers the headings that have every word that's typed, with the closest first. A heading can
// also be nested under a new main heading, which comes last.
pub fn candidates(
  draft: Draft,
  subject: Heading,
  purpose: PickPurpose,
  typed: Str,
) -> List<Heading> {
  wanted = words_of(typed)
  phrase = wanted.join(" ")
  name = tidy_name(typed)
  suggested = if purpose is :merge(_) and name is none { likely_merges(draft, subject) } else { [] }
  var ranked = List<(Int, Heading)>()
  for row, entry in draft.entries {
    text = draft.search_texts[row]
    if not suits(entry, subject, purpose) or not wanted.all(word => text.contains(word)) {
      continue
    }

    rank = if entry.heading.label() == name or suggested.has(entry.heading) {
      0
    } else if text.starts_with(phrase) {
      1
    } else {
      2
    }

    ranked.push((rank, entry.heading))
  }

  ranked.sort_by_int(((rank, _)) => rank)
  var headings = ranked.map(((_, heading)) => heading)
  if purpose is :nest(_)
      and name is some(new_name)
      and not draft.index.has(Heading.main(new_name)) {
    headings.push(Heading.main(new_name))
  }

  headings
}

// The merges that would clear the subject's flags.
fn likely_merges(draft: Draft, subject: Heading) -> List<Heading> {
  row = draft.entries.find_where(entry => entry.heading == subject)
    else panic("it's in the outline")
  draft.flags[row].filter_map(flag => match flag {
    :lone_subheading => subject.parent()
    :synonym_differs(synonym, _) => synonym
    :long_string(_) | :query(_) | :empty => none
  })
}

fn suits(entry: Entry, subject: Heading, purpose: PickPurpose) -> Bool {
  match purpose {
    :find => true
    :nest(_) => not entry.heading.is_within(subject) and subject.parent() != entry.heading
    :merge(_) => not entry.heading.is_within(subject)
    :refer => not entry.is_bare and not entry.heading.is_in_line_with(subject)
    :synonym => not entry.heading.is_in_line_with(subject)
  }
}
