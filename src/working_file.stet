// Writes work in progress as a rough index, so that `rough.read` gives it back.
import ./locator { Ranges }
import ./outline { Entry }
import ./relation { Relation }
import ./spelling { spell_name, spell_target }

// Unlike the finished index, this keeps synonyms and queries, and wraps no lines.
pub fn write(entries: [Entry], ranges: Ranges = :full) -> Text {
  var text = ""
  for entry in entries {
    indent = "  ".repeat(entry.heading.depth())
    text.add("{indent}{spell_name(entry.heading.name())}")
    if not entry.pages.is_empty() { text.add(", {entry.pages.label(ranges)}") }
    text.add("\n")

    queries = entry.queries.map(target => target.spelling())
    for wording in entry.destinations.map(to => spell_target(to)) + queries {
      // "see" and "also rans" would be read back as "see also" and "rans".
      opens_with_also = ["also ", "also:"].any(start => wording.lower_ascii().starts_with(start))
      relation = if opens_with_also { Relation.see_also } else { entry.relation() }
      text.add("{indent}  {relation.words} {wording}\n")
    }

    for synonym in entry.synonyms {
      text.add("{indent}  {Relation.same_as.words} {spell_target(synonym)}\n")
    }
  }

  text
}
