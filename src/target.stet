// What a cross-reference asks for.
import ./heading { Heading }
import ./spelling { spell_query, spelled_heading }

pub type Target =
  | typed(wording: Text)  // This may mean a heading whose name is only like it.
  | exact(Heading)        // It led here until the heading lost its pages.

// This comes before an exact target in the working file. No heading is ever spelled with it.
const exact_mark = `\= `

pub fn Target.read(wording: Str) -> Target {
  if wording.strip_prefix(exact_mark) is some(rest) and spelled_heading(rest) is some(heading) {
    :exact(heading)
  } else {
    :typed(wording)
  }
}

// As the editor sees it.
pub fn Target.wording(self) -> Text {
  match self {
    :typed(wording) => wording
    :exact(heading) => spell_query(heading)
  }
}

// As the working file has it.
pub fn Target.spelling(self) -> Text {
  if self is :exact(_) { exact_mark + @wording() } else { @wording() }
}
