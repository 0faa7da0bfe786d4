// What the editor is told before the index is repaginated.
import ./heading { Heading }
import ./locator { seeming_page }
import ./outline { Entry }
import ./pages { Pages }
import ./repagination { Repagination }

// `pages` has the old numbers of those that are cut.
pub data Loss { heading: Heading, pages: Pages }

pub data Impact {
  // The references that would change or go. A range counts as one.
  count: Size,
  losses: List<Loss>,
  // The headings whose names seem to end in a page.
  doubtful: List<Heading>,
}

// `entries` is a whole outline. It's none if that would stay as it is, which it may even though
// references change, if they only trade places.
pub fn impact_of(change: Repagination, entries: [Entry]) -> Impact? {
  var count: Size = 0, alters_index = false
  for entry in entries {
    if change.applied_to(entry.pages) != entry.pages { alters_index = true }
    for locator in entry.pages.locators {
      if change.pieces_of(locator).locators != [locator] { count += 1 }
    }
  }

  if not alters_index { return none }

  headings = entries.map(entry => entry.heading)
  doubtful = headings.filter(heading => seeming_page(heading.name()) is not none)
  Impact { count, losses: losses_of(change, entries), doubtful }
}

fn losses_of(change: Repagination, entries: [Entry]) -> List<Loss> {
  var losses = List<Loss>()
  for entry in entries {
    pages = Pages.of(entry.pages.locators.filter_map(locator => change.lost_from(locator)))
    if not pages.is_empty() { losses.push(Loss { heading: entry.heading, pages }) }
  }

  losses
}

// The text of the question, with a line for each heading.
pub fn Impact.lines(self) -> List<Text> {
  var lines: List<Text> = ["{@count.with_noun("reference", "references")} would change or go."]
  if @losses.is_empty() { lines.push("No heading loses a page.") }
  for Loss { heading, pages } in @losses { lines.push("“{heading.label()}” loses {pages.label()}") }

  if not @doubtful.is_empty() {
    lines.push("")
    lines.push("These names seem to end in a page, and won't be renumbered:")
    lines.extend(@doubtful.map(heading => "“{heading.label()}”"))
  }

  lines
}
