// What the editor is told before the index is repaginated.
import ./heading { Heading }
import ./locator { seeming_page }
import ./outline { Entry }
import ./pages { Pages, Spot }
import ./repagination { Repagination }

// `pages` has the old numbers of those that are cut.
pub data Loss { heading: Heading, pages: Pages }

pub data Impact {
  // The references that would change or go. A range counts as one.
  count: Size,
  losses: List<Loss>,
  // The headings whose names seem to end in a page.
  doubtful: List<Heading>,
}

// `entries` is a whole outline. It's none if that would stay as it is, which it may even though
// references change, if they only trade places.
pub fn impact_of(change: Repagination, entries: [Entry]) -> Impact? {
  claim if succeeds and result is some(impact) { are_listed(impact.losses, change, entries) }

  var count: Size = 0, alters_index = false
  for entry in entries {
    if change.applied_to(entry.pages) != entry.pages { alters_index = true }
    for locator in entry.pages.locators {
      if change.pieces_of(locator).locators != [locator] { count += 1 }
    }
  }

  if not alters_index { return none }

  headings = entries.map(entry => entry.heading)
  doubtful = headings.filter(heading => seeming_page(heading.name()) is not none)
  Impact { count, losses: losses_of(change, entries), doubtful }
}

fn losses_of(change: Repagination, entries: [Entry]) -> List<Loss> {
  claim are_listed(result, change, entries)

  var losses = List<Loss>()
  for entry in entries {
    pages = lost_pages(change, entry.pages)
    if not pages.is_empty() { losses.push(Loss { heading: entry.heading, pages }) }
  }

  losses
}

// The losses are just the pages that are cut.
spec fn are_listed(losses: [Loss], change: Repagination, entries: [Entry]) -> Bool {
  every heading: Heading, spot: Spot {
    spot.runs_on
      or (any loss in losses { loss.heading == heading and loss.pages.has(spot) })
        == any entry in entries {
          entry.heading == heading and entry.pages.has(spot) and change.cuts(spot)
        }
  }
}

fn lost_pages(change: Repagination, pages: Pages) -> Pages {
  claim every spot: Spot {
    spot.runs_on or result.has(spot) == (pages.has(spot) and change.cuts(spot))
  }

  var lost = Pages.new()
  for locator in pages.locators {
    if change.lost_from(locator) is some(part) { lost.add(part) }
  }

  lost
}

// The text of the question, with a line for each heading.
pub fn Impact.lines(self) -> List<Text> {
  var lines: List<Text> = ["{@count.with_noun("reference", "references")} would change or go."]
  if @losses.is_empty() { lines.push("No heading loses a page.") }
  for Loss { heading, pages } in @losses { lines.push("“{heading.label()}” loses {pages.label()}") }

  if not @doubtful.is_empty() {
    lines.push("")
    lines.push("These names seem to end in a page, and won't be renumbered:")
    lines.extend(@doubtful.map(heading => "“{heading.label()}”"))
  }

  lines
}
