// The editor's commands. Each is one change to the index, and says what it did.
import ./app { App }
import ./heading { Heading }
import ./index { Index, Pointer, Query }
import ./locator { Locator }
import ./outline { Entry }
import ./repagination { Repagination }
import ./target { Target }

pub fn promote(edit app: App, heading: Heading) {
  parent = heading.parent() else return app.warn("It's already a main heading.")
  move(edit app, heading, parent.sibling(heading.name()))
}

pub fn move(edit app: App, from: Heading, to: Heading, leaves_pointer: Bool = false) {
  app.change(to, (edit index) => {
    report = moved_and_reported(edit index, from, to)
    if leaves_pointer { index.refer(from, to) }
    report
  })
}

// The heading stays selected, since a long string usually takes several subheadings.
pub fn divide(edit app: App, heading: Heading, chosen: [Locator], name: Str) {
  app.change(heading, (edit index) => {
    index.divide(heading, chosen, heading.child(name))
    "Moved {chosen.size.with_noun("page reference", "page references")} to “{name}”."
  })
}

pub fn join(edit app: App, heading: Heading, run: Locator) {
  app.change(heading, (edit index) => {
    index.join(heading, run)
    "Joined as {run.label()}."
  })
}

pub fn set_pages(edit app: App, heading: Heading, locators: [Locator]) {
  app.change(heading, (edit index) => {
    index.set_pages(heading, locators)
    "{if locators.is_empty() { "Removed" } else { "Changed" }} the pages of “{heading.label()}”."
  })
}

pub fn repaginate(edit app: App, selected: Heading, change: Repagination) {
  app.change(selected, (edit index) => {
    index.repaginate(change)
    "Repaginated."
  })
}

pub fn refer(edit app: App, from: Heading, to: Heading) {
  app.change(from, (edit index) => {
    index.refer(from, to)
    "“{from.label()}” now refers to “{to.label()}”."
  })
}

pub fn mark_synonyms(edit app: App, first: Heading, second: Heading) {
  app.change(first, (edit index) => {
    index.mark_synonyms(first, second)
    "Marked as the same as “{second.label()}”."
  })
}

pub type Removal = query(Target) | pointer(Heading) | synonym(Heading) | heading

// What can be removed from an entry without losing a page.
pub fn removals(entry: Entry) -> List<Removal> {
  var found = entry.queries.map(target => Removal.query(target))
  found.extend(entry.destinations.map(to => Removal.pointer(to)))
  found.extend(entry.synonyms.map(synonym => Removal.synonym(synonym)))
  if entry.is_bare { found.push(:heading) }
  found
}

pub fn Removal.label(self) -> Text {
  match self {
    :query(target) => "the query about “{target.wording()}”"
    :pointer(to) => "the cross-reference to “{to.label()}”"
    :synonym(synonym) => "the link to the synonym “{synonym.label()}”"
    :heading => "the heading, with all that's under it"
  }
}

pub fn remove(edit app: App, heading: Heading, removal: Removal) {
  app.change(heading, (edit index) => {
    match removal {
      :query(target) => index.remove_query(Query { from: heading, target })
      :pointer(to) => index.remove_pointer(Pointer { from: heading, to })
      :synonym(other) => index.unmark_synonyms(heading, other)
      :heading => index.remove(heading)
    }

    "Removed {removal.label()}."
  })
}

fn moved_and_reported(edit index: Index, from: Heading, to: Heading) -> Text {
  verb = if index.has(to) { "Merged into" } else { "Moved to" }
  before = Set.of(index.pointers)
  index.move(from, to)

  repairs = index.pointers.count(pointer => not before.has(pointer))
  if repairs == 0 { return "{verb} “{to.label()}”." }
  "{verb} “{to.label()}”. {repairs.with_noun("cross-reference", "cross-references")} repaired."
}
