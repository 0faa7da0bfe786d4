// The editor's commands. Each is one change to the index, and says what it did.
import ./app { App }
import ./heading { Heading }
import ./index { Index }
import ./locator { Locator }

pub fn promote(edit app: App, heading: Heading) {
  parent = heading.parent() else return app.warn("It's already a main heading.")
  move(edit app, heading, parent.sibling(heading.name()))
}

pub fn move(edit app: App, from: Heading, to: Heading, leaves_pointer: Bool = false) {
  app.change(to, (edit index) => {
    report = moved_and_reported(edit index, from, to)
    if leaves_pointer { index.refer(from, to) }
    report
  })
}

// The heading stays selected, since a long string usually takes several subheadings.
pub fn divide(edit app: App, heading: Heading, chosen: [Locator], name: Str) {
  app.change(heading, (edit index) => {
    index.divide(heading, chosen, heading.child(name))
    "Moved {chosen.size.with_noun("page reference", "page references")} to “{name}”."
  })
}

pub fn join(edit app: App, heading: Heading, run: Locator) {
  app.change(heading, (edit index) => {
    index.join(heading, run)
    "Joined as {run.label()}."
  })
}

fn moved_and_reported(edit index: Index, from: Heading, to: Heading) -> Text {
  verb = if index.has(to) { "Merged into" } else { "Moved to" }
  before = Set.of(index.pointers)
  index.move(from, to)

  repairs = index.pointers.count(pointer => not before.has(pointer))
  if repairs == 0 { return "{verb} “{to.label()}”." }
  "{verb} “{to.label()}”. {repairs.with_noun("cross-reference", "cross-references")} repaired."
}
