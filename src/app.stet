// The state of the interface, and what the editor can do to it. There are no ports here.
import ./flags { Flag, flags_of }
import ./heading { Heading }
import ./index { Index, Refusal }
import ./locator { Locator }
import ./mending { mend_queries }
import ./outline { Entry, entries_of }
import ./repagination { Repagination }
import ./typeset { Layout, lines_of }
import ./words { words_of }

// An index with what's worked out from it. `flags` and `search_texts` have an item for each entry.
pub type Draft {
  pub readonly index: Frozen<Index>,
  pub readonly entries: List<Entry>,
  pub readonly flags: List<List<Flag>>,
  pub readonly search_texts: List<Text>,
}
  // The outline and the flags are never out of date.
  claim identical(@entries, entries_of(@index.value)) and identical(@flags, flags_of(@entries))

fn Draft.of(take index: Frozen<Index>) -> Frozen<Draft> {
  claim identical(result.value.index.value, index.value)

  entries = entries_of(index.value)
  search_texts = entries.map(entry => words_of(entry.heading.label()).join(" "))
  Frozen.of(Draft { index, flags: flags_of(entries), search_texts, entries })
}

pub data Notice { text: Text, is_warning: Bool = false }

// Why the editor is picking a heading. With `leaves_pointer`, the old place redirects to the new.
pub type PickPurpose =
  | find
  | nest(leaves_pointer: Bool)
  | merge(leaves_pointer: Bool)
  | refer
  | synonym

// Why the editor is typing a name.
pub type NamePurpose = rename | subheading(List<Locator>) | redirect

// A dialog is about the selected heading, which can't change while it's open.
pub type Dialog =
  | pick(PickPurpose)
  | name(NamePurpose)
  | confirm_merge(into: Heading, leaves_pointer: Bool, seeming_page: Text)
  | pages
  | repaginate
  | confirm_repagination(change: Repagination, question: Frozen<List<Text>>)
  | divide
  | join
  | remove
  | quit
  | help

// Work on a file, which the view leaves for main to do. With `overwrites`, it replaces whatever
// the file holds.
pub type Request = save(overwrites: Bool) | save_and_quit | finish(overwrites: Bool)

// A state to undo or redo to.
data Version { index: Frozen<Index>, selected: Size }

// This is copied for every key, so the large parts are Frozen.
pub type App {
  pub readonly draft: Frozen<Draft>,
  pub readonly layout: Layout,
  // The draft as it would be printed in that layout.
  pub readonly lines: Frozen<List<Text>>,
  pub is_previewing: Bool = false,
  // A row of the outline, or 0 if that's empty.
  pub selected: Size = 0,
  pub notice: Notice? = none,
  pub readonly dialog: Dialog? = none,
  // What's typed, selected and ticked in the dialog.
  pub typed: Text = "",
  pub choice: Size = 0,
  pub ticked: List<Locator> = [],
  pub request: Request? = none,
  pub readonly has_unsaved_changes: Bool = false,
  // What the file holds, or none if that isn't known.
  saved: Frozen<Index>?,
  past: List<Version> = [],
  undone: List<Version> = [],
}
  // The lines that are shown, counted and written are never out of date.
  claim @lines.value == lines_of(@draft.entries, @layout)
  // Only these three change the index, so every change can be undone.
  claim every pub method except [change, undo, redo] {
    identical(@draft, old @draft)
      and identical(@past, old @past)
      and identical(@undone, old @undone)
  }

pub fn App.new(take index: Index, layout: Layout) -> App {
  saved = Frozen.of(index)
  draft = Draft.of(saved)
  App { lines: Frozen.of(lines_of(draft.entries, layout)), draft, layout, saved }
}

pub fn App.set_layout(edit self, layout: Layout) {
  @layout = layout
  @lines = Frozen.of(lines_of(@draft.entries, layout))
}

pub fn App.mark_saved(edit self) {
  @saved = @draft.index
  @has_unsaved_changes = false
}

// A save that failed may still have replaced the file, so no undo gets back to what's saved.
pub fn App.mark_save_failed(edit self) {
  @saved = none
  @has_unsaved_changes = true
}

pub fn App.entry(self) -> read Entry? { @draft.entries.get(@selected) }

pub fn App.tell(edit self, text: Str) { @notice = Notice { text } }

pub fn App.tell_unchanged(edit self) { @tell("That changes nothing.") }

pub fn App.warn(edit self, text: Str) { @notice = Notice { text, is_warning: true } }

pub fn App.open(edit self, take dialog: Dialog, typed: Str = "") {
  @dialog = dialog
  @typed = typed
  @choice = 0
  @ticked.clear()
}

pub fn App.close(edit self) { @dialog = none }

pub fn App.select(edit self, heading: Heading) {
  if @draft.entries.find_where(entry => entry.heading == heading) is some(row) { @selected = row }
}

// Every edit goes through here, so that each is one step to undo with the queries that it mends,
// and one that's refused partway changes nothing. `apply` returns what to tell the editor. `focus`
// is selected if it's there.
pub fn App.change(edit self, focus: Heading, apply: fn(edit Index) -> Text fails Refusal) {
  claim (identical(@draft, old @draft) and identical(@past, old @past))
    or identical(@past, old @past + [(old self).version()])

  var index = copy @draft.index.value
  report = apply(edit index) catch refusal { return @warn(refusal.message) }
  if index == @draft.index.value { return @tell_unchanged() }

  mend_queries(edit index)
  @past.push(@version())
  @undone.clear()
  @restore(Version { index: Frozen.of(index), selected: @selected })
  @select(focus)
  @tell(report)
}

pub fn App.undo(edit self) {
  claim if (old @past).last() is some(version) {
    identical(@draft.index.value, version.index.value)
      and identical(@past + [version], old @past)
      and identical(@undone, old @undone + [(old self).version()])
  } else {
    identical(@draft, old @draft)
  }

  version = @past.pop() else return @warn("There's nothing to undo.")
  @undone.push(@version())
  @restore(version)
  @tell("Undone. U does it again.")
}

pub fn App.redo(edit self) {
  claim if (old @undone).last() is some(version) {
    identical(@draft.index.value, version.index.value)
      and identical(@undone + [version], old @undone)
      and identical(@past, old @past + [(old self).version()])
  } else {
    identical(@draft, old @draft)
  }

  version = @undone.pop() else return @warn("There's nothing to redo.")
  @past.push(@version())
  @restore(version)
  @tell("Redone.")
}

fn App.version(self) -> Version {
  claim identical(result.index.value, @draft.index.value)

  Version { index: @draft.index, selected: @selected }
}

fn App.restore(edit self, version: Version) {
  @draft = Draft.of(version.index)
  @lines = Frozen.of(lines_of(@draft.entries, @layout))
  @has_unsaved_changes = not (@saved is some(saved) and saved.value == version.index.value)
  @selected = min(version.selected, max(@draft.entries.size - 1, 0))
}

// Goes on from the top after the last one.
pub fn App.go_to_next_flag(edit self) {
  count = @draft.flags.size
  for step in 1..=count {
    row = (@selected + step) % count
    if not @draft.flags[row].is_empty() {
      @selected = row
      return
    }
  }

  @tell("Nothing is flagged.")
}
