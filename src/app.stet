// The state of the interface, and what the editor can do to it. There are no ports here.
import ./flags { Flag, flags_of }
import ./index { Index }
import ./outline { Entry, entries_of }

// An index with what's worked out from it. `flags` has a list for each entry.
pub data Draft { index: Frozen<Index>, entries: List<Entry>, flags: List<List<Flag>> }

fn Draft.of(take index: Frozen<Index>) -> Frozen<Draft> {
  entries = entries_of(index.value)
  Frozen.of(Draft { index, flags: flags_of(entries), entries })
}

pub data Notice { text: Text, is_warning: Bool = false }

// This is copied for every key, so the large parts are Frozen.
pub type App {
  pub readonly draft: Frozen<Draft>,
  // A row of the outline, or 0 if that's empty.
  pub selected: Size = 0,
  pub notice: Notice? = none,
}

pub fn App.new(take index: Index) -> App { App { draft: Draft.of(Frozen.of(index)) } }

pub fn App.entry(self) -> read Entry? { @draft.entries.get(@selected) }

pub fn App.tell(edit self, text: Str) { @notice = Notice { text } }

pub fn App.warn(edit self, text: Str) { @notice = Notice { text, is_warning: true } }

// Goes on from the top after the last one.
pub fn App.go_to_next_flag(edit self) {
  count = @draft.flags.size
  for step in 1..=count {
    row = (@selected + step) % count
    if not @draft.flags[row].is_empty() {
      @selected = row
      return
    }
  }

  @tell("Nothing is flagged.")
}
