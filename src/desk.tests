// A Desk runs the view with no terminal, for the tests that press keys.
import extra/term_ui as ui
import ./app { App }
import ./helpers { reopened, saved }
import ./index { Index }
import ./locator { Locator, Ranges }
import ./pages { Spot }
import ./rough
import ./typeset { Layout }
import ./view

pub const down = "\x1b[B"
pub const escape = "\x1b"
pub const clear_line = "\x15"

// It has subheadings, ranges, a redirect, a loop and a dead end.
pub const busy_index = "a, 1, 2, 3\n b, 3-5\n  c, 9\nb, 4, 6. See also a: b\nc. See b\nd\n e. See nothing\nf. See e; d; g\ng. See f"

pub data Desk { app: App, session: ui.Session }

pub fn desk_with(index: Index, ranges: Ranges = :full) -> Desk {
  Desk {
    app: App.new(index, Layout { style: :indented, width: 40, ranges }),
    session: ui.Session.new((80, 24)),
  }
}

pub fn open(text: Str, ranges: Ranges = :full) -> Desk { desk_with(rough.read(text), ranges) }

// Returns the text on the screen afterward.
pub fn Desk.press(edit self, keys: Str) -> ignorable Text {
  @session.send_keys(keys, uses_alt: false)
  @session.render((edit provider) => with ui.View = edit provider { view.show(edit @app) }).text()
}

pub fn Desk.selection(self) -> Text? { @app.entry().map(entry => entry.heading.label()) }

pub fn Desk.index(self) -> read Index { @app.draft.index.value }

pub fn Desk.text(self) -> Text { saved(@index()) }

pub fn Desk.reopened(self) -> Desk { desk_with(reopened(@index())) }

pub fn Desk.has_nothing_to_undo(edit self) -> Bool {
  @press("u").contains("nothing to undo") and not @app.has_unsaved_changes
}

// A plain model of what these tell a reader: each page, and each step within a range.
pub fn spots_of(listed: [Locator]) -> Set<Spot> {
  var spots = Set<Spot>()
  for Locator { series, first, last } in listed {
    for page in first..=last { spots.add(Spot { series, page, runs_on: false }) }
    for page in first..last { spots.add(Spot { series, page, runs_on: true }) }
  }

  spots
}

// The whole index's, whichever heading lists them.
pub fn Desk.spots(self) -> Set<Spot> {
  spots_of(@app.draft.entries.flat_map(entry => entry.pages.locators))
}
