// The questions that a command asks before it runs.
import extra/term_ui as ui
import ./app { App, NamePurpose, PickPurpose }
import ./edits
import ./heading { Heading }
import ./picking
import ./words { tidy_name }

const list_height: ui.Length = :fixed(10)

pub fn show(edit app: App) {
  dialog = app.dialog else return
  match dialog {
    :pick(purpose) => pick_heading(edit app, subject(app), purpose)
    :name(purpose) => ask_name(edit app, subject(app), purpose)
  }
}

fn subject(app: App) -> Heading {
  app.entry()?.heading else panic("a heading's key opened this")
}

// A box that Escape closes.
fn ask(edit app: App, name: Str, title: Str, content: fn(edit App)) {
  ui.dialog(name, title, width: :percent(80), () => {
    content(edit app)
    if ui.is_pressed(:escape, help: "cancel") { app.close() }
    ui.key_help()
  })
}

fn pick_heading(edit app: App, heading: Heading, purpose: PickPurpose) {
  title = match purpose {
    :find => "Find a heading"
    :nest(_) => "Nest “{heading.name()}” under…"
    :merge(_) => "Merge “{heading.name()}” into…"
  }

  ask(edit app, "pick", title, (edit state) => {
    is_entered = ui.text_input("search", edit state.typed, placeholder: "Type part of a heading")
    if ui.has_changed("typed", state.typed) { state.choice = 0 }

    ui.separator()
    offered = picking.candidates(state.draft.value, heading, purpose, state.typed)
    state.choice = ui.list(
      "offered",
      offered.size,
      state.choice,
      takes_focus: false,
      height: list_height,
      row => {
        other = offered[row]
        ui.label(
          if state.draft.index.has(other) {
            other.label()
          } else {
            "{other.label()} (a new heading)"
          }
        )
      },
    )

    if is_entered and offered.get(state.choice) is some(picked) {
      state.close()
      match purpose {
        :find => state.select(picked)
        :nest(leaves_pointer) =>
          edits.move(edit state, heading, picked.child(heading.name()), leaves_pointer)
        :merge(leaves_pointer) => edits.move(edit state, heading, picked, leaves_pointer)
      }
    }
  })
}

fn ask_name(edit app: App, heading: Heading, purpose: NamePurpose) {
  title = match purpose {
    :rename => "Rename “{heading.name()}”"
  }

  ask(edit app, "name", title, (edit state) => {
    if ui.text_input("name", edit state.typed) and tidy_name(state.typed) is some(name) {
      state.close()
      match purpose {
        :rename => edits.move(edit state, heading, heading.sibling(name))
      }
    }
  })
}
