// The questions that a command asks before it runs.
import extra/term_ui as ui
import extra/tui { Style }
import ./app { App, NamePurpose, Notice, PickPurpose }
import ./edits
import ./heading { Heading }
import ./help
import ./impact { impact_of }
import ./index { Refusal }
import ./locator { parse_locators, seeming_page }
import ./outline { Entry }
import ./picking
import ./repagination { Repagination, TooLarge }
import ./words { tidy_name }

const list_height: ui.Length = :fixed(10)

pub fn show(edit app: App) {
  dialog = app.dialog else return
  match dialog {
    :pick(purpose) => pick_heading(edit app, subject(app).heading, purpose)
    :name(purpose) => ask_name(edit app, subject(app).heading, purpose)
    :confirm_merge(into, leaves_pointer, word) =>
      confirm_merge(edit app, subject(app).heading, into, leaves_pointer, word)
    :pages => ask_pages(edit app, subject(app).heading)
    :repaginate => ask_repagination(edit app)
    :confirm_repagination(change, question) => confirm_repagination(edit app, change, question)
    :divide => tick_pages(edit app, subject(app))
    :join => pick_join(edit app, subject(app))
    :remove => pick_removal(edit app, subject(app))
    :quit => confirm_quit(edit app)
    :help => ask(edit app, "help", "Keys for the selected heading", _ => help.show())
  }
}

fn subject(app: App) -> Entry { app.entry() else panic("a heading's key opened this") }

// A box that Escape closes.
fn ask(edit app: App, name: Str, title: Str, content: fn(edit App)) {
  ui.dialog(name, title, width: :percent(80), () => {
    content(edit app)
    if app.notice is some(notice) { show_notice(notice) }
    if ui.is_pressed(:escape, help: "close") { app.close() }
    ui.key_help()
  })
}

pub fn show_notice(notice: Notice) {
  ui.text(notice.text, style: Style {
    color: if notice.is_warning { :red } else { :green },
    bold: true,
  })
}

fn pick_heading(edit app: App, heading: Heading, purpose: PickPurpose) {
  // Picking where to merge never does away with a name that seems to end in a page.
  claim if purpose is :merge(_) and seeming_page(heading.name()) is not none {
    edits.move never called
  }

  title = match purpose {
    :find => "Find a heading"
    :nest(_) => "Nest “{heading.name()}” under…"
    :merge(_) => "Merge “{heading.name()}” into…"
    :refer => "Send readers of “{heading.name()}” to…"
    :synonym => "“{heading.name()}” means the same as…"
  }

  ask(edit app, "pick", title, (edit state) => {
    is_entered = ui.text_input("search", edit state.typed, placeholder: "Type part of a heading")
    if ui.has_changed("typed", state.typed) { state.choice = 0 }

    ui.separator()
    offered = picking.candidates(state.draft.value, heading, purpose, state.typed)
    state.choice = ui.list(
      "offered",
      offered.size,
      state.choice,
      takes_focus: false,
      height: list_height,
      row => {
        other = offered[row]
        ui.label(
          if state.draft.index.has(other) {
            other.label()
          } else {
            "{other.label()} (a new heading)"
          }
        )
      },
    )

    if is_entered and offered.get(state.choice) is some(picked) {
      state.close()
      match purpose {
        :find => state.select(picked)
        :nest(leaves_pointer) =>
          edits.move(edit state, heading, picked.child(heading.name()), leaves_pointer)
        :merge(leaves_pointer) => merge_or_ask(edit state, heading, picked, leaves_pointer)
        :refer => edits.refer(edit state, heading, picked)
        :synonym => edits.mark_synonyms(edit state, heading, picked)
      }
    }
  })
}

fn merge_or_ask(edit app: App, heading: Heading, into: Heading, leaves_pointer: Bool) {
  if seeming_page(heading.name()) is some(word) {
    app.open(:confirm_merge(into, leaves_pointer, word))
  } else {
    edits.move(edit app, heading, into, leaves_pointer)
  }
}

fn confirm_merge(edit app: App, heading: Heading, into: Heading, leaves_pointer: Bool, word: Str) {
  claim before edits.move(_, _, _, _) { ui.is_pressed(key: :char('y')) returned true }

  ask(edit app, "merge", "Merge “{heading.name()}” into “{into.label()}”?", (edit state) => {
    ui.text("“{word}” isn't counted as a page.")
    ui.text("It's part of the name, so it won't be among the merged pages.")
    if ui.is_pressed(:char('y'), help: "merge") {
      state.close()
      edits.move(edit state, heading, into, leaves_pointer)
    }

    if ui.is_pressed(:char('n'), help: "don't merge") { state.close() }
  })
}

fn ask_name(edit app: App, heading: Heading, purpose: NamePurpose) {
  title = match purpose {
    :rename => "Rename “{heading.name()}”"
    :subheading(_) => "Subheading of “{heading.name()}” for those pages"
    :redirect => "Main heading that sends readers to “{heading.name()}”"
  }

  ask(edit app, "name", title, (edit state) => {
    if ui.text_input("name", edit state.typed) and tidy_name(state.typed) is some(name) {
      state.close()
      match purpose {
        :rename => edits.move(edit state, heading, heading.sibling(name))
        :subheading(chosen) => edits.divide(edit state, heading, chosen, name)
        :redirect => edits.refer(edit state, Heading.main(name), heading)
      }
    }
  })
}

fn ask_pages(edit app: App, heading: Heading) {
  ask(edit app, "pages", "Pages of “{heading.name()}”", (edit state) => {
    if ui.text_input("pages", edit state.typed) { enter_pages(edit state, heading) }
  })
}

fn enter_pages(edit app: App, heading: Heading) {
  locators = parse_locators(app.typed) catch e {
    quoted = e.fields.map(field => "“{field}”").join(" or ")
    return app.warn("Can't read {quoted} as a page.")
  }

  app.close()
  edits.set_pages(edit app, heading, locators)
}

fn ask_repagination(edit app: App) {
  claim edits.repaginate never called

  ask(edit app, "repaginate", "What has changed in the proofs?", (edit state) => {
    ui.text("Give one change, in the old page numbers:")
    ui.text("  insert 2 before 40\n  cut 40-43\n  move 40-59 before 100")
    ui.separator()
    if ui.text_input("change", edit state.typed) { enter_repagination(edit state) }
  })
}

fn enter_repagination(edit app: App) {
  change = Repagination.parse(app.typed) catch problem { return app.warn(problem.message) }
  impact = impact_of(change, app.draft.entries) catch TooLarge(_) {
    return app.warn(Refusal.page_too_large.message)
  }

  if impact is some(found) {
    app.open(:confirm_repagination(change, Frozen.of(found.lines())))
  } else {
    app.close()
    app.tell_unchanged()
  }
}

fn confirm_repagination(edit app: App, change: Repagination, question: Frozen<List<Text>>) {
  claim before edits.repaginate(_, _, made) {
    made == change and ui.is_pressed(key: :char('y')) returned true
  }

  ask(edit app, "impact", "Repaginate the whole index?", (edit state) => {
    ui.scroll_list("question", question.value.size, row => ui.text(question.value[row]))
    if ui.is_pressed(:char('y'), help: "repaginate") {
      state.close()
      edits.repaginate(edit state, subject(state).heading, change)
    }

    if ui.is_pressed(:char('n'), help: "don't") { state.close() }
  })
}

fn tick_pages(edit app: App, entry: Entry) {
  locators = entry.pages.locators
  ask(
    edit app,
    "divide",
    "Which pages of “{entry.heading.name()}” go in a subheading?",
    (edit state) => {
      state.choice = ui.list("pages", locators.size, state.choice, height: list_height, row => {
        ui.label(
          "[{if state.ticked.has(locators[row]) { "x" } else { " " }}] {locators[row].label()}"
        )
      })

      current = locators[state.choice]
      if ui.is_pressed(:char(' '), help: "tick") {
        if state.ticked.find(current) is some(at) {
          state.ticked.remove(at)
        } else {
          state.ticked.push(current)
        }
      }

      if not state.ticked.is_empty() and ui.is_pressed(:enter, help: "name the subheading") {
        state.open(:name(:subheading(state.ticked)))
      }
    },
  )
}

fn pick_join(edit app: App, entry: Entry) {
  runs = entry.pages.possible_joins()
  ask(edit app, "join", "Which is one continuous discussion?", (edit state) => {
    state.choice = ui.list("runs", runs.size, state.choice, height: list_height, row => {
      run = runs[row]
      parts = entry.pages.locators.filter(
        part => part.series == run.series and run.first <= part.first <= run.last
      )
      ui.label("{run.label()}  in place of  {parts.map(part => part.label()).join(", ")}")
    })

    if ui.is_pressed(:enter, help: "join") {
      state.close()
      edits.join(edit state, entry.heading, runs[state.choice])
    }
  })
}

fn pick_removal(edit app: App, entry: Entry) {
  removals = edits.removals(entry)
  ask(edit app, "remove", "Remove what from “{entry.heading.name()}”?", (edit state) => {
    state.choice = ui.list(
      "removals",
      removals.size,
      state.choice,
      height: list_height,
      row => ui.label(removals[row].label()),
    )

    if ui.is_pressed(:enter, help: "remove") {
      state.close()
      edits.remove(edit state, entry.heading, removals[state.choice])
    }
  })
}

fn confirm_quit(edit app: App) {
  ask(edit app, "quit", "Save your changes before you quit?", (edit state) => {
    if ui.is_pressed(:char('y'), help: "save and quit") {
      state.close()
      state.request = :save_and_quit
    }

    if ui.is_pressed(:char('n'), help: "quit without saving") { ui.quit() }
  })
}
