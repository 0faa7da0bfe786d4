// The questions that a command asks before it runs.
import extra/term_ui as ui
import extra/tui { Style }
import ./app { App, Dialog, NamePurpose, Notice, PickPurpose }
import ./edits
import ./heading { Heading }
import ./help
import ./impact { impact_of }
import ./index { Refusal }
import ./locator { parse_locators, seeming_page }
import ./outline { Entry }
import ./picking
import ./repagination { Repagination, TooLarge }
import ./words { tidy_name }

const list_height: ui.Length = :fixed(10)

// Each dialog is a box that Escape closes.
pub fn show(edit app: App) {
  dialog = app.dialog else return
  (name, title) = name_and_title(app, dialog)
  ui.dialog(name, title, width: :percent(80), () => {
    show_content(edit app, dialog)
    show_footer(edit app)
  })
}

// The name isn't shown. It tells the widgets of one dialog from another's.
fn name_and_title(app: App, dialog: Dialog) -> (Text, Text) {
  match dialog {
    :pick(:find) => ("pick", "Find a heading")
    :pick(:nest(_)) => ("pick", "Nest {quoted_subject(app)} under…")
    :pick(:merge(_)) => ("pick", "Merge {quoted_subject(app)} into…")
    :pick(:refer) => ("pick", "Send readers of {quoted_subject(app)} to…")
    :pick(:synonym) => ("pick", "{quoted_subject(app)} means the same as…")
    :name(:rename) => ("name", "Rename {quoted_subject(app)}")
    :name(:subheading(_)) => ("name", "Subheading of {quoted_subject(app)} for those pages")
    :name(:redirect) => ("name", "Main heading that sends readers to {quoted_subject(app)}")
    :confirm_merge(into, _, _) => ("merge", "Merge {quoted_subject(app)} into “{into.label()}”?")
    :pages => ("pages", "Pages of {quoted_subject(app)}")
    :repaginate => ("repaginate", "What has changed in the proofs?")
    :confirm_repagination(_, _) => ("impact", "Repaginate the whole index?")
    :divide => ("divide", "Which pages of {quoted_subject(app)} go in a subheading?")
    :join => ("join", "Which is one continuous discussion?")
    :remove => ("remove", "Remove what from {quoted_subject(app)}?")
    :quit => ("quit", "Save your changes before you quit?")
    :help => ("help", "Keys for the selected heading")
  }
}

fn show_content(edit app: App, dialog: Dialog) {
  match dialog {
    :pick(purpose) => pick_heading(edit app, subject(app).heading, purpose)
    :name(purpose) => ask_name(edit app, subject(app).heading, purpose)
    :confirm_merge(into, leaves_pointer, word) =>
      confirm_merge(edit app, subject(app).heading, into, leaves_pointer, word)
    :pages => ask_pages(edit app, subject(app).heading)
    :repaginate => ask_repagination(edit app)
    :confirm_repagination(change, question) => confirm_repagination(edit app, change, question)
    :divide => tick_pages(edit app, subject(app))
    :join => pick_join(edit app, subject(app))
    :remove => pick_removal(edit app, subject(app))
    :quit => confirm_quit(edit app)
    :help => help.show()
  }
}

fn show_footer(edit app: App) {
  // Escape is never a yes.
  claim edits.move never called and edits.repaginate never called

  if app.notice is some(notice) { show_notice(notice) }
  if ui.is_pressed(:escape, help: "close") { app.close() }
  ui.key_help()
}

fn subject(app: App) -> Entry { app.entry() else panic("a heading's key opened this") }

fn quoted_subject(app: App) -> Text { "“{subject(app).heading.name()}”" }

pub fn show_notice(notice: Notice) {
  ui.text(notice.text, style: Style {
    color: if notice.is_warning { :red } else { :green },
    bold: true,
  })
}

fn pick_heading(edit app: App, heading: Heading, purpose: PickPurpose) {
  // Picking where to merge never does away with a name that seems to end in a page.
  claim if purpose is :merge(_) and seeming_page(heading.name()) is not none {
    edits.move never called
  }

  is_entered = ui.text_input("search", edit app.typed, placeholder: "Type part of a heading")
  if ui.has_changed("typed", app.typed) { app.choice = 0 }

  ui.separator()
  offered = picking.candidates(app.draft.value, heading, purpose, app.typed)
  app.choice = ui.list(
    "offered",
    offered.size,
    app.choice,
    takes_focus: false,
    height: list_height,
    row => {
      other = offered[row]
      ui.label(
        if app.draft.index.has(other) { other.label() } else { "{other.label()} (a new heading)" }
      )
    },
  )

  if is_entered and offered.get(app.choice) is some(picked) {
    app.close()
    match purpose {
      :find => app.select(picked)
      :nest(leaves_pointer) =>
        edits.move(edit app, heading, picked.child(heading.name()), leaves_pointer)
      :merge(leaves_pointer) => merge_or_ask(edit app, heading, picked, leaves_pointer)
      :refer => edits.refer(edit app, heading, picked)
      :synonym => edits.mark_synonyms(edit app, heading, picked)
    }
  }
}

fn merge_or_ask(edit app: App, heading: Heading, into: Heading, leaves_pointer: Bool) {
  if seeming_page(heading.name()) is some(word) {
    app.open(:confirm_merge(into, leaves_pointer, word))
  } else {
    edits.move(edit app, heading, into, leaves_pointer)
  }
}

fn confirm_merge(edit app: App, heading: Heading, into: Heading, leaves_pointer: Bool, word: Str) {
  claim before edits.move(_, _, _, _) { ui.is_pressed(key: :char('y')) returned true }

  ui.text("“{word}” isn't counted as a page.")
  ui.text("It's part of the name, so it won't be among the merged pages.")
  if ui.is_pressed(:char('y'), help: "merge") {
    app.close()
    edits.move(edit app, heading, into, leaves_pointer)
  }

  if ui.is_pressed(:char('n'), help: "don't merge") { app.close() }
}

fn ask_name(edit app: App, heading: Heading, purpose: NamePurpose) {
  if ui.text_input("name", edit app.typed) and tidy_name(app.typed) is some(name) {
    app.close()
    match purpose {
      :rename => edits.move(edit app, heading, heading.sibling(name))
      :subheading(chosen) => edits.divide(edit app, heading, chosen, name)
      :redirect => edits.refer(edit app, Heading.main(name), heading)
    }
  }
}

fn ask_pages(edit app: App, heading: Heading) {
  if ui.text_input("pages", edit app.typed) { enter_pages(edit app, heading) }
}

fn enter_pages(edit app: App, heading: Heading) {
  locators = parse_locators(app.typed) catch e {
    quoted = e.fields.map(field => "“{field}”").join(" or ")
    return app.warn("Can't read {quoted} as a page.")
  }

  app.close()
  edits.set_pages(edit app, heading, locators)
}

fn ask_repagination(edit app: App) {
  claim edits.repaginate never called

  ui.text("Give one change, in the old page numbers:")
  ui.text("  insert 2 before 40\n  cut 40-43\n  move 40-59 before 100")
  ui.separator()
  if ui.text_input("change", edit app.typed) { enter_repagination(edit app) }
}

fn enter_repagination(edit app: App) {
  change = Repagination.parse(app.typed) catch problem { return app.warn(problem.message) }
  impact = impact_of(change, app.draft.entries) catch TooLarge(_) {
    return app.warn(Refusal.page_too_large.message)
  }

  if impact is some(found) {
    app.open(:confirm_repagination(change, Frozen.of(found.lines())))
  } else {
    app.close()
    app.tell_unchanged()
  }
}

fn confirm_repagination(edit app: App, change: Repagination, question: Frozen<List<Text>>) {
  claim before edits.repaginate(_, _, made) {
    made == change and ui.is_pressed(key: :char('y')) returned true
  }

  ui.scroll_list("question", question.value.size, row => ui.text(question.value[row]))
  if ui.is_pressed(:char('y'), help: "repaginate") {
    app.close()
    edits.repaginate(edit app, subject(app).heading, change)
  }

  if ui.is_pressed(:char('n'), help: "don't") { app.close() }
}

fn tick_pages(edit app: App, entry: Entry) {
  locators = entry.pages.locators
  app.choice = ui.list("pages", locators.size, app.choice, height: list_height, row => {
    ui.label("[{if app.ticked.has(locators[row]) { "x" } else { " " }}] {locators[row].label()}")
  })

  current = locators[app.choice]
  if ui.is_pressed(:char(' '), help: "tick") {
    if app.ticked.find(current) is some(at) {
      app.ticked.remove(at)
    } else {
      app.ticked.push(current)
    }
  }

  if not app.ticked.is_empty() and ui.is_pressed(:enter, help: "name the subheading") {
    app.open(:name(:subheading(app.ticked)))
  }
}

fn pick_join(edit app: App, entry: Entry) {
  runs = entry.pages.possible_joins()
  app.choice = ui.list("runs", runs.size, app.choice, height: list_height, row => {
    run = runs[row]
    parts = entry.pages.locators.filter(
      part => part.series == run.series and run.first <= part.first <= run.last
    )
    ui.label("{run.label()}  in place of  {parts.map(part => part.label()).join(", ")}")
  })

  if ui.is_pressed(:enter, help: "join") {
    app.close()
    edits.join(edit app, entry.heading, runs[app.choice])
  }
}

fn pick_removal(edit app: App, entry: Entry) {
  removals = edits.removals(entry)
  app.choice = ui.list(
    "removals",
    removals.size,
    app.choice,
    height: list_height,
    row => ui.label(removals[row].label()),
  )

  if ui.is_pressed(:enter, help: "remove") {
    app.close()
    edits.remove(edit app, entry.heading, removals[app.choice])
  }
}

fn confirm_quit(edit app: App) {
  if ui.is_pressed(:char('y'), help: "save and quit") {
    app.close()
    app.request = :save_and_quit
  }

  if ui.is_pressed(:char('n'), help: "quit without saving") { ui.quit() }
}
