// The outline and the preview, and what each key does there.
import extra/term_ui as ui
import extra/tui { Run, Style }
import ./app { App }
import ./dialogs
import ./edits
import ./flags { Flag }
import ./heading { labels }
import ./index { Refusal }
import ./outline { Entry }
import ./relation { Relation }
import ./typeset { Layout, Width }

const muted = Style { dim: true }
const page_style = Style { color: :cyan }
const flag_style = Style { color: :yellow }

pub fn show(edit app: App) {
  ui.intercept_keys(event => {
    app.notice = none  // It lasts until the next key.
    asks_first = event is :key(:char('c'), :ctrl) and app.has_unsaved_changes
    if asks_first { app.open(:quit) }
    asks_first
  })

  title_bar(app)
  if app.is_previewing { preview_screen(edit app) } else { outline_screen(edit app) }
  status_line(app)
  file_keys(edit app)
  dialogs.show(edit app)
}

fn outline_screen(edit app: App) {
  app.selected = ui.list("outline", app.draft.entries.size, app.selected, row => {
    outline_row(app.draft.entries[row], app.draft.flags[row])
  })

  details(app)
  if app.entry() is some(entry) { heading_keys(edit app, entry) }
  if ui.is_pressed(:char('f'), help: "flag") { app.go_to_next_flag() }
  if ui.is_pressed(:char('R')) { app.open(:repaginate) }
  if ui.is_pressed(:char('u')) { app.undo() }
  if ui.is_pressed(:char('U')) { app.redo() }
  if ui.is_pressed(:char('v'), help: "view") { app.is_previewing = true }
  if ui.is_pressed(:char('?'), help: "keys") { app.open(:help) }
}

fn preview_screen(edit app: App) {
  ui.separator()
  ui.scroll_list("preview", app.lines.value.size, row => ui.label(" {app.lines.value[row]}"))

  layout = app.layout
  if ui.is_pressed(:char('t'), help: "style") {
    app.set_layout(Layout {
      ..layout,
      style: if layout.style is :indented { :paragraph } else { :indented },
    })
  }

  if ui.is_pressed(:char('+'), help: "wider") { widen(edit app, 1) }
  if ui.is_pressed(:char('-'), help: "narrower") { widen(edit app, -1) }
  if ui.is_pressed(:char('w'), help: "write (W overwrites)") {
    app.request = :finish(overwrites: false)
  }

  if ui.is_pressed(:char('W')) { app.request = :finish(overwrites: true) }
  if ui.is_pressed(:char('v'), help: "outline") or ui.is_pressed(:escape) {
    app.is_previewing = false
  }
}

fn widen(edit app: App, change: Int) {
  wanted = app.layout.width.checked_add(change) else return
  if Width.of(wanted) is some(width) { app.set_layout(Layout { ..app.layout, width }) }
}

fn heading_keys(edit app: App, entry: Entry) {
  heading = entry.heading
  if ui.is_pressed(:char('n'), help: "nest") { app.open(:pick(:nest(false))) }
  if ui.is_pressed(:char('N')) { app.open(:pick(:nest(true))) }
  if ui.is_pressed(:char('p'), help: "promote") { edits.promote(edit app, heading) }
  if ui.is_pressed(:char('m'), help: "merge") { app.open(:pick(:merge(false))) }
  if ui.is_pressed(:char('M')) { app.open(:pick(:merge(true))) }
  if ui.is_pressed(:char('d'), help: "divide") {
    if entry.pages.is_empty() { app.warn("It has no pages of its own.") } else { app.open(:divide) }
  }

  if ui.is_pressed(:char('j')) {
    if entry.pages.possible_joins().is_empty() {
      app.warn("None of its pages are neighbors.")
    } else {
      app.open(:join)
    }
  }

  if ui.is_pressed(:char('e')) { app.open(:pages, entry.pages.label()) }
  if ui.is_pressed(:char('c')) { app.open(:pick(:refer)) }
  if ui.is_pressed(:char('a')) { app.open(:name(:redirect)) }
  if ui.is_pressed(:char('=')) { app.open(:pick(:synonym)) }
  if ui.is_pressed(:char('x')) {
    if edits.removals(entry).is_empty() {
      app.warn(Refusal.has_pages.message)
    } else {
      app.open(:remove)
    }
  }

  if ui.is_pressed(:char('r')) { app.open(:name(:rename), heading.name()) }
  if ui.is_pressed(:char('/')) { app.open(:pick(:find)) }
}

fn file_keys(edit app: App) {
  if ui.is_pressed(:char('s'), help: "save") { app.request = :save(overwrites: false) }
  if ui.is_pressed(:char('S')) { app.request = :save(overwrites: true) }
  if ui.is_pressed(:char('q'), help: "quit") {
    if app.has_unsaved_changes { app.open(:quit) } else { ui.quit() }
  }
}

fn title_bar(app: App) {
  headings = app.draft.entries.size.with_noun("heading", "headings")
  flags = app.draft.flags.sum(each => each.size).with_noun("flag", "flags")
  unsaved = if app.has_unsaved_changes { " · unsaved" } else { "" }
  lines = typeset.summary(app.lines.value.size, app.layout)
  ui.label("{headings} · {flags}{unsaved} · {lines}", style: Style { bold: true })
}

fn outline_row(entry: Entry, flags: [Flag]) {
  depth = entry.heading.depth()
  var runs: List<Run> = [
    Run { text: "{"  ".repeat(depth)}{entry.heading.name()}", style: Style { bold: depth == 0 } },
  ]
  if not entry.pages.is_empty() {
    runs.push(Run { text: "  {entry.pages.label()}", style: page_style })
  }

  if not entry.destinations.is_empty() {
    runs.push(Run {
      text: "  {entry.relation().words} {labels(entry.destinations)}",
      style: Style { italic: true, color: :green },
    })
  }

  ui.row(() => {
    ui.styled_text(runs, wraps: false, width: :fill)
    if not flags.is_empty() {
      ui.label(
        " ! {Set.of(flags.map(flag => Text(flag.tag()))).keys().join(" ")} ",
        style: flag_style,
      )
    }
  })
}

// The flags come first, since what doesn't fit is cut off.
fn details(app: App) {
  entry = app.entry() else return ui.label("This index has no headings.", style: muted)
  ui.panel(entry.heading.label(), height: :fixed(7), padding: (1, 0), border_style: muted, () => {
    for flag in app.draft.flags[app.selected] { ui.text(flag.advice(), style: flag_style) }

    incoming = app.draft.index.pointers.filter(pointer => pointer.to == entry.heading)
    detail("Pages", entry.pages.label())
    detail("Could be joined (j)", entry.pages.possible_joins().map(run => run.label()).join(", "))
    detail(entry.relation().title, labels(entry.destinations))
    detail("Reached from", labels(incoming.map(pointer => pointer.from)))
    detail(Relation.same_as.title, labels(entry.synonyms))
  })
}

fn detail(title: Str, content: Str) {
  if content.is_empty() { return }
  ui.styled_text([Run { text: "{title}  ", style: muted }, Run { text: content }])
}

// An open dialog shows the notice itself, since it might cover this line.
fn status_line(app: App) {
  if app.dialog is none and app.notice is some(notice) {
    dialogs.show_notice(notice)
  } else {
    ui.key_help()
  }
}
