// bookindex INDEX FINISHED
//
// Opens a book's index in an outliner.
import cli
import io
import screen_io { ScreenIo }
import system
import terminal
import extra/term_ui as ui
import ./app { App, Request }
import ./locator { Ranges }
import ./patient_screen { Backlog, BacklogText, PatientScreen, PatientStdout }
import ./rough
import ./rough_rows { Mistake }
import ./storage { ChangedElsewhere, HoldsOtherWork, IndexFile }
import ./typeset { Layout, Style, Width }
import ./view
import ./working_file

// Rearranges the book index in INDEX, and writes it to FINISHED when it's ready to print.
data Options {
  index: cli.File,
  finished: cli.File,
  style: Style = :indented,  // how subheadings are printed
  width: Width = 40,         // the characters that fit on a printed line
  ranges: Ranges = :full,    // whether the files have 123–125 or 123–25
}

Options is cli.Cli {
  index as "INDEX", finished as "FINISHED", style as "--style", ranges as "--ranges"
}

// How long the program has to finish after a signal such as SIGTERM. If the terminal has frozen,
// that runs out, and the runtime then waits up to five seconds of its own to say so on the same
// terminal. So the program ends after about ten.
const time_to_stop = 5s

type State { app: App, file: IndexFile }

fn carry_out(edit state: State, request: Request, finished: Path) {
  match request {
    :save(overwrites) => save(edit state, overwrites)
    :save_and_quit => {
      save(edit state)
      if not state.app.has_unsaved_changes { ui.quit() }
    }
    :finish(overwrites) => write_finished(edit state.app, finished, overwrites)
  }
}

fn save(edit state: State, overwrites: Bool = false) {
  state.file.save(edit state.app, overwrites) catch e {
    return state.app.warn(match e {
      ChangedElsewhere(_) => "Not saved: something else has changed the file. S saves over it."
      io.Error(reason) => "Not saved: {reason}"
    })
  }

  state.app.tell("Saved.")
}

fn write_finished(edit app: App, path: Path, overwrites: Bool) {
  text = typeset.finished_text(app.lines.value, app.layout)
  storage.save_finished(path, text, overwrites) catch e {
    return app.warn(match e {
      HoldsOtherWork(_) =>
        "Not written: the file doesn't end as a finished index. W writes over it."
      io.Error(reason) => "Not written: {reason}"
    })
  }

  written = "Wrote {typeset.summary(app.lines.value.size, app.layout)}."
  queries = app.draft.index.queries.size
  if queries == 0 { return app.tell(written) }
  app.warn(
    "{written} Left out {queries.with_noun("broken cross-reference", "broken cross-references")}."
  )
}

// Takes over the terminal, runs the view until it ends, and then puts the terminal back.
fn run_on_screen(edit state: State, finished: Path) -> ui.Ending {
  (ending, received) = terminal.full_screen(time_to_stop, screen => with Backlog = BacklogText {} {
    ended = run_patiently(edit state, finished, screen)

    // The editor can't be asked any more, so her work is kept. That comes before any write that a
    // frozen terminal would block, such as the rest of the backlog.
    if ended is :interrupted and state.app.has_unsaved_changes {
      as_cleanup(() => save(edit state))
    }

    Stdout.write(Backlog.take_all())
    ended
  })

  // If a signal stopped the program, it exits by that signal once main has returned.
  if received is some(signal) { Signals.exit_with_signal(signal) }
  ending
}

// Runs the view so that a signal can always interrupt it. Each provider here writes through those
// that are listed before it, as src/patient_screen.stet explains.
fn run_patiently(edit state: State, finished: Path, screen: terminal.Screen) -> ui.Ending {
  with Stdout = PatientStdout {}, ScreenIo = screen.io(), ScreenIo = PatientScreen {} {
    run_view(edit state, finished)
  }
}

// Each event is handled on a copy of the state, which takes its place unless the view panics.
fn run_view(edit state: State, finished: Path) -> ui.Ending {
  ui.run(edit state, (edit next_state, edit provider) => with ui.View = edit provider {
    view.show(edit next_state.app)
    if next_state.app.request.take() is some(request) {
      carry_out(edit next_state, request, finished)
    }
  })
}

fn print_unsaved(app: App) {
  if not app.has_unsaved_changes { return }
  Console.print(working_file.write(app.draft.entries, app.layout.ranges))
  Log.line("bookindex: the index couldn't be saved, so it's printed above")
}

fn report_mistakes(mistakes: [Mistake]) -> u8 {
  for mistake in mistakes {
    Log.line("bookindex: line {mistake.line_number}: {system.unquoted_line(mistake.message)}")
  }

  io.report(1, "bookindex: if a comma is part of a heading, put a backslash before it")
}

fn main() -> u8 {
  options = cli.read<Options>("bookindex") catch e { return cli.report(e) }
  is_one_file = io.is_same_file(options.index.path(), options.finished.path()) catch e {
    return io.report(1, "bookindex: {e}")
  }

  if is_one_file {
    return cli.report(cli.invalid("bookindex", "INDEX and FINISHED are the same file"))
  }

  file = IndexFile.open(options.index.path()) catch e { return io.report(1, "bookindex: {e}") }
  index = rough.read(file.known.value) catch e { return report_mistakes(e.mistakes) }

  var state = State {
    app: App.new(index, Layout {
      style: options.style,
      width: options.width,
      ranges: options.ranges,
    }),
    file,
  }

  ending = run_on_screen(edit state, options.finished.path()) catch e {
    print_unsaved(state.app)
    return io.report(1, "bookindex: can't use the terminal: {e}")
  }

  if ending is :quit { return 0 }
  print_unsaved(state.app)
  130  // as a shell reports Ctrl-C
}
