// bookindex INDEX
//
// Opens a book's index in an outliner.
import cli
import io
import screen_io { ScreenIo }
import system
import terminal
import extra/term_ui as ui
import ./app { App }
import ./rough
import ./view

// Rearranges the book index in INDEX.
data Options { index: cli.File }

Options is cli.Cli { index as "INDEX" }

// How long the program has to finish after a signal such as SIGTERM.
const time_to_stop = 5s

// Takes over the terminal, runs the view until it ends, and then puts the terminal back.
fn run_on_screen(edit app: App) -> ui.Ending {
  (ending, received) = terminal.full_screen(time_to_stop, screen => with ScreenIo = screen.io() {
    ui.run(edit app, (edit draft, edit provider) => with ui.View = edit provider {
      view.show(edit draft)
    })
  })

  // If a signal stopped the program, it exits by that signal once main has returned.
  if received is some(signal) { Signals.exit_with_signal(signal) }
  ending
}

fn report_mistakes(mistakes: [rough.Mistake]) -> u8 {
  for mistake in mistakes {
    Log.line("bookindex: line {mistake.line_number}: {system.unquoted_line(mistake.message)}")
  }

  io.report(1, `bookindex: if a comma is part of a heading, write it as \,`)
}

fn main() -> u8 {
  options = cli.read<Options>("bookindex") catch e { return cli.report(e) }
  text = io.read_text(options.index.path()) catch e { return io.report(1, "bookindex: {e}") }
  index = rough.read(text) catch e { return report_mistakes(e.mistakes) }
  var app = App.new(index)
  ending = run_on_screen(edit app) catch e {
    return io.report(1, "bookindex: can't use the terminal: {e}")
  }

  match ending {
    :quit => 0
    :interrupted => 130  // as a shell reports Ctrl-C
  }
}
