// bookindex INDEX
//
// Opens a book's index in an outliner.
import cli
import io
import screen_io { ScreenIo }
import terminal
import extra/term_ui as ui
import ./app { App }
import ./view

// Rearranges the book index in INDEX.
data Options { index: cli.File }

Options is cli.Cli { index as "INDEX" }

// How long the program has to finish after a signal such as SIGTERM.
const time_to_stop = 5s

// Takes over the terminal, runs the view until it ends, and then puts the terminal back.
fn run_on_screen(edit app: App) -> ui.Ending {
  (ending, received) = terminal.full_screen(time_to_stop, screen => with ScreenIo = screen.io() {
    ui.run(edit app, (edit draft, edit provider) => with ui.View = edit provider {
      view.show(edit draft)
    })
  })

  // If a signal stopped the program, it exits by that signal once main has returned.
  if received is some(signal) { Signals.exit_with_signal(signal) }
  ending
}

fn main() -> u8 {
  options = cli.read<Options>("bookindex") catch e { return cli.report(e) }
  text = io.read_text(options.index.path()) catch e { return io.report(1, "bookindex: {e}") }
  var app = App { lines: text.lines().map(line => Text(line)) }
  ending = run_on_screen(edit app) catch e {
    return io.report(1, "bookindex: can't use the terminal: {e}")
  }

  match ending {
    :quit => 0
    :interrupted => 130  // as a shell reports Ctrl-C
  }
}
