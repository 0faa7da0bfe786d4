// A screen that a signal can interrupt, even if the terminal has stopped taking output.
//
// The libraries draw frames by a write that a signal cancels, but change the terminal's modes by
// one that blocks the whole program. Here, those writes wait in a backlog for the next frame.
//
// The widgets draw on a `PatientScreen`. That wraps the terminal library's own screen, which in
// turn writes to a `PatientStdout`. The one empties the backlog that the other fills.
import screen_io { ScreenIo }

// The output that has been held back. It's a port so that both providers can reach it, and main can
// write what's left once the work is saved.
pub shared port Backlog = BacklogText { add, take_all }

// Provides the backlog, in memory.
pub data BacklogText { text: Text = "" }

pub fn BacklogText.add(edit self, text: Str) { @text.add(text) }

pub fn BacklogText.take_all(edit self) -> Text { replace(edit @text, "") }

// Puts the writes that would block in the backlog, and passes on those that a signal can cancel.
pub data PatientStdout {}

pub PatientStdout is Stdout {
  fn write(self, data: [u8]) { Backlog.add(data.utf8_lossy()) }

  fn flush(self) -> Stdout.flush { :done }

  // A frame that's half drawn gets no time to finish after a signal.
  fn write_unbuffered(self, data: [u8], _more_ms: Int) -> Stdout.write_unbuffered {
    Stdout.write_unbuffered(data, 0)
  }
}

const enter_screen = "\x1b[?1049h"

// Plain text, lines that wrap, a visible cursor, and then the shell's screen.
const leave_screen = "\x1b[0m\x1b[?7h\x1b[?25h\x1b[?1049l"

// Sends the backlog ahead of each frame, by the same write, so that a signal cancels both.
pub data PatientScreen {}

pub PatientScreen is ScreenIo {
  forward size, palette, is_full_screen, hold, release, write, read, wait_for_resize

  fn draw(self, text: Str) -> ScreenIo.draw { draw_after_backlog(text) }

  // The screen has to be left before the program stops, so that can't wait for a frame.
  fn suspend(self) -> ScreenIo.suspend {
    if draw_after_backlog(leave_screen) is not :done { return :canceled }
    outcome = ScreenIo.suspend()

    // That has asked to leave the screen again, which would move the shell's cursor.
    if Backlog.take_all().cut_text(enter_screen).1 is some(rest) {
      Backlog.add(enter_screen + rest)
    }

    outcome
  }
}

// If the draw is canceled, none of it was written, so the backlog is kept.
fn draw_after_backlog(text: Str) -> ScreenIo.draw {
  backlog = Backlog.take_all()
  outcome = ScreenIo.draw(backlog + text)
  if outcome is not :done { Backlog.add(backlog) }
  outcome
}
