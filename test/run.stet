// Types into the built program, PROGRAM, on a terminal of its own, and checks what it draws
// and saves. The index has 9,000 headings, which is ten times what a long book has, and
// 3,000 queries.
import exec
import io
import net
import settings
import tasks
import extra/tui

// Plays the program's output on `screen`, which is a terminal emulator, until that shows `text`.
fn wait_for(terminal: net.Conn, edit screen: tui.Pane, text: Str) {
  while not screen.frame(0).text().contains(text) {
    output = tasks.limit_waits(10s, () => terminal.next()) catch _ { none }
    _ = screen.push(output else panic("it didn't show {text}, but {screen.frame(0).text()}"))
  }
}

const topic_count = 3000

fn large_index() -> Text {
  var text = ""
  for topic in 1..=topic_count {
    text.add("topic {topic}, {topic}-{topic + 1}. See also topic {topic % topic_count + 1}\n")
    text.add("  causes, {topic + 10}\n  “effects,” {topic + 20}\n  see also causes\n")
  }

  text
}

// "causes" is selected. The cut empties most of the first thousand topics.
fn correct_pages(terminal: net.Conn, edit screen: tui.Pane) {
  terminal.add("e, 1999-2001\r".bytes)
  wait_for(terminal, edit screen, "Changed the pages of “causes”.")
  terminal.add("Rcut 1-1000\r".bytes)
  wait_for(terminal, edit screen, "“causes” loses 11, 12")
  terminal.add("\x1b[F".bytes)
  wait_for(terminal, edit screen, "“topic {topic_count}”")
  terminal.add("y".bytes)
  wait_for(terminal, edit screen, "Repaginated.")
  terminal.add("s".bytes)
  wait_for(terminal, edit screen, "Saved.")

  saved = io.read_text("index.txt")
  if not saved.starts_with("causes, 999–1001\ntopic 2\n  see causes\n")
      or not saved.contains("\ntopic 3000, 2000–2001\n") {
    panic("the corrections weren't saved")
  }
}

fn main() {
  program = settings.program("PROGRAM") else panic("PROGRAM isn't set")
  options = exec.Start {
    input: :terminal,
    output: :terminal,
    rows: 24,
    columns: 80,
    input_permit: exec.any_input(),
  }

  io.save("index.txt", large_index())
  :started(child) =
    exec.start("{program} index.txt finished.txt", options) else panic("it didn't start")
  terminal = Exec.stream(child, :input) else panic("it has no terminal")
  var screen = tui.Pane.new(80, 24, 0)
  wait_for(terminal, edit screen, "9,000 headings")
  terminal.add("mtopic 2\r".bytes)
  wait_for(terminal, edit screen, "“1” isn't counted as a page.")
  terminal.add("y".bytes)
  wait_for(terminal, edit screen, "Merged into “topic 2”. 1 cross-reference repaired.")
  terminal.add("\x1b[Bp".bytes)
  wait_for(terminal, edit screen, "Moved to “causes”.")
  terminal.add("svtw".bytes)
  wait_for(terminal, edit screen, "Wrote")
  saved = io.read_text("index.txt")
  terminal.add("v".bytes)
  correct_pages(terminal, edit screen)
  terminal.add("q".bytes)

  // Read to the end, since it can't end while the terminal's buffer is full.
  while tasks.limit_waits(10s, () => terminal.next()) is not none {}
  if not exec.wait_for_end(child) is :exited(0) { panic("it didn't end cleanly") }

  if not saved.starts_with(
    "causes, 11, 12\ntopic 2, 1–3\n  see also causes\n  see also topic 3\n  “effects”, 21, 22\n"
  ) {
    panic("the edits weren't saved")
  }

  finished = io.read_text("finished.txt")
  count = (finished.lines().size - 2).with_commas()
  if not finished.ends_with(
    "See also causes;\n  topic 2\n\n[{count} lines of 40 characters, paragraph style]\n"
  ) {
    panic("the finished index ends with {finished.last_bytes(200)}")
  }

  if finished.words().list().join(" ").count("See also causes; topic") != topic_count - 1 {
    panic("the mended queries weren't all printed")
  }
}
