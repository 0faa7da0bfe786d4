// These tests run the real main on a fake terminal. Time is simulated, so waiting takes no time.
import sockets { FakeSignals }
import system { FakeDisk, FakeEnv, FakeLog, FakeStdin, FakeStdout }
import tasks
import unix { FakeTerminal }

fn disk_with_index() -> FakeDisk {
  var disk = FakeDisk.new()
  disk.files["index.txt"] = copy "dogs, 5\ncats, 3\n".bytes
  disk
}

with Env = FakeEnv { vars: Map(), arguments: ["index.txt", "finished.txt"] },
  Fs, Disk, FileInfo, FileControl = disk_with_index(),
  Log = FakeLog.new(),
  Signals = FakeSignals.new(),
  Stdin = FakeStdin { input: [], stays_open: true },
  Stdout, Console = FakeStdout.new(),
  Terminal = FakeTerminal.new()

test "q quits, and the terminal is put back" {
  // If the q were lost, the program would rightly keep running.
  run_as_written()
  Stdin.after(2s, "q")
  expect main() == 0 and Terminal.mode is :normal
  expect Stdout.out.contains("cats")
}

test "Ctrl-C isn't a success" {
  run_as_written()
  Stdin.after(1s, "\x03")
  expect main() == 130
}

test "the terminal is put back after SIGTERM" {
  run_as_written()  // If the signal were lost, the program would rightly keep running.
  Signals.after(1s, :term)
  _ = main()
  expect Terminal.mode is :normal and Signals.exit_signal == :term
}

test "it says so if there's no terminal" {
  Terminal.attached = false
  expect main() == 1 and Log.lines.any(line => line.contains("can't use the terminal"))
}

test "an index that can't be read is refused, with the lines at fault" {
  Fs.files["index.txt"] = copy "cats, 3\ndogs, 9-7\n".bytes
  Stdin.after(1s, "q")
  expect main() == 1 and Log.lines[0] == `bookindex: line 2: can't read "9-7" as a page`
}

test "so is one with a query that ends in a page" {
  run_as_written()
  Fs.files["index.txt"] =
    copy "Canterbury, see of, 14, 20\ncats, 1\ndogs, 3. See also cats, 7\n".bytes
  Stdin.after(1s, "q")
  expect main() == 1 and Stdout.out.is_empty()
  expect Log.lines == [
    `bookindex: line 1: the cross-reference to "of, 14, 20" leads nowhere useful, and ends in a page`,
    `bookindex: line 3: the cross-reference to "cats, 7" leads nowhere useful, and ends in a page`,
    "bookindex: if a comma is part of a heading, put a backslash before it",
  ]
}

const original = "dogs, 5\ncats, 3\n"
const merge = "m\r"
const merged = "dogs, 3, 5\n"

fn file_text(name: Str) -> Text { Fs.files[name].utf8_lossy() }

test "s saves, and then q doesn't ask" {
  run_as_written()
  Stdin.after(1s, "{merge}sq")
  expect main() == 0 and file_text("index.txt") == merged
}

test "q and Ctrl-C ask about unsaved changes" {
  run_as_written()
  (answer, expected) = each(("y", merged), ("n", original))
  Stdin.after(1s, "{merge}{each("q", "\x03")}{answer}")
  expect main() == 0 and file_text("index.txt") == expected
}

test "undoing past a save is a change too" {
  run_as_written()
  Stdin.after(1s, "{merge}suqy")
  expect main() == 0 and file_text("index.txt") == "cats, 3\ndogs, 5\n"
}

test "a signal saves unsaved work, and otherwise leaves the file alone" {
  run_as_written()
  (keys, expected) = each((merge, merged), ("m\ru", original))
  Stdin.after(1s, keys)
  Signals.after(2s, :term)
  _ = main()
  expect file_text("index.txt") == expected
}

test "a failed save doesn't quit, and work that can't be rescued is printed" {
  run_as_written()
  Fs.free_bytes = 0
  Stdin.after(1s, "{merge}qy")
  Signals.after(2s, :term)
  expect main() == 130 and file_text("index.txt") == original
  expect Stdout.out.contains("saved:") and Stdout.out.contains(merged)
}

test "what someone else has saved meanwhile is replaced only by S" {
  run_as_written()
  (keys, expected) = each(("sqn", "emus, 9\n"), ("sSq", merged))
  Stdin.after(2s, "{merge}{keys}")
  _ = tasks.all(
    () => main(),
    () => {
      _ = tasks.sleep(1s)
      io.save("index.txt", "emus, 9\n")
    },
  )

  expect file_text("index.txt") == expected
}

test "w writes the finished index with its count of lines, and leaves the working file alone" {
  run_as_written()
  Env.arguments = ["index.txt", "finished.txt", "--style", "paragraph", "--width", "31"]
  Stdin.after(1s, "ndogs\rv-wqn")
  expect main() == 0 and file_text("index.txt") == original
  expect file_text("finished.txt")
    == "dogs, 5: cats, 3\n\n[1 line of 30 characters, paragraph style]\n"
}

test "the editor is told what was left out, or that nothing was written" {
  run_as_written()
  Fs.files["index.txt"] = copy "cats, 3. See also lions\n".bytes
  is_full = each(false, true)
  if is_full { Fs.free_bytes = 0 }
  Stdin.after(1s, "vw")
  Stdin.after(2s, "q")
  expect main() == 0 and Fs.files.has("finished.txt") != is_full
  expect Stdout.out.contains(if is_full { "written:" } else { "broken" })
}

test "the finished index can't replace the working file" {
  Env.arguments = ["index.txt", "./index.txt"]
  Stdin.after(1s, "q")
  expect main() == 2
}
