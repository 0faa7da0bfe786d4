// These tests run the real main on a fake terminal. Time is simulated, so waiting takes no time.
import sockets { FakeSignals }
import system { FakeEnv, FakeLog, FakeStdin, FakeStdout }
import tasks
import unix { FakeTerminal }
import extra/tui
import ./fake_disk { disk_with_index, file_text }
import ./helpers { Step, index_after, saved }
import ./outline { entries_of }

const original = "dogs, 5\ncats, 3\n"
const merge = "m\r"
const merged = "dogs, 3, 5\n"

with Env = FakeEnv { vars: Map(), arguments: ["index.txt", "finished.txt"] },
  Fs, Disk, FileInfo, FileControl = disk_with_index(original),
  Log = FakeLog.new(),
  Signals = FakeSignals.new(),
  Stdin = FakeStdin { input: [], stays_open: true },
  Stdout, Console = FakeStdout.new(),
  Terminal = FakeTerminal.new()

test "q quits, and the terminal is put back" {
  // If the q were lost, the program would rightly keep running.
  run_as_written()
  Stdin.after(2s, "q")
  expect main() == 0 and Terminal.mode is :normal
  expect Stdout.out.contains("cats")
}

test "Ctrl-C isn't a success" {
  run_as_written()
  Stdin.after(1s, "\x03")
  expect main() == 130
}

test "the terminal is put back after SIGTERM" {
  run_as_written()  // If the signal were lost, the program would rightly keep running.
  Signals.after(1s, :term)
  _ = main()
  expect Terminal.mode is :normal and Signals.exit_signal == :term
}

test "it says so if there's no terminal" {
  Terminal.attached = false
  expect main() == 1 and Log.lines.any(line => line.contains("can't use the terminal"))
}

test "an index that can't be read is refused, with the lines at fault" {
  Fs.files["index.txt"] = copy "cats, 3\ndogs, 9-7\n".bytes
  Stdin.after(1s, "q")
  expect main() == 1 and Log.lines[0] == `bookindex: line 2: can't read "9-7" as a page`
}

test "an index with a query that ends in a page is refused, with the lines at fault" {
  run_as_written()
  Fs.files["index.txt"] =
    copy "Canterbury, see of, 14, 20\ncats, 1\ndogs, 3. See also cats, 7\n".bytes
  Stdin.after(1s, "q")
  expect main() == 1 and Stdout.out.is_empty()
  expect Log.lines == [
    `bookindex: line 1: the cross-reference to "of, 14, 20" leads nowhere useful, and ends in a page`,
    `bookindex: line 3: the cross-reference to "cats, 7" leads nowhere useful, and ends in a page`,
    "bookindex: if a comma is part of a heading, put a backslash before it",
  ]
}

test "a width of 0 or an unknown style is refused by name, and no file is written" {
  (option, value) = each(("--width", "0"), ("--style", "bold"))
  Env.arguments = ["index.txt", "finished.txt", option, value]
  Stdin.after(1s, "svwq")
  before = copy Fs.files
  expect main() == 2 and Log.lines[0].contains(option) and Fs.files == before
}

test "a rough index that's missing or isn't UTF-8 is refused, and no file is written" {
  run_as_written()
  (name, reason) = each(("missing.txt", "no such file"), ("latin.txt", "UTF-8"))
  Fs.files["latin.txt"] = ['c', 'a', 'f', 0xe9]
  Env.arguments = [name, "finished.txt"]
  Stdin.after(1s, "svwq")
  before = copy Fs.files
  expect main() == 1 and Fs.files == before
  expect Log.lines is [line] and line.contains(name) and line.contains(reason)
}

test "s saves, and then q doesn't ask" {
  run_as_written()
  Stdin.after(1s, "{merge}sq")
  expect main() == 0 and file_text("index.txt") == merged
}

test "q and Ctrl-C ask about unsaved changes" {
  run_as_written()
  (answer, expected) = each(("y", merged), ("n", original))
  Stdin.after(1s, "{merge}{each("q", "\x03")}{answer}")
  expect main() == 0 and file_text("index.txt") == expected
}

test "undoing past a save is a change too" {
  run_as_written()
  Stdin.after(1s, "{merge}suqy")
  expect main() == 0 and file_text("index.txt") == "cats, 3\ndogs, 5\n"
}

test "a signal saves unsaved work, and otherwise leaves the file alone" {
  run_as_written()
  (keys, expected) = each((merge, merged), ("m\ru", original))
  Stdin.after(1s, keys)
  Signals.after(2s, :term)
  _ = main()
  expect file_text("index.txt") == expected
}

test "a failed save doesn't quit, and work that can't be rescued is printed" {
  run_as_written()
  Fs.free_bytes = 0
  Stdin.after(1s, "{merge}qy")
  Signals.after(2s, :term)
  expect main() == 130 and file_text("index.txt") == original
  expect Stdout.out.contains("saved:") and Stdout.out.contains(merged)
}

test "what someone else has saved meanwhile is replaced only by S" {
  run_as_written()
  (keys, expected) = each(("sqn", "emus, 9\n"), ("sSq", merged))
  Stdin.after(2s, "{merge}{keys}")
  _ = tasks.all(
    () => main(),
    () => {
      _ = tasks.sleep(1s)
      io.save("index.txt", "emus, 9\n")
    },
  )

  expect file_text("index.txt") == expected
}

test "w writes the finished index with its count of lines, and leaves the working file alone" {
  run_as_written()
  Env.arguments = ["index.txt", "finished.txt", "--style", "paragraph", "--width", "31"]
  Stdin.after(1s, "ndogs\rv-wqn")
  expect main() == 0 and file_text("index.txt") == original
  expect file_text("finished.txt")
    == "dogs, 5: cats, 3\n\n[1 line of 30 characters, paragraph style]\n"
}

test "the editor is told what was left out, or that nothing was written" {
  run_as_written()
  Fs.files["index.txt"] = copy "cats, 3. See also lions\n".bytes
  is_full = each(false, true)
  if is_full { Fs.free_bytes = 0 }
  Stdin.after(1s, "vw")
  Stdin.after(2s, "q")
  expect main() == 0 and Fs.files.has("finished.txt") != is_full
  expect Stdout.out.contains(if is_full { "written:" } else { "broken" })
}

test "the finished index can't replace the working file" {
  Env.arguments = ["index.txt", "./index.txt"]
  Stdin.after(1s, "q")
  expect main() == 2
}

// Opens `text` with these options, and types keys that have to end the program.
fn run_with(options: Str, text: Str, keys: Str) {
  run_as_written()
  Env.arguments = "index.txt finished.txt {options}".words().map(word => Text(word))
  Fs.files["index.txt"] = copy text.bytes
  Stdin.after(1s, keys)
  expect main() == 0
}

// Without the blank lines and the closing note.
fn finished_lines() -> List<Text> {
  file_text("finished.txt")
    .lines()
    .filter(line => not (line.is_empty() or line.starts_with("[")))
    .map(line => Text(line))
}

test "the example in README.md runs as shown" {
  text = "autos, 12, 40-44\ncars, 15, 16, 42-47\nroads, 7. See also autos\n  paving, 9\ntolls, 50\n"
  run_with("", text, "Mcars\rj\r/tolls\rnroads\rvwsq")
  expect file_text("finished.txt") == """
    autos. See cars

    cars, 12, 15–16, 40–47

    roads, 7. See also cars
      paving, 9
      tolls, 50

    [7 lines of 40 characters, indented style]

    """
}

const sample: [u8] = embed "../samples/bees.txt"

// The words that the program left on its screen, whichever rows they're in.
fn last_screen() -> Text {
  var screen = tui.Pane.new(80, 24, 0)
  _ = screen.push(Stdout.out.cut_bytes("\x1b[?1049l").0)
  screen.frame(0).text().words().list().join(" ")
}

test "the sample's headings, flags and lines are counted, and so is what w leaves out" {
  Stdin.after(2s, "q")
  run_with("--style paragraph --width 36", sample.utf8_lossy(), "vw")
  summary = "44 lines of 36 characters, paragraph style"
  expect last_screen().starts_with("34 headings · 9 flags · {summary} ")
  expect last_screen().ends_with("Wrote {summary}. Left out 3 broken cross-references.")
}

const short = "--ranges short --width 70"

test "ranges are short only with --ranges short" {
  (option, expected) = each(
    ("--ranges short", "bees, 3–7, 71–72, 96–117, 123–25, 140\n  wax, 212–18"),
    ("--ranges full", "bees, 3–7, 71–72, 96–117, 123–125, 140\n  wax, 212–218"),
    ("", "bees, 3–7, 71–72, 96–117, 123–125, 140\n  wax, 212–218"),
  )
  run_with("{option} --width 70", "bees, 3-7, 71-72, 96-117, 123-125, 140\n  wax, 212-18", "vwq")
  expect finished_lines().join("\n") == expected
}

test "opening with short ranges isn't unsaved work, so q doesn't ask" {
  text = "ants, 100-104, 207-9, 310-399, 1234-1238"
  run_with(short, text, "vwq")
  expect finished_lines() == ["ants, 100–04, 207–09, 310–99, 1234–38"]
  expect file_text("index.txt") == text
}

const emperors = """
  emperors. See Hadrian (117–138)
  Hadrian (117–138), cxi-cxv, 139-141n, 150n3, 160-162t
  """

test "names, roman ranges and single pages aren't shortened" {
  run_with(short, emperors, "vwq")
  expect finished_lines()
    == ["emperors. See Hadrian (117–138)", "Hadrian (117–138), cxi–cxv, 139–41n, 150n3, 160–62t"]
}

test "lines are broken and counted with the short ranges in them" {
  (ranges, lines, count) = each(
    ("short", "honey, 108–15, 123–25", "1 line"),
    ("full", "honey, 108–115,\n    123–125", "2 lines"),
  )
  Stdin.after(2s, "q")
  run_with("--ranges {ranges} --width 21", "honey, 108-115, 123-125", "vw")
  summary = "{count} of 21 characters, indented style"
  expect file_text("finished.txt") == "{lines}\n\n[{summary}]\n" and Stdout.out.contains(summary)
}

test "ranges stay short when the style or the width is changed" {
  hives = "hives, 124-129\n  frames, 130-132\n    wiring of, 131-132\n  skeps, 4"
  run_with(short, hives, "vt{each("", "+", "-")}wq")
  expect finished_lines() == ["hives, 124–29: frames, 130–32 (wiring of, 131–32); skeps, 4"]
}

test "ranges stay short after a repagination" {
  run_with(short, "queens, 130-36", "Rinsert 2 before 133\ryvwqn")
  expect finished_lines() == ["queens, 130–32, 135–38"]
}

test "--ranges is refused unless it's full or short" {
  Env.arguments = ["index.txt", "finished.txt", "--ranges", each("tiny", "", "Short")]
  Stdin.after(1s, "q")
  expect main() == 2 and Stdout.out.is_empty()
  expect Log.lines.any(line => line.contains("full") and line.contains("short"))
}

const comb = "comb, 128-131, 135, 136"
const join = "j\r"

test "the working file is saved in the ranges that were asked for" {
  (option, expected) = each(
    (short, "comb, 128–31, 135–36\n"),
    ("--ranges full", "comb, 128–131, 135–136\n"),
    ("", "comb, 128–131, 135–136\n"),
  )
  run_with(option, comb, "{join}{each("sq", "Sq", "qy", "ssq")}")
  expect file_text("index.txt") == expected
}

test "the choice of short ranges isn't stored in the working file" {
  run_with(short, comb, "{join}sq")
  run_with("", file_text("index.txt"), "vwq")
  expect finished_lines() == ["comb, 128–131, 135–136"]
}

test "a range that runs into another hundred keeps all its pages in both files" {
  run_with(short, "ants, 100-205, 298-303, 310-312, 998-1002", "svwq")
  expect file_text("index.txt") == "ants, 100–205, 298–303, 310–12, 998–1002\n"
  expect finished_lines() == ["ants, 100–205, 298–303, 310–12, 998–1002"]

  run_with("--width 70", file_text("index.txt"), "vwq")
  expect finished_lines() == ["ants, 100–205, 298–303, 310–312, 998–1002"]
}

test "work that's rescued after a signal has short ranges, whether it's saved or printed" {
  run_as_written()
  Env.arguments = ["index.txt", "finished.txt", "--ranges", "short"]
  Fs.files["index.txt"] = copy comb.bytes
  is_full = each(false, true)
  if is_full { Fs.free_bytes = 0 }
  Stdin.after(1s, join)
  Signals.after(2s, :term)
  expect main() == 130
  rescued = if is_full { Stdout.out.utf8_lossy() } else { file_text("index.txt") }
  expect rescued.contains("comb, 128–31, 135–36\n")
}

const other_work = "cars, 4\nmotorcars, 4\n  same as cars\n"

// Opens "bees, 3" while the second file holds `contents`, and types each of `keys` a second apart.
fn write_over(contents: Text?, keys: [Str]) {
  if contents is some(text) { Fs.files["finished.txt"] = copy text.bytes }
  for at, typed in keys { Stdin.after(2s + 1s * at, typed) }
  Stdin.after(2s + 1s * keys.size, "q")
  run_with("--width 70", "bees, 3", "v")
}

const bees = "bees, 3\n\n[1 line of 70 characters, indented style]\n"

test "w leaves a working file alone, and says that W writes over it" {
  write_over(other_work, ["w"])
  expect file_text("finished.txt") == other_work and Stdout.out.contains("W writes over")
}

test "W writes over a working file, and then w writes at once" {
  (keys, width) = each(("", 70), ("+w", 71))
  write_over(other_work, ["w", "W", keys])
  expect file_text("finished.txt") == bees.replace("70", "{width}")
}

test "w replaces a finished index, an empty file or none at once" {
  write_over(each("ants, 1\n\n[1 line of 36 characters, paragraph style]", "", none), ["w"])
  expect file_text("finished.txt") == bees
}

type Steps = List<Step> where it.size <= 8

// None is a closing note, though each is nearly one.
const near_notes: List<Text> = [
  "[sic], 4",
  "[2 lines]",
  "[many lines of 40 characters, indented style]",
  "[2 lines of characters, indented style]",
  "[2 lines of 40 characters, bold style]",
  "[2 lines of 40 characters, indented style], 4",
  "see [2 lines of 40 characters, indented style]",
  "2 lines of 40 characters, indented style",
]

// What may be in the second file, one part after another.
type Part = working(Steps) | finished(Steps, Style, width: u16, copies: u8) | near(u8) | blank(u8)

fn Part.text(self) -> Text {
  blanks: List<Text> = ["", "\n", " \t\r\n\n", "\u{feff}\n", "\u{a0}\x0c\n"]
  match self {
    :working(steps) => saved(index_after(steps)) + "zoos, 1\n"
    :finished(steps, style, width, copies) => {
      layout = Layout { style, width: Int(width) + 1 }
      lines = typeset.lines_of(entries_of(index_after(steps)), layout)
      typeset.finished_text(List.filled(Int(copies) * 3, lines).flat_map(each => each), layout)
    }
    :near(pick) => "{near_notes[pick % near_notes.size]}\n"
    :blank(pick) => blanks[pick % blanks.size]
  }
}

type Parts = List<Part> where it.size <= 3

test "w replaces a file just if it's blank or ends as a finished index does" (
  parts: Parts,
  uses_crlf: Bool,
) {
  text =
    parts.map(part => part.text()).join("").replace("\n", if uses_crlf { "\r\n" } else { "\n" })
  may_go = parts.last_where(part => part is not :blank(_)) is none | some(:finished(_, _, _, _))
  write_over(text, ["w"])
  expect file_text("finished.txt") == if may_go { bees } else { text }
}
