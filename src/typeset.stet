// Sets the finished index in a column of a given width.
import unicode
import ./heading { labels }
import ./locator { Ranges }
import ./outline { Entry, initial }

pub table Style | title: Str {
  indented      | "indented"
  paragraph     | "paragraph"
}

// The characters that fit on a line.
pub type Width = Int where it >= 1

pub data Layout { style: Style, width: Width, ranges: Ranges = :full }

// `entries` is a whole outline. A blank line comes between one letter and the next.
pub fn lines_of(entries: [Entry], layout: Layout) -> List<Text> {
  var lines = List<Text>()
  for letter in entries.chunks_by(entry => initial(entry.heading)) {
    if not lines.is_empty() { lines.push("") }
    for family in letter.chunks_by(entry => entry.heading.names[0]) {
      lines.append(match layout.style {
        :indented => indented(family, layout.width, layout.ranges)
        :paragraph => wrapped(paragraph(family, layout.ranges), 0, indent_step, layout.width)
      })
    }
  }

  lines
}

// The count at the end is a note for the typesetter, so it doesn't count itself.
pub fn finished_text(lines: [Text], layout: Layout) -> Text {
  body = lines.map(line => "{line}\n").join("")
  "{body}\n[{summary(lines.size, layout)}]\n"
}

pub fn summary(line_count: Size, layout: Layout) -> Text {
  "{line_count.with_noun("line", "lines")} of {layout.width} characters, {layout.style.title} style"
}

// True of the last line of any `finished_text`.
pub fn is_closing_note(line: Str) -> Bool {
  line.words().list() is [opening, "line" | "lines", "of", width, "characters,", title, "style]"]
    and opening.strip_prefix("[") is some(count)
    and is_number(count.replace(",", ""))
    and is_number(width)
    and Style.all.any(style => style.title == title)
}

fn is_number(word: Str) -> Bool {
  not word.is_empty() and word.bytes.all(byte => byte.is_digit())
}

const indent_step = 2

// `family` is a main heading and its subheadings. A line that runs over is indented past all of
// them, so that it can't be taken for one.
fn indented(family: [Entry], width: Width, ranges: Ranges) -> List<Text> {
  deepest = family.map(entry => entry.heading.depth()).max() else panic("a family has a heading")
  runover = indent_step * (max(deepest, 1) + 1)
  family.flat_map(entry => {
    depth = entry.heading.depth()
    text = if depth == 0 {
      with_closing_pointers(name_and_pages(entry, ranges), entry)
    } else {
      subentry(entry, ranges)
    }

    wrapped(text, indent_step * depth, runover, width)
  })
}

// As in "dogs, 1: breeds, 2 (hounds, 3; pugs, 4); food, 5. See also wolves".
fn paragraph(family: [Entry], ranges: Ranges) -> Text {
  var text = name_and_pages(family[0], ranges), depth = 0
  for entry in family[1..] {
    next_depth = entry.heading.depth()
    if next_depth > depth {
      text.add(if depth == 0 { ": " } else { " (" })
    } else {
      text.add("{")".repeat(depth - next_depth)}; ")
    }

    text.add(subentry(entry, ranges))
    depth = next_depth
  }

  if depth > 1 { text.add(")".repeat(depth - 1)) }
  with_closing_pointers(text, family[0])
}

fn name_and_pages(entry: Entry, ranges: Ranges) -> Text {
  if entry.pages.is_empty() {
    entry.heading.name()
  } else {
    "{entry.heading.name()}, {entry.pages.label(ranges)}"
  }
}

fn subentry(entry: Entry, ranges: Ranges) -> Text {
  if entry.destinations.is_empty() { return name_and_pages(entry, ranges) }
  "{name_and_pages(entry, ranges)} ({entry.relation().words} {labels(entry.destinations)})"
}

fn with_closing_pointers(text: Str, entry: Entry) -> Text {
  if entry.destinations.is_empty() { return text }
  period = if [".", "?", "!"].any(mark => text.ends_with(mark)) { "" } else { "." }
  "{text}{period} {entry.relation().title} {labels(entry.destinations)}"
}

// Breaks only at spaces, so a word or a range that's wider than the column sticks out of it.
fn wrapped(text: Str, indent: Size, runover: Size, width: Width) -> List<Text> {
  var lines = List<Text>(), line = " ".repeat(indent)
  for at, word in text.words().list() {
    if at == 0 {
      line.add(word)
    } else if unicode.display_width("{line} {word}") <= width {
      line.add(" {word}")
    } else {
      lines.push(line)
      line = "{" ".repeat(runover)}{word}"
    }
  }

  lines.push(line)
  lines
}
