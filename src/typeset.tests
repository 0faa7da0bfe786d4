import ./heading { Heading }
import ./helpers { Step, index_after }
import ./index { Index, Pointer }
import ./outline { entries_of }
import ./rough

const sample = """
  dogs, 1, 7-9. See also wolves
    breeds, 2
      hounds, 3
      pugs, 4
    food, 5. See also wolves
    teeth. See wolves: jaws
  dingoes. See dogs; wolves
  wolves
    jaws
      bite, 11
  """

fn set(text: Str, style: Style, width: Width) -> List<Text> {
  lines_of(entries_of(rough.read(text)), Layout { style, width })
}

test "indented style gives each heading a line, and indents what runs over" {
  expect set(sample, :indented, 24).join("\n") == """
    dingoes. See dogs;
        wolves
    dogs, 1, 7–9. See also
          wolves
      breeds, 2
        hounds, 3
        pugs, 4
      food, 5 (see also
          wolves)
      teeth (see wolves:
          jaws)

    wolves
      jaws
        bite, 11
    """
}

test "paragraph style runs the subheadings in" {
  expect set(sample, :paragraph, 40).join("\n") == """
    dingoes. See dogs; wolves
    dogs, 1, 7–9: breeds, 2 (hounds, 3;
      pugs, 4); food, 5 (see also wolves);
      teeth (see wolves: jaws). See also
      wolves

    wolves: jaws (bite, 11)
    """
}

test "a line may fill the column exactly, and a wide character counts as two" {
  expect set("café, 1-2", :paragraph, 9) == ["café, 1–2"]
  expect set("東京都, 1-2", :paragraph, 10) == ["東京都,", "  1–2"]
}

test "queries and synonyms aren't printed, and a period isn't doubled" {
  expect set("U.S. See USA; nowhere\n same as USA\nUSA, 1", :indented, 40)
    == ["U.S. See USA", "USA, 1"]
}

test "an empty index takes no lines" {
  layout = Layout { style: :indented, width: 40 }
  expect finished_text(lines_of([], layout), layout)
    == "\n[0 lines of 40 characters, indented style]\n"
}

test "short ranges are printed at every level, in both styles" {
  entries =
    entries_of(rough.read("a, 101-102\n b, 203-204. See also d\n  c, 305-306, 398-402\nd, 7"))
  expect lines_of(entries, Layout { style: :indented, width: 70, ranges: :short })
    == ["a, 101–02", "  b, 203–04 (see also d)", "    c, 305–06, 398–402", "", "d, 7"]
  expect lines_of(entries, Layout { style: :paragraph, width: 70, ranges: :short })
    == ["a, 101–02: b, 203–04 (see also d) (c, 305–06, 398–402)", "", "d, 7"]
}

const punctuation = ascii_set(" ,.:;()")

fn bare_words(text: Str) -> List<Text> {
  text.split_in(punctuation)
    .filter(word => not word.is_empty())
    .map(word => Text(word).lower_ascii())
}

test "every name, page and cross-reference is printed once, within the column" (
  steps: List<Step>,
  style: Style,
  ranges: Ranges,
  extra: u8,
) {
  index = index_after(steps)
  layout = Layout { style, width: 1 + extra % 60, ranges }
  lines = lines_of(entries_of(index), layout)
  expect lines.all(line => unicode.display_width(line) <= layout.width or line.words().count() == 1)

  listed = index.headings.map((heading, pages) => "{heading.name()} {pages.label(ranges)}")
  targets = index.pointers.map(pointer => pointer.to.label())
  expected = bare_words((listed + targets).join(" ")).filter(word => word is not "see" | "also")
  printed = bare_words(lines.join(" ")).filter(word => word is not "see" | "also")
  expect printed.sorted() == expected.sorted()

  saved = finished_text(lines, layout).lines().map(line => Text(line))
  expect saved[saved.size - 1].starts_with("[{saved.size - 2} line")
}

// A plain model of the two styles, with no wrapping. It takes only the order from the outline.
data Model { index: Index, order: List<Heading>, style: Style, ranges: Ranges }

fn Model.under(self, parent: Heading?) -> List<Heading> {
  @order.filter(heading => heading.parent() == parent)
}

fn Model.entry(self, heading: Heading) -> Text {
  pages = @index.headings[heading].locators.map(locator => ", {locator.label(@ranges)}").join("")
  targets = @order.filter(to => @index.pointers.has(Pointer { from: heading, to }))
  labels = targets.map(target => target.names.join(": ")).join("; ")
  also = if @index.has_pages(heading) { " also" } else { "" }
  below = @under(heading).map(subheading => @entry(subheading))
  run_in = if @style is :paragraph { below.join("; ") } else { "" }

  var text = "{heading.name()}{pages}"
  if heading.depth() == 0 {
    if not run_in.is_empty() { text.add(": {run_in}") }
    if not targets.is_empty() { text = "{text.trim_suffix(".")}. See{also} {labels}" }
  } else {
    if not targets.is_empty() { text.add(" (see{also} {labels})") }
    if not run_in.is_empty() { text.add(" ({run_in})") }
  }

  if @style is :indented {
    for subentry in below { text.add("\n{"  ".repeat(heading.depth() + 1)}{subentry}") }
  }

  text
}

test "each heading is printed with its own pages and cross-references, at any width" (
  steps: List<Step>,
  style: Style,
  ranges: Ranges,
  extra: u8,
) {
  index = index_after(steps)
  entries = entries_of(index)
  model = Model { index, order: entries.map(entry => entry.heading), style, ranges }
  expected = model.under(none).map(heading => model.entry(heading)).join("\n")

  unwrapped = lines_of(entries, Layout { style, width: Int.max_value(), ranges })
  expect unwrapped.filter(line => not line.is_empty()).join("\n") == expected

  narrow = lines_of(entries, Layout { style, width: 1 + extra % 60, ranges }).join("\n")
  expect narrow.words().list() == expected.words().list()
}
