// Short ways to write headings and pages in tests, to look at an index, and to generate whole ones.
import ./app { App }
import ./heading { Heading }
import ./index { Index, Refusal }
import ./locator { Locator, Ranges, Series }
import ./mending { mend_queries }
import ./outline { entries_of }
import ./repagination { Repagination, Shift }
import ./rough
import ./typeset { Layout, lines_of }
import ./working_file

// Reads a label such as "dogs: training".
pub fn at(label: Str) -> Heading {
  Heading { names: label.split_text(": ").map(name => Text(name)) }
}

// Reads a list such as "4, 7-9".
pub fn locators(text: Str) -> List<Locator> {
  if text.is_empty() { return [] }
  text.split(',').map(field => Locator.parse(field) else panic("{field} isn't a locator"))
}

// The working file that `s` would write.
pub fn saved(index: Index, ranges: Ranges = :full) -> Text {
  working_file.write(entries_of(index), ranges)
}

pub fn reopened(index: Index, ranges: Ranges = :full) -> Index { rough.read(saved(index, ranges)) }

pub fn expect_same_when_reopened(index: Index, ranges: Ranges = :full) {
  expect entries_of(reopened(index, ranges)) == entries_of(index)
}

// What a rough index becomes if it's opened and saved.
pub fn resaved(text: Str) -> Text { saved(rough.read(text)) }

const wide = Layout { style: :indented, width: 70 }

pub fn opened(text: Str) -> App { App.new(rough.read(text), wide) }

pub fn reopened_app(index: Index) -> App { App.new(reopened(index), wide) }

// Each flag, as its heading and its tag.
pub fn flagged(app: App) -> List<Text> {
  var found = List<Text>()
  for row, flags in app.draft.flags {
    for flag in flags {
      found.push("{app.draft.entries[row].heading.label()} {flag.tag()}")
    }
  }

  found
}

// The finished index, indented and 70 wide, without its blank lines.
pub fn finished(app: App) -> List<Text> {
  lines_of(app.draft.entries, wide).filter(line => not line.is_empty())
}

// The same, which mustn't change when it's saved and reopened. Nor may the flags.
pub fn lasting_finished(app: App) -> List<Text> {
  again = reopened_app(app.draft.index.value)
  expect finished(again) == finished(app) and flagged(again) == flagged(app)
  finished(app)
}

// There are few names, so that headings often collide, and most are awkward to write down.
const names: List<Text> = [
  "a",
  "A",
  "b",
  "a: b",
  "also, 12",
  `see x; y\`,
  "U.S.",
  "東京 é",
  "“a”",
  "“a.”",
  "“a,”",
  "“a,” 1",
  "1",
]

pub data Place { main: u8, below: List<u8> }

pub fn Place.heading(self) -> Heading {
  Heading { names: ([@main] + @below.first_items(2)).map(pick => names[pick % names.size]) }
}

// Each kind of page. Plain and roman ones come up most, so that they often meet.
const series: List<Series> = [
  Series {},
  Series { numbering: :roman },
  Series { mark: "n" },
  Series {},
  Series { numbering: :roman },
  Series { mark: "n3" },
  Series {},
  Series { mark: "n.3" },
  Series { mark: "nn" },
  Series {},
  Series { mark: "f" },
  Series { mark: "ff" },
  Series { mark: "fig" },
  Series { mark: "t" },
]

// Some are near 100, where a number grows longer.
fn page_near(pick: u8) -> Int {
  Int(pick % 20) + if pick < 160 { 1 } else { 90 }
}

// A page or a short range.
pub data Mention { kind: u8, start: u8, length: u8 }

pub fn Mention.locator(self) -> Locator {
  first = page_near(@start)
  Locator { series: series[@kind % series.size], first, last: first + @length % 3 }
}

// A change to the proofs, among the pages that are mentioned.
pub data Proofs { kind: u8, is_roman: Bool, start: u8, length: u8, before: u8 }

// It's none if a block would move before one of its own pages.
pub fn Proofs.change(self) -> Repagination? {
  first = page_near(@start)
  last = first + @length % 12
  before = page_near(@before)
  shift: Shift = match @kind % 3 {
    0 => :insert(last - first + 1, before)
    1 => :cut(first, last)
    else => if first <= before <= last { return none } else { :move(first, last, before) }
  }

  Repagination { numbering: if @is_roman { :roman } else { :arabic }, shift }
}

// A number picks one of the headings or locators that are there.
pub type Step =
  | add(Place, List<Mention>)
  | move(u8, Place)
  | nest(u8, u8)
  | merge(u8, u8)
  | refer(Place, u8)
  | pair(u8, u8)
  | join(u8, run: u8)
  | divide(u8, ticks: u8)
  | remove(u8)
  | remove_pointer(u8)
  | remove_query(u8)
  | set_pages(u8, List<Mention>)
  | clear_pages(u8)
  | repaginate(Proofs)

// Makes any index that an editor could. A step that's refused changes nothing.
pub fn index_after(steps: [Step]) -> Index {
  var index = Index.new()
  index.add(at("b: a"), locators("ix, x, 1, 2, 2n"))
  for step in steps {
    take_step(edit index, step) catch Refusal(_) {}
    mend_queries(edit index)
  }

  index
}

pub fn take_step(edit index: Index, step: Step) {
  if index.headings.is_empty() and step is not :add(_, _) { return }
  match step {
    :add(place, mentions) => index.add(place.heading(), mentions.map(mention => mention.locator()))
    :move(from, to) => index.move(pick(index, from), to.heading())
    :nest(from, to) =>
      index.move(pick(index, from), pick(index, to).child(pick(index, from).name()))
    :merge(from, to) => index.move(pick(index, from), pick(index, to))
    :refer(from, to) => index.refer(from.heading(), pick(index, to))
    :pair(first, second) => index.mark_synonyms(pick(index, first), pick(index, second))
    :join(choice, run) => {
      heading = pick(index, choice)
      runs = index.headings[heading].possible_joins()
      if not runs.is_empty() { index.join(heading, runs[run % runs.size]) }
    }
    :divide(choice, ticks) => {
      heading = pick(index, choice)
      var chosen = List<Locator>()
      for row, locator in index.headings[heading].locators {
        if ((ticks >> (row % 8)) & 1) == 1 { chosen.push(locator) }
      }

      index.divide(heading, chosen, heading.child("b"))
    }
    :remove(choice) => index.remove(pick(index, choice))
    :remove_pointer(choice) => if not index.pointers.is_empty() {
      index.remove_pointer(index.pointers[choice % index.pointers.size])
    }
    :remove_query(choice) => if not index.queries.is_empty() {
      index.remove_query(index.queries[choice % index.queries.size])
    }
    :set_pages(choice, mentions) =>
      index.set_pages(pick(index, choice), mentions.map(mention => mention.locator()))
    :clear_pages(choice) => index.set_pages(pick(index, choice), [])
    :repaginate(proofs) => if proofs.change() is some(change) { index.repaginate(change) }
  }
}

pub fn pick(index: Index, choice: u8) -> Heading {
  index.headings.keys()[choice % index.headings.size]
}

const awkward_pieces: List<Text> = [
  "see ",
  "See also ",
  "same as ",
  "also ",
  "under ",
  ", ",
  ". ",
  "(",
  ")",
  ";",
  ":",
  `\`,
  "12",
  "iv",
  "n3",
  "é",
  " ",
  "U.S.",
  "-",
  ",”",
  ".”",
  "“",
  `"`,
  "’",
  "See",
  "?",
  "!",
  "!”",
]

// Text that's likely to be taken for a page, a reference or punctuation.
pub fn awkward_text(picks: [u8]) -> Text {
  picks.first_items(8).map(pick => awkward_pieces[pick % awkward_pieces.size]).join("")
}

pub fn one_of(choices: [Text], choice: u8) -> Str { choices[choice % choices.size] }
