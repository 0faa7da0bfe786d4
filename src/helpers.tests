// Short ways to write headings and pages in tests, and a way to generate whole indexes.
import ./heading { Heading }
import ./index { Index, Refusal }
import ./locator { Locator }

// Reads a label such as "dogs: training".
pub fn at(label: Str) -> Heading {
  Heading { names: label.split_text(": ").map(name => Text(name)) }
}

// Reads a list such as "4, 7-9".
pub fn locators(text: Str) -> List<Locator> {
  if text.is_empty() { return [] }
  text.split(',').map(field => Locator.parse(field) else panic("{field} isn't a locator"))
}

// There are few names, so that headings often collide, and most are awkward to write down.
const names: List<Text> = [
  "a",
  "A",
  "b",
  "a: b",
  "also, 12",
  `see x; y\`,
  "U.S.",
  "東京 é",
  "“a”",
  "“a.”",
  "“a,”",
  "“a,” 1",
  "1",
]

pub data Place { main: u8, below: List<u8> }

pub fn Place.heading(self) -> Heading {
  Heading { names: ([@main] + @below.first_items(2)).map(pick => names[pick % names.size]) }
}

// A number picks one of the headings or locators that are there.
pub type Step =
  | add(Place, first: u8, length: u8)
  | move(u8, Place)
  | nest(u8, u8)
  | merge(u8, u8)
  | refer(Place, u8)
  | pair(u8, u8)
  | join(u8)
  | divide(u8, u8)
  | remove(u8)
  | remove_pointer(u8)
  | remove_query(u8)

// Makes any index that an editor could. A step that's refused changes nothing.
pub fn index_after(steps: [Step]) -> Index {
  var index = Index.new()
  index.add(at("b: a"), locators("1, 2"))
  for step in steps {
    take_step(edit index, step) catch Refusal(_) {}
  }

  index
}

pub fn take_step(edit index: Index, step: Step) {
  match step {
    :add(place, start, length) => {
      first = Int(start % 20) + 1
      index.add(place.heading(), [Locator { first, last: first + length % 3 }])
    }
    :move(from, to) => index.move(pick(index, from), to.heading())
    :nest(from, to) =>
      index.move(pick(index, from), pick(index, to).child(pick(index, from).name()))
    :merge(from, to) => index.move(pick(index, from), pick(index, to))
    :refer(from, to) => index.refer(from.heading(), pick(index, to))
    :pair(first, second) => index.mark_synonyms(pick(index, first), pick(index, second))
    :join(choice) => {
      heading = pick(index, choice)
      if index.headings[heading].possible_joins().first() is some(run) { index.join(heading, run) }
    }
    :divide(choice, count) => {
      heading = pick(index, choice)
      chosen = copy index.headings[heading].locators.first_items(count % 3)
      index.divide(heading, chosen, heading.child("b"))
    }
    :remove(choice) => index.remove(pick(index, choice))
    :remove_pointer(choice) => if not index.pointers.is_empty() {
      index.remove_pointer(index.pointers[choice % index.pointers.size])
    }
    :remove_query(choice) => if not index.queries.is_empty() {
      index.remove_query(index.queries[choice % index.queries.size])
    }
  }
}

pub fn pick(index: Index, choice: u8) -> Heading {
  index.headings.keys()[choice % index.headings.size]
}
