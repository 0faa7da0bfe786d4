// Short ways to write headings and pages in tests.
import ./heading { Heading }
import ./locator { Locator }

// Reads a label such as "dogs: training".
pub fn at(label: Str) -> Heading {
  Heading { names: label.split_text(": ").map(name => Text(name)) }
}

// Reads a list such as "4, 7-9".
pub fn locators(text: Str) -> List<Locator> {
  if text.is_empty() { return [] }
  text.split(',').map(field => Locator.parse(field) else panic("{field} isn't a locator"))
}
