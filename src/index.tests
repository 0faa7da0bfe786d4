import ./helpers { at, locators }

fn index_of(lines: [(Str, Str)]) -> Index {
  var index = Index.new()
  for (label, pages) in lines { index.add(at(label), locators(pages)) }
  index
}

fn Index.listing(self) -> Text {
  lines = @headings.map((heading, pages) => "{heading.label()} [{pages.label()}]")
  lines.sorted().join(" ")
}

test "a subheading brings the headings above it, and a repeated heading is one heading" {
  index = index_of([("dogs: food: dry", "7"), ("dogs", "3"), ("dogs", "1")])
  expect index.listing() == "dogs [1, 3] dogs: food [] dogs: food: dry [7]"
}

test "a nested heading takes its pages and subheadings along" {
  var index = index_of([("dogs", "3"), ("dogs: food", "7"), ("dogsleds", "9")])
  index.move(at("dogs"), at("pets: dogs"))
  expect index.listing() == "dogsleds [9] pets [] pets: dogs [3] pets: dogs: food [7]"
}

test "a merge combines ranges, and subheadings that have the same name" {
  var index =
    index_of([("autos", "3-5, 8"), ("autos: tax", "20"), ("cars", "4-7"), ("cars: tax", "21")])
  index.move(at("autos"), at("cars"))
  expect index.listing() == "cars [3–7, 8] cars: tax [20, 21]"
}

test "a subheading merges into its parent, even if one below it has its name" {
  var index = index_of([("a", "1"), ("a: b", "2"), ("a: b: b", "3")])
  index.move(at("a: b"), at("a"))
  expect index.listing() == "a [1, 2] a: b [3]"
}

test "a heading can't move to where it is, or under itself" {
  var index = index_of([("a", "1"), ("a: b", "2")])
  expect index.move(at("a"), at("a")) fails :same_place
  expect index.move(at("a"), at("a: b: a")) fails :inside_itself
}
