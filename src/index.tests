import ./helpers { at, locators }

fn index_of(lines: [(Str, Str)]) -> Index {
  var index = Index.new()
  for (label, pages) in lines { index.add(at(label), locators(pages)) }
  index
}

fn Index.listing(self) -> Text {
  lines = @headings.map((heading, pages) => "{heading.label()} [{pages.label()}]")
  lines.sorted().join(" ")
}

test "a subheading brings the headings above it, and a repeated heading is one heading" {
  index = index_of([("dogs: food: dry", "7"), ("dogs", "3"), ("dogs", "1")])
  expect index.listing() == "dogs [1, 3] dogs: food [] dogs: food: dry [7]"
}

test "a nested heading takes its pages and subheadings along" {
  var index = index_of([("dogs", "3"), ("dogs: food", "7"), ("dogsleds", "9")])
  index.move(at("dogs"), at("pets: dogs"))
  expect index.listing() == "dogsleds [9] pets [] pets: dogs [3] pets: dogs: food [7]"
}

test "a merge combines ranges, and subheadings that have the same name" {
  var index =
    index_of([("autos", "3-5, 8"), ("autos: tax", "20"), ("cars", "4-7"), ("cars: tax", "21")])
  index.move(at("autos"), at("cars"))
  expect index.listing() == "cars [3–7, 8] cars: tax [20, 21]"
}

test "a subheading merges into its parent, even if one below it has its name" {
  var index = index_of([("a", "1"), ("a: b", "2"), ("a: b: b", "3")])
  index.move(at("a: b"), at("a"))
  expect index.listing() == "a [1, 2] a: b [3]"
}

test "a heading can't move to where it is, or under itself" {
  var index = index_of([("a", "1"), ("a: b", "2")])
  expect index.move(at("a"), at("a")) fails :same_place
  expect index.move(at("a"), at("a: b: a")) fails :inside_itself
}

fn Index.arrows(self) -> List<Text> {
  @pointers.map(pointer => "{pointer.from.label()} > {pointer.to.label()}").sorted()
}

test "a cross-reference needs pages to lead to, somewhere else" {
  var index = index_of([("cars: tax", "2"), ("vans", "")])
  index.refer(at("autos"), at("cars"))
  expect index.has(at("autos")) and index.arrows() == ["autos > cars"]
  expect index.refer(at("cars"), at(each("autos", "vans", "missing"))) fails :has_no_pages
  expect index.refer(at("cars"), at(each("cars", "cars: tax"))) fails :in_line
}

test "both ends of a cross-reference follow their headings" {
  var index = index_of([("cars: tax", "2"), ("duty", "5")])
  index.refer(at("duty"), at("cars: tax"))
  index.refer(at("cars"), at("duty"))
  index.move(at("cars"), at("travel: cars"))
  expect index.arrows() == ["duty > travel: cars: tax", "travel: cars > duty"]
}

test "a merge drops cross-references between the two, and repeated ones" {
  var index = index_of([("autos", "1"), ("cars", "2"), ("roads", "3")])
  index.refer(at("autos"), at("cars"))
  index.refer(at("roads"), at("autos"))
  index.refer(at("roads"), at("cars"))
  index.move(at("cars"), at("autos"))
  expect index.arrows() == ["roads > autos"]
}

test "when a heading's last pages move out, its readers are sent after them" {
  var index = index_of([("fish: salmon", "2")])
  index.refer(at("seafood"), at("fish"))
  index.move(at("fish: salmon"), at("salmon"))
  expect index.arrows() == ["fish > salmon", "seafood > salmon"]
}

test "moving a heading under one that redirects to it makes no loop" {
  var index = index_of([("cars", "2")])
  index.refer(at("autos"), at("cars"))
  index.move(at("cars"), at("autos: cars"))
  expect index.pointers.is_empty() and index.listing() == "autos [] autos: cars [2]"
}

test "a join makes one range, under one heading, of pages that are already there" {
  var index = index_of([("cars", "1, 2, 5, 6"), ("vans", "1, 2")])
  index.join(at("cars"), locators("1-2")[0])
  expect index.listing() == "cars [1–2, 5, 6] vans [1, 2]"
  expect index.join(at("cars"), locators("1-6")[0]) fails :not_neighbors
}

test "dividing moves the chosen pages into a subheading" {
  var index = index_of([("cars", "1, 4-6, 9"), ("cars: tax", "6-7")])
  index.divide(at("cars"), locators("4-6, 30"), at("cars: tax"))
  index.divide(at("cars"), locators("9"), at("cars: fuel"))
  expect index.listing() == "cars [1] cars: fuel [9] cars: tax [4–7]"
}

test "synonyms and queries follow their headings, and a merge settles a pair" {
  var index = index_of([("autos", "1"), ("cars", "2")])
  index.mark_synonyms(at("autos"), at("cars"))
  index.mark_synonyms(at("cars"), at("autos"))
  index.add_query(Query { from: at("cars"), target: :typed("lorries") })
  index.move(at("cars"), at("motors"))
  expect index.synonyms == [Synonyms { first: at("autos"), second: at("motors") }]

  index.move(at("motors"), at("autos"))
  expect index.synonyms.is_empty()
  expect index.queries == [Query { from: at("autos"), target: :typed("lorries") }]
}

test "a heading can be removed only if it has no pages, and its links go with it" {
  var index = index_of([("cars: tax", "2")])
  index.refer(at("autos: old"), at("cars"))
  index.mark_synonyms(at("cars"), at("autos"))
  index.add_query(Query { from: at("autos"), target: :typed("lorries") })
  expect index.remove(at("cars")) fails :has_pages

  index.remove(at("autos"))
  expect index == index_of([("cars: tax", "2")])
}

test "setting a heading's pages leaves those above and below it alone" {
  var index = index_of([("a", "1"), ("a: b", "2-4, 7"), ("a: b: c", "3")])
  index.set_pages(at("a: b"), locators("9, 2, 3-4, 4-5"))
  expect index.listing() == "a [1] a: b [2, 3–5, 9] a: b: c [3]"
}

test "a cross-reference becomes a query when its target's last page goes, even in a subheading" {
  var index = index_of([("fish", "1"), ("fish: pike", "2"), ("nets", "3")])
  index.refer(at("fish"), at("nets"))
  index.refer(at("nets"), at("fish"))
  index.refer(at("rods"), at("fish: pike"))
  index.mark_synonyms(at("fish"), at("rods"))
  index.set_pages(at("fish"), [])
  expect index.pointers.size == 3 and index.queries.is_empty()

  index.set_pages(at("fish: pike"), [])
  expect index.listing() == "fish [] fish: pike [] nets [3] rods []"
  expect index.arrows() == ["fish > nets"] and index.synonyms.size == 1
  expect index.queries == [
    Query { from: at("nets"), target: :exact(at("fish")) },
    Query { from: at("rods"), target: :exact(at("fish: pike")) },
  ]
}

test "repaginating renumbers every heading, and queries what led to those that it empties" {
  var index = index_of([("cars", "xi, 4-9"), ("cars: tax", "5, 6n"), ("vans", "12")])
  index.refer(at("vans"), at("cars"))
  index.refer(at("vans"), at("cars: tax"))
  index.repaginate(Repagination.parse("cut 5-6"))
  expect index.listing() == "cars [xi, 4–7] cars: tax [] vans [10]"
  expect index.arrows() == ["vans > cars"]
  expect index.queries == [Query { from: at("vans"), target: :exact(at("cars: tax")) }]
}

test "if one page would be too large, none is renumbered" {
  var index = index_of([("preface", "ix"), ("thanks", "cccxcix")])
  expect index.repaginate(Repagination.parse("insert 1 before i")) fails :page_too_large
  expect index.listing() == "preface [ix] thanks [cccxcix]"
}
