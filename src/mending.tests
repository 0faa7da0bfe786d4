// A query for an emptied heading waits for just that name. That every edit mends is tested in
// app.tests, and chains of redirects in routes.tests.
import ./helpers { Mention, at, locators, reopened, resaved }
import ./repagination { Repagination }
import ./rough
import ./spelling { spell_query }
import ./target { Target }
import ./typed_text { Name }
import ./words { tidy_name }

// Saves and reopens a query that names `target`, beside a heading that differs only in case.
fn check_query_naming(target: Heading) {
  twin = target.sibling(target.name().upper_ascii())

  // Earlier versions saved the second kind.
  asked: Target = each(:exact(target), :typed(spell_query(target)))
  query = Query { from: Heading.main("not {target.names[0]}"), target: asked }
  var index = Index.new()
  for heading in [query.from, target, twin] { index.add(heading, []) }
  index.add_query(query)

  var again = reopened(index)
  expect again.queries == [query]

  again.add(twin, locators("1"))
  again.add(target, locators("2"))
  reread = reopened(again)
  mend_queries(edit again)
  for found in [reread, again] {
    expect found.pointers == [Pointer { from: query.from, to: target }] and found.queries.is_empty()
  }
}

// Headings that the words for `heading` might be taken to mean.
fn look_alikes(heading: Heading) -> List<Heading> {
  name = heading.name()
  names: List<Text> = [
    name.upper_ascii(),
    name.lower_ascii(),
    "{name}.",
    name.trim_suffix("."),
    name.replace(",", ""),
  ]
  others = [heading.label(), heading.names.join(", "), heading.label().trim_prefix("under ")]
  (
    names.filter_map(each => tidy_name(each)).map(each => heading.sibling(each))
      + others.map(each => Heading.main(each))
  ).filter(other => not other.is_in_line_with(heading))
}

fn mended(take index: Index, reopens: Bool) -> Index {
  mend_queries(edit index)
  if reopens { reopened(index) } else { index }
}

test "an exact target is marked in the working file, and follows that heading's own redirects" {
  file = "a\n  see \\= Cars: tax\ncars\n  tax, 1\n"
  expect resaved(file) == file
  expect rough.read("{file}Cars\n  tax. See duty\nduty, 2").pointers.first()
    == Pointer { from: at("a"), to: at("duty") }
}

test "a query can name a heading that seems to end in a page, and finds just that one" {
  (label, wording) = each(
    ("Smith, John", "Smith, John"),
    ("Apollo 13", "Apollo 13"),
    ("elections, 1984", `elections\, 1984`),
    ("U.S.: polls, xii.", `U.S.: polls\, xii.`),
    ("“Ode,” 14", `“Ode\,” 14`),
    ("“Ode”. 14", `“Ode”\. 14`),
    ("“Help!” 14", `“Help\!” 14`),
  )
  expect spell_query(at(label)) == wording
  check_query_naming(at(label))
}

test "a query can name any heading, and finds just that one" (
  first: Name,
  second: Name,
  ending: Mention?,
) {
  name = "{second.text()}{ending.map(page => " {page.locator().label()}") else ""}"
  check_query_naming(each(Heading.main(name), Heading.main(first.text()).child(name)))
}

test "a cross-reference never leaves an emptied heading for one whose name is like it" (
  main: Name,
  sub: Name?,
  twin: u8,
  is_cut: Bool,
  fate: u8,
  reopens: (Bool, Bool),
) {
  set_time_limit(120s)  // A name of many thousands of characters may be drawn.

  top = Heading.main(main.text())
  target = sub.map(name => top.child(name.text())) else top
  twins = look_alikes(target)
  other = twins[twin % twins.size]
  from = Heading.main("not {main.text()}")
  var index = Index.new()
  index.add(target, locators("9"))
  index.add(other, locators("1"))
  index.refer(from, target)

  if is_cut { index.repaginate(Repagination.parse("cut 9")) } else { index.set_pages(target, []) }
  index = mended(index, reopens.0)
  match fate % 4 {
    0 => index.remove(target)
    1 => index.move(target, other)
    2 => index.move(target, Heading.main("new {target.label()}"))
    else => {}
  }

  index = mended(index, reopens.1)
  expect index.pointers.is_empty() and index.queries.map(query => query.from) == [from]

  index.add(target, locators("2"))
  expect reopened(index).pointers == [Pointer { from, to: target }]
  index = mended(index, false)
  expect index.pointers == [Pointer { from, to: target }] and index.queries.is_empty()
}
