import ./helpers {
  Mention, at, expect_same_when_reopened, finished, flagged, one_of, opened, reopened_app, resaved,
}
import ./rough { Unreadable }
import ./typed_text { Quoted, TypedPage }

fn refused_lines(text: Str) -> List<Int> {
  _ = rough.read(text) catch Unreadable { mistakes } {
    return mistakes.map(mistake => mistake.line_number)
  }

  []
}

// What comes before and after the wording of a cross-reference.
const frames: List<(Text, Text)> = [
  ("dogs, see ", ""),
  ("dogs, 3. See also ", "."),
  ("dogs! See: ", ","),
  ("dogs  See also z; ", ""),
  ("dogs. See ", "; z"),
  ("dogs (see also ", "), 3"),
  ("  see ", ""),
]

// None of these is a heading, even with a page after it.
const dead_ends: List<Text> = ["of", "“Ode”", `a\\`, "y", "z: q"]

// Synonyms

test "a heading that has pages and says see is a synonym" {
  expect resaved("autos, 3. See cars\ncars, 4")
    == "autos, 3\n  see also cars\n  same as cars\ncars, 4\n  same as autos\n"
}

test "a heading can't be the same as itself" {
  expect rough.read("“Go,” 1\nstop\n  same as stop") fails Unreadable { .. }
}

// Queries that end in a page

test "no query hides a page at its end, however that's typed" (
  frame: u8,
  target: u8,
  earlier: TypedPage?,
  last: TypedPage,
) {
  (before, after) = frames[frame % frames.size]
  wording = "{one_of(dead_ends, target)}{earlier?.text() else ""}{last.text()}"

  // The next test has the lines that don't carry on the one above.
  page = last.mention.locator()
  is_subheading = earlier is none
    and last.text().contains("\n")
    and page.series.numbering is :roman
    and (after == "; z" or (after == "), 3" and page.first == page.last))
  expect refused_lines("z, 1\ny, 2\n{before}{wording}{after}")
    == if is_subheading { [] } else { [3] }
}

test "a line that only starts like a roman page is a subheading, and no part of the query above" {
  name = each("i; z", "i-ii; z", "i) causes")
  expect resaved("dogs. See of,\n  {name}") == "dogs\n  see of,\n  {name}\n"
}

test "no query hides a page that follows a quoted title" (to: Quoted, mention: Mention) {
  wording = each(to.typed(","), to.typed("."), "“Help!”")
  expect refused_lines("dogs. See {wording} {mention.locator().label()}") == [1]
}

test "a page that only tidying brings out is refused, or the saved file wouldn't open" {
  expect refused_lines("a. See cats, 7  -9") == [1]
}

test "a query that ends in a page is reported in its place among the other mistakes" {
  expect refused_lines("a, 9-7\nb. See c, 4\nc\\, 4\nd, 9-7") == [1, 2, 4]
}

test "a cross-reference may end in a number if it leads somewhere, or its comma has a backslash" {
  var app = opened("""
    elections\\, 1984, 90
    polls. See elections, 1984
    votes, 2. See also elections\\, 1988
    """)
  if each(false, true) { app = reopened_app(app.draft.index.value) }
  expect flagged(app) == ["votes query"]
  expect finished(app) == ["elections, 1984, 90", "polls. See elections, 1984", "votes, 2"]
}

test "a target may end in any page if its comma has a backslash, or a heading has that name" (
  frame: u8,
  mention: Mention,
) {
  (before, after) = frames[frame % frames.size]
  page = mention.locator().label()
  query = rough.read("z, 1\ny, 2\n{before}cats\\, {page}{after}")
  expect query.queries.size == 1
  expect_same_when_reopened(query)

  linked = rough.read("cats\\, {page}, 1\nz, 1\ny, 2\n{before}cats, {page}{after}")
  expect linked.queries.is_empty() and linked.pointers.any(each => each.to == at("cats, {page}"))
}

test "a query may have a number that isn't a page at its end" {
  wording = each("Apollo 13", "1984", "wars, 1812, causes", "Churchill, 1st Duke", "cats, 9-7")
  expect rough.read("a. See {wording}").queries
    == [Query { from: at("a"), target: :typed(wording) }]
}
