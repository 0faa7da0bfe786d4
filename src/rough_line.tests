import ./helpers { Mention, awkward_text }

// Shows what a subheading's line is taken to mean, as "name | pages | references".
fn meaning(text: Str) -> Text {
  line = parse(text, is_main: false)
  pages = line.locators.map(locator => locator.label()).join(" ")
  references = line.references.map(each => "{each.relation.name} {each.wording}").join(" + ")
  "{line.name else "-"} | {pages} | {references}"
}

test "a name is followed by its pages" {
  text = each("dogs, xi, 4-6", "dogs,xi,4-6.", "dogs\txi, 4-6", "dogs  xi,  4-6,", "dogs:, xi, 4-6")
  expect meaning(text) == "dogs | xi 4–6 | "
}

test "a name may have commas and numbers" {
  expect meaning("Churchill, John, 1st Duke, 4") == "Churchill, John, 1st Duke | 4 | "
  expect meaning("1984, 4") == "1984 | 4 | " and meaning("Apollo 13, 4") == "Apollo 13 | 4 | "
  expect meaning(`elections\, 1984, 4`) == "elections, 1984 | 4 | "
}

test "a comma in a number makes two pages" { expect meaning("dogs, 1,234") == "dogs | 1 234 | " }

test "a mistyped page is refused, and not taken for part of the name" {
  expect parse("dogs, 4, 9-7, 12", true) fails BadPage { text: "9-7" }
  expect parse("dogs, 4 7", true) fails BadPage { text: "4 7" }
  expect parse("dogs, 4; cats, 7", true) fails BadPage { text: "4; cats" }
  expect parse("dogs, 4, passim", true) fails BadPage { text: "passim" }
}

test "a mistyped roman range or note is refused, though a word that starts like one isn't" {
  page = each("xii-ix", "ix–3", "ix-", "xiin3", "xiin.3", "ix - xiin3")
  expect parse(each("dogs, {page}, 4", "“Ode,” {page}"), true) fails BadPage { text: page }
  expect meaning("dogs\\, {page}") == "dogs, {page} |  | "

  word = each("x-rays", "c-clamps", "cliff", "in", "c. 1400", "v-2 rockets", "c++")
  expect meaning("dogs, {word}, 4") == "dogs, {word} | 4 | "
}

test "pages that start with a roman one are refused if they're run together" {
  pages = each("xii; 4", "ix xi", "ix\u{2011}xii")
  expect parse("dogs, {pages}, 7", true) fails BadPage { text: pages }
}

const slips: List<Text> = [
  " ",
  ";",
  ":",
  "/",
  "&",
  "~",
  "(",
  "*",
  "-",
  "–",
  "\u{ad}",
  "\u{2010}",
  "\u{2011}",
  "\u{2212}",
]

test "pages never end up in the name, whatever marks are between them" (
  first: Mention,
  rest: List<(u8, u8?, Mention)>,
) {
  var pages = first.locator().label()
  for (slip, another, mention) in rest.first_items(2) {
    pages.add(slips[slip % slips.size])
    if another is some(pick) { pages.add(slips[pick % slips.size]) }
    pages.add(mention.locator().label())
  }

  line = parse("dogs, {pages}, 7", is_main: true) catch BadPage(_) { return }
  expect line.name == "dogs"
}

test "cross-references come in the usual styles" {
  expect meaning(each("autos. See cars", "autos, see cars", "autos (see cars)"))
    == "autos |  | see cars"
  expect meaning(
    each("dogs, 4. See also cats", "dogs, 4 see also cats", "dogs, 4 (see also cats).")
  ) == "dogs | 4 | see_also cats"
  expect meaning("See a; b: c; see also d") == "- |  | see a + see b: c + see_also d"
  expect meaning("same as cars") == "- |  | same_as cars"
}

test "pages may come after a cross-reference in parentheses" {
  expect meaning("dogs (see also Pluto (dog)), 4") == "dogs | 4 | see_also Pluto (dog)"
  expect meaning("dogs (see also Pluto (dog), 4") == "dogs | 4 | see_also Pluto (dog"
}

test "a cross-reference in parentheses ends where they close" {
  expect meaning(
    each("dogs (see cats), 4 (see also wolves)", "dogs (see cats), 4. See also wolves")
  ) == "dogs | 4 | see cats + see_also wolves"
  expect meaning("dogs (see cats). See also U.S.") == "dogs |  | see cats + see_also U.S."
  expect meaning("dogs (see cats) (animals), 4") == "dogs (animals) | 4 | see cats"
  expect parse("dogs (see cats), 4, 5 (passim)", true) fails BadPage { text: "5 (passim)" }
}

const targets: List<Text> = ["cats", "Pluto (dog)", "a (b (c)): d (e)", `smile \)`]

test "cross-references in parentheses can stand anywhere among the pages" (
  parts: List<(Mention?, u8)>,
  last: u8?,
) {
  var text = "dogs (animals)", locators = List<Locator>(), wordings = List<Text>()
  for (mention, pick) in parts {
    if mention is some(page) {
      locators.push(page.locator())
      text.add(", {page.locator().label()}")
    } else {
      wordings.push(targets[pick % targets.size])
      text.add(" (see also {targets[pick % targets.size]})")
    }
  }

  if last is some(pick) {
    wordings.push(targets[pick % targets.size])
    text.add(". See also {targets[pick % targets.size]}")
  }

  references = wordings.map(wording => Reference { relation: :see_also, wording })
  expect Line { ..parse(text, is_main: each(false, true)), readings: [] }
    == Line { name: "dogs (animals)", locators, references }
}

test "a name may have the word see" {
  name = each("Holy See of Rome", "Rome, See of Peter", "what to see in Rome", "foresee also x")
  expect meaning("{name}, 4") == "{name} | 4 | "
  expect parse("See No Evil, 4", is_main: true).name == "See No Evil"
}

test "See after one space, or with nothing after its colon, is part of a name" {
  name = each("autos See cars", "autos, See cars", "Holy See: history", "same as: cars")
  expect meaning(name) == "{name} |  | "
  expect meaning("See:") == "See |  | " and meaning("autos  same as x") == "autos same as x |  | "
}

test "an initial keeps its period" {
  expect meaning("U.S. See America") == "U.S. |  | see America"
  expect meaning("Lewis, C. See Narnia") == "Lewis, C. |  | see Narnia"
  expect meaning("vitamin C. See diet") == "vitamin C |  | see diet"
}

test "a comma or period in quotation marks stays in the name if more of that follows" {
  name = each(
    "“Help,” use of",
    "“Help,” 2nd verse",
    "“Rome,” See of Peter",
    "“Help,” 1965 film",
    "“Help,” 1960s revival",
    "“Help.” 45 rpm single",
    "“Dombey and Co.”",
    `novels,"1984"`,
    "Warner Bros.' 1927",
  )
  expect meaning("{name}, 5") == "{name} | 5 | " and meaning(name) == "{name} |  | "
}

test "a mistyped page is refused after a quoted title" {
  page = each("9-7", "14 passim", "1009-1007")
  expect parse("“Ode,” {page}, 12", true) fails BadPage { text: page }
  expect meaning("“Ode,” 1014n, 12") == "“Ode” | 1014n 12 | "
}

test "in quotation marks, an initial keeps its period and a backslash still works" {
  expect meaning("“Lewis, C.” See “U.S.”") == "“Lewis, C.” |  | see “U.S.”"
  expect meaning(each(`“Ode\,” 14, 16`, `“Ode,\” 14, 16`)) == "“Ode,” 14 | 16 | "
  expect meaning(`“Stop\.” See “Go\.”, 4`) == `“Stop.” See “Go.” | 4 | `
}

test "the period that ends each cross-reference goes outside its quotation marks" {
  expect meaning("See “A.”; ‘B.’; “C.” use of") == "- |  | see “A”. + see ‘B’. + see “C.” use of"
}

test "any line is read or refused" (picks: List<u8>, other: Text, is_main: Bool) {
  _ = parse(each(awkward_text(picks), other), is_main) catch BadPage(_) { return }
}
