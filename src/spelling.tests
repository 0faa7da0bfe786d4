import ./helpers { awkward_text }
import ./locator { Locator }

test "a name gets backslashes only if it needs them" {
  expect spell_name("Lewis, C. S.: a life") == "Lewis, C. S.: a life"
  expect spell_name("elections, 1984") == `elections\, 1984`
  expect spell_name("see of Rome") == `\see of Rome`
  expect spell_name("“Help,” use of") == "“Help,” use of"
  expect spell_name("“Ode,” 14") == `“Ode\,” 14`
  expect spell_name("Oklahoma!") == "Oklahoma!"
  expect spell_name("Look! See how") == `Look\! See how`
}

test "any name reads back, with or without pages" (picks: List<u8>, other: Text, is_main: Bool) {
  name = tidy_name(each(awkward_text(picks), other)) else return
  expect rough_line.parse(spell_name(name), is_main) == Line { name }
  expect rough_line.parse("{spell_name(name)}, 7", is_main)
    == Line { name, locators: [Locator { first: 7, last: 7 }] }
}
