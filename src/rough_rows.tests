import ./helpers { resaved }

test "indentation makes subheadings, and repeated headings are combined" {
  text =
    "\u{feff}dogs, 9\r\n\tfood, 4\r\n\t\tdry, 5\r\n\r\n\tbreeds, 2\rcats, 1\ndogs, 3-9\n food, 6"
  expect resaved(text) == "cats, 1\ndogs, 3–9\n  breeds, 2\n  food, 4, 6\n    dry, 5\n"
  expect resaved("") == ""
}

test "a dash doesn't make a subheading" {
  expect resaved("dogs, 4\n— training, 5\ncats, 3\n— training, 9")
    == "cats, 3\ndogs, 4\n— training, 5, 9\n"
}

test "a page break before a heading doesn't indent it" {
  expect resaved("cats, 1\n\x0cdogs, 4\n\x0c  food, 5") == "cats, 1\ndogs, 4\n  food, 5\n"
}

test "a heading is indented only by what takes up room" {
  char = Char.of(u32(each(0..0x3001))) else panic("it's below the surrogates")
  is_wide = char == '\t' or unicode.category(char) is :space_separator
  if not (is_wide or char.is_space() or unicode.category(char) is :control) { return }

  expect resaved("cats, 1\n{char}dogs, 4") == "cats, 1\n{if is_wide { "  " } else { "" }}dogs, 4\n"
  expect resaved("cats, 1\n{char}  dogs, 4") == "cats, 1\n  dogs, 4\n"
}

test "a list of pages may run over several lines" {
  expect resaved("wars, 1,\n    2, 3,\n    4\n  1812, 7") == "wars, 1, 2, 3, 4\n  1812, 7\n"
}

test "a roman page carries a list on, whatever follows it" {
  expect resaved("wars, ii,\n    xi\t6") == "wars, ii, xi, 6\n"
  reference = each(". See also z", " (see also z)", " see also z", "; see also z")
  expect resaved("wars, ii,\n    xi{reference}\nz, 1") == "wars, ii, xi\n  see also z\nz, 1\n"
}

test "a typesetter's space before a page is a space" {
  space = each("\u{a0}", "\u{2003}", "\u{2009}", "\u{202f}", "\u{3000}")
  expect resaved("dogs,{space}4,{space}6\ncats{space}{space}xi") == "cats, xi\ndogs, 4, 6\n"
}
