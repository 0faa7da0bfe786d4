import ./helpers { at, lasting_finished, opened, resaved }
import ./index { Query }
import ./rough

test "a target is found whatever its case or punctuation" {
  wording = each("dogs: food", "Dogs, food.", "under dogs: food")
  expect resaved("bones. See {wording}\ndogs\n food, 4")
    == "bones\n  see dogs: food\ndogs\n  food, 4\n"
}

test "a target that could be either of two headings is a query" {
  index = rough.read("Turkey, 1\nturkey, 2\nAnkara. See Turkey.\nfowl. See TURKEY")
  expect index.pointers.map(pointer => pointer.to) == [at("Turkey")]
  expect index.queries == [Query { from: at("fowl"), target: :typed("TURKEY") }]
}

test "a target that was typed still finds a heading that's like it" {
  app = opened("Ankara, 3. See also Turkey\nturkey, 50")
  expect lasting_finished(app) == ["Ankara, 3. See also turkey", "turkey, 50"]
}

test "synonyms may differ only by a period in their quotation marks" {
  file = "“Go”, 1\n  same as “Go.”\n“Go.”, 2\n  same as “Go”\n"
  expect rough.read(file).synonyms.size == 1
}
