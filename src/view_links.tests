// The keys for cross-references and synonyms, and what any edit does to a query.
import ./desk { clear_line, down, open }
import ./helpers { finished, flagged, lasting_finished }

const turkeys = "Ankara, 3. See also Turkey\nTurkey, 9\nturkey, 50"

// Adding, removing and repairing links

test "c offers only headings that have pages, and x clears the query" {
  var desk = open("autos. See motor cars\nbuses. See cars\ncars, 1")
  desk.press("c\rx\r")
  expect desk.text() == "autos\n  see cars\nbuses\n  see cars\ncars, 1\n"
}

test "a adds a heading that redirects to the selected one, unless that has no pages" {
  var desk = open("cars, 1")
  desk.press("aautos\r")
  expect desk.press("amotors\r").contains("has no pages")
  expect desk.text() == "autos\n  see cars\ncars, 1\n"
}

test "= marks synonyms, and x unmarks them from either side" {
  var desk = open("autos, 1\ncars, 2")
  expect desk.press("=\r").contains("Its synonym “cars” lists 2.")
  expect desk.press("{down}x\r").contains("0 flags")
}

test "x removes a cross-reference or a bare heading, but never pages" {
  var desk = open("cars, 1\nmotors. See cars")
  expect desk.press("x").contains("Its pages would be lost")
  desk.press("{down}x\r")
  expect desk.text() == "cars, 1\nmotors\n"
  desk.press("x\r")
  expect desk.text() == "cars, 1\n" and desk.selection() == "cars"
  expect open("motors").press("x\r").contains("no headings")
}

test "a See after a !, after two spaces or with a colon is repaired" {
  var desk = open("""
    musicals, 1
    Oklahoma! See musicals
    operettas, 4. See also: musicals
    revues  See musicals
    """)
  expect flagged(desk.app).is_empty()
  desk.press("r{clear_line}shows\r")
  expect finished(desk.app)
    == ["Oklahoma! See shows", "operettas, 4. See also shows", "revues. See shows", "shows, 1"]
}

// Queries that were typed

test "promoting the heading that a query asks for mends it, and one undo brings the query back" {
  var desk = open("bees, 1\n  larvae, 45\nbrood, 44. See also larvae")
  before = desk.text()
  expect desk.press("{down}p").contains("0 flags · unsaved · 4 lines")
  expect finished(desk.app) == ["bees, 1", "brood, 44. See also larvae", "larvae, 45"]

  desk.press("u")
  expect desk.text() == before and flagged(desk.app).has("brood query")
  expect finished(desk.app) == ["bees, 1", "  larvae, 45", "brood, 44"]
}

test "a mended query follows its target in later moves" {
  var desk = open("beagles. See hounds\ndogs, 3")
  desk.press("{down}r{clear_line}hounds\rr{clear_line}canines\r")
  expect finished(desk.app) == ["beagles. See canines", "canines, 3"]
}

test "a way out of a loop mends all its queries" {
  var desk = open("a. See b\nb. See a\nc, 1")
  desk.press("{down}c\r")
  expect lasting_finished(desk.app) == ["a. See c", "b. See c", "c, 1"]
  expect flagged(desk.app).is_empty()
}

test "a query that still leads nowhere stays" {
  var desk = open("brood, 44. See also grubs\nlarvae, 45")
  desk.press("{down}r{clear_line}young\r")
  expect flagged(desk.app) == ["brood query"] and finished(desk.app) == ["brood, 44", "young, 45"]
}

test "a query doesn't follow the empty heading that it names through m, but M mends it" {
  text = "autos. See cars\ncars\nvans, 1"
  var desk = open(text)
  desk.press("{down}mvans\r")
  expect flagged(desk.app) == ["autos query"] and finished(desk.app) == ["autos", "vans, 1"]

  desk = open(text)
  desk.press("{down}Mvans\r")
  expect finished(desk.app) == ["autos. See vans", "cars. See vans", "vans, 1"]
}

// Queries that e and R make

test "cross-references to an emptied heading are queries until it has pages again" {
  var desk = open("autos. See cars\ncars, 4\nroads, 7. See also cars")
  desk.press("{down}e{clear_line}\r")
  expect flagged(desk.app) == ["autos query", "cars empty", "roads query"]
  expect finished(desk.app) == ["autos", "cars", "roads, 7"]

  desk = desk.reopened()
  desk.press("{down}e9\r")
  expect flagged(desk.app).is_empty()
  expect finished(desk.app) == ["autos. See cars", "cars, 9", "roads, 7. See also cars"]
}

test "what led to a heading that a cut empties is sent on or queried, in one step to undo" {
  var desk = open("""
    apiaries. See hives
    elections\\, 1984, 42
    hives, 41. See also skeps
    polls, 3. See also elections, 1984
    skeps, 50
    """)
  before = desk.text()
  desk.press("Rcut 40-43\ry")
  expect lasting_finished(desk.app)
    == ["apiaries. See skeps", "elections, 1984", "hives. See skeps", "polls, 3", "skeps, 46"]
  expect flagged(desk.app) == ["elections, 1984 empty", "polls query"]
  expect desk.reopened().app.draft.flags == desk.app.draft.flags

  desk.press("u")
  expect desk.text() == before and desk.has_nothing_to_undo()
}

test "a query for an emptied heading waits for that name, and not one like it" {
  var desk = open(turkeys)
  desk.press("{down}e{clear_line}\rr{clear_line}Türkiye\re9\r")
  expect flagged(desk.app) == ["Ankara query"]
  expect lasting_finished(desk.app) == ["Ankara, 3", "turkey, 50", "Türkiye, 9"]

  if each(false, true) { desk = desk.reopened() }
  expect desk.press("/Ankara\r").contains("“See Turkey” leads nowhere")
  desk.press("/Türkiye\rr{clear_line}Turkey\r")
  expect lasting_finished(desk.app) == ["Ankara, 3. See also Turkey", "Turkey, 9", "turkey, 50"]
}

test "a query that a cut made waits for its heading's name, even once that's removed or merged" {
  var desk = open(turkeys)
  desk.press("Rcut 9\ry")
  desk = desk.reopened()
  desk.press("{down}{each("x\r", "mturkey\r")}")
  expect flagged(desk.app) == ["Ankara query"]
  expect lasting_finished(desk.app) == ["Ankara, 3", "turkey, 49"]
}
