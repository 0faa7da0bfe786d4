import ./helpers { resaved }

test "a file that was saved with pages in its quoted names opens, and keeps its links" {
  file = """
    Ninth, 20
      same as “Ode,” 14
    “Ode”, 3
      same as “Ode,” 14
    “Ode,” 14, 16
      same as Ninth
      same as “Ode”
      on "joy," 7–9, 12
    Schiller, 2
      see also “Ode,” 14: on "joy," 7–9
      same as “Song.” See “Ode.”
    “Song.” See “Ode.”
      same as Schiller
    """
  expect resaved(file).trim_end() == """
    Ninth, 20
      same as “Ode”
    “Ode”, 3, 14, 16
      same as Ninth
      on "joy", 7–9, 12
    Schiller, 2
      see also “Ode”: on "joy"
      same as “Song”
    “Song”
      see “Ode”
      same as Schiller
    """
}

test "a file that was saved with pages after a quoted ? or ! opens, and keeps its links" {
  file = "“Help!”, 3\n  same as “Help!” 14\n“Help!” 14, 16\nsongs, 2\n  see also “Help!” 14\n"
  expect resaved(file) == "“Help!”, 3, 14, 16\nsongs, 2\n  see also “Help!”\n"
}

test "a file that was saved with a See in its names opens, and keeps its links" {
  file = """
    autos. See: cars
      same as Oklahoma! See cars
    cars, 1
      see also Oklahoma! See cars: songs
      See: roads
        same as roads
    Oklahoma! See cars
      same as autos. See\\: cars
      songs, 2
    roads, 3
      same as cars: See\\: roads
    """
  expect resaved(file).trim_end() == """
    autos
      see cars
      same as Oklahoma!
    cars, 1
      see also Oklahoma!: songs
      see also roads
      same as Oklahoma!
      same as roads
    Oklahoma!
      see also cars
      same as autos
      same as cars
      songs, 2
    roads, 3
      same as cars
    """
}
