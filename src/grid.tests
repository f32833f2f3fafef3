import ./helpers { draw, square }

test "an owl reads from the far end toward its beak, whichever way it faces" {
  cross = draw([
    "..a..",
    "..b..",
    "cd^ef",
    "..g..",
    "..h..",
  ])
  expect cross.reading(square("c3"), :up) == "ab"
  expect cross.reading(square("c3"), :left) == "cd"
  expect cross.reading(square("c3"), :right) == "fe"
  expect cross.reading(square("c3"), :down) == "hg"
}

test "a reading stops at the first gap, the first owl or the edge" {
  expect draw(["s.cat<"]).reading(square("f1"), :left) == "cat"
  expect draw(["s>cat<"]).reading(square("f1"), :left) == "cat"
  expect draw(["scat.<"]).reading(square("f1"), :left) == ""
  expect draw(["..>", "cat"]).reading(square("c1"), each(:right, :up)) == ""
}

test "an owl reads right across the largest grid" {
  expect draw(["abcdefghijklmnopqrstuvwxy<"]).reading(square("z1"), :left)
    == "abcdefghijklmnopqrstuvwxy"
}

test "a tile needs an empty square on the grid" {
  var row = draw(["a<."])
  expect row.place(square(each("a1", "b1")), :letter('z')) fails :occupied
  expect row.place(square(each("d1", "a4")), :owl(0, :up)) fails :off_the_grid
}

test "only an owl can be turned, and it has to face a new way" {
  var row = draw(["a<."])
  expect row.turn_owl(square(each("a1", "c1")), :up) fails :no_owl_there
  expect row.turn_owl(square("b1"), :left) fails :already_facing
  row.turn_owl(square("b1"), :right)
  expect row.tiles.get(square("b1")) == Tile.owl(0, :right)
}

test "a grid is full once it has no gap" {
  expect not draw(["abc", "d<e", "fg."]).is_full()
  expect draw(["abc", "d<e", "fgh"]).is_full()
}
