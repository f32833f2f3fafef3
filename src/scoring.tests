import ./grid { Facing }
import ./helpers { draw, payments, square }
import ./words

const list = words.parse("a\nat\ncat\nscat\nstop\npots\ntop\nnoon\n")

fn settled(grid: Grid) -> Ledger {
  var ledger = Ledger.new()
  ledger.settle(grid, list)
  ledger
}

test "only the longest word pays, at a point for each letter" {
  ledger = settled(draw(["xcat<"]))
  expect payments(ledger) == ["cat to 0"]
  expect (ledger.paid[0].first, ledger.paid[0].last) == (square("b1"), square("d1"))
  expect (ledger.score(0), ledger.score(1)) == (3, 0)
}

test "a word has to end at the beak, and read toward it" {
  expect payments(settled(draw([each("catx<", "cat.<", ">cat", "cat>")]))) == []
}

test "a word that grows pays again, and a shorter one never takes its place" {
  var row = draw(["...at<"]), ledger = settled(row)
  for (name, letter) in [("c1", u8('c')), ("b1", 's'), ("a1", 'x')] {
    row.place(square(name), :letter(letter))
    ledger.settle(row, list)
  }

  expect payments(ledger) == ["at to 0", "cat to 0", "scat to 0"]
  expect ledger.score(0) == 9
}

test "a word doesn't pay again, however often the owl turns" {
  var row = draw(["stop<"]), ledger = settled(row)
  for _ in 0..3 {
    for facing in [Facing.up, :right, :down, :left] {
      row.turn_owl(square("e1"), facing)
      ledger.settle(row, list)
    }
  }

  expect payments(ledger) == ["stop to 0"]
}

test "the same word pays again on other squares, even where they cross" {
  expect payments(settled(draw(["cat<", "a...", "t...", "^..."]))) == ["cat to 0", "cat to 1"]
}

test "the same squares pay again for another word" {
  expect payments(settled(draw([">stop<"]))) == ["pots to 0", "stop to 1"]
}

test "a palindrome pays once, to the older owl even if that has been turned since" {
  var row = draw([".no.nV"])
  row.place(square("a1"), :owl(1, :right))
  row.turn_owl(square("f1"), :left)
  row.place(square("d1"), :letter('o'))
  expect payments(settled(row)) == ["noon to 0"]
}

test "a word of one letter pays once, from whichever side it's read" {
  expect payments(settled(draw([".V.", ">a<", ".^."]))) == ["a to 0"]
}
