import ./grid { Coordinate, Facing, Grid, Side, Square }
import ./scoring { Ledger }
import ./words { Letter }

// Reads a square's name, such as "c4".
pub fn square(name: Str) -> Square {
  Square {
    column: Coordinate.of(Int(name[0]) - 'a') else panic("not a column"),
    row: Coordinate.of((name[1..].to_int() else panic("not a row")) - 1) else panic("not a row"),
  }
}

// Builds a grid from a picture, in which an owl is one of ^ V < > and a gap is a dot. The owls
// belong to players 0, 1, 2 and so on, in the order in which they're written.
pub fn draw(rows: [Str]) -> Grid {
  var result = Grid.new(Side.of(max(rows[0].size, rows.size)) else panic("not a grid")), owls = 0
  for row, text in rows {
    for column, mark in text.bytes {
      at = square("{Char(u8(column + 'a'))}{row + 1}")
      if Letter.of(mark) is some(letter) { result.place(at, :letter(letter)) }
      if "^V<>".find(mark) is some(facing) {
        result.place(at, :owl(owls, Facing.all[facing]))
        owls += 1
      }
    }
  }

  result
}

// Lists payments as "WORD to OWNER".
pub fn payments(ledger: Ledger) -> List<Text> {
  ledger.paid.map(find => "{find.word.utf8_lossy()} to {find.owner}")
}

// Returns the key that this reply hands out, if it has one.
pub fn key_in(reply: Str) -> Text? {
  rest = try reply.cut_text("come back and type: rejoin ").1
  key = rest.lines()[0]
  expect key.size == 32
  key
}
