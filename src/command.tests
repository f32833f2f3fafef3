import ./view

test "a move is read in either case, with any spacing" {
  c4 = Square { column: 2, row: 3 }
  expect parse("  Letter\tC4  T ") == :move(:letter(c4, 't'))
  expect parse("owl c4 LEFT") == :move(:owl(c4, :left))
  expect parse("turn c4 up") == :move(:turn(c4, :up))
}

test "every square is read as it's shown" (square: Square) {
  expect parse_square(view.square_name(square)) == square
}

test "a bad square is refused" {
  square = each("c", "4", "4c", "c0", "c-1", "c+1", "c27", "cc4", "é4", "c-9223372036854775808")
  expect parse("owl {square} up") fails Mistake {
    advice: "a square is a column and a row on the grid, such as c4.",
  }
}

test "a bad letter, direction or name is refused" {
  expect parse("letter c4 {each("ab", "7", "é", "<")}") fails Mistake {
    advice: "a tile has one letter, from A to Z.",
  }

  expect parse("turn c4 north") fails Mistake { advice: "an owl faces up, down, left or right." }
  expect parse("join {each("a".repeat(17), "ann:", "\u{1b}[2J")}") fails Mistake {
    advice: "a name is 1 to 16 letters, from A to Z.",
  }
}

test "a table is opened with a size from 3 to 26, or with none" {
  size = each(3..=26)
  expect parse("OPEN Den {size}") == :open("den", size)
  expect parse("open den") == :open("den", none)
}

test "a bad size or name for a table is refused" {
  expect parse("open den {each("2", "27", "0", "-3", "+3", "3x3", "9".repeat(30))}") fails Mistake {
    advice: "a grid's size is a number from 3 to 26.",
  }

  expect parse("{each("open", "go")} {each("a".repeat(17), "a1", "\u{1b}[2J")}") fails Mistake {
    advice: "a name is 1 to 16 letters, from A to Z.",
  }
}

test "a remark is kept as it was typed, but for the white space at its ends" {
  remark = each("Me,  in 5 Minutes!", "say", "~", "x".repeat(200))
  blank = each(" ", "\t", "  \r\u{c} ")
  expect parse("{each("say", "SAY", " \tSay")}{blank}{remark}{each("", blank)}") == :say(remark)
}

test "a remark may hold any printable ASCII, and no other byte" {
  byte = u8(each(0..=255))
  line = concat(["say a", [byte], "b"])
  if 32 <= byte <= 126 {
    expect parse(line) == :say("a{Char(byte)}b")
  } else {
    expect parse(line) fails Mistake { advice: "a remark is up to 200 characters of plain ASCII." }
  }
}

test "a remark is refused just when one of its gaps has over four spaces" {
  gaps = [each(0..=6), each(0..=6), each(0, 4, 5, 180)]
  remark = "a" + gaps.map(gap => "{" ".repeat(gap)}b").join("")
  line = "say {" ".repeat(each(0, 9))}{remark}{" ".repeat(each(0, 9))}"
  if gaps.all(gap => gap <= 4) {
    expect parse(line) == :say(remark)
  } else {
    expect parse(line) fails Mistake {
      advice: "a remark can't have more than four spaces in a row.",
    }
  }

  expect parse("{line}é") fails Mistake {
    advice: "a remark is up to 200 characters of plain ASCII.",
  }
}

test "a command with a part missing is answered with an example" {
  expect parse("owl c4") fails Mistake {
    advice: "give a square and a direction, as in: owl d4 left",
  }
}

test "no line causes a panic" (verb: u8, rest: [u8]) {
  start = [
    "", "letter ", "letter c4 ", "owl ", "turn c4 ", "join ", "check ", "open ", "open den ", "go ",
    "say", " SAY ",
  ][verb % 12]
  _ = parse(concat([start, rest])) catch _ { return }
}
