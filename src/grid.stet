// The shared grid, and what an owl on it can see.
part proofs/grid

import ./words { Letter }

pub const max_side = 26  // A column is named by one letter.

pub type Side = Int where 3 <= it <= max_side
pub type Coordinate = Int where 0 <= it < max_side

// Columns count from the left, and rows from the top.
pub data Square { column: Coordinate, row: Coordinate }

pub table Facing | across: Int | downward: Int {
  up             | 0           | -1
  down           | 0           | 1
  left           | -1          | 0
  right          | 1           | 0
}

// An owl's owner is a player's position in the order of play.
pub type Tile = letter(Letter) | owl(owner: Size, facing: Facing)

// A square with no tile is a gap. `tiles` is in the order in which they were placed.
pub type Grid { pub readonly side: Side, pub readonly tiles: Map<Square, Tile> = Map() }
  claim every square, _ in @tiles { square.column < @side and square.row < @side }

pub table Refusal | advice: Str {
  off_the_grid    | "that square is off the grid."
  occupied        | "that square is taken."
  no_owl_there    | "there's no owl on that square."
  already_facing  | "that owl already faces that way."
}

pub fn Grid.new(side: Side) -> Grid { Grid { side } }

pub fn Grid.has_square(self, square: Square) -> Bool {
  square.column < @side and square.row < @side
}

pub fn Grid.is_full(self) -> Bool {
  claim result == every square: Square { not @has_square(square) or @tiles.has(square) }

  proof count_tiles(self)
  @tiles.size == @side * @side
}

pub fn Grid.place(edit self, square: Square, tile: Tile) fails Refusal {
  claim succeeds == (@has_square(square) and not (old @tiles).has(square))
  claim if fails { identical(self, old self) } else { @tiles.get(square) == tile }
  claim if succeeds { @tiles.keys() == (old @tiles).keys() + [square] }
  claim every other: Square {
    other == square or @tiles.get(other) == (old @tiles).get(other)
  }

  if not @has_square(square) { fail Refusal.off_the_grid }
  if @tiles.has(square) { fail Refusal.occupied }
  @tiles[square] = tile
}

pub fn Grid.turn_owl(edit self, square: Square, facing: Facing) fails Refusal {
  claim succeeds == ((old @tiles).get(square) is some(:owl(_, was)) and was != facing)
  claim if fails { identical(self, old self) }
  claim @tiles.keys() == (old @tiles).keys()  // An owl that's turned keeps its age.
  claim if succeeds and (old @tiles).get(square) is some(:owl(owner, _)) {
    @tiles.get(square) == Tile.owl(owner, facing)
  }

  claim every other: Square {
    other == square or @tiles.get(other) == (old @tiles).get(other)
  }

  if not @has_square(square) { fail Refusal.off_the_grid }
  some(:owl(owner, was)) = @tiles.get(square) else fail Refusal.no_owl_there
  if was == facing { fail Refusal.already_facing }
  @tiles[square] = :owl(owner, facing)
}

// Says that `square` is in a straight line from `from`, that many squares away.
pub spec fn is_ahead(from: Square, facing: Facing, distance: Int, square: Square) -> Bool {
  match facing {
    :up => square.column == from.column and square.row == from.row - distance
    :down => square.column == from.column and square.row == from.row + distance
    :left => square.row == from.row and square.column == from.column - distance
    :right => square.row == from.row and square.column == from.column + distance
  }
}

// Returns none past the edge of the largest grid.
pub fn Square.ahead(self, facing: Facing, distance: Size) -> Square? {
  claim every square: Square {
    (result == square) == is_ahead(self, facing, distance, square)
  }

  Square {
    column: try Coordinate.of(@column + facing.across * distance),
    row: try Coordinate.of(@row + facing.downward * distance),
  }
}

// Returns none for a gap, an owl or a place past the edge.
pub fn Grid.letter_ahead(self, from: Square, facing: Facing, distance: Size) -> Letter? {
  claim every letter: Letter {
    (result == letter) == any square, tile in @tiles {
      is_ahead(from, facing, distance, square) and tile == Tile.letter(letter)
    }
  }

  some(:letter(letter)) = @tiles.get(try from.ahead(facing, distance)) else return none
  letter
}

// Returns what an owl on this square would read, so the last letter is the one at its beak.
pub fn Grid.reading(self, from: Square, facing: Facing) -> List<u8> {
  claim result.size < max_side
  claim every at, letter in result { @letter_ahead(from, facing, result.size - at) == letter }
  claim @letter_ahead(from, facing, result.size + 1) is none
  claim never panics
  claim terminates

  var letters = List<u8>()
  while @letter_ahead(from, facing, letters.size + 1) is some(letter) {
    decreases max_side - letters.size

    letters.insert(0, letter)
  }

  letters
}
