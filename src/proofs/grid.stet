// Why counting the tiles is enough to tell that a grid is full.
part of grid

// Numbers the squares from 0, row by row.
pub spec fn number_of(square: Square, side: Side) -> Int { square.row * side + square.column }

proof fn number_is_used(grid: Grid, number: Int) {
  require 0 <= number < grid.side * grid.side
  require every square: Square { not grid.has_square(square) or grid.tiles.has(square) }
  claim grid.tiles.keys().map(square => number_of(square, grid.side)).has(number)

  square = Square { column: number % grid.side, row: number / grid.side }
  prove grid.has_square(square)
  prove grid.tiles.keys().has(square)
  prove number_of(square, grid.side) == number
}

// There are as many tiles as squares just when every square has one.
proof fn count_tiles(grid: Grid) {
  claim (grid.tiles.size == grid.side * grid.side)
    == every square: Square { not grid.has_square(square) or grid.tiles.has(square) }

  side = grid.side
  taken = grid.tiles.keys()

  pigeonhole_in_range(taken, square => number_of(square, side), 0, side * side)
  if taken.size == side * side {
    prove every square: Square {
      if grid.has_square(square) { grid.tiles.has(square) }
    } by {
      prove 0 <= number_of(square, side) < side * side
    }
  }

  if every square: Square { not grid.has_square(square) or grid.tiles.has(square) } {
    numbers = taken.map(square => number_of(square, side))
    prove every number in 0..side * side { numbers.has(number) } by { number_is_used(grid, number) }
    pigeonhole(range_list(0, side * side), number => number, numbers)
  }
}
