// Why every game ends: there's room for only so many tiles and payments, and each player has only
// so many idle turns between them.
part of game

// Says that this word's letters lie in a line in front of its owl, wherever that faces now.
spec fn is_spelled(find: Find, grid: Grid) -> Bool {
  any facing: Facing {
    is_ahead(find.owl, facing, 1, find.last)
      and is_ahead(find.owl, facing, find.word.size, find.first)
      and every at, letter in find.word {
        grid.letter_ahead(find.owl, facing, find.word.size - at) == letter
      }
  }
}

spec fn max_squares() -> Int { max_side * max_side }
spec fn max_payments() -> Int { max_squares() * max_squares() * max_squares() }

// Numbers a payment by the squares of its owl and its word's two ends.
spec fn place_of(find: Find) -> Int {
  (number_of(find.owl, max_side) * max_squares() + number_of(find.first, max_side)) * max_squares()
    + number_of(find.last, max_side)
}

// What a player can still do while no tile is placed and no word is paid: take their idle turns,
// and leave.
spec fn Player.steps_left(self) -> Int {
  if @status is :out { 0 } else { max_idle_turns - @idle_turns + 1 }
}

// No game can change more often than this. A tile or a payment may give every player back their
// steps, so it counts for more than all of those.
pub spec fn Game.steps_left(self) -> Int {
  room = (max_squares() - @grid.tiles.size) + (max_payments() - @ledger.paid.size)
  room * (max_players * (max_idle_turns + 1) + 1) + @players.sum(Player.steps_left)
}

// Letters never change, so the same squares always spell the same word, which pays only once.
pub proof fn steps_run_out(game: Game) {
  claim game.steps_left() >= 0

  pigeonhole_in_range(
    game.grid.tiles.keys(),
    square => number_of(square, max_side),
    0,
    max_squares(),
  )
  pigeonhole_in_range(game.ledger.paid, place_of, 0, max_payments())
}
