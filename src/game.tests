import ./helpers { payments, square }
import ./words

const list = words.parse("at\ncat\nstop\npots\n")

fn Game.move(edit self, move: Move) { @play(list, @turn, move) }

// The players take turns to place these letters along the top row, starting at b1.
fn Game.spell(edit self, letters: Str) {
  for at, letter in letters.bytes { @move(:letter(Square { column: at + 1, row: 0 }, letter)) }
}

test "turning an owl can hand a whole row to somebody else" {
  var game = Game.new(6, ["ann", "bob"])
  game.move(:owl(square("a1"), :down))
  game.move(:owl(square("f1"), :down))
  game.spell("stop")
  expect payments(game.ledger) == []

  game.play(list, 0, :turn(square("f1"), :left))
  expect payments(game.ledger) == ["stop to 1"]
  game.play(list, 1, :turn(square("a1"), :right))
  expect payments(game.ledger) == ["stop to 1", "pots to 0"]
}

test "an owl that's placed at the end of a word is paid at once" {
  var game = Game.new(6, ["ann", "bob"])
  game.spell("cat")
  game.move(:owl(square("e1"), :left))
  expect payments(game.ledger) == ["cat to 1"]
  expect game.leaders() == [1]
}

test "a refused move doesn't use up the turn" {
  var game = Game.new(3, ["ann", "bob"])
  game.spell("a")
  expect game.play(list, 0, :pass) fails Refusal.not_your_turn
  expect game.play(list, 1, :owl(square("b1"), :up)) fails grid.Refusal.occupied
  expect game.turn == 1
}

test "the game ends when everyone passes in a row" {
  var game = Game.new(3, ["ann", "bob", "cy"])
  for move in [Move.pass, :pass, :owl(square("a1"), :up), :pass, :pass] { game.move(move) }
  expect game.ending() is none
  game.move(:pass)
  expect game.ending() == :everyone_passed
  expect game.leaders() == [0, 1, 2]
  expect game.move(:pass) fails Refusal.game_over
}

test "the game ends when the grid is full, and the last tile still scores" {
  var game = Game.new(3, ["ann", "bob"])
  for name in ["a2", "b2", "c2", "a3", "b3", "c3"] { game.move(:letter(square(name), 'x')) }
  game.spell("ta")
  expect game.ending() is none
  game.move(:owl(square("a1"), :right))
  expect game.ending() == :grid_full
  expect payments(game.ledger) == ["at to 0"]
}

test "a player who leaves is skipped, and can't win even with the best score" {
  var game = Game.new(6, ["ann", "bob", "cy"])
  game.spell("cat")
  game.move(:owl(square("e1"), :left))
  game.retire(0)
  game.move(:pass)
  game.move(:owl(square("a6"), :up))
  expect game.turn == 1
  expect game.leaders() == [1, 2]

  game.retire(1)
  expect game.ending() == :one_player_left
  expect game.leaders() == [2]
}

test "the turn moves on if its player leaves, and stays put if somebody else does" {
  var game = Game.new(3, ["ann", "bob", "cy", "di", "ed"])
  game.spell("ab")
  game.retire(3)
  game.retire(0)
  expect game.turn == 2
  game.retire(2)
  expect game.turn == 4
  expect game.ending() is none
}

test "the game ends if the only player who hasn't passed leaves" {
  var game = Game.new(3, ["ann", "bob", "cy"])
  game.move(:pass)
  game.move(:pass)
  game.retire(2)
  expect game.ending() == :everyone_passed
  expect game.leaders() == [0, 1]
}

// The players take this many turns, in which they turn the owl on a1 up and down.
fn Game.dither(edit self, turns: Int) {
  for _ in 0..turns {
    is_up = @grid.tiles.get(square("a1")) is some(:owl(_, :up))
    @move(:turn(square("a1"), if is_up { :down } else { :up }))
  }
}

test "the game ends when everyone has had three idle turns, and not before" {
  player_count = each(2..=8)
  var game = Game.new(3, List.filled_by(player_count, at => "player {at}"))
  game.move(:owl(square("a1"), :up))
  game.dither(3 * player_count - 1)
  expect game.ending() is none
  game.dither(1)
  expect game.ending() == :everyone_idle
}

test "an older reason for the end comes before idle turns" {
  var passed = Game.new(3, ["ann", "bob"])
  passed.move(:owl(square("a1"), :up))
  passed.dither(4)
  var deserted = copy passed
  passed.move(:pass)
  passed.move(:pass)
  expect passed.ending() == :everyone_passed

  deserted.dither(1)
  deserted.retire(0)
  expect deserted.ending() == :one_player_left
}
