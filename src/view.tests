import ./helpers { square }
import ./words

const list = words.parse("at\n")

fn sample_game() -> Game {
  var game = Game.new(4, ["ann", "bob"])
  for made in [
    Move.owl(square("a1"), :right),
    :owl(square("d1"), :left),
    :letter(square("b1"), 'a'),
    :letter(square("c1"), 't'),
    :owl(square("b2"), :up),
    :owl(square("d3"), :down),
  ] {
    game.play(list, game.turn, made)
  }

  game
}

test "the board shows each owl's owner and beak, and the scores" {
  expect board(sample_game()).lines() == [
    "",
    "     a  b  c  d",
    "  1  1> A  T <2",
    "  2  .  1^ .  .",
    "  3  .  .  .  2v",
    "  4  .  .  .  .",
    "",
    "Score: [1] ann 0   [2] bob 2",
  ]
}

test "readings and payments name the owl and its owner" {
  game = sample_game()
  expect payments(game, game.ledger.paid) == "The owl on d1 reads AT (b1-c1): 2 points to bob.\n"
  expect readings(game).lines() == [
    "ann's owl on a1 faces right and sees TA.",
    "bob's owl on d1 faces left and sees AT.",
    "ann's owl on b2 faces up and sees A.",
    "bob's owl on d3 faces down and sees nothing.",
  ]
}

test "the status names the player to move, or the winners" {
  var won = sample_game(), drawn = Game.new(3, ["ann", "bob"])
  expect status(won) == "ann to move.\n"
  for player in 0..2 {
    won.play(list, player, :pass)
    drawn.play(list, player, :pass)
  }

  expect status(won) == "Game over: everyone passed. bob wins.\n"
  expect status(drawn) == "Game over: everyone passed. ann and bob share the win.\n"
}

test "the status says why a game ended" {
  var full = Game.new(3, ["ann", "bob"]), deserted = Game.new(3, ["ann", "bob"])
  for at in 0..9 {
    full.play(list, full.turn, :letter(Square { column: at % 3, row: at / 3 }, 'x'))
  }

  deserted.retire(0)
  expect status(full) == "Game over: the grid is full. ann and bob share the win.\n"
  expect status(deserted) == "Game over: only one player is left. bob wins.\n"
  expect readings(full) == "There are no owls yet.\n"
}
