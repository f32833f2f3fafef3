// Plays random games against a plain model that's written from SPEC.md, and shares no code with the
// rules. The grid and the alphabet are tiny, so that words, ties and repeats come up all the time.
import random
import ./game { Ending, Game, Move, Refusal }
import ./grid { Facing, Square }
import ./words

const side = 5
const names: List<Text> = ["ann", "bob", "cy", "di", "ed", "flo", "gus", "hal"]
const listed: List<Text> = ["b", "ab", "ba", "aa", "aab", "aba", "bab", "abba", "baab", "aaab"]
const list = words.parse(listed.join("\n"))

data ModelOwl { x: Int, y: Int, owner: Int, facing: Facing }

type Model {
  letters: Map<(Int, Int), Text> = Map(),
  owls: List<ModelOwl> = [],
  paid: Set<(Text, List<(Int, Int)>)> = Set(),
  scores: List<Int>,
  // The players who are still in. Whoever has moved goes to the back.
  line: List<Int>,
  // Who has passed since the grid last changed.
  passed: Set<Int> = Set(),
  // Who took each of the turns since the last tile or payment.
  idlers: List<Int> = [],
}

fn Model.new(player_count: Size) -> Model {
  Model { scores: List.filled(player_count, 0), line: List.filled_by(player_count, at => at) }
}

fn Model.turn(self) -> Int { @line[0] }

fn Model.ending(self) -> Ending? {
  if @line.size == 1 { return :one_player_left }
  if @letters.size + @owls.size == side * side { return :grid_full }
  if @passed.has_all(Set.of(@line)) { return :everyone_passed }
  if @line.all(player => @idle_turns(player) >= 3) { return :everyone_idle }
  none
}

fn Model.idle_turns(self, player: Int) -> Int { @idlers.count(idler => idler == player) }

fn Model.winners(self) -> List<Int> {
  best = @line.map(player => @scores[player]).max()
  @line.filter(player => @scores[player] == best).sorted()
}

// Returns false if the move isn't allowed.
fn Model.play(edit self, move: Move) -> Bool {
  before = (@letters.size, @owls.size, @scores.sum())
  match move {
    :letter(square, letter) => {
      if not @is_free(square) { return false }
      @letters[(square.column, square.row)] = "{Char(letter)}"
    }
    :owl(square, facing) => {
      if not @is_free(square) { return false }
      @owls.push(ModelOwl { x: square.column, y: square.row, owner: @turn(), facing })
    }
    :turn(square, facing) => {
      at = @owls.find_where(owl => (owl.x, owl.y) == (square.column, square.row)) else return false
      if @owls[at].facing == facing { return false }
      @owls[at].facing = facing
    }
    :pass => {}
  }

  for owl in copy @owls {
    (word, squares) = @longest_word(owl) else continue
    if @paid.add((word, squares.sorted())) { @scores[owl.owner] += word.size }
  }

  mover = @line.remove(0)
  @line.push(mover)
  if move is :pass { @passed.add(mover) } else { @passed = Set() }
  is_idle = before == (@letters.size, @owls.size, @scores.sum())
  if is_idle { @idlers.push(mover) } else { @idlers.clear() }
  true
}

fn Model.is_free(self, square: Square) -> Bool {
  square.column < side
    and square.row < side
    and not @letters.has((square.column, square.row))
    and not @owls.any(owl => (owl.x, owl.y) == (square.column, square.row))
}

// Walks out from the beak, and remembers the last word that it came across.
fn Model.longest_word(self, owl: ModelOwl) -> (Text, List<(Int, Int)>)? {
  var x = owl.x, y = owl.y, text = "", squares = List<(Int, Int)>()
  var longest: (Text, List<(Int, Int)>)? = none
  loop {
    match owl.facing {
      :up => y -= 1
      :down => y += 1
      :left => x -= 1
      :right => x += 1
    }

    letter = @letters.get((x, y)) else return longest
    text = letter + text
    squares.push((x, y))
    if listed.has(text) { longest = (text, squares) }
  }
}

// Some of these moves are off the grid. None is a pass, which would end most games early.
fn random_move(edit rng: random.Rng) -> Move {
  square = Square { column: rng.below(side + 1), row: rng.below(side + 1) }
  facing = Facing.all[rng.below(4)]
  match rng.below(12) {
    0 => :owl(square, facing)
    1 => :letter(square, 'b')
    2 | 3 => :letter(square, 'a')
    else => :turn(square, facing)
  }
}

// Doesn't risk a third idle turn on an owl, which would end most games early.
fn lively_move(edit rng: random.Rng, model: Model) -> Move {
  loop {
    move = random_move(edit rng)
    if move is not :turn(_, _) or model.idle_turns(model.turn()) < 2 { return move }
  }
}

// Makes a move in both, and checks that they still agree.
fn play_both(edit game: Game, edit model: Model, move: Move) {
  is_accepted = {
    game.play(list, model.turn(), move)
    true
  } catch _ {
    false
  }

  expect is_accepted == model.play(move)
  expect_agreement(game, model)
}

fn expect_agreement(game: Game, model: Model) {
  expect game.turn == model.turn()
  expect List.filled_by(game.players.size, player => game.ledger.score(player)) == model.scores
  expect game.ending() == model.ending()
  expect game.leaders() == model.winners()
}

test "whole games agree with the model" (seed: Int) {
  var rng = random.new(seed), model = Model(3), game = Game.new(side, names[..3])
  while model.ending() is none {
    play_both(edit game, edit model, lively_move(edit rng, model))
  }

  expect game.ending() == :grid_full
}

// Passes come in runs, or a large table would never all pass in a row.
test "games in which players pass and leave agree with the model" (seed: Int) {
  var rng = random.new(seed), passes_to_come = 0
  player_count = 2 + rng.below(7)
  var model = Model(player_count), game = Game.new(side, names[..player_count])
  while model.ending() is none {
    if rng.below(40) == 0 { passes_to_come = 1 + rng.below(model.line.size) }
    if rng.below(if passes_to_come > 0 { 8 } else { 150 }) == 0 {
      game.retire(model.line.remove(rng.below(model.line.size)))
      expect_agreement(game, model)
    } else if passes_to_come > 0 {
      passes_to_come -= 1
      play_both(edit game, edit model, :pass)
    } else {
      play_both(edit game, edit model, lively_move(edit rng, model))
    }
  }

  expect game.play(list, game.turn, :pass) fails Refusal.game_over
}

test "games that run out of steam agree with the model" (seed: Int) {
  var rng = random.new(seed)
  player_count = 2 + rng.below(7)
  var model = Model(player_count), game = Game.new(side, names[..player_count])
  tile_count = rng.below(side * side)
  while model.ending() is none {
    move = random_move(edit rng)
    match rng.below(200) {
      0 => game.retire(model.line.remove(rng.below(model.line.size)))
      1 | 2 => play_both(edit game, edit model, :pass)
      3 | 4 => {
        game.skip_turn()
        _ = model.play(:pass)
      }
      else => if move is :turn(_, _) or game.grid.tiles.size < tile_count {
        play_both(edit game, edit model, move)
      }
    }

    expect_agreement(game, model)
  }
}
