// Plays random games against a plain model that's written from SPEC.md, and shares no code with the
// rules. The grid and the alphabet are tiny, so that words, ties and repeats come up all the time.
import random
import ./game { Game, Move }
import ./grid { Facing, Square }
import ./words

const side = 5
const player_count = 3
const listed: List<Text> = ["b", "ab", "ba", "aa", "aab", "aba", "bab", "abba", "baab", "aaab"]

data ModelOwl { x: Int, y: Int, owner: Int, facing: Facing }

type Model {
  letters: Map<(Int, Int), Text> = Map(),
  owls: List<ModelOwl> = [],
  paid: Set<(Text, List<(Int, Int)>)> = Set(),
  scores: List<Int> = [0, 0, 0],
  turn: Int = 0,
}

// Returns false if the move isn't allowed.
fn Model.play(edit self, move: Move) -> Bool {
  match move {
    :letter(square, letter) => {
      if not @is_free(square) { return false }
      @letters[(square.column, square.row)] = "{Char(letter)}"
    }
    :owl(square, facing) => {
      if not @is_free(square) { return false }
      @owls.push(ModelOwl { x: square.column, y: square.row, owner: @turn, facing })
    }
    :turn(square, facing) => {
      at = @owls.find_where(owl => (owl.x, owl.y) == (square.column, square.row)) else return false
      if @owls[at].facing == facing { return false }
      @owls[at].facing = facing
    }
    :pass => {}
  }

  for owl in copy @owls {
    (word, squares) = @longest_word(owl) else continue
    if @paid.add((word, squares.sorted())) { @scores[owl.owner] += word.size }
  }

  @turn = (@turn + 1) % player_count
  true
}

fn Model.is_free(self, square: Square) -> Bool {
  square.column < side
    and square.row < side
    and not @letters.has((square.column, square.row))
    and not @owls.any(owl => (owl.x, owl.y) == (square.column, square.row))
}

// Walks out from the beak, and remembers the last word that it came across.
fn Model.longest_word(self, owl: ModelOwl) -> (Text, List<(Int, Int)>)? {
  var x = owl.x, y = owl.y, text = "", squares = List<(Int, Int)>()
  var longest: (Text, List<(Int, Int)>)? = none
  loop {
    match owl.facing {
      :up => y -= 1
      :down => y += 1
      :left => x -= 1
      :right => x += 1
    }

    letter = @letters.get((x, y)) else return longest
    text = letter + text
    squares.push((x, y))
    if listed.has(text) { longest = (text, squares) }
  }
}

// Some of these moves are off the grid. None is a pass, which would end most games early.
fn random_move(edit rng: random.Rng) -> Move {
  square = Square { column: rng.below(side + 1), row: rng.below(side + 1) }
  facing = Facing.all[rng.below(4)]
  match rng.below(12) {
    0 => :owl(square, facing)
    1 => :letter(square, 'b')
    2 | 3 => :letter(square, 'a')
    else => :turn(square, facing)
  }
}

test "whole games agree with the model" (seed: Int) {
  list = words.parse(listed.join("\n"))
  var rng = random.new(seed), model = Model {}, game = Game.new(side, ["ann", "bob", "cy"])
  while model.letters.size + model.owls.size < side * side {
    expect game.ending() is none
    move = random_move(edit rng)
    is_accepted = {
      game.play(list, model.turn, move)
      true
    } catch _ {
      false
    }

    expect is_accepted == model.play(move)
    expect game.turn == model.turn
    expect List.filled_by(player_count, player => game.ledger.score(player)) == model.scores
  }

  expect game.ending() == :grid_full
  expect game.leaders() == [0, 1, 2].filter(player => model.scores[player] == model.scores.max())
}
