// One game: whose turn it is, what a move does, and who wins.
part proofs/game

import ./grid { Facing, Grid, Side, Square, Tile, is_ahead, max_side, number_of }
import ./scoring { Find, Ledger, is_settled, pays_oldest_owls }
import ./words { Letter, WordList }

pub const min_players = 2
pub const max_players = 8  // An owl is drawn with its owner's number, in one digit.
pub const max_idle_turns = 3

pub type Move = letter(Square, Letter) | owl(Square, Facing) | turn(Square, Facing) | pass

pub table Refusal | advice: Str {
  game_over       | "the game is over."
  not_your_turn   | "it isn't your turn."
}

// A player stays `passed` until somebody changes the grid.
pub type Status = playing | passed | out

// A turn is idle if it places no tile and pays no word. They're counted from the last that wasn't.
pub data Player { name: Text, status: Status = :playing, idle_turns: Size = 0 }

pub type Ending = one_player_left | grid_full | everyone_passed | everyone_idle

pub type Game {
  pub readonly grid: Grid,
  pub readonly ledger: Ledger,
  pub readonly players: List<Player>,
  pub readonly turn: Size,
}
  claim min_players <= @players.size <= max_players
  claim @turn < @players.size

  // Every owl and every payment belongs to one of the players.
  claim every _, tile in @grid.tiles {
    if tile is :owl(owner, _) { owner < @players.size }
  }
  claim every find in @ledger.paid { find.owner < @players.size }

  // A word that was paid for is still on the grid.
  claim every find in @ledger.paid { is_spelled(find, @grid) }

  // The turn never rests with a player who has left.
  claim @players[@turn].status is not :out

  // Idle turns go around the table evenly, so nobody gets a fourth.
  claim idle_in_step(@players, @turn)
  claim every player in @players { player.idle_turns <= 3 }

  // Points are never taken back.
  claim every method { @ledger.paid.starts_with((old @ledger).paid) }

  // Tiles stay in the order in which they were placed, which decides a tie between owls.
  claim every method { @grid.tiles.keys().starts_with((old @grid).tiles.keys()) }

  // The players keep their places, and one who is out stays out.
  claim every method {
    @players.size == (old @players).size and every at, was in old @players {
      @players[at].name == was.name and (was.status is not :out or @players[at].status is :out)
    }
  }

  // Every game ends: each change uses up a step, and `steps_run_out` says that they can't go
  // below zero.
  claim every method {
    identical(self, old self) or @steps_left() < (old self).steps_left()
  }

  // A result is final.
  claim every method { (old self).ending() is none or identical(self, old self) }

// Says that, of two players who are still in, the one whose turn comes later has had as many idle
// turns as the other, or one more.
spec fn idle_in_step(players: [Player], turn: Int) -> Bool {
  every first, sooner in players {
    every second, later in players {
      is_before = if first < turn { first < second < turn } else { second > first or second < turn }
      if is_before and sooner.status is not :out and later.status is not :out {
        sooner.idle_turns <= later.idle_turns <= sooner.idle_turns + 1
      }
    }
  }
}

pub fn Game.new(side: Side, names: [Text]) -> Game {
  require min_players <= names.size <= max_players
  claim result.grid.side == side and result.grid.tiles.is_empty() and result.ledger.paid.is_empty()
  claim result.players.size == names.size and result.turn == 0
  claim every at, name in names { result.players[at] == Player { name, status: :playing } }
  claim result.ending() is none

  Game {
    grid: Grid.new(side),
    ledger: Ledger.new(),
    players: names.map(name => Player { name }),
    turn: 0,
  }
}

// Says that two different players are still in.
spec fn has_rivals(players: [Player]) -> Bool {
  any at, player in players {
    player.status is not :out and any other in 0..at { players[other].status is not :out }
  }
}

// Returns none while the game is on.
pub fn Game.ending(self) -> Ending? {
  claim (result == :one_player_left) == not has_rivals(@players)
  claim (result == :grid_full) == (has_rivals(@players) and @grid.is_full())
  spec has_room_and_rivals = has_rivals(@players) and not @grid.is_full()
  spec have_all_passed = every player in @players { player.status is not :playing }
  spec are_all_idle = every player in @players { player.status is :out or player.idle_turns >= 3 }
  claim (result == :everyone_passed) == (has_room_and_rivals and have_all_passed)
  claim (result is none) == (has_room_and_rivals and not have_all_passed and not are_all_idle)

  if @players.count(player => player.status is not :out) < min_players { return :one_player_left }
  if @grid.is_full() { return :grid_full }
  if @players.all(player => player.status is not :playing) { return :everyone_passed }
  if @players.all(player => player.status is :out or player.idle_turns >= max_idle_turns) {
    return :everyone_idle
  }

  none
}

// Says that the grid has room for this move.
spec fn fits(move: Move, grid: Grid) -> Bool {
  match move {
    :letter(square, _) | :owl(square, _) => grid.has_square(square) and not grid.tiles.has(square)
    :turn(square, facing) => grid.tiles.get(square) is some(:owl(_, was)) and was != facing
    :pass => true
  }
}

// Says that no tile was lost or covered, and that no owl changed hands.
spec fn keeps_tiles(before: Grid, after: Grid) -> Bool {
  every square, tile in before.tiles {
    match tile {
      :letter(_) => after.tiles.get(square) == tile
      :owl(owner, _) => after.tiles.get(square) is some(:owl(still, _)) and still == owner
    }
  }
}

// Says that this square has changed as the move asked, or not at all if the move was elsewhere.
spec fn shows_move(before: Grid, after: Grid, player: Size, move: Move, square: Square) -> Bool {
  tile = after.tiles.get(square)
  match move {
    :letter(at, letter) if at == square => tile == Tile.letter(letter)
    :owl(at, facing) if at == square => tile == Tile.owl(player, facing)
    :turn(at, facing) if at == square => tile is some(:owl(_, now)) and now == facing
    else => tile == before.tiles.get(square)
  }
}

// Says that a pass counts for its own player alone, that any other move wipes out every pass, and
// that no move puts a player out or brings one back.
spec fn counts_passes(before: [Player], after: [Player], player: Size, move: Move) -> Bool {
  after.size == before.size and every at, was in before {
    if was.status is :out {
      after[at].status is :out
    } else if move is not :pass {
      after[at].status is :playing
    } else if at == player {
      after[at].status is :passed
    } else {
      after[at].status == was.status
    }
  }
}

// Says that an idle turn counts for its own player alone, and that any other wipes out everyone's.
spec fn counts_idle_turns(before: Game, after: Game) -> Bool {
  is_idle = after.grid.tiles.size == before.grid.tiles.size
    and after.ledger.paid.size == before.ledger.paid.size
  after.players.size == before.players.size and every at, was in before.players {
    after.players[at].idle_turns
      == if not is_idle {
        0
      } else if at == before.turn {
        was.idle_turns + 1
      } else {
        was.idle_turns
      }
  }
}

pub fn Game.play(edit self, list: WordList, player: Size, move: Move) {
  claim succeeds == ((old self).ending() is none and player == old @turn and fits(move, old @grid))
  claim if fails { identical(self, old self) }
  claim keeps_tiles(old @grid, @grid)
  claim if succeeds {
    every square: Square { shows_move(old @grid, @grid, player, move, square) }
  }

  claim if succeeds { is_settled(old @ledger, @ledger, @grid, list) }
  claim if succeeds { pays_oldest_owls(old @ledger, @ledger, @grid, list) }
  claim if succeeds { is_next(@players, player, @turn) }
  claim if succeeds { counts_passes(old @players, @players, player, move) }
  claim if succeeds { counts_idle_turns(old self, self) }

  // Nobody moves twice running, and a move that changes the grid can be answered if there's room,
  // unless it turns an owl for no points as its player's last idle turn.
  claim if succeeds { @turn != player }
  claim if succeeds and move is not :pass and not @grid.is_full() {
    @ending() is none
      or (move is :turn(_, _)
        and @ledger.paid == (old @ledger).paid
        and @ending() == :everyone_idle)
  }

  if @ending() is not none { fail Refusal.game_over }
  if player != @turn { fail Refusal.not_your_turn }
  match move {
    :letter(square, letter) => @grid.place(square, :letter(letter))
    :owl(square, facing) => @grid.place(square, :owl(player, facing))
    :turn(square, facing) => @grid.turn_owl(square, facing)
    :pass => {}
  }

  if move is :pass {
    @players[player].status = :passed
  } else {
    for edit other in @players {
      if other.status is :passed { other.status = :playing }
    }
  }

  paid_before = @ledger.paid.size
  @ledger.settle(@grid, list)
  if move is :pass | :turn(_, _) and @ledger.paid.size == paid_before {
    @players[player].idle_turns += 1
  } else {
    for edit other in @players { other.idle_turns = 0 }
  }

  @turn = next_player(@players, player)
}

// Says that the player whose turn it was has passed, and that it's somebody else's now.
pub spec fn is_skipped(before: Game, after: Game) -> Bool {
  counts_passes(before.players, after.players, before.turn, :pass)
    and counts_idle_turns(before, after)
    and is_next(after.players, before.turn, after.turn)
    and after.turn != before.turn
}

// Passes for the player whose turn it is. Unlike a move, this can't be refused.
pub fn Game.skip_turn(edit self) {
  proved require @ending() is none
  claim identical(@grid, old @grid) and identical(@ledger, old @ledger)
  claim is_skipped(old self, self)

  @players[@turn].status = :passed
  @players[@turn].idle_turns += 1
  @turn = next_player(@players, @turn)
}

// Says that this player is out, that nobody else's status has changed, and that the turn has moved
// on only if it was theirs.
pub spec fn is_retired(before: Game, after: Game, at: Size) -> Bool {
  at < after.players.size
    and after.players.size == before.players.size
    and after.players[at].status is :out
    and (every other, was in before.players { other == at or after.players[other] == was })
    and if at == before.turn {
      is_next(after.players, at, after.turn)
    } else {
      after.turn == before.turn
    }
}

// Takes a player out of the game. Their owls stay on the grid, and go on reading.
pub fn Game.retire(edit self, player: Size) {
  proved require @ending() is none
  require player < @players.size
  claim identical(@grid, old @grid) and identical(@ledger, old @ledger)
  claim is_retired(old self, self, player)

  @players[player].status = :out
  if player == @turn { @turn = next_player(@players, player) }
}

// Says that, going around from `from`, `next` is the first player who's still in.
spec fn is_next(players: [Player], from: Int, next: Int) -> Bool {
  0 <= next < players.size and players[next].status is not :out and every at, player in players {
    is_between = if from < next { from < at < next } else { at > from or at < next }
    if is_between { player.status is :out }
  }
}

fn next_player(players: [Player], from: Size) -> Size {
  require from < players.size
  claim is_next(players, from, result)

  for at in from + 1..players.size {
    if players[at].status is not :out { return at }
  }

  players.find_where(player => player.status is not :out) else panic("somebody is still in")
}

spec fn is_leader(game: Game, at: Size) -> Bool {
  at < game.players.size
    and game.players[at].status is not :out
    and every other, rival in game.players {
      rival.status is :out or game.ledger.score(other) <= game.ledger.score(at)
    }
}

// Returns the players who are still in and have the best score among those.
pub fn Game.leaders(self) -> List<Size> {
  claim every at: Size { result.has(at) == is_leader(self, at) }

  // Somebody always wins, and nobody is named twice.
  claim not result.is_empty()
  claim every at in 1..result.size { result[at - 1] < result[at] }

  var leaders = List<Size>(), best = 0
  for at, player in @players {
    invariant every other in 0..at {
      @players[other].status is :out or @ledger.score(other) <= best
    }

    invariant every other: Size {
      leaders.has(other)
        == (other < at and @players[other].status is not :out and @ledger.score(other) == best)
    }

    invariant if leaders.is_empty() {
      best == 0 and every other in 0..at { @players[other].status is :out }
    } else {
      leaders.has(leaders[0])
    }

    score = @ledger.score(at)
    if player.status is :out or score < best { continue }
    if score > best { leaders.clear() }
    best = score
    leaders.push(at)
  }

  leaders
}
