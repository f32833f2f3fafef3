// Draws a game as plain text. Each function that returns lines ends them with a newline.
import ./game { Game, Move, max_idle_turns }
import ./grid { Coordinate, Grid, Square, Tile }
import ./scoring { Find }

fn column_name(column: Coordinate) -> Char { Char(u8(column + 'a')) }

pub fn square_name(square: Square) -> Text { "{column_name(square.column)}{square.row + 1}" }

pub fn capitals(letters: [u8]) -> Text { letters.utf8_lossy().upper_ascii() }

// An owl is its owner's number and a beak.
fn cell(tile: Tile?) -> Text {
  match tile else return " . " {
    :letter(letter) => " {capitals([letter])} "
    :owl(owner, :left) => "<{owner + 1} "
    :owl(owner, :right) => " {owner + 1}>"
    :owl(owner, :up) => " {owner + 1}^"
    :owl(owner, :down) => " {owner + 1}v"
  }
}

fn picture(grid: Grid) -> Text {
  var text = "   "
  for column in 0..grid.side { text.add("  {column_name(column)}") }
  for row in 0..grid.side {
    var line = "{row + 1}".pad_start(3) + " "
    for column in 0..grid.side { line.add(cell(grid.tiles.get(Square { column, row }))) }
    text.add("\n{line.trim_end()}")
  }

  text + "\n"
}

fn scores(game: Game) -> Text {
  var entries = List<Text>()
  for at, player in game.players {
    note = if player.status is :out { " (out)" } else { "" }
    entries.push("[{at + 1}] {player.name} {game.ledger.score(at)}{note}")
  }

  "Score: {entries.join("   ")}\n"
}

fn board(game: Game) -> Text { "\n{picture(game.grid)}\n{scores(game)}" }

pub fn move(name: Str, made: Move) -> Text {
  match made {
    :letter(square, letter) => "{name} puts {capitals([letter])} on {square_name(square)}.\n"
    :owl(square, facing) => "{name} puts an owl on {square_name(square)}, facing {facing.name}.\n"
    :turn(square, facing) =>
      "{name} turns the owl on {square_name(square)} to face {facing.name}.\n"
    :pass => "{name} passes.\n"
  }
}

fn payment(game: Game, find: Find) -> Text {
  "The owl on {square_name(find.owl)} reads {capitals(find.word)}"
    + " ({square_name(find.first)}-{square_name(find.last)}):"
    + " {find.points().with_noun("point", "points")} to {game.players[find.owner].name}.\n"
}

pub fn payments(game: Game, finds: [Find]) -> Text {
  proved require every find in finds { find.owner < game.players.size }
  claim never panics

  finds.map(find => payment(game, find)).join("")
}

pub fn all_payments(game: Game) -> Text {
  if game.ledger.paid.is_empty() { return "No word has been paid for yet.\n" }
  payments(game, game.ledger.paid)
}

// Spells out what each owl sees, which is hard to do by eye for one that faces right or down.
pub fn readings(game: Game) -> Text {
  var text = ""
  for square, tile in game.grid.tiles {
    :owl(owner, facing) = tile else continue
    letters = game.grid.reading(square, facing)
    seen: Text = if letters.is_empty() { "nothing" } else { capitals(letters) }
    name = game.players[owner].name
    text.add("{name}'s owl on {square_name(square)} faces {facing.name} and sees {seen}.\n")
  }

  if text.is_empty() { "There are no owls yet.\n" } else { text }
}

fn prompt(game: Game) -> Text {
  player = game.players[game.turn]
  warning = if player.idle_turns == max_idle_turns - 1 {
    "Last round, unless a tile is placed or a word is paid.\n"
  } else {
    ""
  }

  "{warning}{player.name} to move.\n"
}

// Says whose move it is, or how the game ended.
fn status(game: Game) -> Text {
  reason = match game.ending() else return prompt(game) {
    :one_player_left => "only one player is left"
    :grid_full => "the grid is full"
    :everyone_passed => "everyone passed"
    :everyone_idle => "three rounds without a tile or a word"
  }

  names = game.leaders().map(at => game.players[at].name)
  verb = if names.size == 1 { "wins" } else { "share the win" }
  "Game over: {reason}. {names.join(" and ")} {verb}.\n"
}

pub fn position(game: Game) -> Text { board(game) + status(game) }
