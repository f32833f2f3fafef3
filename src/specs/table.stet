// The terms that the claims about a table use. Keep them apart from the code that they check, even
// where they look like copies of it.
part of table

spec fn Seat.opens_to(self, guess: Guess) -> Bool { @key is some(key) and key.fits(guess) }

// How many more times in a row this player's turn can run out.
spec fn Seat.chances(self) -> Int {
  if @key is none { 0 } else if @missed_last_turn { 1 } else { 2 }
}

// Returns none unless a game is on.
spec fn turn_of(latest: Frozen<Game>?) -> Size? {
  if latest is some(game) and game.ending() is none { game.turn } else { none }
}

// Says that no name and no connection has two seats.
spec fn are_separate(seats: [Seat]) -> Bool {
  every at, seat in seats {
    every other in 0..at {
      seats[other].name != seat.name and (seat.client is none or seats[other].client != seat.client)
    }
  }
}

spec fn are_among(seats: [Seat], present: Set<Client>) -> Bool {
  every seat in seats {
    if seat.client is some(client) { present.has(client) }
  }
}

// Says that there's a seat for each player, in the same order. One who is still in can always come
// back to it, and one who is out never can.
spec fn seats_match(seats: [Seat], game: Game) -> Bool {
  seats.size == game.players.size and every at, player in game.players {
    seat = seats[at]
    seat.name == player.name
      and if player.status is :out {
        seat.key is none and seat.client is none
      } else {
        seat.key is not none
      }
  }
}

// Says that everyone in these seats is here, and has nothing left over from an earlier game.
spec fn are_waiting(seats: [Seat]) -> Bool {
  every seat in seats {
    seat.client is not none and seat.key is not none and not seat.missed_last_turn
  }
}

// Says that a game that was on has the same tiles and payments, and that one that wasn't is either
// untouched or replaced by a new one.
spec fn keeps_board(before: Frozen<Game>?, after: Frozen<Game>?, side: Side) -> Bool {
  if before is some(was) and was.ending() is none {
    after is some(game) and identical(game.grid, was.grid) and identical(game.ledger, was.ledger)
  } else {
    identical(after, before) or (after is some(game) and is_fresh(game, side))
  }
}

spec fn is_fresh(game: Game, side: Side) -> Bool {
  game.grid.side == side
    and game.grid.tiles.is_empty()
    and game.ledger.paid.is_empty()
    and game.turn == 0
    and every player in game.players { player.status is :playing and player.idle_turns == 0 }
}

// Seats move up when somebody leaves before a game, so this goes by their names.
spec fn keeps_holders(before: [Seat], after: [Seat]) -> Bool {
  every seat in after {
    every was in before {
      if seat.name == was.name {
        (seat.client is none or seat.client == was.client)
          and (seat.key is none or seat.key == was.key)
      }
    }
  }
}

// Says that the other connections' seats are as they were, unless the game has just ended.
pub spec fn Table.spares_others(self, before: Table, client: Client) -> Bool {
  (before.is_playing() and not @is_playing())
    or every seat in before.seats { seat.client == client or @seats.has(seat) }
}

// Says that nobody who had a seat in `was`, or has one now, has been cut off.
spec fn Table.keeps_players(self, was: Table, before: Outboxes, after: Outboxes) -> Bool {
  every client: Client {
    if after.cuts_off(before, client) { not was.seats_client(client) and not @seats_client(client) }
  }
}

pub spec fn Table.goes_on_from(self, before: Table) -> Bool {
  if before.game is some(was) and was.ending() is none {
    @game is some(game) and (identical(game, was) or game.steps_left() < was.steps_left())
  }
}

// Says that the seats, the game and the clock are as they were, whoever has come or gone.
pub spec fn Table.plays_as(self, before: Table) -> Bool {
  identical(@seats, before.seats) and identical(@game, before.game) and @deadline == before.deadline
}

pub spec fn Table.is_free(self) -> Bool { @seats.is_empty() }

pub spec fn Table.is_new(self) -> Bool { @seats.is_empty() and @game is none }

pub spec fn Table.seats_client(self, client: Client) -> Bool {
  any seat in @seats { seat.client == client }
}

pub spec fn Table.seats_others(self, client: Client) -> Bool {
  any seat in @seats { seat.client != client }
}

pub spec fn Table.opens_to(self, guess: Guess) -> Bool {
  any seat in @seats { seat.opens_to(guess) }
}

// Only the claim on Table.play calls this.
fn after_move(game: Game, list: WordList, move: Move) -> Game {
  var after = copy game
  after.play(list, game.turn, move)
  after
}

// Says that a message to everyone at the table ended with this game's board, scores and status.
spec fn is_shown(game: Game) -> Bool {
  any Table.announce(text: text) returned _ { text.ends_with(view.position(game)) }
}
