// One table: who is at it, who has a seat, the game and its clock. The terms that its claims use
// are in specs/table.stet.
part specs/table

import shared_state { Tx }
import ./command { PlayerName, Remark }
import ./game { Game, Move, is_retired, is_skipped, max_players, min_players }
import ./grid { Side }
import ./outboxes { Client, Outboxes }
import ./seat_key { Guess, SeatKey }
import ./view
import ./words { WordList }

data Seat {
  name: PlayerName,
  // The connection that plays from here, unless it has dropped or the player is out.
  client: Client?,
  // Lets the player take the seat from another connection, until they're out.
  key: SeatKey?,
  missed_last_turn: Bool = false,
}

pub type Table {
  pub readonly side: Side,
  pub readonly turn_time: Duration,
  // The connections that are at this table, with a seat or without.
  pub readonly present: Set<Client> = Set(),
  seats: List<Seat> = [],
  // A game stays here after it ends, for people to look at. It's frozen because every change to
  // the table would copy it otherwise.
  game: Frozen<Game>? = none,
  // When the turn runs out.
  deadline: MonotonicTime? = none,
}
  claim are_separate(@seats)

  // No player's name makes the news read wrongly, as "nobody wins" would.
  claim every seat in @seats { seat.name != "nobody" and seat.name != "everyone" }

  // Nobody plays from another table, and a command at this one brings or removes nobody.
  claim are_among(@seats, @present)
  claim every method except [admit, see_off] { identical(@present, old @present) }

  // There's a deadline just while a game is on, and then the seats are its players'.
  claim if @game is some(game) and game.ending() is none {
    @deadline is not none and seats_match(@seats, game)
  } else {
    @deadline is none and @seats.size < max_players and are_waiting(@seats)
  }

  // All of a table's games are on one size of grid.
  claim every method { @side == old @side }

  // Only a move changes the tiles or the payments, and a game is kept until the next one starts.
  claim every method except [play, publish] { keeps_board(old @game, @game, @side) }

  // Connecting, dropping, joining and rejoining don't touch a game that's on, or whose turn it is.
  claim every method except [play, enforce_deadline, leave, vacate, retire, publish] {
    if old @game is some(was) and was.ending() is none { identical(@game, old @game) }
  }

  // A game that's on is never replaced or wound back, so it can't go on for good.
  claim every method except [publish] { @goes_on_from(old self) }

  // A new turn gets the whole of its time.
  claim every method {
    if turn_of(@game) is some(turn) and turn_of(old @game) != turn {
      any Clock.monotonic() returned now { @deadline == now + @turn_time }
    }
  }

  // Nothing buys time for the player whose turn it is, and only a move makes up for a missed turn.
  claim every method { @turn_time == old @turn_time }
  claim every method {
    if turn_of(@game) is some(turn) and turn_of(old @game) == turn { @deadline == old @deadline }
  }

  claim every method except [play, reseat, publish] {
    every at, was in old @seats {
      if was.missed_last_turn {
        @seats.is_empty() or (at < @seats.size and @seats[at].missed_last_turn)
      }
    }
  }

  // Only a rejoin gives a seat to another connection, and a seat never gets another key.
  claim every method except [rejoin, begin, reseat, publish] { keeps_holders(old @seats, @seats) }

pub table Refusal | advice: Str {
  already_seated  | "you already have a seat."
  name_taken      | "that name is taken."
  not_seated      | "you don't have a seat."
  too_few_players | "a game needs at least two players."
  game_is_on      | "a game is on. You can watch it, join the next one, or open a table."
  no_game         | "no game is being played."
}

pub fn Table.new(side: Side, turn_time: Duration) -> Table { Table { side, turn_time } }

pub fn Table.admit(edit self, client: Client) {
  claim @plays_as(old self)

  @present.add(client)
}

pub fn Table.see_off(edit self, client: Client) {
  proved require not @seats_client(client)
  claim @plays_as(old self)

  @present.swap_remove(client)
}

pub fn Table.join(
  edit self,
  edit outboxes: Outboxes,
  edit tx: Tx,
  client: Client,
  name: PlayerName,
) {
  proved require @present.has(client)
  claim outboxes.differ_only_among(old outboxes, @present)
  claim @keeps_players(old self, old outboxes, outboxes)
  claim succeeds
    == (not (old self).is_playing()
      and every seat in old @seats { seat.client != client and seat.name != name })
  claim @spares_others(old self, client)
  claim if succeeds {
    @seats.size == (old @seats).size + 1
      and @seats.starts_with(old @seats)
      and @seats.last() is some(seat)
      and seat.name == name
      and seat.client == client
  }

  // The seat gets a new key, which is sent to this client alone.
  claim before seat_key.issue(_, _, told) { told == client }
  claim if succeeds {
    @seats.last() is some(seat) and any seat_key.issue returned key { seat.key == key }
  }

  if @seat_of(client) is not none { fail Refusal.already_seated }
  if @is_playing() { fail Refusal.game_is_on }
  if @seats.any(seat => seat.name == name) { fail Refusal.name_taken }
  key = seat_key.issue(edit outboxes, edit tx, client)
  seats = @seats + [Seat { name, client, key }]
  if seats.size < max_players {
    @reseat(edit outboxes, edit tx, seats, "{name} sits down. {seating(seats)}")
  } else {
    // Otherwise eight idle clients could keep everyone else from ever playing.
    @begin(edit outboxes, edit tx, seats, "{name} takes the last seat, and the game starts.")
  }
}

// The seat's old connection may still seem to be open, so this takes over from it. A wrong key ends
// the connection.
pub fn Table.rejoin(edit self, edit outboxes: Outboxes, edit tx: Tx, client: Client, guess: Guess) {
  proved require @present.has(client)
  claim outboxes.differ_only_among(old outboxes, @present)
  claim @keeps_players(self, old outboxes, outboxes)
  claim fails == any seat in old @seats { seat.client == client }

  // A seat changes hands only for its own key, and then only its connection changes.
  claim @seats.size == (old @seats).size and every at, was in old @seats {
    @seats[at] == was or (was.opens_to(guess) and @seats[at] == Seat { ..was, client })
  }

  // The right key always works, and a wrong one ends the connection.
  claim if succeeds {
    if any seat in old @seats { seat.opens_to(guess) } {
      any seat in @seats { seat.client == client }
    } else {
      outboxes.is_dismissed(client)
    }
  }

  // So does losing the seat.
  claim every at, was in old @seats {
    if was.client is some(previous) and @seats[at] != was { outboxes.is_dismissed(previous) }
  }

  if @seat_of(client) is not none { fail Refusal.already_seated }
  at = @seat_for(guess)
    else return outboxes.dismiss(edit tx, client, "That key doesn't fit any seat. Goodbye.\n")

  var seats = copy @seats
  if replace(edit seats[at].client, client) is some(previous) {
    outboxes.dismiss(edit tx, previous, "You've rejoined from somewhere else. Goodbye.\n")
  }

  @reseat(edit outboxes, edit tx, seats, "{@seats[at].name} is back.\n")
}

pub fn Table.start(edit self, edit outboxes: Outboxes, edit tx: Tx, client: Client) {
  claim outboxes.differ_only_among(old outboxes, @present)
  claim @keeps_players(old self, old outboxes, outboxes)
  claim succeeds
    == (not (old self).is_playing()
      and (old @seats).size >= min_players
      and any seat in old @seats { seat.client == client })
  claim if succeeds { @is_playing() and @seats == old @seats }

  if @is_playing() { fail Refusal.game_is_on }
  at = @seat_of(client) else fail Refusal.not_seated
  if @seats.size < min_players { fail Refusal.too_few_players }
  @begin(edit outboxes, edit tx, @seats, "{@seats[at].name} starts the game.")
}

pub fn Table.play(
  edit self,
  edit outboxes: Outboxes,
  edit tx: Tx,
  list: WordList,
  client: Client,
  move: Move,
) {
  claim outboxes.differ_only_among(old outboxes, @present)
  claim @keeps_players(old self, old outboxes, outboxes)

  // Only the connection that holds the seat whose turn it is can move.
  claim if succeeds {
    (old self).game_in_play() is some(before) and (old @seats)[before.turn].client == client
  }

  // Their move is accepted if the game accepts it, and the table keeps and shows what comes of it.
  claim if (old self).game_in_play() is some(before)
      and (old @seats)[before.turn].client == client {
    if after_move(before, list, move) returns after {
      succeeds and @game is some(game) and identical(game, after)
    } else {
      fails
    }
  }

  claim if succeeds { @game is some(game) and is_shown(game) }
  claim if succeeds {
    every seat in @seats { seat.client != client or not seat.missed_last_turn }
  }

  claim if fails {
    identical(self, old self) and identical(outboxes, old outboxes)
  }

  claim @spares_others(old self, client)

  current = @game_in_play() else fail Refusal.no_game
  at = @seat_of(client) else fail Refusal.not_seated
  var game = copy current  // This is too slow to do for each of a stranger's refused moves.
  paid_before = game.ledger.paid.size
  game.play(list, at, move)
  @seats[at].missed_last_turn = false
  payments = view.payments(game, game.ledger.paid[paid_before..])
  @publish(edit outboxes, edit tx, game, @seats, view.move(@seats[at].name, move) + payments)
}

pub fn Table.leave(edit self, edit outboxes: Outboxes, edit tx: Tx, client: Client) {
  claim outboxes.differ_only_among(old outboxes, @present)
  claim @keeps_players(old self, old outboxes, outboxes)
  claim succeeds == any seat in old @seats { seat.client == client }
  claim @spares_others(old self, client)
  claim every seat in @seats { seat.client != client }
  claim every at, seat in old @seats {
    if seat.client == client and (old self).game_in_play() is some(before) {
      @game is some(game) and is_retired(before, game, at) and is_shown(game)
    }
  }

  @vacate(edit outboxes, edit tx, @seat_of(client) else fail Refusal.not_seated)
}

pub fn Table.say(self, edit outboxes: Outboxes, edit tx: Tx, client: Client, remark: Remark) {
  claim outboxes.differ_only_among(old outboxes, @present)
  claim outboxes.endangers_nobody(old outboxes)

  // It goes to the whole table, under the name of the seat that this connection holds.
  claim Outboxes.pass_on_remark.calls.size == 1
  claim before Outboxes.pass_on_remark(_, _, clients, line) {
    identical(clients, @present)
      and (@seats_client(client) or line == "A watcher says: {remark}\n")
      and every seat in @seats {
        seat.client != client or line == "{seat.name} says: {remark}\n"
      }
  }

  // Nothing in it can start another line, or move a terminal's cursor.
  claim before Outboxes.pass_on_remark(_, _, _, line) {
    every at, byte in line.bytes {
      if at == line.size - 1 { byte == '\n' } else { ' ' <= byte <= '~' }
    }
  }

  speaker: Str = if @seat_of(client) is some(at) { @seats[at].name } else { "A watcher" }
  outboxes.pass_on_remark(edit tx, @present, "{speaker} says: {remark}\n")
}

// During a game, the seat is kept for its player, whose clock goes on running.
pub fn Table.disconnect(edit self, edit outboxes: Outboxes, edit tx: Tx, client: Client) {
  claim outboxes.differ_only_among(old outboxes, @present)
  claim @keeps_players(self, old outboxes, outboxes)
  claim @spares_others(old self, client)
  claim every seat in @seats { seat.client != client }
  claim if (old self).is_playing() {
    every at, was in old @seats { @seats[at].key == was.key }
  }

  at = @seat_of(client) else return
  if not @is_playing() { return @vacate(edit outboxes, edit tx, at) }
  var seats = copy @seats
  seats[at].client = none
  @reseat(edit outboxes, edit tx, seats, "{@seats[at].name} has lost the connection.\n")
}

// A turn that has run out counts as a pass. A player who misses two in a row is out.
pub fn Table.enforce_deadline(edit self, edit outboxes: Outboxes, edit tx: Tx, now: MonotonicTime) {
  claim outboxes.differ_only_among(old outboxes, @present)
  claim @keeps_players(old self, old outboxes, outboxes)

  // A panic here would come back every second, and the game would stand still.
  claim never panics except [Outboxes.post, shared_state.Table.at, shared_state.Table.put]

  spec is_late = old @deadline is some(deadline) and now >= deadline
  claim is_late or (identical(self, old self) and identical(outboxes, old outboxes))
  claim if is_late {
    old @game is some(before)
      and @game is some(game)
      and is_shown(game)
      and if (old @seats)[before.turn].missed_last_turn {
        is_retired(before, game, before.turn)
      } else {
        is_skipped(before, game) and (not @is_playing() or @seats[before.turn].missed_last_turn)
      }
  }

  // However many players go quiet, the clock alone brings the game to an end.
  claim if is_late { @seats.sum(Seat.chances) < (old @seats).sum(Seat.chances) }

  // Nobody loses a turn or a seat because somebody else was slow.
  claim if @is_playing() and old @game is some(before) {
    every at, was in old @seats { at == before.turn or @seats[at] == was }
  }

  if now < (@deadline else return) { return }
  var game = copy (@game_in_play() else panic("only a game in play has a deadline"))
  at = game.turn
  if @seats[at].missed_last_turn {
    return @retire(
      edit outboxes,
      edit tx,
      at,
      "{@seats[at].name} runs out of time again, and is out.\n",
    )
  }

  game.skip_turn()
  @seats[at].missed_last_turn = true
  @publish(
    edit outboxes,
    edit tx,
    game,
    @seats,
    "{@seats[at].name} runs out of time, and passes.\n",
  )
}

fn Table.begin(edit self, edit outboxes: Outboxes, edit tx: Tx, take seats: List<Seat>, news: Str) {
  proved require not @is_playing()
  proved require min_players <= seats.size <= max_players
    and are_separate(seats)
    and are_among(seats, @present)
    and are_waiting(seats)
  claim outboxes.differ_only_among(old outboxes, @present)
  claim @is_playing() and @seats == seats

  game = Game.new(@side, seats.map(seat => Text(seat.name)))
  @publish(edit outboxes, edit tx, game, seats, "{news} Each turn may take {@turn_time}.\n")
}

fn Table.vacate(edit self, edit outboxes: Outboxes, edit tx: Tx, at: Size) {
  proved require at < @seats.size
  claim outboxes.differ_only_among(old outboxes, @present)
  claim if not (old self).is_playing() { @seats == (old @seats).without(at) }
  claim if @is_playing() {
    @seats.size == (old @seats).size
      and every other, was in old @seats { other == at or @seats[other] == was }
  }

  if @is_playing() {
    @retire(edit outboxes, edit tx, at, "{@seats[at].name} leaves the game.\n")
  } else {
    var seats = copy @seats
    seat = seats.remove(at)
    @reseat(edit outboxes, edit tx, seats, "{seat.name} leaves. {seating(seats)}")
  }
}

fn Table.retire(edit self, edit outboxes: Outboxes, edit tx: Tx, at: Size, news: Str) {
  proved require @is_playing() and at < @seats.size
  claim outboxes.differ_only_among(old outboxes, @present)

  var game = copy (@game_in_play() else panic("a game is on")), seats = copy @seats
  game.retire(at)
  seats[at].client = none
  seats[at].key = none
  @publish(edit outboxes, edit tx, game, seats, news)
}

// Makes these the table's seats, and tells everyone here. The game and its clock stay as they are.
fn Table.reseat(
  edit self,
  edit outboxes: Outboxes,
  edit tx: Tx,
  take seats: List<Seat>,
  news: Str,
) {
  proved require are_separate(seats) and are_among(seats, @present)
  proved require if @game_in_play() is some(game) {
    seats_match(seats, game)
  } else {
    seats.size < max_players and are_waiting(seats)
  }

  claim outboxes.differ_only_among(old outboxes, @present)
  claim @keeps_players(old self, old outboxes, outboxes)
  claim @seats == seats

  @announce(edit outboxes, edit tx, seats, news)
  @seats = seats
}

// Makes this the table's game, and shows it to everyone here. The seats change along with it, so
// that the two always match. When a game ends, its seats are freed.
fn Table.publish(
  edit self,
  edit outboxes: Outboxes,
  edit tx: Tx,
  take game: Game,
  take seats: List<Seat>,
  news: Str,
) {
  proved require are_separate(seats) and are_among(seats, @present) and seats_match(seats, game)
  claim outboxes.differ_only_among(old outboxes, @present)
  claim @keeps_players(old self, old outboxes, outboxes)
  claim @game is some(kept) and identical(kept, game)
  claim if game.ending() is none { @seats == seats } else { @seats.is_empty() }
  claim is_shown(game)

  is_new_turn = @game_in_play()?.turn != game.turn
  @announce(edit outboxes, edit tx, seats, "{news}{view.position(game)}")
  if game.ending() is not none {
    @announce(edit outboxes, edit tx, seats, "Type join and a name to play again.\n")
    @seats.clear()
    @deadline = none
  } else {
    @seats = seats
    if is_new_turn { @deadline = Clock.monotonic() + @turn_time }
  }

  @game = Frozen.of(game)
}

// Tells everyone here of a change that `reseat` or `publish` is about to make. Whoever has a seat
// on either side of it is a player, and so is never cut off for being behind.
fn Table.announce(self, edit outboxes: Outboxes, edit tx: Tx, new_seats: [Seat], text: Str) {
  claim any Outboxes.tell_all(_, _, clients, _, told) returned _ {
    identical(clients, @present) and told == text
  }

  players = @seats.filter_map(seat => seat.client) + new_seats.filter_map(seat => seat.client)
  outboxes.tell_all(edit tx, @present, players, text)
}

pub fn Table.seat_of(self, client: Client) -> Size? {
  @seats.find_where(seat => seat.client == client)
}

pub fn Table.seat_for(self, guess: Guess) -> Size? {
  claim (result is not none) == @opens_to(guess)
  claim if result is some(at) { at < @seats.size and @seats[at].opens_to(guess) }

  @seats.find_where(seat => seat.key is some(key) and key.fits(guess))
}

pub fn Table.latest_game(self) -> read Game {
  claim if @game is some(game) { succeeds and identical(result, game) } else { fails }

  @game else fail Refusal.no_game
}

fn Table.game_in_play(self) -> read Game? {
  claim (result is none) == (turn_of(@game) is none)
  claim if result is some(game) { @game is some(kept) and identical(game, kept) }

  if @game is some(game) and game.ending() is none { game } else { none }
}

pub fn Table.is_playing(self) -> Bool {
  claim result == (turn_of(@game) is not none)

  @game_in_play() is not none
}

pub fn Table.is_deserted(self) -> Bool {
  claim result == (@present.is_empty() and turn_of(@game) is none)
  claim if result { @is_free() }

  @present.is_empty() and not @is_playing()
}

// Returns what a newcomer sees.
pub fn Table.scene(self) -> Text {
  if @game_in_play() is some(game) { view.position(game) } else { seating(@seats) }
}

fn seating(seats: [Seat]) -> Text {
  match seats {
    [] => "Nobody has a seat. Type join and a name to take one.\n"
    [seat] => "Seated: {seat.name}. Waiting for another player.\n"
    else => "Seated: {seats.map(seat => seat.name).join(", ")}. Any of them can type start.\n"
  }
}

// Says who is here to play, for the list of tables. A player has a key until they're out.
pub fn Table.summary(self) -> Text {
  if @seats.is_empty() { return "free" }
  verb = if @is_playing() { "playing" } else { "seated" }
  names = @seats.filter_map(seat => if seat.key is none { none } else { seat.name[..] })
  "{verb} {names.join(", ")}"
}
