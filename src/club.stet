// The state that all connections share: the tables, who is at which, and the outboxes. A change
// runs on a draft, so one that's refused or panics leaves no trace.
import shared_state { SharedState, Tx, Visitor }
import ./command { Name, PlayerName, Remark }
import ./game { Move }
import ./grid { Side }
import ./outboxes { Client, Delivery, Outboxes }
import ./seat_key { Guess }
import ./table { Table }
import ./words { WordList }

const main_name: Name = "main"
const max_tables = 100  // besides main
const max_tables_per_address = 40

pub shared port Shared = SharedState<Club>

pub type Club {
  pub readonly outboxes: Outboxes = Outboxes.new(),
  // A change copies only the tables that it edits, so one game doesn't pay for the others.
  tables: shared_state.Table<Name, Table>,
  // The address that opened each table but main, oldest first. It's frozen because every change to
  // the club would copy it otherwise.
  openers: Frozen<Map<Name, Text>> = Frozen.of(Map()),
  // The table that each connection is at.
  places: shared_state.Table<Client, Name> = shared_state.Table(),
}
  // Main is always open, and every other table counts against an address.
  claim not @openers.has(main_name)
  claim every name: Name {
    @tables.has(name) == (name == main_name or @openers.has(name))
  }

  // Neither limit on tables is ever passed.
  claim @openers.size <= 100
  claim every address: Text { @openers.count((_, opener) => opener == address) <= 40 }

  // A connection is at one table, which is open and knows that it's there.
  claim every client: Client {
    if @places.get(client) is some(name) { @tables.has(name) and Int(client) <= @outboxes.opened }
  }

  claim every name: Name {
    if @tables.get(name) is some(table) {
      every client: Client { table.present.has(client) == (@places.get(client) == name) }
    }
  }

  // A table never closes while a game is on there. The clock, which may end one, has its own claim.
  claim every method except [enforce_deadline] {
    every name: Name { not (old self).is_playing(name) or @tables.has(name) }
  }

  // A table is closed by the very change that leaves it with nobody and no game.
  claim every method {
    every name: Name { not @is_left_open(name) or (old self).is_left_open(name) }
  }

  // While a table is open it keeps its size and its opener, and its game is never wound back.
  claim every method {
    every name: Name {
      if (old @tables).get(name) is some(was) and @tables.get(name) is some(table) {
        table.side == was.side
          and table.turn_time == was.turn_time
          and table.goes_on_from(was)
          and @openers.get(name) == (old @openers).get(name)
      }
    }
  }

  // Nobody is cut off as they take a seat or while they have one, unless they quit.
  claim every method except [dismiss] {
    every client: Client {
      not @seats_client(client) or not @outboxes.cuts_off(old @outboxes, client)
    }
  }

  // Nor as they lose it, unless it's taken over with its key.
  claim every method except [dismiss, rejoin] {
    every client: Client {
      not (old self).seats_client(client) or not @outboxes.cuts_off(old @outboxes, client)
    }
  }

spec fn Club.is_playing(self, name: Name) -> Bool {
  @tables.get(name) is some(table) and table.is_playing()
}

spec fn Club.is_left_open(self, name: Name) -> Bool {
  name != main_name
    and @tables.get(name) is some(table)
    and table.present.is_empty()
    and not table.is_playing()
}

// Says that every table's seats are as they were, but for this client's, unless its game has just
// ended. One that has closed had nobody else's.
pub spec fn Club.spares_others(self, before: Club, client: Client) -> Bool {
  every name: Name {
    if before.tables.get(name) is some(was) {
      if @tables.get(name) is some(table) {
        table.spares_others(was, client)
      } else {
        not was.seats_others(client)
      }
    }
  }
}

// Says that no seat, game or clock has changed, though a table with no players may have closed.
pub spec fn Club.plays_as(self, before: Club) -> Bool {
  every name: Name {
    if before.tables.get(name) is some(was) {
      if @tables.get(name) is some(table) { table.plays_as(was) } else { was.is_free() }
    }
  }
}

// Says that every table that this client wasn't at is still open, with the same seats, game and
// clock, unless `key` fits a seat there.
pub spec fn Club.spares_tables(self, before: Club, client: Client, key: Guess?) -> Bool {
  every name: Name {
    if before.tables.get(name) is some(was) and not was.present.has(client) {
      (key is some(guess) and was.opens_to(guess))
        or (@tables.get(name) is some(table) and table.plays_as(was))
    }
  }
}

// Says that nothing was sent to anybody who isn't at this client's table.
pub spec fn Club.tells_only_table_of(self, before: Club, client: Client) -> Bool {
  @places.get(client) is some(name)
    and @tables.get(name) is some(table)
    and @outboxes.differ_only_among(before.outboxes, table.present)
}

// Says that everybody else is at the table that they were at.
pub spec fn Club.moves_only(self, before: Club, client: Client) -> Bool {
  every other: Client {
    other == client or @places.get(other) == before.places.get(other)
  }
}

pub spec fn Club.is_connected(self, client: Client) -> Bool { @places.has(client) }

spec fn Club.seats_client(self, client: Client) -> Bool {
  @places.get(client) is some(name)
    and @tables.get(name) is some(table)
    and table.seats_client(client)
}

spec fn Club.opens_to(self, guess: Guess) -> Bool {
  any name: Name { @tables.get(name) is some(table) and table.opens_to(guess) }
}

pub table Refusal | advice: Str {
  seated          | "leave your seat first."
  no_such_table   | "there's no such table."
  already_open    | "that table is already open."
  no_room         | "there's no room for another table."
}

fn Club.visit(edit self, edit visitor: Visitor) {
  @outboxes.visit(edit visitor)
  @tables.visit(edit visitor)
  @places.visit(edit visitor)
}

pub fn new(side: Side, turn_time: Duration) -> SharedState<Club> {
  var tables = shared_state.Table<Name, Table>()
  tables.put(main_name, Table.new(side, turn_time))
  shared_state.new(Club { tables }, Club.visit)
}

// Lists the open tables, oldest first.
pub fn Club.names(self) -> List<Name> {
  claim every name: Name { result.has(name) == @tables.has(name) }
  claim never panics  // The clock calls this where a panic would end the server.

  [main_name] + @openers.keys()
}

fn Club.table_named(self, name: Name) -> read Table {
  @tables.get(name) else panic("the table is open")
}

pub fn Club.table_of(self, client: Client) -> read Table { @table_named(@places.at(client)) }

pub fn Club.listing(self, client: Client) -> Text {
  var text = ""
  for name in @names() {
    table = @table_named(name)
    text.add("{name}, {table.side}x{table.side}: {table.summary()}.\n")
  }

  "{text}You're at {@places.at(client)}.\n"
}

pub fn Club.is_seated(self, client: Client) -> Bool {
  claim result == @seats_client(client)

  @table_of(client).seat_of(client) is not none
}

pub fn Club.connect(edit self, edit tx: Tx) -> Client {
  claim @places.get(result) == main_name and @moves_only(old self, result)
  claim @plays_as(old self) and @outboxes.differ_only_for(old @outboxes, result)

  client = @outboxes.open()
  @places.put(client, main_name)
  @tables.at_to_edit(main_name).admit(client)
  scene = @table_of(client).scene()
  @outboxes.tell(edit tx, client, "Which Way the Owl Faces. Type help for the rules.\n{scene}")
  client
}

pub fn Club.disconnect(edit self, edit tx: Tx, client: Client) {
  claim @spares_others(old self, client) and @spares_tables(old self, client, none)
  claim not @places.has(client) and @moves_only(old self, client)
  claim (old @places).get(client) is some(place)
    and (old @tables).get(place) is some(was)
    and @outboxes.differ_only_among(old @outboxes, was.present)

  name = copy @places.at(client)
  edit table = @tables.at_to_edit(name)
  table.disconnect(edit @outboxes, edit tx, client)
  table.see_off(client)
  @places.remove(client)
  @outboxes.close(client)
  @close_if_deserted(name)
}

pub fn Club.tell(edit self, edit tx: Tx, client: Client, take text: Text) {
  @outboxes.tell(edit tx, client, text)
}

pub fn Club.dismiss(edit self, edit tx: Tx, client: Client, text: Str) {
  @outboxes.dismiss(edit tx, client, text)
}

// Returns what `go` shows of the table that the client is at.
fn Club.surroundings(self, client: Client) -> Text {
  "You're at {@places.at(client)}.\n{@table_of(client).scene()}"
}

pub fn Club.collect(edit self, client: Client) -> Delivery {
  if not @outboxes.has_missed_news(client) { return @outboxes.collect(client) }
  @outboxes.collect(client, recap: "You missed some news.\n{@surroundings(client)}")
}

fn Club.has_room_for(self, address: Str) -> Bool {
  @openers.size < max_tables
    and @openers.count((_, opener) => opener == address) < max_tables_per_address
}

// Opens a table and takes the client there. With no `side`, it has the host's, as main does.
pub fn Club.open(edit self, edit tx: Tx, client: Client, address: Str, name: Name, side: Side?) {
  claim succeeds
    == (not (old self).seats_client(client)
      and not (old @tables).has(name)
      and (old @openers).size < 100
      and (old @openers).count((_, opener) => opener == address) < 40)
  claim if succeeds {
    @places.get(client) == name
      and @openers.get(name) == address
      and @tables.get(name) is some(table)
      and @tables.get(main_name) is some(main)
      and table.is_new()
      and table.side == (side else main.side)
      and table.turn_time == main.turn_time
  } else {
    identical(self, old self)
  }

  claim @plays_as(old self) and @spares_tables(old self, client, none)
  claim @moves_only(old self, client) and @outboxes.differ_only_for(old @outboxes, client)

  if @is_seated(client) { fail Refusal.seated }
  if @tables.has(name) { fail Refusal.already_open }
  if not @has_room_for(address) { fail Refusal.no_room }
  main = @table_named(main_name)
  @tables.put(name, Table.new(side else main.side, main.turn_time))
  @openers.edit_value(openers => openers[name] = address)
  @go(edit tx, client, name)
}

// Going to the table that the client is at just shows it again, so that's allowed from a seat.
pub fn Club.go(edit self, edit tx: Tx, client: Client, name: Name) {
  claim succeeds
    == (old @places.get(client) == name
      or (not (old self).seats_client(client) and (old @tables).has(name)))
  claim if succeeds { @places.get(client) == name } else { identical(self, old self) }
  claim @plays_as(old self) and @spares_tables(old self, client, none)
  claim @moves_only(old self, client) and @outboxes.differ_only_for(old @outboxes, client)
  claim every other: Client { not @outboxes.cuts_off(old @outboxes, other) }

  from = copy @places.at(client)
  if name != from {
    if @is_seated(client) { fail Refusal.seated }
    if not @tables.has(name) { fail Refusal.no_such_table }
    @tables.at_to_edit(from).see_off(client)
    @tables.at_to_edit(name).admit(client)
    @places.put(client, name)
    @close_if_deserted(from)
  }

  @outboxes.tell(edit tx, client, @surroundings(client))
}

pub fn Club.join(edit self, edit tx: Tx, client: Client, name: PlayerName) {
  @tables.at_to_edit(@places.at(client)).join(edit @outboxes, edit tx, client, name)
}

fn Club.table_name_for(self, guess: Guess) -> Name? {
  claim (result is not none) == @opens_to(guess)
  claim if result is some(name) { @tables.get(name) is some(table) and table.opens_to(guess) }

  for name in @names() {
    if @table_named(name).seat_for(guess) is not none { return name }
  }

  none
}

// Takes the client to the key's table first, if that's another one.
pub fn Club.rejoin(edit self, edit tx: Tx, client: Client, guess: Guess) {
  claim fails == (old self).seats_client(client)
  claim @spares_tables(old self, client, guess) and @moves_only(old self, client)
  claim @tells_only_table_of(old self, client)

  // The key to any table's seat always works, and any other ends the connection.
  claim if succeeds {
    if (old self).opens_to(guess) { @seats_client(client) } else { @outboxes.is_dismissed(client) }
  }

  if not @is_seated(client)
      and @table_name_for(guess) is some(name)
      and name != @places.at(client) {
    @go(edit tx, client, name)
    prove not @seats_client(client)
  }

  @tables.at_to_edit(@places.at(client)).rejoin(edit @outboxes, edit tx, client, guess)
}

pub fn Club.start(edit self, edit tx: Tx, client: Client) {
  @tables.at_to_edit(@places.at(client)).start(edit @outboxes, edit tx, client)
}

pub fn Club.play(edit self, edit tx: Tx, list: WordList, client: Client, move: Move) {
  @tables.at_to_edit(@places.at(client)).play(edit @outboxes, edit tx, list, client, move)
}

pub fn Club.leave(edit self, edit tx: Tx, client: Client) {
  @tables.at_to_edit(@places.at(client)).leave(edit @outboxes, edit tx, client)
}

pub fn Club.say(edit self, edit tx: Tx, client: Client, remark: Remark) {
  @tables.at(@places.at(client)).say(edit @outboxes, edit tx, client, remark)
}

// Does nothing if the table has closed since the clock listed it.
pub fn Club.enforce_deadline(edit self, edit tx: Tx, name: Name, now: MonotonicTime) {
  claim never panics except [
    Outboxes.post,
    shared_state.Table.at,
    shared_state.Table.put,
    shared_state.Table.remove,
  ]

  claim if (old @tables).has(name) { Table.enforce_deadline(now: now) called }

  // The clock closes a table only if it has just announced the end of the game there.
  claim if (old self).is_playing(name) and not @tables.has(name) {
    any Table.publish(game: game) returned _ { game.ending() is not none }
  }

  claim every other: Name {
    other == name or identical(@tables.get(other), (old @tables).get(other))
  }

  // Only those who are at the table hear of it.
  claim identical(@places, old @places)
  claim if (old @tables).get(name) is some(was) {
    @outboxes.differ_only_among(old @outboxes, was.present)
  } else {
    identical(self, old self)
  }

  edit table = @tables.get_to_edit(name) else return
  table.enforce_deadline(edit @outboxes, edit tx, now)
  @close_if_deserted(name)
}

fn Club.close_if_deserted(edit self, name: Name) {
  proved require @tables.has(name)
  claim every other: Name {
    if other == name
        and name != main_name
        and (old @tables).get(name) is some(was)
        and was.is_deserted() {
      not @tables.has(other)
    } else {
      identical(@tables.get(other), (old @tables).get(other))
    }
  }

  if name == main_name or not @table_named(name).is_deserted() { return }
  @tables.remove(name)
  @openers.edit_value(openers => openers.retain((other, _) => other != name))
}
