// The state that all connections share: who is here, and who has a seat. A change runs on a draft,
// so one that's refused or panics leaves no trace.
import shared_state { SharedState, Tx, Visitor }
import ./command { Name }
import ./game { max_players }
import ./outboxes { Client, Outboxes }

pub shared port Shared = SharedState<Room>

data Seat { name: Name, client: Client }

// The seats are in the order of play.
pub type Room { pub outboxes: Outboxes = Outboxes.new(), seats: List<Seat> = [] }

pub table Refusal | advice: Str {
  already_seated  | "you already have a seat."
  name_taken      | "that name is taken."
  no_free_seat    | "all the seats are taken."
  not_seated      | "you don't have a seat. Type join and a name to take one."
  no_game         | "no game has been started."
}

fn Room.visit_tables(edit self, edit visitor: Visitor) { @outboxes.visit(edit visitor) }

pub fn new() -> SharedState<Room> { shared_state.new(Room {}, Room.visit_tables) }

fn Room.seat_of(self, client: Client) -> Size? { @seats.find_where(seat => seat.client == client) }

fn Room.seating(self) -> Text {
  if @seats.is_empty() {
    return "Nobody has a seat. Type join and a name to take one.\n"
  }

  "Seated: {@seats.map(seat => seat.name).join(", ")}.\n"
}

pub fn Room.connect(edit self, edit tx: Tx) -> Client {
  client = @outboxes.open()
  @outboxes.tell(edit tx, client, "Which Way the Owl Faces. Type help for the rules.\n{@seating()}")
  client
}

pub fn Room.disconnect(edit self, edit tx: Tx, client: Client) {
  @outboxes.close(client)
  if @seat_of(client) is some(at) { @vacate(edit tx, at) }
}

pub fn Room.join(edit self, edit tx: Tx, client: Client, name: Name) {
  if @seat_of(client) is not none { fail Refusal.already_seated }
  if @seats.any(seat => seat.name == name) { fail Refusal.name_taken }
  if @seats.size == max_players { fail Refusal.no_free_seat }
  @seats.push(Seat { name, client })
  @outboxes.tell_everyone(edit tx, "{name} sits down. {@seating()}")
}

pub fn Room.leave(edit self, edit tx: Tx, client: Client) {
  @vacate(edit tx, @seat_of(client) else fail Refusal.not_seated)
}

fn Room.vacate(edit self, edit tx: Tx, at: Size) {
  seat = @seats.remove(at)
  @outboxes.tell_everyone(edit tx, "{seat.name} leaves. {@seating()}")
}
