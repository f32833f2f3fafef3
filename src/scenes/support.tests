// What the scenes in this folder share. A scene runs the real main on a simulated network and
// clock, so a wait takes no time and a race can be repeated.
import net
import tasks
import server/scenarios { wait, write_bytes }
import ../main

pub const listed = "CAT is in the word list.\n"
pub const no_seats = "Nobody has a seat. Type join and a name to take one.\n"
pub const longest_remark = "say {"x".repeat(200)}\n"

// A scene gives all its clients one key for their address, whichever machine they're on. This makes
// the key from the address, as a real network does.
type KeysByAddress {}

KeysByAddress is Net {
  forward listen,
    listen_as,
    accept,
    connect,
    connect_public,
    read,
    write,
    write_pieces,
    write_counted,
    read_some,
    peek,
    write_some,
    wait_for_any,
    wait_for_close,
    bytes_written,
    unacked_bytes,
    cancel_on_close,
    shutdown,
    cancel_holder,
    close,
    reset_on_close,
    is_open,
    keep_open,
    attach_to_task

  fn peer_key(self, socket: net.Conn) -> net.PeerKey? {
    endpoint = try Sockets.peer_address(socket)?.endpoint()
    net.PeerKey.of(endpoint.address, 0, false)
  }
}

pub fn with_server(flags: [Str] = [], scenario: fn()) {
  scenarios.run(
    () => with Net = KeysByAddress {} { main.main() },
    settings: ["--listen", "0.0.0.0:8090", "--words", "words.txt", "--size", "4"] + flags,
    files: [("words.txt", "at\ncat\nstop\npots\nnoon\n")],
    scenario,
  )
}

// Sends text on the named connection, which stays open, and returns what arrives within a second.
pub fn send(connection: Str, text: Str) -> Text {
  write_bytes(connection, text, 1s).bytes().utf8_lossy()
}

pub fn receive(connection: Str) -> Text { send(connection, "") }

// Connects these clients, or throws away what they've been sent so far.
pub fn catch_up(connections: [Str]) {
  for connection in connections { _ = receive(connection) }
}

// The named connections all come from the server's own address. These come from another machine's,
// one after another, and each sends this text.
pub fn connect_from(machine: Str, count: Int, text: Str) -> List<net.Conn> {
  var sockets = List<net.Conn>()
  for _ in 0..count {
    socket = scenarios.host(machine).run_function(() => net.connect("server", 8090))
    _ = Net.write(socket, text)
    sockets.push(socket)
    _ = tasks.sleep(1ms)
  }

  wait(1s)
  sockets
}

// Returns what each of these connections has been sent since it was last asked.
pub fn received_by(sockets: [net.Conn]) -> List<Text> { sockets.map(socket => received_on(socket)) }

pub fn received_on(socket: net.Conn) -> Text {
  var bytes = List<u8>()
  _ = Net.read_some(socket, edit bytes, 64 << 10)
  bytes.utf8_lossy()
}

// Returns the answer to a line, on a connection that `connect_from` made.
pub fn ask(socket: net.Conn, line: Str) -> Text {
  _ = received_on(socket)
  _ = Net.write(socket, line)
  wait(1s)
  received_on(socket)
}

// Reads until nothing more comes.
pub fn backlog_of(socket: net.Conn) -> Text {
  var text = ""
  loop {
    wait(1s)
    more = received_on(socket)
    if more.is_empty() { return text }
    text.add(more)
  }
}

// Seats these players, each on a connection of the same name, and starts a game.
pub fn start_game(names: [Str]) {
  for name in names { _ = send(name, "join {name}\n") }
  expect send(names[0], "start\n").ends_with("{names[0]} to move.\n")
  catch_up(names)
}

// Takes a seat, and returns the line that gets it back.
pub fn join_for_key(name: Str) -> Text {
  (_, rest) = send(name, "join {name}\n").cut_text("come back and type: ")
  "{(rest else panic("no key was sent")).lines()[0]}\n"
}
