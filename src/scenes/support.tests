// What the scenes in this folder share. A scene runs the real main on a simulated network and
// clock, so a wait takes no time and a race can be repeated.
import net
import tasks
import server/scenarios { wait, write_bytes }
import ../helpers { key_in }
import ../main

pub const listed = "CAT is in the word list.\n"
pub const no_seats = "Nobody has a seat. Type join and a name to take one.\n"
pub const longest_remark = "say {"x".repeat(200)}\n"

// A scene gives all its clients one key for their address, whichever machine they're on. This makes
// the key from the address, as a real network does.
type KeysByAddress {}

KeysByAddress is Net {
  forward listen,
    listen_as,
    accept,
    connect,
    connect_public,
    read,
    write,
    write_pieces,
    write_counted,
    read_some,
    peek,
    write_some,
    wait_for_any,
    wait_for_close,
    bytes_written,
    unacked_bytes,
    cancel_on_close,
    shutdown,
    cancel_holder,
    close,
    reset_on_close,
    is_open,
    keep_open,
    attach_to_task

  fn peer_key(self, socket: net.Conn) -> net.PeerKey? {
    endpoint = try Sockets.peer_address(socket)?.endpoint()
    net.PeerKey.of(endpoint.address, 0, false)
  }
}

// Runs a scene on a fresh server, whose grid is 4 by 4.
pub fn with_server(flags: [Str] = [], words: Str = "at\ncat\nstop\npots\nnoon\n", scenario: fn()) {
  scenarios.run(
    () => with Net = KeysByAddress {} { main.main() },
    settings: ["--listen", "0.0.0.0:8090", "--words", "words.txt", "--size", "4"] + flags,
    files: [("words.txt", words)],
    scenario,
  )
}

// A client's end of its connection. Most scenes just give a name, which connects from the server's
// own address when it's first used. A socket from `connect_from` has an address of its own.
pub trait Connection { exchange(self, text: Str) -> Text }

pub Str is Connection {
  fn exchange(self, text: Str) -> Text { write_bytes(self, text, 1s).bytes().utf8_lossy() }
}

pub Text is Connection {
  fn exchange(self, text: Str) -> Text { send(self[..], text) }
}

pub net.Conn is Connection {
  fn exchange(self, text: Str) -> Text {
    _ = Net.write(self, text)
    var reply = ""
    loop {
      wait(1s)
      more = arrived_on(self)
      if more.is_empty() { return reply }
      reply.add(more)
    }
  }
}

// Sends text, and returns all that the client hasn't read yet, up to the next pause.
pub fn send(connection: any Connection, text: Str) -> Text { connection.exchange(text) }

pub fn receive(connection: any Connection) -> Text { send(connection, "") }

// Throws away what these clients have been sent so far, and connects any that are new.
pub fn catch_up<C: Connection>(connections: [C]) {
  for connection in connections { _ = receive(connection) }
}

// Returns what has arrived on each of these so far. It lets no time pass, so it suits a crowd.
pub fn receive_all(sockets: [net.Conn]) -> List<Text> { sockets.map(socket => arrived_on(socket)) }

fn arrived_on(socket: net.Conn) -> Text {
  var bytes = List<u8>()
  _ = Net.read_some(socket, edit bytes, 64 << 10)
  bytes.utf8_lossy()
}

// Makes connections from another machine, one after another, and each sends this text.
pub fn connect_from(machine: Str, count: Int, text: Str) -> List<net.Conn> {
  var sockets = List<net.Conn>()
  for _ in 0..count {
    socket = scenarios.host(machine).run_function(() => net.connect("server", 8090))
    _ = Net.write(socket, text)
    sockets.push(socket)
    _ = tasks.sleep(1ms)
  }

  wait(1s)
  sockets
}

// Seats these players, each on a connection of the same name, and starts a game.
pub fn start_game(names: [Str]) {
  for name in names { _ = send(name, "join {name}\n") }
  expect send(names[0], "start\n").ends_with("{names[0]} to move.\n")
  catch_up(names)
}

// Takes a seat, and returns the line that gets it back.
pub fn join_for_key(name: Str) -> Text {
  key = key_in(send(name, "join {name}\n")) else panic("no key was sent")
  "rejoin {key}\n"
}

// Ann and Bob start a game, and it's her turn. Returns the line that gets her seat back.
pub fn start_game_for_key() -> Text {
  rejoin = join_for_key("ann")
  _ = send("bob", "join bob\nstart\n")
  rejoin
}
