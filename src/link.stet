// Reads lines from a client's socket, and writes what's in their outbox to it.
import net
import shared_state
import tasks
import server/listener
import ./club { Shared }
import ./outboxes { Client }

pub const max_line_size = 4096
pub const read_timeout = 10m  // for the rest of a line that has been begun
pub const write_timeout = 1m  // for a client with no seat

pub type Reader { client: Client, has_typed: Bool = false }

pub fn Reader.new(client: Client) -> Reader { Reader { client } }

// Returns none if there may be news to send first. Once the client has typed anything, a full
// listener can't drop it.
pub fn Reader.next_line(edit self, edit connection: listener.Connection) -> List<u8>? {
  // With no time allowed, the read comes back as soon as the first line has been begun.
  connection.read_timeout = if @has_typed { read_timeout } else { 0s }
  line = connection.read_line_or(
    max_line_size,
    outboxes.wake_key(@client),
    () => shared_state.read(Shared, club => club.outboxes.has_output(@client)),
  ) catch :idle {
    if @has_typed { fail listener.EndReason.idle }
    none
  }

  if line is not none or connection.buffered_size() > 0 {
    @has_typed = true
    connection.evict_when_full = :never
  }

  line
}

// Sends what's in the client's outbox. Returns false if the connection has to end.
pub fn deliver(edit connection: listener.Connection, client: Client) -> Bool {
  delivery = shared_state.change(Shared, (club, _) => club.collect(client))
  if is_seated(client) and not delivery.is_last {
    send_to_player(edit connection, client, delivery.text)
  } else {
    connection.send(delivery.text)
  }

  connection.mark_idle()
  not delivery.is_last
}

pub fn is_seated(client: Client) -> Bool {
  shared_state.read(Shared, club => club.is_seated(client))
}

// A player may take any time to read, but only for as long as they have their seat.
fn send_to_player(edit connection: listener.Connection, client: Client, text: Str) {
  socket = connection.socket
  connection.write_timeout = forever
  tasks.cancel_when(
    () => {
      connection.send(text)
      connection.flush()
    },
    () => wait_for_stall_without_seat(socket, client),
  )
  connection.write_timeout = write_timeout
}

// Stands in for the listener's time limit, which a player's write began without. It returns once
// the client has lost their seat, and then has taken nothing for `write_timeout`.
fn wait_for_stall_without_seat(socket: net.ConnId, client: Client) {
  while is_seated(client) {
    if tasks.sleep(1s) is not :woke { return }
  }

  // A write that's under way doesn't say how far it has got. But the count of bytes that the client
  // has yet to acknowledge moves as they read, so one that stands still is taken for a stall.
  loop {
    unacknowledged = Net.unacked_bytes(socket)
    if tasks.sleep(write_timeout) is not :woke { return }
    if Net.unacked_bytes(socket) == unacknowledged { return }
  }
}
