// How many connections the server takes, and what it tells one that it turns away or ends.
import net
import tasks
import server/listener
import server/slots
import ./link

// Many players may share one address, and two that are at their limit still leave room for others.
pub const share = slots.Limit { name: "connections", max_per_key: 400 }

pub const options: listener.Options = listener.Options {
  shutdown_timeout: 4s,
  idle_timeout: forever,  // A client may only watch. TCP keepalive drops a dead one.
  read_timeout: link.read_timeout,
  write_timeout: link.write_timeout,
  max_connections: 1000,
  // This counts connections that are closing too, but applies only once 750 are taken.
  max_per_address: share.max_per_key,
  // Otherwise one address that keeps reconnecting gets late callers turned away, from any address.
  accept_queue_timeout: forever,
  files_per_connection: 0,
  memory_per_connection: 256 << 10,
  limits: tasks.Limits { cpu: :per_slice(10s), memory: 16 << 20 },
}

// The listener would keep this open for seconds, and in a flood it would then reset the next ones
// without a word. Closing it with input unread would reset it too.
pub fn turn_away(socket: net.ConnId) {
  send_goodbye(socket, :full)
  var ignored = List<u8>()
  _ = tasks.limit_waits(100ms, () => Net.read(socket, edit ignored, link.max_line_size))
  Net.close(socket)
}

// The listener calls this whenever a connection ends, unless handle_connection returned normally.
pub fn send_goodbye(socket: net.Conn, reason: listener.EndReason) {
  match reason {
    :full => _ = Net.write(socket, "The server is full. Try again later.\n")
    :too_long => _ = Net.write(socket, "That line is too long. Goodbye.\n")
    :draining => _ = Net.write(socket, "The server is shutting down. Goodbye.\n")
    :idle | :stopped(_) | :closed | :aborted => {}
  }
}
