// Handles one connection: it carries out each line, and sends whatever is in the client's outbox.
import net
import shared_state
import tasks
import server/listener
import server/slots
import ./club { Club, Shared }
import ./link { Reader }
import ./outboxes { Client, Outboxes }
import ./pacing { Pacer }
import ./requests
import ./words { WordList }

// A club may share one address, and two that are at their limit still leave room for others.
const share = slots.Limit { name: "connections", max_per_key: 400 }

pub const options: listener.Options = listener.Options {
  shutdown_timeout: 4s,
  idle_timeout: forever,  // A client may only watch. TCP keepalive drops a dead one.
  read_timeout: link.read_timeout,
  write_timeout: link.write_timeout,
  max_connections: 1000,
  // This counts connections that are closing too, but applies only once 750 are taken.
  max_per_address: share.max_per_key,
  // Otherwise one address that keeps reconnecting gets late callers turned away, from any address.
  accept_queue_timeout: forever,
  files_per_connection: 0,
  memory_per_connection: 256 << 10,
  limits: tasks.Limits { cpu: :per_slice(10s), memory: 16 << 20 },
}

// However the connection ends, even in a panic, this is dropped and its cleanup runs.
unique type Visit { client: Client } cleanup disconnect(client)

fn disconnect(client: Client) {
  shared_state.change(Shared, (club, tx) => club.disconnect(edit tx, client))
}

pub fn handle_connection(edit connection: listener.Connection, list: WordList) {
  // A connection acts only as the client that it was given, and is sent only that client's
  // messages.
  claim before requests.obey(client: who) { Club.connect returned who }
  claim before Outboxes.collect(client: who) { Club.connect returned who }

  address = "{connection.source()}"
  slots.try_run(share, address, () => converse(edit connection, address, list))
    else turn_away(connection.socket)
}

// The listener would keep this open for seconds, and in a flood it would then reset the next ones
// without a word. Closing it with input unread would reset it too.
fn turn_away(socket: net.ConnId) {
  send_goodbye(socket, :full)
  var ignored = List<u8>()
  _ = tasks.limit_waits(100ms, () => Net.read(socket, edit ignored, link.max_line_size))
  Net.close(socket)
}

fn converse(edit connection: listener.Connection, address: Str, list: WordList) {
  visit = Visit { client: shared_state.change(Shared, (club, tx) => club.connect(edit tx)) }
  var reader = Reader(visit.client), pacer = Pacer(visit.client, address)
  while link.deliver(edit connection, visit.client) {
    line = reader.next_line(edit connection) else continue
    if not pacer.wait_for_line(edit connection) { return }
    request = requests.parse_or_advise(visit.client, line) else continue
    if not pacer.wait_for_request(edit connection, request) { return }
    requests.answer(visit.client, address, request, list)
  }
}

// The listener calls this whenever a connection ends, unless handle_connection returned normally.
pub fn send_goodbye(socket: net.Conn, reason: listener.EndReason) {
  match reason {
    :full => _ = Net.write(socket, "The server is full. Try again later.\n")
    :too_long => _ = Net.write(socket, "That line is too long. Goodbye.\n")
    :draining => _ = Net.write(socket, "The server is shutting down. Goodbye.\n")
    :idle | :stopped(_) | :closed | :aborted => {}
  }
}
