// Handles one connection: it carries out each line, and sends whatever is in the client's outbox.
import net
import rate_limit
import shared_state
import tasks
import server/listener
import server/rate
import server/slots
import ./club { Club, Shared }
import ./command { Command }
import ./link
import ./outboxes { Client, Outboxes }
import ./requests
import ./words { WordList }

// Many commands are announced to everyone, so a flood of them would overflow other people's
// outboxes.
const pace = rate_limit.BucketLimit { n: 20, per: 1s, burst: 200 }

// A new connection gets a new burst, so seats are paced by address too. Taking one and giving it up
// are both announced, which is why this is half of `pace`.
const seat_pace = rate.Rate { name: "seats", n: 10, per: 1s, burst: 100 }

// Anybody can talk, and each remark goes to a whole table, so remarks are paced by address as well.
// They have their own count, so that they never hold up a rejoin.
const remark_pace = rate.Rate { name: "remarks", n: 10, per: 1s, burst: 100 }

// A player's next move waits behind their remark, so a flood from their own address mustn't hold
// that up for long. A table has too few seats to make a flood at this pace.
const seated_remark_delay = 500ms

// A club may share one address, and two that are at their limit still leave room for others.
const share = slots.Limit { name: "connections", max_per_key: 400 }

pub const options: listener.Options = listener.Options {
  shutdown_timeout: 4s,
  idle_timeout: forever,  // A client may only watch. TCP keepalive drops a dead one.
  read_timeout: link.read_timeout,
  write_timeout: link.write_timeout,
  max_connections: 1000,
  // This counts connections that are closing too, but applies only once 750 are taken.
  max_per_address: share.max_per_key,
  // Otherwise one address that keeps reconnecting gets late callers turned away, from any address.
  accept_queue_timeout: forever,
  files_per_connection: 0,
  memory_per_connection: 256 << 10,
  limits: tasks.Limits { cpu: :per_slice(10s), memory: 16 << 20 },
}

// However the connection ends, even in a panic, this is dropped and its cleanup runs.
unique type Visit { client: Client } cleanup disconnect(client)

fn disconnect(client: Client) {
  shared_state.change(Shared, (club, tx) => club.disconnect(edit tx, client))
}

pub fn handle_connection(edit connection: listener.Connection, list: WordList) {
  // A connection acts only as the client that it was given, and is sent only that client's
  // messages.
  claim before requests.obey(client: who) { Club.connect returned who }
  claim before Outboxes.collect(client: who) { Club.connect returned who }

  address = "{connection.source()}"
  slots.try_run(share, address, () => converse(edit connection, address, list))
    else turn_away(connection.socket)
}

// The listener would keep this open for seconds, and in a flood it would then reset the next ones
// without a word. Closing it with input unread would reset it too.
fn turn_away(socket: net.ConnId) {
  send_goodbye(socket, :full)
  var ignored = List<u8>()
  _ = tasks.limit_waits(100ms, () => Net.read(socket, edit ignored, link.max_line_size))
  Net.close(socket)
}

fn converse(edit connection: listener.Connection, address: Str, list: WordList) {
  visit = Visit { client: shared_state.change(Shared, (club, tx) => club.connect(edit tx)) }
  var reader = link.Reader(visit.client)
  var allowance = rate_limit.Bucket.full(pace, Clock.monotonic())
  while link.deliver(edit connection, visit.client) {
    line = reader.next_line(edit connection) else continue
    while allowance.try_take(pace, Clock.monotonic()) is :wait(delay) {
      if not pause(edit connection, visit.client, delay) { return }
    }

    request = requests.parse_or_advise(visit.client, line) else continue
    if not wait_for_address(edit connection, visit.client, address, request) { return }
    requests.answer(visit.client, address, request, list)
  }
}

// Waits until the client's address may make this request. Returns false if the connection has to
// end.
fn wait_for_address(
  edit connection: listener.Connection,
  client: Client,
  address: Str,
  request: Command,
) -> Bool {
  limit = match request {
    :join(_) | :rejoin(_) => seat_pace
    :say(_) => remark_pace
    else => return true
  }

  while not rate.spend(limit, address, 1) {
    if request is :say(_) and link.is_seated(client) {
      return pause(edit connection, client, seated_remark_delay)
    }

    delay = Duration.from_ms(rate.remaining(limit, address).wait_ms)
    if not pause(edit connection, client, delay) { return false }
  }

  true
}

// Sends the news first, so that a client doesn't fall behind because it's made to wait. Returns
// false if the connection has to end.
fn pause(edit connection: listener.Connection, client: Client, delay: Duration) -> Bool {
  if not link.deliver(edit connection, client) { return false }
  connection.flush()
  tasks.sleep(delay) is :woke
}

// The listener calls this whenever a connection ends, unless handle_connection returned normally.
pub fn send_goodbye(socket: net.Conn, reason: listener.EndReason) {
  match reason {
    :full => _ = Net.write(socket, "The server is full. Try again later.\n")
    :too_long => _ = Net.write(socket, "That line is too long. Goodbye.\n")
    :draining => _ = Net.write(socket, "The server is shutting down. Goodbye.\n")
    :idle | :stopped(_) | :closed | :aborted => {}
  }
}
