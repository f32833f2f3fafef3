// Makes a client wait if it, or its address, is sending too fast.
import rate_limit
import tasks
import server/listener
import server/rate
import ./command { Command }
import ./link
import ./outboxes { Client }

// Many commands are announced to everyone, so a flood of them would overflow other people's
// outboxes.
const line_pace = rate_limit.BucketLimit { n: 20, per: 1s, burst: 200 }

// A new connection gets a new burst, so seats are paced by address too. Taking one and giving it up
// are both announced, which is why this is half of `line_pace`.
const seat_pace = rate.Rate { name: "seats", n: 10, per: 1s, burst: 100 }

// Anybody can talk, and each remark goes to a whole table, so remarks are paced by address as well.
// They have their own count, so that they never hold up a rejoin.
const remark_pace = rate.Rate { name: "remarks", n: 10, per: 1s, burst: 100 }

// A player's next move waits behind their remark, so a flood from their own address mustn't hold
// that up for long. A table has too few seats to make a flood at this pace.
const seated_remark_delay = 500ms

// Each of its waits returns false if the connection has to end.
pub type Pacer { client: Client, address: Text, lines: rate_limit.Bucket }

pub fn Pacer.new(client: Client, address: Str) -> Pacer {
  Pacer { client, address, lines: rate_limit.Bucket.full(line_pace, Clock.monotonic()) }
}

// Waits until this connection may send another line, of any kind.
pub fn Pacer.wait_for_line(edit self, edit connection: listener.Connection) -> Bool {
  while @lines.try_take(line_pace, Clock.monotonic()) is :wait(delay) {
    if not @pause(edit connection, delay) { return false }
  }

  true
}

// Waits until this address may make the request.
pub fn Pacer.wait_for_request(
  self,
  edit connection: listener.Connection,
  request: Command,
) -> Bool {
  pace = match request {
    :join(_) | :rejoin(_) => seat_pace
    :say(_) => remark_pace
    else => return true
  }

  while not rate.spend(pace, @address, 1) {
    if request is :say(_) and link.is_seated(@client) {
      return @pause(edit connection, seated_remark_delay)
    }

    delay = Duration.from_ms(rate.remaining(pace, @address).wait_ms)
    if not @pause(edit connection, delay) { return false }
  }

  true
}

// Sends the news first, so that a client doesn't fall behind because it's made to wait.
fn Pacer.pause(self, edit connection: listener.Connection, delay: Duration) -> Bool {
  if not link.deliver(edit connection, @client) { return false }
  connection.flush()
  tasks.sleep(delay) is :woke
}
