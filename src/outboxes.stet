// What each client has yet to be sent. Only a client's own task writes to its socket, so its
// messages stay in order, and one that reads slowly delays nobody else.
import shared_state { Queue, Table, Tx, Visitor }
import tasks

const max_backlog = 64 << 10  // A client that falls further behind than this is disconnected.
const output_added = tasks.Notify.new()

// Stands for one connection, and is never used again.
pub type Client = distinct Int

// A change copies each outbox that it adds to, in the memory of the client who made it. A Queue of
// frozen messages keeps that cheap, however many others have fallen behind.
data Outbox {
  messages: Queue<Frozen<Text>> = Queue(),
  bytes: Int = 0,  // not counting remarks
  remark_bytes: Int = 0,
  is_last: Bool = false,
}

// If `is_last` is set, the connection ends once the text is sent.
pub data Delivery { text: Text, is_last: Bool = false }

pub type Outboxes { boxes: Table<Client, Outbox> = Table(), pub readonly opened: Int = 0 }
  claim every client: Client { not @boxes.has(client) or Int(client) <= @opened }
  claim every method { @opened >= old @opened }

  // A goodbye stands until it's collected.
  claim every method except [collect, close] {
    every client: Client { not (old self).is_dismissed(client) or @is_dismissed(client) }
  }

// Says that everybody else's outbox is as it was.
pub spec fn Outboxes.differ_only_for(self, before: Outboxes, client: Client) -> Bool {
  every other: Client {
    other == client or identical(@boxes.get(other), before.boxes.get(other))
  }
}

pub spec fn Outboxes.differ_only_among(self, before: Outboxes, clients: Set<Client>) -> Bool {
  every other: Client {
    clients.has(other) or identical(@boxes.get(other), before.boxes.get(other))
  }
}

// Says that nobody has been cut off, or brought any closer to it.
pub spec fn Outboxes.endangers_nobody(self, before: Outboxes) -> Bool {
  every client: Client {
    if before.boxes.get(client) is some(was) {
      @boxes.get(client) is some(outbox)
        and outbox.is_last == was.is_last
        and outbox.bytes == was.bytes
    }
  }
}

pub fn Outboxes.new() -> Outboxes { Outboxes {} }

pub fn Outboxes.visit(edit self, edit visitor: Visitor) {
  @boxes.visit_with_rows(edit visitor, Outbox.visit)
}

fn Outbox.visit(edit self, edit visitor: Visitor) { @messages.visit(edit visitor) }

// The client's task is woken with this whenever it has something to send.
pub fn wake_key(client: Client) -> tasks.Notify { output_added.derive(Int(client)) }

pub fn Outboxes.open(edit self) -> Client {
  claim Int(result) == @opened > old @opened
  claim not (old @boxes).has(result) and @differ_only_for(old self, result)

  @opened += 1
  @boxes.put(Client(@opened), Outbox {})
  Client(@opened)
}

pub fn Outboxes.close(edit self, client: Client) { @boxes.remove(client) }

pub fn Outboxes.has_output(self, client: Client) -> Bool {
  not @boxes.at(client).messages.is_empty()
}

// Says that this client has been told goodbye, though its connection may not have ended yet.
pub fn Outboxes.is_dismissed(self, client: Client) -> Bool {
  @boxes.get(client) is some(outbox) and outbox.is_last
}

pub fn Outboxes.collect(edit self, client: Client) -> Delivery {
  claim @differ_only_for(old self, client)
  claim result.is_last == (old self).is_dismissed(client)

  var outbox = replace(edit @boxes.at_to_edit(client), Outbox {}), text = ""
  while outbox.messages.pop_front() is some(message) { text.add(message) }
  Delivery { text, is_last: outbox.is_last }
}

// Only the backlog counts toward the limit, so that one long reply doesn't end a connection.
fn Outboxes.post(
  edit self,
  edit tx: Tx,
  client: Client,
  message: Frozen<Text>,
  is_remark: Bool = false,
) {
  if @boxes.at(client).is_last { return }
  edit outbox = @boxes.at_to_edit(client)
  if is_remark {
    // A client that's too far behind misses the remark. If it were disconnected instead, anybody
    // could talk a player on a slow link out of their seat.
    if outbox.remark_bytes > max_backlog { return }
    outbox.remark_bytes += message.size
    outbox.messages.push_back(message)
  } else {
    outbox.is_last = outbox.bytes > max_backlog
    sent = if outbox.is_last {
      Frozen.of(Text("You fell too far behind. Goodbye.\n"))
    } else {
      message
    }

    outbox.bytes += sent.size
    outbox.messages.push_back(sent)
  }

  tx.wake_all(wake_key(client))
}

pub fn Outboxes.tell(edit self, edit tx: Tx, client: Client, take text: Text) {
  claim @differ_only_for(old self, client)

  @post(edit tx, client, Frozen.of(text))
}

pub fn Outboxes.tell_all(edit self, edit tx: Tx, clients: Set<Client>, take text: Text) {
  claim @differ_only_among(old self, clients)

  message = Frozen.of(text)
  for client in clients { @post(edit tx, client, message) }
}

pub fn Outboxes.pass_on_remark(edit self, edit tx: Tx, clients: Set<Client>, take line: Text) {
  claim @differ_only_among(old self, clients)
  claim @endangers_nobody(old self)

  message = Frozen.of(line)
  for client in clients { @post(edit tx, client, message, is_remark: true) }
}

// Sends this, and then ends the connection.
pub fn Outboxes.dismiss(edit self, edit tx: Tx, client: Client, text: Str) {
  claim @is_dismissed(client) and @differ_only_for(old self, client)

  @tell(edit tx, client, text)
  @boxes.at_to_edit(client).is_last = true
}
