// What each client has yet to be sent. Only a client's own task writes to its socket, so its
// messages stay in order, and one that reads slowly delays nobody else.
import shared_state { Queue, Tx, Visitor }
import tasks

const max_backlog = 64 << 10  // of news, and as much again of remarks
const output_added = tasks.Notify.new()

// Stands for one connection, and is never used again.
pub type Client = distinct Int

// A change copies each outbox that it adds to, in the memory of the client who made it. A Queue of
// frozen messages keeps that cheap, however many others have fallen behind.
data Outbox {
  messages: Queue<Frozen<Text>> = Queue(),
  news_bytes: Int = 0,
  remark_bytes: Int = 0,
  has_missed_news: Bool = false,
  goodbye: Text? = none,
}

// Decides what becomes of a message if its client is too far behind.
type Kind = reply | remark | news_for_player | news_for_watcher

// If `is_last` is set, the connection ends once the text is sent.
pub data Delivery { text: Text, is_last: Bool = false }

pub type Outboxes {
  boxes: shared_state.Table<Client, Outbox> = shared_state.Table(),
  pub readonly opened: Int = 0,
}
  claim every client: Client { not @boxes.has(client) or Int(client) <= @opened }
  claim every method { @opened >= old @opened }

  // A goodbye stands until it's collected.
  claim every method except [collect, close] {
    every client: Client { not (old self).is_dismissed(client) or @is_dismissed(client) }
  }

// Says that everybody else's outbox is as it was.
pub spec fn Outboxes.differ_only_for(self, before: Outboxes, client: Client) -> Bool {
  every other: Client {
    other == client or identical(@boxes.get(other), before.boxes.get(other))
  }
}

pub spec fn Outboxes.differ_only_among(self, before: Outboxes, clients: Set<Client>) -> Bool {
  every other: Client {
    clients.has(other) or identical(@boxes.get(other), before.boxes.get(other))
  }
}

// Says that nobody has been cut off, or brought any closer to it.
pub spec fn Outboxes.endangers_nobody(self, before: Outboxes) -> Bool {
  every client: Client {
    if before.boxes.get(client) is some(was) {
      @boxes.get(client) is some(outbox)
        and outbox.goodbye == was.goodbye
        and outbox.news_bytes == was.news_bytes
    }
  }
}

pub spec fn Outboxes.cuts_off(self, before: Outboxes, client: Client) -> Bool {
  @is_dismissed(client) and not before.is_dismissed(client)
}

pub fn Outboxes.new() -> Outboxes { Outboxes {} }

pub fn Outboxes.visit(edit self, edit visitor: Visitor) {
  @boxes.visit_with_rows(edit visitor, Outbox.visit)
}

fn Outbox.visit(edit self, edit visitor: Visitor) { @messages.visit(edit visitor) }

// The client's task is woken with this whenever it has something to send.
pub fn wake_key(client: Client) -> tasks.Notify { output_added.derive(Int(client)) }

pub fn Outboxes.open(edit self) -> Client {
  claim Int(result) == @opened > old @opened
  claim not (old @boxes).has(result) and @differ_only_for(old self, result)

  @opened += 1
  @boxes.put(Client(@opened), Outbox {})
  Client(@opened)
}

pub fn Outboxes.close(edit self, client: Client) { @boxes.remove(client) }

pub fn Outboxes.has_output(self, client: Client) -> Bool {
  outbox = @boxes.at(client)
  not outbox.messages.is_empty() or outbox.goodbye is not none
}

pub fn Outboxes.has_missed_news(self, client: Client) -> Bool { @boxes.at(client).has_missed_news }

// Says that this client has been told goodbye, though its connection may not have ended yet.
pub fn Outboxes.is_dismissed(self, client: Client) -> Bool {
  @boxes.get(client) is some(outbox) and outbox.goodbye is not none
}

// Empties the outbox. The recap comes after all that was in it, except a goodbye.
pub fn Outboxes.collect(edit self, client: Client, recap: Str = "") -> Delivery {
  claim @differ_only_for(old self, client)
  claim result.is_last == (old self).is_dismissed(client)

  var outbox = replace(edit @boxes.at_to_edit(client), Outbox {}), text = ""
  while outbox.messages.pop_front() is some(message) { text.add(message) }
  text.add(recap)
  if outbox.goodbye is some(goodbye) { text.add(goodbye) }
  Delivery { text, is_last: outbox.goodbye is not none }
}

fn Outboxes.post(edit self, edit tx: Tx, client: Client, message: Frozen<Text>, kind: Kind) {
  if @boxes.at(client).goodbye is not none { return }
  edit outbox = @boxes.at_to_edit(client)
  match kind {
    // Replies can't pile up, since a client's next line isn't read until they're collected.
    :reply => outbox.messages.push_back(message)
    :remark if outbox.remark_bytes > max_backlog => return
    :remark => {
      outbox.remark_bytes += message.size
      outbox.messages.push_back(message)
    }
    :news_for_player | :news_for_watcher if outbox.news_bytes <= max_backlog => {
      outbox.news_bytes += message.size
      outbox.messages.push_back(message)
    }
    :news_for_player => outbox.has_missed_news = true
    :news_for_watcher => outbox.goodbye = "You fell too far behind. Goodbye.\n"
  }

  tx.wake_all(wake_key(client))
}

// Sends a reply to the client's own command, which is never missed.
pub fn Outboxes.tell(edit self, edit tx: Tx, client: Client, take text: Text) {
  claim @differ_only_for(old self, client) and @endangers_nobody(old self)

  @post(edit tx, client, Frozen.of(text), :reply)
}

// Sends news. If a client is too far behind, one of the `players` misses it, and any other is cut
// off.
pub fn Outboxes.tell_all(
  edit self,
  edit tx: Tx,
  clients: Set<Client>,
  players: [Client],
  take text: Text,
) {
  claim @differ_only_among(old self, clients)
  claim every player in players { not @cuts_off(old self, player) }

  message = Frozen.of(text)
  for client in clients {
    kind: Kind = if players.has(client) { :news_for_player } else { :news_for_watcher }
    @post(edit tx, client, message, kind)
  }
}

pub fn Outboxes.pass_on_remark(edit self, edit tx: Tx, clients: Set<Client>, take line: Text) {
  claim @differ_only_among(old self, clients)
  claim @endangers_nobody(old self)

  message = Frozen.of(line)
  for client in clients { @post(edit tx, client, message, :remark) }
}

// Sends this, and then ends the connection.
pub fn Outboxes.dismiss(edit self, edit tx: Tx, client: Client, text: Str) {
  claim @is_dismissed(client) and @differ_only_for(old self, client)

  if @boxes.at(client).goodbye is not none { return }
  @boxes.at_to_edit(client).goodbye = text
  tx.wake_all(wake_key(client))
}
