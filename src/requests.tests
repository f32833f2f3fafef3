import clock { FakeRandom }
import random
import tasks
import ./helpers { key_in }
import ./words

const list = words.parse("a\n")
const names: List<Text> = ["ann", "bob", "cy", "di"]

// Between them, these reach every command, and every kind of refusal but the limits on tables. The
// last ones are badly formed, each in its own way.
const lines: List<Text> = [
  "start", "start", "pass", "letter a1 a", "owl b1 left", "turn b1 up", "turn b1 left", "owl z9 up",
  "leave", "board", "owls", "paid", "check a", "help", "quit", "join ann", "rejoin 0123",
  "open den", "open attic 4", "go den", "go main", "tables", "say Hello",
  "hoot", "say", "join nobody", "join a1", "say a     b", "say café", "letter 1a a", "letter a1 7",
  "owl b1 north", "open attic 2",
]

// One of the people in `names`, with the latest key that they were sent.
data Person { client: Client, key: Text = "" }

fn connect() -> Client {
  shared_state.change(Shared, (club, tx) => club.connect(edit tx))
}

fn disconnect(client: Client) {
  shared_state.change(Shared, (club, tx) => club.disconnect(edit tx, client))
}

fn type_line(client: Client, address: Str, line: Str) {
  if parse_or_advise(client, line) is some(request) { answer(client, address, request, list) }
}

fn collect(client: Client) -> outboxes.Delivery {
  shared_state.change(Shared, (club, _) => club.collect(client))
}

// Has people act at random, and returns all that's sent to them, except each one's own key.
fn transcript(seed: Int) -> List<Text> {
  var rng = random.new(seed), people = names.map(_ => Person { client: connect() })
  var sent = List<Text>()
  for _ in 0..145 {
    at = rng.below(people.size)
    edit person = people[at]
    match rng.below(14) {
      0 | 1 | 2 => type_line(person.client, "home", "join {names[at]}")
      3 => type_line(person.client, "home", "rejoin {person.key}{["", " please"][rng.below(2)]}")
      4 => {
        // They come back on a new connection, and the old one may still seem to be open.
        if rng.below(2) == 0 { disconnect(person.client) }
        person.client = connect()
        type_line(person.client, "home", "rejoin {person.key}")
      }
      5 => {
        _ = tasks.sleep(3m)
        shared_state.change(Shared, (club, tx) => {
          for name in club.names() { club.enforce_deadline(edit tx, name, Clock.monotonic()) }
        })
      }
      else => type_line(person.client, "home", lines[rng.below(lines.size)])
    }

    for reader in 0..people.size {
      edit other = people[reader]
      delivery = collect(other.client)
      if reader == at and key_in(delivery.text) is some(key) {
        (before, after) = delivery.text.cut_text(key)
        sent.push(before + (after else ""))
        other.key = key
      } else {
        sent.push(delivery.text)
      }

      if delivery.is_last {
        disconnect(other.client)
        other.client = connect()
      }
    }
  }

  sent
}

fn transcript_with_keys(seed: Int, key_seed: u64) -> List<Text> {
  with Random = FakeRandom { seed: key_seed }, Shared = club.new(3, 3m) { transcript(seed) }
}

// A leak of any part of a key, in any form, would make the two runs differ.
test "nothing that anyone is sent depends on a key, but for the line that hands it out" (
  seed: Int,
) {
  one = transcript_with_keys(seed, 1)
  other = transcript_with_keys(seed, 2)
  for at, text in one { expect text == other[at] }
}

fn without_remarks(text: Str) -> Text {
  text.lines().filter(line => not line.contains(" says: ")).map(line => "{line}\n").join("")
}

// Ann reads now and then, while the others act at random. A watcher who keeps up hears what she
// should. The last time that she reads is just after she has lost her seat, if she does.
test "a player is sent all the news, or else 64 KB of it and their table as it stands" (
  seed: Int,
  may_start: Bool,
) with Shared = club.new(26, 3m) {
  set_time_limit(120s)
  var rng = random.new(seed)
  ann = connect()
  watcher = connect()
  others = [connect(), connect()]
  type_line(ann, "home", "join ann")
  for client in [ann, watcher] { _ = collect(client) }
  for _ in 0..3 {
    var news = ""
    for _ in 0..[5, 50, 3000][rng.below(3)] {
      if not shared_state.read(Shared, club => club.is_seated(ann)) { break }
      at = rng.below(others.size)
      line = match rng.below(1000) {
        0 if may_start => "start"
        0..200 => "say {"x".repeat(200)}"
        200..600 => "join {names[at + 1].repeat(5)}"
        else => "leave"
      }

      type_line(others[at], "away", line)
      for other in others { _ = collect(other) }
      news.add(without_remarks(collect(watcher).text))
    }

    delivery = collect(ann)
    expect not delivery.is_last and delivery.text.size < 140 << 10
    if delivery.text.cut_text("You missed some news.\n") is (older, some(shown)) {
      expect news.starts_with(without_remarks(older))
      expect 64 << 10 <= without_remarks(older).size < news.size
      type_line(watcher, "away", "go main")
      expect shown == collect(watcher).text
    } else {
      expect without_remarks(delivery.text) == news
    }
  }
}
