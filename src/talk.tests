import clock { FakeRandom }
import random
import ./words

const list = words.parse("a\n")
const names: List<Text> = ["ann", "bob", "cy", "di"]
const key_size = 32

// Between them, these reach every command, and every kind of refusal but the limits on tables.
const lines: List<Text> = [
  "start", "start", "pass", "letter a1 a", "owl b1 left", "turn b1 up", "owl z9 up", "leave",
  "board", "owls", "paid", "check a", "help", "quit", "hoot", "join ann", "rejoin 0123",
  "open den", "open attic 4", "go den", "go main", "tables", "say Hello", "say",
]

// One of the people in `names`, with the latest key that they were sent.
data Person { client: Client, key: Text = "" }

fn connect() -> Client {
  shared_state.change(Shared, (club, tx) => club.connect(edit tx))
}

// Has people act at random, and returns all that's sent to them, except each one's own key.
fn transcript(seed: Int) -> List<Text> {
  var rng = random.new(seed), people = names.map(_ => Person { client: connect() })
  var sent = List<Text>()
  for _ in 0..120 {
    at = rng.below(people.size)
    edit person = people[at]
    match rng.below(12) {
      0 | 1 | 2 => answer(person.client, "home", "join {names[at]}", list)
      3 => answer(person.client, "home", "rejoin {person.key}{["", " please"][rng.below(2)]}", list)
      4 => {
        // They come back on a new connection, and the old one may still seem to be open.
        if rng.below(2) == 0 { disconnect(person.client) }
        person.client = connect()
        answer(person.client, "home", "rejoin {person.key}", list)
      }
      5 => {
        _ = tasks.sleep(3m)
        shared_state.change(Shared, (club, tx) => {
          for name in club.names() { club.enforce_deadline(edit tx, name, Clock.monotonic()) }
        })
      }
      else => answer(person.client, "home", lines[rng.below(lines.size)], list)
    }

    for reader in 0..people.size {
      edit other = people[reader]
      delivery = shared_state.change(Shared, (club, _) => club.collect(other.client))
      if reader == at and delivery.text.cut_text("type: rejoin ") is (before, some(rest)) {
        other.key = rest[..key_size]
        sent.push(before + rest[key_size..])
      } else {
        sent.push(delivery.text)
      }

      if delivery.is_last {
        disconnect(other.client)
        other.client = connect()
      }
    }
  }

  sent
}

fn transcript_with_keys(seed: Int, key_seed: u64) -> List<Text> {
  with Random = FakeRandom { seed: key_seed }, Shared = club.new(3, 3m) { transcript(seed) }
}

// A leak of any part of a key, in any form, would make the two runs differ.
test "nothing that anyone is sent depends on a key, but for the line that hands it out" (
  seed: Int,
) {
  one = transcript_with_keys(seed, 1)
  other = transcript_with_keys(seed, 2)
  for at, text in one { expect text == other[at] }
}
