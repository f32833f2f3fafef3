// The secret that gets a player their seat back. Its text is private to this module, so no other
// code can put a key, or what somebody typed for one, in a message or a log.
import codec
import sha256
import shared_state { Tx }
import ./outboxes { Client, Outboxes }

pub type SeatKey { text: Text }

// What a client typed. It's as secret as a key, since it's usually right.
pub type Guess { text: Text }

pub fn Guess.new(text: Str) -> Guess { Guess { text } }

// Makes a key, and sends it to this client. That's the only time that its text leaves the module.
pub fn issue(edit outboxes: Outboxes, edit tx: Tx, client: Client) -> SeatKey {
  claim any Random.bytes(count) returned bytes { count >= 16 and result.text == codec.hex(bytes) }
  claim outboxes.differ_only_for(old outboxes, client)
  claim never uses Log

  text = codec.hex(Random.bytes(16))
  outboxes.tell(edit tx, client, "If you're cut off in a game, come back and type: rejoin {text}\n")
  SeatKey { text }
}

pub fn SeatKey.fits(self, guess: Guess) -> Bool {
  claim result == (@text == guess.text)

  sha256.constant_time_eq(@text, guess.text)
}
