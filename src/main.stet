// Serves Which Way the Owl Faces to players who connect with a line-by-line client.
import cli
import io
import net
import shared_state
import tasks
import server/config
import server/listener
import ./admission
import ./club { Shared }
import ./grid { Side }
import ./seat_key
import ./session
import ./words { WordList }

// Only a rejoin can try a key, and a wrong one ends the connection.
claim never uses seat_key.SeatKey.fits except [club.Club.rejoin]

type TurnTime = Duration where it >= 1s

data Options {
  listen: net.Address,       // where players connect
  words: cli.File,           // the word list, with one word on each line
  size: Side = 7,            // how many squares each side of the grid has
  turn_time: TurnTime = 3m,  // how long a player may take over a move
}

Options is cli.Cli { words as "--words" }

fn load_words(file: cli.File) -> WordList {
  list = words.parse(io.read(file.path()))
  if list.size() == 0 {
    fail config.exit_error(2, "the word list has no words made of the letters A to Z")
  }

  Log.line("read {list.size()} words, and skipped {list.skipped} that tiles can't spell")
  list
}

// A change that panics is dropped, so the deadline is still there to try again a second later. Each
// table gets a change of its own, so that a panic at one doesn't stop the others' clocks.
fn keep_time() {
  while tasks.sleep(1s) is :woke {
    for name in shared_state.read(Shared, club => club.names()) {
      tasks.isolated(() => {
        shared_state.change(
          Shared,
          (club, tx) => club.enforce_deadline(edit tx, name, Clock.monotonic()),
        )
      }) catch why {
        Log.line("the turn clock failed: {why}")
      }
    }
  }
}

fn main() {
  options = cli.read<Options>("owls")
  list = load_words(options.words)
  with Shared = club.new(options.size, options.turn_time) {
    has_listened = listener.serve(
      options.listen.host,
      options.listen.port,
      admission.options,
      port => Console.line("listening on {options.listen.line_with_port(port)}"),
      connection => session.handle_connection(edit connection, list),
      admission.send_goodbye,
      background: keep_time,
    )
    if not has_listened { tasks.quit(1) }
  }
}
