// Plays the largest game on the built server: eight players fill a grid of 26 by 26, with a list of
// a million words, in front of watchers who never read.
import exec
import io
import net
import settings
import server/listener

const names: List<Text> = ["ann", "bob", "cy", "di", "ed", "flo", "gus", "hal"]
const columns = "abcdefghijklmnopqrstuvwxyz"
const watcher_count = 200

// Every run of As is a word. The rest are the numbers up to a million, written in letters.
fn write_word_list() {
  var list = ""
  for size in 1..=25 { list.add("{"a".repeat(size)}\n") }
  for number in 0..1_000_000 {
    for digit in number.zero_pad(6).bytes { list.push_char(Char(digit - '0' + 'k')) }
    list.add("\n")
  }

  io.save("words.txt", list)
}

// Puts an owl at the end of each row, and then grows each row's word until it fills the row.
fn moves() -> List<Text> {
  var all = List.filled_by(26, row => "owl z{row + 1} left")
  for column in reverse 0..25 {
    for row in 1..=26 { all.push("letter {columns[column..column + 1]}{row} a") }
  }

  all
}

// Returns what arrives, up to and including the first line that holds `marker`.
fn read_until(edit player: listener.Connection, marker: Str) -> Text {
  var text = ""
  loop {
    line = player.read_line(1000).utf8_lossy()
    if line.starts_with("No:") { panic("a command was refused: {line}") }
    text.add("{line}\n")
    if line.contains(marker) { return text }
  }
}

fn main() {
  program = Env.get("PROGRAM") else panic("PROGRAM isn't set")
  port = settings.port("PORT") else panic("PORT isn't set")
  write_word_list()
  command = exec.any_program(program, [
    "--listen",
    "127.0.0.1:{port}",
    "--words",
    "words.txt",
    "--size",
    "26",
  ])
  :started(server) = exec.start(command, exec.Start { output: :pipe, error: :inherit })
    else panic("the server didn't start")
  if Exec.stream(server, :output)?.next() is none { panic("the server didn't start") }

  var sockets = List<net.Conn>(), players = List<listener.Connection>()
  for _ in 0..watcher_count + names.size { sockets.push(net.connect("127.0.0.1", port)) }
  for at, name in names {
    var player = listener.wrap_outgoing(sockets[at].id(), 30s)
    player.send("join {name}\n")
    _ = read_until(edit player, "rejoin")
    players.push(player)
  }

  for at, move in moves() {
    for edit player in players { _ = read_until(edit player, "to move") }
    players[at % names.size].send("{move}\n")
    players[at % names.size].flush()
  }

  // Each row pays 1 + 2 + … + 25 = 325, and the first two players own four rows each.
  ending = read_until(edit players[0], "play again")
  if not ending.contains("[1] ann 1300   [2] bob 1300   [3] cy 975") { panic("wrong scores") }
  if not ending.contains("the grid is full. ann and bob share the win") { panic("wrong ending") }

  players[0].send("paid\nowls\nquit\n")
  history = read_until(edit players[0], "Goodbye")
  if history.count(" reads ") != 650 or history.count(" sees ") != 26 { panic("wrong history") }

  if exec.stop(server, :term, 10s) is not :exited(0) { panic("the server didn't stop cleanly") }
}
