// Opening tables, going between them and closing them.
import net
import tasks
import server/scenarios { close, wait }
import ./support {
  catch_up, connect_from, join_for_key, no_seats, receive, receive_all, send, start_game,
  with_server,
}

with scenarios

const no_room = "No: there's no room for another table.\n"

// Ann and Bob start a game at main, and Cy and Di start one at den. Returns Cy's way back in.
fn start_two_games() -> Text {
  start_game(["ann", "bob"])
  _ = send("cy", "open den 3\n")
  _ = send("di", "go den\n")
  rejoin = join_for_key("cy")
  _ = send("di", "join di\n")
  expect send("cy", "start\n").ends_with("cy to move.\n")
  catch_up(["di"])
  rejoin
}

fn tables(connection: Str) -> List<Text> {
  catch_up([connection])
  send(connection, "tables\n").lines().map(line => Text(line))
}

// Each of these connections opens a table, whose name is the machine's and two more letters.
fn open_tables(machine: Str, count: Int) -> List<net.Conn> {
  sockets = connect_from(machine, count, "")
  _ = receive_all(sockets)
  for at, socket in sockets {
    name = "{machine}{Char(u8('a' + at / 26))}{Char(u8('a' + at % 26))}"
    expect send(socket, "open {name}\n") == "You're at {name}.\n{no_seats}"
  }

  sockets
}

test "help explains tables" {
  with_server(() => {
    expect send("ann", "help\n").contains(each("  tables  ", "  go NAME  ", "  open NAME SIZE  "))
  })
}

test "somebody who comes too late for a game can open a table of their own" {
  with_server(() => {
    start_game(["ann", "bob"])
    catch_up(["cy", "di"])
    expect send("cy", each("join cy\n", "start\n"))
      == "No: a game is on. You can watch it, join the next one, or open a table.\n"
    expect send("cy", "open Den 3\n") == "You're at den.\n{no_seats}"
    expect send("di", "go den\n") == "You're at den.\n{no_seats}"
    expect receive("cy") == ""

    expect send("cy", "join ann\n").ends_with("Seated: ann. Waiting for another player.\n")
    expect send("di", "join di\n").ends_with("Seated: ann, di. Any of them can type start.\n")
    expect tables("di")
      == ["main, 4x4: playing ann, bob.", "den, 3x3: seated ann, di.", "You're at den."]
    expect receive("ann") + receive("bob") == ""
  })
}

test "of the clients that open one table at once, just one does" {
  with_server(() => {
    replies = simulate(only: [], () => tasks.map_index(3, i => send("client-{i}", "open den\n")))
    expect replies.count(reply => reply.ends_with("You're at den.\n{no_seats}")) == 1
    expect replies.count(reply => reply.ends_with("No: that table is already open.\n")) == 2
  })
}

test "a refused open or go gets the first reason that applies, and changes nothing" {
  with_server(() => {
    _ = start_two_games()
    before = tables("watcher")
    for line in ["go main\n", "go attic\n", "open main\n", "open den\n", "open attic\n"] {
      expect send("cy", line) == "No: leave your seat first.\n"
    }

    expect send("watcher", "go attic\n") == "No: there's no such table.\n"
    for line in ["open MAIN\n", "open den\n"] {
      expect send("watcher", line) == "No: that table is already open.\n"
    }

    for line in ["open attic 2\n", "open attic 27\n", "open a1\n", "open\n", "go\n", "go den 3\n"] {
      advice = send("watcher", line)
      expect advice.starts_with("No: ") and send("cy", line) == advice
    }

    expect tables("watcher") == before
    expect send("cy", "leave\n").contains("Game over: only one player is left. di wins.\n")
    expect tables("watcher")[1] == "den, 3x3: free."
    start_game(["cy", "di"])
    expect send("cy", "board\n").starts_with("\n     a  b  c\n")
    expect receive("watcher") == ""
  })
}

test "a player can look at their own table again, and can go once they're out" {
  with_server(() => {
    _ = send("di", "open den\n")
    start_game(["ann", "bob", "cy"])
    expect send("ann", "go main\n") == "You're at main.\n{send("bob", "board\n")}"
    expect send("ann", "leave\ngo den\n").ends_with("bob to move.\nYou're at den.\n{no_seats}")
    expect send("ann", "join ann\ngo main\n").ends_with("No: leave your seat first.\n")
  })
}

test "the list of tables is oldest first, and names the players who are still in" {
  with_server(() => {
    expect tables("watcher") == ["main, 4x4: free.", "You're at main."]
    start_game(["cy", "ann", "bob"])
    _ = send("ann", "leave\nopen zoo 26\n")
    close("cy")
    _ = send("di", "open attic\njoin di\n")
    expect tables("ann") == [
      "main, 4x4: playing cy, bob.",
      "zoo, 26x26: free.",
      "attic, 4x4: seated di.",
      "You're at zoo.",
    ]
  })
}

test "each table has its own game, and a watcher is sent only the one that they're at" {
  with_server(() => {
    _ = start_two_games()
    catch_up(["watcher"])
    for at, move in ["letter a1 a\n", "letter b1 t\n", "owl c1 left\n"] {
      for name in [["ann", "cy"], ["bob", "di"]][at % 2] {
        catch_up([name])
        news = send(name, move)
        expect news.starts_with("{name} puts")
        expect receive("watcher") == if name is "ann" | "bob" { news } else { "" }
      }
    }

    for name in ["ann", "cy"] {
      expect send(name, "paid\n") == "The owl on c1 reads AT (a1-b1): 2 points to {name}.\n"
      expect send(name, "owls\n") == "{name}'s owl on c1 faces left and sees AT.\n"
    }

    catch_up(["bob", "di"])
    expect send("bob", "letter d1 c\n").starts_with("bob puts C on d1.\n")
    expect send("di", "letter d1 c\n") == "No: that square is off the grid.\n"

    catch_up(["ann", "watcher"])
    board = send("di", "board\n")
    expect board.ends_with("  3  .  .  .\n\nScore: [1] cy 2   [2] di 0\ndi to move.\n")
    expect send("watcher", "go den\n") == "You're at den.\n{board}"
    expect send("ann", "pass\n").starts_with("ann passes.\n")
    expect receive("watcher") == ""
    expect send("di", "pass\n") == receive("watcher")
  })
}

test "each table's clock runs by itself" {
  with_server(() => {
    _ = start_two_games()
    wait(100s)
    _ = send("ann", "letter a1 a\n")
    catch_up(["bob"])
    wait(81s)
    expect receive("di").starts_with("cy runs out of time, and passes.\n")
    expect receive("bob") == ""
    wait(100s)
    expect receive("bob").starts_with("bob runs out of time, and passes.\n")
    expect receive("di") == ""
  })
}

test "a table closes when the last connection leaves it, and its name is free again" {
  with_server(() => {
    _ = send("ann", "open den\n")
    expect send("ann", "go den\n") == "You're at den.\n{no_seats}"
    _ = send("bob", "go den\n")
    _ = send("ann", "open attic 26\n")
    expect tables("ann")
      == ["main, 4x4: free.", "den, 4x4: free.", "attic, 26x26: free.", "You're at attic."]

    match each("quits", "drops", "drops from a seat", "goes", "gives a wrong key") {
      "quits" => _ = send("bob", "quit\n")
      "drops" => close("bob")
      "drops from a seat" => {
        _ = send("bob", "join bob\n")
        close("bob")
      }
      "goes" => _ = send("bob", "go main\n")
      else => _ = send("bob", "rejoin 0\n")
    }

    expect tables("ann") == ["main, 4x4: free.", "attic, 26x26: free.", "You're at attic."]
    _ = send("ann", "open den\n")
    expect tables("ann") == ["main, 4x4: free.", "den, 4x4: free.", "You're at den."]
  })
}

test "a game whose players have all dropped runs out, and nothing of it is kept" {
  with_server(["--turn-time", "2s"], () => {
    rejoin = start_two_games()
    for name in ["cy", "di"] { close(name) }
    expect tables("watcher")[1] == "den, 3x3: playing cy, di."
    for at, square in ["a1", "b1", "c1", "d1", "a2", "b2", "c2", "d2"] {
      name = ["ann", "bob"][at % 2]
      expect send(name, "letter {square} x\n").contains("{name} puts X on {square}.\n")
      wait(900ms)
    }

    expect not receive("watcher").contains("runs out of time")
    expect tables("watcher") == ["main, 4x4: playing ann, bob.", "You're at main."]
    expect send("cy again", rejoin).ends_with("That key doesn't fit any seat. Goodbye.\n")
    expect send("newcomer", "open den\n").ends_with("You're at den.\n{no_seats}")
    expect tables("newcomer")[1] == "den, 4x4: free."
    expect send("newcomer", "board\n") == "No: no game is being played.\n"
  })
}

test "somebody who goes to a table as its last watcher leaves gets in, or is refused" {
  with_server(() => {
    _ = send("ann", "open den\n")
    catch_up(["bob"])
    moves = [("ann", "go main\n"), ("bob", "go den\n")]
    replies = simulate(only: [], () => tasks.map(moves, ((name, line)) => send(name, line)))
    if replies[1] == "No: there's no such table.\n" {
      expect tables("bob") == ["main, 4x4: free.", "You're at main."]
    } else {
      expect tables("bob") == ["main, 4x4: free.", "den, 4x4: free.", "You're at den."]
    }
  })
}

test "a key gets its seat back from any table, and takes its player there" {
  with_server(() => {
    rejoin = start_two_games()
    board = send("di", "board\n")
    expect board.ends_with("cy to move.\n")
    for name in ["cy", "di"] { close(name) }
    expect tables("watcher")[1] == "den, 3x3: playing cy, di."

    _ = send("cy again", "open attic\n")
    expect send("cy again", rejoin) == "You're at den.\n{board}cy is back.\n"
    expect send("cy again", "letter a1 a\n").starts_with("cy puts A on a1.\n")
    expect tables("cy again")
      == ["main, 4x4: playing ann, bob.", "den, 3x3: playing cy, di.", "You're at den."]
    expect receive("ann") + receive("bob") == ""
  })
}

test "a rejoin doesn't move somebody who has a seat, or who is at the key's table" {
  with_server(() => {
    rejoin = start_two_games()
    expect send("ann", rejoin) == "No: you already have a seat.\n"
    expect receive("cy") == ""

    _ = send("cy again", "go den\n")
    expect send("cy again", rejoin) == "cy is back.\n"
    expect receive("cy") == "You've rejoined from somewhere else. Goodbye.\n"
  })
}

test "a key takes only its own seat, though another table has a player of that name" {
  with_server(() => {
    rejoin = join_for_key("ann")
    _ = send("another ann", "open den\njoin ann\n")
    _ = send("ann again", "go den\n")
    expect send("ann again", rejoin)
      == "You're at main.\nSeated: ann. Waiting for another player.\nann is back.\n"
    expect receive("another ann") == ""
  })
}

test "when a rejoin races the clock that would close its table, just one of them wins" {
  set_time_limit(120s)
  with_server(["--turn-time", "2s"], () => {
    _ = send("cy", "open den\n")
    rejoin = join_for_key("cy")
    _ = send("di", "go den\njoin di\nstart\n")
    for name in ["cy", "di"] { close(name) }
    catch_up(["cy again"])

    // Both turns have run out after four to six seconds.
    wait(2s + 500ms * each(0..8))
    reply = simulate(only: [], () => send("cy again", rejoin))
    wait(5s)
    if reply == "That key doesn't fit any seat. Goodbye.\n" {
      expect tables("watcher") == ["main, 4x4: free.", "You're at main."]
    } else {
      expect reply.starts_with("You're at den.\n") and reply.contains("cy is back.\n")
      expect tables("cy again") == ["main, 4x4: free.", "den, 4x4: free.", "You're at den."]
    }
  })
}

test "there's room for 100 tables besides main, and for 40 from one address" {
  with_server(() => {
    first = open_tables("first", 40)
    expect send(first[0], "open den\n") == no_room
    another = connect_from("first", 1, "")
    catch_up(another)
    expect send(another[0], "open den\n") == no_room
    expect send(first[0], "open main\n") == "No: that table is already open.\n"

    _second = open_tables("second", 40)
    third = open_tables("third", 20)
    fourth = connect_from("fourth", 1, "")
    catch_up(fourth)
    expect send(fourth[0], "open den\n") == no_room
    expect send(third[0], "open den\n") == no_room
    expect send(fourth[0], "go den\n") == "No: there's no such table.\n"

    _ = send(first[0], "go main\n")
    expect send(fourth[0], "open den\n") == "You're at den.\n{no_seats}"
  })
}

test "a table counts against the address that opened it until it closes" {
  with_server(() => {
    club = open_tables("club", 40)
    _ = send("guest", "go clubaa\n")
    _ = send(club[0], "go main\n")
    expect send(club[0], "open den\n") == no_room
    close("guest")
    wait(1s)
    expect send(club[0], "open den\n") == "You're at den.\n{no_seats}"
  })
}
