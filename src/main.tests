// These tests run the real main on a simulated network and clock, so a wait takes no time and a
// race can be repeated.
import net
import sim
import tasks
import server/scenarios { checkpoint, close, send_sigterm, wait, write_bytes, write_bytes_until }
import ./scenes/support {
  catch_up, connect_from, join_for_key, listed, longest_remark, no_seats, receive, receive_all,
  send, start_game, start_game_for_key, with_server,
}

test "a flood is slowed down, so that it doesn't push anyone else out" with scenarios {
  with_server(() => {
    catch_up(["ann", "eve"])
    flood = "join eve\nleave\n".repeat(2000)
    _ = write_bytes_until("eve", flood, 1s, reply => reply.bytes().size > 0)
    news = write_bytes_until("ann", "", 1s, reply => reply.is_closed())
    expect not news.is_closed()
    expect 100 <= news.bytes().utf8_lossy().count("eve sits down") <= 130
  })
}

test "a stranger who keeps reconnecting can't flood a player out of their seat" with scenarios {
  with_server(() => {
    _ = send("ann", "join ann\n")

    // Each visit is within one connection's burst. Ann's link stalls until they're over.
    flood = "join {"e".repeat(16)}\nleave\n".repeat(99) + "quit\n"
    for _ in 0..12 {
      _ = send("eve", flood)
      close("eve")
    }

    expect not write_bytes("ann", "", 1s).is_closed()
    expect send("ann", "join ann\n").contains("No: you already have a seat.\n")
  })
}

// Moves can't make a flood for a seated player, since they have to wait for that player's own.
test "new connections can't make news for a seated player any faster than one can" with scenarios {
  set_time_limit(120s)
  with_server(() => {
    _ = send("ann", "join ann\n")
    rejoin = join_for_key("eve")
    way_in = match each("by name", "by key", "by key, in a game") {
      "by name" => {
        close("eve")
        "join eve\n"
      }
      "by key" => rejoin
      else => {
        _ = send("eve", "start\n")
        rejoin
      }
    }

    (way_out, is_dropped) = each(("", false), ("leave\n", false), ("quit\n", false), ("", true))
    catch_up(["ann"])
    start = checkpoint()
    _ = tasks.map_index(250, visit => {
      _ = tasks.sleep(2ms * visit)
      _ = write_bytes("eve-{visit}", way_in + way_out, 1ms)
      if is_dropped { close("eve-{visit}") }
    })

    news = receive("ann").lines().count(line => line.starts_with("eve "))
    seconds = (checkpoint().at - start.at).ceil_div(1000)
    expect 0 < news <= 200 + 20 * seconds
  })
}

test "a flood from a player's own address holds up their rejoin only for a moment" with scenarios {
  with_server(() => {
    rejoin = start_game_for_key()
    close("ann")
    for eve in 0..3 { _ = write_bytes("eve-{eve}", "join eve\n".repeat(400), 1ms) }
    reply = write_bytes_until("ann again", "{rejoin}pass\n", 1s, reply => {
      reply.bytes().contains("bob to move")
    })

    expect reply.bytes().contains("ann is back.\nann passes.\n")
  })
}

// Otherwise a long wait would put it too far behind, however promptly it reads.
test "a client that waits behind a flood from its own address still gets the news" with scenarios {
  with_server(() => {
    catch_up(["ann"])
    _ = tasks.map_index(250, eve => write_bytes("eve-{eve}", "join eve\nquit\n", 1ms))
    _ = send("ann", "join ann\n")
    for _ in 0..3 {
      wait(1s)
      expect receive("ann").contains("eve sits down.")
    }
  })
}

test "a player who stops reading delays nobody else" with scenarios {
  with_server(() => {
    start_game(["ann", "bob", "cy"])

    // Cy reads the first burst of replies. The rest are more than the network will hold.
    _ = write_bytes_until("cy", "help\n".repeat(400), 1ms, _ => true)
    wait(10s)
    expect send("ann", "pass\n").ends_with("bob to move.\n")
    expect send("bob", "owl a1 up\n").ends_with("cy to move.\n")
    wait(100s)
    expect receive("bob") == ""
    wait(81s)
    expect receive("bob").ends_with("ann to move.\n")
  })
}

const full = "The server is full. Try again later.\n"

test "a full server makes room only by dropping somebody who has never typed" with scenarios {
  set_time_limit(120s)
  with_server(() => {
    start_game(["ann", "bob"])
    catch_up(["silent"])
    watchers = crowd(997)
    wait(10s)
    expect receive("silent") == ""

    expect send("newcomer", "check cat\n").ends_with("CAT is in the word list.\n")
    expect receive("silent") == full
    expect write_bytes("latecomer", "check cat\n", 10s).bytes() == full
    expect send("ann", "pass\n").ends_with("bob to move.\n")
    expect receive_all(watchers).all(reply => reply.ends_with("bob to move.\n"))
  })
}

test "a full server doesn't drop somebody who is partway through their first line" with scenarios {
  set_time_limit(120s)
  with_server(() => {
    _ = send("ann", "check c")
    _watchers = crowd(999)
    wait(10s)
    expect write_bytes("latecomer", "check cat\n", 10s).bytes() == full
    expect send("ann", "at\n") == listed
  })
}

test "nobody who has typed anything is dropped, however little or slowly" with scenarios {
  set_time_limit(120s)
  with_server(() => {
    beginnings = [" ", "c", "\n", "check cat\n", "join ann\n", "check cat\nc"]
    for at, text in beginnings { _ = send("typist-{at}", text) }

    // With three of these, a line has taken longer than anyone may stop for.
    for _ in 0..each(0, 3) {
      wait(6m)
      for at in 0..beginnings.size { _ = send("typist-{at}", "a") }
    }

    _watchers = crowd(1000 - beginnings.size)
    wait(10s)
    expect write_bytes("latecomer", "check cat\n", 10s).bytes() == full
    for at in 0..beginnings.size { expect not write_bytes("typist-{at}", "", 1s).is_closed() }
  })
}

// Connects this many watchers, from several addresses. Each has typed a line, and had its answer.
fn crowd(count: Int) -> List<net.Conn> {
  var watchers = List<net.Conn>()
  for first in 0..count by 400 {
    watchers.append(connect_from("club-{first}", min(count - first, 400), "check cat\n"))
  }

  expect receive_all(watchers).all(reply => reply.ends_with(listed))
  watchers
}

test "a stranger who opens 1,100 connections can't lock a player out" with scenarios {
  set_time_limit(120s)
  with_server(() => {
    rejoin = start_game_for_key()
    close("ann")
    held = connect_from("eve", 1100, "check cat\n")
    replies = receive_all(held)
    expect replies.count(reply => reply.ends_with(listed)) >= 400
    expect replies.all(reply => reply.ends_with(listed) or reply == full)

    expect send("ann again", rejoin).ends_with("ann is back.\n")
    expect send("bob", "check cat\n").ends_with(listed)
  })
}

test "a flood of joins doesn't delay a rejoin from another address" with scenarios {
  set_time_limit(120s)
  with_server(() => {
    rejoin = start_game_for_key()
    _held = connect_from("eve", 400, "join eve\n".repeat(100))
    for _ in 0..3 {
      close("ann")
      start = checkpoint()
      reply = write_bytes_until("ann", rejoin, 1s, reply => reply.bytes().contains("is back"))
      expect reply.bytes().ends_with("ann is back.\n")
      expect checkpoint().at - start.at < 1000
    }
  })
}

test "however one address holds its connections, a player at another gets back in" with scenarios {
  set_time_limit(120s)
  with_server(() => {
    rejoin = start_game_for_key()

    // The last three end the connection, which then lingers for as long as it goes on sending.
    text = each("", "check c", "join eve\n".repeat(3), "quit\n", "rejoin 0\n", "a".repeat(4097))
    held = connect_from("eve", 1100, text)
    for _ in 0..2 {
      for socket in held { _ = Net.write(socket, "a") }
      wait(1s)
    }

    // The server hasn't noticed that Ann was cut off, so her old connection makes no room.
    expect send("ann again", rejoin).ends_with("ann is back.\n")
    expect send("bob", "check cat\n").ends_with(listed)
  })
}

test "a club gets its 400 connections beside a stranger, and there's still room" with scenarios {
  set_time_limit(120s)
  with_server(() => {
    var held = List<net.Conn>()
    is_stranger_first = each(true, false)
    if is_stranger_first { held = connect_from("eve", 1100, "check cat\n") }
    club = connect_from("club", 400, "check cat\n")
    if not is_stranger_first { held = connect_from("eve", 1100, "check cat\n") }
    expect receive_all(club).all(reply => reply.ends_with(listed))
    _ = receive_all(held)

    expect send("newcomer", "check cat\n").ends_with(listed)
    expect (receive_all(club) + receive_all(held)).all(reply => reply == "")
  })
}

test "an address over its share is told so, until one of its connections ends" with scenarios {
  with_server(() => {
    var club = connect_from("club", 400, "check cat\n")
    expect receive_all(connect_from("club", 1, each("", "check cat\n"))) == [full]
    _ = club.pop()
    wait(1s)
    expect receive_all(connect_from("club", 1, "check cat\n"))[0].ends_with(listed)
  })
}

// Ann and Bob start a game at main, and Cy and Di start one at den. Returns Cy's way back in.
fn start_two_games() -> Text {
  start_game(["ann", "bob"])
  _ = send("cy", "open den 3\n")
  _ = send("di", "go den\n")
  rejoin = join_for_key("cy")
  _ = send("di", "join di\n")
  expect send("cy", "start\n").ends_with("cy to move.\n")
  catch_up(["di"])
  rejoin
}

fn tables(connection: Str) -> List<Text> {
  catch_up([connection])
  send(connection, "tables\n").lines().map(line => Text(line))
}

test "help explains tables" with scenarios {
  with_server(() => {
    expect send("ann", "help\n").contains(each("  tables  ", "  go NAME  ", "  open NAME SIZE  "))
  })
}

test "somebody who comes too late for a game can open a table of their own" with scenarios {
  with_server(() => {
    start_game(["ann", "bob"])
    catch_up(["cy", "di"])
    expect send("cy", each("join cy\n", "start\n"))
      == "No: a game is on. You can watch it, join the next one, or open a table.\n"
    expect send("cy", "open Den 3\n") == "You're at den.\n{no_seats}"
    expect send("di", "go den\n") == "You're at den.\n{no_seats}"
    expect receive("cy") == ""

    expect send("cy", "join ann\n").ends_with("Seated: ann. Waiting for another player.\n")
    expect send("di", "join di\n").ends_with("Seated: ann, di. Any of them can type start.\n")
    expect tables("di")
      == ["main, 4x4: playing ann, bob.", "den, 3x3: seated ann, di.", "You're at den."]
    expect receive("ann") + receive("bob") == ""
  })
}

test "each table has its own game, and a watcher is sent only the one that they're at"
    with scenarios {
  with_server(() => {
    _ = start_two_games()
    catch_up(["watcher"])
    for at, move in ["letter a1 a\n", "letter b1 t\n", "owl c1 left\n"] {
      for name in [["ann", "cy"], ["bob", "di"]][at % 2] {
        catch_up([name])
        news = send(name, move)
        expect news.starts_with("{name} puts")
        expect receive("watcher") == if name is "ann" | "bob" { news } else { "" }
      }
    }

    for name in ["ann", "cy"] {
      expect send(name, "paid\n") == "The owl on c1 reads AT (a1-b1): 2 points to {name}.\n"
      expect send(name, "owls\n") == "{name}'s owl on c1 faces left and sees AT.\n"
    }

    catch_up(["bob", "di"])
    expect send("bob", "letter d1 c\n").starts_with("bob puts C on d1.\n")
    expect send("di", "letter d1 c\n") == "No: that square is off the grid.\n"

    catch_up(["ann", "watcher"])
    board = send("di", "board\n")
    expect board.ends_with("  3  .  .  .\n\nScore: [1] cy 2   [2] di 0\ndi to move.\n")
    expect send("watcher", "go den\n") == "You're at den.\n{board}"
    expect send("ann", "pass\n").starts_with("ann passes.\n")
    expect receive("watcher") == ""
    expect send("di", "pass\n") == receive("watcher")
  })
}

test "a refused open or go gets the first reason that applies, and changes nothing" with scenarios {
  with_server(() => {
    _ = start_two_games()
    before = tables("watcher")
    for line in ["go main\n", "go attic\n", "open main\n", "open den\n", "open attic\n"] {
      expect send("cy", line) == "No: leave your seat first.\n"
    }

    expect send("watcher", "go attic\n") == "No: there's no such table.\n"
    for line in ["open MAIN\n", "open den\n"] {
      expect send("watcher", line) == "No: that table is already open.\n"
    }

    for line in ["open attic 2\n", "open attic 27\n", "open a1\n", "open\n", "go\n", "go den 3\n"] {
      advice = send("watcher", line)
      expect advice.starts_with("No: ") and send("cy", line) == advice
    }

    expect tables("watcher") == before
    expect send("cy", "leave\n").contains("Game over: only one player is left. di wins.\n")
    expect tables("watcher")[1] == "den, 3x3: free."
    start_game(["cy", "di"])
    expect send("cy", "board\n").starts_with("\n     a  b  c\n")
    expect receive("watcher") == ""
  })
}

test "a player can look at their own table again, and can go once they're out" with scenarios {
  with_server(() => {
    _ = send("di", "open den\n")
    start_game(["ann", "bob", "cy"])
    expect send("ann", "go main\n") == "You're at main.\n{send("bob", "board\n")}"
    expect send("ann", "leave\ngo den\n").ends_with("bob to move.\nYou're at den.\n{no_seats}")
    expect send("ann", "join ann\ngo main\n").ends_with("No: leave your seat first.\n")
  })
}

test "the list of tables is oldest first, and names the players who are still in" with scenarios {
  with_server(() => {
    expect tables("watcher") == ["main, 4x4: free.", "You're at main."]
    start_game(["cy", "ann", "bob"])
    _ = send("ann", "leave\nopen zoo 26\n")
    close("cy")
    _ = send("di", "open attic\njoin di\n")
    expect tables("ann") == [
      "main, 4x4: playing cy, bob.",
      "zoo, 26x26: free.",
      "attic, 4x4: seated di.",
      "You're at zoo.",
    ]
  })
}

test "each table's clock runs by itself" with scenarios {
  with_server(() => {
    _ = start_two_games()
    wait(100s)
    _ = send("ann", "letter a1 a\n")
    catch_up(["bob"])
    wait(81s)
    expect receive("di").starts_with("cy runs out of time, and passes.\n")
    expect receive("bob") == ""
    wait(100s)
    expect receive("bob").starts_with("bob runs out of time, and passes.\n")
    expect receive("di") == ""
  })
}

test "of the clients that open one table at once, just one does" with scenarios {
  with_server(() => {
    replies = simulate(only: [], () => tasks.map_index(3, i => send("client-{i}", "open den\n")))
    expect replies.count(reply => reply.ends_with("You're at den.\n{no_seats}")) == 1
    expect replies.count(reply => reply.ends_with("No: that table is already open.\n")) == 2
  })
}

test "a table closes when the last connection leaves it, and its name is free again"
    with scenarios {
  with_server(() => {
    _ = send("ann", "open den\n")
    expect send("ann", "go den\n") == "You're at den.\n{no_seats}"
    _ = send("bob", "go den\n")
    _ = send("ann", "open attic 26\n")
    expect tables("ann")
      == ["main, 4x4: free.", "den, 4x4: free.", "attic, 26x26: free.", "You're at attic."]

    match each("quits", "drops", "drops from a seat", "goes", "gives a wrong key") {
      "quits" => _ = send("bob", "quit\n")
      "drops" => close("bob")
      "drops from a seat" => {
        _ = send("bob", "join bob\n")
        close("bob")
      }
      "goes" => _ = send("bob", "go main\n")
      else => _ = send("bob", "rejoin 0\n")
    }

    expect tables("ann") == ["main, 4x4: free.", "attic, 26x26: free.", "You're at attic."]
    _ = send("ann", "open den\n")
    expect tables("ann") == ["main, 4x4: free.", "den, 4x4: free.", "You're at den."]
  })
}

test "a game whose players have all dropped runs out, and nothing of it is kept" with scenarios {
  with_server(["--turn-time", "2s"], () => {
    rejoin = start_two_games()
    for name in ["cy", "di"] { close(name) }
    expect tables("watcher")[1] == "den, 3x3: playing cy, di."
    for at, square in ["a1", "b1", "c1", "d1", "a2", "b2", "c2", "d2"] {
      name = ["ann", "bob"][at % 2]
      expect send(name, "letter {square} x\n").contains("{name} puts X on {square}.\n")
      wait(900ms)
    }

    expect not receive("watcher").contains("runs out of time")
    expect tables("watcher") == ["main, 4x4: playing ann, bob.", "You're at main."]
    expect send("cy again", rejoin).ends_with("That key doesn't fit any seat. Goodbye.\n")
    expect send("newcomer", "open den\n").ends_with("You're at den.\n{no_seats}")
    expect tables("newcomer")[1] == "den, 4x4: free."
    expect send("newcomer", "board\n") == "No: no game is being played.\n"
  })
}

test "somebody who goes to a table as its last watcher leaves gets in, or is refused"
    with scenarios {
  with_server(() => {
    _ = send("ann", "open den\n")
    catch_up(["bob"])
    moves = [("ann", "go main\n"), ("bob", "go den\n")]
    replies = simulate(only: [], () => tasks.map(moves, ((name, line)) => send(name, line)))
    if replies[1] == "No: there's no such table.\n" {
      expect tables("bob") == ["main, 4x4: free.", "You're at main."]
    } else {
      expect tables("bob") == ["main, 4x4: free.", "den, 4x4: free.", "You're at den."]
    }
  })
}

test "a key gets its seat back from any table, and takes its player there" with scenarios {
  with_server(() => {
    rejoin = start_two_games()
    board = send("di", "board\n")
    expect board.ends_with("cy to move.\n")
    for name in ["cy", "di"] { close(name) }
    expect tables("watcher")[1] == "den, 3x3: playing cy, di."

    _ = send("cy again", "open attic\n")
    expect send("cy again", rejoin) == "You're at den.\n{board}cy is back.\n"
    expect send("cy again", "letter a1 a\n").starts_with("cy puts A on a1.\n")
    expect tables("cy again")
      == ["main, 4x4: playing ann, bob.", "den, 3x3: playing cy, di.", "You're at den."]
    expect receive("ann") + receive("bob") == ""
  })
}

test "a rejoin doesn't move somebody who has a seat, or who is at the key's table" with scenarios {
  with_server(() => {
    rejoin = start_two_games()
    expect send("ann", rejoin) == "No: you already have a seat.\n"
    expect receive("cy") == ""

    _ = send("cy again", "go den\n")
    expect send("cy again", rejoin) == "cy is back.\n"
    expect receive("cy") == "You've rejoined from somewhere else. Goodbye.\n"
  })
}

test "a key takes only its own seat, though another table has a player of that name"
    with scenarios {
  with_server(() => {
    rejoin = join_for_key("ann")
    _ = send("another ann", "open den\njoin ann\n")
    _ = send("ann again", "go den\n")
    expect send("ann again", rejoin)
      == "You're at main.\nSeated: ann. Waiting for another player.\nann is back.\n"
    expect receive("another ann") == ""
  })
}

test "when a rejoin races the clock that would close its table, just one of them wins"
    with scenarios {
  set_time_limit(120s)
  with_server(["--turn-time", "2s"], () => {
    _ = send("cy", "open den\n")
    rejoin = join_for_key("cy")
    _ = send("di", "go den\njoin di\nstart\n")
    for name in ["cy", "di"] { close(name) }
    catch_up(["cy again"])

    // Both turns have run out after four to six seconds.
    wait(2s + 500ms * each(0..8))
    reply = simulate(only: [], () => send("cy again", rejoin))
    wait(5s)
    if reply == "That key doesn't fit any seat. Goodbye.\n" {
      expect tables("watcher") == ["main, 4x4: free.", "You're at main."]
    } else {
      expect reply.starts_with("You're at den.\n") and reply.contains("cy is back.\n")
      expect tables("cy again") == ["main, 4x4: free.", "den, 4x4: free.", "You're at den."]
    }
  })
}

const no_room = "No: there's no room for another table.\n"

// Each of these connections opens a table, whose name is the machine's and two more letters.
fn open_tables(machine: Str, count: Int) -> List<net.Conn> {
  sockets = connect_from(machine, count, "")
  _ = receive_all(sockets)
  for at, socket in sockets {
    name = "{machine}{Char(u8('a' + at / 26))}{Char(u8('a' + at % 26))}"
    expect send(socket, "open {name}\n") == "You're at {name}.\n{no_seats}"
  }

  sockets
}

test "there's room for 100 tables besides main, and for 40 from one address" with scenarios {
  with_server(() => {
    first = open_tables("first", 40)
    expect send(first[0], "open den\n") == no_room
    another = connect_from("first", 1, "")
    catch_up(another)
    expect send(another[0], "open den\n") == no_room
    expect send(first[0], "open main\n") == "No: that table is already open.\n"

    _second = open_tables("second", 40)
    third = open_tables("third", 20)
    fourth = connect_from("fourth", 1, "")
    catch_up(fourth)
    expect send(fourth[0], "open den\n") == no_room
    expect send(third[0], "open den\n") == no_room
    expect send(fourth[0], "go den\n") == "No: there's no such table.\n"

    _ = send(first[0], "go main\n")
    expect send(fourth[0], "open den\n") == "You're at den.\n{no_seats}"
  })
}

test "a table counts against the address that opened it until it closes" with scenarios {
  with_server(() => {
    club = open_tables("club", 40)
    _ = send("guest", "go clubaa\n")
    _ = send(club[0], "go main\n")
    expect send(club[0], "open den\n") == no_room
    close("guest")
    wait(1s)
    expect send(club[0], "open den\n") == "You're at den.\n{no_seats}"
  })
}

// The speaker types this, and each of the hearers is sent just that line.
fn expect_heard(speaker: Str, typed: Str, line: Str, hearers: [Str]) {
  catch_up(hearers)
  expect send(speaker, typed) == line
  for hearer in hearers {
    if hearer != speaker { expect receive(hearer) == line }
  }
}

test "help gives say and its limit" with scenarios {
  with_server(() => {
    expect send("ann", "help\n")
      .lines()
      .any(line => line.starts_with("  say TEXT  ") and line.contains("200 characters"))
  })
}

test "a remark reaches everyone at the table, but not somebody who comes later" with scenarios {
  with_server(() => {
    both = ["ann", "bob"]
    _ = send("ann", "join ann\n")
    expect_heard("ann", "say Who's for a game?\n", "ann says: Who's for a game?\n", both)
    expect_heard(
      "bob",
      "SAY   Me,  in 5 Minutes!  \r\n",
      "A watcher says: Me,  in 5 Minutes!\n",
      both,
    )
    expect receive("cy").lines() == [
      "Which Way the Owl Faces. Type help for the rules.",
      "Seated: ann. Waiting for another player.",
    ]
  })
}

test "talking isn't a move, and goes on after the game" with scenarios {
  with_server(() => {
    both = ["ann", "bob"]
    start_game(both)
    board = send("ann", "board\n")
    expect_heard("bob", "say letter a1 c\n", "bob says: letter a1 c\n", both)
    for _ in 0..each(1, 2, 3) { expect_heard("ann", "say pass\n", "ann says: pass\n", both) }
    expect send("ann", "board\n") == board

    _ = send("ann", "pass\n")
    expect_heard("bob", "say me too\n", "bob says: me too\n", both)
    expect send("bob", "pass\n").contains("Game over: everyone passed.")
    expect_heard("ann", "say good game\n", "A watcher says: good game\n", both)
  })
}

test "a remark is heard only at its speaker's table" with scenarios {
  with_server(() => {
    _ = send("ann", "join ann\n")
    _ = send("cy", "open den\njoin ann\n")
    _ = send("di", "go den\n")
    expect_heard("cy", "say hello den\n", "ann says: hello den\n", ["cy", "di"])
    expect receive("ann") == ""

    _ = send("di", "go main\n")
    expect_heard("di", "say come to den\n", "A watcher says: come to den\n", ["di", "ann"])
    expect receive("cy") == ""
  })
}

test "only its speaker hears of a remark that's empty, too long or not plain" with scenarios {
  with_server(() => {
    _ = send("ann", "join ann\n")
    catch_up(["bob"])
    for line in ["say\n", "say   \n"] {
      expect send("ann", line) == "No: give something to say, as in: say good game\n"
    }

    for text in ["x".repeat(201), "café", "a\tb", "a\u{1b}b", "a\rb", "x".repeat(252)] {
      expect send("ann", "say {text}\n") == "No: a remark is up to 200 characters of plain ASCII.\n"
    }

    expect send("ann", "sayhello\n") == "No: that isn't a command. Type help to see them.\n"
    expect receive("bob") == ""

    longest = "x".repeat(200)
    expect_heard("ann", "say {longest}\n", "ann says: {longest}\n", ["ann", "bob"])
    expect send("bob", "say {"x".repeat(4093)}\n") == "That line is too long. Goodbye.\n"
  })
}

test "a long remark is refused, and only a line of over 4,096 bytes costs a seat" with scenarios {
  with_server(() => {
    _ = send("ann", "join ann\n")
    catch_up(["bob"])
    for size in [253, 4092] {
      expect send("ann", "say {"x".repeat(size)}\n")
        == "No: a remark is up to 200 characters of plain ASCII.\n"
    }

    expect receive("bob") == ""
    expect send("ann", "check at{" ".repeat(300)}\n") == "AT is in the word list.\n"
    expect_heard("ann", "say still here\n", "ann says: still here\n", ["ann", "bob"])
    expect send("ann", "say {"x".repeat(4093)}\n") == "That line is too long. Goodbye.\n"
    expect receive("bob") == "ann leaves. {no_seats}"
  })
}

test "a remark can't be padded so that its end looks like the server's line" with scenarios {
  with_server(() => {
    _ = send("ann", "join ann\n")
    catch_up(["bob"])
    for text in ["hi{" ".repeat(62)}Game over: everyone passed. bob wins.", "a     b"] {
      expect send("bob", "say {text}\n")
        == "No: a remark can't have more than four spaces in a row.\n"
    }

    expect send("bob", "say a{" ".repeat(200)}b\n")
      == "No: a remark is up to 200 characters of plain ASCII.\n"
    expect receive("ann") == ""

    margin = " ".repeat(10)
    expect_heard("bob", "say a    b\n", "A watcher says: a    b\n", ["ann", "bob"])
    expect_heard("bob", "say{margin}hi{margin}\n", "A watcher says: hi\n", ["ann", "bob"])
  })
}

// Ann says something once a second. This news has to reach her and Bob within four.
fn think_aloud_until(news: Str) {
  start = checkpoint()
  for _ in 0..4 {
    heard = write_bytes_until("ann", "say thinking\n", 1s, reply => reply.bytes().contains(news))
    if heard.bytes().contains(news) { break }
  }

  expect receive("bob").contains(news) and checkpoint().at - start.at < 4000
}

test "talking neither restarts the clock nor makes up for a missed turn" with scenarios {
  with_server(["--turn-time", "2s"], () => {
    _ = send("ann", "join ann\n")
    _ = send("bob", "join bob\nstart\n")
    think_aloud_until("ann runs out of time, and passes.\n")
    _ = send("bob", "letter a1 a\n")
    think_aloud_until("ann runs out of time again, and is out.\n")
  })
}

test "a remark has the name of the seat that its speaker holds now" with scenarios {
  with_server(() => {
    _ = send("ann", "join ann\n")
    rejoin = join_for_key("bob")
    _ = send("cy", "join cy\n")
    _ = send("ann", "start\n")
    _ = send("cy", "leave\n")
    expect_heard("cy", "say sorry\n", "A watcher says: sorry\n", ["ann", "bob", "cy"])

    close("bob")
    _ = send("bob again", rejoin)
    fake = "Game over: everyone passed. bob wins.\n"
    expect_heard("bob again", "say {fake}", "bob says: {fake}", ["ann", "bob again", "cy"])
    expect send("ann", "board\n").ends_with("ann to move.\n")
  })
}

test "remarks that are made at once reach everyone whole, and in one order" with scenarios {
  with_server(() => {
    names = ["ann", "bob", "cy"]
    start_game(names)
    catch_up(["watcher"])
    replies = simulate(only: [], () => tasks.map(names, name => send(name, "say 1\nsay 2\n")))
    heard = receive("watcher")
    expect heard.lines().size == 6
    for at, name in names {
      expect replies[at] + receive(name) == heard
      expect heard.lines().filter(line => line.starts_with(name))
        == ["{name} says: 1", "{name} says: 2"]
    }
  })
}

test "no remark reaches the log, even one that's refused" with scenarios {
  with_server(() => {
    since = checkpoint()
    _ = send("ann", "say swordfish\njoin ann\nsay swordfish\nsay swordfish\tpie\nquit\n")
    expect since.places_reached("swordfish").is_empty()
  })
}

test "new connections can't make remarks any faster than one can" with scenarios {
  set_time_limit(120s)
  with_server(() => {
    _ = send("ann", "join ann\n")
    way_in = each("", "join eve\n")
    start = checkpoint()
    for visit in 0..20 {
      _ = write_bytes("eve-{visit}", "{way_in}{"say hoot\n".repeat(100)}quit\n", 1ms)
    }

    heard = receive("ann").count(" says: hoot\n")
    seconds = (checkpoint().at - start.at).ceil_div(1000)
    expect 100 <= heard <= 100 + 12 * seconds
  })
}

test "remarks that have to wait all arrive, in order" with scenarios {
  with_server(() => {
    _ = send("ann", each("", "join ann\n"))
    catch_up(["bob"])
    numbers = List.filled_by(150, number => "{number}")
    _ = send("ann", numbers.map(number => "say {number}\n").join(""))
    wait(6s)
    expect receive("bob").lines().map(line => Text(line.cut_last(' ').1 else "")) == numbers
  })
}

test "a flood of remarks from a player's own address holds up neither their rejoin nor their move"
    with scenarios {
  set_time_limit(120s)
  with_server(() => {
    rejoin = start_game_for_key()
    close("ann")
    flooders = ["bob"] + List.filled_by(50, eve => "eve-{eve}")
    _ = tasks.map(flooders, flooder => write_bytes(flooder, "say hoot\n".repeat(200), 1ms))
    reply = write_bytes_until("ann again", "{rejoin}say sorry\npass\n", 1s, reply => {
      reply.bytes().contains("bob to move")
    })

    expect reply.bytes().contains("ann says: sorry\nann passes.\n")
  })
}

test "a flood of remarks doesn't delay one from another address" with scenarios {
  set_time_limit(120s)
  with_server(() => {
    _held = connect_from("eve", 50, longest_remark.repeat(20))
    reply = write_bytes_until("ann", "say hello\n", 10ms, reply => reply.bytes().contains("hello"))
    expect reply.bytes().contains("A watcher says: hello\n")
  })
}

test "a flood of remarks can't push out a player whose link has stalled" with scenarios {
  set_time_limit(120s)
  with_server(() => {
    _ = send("ann", "join ann\n")
    eve = connect_from("eve", 8, "")
    for at, socket in eve {
      way_in = if at < 6 { "join {"e".repeat(at + 1)}\n" } else { "" }
      _ = Net.write(socket, way_in + longest_remark.repeat(250))
    }

    for _ in 0..55 {
      wait(1s)
      _ = receive_all(eve)
    }

    expect not write_bytes("ann", "", 1s).is_closed()
    expect send("ann", "join ann\n").contains("No: you already have a seat.\n")
  })
}

const joins_and_leaves = "join {"e".repeat(16)}\nleave\n".repeat(5)
const long_questions = "help\n".repeat(150)  // The answers are more than the network will hold.
const missed = "You missed some news.\n"

// Every half second, each of these connections sends its own text and reads all that it has been
// sent, and Ann reads up to `sip` bytes.
fn flood(time: Duration, eve: [net.Conn], texts: [Text], ann: net.Conn, sip: Int) {
  var ignored = List<u8>()
  for _ in 0..time.ms() / 500 {
    for at, text in texts { _ = Net.write(eve[at], text) }
    _ = tasks.sleep(500ms)
    _ = receive_all(eve)
    if sip > 0 { _ = Net.read_some(ann, edit ignored, sip) }
  }
}

test "a player who reads slowly, or not at all, keeps their seat through seven minutes of talk"
    with scenarios {
  set_time_limit(120s)
  with_server(() => {
    ann = connect_from("home", 1, "join ann\n")
    eve = connect_from("eve", 7, "")
    (sip, seated) = each((2000, 5), (0, 6))
    for at in 0..seated {
      _ = send(eve[at], "join {"e".repeat(15)}{Char(u8('f' + at))}\n")
    }

    _ = send(eve[seated], longest_remark.repeat(100))
    texts = List.filled(seated, longest_remark) + [longest_remark.repeat(5), joins_and_leaves]
    flood(7m, eve, texts[..7], ann[0], sip)

    catch_up(ann)
    expect send(ann[0], "join ann\n") == "No: you already have a seat.\n"
  })
}

test "a player who misses the start of their game is shown it, and can play" with scenarios {
  set_time_limit(120s)
  with_server(() => {
    ann = connect_from("home", 1, "join ann\n")
    var others = connect_from("eve", 1, "")
    others.append(connect_from("bob", 1, ""))
    flood(7m, others, [joins_and_leaves], ann[0], 0)
    catch_up(others)
    start = send(others[1], "join bob\nstart\n")
    expect start.ends_with("ann to move.\n") and not start.contains(missed)

    (older, shown) = receive(ann[0]).cut_text(missed)
    expect older.ends_with(".\n") and not older.contains("bob")
    expect (shown else "").lines() == [
      "You're at main.",
      "",
      "     a  b  c  d",
      "  1  .  .  .  .",
      "  2  .  .  .  .",
      "  3  .  .  .  .",
      "  4  .  .  .  .",
      "",
      "Score: [1] ann 0   [2] bob 0",
      "ann to move.",
    ]

    news = send(ann[0], "letter a1 c\n")
    expect news.starts_with("ann puts C on a1.\n") and not news.contains(missed)
    expect receive(others[1]) == news
  })
}

test "however a player's link comes to be full, they may leave it unread for an hour"
    with scenarios {
  set_time_limit(120s)
  with_server(["--turn-time", "2h"], () => {
    way_in = if each(true, false) { "join ann\n" } else { join_for_key("ann") }
    ann = connect_from("home", 1, way_in)
    eve = connect_from("eve", 2, "")
    _ = send(eve[1], each("", "join eve\nstart\n"))
    match each("replies", "replies that are slowed", "remarks") {
      "replies" => _ = Net.write(ann[0], long_questions)
      "replies that are slowed" => _ = Net.write(ann[0], "\n".repeat(200) + long_questions)
      else => flood(1m, eve, [longest_remark.repeat(5)], ann[0], 0)
    }

    wait(1h)
    catch_up(ann)
    expect send(ann[0], "join ann\n") == "No: you already have a seat.\n"
  })
}

test "somebody who has no seat, or has lost it, is dropped after a minute without reading"
    with scenarios {
  with_server(["--turn-time", "2h"], () => {
    rejoin = start_game_for_key()
    way_out = each("never sat", "game ends", "seat is taken over")
    way_in = if way_out == "never sat" { "" } else { rejoin }
    stalled = connect_from("home", 1, "{way_in}{long_questions}quit\n")
    if way_out != "never sat" {
      wait(5m)
      _ = if way_out == "game ends" { send("bob", "leave\n") } else { send("ann again", rejoin) }
    }

    is_in_time = each(true, false)
    wait(if is_in_time { 55s } else { 62s })
    expect receive(stalled[0]).ends_with("Goodbye.\n") == is_in_time
  })
}

test "a player who isn't reading can still lose their connection" with scenarios {
  with_server(() => {
    var ann = connect_from("home", 1, "join ann\n{long_questions}")
    wait(5m)
    catch_up(["bob"])
    _ = ann.pop()
    expect receive("bob") == "ann leaves. {no_seats}"
  })
}

test "a line that a player finishes while they aren't reading isn't late" with scenarios {
  with_server(() => {
    ann = connect_from("home", 1, "join ann\ncheck c")
    eve = connect_from("eve", 1, "")
    flood(1m, eve, [longest_remark.repeat(5)], ann[0], 0)
    _ = Net.write(ann[0], "at\n")
    wait(20m)
    expect receive(ann[0]).contains(listed)
  })
}

test "a player who isn't reading doesn't hold up a shutdown" with scenarios {
  with_server(() => {
    _ann = connect_from("home", 1, "join ann\n{long_questions}")
    since = checkpoint()
    send_sigterm()
    expect since.exit_codes() == [0]
    expect checkpoint().at - since.at < 5000
  })
}

// Reading the time panics between these two moments, as a change does when memory is short.
shared type FaultyClock { from: MonotonicTime, until: MonotonicTime }

FaultyClock is Clock {
  forward now, monotonic_micros

  fn monotonic(self) -> MonotonicTime {
    now = Clock.monotonic()
    if @from <= now < @until { panic("a planted fault") }
    now
  }
}

test "after a panic, the turn clock tries again" with Shared = club.new(3, 10s) {
  bob = shared_state.change(Shared, (state, tx) => {
    state.join(edit tx, state.connect(edit tx), "ann")
    client = state.connect(edit tx)
    state.join(edit tx, client, "bob")
    state.start(edit tx, client)
    client
  })

  sim.allow_panics(6)  // one for each second of the fault
  start = Clock.monotonic()
  tasks.cancel_when(
    () => {
      _ = tasks.sleep(14s)
      expect shared_state.read(Shared, state => state.room_of(bob).latest_game().turn) == 0
      _ = tasks.sleep(3s)
      expect shared_state.read(Shared, state => state.room_of(bob).latest_game().turn) == 1
    },
    () => with Clock = FaultyClock { from: start + 9s, until: start + 15s } { keep_time() },
  )
}

type Looks { latest: MonotonicTime? = none }

fn Looks.is_first_at(edit self, now: MonotonicTime) -> Bool { replace(edit @latest, now) != now }

shared port ClockLooks = Looks { is_first_at }

// The first look at the time in each round of the clock panics, and that's the one for main.
shared type ClockFaultyAtMain {}

ClockFaultyAtMain is Clock {
  forward now, monotonic_micros

  fn monotonic(self) -> MonotonicTime {
    now = Clock.monotonic()
    if ClockLooks.is_first_at(now) { panic("a planted fault") }
    now
  }
}

test "a panic at one table doesn't stop the clock at another"
    with Shared = club.new(3, 2s), ClockLooks = Looks {} {
  di = shared_state.change(Shared, (state, tx) => {
    cy = state.connect(edit tx)
    state.open(edit tx, cy, "home", "den", none)
    state.join(edit tx, cy, "cy")
    client = state.connect(edit tx)
    state.go(edit tx, client, "den")
    state.join(edit tx, client, "di")
    state.start(edit tx, client)
    client
  })

  sim.allow_panics(3)  // one for each second
  tasks.cancel_when(
    () => {
      _ = tasks.sleep(3.5s)
      expect shared_state.read(Shared, state => state.room_of(di).latest_game().turn) == 1
    },
    () => with Clock = ClockFaultyAtMain {} { keep_time() },
  )
}
