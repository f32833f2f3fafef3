// The limits on connections, in all and from one address.
import net
import server/scenarios { close, wait, write_bytes }
import ./support {
  catch_up, connect_from, listed, receive, receive_all, send, start_game, start_game_for_key,
  with_server,
}

with scenarios

const full = "The server is full. Try again later.\n"

// Connects this many watchers, from several addresses. Each has typed a line, and had its answer.
fn crowd(count: Int) -> List<net.Conn> {
  var watchers = List<net.Conn>()
  for first in 0..count by 400 {
    watchers.append(connect_from("club-{first}", min(count - first, 400), "check cat\n"))
  }

  expect receive_all(watchers).all(reply => reply.ends_with(listed))
  watchers
}

test "a full server makes room only by dropping somebody who has never typed" {
  set_time_limit(120s)
  with_server(() => {
    start_game(["ann", "bob"])
    catch_up(["silent"])
    watchers = crowd(997)
    wait(10s)
    expect receive("silent") == ""

    expect send("newcomer", "check cat\n").ends_with("CAT is in the word list.\n")
    expect receive("silent") == full
    expect write_bytes("latecomer", "check cat\n", 10s).bytes() == full
    expect send("ann", "pass\n").ends_with("bob to move.\n")
    expect receive_all(watchers).all(reply => reply.ends_with("bob to move.\n"))
  })
}

test "a full server doesn't drop somebody who is partway through their first line" {
  set_time_limit(120s)
  with_server(() => {
    _ = send("ann", "check c")
    _watchers = crowd(999)
    wait(10s)
    expect write_bytes("latecomer", "check cat\n", 10s).bytes() == full
    expect send("ann", "at\n") == listed
  })
}

test "nobody who has typed anything is dropped, however little or slowly" {
  set_time_limit(120s)
  with_server(() => {
    beginnings = [" ", "c", "\n", "check cat\n", "join ann\n", "check cat\nc"]
    for at, text in beginnings { _ = send("typist-{at}", text) }

    // With three of these, a line has taken longer than anyone may stop for.
    for _ in 0..each(0, 3) {
      wait(6m)
      for at in 0..beginnings.size { _ = send("typist-{at}", "a") }
    }

    _watchers = crowd(1000 - beginnings.size)
    wait(10s)
    expect write_bytes("latecomer", "check cat\n", 10s).bytes() == full
    for at in 0..beginnings.size { expect not write_bytes("typist-{at}", "", 1s).is_closed() }
  })
}

test "an address over its share is told so, until one of its connections ends" {
  with_server(() => {
    var club = connect_from("club", 400, "check cat\n")
    expect receive_all(connect_from("club", 1, each("", "check cat\n"))) == [full]
    _ = club.pop()
    wait(1s)
    expect receive_all(connect_from("club", 1, "check cat\n"))[0].ends_with(listed)
  })
}

test "a club gets its 400 connections beside a stranger, and there's still room" {
  set_time_limit(120s)
  with_server(() => {
    var held = List<net.Conn>()
    is_stranger_first = each(true, false)
    if is_stranger_first { held = connect_from("eve", 1100, "check cat\n") }
    club = connect_from("club", 400, "check cat\n")
    if not is_stranger_first { held = connect_from("eve", 1100, "check cat\n") }
    expect receive_all(club).all(reply => reply.ends_with(listed))
    _ = receive_all(held)

    expect send("newcomer", "check cat\n").ends_with(listed)
    expect (receive_all(club) + receive_all(held)).all(reply => reply == "")
  })
}

test "a stranger who opens 1,100 connections can't lock a player out" {
  set_time_limit(120s)
  with_server(() => {
    rejoin = start_game_for_key()
    close("ann")
    held = connect_from("eve", 1100, "check cat\n")
    replies = receive_all(held)
    expect replies.count(reply => reply.ends_with(listed)) >= 400
    expect replies.all(reply => reply.ends_with(listed) or reply == full)

    expect send("ann again", rejoin).ends_with("ann is back.\n")
    expect send("bob", "check cat\n").ends_with(listed)
  })
}

test "however one address holds its connections, a player at another gets back in" {
  set_time_limit(120s)
  with_server(() => {
    rejoin = start_game_for_key()

    // The last three end the connection, which then lingers for as long as it goes on sending.
    text = each("", "check c", "join eve\n".repeat(3), "quit\n", "rejoin 0\n", "a".repeat(4097))
    held = connect_from("eve", 1100, text)
    for _ in 0..2 {
      for socket in held { _ = Net.write(socket, "a") }
      wait(1s)
    }

    // The server hasn't noticed that Ann was cut off, so her old connection makes no room.
    expect send("ann again", rejoin).ends_with("ann is back.\n")
    expect send("bob", "check cat\n").ends_with(listed)
  })
}
