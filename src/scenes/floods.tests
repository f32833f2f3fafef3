// The pace of lines, joins and remarks, and what a flood of them can't do to anybody else.
// slow_readers.tests has the floods that last until a player has fallen behind.
import tasks
import server/scenarios { checkpoint, close, wait, write_bytes, write_bytes_until }
import ./support {
  catch_up, connect_from, join_for_key, longest_remark, receive, receive_all, send,
  start_game_for_key, with_server,
}

with scenarios

test "a flood is slowed down, so that it doesn't push anyone else out" {
  with_server(() => {
    catch_up(["ann", "eve"])
    flood = "join eve\nleave\n".repeat(2000)
    _ = write_bytes_until("eve", flood, 1s, reply => reply.bytes().size > 0)
    news = write_bytes_until("ann", "", 1s, reply => reply.is_closed())
    expect not news.is_closed()
    expect 100 <= news.bytes().utf8_lossy().count("eve sits down") <= 130
  })
}

test "a stranger who keeps reconnecting can't flood a player out of their seat" {
  with_server(() => {
    _ = send("ann", "join ann\n")

    // Each visit is within one connection's burst. Ann's link stalls until they're over.
    flood = "join {"e".repeat(16)}\nleave\n".repeat(99) + "quit\n"
    for _ in 0..12 {
      _ = send("eve", flood)
      close("eve")
    }

    expect not write_bytes("ann", "", 1s).is_closed()
    expect send("ann", "join ann\n").contains("No: you already have a seat.\n")
  })
}

// Moves can't make a flood for a seated player, since they have to wait for that player's own.
test "new connections can't make news for a seated player any faster than one can" {
  set_time_limit(120s)
  with_server(() => {
    _ = send("ann", "join ann\n")
    rejoin = join_for_key("eve")
    way_in = match each("by name", "by key", "by key, in a game") {
      "by name" => {
        close("eve")
        "join eve\n"
      }
      "by key" => rejoin
      else => {
        _ = send("eve", "start\n")
        rejoin
      }
    }

    (way_out, is_dropped) = each(("", false), ("leave\n", false), ("quit\n", false), ("", true))
    catch_up(["ann"])
    start = checkpoint()
    _ = tasks.map_index(250, visit => {
      _ = tasks.sleep(2ms * visit)
      _ = write_bytes("eve-{visit}", way_in + way_out, 1ms)
      if is_dropped { close("eve-{visit}") }
    })

    news = receive("ann").lines().count(line => line.starts_with("eve "))
    seconds = (checkpoint().at - start.at).ceil_div(1000)
    expect 0 < news <= 200 + 20 * seconds
  })
}

test "a flood of joins doesn't delay a rejoin from another address" {
  set_time_limit(120s)
  with_server(() => {
    rejoin = start_game_for_key()
    _held = connect_from("eve", 400, "join eve\n".repeat(100))
    for _ in 0..3 {
      close("ann")
      start = checkpoint()
      reply = write_bytes_until("ann", rejoin, 1s, reply => reply.bytes().contains("is back"))
      expect reply.bytes().ends_with("ann is back.\n")
      expect checkpoint().at - start.at < 1000
    }
  })
}

test "a flood from a player's own address holds up their rejoin only for a moment" {
  with_server(() => {
    rejoin = start_game_for_key()
    close("ann")
    for eve in 0..3 { _ = write_bytes("eve-{eve}", "join eve\n".repeat(400), 1ms) }
    reply = write_bytes_until("ann again", "{rejoin}pass\n", 1s, reply => {
      reply.bytes().contains("bob to move")
    })

    expect reply.bytes().contains("ann is back.\nann passes.\n")
  })
}

// Otherwise a long wait would put it too far behind, however promptly it reads.
test "a client that waits behind a flood from its own address still gets the news" {
  with_server(() => {
    catch_up(["ann"])
    _ = tasks.map_index(250, eve => write_bytes("eve-{eve}", "join eve\nquit\n", 1ms))
    _ = send("ann", "join ann\n")
    for _ in 0..3 {
      wait(1s)
      expect receive("ann").contains("eve sits down.")
    }
  })
}

test "a badly formed join or remark isn't paced as one, but a join that's refused is" {
  with_server(() => {
    _ = send("ann", "join ann\n")
    (line, advice, soonest, latest) = each(
      ("join nobody\n", "that name would be confusing. Choose another.", 0, 1000),
      ("say a     b\n", "a remark can't have more than four spaces in a row.", 0, 1000),
      ("join ann\n", "you already have a seat.", 4500, 5500),
    )

    refusals = "No: {advice}\n".repeat(150)
    start = checkpoint()
    reply = write_bytes_until("ann", line.repeat(150), 10s, reply => reply.bytes() == refusals)
    expect reply.bytes() == refusals
    expect soonest <= checkpoint().at - start.at < latest
  })
}

test "new connections can't make remarks any faster than one can" {
  set_time_limit(120s)
  with_server(() => {
    _ = send("ann", "join ann\n")
    way_in = each("", "join eve\n")
    start = checkpoint()
    for visit in 0..20 {
      _ = write_bytes("eve-{visit}", "{way_in}{"say hoot\n".repeat(100)}quit\n", 1ms)
    }

    heard = receive("ann").count(" says: hoot\n")
    seconds = (checkpoint().at - start.at).ceil_div(1000)
    expect 100 <= heard <= 100 + 12 * seconds
  })
}

test "remarks that have to wait all arrive, in order" {
  with_server(() => {
    _ = send("ann", each("", "join ann\n"))
    catch_up(["bob"])
    numbers = List.filled_by(150, number => "{number}")
    _ = send("ann", numbers.map(number => "say {number}\n").join(""))
    wait(6s)
    expect receive("bob").lines().map(line => Text(line.cut_last(' ').1 else "")) == numbers
  })
}

test "a flood of remarks doesn't delay one from another address" {
  set_time_limit(120s)
  with_server(() => {
    _held = connect_from("eve", 50, longest_remark.repeat(20))
    reply = write_bytes_until("ann", "say hello\n", 10ms, reply => reply.bytes().contains("hello"))
    expect reply.bytes().contains("A watcher says: hello\n")
  })
}

test "a flood of remarks from a player's own address holds up neither their rejoin nor their move" {
  set_time_limit(120s)
  with_server(() => {
    rejoin = start_game_for_key()
    close("ann")
    flooders = ["bob"] + List.filled_by(50, eve => "eve-{eve}")
    _ = tasks.map(flooders, flooder => write_bytes(flooder, "say hoot\n".repeat(200), 1ms))
    reply = write_bytes_until("ann again", "{rejoin}say sorry\npass\n", 1s, reply => {
      reply.bytes().contains("bob to move")
    })

    expect reply.bytes().contains("ann says: sorry\nann passes.\n")
  })
}

test "a flood of remarks can't push out a player whose link has stalled" {
  set_time_limit(120s)
  with_server(() => {
    _ = send("ann", "join ann\n")
    eve = connect_from("eve", 8, "")
    for at, socket in eve {
      way_in = if at < 6 { "join {"e".repeat(at + 1)}\n" } else { "" }
      _ = Net.write(socket, way_in + longest_remark.repeat(250))
    }

    for _ in 0..55 {
      wait(1s)
      _ = receive_all(eve)
    }

    expect not write_bytes("ann", "", 1s).is_closed()
    expect send("ann", "join ann\n").contains("No: you already have a seat.\n")
  })
}
