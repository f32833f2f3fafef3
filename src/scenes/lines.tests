// Reading what a client types, and ending its connection.
import server/scenarios { checkpoint, send_sigterm, wait, write_bytes }
import ./support { catch_up, no_seats, receive, send, with_server }

with scenarios

test "a word can be looked up in the host's list" {
  with_server(() => {
    catch_up(["ann"])
    expect send("ann", "check Cat\r\n") == "CAT is in the word list.\n"
    expect send("ann", "check dog\n") == "DOG isn't in the word list.\n"
  })
}

test "a typing mistake gets advice, and quit ends the connection" {
  with_server(() => {
    catch_up(["ann"])
    reply = write_bytes("ann", "\nhoot\nquit\nhelp\n", 1s)
    expect reply.bytes() == "No: that isn't a command. Type help to see them.\nGoodbye.\n"
    expect reply.is_closed()
  })
}

test "any line of up to 4,096 bytes gets the answer that a short one does" {
  set_time_limit(120s)
  with_server(() => {
    _ = send("ann", "join ann\n")
    size = each(257, 1000, 4095, 4096)
    ending = each("\n", "\r\n")
    for start in ["", "say ", "join ", "go ", "open den ", "letter a1 ", "rejoin ", "tables "] {
      for filler in [" ", "x", "9", "\u{1b}", "x "] {
        line = start + filler.repeat(size)
        short = send("ann", line[..250] + ending)
        expect send("ann", line[..size / 2]) + send("ann", line[size / 2..size] + ending) == short
      }
    }

    expect send("ann", "join ann\n") == "No: you already have a seat.\n"
  })
}

test "a line of over 4,096 bytes ends the connection, and so frees its seat" {
  with_server(() => {
    is_seated = each(false, true)
    if is_seated { _ = send("ann", "join ann\n") }
    catch_up(["ann", "bob"])
    line = each("", "say ").pad_end(4097, 'x')
    reply = write_bytes("ann", "{line}\n{each("", "check cat\n")}", 1s)
    expect reply.bytes() == "That line is too long. Goodbye.\n"
    expect reply.is_closed()
    expect receive("bob") == if is_seated { "ann leaves. {no_seats}" } else { "" }
  })
}

test "a client may watch for hours, but not stop partway through a line" {
  with_server(() => {
    catch_up(["watcher", "ann"])
    _ = send("ann", "check c")
    wait(9m)
    expect not write_bytes("ann", "", 1s).is_closed()
    wait(2h)
    expect write_bytes("ann", "", 1s).is_closed()
    expect send("watcher", "check cat\n") == "CAT is in the word list.\n"
  })
}

test "a browser's request can't take a seat" {
  with_server(() => {
    catch_up(["ann", "browser"])
    path = "a".repeat(each(0, 1000, 4000, 5000))
    request = "POST /{path} HTTP/1.1\r\n\r\njoin eve\n"
    split = each(0, path.size / 2)
    _ = send("browser", request[..split])
    expect write_bytes("browser", request[split..], 1s).is_closed()
    expect receive("ann") == ""
  })
}

test "a shutdown says goodbye, and doesn't wait for an idle client" {
  with_server(() => {
    _ = send("ann", "check cat\n")
    since = checkpoint()
    send_sigterm()
    expect since.exit_codes() == [0]
    expect checkpoint().at - since.at < 1000
    expect receive("ann") == "The server is shutting down. Goodbye.\n"
  })
}
