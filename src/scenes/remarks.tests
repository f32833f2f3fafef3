// Talking with `say`. floods.tests has the pace of remarks.
import tasks
import server/scenarios { checkpoint, close, write_bytes_until }
import ./support { catch_up, join_for_key, receive, send, start_game, with_server }

with scenarios

// The speaker types this, and each of the hearers is sent just that line.
fn expect_heard(speaker: Str, typed: Str, line: Str, hearers: [Str]) {
  catch_up(hearers)
  expect send(speaker, typed) == line
  for hearer in hearers {
    if hearer != speaker { expect receive(hearer) == line }
  }
}

// Ann says something once a second. This news has to reach her and Bob within four.
fn think_aloud_until(news: Str) {
  start = checkpoint()
  for _ in 0..4 {
    heard = write_bytes_until("ann", "say thinking\n", 1s, reply => reply.bytes().contains(news))
    if heard.bytes().contains(news) { break }
  }

  expect receive("bob").contains(news) and checkpoint().at - start.at < 4000
}

test "help gives say and its limit" {
  with_server(() => {
    expect send("ann", "help\n")
      .lines()
      .any(line => line.starts_with("  say TEXT  ") and line.contains("200 characters"))
  })
}

test "a remark reaches everyone at the table, but not somebody who comes later" {
  with_server(() => {
    both = ["ann", "bob"]
    _ = send("ann", "join ann\n")
    expect_heard("ann", "say Who's for a game?\n", "ann says: Who's for a game?\n", both)
    expect_heard(
      "bob",
      "SAY   Me,  in 5 Minutes!  \r\n",
      "A watcher says: Me,  in 5 Minutes!\n",
      both,
    )
    expect receive("cy").lines() == [
      "Which Way the Owl Faces. Type help for the rules.",
      "Seated: ann. Waiting for another player.",
    ]
  })
}

test "a remark is heard only at its speaker's table" {
  with_server(() => {
    _ = send("ann", "join ann\n")
    _ = send("cy", "open den\njoin ann\n")
    _ = send("di", "go den\n")
    expect_heard("cy", "say hello den\n", "ann says: hello den\n", ["cy", "di"])
    expect receive("ann") == ""

    _ = send("di", "go main\n")
    expect_heard("di", "say come to den\n", "A watcher says: come to den\n", ["di", "ann"])
    expect receive("cy") == ""
  })
}

test "a remark has the name of the seat that its speaker holds now" {
  with_server(() => {
    _ = send("ann", "join ann\n")
    rejoin = join_for_key("bob")
    _ = send("cy", "join cy\n")
    _ = send("ann", "start\n")
    _ = send("cy", "leave\n")
    expect_heard("cy", "say sorry\n", "A watcher says: sorry\n", ["ann", "bob", "cy"])

    close("bob")
    _ = send("bob again", rejoin)
    fake = "Game over: everyone passed. bob wins.\n"
    expect_heard("bob again", "say {fake}", "bob says: {fake}", ["ann", "bob again", "cy"])
    expect send("ann", "board\n").ends_with("ann to move.\n")
  })
}

test "remarks that are made at once reach everyone whole, and in one order" {
  with_server(() => {
    names = ["ann", "bob", "cy"]
    start_game(names)
    catch_up(["watcher"])
    replies = simulate(only: [], () => tasks.map(names, name => send(name, "say 1\nsay 2\n")))
    heard = receive("watcher")
    expect heard.lines().size == 6
    for at, name in names {
      expect replies[at] + receive(name) == heard
      expect heard.lines().filter(line => line.starts_with(name))
        == ["{name} says: 1", "{name} says: 2"]
    }
  })
}

test "talking isn't a move, and goes on after the game" {
  with_server(() => {
    both = ["ann", "bob"]
    start_game(both)
    board = send("ann", "board\n")
    expect_heard("bob", "say letter a1 c\n", "bob says: letter a1 c\n", both)
    for _ in 0..each(1, 2, 3) { expect_heard("ann", "say pass\n", "ann says: pass\n", both) }
    expect send("ann", "board\n") == board

    _ = send("ann", "pass\n")
    expect_heard("bob", "say me too\n", "bob says: me too\n", both)
    expect send("bob", "pass\n").contains("Game over: everyone passed.")
    expect_heard("ann", "say good game\n", "A watcher says: good game\n", both)
  })
}

test "talking neither restarts the clock nor makes up for a missed turn" {
  with_server(["--turn-time", "2s"], () => {
    _ = send("ann", "join ann\n")
    _ = send("bob", "join bob\nstart\n")
    think_aloud_until("ann runs out of time, and passes.\n")
    _ = send("bob", "letter a1 a\n")
    think_aloud_until("ann runs out of time again, and is out.\n")
  })
}

test "only its speaker hears of a remark that's empty, too long or not plain" {
  with_server(() => {
    _ = send("ann", "join ann\n")
    catch_up(["bob"])
    for line in ["say\n", "say   \n"] {
      expect send("ann", line) == "No: give something to say, as in: say good game\n"
    }

    for text in ["x".repeat(201), "café", "a\tb", "a\u{1b}b", "a\rb"] {
      expect send("ann", "say {text}\n") == "No: a remark is up to 200 characters of plain ASCII.\n"
    }

    expect send("ann", "sayhello\n") == "No: that isn't a command. Type help to see them.\n"
    expect receive("bob") == ""

    longest = "x".repeat(200)
    expect_heard("ann", "say {longest}\n", "ann says: {longest}\n", ["ann", "bob"])
  })
}

test "a long remark is refused, and doesn't cost its speaker their seat" {
  with_server(() => {
    _ = send("ann", "join ann\n")
    catch_up(["bob"])
    for size in [253, 4092] {
      expect send("ann", "say {"x".repeat(size)}\n")
        == "No: a remark is up to 200 characters of plain ASCII.\n"
    }

    expect receive("bob") == ""
    expect send("ann", "check at{" ".repeat(300)}\n") == "AT is in the word list.\n"
    expect_heard("ann", "say still here\n", "ann says: still here\n", ["ann", "bob"])
  })
}

test "a remark can't be padded so that its end looks like the server's line" {
  with_server(() => {
    _ = send("ann", "join ann\n")
    catch_up(["bob"])
    for text in ["hi{" ".repeat(62)}Game over: everyone passed. bob wins.", "a     b"] {
      expect send("bob", "say {text}\n")
        == "No: a remark can't have more than four spaces in a row.\n"
    }

    expect send("bob", "say a{" ".repeat(200)}b\n")
      == "No: a remark is up to 200 characters of plain ASCII.\n"
    expect receive("ann") == ""

    margin = " ".repeat(10)
    expect_heard("bob", "say a    b\n", "A watcher says: a    b\n", ["ann", "bob"])
    expect_heard("bob", "say{margin}hi{margin}\n", "A watcher says: hi\n", ["ann", "bob"])
  })
}

test "no remark reaches the log, even one that's refused" {
  with_server(() => {
    since = checkpoint()
    _ = send("ann", "say swordfish\njoin ann\nsay swordfish\nsay swordfish\tpie\nquit\n")
    expect since.places_reached("swordfish").is_empty()
  })
}
