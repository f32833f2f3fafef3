// These tests run the real main on a simulated network and clock, so a wait takes no time and a
// race can be repeated.
import tasks
import server/scenarios { checkpoint, close, send_sigterm, write_bytes }

const arguments: List<Text> = ["--listen", "127.0.0.1:8090", "--words", "words.txt"]

fn with_server(scenario: fn()) {
  scenarios.run(
    main,
    settings: arguments.map(argument => argument[..]),
    files: [("words.txt", "at\ncat\nstop\npots\nnoon\n")],
    scenario,
  )
}

// Sends text on the named connection, which stays open, and returns what arrives within a second.
fn send(connection: Str, text: Str) -> Text {
  write_bytes(connection, text, 1s).bytes().utf8_lossy()
}

fn receive(connection: Str) -> Text { send(connection, "") }

// Connects these clients, or throws away what they've been sent so far.
fn catch_up(connections: [Str]) {
  for connection in connections { _ = receive(connection) }
}

test "a word can be looked up in the host's list" with scenarios {
  with_server(() => {
    catch_up(["ann"])
    expect send("ann", "check Cat\r\n") == "CAT is in the word list.\n"
    expect send("ann", "check dog\n") == "DOG isn't in the word list.\n"
  })
}

test "a line that's too long ends the connection" with scenarios {
  with_server(() => {
    catch_up(["ann"])
    reply = write_bytes("ann", "{"a".repeat(300)}\ncheck cat\n", 1s)
    expect reply.bytes() == "That line is too long. Goodbye.\n"
    expect reply.is_closed()
  })
}

test "a shutdown says goodbye, and doesn't wait for an idle client" with scenarios {
  with_server(() => {
    _ = send("ann", "check cat\n")
    since = checkpoint()
    send_sigterm()
    expect since.exit_codes() == [0]
    expect checkpoint().at - since.at < 1000
    expect receive("ann") == "The server is shutting down. Goodbye.\n"
  })
}

test "a typing mistake gets advice, and quit ends the connection" with scenarios {
  with_server(() => {
    catch_up(["ann"])
    reply = write_bytes("ann", "\nhoot\nquit\nhelp\n", 1s)
    expect reply.bytes() == "No: that isn't a command. Type help to see them.\nGoodbye.\n"
    expect reply.is_closed()
  })
}

test "a browser's request can't take a seat" with scenarios {
  with_server(() => {
    catch_up(["ann", "browser"])
    path = each("", "a".repeat(1000))
    expect write_bytes("browser", "POST /{path} HTTP/1.1\r\n\r\njoin eve\n", 1s).is_closed()
    expect receive("ann") == ""
  })
}

test "everyone sees who sits down and who leaves" with scenarios {
  with_server(() => {
    expect receive("ann").lines() == [
      "Which Way the Owl Faces. Type help for the rules.",
      "Nobody has a seat. Type join and a name to take one.",
    ]
    expect send("ann", "join Ann\n") == "ann sits down. Seated: ann.\n"
    expect send("ann", "join anne\n") == "No: you already have a seat.\n"

    _ = send("bob", "join bob\n")
    close("bob")
    expect receive("ann") == "bob sits down. Seated: ann, bob.\nbob leaves. Seated: ann.\n"
    expect send("ann", "leave\n").starts_with("ann leaves. Nobody has a seat.")
  })
}

test "of the clients that ask for one name at once, just one gets it" with scenarios {
  with_server(() => {
    replies = simulate(only: [], () => tasks.map_index(3, i => send("client-{i}", "join ann\n")))
    expect replies.count(reply => reply.contains("No: that name is taken.")) == 2
  })
}
