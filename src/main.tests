// These tests run the real main on a simulated network and clock, so a wait takes no time and a
// race can be repeated.
import server/scenarios { checkpoint, send_sigterm, write_bytes }

const arguments: List<Text> = ["--listen", "127.0.0.1:8090", "--words", "words.txt"]

fn with_server(scenario: fn()) {
  scenarios.run(
    main,
    settings: arguments.map(argument => argument[..]),
    files: [("words.txt", "at\ncat\nstop\npots\nnoon\n")],
    scenario,
  )
}

// Sends text on the named connection, which stays open, and returns what arrives within a second.
fn send(connection: Str, text: Str) -> Text {
  write_bytes(connection, text, 1s).bytes().utf8_lossy()
}

fn receive(connection: Str) -> Text { send(connection, "") }

test "a word can be looked up in the host's list" with scenarios {
  with_server(() => {
    expect send("ann", "check Cat\r\n") == "CAT is in the word list.\n"
    expect send("ann", "check dog\n") == "DOG isn't in the word list.\n"
  })
}

test "a line that's too long ends the connection" with scenarios {
  with_server(() => {
    reply = write_bytes("ann", "{"a".repeat(300)}\ncheck cat\n", 1s)
    expect reply.bytes() == "That line is too long. Goodbye.\n"
    expect reply.is_closed()
  })
}

test "a shutdown says goodbye, and doesn't wait for an idle client" with scenarios {
  with_server(() => {
    _ = send("ann", "check cat\n")
    since = checkpoint()
    send_sigterm()
    expect since.exit_codes() == [0]
    expect checkpoint().at - since.at < 1000
    expect receive("ann") == "The server is shutting down. Goodbye.\n"
  })
}
