// Getting a seat back with its key. tables.tests has the keys that cross between tables.
import tasks
import server/scenarios { checkpoint, close, write_bytes }
import ./support { catch_up, join_for_key, receive, send, start_game_for_key, with_server }

with scenarios

test "a player who is cut off keeps their seat, and only their key gets it back" {
  with_server(() => {
    catch_up(["bob"])
    rejoin = join_for_key("ann")
    expect not send("bob", "join bob\nstart\n").contains(rejoin)
    close("ann")
    expect receive("bob") == "ann has lost the connection.\n"
    expect send("bob", rejoin) == "No: you already have a seat.\n"

    catch_up(["eve"])
    guess = each("rejoin ann\n", "rejoin {"0".repeat(32)}\n", "{rejoin.first_bytes(20)}\n")
    reply = write_bytes("eve", "{guess}pass\n", 1s)
    expect reply.bytes() == "That key doesn't fit any seat. Goodbye.\n"
    expect reply.is_closed()

    expect send("ann again", rejoin).ends_with("ann to move.\nann is back.\n")
    expect send("ann again", "pass\n").starts_with("ann passes.\n")
  })
}

test "a key works before the game too, and in capitals" {
  with_server(() => {
    rejoin = join_for_key("ann")
    _ = send("bob", "join bob\n")
    catch_up(["ann", "ann again"])
    expect send("ann again", rejoin.upper_ascii()) == "ann is back.\n"
    expect receive("bob") == "ann is back.\n"
    expect receive("ann") == "You've rejoined from somewhere else. Goodbye.\n"
  })
}

test "of the connections that rejoin at once, just one ends up with the seat" {
  with_server(() => {
    rejoin = start_game_for_key()
    replies = simulate(only: [], () => tasks.map_index(3, i => send("client-{i}", rejoin)))
    farewell = "You've rejoined from somewhere else. Goodbye.\n"
    expect receive("ann").ends_with(farewell)
    expect replies.count(reply => reply.ends_with(farewell)) == 2

    last = replies.find_where(reply => not reply.ends_with(farewell)) else panic("nobody is left")
    expect send("client-{last}", "pass\n").starts_with("ann passes.\n")
  })
}

test "a connection that a rejoin has ended can't take the seat back" {
  with_server(() => {
    rejoin = start_game_for_key()
    catch_up(["ann again"])

    // These are more than a burst, so one of them is waiting when the seat is taken over.
    _ = send("ann", rejoin.repeat(400))
    expect send("ann again", rejoin).ends_with("ann is back.\n")
    expect send("ann again", "pass\n").starts_with("ann passes.\n")
  })
}

test "a key is no use once its player is out" {
  with_server(() => {
    rejoin = join_for_key("ann")
    _ = send("bob", "join bob\n")
    _ = send("cy", "join cy\nstart\n")
    expect send("ann", "leave\n{rejoin}").ends_with("That key doesn't fit any seat. Goodbye.\n")
  })
}

test "a key is no use in a later game, even for a seat of the same name" {
  with_server(() => {
    rejoin = start_game_for_key()
    _ = send("bob", "leave\n")
    _ = send("another ann", "join ann\n")
    if each(false, true) {
      expect send("bob", "join bob\nstart\n").ends_with("ann to move.\n")
    }

    expect send("ann", rejoin).ends_with("That key doesn't fit any seat. Goodbye.\n")
  })
}

// The compiler can't see to this, since a key passes through as the plain text of a line.
test "no key reaches the log, whether it's handed out, used or refused" {
  with_server(() => {
    since = checkpoint()
    rejoin = join_for_key("ann")
    key = rejoin.trim().trim_prefix("rejoin ")
    _ = send("ann", "{rejoin}{key}\nrejoin {key} please\n")
    expect send("ann again", rejoin).ends_with("ann is back.\n")
    expect send("ann again", "leave\n{rejoin}").ends_with("doesn't fit any seat. Goodbye.\n")
    expect since.places_reached(key).is_empty()
  })
}
