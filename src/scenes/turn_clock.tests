// Turns that run out.
import server/scenarios { close, wait }
import ./support { receive, send, start_game, start_game_for_key, with_server }

with scenarios

test "a missed turn is a pass, and a second one in a row puts the player out" {
  with_server(() => {
    start_game(["ann", "bob"])
    wait(170s)
    expect receive("bob") == ""
    wait(10s)
    expect receive("bob").starts_with("ann runs out of time, and passes.\n")

    // A move of her own wipes the slate clean.
    _ = send("bob", "letter a1 a\n")
    _ = send("ann", "letter a2 a\n")
    _ = send("bob", "letter a3 a\n")
    wait(181s)
    expect receive("bob").starts_with("ann runs out of time, and passes.\n")

    _ = send("bob", "letter a4 a\n")
    wait(181s)
    news = receive("bob")
    expect news.starts_with("ann runs out of time again, and is out.\n")
    expect news.contains("Game over: only one player is left. bob wins.\n")
  })
}

test "the clock isn't restarted by a refused move, or by someone else leaving" {
  with_server(() => {
    start_game(["ann", "bob", "cy"])
    wait(100s)
    _ = send("ann", "turn a1 up\n")
    _ = send("cy", "leave\n")
    wait(80s)
    expect receive("bob").contains("ann runs out of time, and passes.\n")
  })
}

test "dropping out and rejoining neither buys time nor makes up for a missed turn" {
  with_server(() => {
    rejoin = start_game_for_key()
    wait(181s)
    _ = send("bob", "letter a1 a\n")
    wait(100s)
    close("ann")
    expect send("ann again", rejoin).ends_with("ann is back.\n")
    wait(81s)
    expect receive("bob").contains("ann runs out of time again, and is out.\n")
  })
}

test "a game that everyone ignores ends, and frees its seats" {
  with_server(() => {
    start_game(["ann", "bob"])
    wait(365s)
    expect receive("ann").contains("Game over: everyone passed.")
    start_game(["cy", "di"])
  })
}

test "when a move races the clock, just one of them takes the turn" {
  set_time_limit(120s)
  with_server(() => {
    start_game(["ann", "bob"])

    // The turn began a little before now, and the clock looks once a second.
    wait(179s + 100ms * each(0..20))
    reply = simulate(only: [], () => send("ann", "letter a1 a\n"))
    wait(2s)
    news = receive("bob")
    has_moved = news.contains("ann puts A on a1.\n")
    expect has_moved != news.contains("ann runs out of time, and passes.\n")
    expect has_moved != reply.contains("No: it isn't your turn.\n")
    expect news.count(" to move.\n") == 1 and news.ends_with("bob to move.\n")
  })
}
