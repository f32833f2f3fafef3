// Playing a game, and leaving one.
import tasks
import server/scenarios
import ./support { catch_up, receive, send, start_game, with_server }

with scenarios

test "a game is played from start to finish, while somebody watches" {
  with_server(() => {
    start_game(["ann", "bob"])
    _ = send("ann", "owl d1 down\n")
    _ = send("bob", "letter a1 c\n")
    _ = send("ann", "letter b1 a\n")
    _ = send("bob", "letter c1 t\n")
    expect receive("watcher").contains("  1  C  A  T  1v\n")
    _ = send("ann", "pass\n")
    catch_up(["ann", "bob", "watcher"])

    news = send("bob", "turn d1 left\n")
    expect news.lines() == [
      "bob turns the owl on d1 to face left.",
      "The owl on d1 reads CAT (a1-c1): 3 points to ann.",
      "",
      "     a  b  c  d",
      "  1  C  A  T <1",
      "  2  .  .  .  .",
      "  3  .  .  .  .",
      "  4  .  .  .  .",
      "",
      "Score: [1] ann 3   [2] bob 0",
      "ann to move.",
    ]
    expect receive("ann") == news
    expect receive("watcher") == news
    expect send("watcher", "owls\n") == "ann's owl on d1 faces left and sees CAT.\n"

    _ = send("ann", "pass\n")
    expect send("bob", "pass\n").contains("Game over: everyone passed. ann wins.\n")
    expect send("bob", "paid\n") == "The owl on d1 reads CAT (a1-c1): 3 points to ann.\n"
    expect send("bob", "pass\n") == "No: no game is being played.\n"

    start_game(["bob", "ann"])
    expect send("bob", "paid\n") == "No word has been paid for yet.\n"
  })
}

test "board shows the game as it was last announced, even after it has ended" {
  with_server(() => {
    catch_up(["watcher"])
    expect send("watcher", each("board\n", "owls\n", "paid\n")) == "No: no game is being played.\n"
    start_game(["ann", "bob"])
    news = send("ann", "owl a1 up\n")
    expect news == "ann puts an owl on a1, facing up.\n{send("ann", "board\n")}"

    catch_up(["bob"])
    ending = send("bob", "leave\n")
    _ = send("bob", "join bob\n")
    expect ending
      == "bob leaves the game.\n{send("bob", "board\n")}Type join and a name to play again.\n"
  })
}

test "only the player whose turn it is can move, and only they hear of a refusal" {
  with_server(() => {
    start_game(["ann", "bob"])
    catch_up(["eve"])
    expect send("bob", "letter a1 a\n") == "No: it isn't your turn.\n"
    expect send("eve", "letter a1 a\n") == "No: you don't have a seat.\n"
    expect send("eve", "leave\n") == "No: you don't have a seat.\n"
    expect send("eve", each("join ann\n", "start\n")).starts_with("No: a game is on.")
    expect send("ann", "letter e1 a\n") == "No: that square is off the grid.\n"
    expect receive("bob") == ""
  })
}

test "a command that's refused during a game gets the first reason that applies" {
  with_server(words: "A\nAT\nCAT\n", () => {
    start_game(["ann", "bob"])
    _ = send("ann", "owl a1 up\n")
    catch_up(["bob"])
    expect send("ann", "letter e1 x\n") == "No: it isn't your turn.\n"
    expect send("ann", "letter a27 x\n")
      == "No: a square is a column and a row on the grid, such as c4.\n"
    expect send("ann", "join cy\n") == "No: you already have a seat.\n"
    expect send("bob", "letter a1 x\n") == "No: that square is taken.\n"
    expect send("bob", "turn b1 up\n") == "No: there's no owl on that square.\n"
    expect send("bob", "turn a1 up\n") == "No: that owl already faces that way.\n"
    expect send("bob", "turn e1 up\n") == "No: that square is off the grid.\n"
    expect send("bob", "letter a03 x\n").starts_with("bob puts X on a3.\n")
  })
}

test "when players go for one square at once, just one tile lands on it" {
  with_server(() => {
    names = ["ann", "bob", "cy"]
    start_game(names)
    _ = simulate(only: [], () => tasks.map(names, name => send(name, "owl a1 up\nowl a1 up\n")))
    board = receive("watcher")
    expect board.contains("  1  1^ .  .  .\n")
    expect board.ends_with("bob to move.\n")
  })
}

test "a player who leaves is out, and the last one left wins" {
  with_server(() => {
    start_game(["ann", "bob", "cy"])
    expect send("ann", "leave\n")
      .ends_with("[1] ann 0 (out)   [2] bob 0   [3] cy 0\nbob to move.\n")
    expect send("ann", "pass\n") == "No: you don't have a seat.\n"
    expect send("cy", "leave\n").contains("Game over: only one player is left. bob wins.\n")
  })
}

test "the owl of a player who has left is still paid, but they can't win" {
  with_server(words: "A\nAT\nCAT\n", () => {
    for name in ["ann", "bob", "cy", "di"] { _ = send(name, "join {name}\n") }
    catch_up(["ann"])
    expect send("ann", "start\n").starts_with("ann starts the game. Each turn may take 180s.\n")
    _ = send("ann", "owl b1 left\nleave\n")
    news = send("bob", "letter a1 a\n")
    expect news.contains("The owl on b1 reads A (a1-a1): 1 point to ann.\n")
    expect news.contains("Score: [1] ann 1 (out)   [2] bob 0   [3] cy 0   [4] di 0\n")

    for name in ["cy", "di"] { _ = send(name, "pass\n") }
    expect send("bob", "pass\n")
      .contains("Game over: everyone passed. bob and cy and di share the win.\n")
  })
}

test "when everyone leaves at once, the game ends once, with one winner" {
  with_server(() => {
    names = ["ann", "bob", "cy"]
    start_game(names)
    catch_up(["watcher"])
    replies = simulate(only: [], () => tasks.map(names, name => send(name, "leave\n")))
    too_late = "No: you don't have a seat.\n"
    expect replies.count(reply => reply.ends_with(too_late)) == 1

    last = replies.find_where(reply => reply.ends_with(too_late)) else panic("nobody was last")
    news = receive("watcher")
    expect news.count("Game over") == 1 and news.contains("{names[last]} wins.\n")
  })
}
