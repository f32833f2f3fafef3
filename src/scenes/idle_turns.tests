// Ending a game that has gone idle.
import server/scenarios { wait }
import ./support { catch_up, receive, send, start_game, with_server }

with scenarios

const warning = "Last round, unless a tile is placed or a word is paid.\n"
const idle_ending = "Game over: three rounds without a tile or a word."

// The players take turns to make these moves. Returns what the last one's player is sent for it.
fn take_turns(names: [Str], moves: [Str]) -> Text {
  var news = ""
  for at, move in moves {
    name = names[at % names.size]
    catch_up([name])
    news = send(name, "{move}\n")
    expect not news.starts_with("No:")
  }

  news
}

// Starts a game, and plays until Ann is to move, with two idle turns to Bob's three.
fn reach_last_turn() {
  start_game(["ann", "bob"])
  moves = ["owl d1 down", "turn d1 left", "pass", "turn d1 down", "pass", "turn d1 left"]
  expect take_turns(["ann", "bob"], moves).ends_with("{warning}ann to move.\n")
  catch_up(["ann"])
}

test "the board warns of the last round once the player to move has two idle turns" {
  with_server(() => {
    start_game(["ann", "bob"])
    catch_up(["watcher"])
    _ = take_turns(["ann", "bob"], ["owl d1 down", "turn d1 left", "pass", "turn d1 down"])
    expect not receive("watcher").contains(warning)

    ending = "[2] bob 0\n{warning}bob to move.\n"
    expect send("ann", "pass\n").ends_with(ending)
    expect receive("watcher").ends_with(ending)
    expect send("watcher", "board\n").ends_with(ending)
    expect receive("newcomer").ends_with(ending)
    expect send("watcher", "help\n").contains("three idle turns")
  })
}

test "a game ends after three idle rounds, and frees its seats" {
  with_server(() => {
    reach_last_turn()
    if each("passes", "runs out of time") == "passes" {
      _ = send("ann", "pass\n")
    } else {
      wait(3m)
    }

    expect receive("bob").ends_with(
      "[2] bob 0\n{idle_ending} ann and bob share the win.\nType join and a name to play again.\n"
    )
    expect send("cy", "join cy\n").contains("cy sits down.")
  })
}

test "a tile wipes out everyone's idle turns" {
  with_server(() => {
    reach_last_turn()
    expect send("ann", "letter a1 c\n").ends_with("[2] bob 0\nbob to move.\n")
    moves = ["turn d1 up", "turn d1 down", "turn d1 up", "turn d1 down", "turn d1 up"]
    expect take_turns(["bob", "ann"], moves).ends_with("{warning}ann to move.\n")
    expect send("ann", "turn d1 down\n").contains(idle_ending)
  })
}

test "a payment to anybody wipes out idle turns, but a word that's paid for doesn't" {
  with_server(() => {
    names = ["ann", "bob"]
    start_game(names)
    moves = ["owl d1 down", "letter b1 a", "letter c1 t", "turn d1 up", "pass", "turn d1 down"]
    _ = take_turns(names, moves)
    expect take_turns(names, ["pass"]).ends_with("{warning}bob to move.\n")
    expect send("bob", "turn d1 left\n").ends_with("[1] ann 2   [2] bob 0\nann to move.\n")

    away_and_back = ["turn d1 up", "turn d1 left"]
    for _ in 0..2 { _ = take_turns(names, away_and_back) }
    expect take_turns(names, away_and_back)
      .contains("[1] ann 2   [2] bob 0\n{idle_ending} ann wins.\n")
  })
}

test "if the last idle turns are passes, the game ends because everyone passed" {
  with_server(() => {
    start_game(["ann", "bob"])
    moves = [
      "owl d1 down", "turn d1 up", "turn d1 down", "turn d1 up", "turn d1 down", "pass", "pass",
    ]
    expect take_turns(["ann", "bob"], moves)
      .contains("Game over: everyone passed. ann and bob share the win.\n")
  })
}

test "the game ends if the only player with an idle turn left leaves or is put out" {
  with_server(() => {
    start_game(["ann", "bob", "cy"])
    _ = send("ann", "owl d1 down\n")
    _ = take_turns(["bob", "cy", "ann"], ["turn d1 up", "turn d1 down", "turn d1 up"])
    _ = take_turns(["bob", "cy"], ["turn d1 down", "turn d1 up"])
    is_put_out = each(false, true)
    if is_put_out { wait(181s) } else { _ = send("ann", "turn d1 down\n") }
    expect take_turns(["bob", "cy"], ["turn d1 left", "turn d1 down"])
      .ends_with("{warning}ann to move.\n")

    if is_put_out { wait(181s) } else { _ = send("ann", "leave\n") }
    expect receive("bob").contains("{idle_ending} bob and cy share the win.\n")
  })
}
