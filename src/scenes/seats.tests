// Taking a seat, giving it up and starting a game.
import tasks
import server/scenarios { close }
import ./support { catch_up, no_seats, receive, send, with_server }

with scenarios

test "everyone sees who sits down and who leaves" {
  with_server(() => {
    expect receive("ann").lines() == [
      "Which Way the Owl Faces. Type help for the rules.",
      "Nobody has a seat. Type join and a name to take one.",
    ]
    expect send("ann", "join Ann\n").lines()[1..]
      == ["ann sits down. Seated: ann. Waiting for another player."]
    expect send("ann", "join anne\n") == "No: you already have a seat.\n"

    _ = send("bob", "join bob\n")
    close("bob")
    expect receive("ann").lines() == [
      "bob sits down. Seated: ann, bob. Any of them can type start.",
      "bob leaves. Seated: ann. Waiting for another player.",
    ]
    expect send("ann", "leave\n").starts_with("ann leaves. Nobody has a seat.")
  })
}

test "a player can't be called nobody or everyone, but a table can" {
  with_server(() => {
    catch_up(["ann", "bob"])
    confusing = "No: that name would be confusing. Choose another.\n"
    for name in ["nobody", "EveryOne"] { expect send("ann", "join {name}\n") == confusing }
    expect receive("bob") == ""
    expect send("ann", "join nobodyelse\n").contains("nobodyelse sits down.")
    expect send("ann", "join nobody\n") == confusing

    _ = send("cy", "join cy\nstart\n")
    catch_up(["bob"])
    expect send("bob", "join everyone\n") == confusing
    expect send("bob", "open nobody\n") == "You're at nobody.\n{no_seats}"
  })
}

test "of the clients that ask for one name at once, just one gets it" {
  with_server(() => {
    replies = simulate(only: [], () => tasks.map_index(3, i => send("client-{i}", "join ann\n")))
    expect replies.count(reply => reply.contains("No: that name is taken.")) == 2
  })
}

test "a game needs two players, and starts by itself with eight" {
  with_server(() => {
    expect send("a", "join a\nstart\n").ends_with("No: a game needs at least two players.\n")
    expect send("b", "start\n").ends_with("No: you don't have a seat.\n")
    for name in ["b", "c", "d", "e", "f", "g", "h"] { _ = send(name, "join {name}\n") }
    expect receive("a").ends_with("[8] h 0\na to move.\n")
  })
}

test "play goes in the order of joining, even if somebody leaves before the game" {
  with_server(() => {
    for name in ["ann", "bob", "cy", "di"] { _ = send(name, "join {name}\n") }
    _ = send("ann", "leave\njoin ann\n")
    close("bob")
    expect send("ann", "start\n").ends_with("[1] cy 0   [2] di 0   [3] ann 0\ncy to move.\n")
  })
}
