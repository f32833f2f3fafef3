// Players and watchers who read slowly, or not at all.
import net
import tasks
import server/scenarios { checkpoint, close, send_sigterm, wait, write_bytes_until }
import ./support {
  catch_up, connect_from, join_for_key, listed, longest_remark, no_seats, receive, receive_all,
  send, start_game, start_game_for_key, with_server,
}

with scenarios

const joins_and_leaves = "join {"e".repeat(16)}\nleave\n".repeat(5)
const long_questions = "help\n".repeat(150)  // The answers are more than the network will hold.
const missed = "You missed some news.\n"

// Every half second, each of these connections sends its own text and reads all that it has been
// sent, and Ann reads up to `sip` bytes.
fn flood(time: Duration, eve: [net.Conn], texts: [Text], ann: net.Conn, sip: Int) {
  var ignored = List<u8>()
  for _ in 0..time.ms() / 500 {
    for at, text in texts { _ = Net.write(eve[at], text) }
    _ = tasks.sleep(500ms)
    _ = receive_all(eve)
    if sip > 0 { _ = Net.read_some(ann, edit ignored, sip) }
  }
}

test "a player who stops reading delays nobody else" {
  with_server(() => {
    start_game(["ann", "bob", "cy"])

    // Cy reads the first burst of replies. The rest are more than the network will hold.
    _ = write_bytes_until("cy", "help\n".repeat(400), 1ms, _ => true)
    wait(10s)
    expect send("ann", "pass\n").ends_with("bob to move.\n")
    expect send("bob", "owl a1 up\n").ends_with("cy to move.\n")
    wait(100s)
    expect receive("bob") == ""
    wait(81s)
    expect receive("bob").ends_with("ann to move.\n")
  })
}

test "a player who reads slowly, or not at all, keeps their seat through seven minutes of talk" {
  set_time_limit(120s)
  with_server(() => {
    ann = connect_from("home", 1, "join ann\n")
    eve = connect_from("eve", 7, "")
    (sip, seated) = each((2000, 5), (0, 6))
    for at in 0..seated {
      _ = send(eve[at], "join {"e".repeat(15)}{Char(u8('f' + at))}\n")
    }

    _ = send(eve[seated], longest_remark.repeat(100))
    texts = List.filled(seated, longest_remark) + [longest_remark.repeat(5), joins_and_leaves]
    flood(7m, eve, texts[..7], ann[0], sip)

    catch_up(ann)
    expect send(ann[0], "join ann\n") == "No: you already have a seat.\n"
  })
}

test "however a player's link comes to be full, they may leave it unread for an hour" {
  set_time_limit(120s)
  with_server(["--turn-time", "2h"], () => {
    way_in = if each(true, false) { "join ann\n" } else { join_for_key("ann") }
    ann = connect_from("home", 1, way_in)
    eve = connect_from("eve", 2, "")
    _ = send(eve[1], each("", "join eve\nstart\n"))
    match each("replies", "replies that are slowed", "remarks") {
      "replies" => _ = Net.write(ann[0], long_questions)
      "replies that are slowed" => _ = Net.write(ann[0], "\n".repeat(200) + long_questions)
      else => flood(1m, eve, [longest_remark.repeat(5)], ann[0], 0)
    }

    wait(1h)
    catch_up(ann)
    expect send(ann[0], "join ann\n") == "No: you already have a seat.\n"
  })
}

test "a player who misses the start of their game is shown it, and can play" {
  set_time_limit(120s)
  with_server(() => {
    ann = connect_from("home", 1, "join ann\n")
    var others = connect_from("eve", 1, "")
    others.append(connect_from("bob", 1, ""))
    flood(7m, others, [joins_and_leaves], ann[0], 0)
    catch_up(others)
    start = send(others[1], "join bob\nstart\n")
    expect start.ends_with("ann to move.\n") and not start.contains(missed)

    (older, shown) = receive(ann[0]).cut_text(missed)
    expect older.ends_with(".\n") and not older.contains("bob")
    expect (shown else "").lines() == [
      "You're at main.",
      "",
      "     a  b  c  d",
      "  1  .  .  .  .",
      "  2  .  .  .  .",
      "  3  .  .  .  .",
      "  4  .  .  .  .",
      "",
      "Score: [1] ann 0   [2] bob 0",
      "ann to move.",
    ]

    news = send(ann[0], "letter a1 c\n")
    expect news.starts_with("ann puts C on a1.\n") and not news.contains(missed)
    expect receive(others[1]) == news
  })
}

test "a player who misses the end of their game is shown the free seats, and can ask for the board" {
  set_time_limit(120s)
  with_server(["--turn-time", "2h"], () => {
    ann = connect_from("home", 1, "join ann\n")
    rejoin = join_for_key("bob")
    _ = send("bob", "start\n")

    // Remarks fill her link, and then Bob's comings and goings make over 64 KB of news.
    flood(1m, connect_from("eve", 1, ""), [longest_remark.repeat(5)], ann[0], 0)
    for _ in 0..1700 {
      close("bob")
      _ = write_bytes_until("bob", rejoin, 1s, reply => reply.bytes().contains("bob is back."))
    }

    expect send("bob", "leave\n").contains("Game over")
    wait(50s)
    (older, shown) = receive(ann[0]).cut_text(missed)
    expect older.ends_with(".\n") and not older.contains("Game over")
    expect shown == "You're at main.\n{no_seats}"
    expect send(ann[0], "board\n").ends_with("Game over: only one player is left. ann wins.\n")
  })
}

test "somebody who has no seat, or has lost it, is dropped after a minute without reading" {
  with_server(["--turn-time", "2h"], () => {
    rejoin = start_game_for_key()
    way_out = each("never sat", "game ends", "seat is taken over")
    way_in = if way_out == "never sat" { "" } else { rejoin }
    stalled = connect_from("home", 1, "{way_in}{long_questions}quit\n")
    if way_out != "never sat" {
      wait(5m)
      _ = if way_out == "game ends" { send("bob", "leave\n") } else { send("ann again", rejoin) }
    }

    is_in_time = each(true, false)
    wait(if is_in_time { 55s } else { 62s })
    expect receive(stalled[0]).ends_with("Goodbye.\n") == is_in_time
  })
}

test "a player who isn't reading can still lose their connection" {
  with_server(() => {
    var ann = connect_from("home", 1, "join ann\n{long_questions}")
    wait(5m)
    catch_up(["bob"])
    _ = ann.pop()
    expect receive("bob") == "ann leaves. {no_seats}"
  })
}

test "a line that a player finishes while they aren't reading isn't late" {
  with_server(() => {
    ann = connect_from("home", 1, "join ann\ncheck c")
    eve = connect_from("eve", 1, "")
    flood(1m, eve, [longest_remark.repeat(5)], ann[0], 0)
    _ = Net.write(ann[0], "at\n")
    wait(20m)
    expect receive(ann[0]).contains(listed)
  })
}

test "a player who isn't reading doesn't hold up a shutdown" {
  with_server(() => {
    _ann = connect_from("home", 1, "join ann\n{long_questions}")
    since = checkpoint()
    send_sigterm()
    expect since.exit_codes() == [0]
    expect checkpoint().at - since.at < 5000
  })
}
