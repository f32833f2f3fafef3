import tasks
import ./helpers { key_in }

// A change is charged to the connection that makes it, which is ended if it goes over its limit.
test "a player doesn't pay in memory for the backlogs of watchers who have stopped reading"
    with Shared = new(7, 3m) {
  player = shared_state.change(Shared, (club, tx) => club.connect(edit tx))
  for _ in 1..1000 {
    _ = shared_state.change(Shared, (club, tx) => club.connect(edit tx))
  }

  everyone = shared_state.read(Shared, club => club.table_of(player).present)
  for _ in 0..30 {
    shared_state.change(
      Shared,
      (club, tx) => club.outboxes.tell_all(edit tx, everyone, [], "x".repeat(2000)),
    )
  }

  tasks.isolated(limits: tasks.Limits { memory: 4 << 20 }, () => {
    shared_state.change(Shared, (club, tx) => club.join(edit tx, player, "ann"))
  })

  expect shared_state.read(Shared, club => club.table_of(player).seat_of(player)) == 0
}

test "somebody who is 64 KB behind as they take or leave a seat stays, and misses no key"
    with Shared = new(3, 3m) {
  action = each("joins", "takes the last seat", "rejoins at another table", "leaves")
  (delivery, shown) = shared_state.change(Shared, (club, tx) => {
    ann = club.connect(edit tx)
    bob = club.connect(edit tx)
    club.open(edit tx, bob, "home", "den", none)
    club.join(edit tx, bob, "bob")
    key = Guess(key_in(club.collect(bob).text) else panic("no key was sent"))
    if action == "leaves" { club.join(edit tx, ann, "ann") }
    if action == "takes the last seat" {
      for size in 1..=7 { club.join(edit tx, club.connect(edit tx), "e".repeat(size)) }
    }

    club.outboxes.tell_all(edit tx, Set.of([ann]), [], "x".repeat(70_000))
    match action {
      "leaves" => club.leave(edit tx, ann)
      "rejoins at another table" => club.rejoin(edit tx, ann, key)
      else => club.join(edit tx, ann, "ann")
    }

    backlog = club.collect(ann)
    club.go(edit tx, ann, club.places.at(ann))
    (backlog, club.collect(ann).text)
  })

  expect not delivery.is_last and delivery.text.ends_with("You missed some news.\n{shown}")
  expect (key_in(delivery.text) is not none) == (action != "rejoins at another table")
}
