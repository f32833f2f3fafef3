import tasks

// A change is charged to the connection that makes it, which is ended if it goes over its limit.
test "a player doesn't pay in memory for the backlogs of watchers who have stopped reading"
    with Shared = new(7, 3m) {
  player = shared_state.change(Shared, (club, tx) => club.connect(edit tx))
  for _ in 1..1000 {
    _ = shared_state.change(Shared, (club, tx) => club.connect(edit tx))
  }

  everyone = shared_state.read(Shared, club => club.room_of(player).present)
  for _ in 0..30 {
    shared_state.change(
      Shared,
      (club, tx) => club.outboxes.tell_all(edit tx, everyone, "x".repeat(2000)),
    )
  }

  tasks.isolated(limits: tasks.Limits { memory: 4 << 20 }, () => {
    shared_state.change(Shared, (club, tx) => club.join(edit tx, player, "ann"))
  })

  expect shared_state.read(Shared, club => club.room_of(player).seat_of(player)) == 0
}
