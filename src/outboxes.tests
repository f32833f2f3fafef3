test "a watcher who falls far behind is cut off, and the others miss nothing" {
  var outboxes = Outboxes.new(), tx = Tx.for_test()
  slow = outboxes.open()
  quick = outboxes.open()
  page = "x".repeat(40_000)
  for _ in 0..5 {
    outboxes.tell_all(edit tx, Set.of([slow, quick]), [], page)
    expect outboxes.collect(quick) == Delivery { text: page }
  }

  expect outboxes.collect(slow)
    == Delivery { text: "{page}{page}You fell too far behind. Goodbye.\n", is_last: true }
}

test "a player who falls far behind misses news, but no reply, and a goodbye comes last" {
  var outboxes = Outboxes.new(), tx = Tx.for_test()
  player = outboxes.open()
  page = "x".repeat(40_000)
  for _ in 0..5 { outboxes.tell_all(edit tx, Set.of([player]), [player], page) }
  outboxes.tell(edit tx, player, "Reply.")
  outboxes.dismiss(edit tx, player, "Goodbye.")
  expect outboxes.has_missed_news(player)
  expect outboxes.collect(player, recap: "Recap.")
    == Delivery { text: "{page}{page}Reply.Recap.Goodbye.", is_last: true }
}

test "one long reply isn't a backlog" {
  var outboxes = Outboxes.new(), tx = Tx.for_test()
  client = outboxes.open()
  outboxes.tell(edit tx, client, "x".repeat(2 * max_backlog))
  expect not outboxes.collect(client).is_last
}

test "a client that falls far behind on remarks misses some, but no news" {
  var outboxes = Outboxes.new(), tx = Tx.for_test()
  slow = outboxes.open()
  quick = outboxes.open()
  page = "x".repeat(40_000)
  for _ in 0..5 {
    outboxes.pass_on_remark(edit tx, Set.of([slow, quick]), page)
    expect outboxes.collect(quick) == Delivery { text: page }
  }

  players: List<Client> = if each(true, false) { [slow] } else { [] }
  outboxes.tell_all(edit tx, Set.of([slow]), players, "News.")
  outboxes.tell(edit tx, slow, "Reply.")
  expect not outboxes.has_missed_news(slow)
  expect outboxes.collect(slow) == Delivery { text: "{page}{page}News.Reply." }
  outboxes.pass_on_remark(edit tx, Set.of([slow]), "hello")
  expect outboxes.collect(slow) == Delivery { text: "hello" }
}

test "no remark follows a goodbye" {
  var outboxes = Outboxes.new(), tx = Tx.for_test()
  client = outboxes.open()
  outboxes.dismiss(edit tx, client, "Goodbye.")
  outboxes.pass_on_remark(edit tx, Set.of([client]), "hello")
  expect outboxes.collect(client) == Delivery { text: "Goodbye.", is_last: true }
}
