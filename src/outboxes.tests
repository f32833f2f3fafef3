test "a client that falls far behind is cut off, and the others miss nothing" {
  var outboxes = Outboxes.new(), tx = Tx.for_test()
  slow = outboxes.open()
  quick = outboxes.open()
  page = "x".repeat(40_000)
  for _ in 0..5 {
    outboxes.tell_all(edit tx, Set.of([slow, quick]), page)
    expect outboxes.collect(quick) == Delivery { text: page }
  }

  expect outboxes.collect(slow)
    == Delivery { text: "{page}{page}You fell too far behind. Goodbye.\n", is_last: true }
}

test "one long reply isn't a backlog" {
  var outboxes = Outboxes.new(), tx = Tx.for_test()
  client = outboxes.open()
  outboxes.tell(edit tx, client, "x".repeat(2 * max_backlog))
  expect not outboxes.collect(client).is_last
}
