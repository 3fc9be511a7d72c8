test "an outbox stops growing at its limit" {
  var outbox = Outbox {}
  for _ in 0..100 { outbox.add("x".repeat(1_000)) }
  expect outbox.is_last and outbox.text.size < max_outbox_size + 100
  expect outbox.text.ends_with("x\n! You fell too far behind. Goodbye.\n")
}

test "nothing is kept once everybody has left, even in the middle of a race" {
  var lobby = Lobby {}, tx = Tx.for_test()
  ann = lobby.join(edit tx, "attic", "ann")
  bob = lobby.join(edit tx, "attic", "bob")
  lobby.hear(edit tx, ann, "start")
  lobby.leave(edit tx, ann)
  lobby.leave(edit tx, bob)
  expect lobby.rooms.is_empty() and lobby.outboxes.is_empty()
}
