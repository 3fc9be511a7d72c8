test "an outbox stops growing at its limit" {
  var outbox = Outbox {}
  for _ in 0..100 { outbox.add("x".repeat(1_000)) }
  expect outbox.is_last and outbox.text.size < max_outbox_size + 100
  expect outbox.text.ends_with("x\n! You fell too far behind. Goodbye.\n")
}

test "nothing is kept once everybody has left, even in the middle of a race" {
  var lobby = Lobby {}, tx = Tx.for_test()
  ann = lobby.join(edit tx, "attic", "ann")
  bob = lobby.join(edit tx, "attic", "bob")
  lobby.hear(edit tx, ann, "start")
  lobby.leave(edit tx, ann)
  lobby.leave(edit tx, bob)
  expect lobby.rooms.is_empty() and lobby.outboxes.is_empty()
}

test "each room gets a deal of its own" {
  var lobby = Lobby {}, tx = Tx.for_test(), hands = Set<Text>()
  for room_name in [Name("attic"), "cellar", "attic"] {
    ann = lobby.join(edit tx, room_name, "ann")
    bob = lobby.join(edit tx, room_name, "bob")
    lobby.hear(edit tx, ann, "start")
    hands.add(lobby.take_outbox(ann.player).text.cut_text("Your cards:").1 else "")
    for ticket in [ann, bob] { lobby.leave(edit tx, ticket) }
  }

  expect hands.size == 3
}

test "nobody who joins later inherits the seat, or the secrets, of someone who left" {
  var lobby = Lobby {}, tx = Tx.for_test()
  ann = lobby.join(edit tx, "attic", "ann")
  bob = lobby.join(edit tx, "attic", "bob")
  lobby.hear(edit tx, ann, "start")
  lobby.leave(edit tx, each(ann, bob))
  cy = lobby.join(edit tx, "attic", "cy")
  lobby.hear(edit tx, cy, "discard 1")
  said = lobby.take_outbox(cy.player).text
  expect cy.player != ann.player and cy.player != bob.player
  expect said.contains("! You're watching") and not said.contains("Your cards")
}
