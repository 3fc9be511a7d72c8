import ./actions { Action }

// A link of 1 Mbit/s carries twice this much in a second.
const slow_reader_bytes = 62_500

type Stranger = Int where 0 <= it <= 3
type StrangerAction = Action where it is :join | :leave | :start | :back | :discard
type BotAction = Action where it is :add_bot | :dismiss_bot1 | :start | :back_and_discard

// `inside` has the ticket of each stranger who's in the attic. The others can only try to join.
fn Lobby.act(edit self, edit tx: Tx, edit inside: Map<Int, Ticket>, who: Stranger, action: Action) {
  ticket = inside.get(who) else {
    if action is not :join { return }
    inside[who] = @join(edit tx, "attic", Name("inquisitive{who}")) catch _ { return }
    return
  }

  match action {
    :join => {}
    :leave => {
      @leave(edit tx, ticket)
      inside.swap_remove(who)
    }
    else => for line in action.lines() { @hear(edit tx, ticket, line) }
  }
}

test "an outbox stops growing at its limit" {
  var outbox = Outbox {}
  for _ in 0..100 { outbox.add("x".repeat(1_000)) }
  expect outbox.is_last and outbox.text.size < max_outbox_size + 100
  expect outbox.text.ends_with("x\n! You fell too far behind. Goodbye.\n")
}

test "nothing is kept once everybody has left, even in the middle of a race" {
  var lobby = Lobby {}, tx = Tx.for_test()
  ann = lobby.join(edit tx, "attic", "ann")
  bob = lobby.join(edit tx, "attic", "bob")
  lobby.hear(edit tx, ann, "start")
  lobby.leave(edit tx, ann)
  lobby.leave(edit tx, bob)
  expect lobby.rooms.is_empty() and lobby.outboxes.is_empty()
}

test "bots and their race go with the last person" {
  var lobby = Lobby {}, tx = Tx.for_test()
  ann = lobby.join(edit tx, "attic", "ann")
  for line in ["bot", "bot", each("look", "start")] { lobby.hear(edit tx, ann, line) }
  lobby.leave(edit tx, ann)
  expect lobby.rooms.is_empty() and lobby.outboxes.is_empty()
}

test "a room that empties forgets its count of joins" {
  var lobby = Lobby {}, tx = Tx.for_test()
  ann = lobby.join(edit tx, "attic", "ann")
  for _ in 0..9 { lobby.leave(edit tx, lobby.join(edit tx, "attic", "cy")) }
  expect lobby.join(edit tx, "attic", "cy") fails :room_busy
  lobby.leave(edit tx, ann)
  for _ in 0..20 { lobby.leave(edit tx, lobby.join(edit tx, "attic", "cy")) }
}

test "each room gets a deal of its own" {
  var lobby = Lobby {}, tx = Tx.for_test(), hands = Set<Text>()
  for room_name in [Name("attic"), "cellar", "attic"] {
    ann = lobby.join(edit tx, room_name, "ann")
    bob = lobby.join(edit tx, room_name, "bob")
    lobby.hear(edit tx, ann, "start")
    hands.add(lobby.take_outbox(ann.connection).text.cut_text("Your cards:").1 else "")
    for ticket in [ann, bob] { lobby.leave(edit tx, ticket) }
  }

  expect hands.size == 3
}

test "nobody who joins later inherits the seat, or the secrets, of someone who left" {
  var lobby = Lobby {}, tx = Tx.for_test()
  ann = lobby.join(edit tx, "attic", "ann")
  bob = lobby.join(edit tx, "attic", "bob")
  lobby.hear(edit tx, ann, "start")
  lobby.leave(edit tx, each(ann, bob))
  cy = lobby.join(edit tx, "attic", "cy")
  lobby.hear(edit tx, cy, "discard 1")
  said = lobby.take_outbox(cy.connection).text
  expect cy.connection != ann.connection and cy.connection != bob.connection
  expect said.contains("! You're watching") and not said.contains("Your cards")
}

test "whatever strangers do over and over, a slow reader can keep up with it" (
  routine: [(Stranger, StrangerAction); 8],
) {
  var lobby = Lobby {}, tx = Tx.for_test(), inside = Map<Int, Ticket>()
  ann = lobby.join(edit tx, "attic", "ann")

  // The pauses let races move on without ann, so that she's away for the last ones.
  for pause in [0s, 2m, 2m, 10s, 10s] {
    _ = tasks.sleep(pause)
    lobby.hurry(edit tx, "attic")

    // No time passes here, so this is faster than any network.
    for _ in 0..1_000 {
      for (who, action) in routine { lobby.act(edit tx, edit inside, who, action) }
    }

    outbox = lobby.take_outbox(ann.connection)
    expect not outbox.is_last and outbox.text.size <= slow_reader_bytes
  }
}

test "whatever a stranger does with bots, a slow reader can keep up with it" (
  routine: [BotAction; 6],
) {
  var lobby = Lobby {}, tx = Tx.for_test(), inside = Map<Int, Ticket>()
  ann = lobby.join(edit tx, "attic", "ann")
  inside[0] = lobby.join(edit tx, "attic", "inquisitive")
  for pause in [0s, 2m, 2m, 1s, 1s, 10s, 10s] {
    _ = tasks.sleep(pause)
    lobby.hurry(edit tx, "attic")
    for _ in 0..500 {
      for action in routine { lobby.act(edit tx, edit inside, 0, action) }
    }

    outbox = lobby.take_outbox(ann.connection)
    expect not outbox.is_last and outbox.text.size <= slow_reader_bytes
  }
}
