import tasks

with Random = SeededLuck(1)

type Tenths = Int where 0 <= it <= 12

// Joining

test "a join is refused as busy just when ten have got in within ten seconds" (gaps: [Tenths; 40]) {
  var room = Room(), got_in = [Clock.monotonic()].list()
  room.join(ann, "ann")
  for gap in gaps {
    _ = tasks.sleep(100ms * gap)
    now = Clock.monotonic()
    expect room.join(cy, "ann") fails :name_taken
    if got_in.count(time => now - time < 10s) >= 10 {
      expect room.join(cy, "cy") fails :room_busy
    } else {
      room.join(cy, "cy")
      room.leave(cy)
      got_in.push(now)
    }
  }
}

test "a room that's both full and busy says that it's full" {
  var room = Room()
  for number in 1..=10 {
    room.join(PlayerId.person(number), Name("p{number}"))
    if number <= 5 { room.leave(PlayerId.person(number)) }
  }

  expect room.join(ann, "ann") fails :room_full
  room.leave(PlayerId.person(10))
  expect room.join(ann, "ann") fails :room_busy
}

test "someone who comes late watches, and races next time" {
  var room = racing_room()
  room.join(cy, "cy")
  expect room.reply(cy, each("discard 1", "back red gold")).starts_with("! You're watching")
  expect not room.reply(cy, "look").contains("Your cards")
  while room.game is not none { room.take_turn() }
  expect room.player(cy).sugar == 0
  expect room.reply(cy, "start").starts_with("A new race! Turns go bob, cy, ann.")
}

// Leaving

test "the race goes on without someone who leaves, and nobody can take their seat" {
  var room = racing_room()
  room.leave(ann)
  expect text_for(room.take_messages(), bob).starts_with("ann leaves.\nann discards.\n")
  expect room.reply(bob, "discard 1").starts_with("bob discards.\nann discards.\n")
  expect room.join(cy, "ann") fails :name_taken
  room.leave(bob)
  expect room.is_empty() and room.game is none and room.take_messages() == []
}

test "someone who leaves before backing doesn't hold up the start" {
  var room = room_for_two()
  room.hear(ann, "start")
  room.hear(ann, "back red gold")
  room.leave(bob)
  expect text_for(room.take_messages(), ann).ends_with("Your turn.")
}
