// What `cards` lists.
import tasks
import ../rigged

with Random = SeededLuck(1)

const whole_list = """
  Still to come:
    walk red    7, 7, 9, 9, 9, 11, 11, 13
    walk gold   7, 7, 9, 9, 9, 11, 11, 13
    walk green  7, 7, 9, 9, 9, 11, 11, 13
    walk blue   7, 7, 9, 9, 9, 11, 11, 13
    walk black  7, 7, 9, 9, 9, 11, 11, 13
    walk ANY    6, 6, 6, 6, 6, 6, 6, 6
    8 pins, 14 stretches, 8 releases
  """

type Way = chooses | misses | leaves | is_a_bot

// Returns the rows of a player's answer to `cards` that aren't as at the deal.
fn Room.changed_rows(edit self, id: PlayerId) -> List<Text> {
  reply = @reply(id, "cards")
  (rows, at_deal) = (reply.lines(), whole_list.lines())
  expect rows.size == at_deal.size
  List.filled_by(rows.size, at => at).filter(at => rows[at] != at_deal[at]).map(at => "{rows[at]}")
}

// Ann and bob have taken these turns, and the next cards to be dealt them were `spare`.
fn room_after(turns: [Text], spare: [cards.Card]) -> Room {
  needed = turns.map(line => {
    some(:play(move)) = commands.parse(line) else panic("it's a move")
    rigged.card_for(move)
  })

  var room = room_for_two()
  room.hear(ann, "start")
  room.current().race = rigged.race_dealing(needed + spare)
  for id in [ann, bob] { room.hear(id, "back red gold") }
  for at, line in turns {
    expect not room.reply([ann, bob][at % 2], line).starts_with("! ")
  }

  room
}

test "cards needs a race, and gives its asker alone the whole deck at the deal" {
  var room = room_for_two()
  expect room.reply(ann, "cards") == "! No race is on. Type start to deal one."
  _ = room.reply(ann, "start")
  for id in [ann, bob] {
    room.hear(id, "cards")
    expect room.take_messages() == [Message { to: id, text: whole_list }]
  }
}

test "cards gives racers and watchers the same list, less what's played but not what's refused" {
  var room = room_after(["walk red 9", "walk gold 6", "pin 30", "stretch 30 40 2"], [:pin])
  rows: List<Text> = [
    "  walk red    7, 7, 9, 9, 11, 11, 13",
    "  walk ANY    6, 6, 6, 6, 6, 6, 6",
    "  7 pins, 13 stretches, 8 releases",
  ]
  for id in [ann, bob] { expect room.changed_rows(id) == rows }
  room.join(cy, "cy")
  expect room.changed_rows(cy) == rows

  before = room.current().race
  expect room.reply(ann, "pin 20") == "! {Snag.pin_there.reason}"
  expect room.changed_rows(ann) == rows
  expect room.current().race == before and before.phase() == :turn(0)
  expect room.reply(ann, "cards red") == "! I don't know that command. Type help for a list."
}

test "cards keeps the row of an ant that's home" {
  turns = [13, 11, 11, 9, 9, 7].map(steps => "walk red {steps}")
  var room = room_after(turns, [])
  expect room.current().race.home == [:red]
  expect room.changed_rows(each(ann, bob)) == ["  walk red    7, 9"]
}

test "cards still names a kind of card that has run out" {
  turns = List.filled(8, Text("walk blue 6")) + [1, 2, 3, 5, 6, 7, 8].map(mark => "pin {mark}")
  var room = room_after(turns, [:pin])
  expect room.changed_rows(ann) == ["  walk ANY    none", "  1 pin, 14 stretches, 8 releases"]
  room.hear(bob, "pin 9")
  expect room.changed_rows(ann) == ["  walk ANY    none", "  0 pins, 14 stretches, 8 releases"]
}

test "cards counts what a bot plays, and each race has a list of its own" {
  var room = Room()
  room.join(ann, "ann")
  for line in ["bot", "start"] { room.hear(ann, line) }
  room.current().race = rigged.race_dealing([
    :walk(:red, 7),
    :walk(:green, 11),
    :pin,
    :walk(:green, 7),
    :pin,
    :walk(:blue, 7),
    :pin,
    :walk(:blue, 7),
    :pin,
    :walk(:gold, 7),
  ])
  room.hear(ann, "back red gold")
  room.pass_time(1)
  room.hear(ann, "walk red 7")
  room.pass_time(1)
  expect room.changed_rows(ann)
    == ["  walk red    7, 9, 9, 9, 11, 11, 13", "  walk green  7, 7, 9, 9, 9, 11, 13"]

  room.pass_time(400)
  expect room.reply(ann, "cards") == "! No race is on. Type start to deal one."
  room.hear(ann, "start")
  expect room.reply(ann, "cards") == whole_list
}

test "however a card is discarded, it stays on everybody else's list of cards to come" (
  seed: u8,
  way: Way,
) {
  reseed(seed)
  var room = Room()
  room.join(bob, "bob")
  if way == :is_a_bot { room.hear(bob, "bot") } else { room.join(ann, "ann") }
  for line in ["start", "back red gold"] { room.hear(bob, line) }
  room.join(cy, "cy")
  match way {
    :chooses | :misses => room.hear(ann, "back red gold")
    :leaves => room.leave(ann)
    :is_a_bot => room.pass_time(1)
  }

  var discards = 0
  loop {
    game = copy (room.game else break)
    :turn(seat) = game.race.phase() else panic("the race has begun")
    (bobs, cys) = (room.reply(bob, "cards"), room.reply(cy, "cards"))
    if seat == 0 {
      room.hear(bob, "discard 1")
    } else if way == :chooses {
      room.hear(ann, "discard {game.race.hand(1).size}")
    } else {
      _ = tasks.sleep(time_to_move)
      room.hurry()
    }

    said = text_for(room.take_messages(), cy)
    if room.game is none or not said.contains(" discards.") { continue }
    discards += 1
    expect room.reply(cy, "cards") == cys

    // Bob's list only ever loses his own discard.
    lost = game.race.still_to_come(0).size - room.current().race.still_to_come(0).size
    expect lost == if seat == 0 { 1 } else { 0 }
    expect (room.reply(bob, "cards") == bobs) == (seat != 0)
  }

  expect discards > 0
}
