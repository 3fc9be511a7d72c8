import tasks
import ../actions { Action, repeated }
import ../rigged

with Random = SeededLuck(1)

type Person = Int where 0 <= it <= 5
type BotCount = Int where 1 <= it <= 4

type BotAction = Action
  where it is :join | :leave | :add_bot | :dismiss(_) | :start | :back_and_discard | :wait(_)

// It's bot1's turn in a race against ann.
fn room_with_bot_to_play(race: Race) -> Room {
  var room = Room()
  room.join(ann, "ann")
  room.hear(ann, "bot")
  room.player(bot1).deals_waited = 1
  room.hear(ann, "start")
  room.current().race = race
  _ = room.take_messages()
  room
}

// Deals bot1 the same cards and luck whatever `seed` is, while ann, who only discards, gets others.
// Returns its bet and what a watcher hears, at each tenth of a second until the results.
fn watch_bot(own_seed: Int, seed: Int) -> List<Text> {
  reseed(own_seed)
  own = random_cards()
  reseed(seed)
  (anns, anns_bet) = (random_cards(), luck.random_bet())
  var room = room_with_bot_to_play(rigged.race_giving(own, anns))
  room.join(cy, "cy")
  room.hear(ann, "back {anns_bet.first.name} {anns_bet.second.name}")

  reseed(own_seed)
  var heard = List<Text>()
  while room.game is some(game) {
    if game.race.bet(0) is some(bet) { heard.push("{bet}") }
    if game.race.phase() == :turn(1) {
      room.hear(ann, "discard {1 + seed % game.race.hand(1).size}")
    }

    _ = tasks.sleep(100ms)
    room.hurry()
    heard.push(text_for(room.take_messages().filter(message => not is_result(message.text)), cy))
  }

  heard
}

test "a bot that has no move, or whose best is too fine, discards after its usual pause" {
  moves = each([Move.release(20), :release(40)].list(), rigged.fine_moves)
  var room = room_with_bot_to_play(rigged.race_after(moves, [cards.Card.release; 5]))
  _ = tasks.sleep(990ms)
  expect not room.is_overdue()
  _ = tasks.sleep(10ms)
  room.hurry()
  messages = room.take_messages()
  expect text_for(messages, ann).starts_with("bot1 discards.\nYou back red and gold.\n")
  expect text_for(messages, bot1) == "bot1 discards.\nWaiting for ann to play."
}

test "a bot's bet, moves and pauses don't depend on anybody else's cards or bet, or on the deck" (
  own_seed: u8,
  seed: u8,
) {
  heard = watch_bot(own_seed, seed)
  expect heard == watch_bot(own_seed, Int(seed) + 1)
  expect heard.any(text => text.starts_with("bot1 walks"))
}

test "whatever people do with bots, they keep their seats and sugar, and bots keep to the rules" (
  bots: BotCount,
  actions: List<(Person, BotAction)>,
) {
  var room = Room(), won = Map<PlayerId, Int>()
  var ids = List.filled_by(6, at => PlayerId.person(at + 1))
  room.join(ann, "ann")
  for _ in 0..bots { room.hear(ann, "bot") }

  // Five people can each miss two turns, and bots take a second for each of the 78 cards.
  var ending: List<(Person, BotAction)> = [(0, :start)]
  ending.grow_by(10, (0, :wait(130)))
  for (person, action) in repeated(actions) + ending {
    (id, before, was_racing) = (ids[person], room.people(), room.game is not none)
    if id == ann and action == :leave { continue }  // She keeps the room going.
    room.act(id, action)
    if not room.is_here(id) { ids[person] = PlayerId.person(id.connection() + 6) }
    expect before.all(player => room.is_here(player.id) or (player.id == id and action == :leave))
    if not was_racing and room.game is not none {
      expect before.all(player => room.current().seat_of(player.id) is not none)
      expect room.players.size == room.current().racers.size
    }

    messages = room.take_messages()
    expect not messages.any(message => message.to is :bot(_) and message.text.starts_with("! "))
    won.retain((known, _) => room.is_here(known))
    for player in room.players {
      won.get_or_insert(player.id, 0) += announced_win(text_for(messages, player.id), player.name)
      expect player.sugar == won[player.id]
        and (player.attendance.misses == 0 or player.id is :person(_))
    }
  }

  expect room.game is none
}
