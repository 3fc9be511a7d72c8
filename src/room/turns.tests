import tasks
import ../actions { repeated }

with Random = SeededLuck(1)

test "a stand-in may back any two ants, whether its racer has left or run out of time" {
  has_left = each(true, false)
  var backed = Set<Text>()
  for _ in 0..200 {
    var room = room_for_two()
    room.hear(ann, "start")
    room.hear(ann, "back red gold")
    if has_left { room.leave(bob) }
    _ = tasks.sleep(time_to_move)
    room.hurry()
    bet = room.current().race.bet(1) else panic("the race has begun")
    backed.add("{bet}")
  }

  expect backed.size == 20
}

test "whatever players do, a race only waits for someone who's here, and then ends" (
  seed: u8,
  actions: List<(Who, RaceAction)>,
) {
  reseed(seed)
  var room = room_for_two()
  _ = room.reply(ann, "start")
  for (number, action) in repeated(actions) {
    room.act(PlayerId.person(number), action)
    expect room.take_messages().all(message => room.is_here(message.to))
    game = room.game else continue
    expect game.race.awaited_seats().size > 0
    expect game.race.awaited_seats().all(seat => room.is_here(game.racers[seat].id))
  }

  for _ in 0..7 {
    _ = tasks.sleep(time_to_move)
    room.hurry()
  }

  expect room.game is none
}
