import tasks
import ../actions { repeated }

with Random = SeededLuck(1)

test "whatever players do, only a turn's beginning gives anybody more time" (
  actions: List<(Who, RaceAction)>,
) {
  var room = room_for_two()
  room.hear(ann, "start")
  for (number, action) in repeated(actions) {
    before = room.game else return
    _ = tasks.sleep(1s)
    room.act(PlayerId.person(number), action)
    game = room.game else return
    is_new_turn =
      game.race.phase() != before.race.phase() or game.race.cards_left() < before.race.cards_left()
    expect game.waiting_since == if is_new_turn { Clock.monotonic() } else { before.waiting_since }
    for seat in game.race.awaited_seats() {
      misses = room.player(game.racers[seat].id).attendance.misses
      expect room.time_allowed(seat) == if misses < 2 { 2m } else { 30s }
    }
  }
}
