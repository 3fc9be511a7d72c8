import tasks
import ../actions { repeated }

with Random = SeededLuck(1)

type Turn = Int where 0 <= it <= 77
type Fate = stays | goes_away | leaves_before_backing | leaves_on_turn(Turn)

test "a race pays each player once for their two ants, and the totals carry over" {
  var room = racing_room()
  while room.game is not none { room.take_turn() }
  said = text_for(room.take_messages(), bob)
  expect said.lines()
      .filter(line => line.ends_with("to the sugar!"))
      .map(line => line.words().get(2))
    == ["green", "red", "blue"]
  expect said.contains(": 55\ngreen") and said.contains(": 57\n29 cards left")  // gold, and black
  expect said.lines().last_items(9).join("\n") == """
    The race is over!
      1st green pays 10
      2nd red   pays 6
      3rd blue  pays 3
      4th black pays 1
      5th gold  pays 0
    ann backed red and gold, and wins 6.
    bob backed gold and blue, and wins 3.
    Sugar so far: ann 6, bob 3. Type start to race again.
    """
  expect said.lines().all(line => line.size <= 80)
  expect room.reply(ann, "discard 1").starts_with("! No race is on.")

  // Nobody moves in the second race, so every ant shares first place.
  room.hear(bob, "start")
  room.hear(ann, "back red gold")
  room.leave(bob)
  for _ in 0..39 { room.hear(ann, "discard 1") }
  expect text_for(room.take_messages(), ann).contains("Sugar so far: ann 14.")
}

test "whatever players do, their sugar is just what the results have announced" (
  actions: List<(Who, RaceAction)>,
) {
  var room = racing_room(), won = Map<PlayerId, Int>(), ids = [ann, bob, cy]
  for (number, action) in repeated(actions) + List.filled(7, (Who(1), RaceAction(:stall))) {
    id = ids[number - 1]
    room.act(id, action)

    // As in the lobby, someone who comes back has a new id.
    if not room.is_here(id) { ids[number - 1] = PlayerId.person(id.connection() + 3) }
    messages = room.take_messages()
    for player in room.players {
      won.get_or_insert(player.id, 0) += announced_win(text_for(messages, player.id), player.name)
      expect player.sugar == won[player.id]
    }
  }
}

test "whoever leaves or is away, the results give each racer just what they're paid" (
  seed: u8,
  fates: [Fate; 4],
) {
  reseed(seed)
  var room = Room()
  racers = List.filled_by(4, at => Racer { id: PlayerId.person(at + 1), name: Name("p{at}") })
  for racer in racers { room.join(racer.id, racer.name) }
  room.hear(ann, "start")
  watcher = PlayerId.person(5)
  room.join(watcher, "watcher")
  for seat, racer in racers {
    if fates[seat] == :leaves_before_backing {
      room.leave(racer.id)
      continue
    }

    room.hear(racer.id, "back {Ant.all[seat].name} black")
  }

  for turn in 0..78 {
    for seat, racer in racers {
      if room.game is not none and fates[seat] == :leaves_on_turn(turn) { room.leave(racer.id) }
    }

    :turn(seat) = (room.game else break).race.phase() else panic("the race has begun")
    if fates[seat] != :goes_away {
      room.take_turn()
      continue
    }

    _ = tasks.sleep(time_to_move)
    room.hurry()
  }

  said = text_for(room.take_messages(), watcher)
  for racer in racers {
    [line] = said.lines().filter(line => line.starts_with("{racer.name} backed ")) else {
      panic("the results give each racer one line")
    }

    expect line.ends_with(
      if room.is_here(racer.id) {
        ", and wins {room.player(racer.id).sugar}."
      } else {
        ", but left and wins nothing."
      }
    )
  }
}
