import tasks
import ../actions { Action, repeated }

with Random = SeededLuck(1)

type Rejoiner = quits_afterward | quits_in_the_race | is_a_bot
type SeatAction = Action where it is :join | :leave | :add_bot | :dismiss(_) | :start

// Deals a race, and returns the order of its turns.
fn Room.deal_race(edit self) -> List<PlayerId> {
  @hear(@people()[0].id, "start")
  @current().racers.map(racer => racer.id)
}

// Has everybody discard until the race is over.
fn Room.finish_race(edit self) {
  while @game is some(game) {
    seat = game.race.awaited_seats()[0]
    line = if game.race.bet(seat) is none { "back red gold" } else { "discard 1" }
    @hear(game.racers[seat].id, line)
  }

  _ = @take_messages()
}

fn Room.race_through(edit self) -> List<PlayerId> {
  order = @deal_race()
  @finish_race()
  order
}

// Has `newcomer` join, or else has one of the people act, and says whether that dealt a race. A
// race stays on until the next, or until a bot is added or dismissed.
fn Room.act_on_seats(edit self, choice: u8, action: SeatAction, newcomer: PlayerId) -> Bool {
  _ = tasks.sleep(2s)  // so that the room is never too busy
  people = @people()
  if action == :join {
    @act(newcomer, action)
    expect @is_here(newcomer) or people.size == 5
  } else if not people.is_empty() {
    if action != :leave { @finish_race() }
    @act(people[Int(choice) % people.size].id, action)
    if @is_empty() { self = Room() }
  }

  action is not :join | :leave and @game is not none
}

// The cards

test "each race in a room gets a deal of its own" {
  var room = room_for_two(), hands = Set<Text>()
  for _ in 0..3 {
    room.hear(ann, "start")
    hands.add("{room.current().race.hand(0)}")
    for id in [ann, bob] { room.hear(id, "back red gold") }
    while room.game is not none { room.take_turn() }
  }

  expect hands.size == 3
}

// Who goes first

test "players who all join before the first race go first in that order" {
  var room = room_for_two()
  room.join(cy, "cy")
  for first in [ann, bob, cy, ann] { expect room.race_through()[0] == first }
}

test "the first turn moves along even when somebody has joined" {
  var room = room_for_two()
  for first in [ann, bob, ann] { expect room.race_through()[0] == first }
  room.join(cy, "cy")
  expect room.race_through() == [bob, cy, ann]
}

test "the first turn moves along even when somebody has left" {
  var room = room_for_two()
  room.join(cy, "cy")
  for first in [ann, bob] { expect room.race_through()[0] == first }
  room.leave(ann)
  expect room.race_through() == [cy, bob]
}

test "somebody who joins afresh for each race doesn't take the first turn" {
  rejoiner = each(Rejoiner.all)
  var room = room_for_two()
  for first in [ann, bob] { expect room.race_through()[0] == first }
  for round in 0..4 {
    id = if rejoiner == :is_a_bot { bot1 } else { PlayerId.person(3 + round) }
    if id is :bot(_) { room.hear(ann, "bot") } else { room.join(id, "cy") }
    expect room.deal_race() == if round % 2 == 0 { [ann, bob, id] } else { [bob, id, ann] }
    if rejoiner == :quits_in_the_race { room.leave(id) }
    room.finish_race()
    if rejoiner == :quits_afterward { room.leave(id) }
    if rejoiner == :is_a_bot { room.hear(ann, "dismiss bot1") }
  }
}

test "somebody who joins in a race has waited less than the racer who went first in it" {
  var room = room_for_two()
  expect room.deal_race() == [ann, bob]
  room.join(cy, "cy")
  room.finish_race()
  for order in [[bob, cy, ann], [ann, bob, cy], [cy, ann, bob], [bob, cy, ann]] {
    expect room.race_through() == order
  }
}

test "whoever comes and goes, the first turn goes to whoever has waited longest for it" (
  steps: List<(u8, SeatAction)>,
) {
  var room = room_for_two()
  var arrivals: List<PlayerId> = [ann, bob], queue: List<PlayerId> = [ann, bob]
  for at, (choice, action) in repeated(steps) {
    is_dealt = room.act_on_seats(choice, action, PlayerId.person(3 + at))
    arrivals.retain(id => room.is_here(id))
    queue.retain(id => room.is_here(id))
    for player in room.players {
      arrivals.push_unique(player.id)
      queue.push_unique(player.id)
    }

    if not is_dealt { continue }

    // The head of the queue goes first and then to the back, and turns go in the order of joining.
    first = queue.remove(0)
    queue.push(first)
    from = arrivals.find(first) else panic("they're here")
    expect room.current().racers.map(racer => racer.id) == arrivals[from..] + arrivals[..from]
  }
}

test "whatever others do over and over, a player who stays goes first in any five races" (
  opening: [(u8, SeatAction); 4],
  routine: [(u8, SeatAction); 4],
) {
  var room = room_for_two(), races_since_first = Map<PlayerId, Int>(), steps = opening.list()
  for _ in 0..8 {
    steps.extend(routine)
    steps.push((0, :start))
  }

  for at, (choice, action) in steps {
    is_dealt = room.act_on_seats(choice, action, PlayerId.person(3 + at))
    races_since_first.retain((id, _) => room.is_here(id))
    if not is_dealt { continue }
    for player in room.players { races_since_first.increment(player.id) }
    races_since_first[room.current().racers[0].id] = 0
    expect races_since_first.all((_, races) => races < 5)
  }
}
