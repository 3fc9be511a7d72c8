// The helpers that the tests of all the room's parts share, and the tests of refused commands.
import random
import tasks
import ./actions { Action }
import ./rigged

// Makes the same draws whenever it has the same seed.
shared type SeededLuck { rng: random.Rng }

SeededLuck is Random {
  fn below(edit self, n: Int) -> Int { @rng.below(n) }
  fn bytes(edit self, n: Int) -> List<u8> { @rng.bytes(n) }
}

fn SeededLuck.new(seed: Int) -> SeededLuck { SeededLuck { rng: random.new(seed) } }

with Random = SeededLuck(1)

fn reseed(seed: Int) { Random.rng = random.new(seed) }

const ann = PlayerId.person(1)
const bob = PlayerId.person(2)
const cy = PlayerId.person(3)
const bot1 = PlayerId.bot(:bot1)

fn PlayerId.connection(self) -> ConnectionId {
  :person(connection) = self else panic("a bot has no connection")
  connection
}

fn room_for_two() -> Room {
  var room = Room()
  room.join(ann, "ann")
  room.join(bob, "bob")
  room
}

// It's ann's turn.
fn racing_room() -> Room {
  var room = room_for_two()
  room.hear(ann, "start")
  room.hear(ann, "back red gold")
  room.hear(bob, "back gold blue")
  _ = room.take_messages()
  room
}

// As many as one of two racers gets.
fn random_cards() -> List<cards.Card> { luck.shuffled_deck()[..rigged.cards_each].list() }

fn text_for(messages: [Message], id: PlayerId) -> Text {
  messages.filter(message => message.to == id).map(message => message.text).join("\n")
}

fn is_result(text: Str) -> Bool {
  text.starts_with("The race is over!") or text.starts_with("Sugar so far:")
}

// Reads what the results say that a player has won.
fn announced_win(said: Str, name: Str) -> Int {
  said.lines().filter(line => line.starts_with("{name} backed ")).sum(line => {
    line.cut_text("and wins ").1?.trim_suffix(".").to_int() else panic("it gives a number")
  })
}

// Returns what a player is told when they type a line.
fn Room.reply(edit self, id: PlayerId, line: Str) -> Text {
  _ = @take_messages()
  @hear(id, line)
  text_for(@take_messages(), id)
}

// Plays the first walk that the racer holds, or discards if there's none or it's refused.
fn Room.take_turn(edit self) {
  :turn(seat) = @current().race.phase() else panic("it's nobody's turn")
  id = @current().racers[seat].id
  walk = @current().race
    .hand(seat)
    .first_where(card => card is :walk(ant, _) and not @current().race.home.has(ant))
  @hear(id, if walk is some(card) { "{card}" } else { "discard 1" })
}

// Lets time go by as the lobby does, and expects each bot to act once its second is up.
fn Room.pass_time(edit self, seconds: Int) {
  for _ in 0..seconds {
    game = copy (@game else return)
    bots =
      game.race.awaited_seats().map(seat => game.racers[seat]).filter(racer => racer.id is :bot(_))
    _ = tasks.sleep(1s)
    told = @unsent.size
    @hurry()
    said = text_for(@unsent[told..], @people()[0].id)
    deeds = said.lines().filter(line => line.starts_with("bot") and not line.contains(", and wins"))
    expect deeds.map(line => line.cut(' ').0) == bots.map(racer => racer.name[..])
  }
}

type Who = Int where 1 <= it <= 3

// What people do in and around a race, where there are no bots.
type RaceAction = Action
  where it is :leave
    | :stall
    | :play_card(_, _)
    | :start
    | :back
    | :discard_second
    | :look
    | :exact
    | :mistype

// Somebody who isn't here tries to join, whatever the action is.
fn Room.act(edit self, id: PlayerId, action: Action) {
  if not @is_here(id) {
    is_full = @people().size == 5
    @join(id, Name("p{id.connection()}")) catch refusal {
      expect (refusal == :room_full) == is_full
    }

    return
  }

  match action {
    :join => {}
    :leave => @leave(id)
    :wait(seconds) => @pass_time(seconds)
    :stall => {
      _ = tasks.sleep(time_to_move)
      @hurry()
    }
    :play_card(at, how) => {
      game = @game else return
      line = line_for(game.race, game.seat_of(id) else return, at, how)
      @hear(id, line)
    }
    else => for line in action.lines() { @hear(id, line) }
  }
}

// Returns a line that uses one of the seat's cards, though perhaps in a way that's refused.
fn line_for(race: Race, seat: Int, card_choice: u8, choice: u8) -> Text {
  card = race.hand(seat).get(Int(card_choice) % 5) else return "discard 1"
  pins = race.rope.pins
  at = Int(choice) % (pins.size - 1)
  match card {
    :walk(_, _) => "{card}"
    :walk_any(steps) => "walk {Ant.all[Int(choice) % 5].name} {steps}"
    :pin => "pin {choice % 61}"
    :stretch => "stretch {pins[at].mark} {pins[at + 1].mark} {choice % 8 + 1}"
    :release => "release {pins[at].mark}"
  }
}

test "commands at the wrong time are refused" {
  var room = Room()
  room.join(ann, "ann")
  expect room.reply(ann, "start") == "! A race needs at least two players. Type bot to add one."
  expect room.reply(ann, each("discard 1", "back red gold", "exact"))
    .starts_with("! No race is on.")
  room.join(bob, "bob")
  expect room.reply(bob, "start").contains("Your cards: 1) ")
  expect room.reply(ann, "start") == "! A race is already on."
  expect room.reply(ann, "discard 1").starts_with("! The race begins once")
  expect room.reply(ann, "look").contains("Waiting for ann, bob to back.")
}

test "a refused line changes nothing, and only its sender hears of it" {
  var room = racing_room()
  before = room
  (id, line) = each(
    (bob, "discard 1"),
    (ann, "walk red 1"),
    (ann, "release 21"),
    (ann, "dance"),
    (bob, "back red gold"),
  )
  room.hear(id, line)
  messages = room.take_messages()
  expect messages.size == 1 and text_for(messages, id).starts_with("! ")
  expect room.current().race == before.current().race
}

test "a racer who pulls too far is told the limit, and not that they have no card" {
  var room = room_for_two()
  room.hear(ann, "start")
  room.current().race = Race(2, List.filled(10, cards.Card.stretch))
  for id in [ann, bob] { room.hear(id, "back red gold") }
  expect room.reply(ann, "stretch 20 40 {each(9, 10, 60, 61)}")
    == "! Name two pins and a pull from 1 to 8, as in: stretch 20 40 5"
  expect room.reply(ann, "stretch 20 40 8").starts_with("ann stretches")
}
