import random
import tasks
import ./actions { Action, repeated }
import ./rigged

// Makes the same draws whenever it has the same seed.
shared type SeededLuck { rng: random.Rng }

SeededLuck is Random {
  fn below(edit self, n: Int) -> Int { @rng.below(n) }
  fn bytes(edit self, n: Int) -> List<u8> { @rng.bytes(n) }
}

fn SeededLuck.new(seed: Int) -> SeededLuck { SeededLuck { rng: random.new(seed) } }

with Random = SeededLuck(1)

fn reseed(seed: Int) { Random.rng = random.new(seed) }

// As many as one of two racers gets.
fn random_cards() -> List<cards.Card> { luck.shuffled_deck()[..rigged.cards_each].list() }

const ann = PlayerId.person(1)
const bob = PlayerId.person(2)
const cy = PlayerId.person(3)

fn PlayerId.connection(self) -> ConnectionId {
  :person(connection) = self else panic("a bot has no connection")
  connection
}

fn text_for(messages: [Message], id: PlayerId) -> Text {
  messages.filter(message => message.to == id).map(message => message.text).join("\n")
}

// Returns what a player is told when they type a line.
fn Room.reply(edit self, id: PlayerId, line: Str) -> Text {
  _ = @take_messages()
  @hear(id, line)
  text_for(@take_messages(), id)
}

fn room_for_two() -> Room {
  var room = Room()
  room.join(ann, "ann")
  room.join(bob, "bob")
  room
}

// It's ann's turn.
fn racing_room() -> Room {
  var room = room_for_two()
  room.hear(ann, "start")
  room.hear(ann, "back red gold")
  room.hear(bob, "back gold blue")
  _ = room.take_messages()
  room
}

// Plays the first walk that the racer holds, or discards if there's none or it's refused.
fn Room.take_turn(edit self) {
  :turn(seat) = @current().race.phase() else panic("it's nobody's turn")
  id = @current().racers[seat].id
  walk = @current().race
    .hand(seat)
    .first_where(card => card is :walk(ant, _) and not @current().race.home.has(ant))
  @hear(id, if walk is some(card) { "{card}" } else { "discard 1" })
}

test "commands at the wrong time are refused" {
  var room = Room()
  room.join(ann, "ann")
  expect room.reply(ann, "start") == "! A race needs at least two players. Type bot to add one."
  expect room.reply(ann, each("discard 1", "back red gold", "exact"))
    .starts_with("! No race is on.")
  room.join(bob, "bob")
  expect room.reply(bob, "start").contains("Your cards: 1) ")
  expect room.reply(ann, "start") == "! A race is already on."
  expect room.reply(ann, "discard 1").starts_with("! The race begins once")
  expect room.reply(ann, "look").contains("Waiting for ann, bob to back.")
}

test "a refused line changes nothing, and only its sender hears of it" {
  var room = racing_room()
  before = room
  (id, line) = each(
    (bob, "discard 1"),
    (ann, "walk red 1"),
    (ann, "release 21"),
    (ann, "dance"),
    (bob, "back red gold"),
  )
  room.hear(id, line)
  messages = room.take_messages()
  expect messages.size == 1 and text_for(messages, id).starts_with("! ")
  expect room.current().race == before.current().race
}

test "a racer who pulls too far is told the limit, and not that they have no card" {
  var room = room_for_two()
  room.hear(ann, "start")
  room.current().race = Race(2, List.filled(10, cards.Card.stretch))
  for id in [ann, bob] { room.hear(id, "back red gold") }
  expect room.reply(ann, "stretch 20 40 {each(9, 10, 60, 61)}")
    == "! Name two pins and a pull from 1 to 8, as in: stretch 20 40 5"
  expect room.reply(ann, "stretch 20 40 8").starts_with("ann stretches")
}

type Who = Int where 1 <= it <= 3

// What people do in and around a race, where there are no bots.
type RaceAction = Action
  where it is :leave
    | :stall
    | :play_card(_, _)
    | :start
    | :back
    | :discard_second
    | :look
    | :exact
    | :mistype

// Returns a line that uses one of the seat's cards, though perhaps in a way that's refused.
fn line_for(race: Race, seat: Int, card_choice: u8, choice: u8) -> Text {
  card = race.hand(seat).get(Int(card_choice) % 5) else return "discard 1"
  pins = race.rope.pins
  at = Int(choice) % (pins.size - 1)
  match card {
    :walk(_, _) => "{card}"
    :walk_any(steps) => "walk {Ant.all[Int(choice) % 5].name} {steps}"
    :pin => "pin {choice % 61}"
    :stretch => "stretch {pins[at].mark} {pins[at + 1].mark} {choice % 8 + 1}"
    :release => "release {pins[at].mark}"
  }
}

// Somebody who isn't here tries to join, whatever the action is.
fn Room.act(edit self, id: PlayerId, action: Action) {
  if not @is_here(id) {
    is_full = @people().size == 5
    @join(id, Name("p{id.connection()}")) catch refusal {
      expect (refusal == :room_full) == is_full
    }

    return
  }

  match action {
    :join => {}
    :leave => @leave(id)
    :wait(seconds) => @pass_time(seconds)
    :stall => {
      _ = tasks.sleep(time_to_move)
      @hurry()
    }
    :play_card(at, how) => {
      game = @game else return
      line = line_for(game.race, game.seat_of(id) else return, at, how)
      @hear(id, line)
    }
    else => for line in action.lines() { @hear(id, line) }
  }
}

// Reads what the results say that a player has won.
fn announced_win(said: Str, name: Str) -> Int {
  said.lines().filter(line => line.starts_with("{name} backed ")).sum(line => {
    line.cut_text("and wins ").1?.trim_suffix(".").to_int() else panic("it gives a number")
  })
}

fn is_result(text: Str) -> Bool {
  text.starts_with("The race is over!") or text.starts_with("Sugar so far:")
}

const bot1 = PlayerId.bot(:bot1)

// Lets time go by as the lobby does, and expects each bot to act once its second is up.
fn Room.pass_time(edit self, seconds: Int) {
  for _ in 0..seconds {
    game = copy (@game else return)
    bots =
      game.race.awaited_seats().map(seat => game.racers[seat]).filter(racer => racer.id is :bot(_))
    _ = tasks.sleep(1s)
    told = @unsent.size
    @hurry()
    said = text_for(@unsent[told..], @people()[0].id)
    deeds = said.lines().filter(line => line.starts_with("bot") and not line.contains(", and wins"))
    expect deeds.map(line => line.cut(' ').0) == bots.map(racer => racer.name[..])
  }
}

const whole_list = """
  Still to come:
    walk red    7, 7, 9, 9, 9, 11, 11, 13
    walk gold   7, 7, 9, 9, 9, 11, 11, 13
    walk green  7, 7, 9, 9, 9, 11, 11, 13
    walk blue   7, 7, 9, 9, 9, 11, 11, 13
    walk black  7, 7, 9, 9, 9, 11, 11, 13
    walk ANY    6, 6, 6, 6, 6, 6, 6, 6
    8 pins, 14 stretches, 8 releases
  """

// Returns the rows of a player's answer to `cards` that aren't as at the deal.
fn Room.changed_rows(edit self, id: PlayerId) -> List<Text> {
  reply = @reply(id, "cards")
  (rows, at_deal) = (reply.lines(), whole_list.lines())
  expect rows.size == at_deal.size
  List.filled_by(rows.size, at => at).filter(at => rows[at] != at_deal[at]).map(at => "{rows[at]}")
}

// Ann and bob have taken these turns, and the next cards to be dealt them were `spare`.
fn room_after(turns: [Text], spare: [cards.Card]) -> Room {
  needed = turns.map(line => {
    some(:play(move)) = commands.parse(line) else panic("it's a move")
    rigged.card_for(move)
  })

  var room = room_for_two()
  room.hear(ann, "start")
  room.current().race = rigged.race_dealing(needed + spare)
  for id in [ann, bob] { room.hear(id, "back red gold") }
  for at, line in turns {
    expect not room.reply([ann, bob][at % 2], line).starts_with("! ")
  }

  room
}

test "cards needs a race, and gives its asker alone the whole deck at the deal" {
  var room = room_for_two()
  expect room.reply(ann, "cards") == "! No race is on. Type start to deal one."
  _ = room.reply(ann, "start")
  for id in [ann, bob] {
    room.hear(id, "cards")
    expect room.take_messages() == [Message { to: id, text: whole_list }]
  }
}

test "racers and watchers get the same list, less what's been played but not what's refused" {
  var room = room_after(["walk red 9", "walk gold 6", "pin 30", "stretch 30 40 2"], [:pin])
  rows: List<Text> = [
    "  walk red    7, 7, 9, 9, 11, 11, 13",
    "  walk ANY    6, 6, 6, 6, 6, 6, 6",
    "  7 pins, 13 stretches, 8 releases",
  ]
  for id in [ann, bob] { expect room.changed_rows(id) == rows }
  room.join(cy, "cy")
  expect room.changed_rows(cy) == rows

  before = room.current().race
  expect room.reply(ann, "pin 20") == "! {Snag.pin_there.reason}"
  expect room.changed_rows(ann) == rows
  expect room.current().race == before and before.phase() == :turn(0)
  expect room.reply(ann, "cards red") == "! I don't know that command. Type help for a list."
}

test "an ant that's home keeps its row" {
  turns = [13, 11, 11, 9, 9, 7].map(steps => "walk red {steps}")
  var room = room_after(turns, [])
  expect room.current().race.home == [:red]
  expect room.changed_rows(each(ann, bob)) == ["  walk red    7, 9"]
}

test "a kind of card that has run out is still named" {
  turns = List.filled(8, Text("walk blue 6")) + [1, 2, 3, 5, 6, 7, 8].map(mark => "pin {mark}")
  var room = room_after(turns, [:pin])
  expect room.changed_rows(ann) == ["  walk ANY    none", "  1 pin, 14 stretches, 8 releases"]
  room.hear(bob, "pin 9")
  expect room.changed_rows(ann) == ["  walk ANY    none", "  0 pins, 14 stretches, 8 releases"]
}

test "a bot's cards are counted too, and each race has a list of its own" {
  var room = Room()
  room.join(ann, "ann")
  for line in ["bot", "start"] { room.hear(ann, line) }
  room.current().race = rigged.race_dealing([
    :walk(:red, 7),
    :walk(:green, 11),
    :pin,
    :walk(:green, 7),
    :pin,
    :walk(:blue, 7),
    :pin,
    :walk(:blue, 7),
    :pin,
    :walk(:gold, 7),
  ])
  room.hear(ann, "back red gold")
  room.pass_time(1)
  room.hear(ann, "walk red 7")
  room.pass_time(1)
  expect room.changed_rows(ann)
    == ["  walk red    7, 9, 9, 9, 11, 11, 13", "  walk green  7, 7, 9, 9, 9, 11, 13"]

  room.pass_time(400)
  expect room.reply(ann, "cards") == "! No race is on. Type start to deal one."
  room.hear(ann, "start")
  expect room.reply(ann, "cards") == whole_list
}

type Way = chooses | misses | leaves | is_a_bot

test "however a card is discarded, it stays on everybody else's list" (seed: u8, way: Way) {
  reseed(seed)
  var room = Room()
  room.join(bob, "bob")
  if way == :is_a_bot { room.hear(bob, "bot") } else { room.join(ann, "ann") }
  for line in ["start", "back red gold"] { room.hear(bob, line) }
  room.join(cy, "cy")
  match way {
    :chooses | :misses => room.hear(ann, "back red gold")
    :leaves => room.leave(ann)
    :is_a_bot => room.pass_time(1)
  }

  var discards = 0
  loop {
    game = copy (room.game else break)
    :turn(seat) = game.race.phase() else panic("the race has begun")
    (bobs, cys) = (room.reply(bob, "cards"), room.reply(cy, "cards"))
    if seat == 0 {
      room.hear(bob, "discard 1")
    } else if way == :chooses {
      room.hear(ann, "discard {game.race.hand(1).size}")
    } else {
      _ = tasks.sleep(time_to_move)
      room.hurry()
    }

    said = text_for(room.take_messages(), cy)
    if room.game is none or not said.contains(" discards.") { continue }
    discards += 1
    expect room.reply(cy, "cards") == cys

    // Bob's list only ever loses his own discard.
    lost = game.race.still_to_come(0).size - room.current().race.still_to_come(0).size
    expect lost == if seat == 0 { 1 } else { 0 }
    expect (room.reply(bob, "cards") == bobs) == (seat != 0)
  }

  expect discards > 0
}
