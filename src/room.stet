// The players who race together, and what each of them is told. This file has a room's state, and
// hands each command to one of the parts in room/.
import rate_limit { Window, WindowLimit }
import ./bot
import ./cards { Move }
import ./commands { Command }
import ./luck
import ./payout
import ./picture
import ./race { Bet, Foul, PlayerCount, Race, max_players, min_players }
import ./report
import ./rope { Ant, Snag }
import ./silence { Reprieve }

part room/joining, room/bots, room/dealing, room/turns, room/looking
part room/clocks, room/misses, room/paying
part secrecy, proofs/secrecy

// A connection's number is never used again, so nobody inherits the seat of one who left.
pub type ConnectionId = Int

pub type PlayerId = person(ConnectionId) | bot(BotId)

// The name of a player or a room. Others see it, so it can't hold anything that looks like a
// message.
pub type Name = Text where 1 <= it.size <= 12 and it.bytes.all(b => b is 'a'..='z' | '0'..='9')

pub data Message { to: PlayerId, text: Text, reprieve: Reprieve? = none }

pub table Refusal | reason: Str {
  room_full       | "That room is full. Try another: join NAME ROOM"
  name_taken      | "That name is taken in this room. Try another."
  room_busy       | "That room is busy. Try again in a few seconds."
  too_few         | "A race needs at least two players. Type bot to add one."
  no_seat_for_bot | "There's no seat for a bot."
  no_such_bot     | commands.how_to_dismiss
  race_is_on      | "A race is already on."
  no_race         | "No race is on. Type start to deal one."
  only_watching   | "You're watching this race, and can play in the next."
}

type Player {
  id: PlayerId,
  name: Name,
  sugar: Int = 0,
  attendance: Attendance = Attendance {},
  deals_waited: Int = 0,  // since they last had the first turn, or else since they joined
}

// A racer keeps their seat even if they leave the room.
type Racer { id: PlayerId, name: Name }

// `waiting_since` is the time of the deal, and then of the beginning of each turn.
type Game { race: Race, racers: List<Racer>, waiting_since: MonotonicTime }
  claim @racers.size == @race.seat_count()
  claim @race.has_whole_deck()

pub type Room {
  players: List<Player> = [],  // in the order that they joined
  game: Game? = none,
  joins: Window = Window(),
  unsent: List<Message> = [],
}
  // A race only ends by being paid out, which needs it to be over. The proofs in secrecy.stet rely
  // on this, since they say nothing of an event that ends the race.
  claim every pub method {
    if old @game is not none and @game is none { Room.pay_out called }
  }

pub fn Room.new() -> Room { Room {} }

fn Room.people(self) -> List<Player> { @players.filter(player => player.id is :person(_)) }

// Bots don't keep a room going, even in the middle of a race.
pub fn Room.is_empty(self) -> Bool { @people().is_empty() }

// Returns what the players have been told since the last call, in order.
pub fn Room.take_messages(edit self) -> List<Message> { replace(edit @unsent, []) }

fn Room.is_here(self, id: PlayerId) -> Bool { @players.any(player => player.id == id) }

fn Room.tell(edit self, id: PlayerId, text: Str) {
  if @is_here(id) { @unsent.push(Message { to: id, text }) }
}

fn Room.tell_everyone(edit self, text: Str) {
  @unsent.append(@players.map(player => Message { to: player.id, text }))
}

fn Room.player(self, id: PlayerId) -> edit Player {
  @players.first_where(player => player.id == id) else panic("a player stays until they leave")
}

fn Room.current(self) -> edit Game { @game else panic("the caller has checked that a race is on") }

fn Game.seat_of(self, id: PlayerId) -> Int? { @racers.find_where(racer => racer.id == id) }

fn Game.names(self) -> List<Text> { @racers.map(racer => racer.name) }

// Acts on a line that a player typed, or tells them alone why not.
pub fn Room.hear(edit self, id: PlayerId, line: Str) {
  // Nothing but `answer` acts on a command, so what's proved of that holds for the line.
  claim Room.answer.calls.size <= 1
  claim before Room.answer(room, sender, command) {
    sender == id and commands.parse(line) == command and has_only_heard(room, old self, id, [])
  }

  claim every Room.answer(room, _, _) returned _ { identical(room, self) }

  // Any other line is ignored, or refused in private.
  claim if line.is_blank() {
    has_only_heard(self, old self, id, [])
  } else if commands.parse(line) is none {
    has_only_heard(self, old self, id, [Message { to: id, text: "! {commands.usage(line)}" }])
  } else {
    Room.answer called
  }

  @player(id).attendance.note_line()
  if line.is_blank() { return }
  command = commands.parse(line) else return @tell(id, "! {commands.usage(line)}")
  @answer(id, command)
}

fn Room.answer(edit self, id: PlayerId, command: Command) {
  // A refusal costs no card, turn or time, and only its sender hears of it.
  claim if Room.obey failed {
    identical(@game, old @game)
      and @players == old @players
      and identical(@joins, old @joins)
      and (old @unsent).is_prefix_of(@unsent)
      and @unsent[old @unsent.size..].all(message => message.to == id)
  }

  @obey(id, command) catch e {
    reason = match e {
      Refusal(refusal) => refusal.reason
      Foul(foul) => foul.reason
      Snag(snag) => snag.reason
    }

    @tell(id, "! {reason}")
  }
}

fn Room.obey(edit self, id: PlayerId, command: Command) {
  claim if fails { identical(self, old self) }

  // Bots come and go at no cost to any person, and never in a race.
  claim if command is :add_bot | :dismiss(_) | :start { keeps_people(old @players, @players) }
  claim if command is :add_bot | :dismiss(_) and old @game is not none { fails }

  // Asking for the cards changes nothing, not even the clock, and only the asker is answered.
  claim if command == :cards { fails == (old @game is none) }
  claim if command == :cards and old @game is some(game) and old @is_here(id) {
    reply = Message { to: id, text: game.still_to_come(id) }
    identical(self, Room { ..old self, unsent: @unsent }) and @unsent == old @unsent + [reply]
  }

  match command {
    :help => @tell(id, commands.help())
    :look => @look(id)
    :exact => @tell(id, picture.exact_positions((@game else fail Refusal.no_race).race.rope))
    :cards => @tell(id, (@game else fail Refusal.no_race).still_to_come(id))
    :add_bot => @add_bot()
    :dismiss(name) => @dismiss(name)
    :start => @start()
    :back(bet) => {
      @back(@seat_of(id), bet)
      @finish_own_act(id)
    }
    :play(move) => {
      @play(@seat_of(id), move)
      @finish_own_act(id)
    }
  }
}

fn Room.seat_of(self, id: PlayerId) -> Int {
  game = @game else fail Refusal.no_race
  game.seat_of(id) else fail Refusal.only_watching
}
