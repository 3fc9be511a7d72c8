// The players who race together, and what each of them is told.

const max_players = 5

// Identifies one connection. It's never used again, so nobody inherits the seat of one who left.
pub data PlayerId { number: Int }

// The name of a player or a room. Others see it, so it can't hold anything that looks like a
// message.
pub type Name = Text where 1 <= it.size <= 12 and it.bytes.all(b => b is 'a'..='z' | '0'..='9')

pub data Message { to: PlayerId, text: Text }

pub table Refusal | reason: Str {
  room_full       | "That room is full. Try another: join NAME ROOM"
  name_taken      | "That name is taken in this room. Try another."
}

type Player { id: PlayerId, name: Name }

pub type Room { players: List<Player> = [], unsent: List<Message> = [] }
  claim @players.size <= max_players

pub fn Room.new() -> Room { Room {} }

pub fn Room.is_empty(self) -> Bool { @players.is_empty() }

// Returns what the players have been told since the last call, in order.
pub fn Room.take_messages(edit self) -> List<Message> { replace(edit @unsent, []) }

fn Room.tell_everyone(edit self, text: Str) {
  for player in @players { @unsent.push(Message { to: player.id, text }) }
}

fn Room.player(self, id: PlayerId) -> edit Player {
  @players.first_where(player => player.id == id) else panic("a player stays until they leave")
}

pub fn Room.join(edit self, id: PlayerId, name: Name) {
  if @players.size >= max_players { fail Refusal.room_full }
  if @players.any(player => player.name == name) { fail Refusal.name_taken }
  @players.push(Player { id, name })
  @tell_everyone("{name} joins. Here now: {@players.map(player => player.name).join(", ")}.")
}

pub fn Room.leave(edit self, id: PlayerId) {
  name = @player(id).name
  @players.retain(player => player.id != id)
  @tell_everyone("{name} leaves.")
}
