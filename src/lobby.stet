// The state that all connections share: the rooms, and an outbox for each player. A change runs on
// a draft, so if it fails or panics, the state stays as it was and the other connections carry on.
import shared_state { SharedState, Table, Tx, Visitor }
import tasks
import ./room { ConnectionId, Message, Name, Room }
import ./silence { Reprieve }

const max_outbox_size = 64 << 10  // A player who falls further behind than this is disconnected.
const output_added = tasks.Notify.new()

// Nobody may get over a second more than their time, and a busy server needs some of that.
const tick = 500ms

pub shared port Shared = SharedState<Lobby>

// What a player's connection has yet to collect.
pub data Outbox {
  text: Text = "",
  is_last: Bool = false,       // The connection ends once it has sent the text.
  reprieve: Reprieve? = none,  // the latest that came with it
}

// Where to find a player who has joined.
pub data Ticket { room: Name, connection: ConnectionId }

// A room lasts only while a person is in it, so the limit on connections limits both tables.
pub type Lobby {
  rooms: Table<Text, Room> = Table(),
  outboxes: Table<ConnectionId, Outbox> = Table(),
  players_joined: Int = 0,
}

fn Lobby.visit_tables(edit self, edit visitor: Visitor) {
  @rooms.visit(edit visitor)
  @outboxes.visit(edit visitor)
}

pub fn new() -> SharedState<Lobby> { shared_state.new(Lobby {}, Lobby.visit_tables) }

// Woken whenever something is added to the player's outbox.
pub fn output_for(connection: ConnectionId) -> tasks.Notify { output_added.derive(connection) }

pub fn Lobby.has_output(self, connection: ConnectionId) -> Bool {
  @outboxes.at(connection).text != ""
}

pub fn Lobby.take_outbox(edit self, connection: ConnectionId) -> Outbox {
  replace(edit @outboxes.at_to_edit(connection), Outbox {})
}

fn Outbox.add(edit self, text: Str) {
  if @is_last { return }
  @is_last = @text.size + text.size >= max_outbox_size
  @text.add(if @is_last { "! You fell too far behind. Goodbye.\n" } else { "{text}\n" })
}

// Moves a room's messages to its players' outboxes. A bot has none.
fn Lobby.deliver(edit self, edit tx: Tx, room_name: Str) {
  for Message { to, text, reprieve } in @rooms.at_to_edit(room_name).take_messages() {
    :person(connection) = to else continue
    edit outbox = @outboxes.at_to_edit(connection)
    outbox.add(text)
    outbox.reprieve = reprieve else outbox.reprieve
    tx.wake_all(output_for(connection))
  }
}

pub fn Lobby.join(edit self, edit tx: Tx, room_name: Name, name: Name) -> Ticket {
  @players_joined += 1
  connection = @players_joined
  @rooms.get_or_insert(room_name, Room()).join(:person(connection), name)
  @outboxes.put(connection, Outbox {})
  @deliver(edit tx, room_name)
  Ticket { room: room_name, connection }
}

pub fn Lobby.hear(edit self, edit tx: Tx, ticket: Ticket, line: Str) {
  @rooms.at_to_edit(ticket.room).hear(:person(ticket.connection), line)
  @deliver(edit tx, ticket.room)
}

pub fn Lobby.leave(edit self, edit tx: Tx, ticket: Ticket) {
  @rooms.at_to_edit(ticket.room).leave(:person(ticket.connection))
  @deliver(edit tx, ticket.room)
  @outboxes.remove(ticket.connection)
  if @rooms.at(ticket.room).is_empty() { @rooms.remove(ticket.room) }
}

fn Lobby.hurry(edit self, edit tx: Tx, room_name: Str) {
  edit room = @rooms.get_to_edit(room_name) else return  // Everybody may have left since.
  room.hurry()
  @deliver(edit tx, room_name)
}

// Runs until the server stops. A panic in one room doesn't stop the others' clocks.
pub fn keep_time() {
  while tasks.sleep(tick) is :woke {
    overdue =
      shared_state.read(Shared, state => state.rooms.keys_where((_, room) => room.is_overdue()))
    for room_name in overdue {
      tasks.isolated(
        () => shared_state.change(Shared, (state, tx) => state.hurry(edit tx, room_name))
      ) catch why {
        Log.line("couldn't move a race on: {why}")
      }
    }
  }
}
