// Handles one connection: it seats the player, reads their lines and sends what's in their outbox.
import net
import shared_state
import tasks
import server/listener
import ./commands
import ./lobby { Shared, Ticket }
import ./room { ConnectionId, Name }
import ./silence

const max_line_size = 256

pub const options: listener.Options = listener.Options {
  max_connections: 2_000,
  files_per_connection: 0,
  memory_per_connection: 160 << 10,  // a full outbox, and another that's being sent
  idle_timeout: silence.limit,
  shutdown_timeout: 4s,
  limits: tasks.Limits { cpu: :per_slice(10s), memory: 4 << 20 },
}

const how_to_join = "Type join NAME, or join NAME ROOM for another room.\n"
const not_a_join = "! Type join NAME or join NAME ROOM. Use up to 12 of a-z and 0-9 for each.\n"
const goodbye = "Goodbye.\n"

// However a connection ends, even in a panic, its Seated is dropped, and the player leaves.
unique type Seated { ticket: Ticket } cleanup leave(ticket)

fn leave(ticket: Ticket) {
  shared_state.change(Shared, (state, tx) => state.leave(edit tx, ticket))
}

pub fn handle_connection(edit connection: listener.Connection) {
  connection.send("Welcome to Ants on Elastic!\n{how_to_join}")
  seated = join_room(edit connection) else return connection.send(goodbye)
  id = seated.ticket.connection
  var reader = Reader { id }
  loop {
    outbox = shared_state.change(Shared, (state, _) => state.take_outbox(id))
    if outbox.reprieve is some(reprieve) { reader.timer.grant(reprieve) }
    connection.send(outbox.text)
    if outbox.is_last { return }

    line = reader.next_line(edit connection) else continue
    if line.trim() == "quit" { return connection.send(goodbye) }
    shared_state.change(Shared, (state, tx) => state.hear(edit tx, seated.ticket, line))
  }
}

// Reads a seated player's lines.
type Reader {
  id: ConnectionId,
  timer: silence.Timer = silence.Timer(),
  is_line_refused: Bool = false,  // The line that's arriving has been found to be too long.
}

// Returns none if it stops before a whole line has come, as it does when there's something to send.
fn Reader.next_line(edit self, edit connection: listener.Connection) -> Text? {
  connection.mark_idle()
  line = @timer.read_line_or(
    edit connection,
    max_line_size,
    lobby.output_for(@id),
    () => shared_state.read(Shared, state => state.has_output(@id)),
  ) catch :too_long {
    @refuse_line(edit connection)
    return none
  } else return none

  // The room hears a refused line as a blank one, which still shows that its player is there.
  if replace(edit @is_line_refused, false) { "" } else { as_text(line) }
}

// A slip of the clipboard shouldn't cost a player their seat. This drops just what has arrived,
// since `skip_line` would hold up their outbox until the rest did.
fn Reader.refuse_line(edit self, edit connection: listener.Connection) {
  if not @is_line_refused { connection.send("! That line is too long.\n") }
  @is_line_refused = true
  connection.skip(connection.buffered().find_or_end('\n'))
}

fn as_text(line: [u8]) -> Text { line.utf8_lossy().lower_ascii() }

// Returns none if the client quits. The listener itself ends one that opens with a web request.
fn join_room(edit connection: listener.Connection) -> Seated? {
  loop {
    connection.mark_idle()
    line = as_text(connection.read_line(max_line_size))
    if line.is_blank() { continue }
    if line.trim() == "quit" { return none }
    (name, room_name) = parse_join(line) else {
      connection.send(
        if line.trim() == "help" { "{commands.help()}\n{how_to_join}" } else { not_a_join }
      )
      continue
    }

    ticket = shared_state.change(
      Shared,
      (state, tx) => state.join(edit tx, room_name, name),
    ) catch refusal {
      connection.send("! {refusal.reason}\n")
      continue
    }

    return Seated { ticket }
  }
}

// Returns the player's name and the room's.
fn parse_join(line: Str) -> (Name, Name)? {
  match line.words().list() {
    ["join", name] => (try Name.of(name), "main")
    ["join", name, room_name] => (try Name.of(name), try Name.of(room_name))
    else => none
  }
}

// The listener calls this whenever a connection ends, unless handle_connection returned normally.
pub fn send_goodbye(socket: net.Conn, reason: listener.EndReason) {
  text = match reason {
    :full => "! The server is full. Goodbye.\n"
    :draining => "! The server is shutting down. Goodbye.\n"
    :idle => "! You've been silent for too long. Goodbye.\n"
    :too_long => "! That line is too long. Goodbye.\n"
    :stopped(_) | :closed | :aborted => return
  }

  _ = Net.write(socket, text)
}
