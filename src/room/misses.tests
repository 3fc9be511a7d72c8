import tasks

with Random = SeededLuck(1)

type Second = Int where 1 <= it <= 125
type Pause = Int where 1 <= it <= 300

// What a racer does after the deal. They back at `backs_at`, if that hasn't been done for them.
data Habit { is_away: Bool, types_at: Second?, backs_at: Second? }

fn Habit.backed_at(self) -> Int {
  first_line_at = min(@types_at else 125, @backs_at else 125)
  allowed = if not @is_away { 120 } else if first_line_at > 10 { 10 } else { 30 }
  min(@backs_at else 125, allowed)
}

table Line | text: Str {
  blank    | ""
  nonsense | "dance"
  look     | "look"
  cards    | "cards"
  bad_move | "pin 0"
  start    | "start"
  bet      | "back red gold"
  discard  | "discard 1"
}

// A racer's time, as it could be worked out from what's typed and announced.
data Standing { misses: Int = 0, has_typed: Bool = false }

fn Standing.allowed(self) -> Duration {
  if @misses < 2 { 2m } else if @has_typed { 30s } else { 10s }
}

// Each racer types their lines over and over, and pauses before each.
fn lines_at(routine: [(Pause, Line)], second: Int) -> List<Line> {
  var lines = List<Line>(), elapsed = 0
  whole = routine.sum(step => Int(step.0))
  for (pause, line) in routine {
    elapsed += pause
    if second % whole == elapsed % whole { lines.push(line) }
  }

  lines
}

fn begins_turn(said: Str) -> Bool { said.ends_with("Your turn.") or said.ends_with(" to play.") }

test "whoever is away, and whenever they type, each racer gets just their own time to back" (
  habits: [Habit; 3],
) {
  var room = room_for_two()
  room.join(cy, "cy")
  ids = [ann, bob, cy]
  room.hear(ann, "start")
  for seat, id in ids {
    if not habits[seat].is_away { continue }
    room.player(id).attendance = Attendance { misses: misses_until_away, is_away: true }
  }

  for second in 1..=125 {
    _ = tasks.sleep(1s)
    for seat, id in ids {
      if habits[seat].types_at == second { room.hear(id, "") }
      if habits[seat].backs_at == second { room.hear(id, "back red gold") }
    }

    room.hurry()
    for seat, habit in habits {
      has_backed = room.game is none or room.current().race.bet(seat) is not none
      expect has_backed == (second >= habit.backed_at())
    }
  }
}

test "whatever racers type, only their own bet or move clears their misses" (
  routines: [[(Pause, Line); 3]; 2],
) {
  var room = room_for_two(), standings = [Standing {}; 2], since = Clock.monotonic()
  ids = [ann, bob]
  for second in 1..=1_200 {
    if room.game is none {
      // Somebody else deals, so that a racer may be away at the deal.
      room.start()
      since = Clock.monotonic()
    }

    _ = tasks.sleep(1s)
    now = Clock.monotonic()
    for at, id in ids {
      for line in lines_at(routines[at], second) {
        reply = room.reply(id, line.text)
        standings[at].has_typed = true
        if line is :bet | :discard and not reply.starts_with("! ") { standings[at].misses = 0 }
        if reply.contains("A new race!") or (line is :bet | :discard and begins_turn(reply)) {
          since = now
        }
      }
    }

    _ = room.take_messages()
    room.hurry()
    said = text_for(room.take_messages(), ann)
    for at, name in ["ann", "bob"] {
      if not said.contains("{name} has run out of time.") { continue }
      expect now - since >= standings[at].allowed()
      standings[at] = Standing { misses: standings[at].misses + 1 }
    }

    if begins_turn(said) { since = now }
    game = room.game else continue
    for seat in game.race.awaited_seats() {
      standing = standings[game.racers[seat].id.connection() - 1]

      // Nobody waits over 30 seconds for a racer who has missed twice in a row.
      expect standing.misses < 2 or now - since < 30s
      expect now - since < standing.allowed()
    }
  }
}
