// The rules on misses: how long a person is waited for, and when they're away.
part of room

const time_to_move = 2m
const time_after_coming_back = 30s
const time_to_back_if_away = 10s
const misses_until_away = 2

// It lasts from one race to the next, and only the methods below change it.
data Attendance { misses: Int = 0, is_away: Bool = false }

// A racer who's away is only ever waited for to back, since their turns are passed at once.
fn Attendance.time_allowed(self) -> Duration {
  if @is_away { return time_to_back_if_away }
  if @misses < misses_until_away { time_to_move } else { time_after_coming_back }
}

fn Attendance.note_miss(edit self) {
  @misses += 1
  if @misses >= misses_until_away { @is_away = true }
}

// Any line brings a player back. It doesn't clear their misses, or blank lines could stall a race.
fn Attendance.note_line(edit self) { @is_away = false }

// Only for one that the player made themselves, and that was accepted.
fn Attendance.note_bet_or_move(edit self) { @misses = 0 }

// Acts for the racer whose time runs out first.
fn Room.time_out(edit self) {
  seat = @first_due()
  Racer { id, name } = copy @current().racers[seat]
  @player(id).attendance.note_miss()
  @tell_everyone("{name} has run out of time.")
  if @player(id).attendance.is_away {
    seconds = time_after_coming_back.seconds()
    @tell(id, "Your turns will be passed until you type something.")
    @tell(id, "Then you'll have just {seconds} seconds, until you next back or move.")
  }

  @stand_in(seat)
  @move_on()
}

fn Room.has_left_or_is_away(self, id: PlayerId) -> Bool {
  not @players.any(player => player.id == id and not player.attendance.is_away)
}
