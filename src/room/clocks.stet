// Moving a race on when it has waited long enough, for a bot or for a person.
part of room

pub fn Room.is_overdue(self) -> Bool {
  game = @game else return false
  waited = Clock.monotonic() - game.waiting_since
  game.race.awaited_seats().any(seat => waited >= @time_allowed(seat))
}

// Acts for each bot whose pause is over, and each person who has run out of time.
pub fn Room.hurry(edit self) {
  while @is_overdue() {
    seat = @first_due()
    if @current().racers[seat].id is :bot(_) { @prompt_bot(seat) } else { @time_out() }
  }
}

fn Room.first_due(self) -> Int {
  awaited = @current().race.awaited_seats()
  awaited.min_by(seat => @time_allowed(seat)) else panic("an overdue race awaits somebody")
}

fn Room.time_allowed(self, seat: Int) -> Duration {
  id = @current().racers[seat].id
  if id is :bot(_) { bot_pause } else { @player(id).attendance.time_allowed() }
}
