// Who gets into a room, and what happens when they leave.
part of room

// Everybody hears of each join, so a flood of them would fill a slow reader's outbox.
const join_limit = WindowLimit { n: 10, per: 10s }

pub fn Room.join(edit self, id: PlayerId, name: Name) { @join_at(id, name, Clock.monotonic()) }

// It takes the time so that `joining_keeps_secrets` can give two rooms the same one. If each read
// the clock, one might be too busy for the join when the other wasn't.
fn Room.join_at(edit self, id: PlayerId, name: Name, now: MonotonicTime) {
  // Nobody hears of a refused join.
  claim if fails { @players == old @players and @unsent == old @unsent }

  // Bots never fill a room.
  claim if fails :room_full { (old @players).count(player => player.id is :person(_)) >= 5 }

  if BotId.from_name(name) is not none { fail Refusal.name_taken }
  if @people().size >= max_players { fail Refusal.room_full }
  is_racing = @game is some(game) and game.racers.any(racer => racer.name == name)
  if is_racing or @players.any(player => player.name == name) { fail Refusal.name_taken }

  @admit(id, name, now)
  if @game is none {
    return @tell(id, "Type help for the rules, or start once everybody is here.")
  }

  @unsent.push(Message { to: id, text: Refusal.only_watching.reason, reprieve: :began_watching })
  @look(id)
}

fn Room.admit(edit self, id: PlayerId, name: Name, now: MonotonicTime) {
  // Even a refusal may tidy the window, and a refused command has to change nothing.
  var joins = @joins
  if joins.try_take(join_limit, now) is not :allowed { fail Refusal.room_busy }
  @joins = joins
  @players.push(Player { id, name })
  @tell_everyone("{name} joins. {@roll_call()}")
}

pub fn Room.leave(edit self, id: PlayerId) {
  @remove(id)
  if @game is some(game)
      and game.seat_of(id) is some(seat)
      and game.race.awaited_seats().has(seat) {
    @stand_in(seat)
    @move_on()
  }
}

fn Room.remove(edit self, id: PlayerId) {
  name = @player(id).name
  @players.retain(player => player.id != id)
  @tell_everyone("{name} leaves.")
}

fn Room.roll_call(self) -> Text {
  "Here now: {@players.map(player => player.name).join(", ")}."
}
