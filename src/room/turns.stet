// Bets and moves, whether a racer makes them or they're made for one, and going on to the next.
part of room

fn Room.back(edit self, seat: Int, bet: Bet) {
  @current().race.back(seat, bet)
  @tell_everyone("{@current().racers[seat].name} has backed two ants.")
}

fn Room.play(edit self, seat: Int, move: Move) {
  @current().race.play(seat, move)
  Game { race, racers, .. } = copy @current()
  @tell_everyone(
    report.turn_taken(racers[seat].name, move, race.rope, race.home, race.cards_left())
  )
}

// Follows a bet or move that a racer made, rather than one that was made for them.
fn Room.finish_own_act(edit self, id: PlayerId) {
  @player(id).attendance.note_bet_or_move()
  @move_on()
}

// Acts for a racer whom the race is waiting for: it backs at random, or discards.
fn Room.stand_in(edit self, seat: Int) {
  if @current().race.bet(seat) is not none { return @pass(seat) }
  @back(seat, luck.random_bet()) catch _ { panic("a racer who's waited for can always back") }
}

fn Room.pass(edit self, seat: Int) {
  @play(seat, :discard(1)) catch _ { panic("a racer who's waited for can always discard") }
}

// Goes on to the next racer who's here to play, or to the end of the race.
fn Room.move_on(edit self) {
  claim any now: MonotonicTime { moves_on_to(old self, now, self) }

  now = Clock.monotonic()
  @move_on_at(now)
  prove moves_on_to(old self, now, self)
}

// It takes the time because a claim can't call code that reads the clock, and `move_on` has to
// claim just what this does, for the lemmas in proofs/secrecy.stet.
fn Room.move_on_at(edit self, now: MonotonicTime) {
  @pass_absent()
  match @current().race.phase() {
    :backing => {}
    :turn(seat) => @begin_turn(seat, now)
    :over => {
      @announce_results()
      @pay_out()
    }
  }
}

fn Room.pass_absent(edit self) {
  claim after_passes(old self) == self

  loop {
    invariant after_passes(self) == after_passes(old self)

    spec before = self
    has_passed = @pass_if_absent()
    prove after_pass(before) == (self, has_passed)
    if not has_passed { return }
  }
}

// Passes the turn if its racer has left or is away, and says whether it did.
fn Room.pass_if_absent(edit self) -> Bool {
  :turn(seat) = (@game else return false).race.phase() else return false
  if not @has_left_or_is_away(@current().racers[seat].id) { return false }
  @pass(seat)
  true
}

fn Room.begin_turn(edit self, seat: Int, now: MonotonicTime) {
  @current().waiting_since = now
  id = @current().racers[seat].id
  (own, others) = ("{@current().secrets(seat)}\nYour turn.", @current().status())
  @unsent.append(@players.map(player => Message {
    to: player.id,
    text: if player.id == id { own } else { others },
  }))
}
