// Starting a race: who goes first, where each racer sits, and what they're told.
part of room

fn Room.start(edit self) {
  claim keeps_people(old @players, @players)

  if @game is not none { fail Refusal.race_is_on }
  if @players.size < min_players { fail Refusal.too_few }
  @make_way_for_people()
  prove identical(after_making_way(old self), self)
  @deal()
}

fn Room.deal(edit self) {
  claim keeps_people(old @players, @players)

  count = PlayerCount.of(@players.size) else panic("a room never has more people than seats")
  race = Race(count, luck.shuffled_deck())
  first = @longest_waiting()
  @note_first_turn(first)
  game = Game { race, racers: @racers_from(first), waiting_since: Clock.monotonic() }
  @announce_deal(game)
  @game = game
}

// Returns the position of whoever has waited longest for the first turn. A tie goes to the earlier
// in the list, since the later must have joined after the earlier began to wait.
fn Room.longest_waiting(self) -> Int {
  @players.find_max_by(player => player.deals_waited) else panic("a race has players")
}

fn Room.note_first_turn(edit self, first: Int) {
  @players = List.filled_by(@players.size, at => {
    player = @players[at]
    Player { ..player, deals_waited: if at == first { 0 } else { player.deals_waited + 1 } }
  })
}

// Turns go around from `first`, in the order of joining.
fn Room.racers_from(self, first: Int) -> List<Racer> {
  List.filled_by(@players.size, seat => {
    player = @players[(first + seat) % @players.size]
    Racer { id: player.id, name: player.name }
  })
}

fn Room.announce_deal(edit self, game: Game) {
  Game { race, racers, .. } = game
  @tell_everyone("A new race! Turns go {game.names().join(", ")}.")
  @tell_everyone("{report.board(race.rope, race.home, race.cards_left())}\n{picture.legend}")
  @unsent.append(List.filled_by(racers.size, seat => Message {
    to: racers[seat].id,
    text: game.secrets(seat),
    reprieve: if @has_left_or_is_away(racers[seat].id) { none } else { :dealt_in },
  }))
}
