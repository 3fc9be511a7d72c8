// What a player is shown of a race, when they ask or when it's their turn.
part of room

fn Room.look(edit self, id: PlayerId) {
  game = @game else return @tell(id, "{@roll_call()} {Refusal.no_race.reason}")
  var lines: List<Text> = [
    report.board(game.race.rope, game.race.home, game.race.cards_left()),
    game.status(),
  ]
  if game.seat_of(id) is some(seat) { lines.push(game.secrets(seat)) }
  @tell(id, lines.join("\n"))
}

fn Game.status(self) -> Text {
  report.waiting_for(@names(), @race.awaited_seats(), @race.phase())
}

fn Game.secrets(self, seat: Int) -> Text { report.secrets(@race.hand(seat), @race.bet(seat)) }

fn Game.still_to_come(self, asker: PlayerId) -> Text {
  report.still_to_come(@race.still_to_come(@seat_of(asker)))
}
