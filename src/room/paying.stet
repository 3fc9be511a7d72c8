// The end of a race: its results, and each player's sugar.
part of room

fn Room.announce_results(edit self) {
  proved require @game is some(game) and game.race.phase() == :over

  game = copy @current()
  is_here = game.racers.map(racer => @is_here(racer.id))
  text = report.results(game.race, game.names(), is_here)
  @unsent.append(@players.map(player => Message {
    to: player.id,
    text,
    reprieve: if game.seat_of(player.id) is none { :finished_watching } else { none },
  }))
}

spec fn Game.owed_to(self, id: PlayerId) -> Int {
  seat = @seat_of(id) else return 0
  bet = @race.bet(seat) else return 0
  payout.share(@race, bet.first) + payout.share(@race, bet.second)
}

// This ends the game, so nobody can be paid for it again.
fn Room.pay_out(edit self) {
  proved require @game is some(game) and game.race.phase() == :over
  claim @game is none and @players.size == old @players.size

  // Each player gets the shares of their own two ants, and a watcher gets nothing.
  claim old @game is some(game) and every at, player in old @players {
    @players[at].id == player.id and @players[at].sugar == player.sugar + game.owed_to(player.id)
  }

  game = @game.take() else panic("a race has just ended")
  for edit player in @players {
    seat = game.seat_of(player.id) else continue
    bet = game.race.bet(seat) else panic("a race only begins once everybody has backed")
    player.sugar += payout.winnings(game.race, bet)
  }

  richest_first = @players.sorted_by(player => -player.sugar)
  totals = richest_first.map(player => "{player.name} {player.sugar}").join(", ")
  @tell_everyone("Sugar so far: {totals}. Type start to race again.")
}
