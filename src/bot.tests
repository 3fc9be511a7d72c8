import ./luck
import ./payout
import ./race { PlayerCount, Race }
import ./rigged

const red_and_gold = Bet { first: :red, second: :gold }

test "a bot backs the two ants that its cards walk furthest" {
  hand = [Card.walk(:blue, 7), :walk(:red, 11), :walk(:black, 13), :walk(:blue, 7), :walk_any(6)]
  expect choose_bet(hand, luck.shuffled_ants()) == Bet { first: :blue, second: :black }
}

test "where its cards don't decide, a bot may back any two ants" {
  var bets = Set<Text>()
  for _ in 0..300 {
    bets.add("{choose_bet([:pin, :walk_any(6)], luck.shuffled_ants())}")
  }

  expect bets.size == 20
}

test "a bot makes the longest walk for an ant of its own that's still out" {
  hand = [Card.walk(:blue, 13), :walk_any(6), :walk(:gold, 9), :walk(:red, 7)]
  expect choose_move(Rope(4), hand, red_and_gold) == :walk(:gold, 9)
  expect choose_move(Rope(4).walked(:gold, 55), hand, red_and_gold) == :walk(:gold, 9)
  expect choose_move(Rope(4).walked(:gold, 56), hand, red_and_gold) == :walk(:red, 7)
  expect choose_move(Rope(4).walked(:red, 56), hand[..2], red_and_gold) == :walk(:gold, 6)
}

test "a walk to the sugar counts as all of its steps" {
  hand = [
    Card.walk(:gold, 9),
    :walk(:red, 7),
    :walk(:blue, 13),
    :walk(:green, 11),
    :walk(:black, 9),
  ]
  expect choose_move(Rope(4).walked(:gold, 55), hand, red_and_gold) == :walk(:gold, 9)
}

test "with nothing to gain, a bot discards a walk that's no use to it" {
  useless = each(Card.walk(:blue, 13), :walk(:red, 7))
  rope = Rope(4).released(20).released(40).walked(:red, 56)
  expect choose_move(rope, [:stretch, :release, useless, :stretch], red_and_gold) == :discard(3)
}

// Red and gold stand at 38, and the others at 22.
fn spread_out() -> Rope { Rope(22).walked(:red, 16).walked(:gold, 16) }

test "a bot stretches the rope if that gains more than a walk" {
  hand = [Card.walk(:red, 13), :stretch]
  expect choose_move(spread_out(), hand, red_and_gold) == :stretch(20, 40, 8)
  expect choose_move(Rope(4), hand, red_and_gold) == :walk(:red, 13)
}

test "a bot releases the pin that holds its ants back" {
  rope = spread_out().stretched(20, 40, 8)
  expect choose_move(rope, [:release], Bet { first: :green, second: :blue }) == :release(12)
  expect choose_move(rope, [:release], red_and_gold) is not :release(48)
}

test "a bot pins the rope beside its ants, ready for a stretch" {
  rope = Rope(4).walked(:red, 26).walked(:gold, 26)
  expect choose_move(rope, [:pin], red_and_gold) == :pin(30)
}

test "a bot with five releases and no pin to release discards" {
  rope = spread_out().released(20).released(40)
  expect choose_move(rope, List.filled(5, Card.release), red_and_gold) == :discard(1)
}

test "a bot whose best move is too fine makes another, or discards" {
  (other_card, instead) = each((Card.walk(:red, 7), Move.walk(:red, 7)), (:release, :discard(1)))
  hand = [Card.release, :release, :release, :release, other_card]
  var race = rigged.race_after(rigged.fine_moves, hand)
  best = best_first(race.rope, hand, red_and_gold)
    .first_where(idea => hand.any(card => card.allows(idea.move)))
  expect best?.move == :release(30)
  expect race.play(0, :release(30)) fails rope.Snag.too_fine
  expect choose_move(race.rope, hand, red_and_gold) == instead
}

// Backs red and gold, makes the longest walk that it can for either, and otherwise discards.
fn plain_move(race: Race, seat: Int) -> Move {
  for steps in reverse 1..=13 {
    for ant in [Ant.red, :gold] {
      move = Move.walk(ant, steps)
      if race.hand(seat).any(card => card.allows(move)) and not race.home.has(ant) { return move }
    }
  }

  :discard(1)
}

test "over 1,000 races, a bot wins at least 1,000 more than a plain player, and uses the rope" {
  set_time_limit(120s)
  var margin = 0, moves = List<Move>()
  for round in 0..1_000 {
    (seat, other) = (round % 2, 1 - round % 2)
    var race = Race(2, luck.shuffled_deck())
    bet = choose_bet(race.hand(seat), luck.shuffled_ants())
    race.back(seat, bet)
    race.back(other, red_and_gold)
    while race.phase() is :turn(mover) {
      if mover == other {
        race.play(other, plain_move(race, other)) catch :too_fine { race.play(other, :discard(1)) }
        continue
      }

      move = choose_move(race.rope, race.hand(seat), bet)
      race.play(seat, move)
      moves.push(move)
    }

    margin += payout.winnings(race, bet) - payout.winnings(race, red_and_gold)
  }

  expect margin >= 1_000
  expect moves.any(move => move is :stretch(_, _, _))
  expect moves.any(move => move is :release(_))
  expect moves.any(move => move is :pin(_))
}

fn exact_lead(rope: Rope, bet: Bet) -> F64 {
  own = roughly(rope.spot(bet.first).ground) + roughly(rope.spot(bet.second).ground)
  own / 2.0 - (Ant.all.sum(ant => roughly(rope.spot(ant).ground)) - own) / 3.0
}

test "in any race among bots, no move is refused, and the rope gains what the bot expects" (
  players: PlayerCount,
  bets: [Bet; 5],
) {
  var race = Race(players, luck.shuffled_deck())
  for seat in 0..players { race.back(seat, bets[seat]) }
  while race.phase() is :turn(seat) {
    (before, hand, bet) = (race.rope, copy race.hand(seat), bets[seat])
    move = choose_move(before, hand, bet)
    race.play(seat, move)
    if move is not :stretch(_, _, _) | :release(_) { continue }
    idea =
      best_first(before, hand, bet).first_where(idea => idea.move == move) else panic("no idea")
    expect (exact_lead(race.rope, bet) - exact_lead(before, bet) - idea.gain).abs() < 0.001
  }
}
