// Starts a race for two, whose cards are dealt and drawn in this order.
fn race_with(deck: [Card]) -> Race {
  var race = Race(2, deck.reversed())
  race.back(0, Bet { first: :red, second: :gold })
  race.back(1, Bet { first: :gold, second: :black })
  race
}

test "nobody moves until everybody has backed, and nobody backs twice" {
  var race = Race(2, cards.deck())
  race.back(1, Bet { first: :red, second: :gold })
  expect race.play(0, :discard(1)) fails Foul.still_backing
  expect race.back(1, Bet { first: :blue, second: :gold }) fails :already_backed
  race.back(0, Bet { first: :red, second: :gold })
  expect race.phase() == :turn(0)
}

test "a move uses up its card, which is replaced, and a refused one keeps the turn" {
  var race = race_with(List.filled(10, Card.pin) + [Card.release])
  before = race
  expect race.play(1, :pin(5)) fails Foul.not_your_turn
  expect race.play(0, :release(20)) fails Foul.no_card
  expect race.play(0, :pin(20)) fails rope.Snag.pin_there
  expect race == before

  race.play(0, :pin(5))
  expect race.hand(0) == [:pin, :pin, :pin, :pin, :release]
  expect race.hand(1) == before.hand(1)
  expect race.phase() == :turn(1)
}

test "the race ends when a third ant gets home" {
  var race = race_with(List.filled(20, Card.walk_any(56)))
  race.play(0, :walk(:blue, 56))
  race.play(1, :walk(:red, 56))
  expect race.phase() == :turn(0)
  race.play(0, :walk(:gold, 56))
  expect race.phase() == :over and race.home == [:blue, :red, :gold]
  expect race.play(1, :discard(1)) fails Foul.not_your_turn
}

test "otherwise it ends when every card has been played" {
  players = each(2, 3, 4, 5)
  var race = Race(players, cards.deck())
  for seat in 0..players { race.back(seat, Bet { first: :red, second: :gold }) }
  for turn in 0..78 { race.play(turn % players, :discard(1)) }
  expect race.phase() == :over and race.cards_left() == 0
}
