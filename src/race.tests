import random

// Starts a race for two, whose cards are dealt and drawn in this order.
fn race_with(deck: [Card]) -> Race {
  var race = Race(2, deck.reversed())
  race.back(0, Bet { first: :red, second: :gold })
  race.back(1, Bet { first: :gold, second: :black })
  race
}

test "nobody moves until everybody has backed, and nobody backs twice" {
  var race = Race(2, cards.deck())
  race.back(1, Bet { first: :red, second: :gold })
  expect race.play(0, :discard(1)) fails Foul.still_backing
  expect race.back(1, Bet { first: :blue, second: :gold }) fails :already_backed
  race.back(0, Bet { first: :red, second: :gold })
  expect race.phase() == :turn(0)
}

test "a move uses up its card, which is replaced, and a refused one keeps the turn" {
  var race = race_with(List.filled(10, Card.pin) + [Card.release])
  before = race
  expect race.play(1, :pin(5)) fails Foul.not_your_turn
  expect race.play(0, :release(20)) fails Foul.no_card
  expect race.play(0, :pin(20)) fails rope.Snag.pin_there
  expect race == before

  race.play(0, :pin(5))
  expect race.hand(0) == [:pin, :pin, :pin, :pin, :release]
  expect race.hand(1) == before.hand(1)
  expect race.phase() == :turn(1)
}

test "the race ends when a third ant gets home" {
  var race = race_with(List.filled(20, Card.walk_any(56)))
  race.play(0, :walk(:blue, 56))
  race.play(1, :walk(:red, 56))
  expect race.phase() == :turn(0)
  race.play(0, :walk(:gold, 56))
  expect race.phase() == :over and race.home == [:blue, :red, :gold]
  expect race.play(1, :discard(1)) fails Foul.not_your_turn
}

test "otherwise it ends when every card has been played" {
  players = each(2, 3, 4, 5)
  var race = Race(players, cards.deck())
  for seat in 0..players { race.back(seat, Bet { first: :red, second: :gold }) }
  for turn in 0..78 { race.play(turn % players, :discard(1)) }
  expect race.phase() == :over and race.cards_left() == 0
}

test "a played card is no longer to come, and a discarded one only to its owner" {
  hands: List<Card> = [:walk_any(6), :pin, :pin, :pin, :pin, :release]
  var race = race_with(hands + cards.all_but(hands))
  race.play(0, :walk(:red, 6))
  race.play(1, :discard(5))  // the release
  expect race.play(0, :pin(20)) fails rope.Snag.pin_there

  for seat in [none, some(0), some(1)] {
    to_come = race.still_to_come(seat)
    expect to_come.count(card => card == :walk_any(6)) == 7
    expect to_come.count(card => card == :release) == if seat == 1 { 7 } else { 8 }
    expect to_come.size == if seat == 1 { 76 } else { 77 }
  }
}

fn in_order(cards: [Card]) -> List<Text> { cards.map(card => "{card}").sorted() }

test "what's still to come is just the deck, the hands and what the others have discarded" (
  seed: u8,
  players: PlayerCount,
) {
  var rng = random.new(seed), deck = cards.deck()
  rng.shuffle(edit deck)
  var race = Race(players, deck), thrown = List<(Int, Card)>()
  for seat in 0..players { race.back(seat, Bet { first: :red, second: :gold }) }
  while race.phase() is :turn(seat) {
    at = rng.below(race.hand(seat).size)
    card = race.hand(seat)[at]
    move: Move = match card {
      :walk(ant, steps) => :walk(ant, steps)
      :walk_any(steps) => :walk(Ant.all[rng.below(5)], steps)
      :pin => :pin(rng.below(61))
      :stretch => :stretch(0, race.rope.pins[1].mark, 1)
      :release => :release(race.rope.pins[1].mark)
    }

    var is_played = rng.below(3) > 0
    if is_played {
      race.play(seat, move) catch _ { is_played = false }
    }

    if not is_played {
      race.play(seat, :discard(at + 1))
      thrown.push((seat, card))
    }

    asker = if rng.below(4) == 0 { none } else { some(rng.below(players)) }
    others = thrown.filter_map(((owner, gone)) => if asker == owner { none } else { gone })
    expect in_order(race.still_to_come(asker))
      == in_order(race.deck + race.hands.flat_map(hand => hand) + others)
  }
}
