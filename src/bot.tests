import ./luck

const red_and_gold = Bet { first: :red, second: :gold }

test "a bot backs the two ants that its cards walk furthest" {
  hand = [Card.walk(:blue, 7), :walk(:red, 11), :walk(:black, 13), :walk(:blue, 7), :walk_any(6)]
  expect choose_bet(hand, luck.shuffled_ants()) == Bet { first: :blue, second: :black }
}

test "where its cards don't decide, a bot may back any two ants" {
  var bets = Set<Text>()
  for _ in 0..300 {
    bets.add("{choose_bet([:pin, :walk_any(6)], luck.shuffled_ants())}")
  }

  expect bets.size == 20
}

test "a bot makes the longest walk for an ant of its own that's still out" {
  hand = [Card.walk(:blue, 13), :walk_any(6), :walk(:gold, 9), :walk(:red, 7)]
  expect choose_move(Rope(4), hand, red_and_gold) == :walk(:gold, 9)
  expect choose_move(Rope(4).walked(:gold, 55), hand, red_and_gold) == :walk(:gold, 9)
  expect choose_move(Rope(4).walked(:gold, 56), hand, red_and_gold) == :walk(:red, 7)
  expect choose_move(Rope(4).walked(:red, 56), hand[..2], red_and_gold) == :walk(:gold, 6)
}

test "with nothing to gain, a bot discards a walk that's no use to it" {
  useless = each(Card.walk(:blue, 13), :walk(:red, 7))
  rope = Rope(4).released(20).released(40).walked(:red, 56)
  expect choose_move(rope, [:stretch, :release, useless, :stretch], red_and_gold) == :discard(3)
}
