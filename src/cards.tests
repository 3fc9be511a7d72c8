const hand: List<Card> = [:walk(:red, 7), :walk_any(6), :stretch, :release]

expect deck().size == 78

test "a move needs its own kind of card" {
  expect find_card(hand, :walk(:red, 7)) == 0
  expect find_card(hand, :walk(each(Ant.all), 6)) == 1
  expect find_card(hand, :stretch(20, 40, each(1, 8))) == 2
  expect find_card(hand, :release(20)) == 3
  expect find_card(hand, :discard(4)) == 3
}

test "no card allows more than it says" {
  move = each(
    Move.walk(:gold, 7),
    :walk(:red, 8),
    :walk(:red, 5),
    :pin(5),
    :stretch(20, 40, 9),
    :discard(0),
    :discard(5),
  )
  expect find_card(hand, move) is none
}
