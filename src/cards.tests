const hand: List<Card> = [:walk(:red, 7), :walk_any(6), :stretch, :release]

expect deck().size == 78

test "the deck has the cards that NOTES.md lists" {
  for ant in Ant.all {
    walks = deck().filter_map(card => if card is :walk(who, n) and who == ant { n } else { none })
    expect walks.sorted() == [7, 7, 9, 9, 9, 11, 11, 13]
  }

  others = [Card.walk_any(6), :pin, :stretch, :release]
  expect others.map(kind => deck().count(card => card == kind)) == [8, 8, 14, 8]
}

test "a move needs its own kind of card" {
  expect find_card(hand, :walk(:red, 7)) == 0
  expect find_card(hand, :walk(each(Ant.all), 6)) == 1
  expect find_card(hand, :stretch(20, 40, each(1, 8))) == 2
  expect find_card(hand, :release(20)) == 3
  expect find_card(hand, :discard(4)) == 3
}

expect Pull.of(9) is none

test "a stretch card pays for any stretch that can be asked for" (
  left: Mark,
  right: Mark,
  pull: Pull,
) {
  expect find_card(hand, :stretch(left, right, pull)) == 2
}

test "no card allows more than it says" {
  move =
    each(Move.walk(:gold, 7), :walk(:red, 8), :walk(:red, 5), :pin(5), :discard(0), :discard(5))
  expect find_card(hand, move) is none
}
