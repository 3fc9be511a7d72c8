import ./cards { Card }
import ./rope { Steps }

// Returns a race for two in which just these walks have been played.
fn after_walks(walks: [(Ant, Steps)]) -> Race {
  // Each hand gets a card for every walk.
  var hand = walks.map(((ant, steps)) => Card.walk(ant, steps))
  hand.grow_to(5, :pin)
  var race = Race(2, hand + hand)
  for seat in 0..2 { race.back(seat, Bet { first: :red, second: :gold }) }
  for turn, (ant, steps) in walks { race.play(turn % 2, :walk(ant, steps)) }
  race
}

fn places(race: Race) -> List<Int> { Ant.all.map(ant => place(race, ant)) }

test "ants that are home are placed by arrival, and the rest by where they stand" {
  race = after_walks([(:gold, 9), (:green, 55), (:black, 56), (:red, 60), (:blue, 56)])
  expect places(race) == [2, 5, 4, 3, 1]
  expect winnings(race, Bet { first: :black, second: :red }) == 16
  expect winnings(race, Bet { first: :gold, second: :green }) == 1
  expect winnings(race, Bet { first: :blue, second: :gold }) == 3
}

test "a dead heat shares the better place" {
  expect places(after_walks([(:red, 9), (:gold, 7), (:blue, 7)])) == [1, 2, 4, 2, 4]
  expect places(after_walks([])) == [1, 1, 1, 1, 1]
}

test "doing nothing pays less than backing the first two ants" {
  expect winnings(after_walks([]), Bet { first: :red, second: :gold }) == 8
}
