import ./cards { Card }
import ./rope { Steps }

// Returns a race for two in which just these walks have been played.
fn after_walks(walks: [(Ant, Steps)]) -> Race {
  // Each hand gets a card for every walk.
  var hand = walks.map(((ant, steps)) => Card.walk(ant, steps))
  hand.grow_to(5, :pin)
  var race = Race(2, hand + hand)
  for seat in 0..2 { race.back(seat, Bet { first: :red, second: :gold }) }
  for turn, (ant, steps) in walks { race.play(turn % 2, :walk(ant, steps)) }
  race
}

fn shares(race: Race) -> List<Int> { Ant.all.map(ant => share(race, ant)) }
fn places(race: Race) -> List<Int> { Ant.all.map(ant => place(race, ant)) }

test "ants that are home are placed by arrival, and the rest by where they stand" {
  race = after_walks([(:gold, 9), (:green, 55), (:black, 56), (:red, 60), (:blue, 56)])
  expect places(race) == [2, 5, 4, 3, 1]
  expect winnings(race, Bet { first: :black, second: :red }) == 16
  expect winnings(race, Bet { first: :gold, second: :green }) == 1
  expect winnings(race, Bet { first: :blue, second: :gold }) == 3
}

test "a dead heat shares the better place" {
  expect places(after_walks([(:red, 9), (:gold, 7), (:blue, 7)])) == [1, 2, 4, 2, 4]
  expect places(after_walks([])) == [1, 1, 1, 1, 1]
}

test "doing nothing pays less than backing the first two ants" {
  expect winnings(after_walks([]), Bet { first: :red, second: :gold }) == 8
}

test "a dead heat splits the prizes for the places that it fills, rounded down" {
  expect shares(after_walks([])) == [4, 4, 4, 4, 4]
  expect shares(after_walks([(:red, 7)])) == [10, 2, 2, 2, 2]
  expect shares(after_walks([(:red, 7), (:gold, 7)])) == [8, 8, 1, 1, 1]
  expect shares(after_walks([(:red, 16), (:gold, 7), (:green, 7), (:blue, 6)])) == [10, 4, 4, 1, 0]

  race = after_walks([(:red, 56), (:gold, 56), (:green, 56)])
  expect places(race) == [1, 2, 3, 4, 4] and shares(race) == [10, 6, 3, 0, 0]
  expect winnings(race, Bet { first: :red, second: :blue }) == 10
}

test "however the ants stand, each pays the average for its spot's places, rounded down" {
  steps = List.filled_by(5, _ => each(1..=5))
  race = after_walks(List.filled_by(5, at => (Ant.all[at], Steps(steps[at]))))
  furthest_first = steps.sorted().reversed()
  for at, ant in Ant.all {
    var prizes = List<Int>()
    for rank, sugar in [10, 6, 3, 1, 0] {
      if furthest_first[rank] == steps[at] { prizes.push(sugar) }
    }

    expect share(race, ant) == prizes.sum() / prizes.size
  }
}
