test "each run of draws gives a different order, so every order is equally likely" {
  var orders = Set<List<Int>>()
  for run in 0..24 {
    for draw in [run % 4, run / 4 % 3, run / 12] { Random.below.answer_next(draw) }
    var items: List<Int> = [1, 2, 3, 4]
    shuffle(edit items)
    orders.add(items)
  }

  expect orders.size == 24
  expect Random.below.calls.map(call => call.args.n) == List.filled_by(72, at => 4 - at % 3)
}

test "the whole deck is shuffled, afresh each time" {
  expect shuffled_deck() != shuffled_deck()
  expect Random.below.calls.map(call => call.args.n) == List.filled_by(154, at => 78 - at % 77)
}

test "every bet is equally likely" {
  var counts = Map<(Ant, Ant), Int>()
  for run in 0..120 {
    for draw in [run % 5, run / 5 % 4, run / 20 % 3, run / 60] { Random.below.answer_next(draw) }
    bet = random_bet()
    counts.increment((bet.first, bet.second))
  }

  expect counts.values() == List.filled(20, 6)
}
