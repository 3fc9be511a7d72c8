// Races for the tests, in positions that a shuffled deck would seldom reach.
import ./cards { Card, Move }
import ./race { Bet, Race }

// Two players who back red and gold have made these moves, and the first is to play this hand.
pub fn race_after(moves: [Move], hand: [Card; 5]) -> Race {
  require moves.size % 2 == 0

  var held = [List<Card>(), List<Card>()]
  for at, move in moves {
    held[at % 2].push(cards.deck().first_where(card => card.allows(move)) else panic("no card"))
  }

  held[0].extend(hand)
  held[1].extend(hand)
  draws = List.filled_by(moves.size, at => held[at % 2][5 + at / 2])
  var race = Race(2, draws.reversed() + held[1][..5] + held[0][..5])
  for seat in 0..2 { race.back(seat, Bet { first: :red, second: :gold }) }
  for at, move in moves { race.play(at % 2, move) }
  race
}

// Two players are dealt the real deck, stacked so that they can play these cards in turn.
pub fn race_dealing(first: [Card]) -> Race {
  order = first + cards.all_but(first)
  hands = List.filled_by(2, seat => List.filled_by(5, at => order[2 * at + seat]))
  Race(2, order[10..].reversed() + hands[1] + hands[0])
}

// After these, `release 30` would do most for red and gold, but it's too fine.
pub const fine_moves: List<Move> = [
  :release(20),
  :pin(7),
  :pin(42),
  :stretch(0, 7, 4),
  :pin(31),
  :walk(:gold, 7),
  :stretch(0, 11, 3),
  :walk(:red, 7),
  :walk(:red, 7),
  :stretch(40, 42, 2),
  :release(14),
  :walk(:gold, 7),
  :pin(15),
  :walk(:gold, 7),
  :walk(:gold, 7),
  :release(31),
  :stretch(44, 60, 4),
  :pin(24),
  :walk(:gold, 7),
  :pin(27),
  :stretch(38, 40, 8),
  :walk(:gold, 7),
]
