// Races for the tests, in positions that a shuffled deck would seldom reach.
import ./cards { Card, Move }
import ./race { Bet, Race }

const hand_size = 5

// How many cards each of two players gets from a whole deck, counting those that they draw.
pub const cards_each = cards.deck().size / 2

// Deals a race for two, in which each seat gets just these cards, in this order.
pub fn race_giving(first: [Card], second: [Card]) -> Race {
  require first.size == second.size

  // `Race.new` deals a whole hand to each seat, from the end of the deck. The seats then take turns
  // to draw from that end, so the cards that they draw lie in reverse.
  var draws = List<Card>()
  for at in hand_size..first.size { draws.extend([first[at], second[at]]) }
  Race(2, draws.reversed() + second[..hand_size] + first[..hand_size])
}

// The cards that fall to one of two seats, if they take turns.
fn share_of(seat: Int, in_turn: [Card]) -> List<Card> {
  in_turn.chunks(2).map(round => round[seat])
}

// Two players are dealt the real deck, stacked so that they can play these cards in turn.
pub fn race_dealing(first: [Card]) -> Race {
  in_turn = first + cards.all_but(first)
  race_giving(share_of(0, in_turn), share_of(1, in_turn))
}

pub fn card_for(move: Move) -> Card {
  cards.deck().first_where(card => card.allows(move)) else panic("no card allows that move")
}

// Two players who back red and gold have made these moves, and the first is to play this hand.
pub fn race_after(moves: [Move], hand: [Card; hand_size]) -> Race {
  require moves.size % 2 == 0

  needed = moves.map(card_for)
  var race = race_giving(share_of(0, needed) + hand, share_of(1, needed) + hand)
  for seat in 0..2 { race.back(seat, Bet { first: :red, second: :gold }) }
  for at, move in moves { race.play(at % 2, move) }
  race
}

// After these, `release 30` would do most for red and gold, but it's too fine.
pub const fine_moves: List<Move> = [
  :release(20),
  :pin(7),
  :pin(42),
  :stretch(0, 7, 4),
  :pin(31),
  :walk(:gold, 7),
  :stretch(0, 11, 3),
  :walk(:red, 7),
  :walk(:red, 7),
  :stretch(40, 42, 2),
  :release(14),
  :walk(:gold, 7),
  :pin(15),
  :walk(:gold, 7),
  :walk(:gold, 7),
  :release(31),
  :stretch(44, 60, 4),
  :pin(24),
  :walk(:gold, 7),
  :pin(27),
  :stretch(38, 40, 8),
  :walk(:gold, 7),
]

test "a rigged race gives each seat its cards in order" {
  given = cards.deck().chunks(cards_each).map(half => half.list())
  var race = race_giving(given[0], given[1])
  for seat in 0..2 { race.back(seat, Bet { first: :red, second: :gold }) }
  for at in 0..cards_each {
    for seat in 0..2 {
      expect race.hand(seat) == given[seat][at..].first_items(hand_size)
      race.play(seat, :discard(1))
    }
  }
}
