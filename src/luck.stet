// All that's left to chance. Cards and bets are secrets, so each draw comes straight from the
// Random port. With a seeded generator, what players have seen could give away what comes next.
import ./cards { Card }
import ./race { Bet }
import ./rope { Ant }

pub fn shuffled_deck() -> List<Card> {
  // No card is lost or added.
  claim is_permutation(result, cards.deck())

  var deck = cards.deck()
  shuffle(edit deck)
  deck
}

pub fn shuffled_ants() -> List<Ant> {
  var ants = copy Ant.all
  shuffle(edit ants)
  ants
}

// For a racer who hasn't backed in time.
pub fn random_bet() -> Bet {
  ants = shuffled_ants()
  Bet { first: ants[0], second: ants[1] }
}

// The Fisher-Yates shuffle, in which every order is equally likely.
fn shuffle<T>(edit items: [T]) {
  claim is_permutation(items, old items)

  for last in reverse 1..items.size { items.swap(last, Random.below(last + 1)) }
}
