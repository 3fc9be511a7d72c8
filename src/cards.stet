// The deck, and the moves that each card allows.
import ./rope { Ant, Mark, Steps }

pub const max_pull = 8
const wild_steps = 6  // No card that names an ant has this many, so a move never fits two kinds.
const named_steps: List<Steps> = [7, 7, 9, 9, 9, 11, 11, 13]

// Any stretch card pays for any Pull.
pub type Pull = Int where 1 <= it <= max_pull

pub type Card = walk(Ant, Steps) | walk_any(Steps) | pin | stretch | release

pub type Move =
  | walk(Ant, Steps)
  | pin(Mark)
  | stretch(left: Mark, right: Mark, pull: Pull)
  | release(Mark)
  | discard(number: Int)  // A hand's cards are numbered from 1.

// Returns all the cards, unshuffled.
pub fn deck() -> List<Card> {
  // So a walk's steps show which kind of card paid for it.
  claim every card in result {
    (if card is :walk(_, steps) { steps != wild_steps })
      and if card is :walk_any(steps) { steps == wild_steps }
  }

  var cards = List<Card>()
  for ant in Ant.all {
    for steps in named_steps { cards.push(:walk(ant, steps)) }
  }

  cards.grow_by(8, :walk_any(wild_steps))
  cards.grow_by(8, :pin)
  cards.grow_by(14, :stretch)
  cards.grow_by(8, :release)
  cards
}

// Returns the deck, less one card for each of these.
pub fn all_but(spent: [Card]) -> List<Card> {
  claim every card: Card {
    result.count_of(card) == deck().count_of(card) - spent.count_of(card)
  }

  var cards = deck()
  for card in spent {
    cards.remove(cards.find(card) else panic("every card comes from the deck"))
  }

  cards
}

pub fn Card.allows(self, move: Move) -> Bool {
  match move {
    :walk(ant, steps) => self == :walk(ant, steps) or self == :walk_any(steps)
    :pin(_) => self == :pin
    :stretch(_, _, _) => self == :stretch
    :release(_) => self == :release
    :discard(_) => true
  }
}

// True if the move may use up the hand's card at this position.
pub spec fn pays_for(hand: [Card], at: Int, move: Move) -> Bool {
  if at < 0 or at >= hand.size { return false }
  if move is :discard(number) { return number == at + 1 }
  match hand[at] {
    :walk(ant, steps) => move == :walk(ant, steps)
    :walk_any(steps) => move is :walk(_, taken) and taken == steps
    :pin => move is :pin(_)
    :stretch => move is :stretch(_, _, pull) and pull <= 8
    :release => move is :release(_)
  }
}

// Which card a move shows that its player had, unless it's a discard.
pub spec fn shown_by(move: Move) -> [Card] {
  match move {
    :walk(ant, steps) => if steps == wild_steps { [:walk_any(steps)] } else { [:walk(ant, steps)] }
    :pin(_) => [:pin]
    :stretch(_, _, _) => [:stretch]
    :release(_) => [:release]
    :discard(_) => []
  }
}

// Returns the position of the card that the move would use up.
pub fn find_card(hand: [Card], move: Move) -> Int? {
  claim if result is some(at) { pays_for(hand, at, move) }
  claim if result is none {
    every at in 0..hand.size { not pays_for(hand, at, move) }
  }

  if move is :discard(number) {
    return if 1 <= number <= hand.size { number - 1 } else { none }
  }

  hand.find_where(card => card.allows(move))
}

pub Card is Shown {
  fn text(self) -> Text {
    match self {
      :walk(ant, steps) => "walk {ant.name} {steps}"
      :walk_any(steps) => "walk ANY {steps}"
      :pin => "pin"
      :stretch => "stretch"
      :release => "release"
    }
  }
}
