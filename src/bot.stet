// How a computer player backs and moves. It's given the rope and its own cards and bet, and never
// the race, so it has nothing to cheat with.
import ./cards { Card, Move }
import ./race { Bet }
import ./rope { Ant, Rope }

// Backs the two ants that its cards would walk furthest. Ties go by the order of `ants`, which is
// shuffled so that no ant is a better guess at the bet than another.
pub fn choose_bet(hand: [Card], ants: [Ant]) -> Bet uses nothing {
  best = ants.sorted_by(ant => -hand.sum(card => steps_for(card, ant)))
  Bet { first: best[0], second: best[1] }
}

fn steps_for(card: Card, ant: Ant) -> Int {
  if card is :walk(named, steps) and named == ant { steps } else { 0 }
}

// A bot's *lead* is how far its two ants are ahead of the other three, on average. `gain` is an
// estimate of how many centimeters the move adds to that.
data Idea { move: Move, gain: F64 }

const least_gain = 0.25  // It would rather be rid of its worst card than gain less.

// Makes the move that gains most, of those that its cards and the rope allow.
pub fn choose_move(rope: Rope, hand: [Card], bet: Bet) -> Move uses nothing {
  for Idea { move, .. } in best_first(hand, bet) {
    if cards.find_card(hand, move) is not none and is_possible(rope, move) { return move }
  }

  worst = hand.find_min_by(card => worth(card, rope, bet)) else panic("a turn needs a card")
  :discard(worst + 1)
}

fn best_first(hand: [Card], bet: Bet) -> List<Idea> {
  ideas = walks(hand, bet)
  ideas.filter(idea => idea.gain >= least_gain).sorted_by(idea => -idea.gain)
}

// Only the exact move shows whether it's too fine.
fn is_possible(rope: Rope, move: Move) -> Bool {
  _ = match move {
    :walk(ant, steps) => rope.walked(ant, steps)
    :pin(mark) => rope.pinned(mark)
    :stretch(left, right, pull) => rope.stretched(left, right, pull)
    :release(mark) => rope.released(mark)
    :discard(_) => return true
  } catch _ {
    return false
  }

  true
}

fn worth(card: Card, rope: Rope, bet: Bet) -> Int {
  match card {
    :walk(ant, _) if rope.is_home(ant) or not backs(bet, ant) => 0
    :pin => 1
    :release => 2
    :stretch => 3
    :walk(_, _) | :walk_any(_) => 4
  }
}

fn backs(bet: Bet, ant: Ant) -> Bool { ant == bet.first or ant == bet.second }

// What the lead gains for each centimeter that the ant does.
fn weight(bet: Bet, ant: Ant) -> F64 {
  if backs(bet, ant) { 1.0 / 2.0 } else { -1.0 / 3.0 }
}

// A walk that stops at the sugar counts in full, since it takes a place.
fn walks(hand: [Card], bet: Bet) -> List<Idea> {
  var ideas = List<Idea>()
  for card in hand {
    :walk(_, steps) | :walk_any(steps) = card else continue
    for ant in [bet.first, bet.second] {
      ideas.push(Idea { move: :walk(ant, steps), gain: F64(steps) * weight(bet, ant) })
    }
  }

  ideas
}
