// How a computer player backs and moves. It's given the rope and its own cards and bet, and never
// the race, so it has nothing to cheat with.
import ./cards { Card, Move, Pull, max_pull }
import ./fraction { Fraction }
import ./race { Bet }
import ./rope { Ant, Mark, Pin, Rope }

// Backs the two ants that its cards would walk furthest. Ties go by the order of `ants`, which is
// shuffled so that no ant is a better guess at the bet than another.
pub fn choose_bet(hand: [Card], ants: [Ant]) -> Bet uses nothing {
  best = ants.sorted_by(ant => -hand.sum(card => steps_for(card, ant)))
  Bet { first: best[0], second: best[1] }
}

fn steps_for(card: Card, ant: Ant) -> Int {
  if card is :walk(named, steps) and named == ant { steps } else { 0 }
}

// A bot's *lead* is how far its two ants are ahead of the other three, on average. `gain` is an
// estimate of how many centimeters the move adds to that.
data Idea { move: Move, gain: F64 }

const least_gain = 0.25  // It would rather be rid of its worst card than gain less.

// Makes the move that gains most, of those that its cards and the rope allow.
pub fn choose_move(rope: Rope, hand: [Card], bet: Bet) -> Move uses nothing {
  claim any at in 0..hand.size { cards.pays_for(hand, at, result) }
  claim is_possible(rope, result)

  for Idea { move, .. } in best_first(rope, hand, bet) {
    if cards.find_card(hand, move) is not none and is_possible(rope, move) { return move }
  }

  worst = hand.find_min_by(card => worth(card, rope, bet)) else panic("a turn needs a card")
  :discard(worst + 1)
}

// The rope's moves are all weighed, whatever cards the bot has, so that the time taken can't tell.
fn best_first(rope: Rope, hand: [Card], bet: Bet) -> List<Idea> {
  riders =
    Ant.all.map(ant => Rider { ground: roughly(rope.spot(ant).ground), weight: weight(bet, ant) })

  marks = rope.pins.map(pin => pin.mark)
  ideas = walks(hand, bet)
    + stretches(riders, marks)
    + releases(riders, marks, rope.pins)
    + pins(rope, riders, marks)
  ideas.filter(idea => idea.gain >= least_gain).sorted_by(idea => -idea.gain)
}

// Only the exact move shows whether it's too fine.
fn is_possible(rope: Rope, move: Move) -> Bool {
  _ = match move {
    :walk(ant, steps) => rope.walked(ant, steps)
    :pin(mark) => rope.pinned(mark)
    :stretch(left, right, pull) => rope.stretched(left, right, pull)
    :release(mark) => rope.released(mark)
    :discard(_) => return true
  } catch _ {
    return false
  }

  true
}

fn worth(card: Card, rope: Rope, bet: Bet) -> Int {
  match card {
    :walk(ant, _) if rope.is_home(ant) or not backs(bet, ant) => 0
    :pin => 1
    :release => 2
    :stretch => 3
    :walk(_, _) | :walk_any(_) => 4
  }
}

fn backs(bet: Bet, ant: Ant) -> Bool { ant == bet.first or ant == bet.second }

// What the lead gains for each centimeter that the ant does.
fn weight(bet: Bet, ant: Ant) -> F64 {
  if backs(bet, ant) { 1.0 / 2.0 } else { -1.0 / 3.0 }
}

// A walk that stops at the sugar counts in full, since it takes a place.
fn walks(hand: [Card], bet: Bet) -> List<Idea> {
  var ideas = List<Idea>()
  for card in hand {
    :walk(_, steps) | :walk_any(steps) = card else continue
    for ant in [bet.first, bet.second] {
      ideas.push(Idea { move: :walk(ant, steps), gain: F64(steps) * weight(bet, ant) })
    }
  }

  ideas
}

// Rough positions are much quicker to weigh, and they only ever decide which move to try.
fn roughly(position: Fraction) -> F64 { F64(position.numerator) / F64(position.denominator) }

data Rider { ground: F64, weight: F64 }

// What the lead gains for each centimeter that this pin moves toward the sugar. It carries the ants
// between its two neighbors, and the nearer that one is to it, the further that one goes.
fn leverage(riders: [Rider], marks: [Mark], at: Int) -> F64 {
  if at == 0 or at == marks.size - 1 { return 0.0 }
  (left, pin, right) = (F64(marks[at - 1]), F64(marks[at]), F64(marks[at + 1]))
  riders.sum(rider => {
    if rider.ground <= left or rider.ground >= right { return 0.0 }
    neighbor = if rider.ground < pin { left } else { right }
    rider.weight * (rider.ground - neighbor) / (pin - neighbor)
  })
}

// A stretch gains in proportion to its pull, so only the longest that fits is weighed.
fn stretches(riders: [Rider], marks: [Mark]) -> List<Idea> {
  var ideas = List<Idea>()
  for at in 0..marks.size - 1 {
    var longest = max_pull
    if at > 0 { longest = min(longest, marks[at] - marks[at - 1] - 1) }
    if at + 2 < marks.size { longest = min(longest, marks[at + 2] - marks[at + 1] - 1) }
    pull = Pull.of(longest) else continue
    gain = F64(pull) * (leverage(riders, marks, at + 1) - leverage(riders, marks, at))
    ideas.push(Idea { move: :stretch(marks[at], marks[at + 1], pull), gain })
  }

  ideas
}

// The rubber that a pin held slides to where the tension is even.
fn releases(riders: [Rider], marks: [Mark], held: [Pin]) -> List<Idea> {
  var ideas = List<Idea>()
  for at in 1..marks.size - 1 {
    (from, to) = (roughly(held[at - 1].rubber), roughly(held[at + 1].rubber))
    part = (roughly(held[at].rubber) - from) / (to - from)
    slide = F64(marks[at - 1] - marks[at]) + part * F64(marks[at + 1] - marks[at - 1])
    ideas.push(Idea { move: :release(marks[at]), gain: slide * leverage(riders, marks, at) })
  }

  ideas
}

// A pin moves nothing, so it counts as half of the best stretch that could follow it. It has most
// leverage right beside an ant.
fn pins(rope: Rope, riders: [Rider], marks: [Mark]) -> List<Idea> {
  var ideas = List<Idea>()
  for ant in Ant.all {
    behind = rope.spot(ant).ground.floor()
    for beside in [behind, behind + 1] {
      mark = Mark.of(beside) else continue
      if marks.has(mark) { continue }
      next = stretches(riders, (marks + [mark]).sorted()).max_by(idea => idea.gain) else continue
      ideas.push(Idea { move: :pin(mark), gain: next.gain / 2.0 })
    }
  }

  ideas
}
