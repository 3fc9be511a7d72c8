// Puts a race into words. Only `secrets`, `still_to_come` and `results` are given any secret.
import ./cards { Card, Move }
import ./payout
import ./picture { ordinal }
import ./race { Bet, Phase, Race }
import ./rope { Ant, Rope, Steps }

pub fn board(rope: Rope, home: [Ant], cards_left: Int) -> Text {
  "\n{picture.draw(rope, home)}\n{cards_left.with_noun("card", "cards")} left to play."
}

pub fn waiting_for(names: [Text], seats: [Int], phase: Phase) -> Text {
  awaited = seats.map(seat => names[seat]).join(", ")
  "Waiting for {awaited} to {if phase == :backing { "back" } else { "play" }}."
}

// Says what a player did, once the move has been made, and shows the rope if they moved it.
pub fn turn_taken(name: Str, move: Move, rope: Rope, home: [Ant], cards_left: Int) -> Text {
  deed = move_made(name, move, home)
  if move is :discard(_) { deed } else { "{deed}\n{board(rope, home, cards_left)}" }
}

// A discarded card stays secret.
fn move_made(name: Str, move: Move, home: [Ant]) -> Text {
  match move {
    :walk(ant, _) if home.has(ant) => "{name} walks {ant.name} to the sugar!"
    :walk(ant, steps) => "{name} walks {ant.name} {steps} steps."
    :pin(mark) => "{name} pins the rope at {mark}."
    :stretch(left, right, pull) => "{name} stretches the rope between {left} and {right} by {pull}."
    :release(mark) => "{name} releases the pin at {mark}."
    :discard(_) => "{name} discards."
  }
}

// For their owner alone.
pub fn secrets(hand: [Card], backed: Bet?) -> Text {
  numbered = List.filled_by(hand.size, at => "{at + 1}) {hand[at]}".pad_end(19))
  rows = numbered.chunks(3).map(row => "{row.join("").trim_end()}")  // to fit in 80 columns
  cards = "Your cards: {if hand.is_empty() { "none" } else { rows.join("\n            ") }}"
  bet = backed else return "{cards}\nBack two ants in secret, as in: back red gold"
  "You back {bet.first.name} and {bet.second.name}.\n{cards}"
}

// For the asker alone, since it shows what they've discarded.
pub fn still_to_come(cards: [Card]) -> Text {
  var lines: List<Text> = ["Still to come:"]
  for ant in Ant.all {
    named = cards.filter_map(card => if card is :walk(who, n) and who == ant { n } else { none })
    lines.push(walk_row(ant.name, named))
  }

  lines.push(walk_row("ANY", cards.filter_map(card => if card is :walk_any(n) { n } else { none })))
  pins = cards.count(card => card == :pin).with_noun("pin")
  stretches = cards.count(card => card == :stretch).with_noun("stretch", "stretches")
  releases = cards.count(card => card == :release).with_noun("release")
  lines.push("  {pins}, {stretches}, {releases}")
  lines.join("\n")
}

fn walk_row(label: Str, steps: [Steps]) -> Text {
  listed = if steps.is_empty() { "none" } else { steps.sorted().map(n => "{n}").join(", ") }
  "  walk {label.pad_end(5)}  {listed}"
}

// Lists the places, and shows everybody's bet. `names` and `is_here` are by seat.
pub fn results(race: Race, names: [Text], is_here: [Bool]) -> Text {
  proved require race.phase() == :over

  var lines: List<Text> = ["The race is over!"]
  for ant in Ant.all.sorted_by(ant => payout.place(race, ant)) {
    place = payout.place(race, ant)
    lines.push("  {ordinal(place)} {ant.name.pad_end(5)} pays {payout.share(race, ant)}")
  }

  for seat, name in names {
    bet = race.bet(seat) else panic("a race only begins once everybody has backed")
    outcome = if is_here[seat] {
      "and wins {payout.winnings(race, bet)}"
    } else {
      "but left and wins nothing"
    }

    lines.push("{name} backed {bet.first.name} and {bet.second.name}, {outcome}.")
  }

  lines.join("\n")
}
