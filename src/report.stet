// Puts a race into words. Only `secrets` and `results` read a player's cards or bet.
import ./cards { Move }
import ./payout
import ./picture { ordinal }
import ./race { Race }
import ./rope { Ant }

pub fn board(race: Race) -> Text {
  "\n{picture.draw(race.rope, race.home)}\n{race.cards_left().with_noun("card", "cards")} left to play."
}

// Says what a player did, once the move has been made. A discarded card stays secret.
pub fn move_made(name: Str, move: Move, home: [Ant]) -> Text {
  match move {
    :walk(ant, _) if home.has(ant) => "{name} walks {ant.name} to the sugar!"
    :walk(ant, steps) => "{name} walks {ant.name} {steps} steps."
    :pin(mark) => "{name} pins the rope at {mark}."
    :stretch(left, right, pull) => "{name} stretches the rope between {left} and {right} by {pull}."
    :release(mark) => "{name} releases the pin at {mark}."
    :discard(_) => "{name} discards."
  }
}

// For that seat's player alone.
pub fn secrets(race: Race, seat: Int) -> Text {
  hand = race.hand(seat)
  numbered = List.filled_by(hand.size, at => "{at + 1}) {hand[at]}".pad_end(19))
  rows = numbered.chunks(3).map(row => "{row.join("").trim_end()}")  // to fit in 80 columns
  cards = "Your cards: {if hand.is_empty() { "none" } else { rows.join("\n            ") }}"
  bet = race.bet(seat) else return "{cards}\nBack two ants in secret, as in: back red gold"
  "You back {bet.first.name} and {bet.second.name}.\n{cards}"
}

// Lists the places, and shows everybody's bet. `names` is by seat.
pub fn results(race: Race, names: [Text]) -> Text {
  proved require race.phase() == :over

  var lines: List<Text> = ["The race is over!"]
  for ant in Ant.all.sorted_by(ant => payout.place(race, ant)) {
    place = payout.place(race, ant)
    lines.push("  {ordinal(place)} {ant.name.pad_end(5)} pays {payout.prize(place)}")
  }

  for seat, name in names {
    bet = race.bet(seat) else panic("a race only begins once everybody has backed")
    lines.push(
      "{name} backed {bet.first.name} and {bet.second.name}, and wins {payout.winnings(race, bet)}."
    )
  }

  lines.join("\n")
}
