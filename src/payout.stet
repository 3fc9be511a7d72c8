// Places the ants at the end of a race, and pays for them.
import ./fraction { gap }
import ./race { Bet, Race }
import ./rope { Ant }

part proofs/payout

// In grains of sugar.
table prize(place: Int) -> Int {
  1    => 10
  2    => 6
  3    => 3
  4    => 1
  else => 0
}

// Counts the ants that got home before this one. That's all who are home, if it isn't.
fn home_before(race: Race, ant: Ant) -> Int { race.home.find(ant) else race.home.size }

// An ant beats another by getting home first, or else by being further along the rope.
pub fn beats(race: Race, ant: Ant, other: Ant) -> Bool {
  claim if race.rope.is_home(ant) and race.rope.is_home(other) {
    result == any i in 0..race.home.size { race.home[i] == ant and race.home[i + 1..].has(other) }
  } else {
    result == race.rope.is_behind(other, ant)
  }

  (mine, theirs) = (home_before(race, ant), home_before(race, other))
  mine < theirs or (mine == theirs and race.rope.is_behind(other, ant))
}

// Ants in a dead heat share the better place.
pub fn place(race: Race, ant: Ant) -> Int { 1 + Ant.all.count(other => beats(race, other, ant)) }

// How many ants have this one's place, counting itself.
fn sharers(race: Race, ant: Ant) -> Int {
  Ant.all.count(other => place(race, other) == place(race, ant))
}

// A dead heat splits the prizes for the places that it fills, and each share is rounded down.
fn split(first_place: Int, ants: Int) -> Int {
  require 1 <= first_place <= 5, 1 <= ants <= 5
  claim never panics
  claim if first_place + ants <= 6 { result == worked_out(first_place, ants) }

  List.filled_by(ants, at => prize(first_place + at)).sum() / ants
}

// Every share that five ants can come to, worked out by hand.
spec fn worked_out(first_place: Int, ants: Int) -> Int {
  match (first_place, ants) {
    (1, 1) => 10
    (1, 2) => 8
    (1, 3) => 6
    (1, 4) => 5
    (1, 5) => 4
    (2, 1) => 6
    (2, 2) => 4
    (2, 3) => 3
    (2, 4) => 2
    (3, 1) => 3
    (3, 2) => 2
    (3, 3) => 1
    (4, 1) => 1
    else => 0
  }
}

// What an ant pays each player who backed it.
pub fn share(race: Race, ant: Ant) -> Int { split(place(race, ant), sharers(race, ant)) }

pub fn winnings(race: Race, bet: Bet) -> Int {
  // Nothing beats backing the first two ants.
  claim 0 <= result <= 16

  share(race, bet.first) + share(race, bet.second)
}

// An ant that finishes ahead of another always pays more.
pub proof fn ahead_pays_more(race: Race, ant: Ant, other: Ant) {
  require beats(race, ant, other)
  claim share(race, ant) > share(race, other)

  places_follow_the_order(race)
  prove place(race, ant) + sharers(race, ant) <= place(race, other)
}

// However the ants finish, a race has only so much sugar.
pub proof fn ants_pay_at_most_20(race: Race) {
  claim Ant.all.sum(ant => share(race, ant)) <= 20

  places_follow_the_order(race)
  prove every ant: Ant {
    share(race, ant) == worked_out(place(race, ant), sharers(race, ant))
  }

  prove every ant: Ant {
    place(race, ant) == 1 + Ant.all.count(other => place(race, other) < place(race, ant))
  }

  rankings_pay_at_most_20(
    place(race, :red),
    place(race, :gold),
    place(race, :green),
    place(race, :blue),
    place(race, :black),
  )
  prove Ant.all.sum(ant => worked_out(place(race, ant), sharers(race, ant))) <= 20
}
