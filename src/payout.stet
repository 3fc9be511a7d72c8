// Places the ants at the end of a race, and pays for them.
import ./fraction
import ./race { Bet, Race }
import ./rope { Ant }

// In grains of sugar, to each player who backed the ant.
pub table prize(place: Int) -> Int {
  1    => 10
  2    => 6
  3    => 3
  4    => 1
  else => 0
}

// Counts the ants that got home before this one. That's all who are home, if it isn't.
fn home_before(race: Race, ant: Ant) -> Int { race.home.find(ant) else race.home.size }

// An ant beats another by getting home first, or else by being further along the rope.
pub fn beats(race: Race, ant: Ant, other: Ant) -> Bool {
  claim if race.rope.is_home(ant) and race.rope.is_home(other) {
    result == any i in 0..race.home.size { race.home[i] == ant and race.home[i + 1..].has(other) }
  } else {
    result == race.rope.is_behind(other, ant)
  }

  (mine, theirs) = (home_before(race, ant), home_before(race, other))
  mine < theirs or (mine == theirs and race.rope.is_behind(other, ant))
}

// Ants in a dead heat share the better place.
pub fn place(race: Race, ant: Ant) -> Int { 1 + Ant.all.count(other => beats(race, other, ant)) }

pub fn winnings(race: Race, bet: Bet) -> Int {
  // Nothing beats backing the first two ants.
  claim 0 <= result <= 16

  prize(place(race, bet.first)) + prize(place(race, bet.second))
}

// An ant that finishes ahead of another always pays more.
pub proof fn ahead_pays_more(race: Race, ant: Ant, other: Ant) {
  require beats(race, ant, other)
  claim prize(place(race, ant)) > prize(place(race, other))

  prove every third: Ant {
    if beats(race, third, ant) { beats(race, third, other) }
  } by {
    spec now = race.rope
    if now.is_behind(other, ant) and now.is_behind(ant, third) {
      fraction.order_is_transitive(
        now.spot(other).ground,
        now.spot(ant).ground,
        now.spot(third).ground,
      )
    }
  }
}

// However the ants finish, a race has only so much sugar.
pub proof fn ants_pay_at_most_20(race: Race) {
  claim Ant.all.sum(ant => prize(place(race, ant))) <= 20
}
