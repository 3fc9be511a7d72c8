part of payout

proof fn rankings_pay_at_most_20(a: Int, b: Int, c: Int, d: Int, e: Int) {
  spec places = [a, b, c, d, e]

  require places.all(own => own == 1 + places.count(other => other < own))

  claim places.sum(own => worked_out(own, places.count(other => other == own))) <= 20
}

proof fn places_follow_the_order(race: Race) {
  claim every ant: Ant {
    every other: Ant {
      beats(race, ant, other) == (place(race, ant) < place(race, other))
    }
  }

  prove every ant: Ant {
    every other: Ant {
      beats(race, ant, other) == (place(race, ant) < place(race, other))
    }
  } by {
    place_follows_the_order(race, ant, other)
  }
}

proof fn place_follows_the_order(race: Race, ant: Ant, other: Ant) {
  claim beats(race, ant, other) == (place(race, ant) < place(race, other))

  prove every third: Ant {
    if beats(race, ant, other) {
      if beats(race, third, ant) { beats(race, third, other) }
    } else {
      if beats(race, third, other) { beats(race, third, ant) }
    }
  } by {
    spec now = race.rope
    spec (a, b, c) = (now.spot(ant).ground, now.spot(other).ground, now.spot(third).ground)
    if gap(b, a) >= 0 and gap(a, c) >= 0 { fraction.order_is_transitive(b, a, c) }
    if gap(a, b) >= 0 and gap(b, c) >= 0 { fraction.order_is_transitive(a, b, c) }
  }
}
