part of rope

// `a` is before `b` by one measure just if it is by the other, and likewise the other way around.
spec fn agree(a: Spot, b: Spot) -> Bool {
  (gap(a.rubber, b.rubber) > 0) == (gap(a.ground, b.ground) > 0)
    and (gap(b.rubber, a.rubber) > 0) == (gap(b.ground, a.ground) > 0)
}

spec fn leads_to(a: Spot, b: Spot) -> Bool { agree(a, b) and gap(a.rubber, b.rubber) >= 0 }

proof fn leading_is_transitive(a: Spot, b: Spot, c: Spot) {
  require leads_to(a, b), leads_to(b, c)
  claim leads_to(a, c)

  fraction.order_is_transitive(a.rubber, b.rubber, c.rubber)
  fraction.order_is_transitive(a.ground, b.ground, c.ground)
}

proof fn section_agrees(left: Pin, right: Pin, a: Spot, b: Spot) {
  require comes_before(left, right), lies_between(left, right, a), lies_between(left, right, b)
  claim agree(a, b)

  spec rubber = rubber_span(left, right)
  spec ground = ground_span(left, right)
  fraction.rescaling_keeps_order(rubber, a.rubber, b.rubber, ground, a.ground, b.ground)
  fraction.rescaling_keeps_order(rubber, b.rubber, a.rubber, ground, b.ground, a.ground)
}

proof fn pins_bound_their_section(left: Pin, right: Pin) {
  require comes_before(left, right)
  claim lies_between(left, right, left.spot()), lies_between(left, right, right.spot())
}

proof fn is_within_section(left: Pin, right: Pin, spot: Spot) {
  require comes_before(left, right), lies_between(left, right, spot)
  claim leads_to(left.spot(), spot), leads_to(spot, right.spot())

  section_agrees(left, right, left.spot(), spot)
  section_agrees(left, right, spot, right.spot())  // The same holds at the far end.
}

// A spot in an earlier section leads to one in a later section, by way of the pins between them.
proof fn sections_are_in_order(pins: [Pin], i: Int, a: Spot, j: Int, b: Spot) {
  require is_taut(pins), 1 <= i < j < pins.size
  require lies_between(pins[i - 1], pins[i], a), lies_between(pins[j - 1], pins[j], b)
  claim agree(a, b)

  is_within_section(pins[i - 1], pins[i], a)
  is_within_section(pins[j - 1], pins[j], b)  // This is the last link, from pins[j - 1] to b.
  leading_is_transitive(a, pins[i].spot(), pins[j - 1].spot())
  leading_is_transitive(a, pins[j - 1].spot(), b)
}

// Along a taut rope, rubber and ground put any two spots in the same order.
proof fn measures_agree(pins: [Pin], a: Spot, b: Spot) {
  require is_taut(pins), lies_on(pins, a), lies_on(pins, b)
  claim agree(a, b)

  prove every i in 1..pins.size {
    every j in 1..pins.size {
      if lies_between(pins[i - 1], pins[i], a) and lies_between(pins[j - 1], pins[j], b) {
        agree(a, b)
      }
    }
  } by {
    if i < j {
      sections_are_in_order(pins, i, a, j, b)
    } else if j < i {
      sections_are_in_order(pins, j, b, i, a)
    } else {
      section_agrees(pins[i - 1], pins[i], a, b)
    }
  }
}

proof fn pin_agrees(pins: [Pin], at: Int, spot: Spot) {
  require is_taut(pins), 0 <= at < pins.size, lies_on(pins, spot)
  claim agree(pins[at].spot(), spot)

  spec end = max(at, 1)
  pins_bound_their_section(pins[end - 1], pins[end])
  measures_agree(pins, pins[at].spot(), spot)
}

proof fn is_within_ends(pins: [Pin], spot: Spot) {
  require is_taut(pins), lies_on(pins, spot)
  claim gap(spot.rubber, whole(length)) >= 0
  claim (gap(spot.rubber, whole(length)) > 0) == (gap(spot.ground, whole(length)) > 0)

  pin_agrees(pins, pins.size - 1, spot)
}

proof fn same_rubber_same_order(before: Rope, after: Rope) {
  require every i in 0..before.spots.size { after.spots[i].rubber == before.spots[i].rubber }
  claim after.has_only_carried(before)

  prove every ant: Ant { after.is_home(ant) == before.is_home(ant) } by {
    is_within_ends(before.pins, before.spot(ant))
    is_within_ends(after.pins, after.spot(ant))
  }

  prove every ant: Ant {
    every other: Ant { after.is_behind(ant, other) == before.is_behind(ant, other) }
  } by {
    measures_agree(before.pins, before.spot(ant), before.spot(other))
    measures_agree(after.pins, after.spot(ant), after.spot(other))
  }
}

// A spot that's between two neighboring pins by either measure lies in their section.
proof fn lies_in_own_section(pins: [Pin], end: Int, spot: Spot) {
  require is_taut(pins), 1 <= end < pins.size, lies_on(pins, spot)
  require ground_span(pins[end - 1], pins[end]).holds(spot.ground)
    or rubber_span(pins[end - 1], pins[end]).holds(spot.rubber)
  claim lies_between(pins[end - 1], pins[end], spot)

  spec left = pins[end - 1]
  spec right = pins[end]
  pin_agrees(pins, end - 1, spot)
  pin_agrees(pins, end, spot)

  // If it's in another section too, then it's at the pin that the two share.
  prove every i in 1..pins.size {
    if lies_between(pins[i - 1], pins[i], spot) { lies_between(left, right, spot) }
  } by {
    if i < end {
      fraction.order_is_transitive(spot.ground, whole(pins[i].mark), whole(left.mark))
      fraction.equal_values_are_equal(spot.ground, whole(left.mark))
    } else if i > end {
      fraction.order_is_transitive(whole(right.mark), whole(pins[i - 1].mark), spot.ground)
    }
  }
}

// A pin within a section leaves the same tension on both sides of it.
proof fn section_splits(left: Pin, pin: Pin, right: Pin, spot: Spot) {
  require comes_before(left, right), lies_between(left, right, pin.spot())
  require lies_between(left, right, spot)
  claim lies_between(left, pin, spot) or lies_between(pin, right, spot)

  section_agrees(left, right, pin.spot(), spot)
  spec rubber = rubber_span(left, right)
  spec ground = ground_span(left, right)
  fraction.parts_are_cut_alike(
    rubber,
    rubber_span(left, pin),
    spot.rubber,
    ground,
    ground_span(left, pin),
    spot.ground,
  )
  fraction.parts_are_cut_alike(
    rubber,
    rubber_span(pin, right),
    spot.rubber,
    ground,
    ground_span(pin, right),
    spot.ground,
  )
}

proof fn pinning_moves_nothing(pins: [Pin], at: Int, pin: Pin, spot: Spot) {
  require is_taut(pins), 1 <= at < pins.size, pins[at - 1].mark < pin.mark < pins[at].mark
  require lies_on(pins, pin.spot()), lies_on(pins, spot)
  claim lies_on(pins[..at] + [pin] + pins[at..], spot)

  spec after = pins[..at] + [pin] + pins[at..]
  lies_in_own_section(pins, at, pin.spot())
  prove every i in 1..pins.size {
    if lies_between(pins[i - 1], pins[i], spot) {
      lies_between(after[i - 1], after[i], spot) or lies_between(after[i], after[i + 1], spot)
    }
  } by {
    if i == at { section_splits(pins[at - 1], pin, pins[at], spot) }
  }
}
