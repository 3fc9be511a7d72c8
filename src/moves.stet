// What the rope's four moves mean, for the claims in rope.stet and race.stet. Each has a function
// that says when it's legal, and another that says whether one rope is its result on another.
//
// An ant's ground follows from its rubber and the pins, by Rope's own claims. And since a Rope
// holds only Fractions, a legal move is too fine just when no Rope is its result.
part of rope

spec fn Pin.spot(self) -> Spot { Spot { rubber: @rubber, ground: whole(@mark) } }

pub spec fn Rope.has_pin(self, mark: Int) -> Bool {
  any pin in @pins { pin.mark == mark }
}

// The ant has covered exactly that much ground, or reached the sugar, and nothing else has moved.
pub spec fn Rope.is_walked(self, before: Rope, ant: Ant, steps: Steps) -> Bool {
  from = before.spot(ant).ground
  to = @spot(ant).ground
  to.numerator * from.denominator
      == min(from.numerator + steps * from.denominator, length * from.denominator) * to.denominator
    and @pins == before.pins
    and every other: Ant { other == ant or @spot(other) == before.spot(other) }
}

// There's one more pin, which holds the rubber that lay over the mark, and nothing has moved.
pub spec fn Rope.is_pinned(self, before: Rope, mark: Mark) -> Bool {
  @spots == before.spots and any at in 0..@pins.size {
    @pins[at].mark == mark
      and lies_on(before.pins, @pins[at].spot())
      and @pins.without(at) == before.pins
  }
}

// The two pins are neighbors, at least one can move, and neither would reach another pin.
pub spec fn Rope.can_stretch(self, left: Mark, right: Mark, pull: Steps) -> Bool {
  @has_pin(left)
    and @has_pin(right)
    and left < right
    and (left > 0 or right < length)
    and every pin in @pins {
      pin.mark == left or pin.mark == right or pin.mark < left - pull or pin.mark > right + pull
    }
}

// Each pin holds the same rubber, and just those two have moved, unless one is an end.
pub spec fn Rope.is_stretched(self, before: Rope, left: Mark, right: Mark, pull: Steps) -> Bool {
  @has_only_carried(before) and @pins.size == before.pins.size and every at, pin in before.pins {
    shift = if pin.mark == left and left > 0 {
      -pull
    } else if pin.mark == right and right < length {
      pull
    } else {
      0
    }

    @pins[at].rubber == pin.rubber and @pins[at].mark == pin.mark + shift
  }
}

pub spec fn Rope.can_release(self, mark: Mark) -> Bool { 0 < mark < length and @has_pin(mark) }

// That pin has gone, and the others are as they were.
pub spec fn Rope.is_released(self, before: Rope, mark: Mark) -> Bool {
  @has_only_carried(before) and any at in 0..before.pins.size {
    before.pins[at].mark == mark and @pins == before.pins.without(at)
  }
}
