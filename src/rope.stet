// The rope, its pins and the ants on it.
//
// A place on the rope has two measures. Its *ground* is how far it is from the nest right now. Its
// *rubber* says which bit of the rope it is, as the ground that it would have with no pins in.
// Between two neighboring pins the tension is even, so there each measure is linear in the other.
import ./fraction { Fraction, Span, cut_alike, gap, rescale, whole }

part moves, proofs/rope

pub const length = 60  // centimeters of ground from the nest to the sugar

// Pins only go into the ground at whole centimeters.
pub type Mark = Int where 0 <= it <= length

// Each step is one centimeter of ground.
pub type Steps = Int where 1 <= it <= length

pub type Ant = red | gold | green | blue | black

pub data Spot { rubber: Fraction, ground: Fraction }
pub data Pin { rubber: Fraction, mark: Mark }

// Why the rope can't be moved that way.
pub table Snag  | reason: Str {
  too_fine      | "That move is too fine to track exactly. Try another."
  already_home  | "That ant is already home."
  pin_there     | "There's already a pin at that mark."
  no_pin        | "There's no pin at that mark."
  not_neighbors | "Name two pins that have no other pin between them."
  fixed_end     | "The rope's ends can't be moved or released."
  no_room       | "That would pull a pin onto or past the next one. Try a shorter pull."
}

// Each move returns a new Rope, so one that's refused can't have changed anything.
pub type Rope {
  pub readonly pins: List<Pin>,  // from the nest to the sugar, which count as the first and last
  spots: List<Spot>,             // one for each ant
}
  claim @spots.size == Ant.all.size
  claim is_taut(@pins)
  claim every spot in @spots { lies_on(@pins, spot) }

// The rope runs from the nest to the sugar, and never doubles back.
pub spec fn is_taut(pins: [Pin]) -> Bool {
  pins.size >= 2
    and pins[0] == even_pin(0)
    and pins[pins.size - 1] == even_pin(length)
    and every i in 0..pins.size {
      every j in i + 1..pins.size { comes_before(pins[i], pins[j]) }
    }
}

pub spec fn comes_before(a: Pin, b: Pin) -> Bool { a.mark < b.mark and gap(a.rubber, b.rubber) > 0 }

// The spot's rubber is exactly over its ground, with no rounding in either.
pub spec fn lies_on(pins: [Pin], spot: Spot) -> Bool {
  any end in 1..pins.size { lies_between(pins[end - 1], pins[end], spot) }
}

pub spec fn lies_between(left: Pin, right: Pin, spot: Spot) -> Bool {
  rubber = rubber_span(left, right)
  ground = ground_span(left, right)
  rubber.holds(spot.rubber)
    and ground.holds(spot.ground)
    and cut_alike(rubber, spot.rubber, ground, spot.ground)
}

// Every ant stands on the same rubber, and no ant has passed, caught up with or left another.
pub spec fn Rope.has_only_carried(self, before: Rope) -> Bool {
  every ant: Ant {
    @spot(ant).rubber == before.spot(ant).rubber
      and @is_home(ant) == before.is_home(ant)
      and every other: Ant { @is_behind(ant, other) == before.is_behind(ant, other) }
  }
}

// Returns an evenly stretched rope, with a pin at each third and every ant at `start`.
pub fn Rope.new(start: Mark) -> Rope {
  Rope {
    pins: [even_pin(0), even_pin(20), even_pin(40), even_pin(length)],
    spots: List.filled(Ant.all.size, Spot { rubber: whole(start), ground: whole(start) }),
  }
}

fn even_pin(mark: Mark) -> Pin { Pin { rubber: whole(mark), mark } }

pub fn Rope.spot(self, ant: Ant) -> Spot { @spots[Int(ant)] }

pub fn Rope.is_home(self, ant: Ant) -> Bool { not @spot(ant).ground.is_before(whole(length)) }

pub fn Rope.is_behind(self, ant: Ant, other: Ant) -> Bool {
  @spot(ant).ground.is_before(@spot(other).ground)
}

// Walks an ant toward the sugar, where it stops.
pub fn Rope.walked(self, ant: Ant, steps: Steps) -> Rope {
  claim (succeeds or fails :too_fine) == not @is_home(ant)
  claim if succeeds { result.is_walked(self, ant, steps) }
  claim if fails :too_fine {
    every after: Rope { not after.is_walked(self, ant, steps) }
  }

  // A walk never loses rubber, so no release can show it to have been a step backward.
  claim if succeeds { @spot(ant).rubber.is_before(result.spot(ant).rubber) }

  if @is_home(ant) { fail Snag.already_home }
  ground = @spot(ant).ground.plus_up_to(steps, length)
  prove every after: Rope {
    if after.is_walked(self, ant, steps) { after.spot(ant).ground == ground }
  } by {
    fraction.equal_values_are_equal(after.spot(ant).ground, ground)
  }

  var spots = @spots
  spots[Int(ant)] = spot_over(@pins, ground)
  proof measures_agree(@pins, @spot(ant), spots[Int(ant)])
  Rope { pins: @pins, spots }
}

// Pins down whatever rubber lies over the mark. Nothing moves.
pub fn Rope.pinned(self, mark: Mark) -> Rope {
  claim (succeeds or fails :too_fine) == not @has_pin(mark)
  claim if succeeds {
    result.is_pinned(self, mark) and result.has_only_carried(self)
  }

  claim if fails :too_fine {
    every after: Rope { not after.is_pinned(self, mark) }
  }

  var at = 0
  while @pins[at].mark < mark { at += 1 }
  if @pins[at].mark == mark { fail Snag.pin_there }
  var pins = @pins
  spot = spot_over(@pins, whole(mark))
  prove every i in 0..@pins.size {
    (gap(@pins[i].rubber, spot.rubber) > 0) == (@pins[i].mark < mark)
      and (gap(spot.rubber, @pins[i].rubber) > 0) == (mark < @pins[i].mark)
  } by {
    pin_agrees(@pins, i, spot)
  }

  pins.insert(at, Pin { rubber: spot.rubber, mark })
  prove every ant in @spots { lies_on(pins, ant) } by {
    pinning_moves_nothing(@pins, at, pins[at], ant)
  }

  rope = Rope { pins, spots: @spots }
  proof same_rubber_same_order(self, rope)
  rope
}

// Pulls two neighboring pins apart, each by `pull` unless it's an end of the rope. That squeezes
// the sections on either side.
pub fn Rope.stretched(self, left: Mark, right: Mark, pull: Steps) -> Rope {
  claim (succeeds or fails :too_fine) == @can_stretch(left, right, pull)
  claim if succeeds { result.is_stretched(self, left, right, pull) }
  claim if fails :too_fine {
    every after: Rope { not after.is_stretched(self, left, right, pull) }
  }

  at = @find_pin(left)
  if @find_pin(right) != at + 1 { fail Snag.not_neighbors }
  if left == 0 and right == length { fail Snag.fixed_end }

  var pins = @pins
  if left > 0 {
    if left - pull <= pins[at - 1].mark { fail Snag.no_room }
    pins[at].mark = left - pull
  }

  if right < length {
    if right + pull >= pins[at + 2].mark { fail Snag.no_room }
    pins[at + 1].mark = right + pull
  }

  prove every after: Rope {
    if after.is_stretched(self, left, right, pull) { after.pins == pins }
  }

  @held_by(pins)
}

// Takes a pin out, so that the tension evens out between its neighbors.
pub fn Rope.released(self, mark: Mark) -> Rope {
  claim (succeeds or fails :too_fine) == @can_release(mark)
  claim if succeeds { result.is_released(self, mark) }
  claim if fails :too_fine {
    every after: Rope { not after.is_released(self, mark) }
  }

  if mark == 0 or mark == length { fail Snag.fixed_end }
  var pins = @pins
  pins.remove(@find_pin(mark))
  @held_by(pins)
}

fn Rope.find_pin(self, mark: Mark) -> Int {
  @pins.find_where(pin => pin.mark == mark) else fail Snag.no_pin
}

// Returns the rope as other pins would hold it. Each ant rides along on its rubber.
fn Rope.held_by(self, take pins: List<Pin>) -> Rope {
  proved require is_taut(pins)
  claim if succeeds { result.pins == old pins and result.has_only_carried(self) }
  claim if fails {
    fails :too_fine and any spot in @spots { is_too_fine_on(old pins, spot.rubber) }
  }

  var spots = List<Spot>()
  for spot in @spots {
    proof is_within_ends(@pins, spot)
    spots.push(spot_on(pins, spot.rubber))
  }

  rope = Rope { pins, spots }
  proof same_rubber_same_order(self, rope)
  rope
}

// The section between two neighboring pins, by each of the two measures.
fn rubber_span(left: Pin, right: Pin) -> Span { Span { from: left.rubber, to: right.rubber } }

fn ground_span(left: Pin, right: Pin) -> Span {
  Span { from: whole(left.mark), to: whole(right.mark) }
}

// Finds the rubber that lies over some ground.
fn spot_over(pins: [Pin], ground: Fraction) -> Spot {
  proved require is_taut(pins), gap(ground, whole(length)) >= 0
  claim if succeeds { result.ground == ground and lies_on(pins, result) }
  claim if fails {
    fails :too_fine and every spot: Spot { spot.ground != ground or not lies_on(pins, spot) }
  }

  var end = 1
  while whole(pins[end].mark).is_before(ground) { end += 1 }

  (left, right) = (pins[end - 1], pins[end])
  prove every spot: Spot {
    if spot.ground == ground and lies_on(pins, spot) { lies_between(left, right, spot) }
  } by {
    lies_in_own_section(pins, end, spot)
  }

  rubber =
    rescale(ground, ground_span(left, right), rubber_span(left, right)) else fail Snag.too_fine
  Spot { rubber, ground }
}

spec fn is_too_fine_on(pins: [Pin], rubber: Fraction) -> Bool {
  every spot: Spot { spot.rubber != rubber or not lies_on(pins, spot) }
}

// Finds the ground that lies under a bit of rubber.
fn spot_on(pins: [Pin], rubber: Fraction) -> Spot {
  proved require is_taut(pins), gap(rubber, whole(length)) >= 0
  claim if succeeds { result.rubber == rubber and lies_on(pins, result) }
  claim if fails { fails :too_fine and is_too_fine_on(pins, rubber) }

  var end = 1
  while pins[end].rubber.is_before(rubber) { end += 1 }

  (left, right) = (pins[end - 1], pins[end])
  prove every spot: Spot {
    if spot.rubber == rubber and lies_on(pins, spot) { lies_between(left, right, spot) }
  } by {
    lies_in_own_section(pins, end, spot)
  }

  ground =
    rescale(rubber, rubber_span(left, right), ground_span(left, right)) else fail Snag.too_fine
  Spot { rubber, ground }
}
