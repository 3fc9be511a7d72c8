// The rope, its pins and the ants on it.
//
// A place on the rope has two measures. Its *ground* is how far it is from the nest right now. Its
// *rubber* says which bit of the rope it is, as the ground that it would have with no pins in.
// Between two neighboring pins the tension is even, so there each measure is linear in the other.
import ./fraction { Fraction, Span, rescale, whole }

pub const length = 60  // centimeters of ground from the nest to the sugar

// Pins only go into the ground at whole centimeters.
pub type Mark = Int where 0 <= it <= length

// Each step is one centimeter of ground.
pub type Steps = Int where 1 <= it <= length

pub type Ant = red | gold | green | blue | black

pub data Spot { rubber: Fraction, ground: Fraction }
pub data Pin { rubber: Fraction, mark: Mark }

// Why the rope can't be moved that way.
pub table Snag | reason: Str {
  too_fine     | "That move is too fine to track exactly. Try another."
  already_home | "That ant is already home."
}

// Each move returns a new Rope, so one that's refused can't have changed anything.
pub type Rope {
  pub readonly pins: List<Pin>,  // from the nest to the sugar, which count as the first and last
  spots: List<Spot>,             // one for each ant
}

// Returns an evenly stretched rope, with a pin at each third and every ant at `start`.
pub fn Rope.new(start: Mark) -> Rope {
  Rope {
    pins: [even_pin(0), even_pin(20), even_pin(40), even_pin(length)],
    spots: List.filled(Ant.all.size, Spot { rubber: whole(start), ground: whole(start) }),
  }
}

fn even_pin(mark: Mark) -> Pin { Pin { rubber: whole(mark), mark } }

pub fn Rope.spot(self, ant: Ant) -> Spot { @spots[Int(ant)] }

pub fn Rope.is_home(self, ant: Ant) -> Bool { not @spot(ant).ground.is_before(whole(length)) }

pub fn Rope.is_behind(self, ant: Ant, other: Ant) -> Bool {
  @spot(ant).ground.is_before(@spot(other).ground)
}

// Walks an ant toward the sugar, where it stops.
pub fn Rope.walked(self, ant: Ant, steps: Steps) -> Rope {
  if @is_home(ant) { fail Snag.already_home }
  var spots = @spots
  spots[Int(ant)] = spot_over(@pins, @spot(ant).ground.plus_up_to(steps, length))
  Rope { pins: @pins, spots }
}

// The section that ends at `pins[end]`, by each of the two measures.
fn rubber_span(pins: [Pin], end: Int) -> Span {
  Span { from: pins[end - 1].rubber, to: pins[end].rubber }
}

fn ground_span(pins: [Pin], end: Int) -> Span {
  Span { from: whole(pins[end - 1].mark), to: whole(pins[end].mark) }
}

// Finds the rubber that lies over some ground.
fn spot_over(pins: [Pin], ground: Fraction) -> Spot {
  var end = 1
  while whole(pins[end].mark).is_before(ground) { end += 1 }
  rubber = rescale(ground, ground_span(pins, end), rubber_span(pins, end)) else fail Snag.too_fine
  Spot { rubber, ground }
}
