// Exact fractions from 0 to 100. An answer is either exact or refused, and never rounded.
import big { Nat }

part proofs/fraction

// The finest fraction that's tracked.
pub const max_denominator = 1_000_000_000_000_000
const max_value = 100

pub type Whole = Int where 0 <= it <= max_value
type Denominator = Int where 1 <= it <= max_denominator
type Numerator = Int where 0 <= it <= max_value * max_denominator

pub type Fraction { pub readonly numerator: Numerator, pub readonly denominator: Denominator }
  // It's in lowest terms, so `==` compares values, as `equal_values_are_equal` shows.
  claim gcd(@numerator, @denominator) == 1

// The greatest common divisor of two numbers that aren't negative, by Euclid's algorithm.
pub spec fn gcd(a: Int, b: Int) -> Int {
  decreases max(b, 0)

  if b <= 0 { a } else { gcd(b, a % b) }
}

pub fn whole(n: Whole) -> Fraction { Fraction { numerator: n, denominator: 1 } }

// How far `b` is past `a`, times both of their denominators. Its sign says which comes first.
pub spec fn gap(a: Fraction, b: Fraction) -> Int {
  b.numerator * a.denominator - a.numerator * b.denominator
}

pub fn Fraction.is_before(self, other: Fraction) -> Bool {
  claim result == (gap(self, other) > 0)

  i128(@numerator) * other.denominator < i128(other.numerator) * @denominator
}

// Returns the sum, or `limit` if the sum would be past that.
pub fn Fraction.plus_up_to(self, n: Whole, limit: Whole) -> Fraction {
  claim result.numerator * @denominator
    == min(@numerator + n * @denominator, limit * @denominator) * result.denominator

  sum = @numerator + n * @denominator
  if sum >= limit * @denominator { return whole(limit) }
  Fraction { numerator: sum, denominator: @denominator }
}

// For drawing, which can't be exact.
pub fn Fraction.floor(self) -> Int { @numerator / @denominator }

pub Fraction is Shown {
  // Writes a mixed number, such as "14 3/7".
  fn text(self) -> Text {
    rest = @numerator % @denominator
    if rest == 0 { return "{@floor()}" }
    if @floor() == 0 { "{rest}/{@denominator}" } else { "{@floor()} {rest}/{@denominator}" }
  }
}

pub data Span { from: Fraction, to: Fraction }

pub spec fn Span.has_length(self) -> Bool { gap(@from, @to) > 0 }

pub spec fn Span.holds(self, x: Fraction) -> Bool { gap(@from, x) >= 0 and gap(x, @to) >= 0 }

// The parts of the span before and after `x`, each times the three denominators.
pub spec fn Span.before(self, x: Fraction) -> Int { gap(@from, x) * @to.denominator }
pub spec fn Span.after(self, x: Fraction) -> Int { gap(x, @to) * @from.denominator }

// True if `x` cuts its span in exactly the same ratio as `y` cuts its own.
pub spec fn cut_alike(xs: Span, x: Fraction, ys: Span, y: Fraction) -> Bool {
  xs.before(x) * ys.after(y) == xs.after(x) * ys.before(y)
}

// Returns the point that's as far through `ys` as `x` is through `xs`, or none if it's too fine.
pub fn rescale(x: Fraction, xs: Span, ys: Span) -> Fraction? {
  proved require xs.has_length(), xs.holds(x), ys.has_length()
  claim if result is some(y) { ys.holds(y) and cut_alike(xs, x, ys, y) }

  // It's only too fine if there's no Fraction at that point.
  claim every y: Fraction {
    if cut_alike(xs, x, ys, y) { result == y }
  }

  // The answer is the average of ys's ends, each weighted by the part of xs that's away from it.
  before = times(scaled_gap(xs.from, x), xs.to.denominator)
  after = times(scaled_gap(x, xs.to), xs.from.denominator)
  low = times(times(after, ys.from.numerator), ys.to.denominator)
  high = times(times(before, ys.to.numerator), ys.from.denominator)
  weight = times(times(before.add(after), ys.from.denominator), ys.to.denominator)
  proof parts_add_up(xs, x)
  prove every y: Fraction {
    cut_alike(xs, x, ys, y)
      == (y.numerator * weight.value() == y.denominator * (low.value() + high.value()))
  } by {
    average_cuts(ys, y, before.value(), after.value())
  }

  y = try in_lowest_terms(low.add(high), weight)
  proof cut_is_inside(xs, x, ys, y)
  y
}

fn nat(n: Numerator) -> Nat { Nat.from_u64(u64(n)) }

fn times(a: Nat, n: Numerator) -> Nat {
  claim result.value() == a.value() * n

  a.mul(nat(n))
}

fn scaled_gap(a: Fraction, b: Fraction) -> Nat {
  proved require gap(a, b) >= 0
  claim result.value() == gap(a, b)

  times(nat(b.numerator), a.denominator).checked_sub(times(nat(a.numerator), b.denominator))
    else never
}

// Returns none if the fraction's terms are too large even then.
fn in_lowest_terms(top: Nat, bottom: Nat) -> Fraction? {
  proved require bottom.value() > 0
  claim if result is some(f) { f.numerator * bottom.value() == f.denominator * top.value() }
  claim every f: Fraction {
    if f.numerator * bottom.value() == f.denominator * top.value() { result == f }
  }

  common = common_divisor(top, bottom)
  proof gcd_reduces(top.value(), bottom.value())
  prove every f: Fraction {
    if f.numerator * bottom.value() == f.denominator * top.value() {
      f.numerator == top.value() / common.value()
        and f.denominator == bottom.value() / common.value()
    }
  } by {
    lowest_terms_are_unique(f, top.value(), bottom.value())
  }

  numerator = try Numerator.of(try (top.div_rem(common) else never).quotient.to_u64())
  denominator = try Denominator.of(try (bottom.div_rem(common) else never).quotient.to_u64())
  Fraction { numerator, denominator }
}

// The library's gcd isn't proved.
fn common_divisor(first: Nat, second: Nat) -> Nat {
  claim result.value() == gcd(first.value(), second.value())

  var a = first, b = second
  while a.div_rem(b) is some(division) {
    // Each remainder shares the same divisors.
    invariant gcd(a.value(), b.value()) == gcd(first.value(), second.value())

    (a, b) = (b, division.remainder)
  }

  a
}
