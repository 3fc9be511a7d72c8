part of fraction

proof fn gcd_scales(a: Int, b: Int, k: Int) {
  require a >= 0, b >= 0, k > 0
  claim gcd(k * a, k * b) == k * gcd(a, b)
  decreases b

  if b > 0 { gcd_scales(b, a % b, k) }
}

proof fn gcd_divides(a: Int, b: Int) {
  require a >= 0, b >= 0, a + b > 0
  claim gcd(a, b) > 0, a % gcd(a, b) == 0, b % gcd(a, b) == 0
  decreases b

  if b > 0 { gcd_divides(b, a % b) }
}

// Dividing both terms by their gcd leaves the same value, in lowest terms.
proof fn gcd_reduces(top: Int, bottom: Int) {
  require top >= 0, bottom > 0
  claim gcd(top, bottom) > 0
  claim top / gcd(top, bottom) * bottom == bottom / gcd(top, bottom) * top
  claim gcd(top / gcd(top, bottom), bottom / gcd(top, bottom)) == 1

  gcd_divides(top, bottom)
  spec g = gcd(top, bottom)
  gcd_scales(top / g, bottom / g, g)
}

// Any other way to write a Fraction's value is a multiple of its terms.
proof fn lowest_terms_are_unique(f: Fraction, top: Int, bottom: Int) {
  require top >= 0, bottom > 0, f.numerator * bottom == f.denominator * top
  claim top == f.numerator * gcd(top, bottom), bottom == f.denominator * gcd(top, bottom)

  gcd_scales(f.numerator, f.denominator, bottom)
  gcd_scales(top, bottom, f.denominator)
}

pub proof fn equal_values_are_equal(a: Fraction, b: Fraction) {
  claim (a == b) == (gap(a, b) == 0)

  if gap(a, b) == 0 { lowest_terms_are_unique(a, b.numerator, b.denominator) }
}

proof fn parts_add_up(xs: Span, x: Fraction) {
  require xs.has_length()
  claim xs.before(x) + xs.after(x) > 0
}

// Only the weighted average of a span's ends cuts it in the ratio `before` : `after`.
proof fn average_cuts(ys: Span, y: Fraction, before: Int, after: Int) {
  claim after * ys.before(y) - before * ys.after(y)
    == y.numerator * ((before + after) * ys.from.denominator * ys.to.denominator)
      - y.denominator * (
        after * ys.from.numerator * ys.to.denominator
          + before * ys.to.numerator * ys.from.denominator
      )
}

proof fn same_ratio_same_signs(a: Int, b: Int, c: Int, d: Int) {
  require a + b > 0, c + d > 0, a * d == b * c
  claim (a > 0) == (c > 0), (a == 0) == (c == 0), (b > 0) == (d > 0), (b == 0) == (d == 0)
}

proof fn cut_is_inside(xs: Span, x: Fraction, ys: Span, y: Fraction) {
  require xs.has_length(), ys.has_length(), xs.holds(x), cut_alike(xs, x, ys, y)
  claim ys.holds(y)

  parts_add_up(xs, x)
  parts_add_up(ys, y)  // Both spans have length, so both ratios are defined.
  same_ratio_same_signs(xs.before(x), xs.after(x), ys.before(y), ys.after(y))
}

pub proof fn order_is_transitive(a: Fraction, b: Fraction, c: Fraction) {
  require gap(a, b) >= 0, gap(b, c) >= 0
  claim gap(a, c) >= 0, (gap(a, c) > 0) == (gap(a, b) > 0 or gap(b, c) > 0)

  prove gap(a, c) * b.denominator == gap(a, b) * c.denominator + gap(b, c) * a.denominator
}

// A later point cuts a span in a greater ratio.
proof fn ratio_follows_order(xs: Span, a: Fraction, b: Fraction) {
  require xs.has_length()
  claim (gap(a, b) > 0) == (xs.before(b) * xs.after(a) - xs.before(a) * xs.after(b) > 0)

  spec scale = gap(xs.from, xs.to) * xs.from.denominator * xs.to.denominator
  prove xs.before(b) * xs.after(a) - xs.before(a) * xs.after(b) == gap(a, b) * scale
}

// If a : b is p : q, and c : d is r : s, then the two pairs of ratios compare alike.
proof fn same_ratios_same_order(a: Int, b: Int, c: Int, d: Int, p: Int, q: Int, r: Int, s: Int) {
  require a + b > 0, c + d > 0, p + q > 0, r + s > 0, a * q == b * p, c * s == d * r
  claim (c * b - a * d > 0) == (r * q - p * s > 0)

  // The two differences are equal, apart from positive factors.
  prove (c * b - a * d) * ((p + q) * (r + s)) == (r * q - p * s) * ((a + b) * (c + d))
  prove (p + q) * (r + s) > 0 and (a + b) * (c + d) > 0
}

pub proof fn rescaling_keeps_order(
  xs: Span,
  a: Fraction,
  b: Fraction,
  ys: Span,
  p: Fraction,
  q: Fraction,
) {
  require xs.has_length(), ys.has_length(), cut_alike(xs, a, ys, p), cut_alike(xs, b, ys, q)
  claim (gap(a, b) > 0) == (gap(p, q) > 0)

  parts_add_up(xs, a)
  ratio_follows_order(xs, a, b)
  ratio_follows_order(ys, p, q)
  same_ratios_same_order(
    xs.before(a),
    xs.after(a),
    xs.before(b),
    xs.after(b),
    ys.before(p),
    ys.after(p),
    ys.before(q),
    ys.after(q),
  )
}

// The points where y * run == x * rise + offset.
spec data Line { rise: Int, run: Int, offset: Int }

spec fn Line.height_above(self, x: Fraction, y: Fraction) -> Int {
  (x.numerator * @rise + x.denominator * @offset) * y.denominator
    - y.numerator * x.denominator * @run
}

// The graph of the rescaling from `xs` to `ys`.
spec fn graph(xs: Span, ys: Span) -> Line {
  Line {
    rise: gap(ys.from, ys.to) * xs.from.denominator * xs.to.denominator,
    run: gap(xs.from, xs.to) * ys.from.denominator * ys.to.denominator,
    offset: xs.to.numerator * ys.from.numerator * xs.from.denominator * ys.to.denominator
      - xs.from.numerator * ys.to.numerator * xs.to.denominator * ys.from.denominator,
  }
}

proof fn same_slope_same_ratio(a: Int, b: Int, c: Int, d: Int, run: Int, rise: Int) {
  require rise > 0, a * rise == c * run, b * rise == d * run
  claim a * d == b * c
}

proof fn line_cuts_alike(line: Line, xs: Span, x: Fraction, ys: Span, y: Fraction) {
  require line.rise > 0, line.height_above(x, y) == 0
  require line.height_above(xs.from, ys.from) == 0, line.height_above(xs.to, ys.to) == 0
  claim cut_alike(xs, x, ys, y)

  // Both parts of the span rise at the line's slope, so they keep their ratio.
  spec rise = line.rise * (ys.from.denominator * y.denominator * ys.to.denominator)
  spec run = line.run * (xs.from.denominator * x.denominator * xs.to.denominator)
  same_slope_same_ratio(xs.before(x), xs.after(x), ys.before(y), ys.after(y), run, rise)
}

// If `xs` is rescaled to `ys`, then each part of it is rescaled to the matching part.
pub proof fn parts_are_cut_alike(
  xs: Span,
  x_part: Span,
  x: Fraction,
  ys: Span,
  y_part: Span,
  y: Fraction,
) {
  require ys.has_length(), cut_alike(xs, x, ys, y)
  require cut_alike(xs, x_part.from, ys, y_part.from), cut_alike(xs, x_part.to, ys, y_part.to)
  claim cut_alike(x_part, x, y_part, y)

  line_cuts_alike(graph(xs, ys), x_part, x, y_part, y)
}
