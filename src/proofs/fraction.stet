part of fraction

proof fn parts_add_up(xs: Span, x: Fraction) {
  require xs.has_length()
  claim xs.before(x) + xs.after(x) > 0

  prove xs.before(x) + xs.after(x) == gap(xs.from, xs.to) * x.denominator
}

proof fn same_ratio_same_signs(a: Int, b: Int, c: Int, d: Int) {
  require a + b > 0, c + d > 0, a * d == b * c
  claim (a > 0) == (c > 0), (a == 0) == (c == 0), (b > 0) == (d > 0), (b == 0) == (d == 0)

  prove a * (c + d) == c * (a + b)
  prove b * (c + d) == d * (a + b)
}

proof fn cut_is_inside(xs: Span, x: Fraction, ys: Span, y: Fraction) {
  require xs.has_length(), ys.has_length(), xs.holds(x), cut_alike(xs, x, ys, y)
  claim ys.holds(y)

  parts_add_up(xs, x)
  parts_add_up(ys, y)
  same_ratio_same_signs(xs.before(x), xs.after(x), ys.before(y), ys.after(y))
}
