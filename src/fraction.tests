fn over(numerator: Numerator, denominator: Denominator) -> Fraction {
  Fraction { numerator, denominator }
}

fn span(from: Whole, to: Whole) -> Span { Span { from: whole(from), to: whole(to) } }

expect "{whole(0)}, {over(3, 7)}, {over(101, 7)}, {whole(60)}" == "0, 3/7, 14 3/7, 60"

expect over(1, 3).plus_up_to(6, 60) == over(19, 3)
expect over(179, 3).plus_up_to(1, 60) == whole(60)

expect rescale(whole(5), span(0, 20), span(10, 40)) == over(35, 2)
expect rescale(whole(0), span(0, 20), span(0, 40)) == whole(0)
expect rescale(whole(20), span(0, 20), span(10, 40)) == whole(40)

test "the closest two fractions are told apart" {
  a = over(1, max_denominator)
  b = over(1, max_denominator - 1)
  expect a.is_before(b) and not b.is_before(a) and not a.is_before(a)
}

expect max_denominator == 10.pow(15)

test "the finest fraction is tracked, and anything finer is refused" {
  expect rescale(over(1, max_denominator / 2), span(0, 2), span(0, 1)) == over(1, max_denominator)
  expect rescale(over(1, max_denominator / 2 + 1), span(0, 2), span(0, 1)) is none
}

test "huge terms along the way don't refuse an answer that fits" {
  fine = Span {
    from: over(1, max_denominator),
    to: over(99 * max_denominator - 98, max_denominator - 1),
  }

  x = over(50 * max_denominator - 1, max_denominator - 3)
  expect rescale(x, fine, fine) == x
}

test "rescaling agrees with small arithmetic, and can be undone" (a: u8, b: u8, c: u8) {
  width = Int(a) % 50 + 1
  other_width = Int(b) % 50 + 1
  x = Int(c) % (width + 1)
  common = (x * other_width).gcd(width)
  y = over(x * other_width / common, width / common).plus_up_to(7, 100)
  expect rescale(whole(3 + x), span(3, 3 + width), span(7, 7 + other_width)) == y
  expect rescale(y, span(7, 7 + other_width), span(3, 3 + width)) == whole(3 + x)
}
