// Why arithmetic on fractions doesn't depend on the terms that they're written in.
part of exact

proof fn gcd_divides(a: Int, b: Int) {
  require a >= 0, b >= 0, a + b > 0
  claim gcd(a, b) > 0
  claim a == a / gcd(a, b) * gcd(a, b) and b == b / gcd(a, b) * gcd(a, b)
  decreases b

  if b > 0 {
    gcd_divides(b, a % b)
    g = gcd(a, b)
    prove a == (a / b * (b / g) + a % b / g) * g
  }
}

proof fn gcd_scales(a: Int, b: Int, factor: Int) {
  require a >= 0, b >= 0, factor > 0
  claim gcd(factor * a, factor * b) == factor * gcd(a, b)
  decreases b

  if b > 0 { gcd_scales(b, a % b, factor) }
}

pub proof fn cancels(top: Int, bottom: Int, factor: Int) {
  require top >= 0, bottom > 0, factor > 0
  claim fraction(factor * top, factor * bottom) == fraction(top, bottom)

  gcd_scales(top, bottom, factor)
  gcd_divides(top, bottom)
  g = gcd(top, bottom)
  big.division_is_unique(factor * top, factor * g, top / g, 0)
  big.division_is_unique(factor * bottom, factor * g, bottom / g, 0)
}

pub proof fn same_value(a: Int, b: Int, c: Int, d: Int) {
  require a >= 0, b > 0, c >= 0, d > 0
  claim (fraction(a, b) == fraction(c, d)) == (a * d == c * b)

  cancels(a, b, d)
  cancels(c, d, b)
}

pub proof fn plus_in_any_terms(a: Int, b: Int, c: Int, d: Int) {
  require a >= 0, b > 0, c >= 0, d > 0
  claim fraction(a, b).plus(fraction(c, d)) == fraction(a * d + c * b, b * d)

  (x, y) = (fraction(a, b), fraction(c, d))
  big.multiply_both_sides(y.bottom * d, x.top * b, a * x.bottom)
  big.multiply_both_sides(x.bottom * b, y.top * d, c * y.bottom)  // The same for y.
  same_value(x.top * y.bottom + y.top * x.bottom, x.bottom * y.bottom, a * d + c * b, b * d)
}

pub proof fn times_in_any_terms(a: Int, b: Int, c: Int, d: Int) {
  require a >= 0, b > 0, c >= 0, d > 0
  claim fraction(a, b).times(fraction(c, d)) == fraction(a * c, b * d)

  (x, y) = (fraction(a, b), fraction(c, d))
  big.multiply_both_sides(y.top * d, x.top * b, a * x.bottom)
  big.multiply_both_sides(a * x.bottom, y.top * d, c * y.bottom)  // The same for y.
  same_value(x.top * y.top, x.bottom * y.bottom, a * c, b * d)
}

pub proof fn over_in_any_terms(a: Int, b: Int, c: Int, d: Int) {
  require a >= 0, b > 0, c > 0, d > 0
  claim fraction(a, b).over(fraction(c, d)) == fraction(a * d, b * c)

  (x, y) = (fraction(a, b), fraction(c, d))
  big.multiply_both_sides(y.bottom * c, x.top * b, a * x.bottom)
  big.multiply_both_sides(a * x.bottom, y.top * d, c * y.bottom)
  same_value(x.top * y.bottom, x.bottom * y.top, a * d, b * c)
}

pub proof fn order_in_any_terms(a: Int, b: Int, c: Int, d: Int) {
  require a >= 0, b > 0, c >= 0, d > 0
  claim fraction(a, b).is_below(fraction(c, d)) == (a * d < c * b)

  (x, y) = (fraction(a, b), fraction(c, d))
  big.multiply_both_sides(y.bottom * d, x.top * b, a * x.bottom)  // x equals a/b.
  big.multiply_both_sides(x.bottom * b, y.top * d, c * y.bottom)  // The same for y.
  scaling_keeps_order(x.top * y.bottom, y.top * x.bottom, b * d)
  scaling_keeps_order(a * d, c * b, x.bottom * y.bottom)
}

pub proof fn rounds_up_in_any_terms(a: Int, b: Int, whole: Int) {
  require a >= 0, b > 0, (whole - 1) * b < a <= whole * b
  claim fraction(a, b).rounds_up_to(whole)
}

pub proof fn adds_back(a: Int, b: Int, c: Int, d: Int) {
  require a >= 0, b > 0, c >= 0, d > 0, a * d >= c * b
  claim fraction(c, d).plus(fraction(a * d - c * b, b * d)) == fraction(a, b)

  plus_in_any_terms(c, d, a * d - c * b, b * d)
  cancels(a, b, d * d)
}

pub proof fn plus_nothing(top: Int, bottom: Int, nothing: Fraction) {
  require top >= 0, bottom > 0
  claim if nothing.top == 0 { fraction(top, bottom).plus(nothing) == fraction(top, bottom) }

  x = fraction(top, bottom)
  same_value(x.top * nothing.bottom, x.bottom * nothing.bottom, top, bottom)
}

proof fn plus_in_any_order(x: Fraction, y: Fraction, z: Fraction) {
  claim x.plus(y).plus(z) == x.plus(z).plus(y)

  three_added(x, y, z)
  three_added(x, z, y)  // Both sides are then the same fraction.
}

proof fn three_added(x: Fraction, y: Fraction, z: Fraction) {
  (top, bottom) = (x.top * y.bottom + y.top * x.bottom, x.bottom * y.bottom)
  claim x.plus(y).plus(z) == fraction(top * z.bottom + z.top * bottom, bottom * z.bottom)

  both = fraction(top, bottom)
  big.multiply_both_sides(z.bottom * z.bottom, both.top * bottom, top * both.bottom)
  same_value(
    both.top * z.bottom + z.top * both.bottom,
    both.bottom * z.bottom,
    top * z.bottom + z.top * bottom,
    bottom * z.bottom,
  )
}

// Putting an amount in place of a 0 adds it to the sum.
pub proof fn sum_with_gap_filled(fractions: [Fraction], at: Int, amount: Fraction) {
  require 0 <= at < fractions.size and fractions[at].top == 0
  claim sum(fractions.with_item_at(at, amount)) == sum(fractions).plus(amount)

  last = fractions.size - 1
  earlier = fractions[..last]
  plus_in_any_order(sum(earlier), amount, fractions[last])
  if at < last {
    sum_with_gap_filled(earlier, at, amount)
  } else {
    x = sum(earlier)
    plus_nothing(
      x.top * amount.bottom + amount.top * x.bottom,
      x.bottom * amount.bottom,
      fractions[last],
    )
  }
}
