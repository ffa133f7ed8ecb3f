// Fractions for claims, which say what an amount should be without calling the code's arithmetic.
// Nothing here is built into the program.
part proofs/exact

import big

// These are only made by `fraction`, which gives lowest terms, so `==` compares values.
pub spec data Fraction { top: Int, bottom: Int } where top >= 0 and bottom > 0

// It's 0 if `bottom` is.
pub spec fn fraction(top: Int, bottom: Int) -> Fraction {
  opaque

  claim (result.top == 0) == (top <= 0 or bottom <= 0)
  claim if top >= 0 and bottom > 0 { result.top * bottom == top * result.bottom }

  if top < 0 or bottom <= 0 { return Fraction { top: 0, bottom: 1 } }
  proof gcd_divides(top, bottom)
  Fraction { top: top / gcd(top, bottom), bottom: bottom / gcd(top, bottom) }
}

spec fn gcd(a: Int, b: Int) -> Int {
  decreases b

  if b <= 0 { a } else { gcd(b, a % b) }
}

pub spec fn Fraction.plus(self, other: Fraction) -> Fraction {
  opaque
  fraction(@top * other.bottom + other.top * @bottom, @bottom * other.bottom)
}

pub spec fn Fraction.times(self, other: Fraction) -> Fraction {
  opaque
  fraction(@top * other.top, @bottom * other.bottom)
}

pub spec fn Fraction.over(self, other: Fraction) -> Fraction {
  opaque
  fraction(@top * other.bottom, @bottom * other.top)
}

pub spec fn Fraction.is_below(self, other: Fraction) -> Bool {
  opaque
  @top * other.bottom < other.top * @bottom
}

// Whether `whole` is enough, and one fewer isn't.
pub spec fn Fraction.rounds_up_to(self, whole: Int) -> Bool {
  opaque
  (whole - 1) * @bottom < @top <= whole * @bottom
}

pub spec fn sum(fractions: [Fraction]) -> Fraction {
  last = fractions.last() else return fraction(0, 1)
  sum(fractions[..fractions.size - 1]).plus(last)
}
