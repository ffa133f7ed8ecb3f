// Exact fractions of any size. An ounce in grams, times one pan's area over another's, times a
// third of the flour, soon outgrows an Int.
import big { Nat }
import ./exact { Fraction, fraction }

// A fraction that's 0 or more. It's kept in lowest terms, so `==` compares values.
pub type Ratio { pub readonly top: Nat, pub readonly bottom: Nat } where not bottom.is_zero()

pub spec fn Ratio.value(self) -> Fraction { fraction(@top.value(), @bottom.value()) }

pub spec fn values(ratios: [Ratio]) -> [Fraction] { ratios.map(each => each.value()) }

pub fn Ratio.new(top: Int, bottom: Int = 1) -> Ratio {
  require top >= 0, bottom > 0
  claim result.value() == fraction(top, bottom)

  reduced(Nat.from_u64(u64(top)), Nat.from_u64(u64(bottom)))
}

fn reduced(top: Nat, bottom: Nat) -> Ratio {
  claim result.value() == fraction(top.value(), bottom.value())

  divisor = top.gcd(bottom)
  lowest = Ratio { top: divided(top, divisor), bottom: divided(bottom, divisor) }
  proof exact.cancels(lowest.top.value(), lowest.bottom.value(), divisor.value())
  lowest
}

// The library's `gcd` is only tested, so this checks that it gave a divisor.
fn divided(number: Nat, divisor: Nat) -> Nat {
  claim divisor.value() > 0 and divisor.value() * result.value() == number.value()

  found = number.div_rem(divisor) else panic("a fraction's bottom isn't 0")
  if not found.remainder.is_zero() { panic("a common divisor divides both numbers") }
  take found.quotient
}

fn quotient(number: Nat, divisor: Nat) -> Nat {
  (number.div_rem(divisor) else panic("a fraction's bottom isn't 0")).quotient
}

pub fn Ratio.is_zero(self) -> Bool {
  claim result == (@value().top == 0)

  @top.is_zero()
}

pub fn Ratio.is_whole(self) -> Bool { @bottom == Nat.from_u64(1) }

pub fn Ratio.is_below(self, other: Ratio) -> Bool {
  claim result == @value().is_below(other.value())

  proof in_any_terms(self, other)
  @top.mul(other.bottom).compare(other.top.mul(@bottom)) < 0
}

pub fn Ratio.plus(self, other: Ratio) -> Ratio {
  claim result.value() == @value().plus(other.value())

  proof in_any_terms(self, other)
  reduced(@top.mul(other.bottom).add(other.top.mul(@bottom)), @bottom.mul(other.bottom))
}

// Returns the difference, or none if `other` is the larger.
pub fn Ratio.minus(self, other: Ratio) -> Ratio? {
  claim (result is none) == @value().is_below(other.value())
  claim if result is some(left) { other.value().plus(left.value()) == @value() }

  proof in_any_terms(self, other)
  top = try @top.mul(other.bottom).checked_sub(other.top.mul(@bottom))
  proof exact.adds_back(@top.value(), @bottom.value(), other.top.value(), other.bottom.value())
  reduced(top, @bottom.mul(other.bottom))
}

pub fn Ratio.distance(self, other: Ratio) -> Ratio {
  @minus(other) else other.minus(self) else panic("one of two fractions is the larger")
}

pub fn Ratio.times(self, other: Ratio) -> Ratio {
  claim result.value() == @value().times(other.value())

  proof in_any_terms(self, other)
  reduced(@top.mul(other.top), @bottom.mul(other.bottom))
}

pub fn Ratio.over(self, other: Ratio) -> Ratio {
  require not other.is_zero()
  claim result.value() == @value().over(other.value())

  proof in_any_terms(self, other)
  reduced(@top.mul(other.bottom), @bottom.mul(other.top))
}

proof fn in_any_terms(left: Ratio, right: Ratio) {
  (a, b, c, d) = (left.top.value(), left.bottom.value(), right.top.value(), right.bottom.value())
  claim left.value().plus(right.value()) == fraction(a * d + c * b, b * d)
  claim left.value().times(right.value()) == fraction(a * c, b * d)
  claim if c > 0 { left.value().over(right.value()) == fraction(a * d, b * c) }
  claim left.value().is_below(right.value()) == (a * d < c * b)

  exact.plus_in_any_terms(a, b, c, d)
  exact.times_in_any_terms(a, b, c, d)
  if c > 0 { exact.over_in_any_terms(a, b, c, d) }
  exact.order_in_any_terms(a, b, c, d)
}

// Returns the largest fraction that goes into both a whole number of times.
pub fn Ratio.gcd(self, other: Ratio) -> Ratio {
  reduced(@top.mul(other.bottom).gcd(other.top.mul(@bottom)), @bottom.mul(other.bottom))
}

pub fn Ratio.floor(self) -> Ratio { reduced(quotient(@top, @bottom), Nat.from_u64(1)) }

// Returns the least whole number that isn't below it.
pub fn Ratio.ceiling(self) -> Nat {
  claim @value().rounds_up_to(result.value())

  found = @top.div_rem(@bottom) else panic("a fraction's bottom isn't 0")
  above = found.quotient.add(Nat.from_u64(if found.remainder.is_zero() { 0 } else { 1 }))
  proof exact.rounds_up_in_any_terms(@top.value(), @bottom.value(), above.value())
  above
}

// Returns the nearest whole number. A half rounds up.
pub fn Ratio.rounded(self) -> Ratio { @plus(Ratio(1, 2)).floor() }

// The same as an Int, for a fraction that's known to be small enough.
pub fn Ratio.rounded_int(self) -> Int {
  @rounded().top.to_integer().to_int() else panic("the fraction fits in an Int")
}

// Returns the nearest float, which may be infinite.
pub fn Ratio.to_float(self) -> F64 {
  @top.to_integer().divide_to_float(@bottom.to_integer()) else F64.infinity()
}

// Returns the nearest multiple of `step`.
pub fn Ratio.rounded_to(self, step: Ratio) -> Ratio { @over(step).rounded().times(step) }

// Returns the square root, rounded down to a multiple of 1/1000.
pub fn Ratio.square_root(self) -> Ratio {
  reduced(@times(Ratio(1_000_000)).floor().top.sqrt(), Nat.from_u64(1000))
}

pub fn total(ratios: [Ratio]) -> Ratio {
  claim result.value() == exact.sum(values(ratios))

  var sum = Ratio(0)
  for ratio in ratios { sum = sum.plus(ratio) }
  sum
}

const glyphs: List<(Text, Int, Int)> = [
  ("½", 1, 2),
  ("⅓", 1, 3),
  ("⅔", 2, 3),
  ("¼", 1, 4),
  ("¾", 3, 4),
  ("⅕", 1, 5),
  ("⅖", 2, 5),
  ("⅗", 3, 5),
  ("⅘", 4, 5),
  ("⅙", 1, 6),
  ("⅚", 5, 6),
  ("⅛", 1, 8),
  ("⅜", 3, 8),
  ("⅝", 5, 8),
  ("⅞", 7, 8),
]

// Writes it exactly, as a cook would: 2, ¾, 1½ or 2 3/7.
pub fn Ratio.written(self) -> Text {
  whole = @floor()
  part = @distance(whole)
  if part.is_zero() { return whole.top.decimal() }

  digits = if whole.is_zero() { "" } else { whole.top.decimal() }
  for (glyph, top, bottom) in glyphs {
    if part == Ratio(top, bottom) { return digits + glyph }
  }

  "{digits} {part.top}/{part.bottom}".trim()
}

// Reads 2, 1.5, .5, 3/4, ¾ or 1¾.
pub fn parse(word: Str) -> Ratio? {
  for (glyph, top, bottom) in glyphs {
    digits = word.strip_suffix(glyph) else continue
    return Ratio(top, bottom).plus(if digits.is_empty() { Ratio(0) } else { try whole(digits) })
  }

  if word.cut('/') is (above, some(below)) {
    divisor = try whole(below)
    return if divisor.is_zero() { none } else { (try whole(above)).over(divisor) }
  }

  (units, some(decimals)) = word.cut('.') else return whole(word)
  if decimals.is_empty() { return none }
  (try whole("{units}{decimals}")).over(try whole("1{"0".repeat(decimals.size)}"))
}

fn whole(digits: Str) -> Ratio? { reduced(try Nat.parse_decimal(digits), Nat.from_u64(1)) }

// Reads the number that starts a text, such as "1 1/2 cups" or "250g". Returns it and what follows.
pub fn parse_start(text: Str) -> (Ratio, Str)? {
  size = number_size(text)
  number = try parse(text[..size])
  rest = text[size..].trim_start()

  next_size = number_size(rest)
  next = rest[..next_size]
  if number.is_whole() and not next.has('.') and parse(next) is some(part) and not part.is_whole() {
    return (number.plus(part), rest[next_size..].trim_start())
  }

  (number, rest)
}

const numerals = ascii_set("0123456789./")

fn number_size(text: Str) -> Size {
  size = text.bytes.skip(0, numerals)
  for (glyph, _, _) in glyphs {
    if text[size..].starts_with(glyph) { return size + glyph.size }
  }

  size
}
