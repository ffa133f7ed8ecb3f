// Rounds exact amounts to ones that are easy to measure, without leaving the cook's tolerance.
import big { Nat }
import ./exact as fractions { Fraction }
import ./measures { Measure, Scale }
import ./ratio { Ratio }

// A share in hundredths of a percent, below 100%.
pub type Percent = Int where 0 <= it < 10_000

// Nothing above this is measured, so that totals fit in an Int. In grams, it's 1,000 tonnes.
pub const max_ticks = 1_000_000_000

pub type Ticks = Int where 0 <= it <= max_ticks

// Whether `ticks` differs from `exact` by no more than `tolerance` of `exact`.
pub spec fn is_within(ticks: Int, exact: Ratio, tolerance: Int) -> Bool {
  is_enough(ticks, exact, tolerance) and is_not_too_much(ticks, exact, tolerance)
}

spec fn is_enough(ticks: Int, exact: Ratio, tolerance: Int) -> Bool {
  exact.top.value() * (10_000 - tolerance) <= ticks * (exact.bottom.value() * 10_000)
}

spec fn is_not_too_much(ticks: Int, exact: Ratio, tolerance: Int) -> Bool {
  ticks * (exact.bottom.value() * 10_000) <= exact.top.value() * (10_000 + tolerance)
}

// The same, for an amount that a claim has worked out.
pub spec fn is_near(ticks: Int, wanted: Fraction, tolerance: Int) -> Bool {
  opaque
  scaled = ticks * wanted.bottom * 10_000
  wanted.top * (10_000 - tolerance) <= scaled <= wanted.top * (10_000 + tolerance)
}

pub proof fn near_is_within(ticks: Int, amount: Ratio, tolerance: Int) {
  claim is_near(ticks, amount.value(), tolerance) == is_within(ticks, amount, tolerance)
}

// An exact amount, in ticks of a scale, and the range that it may be rounded to.
pub type Target {
  pub readonly scale: Scale,
  pub readonly exact: Ratio,
  pub readonly tolerance: Percent,
  low: Ticks,
  high: Ticks,
}
  claim @low <= @high
  claim every ticks in @low..=@high { is_within(ticks, @exact, @tolerance) }

// An amount that a step uses.
pub type Portion { pub readonly target: Target, pub readonly ticks: Ticks }
  // **Within tolerance.** There's no way to make a portion that's further off than the cook allows.
  claim is_within(@ticks, @target.exact, @target.tolerance)
  // An ingredient is never rounded away to nothing.
  claim if @target.exact.top.value() > 0 { @ticks > 0 }

pub fn Portion.measure(self) -> Measure { Measure { scale: @target.scale, ticks: @ticks } }

// Returns none if the scale can't show any amount that's close enough.
pub fn target(scale: Scale, exact: Ratio, tolerance: Percent) -> Target? {
  claim if result is some(found) {
    found.scale == scale and found.exact == exact and found.tolerance == tolerance
  }

  claim if result is none {
    every ticks in 0..=max_ticks { not is_within(ticks, exact, tolerance) }
  }

  low = try lowest(exact, tolerance)
  high = highest(exact, tolerance)
  if low > high { return none }
  Target { scale, exact, tolerance, low, high }
}

// Returns the fewest ticks that aren't too few.
fn lowest(exact: Ratio, tolerance: Percent) -> Ticks? {
  claim every ticks in 0..=max_ticks {
    is_enough(ticks, exact, tolerance) == (result is some(low) and low <= ticks)
  }

  number = exact.top.mul(Nat.from_u64(u64(10_000 - tolerance)))
  divisor = exact.bottom.mul(Nat.from_u64(10_000))
  found = number.div_rem(divisor) else panic("a fraction's bottom isn't 0")
  prove every ticks in 0..=max_ticks {
    (number.value() <= ticks * divisor.value())
      == (found.quotient.value() + min(found.remainder.value(), 1) <= ticks)
  }

  below = try as_ticks(found.quotient)
  if found.remainder.is_zero() { below } else { Ticks.of(below + 1) }
}

// Returns the most ticks that aren't too many.
fn highest(exact: Ratio, tolerance: Percent) -> Ticks {
  claim every ticks in 0..=max_ticks {
    is_not_too_much(ticks, exact, tolerance) == (ticks <= result)
  }

  number = exact.top.mul(Nat.from_u64(u64(10_000 + tolerance)))
  divisor = exact.bottom.mul(Nat.from_u64(10_000))
  found = number.div_rem(divisor) else panic("a fraction's bottom isn't 0")
  prove every ticks in 0..=max_ticks {
    (ticks * divisor.value() <= number.value()) == (ticks <= found.quotient.value())
  }

  as_ticks(found.quotient) else max_ticks
}

fn as_ticks(number: Nat) -> Ticks? { Ticks.of(try number.to_u64()) }

// Rounds the portions of one ingredient, so that both they and their total on each scale are easy
// to measure. With `keep_total`, a total is the exact one if that's possible.
pub fn round(targets: [Target], keep_total: Bool) -> List<Portion> {
  // Each portion is rounded from its own exact amount, with its own tolerance.
  claim result.size == targets.size
  claim every i in 0..targets.size { result[i].target == targets[i] }

  var portions = targets.map(target => Portion { target, ticks: target.low })
  for scale in Scale.all {
    var positions = List<Int>()
    for at, target in targets {
      if target.scale == scale { positions.push(at) }
    }

    if positions.is_empty() { continue }
    rounded = round_on_one_scale(positions.map(at => targets[at]), keep_total)
    for nth, at in positions { portions[at] = rounded[nth] }
  }

  portions
}

fn round_on_one_scale(targets: [Target], keep_total: Bool) -> List<Portion> {
  require targets.size > 0
  claim result.size == targets.size
  claim every i in 0..targets.size { result[i].target == targets[i] }

  scale = targets[0].scale
  exact = ratio.total(targets.map(target => target.exact))
  low = targets.sum(target => Int(target.low))
  high = targets.sum(target => Int(target.high))
  var totals = candidates(scale, exact, low, high)
  if keep_total and exact.is_whole() and exact.rounded_int() == totals[0] {
    totals.truncate(1)
  } else {
    totals.push(targets.sum(target => easiest(target, target.low, target.high)))
  }

  best = totals.min_by(total => {
    portions = split(total, targets)
    cost(scale, total, exact)
      + portions.sum(portion => cost(scale, portion.ticks, portion.target.exact))
  })

  split(best else panic("there's always a candidate"), targets)
}

// Gives each portion in turn the easiest amount that still lets the later ones make up the total.
fn split(total: Int, targets: [Target]) -> List<Portion> {
  claim result.size == targets.size
  claim every i in 0..targets.size { result[i].target == targets[i] }

  var portions = List<Portion>(), left = total
  var later_low = targets.sum(target => Int(target.low))
  var later_high = targets.sum(target => Int(target.high))
  for target in targets {
    later_low -= target.low
    later_high -= target.high
    low = max(Int(target.low), left - later_high)
    high = min(Int(target.high), left - later_low)
    ticks = easiest(target, low, high)
    portions.push(Portion { target, ticks })
    left -= ticks
  }

  portions
}

fn easiest(target: Target, low: Int, high: Int) -> Int {
  require low <= high
  claim low <= result <= high

  options = candidates(target.scale, target.exact, low, high)
  options.min_by(ticks => cost(target.scale, ticks, target.exact))
    else panic("there's always a candidate")
}

// The amounts from `low` to `high` that are worth trying. The first is the nearest to `exact`.
fn candidates(scale: Scale, exact: Ratio, low: Int, high: Int) -> List<Int> {
  require low <= high
  claim every ticks in result { low <= ticks <= high }

  nearest = exact.rounded_int().clamp(low, high)
  var found: List<Int> = [nearest]
  for grain in scale.grains {
    for ticks in [nearest.round_down(grain), nearest.round_up(grain)] {
      if low <= ticks <= high { found.push_unique(ticks) }
    }
  }

  found
}

// Floats only choose among amounts that are already known to be within tolerance.
fn cost(scale: Scale, ticks: Int, exact: Ratio) -> F64 {
  error_percent = (F64(ticks) / exact.to_float() - 1.0).abs() * 100.0
  Measure { scale, ticks }.fuss() + error_percent
}
