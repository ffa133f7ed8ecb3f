// Chooses how each measuring system shows an ingredient.
import ./measures { Scale }
import ./quantity { Kind, Quantity, Unit }
import ./ratio { Ratio }
import ./rounding { Portion, Target }
import ./settings { Handling, System }

// No scale can show a portion closely enough. `exact` is in ticks of the most suitable one.
pub data Unmeasurable { scale: Scale, exact: Ratio }

// Scales an ingredient's portions by `batch`, and rounds them to what the system can measure.
pub fn measure(
  kind: Kind,
  portions: [Ratio],
  handling: Handling,
  batch: Ratio,
  system: System,
) -> List<Portion> {
  // Every use gets a portion, which is held to this ingredient's tolerance or a tighter one.
  claim if succeeds { result.size == portions.size }
  claim if succeeds {
    every portion in result { portion.target.tolerance <= handling.tolerance }
  }

  is_as_written = batch == Ratio(1)
  scales =
    scales_for(Quantity { kind, amount: ratio.total(portions).times(batch) }, handling, system)
  var targets = List<Target>()
  for portion in portions {
    targets.push(
      first_target(Quantity { kind, amount: portion.times(batch) }, scales, handling, is_as_written)
    )
  }

  rounding.round(targets, keep_total: is_as_written)
}

// The scales to try for each portion of an ingredient, best first.
fn scales_for(total: Quantity, handling: Handling, system: System) -> List<Scale> {
  is_spooned = total.amount.is_below(Unit.tablespoon.size().times(Ratio(3)))
  large: Scale = if handling.grams_per_cup is none { :milliliters } else { :grams }
  match (total.kind, system) {
    (:batch, _) => panic("a smaller recipe is shared out, and never measured")
    (:count, _) => if handling.can_be_cut { [:quarters] } else { [:wholes] }
    (:volume, :cups) => [:cups]
    (:volume, :metric) => if is_spooned { [:spoons, large] } else { [large, :spoons] }
    (:volume, :ounces) => if is_spooned { [:cups] } else { [:ounces, :cups] }
    (:weight, :cups) => [:cups, :ounces, :grams]
    (:weight, :metric) => [:grams, :spoons]
    (:weight, :ounces) => [:ounces, :cups, :grams]
  }
}

fn first_target(
  portion: Quantity,
  scales: [Scale],
  handling: Handling,
  is_as_written: Bool,
) -> Target {
  claim if succeeds { result.tolerance <= handling.tolerance }

  var first_failure: Unmeasurable? = none
  for scale in scales {
    exact = in_ticks(portion, scale, handling.grams_per_cup) else continue

    // In her own size, whatever can be measured exactly is left alone.
    tolerance = if is_as_written and exact.is_whole() { 0 } else { handling.tolerance }
    if rounding.target(scale, exact, tolerance) is some(target) { return target }
    if first_failure is none { first_failure = Unmeasurable { scale, exact } }
  }

  fail first_failure else panic("every list of scales has one of the ingredient's own kind")
}

// Returns none if the scale doesn't suit the quantity.
fn in_ticks(portion: Quantity, scale: Scale, grams_per_cup: Ratio?) -> Ratio? {
  (kind, tick): (Kind, Ratio) = match scale {
    :cups | :spoons => (:volume, Unit.teaspoon.size().over(Ratio(8)))
    :milliliters => (:volume, Ratio(5))
    :ounces => (:weight, Unit.ounce.size().over(Ratio(8)))
    :grams => (:weight, Ratio(1))
    :wholes => (:count, Ratio(1))
    :quarters => (:count, Ratio(1, 4))
  }

  amount = try portion.as_kind(kind, grams_per_cup)

  // A kitchen scale is too coarse to stand in for a small spoon.
  if portion.kind == :volume and kind == :weight and amount.is_below(Ratio(5)) { return none }
  amount.over(tick)
}

// Says what was needed, as in "about 0.33 tsp".
pub fn Unmeasurable.need(self) -> Text {
  if Ratio(rounding.max_ticks).is_below(@exact) { return "more than any kitchen can measure" }

  (per_tick, unit) = match @scale {
    :cups | :spoons => (0.125, " tsp")
    :milliliters => (5.0, " ml")
    :ounces => (0.125, " oz")
    :grams => (1.0, " g")
    :wholes => (1.0, "")
    :quarters => (0.25, "")
  }

  "about {(@exact.to_float() * per_tick).to_fixed(2).without_trailing_zeros()}{unit}"
}
