// Chooses how each measuring system shows an ingredient.
import ./exact as fractions { Fraction }
import ./measures { Scale }
import ./needs { Need, is_out_of_reach }
import ./quantity { Kind, Quantity, Unit }
import ./ratio { Ratio }
import ./rounding { Portion, Target }
import ./settings { Beaten, Handling, System }

// No scale can show a portion closely enough. `exact` is in ticks of the most suitable one.
pub data Unmeasurable { scale: Scale, exact: Ratio }

// Scales an ingredient's portions by `batch`, and rounds them to what the system can measure. If
// `handling` lets it be beaten, so is each portion that no whole number is close enough to. If it
// allows a pinch, each portion that nothing else is close enough to may have one.
pub fn measure(
  kind: Kind,
  portions: [Ratio],
  handling: Handling,
  batch: Ratio,
  system: System,
) -> List<Portion> {
  // Each portion is held to this ingredient's tolerance or a tighter one.
  claim if succeeds {
    every portion in result { portion.target.tolerance <= handling.tolerance }
  }

  spec wanted = needs.of_portions(kind, portions, handling, batch.value(), system)

  // **Each is close to what she wrote,** times the batch, and by her cup weight if it's converted.
  claim if succeeds { are_met(wanted, result) }

  // It only fails if no measure would do.
  claim fails == any need in wanted { not need.can_be_met() }

  // Nobody counts out part of an egg, or beats one without her leave.
  claim if succeeds and kind == :count and not handling.can_be_cut {
    every portion in result {
      portion.target.scale == :wholes
        or (handling.beaten is not none and not portion.target.scale.is_counted())
    }
  }

  is_as_written = batch == Ratio(1)
  scales =
    scales_for(Quantity { kind, amount: ratio.total(portions).times(batch) }, handling, system)
  var targets = List<Target>()
  for nth, portion in portions {
    invariant targets.size == nth
    invariant every i in 0..nth { aims_at(targets[i], wanted[i]) }

    prove every scale: Scale { scales.has(scale) == wanted[nth].may_use(scale) }
    scaled = Quantity { kind, amount: portion.times(batch) }
    prove if every scale in scales {
      is_out_of_reach(ticks_for(scaled, scale, handling), handling.tolerance)
    } {
      not wanted[nth].can_be_met()
    }

    target = first_target(scaled, scales, handling, is_as_written)
    prove wanted[nth].puts_pinch_last(target.scale)
    targets.push(target)
  }

  rounded = rounding.round(targets, keep_total: is_as_written)
  prove every nth, portion in rounded {
    wanted[nth].is_met_by(portion.target.scale, portion.ticks)
  } by {
    meets_need(rounded[nth], wanted[nth])
  }

  rounded
}

pub spec fn are_met(wanted: [Need], portions: [Portion]) -> Bool {
  portions.size == wanted.size and every nth, portion in portions {
    wanted[nth].is_met_by(portion.target.scale, portion.ticks)
  }
}

spec fn aims_at(target: Target, need: Need) -> Bool {
  need.may_use(target.scale)
    and need.puts_wholes_first(target.scale)
    and need.puts_pinch_last(target.scale)
    and target.tolerance <= need.handling.tolerance
    and target.exact.value() == needs.in_ticks(need.amount, need.kind, target.scale, need.handling)
}

proof fn meets_need(portion: Portion, need: Need) {
  require aims_at(portion.target, need)
  claim need.is_met_by(portion.target.scale, portion.ticks)

  rounding.near_is_within(portion.ticks, portion.target.exact, need.handling.tolerance)
}

// The scales to try for each portion of an ingredient, best first.
fn scales_for(total: Quantity, handling: Handling, system: System) -> List<Scale> {
  claim every need: Need {
    if need.kind == total.kind
        and need.total == total.amount.value()
        and need.handling == handling
        and need.system == system {
      every scale: Scale { result.has(scale) == need.may_use(scale) }
    }
  }

  // Whole things come first, and a pinch last.
  claim if total.kind == :count {
    result[0] == if handling.can_be_cut { :quarters } else { :wholes }
  }

  claim every at, scale in result {
    if scale is :pinched_cups | :pinched_spoons { at == result.size - 1 }
  }

  is_spooned = total.amount.is_below(Unit.tablespoon.size().times(Ratio(3)))
  large: Scale = if handling.grams_per_cup is none { :milliliters } else { :grams }
  var scales: List<Scale> = match (total.kind, system) {
    (:batch, _) => panic("a smaller recipe is shared out, and never measured")
    (:count, _) if handling.can_be_cut => [:quarters]
    (:count, _) if handling.beaten is none => [:wholes]
    (:count, _) => [Scale.wholes] + scales_for_weight(system)
    (:volume, :cups) => [:cups]
    (:volume, :metric) => if is_spooned { [:spoons, large] } else { [large, :spoons] }
    (:volume, :ounces) => if is_spooned { [:cups] } else { [:ounces, :cups] }
    (:weight, _) => scales_for_weight(system)
  }

  if handling.can_be_pinched and total.kind != :count {
    scales.push(if system == :metric { :pinched_spoons } else { :pinched_cups })
  }

  scales
}

fn scales_for_weight(system: System) -> List<Scale> {
  match system {
    :cups => [:cups, :ounces, :grams]
    :metric => [:grams, :spoons]
    :ounces => [:ounces, :cups, :grams]
  }
}

fn first_target(
  portion: Quantity,
  scales: [Scale],
  handling: Handling,
  is_as_written: Bool,
) -> Target {
  claim if succeeds {
    result.tolerance <= handling.tolerance and scales.has(result.scale)
  }

  claim if succeeds {
    result.exact.value() == ticks_for(portion, result.scale, handling)
  }

  claim if succeeds and scales.find(result.scale) is some(at) {
    every tried in scales[..at] {
      is_out_of_reach(ticks_for(portion, tried, handling), handling.tolerance)
    }
  }

  claim if fails {
    every scale in scales {
      is_out_of_reach(ticks_for(portion, scale, handling), handling.tolerance)
    }
  }

  var first_failure: Unmeasurable? = none
  for at, scale in scales {
    // Whole eggs come first and a pinch last, since a scale is only tried if no earlier one would
    // do.
    invariant every tried in scales[..at] {
      is_out_of_reach(ticks_for(portion, tried, handling), handling.tolerance)
    }

    exact = in_ticks(portion, scale, handling) else continue

    // In her own size, whatever can be measured exactly is left alone.
    if is_as_written and exact.is_whole() and rounding.target(scale, exact, 0) is some(target) {
      return target
    }

    if rounding.target(scale, exact, handling.tolerance) is some(target) { return target }
    prove every ticks in 0..=rounding.max_ticks {
      not rounding.is_near(ticks, exact.value(), handling.tolerance)
    } by {
      rounding.near_is_within(ticks, exact, handling.tolerance)  // `target` speaks of `is_within`.
    }

    // If it can be beaten, what's missing is a measure, and not a whole number.
    if first_failure is none or first_failure?.scale == :wholes {
      first_failure = Unmeasurable { scale, exact }
    }
  }

  fail first_failure else panic("every list of scales has one of the ingredient's own kind")
}

spec fn ticks_for(portion: Quantity, scale: Scale, handling: Handling) -> Fraction? {
  needs.in_ticks(portion.amount.value(), portion.kind, scale, handling)
}

// Returns none if the scale doesn't suit the quantity.
fn in_ticks(portion: Quantity, scale: Scale, handling: Handling) -> Ratio? {
  claim result?.value() == needs.in_ticks(portion.amount.value(), portion.kind, scale, handling)

  (kind, tick) = one_tick(scale)
  if portion.kind == :count and kind != :count {
    return portion.amount.times(size_of_one(try handling.beaten, kind)).over(tick)
  }

  amount = try portion.as_kind(kind, handling.grams_per_cup)

  // A kitchen scale is too coarse to stand in for a small spoon.
  if portion.kind == :volume and kind == :weight and amount.is_below(Ratio(5)) { return none }
  amount.over(tick)
}

// How many of a counted thing a portion is, after rounding. It's 1½ for 75 g of beaten egg.
pub fn count_in(portion: Portion, handling: Handling) -> Ratio {
  claim result.value() == needs.count_in(portion.target.scale, portion.ticks, handling)

  (kind, tick) = one_tick(portion.target.scale)
  amount = Ratio(portion.ticks).times(tick)
  if kind == :count { return amount }
  amount.over(
    size_of_one(handling.beaten else panic("it's only measured if it can be beaten"), kind)
  )
}

fn size_of_one(one: Beaten, kind: Kind) -> read Ratio {
  if kind == :weight { one.grams } else { one.milliliters }
}

// In milliliters, grams or things.
fn one_tick(scale: Scale) -> (Kind, Ratio) {
  claim result.0 == needs.one_tick(scale).0 and result.1.value() == needs.one_tick(scale).1

  unit = scale.unit else return (:count, Ratio(scale.top, scale.bottom))
  (unit.kind, Ratio(scale.top * unit.top, scale.bottom * unit.bottom))
}

// Says what was needed, as in "about 0.33 tsp".
pub fn Unmeasurable.need(self) -> Text {
  if Ratio(rounding.max_ticks).is_below(@exact) { return "more than any kitchen can measure" }

  amount = @exact.to_float() * (F64(@scale.top) / F64(@scale.bottom))
  symbol = if @scale.unit is some(unit) { " {unit.symbol()}" } else { "" }
  "about {amount.to_fixed(2).without_trailing_zeros()}{symbol}"
}
