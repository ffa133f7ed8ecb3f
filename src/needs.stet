// What makes a measure on a page right. It's only for claims, and has its own copy of each unit.
import ./exact { Fraction, fraction }
import ./measures { Scale }
import ./quantity { Kind }
import ./ratio { Ratio }
import ./rounding
import ./settings { Beaten, Handling, System }

// One step's exact `amount` of an ingredient, of which its recipe has `total`.
pub spec data Need {
  kind: Kind,
  amount: Fraction,
  total: Fraction,
  handling: Handling,
  system: System,
}

// **The exact amount is the written one times the batch.**
pub spec fn of_portions(
  kind: Kind,
  written: [Ratio],
  handling: Handling,
  batch: Fraction,
  system: System,
) -> [Need] {
  total = exact.sum(ratio.values(written)).times(batch)
  written.map(portion => Need {
    kind,
    amount: portion.value().times(batch),
    total,
    handling,
    system,
  })
}

// Whether this many ticks of a scale are a measure that the system has, and are within tolerance.
pub spec fn Need.is_met_by(self, scale: Scale, ticks: Int) -> Bool {
  @may_use(scale)
    and @puts_wholes_first(scale)
    and @puts_pinch_last(scale)
    and in_ticks(@amount, @kind, scale, @handling) is some(wanted)
    and rounding.is_near(ticks, wanted, @handling.tolerance)
}

// **Whole eggs come first.** What's counted is only beaten if no whole number is close enough.
pub spec fn Need.puts_wholes_first(self, scale: Scale) -> Bool {
  @kind != :count
    or scale is :wholes | :quarters
    or is_out_of_reach(in_ticks(@amount, @kind, :wholes, @handling), @handling.tolerance)
}

// **A pinch comes last.** It's only used if none of the system's other measures is close enough.
pub spec fn Need.puts_pinch_last(self, scale: Scale) -> Bool {
  scale is not :pinched_cups | :pinched_spoons or every other: Scale {
    if other != scale and @may_use(other) {
      is_out_of_reach(in_ticks(@amount, @kind, other, @handling), @handling.tolerance)
    }
  }
}

pub spec fn is_out_of_reach(wanted: Fraction?, tolerance: Int) -> Bool {
  amount = wanted else return true
  every ticks in 0..=rounding.max_ticks { not rounding.is_near(ticks, amount, tolerance) }
}

pub spec fn Need.can_be_met(self) -> Bool {
  any scale: Scale {
    any ticks in 0..=rounding.max_ticks { @is_met_by(scale, ticks) }
  }
}

// The amount in a scale's ticks, by her cup weight or the size of one beaten egg if need be.
pub spec fn in_ticks(amount: Fraction, kind: Kind, scale: Scale, handling: Handling) -> Fraction? {
  (tick_kind, tick) = one_tick(scale)
  if kind == :count and tick_kind != :count {
    return amount.times(size_of_one(try handling.beaten, tick_kind)).over(tick)
  }

  converted = try quantity.converted(amount, kind, tick_kind, handling.grams_per_cup)

  // A volume that weighs under 5 g is never weighed.
  if kind == :volume and tick_kind == :weight and converted.is_below(fraction(5, 1)) { return none }
  converted.over(tick)
}

// How many of a counted thing a measure of it is.
pub spec fn count_in(scale: Scale, ticks: Int, handling: Handling) -> Fraction {
  opaque
  (kind, tick) = one_tick(scale)
  amount = fraction(ticks, 1).times(tick)
  if kind != :count and handling.beaten is some(one) {
    amount.over(size_of_one(one, kind))
  } else {
    amount
  }
}

spec fn size_of_one(one: Beaten, kind: Kind) -> Fraction {
  if kind == :weight { one.grams.value() } else { one.milliliters.value() }
}

// In milliliters, grams or things.
pub spec fn one_tick(scale: Scale) -> (Kind, Fraction) {
  match scale {
    :cups | :spoons => (:volume, fraction(5, 8))
    :pinched_cups | :pinched_spoons => (:volume, fraction(5, 16))
    :milliliters => (:volume, fraction(5, 1))
    :ounces => (:weight, fraction(45_359_237, 12_800_000))
    :grams => (:weight, fraction(1, 1))
    :wholes => (:count, fraction(1, 1))
    :quarters => (:count, fraction(1, 4))
  }
}

pub spec fn Need.may_use(self, scale: Scale) -> Bool {
  is_counted = @kind == :count
  is_beatable = is_counted and @handling.beaten is not none and not @handling.can_be_cut
  is_measured = not is_counted or is_beatable
  is_weight = @kind == :weight or is_beatable  // Beaten egg is measured as a listed weight is.
  is_pinchable = @handling.can_be_pinched and not is_counted
  is_small_volume = @kind == :volume and @total.is_below(fraction(45, 1))
  match scale {
    :wholes => is_counted and not @handling.can_be_cut
    :quarters => is_counted and @handling.can_be_cut
    :cups => is_measured and @system != :metric
    :spoons => is_measured and @system == :metric
    :pinched_cups => is_pinchable and @system != :metric
    :pinched_spoons => is_pinchable and @system == :metric
    :milliliters => @kind == :volume and @system == :metric and @handling.grams_per_cup is none
    :grams =>
      is_weight or (@kind == :volume and @system == :metric and @handling.grams_per_cup is not none)
    :ounces => (is_weight and @system != :metric)
      or (@kind == :volume and @system == :ounces and not is_small_volume)
  }
}
