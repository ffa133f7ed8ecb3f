// Scales a dish to one of its sizes, or withholds that size.
import ./cookbook { Dish, Part }
import ./ingredients { Ingredient }
import ./measures { Measure }
import ./nudging { Count }
import ./ratio { Ratio }
import ./rounding { Portion }
import ./settings { System }
import ./sizes { BatchSize }
import ./systems

// An ingredient's portions, in the order that the steps use them. There are none for a smaller
// recipe, or for an ingredient with no amount.
pub data Measured { portions: List<Portion> }

// The amount for the ingredient list. It's never rounded by itself, so it can't differ from the
// steps.
pub fn Measured.total(self) -> List<Measure> {
  measures.add_up(@portions.map(portion => portion.measure()))
}

// A size in one system. `parts` has each ingredient of each of the dish's parts.
pub data Version { system: System, parts: List<List<Measured>> }

// `asked` is the batch that would fill the size exactly, and `batch` is that after the nudge.
pub data Scaled { size: BatchSize, asked: Ratio, batch: Ratio, versions: List<Version> }

pub data Withheld { size: BatchSize, reasons: List<Reason> }

// An ingredient that can't be measured, and the whole story for the cook.
pub data Reason { ingredient: Ingredient, text: Text }

pub fn scale(dish: Dish, size: BatchSize) -> Scaled {
  claim if succeeds {
    nudging.is_within(result.batch, result.asked, dish.main().recipe.nudge)
  }

  recipe = dish.main().recipe
  asked = recipe.batches_for(size)
  var best_reasons = List<Reason>()
  for batch in nudging.batches(asked, recipe.nudge, whole_counts(dish)) {
    var reasons = Map<Text, Reason>()
    versions = recipe.systems.map(system => Version {
      system,
      parts: dish.parts.map(part => measure_part(part, batch, system, edit reasons)),
    })

    if reasons.is_empty() { return Scaled { size, asked, batch, versions } }
    if best_reasons.is_empty() { best_reasons = reasons.values() }
  }

  fail Withheld { size, reasons: best_reasons }
}

// Each step has to get whole eggs, and not just the list.
fn whole_counts(dish: Dish) -> List<Count> {
  var counts = List<Count>()
  for part in dish.parts {
    for at, ingredient in part.recipe.ingredients {
      if not ingredient.stays_whole() { continue }
      for portion in part.recipe.portions[at] {
        counts.push_unique(Count {
          per_batch: portion.times(part.batches),
          tolerance: ingredient.handling.tolerance,
        })
      }
    }
  }

  counts
}

// Adds one reason for each ingredient that can't be measured. The result is then of no use.
fn measure_part(
  part: Part,
  batch: Ratio,
  system: System,
  edit reasons: Map<Text, Reason>,
) -> List<Measured> {
  factor = batch.times(part.batches)
  var list = List<Measured>()
  for at, ingredient in part.recipe.ingredients {
    var portions = List<Portion>()
    if ingredient.amount is some(amount) and amount.kind != :batch {
      portions = systems.measure(
        amount.kind,
        part.recipe.portions[at],
        ingredient.handling,
        factor,
        system,
      ) catch e {
        place = "{part.file}:{ingredient.line}"
        if not reasons.has(place) { reasons[place] = reason(ingredient, place, e, system) }
        []
      }
    }

    list.push(Measured { portions })
  }

  list
}

fn reason(
  ingredient: Ingredient,
  place: Str,
  failure: systems.Unmeasurable,
  system: System,
) -> Reason {
  tolerance = settings.percent_text(ingredient.handling.tolerance)
  nearest = if failure.scale == :wholes { "no whole number" } else { "no measure in {system.name}" }
  text = "{ingredient.name.many} ({place}): a step needs {failure.need()}, and {nearest} is within {tolerance} of that"
  Reason { ingredient, text }
}
