// A size's amounts, once they've been measured in one system.
import ./cookbook { Dish, Part }
import ./exact { Fraction }
import ./ingredients { Ingredient }
import ./measures { Measure, Scale }
import ./names
import ./needs { Need }
import ./ratio { Ratio }
import ./rounding { Portion }
import ./settings { Handling, System }
import ./systems

// One way to make a size. `batch` is after the nudge, and only a second try `may_beat` anything.
pub data Plan { batch: Ratio, may_beat: Bool }

// An ingredient's portions, in the order that the steps use them. There are none for a smaller
// recipe, or for an ingredient with no amount.
pub data Measured { portions: List<Portion> }

// The amount for the ingredient list. It's never rounded by itself, so it can't differ from the
// steps.
pub fn Measured.total(self) -> List<Measure> {
  claim every scale: Scale { measures.ticks_on(scale, result) == @ticks_on(scale) }
  claim measures.is_combined(result)

  measures.add_up(@portions.map(portion => portion.measure()))
}

fn Measured.has_pinch(self) -> Bool { @portions.any(portion => portion.measure().has_pinch()) }

// How many of a counted thing the portions use, whether they're whole, cut or beaten.
pub fn Measured.count(self, handling: Handling) -> Ratio {
  claim result.value() == @exact_count(handling)

  ratio.total(@portions.map(portion => systems.count_in(portion, handling)))
}

// A size in one system. `parts` has each ingredient of each of the dish's parts.
pub data Version { system: System, parts: List<List<Measured>> }

// The ingredients that have a beaten portion.
pub fn Version.beaten(self, dish: Dish) -> List<Ingredient> {
  var found = List<Ingredient>()
  for part_at, part in dish.parts {
    for at, ingredient in part.recipe.ingredients {
      portions = @parts[part_at][at].portions
      if portions.any(portion => ingredient.is_beaten_on(portion.target.scale)) {
        found.push(ingredient)
      }
    }
  }

  found
}

pub fn Version.has_pinch(self) -> Bool {
  @parts.any(list => list.any(measured => measured.has_pinch()))
}

// ---- The rest is only for claims ----

pub spec fn Measured.ticks_on(self, scale: Scale) -> Int {
  @portions.sum(portion => portion.measure().ticks_on(scale))
}

pub spec fn Measured.exact_count(self, handling: Handling) -> Fraction {
  opaque
  exact.sum(@portions.map(portion => needs.count_in(portion.target.scale, portion.ticks, handling)))
}

// The sum of a part's portions on one scale, for the ingredients whose name has this key.
pub spec fn Version.ticks_in_part(self, dish: Dish, part_at: Int, key: Text, scale: Scale) -> Int {
  list = @parts.get(part_at) else return 0
  range_list(0, list.size).sum(at => @ticks_at(dish, part_at, at, key, scale))
}

// The same for one ingredient. It's 0 if its name has another key.
pub spec fn Version.ticks_at(
  self,
  dish: Dish,
  part_at: Int,
  at: Int,
  key: Text,
  scale: Scale,
) -> Int {
  opaque
  part = dish.parts.get(part_at) else return 0
  ingredient = part.recipe.ingredients.get(at) else return 0
  list = @parts.get(part_at) else return 0
  measured = list.get(at) else return 0
  if names.key(ingredient.name.one) == key { measured.ticks_on(scale) } else { 0 }
}

// The same for all of the parts.
pub spec fn Version.ticks_in_dish(self, dish: Dish, key: Text, scale: Scale) -> Int {
  range_list(0, dish.parts.size).sum(part_at => @ticks_in_part(dish, part_at, key, scale))
}

// Whether it has a portion for each use of an ingredient that's measured, and no others.
pub spec fn Version.has_shape_of(self, dish: Dish) -> Bool {
  @parts.size == dish.parts.size and every part_at, part in dish.parts {
    @parts[part_at].size == part.recipe.ingredients.size
      and every at, ingredient in part.recipe.ingredients {
        is_measured = ingredient.amount is some(listed) and listed.kind != :batch
        @parts[part_at][at].portions.size
          == if is_measured { part.recipe.portions[at].size } else { 0 }
      }
  }
}

// What each step needs of the ingredient at a position in a part, for a batch of the dish.
pub spec fn needs_of(part: Part, at: Int, plan: Plan, system: System) -> [Need] {
  ingredient = part.recipe.ingredients.get(at) else return []
  listed = ingredient.amount else return []
  if listed.kind == :batch { return [] }

  factor = plan.batch.value().times(part.batches.value())
  handling = if plan.may_beat {
    ingredient.handling
  } else {
    Handling { ..ingredient.handling, beaten: none }
  }

  needs.of_portions(listed.kind, part.recipe.portions[at], handling, factor, system)
}

// Whether it has a portion for each step's need, and each is within tolerance of that.
pub spec fn Version.is_right_for(self, dish: Dish, plan: Plan) -> Bool {
  @parts.size == dish.parts.size and every part_at, part in dish.parts {
    is_right_for_part(@parts[part_at], part, plan, @system)
  }
}

pub spec fn is_right_for_part(list: [Measured], part: Part, plan: Plan, system: System) -> Bool {
  list.size == part.recipe.ingredients.size and every at, measured in list {
    systems.are_met(needs_of(part, at, plan, system), measured.portions)
  }
}
