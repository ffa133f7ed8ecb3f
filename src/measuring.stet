// Measures one batch of a dish in each of its systems, and finds what's in the way of that.
import ./amounts { Measured, Plan, Version }
import ./cookbook { Dish }
import ./ingredients { Ingredient }
import ./rounding { Portion }
import ./settings { System }
import ./systems { Unmeasurable }

// An ingredient that can't be measured, and how it failed in the first system that couldn't.
pub data Reason { place: Place, ingredient: Ingredient, system: System, failure: Unmeasurable }

// An ingredient's position in one of the dish's parts.
pub data Place { part_at: Int, at: Int }

// Returns a version for each system, and one reason for each ingredient that can't be measured. If
// there are any, the versions are of no use.
pub fn measure_batch(dish: Dish, plan: Plan) -> (List<Version>, List<Reason>) {
  claim result.0.map(version => version.system) == dish.main().recipe.systems
  claim if result.1.is_empty() {
    every version in result.0 { version.is_right_for(dish, plan) }
  }

  claim blame_is_right(result.1, dish, plan)

  var versions = List<Version>(), reasons = Map<Place, Reason>()
  all = dish.main().recipe.systems
  for nth, system in all {
    invariant versions.map(version => version.system) == all[..nth]
    invariant every place: Place {
      reasons.has(place) == any done in all[..nth] { is_unmeasurable(dish, place, plan, done) }
    }

    versions.push(measure_version(dish, plan, system, edit reasons))
  }

  (versions, reasons.values())
}

fn measure_version(
  dish: Dish,
  plan: Plan,
  system: System,
  edit reasons: Map<Place, Reason>,
) -> Version {
  proved require are_filed(reasons, dish)
  claim are_filed(reasons, dish) and reasons.size >= old reasons.size
  claim every place: Place {
    reasons.has(place) == ((old reasons).has(place) or is_unmeasurable(dish, place, plan, system))
  }

  claim result.system == system and (reasons.size > 0 or result.is_right_for(dish, plan))

  var parts = List<List<Measured>>()
  for part_at in 0..dish.parts.size {
    parts.push(measure_part(dish, part_at, plan, system, edit reasons))
  }

  Version { system, parts }
}

fn measure_part(
  dish: Dish,
  part_at: Int,
  plan: Plan,
  system: System,
  edit reasons: Map<Place, Reason>,
) -> List<Measured> {
  require 0 <= part_at < dish.parts.size
  proved require are_filed(reasons, dish)
  claim are_filed(reasons, dish) and reasons.size >= old reasons.size
  claim every place: Place {
    reasons.has(place)
      == ((old reasons).has(place)
        or (place.part_at == part_at and is_unmeasurable(dish, place, plan, system)))
  }

  claim reasons.size > 0 or amounts.is_right_for_part(result, dish.parts[part_at], plan, system)

  part = dish.parts[part_at]
  factor = plan.batch.times(part.batches)
  var list = List<Measured>()
  for at, ingredient in part.recipe.ingredients {
    invariant list.size == at and are_filed(reasons, dish) and reasons.size >= old reasons.size
    invariant every place: Place {
      reasons.has(place)
        == ((old reasons).has(place)
          or (place.part_at == part_at
            and place.at < at
            and is_unmeasurable(dish, place, plan, system)))
    }

    invariant reasons.size > 0 or every i in 0..at {
      systems.are_met(amounts.needs_of(part, i, plan, system), list[i].portions)
    }

    var portions = List<Portion>()
    if ingredient.amount is some(amount) and amount.kind != :batch {
      var handling = copy ingredient.handling
      if not plan.may_beat { handling.beaten = none }
      portions = systems.measure(
        amount.kind,
        part.recipe.portions[at],
        handling,
        factor,
        system,
      ) catch failure {
        place = Place { part_at, at }
        if not reasons.has(place) {
          reasons[place] = Reason { place, ingredient, system, failure }
        }

        []
      }
    }

    list.push(Measured { portions })
  }

  list
}

// ---- The rest is only for claims ----

// Whether some step needs an amount of the ingredient that the system has no measure for.
spec fn is_unmeasurable(dish: Dish, place: Place, plan: Plan, system: System) -> Bool {
  part = dish.parts.get(place.part_at) else return false
  any need in amounts.needs_of(part, place.at, plan, system) { not need.can_be_met() }
}

pub spec fn is_to_blame(dish: Dish, place: Place, plan: Plan) -> Bool {
  any system in dish.main().recipe.systems { is_unmeasurable(dish, place, plan, system) }
}

spec fn is_at(ingredient: Ingredient, dish: Dish, place: Place) -> Bool {
  dish.parts.get(place.part_at) is some(part)
    and part.recipe.ingredients.get(place.at) == ingredient
}

// Whether the reasons are all that's in the way of a plan, and no more.
pub spec fn blame_is_right(reasons: [Reason], dish: Dish, plan: Plan) -> Bool {
  (every reason in reasons {
    is_at(reason.ingredient, dish, reason.place) and is_to_blame(dish, reason.place, plan)
  })
    and every place: Place {
      if is_to_blame(dish, place, plan) {
        any reason in reasons { reason.place == place }
      }
    }
}

spec fn are_filed(reasons: Map<Place, Reason>, dish: Dish) -> Bool {
  every place, reason in reasons {
    reason.place == place and is_at(reason.ingredient, dish, place)
  }
}
