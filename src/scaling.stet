// Scales a dish to one of its sizes, or withholds that size. The first try has whole eggs. If that
// fails, and she allows it, a second may beat them.
import ./amounts { Plan, Version }
import ./cookbook { Dish, Part }
import ./ingredients { Ingredient }
import ./measuring { Place, Reason, blame_is_right, is_to_blame }
import ./nudging { Count }
import ./ratio { Ratio }
import ./sizes { BatchSize, Pan }

// `asked` is the batch that would fill the size exactly.
pub data Scaled { size: BatchSize, asked: Ratio, plan: Plan, versions: List<Version> }

// A part's pans, if it has any. The dish's are those of the size, and a crust that shares them
// keeps to them. Any others hold what the nudged batch makes.
pub fn Scaled.pan(self, dish: Dish, part: Part) -> Pan? {
  own = try part.recipe.pan
  if dish.main().recipe.pan is some(shared) and own.scaled(part.batches).is_same_as(shared) {
    return if @size is :pan(pan) { pan } else { shared.scaled(@asked) }
  }

  own.scaled(@plan.batch.times(part.batches))
}

// How many servings of a part the nudged batch makes, if its recipe says.
pub fn Scaled.servings(self, part: Part) -> Ratio? {
  count = (try part.recipe.serves).times(part.batches).times(@plan.batch).rounded()
  if count.is_zero() { Ratio(1) } else { count }
}

pub data Withheld { size: BatchSize, reasons: List<Reason> }

pub fn scale(dish: Dish, size: BatchSize) -> Scaled {
  claim if succeeds { result.asked == dish.main().recipe.batches_for(size) }

  // **Within tolerance.** One batch, within her nudge, accounts for every portion, in every one of
  // her systems.
  claim if succeeds { result.is_right_for(dish, size) }

  // **Whole eggs come first.** Nothing is beaten in a size that could be made without that.
  claim if succeeds and result.plan.may_beat {
    is_blocked(dish, plans(dish, size, may_beat: false))
  }

  // **A size is only withheld if something is in the way** of each batch that's tried.
  claim if fails { is_blocked(dish, plans(dish, size, may_beat: false)) }
  claim if fails and has_second_try(dish) { is_blocked(dish, plans(dish, size, may_beat: true)) }

  // **A withheld size has its reasons,** which are all that's in the way of one try's best batch,
  // and no more.
  claim if fails withheld { withheld.size == size and withheld.reasons.size > 0 }
  claim if fails withheld {
    best = plans(dish, size, may_beat: false)[0]
    blamed = if has_second_try(dish) {
      plan_to_blame(dish, best, plans(dish, size, may_beat: true)[0])
    } else {
      best
    }

    blame_is_right(withheld.reasons, dish, blamed)
  }

  try_size(dish, size, may_beat: false) catch first {
    if not can_beat(dish) { fail first }
    try_size(dish, size, may_beat: true) catch second {
      proof blames_as_planned(first.reasons, dish, plans(dish, size, may_beat: false)[0])
      proof blames_as_planned(second.reasons, dish, plans(dish, size, may_beat: true)[0])
      fail blamed_try(first, second)
    }
  }
}

// **Which try is blamed** when both fail. It's the second, unless only that one blames whole
// things. A nudge then suited the eggs, so the cook is told what was in the way of that batch.
fn blamed_try(take first: Withheld, take second: Withheld) -> Withheld {
  if second.blames_whole_things() and not first.blames_whole_things() { first } else { second }
}

fn Withheld.blames_whole_things(self) -> Bool {
  @reasons.any(reason => reason.ingredient.stays_whole())
}

fn can_beat(dish: Dish) -> Bool {
  dish.parts.any(part => part.recipe.ingredients.any(ingredient => ingredient.can_be_beaten()))
}

fn try_size(dish: Dish, size: BatchSize, may_beat: Bool) -> Scaled {
  claim if succeeds { result.asked == dish.main().recipe.batches_for(size) }
  claim if succeeds {
    result.is_right_for(dish, size) and result.plan.may_beat == may_beat
  }

  claim if fails { is_blocked(dish, plans(dish, size, may_beat)) }
  claim if fails withheld { withheld.size == size and withheld.reasons.size > 0 }
  claim if fails withheld {
    blame_is_right(withheld.reasons, dish, plans(dish, size, may_beat)[0])
  }

  asked = dish.main().recipe.batches_for(size)
  all = plans(dish, size, may_beat)
  var best_reasons = List<Reason>()
  for nth, plan in all {
    invariant best_reasons.is_empty() == (nth == 0)
    invariant nth == 0 or blame_is_right(best_reasons, dish, all[0])
    invariant is_blocked(dish, all[..nth])

    (versions, reasons) = measuring.measure_batch(dish, plan)
    if reasons.is_empty() { return Scaled { size, asked, plan, versions } }
    prove is_to_blame(dish, reasons[0].place, plan)
    if best_reasons.is_empty() { best_reasons = reasons }
  }

  fail Withheld { size, reasons: best_reasons }
}

// Returns the batch that fills a size, or else those that the nudge offers, best first.
fn plans(dish: Dish, size: BatchSize, may_beat: Bool) -> List<Plan> {
  recipe = dish.main().recipe
  nudging.batches(recipe.batches_for(size), recipe.nudge, whole_counts(dish, may_beat))
    .map(batch => Plan { batch, may_beat })
}

pub fn is_nudged_for(ingredient: Ingredient, may_beat: Bool) -> Bool {
  ingredient.stays_whole() and not (may_beat and ingredient.can_be_beaten())
}

// Each step has to get whole eggs, and not just the list.
fn whole_counts(dish: Dish, may_beat: Bool) -> List<Count> {
  var counts = List<Count>()
  for part in dish.parts {
    for at, ingredient in part.recipe.ingredients {
      if not is_nudged_for(ingredient, may_beat) { continue }
      for portion in part.recipe.portions[at] {
        counts.push_unique(Count {
          per_batch: portion.times(part.batches),
          tolerance: ingredient.handling.tolerance,
        })
      }
    }
  }

  counts
}

// ---- The rest is only for claims ----

spec fn Scaled.is_right_for(self, dish: Dish, size: BatchSize) -> Bool {
  @size == size
    and nudging.is_within(@plan.batch, @asked, dish.main().recipe.nudge)
    and @versions.map(version => version.system) == dish.main().recipe.systems
    and every version in @versions { version.is_right_for(dish, @plan) }
}

// Whether something is in the way of each of a try's plans. Which those are is only tested.
spec fn is_blocked(dish: Dish, plans: [Plan]) -> Bool {
  every plan in plans {
    any place: Place { is_to_blame(dish, place, plan) }
  }
}

spec fn has_second_try(dish: Dish) -> Bool {
  any part in dish.parts {
    any ingredient in part.recipe.ingredients {
      ingredient.amount?.kind == :count and ingredient.handling.beaten is not none
    }
  }
}

// It's the second try's plan, unless that blames things that the first try had made whole.
spec fn plan_to_blame(dish: Dish, first: Plan, second: Plan) -> Plan {
  if blames_whole_things(dish, second) and not blames_whole_things(dish, first) {
    first
  } else {
    second
  }
}

spec fn blames_whole_things(dish: Dish, plan: Plan) -> Bool {
  opaque
  any place: Place {
    is_to_blame(dish, place, plan)
      and dish.parts[place.part_at].recipe.ingredients.get(place.at) is some(ingredient)
      and ingredient.amount?.kind == :count
      and not ingredient.handling.can_be_cut
  }
}

proof fn blames_as_planned(reasons: [Reason], dish: Dish, plan: Plan) {
  require blame_is_right(reasons, dish, plan)
  claim blames_whole_things(dish, plan) == any reason in reasons { reason.ingredient.stays_whole() }
}
