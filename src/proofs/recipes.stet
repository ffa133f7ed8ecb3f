// Why adding up over a recipe's steps is the same as adding up over its portions.
part of recipes

// Adds up an amount for each portion that the steps mention.
pub spec fn sum_over_steps(steps: [List<Piece>], amount: fn(Int, Int) -> Int) -> Int {
  steps.sum(step => step.sum(piece => if piece is :portion(at, nth) { amount(at, nth) } else { 0 }))
}

pub proof fn steps_have_each_portion(recipe: Recipe, amount: fn(Int, Int) -> Int) {
  claim sum_over_steps(recipe.steps, amount)
    == sum_over_ingredients(recipe, amount, recipe.portions.size)

  first_portions(recipe, amount, recipe.portions.size, 0)
  prove every step in recipe.steps {
    every piece in step {
      if piece is :portion(at, nth) { times_used(at, nth, recipe.steps) > 0 }
    }
  }
}

pub spec fn sum_over_ingredients(recipe: Recipe, amount: fn(Int, Int) -> Int, count: Int) -> Int {
  range_list(0, count)
    .sum(at => range_list(0, portion_count(recipe, at)).sum(nth => amount(at, nth)))
}

pub spec fn portion_count(recipe: Recipe, at: Int) -> Int { recipe.portions.get(at)?.size else 0 }

// Whether a portion is in the recipe, and comes before portion `end_nth` of ingredient `end_at`.
spec fn is_before(recipe: Recipe, at: Int, nth: Int, end_at: Int, end_nth: Int) -> Bool {
  has_item(recipe.portions, at, nth) and (at < end_at or (at == end_at and nth < end_nth))
}

proof fn first_portions(recipe: Recipe, amount: fn(Int, Int) -> Int, at: Int, nth: Int) {
  require 0 <= at <= recipe.portions.size and 0 <= nth <= portion_count(recipe, at)
  claim sum_over_steps(recipe.steps, (i, n) => if is_before(recipe, i, n, at, nth) {
    amount(i, n)
  } else {
    0
  }) == sum_over_ingredients(recipe, amount, at) + range_list(0, nth).sum(n => amount(at, n))

  decreases (at, nth)

  if nth > 0 {
    first_portions(recipe, amount, at, nth - 1)
    differs_at(
      recipe.steps,
      (i, n) => if is_before(recipe, i, n, at, nth) { amount(i, n) } else { 0 },
      (i, n) => if is_before(recipe, i, n, at, nth - 1) { amount(i, n) } else { 0 },
      at,
      nth - 1,
    )
  } else if at > 0 {
    first_portions(recipe, amount, at - 1, portion_count(recipe, at - 1))
  }
}

proof fn differs_at(
  steps: [List<Piece>],
  f: fn(Int, Int) -> Int,
  g: fn(Int, Int) -> Int,
  at: Int,
  nth: Int,
) {
  require every i: Int, n: Int { (i == at and n == nth) or f(i, n) == g(i, n) }
  claim sum_over_steps(steps, f)
    == sum_over_steps(steps, g) + times_used(at, nth, steps) * (f(at, nth) - g(at, nth))

  if steps.last() is some(last) {
    differs_at(steps[..steps.size - 1], f, g, at, nth)
    step_differs_at(last, f, g, at, nth)
  }
}

proof fn step_differs_at(
  step: [Piece],
  f: fn(Int, Int) -> Int,
  g: fn(Int, Int) -> Int,
  at: Int,
  nth: Int,
) {
  require every i: Int, n: Int { (i == at and n == nth) or f(i, n) == g(i, n) }
  claim step.sum(piece => if piece is :portion(i, n) { f(i, n) } else { 0 })
    == step.sum(piece => if piece is :portion(i, n) { g(i, n) } else { 0 })
      + times_in(at, nth, step) * (f(at, nth) - g(at, nth))

  if step.size > 0 { step_differs_at(step[..step.size - 1], f, g, at, nth) }
}
