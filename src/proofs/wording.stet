// Why the amounts in a page's steps add up to its ingredient list.
part of wording

spec fn portion_ticks(
  sheet: Sheet,
  part_at: Int,
  at: Int,
  nth: Int,
  key: Text,
  scale: Scale,
) -> Int {
  opaque
  part = sheet.dish.parts.get(part_at) else return 0
  ingredient = part.recipe.ingredients.get(at) else return 0
  portion = sheet.version.parts[part_at][at].portions.get(nth) else return 0
  if names.key(ingredient.name.one) == key { portion.measure().ticks_on(scale) } else { 0 }
}

proof fn steps_add_up(sheet: Sheet, part_at: Int, lines: [List<Span>], key: Text, scale: Scale) {
  require 0 <= part_at < sheet.dish.parts.size

  recipe = sheet.dish.parts[part_at].recipe

  require lines.size == recipe.steps.size
  require every i, step in recipe.steps {
    lines[i].size == step.size and every j, piece in step {
      lines[i][j].ticks(key, scale)
        == if piece is :portion(at, nth) {
          portion_ticks(sheet, part_at, at, nth, key, scale)
        } else {
          0
        }
    }
  }

  claim ticks_shown(lines, key, scale)
    == sheet.version.ticks_in_part(sheet.dish, part_at, key, scale)

  prove ticks_shown(lines, key, scale) == recipes.sum_over_steps(
    recipe.steps,
    (at, nth) => portion_ticks(sheet, part_at, at, nth, key, scale),
  )
  recipes.steps_have_each_portion(
    recipe,
    (at, nth) => portion_ticks(sheet, part_at, at, nth, key, scale),
  )
  prove every at in 0..recipe.portions.size {
    range_list(0, recipe.portions[at].size)
        .sum(nth => portion_ticks(sheet, part_at, at, nth, key, scale))
      == sheet.version.ticks_at(sheet.dish, part_at, at, key, scale)
  } by {
    portions_add_up(sheet, part_at, at, key, scale)
  }
}

proof fn portions_add_up(sheet: Sheet, part_at: Int, at: Int, key: Text, scale: Scale) {
  require 0 <= part_at < sheet.dish.parts.size

  recipe = sheet.dish.parts[part_at].recipe

  require 0 <= at < recipe.portions.size

  claim range_list(0, recipe.portions[at].size)
      .sum(nth => portion_ticks(sheet, part_at, at, nth, key, scale))
    == sheet.version.ticks_at(sheet.dish, part_at, at, key, scale)
}
