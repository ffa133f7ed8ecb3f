const scones = """
  title: Scones
  serves: 8
  pan: 20 cm square
  sizes: 12 servings, 20 x 30 cm, 20cm square
  tolerance: 5%

  Ingredients:
  300 g plain flour
  2 large eggs
  salt, to taste

  Steps:
  Mix \{rest of the flour}, \{eggs} and salt. Cut into \{servings} pieces.
  Dust \{pan} with \{20 g flour}, and top each with \{=1 tsp} of jam. Bake for 12 minutes.
  """

test "reads a recipe" {
  recipe = parse(each(scones, "\u{feff}" + scones.replace("\n", "\r\n")), Settings {})
  expect recipe.title == "Scones"
  expect recipe.sizes.map(size => size.slug()) == ["20cm-square", "serves-12", "20x30cm"]
  expect recipe.sizes.map(size => recipe.batches_for(size).written()) == ["1", "1½", "1½"]
  expect recipe.portions[0] == [Ratio(280), Ratio(20)]
  expect recipe.steps[0][1] == :portion(0, 0) and recipe.steps[1][3] == :portion(0, 1)
  expect recipe.steps[1][5] == :words("1 tsp")
  expect recipe.nudge == 1000 and recipe.systems.size == 3
}

test "amounts that were pasted from a web page are still amounts" {
  pasted = each("300\u{a0}g", "600\u{2044}2 g", "299⅕\u{202f}g + ⅘ g")
  expect parse(scones.replace("300 g", pasted), Settings {}).portions[0] == [Ratio(280), Ratio(20)]
}

test "the kitchen fills in what the recipe doesn't say" {
  kitchen = settings.parse("tolerance: 1%\nnudge: 2%\nsystems: metric")
  recipe = parse(scones, kitchen)
  expect recipe.tolerance == 500 and recipe.nudge == 200 and recipe.systems == [:metric]
  expect parse(scones.replace("tolerance: 5%", ""), kitchen).tolerance == 100
}

// Changes the scones, and returns the start of what's then wrong with them.
fn mistake_after(before: Str, after: Str) -> Text {
  _ = parse(scones.replace(before, after), Settings {}) catch e {
    return "{e.line else 0}: {e.message.cut_text(". ").0.cut_text(", ").0}"
  }

  "none"
}

test mistake_after {
  "title: Scones", ""                 => "0: it has no title"
  "tolerance: 5%", ""                 => "0: say how far amounts may be rounded"
  "serves: 8", ""                     => "0: to scale by servings"
  "pan: 20 cm square", ""             => "0: to scale by pan"
  "Steps:", ""                        => `0: it needs a line "ingredients:"`
  "serves: 8", "serves: 0"            => "2: expected a whole number of servings"
  "12 servings", "12"                 => `4: "12" isn't a size`
  "5%", "5%\ncup of flour: 125 g"     => `0: a setting names "flour"`
  "rest of the", "200 g"              => "8: the steps use only 11/15 of the plain flour"
  "salt, to taste", "1 cup rye flour" => `13: "flour" could be plain flour or rye flour`
  "12 minutes", `{12 minutes}`        => `14: "minutes" isn't listed with an amount`
  "and salt", "and 2 tsp salt"        => `13: "2 tsp" wouldn't be scaled`
  "and salt", "and 1 large egg"       => `13: "1" wouldn't be scaled`
  "and salt", "and 1 of the eggs"     => `13: "1" wouldn't be scaled`
  "12 minutes", "12-15 minutes at 200 C, 2 inches apart" => "none"
}
