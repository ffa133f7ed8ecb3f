import ./samples { first_mistake, scones }

test "reads a recipe" {
  recipe = parse(each(scones, "\u{feff}" + scones.replace("\n", "\r\n")), Settings {})
  expect recipe.title == "Scones"
  expect recipe.sizes.map(size => size.slug()) == ["20cm-square", "serves-12", "20x30cm"]
  expect recipe.sizes.map(size => recipe.batches_for(size).written()) == ["1", "1½", "1½"]
  expect recipe.portions[0] == [Ratio(280), Ratio(20)]
  expect recipe.steps[0][1] == :portion(0, 0) and recipe.steps[1][3] == :portion(0, 1)
  expect recipe.steps[1][5] == :words("1 tsp")
  expect recipe.nudge == 1000 and recipe.systems.size == 3
}

test "the kitchen fills in what the recipe doesn't say" {
  kitchen = settings.parse("tolerance: 1%\nnudge: 2%\nsystems: metric")
  recipe = parse(scones, kitchen)
  expect recipe.tolerance == 500 and recipe.nudge == 200 and recipe.systems == [:metric]
  expect parse(scones.replace("tolerance: 5%", ""), kitchen).tolerance == 100
}

// A message's first clause says what's wrong, and the rest is advice.
test "a mistake has its line, and starts with what's wrong" {
  (before, after, clause) = each(
    ("title: Scones", "", "0: it has no title"),
    ("tolerance: 5%", "", "0: say how far amounts may be rounded"),
    ("serves: 8", "", "0: to scale by servings"),
    ("pan: 20 cm square", "", "0: to scale by pan"),
    ("Steps:", "", `0: it needs a line "ingredients:"`),
    ("serves: 8", "serves: 0", "2: expected a whole number of servings"),
    ("12 servings", "12", `4: "12" isn't a size`),
    ("5%", "5%\ncup of flour: 125 g", `0: a setting names "flour"`),
    ("rest of the", "200 g", "8: the steps use only 11/15 of the plain flour"),
    ("salt, to taste", "1 cup rye flour", `13: "flour" could be plain flour or rye flour`),
    ("12 minutes", `{12 minutes}`, `14: "minutes" isn't listed with an amount`),
    ("and salt", "and 2 tsp salt", `13: "2 tsp" wouldn't be scaled`),
    ("and salt", "and 1 large egg", `13: "1" wouldn't be scaled`),
    ("and salt", "and 1 of the eggs", `13: "1" wouldn't be scaled`),
    ("12 minutes", "12-15 minutes at 200 C, 2 inches apart", "none"),
  )
  expect first_mistake(scones.replace(before, after)).cut_text(". ").0.cut_text(", ").0 == clause
}

test "every refusal of a pan says how to write several" {
  label =
    each("9 in oval", "9 x 2 in round", "8 x 8 in square", "9 x 13 x 2 in", "0 pans of 2 in round")
  for (line, before) in [(3, "20 cm square"), (4, "20 x 30 cm")] {
    mistake = first_mistake(scones.replace(before, label))
    expect mistake.starts_with("{line}: ") and mistake.contains(`"12 pans of 2 in round"`)
  }
}

// What a step's mark takes of an ingredient, when another takes the rest.
fn portion_for(line: Str, name: Str, mark: Str) -> Ratio {
  text = "title: Pie\ningredients:\n{line}\nsteps:\nAdd \{{mark}}, then \{rest of the {name}}."
  recipe = parse(text, settings.parse("tolerance: 5%") catch _ {
    panic("it's a setting")
  }) catch e {
    panic("{e.message}")
  }

  recipe.portions[0][0]
}

type Numeral = Int where 1 <= it <= 99

test "a fraction of \"the\" ingredient is a share of all that's listed" (
  top: Numeral,
  more: Numeral,
) {
  share = Ratio(top, top + more)
  for (line, name, listed) in [
    ("6 apples", "apples", 6),
    ("12 large eggs", "egg", 12),
    ("2 cups flour", "flour", 480),
    ("200 g 70% chocolate", "70% chocolate", 200),
    ("1 cup half and half", "half and half", 240),
    ("3 batches glaze", "glaze", 3),
  ] {
    for (words, expected) in [
      ("{top}/{top + more}", share),
      (share.written(), share),
      ("0.{top.zero_pad(2)}", Ratio(top, 100)),
      ("half", Ratio(1, 2)),
    ] {
      for joint in ["the", "of the"] {
        expect portion_for(line, name, "{words} {joint} {name}") == expected.times(Ratio(listed))
      }
    }
  }
}

test "any other number in a mark counts things" (quarters: Numeral) {
  count = Ratio(quarters, 4)
  for name in ["apples", "theobroma pods"] {
    expect portion_for("30 {name}", name, "{count.written()} {name}") == count
    if quarters >= 4 {
      expect portion_for("30 {name}", name, "{count.written()} the {name}") == count
    }
  }
}
