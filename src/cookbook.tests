import ./quantity
import ./samples { recipe }

test "a smaller recipe that's needed twice is made once, before both" {
  dish = samples.dish([
    ("cake.recipe", recipe("serves: 8", "2 batches Dark Frosting; 1/2 batch ganache")),
    ("dark-frosting.recipe", recipe("", "1/2 batch ganache; 100 g butter")),
    ("ganache.recipe", recipe("", "100 g chocolate")),
  ])
  expect dish.parts.map(part => "{part.batches.written()} {part.file}")
    == ["1½ ganache.recipe", "2 dark-frosting.recipe", "1 cake.recipe"]
  expect dish.share(dish.main(), "ganache.recipe", Ratio(1, 2)) == Ratio(1, 3)
  expect dish.share(dish.parts[1], "ganache.recipe", Ratio(1, 2)) == Ratio(2, 3)
}

fn mistakes_in(first: Str, second: Str, kitchen: Str = "tolerance: 5%") -> List<Text> {
  _ = read(kitchen, [("a.recipe", first), ("b.recipe", second)]) catch e { return e.lines }
  []
}

test "refuses a recipe that's missing, circular or never shown" {
  plain = recipe("", "1 egg")
  expect mistakes_in(recipe("serves: 1", "1 batch b"), plain).is_empty()
  expect mistakes_in(recipe("serves: 1", "1 batch c"), plain) == ["a.recipe:4: there's no c.recipe"]
  expect mistakes_in(recipe("serves: 1", "1 batch b"), recipe("", "1 batch a"))
    == ["b.recipe:4: a.recipe would be part of itself"]
  expect mistakes_in(recipe("serves: 1", "1 egg"), plain)[0]
    .starts_with(`b.recipe: it needs "serves"`)
}

test "reports a mistake in each file" {
  expect mistakes_in("", "").map(line => line.cut(':').0) == ["a.recipe", "b.recipe"]
  expect mistakes_in("", "", "oven: hot") == [`kitchen.txt:1: there's no setting named "oven"`]
}

test "a tolerance for a smaller recipe isn't taken and then ignored" {
  cake = recipe("serves: 1; tolerance for b: 0%", "1 batch b")
  expect mistakes_in(cake, recipe("", "200 g flour")).size == 1
}

test "a recipe's tolerance for an ingredient holds for all that it's made of, or is refused" {
  for unit in quantity.Unit.all.map(unit => unit.spellings.cut(' ').0) + [""] {
    dishes = read("tolerance: 5%", [
      ("a.recipe", recipe("serves: 1; tolerance for jam: 1%", "1 {unit} jam")),
      ("jam.recipe", recipe("serves: 1", "200 g plums")),
    ]) catch e {
      expect unit == "batch" and e.lines[0].starts_with("a.recipe:5: ")
      continue
    }

    for part in dishes[0].parts {
      expect part.recipe.ingredients.all(ingredient => ingredient.handling.tolerance == 100)
    }
  }
}

// The first mistake in a recipe, in a kitchen that lets eggs be beaten.
fn beaten_mistake(settings: Str, ingredients: Str) -> Text {
  kitchen = "tolerance: 5%\nbeaten egg: 50 g, 3 tbsp"
  lines =
    mistakes_in(recipe("serves: 1; {settings}", ingredients), recipe("serves: 1", "1 fig"), kitchen)
  (lines.first() else "").cut_text(". ").0
}

test beaten_mistake {
  "can be cut: egg", "1 fig; 3 eggs"          => "a.recipe:6: the eggs can't be both beaten and cut"
  "can be cut: egg; beaten egg: no", "3 eggs" => ""
  "can be cut: egg", "100 g egg"              => ""
  "beaten egg: no", "3 large eggs"            => `a.recipe: a setting names "egg", which isn't an ingredient's whole name`
}
