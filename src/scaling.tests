import ./samples { recipe }

// Scales to the last size. Returns the batch and the first system's lists, or why it's withheld.
fn outcome(settings: Str, ingredients: Str, frosting: Str = "1 g salt") -> Text {
  dish = samples.dish([
    ("cake.recipe", recipe(settings, ingredients)),
    ("frosting.recipe", recipe("serves: 1", frosting)),
  ])
  sizes = dish.main().recipe.sizes
  scaled = scale(dish, sizes[sizes.size - 1]) catch e {
    return e.reasons.map(reason => reason.text).join("\n")
  }

  lists = scaled.versions[0].parts.map(
    list => list.map(each => measures.written(each.total())).join(", ")
  )
  "{scaled.batch.written()}: {lists.join("; ")}"
}

test "scales by servings, and by the area of a pan" {
  expect outcome("serves: 4; sizes: 6 servings", "1 cup milk; 2 eggs") == "1½: 1½ cups, 3"
  expect outcome("pan: 8 in square; sizes: 8 x 16 in", "1 cup milk; 2 eggs") == "2: 2 cups, 4"
}

test "the whole batch follows the eggs, and so does the frosting" {
  expect outcome(
    "serves: 10; sizes: 7 servings; systems: metric",
    "300 g flour; 3 eggs; 2 batches frosting",
    "150 g butter",
  ) == "⅔: 200 g; 200 g, 2, "
}

test "eggs in the frosting nudge the cake" {
  expect outcome(
    "serves: 10; sizes: 7 servings; systems: metric",
    "300 g flour; 1 batch frosting",
    "3 egg whites",
  ) == "⅔: 2; 200 g, "
}

test "a size is withheld with every ingredient that's in the way" {
  expect outcome("serves: 6; sizes: 1 serving", "3 eggs; 3 cups milk; 1 tsp salt") == """
    eggs (cake.recipe:5): a step needs about 0.5, and no whole number is within 5% of that
    salt (cake.recipe:7): a step needs about 0.17 tsp, and no measure in cups is within 5% of that
    """
}

test "an ingredient's own tolerance, or leave to cut it, lets the size through" {
  settings = "serves: 6; sizes: 1 serving; tolerance for salt: 25%; can be cut: lemon"
  expect outcome(settings, "3 lemons; 1 tsp salt") == "⅙: ½, ⅛ tsp"
}

test "one system's failure withholds the size" {
  expect outcome("serves: 1; systems: cups", "1/4 tsp salt; 1/8 oz yeast") == "1: ¼ tsp, ⅛ oz"
  expect outcome("serves: 1", "1/4 tsp salt; 1/8 oz yeast").starts_with("yeast")
}
