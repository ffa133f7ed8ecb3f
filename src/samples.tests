// Short recipes for other tests.
import ./cookbook { Dish }
import ./scaling { Scaled }

// A recipe with these settings, ingredients and steps, which are each split at "; ". If no steps
// are given, one step uses it all.
pub fn recipe(settings: Str, ingredients: Str, steps: Str = "") -> Text {
  marks =
    ingredients.split_text("; ").filter(line => line.bytes[0].is_digit()).map(line => "\{{line}}")
  method = if steps.is_empty() { "Mix {marks.join(", ")}." } else { Text(steps) }
  "title: Sample; {settings}; ingredients:; {ingredients}; steps:; {method}".replace("; ", "\n")
}

// The first dish of these files.
pub fn dish(files: [(Text, Text)], kitchen: Str = "tolerance: 5%") -> Dish {
  dishes = cookbook.read(kitchen, files) catch e { panic("{e.lines[0]}") }
  dishes[0]
}

// A dish in its `nth` size, or else in its last.
pub fn scaled(dish: Dish, nth: Int? = none) -> Scaled {
  sizes = dish.main().recipe.sizes
  scaling.scale(dish, sizes[nth else (sizes.size - 1)]) catch _ { panic("it isn't withheld") }
}
