// Short recipes for other tests.
import ./cookbook { Dish }

// A recipe with these settings, ingredients and steps, which are each split at "; ". If no steps
// are given, one step uses it all.
pub fn recipe(settings: Str, ingredients: Str, steps: Str = "") -> Text {
  marks =
    ingredients.split_text("; ").filter(line => line.bytes[0].is_digit()).map(line => "\{{line}}")
  method = if steps.is_empty() { "Mix {marks.join(", ")}." } else { Text(steps) }
  "title: Sample; {settings}; ingredients:; {ingredients}; steps:; {method}".replace("; ", "\n")
}

// The first dish of these files, in a kitchen whose tolerance is 5%.
pub fn dish(files: [(Text, Text)]) -> Dish {
  dishes = cookbook.read("tolerance: 5%", files) catch e { panic("{e.lines[0]}") }
  dishes[0]
}
