// Short recipes for other tests.
import ./cookbook { Dish }

// A recipe with these settings and ingredients, which are each split at "; ". One step uses it all.
pub fn recipe(settings: Str, ingredients: Str) -> Text {
  lines = ingredients.split_text("; ")
  marks = lines.filter(line => line.bytes[0].is_digit()).map(line => "\{{line}}")
  "title: Sample\n{settings.replace("; ", "\n")}\ningredients:\n{lines.join("\n")}\nsteps:\nMix {marks.join(", ")}."
}

// The first dish of these files, in a kitchen whose tolerance is 5%.
pub fn dish(files: [(Text, Text)]) -> Dish {
  dishes = cookbook.read("tolerance: 5%", files) catch e { panic("{e.lines[0]}") }
  dishes[0]
}
